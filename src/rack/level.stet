// Whether a bin needs reordering.
import ./estimate { Estimate }

pub type Level = stocked | maybe_low | low

pub fn Level.updated(self, count: Estimate, reorder_at: Int) -> Level {
  // **Low bins.** A bin is called stocked exactly when it can't be at or below its reorder point,
  // and it becomes low exactly when it must be.
  claim (result is :stocked) == (count.low > reorder_at)
  claim if self is not :low { (result is :low) == (count.high <= reorder_at) }

  if count.low > reorder_at { return :stocked }
  if count.high <= reorder_at { return :low }

  // Doubt alone doesn't end an alert, or it would be raised again, and the parts ordered twice.
  if self is :low and count.best <= reorder_at { :low } else { :maybe_low }
}
