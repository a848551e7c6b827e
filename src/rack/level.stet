// Whether a bin needs reordering.
import ./estimate { Estimate }

pub type Level = stocked | maybe_low | low

// Whether a client that reorders by this level would neither run short nor order too soon.
pub spec fn Level.agrees_with(self, count: Estimate, reorder_at: Int) -> Bool {
  match self {
    :stocked => reorder_at < count.low
    :maybe_low => count.low <= reorder_at < count.high
    :low => count.best <= reorder_at
  }
}

pub fn Level.updated(self, count: Estimate, reorder_at: Int) -> Level {
  // **Low bins.** A bin is called stocked exactly when it can't be at or below its reorder point,
  // and it becomes low exactly when it must be.
  claim (result is :stocked) == (count.low > reorder_at)
  claim if self is not :low { (result is :low) == (count.high <= reorder_at) }
  claim if self is :low { (result is :low) == (count.best <= reorder_at) }

  if count.low > reorder_at { return :stocked }
  if count.high <= reorder_at { return :low }

  // Doubt alone doesn't end an alert, or it would be raised again, and the parts ordered twice.
  if self is :low and count.best <= reorder_at { :low } else { :maybe_low }
}
