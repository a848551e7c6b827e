// What the rack has to tell about a bin.
import ./estimate { Estimate }
import ./level { Level }
import ./origin { Origin }

pub type Report =
  | opened(Estimate)          // The bin's count began here.
  | moved(Estimate)           // This many parts were added, or if it's negative, withdrawn.
  | corrected(Int)            // The bin's weight showed that an uncertain count was off.
  | recounted(Int)            // Someone counted the bin by hand.
  | reached(Level, Estimate)  // The bin is at a new level, with this count.
  | misplaced(Int, Origin?)   // This many milligrams of something else are in the bin.
  | cleared(Int)              // This many of those milligrams are gone.
  | ordered(Size, Size)       // The order with this number was opened, for this many parts.
  | cancelled(Size, Size)     // The order with this number was cancelled, with this many to come.

// How much this changed the bin's count.
pub fn Report.change(self) -> Int {
  match self {
    :moved(parts) => parts.best
    :corrected(change) | :recounted(change) => change
    :opened(_) | :reached(_, _) | :misplaced(_, _) | :cleared(_) => 0
    :ordered(_, _) | :cancelled(_, _) => 0
  }
}

pub spec fn total_change(reports: [Report]) -> Int { reports.sum(report => report.change()) }

// The level that a client would have on its books after these reports.
pub spec fn level_after(before: Level, reports: [Report]) -> Level {
  claim if reports.all(report => report is not :reached(_, _)) { result == before }

  last = reports.last() else return before
  if last is :reached(level, _) { level } else { level_after(before, reports[..reports.size - 1]) }
}
