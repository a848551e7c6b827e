// What the rack has to tell about a bin.
import /src/units { Quantity }
import ./estimate { Estimate }
import ./level { Level }
import ./origin { Origin }
import ./part_weight { PartWeight }

// The weight that a bin gained, and of one of its parts as that was then learned.
pub data Gain { mg: Estimate, part_weight: PartWeight }

pub fn Gain.could_be(self, count: Quantity) -> Bool {
  claim result == @part_weight.could_weigh(count, @mg)

  @part_weight.count_in(@mg) is some(parts) and parts.allows(count)
}

// Someone's word that the gain in event number `event` was just `count` of its bin's own parts.
pub data Delivery { event: Size, count: Quantity, order: Size? }

pub type Report =
  | opened(Estimate)  // The bin's count began here.
  | withdrawn(Estimate)  // Parts were taken, so this is negative.
  | added(Estimate, Gain)  // This many parts were put in.
  | corrected(Int)  // The bin's weight showed that an uncertain count was off.
  | recounted(Int)  // Someone counted the bin by hand.
  | reached(Level, Estimate)  // The bin is at a new level, with this count.
  | misplaced(Int, Origin?, Gain?)  // A gain, or else a recount, showed this many mg of strays.
  | cleared(Int)  // This many of those milligrams are gone.
  | ordered(Size, Size)  // The order with this number was opened, for this many parts.
  | cancelled(Size, Size)  // This order was cancelled, with this many to come.
  | received(Delivery, Int)  // Someone vouched for a gain, which changed the count this much.

// How much this changed the bin's count.
pub fn Report.change(self) -> Int {
  match self {
    :withdrawn(parts) | :added(parts, _) => parts.best
    :corrected(change) | :recounted(change) | :received(_, change) => change
    :opened(_) | :reached(_, _) | :misplaced(_, _, _) | :cleared(_) => 0
    :ordered(_, _) | :cancelled(_, _) => 0
  }
}

// The number of the order that this is about.
pub fn Report.order(self) -> Size? {
  match self {
    :ordered(number, _) | :cancelled(number, _) => number
    :received(delivery, _) => delivery.order
    else => none
  }
}

// The gain that this reports, if it could be a delivery of the bin's own parts.
pub fn Report.receivable_gain(self) -> Gain? {
  match self {
    :added(_, gain) => gain
    :misplaced(_, _, some(gain)) if gain.part_weight.count_in(gain.mg) is not none => gain
    else => none
  }
}

pub spec fn Report.receives(self, event_number: Int) -> Bool {
  self is :received(delivery, _) and delivery.event == event_number
}

// Whether none of these is about an order or a delivery.
pub spec fn has_no_procurement(reports: [Report]) -> Bool {
  reports.all(report => report is not :ordered(_, _) | :cancelled(_, _) | :received(_, _))
}

pub spec fn total_change(reports: [Report]) -> Int { reports.sum(report => report.change()) }

// How much this changed the weight of the bin's strays.
pub spec fn Report.stray_change_mg(self) -> Int {
  match self {
    :misplaced(mg, _, _) => mg
    :cleared(mg) => -mg
    else => 0
  }
}

pub spec fn total_stray_mg(reports: [Report]) -> Int {
  reports.sum(report => report.stray_change_mg())
}

// The level that a client would have on its books after these reports.
pub spec fn level_after(before: Level, reports: [Report]) -> Level {
  claim if reports.all(report => report is not :reached(_, _)) { result == before }

  last = reports.last() else return before
  if last is :reached(level, _) { level } else { level_after(before, reports[..reports.size - 1]) }
}
