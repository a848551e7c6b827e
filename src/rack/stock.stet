// The count of one bin's parts. Each method that changes it returns the reports that say so.
import /src/refusal { Refusal }
import /src/units { HandCount, Quantity }
import ./estimate { Estimate, between, exactly }
import ./part_weight { PartWeight }
import ./report { Report, total_change }

pub type Stock {
  pub readonly part_weight: PartWeight,
  pub readonly opening: Quantity,
  pub readonly count: Estimate,
}
  claim @count.low >= 0

pub fn Stock.new(part_weight: PartWeight, opening: Quantity) -> Stock {
  Stock { part_weight, opening, count: exactly(opening) }
}

// Accounts for a step in the bin's weight, which is now `net_mg`.
pub fn Stock.weigh(edit self, step_mg: Estimate, net_mg: Estimate) -> List<Report> {
  claim @count.best == old @count.best + total_change(result)

  // **Drift.** A step that may be nothing is never reported.
  claim if step_mg.low <= 0 <= step_mg.high { result.is_empty() }

  change = @part_weight.change_for(step_mg)
  by_steps = @count.plus(change)
  @count = without_negatives(by_steps)
  if step_mg.allows(0) { return [] }

  // Each uncertain step widens the count, but the net weight narrows it again as the bin empties.
  @count = @count.checked_by(@part_weight.rough_count_in(net_mg))
  changes(change, @count.best - by_steps.best)
}

fn without_negatives(count: Estimate) -> Estimate {
  between(max(count.low, 0), max(count.high, 0), count.best)
}

// A correction upward comes first, so that a client's running total never dips below zero.
fn changes(moved: Estimate, correction: Int) -> List<Report> {
  var reports = List<Report>()
  if correction > 0 { reports.push(:corrected(correction)) }
  if moved.best != 0 { reports.push(:moved(moved)) }
  if correction < 0 { reports.push(:corrected(correction)) }
  reports
}

// Starts again from a new sample, which is all that the bin holds.
pub fn Stock.relearn(edit self, part_weight: PartWeight, count: Quantity) -> List<Report> {
  claim @count.best == old @count.best + total_change(result)

  change = count - @count.best
  @part_weight = part_weight
  @count = exactly(count)
  [:recounted(change)]
}

// Accepts a count that was made by hand, unless the bin's weight rules it out.
pub fn Stock.recount(edit self, count: HandCount, net_mg: Estimate) -> List<Report> {
  claim @count.best == old @count.best + if succeeds { total_change(result) } else { 0 }

  if not @part_weight.rough_count_in(net_mg).allows(count) { fail Refusal.weight_disagrees }
  change = count - @count.best
  @count = exactly(count)
  [:recounted(change)]
}
