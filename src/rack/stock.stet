// The count of one bin's parts, and the weight of its strays. A method that can change the best
// estimate of either returns the reports that say so.
import /src/refusal { Refusal }
import /src/units { HandCount, Quantity }
import ./contents { Contents }
import ./estimate { Estimate, between, exactly }
import ./explanation
import ./gauge { is_one_touch, max_drift_in, usual_margin_mg }
import ./origin { Origin, Suspects }
import ./part_weight { PartWeight, ug_per_mg }
import ./report { Delivery, Gain, Report, has_no_procurement, total_change, total_stray_mg }
import ./strays { Strays }

// After a withdrawal, an estimate is within one part plus this much of what the weight suggests.
const estimate_slack_percent = 2

pub type Stock {
  pub readonly part_weight: PartWeight,
  pub readonly opening: Quantity,
  pub readonly count: Estimate,
  pub readonly strays: Strays = Strays(),

  // The fewest parts that it may have been left with. That's `count.low`, except that a step that
  // may be nothing doesn't lower it, or a bump or a lean could make a cautious bin order.
  pub readonly fewest_left: Int,

  // How much of the bin's net weight may be drift that bumps and leans hid.
  hidden_drift_mg: Estimate = exactly(0),
}
  claim @count.low >= 0
  claim @count.low <= @fewest_left <= @count.best

pub fn Stock.new(part_weight: PartWeight, opening: Quantity) -> Stock {
  Stock { part_weight, opening, count: exactly(opening), fewest_left: opening }
}

// Whether the real weight of a part, the real count and the real weight of the strays are all
// within their bounds.
pub spec fn Stock.is_true_to(self, real: Contents) -> Bool {
  real.is_possible()
    and @part_weight.covers(real.part)
    and @count.includes(real.count)
    and @strays.mg.includes(real.stray_mg)
}

// Whether the real weight of a part is within its bounds, but the real count isn't.
pub spec fn Stock.is_miscount_of(self, real: Contents) -> Bool {
  real.is_possible() and @part_weight.covers(real.part) and not @count.includes(real.count)
}

// Whether only strays moved, in a step that shows what they are. Those that arrive have to weigh
// like none of the bin's own parts, or be missing from another bin. Those that leave, and those
// that stay, have to be of any kind that they were traced to.
pub spec fn Stock.can_tell_strays(
  self,
  had: Contents,
  has: Contents,
  step_mg: Estimate,
  suspects: Suspects,
) -> Bool {
  has.differs_by_strays(had)
    and if step_mg.low > 0 {
      @part_weight.count_in(step_mg) is none or suspects.point_to_strays()
    } else {
      step_mg.high < 0
        and @strays.fit_their_kind(had.stray_mg - has.stray_mg)
        and @strays.fit_their_kind(has.stray_mg)
    }
}

// Whether the estimate is within one part plus 2% of what the bin's weight suggests, or else as
// near as its range allows. Any amount of the hidden drift may be left out of that weight.
spec fn Stock.is_near_its_weight(self, net_mg: Int) -> Bool {
  most_ug = (net_mg - @strays.mg.best - min(@hidden_drift_mg.low, 0)) * 1000
  least_ug = (net_mg - @strays.mg.best - max(@hidden_drift_mg.high, 0)) * 1000
  part_ug = @part_weight.ug.best
  (@count.best == @count.low or (@count.best - 1) * part_ug * 100 <= most_ug * 102)
    and (@count.best == @count.high or (@count.best + 1) * part_ug * 100 >= least_ug * 98)
}

// Accounts for a step in the bin's weight, which is now `net_mg`.
pub fn Stock.weigh(
  edit self,
  step_mg: Estimate,
  net_mg: Estimate,
  suspects: Suspects = Suspects {},
) -> List<Report> {
  claim @count.best == old @count.best + total_change(result)
  claim @strays.mg.best == old @strays.mg.best + total_stray_mg(result)
  claim result.all(report => report is not :reached(_, _))
  claim has_no_procurement(result)

  // **Receiving.** A gain has only one event that it could be received by.
  claim result.count(report => report is :added(_, _) | :misplaced(_, _, _)) <= 1

  // **Drift.** A step that may be nothing is never reported.
  claim if step_mg.low <= 0 <= step_mg.high { result.is_empty() }
  claim @fewest_left == if step_mg.includes(0) { old @fewest_left } else { @count.low }

  // **Estimates.** A withdrawal leaves the estimate near the bin's weight, and parts that move in
  // one touch never pass for hidden drift.
  claim if result.any(report => report is :withdrawn(_)) { @is_near_its_weight(net_mg.best) }
  claim if not step_mg.includes(0) and step_mg.high - step_mg.best < usual_margin_mg {
    @hidden_drift_mg == old @hidden_drift_mg
  }

  // **Returns.** A gain that fits the bin's own parts while that many are out is never misplaced.
  claim if step_mg.low > 0 and suspects.is_return and @part_weight.count_in(step_mg) is not none {
    result.any(report => report is :added(parts, _) and parts.best > 0)
      and result.all(report => report is not :misplaced(_, _, _))
  }

  // **Ranges.** If a bin with no strays has its real count in range, it still does after its own
  // parts go in or come out.
  claim every had: Int {
    every has: Int {
      if old @strays.mg == exactly(0)
          and old @count.low <= had <= old @count.high
          and @part_weight.could_weigh(has, net_mg)
          and (@part_weight.could_weigh(has - had, step_mg)
            or @part_weight.could_weigh(had - has, step_mg.negated())) {
        @count.low <= has <= @count.high
      }
    }
  }

  // So does one that has strays, or may have, and also after strays that can be told from its own
  // parts go in or come out.
  claim every had: Contents {
    every has: Contents {
      if (old self).is_true_to(had)
          and step_mg.includes(has.total_mg() - had.total_mg())
          and net_mg.includes(has.total_mg())
          and (has.differs_by_own_parts(had)
            or (old self).can_tell_strays(had, has, step_mg, suspects)) {
        @is_true_to(has)
      }
    }
  }

  if step_mg.allows(0) {
    @take_for_drift(step_mg)
    return []
  }

  // The order matters. The strays come first, since the later stages leave their weight out. Drift
  // is set aside before the count is updated, or it could be booked as a correction.
  moved = @explain(step_mg, net_mg, suspects)
  if not is_one_touch(step_mg) {
    @note_hidden_drift(step_mg.minus(exactly(moved.stray_mg)), moved.parts)
  }

  correction = @update_count(moved.parts, net_mg)
  gain = Gain { mg: step_mg, part_weight: @part_weight }
  count_reports(moved.parts, gain, correction)
    + stray_reports(moved.stray_mg, suspects.other_part, gain)
}

// ## What moved

// The change in a bin's own parts, and in the likeliest weight of its strays. A loss is negative.
data Move { parts: Estimate, stray_mg: Int }

// Splits a step between the bin's own parts and strays, and updates the strays.
fn Stock.explain(edit self, step_mg: Estimate, net_mg: Estimate, suspects: Suspects) -> Move {
  stray_mg_before = @strays.mg.best
  parts = if step_mg.low > 0 {
    @explain_gain(step_mg, suspects)
  } else {
    @explain_loss(bookable_loss(step_mg.negated()), net_mg).negated()
  }

  Move { parts, stray_mg: @strays.mg.best - stray_mg_before }
}

// After a long disturbance, much of a loss is in doubt. That part can widen a withdrawal's range,
// but mustn't add to the quantity that's booked.
fn bookable_loss(mg: Estimate) -> Estimate {
  Estimate { ..mg, best: min(mg.best, mg.low + usual_margin_mg) }
}

// These two update the strays, and return how many of the bin's own parts moved.
fn Stock.explain_gain(edit self, mg: Estimate, suspects: Suspects) -> Estimate {
  require mg.low > 0
  claim @part_weight == old @part_weight and @count == old @count
  claim every had: Contents {
    every has: Contents {
      if (old self).is_true_to(had)
          and mg.includes(has.total_mg() - had.total_mg())
          and (has.differs_by_own_parts(had)
            or (old self).can_tell_strays(had, has, mg, suspects)) {
        result.includes(has.count - had.count) and @strays.mg.includes(has.stray_mg)
      }
    }
  }

  gained = explanation.of_gain(mg, @part_weight, suspects)
  @strays.add(gained.stray_mg, suspects.stray_kind)
  gained.parts
}

fn Stock.explain_loss(edit self, mg: Estimate, net_mg: Estimate) -> Estimate {
  require mg.low > 0
  claim every had: Contents {
    every has: Contents {
      if (old self).is_true_to(had)
          and mg.includes(had.total_mg() - has.total_mg())
          and net_mg.includes(has.total_mg())
          and (has.differs_by_own_parts(had)
            or (has.differs_by_strays(had)
              and old @strays.fit_their_kind(had.stray_mg - has.stray_mg)
              and old @strays.fit_their_kind(has.stray_mg))) {
        result.includes(had.count - has.count) and @strays.mg.includes(has.stray_mg)
      }
    }
  }

  lost = explanation.of_loss(mg, @part_weight, @count, @strays)
  @strays.remove(lost.stray_mg, net_mg, @part_weight)
  lost.parts
}

// ## Hidden drift

// A step that may be nothing leaves the estimate alone, but could have some parts in its margin.
fn Stock.take_for_drift(edit self, step_mg: Estimate) {
  require step_mg.allows(0)

  unnoticed =
    between(-@part_weight.most_within(-step_mg.low), @part_weight.most_within(step_mg.high), 0)
  @count = @count.plus(unnoticed).without_negatives()
  @note_hidden_drift(step_mg, unnoticed)
}

// What the parts that moved don't explain may be drift, if there was time for it. Going by the time
// alone would soon exempt a bin that's often bumped from any correction.
fn Stock.note_hidden_drift(edit self, step_mg: Estimate, moved: Estimate) {
  unexplained_mg = exactly(step_mg.best).minus(@part_weight.likely_weight_of(moved))
  most_mg = max_drift_in(step_mg)
  @hidden_drift_mg = @hidden_drift_mg.plus(unexplained_mg.clamped(-most_mg, most_mg))
}

// Zeroing takes the drift out of the net weight.
pub fn Stock.forget_hidden_drift(edit self) { @hidden_drift_mg = exactly(0) }

// ## The new count

// Adds the parts that moved, and checks the sum against the bin's weight. Returns how much that
// check changed the estimate.
fn Stock.update_count(edit self, moved: Estimate, net_mg: Estimate) -> Int {
  // Each uncertain step widens the count, but the net weight narrows it again as the bin empties.
  by_steps = @count.plus(moved)
  by_weight = @part_weight.rough_count_in(net_mg.minus(@strays.mg))
  @count = by_steps.without_negatives().checked_by(by_weight)
  @fewest_left = @count.low

  // This comes last, since the estimate has to stay inside the narrowed range.
  if moved.best < 0 {
    @count = between(@count.low, @count.high, @corrected_estimate(net_mg.best))
  }

  @count.best - by_steps.best
}

// Large steps are booked a few parts off, and often the same way, so left alone those would add up.
// An estimate is kept if it's near what the bin's weight suggests, with any of the hidden drift
// left out. Otherwise it becomes what the nearest such weight suggests.
fn Stock.corrected_estimate(self, net_mg: Int) -> Int {
  with_drift = exactly(net_mg - @strays.mg.best)
  own_mg = with_drift.or_perhaps(with_drift.minus(@hidden_drift_mg))
  part_ug = @part_weight.ug.best
  if (@count.best - 1) * part_ug * 100 > own_mg.high * ug_per_mg * (100 + estimate_slack_percent) {
    return @part_weight.nearest_to(own_mg.high)
  }

  if (@count.best + 1) * part_ug * 100 < own_mg.low * ug_per_mg * (100 - estimate_slack_percent) {
    return @part_weight.nearest_to(own_mg.low)
  }

  @count.best
}

// ## Reports

// A correction upward comes first, so that a client's running total never dips below zero.
fn count_reports(moved: Estimate, gain: Gain, correction: Int) -> List<Report> {
  var reports = List<Report>()
  if correction > 0 { reports.push(:corrected(correction)) }
  if moved.best > 0 { reports.push(:added(moved, gain)) }
  if moved.best < 0 { reports.push(:withdrawn(moved)) }
  if correction < 0 { reports.push(:corrected(correction)) }
  reports
}

fn stray_reports(gained_mg: Int, source: Origin? = none, gain: Gain? = none) -> List<Report> {
  if gained_mg > 0 { return [:misplaced(gained_mg, source, gain)] }
  if gained_mg < 0 { [:cleared(-gained_mg)] } else { [] }
}

// ## Counts by hand

// Starts again from a new sample, which is all that the bin holds.
pub fn Stock.relearn(edit self, part_weight: PartWeight, count: Quantity) -> List<Report> {
  claim @count.best == old @count.best + total_change(result)
  claim @strays.mg.best == old @strays.mg.best + total_stray_mg(result)

  @part_weight = part_weight
  @set_by_hand(count, Strays())
}

// Accepts a count unless the bin's weight rules it out. Any weight that's left over is strays. A
// few don't show in the weight of a full bin, so only `no_strays` can say that there are none.
pub fn Stock.recount(
  edit self,
  count: HandCount,
  no_strays: Bool,
  net_mg: Estimate,
) -> List<Report> {
  claim @count.best == old @count.best + if succeeds { total_change(result) } else { 0 }
  claim if succeeds {
    @strays.mg.best == old @strays.mg.best + total_stray_mg(result)
  }

  claim if succeeds { @count == exactly(count) } else { self == old self }

  // **Ranges.** A true count is always accepted, and leaves the strays' real weight in range.
  claim every real: Contents {
    if (old self).is_true_to(real)
        and net_mg.includes(real.total_mg())
        and real.is_counted_as(count, no_strays) {
      succeeds and @is_true_to(real)
    }
  }

  // So does one that shows that the rack was wrong, whatever it believed about the strays.
  claim every real: Contents {
    if (old self).is_miscount_of(real)
        and net_mg.includes(real.total_mg())
        and real.is_counted_as(count, no_strays) {
      succeeds and @is_true_to(real)
    }
  }

  // An empty bin weighs less than nothing once it loses something that it was zeroed with.
  if count == 0 and net_mg.high < 0 { return @set_by_hand(0, Strays()) }

  surplus_mg = net_mg.minus(@part_weight.times(count))
  if surplus_mg.high < 0 or (no_strays and surplus_mg.low > 0) { fail Refusal.weight_disagrees }
  if no_strays { return @set_by_hand(count, Strays()) }

  var strays = @strays.after_recount(surplus_mg, found_more: count > @count.best)
  if not @count.allows(count) {
    // Strays may have passed for the bin's own parts, so now only its weight limits them.
    strays = Strays(between(max(surplus_mg.low, 0), surplus_mg.high, strays.mg.best))
  }

  @set_by_hand(count, strays)
}

fn Stock.set_by_hand(edit self, count: HandCount, strays: Strays) -> List<Report> {
  reports: List<Report> = [:recounted(count - @count.best)]
  gained_mg = strays.mg.best - @strays.mg.best
  @count = exactly(count)
  @fewest_left = count
  @strays = strays
  reports + stray_reports(gained_mg)
}

// Takes it that the delivery, and nothing else, has gone in since `before`.
pub fn Stock.confirm_gain(edit self, before: Stock, delivery: Delivery) -> List<Report> {
  spec count = delivery.count
  claim if succeeds {
    @strays.mg.best == old @strays.mg.best + total_stray_mg(result)
  }

  claim if succeeds {
    @count.best == old @count.best + total_change(result)
  } else {
    self == old self
  }

  // The range is the counts that both the old one and the delivery allow, and there has to be one.
  claim every real: Int {
    (succeeds and @count.includes(real))
      == ((old @count).includes(real) and before.count.includes(real - count))
  }

  claim every had: Contents {
    every has: Contents {
      if before.is_true_to(had) and (old self).is_true_to(has) and has.has_gained(count, had) {
        succeeds and @is_true_to(has)
      }
    }
  }

  vouched = before.count.plus(exactly(delivery.count))
  if not vouched.overlaps(@count) { fail Refusal.weight_disagrees }
  was = @count.best
  @count = vouched.checked_by(@count)
  @fewest_left = @count.low
  reports: List<Report> = [:received(delivery, @count.best - was)]
  gained_mg = before.strays.mg.best - @strays.mg.best
  @strays = before.strays
  reports + stray_reports(gained_mg)
}
