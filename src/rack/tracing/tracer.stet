// Follows parts from the time that they leave a bin, so that a gain elsewhere can be traced to
// them. The tracer reads the bins, and never changes them.
//
// This is the life of a handful:
// 1. It begins when a learned bin loses weight that may be its own parts (`note_loss`).
// 2. For five minutes, it's a suspect for any gain that weighs like some of it (`suspects_for`).
// 3. When a gain is traced to it, that much has turned up and is taken off it (`note_gain`).
//    If they're now in a bin for another part, that's remembered as a sighting.
// 4. If that bin loses them again, or someone vouches that its gain was a delivery, they become a
//    new handful of their own part (`note_strays_gone`).
// 5. It's forgotten once it's too old to have landed in any bin that has yet to settle.
//
// Four words say in what way parts are out, and each decides something different:
// - **Missing** parts may have been taken in the last five minutes, and may not have turned up.
//   This counts every doubt, over all of a part's bins.
// - **Carried** parts are missing, or are a few that may have left a bin that hasn't settled yet.
//   If a gain could be another part that's carried, its bin's range allows for that.
// - **Awaited** parts are those that are missing if every report was right. If a bin's own part is
//   awaited, a gain that fits it is a return, and is never called misplaced.
// - A **sought** handful is a recent one that hasn't turned up whole. Only those are evidence that
//   a gain came from one particular bin.
import /src/units { Name }
import ../bin { Bin }
import ../estimate { Estimate }
import ../origin { Origin, Suspects, max_leftovers }
import ../report { Report }
import ../stock { Stock }
import ./amount { Amount }
import ./handfuls { Handfuls, Missing }
import ./sightings { Sighting, Sightings }

// A change in the weight of the bin with this index. It may have happened at any tick from
// `disturbed_at` to `settled_at`, which is now.
pub data Step { bin: Size, mg: Estimate, disturbed_at: Size, settled_at: Size }

// What has been taken from one bin, and what has turned up in it from others.
pub type Trail { handfuls: Handfuls = Handfuls(), sightings: Sightings = Sightings() }

// There's a trail for each of the rack's bins, in the same order.
pub type Tracer { pub readonly trails: List<Trail> = [] }

pub fn Tracer.new() -> Tracer { Tracer {} }

pub fn Tracer.add_bin(edit self) { @trails.push(Trail {}) }

// ## Before a step is booked

// Where a gain may have come from. Any other step has no suspects.
pub fn Tracer.suspects_for(self, bins: [Bin], step: Step) -> Suspects {
  if step.mg.low <= 0 { return Suspects {} }
  origins = @origins_of(bins, step)
  part = bins[step.bin].part
  others = origins.filter(found => found.part != part)
  same_part = origin.likeliest(origins.filter(found => found.part == part))
  Suspects {
    same_part,
    other_part: origin.likeliest(others),
    stray_kind: origin.only_kind(others),
    any_carried: others.any(found => found.may_be_carried()),
    is_return: same_part is some(source) and @awaits(bins, source, step),
  }
}

// Every learned bin whose parts could weigh what was gained, with the reasons to suspect it.
fn Tracer.origins_of(self, bins: [Bin], step: Step) -> List<Origin> {
  by_part = @missing_by_part(bins, step.disturbed_at)
  var origins = List<Origin>()
  for index, bin in bins {
    part_weight = bin.stock?.part_weight else continue
    count = part_weight.count_in(step.mg) else continue
    amount = Amount { count, mg: step.mg }
    (evidence, taken_at) = @trails[index].handfuls.evidence_for(amount, step.settled_at)
    origins.push(Origin {
      bin: index,
      part: bin.part,
      part_weight,
      count,
      evidence,
      taken_at,
      is_missing: by_part.get(bin.part) is some(missing) and missing.covers(amount, part_weight),
      is_pending: count.low <= max_leftovers and bin.gauge.may_hide_loss(),
    })
  }

  origins
}

fn Tracer.missing_by_part(self, bins: [Bin], since: Size) -> Map<Name, Missing> {
  var by_part = Map<Name, Missing>()
  for index, bin in bins {
    missing = @trails[index].handfuls.missing(since)
    if missing != Missing {} { by_part.get_or_insert(bin.part, Missing {}).add(missing) }
  }

  by_part
}

// Whether at least as much of the source's part as was gained is awaited, from all of its bins.
fn Tracer.awaits(self, bins: [Bin], source: Origin, step: Step) -> Bool {
  var awaited = Missing {}
  for index, bin in bins {
    if bin.part == source.part {
      awaited.add(@trails[index].handfuls.awaited(step.settled_at))
    }
  }

  awaited.covers(Amount { count: source.count, mg: step.mg }, source.part_weight)
}

// ## After it's booked

// Notes what a step took, or what turned up in it, going by what its bin reported.
pub fn Tracer.note_step(edit self, bins: [Bin], step: Step, suspects: Suspects, reports: [Report]) {
  // Nothing is missed from a bin that isn't learned, and nothing turns up in one.
  before = bins[step.bin].stock_before(step.settled_at) else return

  // Someone may have vouched that it had no strays, which the tracer isn't told.
  if before.strays.mg.high == 0 { @trails[step.bin].sightings = Sightings() }

  if step.mg.low > 0 { @note_gain(bins, step, suspects, reports) }
  if step.mg.high < 0 { @note_loss(bins, step, before, reports) }

  // An old handful may still be lying in a bin that hasn't settled since it landed.
  var longest_unsettled = 0
  for bin in bins {
    longest_unsettled = max(longest_unsettled, bin.gauge.unsettled_ticks)
  }

  @trails[step.bin].handfuls.forget_old(step.settled_at - longest_unsettled)
}

fn Tracer.note_loss(edit self, bins: [Bin], step: Step, before: Stock, reports: [Report]) {
  mg = step.mg.negated()
  edit handfuls = @trails[step.bin].handfuls
  if reports.any(report => report is :withdrawn(_)) {
    handfuls.add(:withdrawn, Amount(mg, before.part_weight), step.settled_at)
  } else if before.part_weight.count_in(mg) is some(count) {
    // What seemed to be strays going out may have been the bin's own parts.
    handfuls.add(:doubtful, Amount { count, mg }, step.settled_at)
  }

  if before.strays.could_weigh(mg) or reports.any(report => report is :cleared(_)) {
    @note_strays_gone(bins, step.bin, mg)
  }
}

fn Tracer.note_gain(edit self, bins: [Bin], step: Step, suspects: Suspects, reports: [Report]) {
  if reports.any(report => report is :added(_, _)) {
    source = suspects.same_part else return
    @note_turned_up(bins, step, source, is_sure: not suspects.any_carried)
  } else if reports.any(report => report is :misplaced(_, _, _)) {
    source = suspects.other_part else return
    @note_turned_up(bins, step, source, is_sure: suspects.stray_kind is not none)
  }
}

// Parts that have turned up can't explain a second gain.
fn Tracer.note_turned_up(edit self, bins: [Bin], step: Step, source: Origin, is_sure: Bool) {
  amount = Amount { count: source.count, mg: step.mg }
  if source.evidence is not :weight_only {
    _ = @trails[source.bin].handfuls.remove(amount, is_sure, step.settled_at)
  } else if @awaits(bins, source, step) {
    // They were gathered from several bins.
    var rest = amount
    for index, bin in bins {
      if bin.part == source.part and rest.is_surely_some() {
        rest = @trails[index].handfuls.remove(rest, is_sure, step.settled_at)
      }
    }
  } else {
    return
  }

  if source.part != bins[step.bin].part {
    sighting = Sighting { part: source.part, part_weight: source.part_weight, amount }
    @trails[step.bin].sightings.add(sighting)
  }
}

// Parts that were sighted in a bin are missing again, if they may be among this weight of strays
// that it no longer has.
pub fn Tracer.note_strays_gone(edit self, bins: [Bin], index: Size, mg: Estimate) {
  for gone in @trails[index].sightings.remove(mg) {
    // A sighting doesn't say when its parts were taken. It was no later than their part's latest
    // handful, so they're missing for as long as that is.
    (home, taken_at) = @latest_handful_of(bins, gone.part) else continue
    @trails[home].handfuls.add(:fished_out, gone.amount, taken_at)
  }
}

// The index of the bin that this part was last taken from, and the tick at which it was.
fn Tracer.latest_handful_of(self, bins: [Bin], part: Name) -> (Size, Size)? {
  var latest: (Size, Size)? = none
  for index, bin in bins {
    if bin.part != part { continue }
    taken_at = @trails[index].handfuls.last_taken_at() else continue
    if latest is some((_, tick)) and tick >= taken_at { continue }
    latest = (index, taken_at)
  }

  latest
}
