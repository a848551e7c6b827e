// What has been taken from a bin lately, and hasn't been seen since.
import /src/datasheet { tick_ms }
import ./estimate { Estimate, exactly }
import ./origin { Evidence, max_leftovers }

const memory_ticks = 5m.ms() / tick_ms

// How much of one part is missing.
pub data Missing { likely_mg: Int = 0, most_mg: Int = 0 }

pub fn Missing.add(edit self, other: Missing) {
  @likely_mg += other.likely_mg
  @most_mg += other.most_mg
}

// Any doubt ends once all of the part seems to have turned up.
pub fn Missing.covers(self, mg: Estimate) -> Bool { @likely_mg > 0 and mg.low <= @most_mg }

data Handful {
  taken_mg: Estimate,
  missing_mg: Estimate,
  unseen_mg: Int,      // the most that hasn't turned up, even once it's taken as found
  unsure_mg: Int = 0,  // what did turn up, but may have been another part
  is_found: Bool = false,
  is_doubtful: Bool,  // It was more likely strays than the bin's own parts.
  taken_at: Size,
}

fn Handful.weighs(self, mg: Estimate) -> Bool { mg.overlaps(@taken_mg) or mg.overlaps(@missing_mg) }

fn Handful.is_recent(self, now: Size) -> Bool { now - @taken_at <= memory_ticks }

fn Handful.is_sought(self, now: Size) -> Bool { @is_recent(now) and not @is_found }

// Returns what's left of `found_mg`.
fn Handful.reduce(edit self, found_mg: Estimate, is_sure: Bool) -> Estimate {
  seen_mg = min(found_mg.low, @missing_mg.high)
  @unseen_mg -= seen_mg
  if not is_sure { @unsure_mg += seen_mg }
  rest_mg = @missing_mg.minus(found_mg)
  @missing_mg = if rest_mg.low > 0 and not @is_found { rest_mg } else { exactly(0) }
  rest_mg.negated()
}

// Every request and tick copies the bins, so their copies share this list.
pub type Handfuls { oldest_first: Frozen<List<Handful>> }

pub fn Handfuls.new() -> Handfuls { of([]) }

fn of(take oldest_first: List<Handful>) -> Handfuls {
  Handfuls { oldest_first: Frozen.of(oldest_first) }
}

pub fn Handfuls.add(edit self, mg: Estimate, is_doubtful: Bool, now: Size) {
  taken = Handful { taken_mg: mg, missing_mg: mg, unseen_mg: mg.high, is_doubtful, taken_at: now }
  @oldest_first.edit_value(handfuls => handfuls.push(taken))
}

pub fn Handfuls.forget_old(edit self, as_of: Size) {
  self = of(@oldest_first.value.filter(handful => handful.is_recent(as_of)))
}

// This counts each handful that was recent at any tick from `since` on.
pub fn Handfuls.perhaps_missing(self, since: Size) -> Missing {
  var missing = Missing {}
  for handful in @oldest_first.value {
    if not handful.is_recent(since) { continue }
    missing.likely_mg += handful.missing_mg.best
    missing.most_mg += handful.unseen_mg + handful.unsure_mg
  }

  missing
}

// This takes each withdrawal and each gain to be what it was reported as.
pub fn Handfuls.reported_missing(self, now: Size) -> Missing {
  var missing = Missing {}
  for handful in @oldest_first.value {
    if not handful.is_recent(now) or handful.is_doubtful { continue }
    missing.likely_mg += handful.missing_mg.best
    missing.most_mg += handful.unseen_mg
  }

  missing
}

// Why a gain that weighs like `count` of the bin's parts may be them, and when they were taken.
pub fn Handfuls.evidence_for(self, mg: Estimate, count: Estimate, now: Size) -> (Evidence, Size?) {
  recent = @oldest_first.value.filter(handful => handful.is_sought(now))
  var missing_mg = exactly(0)
  for handful in recent { missing_mg = missing_mg.plus(handful.missing_mg) }

  if mg.low > missing_mg.high { return (:weight_only, none) }
  if recent.last_where(handful => handful.weighs(mg) and not handful.is_doubtful) is some(same) {
    return (:same_handful, same.taken_at)
  }

  latest = recent.last()?.taken_at
  if mg.allows(missing_mg.best) and not recent.any(handful => handful.is_doubtful) {
    return (:same_handful, latest)
  }

  (if count.low <= max_leftovers { :leftovers } else { :recent_withdrawal }, latest)
}

// Stops seeking a handful that has turned up whole. Any other weight could be from any of them, so
// it's taken off the oldest, which leaves the rest missing for longest. Returns what's left of
// `mg`. `is_sure` is false if the weight could also be another part that's being carried.
pub fn Handfuls.remove(edit self, mg: Estimate, is_sure: Bool, now: Size) -> Estimate {
  var handfuls = copy @oldest_first.value, found_mg = mg
  if edit handfuls.last_where(one => one.is_sought(now) and one.weighs(mg)) is some(whole) {
    whole.is_found = true
    found_mg = whole.reduce(found_mg, is_sure)
  }

  for edit handful in handfuls {
    if found_mg.low > 0 and handful.is_sought(now) { found_mg = handful.reduce(found_mg, is_sure) }
  }

  self = of(handfuls)
  found_mg
}
