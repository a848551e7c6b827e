// What has been taken from a bin lately, and hasn't been seen since.
import /src/datasheet { tick_ms }
import ./estimate { Estimate, exactly }
import ./origin { Evidence, max_leftovers }

const memory_ticks = 5m.ms() / tick_ms

data Handful {
  taken_mg: Estimate,
  missing_mg: Estimate,
  is_doubtful: Bool,  // It was more likely strays than the bin's own parts.
  taken_at: Size,
}

fn Handful.weighs(self, mg: Estimate) -> Bool { mg.overlaps(@taken_mg) or mg.overlaps(@missing_mg) }

// Every request and tick copies the bins, so their copies share this list.
pub type Handfuls { oldest_first: Frozen<List<Handful>> }

pub fn Handfuls.new() -> Handfuls { of([]) }

fn of(take oldest_first: List<Handful>) -> Handfuls {
  Handfuls { oldest_first: Frozen.of(oldest_first) }
}

fn Handfuls.recent(self, now: Size) -> List<Handful> {
  @oldest_first.value.filter(handful => now - handful.taken_at <= memory_ticks)
}

pub fn Handfuls.add(edit self, mg: Estimate, is_doubtful: Bool, now: Size) {
  self = of(@recent(now) + [Handful { taken_mg: mg, missing_mg: mg, is_doubtful, taken_at: now }])
}

// Why a gain that weighs like `count` of the bin's parts may be them, and when they were taken.
pub fn Handfuls.evidence_for(self, mg: Estimate, count: Estimate, now: Size) -> (Evidence, Size?) {
  recent = @recent(now)
  var missing_mg = exactly(0)
  for handful in recent { missing_mg = missing_mg.plus(handful.missing_mg) }

  if mg.low > missing_mg.high { return (:weight_only, none) }
  if recent.last_where(handful => handful.weighs(mg) and not handful.is_doubtful) is some(same) {
    return (:same_handful, same.taken_at)
  }

  latest = recent.last()?.taken_at
  if mg.allows(missing_mg.best) and not recent.any(handful => handful.is_doubtful) {
    return (:same_handful, latest)
  }

  (if count.low <= max_leftovers { :leftovers } else { :recent_withdrawal }, latest)
}

// Forgets a handful that has turned up whole. Any other weight could be from any of them, so it's
// taken off the oldest, which leaves the rest missing for longest.
pub fn Handfuls.remove(edit self, mg: Estimate, now: Size) {
  var recent = @recent(now), found_mg = mg
  if recent.find_last_where(handful => handful.weighs(mg)) is some(at) {
    found_mg = found_mg.minus(recent.remove(at).missing_mg)
  }

  for edit handful in recent {
    if found_mg.low <= 0 { break }
    rest_mg = handful.missing_mg.minus(found_mg)
    handful.missing_mg = if rest_mg.low > 0 { rest_mg } else { exactly(0) }
    found_mg = rest_mg.negated()
  }

  self = of(recent)
}
