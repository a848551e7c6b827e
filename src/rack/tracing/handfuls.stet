// What has been taken from a bin lately, and hasn't been seen since. tracer.stet tells a handful's
// life, and what "missing", "awaited" and "sought" mean.
import /src/datasheet { max_noise_mg, tick_ms }
import ../origin { Evidence, max_leftovers }
import ../part_weight { PartWeight }
import ./amount { Amount }

const memory_ticks = 5m.ms() / tick_ms

// How much of one part is missing.
pub data Missing {
  unseen: Amount = Amount {},  // what hasn't turned up
  unsure: Amount = Amount {},  // what did turn up, but may have been another part
  gains: Size = 0,             // how many gains the rest turned up in
}

pub fn Missing.add(edit self, other: Missing) {
  @unseen = @unseen.plus(other.unseen)
  @unsure = @unsure.plus(other.unsure)
  @gains += other.gains
}

// Any doubt ends once all of the part seems to have turned up, and no whole one can be left.
pub fn Missing.covers(self, found: Amount, part_weight: PartWeight) -> Bool {
  // Drift adds up over many gains, but their noise averages out.
  noise_mg = @gains * 2 * max_noise_mg
  @unseen.may_be_some(part_weight, noise_mg) and @unseen.plus(@unsure).could_include(found)
}

// Takes off what has turned up. Returns what's left of `found`.
fn Missing.reduce(edit self, found: Amount, is_sure: Bool) -> Amount {
  if @unseen.count.high == 0 and not @unseen.is_surely_some() { return found }
  if not is_sure { @unsure = @unsure.plus(found.at_most(@unseen)) }
  surplus = found.less(@unseen)
  if found.mg.low > 0 and surplus.mg.low == 0 { @gains += 1 }  // A gain counts where it runs out.
  @unseen = @unseen.less(found)
  surplus
}

pub type Source =
  | withdrawn
  | doubtful    // It was more likely strays than the bin's own parts.
  | fished_out  // It turned up in a wrong bin, and may have left that again.

data Handful {
  source: Source,
  taken: Amount,
  missing: Missing,        // Ranges go by this, even once the handful is taken as found.
  is_found: Bool = false,  // A gain has matched all of it, or all that was left of it.
  taken_at: Size,
}

// A rest that may be nothing is allowed for in ranges, but is no evidence of an origin.
fn Handful.rest(self) -> Amount {
  if @missing.unseen.is_surely_some() { @missing.unseen } else { Amount {} }
}

fn Handful.matches(self, found: Amount) -> Bool {
  found.could_be(@taken) or found.could_be(@rest())
}

fn Handful.is_recent(self, now: Size) -> Bool { now - @taken_at <= memory_ticks }

fn Handful.is_sought(self, now: Size) -> Bool { @is_recent(now) and not @is_found }

// What's missing, if each loss and each gain was just what it was reported as.
fn Handful.awaited(self) -> Missing {
  if @source is :doubtful { Missing {} } else { Missing { ..@missing, unsure: Amount {} } }
}

// The tracer is copied whenever a command or tick changes it, so its copies share this list.
pub type Handfuls { oldest_first: Frozen<List<Handful>> }

pub fn Handfuls.new() -> Handfuls { of([]) }

fn of(take oldest_first: List<Handful>) -> Handfuls {
  Handfuls { oldest_first: Frozen.of(oldest_first) }
}

pub fn Handfuls.add(edit self, source: Source, taken: Amount, taken_at: Size) {
  handful = Handful { source, taken, missing: Missing { unseen: taken }, taken_at }
  @oldest_first.edit_value(handfuls => handfuls.push(handful))
}

pub fn Handfuls.last_taken_at(self) -> Size? { @oldest_first.value.last()?.taken_at }

pub fn Handfuls.forget_old(edit self, as_of: Size) {
  self = of(@oldest_first.value.filter(handful => handful.is_recent(as_of)))
}

// This counts each handful that was recent at any tick from `since` on.
pub fn Handfuls.missing(self, since: Size) -> Missing { @total(since, handful => handful.missing) }

pub fn Handfuls.awaited(self, now: Size) -> Missing { @total(now, handful => handful.awaited()) }

fn Handfuls.total(self, as_of: Size, share_of: fn(Handful) -> Missing) -> Missing {
  var total = Missing {}
  for handful in @oldest_first.value {
    if handful.is_recent(as_of) { total.add(share_of(handful)) }
  }

  total
}

// Why a gain that weighs like some of the bin's parts may be them, and when they were taken.
pub fn Handfuls.evidence_for(self, found: Amount, now: Size) -> (Evidence, Size?) {
  var missing = Amount {}, all_withdrawn = true
  var latest: Size? = none, latest_match: Size? = none
  for handful in @oldest_first.value {
    if not handful.is_sought(now) { continue }
    missing = missing.plus(handful.rest())
    latest = handful.taken_at
    if handful.source is not :withdrawn {
      all_withdrawn = false
    } else if handful.matches(found) {
      latest_match = handful.taken_at
    }
  }

  if not missing.could_include(found) { return (:weight_only, none) }
  if latest_match is not none { return (:same_handful, latest_match) }
  if all_withdrawn and found.mg.allows(missing.mg.best) { return (:same_handful, latest) }
  (if found.count.low <= max_leftovers { :leftovers } else { :recent_withdrawal }, latest)
}

// Stops seeking a handful that has turned up whole. Anything else could be from any of them, so
// it's taken off the oldest, which leaves the rest missing for longest. Returns what's left of
// `found`. `is_sure` is false if its weight could also be another part that's being carried.
pub fn Handfuls.remove(edit self, found: Amount, is_sure: Bool, now: Size) -> Amount {
  var handfuls = copy @oldest_first.value, left = found
  if edit handfuls.last_where(one => one.is_sought(now) and one.matches(found)) is some(whole) {
    whole.is_found = true
    left = whole.missing.reduce(left, is_sure)
  }

  for edit handful in handfuls {
    if left.is_surely_some() and handful.is_recent(now) {
      left = handful.missing.reduce(left, is_sure)
    }
  }

  self = of(handfuls)
  left
}
