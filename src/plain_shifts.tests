// Random shifts on a larger rack, in which one thing happens at a time. Each has a right answer, so
// these catch a rack that says too little, where shifts.tests catches one that says what's false.
import random { Rng }
import ./bench { Bench, Range, SeenEvent }
import ./ledger { Ledger }

const part_count = 12
const bin_count = 24  // This is more than a page, and some bins keep the same part.

// How far off one weighing may be: 50 mg of noise at each end, and ten seconds of drift.
const doubt_mg = 200.0

// ## What a scale allows

data Part { name: Text, mg: Int, percent: Int }

// What's really in a bin, and the sample that its part was learned from.
data Truth {
  name: Text,
  part: Part,
  count: Int = 0,
  weighings: Int = 0,  // since it was zeroed
  sample_count: Int = 0,
  sample_weighings: Int = 0,
}

fn Part.lightest_mg(self) -> F64 { F64(@mg * (100 - @percent)) / 100.0 }

fn Part.heaviest_mg(self) -> F64 { F64(@mg * (100 + @percent)) / 100.0 }

fn Truth.sample_doubt_mg(self) -> F64 { doubt_mg * F64(@sample_weighings) / F64(@sample_count) }

// The least and the most that one part could weigh, if the sample's average was measured as `mg`.
fn Truth.bounds_mg(self, mg: F64) -> (F64, F64) {
  spread = @part.heaviest_mg() / @part.lightest_mg()
  ((mg - @sample_doubt_mg()) / spread, (mg + @sample_doubt_mg()) * spread)
}

// The widest range that `count` parts call for, if their weight is the sum of some weighings.
fn Truth.widest_range(self, count: Int, weighings: Int) -> F64 {
  (least, most) = @bounds_mg(@part.lightest_mg() - @sample_doubt_mg())
  doubt = doubt_mg * F64(weighings)
  mg = F64(count) * @part.heaviest_mg() + doubt
  (mg + doubt) / least - (mg - doubt) / most
}

// Whether `count` of another part might be taken for a whole number of this bin's own.
fn Truth.could_mistake(self, count: Int, other: Part) -> Bool {
  least = @bounds_mg(@part.lightest_mg() - @sample_doubt_mg()).0
  most = @bounds_mg(@part.heaviest_mg() + @sample_doubt_mg()).1
  fewest = ((F64(count) * other.lightest_mg() - 2.0 * doubt_mg) / most).ceil()
  fewest * least <= F64(count) * other.heaviest_mg() + 2.0 * doubt_mg
}

fn width(range: Range) -> Int { range.high - range.low }

// ## The shift

type Shift { bench: Bench, rng: Rng, ledger: Ledger = Ledger(), bins: List<Truth> = [] }

fn Shift.new(seed: Int) -> Shift {
  var shift = Shift { bench: Bench(seed), rng: random.new(seed) }
  var parts = List<Part>()
  for index in 0..part_count { parts.push(shift.add_part("P{index}")) }

  for at in 0..bin_count { shift.add_bin("B{at}", parts[shift.rng.below(part_count)]) }

  shift.bench.wait()
  for at in 0..bin_count {
    shift.learn(at)
    shift.bench.on("B{at}", "reorder_at", "\"count\":{shift.rng.below(40)}")
  }

  shift.news()
  shift
}

fn Shift.add_part(edit self, name: Str) -> Part {
  part = Part { name, mg: @rng.between(10, 400) * 100, percent: @rng.below(4) }
  grams = F64(part.mg) / 1000.0
  @bench.send(
    "add_part",
    "\"part\":\"{name}\",\"grams\":{grams},\"tolerance_percent\":{part.percent}",
  )
  part
}

fn Shift.add_bin(edit self, name: Str, part: Part) {
  count = @rng.between(20, 60)
  drift = @rng.between(-500, 500)
  @bench.on(name, "add_bin", "\"part\":\"{part.name}\",\"drift_mg_per_celsius\":{drift}")
  @bench.on(name, "put", "\"count\":{count}")
  @bins.push(Truth { name, part, count, weighings: 1 })
}

fn Shift.learn(edit self, at: Size) {
  edit bin = @bins[at]
  @bench.on(bin.name, "learn", "\"count\":{bin.count},\"tolerance_percent\":{bin.part.percent}")
  bin.sample_count = bin.count
  bin.sample_weighings = bin.weighings
  expect @bench.bin(bin.name).count == bin.count
}

// The events since the last call, but for levels and corrections, which the ledger checks.
fn Shift.news(edit self) -> ignorable List<SeenEvent> {
  @ledger.audit(edit @bench).filter(event => event.kind is not "level" | "correction")
}

fn Shift.only_news(edit self, bin: Str, kind: Str) -> SeenEvent {
  news = @news()
  expect news.map(event => "{event.bin} {event.kind}") == ["{bin} {kind}"]
  news[0]
}

// Waits until no withdrawal is recent enough to explain a gain. Meanwhile the scales drift.
fn Shift.take_a_break(edit self) {
  @bench.send("temperature", "\"celsius\":{@rng.between(-40, 80)}")
  @bench.wait(301)
  expect @news().is_empty()
}

// Puts in or takes out some of a bin's own parts.
fn Shift.change(edit self, at: Size, change: Int) {
  @bins[at].count += change
  @bins[at].weighings += 1
  bin = @bins[at]
  before = @bench.bin(bin.name).counted()
  @bench.act(bin.name, if change > 0 { "put" } else { "take" }, change.abs())

  event = @only_news(bin.name, if change > 0 { "addition" } else { "withdrawal" })
  told = event.change_range
    else Range { low: event.change, high: event.change, estimate: event.change }
  expect told.low <= change <= told.high and told.estimate == event.change
  expect F64(width(told)) <= bin.widest_range(change.abs(), 1)

  after = @bench.bin(bin.name).counted()
  expect after.low <= bin.count <= after.high
  expect width(after) <= width(before) + width(told)
  expect F64(width(after)) <= bin.widest_range(bin.count, bin.weighings)
}

// Returns how many were taken, which is 0 if the bin is empty.
fn Shift.withdraw(edit self, at: Size, most: Int) -> ignorable Int {
  if @bins[at].count == 0 { return 0 }
  count = @rng.between(1, min(most, @bins[at].count))
  @change(at, -count)
  count
}

// Takes a handful from one bin, drops some or all of it into another, and fishes that out again.
fn Shift.misplace(edit self) {
  (from, to, other) = (@rng.below(bin_count), @rng.below(bin_count), @rng.below(bin_count))
  (home, wrong) = (@bins[from], @bins[to])
  if home.part == wrong.part or home.count == 0 { return }
  @take_a_break()
  taken = @withdraw(from, 10)
  dropped = if @rng.chance(0.5) { taken } else { @rng.between(1, taken) }
  if dropped < taken and wrong.could_mistake(dropped, home.part) { return }

  // A later and heavier withdrawal mustn't take the blame for a whole handful. It's of another
  // part, or the simulator might drop some of those in place of the handful. If it were of the
  // wrong bin's part, a handful that weighs like that part would be a return.
  decoy = @bins[other]
  is_heavier = F64(decoy.count) * decoy.part.lightest_mg()
    > F64(taken) * home.part.heaviest_mg() + 4.0 * doubt_mg
  may_be_return = decoy.part == wrong.part and wrong.could_mistake(dropped, home.part)
  if dropped == taken
      and is_heavier
      and not may_be_return
      and decoy.part != home.part
      and other != to {
    @change(other, -decoy.count)
  }

  estimate = @bench.bin(wrong.name).counted().estimate
  @bench.move(wrong.name, "put", dropped, home.part.name)
  origin = @only_news(wrong.name, "misplaced").origin else panic("expected an origin")
  expect origin.bin == home.name and origin.part == home.part.name
  expect origin.evidence == if dropped == taken { "same_handful" } else { "leftovers" }
  if home.widest_range(dropped, 1) < 1.0 { expect origin.count == dropped }
  expect @bench.bin(wrong.name).counted().estimate == estimate

  @bench.move(wrong.name, "take", dropped, home.part.name)
  _ = @only_news(wrong.name, "cleared")
  @bins[to].weighings += 2
  @bench.on(wrong.name, "recount", "\"count\":{wrong.count},\"no_strays\":true")
  _ = @only_news(wrong.name, "recount")
}

fn Shift.work(edit self) {
  at = @rng.below(bin_count)
  bin = @bins[at]
  match @rng.below(10) {
    0..=2 => @withdraw(at, 5)
    3..=4 => @withdraw(at, bin.count)
    5 => {
      @take_a_break()
      @change(at, @rng.between(1, 500))
    }
    6 if bin.count >= 20 => {
      @learn(at)
      _ = @only_news(bin.name, "recount")
    }
    else => @misplace()
  }
}

test "each move is reported as exactly as its weight allows, and strays are traced home" (
  seed: u32,
) {
  var shift = Shift(seed)
  for _ in 0..20 { shift.work() }
}
