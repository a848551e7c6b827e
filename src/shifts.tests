// Random shifts on the shop floor, in which what a client is told is compared with what really
// happened. The true counts are kept here, apart from the simulator's.
import random { Rng }
import ./bench { Bench, SeenBin }
import ./ledger { Ledger }
import ./refusal { Refusal }

// Each bin is named after its part. They run from lighter than the noise to sloppily made.
const parts: List<(Text, Text, Text)> = [
  ("shim", "0.06", "1"),
  ("washer", "0.4", "0"),
  ("rivet", "2.5", "1"),
  ("stud", "5", "0.5"),
  ("clip", "3.7", "2"),
  ("casting", "41", "12"),
]

const reorder_at = 15

// A gain that really was `count` of its bin's own parts.
data Delivery { event: Int, kind: Text, bin: Text, count: Int }

type Shift {
  bench: Bench,
  rng: Rng,
  real: Map<Text, Int> = Map(),
  unweighed: Map<Text, Int> = Map(),  // the parts that each bin has gained since it last settled
  deliveries: List<Delivery> = [],    // that haven't been received
  ledger: Ledger = Ledger(),
  with_strays: Set<Text> = Set(),
  directions: Map<Text, Int> = Map(),  // which way parts last moved in each bin

  // Parts went both into and out of these bins in one disturbance. Eighteen heavy castings in and
  // seventeen light ones out give the same step as two in, so no rack could get their ranges right.
  swapped: Set<Text> = Set(),
}

fn Shift.new(seed: Int) -> Shift {
  var shift = Shift { bench: Bench(seed), rng: random.new(seed) }
  for (name, grams, percent) in parts {
    tolerance = "\"tolerance_percent\":{percent}"
    drift = shift.rng.between(-1, 1) * 500
    shift.bench.send("add_part", "\"part\":\"{name}\",\"grams\":{grams},{tolerance}")
    shift.bench.on(name, "add_bin", "\"part\":\"{name}\",\"drift_mg_per_celsius\":{drift}")
    shift.bench.act(name, "put", 30)
    shift.bench.on(name, "learn", "\"count\":30,{tolerance}")
    shift.bench.act(name, "reorder_at", reorder_at)
    shift.real[name] = 30
  }

  shift
}

fn Shift.any_bin(edit self) -> Text { parts[@rng.below(parts.size)].0 }

fn Shift.real_count(self, bin: Str) -> Int { @real.get(bin) else panic("every bin has a count") }

// Small numbers are the likeliest.
fn Shift.up_to(edit self, most: Int) -> Int {
  limit = min(most, [3, 20, most][@rng.below(3)])
  @rng.between(1, limit)
}

fn Shift.disturb(edit self) {
  bin = @any_bin()
  grams = 9 + @up_to(99_000)
  seconds = @up_to(400)
  celsius = @rng.between(-40, 80)
  match @rng.below(5) {
    0 => _ = @bench.on(bin, "bump", "\"grams\":{grams}")
    1 => _ = @bench.on(bin, "lean", "\"grams\":{grams},\"seconds\":{seconds}")
    2 => _ = @bench.send("temperature", "\"celsius\":{celsius}")
    3 => for _ in 0..@up_to(40) { @bench.on(bin, "bump", "\"grams\":{grams}") }
    else => @bench.wait(seconds)
  }
}

// Moves a bin's own parts, or has an operator tell the truth about them. It doesn't wait.
fn Shift.work(edit self) {
  (bin, _, percent) = parts[@rng.below(parts.size)]
  real = @real_count(bin)
  match @rng.below(9) {
    0..=2 => @change(bin, @up_to(200))
    3..=4 if real > 0 => @change(bin, -@up_to(real))
    5 if real > 0 => @change(bin, -real)
    6 => _ = @bench.on(bin, "recount", "\"count\":{real}") catch Refusal(:unsettled) { return }
    7 if real > 0 and not @with_strays.has(bin) => {
      _ = @bench.on(
        bin,
        "learn",
        "\"count\":{real},\"tolerance_percent\":{percent},\"no_strays\":true",
      ) catch Refusal(:unsettled | :sample_too_light) {
        return
      }

      expect @bench.bin(bin).count == real
      @swapped.swap_remove(bin)
    }
    else => {
      // This vouches without looking, which mustn't be enough to zero a part away.
      _ = @bench.on(bin, "zero", `"no_parts":true`) catch Refusal(:unsettled | :holds_stock) {
        return
      }

      expect real == 0
    }
  }
}

fn Shift.change(edit self, bin: Str, count: Int) {
  if @directions.get(bin) == -count.sign() and not @bench.bin(bin).settled { @swapped.add(bin) }
  @directions[bin] = count.sign()
  @bench.on(bin, if count > 0 { "put" } else { "take" }, "\"count\":{count.abs()}")
  @real.get_or_insert(bin, 0) += count
  @unweighed.get_or_insert(bin, 0) += count
}

// May set a target, cancel an order, or receive a delivery, which is often the latest.
fn Shift.procure(edit self) {
  match @rng.below(10) {
    0..=1 => {
      target = if @rng.chance(0.2) { 0 } else { reorder_at + @up_to(200) }
      pack = @up_to(50)
      cautious = @rng.chance(0.5)
      bin = @any_bin()
      @bench.on(bin, "order_up_to", "\"count\":{target},\"pack\":{pack},\"cautious\":{cautious}")
    }
    2 => {
      open = @rng.choice(@bench.orders(open_only: true)) else return
      @bench.send("cancel_order", "\"order\":{open.order}")
    }
    3..=5 if not @deliveries.is_empty() => {
      age = @up_to(@deliveries.size)
      @receive(@deliveries.remove(@deliveries.size - age))
    }
    else => return
  }

  @check()
}

fn Shift.receive(edit self, delivery: Delivery) {
  open = @bench.orders(open_only: true).filter(order => order.bin == delivery.bin)
  before = @bench.bin(delivery.bin)
  @bench.receive(delivery.event, delivery.count, @rng.choice(open)?.order)
  after = @bench.bin(delivery.bin)
  expect before.counted().low <= after.counted().low
  expect after.counted().high <= before.counted().high
  if delivery.kind == "addition" { expect after.stray_grams == before.stray_grams }
}

// Takes a few parts, drops some of them into the wrong bin, and may fish some out again. Shims are
// left out, since a few can leave unnoticed, and then nothing tells them from what they weigh like.
fn Shift.misplace(edit self) {
  (home, wrong) = (@any_bin(), @any_bin())
  if home == wrong or home == "shim" or @real_count(home) == 0 { return }
  taken = @up_to(min(@real_count(home), 10))
  dropped = @up_to(taken)
  @change(home, -taken)
  @bench.move(wrong, "put", dropped, home)
  @check()
  fished = [0, dropped, @up_to(dropped)][@rng.below(3)]
  if fished > 0 { @bench.move(wrong, "take", fished, home) }
  if fished < dropped { @with_strays.add(wrong) }
}

fn Shift.check(edit self) {
  for event in @ledger.audit(edit @bench) {
    count = @unweighed.get(event.bin) else 0
    if event.kind is "addition" | "misplaced" and count > 0 and not @swapped.has(event.bin) {
      @deliveries.push(Delivery { event: event.number, kind: event.kind, bin: event.bin, count })
    }
  }

  for seen in @bench.bins() {
    (bin, range) = (seen.bin, seen.counted())
    expect seen.opening == 30
    if not seen.settled { continue }
    @directions.swap_remove(bin)
    @unweighed.swap_remove(bin)
    if @swapped.has(bin) { continue }
    expect range.low <= @real_count(bin) <= range.high
    if @real_count(bin) <= reorder_at { expect seen.level != "stocked" }
  }
}

test "no mix of drift, bumps and leans changes any count" (seed: u32) {
  var shift = Shift(seed)
  for _ in 0..30 { shift.disturb() }

  shift.bench.wait(410)
  expect shift.bench.poll().all(event => event.kind is "opened" | "level" and event.change == 0)
}

test "drift, bumps and leans order nothing just above the reorder point, cautious or not" (
  seed: u32,
) {
  var shift = Shift(seed)
  cautious = each(false, true)
  for (bin, _, _) in parts {
    shift.bench.on(bin, "reorder_at", `"count":29`)
    shift.bench.on(bin, "order_up_to", "\"count\":100,\"cautious\":{cautious}")
  }

  for _ in 0..30 { shift.disturb() }

  shift.bench.wait(410)
  expect shift.bench.orders().is_empty()
}

test "drift, bumps and leans clear no stray, even once the bin's own parts are gone" (seed: u32) {
  var shift = Shift(seed)
  bins = ["rivet", "stud", "clip", "casting"]  // Each of these outweighs four washers.
  for bin in bins {
    shift.bench.move(bin, "put", shift.rng.between(1, 4), "washer")
  }

  for _ in 0..30 { shift.disturb() }

  shift.bench.wait(410)
  for bin in bins {
    shift.bench.act(bin, "take", 30)
    if shift.rng.chance(0.5) { shift.bench.act(bin, "recount", 0) }
    expect shift.bench.poll().all(event => event.kind != "cleared")
    expect shift.bench.on(bin, "zero") fails Refusal.holds_stock
  }
}

test "the books balance, and the real count is in range, while bins are used and disturbed" (
  seed: u32,
) {
  var shift = Shift(seed)
  for _ in 0..60 {
    if shift.rng.chance(0.5) { shift.work() } else { shift.disturb() }
    shift.check()
    shift.procure()
  }
}

test "the books balance, and the real count is in range, when parts land in wrong bins" (
  seed: u32,
) {
  var shift = Shift(seed)
  for _ in 0..40 {
    if shift.rng.chance(0.7) { shift.work() } else { shift.misplace() }
    shift.bench.wait()
    shift.check()
    shift.procure()
  }
}

// Runs a shift with ordering on, and returns the bins after each move, apart from how they order.
fn bins_in_shift(seed: Int, cautious: Bool) -> List<SeenBin> {
  var shift = Shift(seed), bins = List<SeenBin>()
  for (bin, _, _) in parts {
    shift.bench.on(bin, "order_up_to", "\"count\":40,\"cautious\":{cautious}")
  }

  for _ in 0..20 {
    if shift.rng.chance(0.7) { shift.work() } else { shift.misplace() }
    shift.bench.wait()
    shift.check()
    for bin in shift.bench.bins() { bins.push(SeenBin { ..bin, cautious: none, on_order: none }) }
  }

  bins
}

test "being cautious changes no count, range or level" (seed: u32) {
  expect bins_in_shift(seed, cautious: true) == bins_in_shift(seed, cautious: false)
}
