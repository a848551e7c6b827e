// Random cases in which one part weighs just as much as a few of another. Weight can't tell those
// apart, so the rack has to go by what else it has seen.
import random { Rng }
import ./bench { Bench }
import ./ledger { Ledger }
import ./refusal { Refusal }

const stock = 500

// Each bin is named after its part, and one "heavy" weighs as much as `ratio` of "light".
type Pair { bench: Bench, rng: Rng, ratio: Int }

fn Pair.new(seed: Int) -> Pair {
  var bench = Bench(seed), rng = random.new(seed)
  (grams, ratio) = (rng.between(2, 9), rng.between(1, 4))
  for (name, weight) in [("light", grams), ("heavy", grams * ratio)] {
    bench.send("add_part", "\"part\":\"{name}\",\"grams\":{weight}")
    bench.open(name, name, stock)
  }

  bench.poll()
  Pair { bench, rng, ratio }
}

// Takes handfuls of heavy parts at odd times. Returns those of the last five minutes, which will
// all stay recent for long enough to be put down.
fn Pair.take_handfuls(edit self) -> List<Int> {
  var recent = List<Int>()
  for turns_left in reverse 0..20 {
    if @rng.chance(0.4) {
      count = @rng.between(1, 20)
      @bench.on("heavy", "take", "\"count\":{count}")
      if (turns_left + 1) * 52 < 300 { recent.push(count) }
    }

    @bench.wait(52)
  }

  @bench.poll()
  recent
}

test "every handful of the last five minutes is traced, in whatever order they turn up" (
  seed: u32,
) {
  var pair = Pair(seed)
  var handfuls = pair.take_handfuls()
  pair.rng.shuffle(edit handfuls)
  for count in handfuls {
    pair.bench.move("light", "put", count, "heavy")
    expect pair.bench.news() == "light misplaced from heavy (same_handful)"
    expect pair.bench.bin("light").counted().estimate == stock
  }
}

test "a handful is traced after part of a later one has been put back" (seed: u32) {
  var pair = Pair(seed)
  var handfuls = pair.take_handfuls()
  latest = handfuls.pop() else return
  dropped = pair.rng.choice(handfuls) else return
  returned = pair.rng.between(1, latest)
  if returned == dropped { return }  // That would be the handful itself coming back.
  pair.bench.act("heavy", "put", returned)
  pair.bench.poll()
  pair.bench.move("light", "put", dropped, "heavy")
  expect pair.bench.news() == "light misplaced from heavy (same_handful)"
}

test "a delivery that outweighs all of the last five minutes' handfuls isn't doubted" (seed: u32) {
  var pair = Pair(seed)
  missing = pair.take_handfuls().sum()
  pair.bench.act("light", "put", (missing + pair.rng.between(1, 10)) * pair.ratio)
  expect pair.bench.poll().map(event => event.kind) == ["addition"]
  expect pair.bench.bin("light").counted().low > stock
}

// Leans on the heavy parts, bumps them, takes one, or just lets a moment pass.
fn Pair.fidget(edit self) {
  for _ in 0..@rng.below(5) {
    match @rng.below(4) {
      0 => _ = @bench.on("heavy", "lean", "\"seconds\":{@rng.below(9)}.{@rng.below(10)}")
      1 => _ = @bench.on("heavy", "bump")
      2 => _ = @bench.on("heavy", "take", `"count":1`)
      else => _ = @bench.send("advance", "\"seconds\":{@rng.below(3)}.{@rng.below(10)}")
    }
  }
}

test "a few strays keep the count in range, whichever bin settles first" (seed: u32) {
  var pair = Pair(seed)
  dropped = pair.rng.between(1, 10)
  pair.bench.send("temperature", "\"celsius\":{pair.rng.between(-40, 80)}")
  pair.fidget()
  pair.bench.on("heavy", "take", "\"count\":{pair.rng.between(dropped, 12)}")
  pair.fidget()
  pair.bench.on("light", "put", "\"count\":{dropped},\"part\":\"heavy\"")
  pair.fidget()
  pair.bench.wait(15)
  expect pair.bench.bin("light").counted().low == stock
}

test "bins that are restocked one after the other don't doubt each other" (seed: u32) {
  var pair = Pair(seed)
  count = pair.rng.between(1, 3)
  var deliveries: List<(Text, Int)> = [("heavy", count), ("light", count * pair.ratio)]
  pair.rng.shuffle(edit deliveries)
  for (bin, added) in deliveries {
    pair.bench.on(bin, "put", "\"count\":{added}")
    pair.bench.send("advance", "\"seconds\":{pair.rng.below(4)}.{pair.rng.below(10)}")
  }

  pair.bench.wait()
  for (bin, added) in deliveries { expect pair.bench.bin(bin).count == stock + added }
}

// ## Parts that are kept in several bins

// Takes a few handfuls of a part, from up to three of its bins. Returns how many parts that was.
fn Pair.gather(edit self, part: Str) -> Int {
  bins: List<Text> = [part, "{part}2", "{part}3"]
  for bin in bins[1..] { @bench.open(bin, part, stock) }

  var total = 0
  for _ in 0..@rng.between(1, 4) {
    count = @rng.between(1, if @rng.chance(0.5) { 8 } else { 100 })
    @bench.act(bins[@rng.below(3)], "take", count)
    total += count
  }

  @bench.poll()
  total
}

// Gathers heavy parts, and puts them down a few at a time, mostly in the wrong bin.
fn carry_to_wrong_bin(seed: Int) {
  var pair = Pair(seed)
  var carried = pair.gather("heavy")
  while carried > 0 {
    count = pair.rng.between(1, carried)
    pair.bench.move(if pair.rng.chance(0.7) { "light" } else { "heavy" }, "put", count, "heavy")
    carried -= count
    expect pair.bench.bin("light").counted().low == stock
  }
}

test "any number of parts that are carried to the wrong bin keep its count in range" (seed: u32) {
  carry_to_wrong_bin(seed)
}

// Two bins are each short of three, and the lighter three are taken for the heavier.
test "the last few strays keep the count in range after others were traced to the wrong handful" {
  carry_to_wrong_bin(2_380_204_857)
}

test "a delivery isn't doubted once the parts that it weighs like are all back" (seed: u32) {
  var pair = Pair(seed)
  carried = pair.gather("heavy")
  pair.bench.act("heavy", "put", carried)
  pair.bench.act("light", "put", pair.rng.between(1, carried) * pair.ratio)
  expect pair.bench.bin("light").counted().low > stock
}

test "parts stay suspected when others have passed for some of them, in any bin" (seed: u32) {
  var pair = Pair(seed)
  pair.bench.send("add_part", `"part":"anvil","grams":20000`)  // No handful weighs like this.
  pair.bench.open("anvil", "anvil", 1)
  var carried = Map<Text, Int>(), parts: List<Text> = ["light", "heavy"]
  pair.rng.shuffle(edit parts)
  for part in parts { carried[part] = pair.gather(part) }

  most = min(carried["heavy"], carried["light"] * 9 / 10 / pair.ratio)
  if most == 0 { return }
  bin = if pair.rng.chance(0.5) { "light" } else { "anvil" }
  pair.bench.move(bin, "put", pair.rng.between(1, most), "heavy")
  pair.bench.move("heavy", "put", carried["light"], "light")
  expect pair.bench.bin("heavy").counted().low <= pair.bench.real_count("heavy")
}

test "the five minutes end when parts land, however late that bin settles" (seed: u32) {
  var pair = Pair(seed)
  taken = pair.rng.between(1, 100)
  pair.bench.on("heavy", "take", "\"count\":{taken}")
  ticks = pair.rng.between(if pair.rng.chance(0.5) { 0 } else { 2980 }, 2999)
  pair.bench.send("advance", "\"seconds\":{ticks / 10}.{ticks % 10}")
  pair.bench.on("light", "put", "\"count\":{pair.rng.between(1, taken)},\"part\":\"heavy\"")
  for _ in 0..pair.rng.below(3) {
    pair.bench.on("light", "lean", `"seconds":205`)
    pair.bench.wait(200)
    pair.bench.act("heavy", "take", 1)
  }

  pair.bench.wait()
  expect pair.bench.bin("light").counted().low <= stock
}

// ## Returns

// Puts light parts back a few at a time, each after a heavy handful of the same weight is taken.
fn put_back(seed: Int) {
  var pair = Pair(seed)
  var carried = pair.gather("light")
  while carried >= pair.ratio {
    count = pair.rng.between(1, carried / pair.ratio)
    pair.bench.act("heavy", "take", count)
    pair.bench.poll()
    var mistaken = copy pair.bench
    mistaken.move("light", "put", count, "heavy")
    expect mistaken.bin("light").counted().low <= mistaken.real_count("light")

    pair.bench.act("light", "put", count * pair.ratio)
    carried -= count * pair.ratio
    expect pair.bench.poll().map(event => event.kind) == ["addition"]
  }

  count = pair.rng.between(3, 20)
  pair.bench.act("heavy", "take", count)
  pair.bench.poll()
  pair.bench.move("light", "put", count, "heavy")
  expect pair.bench.news() == "light misplaced from heavy (same_handful)"
}

test "a gain is an addition while that much of its part is out, and misplaced after" (seed: u32) {
  put_back(seed)
}

test "the last return is an addition after lighter parts were taken for a whole handful" {
  put_back(2_019_553_887)
}

// ## Parts that are still being carried

// Tries putting some of the heavy parts down in the wrong bin, and in their own while light parts
// of the same weight are out.
fn Pair.check_carried(edit self, carried: Int) {
  count = if @rng.chance(0.5) { carried } else { @rng.between(1, carried) }
  var mistaken = copy @bench
  mistaken.move("light", "put", count, "heavy")
  expect mistaken.bin("light").counted().low <= mistaken.real_count("light")

  var returned = copy @bench
  returned.act("light", "take", count * @ratio)
  returned.poll()
  returned.act("heavy", "put", count)
  expect returned.poll().map(event => event.kind) == ["addition"]
}

// Takes a handful of heavy parts while the scales drift, perhaps as a long lean ends.
fn Pair.take_handful(edit self, most: Int) -> Int {
  @bench.send("temperature", "\"celsius\":{@rng.between(-40, 80)}")
  if @rng.chance(0.3) {
    seconds = @rng.between(1, 900)
    @bench.on("heavy", "lean", "\"seconds\":{seconds}")
    @bench.wait(seconds - 1)
  }

  count = @rng.between(12, most)
  @bench.act("heavy", "take", count)
  count
}

test "what's still carried is allowed for, in however many pieces the rest goes home" (seed: u32) {
  var pair = Pair(seed)
  pair.bench.open("heavy2", "heavy", 20)
  var carried = pair.take_handful(55)
  largest = pair.rng.between(1, 4)
  while carried > 1 {
    count = pair.rng.between(1, min(largest, carried - 1))
    pair.bench.act(if pair.rng.chance(0.8) { "heavy" } else { "heavy2" }, "put", count)
    carried -= count
    pair.check_carried(carried)
  }
}

// Puts heavy parts into a bin, or takes them out, in one piece or two.
fn Pair.move_in_pieces(edit self, bin: Str, op: Str, count: Int) {
  first = if @rng.chance(0.5) { count } else { @rng.between(1, count) }
  @bench.move(bin, op, first, "heavy")
  if first < count { @bench.move(bin, op, count - first, "heavy") }
}

// Sends parts of a handful through wrong bins and then home, all within five minutes.
fn go_home_by_detours(seed: Int) {
  var pair = Pair(seed)
  pair.bench.send("add_part", `"part":"anvil","grams":20000`)
  pair.bench.open("anvil", "anvil", 1)
  pair.bench.open("nut", "nut", 20)
  pair.bench.open("light2", "light", 20)
  pair.bench.on("unlearned", "add_bin", `"part":"nut"`)
  var carried = pair.take_handful(16)
  for _ in 0..5 {
    if carried == 1 { return }
    count = pair.rng.between(1, min(6, carried - 1))
    for _ in 0..pair.rng.below(3) {
      wrong = ["anvil", "nut", "light2", "unlearned"][pair.rng.below(4)]
      for op in ["put", "take"] { pair.move_in_pieces(wrong, op, count) }
    }

    pair.move_in_pieces("heavy", "put", count)
    carried -= count
    pair.check_carried(carried)
  }
}

test "what's still carried is allowed for, whichever bins the rest goes home through" (seed: u32) {
  go_home_by_detours(seed)
}

// ## Deliveries

test "any real delivery can be received just once, whatever it's taken for" (seed: u32) {
  var pair = Pair(seed), ledger = Ledger()
  for _ in 0..8 {
    taken = pair.rng.between(1, 40)
    pair.bench.act("heavy", "take", taken)
    if pair.rng.chance(0.2) { pair.bench.move("light", "put", 1, "heavy") }
    ledger.audit(edit pair.bench)
    before = pair.bench.bin("light")

    count = if pair.rng.chance(0.6) { taken * pair.ratio } else { pair.rng.between(1, 200) }
    pair.bench.act("light", "put", count)
    gains = ledger.audit(edit pair.bench).filter(event => event.kind is "addition" | "misplaced")
    expect gains.size == 1
    is_late = pair.rng.chance(0.3)
    if is_late { pair.bench.act("light", "take", 1) }
    unreceived = pair.bench.bin("light")
    pair.bench.receive(gains[0].number, count)
    expect pair.bench.receive(gains[0].number, count) fails Refusal.already_received

    ledger.audit(edit pair.bench)
    after = pair.bench.bin("light")
    if is_late {
      expect after == unreceived
    } else {
      expect after.counted().estimate == before.counted().estimate + count
      expect after.counted().low >= before.counted().low + count
      expect after.stray_grams == before.stray_grams
    }
  }
}
