// Bins that are used for a long time with no recount, so that their counts are wide ranges.
import random
import ./bench { Bench, SeenBin }

test "a bin whose deliveries are all received late is never empty with nothing on order" {
  var bench = Bench(4)
  bench.open("A", "screw", 20)
  bench.act("A", "reorder_at", 20)
  bench.act("A", "order_up_to", 1000)
  for _ in 0..3000 {
    if bench.orders(open_only: true).first() is some(open) {
      addition = bench.deliver("A", open.quantity)
      bench.act("A", "take", 10)
      bench.receive(addition, open.quantity, open.order)
    } else {
      left = bench.real_count("A")
      expect left > 0
      bench.act("A", "take", min(left, 10))
    }
  }

  expect 20 + bench.events().sum(event => event.change) == bench.bin("A").counted().estimate
}

// Whether the estimate is within one part plus 2% of what the weight suggests, or else as near as
// its range allows.
fn SeenBin.is_near_its_weight(self) -> Bool {
  part_grams = @part_grams else panic("the bin has been learned")
  suggested = (@grams - (@stray_grams else 0.0)) / part_grams
  range = @counted()
  excess = F64(range.estimate) - suggested
  excess.abs() <= 1.0 + 0.02 * suggested.abs()
    or range.estimate == if excess > 0.0 { range.low } else { range.high }
}

test "after any withdrawal of its own parts, a bin's estimate is near its weight" (seed: u32) {
  var bench = Bench(seed), rng = random.new(seed)
  bench.send("add_part", "\"part\":\"pin\",\"grams\":{F64(rng.between(4, 60)) / 10.0}")
  bench.open("A", "pin", rng.between(5, 40))
  if rng.chance(0.3) { bench.move("A", "put", rng.between(1, 9), "nut") }
  bench.send("temperature", "\"celsius\":{rng.between(-40, 80)}")
  most_picked = rng.between(10, 400)
  for _ in 0..200 {
    left = bench.real_count("A")
    if left == 0 or rng.chance(0.05) {
      bench.act("A", "put", rng.between(1, most_picked * 4))
      continue
    }

    bench.act("A", "take", min(left, rng.between(1, most_picked)))
    if bench.poll().any(event => event.kind == "withdrawal") {
      expect bench.bin("A").is_near_its_weight()
    }
  }
}

// ## Drift that bumps and leans hide

test "a withdrawal after a long, cold lean comes with no correction" {
  var bench = Bench()
  bench.open("A", "screw", 20, drift: 300)
  bench.send("temperature", `"celsius":-10`)
  bench.on("A", "lean", `"seconds":1500`)
  bench.wait(1510)
  bench.act("A", "take", 4)
  expect bench.news() == "A opened, A withdrawal -4"
  expect bench.bin("A").counted().estimate == 16 and 30.5 < bench.bin("A").grams < 31.5
}

// Leans on A while this many parts go in, or come out if it's negative.
fn Bench.lean_over_change(edit self, seconds: Int, change: Int) {
  @on("A", "lean", "\"seconds\":{seconds}")
  if change != 0 {
    @act("A", if change > 0 { "put" } else { "take" }, change.abs())
  }

  @wait(seconds + 5)
}

test "hidden drift is never a correction, whatever was moved, received or recounted" (seed: u32) {
  var bench = Bench(seed), rng = random.new(seed)
  bench.send("add_part", `"part":"pin","grams":1`)
  bench.open("A", "pin", 100)
  bench.send("temperature", if rng.chance(0.5) { `"celsius":-40` } else { `"celsius":80` })
  for _ in 0..6 {
    had = bench.real_count("A")
    match rng.below(4) {
      0 => for _ in 0..100 {
        bench.on("A", "bump")
        bench.wait(4)
      }
      1 => bench.lean_over_change(rng.between(10, 600), 0)
      else => bench.lean_over_change(rng.between(10, 600), rng.between(-12, 12))
    }

    if bench.poll().first() is some(event) and event.kind == "addition" and rng.chance(0.5) {
      bench.receive(event.number, bench.real_count("A") - had)
    }

    if rng.chance(0.3) { bench.act("A", "recount", bench.real_count("A")) }
    bench.act("A", "take", 1)
    expect bench.poll().all(event => event.kind != "correction")
  }
}

test "drift that has been zeroed away is no longer exempt" {
  var bench = Bench(4)
  bench.open("A", "screw", 20)
  bench.act("A", "take", 20)
  bench.lean_over_change(3000, 0)
  bench.act("A", "recount", 0)
  bench.on("A", "zero")
  for _ in 0..3 {
    bench.act("A", "put", 1000)
    for _ in 0..100 { bench.act("A", "take", 10) }
  }

  expect bench.bin("A").is_near_its_weight()
}
