// Parts that are missing from their bins, which someone may be carrying and may put down anywhere.
import ./bench { Bench, Range, SeenOrigin, three_bins }

// A has 20 screws, B has this many bolts and C has 20 nuts. A is cautious, with a target of 30.
fn with_cautious_screws(bolts: Int, reorder_at: Int = 10) -> Bench {
  var bench = three_bins(bolts, seed: each(1..=5))
  bench.act("A", "reorder_at", reorder_at)
  bench.order_cautiously("A", 30)
  bench
}

fn Bench.span(edit self, bin: Str) -> (Int, Int) {
  range = @bin(bin).counted()
  (range.low, range.high)
}

// ## Lookalikes in a wrong bin

test "a dozen leftover bolts aren't taken for screws without doubt" {
  var bench = three_bins()
  bench.act("B", "take", 15)
  bench.poll()
  bench.move("A", "put", 12, "bolt")
  expect bench.poll().map(event => (event.kind, event.change, event.change_range))
    == [("addition", 24, some(Range { low: 0, high: 24, estimate: 24 }))]
  expect bench.bin("A").range == Range { low: 20, high: 44, estimate: 44 }
}

test "an addition that could be another bin's leftovers is a range, but a larger one isn't" {
  var bench = three_bins()
  bench.act("B", "take", 11)
  bench.act("A", "put", 24)
  expect bench.bin("A").count == 44
  bench.act("A", "put", 2)
  expect bench.bin("A").range == Range { low: 44, high: 46, estimate: 46 }
}

test "a delivery is exact once the bolts that it weighs like are old, or have come back" {
  var bench = three_bins()
  bench.act("B", "take", 15)
  if each(true, false) { bench.wait(310) } else { bench.act("B", "put", 15) }
  bench.act("A", "put", 24)
  expect bench.bin("A").count == 44
}

test "bolts that land before their own bin has settled aren't taken for screws without doubt" {
  var bench = three_bins()
  bench.on("B", "lean", `"seconds":3`)
  bench.on("B", "take", `"count":2`)
  bench.move("A", "put", 2, "bolt")
  expect bench.news() == "A addition 4, B withdrawal -2"
  expect bench.bin("A").range == Range { low: 20, high: 24, estimate: 24 }
}

test "bolts that land within five minutes are allowed for, though their new bin settles later" {
  var bench = three_bins()
  bench.act("B", "take", 15)
  bench.wait(270)
  bench.on("A", "lean", `"seconds":60`)
  bench.move("A", "put", 12, "bolt")
  bench.wait(60)
  expect bench.bin("A").range == Range { low: 20, high: 44, estimate: 44 }
}

test "screws are still looked for after bolts have passed for some of them" {
  var bench = three_bins()
  bench.act("B", "take", each(3, 2))
  bench.act("A", "take", 10)
  bench.move("A", "put", 2, "bolt")
  bench.move("B", "put", 10, "screw")
  expect bench.bin("B").counted().low == bench.real_count("B")
}

test "a new bin's sample isn't taken for missing bolts" {
  var bench = three_bins()
  bench.act("B", "take", 15)
  bench.open("A2", "screw", each(20, 30))
  bench.move("A", "put", 12, "bolt")
  expect bench.bin("A").range == Range { low: 20, high: 44, estimate: 44 }
}

test "what was taken for strays may have been a bin's own parts, and turn up elsewhere" {
  var bench = three_bins()
  bench.act("B", "take", 1)
  bench.move("A", "put", 1, "bolt")
  bench.poll()
  (count, part) = each((1, "bolt"), (2, "screw"))
  bench.move("A", "take", count, part)
  bench.move("B", "put", count, part)
  expect bench.news() == "A cleared, B addition 1"
  expect bench.bin("B").range == Range { low: 19, high: 20, estimate: 20 }
}

// ## Returns

test "screws that are put back aren't taken for someone else's bolts" {
  var bench = three_bins()
  bench.act("B", "take", 2)
  bench.wait(200)
  bench.act("A", "take", 10)
  bench.poll()
  bench.act("A", "put", 4)
  expect bench.news() == "A addition 4"
  expect bench.bin("A").range == Range { low: 10, high: 14, estimate: 14 }
  expect not bench.on("A", "bin").contains("stray_grams")
}

test "parts that move between two bins of the same part aren't misplaced" {
  var bench = three_bins()
  bench.open("A2", "screw", 20)
  bench.act("A", "take", 4)
  bench.act("A2", "put", 4)
  expect bench.news() == "A2 opened, A withdrawal -4, A2 addition 4"
}

test "bolts are misplaced if no screws are out, even just after others were fished out" {
  var bench = three_bins()
  for round in 0..2 {
    bench.act("B", "take", 2)
    bench.poll()
    bench.move("A", "put", 2, "bolt")
    expect bench.news() == "A misplaced from B (same_handful)"
    if round == 0 {
      expect bench.bin("A").range == Range { low: 20, high: 24, estimate: 20 }
    }

    bench.move("A", "take", 2, "bolt")
    bench.act("B", "put", 2)
  }
}

test "a return may be called misplaced until its withdrawal is reported, and can be received" {
  var bench = three_bins()
  bench.open("B2", "bolt", 20)
  bench.act("A", "take", 4)
  bench.poll()
  bench.on("B", "lean", `"seconds":10`)
  bench.on("B", "take", `"count":2`)
  bench.wait(1)
  bench.on("B2", "put", `"count":2`)
  bench.wait(15)
  events = bench.poll()
  expect events.map(event => (event.bin, event.kind, event.change))
    == [("B2", "misplaced", 0), ("B", "withdrawal", -2)]
  expect events[0].origin
    == SeenOrigin { bin: "A", part: "screw", count: 4, evidence: "same_handful" }
  expect bench.bin("B2").range == Range { low: 20, high: 22, estimate: 20 }

  bench.receive(events[0].number, 2)
  expect bench.news() == "B2 received 2, B2 cleared" and bench.bin("B2").count == 22
}

// ## Handfuls that go home one part at a time

fn Bench.take_and_put_back(edit self, bin: Str, taken: Int, singly: Int) {
  @act(bin, "take", taken)
  for _ in 0..singly { @act(bin, "put", 1) }

  @poll()
}

test "the last bolt is allowed for after 39 have gone back one at a time" {
  var bench = with_cautious_screws(bolts: 100, reorder_at: 1)
  bench.take_and_put_back("B", 40, singly: 39)
  bench.move("A", "put", 1, "bolt")
  expect bench.span("A") == (20, 22)
  expect bench.news() == "A misplaced from B (same_handful)"
  bench.act("A", "take", 20)
  expect bench.span("A") == (0, 2) and bench.bin("A").on_order == 30
}

test "the last of 40 bolts is an addition in its own bin, though screws of that weight are out" {
  var bench = with_cautious_screws(bolts: 100, reorder_at: 1)
  bench.take_and_put_back("B", 40, singly: 39)
  bench.act("A", "take", 2)
  bench.act("B", "put", 1)
  expect bench.news() == "A withdrawal -2, B addition 1"
}

test "new screws aren't doubted if they outweigh the bolts that are still out" {
  var bench = with_cautious_screws(bolts: 100, reorder_at: 1)
  (returned, screws) = each((40, 2), (39, 4))
  bench.take_and_put_back("B", 40, singly: returned)
  bench.act("A", "put", screws)
  expect bench.bin("A").count == 20 + screws
}

test "a handful that was too large to count exactly is all back when its weight is" {
  var bench = with_cautious_screws(bolts: 100)

  // As the scales cool, 55 returns weigh so little that one bolt may be left.
  (celsius, returned, low) =
    each((20, 55, 22), (80, 55, 22), (-40, 55, 20), (20, 54, 20), (80, 54, 20), (-40, 54, 20))
  bench.send("temperature", "\"celsius\":{celsius}")
  bench.take_and_put_back("B", 55, singly: returned)
  bench.act("A", "put", 2)
  expect bench.span("A") == (low, 22)
}

test "five washers are allowed for after 15 have gone back one at a time" {
  var bench = with_cautious_screws(bolts: 20)
  bench.send("add_part", `"part":"washer","grams":0.5`)
  bench.open("W", "washer", 100)
  bench.take_and_put_back("W", 20, singly: 15)
  bench.move("A", "put", 5, "washer")
  expect bench.span("A") == (20, 21)
}

test "the last bolt of a handful that was taken during a long lean is allowed for" {
  var bench = with_cautious_screws(bolts: 20)
  bench.send("temperature", "\"celsius\":{each(20, 0, 40)}")
  bench.on("B", "lean", `"seconds":600`)
  bench.wait(598)
  bench.on("B", "take", `"count":12`)
  bench.wait(7)
  bench.act("B", "put", 11)
  bench.move("A", "put", 1, "bolt")
  expect bench.span("A") == (20, 22)
}

// ## Parts that go by way of a wrong bin

fn Bench.send_a_bolt_through_the_nuts(edit self) {
  @move("C", "put", 1, "bolt")
  @move("C", "take", 1, "bolt")
  @act("B", "put", 1)
  @poll()
}

test "eleven bolts are allowed for after the twelfth is fished out of the nuts and put back" {
  var bench = with_cautious_screws(bolts: 20)
  bench.act("B", "take", 12)
  bench.send_a_bolt_through_the_nuts()
  bench.move("A", "put", 11, "bolt")
  expect bench.span("A") == (20, 42)
  bench.act("A", "take", 20)
  expect bench.span("A") == (0, 22) and bench.bin("A").on_order == 30
}

test "bolts that are fished out of the nuts and put with the screws are allowed for" {
  var bench = with_cautious_screws(bolts: 20)
  bench.act("B", "take", 2)
  for op in ["put", "take"] { bench.move("C", op, 2, "bolt") }

  bench.poll()
  bench.move("A", "put", 2, "bolt")
  expect bench.poll().map(event => (event.kind, event.change, event.change_range))
    == [("addition", 4, some(Range { low: 0, high: 4, estimate: 4 }))]
  expect bench.bin("A").range == Range { low: 20, high: 24, estimate: 24 }
}

test "the rest of a handful is an addition after one bolt has gone home through the nuts" {
  var bench = with_cautious_screws(bolts: 20)
  bench.act("B", "take", 3)
  bench.send_a_bolt_through_the_nuts()
  bench.act("A", "take", 4)
  bench.act("B", "put", 2)
  expect bench.news() == "A withdrawal -4, B addition 2"
  expect bench.bin("B").counted().estimate == 20
}

test "new screws aren't doubted once every bolt is at home or among the nuts" {
  var bench = with_cautious_screws(bolts: 20)
  bench.act("B", "take", 3)
  if each(true, false) {
    bench.send_a_bolt_through_the_nuts()
  } else {
    bench.move("C", "put", 1, "bolt")
  }

  bench.act("C", "take", 1)
  bench.act("B", "put", 2)
  bench.act("A", "put", 2)
  expect bench.bin("A").count == 22
}

test "new screws aren't doubted after five minutes, however late a bolt was fished out" {
  var bench = with_cautious_screws(bolts: 20)
  bench.act("B", "take", 3)
  bench.move("C", "put", 1, "bolt")
  bench.wait(each(280, 600))
  bench.move("C", "take", 1, "bolt")
  bench.wait(15)
  bench.act("A", "put", 2)
  expect bench.bin("A").count == 22
}
