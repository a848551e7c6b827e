// What an operator tells the rack about a bin, and when the rack refuses to believe it.
import ./bench { Bench, Range, one_bin, three_bins }
import ./refusal { Refusal }

// ## Learning

fn Bench.knows_screws(edit self, bin: Str) -> Bool {
  @bin(bin).part_grams is some(grams) and (grams - 2.5).abs() <= 0.05
}

test "a sample has to be there, and at rest" {
  var bench = Bench()
  bench.on("A", "add_bin", `"part":"screw"`)
  expect bench.act("A", "learn", 10) fails Refusal.sample_too_light
  bench.on("A", "put", `"count":10`)
  expect bench.act("A", "learn", 10) fails Refusal.unsettled
}

test "learning again mends a miscounted sample" {
  var bench = Bench()
  bench.on("A", "add_bin", `"part":"screw"`)
  bench.act("A", "put", 12)
  bench.act("A", "learn", 10)
  bench.act("A", "learn", 12)
  bench.act("A", "take", 6)
  expect bench.news() == "A opened, A recount 2, A withdrawal -6" and bench.bin("A").opening == 10
}

test "a bin isn't learned until its strays are taken out" {
  var bench = three_bins()
  bench.act("C", "take", 3)
  bench.move("A", "put", 3, "nut")
  bench.poll()
  expect bench.act("A", "learn", 20) fails Refusal.holds_strays
  expect bench.news() == ""
  bench.move("A", "take", 3, "nut")
  bench.act("A", "learn", 20)
  expect bench.knows_screws("A")
}

test "a miscounted sample that makes parts look like strays is mended by vouching" {
  var bench = Bench()
  bench.on("A", "add_bin", `"part":"screw"`)
  bench.act("A", "put", 20)
  bench.act("A", "learn", 23)
  bench.act("A", "put", 3)
  expect bench.news() == "A opened, A misplaced"
  expect bench.act("A", "learn", 23) fails Refusal.holds_strays
  bench.on("A", "learn", `"count":23,"no_strays":true`)
  expect bench.bin("A").count == 23 and bench.knows_screws("A")
  expect bench.bin("A").stray_grams is none
}

test "a sample's strays are refused after its being unsettled, and before its being too light" {
  var bench = one_bin()
  bench.send("add_part", `"part":"clip","grams":1`)
  bench.act("A", "take", 20)
  bench.move("A", "put", 1, "clip")
  expect bench.act("A", "learn", 10_000_000) fails Refusal.holds_strays
  expect bench.on("A", "learn", `"count":10000000,"no_strays":true`) fails Refusal.sample_too_light
  bench.on("A", "bump")
  expect bench.act("A", "learn", 1) fails Refusal.unsettled
}

expect Refusal.holds_strays.message.contains("no_strays")

// ## Recounting

test "a recount needs a bin that has settled, and then one that has been learned" {
  var bench = three_bins()
  bench.on("D", "add_bin", `"part":"screw"`)
  bench.on("D", "put", `"count":10`)
  expect bench.act("D", "recount", 10) fails Refusal.unsettled
  bench.wait()
  expect bench.act("D", "recount", each(10, 0)) fails Refusal.not_learned
  expect bench.news() == ""
}

test "a recount makes a range exact, unless the bin is too light for it" {
  var bench = one_bin()
  bench.act("A", "put", 500)
  estimate = bench.bin("A").range?.estimate else panic("expected a range")
  bench.poll()
  expect bench.act("A", "recount", 600) fails Refusal.weight_disagrees
  bench.act("A", "recount", 517)
  expect bench.news() == "A recount {517 - estimate}" and bench.bin("A").count == 517
}

test "a recount keeps the strays that are known, and finds those that passed for parts" {
  var bench = one_bin()
  bench.move("A", "put", 1, "nut")
  bench.act("A", "recount", 20)
  expect bench.news() == "A misplaced, A recount"

  bench.move("A", "put", 2, "bolt")  // No scale could tell these from four screws.
  bench.act("A", "recount", 20)
  expect bench.news() == "A addition 4, A recount -4, A misplaced"
}

test "a recount of a full bin keeps a doubt about strays, unless it vouches that there are none" {
  var bench = three_bins()
  bench.act("A", "put", 500)
  bench.act("B", "take", 5)
  var sorted = copy bench

  bench.move("A", "put", 1, "bolt")
  bench.act("A", "recount", 520)
  bench.move("A", "take", 1, "bolt")
  expect bench.bin("A").range == Range { low: 518, high: 520, estimate: 518 }

  sorted.act("A", "put", 2)
  expect sorted.on("A", "recount", `"count":400,"no_strays":true`) fails Refusal.weight_disagrees
  sorted.on("A", "recount", `"count":522,"no_strays":true`)
  sorted.act("A", "take", 2)
  expect sorted.bin("A").count == 520
}

test "a recount that shows that strays passed for parts doesn't forget them in a full bin" {
  var bench = Bench()
  bench.open("A", "screw", 200)
  bench.move("A", "put", 1, "bolt")  // No scale could tell this from two screws.
  bench.act("A", "recount", 200)
  bench.move("A", "take", 1, "bolt")
  expect bench.bin("A").range == Range { low: 198, high: 200, estimate: 198 }
}

test "a recount of 0 clears the strays of a bin that weighs less than nothing" {
  var bench = three_bins()
  bench.add_lined_bin("L", "screw", liner_grams: 30)
  for op in ["put", "learn", "take"] { bench.act("L", op, 20) }

  bench.move("L", "take", 1, "liner")
  bench.poll()
  bench.move("L", "put", 1, "nut")
  [gain] = bench.poll()[..] else panic("expected one event")
  expect gain.kind == "misplaced"

  bench.act("L", "recount", 0)
  expect bench.poll().map(event => (event.kind, event.change, event.grams))
    == [("recount", 0, none), ("cleared", 0, gain.grams)]
  expect bench.bin("L").stray_grams is none
  expect bench.on("L", "zero") fails Refusal.not_empty
}

// ## Zeroing

test "zeroing keeps a liner out of the sample" {
  var bench = Bench()
  bench.add_lined_bin("A", "screw", liner_grams: 31)
  bench.act("A", "put", 10)
  bench.act("A", "learn", 10)
  bench.act("A", "take", 7)
  expect bench.news() == "A opened, A withdrawal -7"
}

test "a bin can't be zeroed until its last part is gone, or while one is landing" {
  var bench = one_bin()
  bench.act("A", "take", 19)
  expect bench.on("A", "zero") fails Refusal.holds_stock
  bench.act("A", "take", 1)
  expect bench.on("A", "zero") == `{}`
  bench.on("A", "put", `"count":1`)
  expect bench.on("A", "zero") fails Refusal.unsettled
}

test "a bin that only may hold stock needs a recount before it's zeroed" {
  var bench = one_bin()
  bench.act("A", "take", 20)
  bench.on("A", "lean", `"seconds":600`)
  bench.wait(610)
  expect bench.on("A", "zero") fails Refusal.holds_stock
  bench.act("A", "recount", 0)
  expect bench.on("A", "zero") == `{}`
}

test "a bin with only strays in it can't be zeroed" {
  var bench = one_bin()
  bench.move("A", "put", 1, "nut")
  bench.act("A", "take", 20)
  expect bench.bin("A").count == 0
  expect bench.on("A", "zero") fails Refusal.holds_stock
  bench.move("A", "take", 1, "nut")
  expect bench.on("A", "zero") == `{}`
}

test "a recount can't be used to zero a full bin" {
  var bench = one_bin()
  bench.act("A", "recount", 0)
  expect bench.on("A", "zero") fails Refusal.holds_stock
}

test "a full bin that isn't learned yet can't be zeroed" {
  var bench = Bench()
  bench.on("A", "add_bin", `"part":"screw"`)
  bench.act("A", "put", 100)
  expect bench.on("A", "zero") fails Refusal.not_empty
}

test "a much-used bin that's full can't be zeroed after a mistaken recount of 0" {
  var bench = three_bins()
  for _ in 0..400 {
    bench.on("A", "bump")
    bench.wait()
  }

  bench.act("A", "recount", 0)
  expect bench.on("A", "zero") fails Refusal.not_empty
  bench.act("B", "take", 20)
  expect bench.on("B", "zero") == `{}`
}

test "a bin of ten screws can't be zeroed after its liner is pulled out" {
  var bench = Bench()
  bench.add_lined_bin("C", "screw", liner_grams: 31)
  bench.act("C", "put", 10)
  bench.act("C", "learn", 10)
  bench.move("C", "take", 1, "liner")
  expect -7.0 < bench.bin("C").grams < -5.0
  expect bench.on("C", "zero") fails Refusal.not_empty
}

test "zeroing is refused for stock or an unsettled scale first, whatever is vouched for" {
  var bench = one_bin()
  fields = each("", `"no_parts":true`)
  expect bench.on("A", "zero", fields) fails Refusal.holds_stock
  bench.on("C", "add_bin", `"part":"screw"`)
  bench.act("C", "put", 10)
  bench.on("C", "bump")
  expect bench.on("C", "zero", fields) fails Refusal.unsettled
}

expect Refusal.not_empty.message.contains("no_parts")

test "an empty bin whose liner was pulled out can be recounted as 0, and then zeroed" {
  var bench = Bench()
  bench.send("add_part", `"part":"shim","grams":0.1`)
  bench.add_lined_bin("L", "shim", liner_grams: 30)
  for op in ["put", "learn"] { bench.act("L", op, 500) }

  bench.move("L", "take", 1, "liner")
  bench.act("L", "take", 500)
  bench.on("L", "bump")
  bench.wait()
  expect bench.bin("L").range == Range { low: 0, high: 1, estimate: 0 }
  expect bench.act("L", "recount", 1) fails Refusal.weight_disagrees
  expect bench.on("L", "zero") fails Refusal.holds_stock

  bench.on("L", "recount", "\"count\":0,\"no_strays\":{each(false, true)}")
  expect bench.bin("L").count == 0
  expect bench.on("L", "zero") fails Refusal.not_empty
  expect bench.on("L", "zero", `"no_parts":true`) == `{}`
}
