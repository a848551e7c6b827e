// How a bin's own parts are counted, and when it's low.
import json
import ./bench { Bench, Range, one_bin }

// ## Weighing

test "a bin is unsettled as soon as it's touched, and then shows its new weight" {
  var bench = Bench()
  bench.on("A", "add_bin", `"part":"screw"`)
  bench.on("A", "put", `"count":10`)
  expect bench.on("A", "bin") == `{"bin":"A","part":"screw","settled":false,"grams":0.000}`

  bench.wait()
  shown = json.parse(bench.on("A", "bin"))
  expect shown.at("settled").bool() and 24.7 < shown.at("grams").float() < 25.3
}

test "a large delivery is a range, and the last few parts are exact again" {
  var bench = one_bin()
  bench.act("A", "put", 500)
  range = bench.bin("A").range else panic("expected a range")
  expect 505 <= range.low < 520 < range.high <= 535 and bench.bin("A").count is none
  bench.act("A", "take", 515)
  expect bench.bin("A").count == 5
}

// ## Drift, bumps and leans

test "a cold night is no withdrawal, and doesn't hide one" {
  var bench = one_bin()
  bench.send("temperature", `"celsius":-40`)  // The scale loses the weight of 12 screws.
  bench.wait(1500)
  bench.act("A", "take", 1)
  bench.wait(3600)
  expect bench.news() == "A withdrawal -1" and bench.bin("A").count == 19
}

test "a bump or a lean is no change, even if it weighs a whole number of parts" {
  var bench = one_bin()
  grams = each(10, 25, 100_000)
  bench.on("A", "bump", "\"grams\":{grams}")
  bench.wait()
  bench.on("A", "lean", "\"grams\":{grams},\"seconds\":60")
  bench.wait(55)
  expect not bench.bin("A").settled
  bench.wait(10)
  expect bench.news() == "" and bench.bin("A").settled and bench.bin("A").count == 20
}

test "a long burst of bumps or leans is no change" {
  var bench = one_bin()
  (op, fields) = each(("bump", `"grams":25`), ("lean", `"grams":25,"seconds":0.1`))
  for _ in 0..40 { bench.on("A", op, fields) }

  bench.wait()
  expect bench.news() == "" and bench.bin("A").count == 20
}

test "parts that are taken during a lean are counted when it ends" {
  var bench = one_bin()
  bench.on("A", "lean", `"seconds":30`)
  bench.act("A", "take", 2)
  expect bench.news() == ""
  bench.wait(30)
  expect bench.news() == "A withdrawal -2"
}

test "drift that a long lean hides makes the count a range, and isn't a withdrawal" {
  var bench = one_bin()
  bench.send("temperature", `"celsius":0`)
  bench.on("A", "lean", `"seconds":600`)
  bench.wait(610)
  expect bench.news() == ""
  expect bench.on("A", "bin").contains(`"opening":20,"range":{"low":16,"high":20,"estimate":20}`)
}

test "drift that a long lean hides isn't added to a real withdrawal" {
  var bench = one_bin()
  bench.send("temperature", `"celsius":0`)
  bench.on("A", "lean", `"seconds":900`)
  bench.act("A", "take", 3)
  bench.wait(910)
  expect bench.news() == "A withdrawal -3"
  expect bench.bin("A").range == Range { low: 10, high: 17, estimate: 17 }
}

// ## Low bins

test "a bin is reported once as it reaches its reorder point, and again when it's restocked" {
  var bench = one_bin()
  bench.act("A", "reorder_at", 10)
  bench.act("A", "take", 9)
  expect bench.news() == "A withdrawal -9"
  bench.act("A", "take", 1)
  expect bench.news() == "A withdrawal -1, A low"
  bench.act("A", "take", 1)
  bench.act("A", "put", 2)
  expect bench.news() == "A withdrawal -1, A addition 2, A stocked"
  bench.act("A", "reorder_at", 11)
  expect bench.news() == "A low"
}

test "a range around the reorder point may be low, but doesn't end an alert" {
  var bench = one_bin()
  (reorder_at, news) = each((19, "A maybe_low"), (20, "A low"))
  bench.act("A", "reorder_at", reorder_at)
  bench.on("A", "lean", `"seconds":600`)
  bench.wait(610)
  expect bench.news() == news
}
