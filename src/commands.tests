import ./bench { Bench }
import ./refusal { Refusal }

// ## The simulated shelves

test "parts are put into a bin and taken out" {
  var bench = Bench()
  bench.on("A", "add_bin", `"part":"screw"`)
  bench.on("A", "put", `"count":10`)
  bench.on("A", "put", `"count":2,"part":"nut"`)
  bench.on("A", "take", `"count":3`)
  expect bench.real_count("A") == 7
  expect bench.on("A", "peek", `"part":"nut"`) == `{"count":2}`
}

test "what couldn't happen on real shelves is refused" {
  var bench = Bench()
  bench.on("A", "add_bin", `"part":"screw"`)
  bench.on("A", "put", `"count":10`)
  expect bench.on("A", "add_bin", `"part":"nut"`) fails Refusal.name_taken
  expect bench.on("B", "add_bin", `"part":"rivet"`) fails Refusal.no_such_part
  expect bench.on("B", "put", `"count":1`) fails Refusal.no_such_bin
  expect bench.on("A", "take", `"count":11`) fails Refusal.not_enough
  expect bench.on("A", "take", `"count":1,"part":"nut"`) fails Refusal.not_enough
  expect bench.on("A", "put", `"count":41000`) fails Refusal.too_heavy
}

// ## Weighing

test "a bin is unsettled as soon as it's touched, and then shows its new weight" {
  var bench = Bench()
  bench.on("A", "add_bin", `"part":"screw"`)
  bench.on("A", "put", `"count":10`)
  expect bench.on("A", "bin") == `{"bin":"A","part":"screw","settled":false,"grams":0.000}`

  bench.wait()
  shown = json.parse(bench.on("A", "bin"))
  expect shown.at("settled").bool() and 24.7 < shown.at("grams").float() < 25.3
}
