import ./bench { Bench, Range, one_bin, three_bins }
import ./refusal { Refusal }

// ## The simulated shelves

test "parts are put into a bin and taken out" {
  var bench = Bench()
  bench.on("A", "add_bin", `"part":"screw"`)
  bench.on("A", "put", `"count":10`)
  bench.on("A", "put", `"count":2,"part":"nut"`)
  bench.on("A", "take", `"count":3`)
  expect bench.real_count("A") == 7
  expect bench.on("A", "peek", `"part":"nut"`) == `{"count":2}`
}

test "what couldn't happen on real shelves is refused" {
  var bench = Bench()
  bench.on("A", "add_bin", `"part":"screw"`)
  bench.on("A", "put", `"count":10`)
  expect bench.on("A", "add_bin", `"part":"nut"`) fails Refusal.name_taken
  expect bench.on("B", "add_bin", `"part":"rivet"`) fails Refusal.no_such_part
  expect bench.on("B", "put", `"count":1`) fails Refusal.no_such_bin
  expect bench.on("A", "take", `"count":11`) fails Refusal.not_enough
  expect bench.on("A", "take", `"count":1,"part":"nut"`) fails Refusal.not_enough
  expect bench.on("A", "put", `"count":41000`) fails Refusal.too_heavy
}

// ## Weighing

test "a bin is unsettled as soon as it's touched, and then shows its new weight" {
  var bench = Bench()
  bench.on("A", "add_bin", `"part":"screw"`)
  bench.on("A", "put", `"count":10`)
  expect bench.on("A", "bin") == `{"bin":"A","part":"screw","settled":false,"grams":0.000}`

  bench.wait()
  shown = json.parse(bench.on("A", "bin"))
  expect shown.at("settled").bool() and 24.7 < shown.at("grams").float() < 25.3
}

// ## Counting

test "withdrawals and additions are reported with numbers" {
  var bench = one_bin()
  bench.act("A", "take", 3)
  bench.act("A", "put", 1)
  expect bench.poll().map(event => (event.number, event.change)) == [(2, -3), (3, 1)]
  expect bench.bin("A").opening == 20 and bench.bin("A").count == 18
  expect bench.send("events", `"after":2`)
    == `{"run":"test","latest":3,"events":[{"number":3,"seconds":18.4,"bin":"A","part":"screw",`
      + `"change":1,"kind":"addition"}]}`
  expect bench.send("events", `"after":4`) fails Refusal.no_such_event
}

test "a long history comes in pages, with no gaps" {
  var bench = one_bin()
  for _ in 0..45 { bench.act("A", "put", 1) }

  expect bench.send("events").count(`"number"`) == 20
  expect bench.poll().map(event => event.number) == List.filled_by(45, index => index + 2)
}

test "a full history refuses commands, and still reports what was under way" {
  var bench = one_bin()
  bench.on("A", "take", `"count":3`)
  bench.state.max_events = 1
  expect bench.act("A", "take", 1) fails Refusal.history_full
  bench.wait()
  expect bench.news() == "A withdrawal -3"
}

test "a cold night is no withdrawal, and doesn't hide one" {
  var bench = one_bin()
  bench.send("temperature", `"celsius":-40`)  // The scale loses the weight of 12 screws.
  bench.wait(1500)
  bench.act("A", "take", 1)
  bench.wait(3600)
  expect bench.news() == "A withdrawal -1" and bench.bin("A").count == 19
}

test "a bump or a lean is no change, even if it weighs a whole number of parts" {
  var bench = one_bin()
  grams = each(10, 25, 100_000)
  bench.on("A", "bump", "\"grams\":{grams}")
  bench.wait()
  bench.on("A", "lean", "\"grams\":{grams},\"seconds\":60")
  bench.wait(55)
  expect not bench.bin("A").settled
  bench.wait(10)
  expect bench.news() == "" and bench.bin("A").settled and bench.bin("A").count == 20
}

test "a long burst of bumps or leans is no change" {
  var bench = one_bin()
  (op, fields) = each(("bump", `"grams":25`), ("lean", `"grams":25,"seconds":0.1`))
  for _ in 0..40 { bench.on("A", op, fields) }

  bench.wait()
  expect bench.news() == "" and bench.bin("A").count == 20
}

test "parts that are taken during a lean are counted when it ends" {
  var bench = one_bin()
  bench.on("A", "lean", `"seconds":30`)
  bench.act("A", "take", 2)
  expect bench.news() == ""
  bench.wait(30)
  expect bench.news() == "A withdrawal -2"
}

test "drift that a long lean hides makes the count a range, and isn't a withdrawal" {
  var bench = one_bin()
  bench.send("temperature", `"celsius":0`)
  bench.on("A", "lean", `"seconds":600`)
  bench.wait(610)
  expect bench.news() == ""
  expect bench.on("A", "bin").contains(`"opening":20,"range":{"low":16,"high":20,"estimate":20}`)
}

test "drift that a long lean hides isn't added to a real withdrawal" {
  var bench = one_bin()
  bench.send("temperature", `"celsius":0`)
  bench.on("A", "lean", `"seconds":900`)
  bench.act("A", "take", 3)
  bench.wait(910)
  expect bench.news() == "A withdrawal -3"
  expect bench.bin("A").range == Range { low: 10, high: 17, estimate: 17 }
}

test "a large delivery is a range, and the last few parts are exact again" {
  var bench = one_bin()
  bench.act("A", "put", 500)
  range = bench.bin("A").range else panic("expected a range")
  expect 505 <= range.low < 520 < range.high <= 535 and bench.bin("A").count is none
  bench.act("A", "take", 515)
  expect bench.bin("A").count == 5
}

// ## Low bins

test "a bin is reported once as it reaches its reorder point, and again when it's restocked" {
  var bench = one_bin()
  bench.act("A", "reorder_at", 10)
  bench.act("A", "take", 9)
  expect bench.news() == "A withdrawal -9"
  bench.act("A", "take", 1)
  expect bench.news() == "A withdrawal -1, A low"
  bench.act("A", "take", 1)
  bench.act("A", "put", 2)
  expect bench.news() == "A withdrawal -1, A addition 2, A stocked"
  bench.act("A", "reorder_at", 11)
  expect bench.news() == "A low"
}

test "a range around the reorder point may be low, but doesn't end an alert" {
  var bench = one_bin()
  (reorder_at, news) = each((19, "A maybe_low"), (20, "A low"))
  bench.act("A", "reorder_at", reorder_at)
  bench.on("A", "lean", `"seconds":600`)
  bench.wait(610)
  expect bench.news() == news
}

data Named { bin: Text }
data Listing is Json { bins: List<Named>, next: Text? }

fn Bench.list(edit self, fields: Str) -> (List<Text>, Text?) {
  listing = json.decode<Listing>(@send("bins", fields))
  (listing.bins.map(named => named.bin), listing.next)
}

test "bins are listed in pages, and the low ones can be listed alone" {
  var bench = Bench()
  names = List.filled_by(22, index => "B{index}")
  for name in names { bench.open(name, "screw", 5) }

  bench.act("B21", "take", 5)
  expect bench.list("") == (copy names[..20], some("B19"))
  expect bench.list(`"after":"B19"`) == (["B20", "B21"], none)
  expect bench.list(`"low_only":true`) == (["B21"], none)
}

test "a bin that isn't learned isn't listed as low, and a page can only follow a real bin" {
  var bench = three_bins()
  bench.on("D", "add_bin", `"part":"screw"`)
  bench.act("D", "put", 10)
  expect bench.list(each(`"low_only":true`, `"after":"D"`)) == ([], none)
  expect bench.list(`"after":"Z"`) fails Refusal.no_such_bin
}
