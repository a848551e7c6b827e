import ./bench { Bench, Range, SeenOrigin, one_bin, three_bins }
import ./refusal { Refusal }

// ## The simulated shelves

test "parts are put into a bin and taken out" {
  var bench = Bench()
  bench.on("A", "add_bin", `"part":"screw"`)
  bench.on("A", "put", `"count":10`)
  bench.on("A", "put", `"count":2,"part":"nut"`)
  bench.on("A", "take", `"count":3`)
  expect bench.real_count("A") == 7
  expect bench.on("A", "peek", `"part":"nut"`) == `{"count":2}`
}

test "what couldn't happen on real shelves is refused" {
  var bench = Bench()
  bench.on("A", "add_bin", `"part":"screw"`)
  bench.on("A", "put", `"count":10`)
  expect bench.on("A", "add_bin", `"part":"nut"`) fails Refusal.name_taken
  expect bench.on("B", "add_bin", `"part":"rivet"`) fails Refusal.no_such_part
  expect bench.on("B", "put", `"count":1`) fails Refusal.no_such_bin
  expect bench.on("A", "take", `"count":11`) fails Refusal.not_enough
  expect bench.on("A", "take", `"count":1,"part":"nut"`) fails Refusal.not_enough
  expect bench.on("A", "put", `"count":41000`) fails Refusal.too_heavy
}

// ## Weighing

test "a bin is unsettled as soon as it's touched, and then shows its new weight" {
  var bench = Bench()
  bench.on("A", "add_bin", `"part":"screw"`)
  bench.on("A", "put", `"count":10`)
  expect bench.on("A", "bin") == `{"bin":"A","part":"screw","settled":false,"grams":0.000}`

  bench.wait()
  shown = json.parse(bench.on("A", "bin"))
  expect shown.at("settled").bool() and 24.7 < shown.at("grams").float() < 25.3
}

// ## Counting

test "withdrawals and additions are reported with numbers" {
  var bench = one_bin()
  bench.act("A", "take", 3)
  bench.act("A", "put", 1)
  expect bench.poll().map(event => (event.number, event.change)) == [(2, -3), (3, 1)]
  expect bench.bin("A").opening == 20 and bench.bin("A").count == 18
  expect bench.send("events", `"after":2`)
    == `{"run":"test","latest":3,"events":[{"number":3,"seconds":18.4,"bin":"A","part":"screw",`
      + `"change":1,"kind":"addition"}]}`
  expect bench.send("events", `"after":4`) fails Refusal.no_such_event
}

test "a long history comes in pages, with no gaps" {
  var bench = one_bin()
  for _ in 0..45 { bench.act("A", "put", 1) }

  expect bench.send("events").count(`"number"`) == 20
  expect bench.poll().map(event => event.number) == List.filled_by(45, index => index + 2)
}

test "a full history refuses commands, and still reports what was under way" {
  var bench = one_bin()
  bench.on("A", "take", `"count":3`)
  bench.state.max_events = 1
  expect bench.act("A", "take", 1) fails Refusal.history_full
  bench.wait()
  expect bench.news() == "A withdrawal -3"
}

test "a cold night is no withdrawal, and doesn't hide one" {
  var bench = one_bin()
  bench.send("temperature", `"celsius":-40`)  // The scale loses the weight of 12 screws.
  bench.wait(1500)
  bench.act("A", "take", 1)
  bench.wait(3600)
  expect bench.news() == "A withdrawal -1" and bench.bin("A").count == 19
}

test "a bump or a lean is no change, even if it weighs a whole number of parts" {
  var bench = one_bin()
  grams = each(10, 25, 100_000)
  bench.on("A", "bump", "\"grams\":{grams}")
  bench.wait()
  bench.on("A", "lean", "\"grams\":{grams},\"seconds\":60")
  bench.wait(55)
  expect not bench.bin("A").settled
  bench.wait(10)
  expect bench.news() == "" and bench.bin("A").settled and bench.bin("A").count == 20
}

test "a long burst of bumps or leans is no change" {
  var bench = one_bin()
  (op, fields) = each(("bump", `"grams":25`), ("lean", `"grams":25,"seconds":0.1`))
  for _ in 0..40 { bench.on("A", op, fields) }

  bench.wait()
  expect bench.news() == "" and bench.bin("A").count == 20
}

test "parts that are taken during a lean are counted when it ends" {
  var bench = one_bin()
  bench.on("A", "lean", `"seconds":30`)
  bench.act("A", "take", 2)
  expect bench.news() == ""
  bench.wait(30)
  expect bench.news() == "A withdrawal -2"
}

test "drift that a long lean hides makes the count a range, and isn't a withdrawal" {
  var bench = one_bin()
  bench.send("temperature", `"celsius":0`)
  bench.on("A", "lean", `"seconds":600`)
  bench.wait(610)
  expect bench.news() == ""
  expect bench.on("A", "bin").contains(`"opening":20,"range":{"low":16,"high":20,"estimate":20}`)
}

test "drift that a long lean hides isn't added to a real withdrawal" {
  var bench = one_bin()
  bench.send("temperature", `"celsius":0`)
  bench.on("A", "lean", `"seconds":900`)
  bench.act("A", "take", 3)
  bench.wait(910)
  expect bench.news() == "A withdrawal -3"
  expect bench.bin("A").range == Range { low: 10, high: 17, estimate: 17 }
}

test "a large delivery is a range, and the last few parts are exact again" {
  var bench = one_bin()
  bench.act("A", "put", 500)
  range = bench.bin("A").range else panic("expected a range")
  expect 505 <= range.low < 520 < range.high <= 535 and bench.bin("A").count is none
  bench.act("A", "take", 515)
  expect bench.bin("A").count == 5
}

// ## Low bins

test "a bin is reported once as it reaches its reorder point, and again when it's restocked" {
  var bench = one_bin()
  bench.act("A", "reorder_at", 10)
  bench.act("A", "take", 9)
  expect bench.news() == "A withdrawal -9"
  bench.act("A", "take", 1)
  expect bench.news() == "A withdrawal -1, A low"
  bench.act("A", "take", 1)
  bench.act("A", "put", 2)
  expect bench.news() == "A withdrawal -1, A addition 2, A stocked"
  bench.act("A", "reorder_at", 11)
  expect bench.news() == "A low"
}

test "a range around the reorder point may be low, but doesn't end an alert" {
  var bench = one_bin()
  (reorder_at, news) = each((19, "A maybe_low"), (20, "A low"))
  bench.act("A", "reorder_at", reorder_at)
  bench.on("A", "lean", `"seconds":600`)
  bench.wait(610)
  expect bench.news() == news
}

data Named { bin: Text }
data Listing is Json { bins: List<Named>, next: Text? }

fn Bench.list(edit self, fields: Str) -> (List<Text>, Text?) {
  listing = json.decode<Listing>(@send("bins", fields))
  (listing.bins.map(named => named.bin), listing.next)
}

test "bins are listed in pages, and the low ones can be listed alone" {
  var bench = Bench()
  names = List.filled_by(22, index => "B{index}")
  for name in names { bench.open(name, "screw", 5) }

  bench.act("B21", "take", 5)
  expect bench.list("") == (copy names[..20], some("B19"))
  expect bench.list(`"after":"B19"`) == (["B20", "B21"], none)
  expect bench.list(`"low_only":true`) == (["B21"], none)
}

test "a bin that isn't learned isn't listed as low, and a page can only follow a real bin" {
  var bench = three_bins()
  bench.on("D", "add_bin", `"part":"screw"`)
  bench.act("D", "put", 10)
  expect bench.list(each(`"low_only":true`, `"after":"D"`)) == ([], none)
  expect bench.list(`"after":"Z"`) fails Refusal.no_such_bin
}

// ## Misplaced parts

test "a nut among the screws isn't counted, going in or coming out" {
  var bench = one_bin()
  bench.move("A", "put", 1, "nut")
  expect bench.news() == "A misplaced" and bench.on("A", "bin").contains(`"stray_grams":3.`)
  bench.act("A", "take", 4)
  bench.move("A", "take", 1, "nut")
  expect bench.news() == "A withdrawal -4, A cleared" and bench.bin("A").count == 16
  expect not bench.on("A", "bin").contains("stray_grams")
}

test "tipping a bin out removes its parts and its strays together" {
  var bench = one_bin()
  bench.move("A", "put", 1, "nut")
  bench.on("A", "take", `"count":20`)
  bench.move("A", "take", 1, "nut")
  expect bench.poll().sum(event => event.change) == -20
  expect bench.on("A", "zero") == `{}`
}

// ## Origins

test "strays are traced to the bin that they were just taken from" {
  var bench = three_bins()
  bench.open("C2", "nut", 20)
  bench.poll()
  source = each("C", "C2")
  (taken, evidence) = each((3, "same_handful"), (8, "leftovers"))
  bench.act(source, "take", taken)
  bench.move("A", "put", 3, "nut")
  expect bench.news() == "{source} withdrawal -{taken}, A misplaced from {source} ({evidence})"
  expect bench.send("events").contains(`"part":"nut","count":3,"evidence"`)
  expect bench.bin("A").count == 20
}

test "up to ten of a larger handful are its leftovers, and more are only a recent withdrawal" {
  var bench = three_bins()
  bench.send("add_part", `"part":"bracket","grams":100`)
  bench.open("D", "bracket", 5)
  bench.act("C", "take", 15)
  bench.poll()
  (count, evidence) = each((10, "leftovers"), (11, "recent_withdrawal"))
  bench.move("D", "put", count, "nut")
  expect bench.poll().map(event => (event.bin, event.kind, event.origin))
    == [("D", "misplaced", some(SeenOrigin { bin: "C", part: "nut", count, evidence }))]
  expect bench.bin("D").count == 5
}

test "putting strays back where they belong restores both bins" {
  var bench = three_bins()
  bench.act("C", "take", 3)
  bench.move("A", "put", 3, "nut")
  bench.poll()
  bench.act("A", "take", 1)
  for _ in 0..3 { bench.move("A", "take", 1, "nut") }

  bench.act("C", "put", 3)
  expect bench.news() == "A withdrawal -1, A cleared, A cleared, A cleared, C addition 3"
  expect bench.bin("A").count == 19 and bench.bin("C").count == 20
}

test "a withdrawal is no evidence once it's old, or its parts have come back" {
  var bench = three_bins()
  bench.act("C", "take", 3)
  if each(true, false) { bench.wait(300) } else { bench.act("C", "put", 3) }
  bench.poll()
  bench.move("A", "put", 3, "nut")
  expect bench.news() == "A misplaced from C (weight_only)"
}

test "a thing that weighs like no part has no origin" {
  var bench = three_bins()
  bench.send("add_part", `"part":"pen","grams":6.2`)
  bench.move("A", "put", 1, "pen")
  expect bench.news() == "A misplaced"
}

test "bolts that weigh like screws are caught by their withdrawal, even with no pause" {
  var bench = three_bins()
  bench.on("B", "take", `"count":2`)
  bench.move("A", "put", 2, "bolt")
  expect bench.news() == "B withdrawal -2, A misplaced from B (same_handful)"
  expect bench.bin("A").range == Range { low: 20, high: 24, estimate: 20 }
}

test "what was taken for strays may have been a bin's own parts, and turn up elsewhere" {
  var bench = three_bins()
  bench.act("B", "take", 1)
  bench.move("A", "put", 1, "bolt")
  bench.poll()
  (count, part) = each((1, "bolt"), (2, "screw"))
  bench.move("A", "take", count, part)
  bench.move("B", "put", count, part)
  expect bench.news() == "A cleared, B addition 1"
  expect bench.bin("B").range == Range { low: 19, high: 20, estimate: 20 }
}

test "an addition that could be another bin's leftovers is a range, but a larger one isn't" {
  var bench = three_bins()
  bench.act("B", "take", 11)
  bench.act("A", "put", 24)
  expect bench.bin("A").count == 44
  bench.act("A", "put", 2)
  expect bench.bin("A").range == Range { low: 44, high: 46, estimate: 46 }
}

test "possible strays aren't forgotten once they weigh less than one of the bin's parts" {
  var bench = three_bins()
  bench.send("add_part", `"part":"casting","grams":41,"tolerance_percent":5`)
  bench.on("D", "add_bin", `"part":"casting"`)
  bench.act("D", "put", 2)
  bench.on("D", "learn", `"count":2,"tolerance_percent":5`)
  bench.act("B", "take", 12)
  bench.move("D", "put", 8, "bolt")  // These weigh as much as a casting.
  bench.move("D", "take", 1, "bolt")
  expect bench.bin("D").range == Range { low: 2, high: 3, estimate: 3 }
}

test "strays that could be either of two parts aren't assumed to be the likelier" {
  var bench = three_bins()
  bench.act("A", "take", 10)
  bench.act("C", "take", 2)
  bench.move("B", "put", 3, "screw")  // These weigh as much as the two nuts.
  expect bench.news().ends_with("B misplaced from C (same_handful)")
  bench.move("B", "take", 2, "screw")  // These weigh as much as a bolt.
  expect bench.bin("B").range == Range { low: 19, high: 20, estimate: 19 }
}

test "strays that were traced leave no doubt behind, however often they come and go" {
  var bench = three_bins()
  for _ in 0..20 {
    bench.act("C", "take", 1)
    bench.move("A", "put", 1, "nut")
    bench.move("A", "take", 1, "nut")
    bench.act("C", "put", 1)
  }

  bench.send("add_part", `"part":"clip","grams":1`)
  bench.move("A", "put", 1, "clip")
  bench.act("A", "take", 1)
  expect bench.bin("A").count == 19
}

test "parts that move between two bins of the same part aren't misplaced" {
  var bench = three_bins()
  bench.open("A2", "screw", 20)
  bench.act("A", "take", 4)
  bench.act("A2", "put", 4)
  expect bench.news() == "A2 opened, A withdrawal -4, A2 addition 4"
}

test "a handful is still known after someone else has taken from its bin" {
  var bench = three_bins()
  bench.act("B", "take", 12)
  bench.act("B", "take", 3)
  bench.poll()
  bench.move("A", "put", 12, "bolt")
  expect bench.news() == "A misplaced from B (same_handful)"
  expect bench.bin("A").range == Range { low: 20, high: 44, estimate: 20 }
}

test "old withdrawals from a busy bin don't make a delivery look misplaced" {
  var bench = three_bins()
  for _ in 0..4 {
    bench.act("B", "take", 1)
    bench.wait(240)
  }

  bench.poll()
  bench.act("A", "put", 8)  // These weigh as much as all four bolts.
  expect bench.news() == "A addition 8" and bench.bin("A").count == 28
}

test "bolts that land before their own bin has settled aren't taken for screws without doubt" {
  var bench = three_bins()
  bench.on("B", "lean", `"seconds":3`)
  bench.on("B", "take", `"count":2`)
  bench.move("A", "put", 2, "bolt")
  expect bench.news() == "A addition 4, B withdrawal -2"
  expect bench.bin("A").range == Range { low: 20, high: 24, estimate: 24 }
}

test "drift that a long lean hides doesn't clear a stray, or let its bin be zeroed" {
  var bench = one_bin()
  bench.move("A", "put", 1, "nut")
  bench.send("temperature", `"celsius":0`)
  bench.on("A", "lean", `"seconds":400`)
  bench.wait(410)
  bench.act("A", "take", 20)
  expect bench.news() == "A misplaced, A withdrawal -20, A low"
  expect bench.on("A", "zero") fails Refusal.holds_stock
}

test "a dozen leftover bolts aren't taken for screws without doubt" {
  var bench = three_bins()
  bench.act("B", "take", 15)
  bench.poll()
  bench.move("A", "put", 12, "bolt")
  expect bench.poll().map(event => (event.kind, event.change, event.change_range))
    == [("addition", 24, some(Range { low: 0, high: 24, estimate: 24 }))]
  expect bench.bin("A").range == Range { low: 20, high: 44, estimate: 44 }
}

test "a delivery is exact once the bolts that it weighs like are old, or have come back" {
  var bench = three_bins()
  bench.act("B", "take", 15)
  if each(true, false) { bench.wait(310) } else { bench.act("B", "put", 15) }
  bench.act("A", "put", 24)
  expect bench.bin("A").count == 44
}

test "screws are still looked for after bolts have passed for some of them" {
  var bench = three_bins()
  bench.act("B", "take", each(3, 2))
  bench.act("A", "take", 10)
  bench.move("A", "put", 2, "bolt")
  bench.move("B", "put", 10, "screw")
  expect bench.bin("B").counted().low == bench.real_count("B")
}

test "a new bin's sample isn't taken for missing bolts" {
  var bench = three_bins()
  bench.act("B", "take", 15)
  bench.open("A2", "screw", each(20, 30))
  bench.move("A", "put", 12, "bolt")
  expect bench.bin("A").range == Range { low: 20, high: 44, estimate: 44 }
}

test "bolts that land within five minutes are allowed for, though their new bin settles later" {
  var bench = three_bins()
  bench.act("B", "take", 15)
  bench.wait(270)
  bench.on("A", "lean", `"seconds":60`)
  bench.move("A", "put", 12, "bolt")
  bench.wait(60)
  expect bench.bin("A").range == Range { low: 20, high: 44, estimate: 44 }
}

// ## Returns

test "screws that are put back aren't taken for someone else's bolts" {
  var bench = three_bins()
  bench.act("B", "take", 2)
  bench.wait(200)
  bench.act("A", "take", 10)
  bench.poll()
  bench.act("A", "put", 4)
  expect bench.news() == "A addition 4"
  expect bench.bin("A").range == Range { low: 10, high: 14, estimate: 14 }
  expect not bench.on("A", "bin").contains("stray_grams")
}

test "bolts are misplaced if no screws are out, even just after others were fished out" {
  var bench = three_bins()
  for round in 0..2 {
    bench.act("B", "take", 2)
    bench.poll()
    bench.move("A", "put", 2, "bolt")
    expect bench.news() == "A misplaced from B (same_handful)"
    if round == 0 {
      expect bench.bin("A").range == Range { low: 20, high: 24, estimate: 20 }
    }

    bench.move("A", "take", 2, "bolt")
    bench.act("B", "put", 2)
  }
}

test "a return may be called misplaced until its withdrawal is reported, and can be received" {
  var bench = three_bins()
  bench.open("B2", "bolt", 20)
  bench.act("A", "take", 4)
  bench.poll()
  bench.on("B", "lean", `"seconds":10`)
  bench.on("B", "take", `"count":2`)
  bench.wait(1)
  bench.on("B2", "put", `"count":2`)
  bench.wait(15)
  events = bench.poll()
  expect events.map(event => (event.bin, event.kind, event.change))
    == [("B2", "misplaced", 0), ("B", "withdrawal", -2)]
  expect events[0].origin
    == SeenOrigin { bin: "A", part: "screw", count: 4, evidence: "same_handful" }
  expect bench.bin("B2").range == Range { low: 20, high: 22, estimate: 20 }

  bench.receive(events[0].number, 2)
  expect bench.news() == "B2 received 2, B2 cleared" and bench.bin("B2").count == 22
}
