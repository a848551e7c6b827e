// Parts that are in the wrong bin, and where the rack says that they came from.
import ./bench { Range, SeenOrigin, one_bin, three_bins }
import ./refusal { Refusal }

// ## Strays in a bin

test "a nut among the screws isn't counted, going in or coming out" {
  var bench = one_bin()
  bench.move("A", "put", 1, "nut")
  expect bench.news() == "A misplaced" and bench.on("A", "bin").contains(`"stray_grams":3.`)
  bench.act("A", "take", 4)
  bench.move("A", "take", 1, "nut")
  expect bench.news() == "A withdrawal -4, A cleared" and bench.bin("A").count == 16
  expect not bench.on("A", "bin").contains("stray_grams")
}

test "tipping a bin out removes its parts and its strays together" {
  var bench = one_bin()
  bench.move("A", "put", 1, "nut")
  bench.on("A", "take", `"count":20`)
  bench.move("A", "take", 1, "nut")
  expect bench.poll().sum(event => event.change) == -20
  expect bench.on("A", "zero") == `{}`
}

test "putting strays back where they belong restores both bins" {
  var bench = three_bins()
  bench.act("C", "take", 3)
  bench.move("A", "put", 3, "nut")
  bench.poll()
  bench.act("A", "take", 1)
  for _ in 0..3 { bench.move("A", "take", 1, "nut") }

  bench.act("C", "put", 3)
  expect bench.news() == "A withdrawal -1, A cleared, A cleared, A cleared, C addition 3"
  expect bench.bin("A").count == 19 and bench.bin("C").count == 20
}

test "possible strays aren't forgotten once they weigh less than one of the bin's parts" {
  var bench = three_bins()
  bench.send("add_part", `"part":"casting","grams":41,"tolerance_percent":5`)
  bench.on("D", "add_bin", `"part":"casting"`)
  bench.act("D", "put", 2)
  bench.on("D", "learn", `"count":2,"tolerance_percent":5`)
  bench.act("B", "take", 12)
  bench.move("D", "put", 8, "bolt")  // These weigh as much as a casting.
  bench.move("D", "take", 1, "bolt")
  expect bench.bin("D").range == Range { low: 2, high: 3, estimate: 3 }
}

test "strays that could be either of two parts aren't assumed to be the likelier" {
  var bench = three_bins()
  bench.act("A", "take", 10)
  bench.act("C", "take", 2)
  bench.move("B", "put", 3, "screw")  // These weigh as much as the two nuts.
  expect bench.news().ends_with("B misplaced from C (same_handful)")
  bench.move("B", "take", 2, "screw")  // These weigh as much as a bolt.
  expect bench.bin("B").range == Range { low: 19, high: 20, estimate: 19 }
}

test "strays that were traced leave no doubt behind, however often they come and go" {
  var bench = three_bins()
  for _ in 0..20 {
    bench.act("C", "take", 1)
    bench.move("A", "put", 1, "nut")
    bench.move("A", "take", 1, "nut")
    bench.act("C", "put", 1)
  }

  bench.send("add_part", `"part":"clip","grams":1`)
  bench.move("A", "put", 1, "clip")
  bench.act("A", "take", 1)
  expect bench.bin("A").count == 19
}

test "drift that a long lean hides doesn't clear a stray, or let its bin be zeroed" {
  var bench = one_bin()
  bench.move("A", "put", 1, "nut")
  bench.send("temperature", `"celsius":0`)
  bench.on("A", "lean", `"seconds":400`)
  bench.wait(410)
  bench.act("A", "take", 20)
  expect bench.news() == "A misplaced, A withdrawal -20, A low"
  expect bench.on("A", "zero") fails Refusal.holds_stock
}

// ## Origins

test "strays are traced to the bin that they were just taken from" {
  var bench = three_bins()
  bench.open("C2", "nut", 20)
  bench.poll()
  source = each("C", "C2")
  (taken, evidence) = each((3, "same_handful"), (8, "leftovers"))
  bench.act(source, "take", taken)
  bench.move("A", "put", 3, "nut")
  expect bench.news() == "{source} withdrawal -{taken}, A misplaced from {source} ({evidence})"
  expect bench.send("events").contains(`"part":"nut","count":3,"evidence"`)
  expect bench.bin("A").count == 20
}

test "up to ten of a larger handful are its leftovers, and more are only a recent withdrawal" {
  var bench = three_bins()
  bench.send("add_part", `"part":"bracket","grams":100`)
  bench.open("D", "bracket", 5)
  bench.act("C", "take", 15)
  bench.poll()
  (count, evidence) = each((10, "leftovers"), (11, "recent_withdrawal"))
  bench.move("D", "put", count, "nut")
  expect bench.poll().map(event => (event.bin, event.kind, event.origin))
    == [("D", "misplaced", some(SeenOrigin { bin: "C", part: "nut", count, evidence }))]
  expect bench.bin("D").count == 5
}

test "a withdrawal is no evidence once it's old, or its parts have come back" {
  var bench = three_bins()
  bench.act("C", "take", 3)
  if each(true, false) { bench.wait(300) } else { bench.act("C", "put", 3) }
  bench.poll()
  bench.move("A", "put", 3, "nut")
  expect bench.news() == "A misplaced from C (weight_only)"
}

test "a thing that weighs like no part has no origin" {
  var bench = three_bins()
  bench.send("add_part", `"part":"pen","grams":6.2`)
  bench.move("A", "put", 1, "pen")
  expect bench.news() == "A misplaced"
}

test "bolts that weigh like screws are caught by their withdrawal, even with no pause" {
  var bench = three_bins()
  bench.on("B", "take", `"count":2`)
  bench.move("A", "put", 2, "bolt")
  expect bench.news() == "B withdrawal -2, A misplaced from B (same_handful)"
  expect bench.bin("A").range == Range { low: 20, high: 24, estimate: 20 }
}

test "a handful is still known after someone else has taken from its bin" {
  var bench = three_bins()
  bench.act("B", "take", 12)
  bench.act("B", "take", 3)
  bench.poll()
  bench.move("A", "put", 12, "bolt")
  expect bench.news() == "A misplaced from B (same_handful)"
  expect bench.bin("A").range == Range { low: 20, high: 44, estimate: 20 }
}

test "old withdrawals from a busy bin don't make a delivery look misplaced" {
  var bench = three_bins()
  for _ in 0..4 {
    bench.act("B", "take", 1)
    bench.wait(240)
  }

  bench.poll()
  bench.act("A", "put", 8)  // These weigh as much as all four bolts.
  expect bench.news() == "A addition 8" and bench.bin("A").count == 28
}
