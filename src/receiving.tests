// Deliveries, and what receiving one does to its order and to its bin's count.
import ./bench { Bench, Range }
import ./ordering { awaiting_22, awaiting_400, reordering_at_10 }
import ./refusal { Refusal }

// ## What a delivery does to its order

test "a delivery that's received after a withdrawal fills its order, and leaves the range" {
  var bench = awaiting_400()
  addition = bench.deliver("A", 400)
  bench.act("A", "take", 5)
  bench.poll()
  range = bench.bin("A").range else panic("expected a range")
  bench.receive(addition, 400, 1)
  expect bench.news() == "A received #1" and bench.bin("A").range == range
  expect bench.progress() == ["filled, 400 in, 0 to come"]
  expect bench.receive(addition, 400, 1) fails Refusal.already_received
}

test "an order stays open until it has its quantity, and keeps any more" {
  var bench = awaiting_22()
  first = bench.deliver("A", 10)
  expect bench.receive(first, 15, 1) fails Refusal.weight_disagrees
  bench.receive(first, 10, 1)
  expect bench.send("events")
    .ends_with(`"change":0,"kind":"received","count":10,"event":6,"order":1}]}`)
  expect bench.progress() == ["open, 10 in, 12 to come"] and bench.bin("A").on_order == 12

  var abandoned = copy bench
  abandoned.send("cancel_order", `"order":1`)
  expect abandoned.news() == "A received #1, A cancelled #1 for 12"
  expect abandoned.progress() == ["cancelled, 10 in, 0 to come"]

  second = bench.deliver("A", 14)
  bench.receive(second, 14, 1)
  expect bench.progress() == ["filled, 24 in, 0 to come"] and bench.bin("A").count == 32
  expect bench.send("cancel_order", `"order":1`) fails Refusal.order_closed
}

test "a delivery that's received for no order leaves the order open, and can't fill it later" {
  var bench = awaiting_22()
  addition = bench.deliver("A", 22)
  bench.receive(addition, 22)
  expect bench.bin("A").count == 30 and bench.progress() == ["open, 0 in, 22 to come"]
  expect bench.receive(addition, 22, 1) fails Refusal.already_received
}

test "a range orders by its estimate, and another bin's gain can't fill the order" {
  var bench = reordering_at_10()
  bench.act("B", "take", 2)
  bench.move("A", "put", 2, "bolt")
  expect bench.bin("A").range == Range { low: 20, high: 24, estimate: 20 }
  misplaced = bench.latest("misplaced")
  bench.act("A", "order_up_to", 50)
  bench.act("A", "reorder_at", 21)
  expect bench.news() == "A maybe_low, A ordered #1 for 30"
  bench.receive(misplaced, 4)
  expect bench.news() == "A received 4, A cleared, A stocked"

  addition = bench.deliver("B", 5)
  expect bench.receive(addition, 5, 1) fails Refusal.wrong_bin
  expect bench.receive(addition, 5, 2) fails Refusal.no_such_order
}

test "a receive with several faults is refused for the first" {
  var bench = awaiting_22()
  bench.send("cancel_order", `"order":1`)
  screws = bench.deliver("A", 3)
  bolts = bench.deliver("B", 20)
  expect bench.receive(each(0, bolts + 1), 99, 9) fails Refusal.no_such_event
  expect bench.receive(each(1..screws), 99, 9) fails Refusal.not_an_addition
  expect bench.receive(bolts, 99, 0) fails Refusal.no_such_order
  expect bench.receive(bolts, 99, 1) fails Refusal.wrong_bin
  expect bench.receive(screws, 99, 1) fails Refusal.order_closed
  bench.receive(screws, 3)
  expect bench.receive(screws, 99, 9) fails Refusal.already_received
  expect bench.news() == "A received" and bench.bin("A").on_order == 22
}

test "a delivery is weighed by the part as it was learned then" {
  var bench = reordering_at_10()
  addition = bench.deliver("A", 10)
  bench.act("A", "learn", 60)  // Now 20 screws would weigh as much.
  expect bench.receive(addition, 20) fails Refusal.weight_disagrees
  bench.receive(addition, 10)
  expect bench.news() == "A recount 30, A received"
}

test "a delivery that's used up before it's received holds back the next order until then" {
  var bench = awaiting_22()
  addition = bench.deliver("A", 22)
  bench.act("A", "take", 11)
  bench.act("A", "take", 11)
  expect bench.news() == "A withdrawal -11, A withdrawal -11, A low"
  bench.receive(addition, 22, 1)
  expect bench.news() == "A received #1, A ordered #2 for 22"
}

// ## What a delivery does to the count

test "receiving a large delivery makes its count exact" {
  var bench = awaiting_400()
  addition = bench.deliver("A", 400)
  expect bench.bin("A").range is not none
  bench.receive(addition, 400, 1)
  expect bench.bin("A").count == 406 and bench.bin("A").on_order == 0
  expect bench.progress() == ["filled, 400 in, 0 to come"]
  expect bench.receive(addition, 400, 1) fails Refusal.already_received

  changes = bench.events().filter(event => event.bin == "A").sum(event => event.change)
  expect bench.bin("A").opening == 406 - changes
}

test "a miscounted delivery that fits its weight is believed, until a recount" {
  var bench = reordering_at_10()
  addition = bench.deliver("A", 400)
  range = bench.bin("A").counted()
  bench.act("A", "reorder_at", 415)
  bench.act("A", "order_up_to", 500)
  expect bench.news() == "A maybe_low"
  bench.receive(addition, 395)
  expect bench.news() == "A received {415 - range.estimate}, A low, A ordered #1 for 85"
  bench.act("A", "recount", 420)
  expect bench.bin("A").count == 420
}

test "a delivery that's received is no longer suspected of being strays" {
  var bench = reordering_at_10()
  bench.act("B", "take", 15)
  addition = bench.deliver("A", 24)
  expect bench.bin("A").range == Range { low: 20, high: 44, estimate: 44 }
  expect bench.receive(addition, 10) fails Refusal.weight_disagrees
  bench.receive(addition, 24)
  expect bench.news() == "A received" and bench.bin("A").count == 44
  bench.act("A", "take", 12)
  expect bench.poll().map(event => (event.kind, event.change_range)) == [("withdrawal", none)]
  expect bench.bin("A").count == 32
}

test "the strays and the doubt from before a delivery are kept" {
  var bench = reordering_at_10()
  bench.act("B", "take", 2)
  bench.move("A", "put", 2, "bolt")
  bench.receive(bench.deliver("A", 400), 400)
  expect bench.bin("A").range == Range { low: 420, high: 424, estimate: 420 }
  bench.poll()
  bench.move("A", "take", 2, "bolt")
  expect bench.news() == "A cleared"
}

test "once a bin has been disturbed, a receive leaves its range, even before it settles" {
  var bench = reordering_at_10()
  addition = bench.deliver("A", 400)
  (op, fields) = each(("bump", ""), ("lean", `"seconds":1`), ("take", `"count":1`))
  bench.on("A", op, fields)
  bench.wait(each(0, 5))
  bench.poll()
  range = bench.bin("A").range else panic("expected a range")
  bench.receive(addition, 397)
  expect bench.news() == "A received" and bench.bin("A").range == range
}

test "a receive doesn't overrule a later recount or sample" {
  var bench = reordering_at_10()
  addition = bench.deliver("A", 400)
  bench.act("A", each("recount", "learn"), 419)
  bench.poll()
  bench.receive(addition, 400)
  expect bench.news() == "A received" and bench.bin("A").count == 419
}

test "time, settings, refusals and other bins don't disturb a delivery" {
  var bench = reordering_at_10()
  addition = bench.deliver("A", 400)
  bench.act("B", "take", 1)
  bench.act("A", "reorder_at", 50)
  bench.act("A", "order_up_to", 60)
  expect bench.act("A", "recount", 600) fails Refusal.weight_disagrees
  bench.send("temperature", `"celsius":5`)
  bench.wait(3600)
  bench.receive(addition, 400)
  expect bench.bin("A").count == 420
}

test "receiving an earlier delivery doesn't disturb the latest one" {
  var bench = reordering_at_10()
  first = bench.deliver("A", 5)
  second = bench.deliver("A", 400)
  bench.receive(first, 5)
  expect bench.bin("A").count is none
  bench.receive(second, 400)
  expect bench.bin("A").count == 425
}

test "a count that fits the gain but not the bin's range is refused, unless it has been zeroed" {
  var bench = reordering_at_10()
  bench.add_lined_bin("C", "screw", liner_grams: 31)
  for op in ["put", "learn", "take"] { bench.act("C", op, 20) }

  // Without its liner, the bin weighs too little to hold anything, so the gain must be bolts.
  bench.move("C", "take", 1, "liner")
  bench.act("B", "take", 15)
  bench.poll()
  addition = bench.deliver("C", 4)
  expect bench.bin("C").count == 0
  expect bench.receive(addition, 4) fails Refusal.weight_disagrees
  bench.on("C", "zero", `"no_parts":true`)
  bench.receive(addition, 4)
  expect bench.news() == "C received" and bench.bin("C").count == 0
}

// ## Deliveries that are called misplaced

// A is cautious, and order 1 is for 20 screws, which arrive just after 10 bolts are taken. Returns
// the number of their `misplaced` event.
fn Bench.deliver_like_bolts(edit self) -> Int {
  @order_cautiously("A", 30)
  @act("A", "take", 10)
  @wait(600)
  @act("B", "take", 10)
  @act("A", "put", 20)
  expect @bin("A").range == Range { low: 10, high: 30, estimate: 10 }
  @latest("misplaced")
}

test "a delivery that's called misplaced can be received, which clears it" {
  var bench = reordering_at_10()
  misplaced = bench.deliver_like_bolts()
  stray_grams = bench.bin("A").stray_grams else panic("expected strays")
  expect bench.receive(misplaced, 25) fails Refusal.weight_disagrees
  bench.receive(misplaced, 20, 1)
  var reader = copy bench
  expect reader.poll()[1].grams == stray_grams and 49.0 < stray_grams < 51.0
  expect bench.news() == "A received 20 #1, A cleared, A stocked"
  expect bench.bin("A").count == 30 and bench.bin("A").stray_grams is none
  expect bench.progress() == ["filled, 20 in, 0 to come"]
  expect bench.receive(misplaced, 20) fails Refusal.already_received
}

test "a misplaced delivery that's received late counts for its order alone" {
  var bench = reordering_at_10()
  misplaced = bench.deliver_like_bolts()
  bench.act("A", "take", 1)
  bench.poll()
  bench.receive(misplaced, 20, 1)
  expect bench.news() == "A received #1, A ordered #2 for 21"
  expect bench.progress() == ["filled, 20 in, 0 to come", "open, 0 in, 21 to come"]
  expect bench.bin("A").range == Range { low: 9, high: 29, estimate: 9 }
}

test "strays that weigh like none of the bin's parts, or that a recount found, can't be received" {
  var bench = reordering_at_10()
  if each(true, false) {
    bench.open("C", "nut", 20)
    bench.act("C", "take", 3)
    bench.move("A", "put", 3, "nut")
  } else {
    bench.act("A", "recount", 16)
  }

  expect bench.receive(
    bench.latest("misplaced"),
    4,
    each(none, some(9)),
  ) fails Refusal.not_an_addition
}

test "the bolts that a received delivery was taken for are looked for again" {
  var bench = reordering_at_10()
  bench.receive(bench.deliver_like_bolts(), 20, 1)
  bench.move("A", "put", 10, "bolt")
  expect bench.bin("A").range == Range { low: 30, high: 50, estimate: 50 }
}
