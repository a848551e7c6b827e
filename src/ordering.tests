// When a bin orders and for how many, as a client sees it.
import ./bench { Bench, Range, two_bins }
import ./refusal { Refusal }

// A has 20 screws and a reorder point of 10, B has 20 bolts, and there's no news.
pub fn reordering_at_10() -> Bench {
  var bench = two_bins()
  bench.act("A", "reorder_at", 10)
  bench
}

// ## Targets

test "a learned bin shows its target and its pack" {
  var bench = reordering_at_10()
  expect bench.bin("A").order_up_to == 0 and bench.bin("A").pack == 1
  bench.on("A", "order_up_to", `"count":400,"pack":50`)
  expect bench.bin("A").order_up_to == 400 and bench.bin("A").pack == 50
  bench.act("A", "order_up_to", 11)
  expect bench.bin("A").order_up_to == 11 and bench.bin("A").pack == 1
}

test "a target stays above the reorder point, unless it's 0" {
  var bench = reordering_at_10()
  expect bench.act("A", "order_up_to", 10) fails Refusal.target_too_low
  bench.act("A", "order_up_to", 30)
  expect bench.act("A", "reorder_at", 30) fails Refusal.target_too_low
  bench.act("A", "reorder_at", 29)
  bench.act("A", "order_up_to", 0)
  bench.act("A", "reorder_at", 30)
  expect bench.bin("A").reorder_at == 30
}

// ## Ordering

// A has 6 screws left, and order 1 is for 400.
pub fn awaiting_400() -> Bench {
  var bench = reordering_at_10()
  bench.on("A", "order_up_to", `"count":400,"pack":50`)
  bench.act("A", "take", 9)
  expect bench.news() == "A withdrawal -9"
  bench.act("A", "take", 3)
  expect bench.news() == "A withdrawal -3, A low, A ordered #1 for 400"
  bench.act("A", "take", 2)
  bench.on("A", "bump")
  bench.wait()
  bench.send("temperature", `"celsius":5`)
  bench.wait(3600)
  expect bench.news() == "A withdrawal -2"
  bench
}

test "a bin orders whole packs once, as it reaches its reorder point" {
  var bench = awaiting_400()
  expect bench.bins().map(bin => bin.on_order) == [some(400), some(0)]
}

test "raising the reorder point orders at once" {
  var bench = reordering_at_10()
  bench.act("A", "order_up_to", 30)
  bench.on("A", "reorder_at", `"count":20`)
  expect bench.news() == "A low, A ordered #1 for 10"
}

test "a bin that's still low orders again when what's coming isn't enough" {
  var bench = reordering_at_10()
  bench.act("A", "take", 10)
  bench.poll()
  bench.on("A", "order_up_to", `"count":13`)
  expect bench.news() == "A ordered #1 for 3"
  bench.act("A", "take", 2)
  bench.act("A", "take", 1)
  expect bench.news() == "A withdrawal -2, A withdrawal -1, A ordered #2 for 3"
  expect bench.bin("A").on_order == 6
}

test "learning and recounting can order, and the numbers run across the rack" {
  var bench = reordering_at_10()
  bench.on("N", "add_bin", `"part":"nut"`)
  bench.act("N", "reorder_at", 5)
  bench.act("N", "order_up_to", 9)
  bench.act("N", "put", 5)
  expect bench.news() == "" and not bench.on("N", "bin").contains("order")
  bench.act("N", "learn", 5)
  expect bench.news() == "N opened, N low, N ordered #1 for 4"

  bench.act("A", "order_up_to", 30)
  bench.act("A", "recount", 10)
  expect bench.news() == "A recount -10, A misplaced, A low, A ordered #2 for 20"
}

// ## Cancelling

// A has 8 screws left and a target of 30, and order 1 is for 22.
pub fn awaiting_22() -> Bench {
  var bench = reordering_at_10()
  bench.act("A", "order_up_to", 30)
  bench.act("A", "take", 12)
  expect bench.news() == "A withdrawal -12, A low, A ordered #1 for 22"
  bench
}

test "a cancelled order is replaced, unless ordering is off" {
  var bench = awaiting_22()
  bench.send("cancel_order", `"order":1`)
  expect bench.news() == "A cancelled #1 for 22, A ordered #2 for 22"
  bench.act("A", "order_up_to", 0)
  expect bench.bin("A").on_order == 22
  bench.send("cancel_order", `"order":2`)
  expect bench.news() == "A cancelled #2 for 22" and bench.bin("A").on_order == 0
  expect bench.send("cancel_order", `"order":2`) fails Refusal.order_closed
  expect bench.send("cancel_order", "\"order\":{each(0, 3)}") fails Refusal.no_such_order
  expect bench.progress() == ["cancelled, 0 in, 0 to come", "cancelled, 0 in, 0 to come"]
  expect bench.orders(open_only: true).is_empty()
}

// ## Polling

test "orders are listed in pages, and the open ones can be listed alone" {
  var bench = awaiting_22()
  for order in 1..=20 { bench.send("cancel_order", "\"order\":{order}") }

  first = bench.send("orders")
  expect first.count(`"status"`) == 20 and first.ends_with(`"next":20}`)
  expect not bench.send("orders", `"after":1`).contains("next")
  expect bench.orders().map(seen => seen.order) == List.filled_by(21, index => index + 1)
  expect bench.send("orders", each(`"after":20`, `"open_only":true`))
    == `{"latest":45,"orders":[{"order":21,"bin":"A","part":"screw","seconds":35.3,"quantity":22,`
      + `"received":0,"outstanding":22,"status":"open"}]}`
  expect bench.send("orders", "\"after\":{each(21, 1 << 56)}") == `{"latest":45,"orders":[]}`
}

test "a full history still shows orders, and opens one for a withdrawal that was under way" {
  var bench = reordering_at_10()
  bench.act("A", "order_up_to", 30)
  bench.on("A", "take", `"count":12`)
  bench.state.max_events = 1
  bench.wait()
  expect bench.send("cancel_order", `"order":1`) fails Refusal.history_full
  expect bench.progress() == ["open, 0 in, 22 to come"]
}

// ## Cautious bins

test "a learned bin shows whether it's cautious, which each target sets anew" {
  var bench = reordering_at_10()
  expect bench.order_cautiously("A", 10) fails Refusal.target_too_low
  expect bench.bin("A").cautious == false
  bench.order_cautiously("A", 30)
  expect bench.bins().map(bin => bin.cautious) == [some(true), some(false)]
  bench.act("A", "order_up_to", 30)
  expect bench.bin("A").cautious == false
}

test "a cautious bin with a target of 0 orders nothing" {
  var bench = reordering_at_10()
  bench.order_cautiously("A", 0)
  expect bench.bin("A").cautious == true
  bench.act("A", "take", 20)
  expect bench.news() == "A withdrawal -20, A low"
}

// A has 20 screws and 12 bolts, which pass for 24 more.
fn mixed() -> Bench {
  var bench = reordering_at_10()
  bench.act("B", "take", 15)
  bench.move("A", "put", 12, "bolt")
  expect bench.bin("A").range == Range { low: 20, high: 44, estimate: 44 }
  bench.poll()
  bench
}

// A is mixed and cautious, with 10 screws left and a target of 30, and order 1 is for 20.
fn cautiously_awaiting_20() -> Bench {
  var bench = mixed()
  bench.order_cautiously("A", 30)
  bench.act("A", "take", 9)
  expect bench.news() == "A withdrawal -9"
  bench.act("A", "take", 1)
  expect bench.bin("A").range == Range { low: 10, high: 34, estimate: 34 }
  expect bench.news() == "A withdrawal -1, A maybe_low, A ordered #1 for 20"
  bench
}

test "a cautious bin orders by the low end of its range, and a delivery raises that" {
  var bench = cautiously_awaiting_20()
  bench.receive(bench.deliver("A", 20), 20, 1)
  expect bench.bin("A").range == Range { low: 30, high: 54, estimate: 54 }
  expect bench.progress() == ["filled, 20 in, 0 to come"]
}

test "an order stays open when its bin stops being cautious, but is no longer replaced" {
  var bench = cautiously_awaiting_20()
  bench.send("cancel_order", `"order":1`)
  expect bench.news() == "A cancelled #1 for 20, A ordered #2 for 20"
  bench.act("A", "order_up_to", 30)
  expect bench.bin("A").cautious == false and bench.bin("A").on_order == 20
  bench.send("cancel_order", `"order":2`)
  expect bench.news() == "A cancelled #2 for 20"
}

test "a bin that may be empty orders as soon as it's made cautious" {
  var bench = mixed()
  bench.act("A", "order_up_to", 30)
  for count in [9, 1, 10] { bench.act("A", "take", count) }

  range = Range { low: 0, high: 24, estimate: 24 }
  expect bench.bin("A").range == range and bench.orders().is_empty()
  bench.poll()
  bench.on("A", "order_up_to", `"count":30,"pack":8,"cautious":true`)
  expect bench.news() == "A ordered #1 for 32" and bench.bin("A").range == range
}

test "raising a cautious bin's reorder point into its range orders at once" {
  var bench = mixed()
  bench.order_cautiously("A", 50)
  bench.act("A", "reorder_at", 25)
  expect bench.news() == "A maybe_low, A ordered #1 for 30"
}

test "a cautious bin orders again after a doubtful delivery, unless that's received in time" {
  var bench = reordering_at_10()
  bench.order_cautiously("A", 30)
  bench.act("A", "take", 12)
  expect bench.news() == "A withdrawal -12, A low, A ordered #1 for 22"
  expect bench.bin("A").count == 8
  bench.act("B", "take", 15)
  addition = bench.deliver("A", 22)

  var timely = copy bench
  timely.receive(addition, 22, 1)
  expect timely.news() == "A received #1, A stocked"

  bench.act("A", "take", 1)
  expect bench.bin("A").range == Range { low: 7, high: 29, estimate: 29 }
  bench.poll()
  bench.receive(addition, 22, 1)
  expect bench.news() == "A received #1, A ordered #2 for 23"

  bench.act("A", each("recount", "learn"), 29)
  bench.send("cancel_order", `"order":2`)
  expect bench.news() == "A recount, A stocked, A cancelled #2 for 23"
}

test "a bin can be made cautious before it's learned" {
  var bench = reordering_at_10()
  bench.on("N", "add_bin", `"part":"nut"`)
  bench.act("N", "reorder_at", 5)
  bench.order_cautiously("N", 9)
  bench.act("N", "put", 5)
  expect bench.bin("N").cautious is none
  bench.act("N", "learn", 5)
  expect bench.news() == "N opened, N low, N ordered #1 for 4" and bench.bin("N").cautious == true
}

test "a lean's doubt orders nothing for a cautious bin, until parts next move" {
  var bench = reordering_at_10()
  addition = bench.deliver("A", 1)
  bench.act("A", "reorder_at", 20)
  bench.order_cautiously("A", 30)
  bench.on("A", "lean", `"seconds":900`)
  bench.wait(905)
  expect bench.news() == "A maybe_low"
  expect bench.bin("A").range == Range { low: 18, high: 24, estimate: 21 }

  bench.order_cautiously("A", 30)
  bench.act("A", "reorder_at", 20)
  bench.receive(addition, 1)
  expect bench.news() == "A received"

  (op, news) = each(
    ("take", "A withdrawal -1, A ordered #1 for 13"),
    ("put", "A addition 1, A ordered #1 for 11"),
  )
  bench.act("A", op, 1)
  expect bench.news() == news
}

test "a bump's doubt orders nothing for a cautious bin, though it could hide a light part" {
  var bench = Bench()
  bench.send("add_part", `"part":"shim","grams":0.1`)
  bench.open("S", "shim", 200)
  bench.act("S", "reorder_at", 199)
  bench.order_cautiously("S", 300)
  bench.on("S", "bump")
  bench.wait()
  expect bench.news() == "S opened, S maybe_low"
  bench.act("S", "take", 10)
  expect bench.bin("S").on_order == 300 - bench.bin("S").counted().low
}

test "a cautious bin orders for a loss that may be its own parts, whatever it's reported as" {
  var bench = reordering_at_10()
  bench.act("B", "take", 5)
  bench.move("A", "put", 5, "bolt")
  bench.order_cautiously("A", 30)
  bench.poll()
  (count, part, news) = each((10, "screw", "withdrawal -10"), (5, "bolt", "cleared"))
  bench.move("A", "take", count, part)
  expect bench.news() == "A {news}, A maybe_low, A ordered #1 for 20"
}
