// Orders and deliveries, as a client sees them.
import ./bench { Bench }
import ./refusal { Refusal }

// A has 20 screws and a reorder point of 10, B has 20 bolts, and there's no news.
fn two_bins() -> Bench {
  var bench = Bench()
  bench.open("A", "screw", 20)
  bench.open("B", "bolt", 20)
  bench.act("A", "reorder_at", 10)
  bench.poll()
  bench
}

// Describes each order.
fn Bench.progress(edit self) -> List<Text> {
  @orders().map(order => "{order.status}, {order.received} in, {order.outstanding} to come")
}

// ## Targets

test "a learned bin shows its target and its pack" {
  var bench = two_bins()
  expect bench.bin("A").order_up_to == 0 and bench.bin("A").pack == 1
  bench.on("A", "order_up_to", `"count":400,"pack":50`)
  expect bench.bin("A").order_up_to == 400 and bench.bin("A").pack == 50
  bench.act("A", "order_up_to", 11)
  expect bench.bin("A").order_up_to == 11 and bench.bin("A").pack == 1
}

test "a target stays above the reorder point, unless it's 0" {
  var bench = two_bins()
  expect bench.act("A", "order_up_to", 10) fails Refusal.target_too_low
  bench.act("A", "order_up_to", 30)
  expect bench.act("A", "reorder_at", 30) fails Refusal.target_too_low
  bench.act("A", "reorder_at", 29)
  bench.act("A", "order_up_to", 0)
  bench.act("A", "reorder_at", 30)
  expect bench.bin("A").reorder_at == 30
}

// ## Ordering

// A has 6 screws left, and order 1 is for 400.
fn awaiting_400() -> Bench {
  var bench = two_bins()
  bench.on("A", "order_up_to", `"count":400,"pack":50`)
  bench.act("A", "take", 9)
  expect bench.news() == "A withdrawal -9"
  bench.act("A", "take", 3)
  expect bench.news() == "A withdrawal -3, A low, A ordered #1 for 400"
  bench.act("A", "take", 2)
  bench.on("A", "bump")
  bench.wait()
  bench.send("temperature", `"celsius":5`)
  bench.wait(3600)
  expect bench.news() == "A withdrawal -2"
  bench
}

test "a bin orders whole packs once, as it reaches its reorder point" {
  var bench = awaiting_400()
  expect bench.bins().map(bin => bin.on_order) == [some(400), some(0)]
}

test "raising the reorder point orders at once" {
  var bench = two_bins()
  bench.act("A", "order_up_to", 30)
  bench.on("A", "reorder_at", `"count":20`)
  expect bench.news() == "A low, A ordered #1 for 10"
}

test "a bin that's still low orders again when what's coming isn't enough" {
  var bench = two_bins()
  bench.act("A", "take", 10)
  bench.poll()
  bench.on("A", "order_up_to", `"count":13`)
  expect bench.news() == "A ordered #1 for 3"
  bench.act("A", "take", 2)
  bench.act("A", "take", 1)
  expect bench.news() == "A withdrawal -2, A withdrawal -1, A ordered #2 for 3"
  expect bench.bin("A").on_order == 6
}

test "learning and recounting can order, and the numbers run across the rack" {
  var bench = two_bins()
  bench.on("N", "add_bin", `"part":"nut"`)
  bench.act("N", "reorder_at", 5)
  bench.act("N", "order_up_to", 9)
  bench.act("N", "put", 5)
  expect bench.news() == "" and not bench.on("N", "bin").contains("order")
  bench.act("N", "learn", 5)
  expect bench.news() == "N opened, N low, N ordered #1 for 4"

  bench.act("A", "order_up_to", 30)
  bench.act("A", "recount", 10)
  expect bench.news() == "A recount -10, A misplaced, A low, A ordered #2 for 20"
}

// ## Cancelling

// A has 8 screws left and a target of 30, and order 1 is for 22.
fn awaiting_22() -> Bench {
  var bench = two_bins()
  bench.act("A", "order_up_to", 30)
  bench.act("A", "take", 12)
  expect bench.news() == "A withdrawal -12, A low, A ordered #1 for 22"
  bench
}

test "a cancelled order is replaced, unless ordering is off" {
  var bench = awaiting_22()
  bench.send("cancel_order", `"order":1`)
  expect bench.news() == "A cancelled #1 for 22, A ordered #2 for 22"
  bench.act("A", "order_up_to", 0)
  expect bench.bin("A").on_order == 22
  bench.send("cancel_order", `"order":2`)
  expect bench.news() == "A cancelled #2 for 22" and bench.bin("A").on_order == 0
  expect bench.send("cancel_order", `"order":2`) fails Refusal.order_closed
  expect bench.send("cancel_order", "\"order\":{each(0, 3)}") fails Refusal.no_such_order
  expect bench.progress() == ["cancelled, 0 in, 0 to come", "cancelled, 0 in, 0 to come"]
  expect bench.orders(open_only: true).is_empty()
}

// ## Polling

test "orders are listed in pages, and the open ones can be listed alone" {
  var bench = awaiting_22()
  for order in 1..=20 { bench.send("cancel_order", "\"order\":{order}") }

  first = bench.send("orders")
  expect first.count(`"status"`) == 20 and first.ends_with(`"next":20}`)
  expect not bench.send("orders", `"after":1`).contains("next")
  expect bench.orders().map(seen => seen.order) == List.filled_by(21, index => index + 1)
  expect bench.send("orders", each(`"after":20`, `"open_only":true`))
    == `{"latest":45,"orders":[{"order":21,"bin":"A","part":"screw","seconds":35.3,"quantity":22,`
      + `"received":0,"outstanding":22,"status":"open"}]}`
  expect bench.send("orders", "\"after\":{each(21, 1 << 56)}") == `{"latest":45,"orders":[]}`
}
