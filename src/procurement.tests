// Orders and deliveries, as a client sees them.
import ./bench { Bench }
import ./refusal { Refusal }

// A has 20 screws and a reorder point of 10, B has 20 bolts, and there's no news.
fn two_bins() -> Bench {
  var bench = Bench()
  bench.open("A", "screw", 20)
  bench.open("B", "bolt", 20)
  bench.act("A", "reorder_at", 10)
  bench.poll()
  bench
}

// ## Targets

test "a learned bin shows its target and its pack" {
  var bench = two_bins()
  expect bench.bin("A").order_up_to == 0 and bench.bin("A").pack == 1
  bench.on("A", "order_up_to", `"count":400,"pack":50`)
  expect bench.bin("A").order_up_to == 400 and bench.bin("A").pack == 50
  bench.act("A", "order_up_to", 11)
  expect bench.bin("A").order_up_to == 11 and bench.bin("A").pack == 1
}

test "a target stays above the reorder point, unless it's 0" {
  var bench = two_bins()
  expect bench.act("A", "order_up_to", 10) fails Refusal.target_too_low
  bench.act("A", "order_up_to", 30)
  expect bench.act("A", "reorder_at", 30) fails Refusal.target_too_low
  bench.act("A", "reorder_at", 29)
  bench.act("A", "order_up_to", 0)
  bench.act("A", "reorder_at", 30)
  expect bench.bin("A").reorder_at == 30
}
