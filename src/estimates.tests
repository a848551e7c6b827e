// Bins that are used for a long time with no recount, so that their counts are wide ranges.
import ./bench { Bench }

// Puts in what an order is for, and receives it only after the next pick.
fn Bench.deliver_late(edit self, order: Int, count: Int) {
  @act("A", "put", count)
  addition = @poll().last_where(event => event.kind == "addition") else panic("expected one")
  @act("A", "take", 10)
  @receive(addition.number, count, order)
}

test "a bin whose deliveries are all received late is never empty with nothing on order" {
  var bench = Bench(4)
  bench.open("A", "screw", 20)
  bench.act("A", "reorder_at", 20)
  bench.act("A", "order_up_to", 1000)
  for _ in 0..3000 {
    if bench.orders(open_only: true).first() is some(open) {
      bench.deliver_late(open.order, open.quantity)
    } else {
      left = bench.real_count("A")
      expect left > 0
      bench.act("A", "take", min(left, 10))
    }
  }

  bench.last_seen = 0
  expect 20 + bench.poll().sum(event => event.change) == bench.bin("A").counted().estimate
}
