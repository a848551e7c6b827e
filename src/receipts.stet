// How each recent command ended, so that a datagram that arrives twice is carried out once.
//
// Receipts are found by id alone, and not by sender, since a client may retry from a new socket.
import shared_state { Queue, Table, Visitor }
import ./protocol { Op }
import ./refusal { Refusal }
import ./units { Name }

const lifetime = 1m

pub type Outcome = done | refused(Refusal)

data Receipt { op: Op, outcome: Outcome }

pub type Receipts {
  by_id: Table<Name, Receipt> = Table(),
  expiries: Queue<(MonotonicTime, Name)> = Queue(),
  capacity: Size,
}

pub fn Receipts.new(capacity: Size = 500_000) -> Receipts { Receipts { capacity } }

pub fn Receipts.visit_tables(edit self, edit visitor: Visitor) {
  @by_id.visit(edit visitor)
  @expiries.visit(edit visitor)
}

// Returns none if the command is new, and there's room to `add` it. A receipt is never dropped
// early to make room, since its command could then run again.
pub fn Receipts.look_up(edit self, id: Name, op: Op, now: MonotonicTime) -> Outcome? {
  while @expiries.first() is some((expires, oldest)) and expires < now {
    @by_id.remove(oldest)
    @expiries.pop_front()
  }

  if @by_id.get(id) is some(receipt) {
    return if receipt.op == op { receipt.outcome } else { :refused(:id_reused) }
  }

  if @by_id.size() >= @capacity { :refused(:busy) } else { none }
}

pub fn Receipts.add(edit self, id: Name, op: Op, outcome: Outcome, now: MonotonicTime) {
  @by_id.put(id, Receipt { op, outcome })
  @expiries.push_back((now + lifetime, id))
}

test "when there's no room, new commands wait for old receipts to expire" {
  var receipts = Receipts(capacity: 1)
  op = Op.advance(protocol.Advance { seconds: 1 })
  start = Clock.monotonic()
  receipts.add("a", op, :done, start)
  expect receipts.look_up("b", op, start + 1m) == :refused(:busy)
  expect receipts.look_up("a", op, start + 1m) == :done
  expect receipts.look_up("b", op, start + 61s) is none
}
