// How each recent command ended, so that a datagram that arrives twice is carried out once.
//
// Receipts are found by id alone, and not by sender, since a client may retry from a new socket.
import shared_state { Queue, Table, Visitor }
import ./protocol { Op }
import ./refusal { Refusal }
import ./units { Name }

const lifetime = 1m

pub type Outcome = done | refused(Refusal)

data Receipt { op: Op, outcome: Outcome, expires: MonotonicTime }

pub type Receipts {
  by_id: Table<Name, Receipt> = Table(),
  oldest_first: Queue<Name> = Queue(),
  capacity: Size,
}

pub fn Receipts.new(capacity: Size = 500_000) -> Receipts { Receipts { capacity } }

pub fn Receipts.visit_tables(edit self, edit visitor: Visitor) {
  claim every id: Name { @by_id.get(id) == (old self).by_id.get(id) }

  @by_id.visit(edit visitor)
  @oldest_first.visit(edit visitor)
}

// Whether the only change is that some expired receipts are gone.
spec fn Receipts.keeps_unexpired(self, was: Receipts, now: MonotonicTime) -> Bool {
  every id: Name {
    @by_id.get(id) == was.by_id.get(id)
      or (@by_id.get(id) is none and was.by_id.get(id) is some(receipt) and receipt.expires < now)
  }
}

// Returns none if the command is new, and there's room to `add` it. A receipt is never dropped
// early to make room, since its command could then run again.
pub fn Receipts.look_up(edit self, id: Name, op: Op, now: MonotonicTime) -> Outcome? {
  // **Retries.** Until its receipt expires, a command gets the answer that it had the first time.
  claim if (old self).by_id.get(id) is some(receipt) and now <= receipt.expires {
    result == if receipt.op == op { receipt.outcome } else { :refused(:id_reused) }
  }

  claim @keeps_unexpired(old self, now)
  claim (result is none) == (not @by_id.has(id) and @by_id.size() < @capacity)
  claim if not (old self).by_id.has(id) { result is none | some(:refused(:busy)) }

  while @oldest_first.first() is some(oldest) and @by_id.at(oldest).expires < now {
    invariant @keeps_unexpired(old self, now)

    @by_id.remove(oldest)
    @oldest_first.pop_front()
  }

  if @by_id.get(id) is some(receipt) {
    return if receipt.op == op { receipt.outcome } else { :refused(:id_reused) }
  }

  if @by_id.size() >= @capacity { :refused(:busy) } else { none }
}

pub fn Receipts.add(edit self, id: Name, op: Op, outcome: Outcome, now: MonotonicTime) {
  require not @by_id.has(id)
  claim @by_id.get(id) == Receipt { op, outcome, expires: now + 1m }
  claim every other: Name {
    other == id or @by_id.get(other) == (old self).by_id.get(other)
  }

  @by_id.put(id, Receipt { op, outcome, expires: now + lifetime })
  @oldest_first.push_back(id)
}

test "when there's no room, new commands wait for old receipts to expire" {
  var receipts = Receipts(capacity: 1)
  op = Op.advance(protocol.Advance { seconds: 1 })
  start = Clock.monotonic()
  receipts.add("a", op, :done, start)
  expect receipts.look_up("b", op, start + 1m) == :refused(:busy)
  expect receipts.look_up("a", op, start + 1m) == :done
  expect receipts.look_up("b", op, start + 61s) is none
}
