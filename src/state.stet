// The state that all clients share. A change runs on a draft, so a request that's refused, or that
// panics, leaves it as it was.
import shared_state { SharedState, Visitor }
import ./rack/rack { Rack }
import ./receipts { Receipts }
import ./sim/shelves { Shelves }

pub shared port Shared = SharedState<State>

pub data State {
  run: Text,  // differs at each start, which tells a client that event numbers have begun again
  shelves: Shelves,
  rack: Rack = Rack(),
  receipts: Receipts = Receipts(),
  max_events: Size = 1_000_000,
}

pub fn State.new(run: Str, seed: Int) -> State { State { run, shelves: Shelves(seed) } }

fn State.visit_tables(edit self, edit visitor: Visitor) {
  @shelves.visit_tables(edit visitor)
  @rack.visit_tables(edit visitor)
  @receipts.visit_tables(edit visitor)
}

pub fn new(run: Str, seed: Int) -> SharedState<State> {
  shared_state.new(State(run, seed), State.visit_tables)
}

// Readings are all that passes from the shelves to the rack.
pub fn State.tick(edit self) { @rack.observe(@shelves.tick()) }
