// The state that all clients share. A change runs on a draft, so a request that's refused, or that
// panics, leaves it as it was.
import shared_state { SharedState }
import ./rack/rack { Rack }
import ./sim/shelves { Shelves }

pub shared port Shared = SharedState<State>

pub data State { shelves: Shelves, rack: Rack }

pub fn State.new(seed: Int) -> State { State { shelves: Shelves(seed), rack: Rack() } }

pub fn new(seed: Int) -> SharedState<State> { shared_state.new(State(seed)) }

// Readings are all that passes from the shelves to the rack.
pub fn State.tick(edit self) { @rack.observe(@shelves.tick()) }
