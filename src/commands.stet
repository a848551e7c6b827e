// Carries out each request. Nothing here waits, so its tests need no network.
import json { Json, RawJson }
import ./protocol { Op }
import ./state { State }

data Done is Json {}

// Returns the reply's `result`.
pub fn run(edit state: State, op: Op) -> RawJson {
  match op {
    :add_part(args) => state.shelves.add_part(args.part, args.grams, args.tolerance_percent)
  }

  json.encode_raw(Done {})
}
