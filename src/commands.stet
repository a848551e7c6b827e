// Carries out each request. Nothing here waits, so its tests need no network.
import json { Json, RawJson }
import ./protocol { Op }
import ./rack/bin { Bin }
import ./refusal { Refusal }
import ./sim/pile { Part }
import ./state { State }
import ./views

// Makes a request's changes. If it's refused, discard the state, which may be partly changed.
pub fn run(edit state: State, op: Op) {
  // No event is ever dropped, so a full rack stops what would cause more. Bins can still settle.
  if state.rack.journal.latest() >= state.max_events
      and not op.is_query()
      and op is not :advance(_) {
    fail Refusal.history_full
  }

  match op {
    :add_part(args) => state.shelves.add_part(args.part, Part(args.grams, args.tolerance_percent))
    :add_bin(args) => {
      reading_mg = state.shelves.add_bin(args.bin, args.part, args.drift_mg_per_celsius)
      state.rack.add_bin(Bin(args.bin, args.part, reading_mg))
    }
    :put(args) => state.shelves.put_parts(args.bin, args.part, args.count)
    :take_out(args) => state.shelves.take_parts(args.bin, args.part, args.count)
    :bump(args) => state.shelves.bump(args.bin, args.grams.units)
    :lean(args) => state.shelves.lean(args.bin, args.grams.units, args.seconds.units)
    :temperature(args) => state.shelves.set_temperature(args.celsius)
    :advance(args) => for _ in 0..args.seconds.units { state.tick() }
    :learn(args) => state.rack.learn(args.bin, args.count, args.tolerance_percent, args.no_strays)
    :recount(args) => state.rack.recount(args.bin, args.count, args.no_strays)
    :zero(args) => state.rack.zero(args.bin, args.no_parts)
    :reorder_at(args) => state.rack.set_reorder_point(args.bin, args.count)
    :order_up_to(args) => state.rack.set_target(args.bin, args.count, args.pack, args.cautious)
    :receive(delivery) => state.rack.receive(delivery)
    :cancel_order(args) => state.rack.cancel_order(args.order)
    :peek(_) | :bin(_) | :bins(_) | :events(_) | :orders(_) => {}
  }

  // Touching a bin takes a tick, so the next request already finds it unsettled.
  if op is :put(_) | :take_out(_) | :bump(_) | :lean(_) { state.tick() }
}

data Done is Json {}
data Peeked is Json { count: Int }

// The `result` for a request that has been run. Only a query's has anything in it.
pub fn result_of(state: State, op: Op) -> RawJson {
  match op {
    :peek(args) => json.encode_raw(Peeked { count: state.shelves.peek(args.bin, args.part) })
    :bin(args) => json.encode_raw(views.of_bin(state.rack, state.rack.index_of(args.bin)))
    :bins(args) => json.encode_raw(views.bins_after(state.rack, args.after, args.low_only))
    :events(args) => json.encode_raw(views.events_after(state.rack, state.run, args.after))
    :orders(args) => json.encode_raw(views.orders_after(state.rack, args.after, args.open_only))
    else => json.encode_raw(Done {})
  }
}
