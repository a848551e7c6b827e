// What the scales' maker promises. The simulated scales keep to it, and it's all that the rack
// knows about them.

pub const tick_ms = 100  // Each scale gives one reading a tick.
pub const max_noise_mg = 50
pub const max_drift_mg_per_tick = 1

// Whether a scale only drifted for a tick. Without its noise, it would have shown `before` and then
// `now`.
pub spec fn only_drifts(before: Int, now: Int, reading_mg: Int) -> Bool {
  (now - before).abs() <= max_drift_mg_per_tick and (reading_mg - now).abs() <= max_noise_mg
}

// A scale as it really is at one tick. The rack sees only the reading.
pub data Scale {
  reading_mg: Int,
  empty_mg: Int,  // what it would show with no load and no noise
  load_mg: Int,
  steady: Size,      // how many readings there have been since the last jump, counting that one
  has_rested: Bool,  // whether it has been at rest for all of those but the first four
}

pub const min_jump_mg = 131  // from one reading to the next

// Whether a scale could be like this a tick after `before`. A touch, a bump or a lean may do
// anything to its readings, as long as it makes them jump. So if 14 in a row are steady, it has
// been at rest since the fifth: the load hasn't changed, and there was at most 10 mg of ringing,
// which was gone by the ninth.
pub spec fn Scale.can_follow(self, before: Scale) -> Bool {
  has_jumped = (@reading_mg - before.reading_mg).abs() >= min_jump_mg
  max_error_mg = max_noise_mg + if @steady < 9 { 10 } else { 0 }
  is_at_rest =
    @load_mg == before.load_mg and (@reading_mg - @empty_mg - @load_mg).abs() <= max_error_mg
  (@empty_mg - before.empty_mg).abs() <= max_drift_mg_per_tick
    and @steady == (if has_jumped { 1 } else { before.steady + 1 })
    and @has_rested == (@steady < 5 or (before.has_rested and is_at_rest))
    and (@steady < 14 or @has_rested)
}

// Whether it's the same scale at the same tick, with its load now taken as part of its empty
// weight.
pub spec fn Scale.is_zeroed(self, before: Scale) -> Bool {
  @load_mg == 0
    and @empty_mg == before.empty_mg + before.load_mg
    and @reading_mg == before.reading_mg
    and @steady == before.steady
    and @has_rested == before.has_rested
}
