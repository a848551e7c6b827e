// What the scales' maker promises. The simulated scales keep to it, and it's all that the rack
// knows about them.

pub const tick_ms = 100  // Each scale gives one reading a tick.
pub const max_noise_mg = 50
pub const max_drift_mg_per_tick = 1

// Whether a scale only drifted for a tick. Without its noise, it would have shown `before` and then
// `now`.
pub spec fn only_drifts(before: Int, now: Int, reading_mg: Int) -> Bool {
  (now - before).abs() <= max_drift_mg_per_tick and (reading_mg - now).abs() <= max_noise_mg
}
