// What the scales' maker promises. The simulated scales keep to it, and it's all that the rack
// knows about them.

pub const tick_ms = 100  // Each scale gives one reading a tick.
pub const max_noise_mg = 50
pub const max_drift_mg_per_tick = 1
