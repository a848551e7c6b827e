// A simulated scale, and all that makes its readings differ from its load.
import random { Rng }
import /src/datasheet { max_noise_mg, only_drifts }
import /src/units { DriftRate }

// Nobody leans with a steady force. This is how it varies from tick to tick, in percent.
const sway = [0, 3, 5, 4, 1, -2, -5, -3]

pub type LoadCell {
  pub readonly reading_mg: Int = 0,
  pub readonly load_mg: Int = 0,
  empty_mg: Int,  // the weight of the bin itself
  drift_mg_per_celsius: DriftRate,
  ringing_mg: Int = 0,
  lean_mg: Int = 0,
  lean_ticks_left: Size = 0,
  sway_phase: Size = 0,
}

// `warmth` is how far the scale is above 20 °C, in thousandths of a degree.
pub fn LoadCell.new(drift_mg_per_celsius: DriftRate, warmth: Int, edit rng: Rng) -> LoadCell {
  var cell = LoadCell { empty_mg: rng.between(200_000, 400_000), drift_mg_per_celsius }
  cell.tick(warmth, edit rng)
  cell
}

// What it would show with no noise, if nothing were disturbing it.
pub spec fn LoadCell.ideal_mg(self, warmth: Int) -> Int {
  @empty_mg + @load_mg + @drift_mg_per_celsius * warmth / 1000
}

pub spec fn LoadCell.is_at_rest(self) -> Bool { @ringing_mg == 0 and @lean_ticks_left == 0 }

// Takes the next reading.
pub fn LoadCell.tick(edit self, warmth: Int, edit rng: Rng) {
  claim every before: Int {
    if (old self).is_at_rest() and (warmth - before).abs() <= 2 {
      @is_at_rest() and only_drifts((old self).ideal_mg(before), @ideal_mg(warmth), @reading_mg)
    }
  }

  drift = @drift_mg_per_celsius * warmth / 1000
  noise = rng.between(-max_noise_mg, max_noise_mg)
  @reading_mg = @empty_mg + @load_mg + drift + noise + @ringing_mg
  @ringing_mg = -@ringing_mg / 2

  if @lean_ticks_left > 0 {
    @lean_ticks_left -= 1
    @reading_mg += @lean_mg * (100 + sway[@sway_phase]) / 100
    @sway_phase = (@sway_phase + 1) % sway.size
  }
}

// Sets the scale ringing. It goes on swinging the way that it was, or a bump at every tick would
// hold the reading as steady as a weight does.
pub fn LoadCell.bump(edit self, mg: Int) {
  @ringing_mg = if @ringing_mg < 0 { min(@ringing_mg, -mg) } else { max(@ringing_mg, mg) }
}

pub fn LoadCell.lean(edit self, mg: Int, ticks: Size) {
  @lean_mg = mg
  @lean_ticks_left = ticks
}

// The hand that moves the parts also jostles the bin.
pub fn LoadCell.add_load(edit self, mg: Int, edit rng: Rng) {
  @load_mg += mg
  @ringing_mg = mg.sign() * rng.between(20_000, 60_000)
}
