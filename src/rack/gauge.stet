// Turns one scale's readings into steps in its weight.
//
// While the readings are calm, the gauge follows their level, which is how it ignores drift. Once
// they jump, it waits until they're calm again, and reports the difference between the two levels.
import /src/datasheet { max_drift_mg_per_tick, max_noise_mg, only_drifts }
import ./estimate { Estimate, around, exactly }

// The first calm readings still ring a little. If they were measured, one could break up the run
// just before its end, and the time to settle would be hard to predict.
const readings_to_ring_out = 5
const max_leftover_ringing_mg = 10

const readings_to_settle = 10

// A gain waits longer, so that when parts go straight from one bin to another, the rack sees them
// leave before it sees them arrive.
const readings_to_settle_gain = 20

const calm_band_mg =
  2 * max_noise_mg + readings_to_settle_gain * max_drift_mg_per_tick + max_leftover_ringing_mg

// One touch of a bin gives a step whose margin is less than this.
pub const usual_margin_mg = 2 * max_noise_mg + 100 * max_drift_mg_per_tick

// However a scale was treated, its gauge settles and follows it again within this long.
pub const ticks_to_recover = 45

// The latest readings, which are all within the calm band of each other.
type Run { low: Int, high: Int, total: Int, size: Size }
  claim @size >= 1 and @low * @size <= @total <= @high * @size

fn Run.new(mg: Int) -> Run { Run { low: mg, high: mg, total: mg, size: 1 } }

fn Run.followed_by(self, mg: Int) -> Run {
  Run { low: min(@low, mg), high: max(@high, mg), total: @total + mg, size: @size + 1 }
}

fn Run.mean(self) -> Int {
  claim @low <= result <= @high

  @total.floor_div(@size)
}

// How far a reading that's this many ticks old may be from what the scale would show now, with the
// same load and no noise.
fn error_after(ticks: Size) -> Int { max_noise_mg + ticks * max_drift_mg_per_tick }

type Phase = settled | ringing | measuring

pub type Gauge {
  phase: Phase = :settled,
  pub readonly net_mg: Estimate = exactly(0),  // the sum of the steps since it was zeroed
  level_mg: Int,
  level_age: Size = 0,  // ticks since the first reading that went into the level
  run: Run,
}
  claim @run.high - @run.low <= calm_band_mg
  claim @run.size < match @phase {
    :ringing => readings_to_ring_out
    :measuring => readings_to_settle_gain
    :settled => readings_to_settle
  }

pub fn Gauge.new(reading_mg: Int) -> Gauge {
  claim every ideal: Int {
    if (reading_mg - ideal).abs() <= max_noise_mg { result.follows(ideal) }
  }

  Gauge { level_mg: reading_mg, run: Run(reading_mg) }
}

// Whether noise and drift alone explain all that the gauge remembers, if the scale would now show
// `ideal` without its noise.
spec fn Gauge.follows(self, ideal: Int) -> Bool {
  is_explained(@level_mg - ideal, @level_age) and @run.follows(ideal)
}

spec fn Run.follows(self, ideal: Int) -> Bool {
  is_explained(@low - ideal, @size) and is_explained(@high - ideal, @size)
}

// What's true of any gauge once its scale has done nothing but drift for this many ticks.
pub spec fn Gauge.is_left_alone(self, ticks: Int, ideal: Int) -> Bool {
  claim if ticks == 0 { result }
  claim if result and ticks >= ticks_to_recover { @phase is :settled and @follows(ideal) }

  ticks_before_run = ticks - @run.size
  latest_start = readings_to_settle_gain
    + if @phase is :measuring { readings_to_ring_out } else { 0 }
  ticks_before_run < 0
    or (ticks_before_run < latest_start and @run.follows(ideal))
    or (@phase is :settled and @follows(ideal))
}

spec fn is_explained(difference: Int, ticks: Int) -> Bool {
  difference.abs() <= max_noise_mg + ticks * max_drift_mg_per_tick
}

// Takes the next reading. Returns a step when the scale settles after a disturbance, even if it's
// back where it was.
pub fn Gauge.observe(edit self, reading_mg: Int) -> Estimate? {
  // **Drift.** For as long as a scale only drifts, no step rules out that nothing changed.
  claim every before: Int {
    every now: Int {
      if (old self).follows(before) and only_drifts(before, now, reading_mg) {
        @follows(now) and (if result is some(step) { step.low <= 0 <= step.high })
      }
    }
  }

  // Whatever came before, a scale that's left alone soon settles, and then has no steps at all.
  claim every ticks: Size {
    every before: Int {
      every now: Int {
        if (old self).is_left_alone(ticks, before) and only_drifts(before, now, reading_mg) {
          @is_left_alone(ticks + 1, now) and (ticks < ticks_to_recover or result is none)
        }
      }
    }
  }

  @level_age += 1
  @run = @run.followed_by(reading_mg)
  if @run.high - @run.low > calm_band_mg {
    @phase = :ringing
    @run = Run(reading_mg)
  } else if @phase is :ringing and @run.size >= readings_to_ring_out {
    @phase = :measuring
    @run = Run(reading_mg)
  }

  is_gain = @phase is :measuring and @run.low > @level_mg
  if @run.size < (if is_gain { readings_to_settle_gain } else { readings_to_settle }) {
    return none
  }

  // The scale drifted unseen while it was disturbed, so a longer disturbance has a wider margin.
  level = @run.mean()
  step = around(level - @level_mg, error_after(@level_age) + error_after(@run.size))
  @level_mg = level
  @level_age = @run.size
  @run = Run(reading_mg)  // Runs overlap by a reading, so that a jump between two is noticed.
  if @phase is :settled { return none }

  @phase = :settled
  @net_mg = @net_mg.plus(step)
  step
}

pub fn Gauge.is_settled(self) -> Bool { @phase is :settled }

pub fn Gauge.zero(edit self) { @net_mg = exactly(0) }
