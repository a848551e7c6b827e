// Turns one scale's readings into steps in its weight.
//
// While the readings are calm, the gauge follows their level, which is how it ignores drift. Once
// they jump, it waits until they're calm again, and reports the difference between the two levels.
import /src/datasheet { Scale, max_drift_mg_per_tick, max_noise_mg, only_drifts }
import ./estimate { Estimate, around, exactly }

// The first calm readings still ring a little. If they were measured, one could break up the run
// just before its end, and the time to settle would be hard to predict.
const readings_to_ring_out = 5
const max_leftover_ringing_mg = 10

const readings_to_settle = 10

// A gain waits longer, so that when parts go straight from one bin to another, the rack sees them
// leave before it sees them arrive.
const readings_to_settle_gain = 20

const calm_band_mg =
  2 * max_noise_mg + readings_to_settle_gain * max_drift_mg_per_tick + max_leftover_ringing_mg

// One touch of a bin gives a step whose margin is less than this.
pub const usual_margin_mg = 2 * max_noise_mg + 100 * max_drift_mg_per_tick

// However a scale was treated, its gauge settles and follows it again within this long.
pub const ticks_to_recover = 45

// The latest readings, which are all within the calm band of each other.
type Run { low: Int, high: Int, total: Int, size: Size }
  claim @size >= 1 and @low * @size <= @total <= @high * @size

fn Run.new(mg: Int) -> Run { Run { low: mg, high: mg, total: mg, size: 1 } }

fn Run.followed_by(self, mg: Int) -> Run {
  Run { low: min(@low, mg), high: max(@high, mg), total: @total + mg, size: @size + 1 }
}

fn Run.mean(self) -> Int {
  claim @low <= result <= @high
  claim every scale: Scale {
    ideal = scale.empty_mg + scale.load_mg
    if @size >= readings_to_settle and @averages(ideal) { is_explained(result - ideal, @size) }
  }

  @total.floor_div(@size)
}

// How far a reading that's this many ticks old may be from what the scale would show now, with the
// same load and no noise.
fn error_after(ticks: Size) -> Int { max_noise_mg + ticks * max_drift_mg_per_tick }

type Phase = settled | ringing | measuring

fn is_gain(phase: Phase, run: Run, level_mg: Int) -> Bool {
  phase is :measuring and run.low > level_mg
}

pub type Gauge {
  phase: Phase = :settled,
  pub readonly net_mg: Estimate = exactly(0),  // the sum of the steps since it was zeroed
  level_mg: Int,
  level_age: Size = 0,  // ticks since the first reading that went into the level
  run: Run,
  pub readonly unsettled_ticks: Size = 0,
}
  claim @run.high - @run.low <= calm_band_mg
  claim @run.size < match @phase {
    :ringing => readings_to_ring_out
    :measuring => readings_to_settle_gain
    :settled => readings_to_settle
  }

pub fn Gauge.new(reading_mg: Int) -> Gauge {
  claim every ideal: Int {
    if (reading_mg - ideal).abs() <= max_noise_mg { result.follows(ideal) }
  }

  claim every scale: Scale {
    is_empty = scale.load_mg == 0 and (reading_mg - scale.empty_mg).abs() <= max_noise_mg
    if is_empty and scale.reading_mg == reading_mg and scale.steady >= 14 {
      result.tracks(scale, 0)
    }
  }

  Gauge { level_mg: reading_mg, run: Run(reading_mg) }
}

// Whether noise and drift alone explain all that the gauge remembers, if the scale would now show
// `ideal` without its noise.
spec fn Gauge.follows(self, ideal: Int) -> Bool {
  is_explained(@level_mg - ideal, @level_age) and @run.follows(ideal)
}

spec fn Run.follows(self, ideal: Int) -> Bool {
  is_explained(@low - ideal, @size) and is_explained(@high - ideal, @size)
}

// What's true of any gauge once its scale has done nothing but drift for this many ticks. Its run
// still has older readings in it, or began soon after they ended, or has given it a sound level.
pub spec fn Gauge.is_left_alone(self, ticks: Int, ideal: Int) -> Bool {
  claim if ticks == 0 { result }
  claim if result and ticks >= ticks_to_recover { @phase is :settled and @follows(ideal) }

  ticks_before_run = ticks - @run.size
  latest_start = readings_to_settle_gain
    + if @phase is :measuring { readings_to_ring_out } else { 0 }
  ticks_before_run < 0
    or (ticks_before_run < latest_start and @run.follows(ideal))
    or (@phase is :settled and @follows(ideal))
}

spec fn is_explained(difference: Int, ticks: Int) -> Bool {
  difference.abs() <= max_noise_mg + ticks * max_drift_mg_per_tick
}

// Whether the gauge is right about a scale whose load was `weighed_mg` at the last step.
pub spec fn Gauge.tracks(self, scale: Scale, weighed_mg: Int) -> Bool {
  claim if result { @net_mg.low <= weighed_mg <= @net_mg.high }
  claim if result and @phase is :settled { weighed_mg == scale.load_mg }

  is_run_right = if @phase is :ringing {
    @run.size <= scale.steady
  } else {
    @run.size + 4 <= scale.steady
      and (not scale.has_rested or @run.averages(scale.empty_mg + scale.load_mg))
  }

  is_run_right
    and @run.low <= scale.reading_mg <= @run.high
    and is_explained(@level_mg - scale.empty_mg - weighed_mg, @level_age)
    and @net_mg.low <= weighed_mg <= @net_mg.high
    and (@phase is not :settled or (weighed_mg == scale.load_mg and scale.steady >= 14))
}

// The margins allow for every reading being as old as the first. That the later ones have drifted
// less is what leaves room for the ringing in the first four.
spec fn Run.averages(self, ideal: Int) -> Bool {
  drift_mg = max_drift_mg_per_tick * @size * (@size - 1) / 2
  ringing_mg = max_leftover_ringing_mg * min(@size, 4)
  (@total - @size * ideal).abs() <= @size * max_noise_mg + drift_mg + ringing_mg
}

// Takes the next reading. Returns a step when the scale settles after a disturbance, even if it's
// back where it was.
pub fn Gauge.observe(edit self, reading_mg: Int) -> Estimate? {
  // **Drift.** For as long as a scale only drifts, no step rules out that nothing changed.
  claim every before: Int {
    every now: Int {
      if (old self).follows(before) and only_drifts(before, now, reading_mg) {
        @follows(now) and (if result is some(step) { step.low <= 0 <= step.high })
      }
    }
  }

  // Whatever came before, a scale that's left alone soon settles, and then has no steps at all.
  claim every ticks: Size {
    every before: Int {
      every now: Int {
        if (old self).is_left_alone(ticks, before) and only_drifts(before, now, reading_mg) {
          @is_left_alone(ticks + 1, now) and (ticks < ticks_to_recover or result is none)
        }
      }
    }
  }

  // **Steps.** Through any mix of drift, bumps, leans and moved parts, each step allows for the
  // real change in the load, and the net weight allows for the real load.
  claim every before: Scale {
    every now: Scale {
      every weighed_mg: Int {
        if (old self).tracks(before, weighed_mg)
            and now.can_follow(before)
            and now.reading_mg == reading_mg {
          if result is some(step) {
            step.low <= now.load_mg - weighed_mg <= step.high and @tracks(now, now.load_mg)
          } else {
            @tracks(now, weighed_mg)
          }
        }
      }
    }
  }

  @level_age += 1
  @run = @run.followed_by(reading_mg)
  if @run.high - @run.low > calm_band_mg {
    @phase = :ringing
    @run = Run(reading_mg)
  } else if @phase is :ringing and @run.size >= readings_to_ring_out {
    @phase = :measuring
    @run = Run(reading_mg)
  }

  if @phase is not :settled { @unsettled_ticks += 1 }
  if @run.size
      < (if is_gain(@phase, @run, @level_mg) {
        readings_to_settle_gain
      } else {
        readings_to_settle
      }) {
    return none
  }

  // The scale drifted unseen while it was disturbed, so a longer disturbance has a wider margin.
  level = @run.mean()
  step = around(level - @level_mg, error_after(@level_age) + error_after(@run.size))
  @level_mg = level
  @level_age = @run.size
  @run = Run(reading_mg)  // Runs overlap by a reading, so that a jump between two is noticed.
  if @phase is :settled { return none }

  @phase = :settled
  @unsettled_ticks = 0
  @net_mg = @net_mg.plus(step)
  step
}

pub fn Gauge.is_settled(self) -> Bool { @phase is :settled }

// Whether something could have left this scale unseen, and already settled on another.
pub fn Gauge.may_hide_loss(self) -> Bool {
  @unsettled_ticks >= readings_to_ring_out + readings_to_settle_gain
    and not is_gain(@phase, @run, @level_mg)
}

pub fn Gauge.zero(edit self) { @net_mg = exactly(0) }

// Whether the disturbance that ended in this step was as short as one touch.
pub fn is_one_touch(step: Estimate) -> Bool { step.high - step.best < usual_margin_mg }

// How far the scale may have drifted during it, which is the part of its margin that isn't noise.
pub fn max_drift_in(step: Estimate) -> Size { max(step.high - step.best - 2 * max_noise_mg, 0) }
