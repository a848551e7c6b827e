// What it means for the rack to be right about a bin, and the rules that keep it right. Only claims
// use this, and rack.stet claims each rule of every bin.
import /src/datasheet { Scale, only_drifts }
import /src/units { Tolerance }
import ./contents { Contents }
import ./estimate { Estimate }
import ./gauge { Gauge, ticks_to_recover }
import ./stock { Stock }

pub spec data Belief {
  gauge: Gauge,
  stock: Stock?,
  stock_events: Int,  // how many of the bin's events are about anything but its level
}

// `weighed` is what the bin really held when it last settled.
pub spec fn Belief.is_true_to(self, scale: Scale, weighed: Contents) -> Bool {
  @gauge.tracks(scale, weighed.total_mg())
    and if @stock is some(stock) { stock.is_true_to(weighed) } else { true }
}

// ## After a reading

pub spec fn Belief.takes_reading(self, was: Belief, reading_mg: Int) -> Bool {
  @ignores_drift(was, reading_mg)
    and @ignores_disturbances(was, reading_mg)
    and @stays_true(was, reading_mg)
    and @is_left_with_its_low(was)
}

// **Caution.** Whenever a bin reports more than its level, the fewest parts that it may have been
// left with is the low end of its range.
pub spec fn Belief.is_left_with_its_low(self, was: Belief) -> Bool {
  @stock_events == was.stock_events or @stock?.fewest_left == @stock?.count.low
}

// **Drift.** Whatever has happened to a bin, once it has been left alone for 4.5 seconds, it stays
// settled and nothing about its stock is changed or reported, however long its scale drifts.
pub spec fn Belief.ignores_drift(self, was: Belief, reading_mg: Int) -> Bool {
  opaque

  every ticks: Size {
    every before: Int {
      every now: Int {
        if was.gauge.is_left_alone(ticks, before) and only_drifts(before, now, reading_mg) {
          @gauge.is_left_alone(ticks + 1, now)
            and if ticks >= ticks_to_recover {
              @gauge.is_settled() and @stock == was.stock and @stock_events == was.stock_events
            }
        }
      }
    }
  }
}

// Whether nothing that the bin orders by has changed, and it has reported nothing but levels.
spec fn Belief.has_no_news_since(self, was: Belief) -> Bool {
  @stock?.count.best == was.stock?.count.best
    and @stock?.fewest_left == was.stock?.fewest_left
    and @stock_events == was.stock_events
}

// **Drift, bumps and leans.** The gauge stays right about any scale that keeps to its datasheet. If
// the load is what it was when the bin last settled, the estimate stays, and no change is reported.
pub spec fn Belief.ignores_disturbances(self, was: Belief, reading_mg: Int) -> Bool {
  opaque

  every before: Scale {
    every now: Scale {
      every weighed_mg: Int {
        if was.gauge.tracks(before, weighed_mg)
            and now.can_follow(before)
            and now.reading_mg == reading_mg {
          @gauge.tracks(now, if @gauge.is_settled() { now.load_mg } else { weighed_mg })
            and if now.load_mg == weighed_mg or not @gauge.is_settled() { @has_no_news_since(was) }
        }
      }
    }
  }
}

// **Ranges.** The real count stays in range as a bin's own parts move, even if it has strays.
pub spec fn Belief.stays_true(self, was: Belief, reading_mg: Int) -> Bool {
  opaque

  every before: Scale {
    every now: Scale {
      every had: Contents {
        if was.is_true_to(before, had) and now.can_follow(before) and now.reading_mg == reading_mg {
          if @gauge.is_settled() {
            every has: Contents {
              if has.total_mg() == now.load_mg and has.differs_by_own_parts(had) {
                @is_true_to(now, has)
              }
            }
          } else {
            @is_true_to(now, had)
          }
        }
      }
    }
  }
}

// The stock's half of those rules. The gauge has already taken the step.
pub spec fn Belief.takes_step(self, was: Belief, step_mg: Estimate) -> Bool {
  is_unchanged = @has_no_news_since(was)
  @gauge == was.gauge and (is_unchanged or not step_mg.includes(0)) and match (was.stock, @stock) {
    (some(before), some(now)) => every had: Contents {
      every has: Contents {
        if before.is_true_to(had)
            and step_mg.includes(has.total_mg() - had.total_mg())
            and @gauge.net_mg.includes(has.total_mg())
            and has.differs_by_own_parts(had) {
          now.is_true_to(has)
        }
      }
    }
    (before, now) => before == now
  }
}

// ## After an operator's command

// **Ranges.** A true sample makes the rack right about a bin, even if its count was wrong.
pub spec fn Belief.learns(self, was: Belief, count: Int, tolerance: Tolerance) -> Bool {
  @gauge == was.gauge and @gauge.is_settled() and every scale: Scale {
    every real: Contents {
      if was.gauge.tracks(scale, real.total_mg()) and real.is_sample_of(count, tolerance) {
        @stock is not none and @is_true_to(scale, real)
      }
    }
  }
}

// **Ranges.** A true recount makes the count exact. It keeps the rack right about the bin, or if
// the count was out of range, makes it right.
pub spec fn Belief.takes_recount(self, was: Belief, count: Int, no_strays: Bool) -> Bool {
  @gauge == was.gauge
    and @gauge.is_settled()
    and @stock is some(stock)
    and stock.count.low == count == stock.count.high
    and every scale: Scale {
      every real: Contents {
        was_miscounted = was.gauge.tracks(scale, real.total_mg())
          and was.stock is some(held)
          and held.is_miscount_of(real)
        if (was.is_true_to(scale, real) or was_miscounted)
            and real.is_counted_as(count, no_strays) {
          @is_true_to(scale, real)
        }
      }
    }
}

// **Receiving.** No delivery widens a range, and a true one keeps the rack right about the bin.
// `before` is its stock before the gain, or none if anything has happened to it since.
pub spec fn Belief.takes_delivery(self, was: Belief, before: Stock?, count: Int) -> Bool {
  earlier = before else return @gauge == was.gauge and @stock == was.stock
  @gauge == was.gauge
    and (was.stock, @stock) is (some(held), some(now))
    and held.count.low <= now.count.low
    and now.count.high <= held.count.high
    and now.fewest_left == now.count.low
    and every had: Contents {
      every has: Contents {
        if earlier.is_true_to(had) and held.is_true_to(has) and has.has_gained(count, had) {
          now.is_true_to(has)
        }
      }
    }
}

// **Zeroing.** A learned bin that really holds one of its parts is never zeroed. Whatever else is
// on the scale becomes part of its empty weight, and the rack stays right.
pub spec fn Belief.is_zeroed(self, was: Belief) -> Bool {
  every before: Scale {
    every had: Contents {
      if was.is_true_to(before, had) {
        (was.stock is none or had.count == 0) and every now: Scale {
          if now.is_zeroed(before) {
            @is_true_to(now, Contents { ..had, count: 0, own_mg: 0, stray_mg: 0 })
          }
        }
      }
    }
  }
}
