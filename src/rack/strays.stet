// Weight in a bin that isn't the bin's own parts.
import ./estimate { Estimate, between, exactly }
import ./gauge { usual_margin_mg }
import ./part_weight { PartWeight }

// Weighing something in and out again may leave this much behind, from noise and drift.
const negligible_mg = usual_margin_mg

pub type Strays {
  pub readonly mg: Estimate,
  kind: PartWeight? = none,  // none unless they all seem to be the same part
}
  claim @mg.best >= 0

pub fn Strays.new(mg: Estimate = exactly(0)) -> Strays {
  require mg.best >= 0

  Strays { mg }
}

// If this is false and `mg.high` is above zero, they're only possible.
pub fn Strays.are_likely(self) -> Bool { @mg.best > 0 }

// Whether this is a whole number of the part that they were traced to, if they were.
pub spec fn Strays.fit_their_kind(self, mg: Int) -> Bool {
  if @kind is some(kind) {
    any count: Size { kind.can_total(count, mg) }
  } else {
    true
  }
}

// Whether some of them could weigh this much.
pub fn Strays.could_weigh(self, mg: Estimate) -> Bool {
  claim every real_mg: Size {
    if mg.includes(real_mg) and real_mg <= @mg.high and @fit_their_kind(real_mg) { result }
  }

  mg.low <= @mg.high and not (@kind is some(kind) and kind.count_in(mg) is none)
}

pub fn Strays.add(edit self, mg: Estimate, kind: PartWeight?) {
  require mg.best >= 0

  if mg.high == 0 { return }
  @kind = if @mg.high == 0 or @kind == kind { kind } else { none }
  @mg = @mg.plus(mg)
}

// `net_mg` is all that's left in the bin, and `own` is the weight of the bin's own part.
pub fn Strays.remove(edit self, mg: Estimate, net_mg: Estimate, own: PartWeight) {
  claim every had: Size {
    every has: Size {
      if old @mg.includes(had)
          and mg.includes(had - has)
          and has <= net_mg.high
          and (mg.low <= 0 or (old self).fit_their_kind(has)) {
        @mg.includes(has)
      }
    }
  }

  rest = @mg.minus(mg)
  high = max(min(rest.high, net_mg.high), 0)

  // The net weight's best value has drift in it, so only its bounds can show that they're gone.
  best = if rest.best > net_mg.high { net_mg.best } else { rest.best }
  if best > negligible_mg {
    @mg = between(rest.low.clamp(0, best), high, best)
  } else if mg.low > 0 and @is_less_than_one(high) and own.most_within(high) == 0 {
    self = Strays()
  } else {
    // Even less than a part's weight has to be kept, since it can tip the net weight's count.
    @mg = between(0, high, 0)
  }
}

fn Strays.is_less_than_one(self, mg: Int) -> Bool { @kind?.most_within(mg) == 0 }

// `surplus_mg` is the weight that the counted parts don't explain. If there were more of them than
// expected, strays that were in doubt were probably those.
pub fn Strays.after_recount(self, surplus_mg: Estimate, found_more: Bool) -> Strays {
  require surplus_mg.high >= 0

  were_own_parts = @mg.low == 0 and found_more
  if @are_likely() and surplus_mg.allows(@mg.best) and not were_own_parts {
    return Strays { mg: @mg.checked_by(surplus_mg), kind: @kind }
  }

  if surplus_mg.low > 0 { return Strays(surplus_mg) }
  Strays { mg: between(0, min(@mg.high, surplus_mg.high), 0), kind: @kind }
}
