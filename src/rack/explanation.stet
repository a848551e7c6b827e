// Decides how much of a step was a bin's own parts, and how much was strays. Where the weight fits
// both, the likelier one gives the best values, and the bounds allow for the other.
import ./estimate { Estimate, between, exactly }
import ./origin { Suspects }
import ./part_weight { PartWeight }
import ./strays { Strays }

// What moved. Neither is negative, whichever way they went.
pub data Explanation { parts: Estimate = exactly(0), stray_mg: Estimate = exactly(0) }

fn Explanation.or_perhaps(self, other: Explanation) -> Explanation {
  Explanation {
    parts: @parts.or_perhaps(other.parts),
    stray_mg: @stray_mg.or_perhaps(other.stray_mg),
  }
}

spec fn Explanation.allows_own(self, count: Int) -> Bool {
  @parts.includes(count) and @stray_mg.includes(0)
}

spec fn Explanation.allows_strays(self, mg: Estimate) -> Bool {
  @parts.includes(0) and @stray_mg.includes(mg.low) and @stray_mg.includes(mg.high)
}

pub fn of_gain(mg: Estimate, own: PartWeight, suspects: Suspects) -> Explanation {
  claim every count: Size {
    if own.could_weigh(count, mg) { result.allows_own(count) }
  }

  claim if own.count_in(mg) is none or suspects.point_to_strays() { result.allows_strays(mg) }

  as_strays = Explanation { stray_mg: mg }
  as_own = Explanation { parts: own.count_in(mg) else return as_strays }
  match suspects.other_part?.evidence {
    some(:same_handful) if not suspects.is_return => as_strays.or_perhaps(as_own)
    some(:weight_only) | none if not suspects.any_carried => as_own
    else => as_own.or_perhaps(as_strays)
  }
}

// `count` and `strays` are what the bin held before.
pub fn of_loss(mg: Estimate, own: PartWeight, count: Estimate, strays: Strays) -> Explanation {
  claim every taken: Size {
    if own.could_weigh(taken, mg) and taken <= count.high { result.allows_own(taken) }
  }

  claim if strays.could_weigh(mg) { result.allows_strays(mg) }

  as_strays = Explanation { stray_mg: mg }
  if own.count_in(mg) is some(parts) and parts.low <= count.high {
    as_own = Explanation { parts }
    if mg.allows(strays.mg.best) { return as_strays.or_perhaps(as_own) }
    return if strays.could_weigh(mg) { as_own.or_perhaps(as_strays) } else { as_own }
  }

  if strays.could_weigh(mg) { return as_strays }

  // Neither fits alone, so it was some of each, or parts that are out of tolerance.
  stray_mg = between(0, min(strays.mg.high, mg.high), min(strays.mg.best, mg.best))
  Explanation { parts: own.rough_count_in(mg.minus(stray_mg)), stray_mg }
}
