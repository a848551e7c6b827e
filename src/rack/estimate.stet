// A weight or a count that's only known to be between two bounds.

pub data Estimate { low: Int, best: Int, high: Int } where low <= best <= high

pub fn exactly(value: Int) -> Estimate { Estimate { low: value, best: value, high: value } }

pub fn around(best: Int, margin: Int) -> Estimate {
  require margin >= 0

  Estimate { low: best - margin, best, high: best + margin }
}

pub fn Estimate.allows(self, value: Int) -> Bool { @low <= value <= @high }

// The same, for claims, whose numbers have no limit.
pub spec fn Estimate.includes(self, value: Int) -> Bool { @low <= value <= @high }

pub fn Estimate.plus(self, other: Estimate) -> Estimate {
  Estimate { low: @low + other.low, best: @best + other.best, high: @high + other.high }
}

pub fn Estimate.negated(self) -> Estimate { Estimate { low: -@high, best: -@best, high: -@low } }

pub fn Estimate.minus(self, other: Estimate) -> Estimate { @plus(other.negated()) }

// The estimate with these bounds whose best value is nearest to `guess`.
pub fn between(low: Int, high: Int, guess: Int) -> Estimate {
  require low <= high

  Estimate { low, best: guess.clamp(low, high), high }
}

pub fn Estimate.clamped(self, least: Int, most: Int) -> Estimate {
  require least <= most

  between(@low.clamp(least, most), @high.clamp(least, most), @best)
}

pub fn Estimate.without_negatives(self) -> Estimate { between(max(@low, 0), max(@high, 0), @best) }

// The smaller of two things.
pub fn Estimate.at_most(self, other: Estimate) -> Estimate {
  Estimate { low: min(@low, other.low), best: min(@best, other.best), high: min(@high, other.high) }
}

pub fn Estimate.overlaps(self, other: Estimate) -> Bool {
  @low <= other.high and other.low <= @high
}

// Keeps this estimate's best value, but allows that the other may be the right one.
pub fn Estimate.or_perhaps(self, other: Estimate) -> Estimate {
  Estimate { low: min(@low, other.low), best: @best, high: max(@high, other.high) }
}

// Combines two estimates of one thing. If they contradict each other, either may be the right one.
pub fn Estimate.checked_by(self, other: Estimate) -> Estimate {
  if not @overlaps(other) { return @or_perhaps(other) }
  between(max(@low, other.low), min(@high, other.high), @best)
}
