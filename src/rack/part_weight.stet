// What one part weighs, as learned from a counted sample, and how weights turn into quantities.
part proofs/part_weight

import /src/units { Quantity, Tolerance }
import ./contents { Contents, RealPart }
import ./estimate { Estimate, between, exactly }

pub const ug_per_mg = 1000

// The bounds hold for every single part, and not just for the average one.
pub type PartWeight { pub readonly ug: Estimate } where ug.low >= 1

// Returns none if the sample is too light to tell from nothing.
pub fn learn(sample_mg: Estimate, count: Quantity, tolerance: Tolerance) -> PartWeight? {
  // **Ranges.** If the sample was counted right, the bounds hold for every part of its kind.
  claim every sample: Contents {
    if sample.is_sample_of(count, tolerance)
        and sample_mg.includes(sample.own_mg)
        and result is some(weight) {
      weight.covers(sample.part)
    }
  }

  // A tenth of a milligram for each part is always enough.
  claim if sample_mg.low * 10 >= count { result is not none }

  // The whole sample may have been at one end of the tolerance, and the next part at the other.
  lightest = 1000 - tolerance.units
  heaviest = 1000 + tolerance.units
  low = (sample_mg.low * ug_per_mg * lightest).floor_div(count * heaviest)
  if low < 1 { return none }
  high = (sample_mg.high * ug_per_mg * heaviest).ceil_div(count * lightest)
  prove every sample: Contents {
    if sample.is_sample_of(count, tolerance) and sample_mg.includes(sample.own_mg) {
      low <= sample.part.lightest_mg * 1000 and sample.part.heaviest_mg * 1000 <= high
    }
  } by {
    sample_bounds_every_part(sample, sample_mg, tolerance)
  }

  PartWeight { ug: between(low, high, sample_mg.best * ug_per_mg / count) }
}

pub spec fn PartWeight.covers(self, part: RealPart) -> Bool {
  @ug.low <= part.lightest_mg * 1000 and part.heaviest_mg * 1000 <= @ug.high
}

pub spec fn PartWeight.can_total(self, count: Int, mg: Int) -> Bool {
  count >= 0 and count * @ug.low <= mg * 1000 <= count * @ug.high
}

// Whether this many parts could have a weight that `mg` allows.
pub spec fn PartWeight.could_weigh(self, count: Int, mg: Estimate) -> Bool {
  count >= 0 and count * @ug.low <= mg.high * 1000 and count * @ug.high >= mg.low * 1000
}

// How many parts weigh this much. Returns none if no whole number of them does.
pub fn PartWeight.count_in(self, mg: Estimate) -> Estimate? {
  // **Ranges.** The result has every count that could be right, and no other.
  claim every count: Int {
    @could_weigh(count, mg) == (result is some(range) and range.low <= count <= range.high)
  }

  fewest = @fewest_reaching(mg.low)
  most = @most_within(mg.high)
  if fewest <= most { between(fewest, most, @nearest_to(mg.best)) } else { none }
}

// Like `count_in`, but a weight that falls between two counts gives both.
pub fn PartWeight.rough_count_in(self, mg: Estimate) -> Estimate {
  claim every count: Size {
    if @could_weigh(count, mg) { result.includes(count) }
  }

  if mg.high < 0 { return exactly(0) }
  @count_in(mg) else between(@most_within(mg.high), @fewest_reaching(mg.low), @nearest_to(mg.best))
}

// What this many parts weigh, in milligrams.
pub fn PartWeight.times(self, count: Size) -> Estimate {
  claim every mg: Size {
    if @can_total(count, mg) { result.includes(mg) }
  }

  Estimate {
    low: count * @ug.low / ug_per_mg,
    best: count * @ug.best / ug_per_mg,
    high: (count * @ug.high).ceil_div(ug_per_mg),
  }
}

// What an uncertain number of average parts weigh, in milligrams.
pub fn PartWeight.likely_weight_of(self, count: Estimate) -> Estimate {
  Estimate {
    low: count.low * @ug.best / ug_per_mg,
    best: count.best * @ug.best / ug_per_mg,
    high: count.high * @ug.best / ug_per_mg,
  }
}

fn PartWeight.fewest_reaching(self, mg: Int) -> Int { max((mg * ug_per_mg).ceil_div(@ug.high), 0) }

pub fn PartWeight.most_within(self, mg: Int) -> Int { (mg * ug_per_mg).floor_div(@ug.low) }

pub fn PartWeight.nearest_to(self, mg: Int) -> Int {
  (mg * ug_per_mg + @ug.best / 2).floor_div(@ug.best)
}
