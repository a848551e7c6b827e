// Some of one part, both counted and weighed. Each catches what the other can't: a few parts are
// counted exactly however often they're weighed, and many are weighed better than they're counted.
import ../estimate { Estimate, exactly }
import ../part_weight { PartWeight }

pub data Amount { count: Estimate = exactly(0), mg: Estimate = exactly(0) }

pub fn Amount.new(mg: Estimate, part_weight: PartWeight) -> Amount {
  Amount { count: part_weight.rough_count_in(mg), mg }
}

pub fn Amount.is_surely_some(self) -> Bool { @count.low > 0 or @mg.low > 0 }

// This is false if it's only a doubt, and too small for a whole part once `noise_mg` is left out.
pub fn Amount.may_be_some(self, part_weight: PartWeight, noise_mg: Int = 0) -> Bool {
  @is_surely_some() or (@count.high > 0 and part_weight.most_within(@mg.high - noise_mg) > 0)
}

pub fn Amount.could_be(self, other: Amount) -> Bool {
  @count.overlaps(other.count) and @mg.overlaps(other.mg)
}

pub fn Amount.could_include(self, other: Amount) -> Bool {
  other.count.low <= @count.high and other.mg.low <= @mg.high
}

pub fn Amount.plus(self, other: Amount) -> Amount {
  Amount { count: @count.plus(other.count), mg: @mg.plus(other.mg) }
}

// What's left, if anything.
pub fn Amount.less(self, other: Amount) -> Amount {
  Amount {
    count: @count.minus(other.count).without_negatives(),
    mg: @mg.minus(other.mg).without_negatives(),
  }
}

pub fn Amount.at_most(self, other: Amount) -> Amount {
  Amount { count: @count.at_most(other.count), mg: @mg.at_most(other.mg) }
}
