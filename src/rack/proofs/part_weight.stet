// The products that the prover needs help with.
part of part_weight

proof fn sample_bounds_every_part(sample: Contents, mg: Estimate, tolerance: Tolerance) {
  require sample.count >= 1 and sample.is_sample_of(sample.count, tolerance)
  require mg.includes(sample.own_mg)

  spec (less, more) = (1000 - tolerance.units, 1000 + tolerance.units)
  spec (lightest, heaviest) = (sample.part.lightest_mg, sample.part.heaviest_mg)
  claim (mg.low * 1000 * less).floor_div(sample.count * more) <= lightest * 1000
  claim (mg.high * 1000 * more).ceil_div(sample.count * less) >= heaviest * 1000

  prove mg.high * 1000 * more >= (heaviest * 1000) * (sample.count * less)
}

pub proof fn real_parts_are_covered(weight: PartWeight, part: RealPart, count: Int, mg: Int) {
  about weight.covers(part), part.can_total(count, mg)
  claim if weight.covers(part) and part.can_total(count, mg) { weight.can_total(count, mg) }
}
