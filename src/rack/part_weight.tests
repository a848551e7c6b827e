import ./estimate { around }

// Ten screws that weigh 25 g, with a tolerance of 1%.
fn screw() -> PartWeight {
  learn(around(25_000, 150), 10, 1) else panic("25 g is enough")
}

expect screw().ug == Estimate { low: 2_435_792, best: 2_500_000, high: 2_565_809 }
expect learn(around(100, 150), 10, 1) is none
expect learn(around(-25_000, 150), 10, 1) is none

test "a few parts are counted exactly, and many as a range" {
  expect screw().count_in(around(7500, 150)) == exactly(3)
  expect screw().count_in(around(1_250_000, 150)) == Estimate { low: 488, best: 500, high: 513 }
}

test "a weight between two counts fits neither" {
  expect screw().count_in(around(3700, 150)) is none
  expect screw().rough_count_in(around(3700, 150)) == Estimate { low: 1, best: 1, high: 2 }
}

test "a sample at one end of the tolerance allows for parts at the other" (
  nominal_mg: u16,
  count: u8,
  tolerance: Tolerance,
) {
  lightest_mg = (Int(nominal_mg) + 1) * (1000 - tolerance.units)
  heaviest_mg = (Int(nominal_mg) + 1) * (1000 + tolerance.units)
  size = Int(count) + 1
  for sampled_mg in [lightest_mg, heaviest_mg] {
    learned = learn(exactly(size * sampled_mg), size, tolerance) else panic("it has weight")
    expect learned.ug.allows(lightest_mg * 1000) and learned.ug.allows(heaviest_mg * 1000)
  }
}
