import /src/datasheet { max_drift_mg_per_tick, max_noise_mg }

fn one_bin() -> Shelves {
  var shelves = Shelves(1)
  shelves.add_part("screw", Part(2.5, 0))
  _ = shelves.add_bin("A", "screw", 500)
  shelves
}

fn Shelves.readings(edit self, ticks: Size) -> List<Int> {
  var readings = List<Int>()
  for _ in 0..ticks { readings.push(@tick()[0]) }

  readings
}

fn spread(readings: [Int]) -> Int {
  sorted = readings.sorted()
  sorted[sorted.size - 1] - sorted[0]
}

test "a scale at rest is noisy, but no more than its datasheet says" {
  var shelves = one_bin()
  expect max_noise_mg < spread(shelves.readings(1000)) <= 2 * max_noise_mg
}

test "a bump rings, and then dies away" {
  var shelves = one_bin()
  before = shelves.readings(10)
  shelves.bump("A", 500_000)
  expect spread(shelves.readings(20)) > 500_000
  expect spread(before + shelves.readings(10)) <= 2 * max_noise_mg
}

test "a lean adds a swaying weight until it ends" {
  var shelves = one_bin()
  before = shelves.readings(10)
  shelves.lean("A", 2_000_000, 50)
  leaning = shelves.readings(50)
  expect leaning.all(mg => mg > before[0] + 1_800_000) and spread(leaning) > 100_000
  expect spread(before + shelves.readings(10)) <= 2 * max_noise_mg
}

test "cooling drifts a reading by several screws, but no faster than the datasheet says" {
  var shelves = one_bin()
  shelves.set_temperature(0)
  readings = shelves.readings(12_000)
  expect (readings[0] - readings[11_999] - 10_000).abs() <= 2 * max_noise_mg
  for tick, mg in readings {
    expect (mg - readings[0]).abs() <= 2 * max_noise_mg + tick * max_drift_mg_per_tick
  }
}
