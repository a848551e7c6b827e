import /src/datasheet { Scale }

type Trial { cell: LoadCell, rng: Rng, warmth: Int = 0, warming: Int = 0, scales: List<Scale> }

fn Trial.new(seed: Int) -> Trial {
  var rng = random.new(seed)
  cell = LoadCell(rng.between(-1, 1) * 500, 0, edit rng)
  scale = Scale {
    reading_mg: cell.reading_mg,
    empty_mg: cell.empty_mg,
    load_mg: 0,
    steady: 14,
    has_rested: true,
  }

  Trial { cell, rng, scales: [scale] }
}

fn Trial.tick(edit self) {
  @warmth += @warming
  @cell.tick(@warmth, edit @rng)
  before = @scales[@scales.size - 1]
  has_jumped = (@cell.reading_mg - before.reading_mg).abs() >= datasheet.min_jump_mg
  steady = if has_jumped { 1 } else { before.steady + 1 }
  (reading_mg, load_mg) = (@cell.reading_mg, @cell.load_mg)
  empty_mg = @cell.empty_mg + @cell.drift_mg_per_celsius * @warmth / 1000
  max_error_mg = if steady < 9 { 60 } else { 50 }
  is_at_rest = load_mg == before.load_mg and (reading_mg - empty_mg - load_mg).abs() <= max_error_mg
  has_rested = steady < 5 or (before.has_rested and is_at_rest)
  @scales.push(Scale { reading_mg, empty_mg, load_mg, steady, has_rested })
}

// The weakest bumps and leans are the hardest to notice, so they're the likeliest.
fn Trial.disturb(edit self) {
  mg = [10_000, @rng.between(10_000, 60_000), @rng.between(10_000, 100_000_000)][@rng.below(3)]
  match @rng.below(5) {
    0 => @cell.bump(mg)
    1 => @cell.lean(mg, @rng.below(40))
    2 => @cell.add_load(@rng.between(5, mg), edit @rng)
    3 if @cell.load_mg > 0 => @cell.add_load(-@rng.between(1, @cell.load_mg), edit @rng)
    4 => for _ in 0..@rng.below(12) {
      @cell.bump(mg)
      @tick()
    }
    else => {}
  }
}

fn mistreated_scale(seed: Int) -> List<Scale> {
  var trial = Trial(seed)
  for _ in 0..200 {
    trial.warming = trial.rng.between(-1, 1) * 2
    trial.disturb()
    for _ in 0..=trial.rng.below(30) { trial.tick() }
  }

  trial.scales
}

test "a simulated scale does what the proofs assume of one, however it's treated" (seed: u32) {
  scales = mistreated_scale(seed)
  claim every at in 1..scales.size { scales[at].can_follow(scales[at - 1]) }
}

test "a light lean that takes over from another can be steady, but not for long" {
  scales = mistreated_scale(2546461322)
  expect scales.any(scale => not scale.has_rested)
  claim every at in 1..scales.size { scales[at].can_follow(scales[at - 1]) }
}
