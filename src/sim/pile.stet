// Parts as they really are: no two weigh quite the same.
import random { Rng }
import /src/units { PartGrams, Tolerance }

// A kind of part. Each one that's made weighs something between these two.
pub type Part { lightest_mg: Int, heaviest_mg: Int }

pub fn Part.new(weight: PartGrams, tolerance: Tolerance) -> Part {
  spread = weight.units * tolerance.units / 1000
  Part { lightest_mg: weight.units - spread, heaviest_mg: weight.units + spread }
}

// Some parts of one kind, and their total weight.
pub data Pile { count: Int = 0, mg: Int = 0 }

pub fn Part.make(self, count: Int, edit rng: Rng) -> Pile {
  var mg = 0
  for _ in 0..count { mg += rng.between(@lightest_mg, @heaviest_mg) }

  Pile { count, mg }
}

pub fn Pile.add(edit self, other: Pile) {
  @count += other.count
  @mg += other.mg
}

// Removes some parts at random, and returns them.
pub fn Pile.draw(edit self, count: Int, part: Part, edit rng: Rng) -> Pile {
  require 0 <= count <= @count

  // A pile doesn't remember each part's weight, so this picks weights that leave a possible rest.
  left = @count - count
  mg = part.make(count, edit rng).mg
    .clamp(@mg - left * part.heaviest_mg, @mg - left * part.lightest_mg)
  @count = left
  @mg -= mg
  Pile { count, mg }
}

test "both halves of a split pile are within tolerance" (
  weight: PartGrams,
  tolerance: Tolerance,
  taken: u8,
  left: u8,
  seed: u8,
) {
  part = Part(weight, tolerance)
  var rng = random.new(seed)
  var pile = part.make(Int(taken) + left, edit rng)
  whole_mg = pile.mg
  drawn = pile.draw(taken, part, edit rng)
  expect (drawn.count, pile.count, drawn.mg + pile.mg) == (Int(taken), Int(left), whole_mg)
  for half in [drawn, pile] {
    expect half.count * part.lightest_mg <= half.mg <= half.count * part.heaviest_mg
  }
}
