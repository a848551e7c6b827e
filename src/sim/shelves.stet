// The simulated world: what's really on the shelves.
import /src/refusal { Refusal }
import /src/units { Name, PartGrams, Tolerance }

const max_parts = 1000

data Part { lightest_mg: Int, heaviest_mg: Int }

pub type Shelves { catalog: Map<Name, Part> = Map() }

pub fn Shelves.new() -> Shelves { Shelves {} }

pub fn Shelves.add_part(edit self, name: Name, weight: PartGrams, tolerance: Tolerance) {
  if @catalog.has(name) { fail Refusal.name_taken }
  if @catalog.size >= max_parts { fail Refusal.too_many_parts }
  spread = weight.units * tolerance.units / 1000
  @catalog[name] = Part { lightest_mg: weight.units - spread, heaviest_mg: weight.units + spread }
}
