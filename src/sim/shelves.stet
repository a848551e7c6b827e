// The simulated world: what's really on the shelves.
import random { Rng }
import /src/refusal { Refusal }
import /src/units { Celsius, DriftRate, Name, Quantity }
import ./load_cell { LoadCell }
import ./pile { Part, Pile }

const max_parts = 1000
const max_bins = 500
const capacity_mg = 100_000_000

// The shelves follow the room at 1.2 °C a minute. At the largest DriftRate, that's the fastest
// drift that the datasheet allows.
const max_warming_per_tick = 2

data Bin {
  part: Name,  // the part that belongs here
  piles: Map<Name, Pile> = Map(),
  cell: LoadCell,
}

data CatalogEntry {
  part: Part,
  in_hand: Pile = Pile {},  // the latest ones to be taken, which are the first to be put back
}

pub type Shelves {
  catalog: Map<Name, CatalogEntry> = Map(),
  bins: Map<Name, Bin> = Map(),
  rng: Rng,

  // Both are in thousandths of a degree above 20 °C.
  room_warmth: Int = 0,
  warmth: Int = 0,
}

pub fn Shelves.new(seed: Int) -> Shelves { Shelves { rng: random.new(seed) } }

pub fn Shelves.add_part(edit self, name: Name, part: Part) {
  if @catalog.has(name) { fail Refusal.name_taken }
  if @catalog.size >= max_parts { fail Refusal.too_many_parts }
  @catalog[name] = CatalogEntry { part }
}

// Returns the new scale's first reading.
pub fn Shelves.add_bin(edit self, name: Name, part: Name, drift: DriftRate) -> Int {
  if @bins.has(name) { fail Refusal.name_taken }
  if not @catalog.has(part) { fail Refusal.no_such_part }
  if @bins.size >= max_bins { fail Refusal.too_many_bins }
  cell = LoadCell(drift, @warmth, edit @rng)
  @bins[name] = Bin { part, cell }
  cell.reading_mg
}

// Lets one tick pass. Returns each scale's reading, in the order that the bins were added.
pub fn Shelves.tick(edit self) -> List<Int> {
  @warmth += (@room_warmth - @warmth).clamp(-max_warming_per_tick, max_warming_per_tick)
  var readings = List<Int>()
  for _, edit bin in @bins {
    bin.cell.tick(@warmth, edit @rng)
    readings.push(bin.cell.reading_mg)
  }

  readings
}

// ## Disturbances

pub fn Shelves.set_temperature(edit self, room: Celsius) { @room_warmth = (room.units - 200) * 100 }

pub fn Shelves.bump(edit self, name: Name, mg: Int) {
  edit bin = @bins.get(name) else fail Refusal.no_such_bin
  bin.cell.bump(mg)
}

pub fn Shelves.lean(edit self, name: Name, mg: Int, ticks: Size) {
  edit bin = @bins.get(name) else fail Refusal.no_such_bin
  bin.cell.lean(mg, ticks)
}

// ## Moving parts
// With no `part`, these move the bin's own.

pub fn Shelves.put_parts(edit self, name: Name, part: Name?, count: Quantity) {
  edit bin = @bins.get(name) else fail Refusal.no_such_bin
  kind = part else bin.part
  edit entry = @catalog.get(kind) else fail Refusal.no_such_part

  var added = entry.in_hand.draw(min(count, entry.in_hand.count), entry.part, edit @rng)
  added.add(entry.part.make(count - added.count, edit @rng))
  if bin.cell.load_mg + added.mg > capacity_mg { fail Refusal.too_heavy }
  bin.piles.get_or_insert(kind, Pile {}).add(added)
  bin.cell.add_load(added.mg, edit @rng)
}

pub fn Shelves.take_parts(edit self, name: Name, part: Name?, count: Quantity) {
  edit bin = @bins.get(name) else fail Refusal.no_such_bin
  kind = part else bin.part
  edit entry = @catalog.get(kind) else fail Refusal.no_such_part
  edit source = bin.piles.get(kind) else fail Refusal.not_enough
  if source.count < count { fail Refusal.not_enough }

  entry.in_hand = source.draw(count, entry.part, edit @rng)
  if source.count == 0 { bin.piles.swap_remove(kind) }
  bin.cell.add_load(-entry.in_hand.mg, edit @rng)
}

// How many of a part are really in a bin.
pub fn Shelves.peek(self, name: Name, part: Name?) -> Int {
  bin = @bins.get(name) else fail Refusal.no_such_bin
  kind = part else bin.part
  if not @catalog.has(kind) { fail Refusal.no_such_part }
  bin.piles.get(kind)?.count else 0
}
