// The simulated world: what's really on the shelves.
import random { Rng }
import shared_state { Table, Visitor }
import /src/datasheet { only_drifts }
import /src/refusal { Refusal }
import /src/units { Celsius, DriftRate, Name, Quantity }
import ./hands { Hands }
import ./load_cell { LoadCell }
import ./pile { Part, Pile }

const max_parts = 1000
const max_bins = 500
const capacity_mg = 100_000_000

// The shelves follow the room at 1.2 °C a minute. At the largest DriftRate, that's the fastest
// drift that the datasheet allows.
const max_warming_per_tick = 2

data Bin {
  part: Name,  // the part that belongs here
  cell: Size,  // the index of its load cell
}

data CatalogEntry { part: Part, hands: Hands = Hands() }

pub type Shelves {
  catalog: Table<Name, CatalogEntry> = Table(),
  bins: Table<Name, Bin> = Table(),
  piles: Table<(Name, Name), Pile> = Table(),  // by bin and part
  cells: List<LoadCell> = [],  // Every tick changes them all, so a Table would save nothing.
  rng: Rng,
  now: Size = 0,  // in ticks

  // Both are in thousandths of a degree above 20 °C.
  room_warmth: Int = 0,
  warmth: Int = 0,
}

pub fn Shelves.new(seed: Int) -> Shelves { Shelves { rng: random.new(seed) } }

pub fn Shelves.visit_tables(edit self, edit visitor: Visitor) {
  @catalog.visit(edit visitor)
  @bins.visit(edit visitor)
  @piles.visit(edit visitor)
}

fn Shelves.bin(self, name: Name) -> Bin { @bins.get(name) else fail Refusal.no_such_bin }

pub fn Shelves.add_part(edit self, name: Name, part: Part) {
  if @catalog.has(name) { fail Refusal.name_taken }
  if @catalog.size() >= max_parts { fail Refusal.too_many_parts }
  @catalog.put(name, CatalogEntry { part })
}

// Returns the new scale's first reading.
pub fn Shelves.add_bin(edit self, name: Name, part: Name, drift: DriftRate) -> Int {
  if @bins.has(name) { fail Refusal.name_taken }
  if not @catalog.has(part) { fail Refusal.no_such_part }
  if @bins.size() >= max_bins { fail Refusal.too_many_bins }
  cell = LoadCell(drift, @warmth, edit @rng)
  @bins.put(name, Bin { part, cell: @cells.size })
  @cells.push(cell)
  cell.reading_mg
}

// Lets one tick pass. Returns each scale's reading, in the order that the bins were added.
pub fn Shelves.tick(edit self) -> List<Int> {
  // **Drift.** A scale that's at rest keeps to its datasheet, however the temperature changes.
  claim result.size == @cells.size == old @cells.size
  claim every at, was in old @cells {
    if was.is_at_rest() {
      @cells[at].is_at_rest()
        and only_drifts(was.ideal_mg(old @warmth), @cells[at].ideal_mg(@warmth), result[at])
    }
  }

  @now += 1
  @warmth += (@room_warmth - @warmth).clamp(-max_warming_per_tick, max_warming_per_tick)
  for edit cell in @cells { cell.tick(@warmth, edit @rng) }

  @cells.map(cell => cell.reading_mg)
}

// ## Disturbances

pub fn Shelves.set_temperature(edit self, room: Celsius) { @room_warmth = (room.units - 200) * 100 }

pub fn Shelves.bump(edit self, name: Name, mg: Int) {
  bin = @bin(name)
  @cells[bin.cell].bump(mg)
}

pub fn Shelves.lean(edit self, name: Name, mg: Int, ticks: Size) {
  bin = @bin(name)
  @cells[bin.cell].lean(mg, ticks)
}

// ## Moving parts
// With no `part`, these move the bin's own.

pub fn Shelves.put_parts(edit self, name: Name, part: Name?, count: Quantity) {
  bin = @bin(name)
  kind = part else bin.part
  edit entry = @catalog.get_to_edit(kind) else fail Refusal.no_such_part

  added = entry.hands.put_down(count, entry.part, edit @rng)
  if @cells[bin.cell].load_mg + added.mg > capacity_mg { fail Refusal.too_heavy }
  @piles.get_or_insert((name, kind), Pile {}).add(added)
  @cells[bin.cell].add_load(added.mg, edit @rng)
}

pub fn Shelves.take_parts(edit self, name: Name, part: Name?, count: Quantity) {
  bin = @bin(name)
  kind = part else bin.part
  edit entry = @catalog.get_to_edit(kind) else fail Refusal.no_such_part
  edit source = @piles.get_to_edit((name, kind)) else fail Refusal.not_enough
  if source.count < count { fail Refusal.not_enough }

  taken = source.draw(count, entry.part, edit @rng)
  entry.hands.pick_up(taken, @now)
  if source.count == 0 { @piles.remove((name, kind)) }
  @cells[bin.cell].add_load(-taken.mg, edit @rng)
}

// How many of a part are really in a bin.
pub fn Shelves.peek(self, name: Name, part: Name?) -> Int {
  bin = @bin(name)
  kind = part else bin.part
  if not @catalog.has(kind) { fail Refusal.no_such_part }
  @piles.get((name, kind))?.count else 0
}
