// The parts of one kind that people have taken, and may yet put into a bin.
import random { Rng }
import /src/datasheet { tick_ms }
import ./pile { Part, Pile }

// Handfuls are used up after this long, by when the rack has stopped looking for them.
const carrying_ticks = 10m.ms() / tick_ms

data Handful { pile: Pile, taken_at: Size, is_whole: Bool = true }

pub type Hands { oldest_first: List<Handful> = [] }

pub fn Hands.new() -> Hands { Hands {} }

pub fn Hands.pick_up(edit self, parts: Pile, now: Size) {
  @oldest_first.retain(handful => now - handful.taken_at <= carrying_ticks)
  @oldest_first.push(Handful { pile: parts, taken_at: now })
}

// Returns a whole handful of just this many, if there is one. Otherwise it's the latest parts to be
// taken, and then new ones.
pub fn Hands.put_down(edit self, count: Int, part: Part, edit rng: Rng) -> Pile {
  if @oldest_first.find_last_where(held => held.is_whole and held.pile.count == count) is some(at) {
    return @oldest_first.remove(at).pile
  }

  var parts = Pile {}
  while parts.count < count and edit @oldest_first.last() is some(latest) {
    parts.add(latest.pile.draw(min(count - parts.count, latest.pile.count), part, edit rng))
    latest.is_whole = false
    if latest.pile.count == 0 { @oldest_first.pop() }
  }

  parts.add(part.make(count - parts.count, edit rng))
  parts
}
