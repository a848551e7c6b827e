// Missing parts that turned up in a bin where they don't belong. If they leave it, they're missing
// again, or going home would count as turning up twice.
import /src/units { Name }
import ../estimate { Estimate }
import ../part_weight { PartWeight }
import ./amount { Amount }

pub data Sighting { part: Name, part_weight: PartWeight, amount: Amount }

// The tracer's copies share this list, and most bins have none.
pub type Sightings { one_per_part: Frozen<List<Sighting>>? }

pub fn Sightings.new(take sightings: List<Sighting> = []) -> Sightings {
  Sightings { one_per_part: if sightings.is_empty() { none } else { Frozen.of(sightings) } }
}

pub fn Sightings.add(edit self, sighting: Sighting) {
  var sightings: List<Sighting> = @one_per_part?.value else []
  if edit sightings.first_where(one => one.part == sighting.part) is some(same) {
    same.amount = same.amount.plus(sighting.amount)
  } else {
    sightings.push(sighting)
  }

  self = Sightings(sightings)
}

// Takes a loss off every part, since it could be any of them. Returns what may have left of each.
pub fn Sightings.remove(edit self, mg: Estimate) -> List<Sighting> {
  sightings = @one_per_part else return []
  var gone = List<Sighting>(), kept = List<Sighting>()
  for seen in sightings.value {
    lost = Amount(mg, seen.part_weight)
    gone.push(Sighting { ..seen, amount: seen.amount.at_most(lost) })
    rest = seen.amount.less(lost)
    if rest.may_be_some(seen.part_weight) { kept.push(Sighting { ..seen, amount: rest }) }
  }

  self = Sightings(kept)
  gone
}
