// Where the weight that a bin gained may have come from.
import /src/units { Name }
import ./estimate { Estimate }
import ./part_weight { PartWeight }

// Almost any large weight fits some number of any part, so only a few count as leftovers.
pub const max_leftovers = 10

// Why a bin is suspected. In every case, the weight fits a whole number of its parts.
pub table Evidence  | strength: Int {
  weight_only       | 0
  recent_withdrawal | 1  // At least this much was taken from it lately.
  leftovers         | 2  // The same, and it's only a few parts.
  same_handful      | 3  // Just this much was taken from it lately.
}

pub data Origin {
  bin: Size,  // an index in the rack
  part: Name,
  part_weight: PartWeight,
  count: Estimate,
  evidence: Evidence,
  taken_at: Size?,
  is_missing: Bool,  // At least this much of its part is missing, from all of that part's bins.
  is_pending: Bool,  // It's only a few parts, and the bin hasn't settled to show if it lost them.
}

// Whether someone may have been holding this much of its part.
pub fn Origin.may_be_carried(self) -> Bool { @is_missing or @is_pending }

// Between equal evidence, the latest withdrawal wins, then a pending one, and then the fewest
// parts.
pub fn likeliest(origins: [Origin]) -> Origin? {
  origins.max_by(
    origin => (
      origin.evidence.strength,
      origin.taken_at else 0,
      origin.is_pending,
      -origin.count.best,
    )
  )
}

// Returns none unless these all keep one part. Bins that were taken from lately rule out parts
// that surely weren't being carried.
pub fn only_kind(origins: [Origin]) -> PartWeight? {
  best = try likeliest(origins)
  has_rival = origins.any(other => {
    other.part != best.part and (other.may_be_carried() or best.evidence is :weight_only)
  })

  if has_rival { none } else { best.part_weight }
}

// The likeliest origin among the bins that keep the same part as the one that gained, itself
// included, and among those that don't.
pub data Suspects {
  same_part: Origin? = none,
  other_part: Origin? = none,
  stray_kind: PartWeight? = none,  // Counts will rely on this, so a likely guess won't do.
  any_carried: Bool = false,       // among all the bins of other parts
  is_return: Bool = false,         // At least this much of the same part is awaited.
}

// Whether the weight is any number of another part that's missing from its bins, or may turn out to
// be when one of them settles.
pub spec fn Suspects.point_to_strays(self) -> Bool {
  @other_part?.evidence is some(:same_handful | :leftovers | :recent_withdrawal) or @any_carried
}
