// What's really in a bin. The rack never sees this, so only claims use it.
import /src/units { Tolerance }

// A kind of part. Each one weighs something between these two.
pub data RealPart { lightest_mg: Size, heaviest_mg: Size }

// Whether no part is further than this from some nominal weight.
pub spec fn RealPart.is_within(self, tolerance: Tolerance) -> Bool {
  0 < @lightest_mg <= @heaviest_mg
    and @heaviest_mg * (1000 - tolerance.units) <= @lightest_mg * (1000 + tolerance.units)
}

pub spec fn RealPart.can_total(self, count: Int, mg: Int) -> Bool {
  count >= 0 and count * @lightest_mg <= mg <= count * @heaviest_mg
}

// `count` and `own_mg` are of the bin's own part, and `stray_mg` is everything else.
pub data Contents { part: RealPart, count: Size, own_mg: Size, stray_mg: Size }

pub spec fn Contents.total_mg(self) -> Int { @own_mg + @stray_mg }

pub spec fn Contents.is_possible(self) -> Bool { @part.can_total(@count, @own_mg) }

// Whether all that happened is that some of the bin's own parts, or none, went in or came out.
pub spec fn Contents.differs_by_own_parts(self, before: Contents) -> Bool {
  @is_possible()
    and @part == before.part
    and @stray_mg == before.stray_mg
    and (@part.can_total(@count - before.count, @own_mg - before.own_mg)
      or @part.can_total(before.count - @count, before.own_mg - @own_mg))
}

pub spec fn Contents.has_gained(self, count: Int, before: Contents) -> Bool {
  @count == before.count + count and @stray_mg == before.stray_mg
}

pub spec fn Contents.differs_by_strays(self, before: Contents) -> Bool {
  @is_possible() and @part == before.part and @count == before.count and @own_mg == before.own_mg
}

// Whether it's just this many of the bin's own parts, and their kind is within this tolerance.
pub spec fn Contents.is_sample_of(self, count: Int, tolerance: Tolerance) -> Bool {
  @is_possible() and @count == count and @stray_mg == 0 and @part.is_within(tolerance)
}

pub spec fn Contents.is_counted_as(self, count: Int, no_strays: Bool) -> Bool {
  @count == count and (@stray_mg == 0 or not no_strays)
}
