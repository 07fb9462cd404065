// Lemmas about finding the grid that each position lands on.

part of seams

// Whether no slot is finer than a part before `end` that has a position there.
spec fn Seams.has_slots_for(self, parts: [Part], tolerances: Tolerances, end: Int) -> Bool {
  every i, part in parts {
    if i < end and level_of(part, tolerances) is some(own) {
      every point in part.positions { own <= @slot_level(place_of(point)) }
    }
  }
}

// Whether each place has its slot's grid, or the finer one of a part that has it.
spec fn Seams.has_only_levels_of(self, parts: [Part], tolerances: Tolerances) -> Bool {
  every place: Place {
    @level_at(place) == @slot_level(place)
      or (@level_at(place) < @slot_level(place) and any part in parts {
        level_of(part, tolerances) == @level_at(place) and has_place(part.positions, place)
      })
  }
}

// Whether no position of a part before `end` lands on a coarser grid than that part's.
spec fn Seams.is_as_fine_as(self, parts: [Part], tolerances: Tolerances, end: Int) -> Bool {
  every i, part in parts {
    if i < end and level_of(part, tolerances) is some(own) {
      every point in part.positions { @level_at(place_of(point)) <= own }
    }
  }
}

// Whether each place in the Map has the first of the parts with its grid.
pub spec fn Seams.names_first_parts(self, parts: [Part], tolerances: Tolerances) -> Bool {
  opaque
  every place: Place {
    @finer.get(place) is not some(tightest) or is_first_at(parts, tolerances, place, tightest)
  }
}

// The table gives the mover that the parts themselves do.
pub proof fn Seams.mover_is_right(
  self,
  parts: [Part],
  tolerances: Tolerances,
  point: [F32; 3],
  own: Level,
  other: Size,
) {
  require @names_first_parts(parts, tolerances)
  require is_finest(parts, tolerances, point, @landing_level(point, own))

  claim (@mover(point, own)?.part == other) == is_moved_by(parts, tolerances, point, own, other)
  claim if @mover(point, own) is some(mover) {
    mover.part < parts.size and level_of(parts[mover.part], tolerances) == mover.level
  }
}

// A part that needs no finer step is sealed as it is.
pub proof fn Seams.unmoved_points_hold(
  self,
  packed: Points<3>,
  points: [[F32; 3]],
  tolerance: F64,
) {
  spec own = grid.level_for(tolerance, 3)

  require packed.holds(points, tolerance), @needed_level(points, own, points.size) == own

  claim @holds(packed, points, tolerance)

  prove every vertex, point in points {
    grid.is_snapped(point, packed.at(vertex), grid.step_of(@landing_level(point, own)), tolerance)
  } by {
    @unmoved_point_is_snapped(point, packed.at(vertex), own, tolerance)
  }
}

proof fn Seams.unmoved_point_is_snapped(
  self,
  point: [F32; 3],
  after: [F32; 3],
  own: Level,
  tolerance: F64,
) {
  require not @is_moved(point, own), grid.is_snapped(point, after, grid.step_of(own), tolerance)

  claim grid.is_snapped(point, after, grid.step_of(@landing_level(point, own)), tolerance)
}

pub proof fn Seams.own_grid_holds(self, packed: Points<3>, points: [[F32; 3]], tolerance: F64) {
  spec own = grid.level_for(tolerance, 3)

  require @holds(packed, points, tolerance)
  require every point in points { @landing_level(point, own) == own }

  claim packed.holds(points, tolerance)
}

pub proof fn Seams.needs_the_same(self, other: Seams, points: [[F32; 3]], own: Level, end: Int) {
  require end <= points.size
  require every point in points {
    @landing_level(point, own) == other.landing_level(point, own)
  }

  claim @needed_level(points, own, end) == other.needed_level(points, own, end)

  if end > 0 { @needs_the_same(other, points, own, end - 1) }
}

pub proof fn equal_points_are_as_fine(
  parts: [Part],
  tolerances: Tolerances,
  a: [F32; 3],
  b: [F32; 3],
  level: Level,
) {
  require a == b, is_finest(parts, tolerances, a, level)

  claim is_finest(parts, tolerances, b, level)

  places_are_positions(a, b)
}

// This is `is_finest` again, in terms of positions and not their bits.
pub proof fn finest_is_among(parts: [Part], tolerances: Tolerances, point: [F32; 3], level: Level) {
  require point == point, is_finest(parts, tolerances, point, level)

  claim any part in parts {
    part.positions.has(point) and level == grid.level_for(part.tolerance(tolerances), 3)
  }

  claim every part in parts {
    if part.positions.has(point) and part.tolerance(tolerances) > 0.0 {
      level <= grid.level_for(part.tolerance(tolerances), 3)
    }
  }

  prove every part in parts {
    has_place(part.positions, place_of(point)) == part.positions.has(point)
  }
}

proof fn places_are_positions(a: [F32; 3], b: [F32; 3]) {
  require b == b

  claim (place_of(a) == place_of(b)) == (a == b)

  prove every axis in 0..3 {
    ((a[axis] + 0.0).bits() == (b[axis] + 0.0).bits()) == (a[axis] == b[axis])
  } by {
    bits_are_numbers(a[axis], b[axis])
  }
}

proof fn bits_are_numbers(a: F32, b: F32) {
  require b == b

  claim ((a + 0.0).bits() == (b + 0.0).bits()) == (a == b) by bits
}
