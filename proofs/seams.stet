// Lemmas about finding the grid that each position lands on.

part of seams

// Whether no slot is finer than a part before `end` that has a position there.
spec fn Seams.has_slots_for(self, parts: [Part], tolerances: Tolerances, end: Int) -> Bool {
  every i, part in parts {
    if i < end and level_of(part, tolerances) is some(own) {
      every point in part.positions { own <= @slot_level(place_of(point)) }
    }
  }
}

// Whether each place has its slot's grid, or the finer one of a part that has it.
spec fn Seams.has_only_levels_of(self, parts: [Part], tolerances: Tolerances) -> Bool {
  every place: Place {
    @level_at(place) == @slot_level(place)
      or (@level_at(place) < @slot_level(place) and any part in parts {
        level_of(part, tolerances) == @level_at(place) and has_place(part.positions, place)
      })
  }
}

// Whether no position of a part before `end` lands on a coarser grid than that part's.
spec fn Seams.is_as_fine_as(self, parts: [Part], tolerances: Tolerances, end: Int) -> Bool {
  every i, part in parts {
    if i < end and level_of(part, tolerances) is some(own) {
      every point in part.positions { @level_at(place_of(point)) <= own }
    }
  }
}

// A part that needs no finer step is sealed as it is.
pub proof fn Seams.unmoved_points_hold(
  self,
  packed: Points<3>,
  points: [[F32; 3]],
  tolerance: F64,
) {
  spec own = grid.level_for(tolerance, 3)

  require packed.holds(points, tolerance), @needed_level(points, own, points.size) == own

  claim @holds(packed, points, tolerance)

  prove every vertex, point in points {
    grid.is_snapped(point, packed.at(vertex), grid.step_of(@landing_level(point, own)), tolerance)
  } by {
    prove not @moves(point, own)
    @unmoved_point_is_snapped(point, packed.at(vertex), own, tolerance)
  }
}

proof fn Seams.unmoved_point_is_snapped(
  self,
  point: [F32; 3],
  after: [F32; 3],
  own: Level,
  tolerance: F64,
) {
  require not @moves(point, own), grid.is_snapped(point, after, grid.step_of(own), tolerance)

  claim grid.is_snapped(point, after, grid.step_of(@landing_level(point, own)), tolerance)
}
