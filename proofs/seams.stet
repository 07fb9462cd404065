// Lemmas about finding the grid that each position lands on.

part of seams

// Whether no slot is finer than a part before `end` that has a position there.
spec fn Seams.has_slots_for(self, parts: [Part], tolerances: Tolerances, end: Int) -> Bool {
  every i, part in parts {
    if i < end and level_of(part, tolerances) is some(own) {
      every point in part.positions { own <= @slot_level(place_of(point)) }
    }
  }
}

// Whether each place has its slot's grid, or the finer one of a part that has it.
spec fn Seams.has_only_levels_of(self, parts: [Part], tolerances: Tolerances) -> Bool {
  every place: Place {
    @level_at(place) == @slot_level(place)
      or (@level_at(place) < @slot_level(place) and any part in parts {
        level_of(part, tolerances) == @level_at(place) and has_place(part.positions, place)
      })
  }
}

// Whether no position of a part before `end` lands on a coarser grid than that part's.
spec fn Seams.is_as_fine_as(self, parts: [Part], tolerances: Tolerances, end: Int) -> Bool {
  every i, part in parts {
    if i < end and level_of(part, tolerances) is some(own) {
      every point in part.positions { @level_at(place_of(point)) <= own }
    }
  }
}
