// Lemmas about gathering the parts' outcomes into one mesh.

part of meshquant

// All that `pack` claims of one part. As one term, it's quick to carry through the parallel loop.
spec fn Outcome.is_true_to(self, part: Part, tolerances: Tolerances, seams: Seams) -> Bool {
  opaque
  is_well_formed(part)
    and has_same_shape(part, @part)
    and keeps_positions(part, @part, tolerances, seams)
    and keeps_all_but_positions(part, @part, tolerances)
    and @lists_damage_in(part)
    and lists_moves_in(@moves, part, tolerances, seams)
}

spec fn lists_moves_in(moves: [Move], part: Part, tolerances: Tolerances, seams: Seams) -> Bool {
  seams.lists_moves(moves, part.positions, own_level(part, tolerances), part.positions.size)
}

spec fn Outcome.lists_damage_in(self, part: Part) -> Bool {
  damage.lists_damage_by_unpacking(
    @damaged, part.positions, @part.positions, part.triangles, part.triangles.size,
  )
}

// Whether the list has just what's in the outcomes before `number`, and the first `count` of that
// one's.
spec fn has_damage_of(
  damaged: [DamagedTriangle],
  outcomes: [Outcome],
  number: Int,
  count: Int,
) -> Bool {
  opaque
  (every listed in damaged { comes_from(listed, outcomes, number, count) })
    and every part, outcome in outcomes {
      every i, found in outcome.damaged {
        if part < number or (part == number and i < count) {
          is_listed(damaged, part, found.triangle)
        }
      }
    }
}

spec fn comes_from(listed: DamagedTriangle, outcomes: [Outcome], number: Int, count: Int) -> Bool {
  listed.part <= number
    and listed.part < outcomes.size
    and any i, found in outcomes[listed.part].damaged {
      (listed.part < number or i < count)
        and found.triangle == listed.triangle
        and found.damage == listed.damage
    }
}

proof fn gathering_keeps_damage(parts: [Part], outcomes: [Outcome], mesh: PackedMesh) {
  require outcomes.size == parts.size, mesh.parts.size == parts.size
  require every i, outcome in outcomes {
    identical(mesh.parts[i], outcome.part) and outcome.lists_damage_in(parts[i])
  }

  require has_damage_of(mesh.damaged, outcomes, outcomes.size, 0)

  claim lists_all_damage(mesh, parts)
}

// This is `has_damage_of` for the moved seams.
spec fn has_moves_of(listed: [MovedSeam], outcomes: [Outcome], number: Int, count: Int) -> Bool {
  opaque
  (every seam in listed {
    seam.part <= number and seam.part < outcomes.size and any i, move in outcomes[seam.part].moves {
      (seam.part < number or i < count)
        and move.vertex == seam.vertex
        and move.mover.part == seam.moved_by
    }
  })
    and every part, outcome in outcomes {
      every i, move in outcome.moves {
        if part < number or (part == number and i < count) {
          any seam in listed { seam.part == part and seam.vertex == move.vertex }
        }
      }
    }
}

proof fn gathering_keeps_moves(
  parts: [Part],
  tolerances: Tolerances,
  seams: Seams,
  outcomes: [Outcome],
  mesh: PackedMesh,
) {
  require outcomes.size == parts.size
  require every i, outcome in outcomes {
    lists_moves_in(outcome.moves, parts[i], tolerances, seams)
  }

  require has_moves_of(mesh.moved_seams, outcomes, outcomes.size, 0)

  claim lists_all_moves(mesh, parts, tolerances, seams)
}
