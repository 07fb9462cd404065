// Packs a mesh's parts, on several cores if they're large, and gathers them into one mesh.

part of meshquant

fn pack_parts(parts: [Part], tolerances: Tolerances, seams: Seams) -> List<Outcome> fails Refusal {
  proved require are_positive(tolerances)

  claim if succeeds { result.size == parts.size }
  claim if succeeds {
    every i, part in parts { result[i].is_true_to(part, tolerances, seams) }
  }

  claim if every part in parts { is_well_formed(part) } {
    succeeds or fails :bad_vertex(_) or fails :tight_seam(_)
  }

  claim if fails refusal {
    part_named(refusal) is some(number)
      and number < parts.size
      and has_fault(parts[number], tolerances, seams, refusal)
  }

  claim if fails refusal and part_named(refusal) is some(number) {
    every earlier in 0..min(number, parts.size) {
      pack_part(parts[earlier], earlier, tolerances, seams) returns _
    }
  }

  if parts.size > 1 and sharing.is_worthwhile(rough_size(parts)) {
    parallel.filled_by(parts.size, number => pack_part(parts[number], number, tolerances, seams))
  } else {
    List.filled_by(parts.size, number => pack_part(parts[number], number, tolerances, seams))
  }
}

fn rough_size(parts: [Part]) -> Int {
  claim never panics

  var size = 0
  for part in parts { size = size.saturating_add(part.positions.size) }
  size
}

fn gather(take outcomes: List<Outcome>) -> PackedMesh {
  proved require every outcome in outcomes { damage.is_in_order(outcome.damaged) }
  proved require every outcome in outcomes { seams.are_in_order(outcome.moves) }

  claim never panics
  claim result.parts.size == (old outcomes).size
    and every i, outcome in old outcomes { identical(result.parts[i], outcome.part) }

  claim is_in_order(result.damaged)
    and has_damage_of(result.damaged, old outcomes, (old outcomes).size, 0)

  claim seams_are_in_order(result.moved_seams)
    and has_moves_of(result.moved_seams, old outcomes, (old outcomes).size, 0)

  spec all = outcomes
  var parts = List<PackedPart>(), damaged = List<DamagedTriangle>(), moved_seams = List<MovedSeam>()
  parts.reserve_exact(outcomes.size)
  for number, outcome in take outcomes {
    for i, found in outcome.damaged {
      invariant is_in_order(damaged) and has_damage_of(damaged, all, number, i)

      damaged.push(DamagedTriangle { part: number, triangle: found.triangle, damage: found.damage })
    }

    for i, move in outcome.moves {
      invariant seams_are_in_order(moved_seams) and has_moves_of(moved_seams, all, number, i)

      moved_seams.push(MovedSeam { part: number, vertex: move.vertex, moved_by: move.mover.part })
    }

    parts.push(outcome.part)
  }

  PackedMesh { parts, damaged, moved_seams }
}
