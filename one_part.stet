// Packs one part, or refuses it for its first fault.

part of meshquant

// A packed part, with its entries for the mesh's two lists.
data Outcome { part: PackedPart, damaged: List<damage.Damaged>, moves: List<Move> }

internal fn Part.tolerance(self, tolerances: Tolerances) -> F64 {
  @position_tolerance else tolerances.position
}

// The steps are in an order that uses each list while it's still in the cache.
fn pack_part(part: Part, number: Size, tolerances: Tolerances, seams: Seams) -> Outcome
    fails Refusal {
  proved require are_positive(tolerances)

  // `pack` can't make this claim itself, since one with an exception can't cover a parallel loop.
  claim never panics except [buffers.rounding_went_wrong]
  claim terminates

  claim if succeeds { result.is_true_to(part, tolerances, seams) }
  claim if is_well_formed(part) { succeeds or fails :bad_vertex(_) or fails :tight_seam(_) }
  claim if fails refusal {
    part_named(refusal) == number and has_fault(part, tolerances, seams, refusal)
  }

  if not part.tolerance(tolerances) > 0.0 { fail :bad_part_tolerance(number) }
  if part.positions.size > max_vertices { fail :too_many_vertices(number) }
  check_normal_and_uv_counts(part, number)
  corners = triangles.checked_copy(part.triangles, part.positions.size)
    else fail :missing_vertex(first_missing_vertex(part, number))

  (positions, damaged, moves) = pack_positions(part, number, tolerances, seams)
  var normals: Directions? = none, uvs: Points<2>? = none
  if not part.normals.is_empty() {
    normals = octahedron.pack(part.normals, tolerances.normal_degrees) catch bad {
      fail refusal_for(bad, number, :normal)
    }
  }

  if not part.uvs.is_empty() {
    uvs = grid.pack(part.uvs, tolerances.uv) catch bad { fail refusal_for(bad, number, :uv) }
  }

  // Any fault of these two comes after the others, even a list of the wrong length.
  tangents = pack_tangents(part, number, tolerances, normals)
  light_map_uvs = pack_light_map_uvs(part, number, tolerances)
  Outcome {
    part: PackedPart { positions, normals, uvs, tangents, light_map_uvs, triangles: corners },
    damaged,
    moves,
  }
}

// Also returns the triangles that packing the positions damages, and the seams that it moves.
fn pack_positions(
  part: Part,
  number: Size,
  tolerances: Tolerances,
  seams: Seams,
) -> (Points<3>, List<damage.Damaged>, List<Move>) fails Refusal {
  proved require part.tolerance(tolerances) > 0.0 and part.positions.size <= max_vertices
  proved require part.triangles.all(corners => corners.all(vertex => vertex < part.positions.size))

  claim if succeeds {
    result.0.buffer.count == part.positions.size
      and seams.holds(result.0, part.positions, part.tolerance(tolerances))
      and damage.lists_damage_by_unpacking(
        result.1, part.positions, result.0, part.triangles, part.triangles.size,
      )
  }

  claim if succeeds { lists_moves_in(result.2, part, tolerances, seams) }
  claim succeeds or fails :bad_vertex(_) or fails :tight_seam(_)
  claim if fails refusal {
    part_named(refusal) == number and has_fault(part, tolerances, seams, refusal)
  }

  // Every part is first packed on its own grid, which is the answer unless a seam moves. Even then
  // it's needed, since it finds the part's own faults: those are refused before a tight seam, and
  // `mend` needs finite positions.
  tolerance = part.tolerance(tolerances)
  alone = grid.pack(part.positions, tolerance) catch bad {
    fail refusal_for(bad, number, :position)
  }

  mended = seams.mend(part.positions, tolerance) catch tight {
    fail :tight_seam(TightSeam { part: number, vertex: tight.vertex, moved_by: tight.moved_by })
  }

  // A mended part has the finer step, but its unmoved positions are still on its own grid. Snapping
  // to either step would misplace some corners, so they have to be unpacked.
  if mended is some(sealed) {
    damaged = damage.find_by_unpacking(part.positions, sealed.positions, part.triangles)
    return (sealed.positions, damaged, sealed.moves)
  }

  damaged = damage.find_by_snapping(part.positions, part.triangles, alone.step)
  proof seams.unmoved_points_hold(alone, part.positions, tolerance)
  proof damage.snapped_corners_are_real(damaged, part.positions, alone, part.triangles, tolerance)
  (alone, damaged, [])
}

fn pack_tangents(
  part: Part,
  number: Size,
  tolerances: Tolerances,
  normals: Directions?,
) -> Tangents? fails Refusal {
  proved require are_positive(tolerances) and part.positions.size <= max_vertices
  proved require normals_and_uvs_fit(part)
  proved require (normals is none) == part.normals.is_empty()
  proved require if normals is some(stored) {
    stored.buffer.count == part.normals.size
      and stored.holds(part.normals, tolerances.normal_degrees)
  }

  claim if succeeds {
    tangents_fit(part) and (result is none) == part.tangents.is_empty()
  }

  claim if succeeds and result is some(stored) {
    stored.buffer.count == part.tangents.size
      and stored.holds(part.tangents, tolerances.tangent_degrees)
  }

  claim if succeeds { keeps_frames(part, tolerances, part.tangents.size) }
  claim if tangents_fit(part) { succeeds or fails :bad_vertex(_) }
  claim if fails refusal {
    part_named(refusal) == number
      and every seams: Seams { has_fault(part, tolerances, seams, refusal) }
  }

  if part.tangents.is_empty() { return none }
  packed_normals = normals else fail :tangents_without_normals(number)
  check_count(part, number, :tangent, part.tangents.size)
  packed = tangents.pack(part.tangents, tolerances.tangent_degrees) catch bad {
    fail refusal_for(bad, number, :tangent)
  }

  if frames.first_broken(part.normals, part.tangents, packed_normals, packed) is some(vertex) {
    fail refusal_for(BadValue { vertex, fault: :broken_frame }, number, :tangent)
  }

  packed
}

fn pack_light_map_uvs(part: Part, number: Size, tolerances: Tolerances) -> Points<2>?
    fails Refusal {
  proved require are_positive(tolerances) and part.positions.size <= max_vertices

  claim if succeeds {
    light_map_fits(part) and (result is none) == part.light_map_uvs.is_empty()
  }

  claim if succeeds and result is some(stored) {
    stored.buffer.count == part.light_map_uvs.size
      and stored.holds(part.light_map_uvs, tolerances.light_map_uv)
  }

  claim if light_map_fits(part) { succeeds or fails :bad_vertex(_) }
  claim if fails refusal {
    part_named(refusal) == number
      and every seams: Seams { has_fault(part, tolerances, seams, refusal) }
  }

  if part.light_map_uvs.is_empty() { return none }
  check_count(part, number, :light_map_uv, part.light_map_uvs.size)
  grid.pack(part.light_map_uvs, tolerances.light_map_uv) catch bad {
    fail refusal_for(bad, number, :light_map_uv)
  }
}

// The other two lists are counted as they're packed, since their faults come later.
fn check_normal_and_uv_counts(part: Part, number: Size) fails Refusal {
  claim succeeds == normals_and_uvs_fit(part)
  claim if fails refusal {
    part_named(refusal) == number and every tolerances: Tolerances {
      every seams: Seams { has_fault(part, tolerances, seams, refusal) }
    }
  }

  check_count(part, number, :normal, part.normals.size)
  check_count(part, number, :uv, part.uvs.size)
}

fn check_count(part: Part, number: Size, attribute: Attribute, count: Size) fails Refusal {
  vertex_count = part.positions.size
  if count != 0 and count != vertex_count {
    fail :wrong_count(WrongCount { part: number, attribute, count, vertex_count })
  }
}

fn first_missing_vertex(part: Part, number: Size) -> MissingVertex {
  proved require any corners in part.triangles {
    any vertex in corners { vertex >= part.positions.size }
  }

  claim result.part == number and is_missing(part, result)

  for triangle, corners in part.triangles {
    for vertex in corners {
      if vertex >= part.positions.size { return MissingVertex { part: number, triangle, vertex } }
    }
  }

  panic("an index was too high")
}

fn refusal_for(bad: BadValue, part: Size, attribute: Attribute) -> Refusal {
  :bad_vertex(BadVertex { part, vertex: bad.vertex, attribute, fault: bad.fault })
}
