// Rules about several calls. Each is stated on the calls that a user makes, and covers those that
// return. The seal and the tolerances rest on the check in `grid.is_snapped`, which `pack` runs on
// every vertex. It's only tested that the check never fails.

part proofs/proved

import ./damage
import ./frames { Frame }
import ./grid { Level }
import ./meshquant {
  Damage, DamagedTriangle, MovedSeam, PackedMesh, PackedPart, Part, Points, TightSeam, Tolerances,
  pack,
}
import ./saving
import ./seams { Seams }
import ./tangents

// Vertices that shared a position still share one, in one part or two, whatever their tolerances.
pub proof fn seams_stay_shut(
  parts: [Part],
  tolerances: Tolerances,
  part: Size,
  vertex: Size,
  other_part: Size,
  other_vertex: Size,
) {
  require part < parts.size, vertex < parts[part].positions.size
  require other_part < parts.size, other_vertex < parts[other_part].positions.size
  require parts[part].positions[vertex] == parts[other_part].positions[other_vertex]

  claim if pack(parts, tolerances) returns mesh {
    mesh.parts[part].unpack().positions[vertex]
      == mesh.parts[other_part].unpack().positions[other_vertex]
  }

  seams_stay_shut_across_calls(
    parts, tolerances, part, vertex, parts, tolerances, other_part, other_vertex,
  )
}

// So they do in two calls of `pack`, if the tightest part that has the position is as tight in
// both.
pub proof fn seams_stay_shut_across_calls(
  parts: [Part],
  tolerances: Tolerances,
  part: Size,
  vertex: Size,
  others: [Part],
  other_tolerances: Tolerances,
  other_part: Size,
  other_vertex: Size,
) {
  require part < parts.size, vertex < parts[part].positions.size
  require other_part < others.size, other_vertex < others[other_part].positions.size
  require parts[part].positions[vertex] == others[other_part].positions[other_vertex]

  spec position = parts[part].positions[vertex]
  claim if pack(parts, tolerances) returns mesh
      and pack(others, other_tolerances) returns other
      and are_as_tight(parts, tolerances, others, other_tolerances, position) {
    mesh.parts[part].unpack().positions[vertex]
      == other.parts[other_part].unpack().positions[other_vertex]
  }

  if pack(parts, tolerances) returns mesh
      and pack(others, other_tolerances) returns other
      and are_as_tight(parts, tolerances, others, other_tolerances, position) {
    level =
      Seams.find(parts, tolerances).landing_level(position, own_level(parts[part], tolerances))
    other_level = Seams.find(others, other_tolerances).landing_level(
      others[other_part].positions[other_vertex],
      own_level(others[other_part], other_tolerances),
    )
    packing_lands(parts, tolerances, part)
    packing_lands(others, other_tolerances, other_part)
    seams.equal_points_are_as_fine(
      others,
      other_tolerances,
      others[other_part].positions[other_vertex],
      position,
      other_level,
    )
    levels_agree(parts, tolerances, others, other_tolerances, position, level, other_level)
    equal_points_snap_alike(
      position,
      mesh.parts[part].unpack().positions[vertex],
      others[other_part].positions[other_vertex],
      other.parts[other_part].unpack().positions[other_vertex],
      grid.step_of(level),
      tolerance_of(parts[part], tolerances),
      tolerance_of(others[other_part], other_tolerances),
    )
  }
}

// A part that touches no tighter one has its own tolerance's step, and each of its positions goes
// to the nearest point of that grid. That's every part, if none has a tolerance of its own.
pub proof fn untouched_parts_keep_their_grids(parts: [Part], tolerances: Tolerances, part: Size) {
  require part < parts.size

  spec tolerance = tolerance_of(parts[part], tolerances)

  require every position in parts[part].positions {
    every other in parts {
      if other.positions.has(position) { tolerance <= tolerance_of(other, tolerances) }
    }
  }

  claim if pack(parts, tolerances) returns mesh {
    mesh.parts[part].positions.holds(parts[part].positions, tolerance)
  }

  if pack(parts, tolerances) returns mesh {
    (found, own) = (Seams.find(parts, tolerances), own_level(parts[part], tolerances))
    packing_lands(parts, tolerances, part)
    prove every point in parts[part].positions { found.landing_level(point, own) == own } by {
      tightest_is_finest(parts, tolerances, point, found.landing_level(point, own), tolerance)
    }

    found.own_grid_holds(mesh.parts[part].positions, parts[part].positions, tolerance)
  }
}

// An entry is listed just if that part moves the vertex, and moves no earlier one of the same part.
pub proof fn first_moves_are_listed(parts: [Part], tolerances: Tolerances, seam: MovedSeam) {
  claim if pack(parts, tolerances) returns mesh {
    mesh.moved_seams.has(seam)
      == (is_moved_by(parts, tolerances, seam.part, seam.vertex, seam.moved_by)
        and every earlier in 0..seam.vertex {
          not is_moved_by(parts, tolerances, seam.part, earlier, seam.moved_by)
        })
  }

  if pack(parts, tolerances) returns mesh and seam.part < parts.size {
    listed_by_mover(parts, tolerances, Seams.find(parts, tolerances), mesh, seam)
  }
}

// A part has an entry just when its step isn't that of its own tolerance.
pub proof fn listed_parts_have_finer_steps(parts: [Part], tolerances: Tolerances, part: Size) {
  require part < parts.size

  spec own_step = F32(grid.step_for(tolerance_of(parts[part], tolerances), 3))
  claim if pack(parts, tolerances) returns mesh {
    (any seam in mesh.moved_seams { seam.part == part })
      == (mesh.parts[part].positions.step != own_step)
  }

  if pack(parts, tolerances) returns mesh {
    (found, own) = (Seams.find(parts, tolerances), own_level(parts[part], tolerances))
    packing_lands(parts, tolerances, part)
    listed_by_level(parts, tolerances, found, mesh, part)
    grid.steps_differ(
      found.needed_level(parts[part].positions, own, parts[part].positions.size),
      own,
    )
  }
}

// A refused seam names the part that moves its vertex.
pub proof fn refused_seams_name_their_movers(parts: [Part], tolerances: Tolerances) {
  claim if pack(parts, tolerances) fails :tight_seam(seam) {
    seam.moved_by is some(other) and is_moved_by(parts, tolerances, seam.part, seam.vertex, other)
  }

  if pack(parts, tolerances) fails :tight_seam(seam) { refused_by_mover(parts, tolerances, seam) }
}

// No position moves by more than its own part's tolerance, in a straight line.
pub proof fn positions_stay_near(parts: [Part], tolerances: Tolerances, part: Size, vertex: Size) {
  require part < parts.size, vertex < parts[part].positions.size

  spec tolerance = tolerance_of(parts[part], tolerances)
  claim if pack(parts, tolerances) returns mesh {
    (before, after) = (parts[part].positions[vertex], mesh.parts[part].unpack().positions[vertex])
    squared_gap(before[0], after[0])
        + squared_gap(before[1], after[1])
        + squared_gap(before[2], after[2])
      <= tolerance * tolerance
  }

  if pack(parts, tolerances) returns mesh {
    level = Seams.find(parts, tolerances)
      .landing_level(parts[part].positions[vertex], own_level(parts[part], tolerances))
    snapped_point_is_near(
      parts[part].positions[vertex],
      mesh.parts[part].unpack().positions[vertex],
      grid.step_of(level),
      tolerance,
    )
  }
}

// Nor does a texture coordinate.
pub proof fn uvs_stay_near(parts: [Part], tolerances: Tolerances, part: Size, vertex: Size) {
  require part < parts.size, vertex < parts[part].uvs.size

  claim if pack(parts, tolerances) returns mesh {
    (before, after) = (parts[part].uvs[vertex], mesh.parts[part].unpack().uvs[vertex])
    squared_gap(before[0], after[0]) + squared_gap(before[1], after[1])
      <= tolerances.uv * tolerances.uv
  }

  if pack(parts, tolerances) returns mesh {
    snapped_uv_is_near(
      parts[part].uvs[vertex],
      mesh.parts[part].unpack().uvs[vertex],
      grid.step_for(tolerances.uv, 2),
      tolerances.uv,
    )
  }
}

// Nor does a light-map coordinate.
pub proof fn light_map_uvs_stay_near(
  parts: [Part],
  tolerances: Tolerances,
  part: Size,
  vertex: Size,
) {
  require part < parts.size, vertex < parts[part].light_map_uvs.size

  claim if pack(parts, tolerances) returns mesh {
    (before, after) =
      (parts[part].light_map_uvs[vertex], mesh.parts[part].unpack().light_map_uvs[vertex])
    squared_gap(before[0], after[0]) + squared_gap(before[1], after[1])
      <= tolerances.light_map_uv * tolerances.light_map_uv
  }

  if pack(parts, tolerances) returns mesh {
    snapped_uv_is_near(
      parts[part].light_map_uvs[vertex],
      mesh.parts[part].unpack().light_map_uvs[vertex],
      grid.step_for(tolerances.light_map_uv, 2),
      tolerances.light_map_uv,
    )
  }
}

// A shader that follows README.md's formula in F32s gets what `unpack` does, and so the same seal.
pub proof fn positions_follow_formula(part: PackedPart, vertex: Size) {
  require vertex < part.positions.buffer.count

  claim follows_formula(part.positions, vertex, part.unpack().positions[vertex])
}

pub proof fn uvs_follow_formula(part: PackedPart, vertex: Size) {
  require vertex < part.positions.buffer.count

  claim if part.uvs is some(uvs) { follows_formula(uvs, vertex, part.unpack().uvs[vertex]) }
}

pub proof fn light_map_uvs_follow_formula(part: PackedPart, vertex: Size) {
  require vertex < part.positions.buffer.count

  claim if part.light_map_uvs is some(uvs) {
    follows_formula(uvs, vertex, part.unpack().light_map_uvs[vertex])
  }
}

// For each kind of data, `unpack_into` gives what `unpack` does, whatever was in the room before.
// Nothing calls these five: like the other rules here, they're here for their claims. They're plain
// functions because they edit the room.
pub fn unpack_into_matches_for_positions(part: PackedPart, edit room: [[F32; 3]]) {
  require room.size == part.positions.buffer.count

  claim identical(room, part.unpack().positions)

  part.positions.unpack_into(edit room)
}

pub fn unpack_into_matches_for_normals(part: PackedPart, edit room: [[F32; 3]]) {
  require room.size == (part.normals?.buffer.count else 0)

  claim identical(room, part.unpack().normals)

  if part.normals is some(normals) { normals.unpack_into(edit room) }
}

pub fn unpack_into_matches_for_uvs(part: PackedPart, edit room: [[F32; 2]]) {
  require room.size == (part.uvs?.buffer.count else 0)

  claim identical(room, part.unpack().uvs)

  if part.uvs is some(uvs) { uvs.unpack_into(edit room) }
}

pub fn unpack_into_matches_for_tangents(part: PackedPart, edit room: [[F32; 4]]) {
  require room.size == (part.tangents?.buffer.count else 0)

  claim identical(room, part.unpack().tangents)

  if part.tangents is some(tangents) { tangents.unpack_into(edit room) }
}

pub fn unpack_into_matches_for_light_map_uvs(part: PackedPart, edit room: [[F32; 2]]) {
  require room.size == (part.light_map_uvs?.buffer.count else 0)

  claim identical(room, part.unpack().light_map_uvs)

  if part.light_map_uvs is some(uvs) { uvs.unpack_into(edit room) }
}

// A normal comes back as it would if it were packed alone, so it's never another vertex's.
pub proof fn normals_stay_in_place(
  parts: [Part],
  tolerances: Tolerances,
  part: Size,
  vertex: Size,
  alone: Part,
) {
  require part < parts.size, vertex < parts[part].normals.size
  require alone.normals.size == 1, identical(alone.normals[0], parts[part].normals[vertex])

  claim if pack(parts, tolerances) returns mesh and pack([alone], tolerances) returns single {
    identical(mesh.parts[part].unpack().normals[vertex], single.parts[0].unpack().normals[0])
  }
}

// A normal that's zero or isn't finite has no angle to keep, so it's never accepted.
pub proof fn normals_have_directions(
  parts: [Part],
  tolerances: Tolerances,
  part: Size,
  vertex: Size,
) {
  require part < parts.size, vertex < parts[part].normals.size

  claim if pack(parts, tolerances) returns _ {
    normal = parts[part].normals[vertex]
    (every x in normal { x.is_finite() }) and any x in normal { x != 0.0 }
  }
}

// A tangent's direction comes back as a lone normal would at that tolerance.
pub proof fn tangents_unpack_as_normals(
  parts: [Part],
  tolerances: Tolerances,
  part: Size,
  vertex: Size,
  alone: Part,
  its_tolerances: Tolerances,
) {
  require part < parts.size, vertex < parts[part].tangents.size
  require alone.normals.size == 1, its_tolerances.normal_degrees == tolerances.tangent_degrees
  require every k in 0..3 {
    identical(alone.normals[0][k], parts[part].tangents[vertex][k])
  }

  claim if pack(parts, tolerances) returns mesh and pack([alone], its_tolerances) returns single {
    (tangent, normal) =
      (mesh.parts[part].unpack().tangents[vertex], single.parts[0].unpack().normals[0])
    every k in 0..3 { identical(tangent[k], normal[k]) }
  }

  if pack(parts, tolerances) returns mesh and pack([alone], its_tolerances) returns single {
    tangent_is_as_normal(
      parts[part],
      mesh.parts[part],
      tolerances,
      vertex,
      alone,
      single.parts[0],
      its_tolerances,
    )
  }
}

// A tangent is only accepted with a direction and a handedness, and the handedness never changes.
pub proof fn tangents_keep_handedness(
  parts: [Part],
  tolerances: Tolerances,
  part: Size,
  vertex: Size,
) {
  require part < parts.size, vertex < parts[part].tangents.size

  spec given = parts[part].tangents[vertex]
  claim if pack(parts, tolerances) returns _ {
    (every k in 0..3 { given[k].is_finite() }) and any k in 0..3 { given[k] != 0.0 }
  }

  claim if pack(parts, tolerances) returns mesh {
    (given[3] == 1.0 or given[3] == -1.0)
      and mesh.parts[part].unpack().tangents[vertex][3] == given[3]
  }
}

// Each vertex passes the test of a frame, with the very normal and tangent that it unpacks to.
pub proof fn frames_stay_sound(parts: [Part], tolerances: Tolerances, part: Size, vertex: Size) {
  require part < parts.size, vertex < parts[part].tangents.size

  claim if pack(parts, tolerances) returns mesh {
    (before, after) = (parts[part], mesh.parts[part].unpack())
    frames.is_sound(
      Frame { normal: before.normals[vertex], tangent: before.tangents[vertex] },
      Frame { normal: after.normals[vertex], tangent: after.tangents[vertex] },
    )
  }
}

// Tangents, light-map coordinates and their tolerances never change what the rest of a part unpacks
// to, or which of its triangles are listed. Nor does it matter whether a position tolerance is the
// part's own or the mesh's.
pub proof fn lighting_and_tolerance_source_change_nothing_else(
  parts: [Part],
  tolerances: Tolerances,
  others: [Part],
  other_tolerances: Tolerances,
  part: Size,
) {
  require part < parts.size, part < others.size
  require identical(parts[part].positions, others[part].positions)
  require identical(parts[part].normals, others[part].normals)
  require identical(parts[part].uvs, others[part].uvs)
  require parts[part].triangles == others[part].triangles
  require identical(
    tolerance_of(parts[part], tolerances),
    tolerance_of(others[part], other_tolerances),
  )
  require every position in parts[part].positions {
    are_as_tight(parts, tolerances, others, other_tolerances, position)
  }

  require identical(tolerances.normal_degrees, other_tolerances.normal_degrees)
  require identical(tolerances.uv, other_tolerances.uv)

  claim if pack(parts, tolerances) returns mesh and pack(others, other_tolerances) returns other {
    (a, b) = (mesh.parts[part].unpack(), other.parts[part].unpack())
    a.positions == b.positions
      and identical(a.normals, b.normals)
      and a.uvs == b.uvs
      and a.triangles == b.triangles
  }

  claim if pack(parts, tolerances) returns mesh and pack(others, other_tolerances) returns other {
    every listed in mesh.damaged { listed.part != part or other.damaged.has(listed) }
  }

  if pack(parts, tolerances) returns mesh and pack(others, other_tolerances) returns other {
    positions_land_alike(parts, tolerances, others, other_tolerances, part)
    other_values_are_alike(
      parts[part],
      mesh.parts[part],
      tolerances,
      others[part],
      other.parts[part],
      other_tolerances,
    )
    damage_is_alike(parts, mesh, others, other, part)
  }
}

// A triangle is listed just if the test of one finds damage, given the very corners that it unpacks
// to.
pub proof fn damage_is_to_what_unpacks(
  parts: [Part],
  tolerances: Tolerances,
  part: Size,
  triangle: Size,
  kind: Damage,
) {
  require part < parts.size, triangle < parts[part].triangles.size

  claim if pack(parts, tolerances) returns mesh {
    (packed, corners) = (mesh.parts[part], parts[part].triangles[triangle])
    before = damage.corners_of(parts[part].positions, corners)
    after = damage.corners_of(packed.unpack().positions, corners)
    mesh.damaged.has(DamagedTriangle { part, triangle, damage: kind })
      == (damage.judge(before, after, packed.positions.step) == kind)
  }

  if pack(parts, tolerances) returns mesh { listed_by_verdict(parts, mesh, part, triangle, kind) }
}

// Any part loads just as it was saved, so the rules above also hold of parts that were stored
// apart.
pub proof fn saved_parts_load(part: PackedPart) {
  claim identical(PackedPart.load(part.save()), some(part))
}

// If any one byte has changed since a part was saved, it doesn't load.
pub proof fn changed_parts_dont_load(part: PackedPart, damaged: [u8], at: Size, byte: u8) {
  claim if at < part.save().size
      and byte != part.save()[at]
      and damaged == part.save().with_item_at(at, byte) {
    PackedPart.load(damaged) is none
  }

  saved = part.save()
  if at < saved.size and byte != saved[at] { saving.change_shows(saved, at, byte) }
}

// The rules end here. What follows defines the terms that they use.

spec fn tolerance_of(part: Part, tolerances: Tolerances) -> F64 {
  if part.position_tolerance is some(own) { own } else { tolerances.position }
}

spec fn is_moved_by(
  parts: [Part],
  tolerances: Tolerances,
  part: Int,
  vertex: Int,
  other: Size,
) -> Bool {
  0 <= part < parts.size
    and parts[part].positions.get(vertex) is some(position)
    and seams.is_moved_by(parts, tolerances, position, own_level(parts[part], tolerances), other)
}

// Whether the tightest part that has the position is as tight in one mesh as in the other.
spec fn are_as_tight(
  parts: [Part],
  tolerances: Tolerances,
  others: [Part],
  other_tolerances: Tolerances,
  position: [F32; 3],
) -> Bool {
  is_no_tighter(parts, tolerances, others, other_tolerances, position)
    and is_no_tighter(others, other_tolerances, parts, tolerances, position)
}

spec fn is_no_tighter(
  parts: [Part],
  tolerances: Tolerances,
  others: [Part],
  other_tolerances: Tolerances,
  position: [F32; 3],
) -> Bool {
  every part in parts {
    if part.positions.has(position) {
      any other in others {
        other.positions.has(position)
          and tolerance_of(other, other_tolerances) <= tolerance_of(part, tolerances)
      }
    }
  }
}

spec fn follows_formula<n>(points: Points<n>, vertex: Size, value: [F32; n]) -> Bool {
  require vertex < points.buffer.count

  codes = points.buffer.codes(vertex)
  every axis in 0..n {
    identical(value[axis], points.origin[axis] + F32(codes[axis]) * points.step)
  }
}

spec fn squared_gap(before: F32, after: F32) -> F64 {
  (F64(after) - F64(before)) * (F64(after) - F64(before))
}
