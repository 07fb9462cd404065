// Rules about several calls. Each is stated on the calls that a user makes, and covers those that
// return. The seal and the tolerances rest on the check in `grid.is_snapped`, which `pack` runs on
// every vertex. It's only tested that the check never fails.

part proofs/proved

import ./damage
import ./frames { Frame }
import ./grid
import ./meshquant { PackedMesh, PackedPart, Part, Points, Tolerances, pack }
import ./saving

// Vertices that shared a position still share one: in one part, in two, or in two calls of `pack`
// with the same position tolerance.
pub proof fn seams_stay_shut(
  parts: [Part],
  tolerances: Tolerances,
  part: Size,
  vertex: Size,
  others: [Part],
  other_tolerances: Tolerances,
  other_part: Size,
  other_vertex: Size,
) {
  require part < parts.size, vertex < parts[part].positions.size
  require other_part < others.size, other_vertex < others[other_part].positions.size
  require parts[part].positions[vertex] == others[other_part].positions[other_vertex]
  require tolerances.position == other_tolerances.position

  claim if pack(parts, tolerances) returns mesh and pack(others, other_tolerances) returns other {
    mesh.parts[part].unpack().positions[vertex]
      == other.parts[other_part].unpack().positions[other_vertex]
  }

  if pack(parts, tolerances) returns mesh and pack(others, other_tolerances) returns other {
    equal_points_snap_alike(
      parts[part].positions[vertex],
      mesh.parts[part].unpack().positions[vertex],
      others[other_part].positions[other_vertex],
      other.parts[other_part].unpack().positions[other_vertex],
      grid.step_for(tolerances.position, 3),
      tolerances.position,
    )
  }
}

// No position moves by more than its tolerance, in a straight line.
pub proof fn positions_stay_near(parts: [Part], tolerances: Tolerances, part: Size, vertex: Size) {
  require part < parts.size, vertex < parts[part].positions.size

  claim if pack(parts, tolerances) returns mesh {
    (before, after) = (parts[part].positions[vertex], mesh.parts[part].unpack().positions[vertex])
    squared_gap(before[0], after[0])
        + squared_gap(before[1], after[1])
        + squared_gap(before[2], after[2])
      <= tolerances.position * tolerances.position
  }

  if pack(parts, tolerances) returns mesh {
    snapped_point_is_near(
      parts[part].positions[vertex],
      mesh.parts[part].unpack().positions[vertex],
      grid.step_for(tolerances.position, 3),
      tolerances.position,
    )
  }
}

// Nor does a texture coordinate.
pub proof fn uvs_stay_near(parts: [Part], tolerances: Tolerances, part: Size, vertex: Size) {
  require part < parts.size, vertex < parts[part].uvs.size

  claim if pack(parts, tolerances) returns mesh {
    (before, after) = (parts[part].uvs[vertex], mesh.parts[part].unpack().uvs[vertex])
    squared_gap(before[0], after[0]) + squared_gap(before[1], after[1])
      <= tolerances.uv * tolerances.uv
  }

  if pack(parts, tolerances) returns mesh {
    snapped_uv_is_near(
      parts[part].uvs[vertex],
      mesh.parts[part].unpack().uvs[vertex],
      grid.step_for(tolerances.uv, 2),
      tolerances.uv,
    )
  }
}

// Nor does a light-map coordinate.
pub proof fn light_map_uvs_stay_near(
  parts: [Part],
  tolerances: Tolerances,
  part: Size,
  vertex: Size,
) {
  require part < parts.size, vertex < parts[part].light_map_uvs.size

  claim if pack(parts, tolerances) returns mesh {
    (before, after) =
      (parts[part].light_map_uvs[vertex], mesh.parts[part].unpack().light_map_uvs[vertex])
    squared_gap(before[0], after[0]) + squared_gap(before[1], after[1])
      <= tolerances.light_map_uv * tolerances.light_map_uv
  }

  if pack(parts, tolerances) returns mesh {
    snapped_uv_is_near(
      parts[part].light_map_uvs[vertex],
      mesh.parts[part].unpack().light_map_uvs[vertex],
      grid.step_for(tolerances.light_map_uv, 2),
      tolerances.light_map_uv,
    )
  }
}

// A shader that follows README.md's formula in F32s gets what `unpack` does, and so the same seal.
pub proof fn positions_follow_formula(part: PackedPart, vertex: Size) {
  require vertex < part.positions.buffer.count

  claim follows_formula(part.positions, vertex, part.unpack().positions[vertex])
}

pub proof fn uvs_follow_formula(part: PackedPart, vertex: Size) {
  require vertex < part.positions.buffer.count

  claim if part.uvs is some(uvs) { follows_formula(uvs, vertex, part.unpack().uvs[vertex]) }
}

pub proof fn light_map_uvs_follow_formula(part: PackedPart, vertex: Size) {
  require vertex < part.positions.buffer.count

  claim if part.light_map_uvs is some(uvs) {
    follows_formula(uvs, vertex, part.unpack().light_map_uvs[vertex])
  }
}

// A normal comes back as it would if it were packed alone, so it's never another vertex's.
pub proof fn normals_stay_in_place(
  parts: [Part],
  tolerances: Tolerances,
  part: Size,
  vertex: Size,
  alone: Part,
) {
  require part < parts.size, vertex < parts[part].normals.size
  require alone.normals.size == 1, identical(alone.normals[0], parts[part].normals[vertex])

  claim if pack(parts, tolerances) returns mesh and pack([alone], tolerances) returns single {
    identical(mesh.parts[part].unpack().normals[vertex], single.parts[0].unpack().normals[0])
  }
}

// A normal that's zero or isn't finite has no angle to keep, so it's never accepted.
pub proof fn normals_have_directions(
  parts: [Part],
  tolerances: Tolerances,
  part: Size,
  vertex: Size,
) {
  require part < parts.size, vertex < parts[part].normals.size

  claim if pack(parts, tolerances) returns _ {
    normal = parts[part].normals[vertex]
    (every x in normal { x.is_finite() }) and any x in normal { x != 0.0 }
  }
}

// A tangent's direction comes back as a lone normal would at that tolerance.
pub proof fn tangents_unpack_as_normals(
  parts: [Part],
  tolerances: Tolerances,
  part: Size,
  vertex: Size,
  alone: Part,
  its_tolerances: Tolerances,
) {
  require part < parts.size, vertex < parts[part].tangents.size
  require alone.normals.size == 1, its_tolerances.normal_degrees == tolerances.tangent_degrees
  require every k in 0..3 {
    identical(alone.normals[0][k], parts[part].tangents[vertex][k])
  }

  claim if pack(parts, tolerances) returns mesh and pack([alone], its_tolerances) returns single {
    (tangent, normal) =
      (mesh.parts[part].unpack().tangents[vertex], single.parts[0].unpack().normals[0])
    every k in 0..3 { identical(tangent[k], normal[k]) }
  }
}

// A tangent is only accepted with a direction and a handedness, and the handedness never changes.
pub proof fn tangents_keep_handedness(
  parts: [Part],
  tolerances: Tolerances,
  part: Size,
  vertex: Size,
) {
  require part < parts.size, vertex < parts[part].tangents.size

  spec given = parts[part].tangents[vertex]
  claim if pack(parts, tolerances) returns _ {
    (every k in 0..3 { given[k].is_finite() }) and any k in 0..3 { given[k] != 0.0 }
  }

  claim if pack(parts, tolerances) returns mesh {
    (given[3] == 1.0 or given[3] == -1.0)
      and mesh.parts[part].unpack().tangents[vertex][3] == given[3]
  }
}

// Each vertex passes the test of a frame, with the very normal and tangent that it unpacks to.
pub proof fn frames_stay_sound(parts: [Part], tolerances: Tolerances, part: Size, vertex: Size) {
  require part < parts.size, vertex < parts[part].tangents.size

  claim if pack(parts, tolerances) returns mesh {
    (before, after) = (parts[part], mesh.parts[part].unpack())
    frames.is_sound(
      Frame { normal: before.normals[vertex], tangent: before.tangents[vertex] },
      Frame { normal: after.normals[vertex], tangent: after.tangents[vertex] },
    )
  }
}

// Tangents, light-map coordinates and their tolerances never change what the rest of a part unpacks
// to, or which of its triangles are listed.
pub proof fn lighting_changes_nothing_else(
  parts: [Part],
  tolerances: Tolerances,
  others: [Part],
  other_tolerances: Tolerances,
  part: Size,
) {
  require part < parts.size, part < others.size
  require identical(parts[part].positions, others[part].positions)
  require identical(parts[part].normals, others[part].normals)
  require identical(parts[part].uvs, others[part].uvs)
  require parts[part].triangles == others[part].triangles
  require identical(tolerances.position, other_tolerances.position)
  require identical(tolerances.normal_degrees, other_tolerances.normal_degrees)
  require identical(tolerances.uv, other_tolerances.uv)

  claim if pack(parts, tolerances) returns mesh and pack(others, other_tolerances) returns other {
    (a, b) = (mesh.parts[part].unpack(), other.parts[part].unpack())
    a.positions == b.positions
      and identical(a.normals, b.normals)
      and a.uvs == b.uvs
      and a.triangles == b.triangles
  }

  claim if pack(parts, tolerances) returns mesh and pack(others, other_tolerances) returns other {
    every listed in mesh.damaged { listed.part != part or other.damaged.has(listed) }
  }
}

// The packer judges a triangle without unpacking it, but by the very corners that it unpacks to.
pub proof fn damage_is_to_what_unpacks(
  parts: [Part],
  tolerances: Tolerances,
  part: Size,
  triangle: Size,
) {
  require part < parts.size, triangle < parts[part].triangles.size

  claim if pack(parts, tolerances) returns mesh {
    (packed, corners) = (mesh.parts[part], parts[part].triangles[triangle])
    judged = damage.snap(damage.corners_of(parts[part].positions, corners), packed.positions.step)
    every k in 0..3 { judged[k] == packed.unpack().positions[corners[k]] }
  }

  if pack(parts, tolerances) returns mesh {
    corners = parts[part].triangles[triangle]
    after = mesh.parts[part].unpack().positions
    corners_snap(
      damage.corners_of(parts[part].positions, corners),
      damage.corners_of(after, corners),
      mesh.parts[part].positions.step,
      tolerances.position,
    )
  }
}

// Any part loads just as it was saved, so the rules above also hold of parts that were stored
// apart.
pub proof fn saved_parts_load(part: PackedPart) {
  claim identical(PackedPart.load(part.save()), some(part))
}

// If any one byte has changed since a part was saved, it doesn't load.
pub proof fn changed_parts_dont_load(part: PackedPart, damaged: [u8], at: Size, byte: u8) {
  claim if at < part.save().size
      and byte != part.save()[at]
      and damaged == part.save().with_item_at(at, byte) {
    PackedPart.load(damaged) is none
  }

  saved = part.save()
  if at < saved.size and byte != saved[at] { saving.change_shows(saved, at, byte) }
}

spec fn follows_formula<n>(points: Points<n>, vertex: Size, value: [F32; n]) -> Bool {
  require vertex < points.buffer.count

  codes = points.buffer.codes(vertex)
  every axis in 0..n {
    identical(value[axis], points.origin[axis] + F32(codes[axis]) * points.step)
  }
}

spec fn squared_gap(before: F32, after: F32) -> F64 {
  (F64(after) - F64(before)) * (F64(after) - F64(before))
}

// `unpack_into` gives what `unpack` does, whatever was in the room before.
pub fn fills_positions(part: PackedPart, edit room: [[F32; 3]]) {
  require room.size == part.positions.buffer.count

  claim identical(room, part.unpack().positions)

  part.positions.unpack_into(edit room)
}

pub fn fills_normals(part: PackedPart, edit room: [[F32; 3]]) {
  require room.size == (part.normals?.buffer.count else 0)

  claim identical(room, part.unpack().normals)

  if part.normals is some(normals) { normals.unpack_into(edit room) }
}

pub fn fills_uvs(part: PackedPart, edit room: [[F32; 2]]) {
  require room.size == (part.uvs?.buffer.count else 0)

  claim identical(room, part.unpack().uvs)

  if part.uvs is some(uvs) { uvs.unpack_into(edit room) }
}

pub fn fills_tangents(part: PackedPart, edit room: [[F32; 4]]) {
  require room.size == (part.tangents?.buffer.count else 0)

  claim identical(room, part.unpack().tangents)

  if part.tangents is some(tangents) { tangents.unpack_into(edit room) }
}

pub fn fills_light_map_uvs(part: PackedPart, edit room: [[F32; 2]]) {
  require room.size == (part.light_map_uvs?.buffer.count else 0)

  claim identical(room, part.unpack().light_map_uvs)

  if part.light_map_uvs is some(uvs) { uvs.unpack_into(edit room) }
}
