// Rules about several calls. Each is stated on the calls that a user makes.

import ./meshquant { PackedPart }

// `unpack_into` gives what `unpack` does, whatever was in the room before.
pub fn fills_positions(part: PackedPart, edit room: [[F32; 3]]) {
  require room.size == part.positions.buffer.count

  claim identical(room, part.unpack().positions)

  part.positions.unpack_into(edit room)
}

pub fn fills_normals(part: PackedPart, edit room: [[F32; 3]]) {
  require room.size == (part.normals?.buffer.count else 0)

  claim identical(room, part.unpack().normals)

  if part.normals is some(normals) { normals.unpack_into(edit room) }
}

pub fn fills_uvs(part: PackedPart, edit room: [[F32; 2]]) {
  require room.size == (part.uvs?.buffer.count else 0)

  claim identical(room, part.unpack().uvs)

  if part.uvs is some(uvs) { uvs.unpack_into(edit room) }
}
