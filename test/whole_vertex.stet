// Takes a part of a million vertices, with every kind of data, through each call on several cores.

import bytes
import codec
import meshquant { PackedPart, Part }
import sha256
import /tests/packing { packed_alone, refusal_of }
import /tests/samples { terrain }
import ./checks { check }

const side = 1000

// This was taken with STET_CORES=1.
const digest_on_one_core = "432d055811a3c72d84ee5b8a64aa8f22f12c8d2f7315087fd24da67aa602eea6"

fn main() {
  var given = lit_terrain()
  packed = packed_alone(given)
  saved = packed.save()
  digest = codec.hex(sha256.sha256(saved))
  check(digest == digest_on_one_core, "the saved bytes have the digest {digest}")
  check(PackedPart.load(saved) == packed, "the part changed as it was saved")
  check(bytes.try_decode<PackedPart>(bytes.encode(packed)) == packed, "`bytes` changed the part")
  check_unpacking(given, packed)

  for vertex in [400_000, 900_000] { given.tangents[vertex] = [0.0, 1.0, 0.0, 1.0] }
  expected =
    "part 0, vertex 400000: its tangent is too nearly in line with its normal at these tolerances"
  check(refusal_of([given]) == expected, "the first broken frame wasn't named")

  // Another core refuses this part long before the terrain's frames are judged.
  unlit = Part { positions: [[0.0; 3]], tangents: [[1.0; 4]], triangles: [] }
  check(refusal_of([given, unlit]) == expected, "the first part wasn't named")
}

fn check_unpacking(given: Part, packed: PackedPart) {
  after = packed.unpack()
  check(after.tangents == given.tangents, "a tangent changed")
  check(after.light_map_uvs == given.light_map_uvs, "a light-map coordinate changed")

  var tangents = List.filled(side * side, [F32.nan(); 4])
  var uvs = List.filled(side * side, [F32.nan(); 2])
  if packed.tangents is some(stored) { stored.unpack_into(edit tangents) }
  if packed.light_map_uvs is some(stored) { stored.unpack_into(edit uvs) }
  check(
    tangents == given.tangents and uvs == given.light_map_uvs,
    "`unpack_into` gave other values",
  )
}

// Its tangents lie along an axis, and its light-map coordinates on their grid, so neither moves.
fn lit_terrain() -> Part {
  var part = terrain(side)
  for vertex in 0..side * side {
    part.normals.push([0.0, 1.0, 0.0])
    part.tangents.push([1.0, 0.0, 0.0, if vertex % 3 == 0 { -1.0 } else { 1.0 }])
    part.light_map_uvs.push([F32(vertex % side) / 1024.0, F32(vertex / side) / 2048.0])
  }

  part
}
