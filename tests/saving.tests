// Parts that the first release saved still load, by themselves and inside a caller's types.

import bytes { Bytes }
import codec
import meshquant { Directions, PackedPart, Part, Points, Tolerances }

// PackedPart as the first release declared it.
data FirstPart is Bytes {
  positions: Points<3>,
  normals: Directions?,
  uvs: Points<2>?,
  triangles: List<[u32; 3]>,
}

fn as_first(part: PackedPart) -> FirstPart {
  FirstPart {
    positions: part.positions,
    normals: part.normals,
    uvs: part.uvs,
    triangles: part.triangles,
  }
}

fn packed(part: Part) -> PackedPart {
  meshquant.pack([part], Tolerances { position: 0.001 }).parts[0]
}

const porch = Part {
  positions: [[0.5, 0.0, 0.0], [0.5, 0.0, 2.0], [1.5, 0.0, 0.0]],
  normals: [[0.0, 1.0, 0.0], [0.0, 0.0, -1.0], [1.0, 0.0, 0.0]],
  uvs: [[0.0, 0.0], [0.0, 1.0], [1.0, 0.0]],
  triangles: [[0, 1, 2], [2, 1, 0]],
}

// The first release's program wrote these bytes.
const saved_porch = [
  "84e7ab35c9a3d6aaeb62430001024302010081249d833604b5b545e4420808507ffefefefe7f000000000000",
  "0000000003833043249d4bddf0030000003f0000000000000000833604b5b545e4430b000c54000000000020",
  "000100000000000000000000000003e10000803a833043249d4bddf0020000000000000000833604b5b545e4",
  "420e0e54000000000000800020000000000000000000000003e100000039",
]

test "a file from the first release loads" {
  saved = codec.from_hex(saved_porch.join("")) else panic("it's hex")
  expect bytes.try_decode<PackedPart>(saved)?.unpack() == porch
  expect bytes.encode(as_first(packed(porch))) == saved
}

// A list of records is written in another way than the records are one by one.
test "a list of parts from the first release loads, with indices of any size" {
  wide = Part {
    positions: List.filled(70_000, [0.0; 3]),
    triangles: [[0, 1, 255], [0, 256, 65_535], [65_536, 2, 69_999]],
  }

  parts: List<PackedPart> = [packed(porch), packed(wide), packed(Part { ..porch, triangles: [] })]
  expect bytes.try_decode<List<PackedPart>>(bytes.encode(parts.map(as_first))) == parts
  expect bytes.try_decode<List<PackedPart>>(bytes.encode(parts)) == parts
}

test "an index with no vertex is rejected in a file from the first release" {
  broken = FirstPart { ..as_first(packed(porch)), triangles: [[0, 1, 2], [0, 3, 1]] }
  expect bytes.try_decode<PackedPart>(bytes.encode(broken)) is none
}
