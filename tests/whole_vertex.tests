// Worked examples of parts that have light-map coordinates.

import bytes
import meshquant { PackedPart, Part, Tolerances }

const millimeter = Tolerances { position: 0.001 }

// These two are README.md's.
const field = Part {
  positions: [[-900.3, 0.0, 0.0], [0.7, 0.0, 2.1], [0.7, 0.0, 0.0]],
  triangles: [[0, 1, 2]],
}

const porch = Part {
  positions: [[0.7, 0.0, 0.0], [0.7, 0.0, 2.1], [1.5, 0.0, 0.0]],
  normals: [[0.0, 1.0, 0.0], [0.0, 1.0, 0.0], [0.6, 0.8, 0.0]],
  uvs: [[0.0, 0.0], [0.0, 1.0], [1.0, 0.0]],
  triangles: [[0, 1, 2]],
}

const full_porch = Part { ..porch, light_map_uvs: [[0.1, 0.2], [0.1, 0.3], [0.35, 0.2]] }

fn packed(part: Part, tolerances: Tolerances = millimeter) -> PackedPart {
  meshquant.pack([part], tolerances).parts[0]
}

fn refusal_of(part: Part, tolerances: Tolerances = millimeter) -> Text {
  _ = packed(part, tolerances) catch refusal { return "{refusal}" }
  "accepted"
}

fn over(points: [[F32; 2]], divisor: F32) -> List<[F32; 2]> {
  points.map(([u, v]) => [u / divisor, v / divisor])
}

test "parts of one mesh may have different kinds of data" {
  mesh = meshquant.pack([field, full_porch], millimeter)
  part = mesh.parts[1]
  expect part.light_map_uvs?.buffer.widths == [12, 10]
  expect part.unpack().light_map_uvs == over([[819, 1638], [819, 2458], [2867, 1638]], 8192)

  expect mesh.parts[0].light_map_uvs is none
  expect mesh.parts[0] == packed(field)
  expect PackedPart { ..part, light_map_uvs: none } == packed(porch)
}

test "each kind has its own tolerance" {
  tolerances = Tolerances { ..millimeter, light_map_uv: 0.01 }
  part = packed(full_porch, tolerances)
  expect part.light_map_uvs?.buffer.widths == [6, 4]
  expect part.unpack().light_map_uvs == over([[13, 26], [13, 38], [45, 26]], 128)
  expect part.normals?.buffer.widths == [8, 8] and part.uvs?.buffer.widths == [14, 14]

  bare = Part { ..full_porch, normals: [], uvs: [] }
  expect packed(bare, tolerances).light_map_uvs == part.light_map_uvs
}

test "the defaults don't follow the other tolerances" {
  part = packed(full_porch, Tolerances { position: 0.1, normal_degrees: 4.0, uv: 0.01 })
  expect part.light_map_uvs == packed(full_porch).light_map_uvs
}

test "a tolerance has to be above zero, even if it's unused" {
  (bad, part) = (each(0.0, -1.0, F64.nan()), each(field, full_porch))
  var tolerances = Tolerances { ..millimeter, light_map_uv: bad }
  expect refusal_of(part, tolerances) == "the light-map coordinate tolerance isn't above zero"
  tolerances.uv = bad
  expect refusal_of(part, tolerances) == "the texture coordinate tolerance isn't above zero"
}

test "light-map coordinates are refused as texture coordinates are" {
  var part = full_porch
  part.light_map_uvs[1] = [3000.0, 0.3]
  expect refusal_of(part)
    == "part 0, vertex 1: its light-map coordinate is too far from the rest of its part for 24 bits at this tolerance"

  part.light_map_uvs = full_porch.light_map_uvs[..2]
  expect refusal_of(part) == "part 0 has 2 light-map coordinates for 3 vertices"
}

test "both ways of storing keep every kind, and the checksum covers them" {
  part = packed(full_porch)
  expect bytes.try_decode<PackedPart>(bytes.encode(part)) == part
  expect PackedPart.load(bytes.encode(part)) == part

  var saved = part.save()
  expect PackedPart.load(saved) == part
  expect PackedPart.load(concat([saved, [0]])) is none
  for at in 0..saved.size {
    expect PackedPart.load(saved[..at]) is none
    for bit in 0..8 {
      saved[at] ^= u8(1) << bit
      expect PackedPart.load(saved) is none
      saved[at] ^= u8(1) << bit
    }
  }
}

test "a part with only the older kinds saves to the bytes that it always did" {
  saved = packed(porch).save()
  expect saved.size == 131 and saved.ends_with([0x0e, 0x63, 0xf3, 0x13])
  expect PackedPart.load(saved) is some(part) and part.light_map_uvs is none
}
