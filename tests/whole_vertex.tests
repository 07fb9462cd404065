// Worked examples of parts that have tangents and light-map coordinates.

import bytes
import meshquant { PackedPart, Part, Tolerances }
import ./helpers { over }
import ./packing { millimeter, packed_alone, refusal_of }
import ./samples { field, full_porch, porch }

test "parts of one mesh may have different kinds of data" {
  mesh = meshquant.pack([field, full_porch], millimeter)
  part = mesh.parts[1]
  tangents = part.tangents else panic("the porch has tangents")
  expect tangents.buffer.widths == [8, 8, 1]
  expect [0, 1, 2].map(i => tangents.buffer.codes(i))
    == [[254, 127, 0], [254, 254, 1], [200, 73, 0]]
  expect part.unpack().tangents
    == [[1.0, 0.0, 0.0, 1.0], [0.0, 0.0, -1.0, -1.0], [0.8039472, -0.5947007, 0.0, 1.0]]
  expect part.light_map_uvs?.buffer.widths == [12, 10]
  expect part.unpack().light_map_uvs == over([[819, 1638], [819, 2458], [2867, 1638]], 8192)

  expect mesh.parts[0].tangents is none and mesh.parts[0].light_map_uvs is none
  expect mesh.parts[0] == packed_alone(field)
  expect PackedPart { ..part, tangents: none, light_map_uvs: none } == packed_alone(porch)
}

test "each kind has its own tolerance" {
  tolerances = Tolerances { ..millimeter, tangent_degrees: 4.0, light_map_uv: 0.01 }
  part = packed_alone(full_porch, tolerances)
  expect part.tangents?.buffer.widths == [6, 6, 1] and part.tangents?.buffer.codes(2) == [49, 18, 0]
  expect part.light_map_uvs?.buffer.widths == [6, 4]
  expect part.unpack().light_map_uvs == over([[13, 26], [13, 38], [45, 26]], 128)
  expect part.normals?.buffer.widths == [8, 8] and part.uvs?.buffer.widths == [14, 14]

  bare = Part { ..full_porch, normals: [], tangents: [], uvs: [] }
  expect packed_alone(bare, tolerances).light_map_uvs == part.light_map_uvs
}

test "the defaults don't follow the other tolerances" {
  part = packed_alone(full_porch, Tolerances { position: 0.1, normal_degrees: 4.0, uv: 0.01 })
  expect part.tangents == packed_alone(full_porch).tangents
  expect part.light_map_uvs == packed_alone(full_porch).light_map_uvs
}

test "a tolerance has to be above zero, even if it's unused" {
  (bad, part) = (each(0.0, -1.0, F64.nan()), each(field, full_porch))
  var tolerances = Tolerances { ..millimeter, light_map_uv: bad }
  expect refusal_of([part], tolerances) == "the light-map coordinate tolerance isn't above zero"
  tolerances.tangent_degrees = bad
  expect refusal_of([part], tolerances) == "the tangent tolerance isn't above zero"
  tolerances.uv = bad
  expect refusal_of([part], tolerances) == "the texture coordinate tolerance isn't above zero"
}

fn with_tangent(vertex: Size, tangent: [F32; 4]) -> Part {
  var part = full_porch
  part.tangents[vertex] = tangent
  part
}

const in_line =
  "part 0, vertex 1: its tangent is too nearly in line with its normal at these tolerances"

const fine_tangents = Tolerances { ..millimeter, tangent_degrees: 0.01 }

test "a frame that collapses is refused" {
  narrow = with_tangent(1, [0.001, 1.0, 0.0, 1.0])
  expect refusal_of([narrow]) == in_line
  expect refusal_of([narrow], fine_tangents) == "accepted"

  flat = with_tangent(1, [0.0, -3.0, 0.0, 1.0])
  expect refusal_of([flat]) == in_line and refusal_of([flat], fine_tangents) == in_line
}

test "a frame that turns around is refused" {
  var part = with_tangent(1, [0.001, 1.0, 0.0, 1.0])
  part.normals[1] = [0.003, 1.0, 0.0]
  expect refusal_of([part], fine_tangents) == in_line
  expect refusal_of([part], Tolerances { ..fine_tangents, normal_degrees: 0.01 }) == "accepted"

  part.tangents[1] = [0.005, 1.0, 0.0, 1.0]
  expect refusal_of([part], fine_tangents) == "accepted"
}

test "a frame that was flat is refused, even if packing would open it" {
  var part = with_tangent(1, [0.6, 0.8, 0.0, 1.0])
  part.normals[1] = [0.6, 0.8, 0.0]
  expect refusal_of([part], fine_tangents) == in_line
}

test "each fault of the tangents has its words" {
  expect refusal_of([Part { ..full_porch, normals: [] }]) == "part 0 has tangents but no normals"
  expect refusal_of([Part { ..full_porch, tangents: full_porch.tangents[..1] }])
    == "part 0 has 1 tangent for 3 vertices"
  expect refusal_of([with_tangent(2, [0.8, -0.6, 0.0, each(F32.nan(), 0.0, 0.5)])])
    == "part 0, vertex 2: its tangent has a handedness that isn't 1 or -1"
  expect refusal_of([with_tangent(1, [0.0, 0.0, 0.0, 1.0])])
    == "part 0, vertex 1: its tangent has no length"
  expect refusal_of([full_porch], Tolerances { ..millimeter, tangent_degrees: 1e-9 })
    == "part 0, vertex 2: its tangent needs more than 24 bits at this tolerance"
}

test "light-map coordinates are refused as texture coordinates are" {
  var part = full_porch
  part.light_map_uvs[1] = [3000.0, 0.3]
  expect refusal_of([part])
    == "part 0, vertex 1: its light-map coordinate is too far from the rest of its part for 24 bits at this tolerance"

  part.light_map_uvs = full_porch.light_map_uvs[..2]
  expect refusal_of([part]) == "part 0 has 2 light-map coordinates for 3 vertices"
}

test "the older kinds' faults come first, then the tangents', and then the light map's" {
  var part = full_porch
  part.light_map_uvs[0][0] = F32.nan()
  part.tangents[1][0] = F32.nan()
  part.uvs[2][0] = F32.nan()
  expect refusal_of([part]) == "part 0, vertex 2: its texture coordinate isn't finite"
  part.uvs = full_porch.uvs
  expect refusal_of([part]) == "part 0, vertex 1: its tangent isn't finite"
  part.tangents = full_porch.tangents
  expect refusal_of([part]) == "part 0, vertex 0: its light-map coordinate isn't finite"
}

test "that order covers whole lists, and a frame is the tangents' last fault" {
  var part = Part { ..porch, normals: [], tangents: [[0.0; 4]], light_map_uvs: [[0.0; 2]] }
  part.uvs[2][0] = F32.nan()
  expect refusal_of([part]) == "part 0, vertex 2: its texture coordinate isn't finite"
  part.uvs = porch.uvs
  expect refusal_of([part]) == "part 0 has tangents but no normals"
  part.normals = porch.normals
  expect refusal_of([part]) == "part 0 has 1 tangent for 3 vertices"

  // The last two frames are broken.
  part.tangents = [[1.0, 0.0, 0.0, 1.0], [0.0, 1.0, 0.0, 1.0], [0.6, 0.8, 0.0, 0.0]]
  expect refusal_of([part]) == "part 0, vertex 2: its tangent has a handedness that isn't 1 or -1"
  part.tangents[2][3] = 1.0
  expect refusal_of([part], Tolerances { ..millimeter, tangent_degrees: 1e-9 })
    == "part 0, vertex 2: its tangent needs more than 24 bits at this tolerance"
  expect refusal_of([part]) == in_line
  part.tangents = full_porch.tangents
  expect refusal_of([part]) == "part 0 has 1 light-map coordinate for 3 vertices"
}

test "both ways of storing keep every kind, and the checksum covers them" {
  part = packed_alone(
    each(full_porch, Part { ..full_porch, tangents: [] }, Part { ..full_porch, light_map_uvs: [] })
  )
  expect bytes.try_decode<PackedPart>(bytes.encode(part)) == part
  expect PackedPart.load(bytes.encode(part)) == part

  var saved = part.save()
  expect PackedPart.load(saved) == part
  expect PackedPart.load(concat([saved, [0]])) is none
  for at in 0..saved.size {
    expect PackedPart.load(saved[..at]) is none
    for bit in 0..8 {
      saved[at] ^= u8(1) << bit
      expect PackedPart.load(saved) is none
      saved[at] ^= u8(1) << bit
    }
  }
}

test "a part with only the older kinds saves to the bytes that it always did" {
  saved = packed_alone(porch).save()
  expect saved.size == 131 and saved.ends_with([0x0e, 0x63, 0xf3, 0x13])
  expect PackedPart.load(saved) is some(part)
    and part.tangents is none
    and part.light_map_uvs is none
}
