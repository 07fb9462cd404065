import ./tests/packing { millimeter, refusal_of }
import ./tests/samples { bare_porch, triangle }

// A wall between two x coordinates. Vertices 0 and 3 are on its left, and 1 and 2 on its right.
fn wall(left: F32, right: F32) -> Part {
  Part {
    positions: [[left, 0.1, 0.3], [right, 0.1, 0.3], [right, 2.7, 0.3], [left, 2.7, 0.3]],
    normals: List.filled(4, [0.0, 0.0, 1.0]),
    uvs: [[0.0, 0.0], [1.0, 0.0], [1.0, 1.0], [0.0, 1.0]],
    triangles: [[2, 3, 0], [0, 1, 2]],
  }
}

// A faulty part goes second, so that a refusal can't name it by saying part 0.
fn after_sound_wall(part: Part) -> List<Part> { [wall(0.0, 1.0), part] }

test "a small part stays sealed to a large one" {
  mesh = pack([wall(-900.3, 0.7), wall(0.7, 0.9)], millimeter)
  expect mesh.parts[0].positions.buffer.widths == [20, 12, 0]
  expect mesh.parts[1].positions.buffer.widths == [8, 12, 0]

  (large, small) = (mesh.parts[0].unpack(), mesh.parts[1].unpack())
  expect large.positions[1] == small.positions[0] and large.positions[2] == small.positions[3]
  expect small.triangles == [[2, 3, 0], [0, 1, 2]]
  expect small.normals == wall(0.7, 0.9).normals and small.uvs == wall(0.7, 0.9).uvs
}

test "a mesh, a part or an attribute may be empty" {
  expect pack([], millimeter).parts.is_empty()

  empty = Part { positions: [], triangles: [] }
  expect pack([empty], millimeter).parts[0].unpack() == empty
  expect pack([Part { ..wall(0.0, 1.0), uvs: [] }], millimeter).parts[0].uvs is none
  expect pack([Part { ..wall(0.0, 1.0), normals: [] }], millimeter).parts[0].normals is none
}

test "texture coordinates may lie outside the texture" {
  tiled = Part { ..wall(0.0, 1.0), uvs: [[-8.0, 0.5], [24.0, 0.5], [24.0, 3.25], [-8.0, 3.25]] }
  expect pack([tiled], millimeter).parts[0].unpack().uvs == tiled.uvs
}

test "a tolerance has to be above zero" {
  bad = each(0.0, -1.0, F64.nan())
  expect pack([], Tolerances { position: bad }) fails :bad_tolerance(:position)
  expect pack([], Tolerances { ..millimeter, normal_degrees: bad }) fails :bad_tolerance(:normal)
  expect refusal_of(after_sound_wall(wall(1.0, 2.0)), Tolerances { ..millimeter, uv: bad })
    == "the texture coordinate tolerance isn't above zero"
}

test "a refusal names the vertex" {
  var stray = wall(1.0, 2.0)
  stray.positions[2][1] = -20_000.0
  expect refusal_of(after_sound_wall(stray))
    == "part 1, vertex 2: its position is too far from the rest of its part for 24 bits at this tolerance"

  var unlit = wall(1.0, 2.0)
  unlit.normals[1] = [0.0, 0.0, 0.0]
  expect refusal_of(after_sound_wall(unlit)) == "part 1, vertex 1: its normal has no length"

  var unmapped = wall(1.0, 2.0)
  unmapped.uvs[3][0] = F32.nan()
  expect refusal_of(after_sound_wall(unmapped))
    == "part 1, vertex 3: its texture coordinate isn't finite"
}

test "the first axis that doesn't fit names the vertex" {
  fault = "its position is too far from the rest of its part for 24 bits at this tolerance"
  expect refusal_of([triangle([0.0; 3], [20_000.0, 0.0, 0.0], [0.0, 90_000.0, 0.0])])
    == "part 0, vertex 1: {fault}"
  expect refusal_of([triangle([0.0; 3], [0.0, 20_000.0, 0.0], [90_000.0, 0.0, 0.0])])
    == "part 0, vertex 2: {fault}"
}

test "a part's lists have to fit together" {
  short = Part { ..wall(1.0, 2.0), uvs: [[0.0, 0.0]] }
  expect refusal_of(after_sound_wall(short)) == "part 1 has 1 texture coordinate for 4 vertices"

  long = Part { ..wall(1.0, 2.0), normals: List.filled(5, [0.0, 0.0, 1.0]) }
  expect refusal_of(after_sound_wall(long)) == "part 1 has 5 normals for 4 vertices"

  dangling = Part { ..wall(1.0, 2.0), triangles: [[0, 1, 2], [0, 1, 3], [0, 4, 1]] }
  expect refusal_of(after_sound_wall(dangling)) == "part 1, triangle 2: there's no vertex 4"
}

test "damaged triangles are listed, and keep their places" {
  // On a grid of 1, vertex 2 crosses the line from 0 to 1, and vertex 3 lands on vertex 0.
  slivers = Part {
    positions: [
      [0.0, 0.0, 0.0],
      [10.0, 1.0, 0.0],
      [3.0, 0.4, 0.0],
      [0.1, 0.3, 0.0],
      [0.0, 5.0, 0.0],
    ],
    triangles: [[0, 1, 4], [0, 1, 2], [0, 0, 1], [0, 1, 3]],
  }

  mesh = pack([wall(0.0, 1.0), slivers], Tolerances { position: 1.0 })
  expect mesh.damaged == [
    DamagedTriangle { part: 1, triangle: 1, damage: :flipped },
    DamagedTriangle { part: 1, triangle: 3, damage: :collapsed },
  ]
  expect mesh.parts[1].triangles == slivers.triangles
}

test "only positions are judged for damage" {
  speck = Part { ..bare_porch, uvs: [[0.0, 0.0], [0.0, 0.00001], [0.00001, 0.0]] }
  mesh = pack([speck], millimeter)
  expect mesh.parts[0].uvs?.buffer.widths == [0, 0]
  expect mesh.parts[0].unpack().uvs == [[0.0; 2]; 3] and mesh.damaged.is_empty()
}

test "a saved part loads as it was, and not if it's cut short" {
  packed = pack([wall(0.7, 0.9)], millimeter).parts[0]
  saved = bytes.encode(packed)
  expect bytes.try_decode<PackedPart>(saved) == packed
  for size in 0..saved.size { expect bytes.try_decode<PackedPart>(saved[..size]) is none }
}

test "a damaged file is rejected, or unpacks to lists that fit together" {
  saved = bytes.encode(pack([wall(0.7, 0.9)], millimeter).parts[0])
  for bit in 0..saved.size * 8 {
    var damaged = copy saved
    damaged[bit / 8] ^= u8(1) << (bit % 8)
    packed = bytes.try_decode<PackedPart>(damaged) else continue
    part = packed.unpack()
    expect [part.normals.size, part.uvs.size].all(size => size == 0 or size == part.positions.size)
    expect part.triangles.all(corners => corners.all(vertex => vertex < part.positions.size))
  }
}

// The parts are large enough to be shared among the cores.
test "of several faults, the one in the first part is refused" {
  var parts = List.filled(4, Part { positions: List.filled(5000, [0.0; 3]), triangles: [] })
  parts[1].positions[4999][2] = F32.nan()
  parts[2].triangles.push([0, 1, 5000])
  parts[3].uvs.push([0.0, 0.0])
  expect pack(parts, millimeter) fails :bad_vertex(BadVertex { part: 1, vertex: 4999, .. })
  expect pack(parts[2..], millimeter) fails :missing_vertex(MissingVertex { part: 0, .. })
}
