// Worked examples of parts that have their own position tolerance.

import bytes
import meshquant { DamagedTriangle, PackedPart, Part, Tolerances }
import ./helpers { over }
import ./packing { packed, refusal_of }
import ./samples { at, field, porch, ridge, rock }

const coarse = Tolerances { position: 0.02 }

const key = Part {
  positions: [[3.001, 1.0, 3.0], [3.001, 1.0, 3.004], [3.005, 1.0, 3.0]],
  triangles: [[0, 1, 2]],
}

test "a looser part takes fewer bits, and leaves the others as they were" {
  mesh = packed([field, porch, at(rock, 0.02)])
  positions = mesh.parts[2].positions
  expect positions.step == 1.0 / 64.0 and positions.buffer.widths == [9, 7, 8]
  expect positions.unpack() == over([[659, 13, 326], [659, 109, 474], [954, 13, 326]], 64)

  (saved_field, saved_porch) = (mesh.parts[0].save(), mesh.parts[1].save())
  expect saved_field.size == 79 and saved_field.ends_with([0xfb, 0x79, 0x3c, 0xcc])
  expect saved_porch.size == 131 and saved_porch.ends_with([0x0e, 0x63, 0xf3, 0x13])
}

test "a part with no tolerance of its own uses the mesh's" {
  mesh = packed([field, porch, rock])
  positions = mesh.parts[2].positions
  expect positions.step == 1.0 / 1024.0 and positions.buffer.widths == [13, 11, 12]
  expect packed([field, porch, at(rock, 0.001)]) == mesh
}

test "a triangle is judged at its own part's tolerance" {
  collapsed: List<DamagedTriangle> = [DamagedTriangle { part: 1, triangle: 0, damage: :collapsed }]
  expect packed([rock, key], coarse).damaged == collapsed
  expect packed([rock, at(key, 0.02)]).damaged == collapsed

  mesh = packed([rock, at(key, 0.0001)], coarse)
  expect mesh.damaged.is_empty()
  expect mesh.parts.map(part => part.positions.buffer.widths) == [[9, 7, 8], [7, 0, 7]]
  expect mesh.parts[1].unpack().positions
    == over([[49_168, 16_384, 49_152], [49_168, 16_384, 49_218], [49_234, 16_384, 49_152]], 16_384)
}

test "a part that's too wide for the mesh's tolerance fits at its own" {
  expect refusal_of([key, ridge])
    == "part 1, vertex 2: its position is too far from the rest of its part for 24 bits at this tolerance"

  mesh = packed([key, at(ridge, 0.02)])
  expect mesh.parts.map(part => part.positions.buffer.widths) == [[3, 0, 3], [21, 11, 12]]
  expect mesh.parts[1].unpack() == ridge
}

test "the other tolerances stay the mesh's" {
  mesh = packed([porch, Part { ..at(rock, 0.02), normals: porch.normals, uvs: porch.uvs }])
  expect mesh.parts[1].normals?.buffer.widths == [8, 8]
  expect mesh.parts[1].uvs?.buffer.widths == [14, 14]

  (new_porch, new_rock) = (mesh.parts[0].unpack(), mesh.parts[1].unpack())
  expect new_rock.normals == new_porch.normals and new_rock.uvs == new_porch.uvs
}

test "a part's own tolerance has to be above zero, before any other fault of that part" {
  bad = at(rock, each(0.0, -1.0, F64.nan()))
  part = each(
    bad,
    Part { ..bad, normals: porch.normals[..2] },
    Part { ..bad, positions: [], triangles: [] },
  )

  expect refusal_of([key, part]) == "part 1: its position tolerance isn't above zero"

  var lost_key = key
  lost_key.positions[0][1] = F32.nan()
  expect refusal_of([lost_key, part]) == "part 0, vertex 0: its position isn't finite"
}

test "the mesh's tolerance is judged first, even if no part uses it" {
  expect refusal_of([at(key, each(0.02, 0.0)), at(rock, 0.02)], Tolerances { position: 0.0 })
    == "the position tolerance isn't above zero"
}

test "a part's own tolerance isn't stored" {
  part = packed([field, porch, at(rock, 0.02)]).parts[2]
  saved = part.save()
  expect saved.size == 79 and saved.ends_with([0xc7, 0x42, 0x5d, 0x8a])
  expect saved == packed([rock], coarse).parts[0].save()
  expect PackedPart.load(saved) == part and bytes.try_decode<PackedPart>(bytes.encode(part)) == part

  unpacked = part.unpack()
  expect unpacked.position_tolerance is none
  expect packed([unpacked]).parts[0].positions.step == 1.0 / 1024.0
}

// It meets the field at the field's vertex 0.
const meadow = Part {
  positions: [[-900.3, 0.0, 0.0], [-30_000.0, 0.0, 0.0], [-900.3, 0.0, 7.7]],
  triangles: [[0, 1, 2]],
}

test "a looser part stays sealed to a tighter one, and its other neighbors don't pay" {
  mesh = packed([at(meadow, 0.02), at(field, 0.02), porch])
  expect mesh.parts[0] == packed([meadow], coarse).parts[0]
  expect mesh.parts[2] == packed([porch]).parts[0]

  after = mesh.parts.map(part => part.unpack().positions)
  expect after[1] == [after[0][0], after[2][1], after[2][0]]
  expect mesh.parts[1].positions.step == 1.0 / 1024.0
}

test "a triangle on a seam is judged where its corners really land" {
  expect packed([key, at(key, 0.02)]).damaged.is_empty()

  // Only vertex 0 is shared. The others would stay apart on the finer grid, but aren't put on it.
  tip = Part { positions: key.positions[..1], triangles: [] }
  mesh = packed([tip, at(key, 0.02)])
  expect mesh.parts[1].positions.step == 1.0 / 1024.0
  expect mesh.damaged == [DamagedTriangle { part: 1, triangle: 0, damage: :collapsed }]
}

test "a seam that a part is too wide to meet is refused" {
  expect refusal_of([field, at(meadow, 0.02)])
    == "part 1, vertex 0: its position is shared with part 0, which is tighter, and its own part is too wide for 24 bits at that tolerance"

  unlit = Part { ..at(meadow, 0.02), normals: List.filled(3, [0.0; 3]) }
  expect packed([field, unlit]) fails :tight_seam(_)
  expect packed([at(field, 0.0001), meadow]) fails :bad_vertex(_)
}

test "a bad tolerance isn't blamed on a part that it touches" {
  expect refusal_of([at(meadow, 0.02), at(field, each(0.0, -1.0, F64.nan()))])
    == "part 1: its position tolerance isn't above zero"
}

test "separate calls meet only where the tightest tolerance is the same in both" {
  porch_corner = packed([porch]).parts[0].unpack().positions[0]
  expect packed([at(field, 0.001)], coarse).parts[0].unpack().positions[2] == porch_corner
  expect packed([at(field, 0.02), porch]).parts[0].unpack().positions[2] == porch_corner
  expect packed([at(field, 0.02)]).parts[0].unpack().positions[2] != porch_corner
}
