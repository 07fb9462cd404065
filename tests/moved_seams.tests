// Worked examples of the seams that a tighter part moves.

import meshquant { DamagedTriangle, PackedMesh, Part, Refusal, TightSeam }
import ./packing { packed, refusal_of }
import ./samples { at, bare_porch, field, loose, porch, prop, ridge, triangle }

const floor = triangle([0.0, 0.1, 0.0], [0.0, 0.1, 3.0], [3.0, 0.1, 0.0])

fn entries(mesh: PackedMesh) -> List<(Size, Size, Size)> {
  mesh.moved_seams.map(seam => (seam.part, seam.vertex, seam.moved_by))
}

// What each part's positions unpack to on one axis.
fn along(axis: Size, mesh: PackedMesh) -> List<List<F32>> {
  mesh.parts.map(part => part.unpack().positions.map(position => position[axis]))
}

test "a prop lists each loose part that a patch has to ship with it" {
  before = packed([loose(field), loose(porch)])
  expect entries(before) == []
  expect before.parts.map(part => part.positions.buffer.widths) == [[16, 0, 8], [6, 0, 8]]

  after = packed([loose(field), loose(porch), prop(0.7, 0.0, 0.0)])
  expect entries(after) == [(0, 2, 2), (1, 0, 2)]
  expect after.parts[..2].map(part => part.positions.buffer.widths) == [[20, 0, 12], [10, 0, 12]]

  expect entries(packed([field, porch, prop(0.7, 0.0, 0.0)])) == []
}

test "a patch that moves a prop needs both lists" {
  before = packed([loose(field), loose(bare_porch), prop(-900.3, 0.0, 0.0)])
  expect entries(before) == [(0, 0, 2)]
  expect along(0, before)[0][0] == -900.2998
    and before.parts[1].positions.buffer.widths == [6, 0, 8]

  after = packed([loose(field), loose(bare_porch), prop(0.7, 0.0, 2.1)])
  expect entries(after) == [(0, 1, 2), (1, 1, 2)]
  expect along(0, after)[0][0] == -900.296875
  expect after.parts[1].positions.buffer.widths == [10, 0, 12]
}

test "cutting off the strip along a seam keeps the saving" {
  rest = triangle([-900.3, 0.0, 0.0], [-0.3, 0.0, 2.1], [-0.3, 0.0, 0.0])
  strip = Part {
    positions: [[-0.3, 0.0, 0.0], [-0.3, 0.0, 2.1], [0.7, 0.0, 2.1], [0.7, 0.0, 0.0]],
    triangles: [[0, 1, 2], [0, 2, 3]],
  }

  mesh = packed([loose(rest), loose(strip), bare_porch])
  expect entries(mesh) == [(1, 2, 2)]
  expect mesh.parts[..2].map(part => part.positions.step) == [1.0 / 64.0, 1.0 / 1024.0]
  expect mesh.parts[..2].map(part => part.positions.buffer.widths) == [[16, 0, 8], [10, 0, 12]]
  expect along(0, mesh) == [
    [-900.296875, -0.296875, -0.296875],
    [-0.296875, -0.296875, 0.7001953, 0.7001953],
    [0.7001953, 0.7001953, 1.5],
  ]
}

test "a tighter part can spoil a mirror" {
  mirrored = loose(triangle([0.7, 0.0, 0.0], [-0.7, 0.0, 0.0], [0.0, 0.0, 1.0]))
  expect along(0, packed([mirrored])) == [[0.703125, -0.703125, 0.0]]

  mesh = packed([mirrored, prop(0.7, 0.0, 0.0)])
  expect along(0, mesh)[0] == [0.7001953, -0.703125, 0.0] and entries(mesh) == [(0, 0, 1)]
}

test "an infinite tolerance still keeps a seam shut" {
  unbounded = at(bare_porch, F64.infinity())
  alone = packed([unbounded])
  expect alone.parts[0].positions.buffer.widths == [0, 0, 0]
  expect alone.parts[0].unpack().positions == [[0.0; 3]; 3]
  expect alone.damaged == [DamagedTriangle { part: 0, triangle: 0, damage: :collapsed }]

  mesh = packed([unbounded, field])
  expect mesh.parts[0].unpack().positions
    == [[0.7001953, 0.0, 0.0], [0.7001953, 0.0, 2.0996094], [0.0, 0.0, 0.0]]
  expect mesh.damaged == [DamagedTriangle { part: 0, triangle: 0, damage: :flipped }]
  expect entries(mesh) == [(0, 0, 1)]
}

test "a part that's larger for being loose is listed" {
  touching = prop(each(0.0, -0.0), 0.1, 0.0)
  expect packed([floor, touching]).parts[0].positions.buffer.widths == [12, 0, 12]

  mesh = packed([loose(floor), touching])
  expect entries(mesh) == [(0, 0, 1)]
  expect mesh.parts[0].positions.buffer.widths == [12, 3, 12]
}

test "two parts that share several positions are listed once" {
  expect entries(packed([loose(field), porch])) == [(0, 1, 1)]
}

test "a part that's been given a finer step doesn't move its other neighbors" {
  mesh = packed([loose(field), loose(porch), prop(-900.3, 0.0, 0.0)])
  expect entries(mesh) == [(0, 0, 2)]
  expect mesh.parts[0].positions.step == 1.0 / 1024.0
  expect mesh.parts[1].positions.step == 1.0 / 64.0
}

test "a position that both grids put in one place isn't listed" {
  x: F32 = each(1.5, 1.5001)
  var stretched = loose(porch)
  stretched.positions[2][0] = x
  mesh = packed([stretched, prop(x, 0.0, 0.0)])
  expect entries(mesh) == [] and mesh.parts[0].positions.step == 1.0 / 64.0
}

test "the first part with the finest step moves a vertex" {
  parts: List<Part> = [loose(porch), prop(0.7, 0.0, 2.1), prop(0.7, 0.0, 0.0)]

  // 0.0009 has the same step as the mesh's 0.001.
  expect entries(packed(parts + [at(parts[2], 0.0009)])) == [(0, 0, 2), (0, 1, 1)]

  mesh = packed(parts + [at(parts[2], 0.0001)])
  expect entries(mesh) == [(0, 0, 3), (0, 1, 1), (2, 0, 3)]
  expect mesh.parts[0].positions.buffer.widths == [14, 0, 16]
}

test "edges that are nearly equal aren't shared or listed, until they're welded" {
  left = triangle([0.0, 0.0, 0.0], [0.7, 0.0, 1.0], [0.7, 0.0, 0.0])
  apart =
    packed([left, loose(triangle([0.70000005, 0.0, 0.0], [0.70000005, 0.0, 1.0], [1.5, 0.0, 0.0]))])
  expect entries(apart) == []
  expect along(0, apart) == [[0.0, 0.7001953, 0.7001953], [0.703125, 0.703125, 1.5]]

  welded = packed([left, loose(triangle([0.7, 0.0, 0.0], [0.7, 0.0, 1.0], [1.5, 0.0, 0.0]))])
  expect entries(welded) == [(1, 0, 0)]
  expect along(0, welded) == [[0.0, 0.7001953, 0.7001953], [0.7001953, 0.7001953, 1.5]]
}

test "a T-junction opens, and isn't listed" {
  mesh = packed([
    loose(triangle([0.0, 0.0, 0.0], [2.0, 0.016, 0.0], [0.0, 0.0, 2.0])),
    loose(triangle([0.0, 0.0, 0.0], [1.0, 0.008, 0.0], [0.0, 0.0, -2.0])),
  ])
  expect mesh.parts.map(part => part.unpack().positions[1])
    == [[2.0, 0.015625, 0.0], [1.0, 0.015625, 0.0]]
  expect entries(mesh) == [] and mesh.damaged.is_empty()
}

fn flat(y: F32) -> Part { triangle([0.0, y, 0.0], [0.0, y, 3.0], [3.0, y, 0.0]) }

test "a loose floor can rise through a rug unlisted, unless their tolerances fit between them" {
  near = packed([loose(flat(0.008)), flat(0.012)])
  expect entries(near) == [] and along(1, near) == [[0.015625; 3], [0.01171875; 3]]

  far = packed([loose(flat(0.008)), flat(0.03)])
  expect along(1, far) == [[0.015625; 3], [0.030273438; 3]]
}

// A prop on this ridge's first vertex moves it.
const off_grid_ridge = triangle([100.0009, 50.0, 900.0], ridge.positions[1], ridge.positions[2])

const long_floor = triangle(floor.positions[0], floor.positions[1], [16_383.995, 0.1, 0.0])

test "loosening a part that only just fits can get a mesh refused" {
  touching = prop(0.0, 0.1, 0.0)
  expect packed([long_floor, touching]).parts[0].positions.buffer.widths == [24, 0, 12]
  expect refusal_of([loose(long_floor)]) == "accepted"
  expect packed([loose(long_floor), touching]) fails :tight_seam(_)
}

test "a part that's too wide to meet a tighter one is refused, and both are named" {
  wide = each(off_grid_ridge, long_floor)
  [x, y, z] = wide.positions[0]
  expect refusal_of([loose(wide), prop(x, y, z)])
    == "part 0, vertex 0: its position is shared with part 1, which is tighter, and its own part is too wide for 24 bits at that tolerance"
}

test "the tighter part that's named may come before the one that's refused" {
  expect refusal_of([prop(0.0, 0.0, 0.0), prop(100.0009, 50.0, 900.0), loose(off_grid_ridge)])
    == "part 2, vertex 0: its position is shared with part 1, which is tighter, and its own part is too wide for 24 bits at that tolerance"
}

test "a program can still build a mesh or a refusal without the tighter parts" {
  expect PackedMesh { parts: [], damaged: [] } == packed([])

  refusal: Refusal = :tight_seam(TightSeam { part: 1, vertex: 2 })
  expect "{refusal}"
    == "part 1, vertex 2: its position is shared with a tighter part, and its own part is too wide for 24 bits at that tolerance"
}
