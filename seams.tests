fn along_x(xs: [F32]) -> List<[F32; 3]> { xs.map(x => [x, 0.0, 0.0]) }

fn part_at(step: F64, positions: [[F32; 3]]) -> Part {
  Part { positions, triangles: [], position_tolerance: step }
}

// Mends a part with a step of 1, in a mesh that also has the others.
fn mended(points: [[F32; 3]], others: [Part]) -> Points<3>? {
  Seams.find([part_at(1.0, points)] + others, Tolerances { position: 1.0 })
    .mend(points, 1.0)?.positions
}

test "a shared point lands on the finest grid that has it, and the others on their own" {
  others = each([0.5, 0.125], [0.125, 0.5]).map(step => part_at(step, along_x([1.35])))
  packed = mended(along_x([0.35, 2.35, 1.35]), others + [part_at(0.5, along_x([2.35]))])
  expect packed?.step == 0.125 and packed?.unpack() == along_x([0.0, 2.5, 1.375])
}

test "a point that both grids put in one place needs no finer step" {
  others = [part_at(0.125, along_x([3.01])), part_at(0.5, along_x([2.35]))]
  expect mended(along_x([0.35, 3.01]), others) is none
  expect mended(along_x([2.35, 3.01]), others)?.step == 0.5
}

test "0 and -0 are one position" {
  expect mended([[0.4, 0.0, -0.0]], [part_at(0.5, [[0.4, -0.0, 0.0]])])?.unpack() == along_x([0.5])
}

test "a part that's too wide for the finer step names the first vertex that needs it" {
  others = [part_at(0.5, along_x([0.4])), part_at(0.25, along_x([1.3, 2.3]))]
  expect mended(along_x([0.4, 4_194_304.0, 1.3, 2.3]), others)?.buffer.widths == [24, 0, 0]
  expect mended(along_x([0.4, 4_194_305.0, 1.3, 2.3]), others) fails TooTight {
    vertex: 2,
    moved_by: 2,
  }
}

fn row(y: F32) -> List<[F32; 3]> { List.filled_by(1000, i => [F32(i) + 0.3, y, 0.0]) }

test "positions that only share a slot keep their own grids, and few of them need the Map" {
  (coarse, fine) = (part_at(1.0, row(0.0)), part_at(0.5, row(1.0)))
  seams = Seams.find([coarse, fine], Tolerances { position: 1.0 })
  expect coarse.positions.all(point => grid.step_of(seams.level_at(place_of(point))) == 1.0)
  expect fine.positions.all(point => grid.step_of(seams.level_at(place_of(point))) == 0.5)
  expect 0 < seams.finer.size < 200
}

test "a mesh with one grid needs no table" {
  parts = [part_at(1.0, along_x([0.3, 1.3])), part_at(1.1, along_x([0.3]))]
  seams = Seams.find(parts, Tolerances { position: 0.001 })
  expect seams.slots.size == 1 and seams.finer.is_empty()
}

test "a tolerance of one step gives that step" {
  for exponent in -149..=104 {
    step = F64(1).ldexp(exponent)
    expect grid.step_for(step, 3) == step
  }
}
