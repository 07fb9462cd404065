fn along_x(xs: [F32]) -> List<[F32; 3]> { xs.map(x => [x, 0.0, 0.0]) }

test "a shared point lands on the finest grid that has it, and the others on their own" {
  var seams = Seams.new(1.0)
  for step in each([0.5, 0.125], [0.125, 0.5]) { seams.add(along_x([1.35]), step) }
  seams.add(along_x([2.35]), 0.5)

  mended = seams.mend(along_x([0.35, 2.35, 1.35]), 1.0)
  expect mended?.step == 0.125 and mended?.unpack() == along_x([0.0, 2.5, 1.375])
}

test "a point that both grids put in one place needs no finer step" {
  var seams = Seams.new(1.0)
  seams.add(along_x([3.01]), 0.125)
  seams.add(along_x([2.35]), 0.5)
  expect seams.mend(along_x([0.35, 3.01]), 1.0) is none
  expect seams.mend(along_x([2.35, 3.01]), 1.0)?.step == 0.5
}

test "0 and -0 are one position" {
  var seams = Seams.new(1.0)
  seams.add([[0.4, -0.0, 0.0]], 0.5)
  expect seams.mend([[0.4, 0.0, -0.0]], 1.0)?.unpack() == along_x([0.5])
}

test "a part that's too wide for the finer step names the first vertex that needs it" {
  var seams = Seams.new(1.0)
  seams.add(along_x([0.4]), 0.5)
  seams.add(along_x([1.3, 2.3]), 0.25)
  expect seams.mend(along_x([0.4, 4_194_304.0, 1.3, 2.3]), 1.0)?.buffer.widths == [24, 0, 0]
  expect seams.mend(along_x([0.4, 4_194_305.0, 1.3, 2.3]), 1.0) fails TooTight { vertex: 2 }
}

test "a tolerance of one step gives that step" {
  for exponent in -149..=104 {
    step = F64(1).ldexp(exponent)
    expect grid.step_for(step, 3) == step
  }
}
