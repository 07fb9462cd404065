const upright: Corners = [[0.0, 0.0, 0.0], [4.0, 0.0, 0.0], [2.0, 1.0, 0.0]]

fn with_tip(tip: [F32; 3]) -> Corners { [upright[0], upright[1], tip] }

test "a triangle collapses to a line or a point" {
  expect assess(upright, with_tip([2.0, 0.0, 0.0])) == :collapsed
  expect assess(upright, [[1.0, 2.0, 3.0]; 3]) == :collapsed
}

test "a triangle flips once it has turned by a right angle" {
  expect assess(upright, upright) is none
  expect assess(upright, with_tip([2.0, 1.0, 16_000_000.0])) is none
  expect assess(upright, with_tip([2.0, 0.0, 1.0])) == :flipped
  expect assess(upright, with_tip([2.0, -1.0, 0.0])) == :flipped
}

test "a triangle that had no area isn't damaged" {
  line = with_tip([2.0, 0.0, 0.0])
  expect assess(line, line) is none and assess(line, upright) is none
}

// Subtracting these corners in F64 would make the triangle look like a line.
test "the thinnest sliver still has an area and a side" {
  sliver: Corners = [[F32.from_bits(1), 0.0, 0.0], [1.0, 1.0, 0.0], [2.0, 2.0, 0.0]]
  expect assess(sliver, [[0.0, 0.0, 0.0], sliver[1], sliver[2]]) == :collapsed
  expect assess(sliver, [[1.0, 0.0, 0.0], sliver[1], sliver[2]]) is none
  expect assess(sliver, [[-1.0, 0.0, 0.0], sliver[1], sliver[2]]) == :flipped
}

// In F64, the first of these seems to face up, and the second seems to have an area.
test "rounding doesn't decide the answer" {
  tiny = F32(1).ldexp(-56)
  facing_down: Corners = [[9.0 * tiny, 17.0 * tiny, 0.0], [1.0, 3.0, 0.0], [2.0, 6.0, 0.0]]
  expect assess(facing_down, upright) == :flipped

  line: Corners = [[5.0 * tiny, 15.0 * tiny, 0.0], [1.0, 3.0, 0.0], [2.0, 6.0, 0.0]]
  expect assess(line, [[0.0, 0.0, 0.0], line[1], line[2]]) is none
}
