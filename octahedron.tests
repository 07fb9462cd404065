import random
import ./tests/helpers { map_array }
import ./tests/plain

test "codes, worked by hand" {
  expect fold([0.0, 0.0, 1.0], 7.0) == [7, 7]
  expect fold([1.0, -2.0, 4.0], 7.0) == [8, 5]
  expect fold([1.0, -2.0, -4.0], 7.0) == [12, 1]

  // All three round down, which leaves the face, and y has the best case for rounding up.
  expect fold([2.3, 2.4, 2.3], 7.0) == [9, 10]
}

test "the tolerance sets the width" {
  (degrees, width) = each((F64.infinity(), 2), (5.0, 6), (1.0, 8), (0.64, 8), (0.63, 9), (1e-9, 24))
  expect pack([], degrees).buffer.widths[0] == width
}

test "the axes come back exactly at every width" {
  axes: List<[F32; 3]> = [
    [1.0, 0.0, 0.0],
    [0.0, 1.0, 0.0],
    [0.0, 0.0, 1.0],
    [-1.0, 0.0, 0.0],
    [0.0, -1.0, 0.0],
    [0.0, 0.0, -1.0],
  ]
  for width in min_width..=max_width { expect write_codes(axes, width).unpack() == axes }
}

// The error is largest in the middle of a face, halfway between three whole points.
test "the worst angle is never passed, and is nearly reached" {
  width = each(min_width..=max_width)
  third = F32(radius_for(width)) / 3.0
  z = each(third, -third)
  directions = List.filled_by(81, i => {
    (dx, dy) = (F32(i % 9) / 9.0, F32(i / 9) / 9.0)
    [third + dx, third + dy, z - (dx + dy) * z.sign()]
  })

  var largest = 0.0
  for i, unpacked in write_codes(directions, width).unpack() {
    largest = max(largest, angle_between(directions[i], unpacked))
  }

  expect 0.5 * worst_angle(width) < largest <= worst_angle(width)
}

// No proof or check covers the angle, so this tries the directions that are farthest from any whole
// point: the centers of the small triangles between them, all over each face.
test "the worst angle holds anywhere on the octahedron" (seed: u32) {
  var rng = random.new(seed)
  for width in min_width..=max_width {
    radius = radius_for(width)

    // Half of these are by an edge, where the lower half folds.
    x = if rng.chance(0.5) { rng.below(radius) } else { rng.below(min(2, radius)) }
    y = rng.below(radius - x)
    third = if x + y < radius - 1 and rng.chance(0.5) { 2.0 / 3.0 } else { 1.0 / 3.0 }
    center = [F64(x) + third, F64(y) + third, F64(radius - x - y) - 2.0 * third]
    (turn, length) = (rng.below(3), (1.0 + rng.float()).ldexp(rng.below(200) - 110))
    direction = map_array([0, 1, 2], k => {
      F32(center[(k + turn) % 3] * if rng.chance(0.5) { length } else { -length })
    })

    unpacked = write_codes([direction], width).unpack()[0]
    degrees = plain.degrees_between(plain.wide(direction), plain.wide(unpacked))
    expect degrees.to_radians() <= worst_angle(width)
  }
}

test "a vector's length doesn't matter" {
  size = each(F32.from_bits(1), 3.0, F32.max_value())
  expect pack([[size, 0.0, -size]], 1.0).unpack() == pack([[1.0, 0.0, -1.0]], 1.0).unpack()
}

test "a vector with no direction is named" {
  expect pack([[1.0, 0.0, 0.0], [0.0, -0.0, 0.0]], 1.0) fails BadValue {
    vertex: 1,
    fault: :zero_length,
  }

  bad = each(F32.nan(), -F32.infinity())
  expect pack([[1.0, 0.0, 0.0], [1.0, 0.0, bad]], 1.0) fails BadValue {
    vertex: 1,
    fault: :not_finite,
  }
}

test "a tolerance too fine for 24 bits refuses only a vector that misses it" {
  expect pack([[0.0, 1.0, 0.0], [1.0, 1.0, 1.0]], 1e-7) fails BadValue {
    vertex: 1,
    fault: :too_precise,
  }

  expect pack([[0.0, 1.0, 0.0]], 1e-7).unpack() == [[0.0, 1.0, 0.0]]
}

// These include the codes that only a damaged file has.
test "every pair of narrow codes unpacks to the plain version's bits" {
  width: Width = each(min_width..=8)
  buffer = buffers.write<2>(1 << (2 * width), [width, width], i => {
    [F32(i >> width), F32(i % (1 << width))]
  })

  directions = Directions { buffer }
  for vertex, normal in directions.unpack() {
    expected = plain.normal(directions, vertex)
    expect map_array(normal, x => x.bits()) == map_array(expected, x => x.bits())
  }
}

test "dividing by way of the inverse rounds as division does" (seed: u32) {
  var rng = random.new(seed)
  for _ in 0..500 {
    a = F32(rng.below(1 << 24) - (1 << 23))

    // A divisor whose bits are nearly all ones has the least exact inverse.
    b = F32((1 << 24) - 1 - rng.below(1 << rng.below(24))).ldexp(-rng.below(24))
    expect divide(a, b, 1.0 / b).bits() == (a / b).bits()
  }
}
