test "points, worked by hand" {
  // Half the diagonal of a square of side 0.25 is 0.177.
  packed = pack<2>([[10.1, -1.0], [11.7, -0.95], [10.4, -1.1]], 0.2)
  expect packed.step == 0.25 and packed.origin == [10.0, -1.0]
  expect packed.buffer.widths == [3, 0]
  expect packed.buffer.codes(1) == [7, 0]
  expect packed.unpack() == [[10.0, -1.0], [11.75, -1.0], [10.5, -1.0]]
}

test "the step is the coarsest that keeps a cell's center within the tolerance" {
  expect step_for(0.867, 3) == 1.0 and step_for(0.866, 3) == 0.5
  expect step_for(0.708, 2) == 1.0 and step_for(0.707, 2) == 0.5

  // This F64 is a little less than half the true diagonal.
  expect step_for(F64(3).sqrt() / 2.0, 3) == 0.5
}

// A cell's center moves the farthest. Packing would panic if it passed the tolerance.
fn expect_center_packs<n>(step: F64) {
  center = [F32(step / 2.0); n]
  var tolerance = step * F64(n).sqrt() / 2.0 * (1.0 - 1e-15), steps = Set<u32>()
  for _ in 0..20 {
    steps.add(pack([center], tolerance).step.bits())
    tolerance = tolerance.nextafter(F64.infinity())
  }

  expect steps == Set.of([F32(step / 2.0).bits(), F32(step).bits()])
}

test "a cell's center packs at the tolerances on both sides of every change of step" {
  for exponent in -148..=104 {
    expect_center_packs<2>(F64(1).ldexp(exponent))
    expect_center_packs<3>(F64(1).ldexp(exponent))
  }
}

// Offsets this large need all of an F32's bits, so any rounding in the unpacker would show.
test "the widest part unpacks exactly at every step, wherever its origin is" {
  lowest = each(-16_777_215.0, -8_388_609.0, -1.0, 0.0)
  for exponent in -149..=104 {
    step = F64(1).ldexp(exponent)
    points: List<[F32; 1]> = [0.0, 1.0, 8_388_609.0, 16_777_214.0, 16_777_215.0].map(offset => [
      F32((lowest + offset) * step),
    ])

    expect pack(points, 0.6 * step).unpack() == points
  }
}

test "ties snap alike on both sides of a mirror, and zero has one sign" {
  unpacked = pack<2>([[0.5, 1.5], [-0.5, -1.5], [-0.0, 2.5]], 1.0).unpack()
  expect unpacked == [[0.0, 2.0], [0.0, -2.0], [0.0, 2.0]]
  expect unpacked.all(point => point[0].bits() == 0)
  expect pack<2>([[-0.0, -0.1]], 1.0).unpack()[0].all(x => x.bits() == 0)
}

test "a span of 24 bits fits, and one step more doesn't" {
  widest: List<[F32; 2]> = [[-1.0, 0.0], [16_777_214.0, 0.0]]
  expect pack(widest, 1.0).buffer.widths == [24, 0]
  expect pack(widest, 1.0).unpack() == widest
  expect pack<2>([[-1.0, 0.0], [0.0, 0.0], [16_777_215.0, 0.0]], 1.0) fails BadValue {
    vertex: 2,
    fault: :too_far,
  }
}

test "the stray point is named, on either side" {
  stray: F32 = each(-1e9, 1e9)
  expect pack<2>([[0.0, 0.0], [0.0, stray], [0.0, 1.0]], 1.0) fails BadValue {
    vertex: 1,
    fault: :too_far,
  }
}

// In F64, 0 and -1 are the same distance from 1e30.
test "the farthest point is named, even if another is nearly as far" {
  points: List<[F32; 2]> = [[1e30, 0.0], [1e30, 0.0], [0.0, 0.0], [1e30, 0.0], [-1.0, 0.0]]
  expect pack(points, 1.0) fails BadValue { vertex: 4, fault: :too_far }
}

// The median of these is 25,000,000.5, or its mirror image.
test "with an even number of points, the median is halfway between the middle two" {
  side: F32 = each(-1.0, 1.0)
  points: List<[F32; 2]> = [[0.0, 0.0], [side, 0.0], [side * 5e7, 0.0], [side * 9e7, 0.0]]
  expect pack(points, 1.0) fails BadValue { vertex: 3, fault: :too_far }
}

// In F64, both ends are 2e7 from the median.
test "the farther end is named, even if the other is nearly as far" {
  expect pack<2>([[2e7, 0.0], [1e-10, 0.0], [-2e7, 0.0]], 1.0) fails BadValue {
    vertex: 2,
    fault: :too_far,
  }
}

test "of points that are equally far from the median, the first is named" {
  stray: F32 = each(-1e9, 1e9)
  points: List<[F32; 2]> = [[0.0, 0.0], [stray, 0.0], [-stray, 0.0], [stray, 0.0], [-stray, 0.0]]
  expect pack(points, 1.0) fails BadValue { vertex: 1, fault: :too_far }
}

// The offset times the step would be infinite.
test "a span past the largest F32 doesn't fit at any tolerance" {
  widest: List<[F32; 2]> = [[0.0, 0.0], [F32.max_value(), 0.0]]
  expect pack(widest, 1e300).unpack() == widest
  expect pack<2>([[-3e38, 0.0], [3e38, 0.0]], 1e300) fails BadValue { fault: :too_far, .. }
}

test "the first point that isn't finite is named" {
  var points = List.filled(70, [F32(1); 3])
  vertex = each(0, 1, 33, 68)
  points[vertex][each(0..3)] = each(F32.nan(), F32.infinity(), -F32.infinity())
  points[69][0] = each(1.0, F32.nan())
  _ = pack(points, 1.0) catch bad {
    expect bad == BadValue { vertex, fault: :not_finite }
    return
  }

  expect false
}

test "the ends of F32's range survive any tolerance" {
  largest: List<[F32; 2]> = [[F32.max_value(), -F32.max_value()]]
  expect pack(largest, each(5e-324, 1.0, 1e300, F64.infinity())).unpack() == largest

  smallest: List<[F32; 2]> = [[F32.from_bits(1), 0.0], [0.0, -F32.from_bits(3)]]
  expect pack(smallest, 5e-324).unpack() == smallest
}

expect pack<3>([], 1.0).unpack().is_empty()
