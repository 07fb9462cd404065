// Snaps points to a grid, and stores each as its offset in steps from a local origin.
//
// The grid passes through zero and its step is a power of two, which is what keeps seams shut.
// Snapping then only rounds away a float's low bits, so the origin, `offset * step` and their sum
// are all exact F32s. Unpacking never rounds, and so can't depend on which origin was used. Any
// other step would save up to a bit on each axis, and lose that.

part proofs/grid

import math
import ./buffers { Buffer, Width, max_code, max_vertices }
import ./faults { BadValue }
import ./sharing

// Every F32 is a multiple of the finest step. The largest F32 is a multiple of the coarsest, so
// nothing snaps to infinity.
const finest_step = F64(1).ldexp(-149)
const coarsest_step = F64(1).ldexp(104)

// The steps are numbered from the finest, and each is twice the one before.
pub const coarsest_level = 253
pub type Level = u8 where it <= coarsest_level

// Coordinate k of a point is origin[k] + offset[k] * step.
pub data Points<n> { origin: [F32; n], step: F32, buffer: Buffer<n> }

// Packs points so that none moves by more than the tolerance, in a straight line.
pub fn pack<n>(points: [[F32; n]], tolerance: F64) -> Points<n> {
  require tolerance > 0.0, points.size <= max_vertices

  claim if succeeds {
    result.buffer.count == points.size and result.holds(points, tolerance)
  }

  claim if fails bad { has_fault(points, tolerance, bad) }

  // A point lands on its nearest grid point, whatever else is packed with it.
  tested claim if succeeds {
    every i, unpacked in result.unpack() {
      every axis in 0..n {
        unpacked[axis] == snapped(points[i][axis], step_for(tolerance, n))
      }
    }
  }

  step = step_for(tolerance, n)
  (low, high) = bounds(points)
  var origin_lines = [0.0; n], widths: [Width; n] = [0; n]
  for axis in 0..n {
    origin_lines[axis] = nearest_line(low[axis], 1.0 / step)
    span = nearest_line(high[axis], 1.0 / step) - origin_lines[axis]
    largest_offset = span.to_int(0, max_code) else {
      proof span_is_too_wide(low[axis], high[axis], step)
      vertex = outlier(points, axis, low[axis], high[axis])
      proof end_is_too_far(points, axis, low[axis], high[axis], step, vertex)
      fail BadValue { vertex, fault: :too_far }
    }

    widths[axis] = u32(largest_offset).bit_width()
  }

  write_offsets(points, origin_lines, widths, step, tolerance)
}

pub simd fn Points.unpack<n>(self) -> List<[F32; n]> {
  claim result.size == @buffer.count
  claim every vertex, point in result { identical(point, @at(vertex)) }

  (origin, step) = (@origin, @step)
  buffers.read(@buffer, offsets => point_at(offsets, origin, step))
}

// Unpacks into memory that the caller already has.
pub fn Points.unpack_into<n>(self, edit points: [[F32; n]]) {
  require points.size == @buffer.count

  claim every vertex, point in points { identical(point, @at(vertex)) }

  sharing.chunks(edit points, (start, edit chunk) => @unpack_from(start, edit chunk))
}

simd fn Points.unpack_from<n>(self, start: Size, edit points: [[F32; n]]) {
  require start % 8 == 0, start + points.size <= @buffer.count

  claim every i, point in points { identical(point, @at(start + i)) }

  (origin, step) = (@origin, @step)
  buffers.read_into(@buffer, start, edit points, offsets => point_at(offsets, origin, step))
}

// The point that a vertex's codes stand for.
pub spec fn Points.at<n>(self, vertex: Int) -> [F32; n] {
  require 0 <= vertex < @buffer.count

  point_at(@buffer.codes(vertex), @origin, @step)
}

inline fn point_at<n>(offsets: [i32; n], origin: [F32; n], step: F32) -> [F32; n] {
  var point = [F32(0); n]
  for axis in 0..n { point[axis] = origin[axis] + F32(offsets[axis]) * step }
  point
}

spec fn snapped(x: F32, step: F64) -> F32 { F32((F64(x) / step).round_half_even() * step) }

// Returns the largest power of two for which half a cell's diagonal is within the tolerance.
pub fn step_for(tolerance: F64, dimensions: Int) -> F64 {
  claim if tolerance > 0.0 and 1 <= dimensions <= 3 {
    1e-46 < result < 1e32 and identical(F64(F32(result)), result)
  }

  // So 24 bits span 9.6 million tolerances.
  claim if 0.0 < tolerance < 1e31 and 1 <= dimensions <= 3 { result >= 0.577 * tolerance }

  proof if tolerance > 0.0 and 1 <= dimensions <= 3 {
    power_is_over_half(step_limit(tolerance, dimensions))
    power_is_an_f32(step_limit(tolerance, dimensions))
  }

  step_of(level_for(tolerance, dimensions))
}

pub fn level_for(tolerance: F64, dimensions: Int) -> Level {
  (_, exponent) = step_limit(tolerance, dimensions).frexp()
  Level(exponent + 148)
}

pub fn step_of(level: Level) -> F64 { F64(1).ldexp(Int(level) - 149) }

// The factor is just under 2, so that rounding here can't allow a step that's too large.
fn step_limit(tolerance: F64, dimensions: Int) -> F64 {
  (tolerance * (2.0 - 1e-15) / F64(dimensions).sqrt()).clamp(finest_step, coarsest_step)
}

// Returns the number of the nearest grid line, which can be too large for an Int. A tie goes to the
// even line, so that a model's mirrored halves snap alike.
pub inline fn nearest_line(x: F32, lines_per_unit: F64) -> F64 {
  (F64(x) * lines_per_unit).round_half_even()
}

// Returns the lowest and highest corners of the box around the points, which have to be finite.
simd fn bounds<n>(points: [[F32; n]]) -> ([F32; n], [F32; n]) {
  claim if fails bad {
    bad.fault == :not_finite and bad.vertex < points.size and not is_finite(points[bad.vertex])
  }

  claim if succeeds {
    every axis in 0..n { are_ends(points, axis, result.0[axis], result.1[axis]) }
  }

  claim if succeeds { is_finite(result.0) and is_finite(result.1) }

  var low = points.first() else { [F32(0); n] }
  var high = low
  for point in points {
    invariant every axis in 0..n { are_ends(points, axis, low[axis], high[axis]) }

    for axis in 0..n {
      low[axis] = min(low[axis], point[axis])
      high[axis] = max(high[axis], point[axis])
    }
  }

  // min and max pass a NaN on, so the corners show whether any point has one.
  if not (is_finite(low) and is_finite(high)) {
    vertex = points.find_where(point => not is_finite(point)) else panic("a point gave that corner")
    fail BadValue { vertex, fault: :not_finite }
  }

  (low, high)
}

fn is_finite<n>(point: [F32; n]) -> Bool { point.all(x => x.is_finite()) }

// Returns the point that's farthest from the median along an axis. The first one that doesn't fit
// would often be innocent, since a stray point on the low side drags the origin with it.
fn outlier<n>(points: [[F32; n]], axis: Size, low: F32, high: F32) -> Size {
  proved require axis < n and not points.is_empty() and low.is_finite() and high.is_finite()
  proved require are_ends(points, axis, low, high)

  claim result < points.size and (points[result][axis] == low or points[result][axis] == high)

  lowest = points.find_where(point => point[axis] == low) else panic("a point gave that end")
  highest = points.find_where(point => point[axis] == high) else panic("a point gave that end")

  // The median is halfway between the middle two, which are one point if the count is odd.
  sorted = points.map(point => F64(point[axis])).sorted()
  (left, right) = (sorted[(points.size - 1) / 2], sorted[points.size / 2])

  // This is how much farther the high end is than the low one. Rounding could make it a tie.
  lead = math.exact_sum([F64(high), -right, F64(low), -left])
  if lead == 0.0 { min(lowest, highest) } else if lead > 0.0 { highest } else { lowest }
}

simd fn write_offsets<n>(
  points: [[F32; n]],
  origin_lines: [F64; n],
  widths: [Width; n],
  step: F64,
  tolerance: F64,
) -> Points<n> {
  require points.size <= max_vertices

  claim result.buffer.count == points.size and identical(result.step, F32(step))
  claim every vertex, point in points { is_snapped(point, result.at(vertex), step, tolerance) }

  lines_per_unit = 1.0 / step
  var origin = [F32(0); n]
  for axis in 0..n { origin[axis] = F32(origin_lines[axis] * step) }
  buffer = buffers.write(
    points.size,
    widths,
    vertex => offsets_of(points[vertex], origin_lines, lines_per_unit),
    (vertex, offsets) => is_snapped(
      points[vertex],
      point_at(offsets, origin, F32(step)),
      step,
      tolerance,
    ),
  )

  prove every vertex, point in points {
    is_snapped(point, point_at(buffer.codes(vertex), origin, F32(step)), step, tolerance)
  } by {
    buffers.codes_read_back(
      buffer,
      vertex,
      buffers.to_codes(offsets_of(point, origin_lines, lines_per_unit), widths),
    )
  }

  Points { origin, step: F32(step), buffer }
}

inline fn offsets_of<n>(point: [F32; n], origin_lines: [F64; n], lines_per_unit: F64) -> [F32; n] {
  var offsets = [F32(0); n]
  for axis in 0..n {
    offsets[axis] = F32(nearest_line(point[axis], lines_per_unit) - origin_lines[axis])
  }

  offsets
}

// Whether `after` is the grid point that's nearest to `before`, and is within the tolerance.
pub inline fn is_snapped<n>(before: [F32; n], after: [F32; n], step: F64, tolerance: F64) -> Bool {
  var is_nearest = true, squared_distance = 0.0
  for axis in 0..n {
    is_nearest &= after[axis] == snap(before[axis], step)
    gap = F64(after[axis]) - F64(before[axis])
    squared_distance += gap * gap
  }

  is_nearest & (squared_distance <= tolerance * tolerance)
}

pub inline fn snap(x: F32, step: F64) -> F32 { F32(nearest_line(x, 1.0 / step) * step) }

// Whether each of the points unpacks at its own index, to its place on the tolerance's grid.
pub spec fn Points.holds<n>(self, points: [[F32; n]], tolerance: F64) -> Bool {
  opaque
  @buffer.count == points.size
    and identical(@step, F32(step_for(tolerance, n)))
    and every vertex, point in points {
      is_snapped(point, @at(vertex), step_for(tolerance, n), tolerance)
    }
}

// Whether the point that's named really has the fault.
pub spec fn has_fault<n>(points: [[F32; n]], tolerance: F64, bad: BadValue) -> Bool {
  opaque
  point = points.get(bad.vertex) else return false
  match bad.fault {
    :not_finite => any x in point { not x.is_finite() }
    :too_far => any other in points {
      any axis in 0..n {
        are_far_apart(point[axis], other[axis], step_for(tolerance, n))
      }
    }
    else => false
  }
}

// Whether no code is large enough to reach from one coordinate's grid line to the other's.
spec fn are_far_apart(a: F32, b: F32, step: F64) -> Bool {
  (line_a, line_b) = (nearest_line(a, 1.0 / step), nearest_line(b, 1.0 / step))
  line_a - line_b >= 16_777_216.0 or line_b - line_a >= 16_777_216.0
}
