// Lemmas about a part that's too wide.

part of grid

// Whether points have these two coordinates, and they're in order. With no points, they're zero.
spec fn are_ends<n>(points: [[F32; n]], axis: Int, low: F32, high: F32) -> Bool {
  require 0 <= axis < n

  not low > high
    and if points.is_empty() {
      low == 0.0 and high == 0.0
    } else {
      (any point in points { identical(point[axis], low) })
        and (any point in points { identical(point[axis], high) })
    }
}

proof fn end_is_too_far<n>(
  points: [[F32; n]],
  axis: Int,
  low: F32,
  high: F32,
  step: F64,
  vertex: Int,
) {
  require 0 <= axis < n, 0 <= vertex < points.size, 1e-46 < step < 1e32
  require low.is_finite(), high.is_finite(), are_ends(points, axis, low, high)
  require points[vertex][axis] == low or points[vertex][axis] == high
  require (nearest_line(high, 1.0 / step) - nearest_line(low, 1.0 / step)).to_int(0, max_code)
    is none

  claim any other in points { are_far_apart(points[vertex][axis], other[axis], step) }

  span_is_too_wide(low, high, step)
  equal_numbers_are_as_far(points[vertex][axis], low, high, step)
}

proof fn span_is_too_wide(low: F32, high: F32, step: F64) {
  spec (bottom, top) = (nearest_line(low, 1.0 / step), nearest_line(high, 1.0 / step))

  require low.is_finite(), high.is_finite(), low <= high, 1e-46 < step < 1e32
  require (top - bottom).to_int(0, max_code) is none

  claim top - bottom >= 16_777_216.0 and (low != 0.0 or high != 0.0)

  scale_keeps_order(low, high, 1.0 / step)
  (a, b) = (F64(low) * (1.0 / step), F64(high) * (1.0 / step))
  scale_stays_finite(low, 1.0 / step)
  rounding_keeps_order(a, b)
  rounding_stays_finite(a)
  rounding_stays_finite(b)
  difference_is_too_wide(bottom, top)
}

proof fn difference_is_too_wide(bottom: F64, top: F64) {
  require bottom.is_finite(),
    top.is_finite(),
    bottom <= top,
    (top - bottom).to_int(0, max_code) is none

  claim top - bottom >= 16_777_216.0
}

proof fn scale_keeps_order(low: F32, high: F32, scale: F64) {
  require low.is_finite(), high.is_finite(), low <= high, 1e-50 < scale < 1e50

  claim F64(low) * scale <= F64(high) * scale
}

proof fn scale_stays_finite(x: F32, scale: F64) {
  require x.is_finite(), 1e-50 < scale < 1e50

  claim (F64(x) * scale).is_finite()

  prove 1e39 * scale <= 1e39 * 1e50
  prove -1e39 * 1e50 <= -1e39 * scale
}

proof fn rounding_keeps_order(a: F64, b: F64) {
  claim if a <= b { a.round_half_even() <= b.round_half_even() } by bits
}

proof fn rounding_stays_finite(a: F64) {
  claim if a.is_finite() { a.round_half_even().is_finite() } by bits
}

// They may be 0 and -0.
proof fn equal_numbers_are_as_far(a: F32, b: F32, other: F32, step: F64) {
  claim if a == b and are_far_apart(b, other, step) { are_far_apart(a, other, step) }
}

proof fn power_is_over_half(x: F64) {
  require 1e-46 < x < 1e32

  claim x <= F64(1).ldexp(x.frexp().1 - 1) * 2.0

  exponent = x.frexp().1
  prove -160 <= exponent <= 110 and x < F64(1).ldexp(exponent) by bits
  powers_double(exponent)
}

proof fn powers_double(exponent: Int) {
  require -160 <= exponent <= 110

  claim F64(1).ldexp(exponent) <= F64(1).ldexp(exponent - 1) * 2.0 by { cases exponent }
}

proof fn power_is_an_f32(x: F64) {
  require finest_step <= x <= coarsest_step

  spec exponent = x.frexp().1 - 1
  claim identical(F64(F32(F64(1).ldexp(exponent))), F64(1).ldexp(exponent)) by {
    powers_are_f32s(exponent)
  }
}

proof fn powers_are_f32s(exponent: Int) {
  require -149 <= exponent <= 104

  claim identical(F64(F32(F64(1).ldexp(exponent))), F64(1).ldexp(exponent)) by bits
}

// A tolerance of one step gives that step.
pub proof fn step_gives_itself(level: Level) {
  claim step_of(level) > 0.0 and level_for(step_of(level), 3) == level

  step = step_of(level)
  prove finest_step <= step <= coarsest_step by bits
  prove step <= step_limit(step, 3) < step * 2.0

  (own, exponent) = (Int(level) - 149, step_limit(step, 3).frexp().1)
  lies_between_powers(step_limit(step, 3))
  doubling_gives_next_power(own)
  powers_keep_order(exponent, own)
  powers_keep_order(own + 1, exponent - 1)
}

proof fn lies_between_powers(x: F64) {
  require 1e-46 < x < 1e32

  spec exponent = x.frexp().1
  claim -160 <= exponent <= 110 and F64(1).ldexp(exponent - 1) <= x < F64(1).ldexp(exponent) by bits
}

proof fn doubling_gives_next_power(exponent: Int) {
  require -160 <= exponent <= 110

  claim F64(1).ldexp(exponent) * 2.0 <= F64(1).ldexp(exponent + 1) by { cases exponent }
}

proof fn powers_keep_order(a: Int, b: Int) {
  require -200 <= a <= 200, -200 <= b <= 200

  claim if a <= b { F64(1).ldexp(a) <= F64(1).ldexp(b) } by bits
}

// A tighter tolerance never gives a coarser grid.
pub proof fn levels_keep_order(a: F64, b: F64) {
  claim if 0.0 < a <= b { level_for(a, 3) <= level_for(b, 3) }

  if 0.0 < a <= b {
    prove step_limit(a, 3) <= step_limit(b, 3)
    lies_between_powers(step_limit(a, 3))
    lies_between_powers(step_limit(b, 3))
    powers_keep_order(step_limit(b, 3).frexp().1, step_limit(a, 3).frexp().1 - 1)
  }
}

pub proof fn steps_are_positive(level: Level) { claim F32(step_of(level)) > 0.0 by bits }

pub proof fn steps_differ(a: Level, b: Level) {
  claim (F32(step_of(a)) == F32(step_of(b))) == (a == b)

  powers_are_f32s(Int(a) - 149)
  powers_are_f32s(Int(b) - 149)
}

// Nothing unpacks to -0.
pub proof fn equal_points_are_identical(a: Points<3>, b: Points<3>, vertex: Size) {
  require vertex < a.buffer.count, vertex < b.buffer.count, a.step > 0.0, b.step > 0.0
  require a.at(vertex) == b.at(vertex)

  claim identical(a.at(vertex), b.at(vertex))

  prove every axis in 0..3 { identical(a.at(vertex)[axis], b.at(vertex)[axis]) } by {
    // Only zeros can be equal and not identical.
    zero_has_one_sign(a.origin[axis], a.buffer.codes(vertex)[axis], a.step)
    zero_has_one_sign(b.origin[axis], b.buffer.codes(vertex)[axis], b.step)
  }
}

proof fn zero_has_one_sign(origin: F32, code: i32, step: F32) {
  require code >= 0, step > 0.0

  spec value = origin + F32(code) * step
  claim if value == 0.0 { identical(value, F32(0)) }

  prove if code > 0 { F32(code) >= 0.5 }
}
