// Decides whether snapping collapsed or flipped a triangle. The answer is exact, even for a sliver.

import math { ExactSum }
import vectors { Vec3, vec3 }
import ./geometry { taxicab, widen }

// A flipped triangle's facing turned by a right angle or more.
pub type Damage = collapsed | flipped

type Corners = [[F32; 3]; 3]

// Each term of the estimate below goes through seven roundings of at most 1.2e-16.
const relative_error = 2e-15

// `after` has to lie within 2^24 steps on one grid, which makes its normal exact in F64. A triangle
// that had no area before has none to lose and no side to face, so it's never damaged.
pub inline fn assess(before: Corners, after: Corners) -> Damage? {
  (a, b) = edges(before)
  (c, d) = edges(after)
  normal = c.cross(d)
  estimate = a.cross(b).dot(normal)
  if estimate > relative_error * taxicab(a) * taxicab(b) * taxicab(normal) { return none }

  assess_exactly(before, normal)
}

fn assess_exactly(before: Corners, new_normal: Vec3<F64>) -> Damage? {
  if not has_area(before) { return none }
  if new_normal == Vec3.zero() { return :collapsed }
  if exact_facing(before, new_normal) > 0.0 { none } else { :flipped }
}

fn has_area(corners: Corners) -> Bool {
  (a, b) = edges(corners)
  if taxicab(a.cross(b)) > relative_error * taxicab(a) * taxicab(b) { return true }

  axes = [vec3(1.0, 0.0, 0.0), vec3(0.0, 1.0, 0.0), vec3(0.0, 0.0, 1.0)]
  axes.any(axis => exact_facing(corners, axis) != 0.0)
}

// Returns the dot product of a triangle's normal and a direction, with the exact sign. Subtracting
// corners could round, so this sums their cross products instead: F64 holds any product of two
// F32s.
fn exact_facing(corners: Corners, direction: Vec3<F64>) -> F64 {
  var sum = ExactSum.new()
  for i, p in corners {
    q = corners[(i + 1) % 3]
    for axis in 0..3 {
      (j, k) = ((axis + 1) % 3, (axis + 2) % 3)
      sum.add_product(F64(p[j]) * F64(q[k]), direction.component(axis))
      sum.add_product(-F64(p[k]) * F64(q[j]), direction.component(axis))
    }
  }

  sum.value()
}

inline fn edges(corners: Corners) -> (Vec3<F64>, Vec3<F64>) {
  [a, b, c] = corners
  (widen(b) - widen(a), widen(c) - widen(a))
}
