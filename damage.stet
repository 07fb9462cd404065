// Decides whether snapping collapsed or flipped a triangle. The answer is exact, even for a sliver.
//
// A triangle gets up to two tests. The quick test, `is_plainly_sound`, can only clear it, and only
// applies if its corners went to their nearest grid points. What's left goes to `exact_test`.
//
// There are two ways to learn where the corners went, and each has a function that finds the damage
// and spec functions that say what it finds:
// - "By snapping" rounds the corners again, and never reads the packed part. It's the fast way, for
//   a part whose positions all went to their nearest points on its own grid.
// - "By unpacking" reads them from the packed part. It's right for any part, so `pack` states its
//   claim in these terms, but it only runs for one that a tighter part has moved.
//
// `snapped_corners_are_real` proves that the two agree wherever the first applies.

part proofs/damage, proofs/quick_test

import masks
import math { ExactSum }
import vectors { Vec3, vec3 }
import ./geometry { taxicab, widen }
import ./grid { Points }

// A flipped triangle's facing turned by a right angle or more.
pub type Damage = collapsed | flipped

pub type Corners = [[F32; 3]; 3]

pub data Damaged { triangle: Size, damage: Damage }

// Each term of the estimate in `exact_test` goes through seven roundings of at most 1.2e-16.
const relative_error = 2e-15

// The one in `faces_same_way` is proved to be off by less than three quarters of this.
const rough_relative_error: F32 = 2e-6

const block_size = 128

// Lists the triangles that are damaged when the points snap to a grid, which they have to fit.
pub simd fn find_by_snapping(
  points: [[F32; 3]],
  triangles: [[u32; 3]],
  step: F32,
) -> List<Damaged> {
  proved require triangles.all(corners => corners.all(vertex => vertex < points.size))

  claim lists_damage_by_snapping(result, points, triangles, step, triangles.size)

  // Corners are fetched in a loop of their own, so that the loop that judges them is vectorized.
  var found = List<Damaged>(), doubts = [u8(0); block_size]
  var firsts = [[F32(0); 3]; block_size], seconds = [[F32(0); 3]; block_size]
  var thirds = [[F32(0); 3]; block_size]
  lines_per_unit = 1.0 / step
  for first in 0..triangles.size by block_size {
    invariant lists_damage_by_snapping(found, points, triangles, step, min(first, triangles.size))

    size = min(block_size, triangles.size - first)
    for i in 0..size {
      invariant every j in 0..i {
        identical([firsts[j], seconds[j], thirds[j]], corners_of(points, triangles[first + j]))
      }

      [a, b, c] = triangles[first + i]
      (firsts[i], seconds[i], thirds[i]) = (points[a], points[b], points[c])
    }

    for i in 0..size {
      invariant every j in 0..i {
        (doubts[j] == 0)
          == is_plainly_sound(corners_of(points, triangles[first + j]), lines_per_unit)
      }

      doubts[i] = u8(not is_plainly_sound([firsts[i], seconds[i], thirds[i]], lines_per_unit))
    }

    for start in 0..size by 64 {
      invariant lists_damage_by_snapping(found, points, triangles, step, first + min(start, size))

      var left = masks.bitmask_x64(k => doubts[start + k] != 0)
      spec var next = start
      while left != 0 {
        invariant start <= next <= min(start + 64, size)
        invariant lists_damage_by_snapping(found, points, triangles, step, first + next)
        invariant every k in 0..64 {
          has_bit(left, k) == (start + k >= next and doubts[start + k] != 0)
        }

        i = start + masks.first_set_bit(left)
        left = masks.clear_first_set_bit(left)
        prove every t in first + next..first + min(i, size) {
          doubts[start + (t - first - start)] == 0
        }

        if i >= size { break }

        spec earlier = found
        proof skips_sound(found, points, triangles, step, first + next, first + i)
        before = [firsts[i], seconds[i], thirds[i]]
        if exact_test(before, snap(before, step)) is some(damage) {
          found.push(Damaged { triangle: first + i, damage })
        }

        proof judges_one(earlier, found, points, triangles, step, first + i)
        spec next = i + 1
      }

      prove every t in first + next..first + min(start + 64, size) {
        doubts[start + (t - first - start)] == 0
      }

      proof skips_sound(found, points, triangles, step, first + next, first + min(start + 64, size))
    }
  }

  found
}

// Lists the triangles that are damaged where the points unpack, even if some aren't at their
// nearest grid points.
pub fn find_by_unpacking(
  points: [[F32; 3]],
  packed: Points<3>,
  triangles: [[u32; 3]],
) -> List<Damaged> {
  proved require packed.buffer.count == points.size
  proved require triangles.all(corners => corners.all(vertex => vertex < points.size))

  claim lists_damage_by_unpacking(result, points, packed, triangles, triangles.size)

  unpacked = packed.unpack()
  var found = List<Damaged>()
  for triangle, [a, b, c] in triangles {
    (before, after) = ([points[a], points[b], points[c]], [unpacked[a], unpacked[b], unpacked[c]])
    if judge(before, after, packed.step) is some(damage) {
      found.push(Damaged { triangle, damage })
    }

    prove verdict_by_unpacking(points, packed, triangles[triangle])
      == judge(before, after, packed.step)
  }

  found
}

// Gives one triangle both tests, or only the exact one if the quick one doesn't apply.
pub fn judge(before: Corners, after: Corners, step: F32) -> Damage? {
  nearest = snap(before, step)
  if after != nearest { return exact_test(before, after) }
  if is_plainly_sound(before, 1.0 / step) { none } else { exact_test(before, nearest) }
}

// The quick test. It clears nearly every triangle but a sliver, in F32 and with no branch. It
// measures in steps, so an edge's taxicab length is under 2^26, and snapping adds at most 3 to it.
// That 3 also outweighs any underflow, and an overflow leaves a NaN, which clears nothing.
inline fn is_plainly_sound(corners: Corners, lines_per_unit: F32) -> Bool {
  p = vec3(corners[0][0], corners[0][1], corners[0][2]) * lines_per_unit
  q = vec3(corners[1][0], corners[1][1], corners[1][2]) * lines_per_unit
  r = vec3(corners[2][0], corners[2][1], corners[2][2]) * lines_per_unit
  (a, b) = (q - p, r - p)
  c = q.map(F32.round_half_even) - p.map(F32.round_half_even)
  d = r.map(F32.round_half_even) - p.map(F32.round_half_even)
  faces_same_way(a, b, c, d)
}

// Compares a triangle's edges a and b with what they snap to, c and d.
inline fn faces_same_way(a: Vec3<F32>, b: Vec3<F32>, c: Vec3<F32>, d: Vec3<F32>) -> Bool {
  // What it clears faces the same way in F64. The margin is four times what rounding a and b to
  // F32s can take away.
  claim if result and is_edge(a, c) and is_edge(b, d) {
    size = reach(a) * reach(b)
    wide(a).cross(wide(b)).dot(wide(c).cross(wide(d))) > 5e-7 * (size * size)
  }

  size = (a.x.abs() + a.y.abs() + a.z.abs() + 3.0) * (b.x.abs() + b.y.abs() + b.z.abs() + 3.0)
  proof if is_edge(a, c) and is_edge(b, d) { threshold_is_enough(a, b, c, d) }
  a.cross(b).dot(c.cross(d)) > rough_relative_error * size * size
}

pub inline fn snap(corners: Corners, step: F32) -> Corners {
  var snapped = [[F32(0); 3]; 3]
  for i in 0..3 {
    for axis in 0..3 { snapped[i][axis] = grid.snap(corners[i][axis], F64(step)) }
  }

  snapped
}

// `after` has to lie within 2^24 steps on one grid, which makes its normal exact in F64. A triangle
// that had no area before has none to lose and no side to face, so it's never damaged.
inline fn exact_test(before: Corners, after: Corners) -> Damage? {
  (a, b) = edges(before)
  (c, d) = edges(after)
  normal = c.cross(d)
  estimate = a.cross(b).dot(normal)
  error = relative_error * taxicab(a) * taxicab(b) * taxicab(normal)
  if estimate > error { return none }
  if estimate < -error { return :flipped }

  settle_close_call(before, normal)
}

// Decides by exact sums, where the estimate in `exact_test` is too near zero to trust.
fn settle_close_call(before: Corners, new_normal: Vec3<F64>) -> Damage? {
  if not has_area(before) { return none }
  if new_normal == Vec3.zero() { return :collapsed }
  if exact_facing(before, new_normal) > 0.0 { none } else { :flipped }
}

fn has_area(corners: Corners) -> Bool {
  (a, b) = edges(corners)
  if taxicab(a.cross(b)) > relative_error * taxicab(a) * taxicab(b) { return true }

  [p, q, r] = corners
  if p == q or q == r or r == p { return false }

  axes = [vec3(1.0, 0.0, 0.0), vec3(0.0, 1.0, 0.0), vec3(0.0, 0.0, 1.0)]
  axes.any(axis => exact_facing(corners, axis) != 0.0)
}

// Returns the dot product of a triangle's normal and a direction, with the exact sign. Subtracting
// corners could round, so this sums their cross products instead: F64 holds any product of two
// F32s.
fn exact_facing(corners: Corners, direction: Vec3<F64>) -> F64 {
  var sum = ExactSum.new()
  for i, p in corners {
    q = corners[(i + 1) % 3]
    for axis in 0..3 {
      (j, k) = ((axis + 1) % 3, (axis + 2) % 3)
      sum.add_product(F64(p[j]) * F64(q[k]), direction.component(axis))
      sum.add_product(-F64(p[k]) * F64(q[j]), direction.component(axis))
    }
  }

  sum.value()
}

inline fn edges(corners: Corners) -> (Vec3<F64>, Vec3<F64>) {
  [a, b, c] = corners
  (widen(b) - widen(a), widen(c) - widen(a))
}

// Whether `found` has each damaged triangle before `end` once, in order, and no other.
pub spec fn lists_damage_by_snapping(
  found: [Damaged],
  points: [[F32; 3]],
  triangles: [[u32; 3]],
  step: F32,
  end: Int,
) -> Bool {
  opaque
  end <= triangles.size
    and is_in_order(found)
    and (every listed in found {
      listed.triangle < end
        and verdict_by_snapping(points, triangles[listed.triangle], step) == listed.damage
    })
    and (every triangle in 0..end {
      verdict_by_snapping(points, triangles[triangle], step) is none
        or any listed in found { listed.triangle == triangle }
    })
}

// The same, by where the corners really unpack.
pub spec fn lists_damage_by_unpacking(
  found: [Damaged],
  points: [[F32; 3]],
  packed: Points<3>,
  triangles: [[u32; 3]],
  end: Int,
) -> Bool {
  opaque
  end <= triangles.size
    and is_in_order(found)
    and (every listed in found {
      listed.triangle < end
        and verdict_by_unpacking(points, packed, triangles[listed.triangle]) == listed.damage
    })
    and (every triangle in 0..end {
      verdict_by_unpacking(points, packed, triangles[triangle]) is none
        or any listed in found { listed.triangle == triangle }
    })
}

pub spec fn is_in_order(found: [Damaged]) -> Bool {
  every j in 0..found.size {
    every i in 0..j { found[i].triangle < found[j].triangle }
  }
}

// What the quick and exact tests make of one triangle. It's none if it names a missing point.
pub spec fn verdict_by_snapping(points: [[F32; 3]], triangle: [u32; 3], step: F32) -> Damage? {
  opaque
  if triangle[0] >= points.size or triangle[1] >= points.size or triangle[2] >= points.size {
    return none
  }

  before = corners_of(points, triangle)
  if is_plainly_sound(before, 1.0 / step) { none } else { exact_test(before, snap(before, step)) }
}

// The same, by where its corners really unpack.
pub spec fn verdict_by_unpacking(
  points: [[F32; 3]],
  packed: Points<3>,
  triangle: [u32; 3],
) -> Damage? {
  opaque
  count = min(points.size, packed.buffer.count)
  if triangle[0] >= count or triangle[1] >= count or triangle[2] >= count { return none }

  after = [packed.at(triangle[0]), packed.at(triangle[1]), packed.at(triangle[2])]
  judge(corners_of(points, triangle), after, packed.step)
}

pub spec fn corners_of(points: [[F32; 3]], triangle: [u32; 3]) -> Corners {
  require triangle[0] < points.size, triangle[1] < points.size, triangle[2] < points.size

  [points[triangle[0]], points[triangle[1]], points[triangle[2]]]
}

// Whether an edge, measured in steps, is of a part that fits its grid, and snapping hardly grew it.
spec fn is_edge(before: Vec3<F32>, after: Vec3<F32>) -> Bool {
  reach(before) <= 1e8 and taxicab(wide(after)) <= reach(before)
}

// The longest that an edge can be once it has snapped, with room to spare.
spec fn reach(edge: Vec3<F32>) -> F64 { 1.001 * (taxicab(wide(edge)) + 3.0) }

spec fn wide(v: Vec3<F32>) -> Vec3<F64> { vec3(F64(v.x), F64(v.y), F64(v.z)) }
