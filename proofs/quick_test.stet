// Follows the rounding errors through the quick test's `faces_same_way`, one operation at a time. A
// "rough" value is in F32, and a "fine" one is the same formula in F64. The prover needs a range
// for every value.

part of damage

spec fn is_close(rough: F32, fine: F64, error: F64, size: F64) -> Bool {
  (F64(rough) - fine).abs() <= error and F64(rough).abs() <= size and fine.abs() <= size
}

proof fn threshold_is_enough(a: Vec3<F32>, b: Vec3<F32>, c: Vec3<F32>, d: Vec3<F32>) {
  require is_edge(a, c), is_edge(b, d)

  spec size = reach(a) * reach(b)
  spec rough_size =
    (a.x.abs() + a.y.abs() + a.z.abs() + 3.0) * (b.x.abs() + b.y.abs() + b.z.abs() + 3.0)
  spec rough = a.cross(b).dot(c.cross(d))
  spec fine = wide(a).cross(wide(b)).dot(wide(c).cross(wide(d)))
  spec threshold = rough_relative_error * rough_size * rough_size
  claim if rough > threshold { fine > 5e-7 * (size * size) }

  facing_is_close(a, b, c, d)
  threshold_is_close(a, b)
  threshold_outweighs_error(rough, fine, threshold, size * size)
}

proof fn threshold_outweighs_error(rough: F32, fine: F64, threshold: F32, size: F64) {
  require 80.0 <= size <= 5e32,
    is_close(rough, fine, 1.4e-6 * size, 4.0 * size),
    F64(threshold) >= 1.95e-6 * size

  claim if rough > threshold { fine > 5e-7 * size }
}

// ## The threshold is hardly smaller for being rounded

proof fn threshold_is_close(a: Vec3<F32>, b: Vec3<F32>) {
  require reach(a) <= 1e8, reach(b) <= 1e8

  spec (long_a, long_b) =
    (a.x.abs() + a.y.abs() + a.z.abs() + 3.0, b.x.abs() + b.y.abs() + b.z.abs() + 3.0)
  spec (rough, size) = (long_a * long_b, reach(a) * reach(b))
  claim 9.0 <= size <= 2e16 and F64(rough_relative_error * rough * rough) >= 1.95e-6 * (size * size)

  length_is_close(a)
  length_is_close(b)
  product_is_large(long_a, long_b, reach(a), reach(b))
  square_is_large(rough, size)
}

proof fn length_is_close(a: Vec3<F32>) {
  require reach(a) <= 1e8

  spec long = a.x.abs() + a.y.abs() + a.z.abs() + 3.0
  claim 3.001 <= reach(a) and 0.998 * reach(a) <= F64(long) <= 1e8
  claim taxicab(wide(a)) <= reach(a)

  prove a.x.abs() <= 2e8 and a.y.abs() <= 2e8 and a.z.abs() <= 2e8
}

proof fn product_is_large(a: F32, b: F32, s: F64, t: F64) {
  require 3.001 <= s <= 1e8,
    3.001 <= t <= 1e8,
    0.998 * s <= F64(a) <= 1e8,
    0.998 * t <= F64(b) <= 1e8

  claim 9.0 <= s * t <= 2e16 and 0.995 * (s * t) <= F64(a * b) <= 2e16
}

proof fn square_is_large(rough: F32, size: F64) {
  require 9.0 <= size <= 2e16, 0.995 * size <= F64(rough) <= 2e16

  claim F64(rough_relative_error * rough * rough) >= 1.95e-6 * (size * size)
}

// ## The cross products

proof fn facing_is_close(a: Vec3<F32>, b: Vec3<F32>, c: Vec3<F32>, d: Vec3<F32>) {
  require is_edge(a, c), is_edge(b, d)

  spec size = reach(a) * reach(b)
  spec (rough, fine) =
    (a.cross(b).dot(c.cross(d)), wide(a).cross(wide(b)).dot(wide(c).cross(wide(d))))
  claim is_close(rough, fine, 1.4e-6 * (size * size), 4.0 * (size * size))

  length_is_close(a)
  length_is_close(b)
  cross_is_close(a, b, reach(a), reach(b))
  cross_is_close(c, d, reach(a), reach(b))
  dot_is_close(a.cross(b), c.cross(d), wide(a).cross(wide(b)), wide(c).cross(wide(d)), size)
}

spec fn is_close_normal(rough: Vec3<F32>, fine: Vec3<F64>, size: F64) -> Bool {
  is_close(rough.x, fine.x, 1.25e-7 * size, 1.001 * size)
    and is_close(rough.y, fine.y, 1.25e-7 * size, 1.001 * size)
    and is_close(rough.z, fine.z, 1.25e-7 * size, 1.001 * size)
}

proof fn cross_is_close(a: Vec3<F32>, b: Vec3<F32>, s: F64, t: F64) {
  require 3.0 <= s <= 1e8, 3.0 <= t <= 1e8, taxicab(wide(a)) <= s, taxicab(wide(b)) <= t

  claim is_close_normal(a.cross(b), wide(a).cross(wide(b)), s * t)

  pairs_are_short(a, s)
  minor_is_close(a.y, b.z, a.z, b.y, s, t)
  minor_is_close(a.z, b.x, a.x, b.z, s, t)
  minor_is_close(a.x, b.y, a.y, b.x, s, t)
}

spec fn is_short(x: F32, y: F32, length: F64) -> Bool {
  x.abs() <= 2e8 and y.abs() <= 2e8 and F64(x).abs() + F64(y).abs() <= 1.00001 * length
}

proof fn pairs_are_short(a: Vec3<F32>, s: F64) {
  require 3.0 <= s <= 1e8, taxicab(wide(a)) <= s

  claim is_short(a.y, a.z, s) and is_short(a.z, a.x, s) and is_short(a.x, a.y, s)
}

proof fn minor_is_close(a: F32, b: F32, c: F32, d: F32, s: F64, t: F64) {
  require 3.0 <= s <= 1e8, 3.0 <= t <= 1e8, is_short(a, c, s), is_short(d, b, t)

  claim is_close(
    a * b - c * d,
    F64(a) * F64(b) - F64(c) * F64(d),
    1.25e-7 * (s * t),
    1.001 * (s * t),
  )

  (first, second) = (F64(a).abs() * t, F64(c).abs() * t)
  product_is_close(a, b, t)
  product_is_close(c, d, t)
  shares_add_up(F64(a).abs(), F64(c).abs(), s, t)
  difference_is_close(a * b, c * d, F64(a) * F64(b), F64(c) * F64(d), first, second, s * t)
}

proof fn shares_add_up(x: F64, y: F64, s: F64, t: F64) {
  require 3.0 <= s <= 1e8, 3.0 <= t <= 1e8, 0.0 <= x <= 2e8, 0.0 <= y <= 2e8, x + y <= 1.00001 * s

  claim 8.0 <= s * t <= 2e16
    and 0.0 <= x * t <= 3e16
    and 0.0 <= y * t <= 3e16
    and x * t + y * t <= 1.0001 * (s * t)
}

proof fn product_is_close(a: F32, b: F32, t: F64) {
  require a.abs() <= 2e8, 3.0 <= t <= 1e8, b.abs() <= 2e8, F64(b).abs() <= 1.00002 * t

  spec size = F64(a).abs() * t
  claim is_close(a * b, F64(a) * F64(b), 6e-8 * size + 1e-20, 1.0001 * size + 1e-20) by {
    cases a >= 0.0
    cases b >= 0.0
  }
}

proof fn difference_is_close(x: F32, y: F32, fine_x: F64, fine_y: F64, s: F64, t: F64, size: F64) {
  require 8.0 <= size <= 2e16, 0.0 <= s <= 3e16, 0.0 <= t <= 3e16, s + t <= 1.0001 * size
  require is_close(x, fine_x, 6e-8 * s + 1e-20, 1.0001 * s + 1e-20),
    is_close(y, fine_y, 6e-8 * t + 1e-20, 1.0001 * t + 1e-20)

  claim is_close(x - y, fine_x - fine_y, 1.25e-7 * size, 1.001 * size) by {
    cases x >= 0.0
    cases y >= 0.0
  }

  prove x.abs() <= 4e16 and y.abs() <= 4e16 and fine_x.abs() <= 4e16 and fine_y.abs() <= 4e16
  prove (F64(x - y) - (F64(x) - F64(y))).abs() <= 6e-8 * (F64(x).abs() + F64(y).abs()) + 1e-20
}

// ## Their dot product

proof fn dot_is_close(n: Vec3<F32>, m: Vec3<F32>, fine_n: Vec3<F64>, fine_m: Vec3<F64>, size: F64) {
  require 9.0 <= size <= 2e16, is_close_normal(n, fine_n, size), is_close_normal(m, fine_m, size)

  claim is_close(n.dot(m), fine_n.dot(fine_m), 1.4e-6 * (size * size), 4.0 * (size * size))

  term_is_close(n.x, m.x, fine_n.x, fine_m.x, size)
  term_is_close(n.y, m.y, fine_n.y, fine_m.y, size)
  term_is_close(n.z, m.z, fine_n.z, fine_m.z, size)
  sum_is_close(
    vec3(n.x * m.x, n.y * m.y, n.z * m.z),
    vec3(fine_n.x * fine_m.x, fine_n.y * fine_m.y, fine_n.z * fine_m.z),
    size * size,
  )
}

proof fn term_is_close(n: F32, m: F32, fine_n: F64, fine_m: F64, size: F64) {
  require 9.0 <= size <= 2e16
  require is_close(n, fine_n, 1.25e-7 * size, 1.001 * size),
    is_close(m, fine_m, 1.25e-7 * size, 1.001 * size)

  claim is_close(n * m, fine_n * fine_m, 3.3e-7 * (size * size), 1.01 * (size * size))

  error_scales(F64(n), fine_n, F64(m), size)
  error_scales(F64(m), fine_m, fine_n, size)
  product_rounds_once(n, m)
  errors_add_up(F64(n * m), F64(n) * F64(m), fine_n * F64(m), fine_n * fine_m, size * size)
}

proof fn errors_add_up(a: F64, b: F64, c: F64, d: F64, size: F64) {
  require 80.0 <= size <= 5e32,
    b.abs() <= 1.003 * size,
    c.abs() <= 1.003 * size,
    d.abs() <= 1.003 * size,
    a.abs() <= 1e34
  require (a - b).abs() <= 6e-8 * b.abs() + 1e-20,
    (b - c).abs() <= 1.3e-7 * size,
    (c - d).abs() <= 1.3e-7 * size

  claim (a - d).abs() <= 3.3e-7 * size and a.abs() <= 1.01 * size and d.abs() <= 1.01 * size
}

proof fn error_scales(x: F64, fine_x: F64, y: F64, size: F64) {
  require 9.0 <= size <= 2e16, x.abs() <= 3e16, fine_x.abs() <= 3e16, y.abs() <= 3e16
  require x.abs() <= 1.001 * size,
    fine_x.abs() <= 1.001 * size,
    y.abs() <= 1.001 * size,
    (x - fine_x).abs() <= 1.25e-7 * size

  claim (x * y - fine_x * y).abs() <= 1.3e-7 * (size * size)
  claim (x * y).abs() <= 1.003 * (size * size) and (fine_x * y).abs() <= 1.003 * (size * size)
}

proof fn sum_is_close(rough: Vec3<F32>, fine: Vec3<F64>, size: F64) {
  require 80.0 <= size <= 5e32
  require is_close(rough.x, fine.x, 3.3e-7 * size, 1.01 * size),
    is_close(rough.y, fine.y, 3.3e-7 * size, 1.01 * size),
    is_close(rough.z, fine.z, 3.3e-7 * size, 1.01 * size)

  claim is_close(rough.x + rough.y + rough.z, fine.x + fine.y + fine.z, 1.4e-6 * size, 4.0 * size)

  adds_second_term(rough.x, rough.y, fine.x, fine.y, size)
  adds_third_term(rough.x + rough.y, rough.z, fine.x + fine.y, fine.z, size)
}

proof fn adds_second_term(x: F32, y: F32, fine_x: F64, fine_y: F64, size: F64) {
  require 80.0 <= size <= 5e32
  require is_close(x, fine_x, 3.3e-7 * size, 1.01 * size),
    is_close(y, fine_y, 3.3e-7 * size, 1.01 * size)

  claim is_close(x + y, fine_x + fine_y, 8e-7 * size, 2.1 * size) by {
    cases x >= 0.0
    cases y >= 0.0
  }

  prove x.abs() <= 3e33 and y.abs() <= 3e33 and fine_x.abs() <= 3e33 and fine_y.abs() <= 3e33

  sum_rounds_once(x, y)
}

proof fn adds_third_term(x: F32, y: F32, fine_x: F64, fine_y: F64, size: F64) {
  require 80.0 <= size <= 5e32
  require is_close(x, fine_x, 8e-7 * size, 2.1 * size),
    is_close(y, fine_y, 3.3e-7 * size, 1.01 * size)

  claim is_close(x + y, fine_x + fine_y, 1.4e-6 * size, 4.0 * size) by {
    cases x >= 0.0
    cases y >= 0.0
  }

  prove x.abs() <= 3e33 and y.abs() <= 3e33 and fine_x.abs() <= 3e33 and fine_y.abs() <= 3e33

  sum_rounds_once(x, y)
}

proof fn sum_rounds_once(x: F32, y: F32) {
  require x.abs() <= 1e37, y.abs() <= 1e37

  claim (F64(x + y) - (F64(x) + F64(y))).abs() <= 6e-8 * (F64(x).abs() + F64(y).abs()) + 1e-20
}

proof fn product_rounds_once(a: F32, b: F32) {
  require a.abs() <= 1e17, b.abs() <= 1e17

  claim (F64(a * b) - F64(a) * F64(b)).abs() <= 6e-8 * (F64(a) * F64(b)).abs() + 1e-20 by {
    cases a >= 0.0
    cases b >= 0.0
  }
}
