// Slow and obvious versions of what the package promises. They call none of its functions.

import big { Integer }
import meshquant { Buffer, Damage, Directions, Points }
import ./helpers { map_array }

// Reads a vertex's codes one bit at a time, as README.md describes them.
fn codes<n>(buffer: Buffer<n>, vertex: Int) -> [Int; n] {
  var found = [0; n], bit = vertex * max(1, buffer.widths.sum())
  for k, width in buffer.widths {
    for place in 0..width {
      found[k] += Int((buffer.bytes[bit / 8] >> (bit % 8)) & 1) << place
      bit += 1
    }
  }

  found
}

// Works in F64, so it only agrees with F32 code if that code never rounds.
pub fn point<n>(points: Points<n>, vertex: Int) -> [F64; n] {
  var found = wide(points.origin)
  for k, offset in codes(points.buffer, vertex) { found[k] += F64(offset) * F64(points.step) }
  found
}

// The textbook unfolding of an octahedron.
pub fn direction(directions: Directions, vertex: Int) -> [F64; 3] {
  radius = F64((1 << (directions.buffer.widths[0] - 1)) - 1)
  [u, v] = map_array(codes(directions.buffer, vertex), code => F64(code) / radius - 1.0)
  z = 1.0 - u.abs() - v.abs()
  if z >= 0.0 {
    [u, v, z]
  } else {
    [(1.0 - v.abs()).copysign(u), (1.0 - u.abs()).copysign(v), z]
  }
}

pub fn wide<n>(v: [F32; n]) -> [F64; n] { map_array(v, x => F64(x)) }

pub fn distance<n>(a: [F64; n], b: [F64; n]) -> F64 {
  var total = 0.0
  for k in 0..n { total += (a[k] - b[k]) * (a[k] - b[k]) }
  total.sqrt()
}

pub fn degrees_between(a: [F64; 3], b: [F64; 3]) -> F64 {
  (2.0 * (distance(unit(a), unit(b)) / 2.0).asin()).to_degrees()
}

fn unit(v: [F64; 3]) -> [F64; 3] { map_array(v, x => x / distance(v, [0.0; 3])) }

pub fn damage(before: [[F32; 3]; 3], after: [[F32; 3]; 3]) -> Damage? {
  (was, now) = (exact_normal(before), exact_normal(after))
  if was.all(x => x.is_zero()) { return none }
  if now.all(x => x.is_zero()) { return :collapsed }
  facing = was[0].mul(now[0]).add(was[1].mul(now[1])).add(was[2].mul(now[2]))
  if facing.sign() > 0 { none } else { :flipped }
}

fn exact_normal(corners: [[F32; 3]; 3]) -> List<Integer> {
  a = List.filled_by(3, k => whole(corners[1][k]).sub(whole(corners[0][k])))
  b = List.filled_by(3, k => whole(corners[2][k]).sub(whole(corners[0][k])))
  [(1, 2), (2, 0), (0, 1)].map(((j, k)) => a[j].mul(b[k]).sub(a[k].mul(b[j])))
}

// Every finite F32 is a whole multiple of 2^-149.
fn whole(x: F32) -> Integer {
  Integer.from_float(F64(x).ldexp(149)) else panic("x is finite")
}
