// Slow and obvious versions of what the package promises. They call none of its functions.

import big { Integer }
import meshquant { Buffer, Damage, Directions, MovedSeam, Part, Points, Tangents, Width }
import ./helpers { map_array }

// Reads a vertex's codes one bit at a time, as README.md describes them.
fn codes<n>(buffer: Buffer<n>, vertex: Int) -> [Int; n] {
  var found = [0; n], bit = vertex * max(1, buffer.widths.sum())
  for k, width in buffer.widths {
    for place in 0..width {
      found[k] += Int((buffer.bytes[bit / 8] >> (bit % 8)) & 1) << place
      bit += 1
    }
  }

  found
}

// Works in F64, so it only agrees with F32 code if that code never rounds.
pub fn point<n>(points: Points<n>, vertex: Int) -> [F64; n] {
  var found = wide(points.origin)
  for k, offset in codes(points.buffer, vertex) { found[k] += F64(offset) * F64(points.step) }
  found
}

// The textbook unfolding of an octahedron.
pub fn direction(directions: Directions, vertex: Int) -> [F64; 3] {
  radius = F64((1 << (directions.buffer.widths[0] - 1)) - 1)
  [u, v] = map_array(codes(directions.buffer, vertex), code => F64(code) / radius - 1.0)
  z = 1.0 - u.abs() - v.abs()
  if z >= 0.0 {
    [u, v, z]
  } else {
    [(1.0 - v.abs()).copysign(u), (1.0 - u.abs()).copysign(v), z]
  }
}

// Lays codes out one bit at a time, each with the widths that are given.
fn buffer_of<n>(vertices: [[Int; n]], widths: [Width; n]) -> Buffer<n> {
  stride = max(1, widths.sum())
  var bytes = List.filled((vertices.size * stride).round_up(32) / 8 + 8, u8(0))
  for vertex, its_codes in vertices {
    var bit = vertex * stride
    for k, code in its_codes {
      for place in 0..widths[k] {
        bytes[bit / 8] |= u8(((code >> place) & 1) << (bit % 8))
        bit += 1
      }
    }
  }

  Buffer { count: vertices.size, widths, bytes }
}

// The coarsest step at which half a cube's diagonal is within the tolerance.
fn step_for(tolerance: F64) -> F64 {
  F64(2).pow((2.0 * tolerance / F64(3).sqrt()).log2().floor().clamp(-149.0, 104.0))
}

fn nearest(position: [F32; 3], tolerance: F64) -> [F32; 3] {
  step = step_for(tolerance)
  map_array(position, x => F32((F64(x) / step).round_half_even() * step))
}

// What one part's positions are packed as, in a mesh with the given position tolerance.
pub fn packed_positions(part: Part, parts: [Part], tolerance: F64) -> Points<3> {
  own = part.position_tolerance else tolerance
  var needed = own, landings = List<[F32; 3]>()
  for position in part.positions {
    var tightest = own
    for other in parts {
      its_own = other.position_tolerance else tolerance
      if its_own < tightest and other.positions.has(position) { tightest = its_own }
    }

    landing = nearest(position, tightest)
    if landing != nearest(position, own) { needed = min(needed, tightest) }
    landings.push(landing)
  }

  packed_points(landings, F32(step_for(needed)))
}

// The part that moves a part's vertex, if one does.
fn mover(part: Part, vertex: Size, parts: [Part], tolerance: F64) -> Size? {
  (position, own) = (part.positions[vertex], part.position_tolerance else tolerance)
  var first: Size? = none, tightest = own
  for number, other in parts {
    its_own = other.position_tolerance else tolerance
    if its_own < own and step_for(its_own) < step_for(tightest) and other.positions.has(position) {
      (first, tightest) = (number, its_own)
    }
  }

  if nearest(position, tightest) == nearest(position, own) { none } else { first }
}

pub fn moved_seams(parts: [Part], tolerance: F64) -> List<MovedSeam> {
  var seams = List<MovedSeam>()
  for number, part in parts {
    for vertex in 0..part.positions.size {
      moved_by = mover(part, vertex, parts, tolerance) else continue
      if not seams.any(seam => seam.part == number and seam.moved_by == moved_by) {
        seams.push(MovedSeam { part: number, vertex, moved_by })
      }
    }
  }

  seams
}

// What points that fit are packed as, on a grid of the given step.
pub fn packed_points<n>(points: [[F32; n]], step: F32) -> Points<n> {
  lines = points.map(point => map_array(point, x => (F64(x) / F64(step)).round_half_even()))
  var lowest = [if lines.is_empty() { 0.0 } else { F64.infinity() }; n]
  for line in lines {
    for k in 0..n { lowest[k] = min(lowest[k], line[k]) }
  }

  var offsets = List.filled(points.size, [0; n]), widths: [Width; n] = [0; n]
  for vertex, line in lines {
    for k in 0..n {
      offsets[vertex][k] = (line[k] - lowest[k]).to_int() else panic("the points fit")
      while offsets[vertex][k] >= 1 << widths[k] { widths[k] += 1 }
    }
  }

  origin = map_array(lowest, line => F32(line * F64(step)))
  Points { origin, step, buffer: buffer_of(offsets, widths) }
}

// What directions are packed as, at the given width.
pub fn packed_directions(directions: [[F32; 3]], width: Width) -> Directions {
  radius = F64((1 << (width - 1)) - 1)
  Directions { buffer: buffer_of(directions.map(v => folded(wide(v), radius)), [width, width]) }
}

pub fn packed_tangents(tangents: [[F32; 4]], width: Width) -> Tangents {
  vertices = tangents.map(([x, y, z, handedness]) => {
    [u, v] = folded(wide([x, y, z]), F64((1 << (width - 1)) - 1))
    [u, v, if handedness == 1.0 { 0 } else { 1 }]
  })

  Tangents { buffer: buffer_of(vertices, [width, width, 1]) }
}

fn folded(v: [F64; 3], radius: F64) -> [Int; 2] {
  exact = map_array(v, x => x.abs() * (radius / (v[0].abs() + v[1].abs() + v[2].abs())))
  var near = map_array(exact, x => x.round_half_even()), worst = 0
  excess = near[0] + near[1] + near[2] - radius
  for k in 1..3 {
    if (near[k] - exact[k]) * excess > (near[worst] - exact[worst]) * excess { worst = k }
  }

  near[worst] -= excess
  place = if v[2] < 0.0 { [radius - near[1], radius - near[0]] } else { [near[0], near[1]] }
  map_array([0, 1], k => {
    (if v[k] < 0.0 { radius - place[k] } else { radius + place[k] }).to_int() else panic("it fits")
  })
}

pub fn normal(directions: Directions, vertex: Int) -> [F32; 3] {
  unfolded(codes(directions.buffer, vertex), directions.buffer.widths[0])
}

pub fn tangent(tangents: Tangents, vertex: Int) -> [F32; 4] {
  [u, v, bit] = codes(tangents.buffer, vertex)
  [x, y, z] = unfolded([u, v], tangents.buffer.widths[0])
  [x, y, z, F32(1 - 2 * bit)]
}

// README.md's formula for a normal, with each step rounded to an F32.
fn unfolded(pair: [Int; 2], width: Width) -> [F32; 3] {
  radius = (1 << (width - 1)) - 1
  [u, v] = map_array(pair, code => code - radius)
  z = radius - u.abs() - v.abs()
  moved = map_array([u, v], x => if x < 0 { x + max(0, -z) } else { x - max(0, -z) })
  [x, y, height] = map_array([moved[0], moved[1], z], whole => F32(whole))
  length = (x * x + y * y + height * height).sqrt()
  [x / length, y / length, height / length]
}

pub fn wide<n>(v: [F32; n]) -> [F64; n] { map_array(v, x => F64(x)) }

pub fn distance<n>(a: [F64; n], b: [F64; n]) -> F64 {
  var total = 0.0
  for k in 0..n { total += (a[k] - b[k]) * (a[k] - b[k]) }
  total.sqrt()
}

pub fn degrees_between(a: [F64; 3], b: [F64; 3]) -> F64 {
  (2.0 * (distance(unit(a), unit(b)) / 2.0).asin()).to_degrees()
}

fn unit(v: [F64; 3]) -> [F64; 3] { map_array(v, x => x / distance(v, [0.0; 3])) }

pub fn damage(before: [[F32; 3]; 3], after: [[F32; 3]; 3]) -> Damage? {
  (was, now) = (exact_normal(before), exact_normal(after))
  if was.all(x => x.is_zero()) { return none }
  if now.all(x => x.is_zero()) { return :collapsed }
  if dot(was, now).sign() > 0 { none } else { :flipped }
}

fn exact_normal(corners: [[F32; 3]; 3]) -> List<Integer> {
  a = List.filled_by(3, k => whole(corners[1][k]).sub(whole(corners[0][k])))
  b = List.filled_by(3, k => whole(corners[2][k]).sub(whole(corners[0][k])))
  cross(a, b)
}

pub fn is_broken_frame(
  normal: [F32; 3],
  tangent: [F32; 4],
  new_normal: [F32; 3],
  new_tangent: [F32; 4],
) -> Bool {
  was = cross(normal.map(whole), tangent[..3].map(whole))
  now = cross(new_normal.map(whole), new_tangent[..3].map(whole))
  was.all(x => x.is_zero()) or now.all(x => x.is_zero()) or dot(was, now).sign() <= 0
}

fn cross(a: [Integer], b: [Integer]) -> List<Integer> {
  [(1, 2), (2, 0), (0, 1)].map(((j, k)) => a[j].mul(b[k]).sub(a[k].mul(b[j])))
}

fn dot(a: [Integer], b: [Integer]) -> Integer {
  a[0].mul(b[0]).add(a[1].mul(b[1])).add(a[2].mul(b[2]))
}

// Returns the place of the first value that's farthest from the median.
pub fn farthest_from_median(values: [F32]) -> Size {
  // These are doubled, so that the mean of the middle two is whole.
  sorted = values.sorted()
  median = whole(sorted[(values.size - 1) / 2]).add(whole(sorted[values.size / 2]))
  distances = values.map(x => whole(x).add(whole(x)).sub(median).abs())

  distances.find_where(distance => distances.all(other => distance.compare(other) >= 0))
    else panic("there's a value")
}

// Every finite F32 is a whole multiple of 2^-149.
fn whole(x: F32) -> Integer {
  Integer.from_float(F64(x).ldexp(149)) else panic("x is finite")
}
