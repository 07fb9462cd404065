// Folds directions onto an octahedron, so that each becomes two small numbers.
//
// A direction is moved to the nearest point with whole coordinates on |x| + |y| + |z| = radius.
// Seen from above, the upper half covers a diamond, and the lower half is folded out into the
// corners of the square around it. The codes are the place in that square, from 0 to 2 * radius.

part proofs/octahedron

import vectors { Vec3, vec3 }
import ./buffers { Buffer, max_vertices, max_width }
import ./faults { BadValue, Fault }
import ./geometry { taxicab, widen }
import ./sharing

// Two bits hold -1, 0 and 1, which is enough for the six axes.
pub const min_width = 2

pub type Width = Int where min_width <= it <= max_width

// Rounding a unit vector to F32s turns it by less than this many radians.
const rounding_angle = 1e-7

pub data Directions { buffer: Buffer<2> }
  where buffer.widths[0] >= min_width and buffer.widths[1] == buffer.widths[0]

// Packs vectors of any length so that none turns by more than the tolerance.
pub fn pack(directions: [[F32; 3]], tolerance_degrees: F64) -> Directions {
  require tolerance_degrees > 0.0, directions.size <= max_vertices

  claim if succeeds {
    result.buffer.count == directions.size and result.holds(directions, tolerance_degrees)
  }

  claim if fails bad { has_fault(directions, tolerance_degrees, bad) }
  tested claim if succeeds {
    every i, unpacked in result.unpack() {
      angle_between(directions[i], unpacked) <= tolerance_degrees.to_radians()
    }
  }

  for vertex, direction in directions { check_direction(direction, vertex) }

  tolerance = tolerance_degrees.to_radians()
  if width_for(tolerance) is some(width) { return write_codes(directions, width) }

  // No width is enough for every direction, but the widest may be enough for these.
  packed = write_codes(directions, max_width)
  for vertex, unpacked in packed.unpack() {
    if not angle_between(directions[vertex], unpacked) <= tolerance {
      fail BadValue { vertex, fault: :too_precise }
    }
  }

  packed
}

// Fails if a vertex's vector has no direction.
pub inline fn check_direction(vector: [F32; 3], vertex: Size) {
  claim if succeeds { is_direction(vector) }
  claim if fails bad {
    bad.vertex == vertex and every degrees: F64 { is_fault_of(vector, degrees, bad.fault) }
  }

  length = taxicab(widen(vector))
  if not length.is_finite() { fail BadValue { vertex, fault: :not_finite } }
  if length == 0.0 { fail BadValue { vertex, fault: :zero_length } }
  proof length_shows_direction(vector)
}

// Returns none if no directions could have the buffer's widths.
pub fn from_buffer(take buffer: Buffer<2>) -> Directions? {
  claim if result is some(directions) { directions.buffer.count == old buffer.count }

  [width, other] = buffer.widths
  if width < min_width or other != width { none } else { Directions { buffer } }
}

// Returns unit vectors.
pub simd fn Directions.unpack(self) -> List<[F32; 3]> {
  claim result.size == @buffer.count
  claim every vertex, direction in result { identical(direction, @at(vertex)) }

  radius = F32(radius_for(@buffer.widths[0]))
  buffers.read(@buffer, codes => unfold(codes, radius))
}

// Unpacks into memory that the caller already has.
pub fn Directions.unpack_into(self, edit directions: [[F32; 3]]) {
  require directions.size == @buffer.count

  claim every vertex, direction in directions { identical(direction, @at(vertex)) }

  sharing.chunks(edit directions, (start, edit chunk) => @unpack_from(start, edit chunk))
}

simd fn Directions.unpack_from(self, start: Size, edit directions: [[F32; 3]]) {
  require start % 8 == 0, start + directions.size <= @buffer.count

  claim every i, direction in directions { identical(direction, @at(start + i)) }

  radius = F32(radius_for(@buffer.widths[0]))
  buffers.read_into(@buffer, start, edit directions, codes => unfold(codes, radius))
}

// The direction that a vertex's codes stand for.
pub spec fn Directions.at(self, vertex: Int) -> [F32; 3] {
  require 0 <= vertex < @buffer.count

  unfold(@buffer.codes(vertex), F32(radius_for(@buffer.widths[0])))
}

simd fn write_codes(directions: [[F32; 3]], width: Width) -> Directions {
  require directions.size <= max_vertices

  claim result.buffer.count == directions.size and result.buffer.widths[0] == width
  claim every vertex, direction in directions {
    identical(result.at(vertex), as_unpacked(direction, width))
  }

  radius = F64(radius_for(width))
  buffer = buffers.write<2>(directions.size, [width, width], i => fold(directions[i], radius))
  Directions { buffer }
}

// Returns the fewest bits that keep every direction within the tolerance, if there are enough.
pub fn width_for(tolerance: F64) -> Width? {
  claim if result is some(width) { worst_angle(width) <= tolerance }

  for width in min_width..=max_width {
    if worst_angle(width) <= tolerance { return width }
  }

  none
}

pub fn radius_for(width: Width) -> Int { (1 << (width - 1)) - 1 }

// A face's whole points form equilateral triangles, so one is always within sqrt(2 / 3). The face
// is at least radius / sqrt(3) from the center, and the angle is at most the ratio of the two.
pub fn worst_angle(width: Width) -> F64 { F64(2).sqrt() / F64(radius_for(width)) + rounding_angle }

pub inline fn fold(direction: [F32; 3], radius: F64) -> [F32; 2] {
  signed = widen(direction)
  point = nearest_whole_point(signed.abs() * (radius / taxicab(signed)), radius)
  u = if signed.z < 0.0 { radius - point.y } else { point.x }
  v = if signed.z < 0.0 { radius - point.x } else { point.y }
  [
    F32(if signed.x < 0.0 { radius - u } else { radius + u }),
    F32(if signed.y < 0.0 { radius - v } else { radius + v }),
  ]
}

// Rounds a point on the face x + y + z = radius. If that takes it off the face, the coordinate that
// was rounded farthest that way goes back. Rounding only x and y would be up to 1.5 times as far
// out.
inline fn nearest_whole_point(point: Vec3<F64>, radius: F64) -> Vec3<F64> {
  whole = point.map(F64.round_half_even)
  excess = whole.x + whole.y + whole.z - radius
  blame = (whole - point) * excess
  moves_x = (blame.x >= blame.y) & (blame.x >= blame.z)
  moves_y = (not moves_x) & (blame.y >= blame.z)
  x = if moves_x { whole.x - excess } else { whole.x }
  y = if moves_y { whole.y - excess } else { whole.y }
  vec3(x, y, radius - x - y)
}

pub inline fn unfold(codes: [i32; 2], radius: F32) -> [F32; 3] {
  (u, v) = (F32(codes[0]) - radius, F32(codes[1]) - radius)
  z = radius - u.abs() - v.abs()
  depth = if z < 0.0 { -z } else { 0.0 }
  x = if u < 0.0 { u + depth } else { u - depth }
  y = if v < 0.0 { v + depth } else { v - depth }
  length = (x * x + y * y + z * z).sqrt()
  inverse = 1.0 / length
  [divide(x, length, inverse), divide(y, length, inverse), divide(z, length, inverse)]
}

// Returns exactly a / b, by correcting a product with its remainder (Markstein's method). The
// divider is what limits unpacking, and this way three quotients use it once.
inline fn divide(a: F32, b: F32, inverse: F32) -> F32 {
  guess = a * inverse
  (-guess).mul_add(b, a).mul_add(inverse, guess)
}

pub fn angle_between(a: [F32; 3], b: [F32; 3]) -> F64 {
  widen(a).cross(widen(b)).length().atan2(widen(a).dot(widen(b)))
}

// Whether each vector has a direction, and unpacks at its own index, at a width whose worst angle
// is within the tolerance. If there's no such width, each direction's own angle has to be.
pub spec fn Directions.holds(self, directions: [[F32; 3]], tolerance_degrees: F64) -> Bool {
  opaque
  width = Width.of(@buffer.widths[0]) else return false
  tolerance = tolerance_degrees.to_radians()
  @buffer.count == directions.size
    and width == width_at(tolerance_degrees)
    and every vertex, direction in directions {
      is_direction(direction)
        and identical(@at(vertex), as_unpacked(direction, width))
        and (worst_angle(width) <= tolerance or angle_between(direction, @at(vertex)) <= tolerance)
    }
}

pub spec fn width_at(tolerance_degrees: F64) -> Width {
  width_for(tolerance_degrees.to_radians()) else max_width
}

pub spec fn is_direction(vector: [F32; 3]) -> Bool {
  opaque
  (every x in vector { x.is_finite() }) and any x in vector { x != 0.0 }
}

// What a direction comes back as, whatever else is packed with it.
pub spec fn as_unpacked(direction: [F32; 3], width: Width) -> [F32; 3] {
  opaque
  radius = radius_for(width)
  unfold(buffers.to_codes<2>(fold(direction, F64(radius)), [width, width]), F32(radius))
}

// Whether the direction that's named really has the fault.
pub spec fn has_fault(directions: [[F32; 3]], tolerance_degrees: F64, bad: BadValue) -> Bool {
  opaque
  directions.get(bad.vertex) is some(direction)
    and is_fault_of(direction, tolerance_degrees, bad.fault)
}

pub spec fn is_fault_of(direction: [F32; 3], tolerance_degrees: F64, fault: Fault) -> Bool {
  match fault {
    :not_finite => any x in direction { not x.is_finite() }
    :zero_length => every x in direction { x == 0.0 }
    :too_precise => not angle_between(direction, as_unpacked(direction, max_width))
      <= tolerance_degrees.to_radians()
    else => false
  }
}
