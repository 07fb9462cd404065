// Decides whether packing broke a vertex's frame. The answer is exact, however narrow the frame is.
//
// A shader crosses the normal with the tangent. The frame is sound if that cross product as given
// and as unpacked have a dot product above zero, which also rules out either one's being zero.

import math { ExactSum }
import vectors { Vec3 }
import ./geometry { widen }
import ./octahedron { Directions }
import ./tangents { Tangent, Tangents, direction_of }

pub data Frame { normal: [F32; 3], tangent: Tangent }

// Each term of the estimate in `is_sound` goes through five roundings of at most 1.2e-16. The
// products inside a cross product aren't among them, since F64 holds any product of two F32s.
const relative_error = 1e-15

// Returns the first vertex whose frame is broken when it's unpacked.
pub simd fn first_broken(
  normals: [[F32; 3]],
  tangents: [Tangent],
  packed_normals: Directions,
  packed_tangents: Tangents,
) -> Size? {
  proved require tangents.size == normals.size
  proved require packed_normals.buffer.count == normals.size
    and packed_tangents.buffer.count == normals.size

  claim if result is some(vertex) {
    vertex < normals.size
      and not survives(normals, tangents, packed_normals, packed_tangents, vertex)
  }

  claim every vertex in 0..min(result else normals.size, normals.size) {
    survives(normals, tangents, packed_normals, packed_tangents, vertex)
  }

  (new_normals, new_tangents) = (packed_normals.unpack(), packed_tangents.unpack())
  for vertex, normal in normals {
    before = Frame { normal, tangent: tangents[vertex] }
    after = Frame { normal: new_normals[vertex], tangent: new_tangents[vertex] }
    if not is_sound(before, after) { return vertex }
  }

  none
}

// Both frames have to be finite.
pub inline fn is_sound(before: Frame, after: Frame) -> Bool {
  (was, now) = (before.cross(), after.cross())
  was.dot(now) > relative_error * was.abs().dot(now.abs()) or exact_dot(before, after) > 0.0
}

inline fn Frame.cross(self) -> Vec3<F64> { widen(@normal).cross(widen(direction_of(@tangent))) }

// Returns the dot product of the two cross products, with the exact sign.
fn exact_dot(a: Frame, b: Frame) -> F64 {
  var sum = ExactSum.new()
  for (j, k) in [(0, 1), (0, 2), (1, 0), (1, 2), (2, 0), (2, 1)] {
    sum.add_product(a.product(j, k), b.product(j, k))
    sum.add_product(a.product(j, k), -b.product(k, j))
  }

  sum.value()
}

inline fn Frame.product(self, j: Int, k: Int) -> F64 { F64(@normal[j]) * F64(@tangent[k]) }

// Whether a vertex's frame is sound as these buffers hold it.
spec fn survives(
  normals: [[F32; 3]],
  tangents: [Tangent],
  packed_normals: Directions,
  packed_tangents: Tangents,
  vertex: Int,
) -> Bool {
  require 0 <= vertex < normals.size, vertex < tangents.size
  require vertex < packed_normals.buffer.count, vertex < packed_tangents.buffer.count

  is_sound(
    Frame { normal: normals[vertex], tangent: tangents[vertex] },
    Frame { normal: packed_normals.at(vertex), tangent: packed_tangents.at(vertex) },
  )
}

// Whether packing breaks a frame, whatever else is packed with it.
pub spec fn breaks(
  normal: [F32; 3],
  tangent: Tangent,
  normal_degrees: F64,
  tangent_degrees: F64,
) -> Bool {
  after = Frame {
    normal: octahedron.as_unpacked(normal, octahedron.width_at(normal_degrees)),
    tangent: tangents.as_unpacked(tangent, octahedron.width_at(tangent_degrees)),
  }

  not is_sound(Frame { normal, tangent }, after)
}
