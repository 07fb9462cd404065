// Packs tangents. Each has the two codes that octahedron.stet gives its direction, and then one bit
// for its handedness: 0 for 1, and 1 for -1.

part proofs/tangents

import ./buffers { Buffer, max_vertices, max_width }
import ./faults { BadValue }
import ./octahedron { Width, angle_between, min_width, radius_for, width_for }
import ./sharing

// A direction, and then a handedness of 1 or -1.
pub type Tangent = [F32; 4]

pub data Tangents { buffer: Buffer<3> }
  where buffer.widths[0] >= min_width, buffer.widths[1] == buffer.widths[0], buffer.widths[2] == 1

// Packs tangents of any length so that none turns by more than the tolerance.
pub fn pack(tangents: [Tangent], tolerance_degrees: F64) -> Tangents {
  require tolerance_degrees > 0.0, tangents.size <= max_vertices

  claim if succeeds {
    result.buffer.count == tangents.size and result.holds(tangents, tolerance_degrees)
  }

  claim if fails bad {
    has_fault(tangents, tolerance_degrees, bad) and bad.fault != :broken_frame
  }

  for vertex, tangent in tangents {
    octahedron.check_direction(direction_of(tangent), vertex)
    if tangent[3].abs() != 1.0 { fail BadValue { vertex, fault: :bad_handedness } }
  }

  tolerance = tolerance_degrees.to_radians()
  if width_for(tolerance) is some(width) { return write_codes(tangents, width) }

  // No width is enough for every direction, but the widest may be enough for these.
  packed = write_codes(tangents, max_width)
  for vertex, unpacked in packed.unpack() {
    if not angle_between(direction_of(tangents[vertex]), direction_of(unpacked)) <= tolerance {
      fail BadValue { vertex, fault: :too_precise }
    }
  }

  packed
}

// Returns none if no tangents could have the buffer's widths.
pub fn from_buffer(take buffer: Buffer<3>) -> Tangents? {
  claim if result is some(tangents) { tangents.buffer.count == old buffer.count }

  [width, other, last] = buffer.widths
  if width < min_width or other != width or last != 1 { none } else { Tangents { buffer } }
}

// Returns directions of length 1, each with its handedness.
pub simd fn Tangents.unpack(self) -> List<Tangent> {
  claim result.size == @buffer.count
  claim every vertex, tangent in result { identical(tangent, @at(vertex)) }

  radius = F32(radius_for(@buffer.widths[0]))
  buffers.read(@buffer, codes => unfold(codes, radius))
}

// Unpacks into memory that the caller already has.
pub fn Tangents.unpack_into(self, edit tangents: [Tangent]) {
  require tangents.size == @buffer.count

  claim every vertex, tangent in tangents { identical(tangent, @at(vertex)) }

  sharing.chunks(edit tangents, (start, edit chunk) => @unpack_from(start, edit chunk))
}

simd fn Tangents.unpack_from(self, start: Size, edit tangents: [Tangent]) {
  require start % 8 == 0, start + tangents.size <= @buffer.count

  claim every i, tangent in tangents { identical(tangent, @at(start + i)) }

  radius = F32(radius_for(@buffer.widths[0]))
  buffers.read_into(@buffer, start, edit tangents, codes => unfold(codes, radius))
}

// The tangent that a vertex's codes stand for.
pub spec fn Tangents.at(self, vertex: Int) -> Tangent {
  require 0 <= vertex < @buffer.count

  unfold(@buffer.codes(vertex), F32(radius_for(@buffer.widths[0])))
}

simd fn write_codes(tangents: [Tangent], width: Width) -> Tangents {
  require tangents.size <= max_vertices

  claim result.buffer.count == tangents.size and result.buffer.widths[0] == width
  claim every vertex, tangent in tangents {
    if has_handedness(tangent) { identical(result.at(vertex), as_unpacked(tangent, width)) }
  }

  radius = F64(radius_for(width))
  buffer = buffers.write<3>(tangents.size, [width, width, 1], i => fold(tangents[i], radius))
  prove every vertex, tangent in tangents {
    if has_handedness(tangent) {
      identical(unfold(buffer.codes(vertex), F32(radius_for(width))), as_unpacked(tangent, width))
    }
  } by {
    buffers.codes_read_back(buffer, vertex, buffers.to_codes<3>(fold(tangent, radius), [
      width,
      width,
      1,
    ]))
    codes_keep_tangent(tangent, width)
  }

  Tangents { buffer }
}

inline fn fold(tangent: Tangent, radius: F64) -> [F32; 3] {
  [u, v] = octahedron.fold(direction_of(tangent), radius)
  [u, v, if tangent[3] < 0.0 { 1.0 } else { 0.0 }]
}

inline fn unfold(codes: [i32; 3], radius: F32) -> Tangent {
  [x, y, z] = octahedron.unfold([codes[0], codes[1]], radius)
  [x, y, z, if codes[2] == 0 { 1.0 } else { -1.0 }]
}

pub inline fn direction_of(tangent: Tangent) -> [F32; 3] { [tangent[0], tangent[1], tangent[2]] }

// Whether each tangent has a handedness, and its direction is kept as in `Directions.holds`.
pub spec fn Tangents.holds(self, tangents: [Tangent], tolerance_degrees: F64) -> Bool {
  opaque
  width = octahedron.width_at(tolerance_degrees)
  tolerance = tolerance_degrees.to_radians()
  @buffer.count == tangents.size
    and @buffer.widths[0] == width
    and every vertex, tangent in tangents {
      octahedron.is_direction(direction_of(tangent))
        and has_handedness(tangent)
        and identical(@at(vertex), as_unpacked(tangent, width))
        and (octahedron.worst_angle(width) <= tolerance
          or angle_between(direction_of(tangent), direction_of(@at(vertex))) <= tolerance)
    }
}

// What a tangent comes back as: its direction as a normal would, and the same handedness.
pub spec fn as_unpacked(tangent: Tangent, width: Width) -> Tangent {
  opaque
  [x, y, z] = octahedron.as_unpacked(direction_of(tangent), width)
  [x, y, z, tangent[3]]
}

// Whether the tangent that's named really has the fault.
pub spec fn has_fault(tangents: [Tangent], tolerance_degrees: F64, bad: BadValue) -> Bool {
  opaque
  tangent = tangents.get(bad.vertex) else return false
  match bad.fault {
    :bad_handedness => not has_handedness(tangent)
    else => octahedron.is_fault_of(direction_of(tangent), tolerance_degrees, bad.fault)
  }
}

spec fn has_handedness(tangent: Tangent) -> Bool { tangent[3] == 1.0 or tangent[3] == -1.0 }
