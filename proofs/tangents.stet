// A lemma about a tangent's codes.

part of tangents

proof fn codes_keep_tangent(tangent: Tangent, width: Width) {
  require has_handedness(tangent)

  spec radius = radius_for(width)
  spec codes = buffers.to_codes<3>(fold(tangent, F64(radius)), [width, width, 1])
  claim identical(unfold(codes, F32(radius)), as_unpacked(tangent, width))

  pair = buffers.to_codes<2>(octahedron.fold(direction_of(tangent), F64(radius)), [width, width])
  prove codes[0] == pair[0] and codes[1] == pair[1]
  prove codes[2] == if tangent[3] == 1.0 { 0 } else { 1 }
}
