import ./tests/packing { packed_alone }
import ./tests/samples { full_porch }

// If this were too small, `save` would copy a whole file to make room for its last bytes.
test "the header's size is exact for a part with every kind of data" {
  part = packed_alone(full_porch)
  buffer_sizes = [
    some(part.positions.buffer.bytes.size),
    part.normals?.buffer.bytes.size,
    part.tangents?.buffer.bytes.size,
    part.uvs?.buffer.bytes.size,
    part.light_map_uvs?.buffer.bytes.size,
  ]

  index_bytes = triangles.encode_in_pieces(part.triangles).sum(piece => piece.size)
  vertex_bytes = buffer_sizes.sum(size => size else panic("the part has every kind"))
  expect save(part).size == max_header_bytes + index_bytes + vertex_bytes
}
