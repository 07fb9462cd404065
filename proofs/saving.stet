// Lemmas about a saved part.

part of saving

proof fn file_spells(file: [u8], part: PackedPart, indices: [u8]) {
  require indices.size <= 1 << 56, triangles.spells(indices, part.triangles)
  require file
    == magic
      + counts_bytes(part, indices.size)
      + indices
      + vertices_bytes(part.positions, part.normals, part.uvs)

  claim file.starts_with(magic) and spells(file[magic.size..], part)
}
