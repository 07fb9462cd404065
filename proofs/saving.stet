// Lemmas about a saved part.

part of saving

proof fn file_spells(file: [u8], part: PackedPart, indices: [u8]) {
  require indices.size <= 1 << 56, triangles.spells(indices, part.triangles)
  require file == magic + counts_bytes(part, indices.size) + indices + vertices_bytes(part)

  claim file.starts_with(magic) and spells(file[magic.size..], part)
}

pub proof fn change_shows(file: [u8], at: Size, byte: u8) {
  require is_intact(file), at < file.size, byte != file[at]

  claim not is_intact(file.with_item_at(at, byte))

  end = file.size - checksum_bytes
  if at < end { crc.crc32_shows_change(0, file[..end], at, byte) }
}
