// Lemmas about saved triangles.

part of triangles

// ## Writing

spec fn is_frame(block: [[u32; 3]], base: u32, width: Width) -> Bool {
  base + (1 << width) <= 1 << 32 and every corners in block {
    every vertex in corners { 0 <= vertex - base < 1 << width }
  }
}

spec fn is_joined(word: u64, corners: [u32; 3], base: u32, width: Int) -> Bool {
  corners[0] == base + rows.field(word, 0, width)
    and corners[1] == base + rows.field(word, width, width)
    and corners[2] == base + rows.field(word, 2 * width, width)
}

proof fn word_has_triangle(
  codes: [u8],
  i: Int,
  word: u64,
  corners: [u32; 3],
  base: u32,
  width: Width,
) {
  require 3 * width <= max_bits_per_word, is_joined(word, corners, base, width)
  require number_at(codes, i * (3 * width), 3 * width) == word

  claim has_triangle(codes, i, corners, base, width)

  rows.number_has_field(codes, i * (3 * width), 3 * width, word, 0, width)
  rows.number_has_field(codes, i * (3 * width), 3 * width, word, width, width)
  rows.number_has_field(codes, i * (3 * width), 3 * width, word, 2 * width, width)
}

proof fn prefix_has_indices(codes: [u8], end: Int, block: [[u32; 3]], base: u32, width: Width) {
  require 0 <= 3 * block.size * width <= 8 * end, end <= codes.size

  claim has_indices(codes[..end], block, base, width) == has_indices(codes, block, base, width)

  prove every i, corners in block {
    has_triangle(codes[..end], i, corners, base, width)
      == has_triangle(codes, i, corners, base, width)
  }
}

proof fn block_joins(
  before: [u8],
  after: [u8],
  earlier: [[u32; 3]],
  block: [[u32; 3]],
  codes: [u8],
  base: u32,
  width: Width,
) {
  spec size = (3 * block.size * width + 7) / 8

  require spells(before, earlier), earlier.size % block_size == 0, 1 <= block.size <= block_size
  require has_indices(codes, block, base, width), base + (1 << width) <= 1 << 32, size <= codes.size
  require after.size == before.size + header_bytes + size, after[..before.size] == before
  require after.le32(before.size) == base, after[before.size + 4] == width
  require after[before.size + header_bytes..] == codes[..size]

  claim spells(after, earlier + block)

  added = after[before.size..]
  prefix_has_indices(codes, size, block, base, width)
  spellings_join(before, earlier, added, block)
}

// Blocks can be added after whole ones.
proof fn spellings_join(a: [u8], first: [[u32; 3]], b: [u8], second: [[u32; 3]]) {
  require spells(a, first), first.size % block_size == 0, spells(b, second)
  decreases first.size

  claim spells(a + b, first + second)

  if not first.is_empty() {
    end = header_bytes + (3 * block_size * Int(a[4]) + 7) / 8
    spellings_join(a[end..], first[block_size..], b, second)
  }
}

proof fn pieces_join(pieces: [List<u8>], triangles: [[u32; 3]], count: Int) {
  require 0 <= count <= pieces.size, pieces.size == (triangles.size + piece_size - 1) / piece_size
  require every k, piece in pieces {
    spells(piece, triangles[k * piece_size..min((k + 1) * piece_size, triangles.size)])
  }

  decreases count

  claim spells(
    pieces[..count].flat_map(piece => piece),
    triangles[..min(count * piece_size, triangles.size)],
  )

  if count > 0 {
    (start, end) = ((count - 1) * piece_size, min(count * piece_size, triangles.size))
    pieces_join(pieces, triangles, count - 1)
    spellings_join(
      pieces[..count - 1].flat_map(piece => piece),
      triangles[..start],
      pieces[count - 1],
      triangles[start..end],
    )
  }
}

// ## Reading

proof fn plan_picks_indices(width: Width) {
  claim every k in 0..row_size { plans[width].picks(k, k * width, width) }
}

spec fn are_indices_in(indices: [u32], rest: [u8], base: u32, width: Int) -> Bool {
  opaque
  every j, index in indices {
    if (j + 1) * width <= 8 * rest.size { index == base + number_at(rest, j * width, width) }
  }
}

proof fn copy_has_indices(
  indices: [u32; 3 * block_size],
  codes: [u8],
  rest: [u8],
  base: u32,
  width: Width,
) {
  spec shared = min(codes.size, rest.size)

  require 3 * block_size * width <= 8 * codes.size, codes[..shared] == rest[..shared]
  require every j, index in indices { index == base + number_at(codes, j * width, width) }

  claim are_indices_in(indices, rest, base, width)

  prove every j, index in indices {
    if (j + 1) * width <= 8 * rest.size { index == base + number_at(rest, j * width, width) }
  } by {
    rows.copy_has_same_number(codes, 0, rest, 0, shared, j * width, width)
  }
}

// Whether the block at byte `at` has the triangles from `first` on, and the others follow it.
spec fn is_next_block(saved: [u8], at: Int, triangles: [[u32; 3]], first: Int) -> Bool {
  require 0 <= at, 0 <= first < triangles.size

  size = min(block_size, triangles.size - first)
  base = saved.le32(at) else return false
  width = Width.of(saved.get(at + 4) else 0) else return false
  end = at + header_bytes + (3 * size * width + 7) / 8
  end <= saved.size
    and base + (1 << width) <= 1 << 32
    and has_indices(saved[at + header_bytes..], triangles[first..first + size], base, width)
    and spells(saved[end..], triangles[first + size..])
}

proof fn has_next_block(saved: [u8], at: Size, triangles: [[u32; 3]], first: Int) {
  require at <= saved.size, 0 <= first < triangles.size, spells(saved[at..], triangles[first..])

  claim is_next_block(saved, at, triangles, first)

  size = min(block_size, triangles.size - first)
  if saved.le32(at) is some(base) and Width.of(saved.get(at + 4) else 0) is some(width) {
    length = (3 * size * width + 7) / 8
    prefix_has_indices(
      saved[at + header_bytes..],
      length,
      triangles[first..first + size],
      base,
      width,
    )
  }
}

proof fn block_reads_back(
  saved: [u8],
  at: Size,
  triangles: [[u32; 3]],
  first: Int,
  indices: [u32; 3 * block_size],
  base: u32,
  width: Width,
) {
  require 0 <= first < triangles.size, is_next_block(saved, at, triangles, first)
  require saved.le32(at) == base,
    saved[at + 4] == width,
    are_indices_in(indices, saved[at + header_bytes..], base, width)

  spec size = min(block_size, triangles.size - first)
  claim every i in 0..size {
    triangles[first + i] == [indices[3 * i], indices[3 * i + 1], indices[3 * i + 2]]
  }
}
