// Checks a part's triangles, and saves them in few bytes that load quickly.
//
// They're saved in blocks of 128, apart from a shorter last one. A block has a base (a u32), a
// width (a byte), and each index less the base in that many bits, padded to a whole byte. Triangles
// that are near each other in a list mostly use vertices that are too, so the widths are small.

part proofs/triangles

import parallel
import cursor/low_bits { number_at }
import ./rows { Plan, Word, append_bits, max_bits_per_word, row_size, window_size }
import ./sharing

const block_size = 128
const piece_size = 32 * block_size
const lookahead = block_size
const header_bytes = 5
const max_block_bytes = block_size * 12

// An index takes a bit even if it needs none, so that a few bytes of a damaged file can't claim
// billions of triangles. One that needs more than a row can shift takes a whole u32.
type Width = Int where 1 <= it <= 24 or it == 32

// These are indexed by the width. A row of any width ends on a byte, so one plan serves them all.
const plans: List<Plan> = List.filled_by(33, width => {
  var starts = [u32(0); row_size]
  for k in 0..row_size { starts[k] = u32(k * width) }
  Plan.new(starts, [largest_code(width); row_size])
})

// With this rule in a type, PackedPart's own needs no second pass over the indices.
pub data Checked { triangles: List<[u32; 3]>, vertex_count: Size }
  where triangles.all(corners => corners.all(vertex => vertex < vertex_count))

// Returns a copy of the triangles, unless they name a vertex that doesn't exist.
pub simd fn checked_copy(triangles: [[u32; 3]], vertex_count: Size) -> List<[u32; 3]>? {
  claim if result is some(copied) {
    copied.all(corners => corners.all(vertex => vertex < vertex_count))
  }

  claim if result is some(copied) { copied == triangles }
  claim if triangles.all(corners => corners.all(vertex => vertex < vertex_count)) {
    result is not none
  }

  var copied = List<[u32; 3]>(), highest = u32(0)
  copied.reserve_exact(triangles.size)
  for found in triangles {
    invariant (copied.is_empty() and highest == 0) or triangles.any(corners => corners.has(highest))

    highest = max(highest, max(found[0], max(found[1], found[2])))
    copied.push(found)
  }

  if copied.is_empty() or highest < vertex_count { copied } else { none }
}

// Returns the saved bytes in pieces, which can be made on different cores.
pub fn encode_in_pieces(triangles: [[u32; 3]]) -> List<List<u8>> {
  claim spells(result.flat_map(piece => piece), triangles)

  if not sharing.is_worthwhile(triangles.size) { return [encode(triangles)] }

  pieces = parallel.filled_by(triangles.size.ceil_div(piece_size), k => {
    encode(triangles.chunk_up_to(k, piece_size))
  })

  proof pieces_join(pieces, triangles, pieces.size)
  pieces
}

simd fn encode(triangles: [[u32; 3]]) -> List<u8> {
  claim spells(result, triangles)

  var out = List<u8>(), codes = [u8(0); max_block_bytes + 8]
  var words: [Word; block_size] = [0; block_size]
  for first in 0..triangles.size by block_size {
    // What's been written is a whole file of the triangles so far.
    invariant spells(out, triangles[..min(first, triangles.size)])

    block = triangles[first..min(first + block_size, triangles.size)]
    (base, width) = frame_for(block)
    for ahead in 0..block_size by 4 { triangles.prefetch(first + lookahead + ahead) }
    if 3 * width <= max_bits_per_word {
      write_narrow(edit codes, edit words, block, base, width)
    } else {
      write_wide(edit codes, block, base, width)
    }

    spec before = out
    out.put_le32(base)
    out.push(u8(width))
    out.extend(codes[..code_bytes(block.size, width)])
    proof block_joins(before, out, triangles[..first], block, codes, base, width)
  }

  out
}

// Writes each triangle as one word.
inline fn write_narrow(
  edit codes: [u8; max_block_bytes + 8],
  edit words: [Word; block_size],
  block: [[u32; 3]],
  base: u32,
  width: Width,
) {
  proved require block.size <= block_size
    and is_frame(block, base, width)
    and 3 * width <= max_bits_per_word

  claim has_indices(codes, block, base, width)

  for i, corners in block {
    // A guard would keep this loop from being vectorized, so it's proved that nothing wraps.
    prove corners.all(vertex => vertex >= base)
    offsets = [corners[0] -% base, corners[1] -% base, corners[2] -% base]
    words[i] = rows.join(offsets, [width, width, width])
  }

  rows.write(edit codes, words[..block.size], 3 * width)
  prove every i, corners in block { has_triangle(codes, i, corners, base, width) } by {
    word_has_triangle(codes, i, words[i], corners, base, width)
  }
}

inline fn write_wide(
  edit codes: [u8; max_block_bytes + 8],
  block: [[u32; 3]],
  base: u32,
  width: Width,
) {
  proved require block.size <= block_size and is_frame(block, base, width)

  claim has_indices(codes, block, base, width)

  var last_byte = u64(0)
  for i, corners in block {
    for k, vertex in corners {
      invariant every j in 0..3 * i + k {
        block[j / 3][j % 3] == base + number_at(codes, j * width, width)
      }

      append_bits(edit codes, edit last_byte, (3 * i + k) * width, u64(vertex - base), width)
    }
  }
}

// Returns a block's base and width. No code of that width can take the base past the largest u32.
inline fn frame_for(block: [[u32; 3]]) -> (u32, Width) {
  proved require not block.is_empty()

  claim is_frame(block, result.0, result.1)

  var lowest = u32.max_value(), highest = u32(0)
  for i, found in block {
    invariant block[..i].all(corners => corners.all(vertex => lowest <= vertex <= highest))

    lowest = min(lowest, min(found[0], min(found[1], found[2])))
    highest = max(highest, max(found[0], max(found[1], found[2])))
  }

  width = Width.of(max(1, (highest - lowest).bit_width())) else 32
  (min(lowest, u32.max_value() - largest_code(width)), width)
}

// Returns none unless the bytes hold exactly `count` triangles, whose vertices all exist.
pub simd fn decode(saved: [u8], count: Size, vertex_count: Size) -> Checked? {
  claim every expected: List<[u32; 3]> {
    if should_decode(saved, expected, count, vertex_count) {
      result is some(checked) and checked.triangles == expected
    }
  }

  claim if result is some(checked) { checked.vertex_count == vertex_count }

  if 3 * count > 8 * saved.size { return none }

  var triangles = List<[u32; 3]>(), at: Size = 0, highest = u32(0)
  var spare = [u8(0); max_block_bytes + window_size], indices = [u32(0); 3 * block_size]
  triangles.reserve_exact(count)
  for first in 0..count by block_size {
    invariant triangles.all(corners => corners.all(vertex => vertex <= highest))
    invariant every expected: List<[u32; 3]> {
      if should_decode(saved, expected, count, vertex_count) {
        at <= saved.size
          and triangles == expected[..min(first, count)]
          and spells(saved[at..], expected[min(first, count)..])
          and (highest == 0 or highest < vertex_count)
      }
    }

    size = min(block_size, count - first)
    prove every expected: List<[u32; 3]> {
      if should_decode(saved, expected, count, vertex_count) {
        is_next_block(saved, at, expected, first)
      }
    } by {
      has_next_block(saved, at, expected, first)
    }

    base = try saved.le32(at)
    width = try Width.of(try saved.get(at + 4))
    rest = saved[at + header_bytes..]
    if rest.size < code_bytes(size, width) { return none }
    if base > u32.max_value() - largest_code(width) { return none }

    read_block(
      rest,
      base,
      width,
      edit spare,
      edit indices,
      i => triangles.prefetch(first + lookahead + i),
    )
    prove every expected: List<[u32; 3]> {
      if should_decode(saved, expected, count, vertex_count) {
        every i in 0..size {
          expected[first + i] == [indices[3 * i], indices[3 * i + 1], indices[3 * i + 2]]
        }
      }
    } by {
      block_reads_back(saved, at, expected, first, indices, base, width)
    }

    for i in 0..size {
      invariant triangles.all(corners => corners.all(vertex => vertex <= highest))
      invariant every expected: List<[u32; 3]> {
        if should_decode(saved, expected, count, vertex_count) {
          triangles == expected[..first + i] and (highest == 0 or highest < vertex_count)
        }
      }

      found = [indices[3 * i], indices[3 * i + 1], indices[3 * i + 2]]
      highest = max(highest, max(found[0], max(found[1], found[2])))
      triangles.push(found)
    }

    at += header_bytes + code_bytes(size, width)
  }

  if at != saved.size or (highest >= vertex_count and not triangles.is_empty()) { return none }
  Checked { triangles, vertex_count }
}

// Reads a whole block of indices, of which those past the end of `rest` mean nothing. Along the way
// it calls `prefetch` with a triangle's place in the block.
inline fn read_block(
  rest: [u8],
  base: u32,
  width: Width,
  edit spare: [u8; max_block_bytes + window_size],
  edit indices: [u32; 3 * block_size],
  prefetch: fn(Int),
) {
  proved require base + (1 << width) <= 1 << 32

  claim are_indices_in(indices, rest, base, width)

  // A window can reach past the end, so the last blocks are read from a copy.
  reach = code_bytes(block_size, width) + window_size
  if rest.size < reach { spare[..rest.size].copy_from(rest) }
  codes = if rest.size < reach { spare[..reach] } else { rest[..reach] }

  plan = plans[width]
  proof plan_picks_indices(width)
  for r in 0..3 * block_size / row_size {
    invariant every j in 0..r * row_size { indices[j] == base + number_at(codes, j * width, width) }

    prefetch(r * row_size / 3)
    row = plan.read(codes, 2 * r * width)
    prove every k in 0..row_size {
      row[k] == number_at(codes, (r * row_size + k) * width, width)
    }

    for k in 0..row_size { indices[r * row_size + k] = base + row[k] }
  }

  proof copy_has_indices(indices, codes, rest, base, width)
}

inline fn code_bytes(triangles: Int, width: Width) -> Int { (3 * triangles * width + 7) / 8 }

inline fn largest_code(width: Int) -> u32 { u32((1 << width) - 1) }

// Whether the bytes are exactly these triangles, in the format that the top of this file gives.
pub spec fn spells(saved: [u8], triangles: [[u32; 3]]) -> Bool {
  opaque

  decreases triangles.size
  claim if result {
    3 * triangles.size <= 8 * saved.size and saved.is_empty() == triangles.is_empty()
  }

  claim if result { saved.size <= (header_bytes + 12) * triangles.size }

  if triangles.is_empty() { return saved.is_empty() }

  size = min(block_size, triangles.size)
  base = saved.le32(0) else return false
  width = Width.of(saved.get(4) else 0) else return false
  end = header_bytes + (3 * size * width + 7) / 8
  end <= saved.size
    and base + (1 << width) <= 1 << 32
    and has_indices(saved[header_bytes..end], triangles[..size], base, width)
    and spells(saved[end..], triangles[size..])
}

spec fn has_indices(codes: [u8], block: [[u32; 3]], base: u32, width: Int) -> Bool {
  opaque
  every i, corners in block { has_triangle(codes, i, corners, base, width) }
}

spec fn has_triangle(codes: [u8], i: Int, corners: [u32; 3], base: u32, width: Int) -> Bool {
  every k in 0..3 {
    corners[k] == base + number_at(codes, (3 * i + k) * width, width)
  }
}

pub spec fn should_decode(
  saved: [u8],
  triangles: [[u32; 3]],
  count: Int,
  vertex_count: Int,
) -> Bool {
  spells(saved, triangles) and triangles.size == count and every corners in triangles {
    every vertex in corners { vertex < vertex_count }
  }
}
