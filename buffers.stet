// A vertex buffer that holds n narrow unsigned integers, or codes, for each vertex.
//
// The codes follow each other with no gaps, lowest bit first, and vertex i starts at bit
// i * stride. Zeros pad them to a whole 32-bit word, and then fill two spare words, so that a
// reader can load 64 bits wherever a code starts.

part proofs/buffers

import cursor/low_bits { number_at }
import ./rows { Plan, Word, append_bits, max_bits_per_word, row_size, window_size }

// An F32 holds every integer of up to 24 bits, so a shader can convert any code without rounding.
pub const max_width = 24
pub const max_code = (1 << max_width) - 1

pub type Width = Int where 0 <= it <= max_width

// A triangle's u32 indices can't reach any more vertices than this.
pub const max_vertices = 1 << 32

pub type VertexCount = Int where 0 <= it <= max_vertices

// Vertices are handled a block at a time, so that moving their bits and doing arithmetic on them
// are separate loops. The compiler unrolls a loop of 64 or fewer, and then doesn't vectorize it.
const block_size = 128

// A store to memory that isn't in the cache waits for it, so it's fetched this many items early.
const lookahead = block_size

// With more codes in a vertex than the package itself uses, a row might not fit its window.
const max_codes_in_rows = 3
const max_block_bytes = block_size / 8 * max_codes_in_rows * max_width

pub data Buffer<n> { count: VertexCount, widths: [Width; n], bytes: List<u8> }
  where bytes.size == size_for(count, widths)

// Stores wholes_of(i) for each vertex i. Each has to be a whole number that fits its width, and
// is_right(i, codes) has to accept the codes that are stored.
pub inline fn write<n>(
  count: VertexCount,
  widths: [Width; n],
  wholes_of: fn(Int) -> [F32; n],
  is_right: fn(Int, [i32; n]) -> Bool = accepts_any,
) -> Buffer<n> {
  claim result.count == count and result.widths == widths
  claim every vertex in 0..count {
    has_codes(result.bytes, widths, vertex, to_codes(wholes_of(vertex), widths))
  }

  claim every vertex in 0..count { is_right(vertex, to_codes(wholes_of(vertex), widths)) }

  stride = stride_of(widths)
  var bytes = List.filled(size_for(count, widths), u8(0))
  if stride > max_bits_per_word {
    var last_byte = u64(0)
    for vertex in 0..count {
      // The prover can find these three, but only by a long search.
      invariant rows.is_unfinished_byte(last_byte, bytes, vertex * stride)
      invariant every done in 0..vertex { is_right(done, to_codes(wholes_of(done), widths)) }
      invariant every done in 0..vertex {
        has_codes(bytes, widths, done, to_codes(wholes_of(done), widths))
      }

      wholes = wholes_of(vertex)
      codes = to_codes(wholes, widths)
      if not (are_equal(codes, wholes) and is_right(vertex, codes)) { rounding_went_wrong() }

      spec before = bytes
      append_vertex(edit bytes, edit last_byte, widths, vertex, codes)
      prove every done in 0..vertex {
        has_codes(bytes, widths, done, to_codes(wholes_of(done), widths))
      } by {
        earlier_codes_stay(before, bytes, widths, vertex, done, to_codes(wholes_of(done), widths))
      }
    }

    return Buffer { count, widths, bytes }
  }

  var words: [Word; block_size] = [0; block_size]
  for first in 0..count by block_size {
    invariant every done in 0..min(first, count) {
      has_codes(bytes, widths, done, to_codes(wholes_of(done), widths))
    }

    invariant every done in 0..min(first, count) {
      is_right(done, to_codes(wholes_of(done), widths))
    }

    size = min(block_size, count - first)

    // A panic inside this loop would keep it from being vectorized. So it forces each code to fit,
    // and panics afterward if any was wrong.
    var misfits = u32(0)
    for i in 0..size {
      invariant every j in 0..i {
        is_joined(words[j], widths, to_codes(wholes_of(first + j), widths))
          and words[j] < 1 << stride
      }

      invariant misfits != 0
        or every done in first..first + i { is_right(done, to_codes(wholes_of(done), widths)) }

      wholes = wholes_of(first + i)
      codes = to_codes(wholes, widths)
      misfits |= u32(not (are_equal(codes, wholes) & is_right(first + i, codes)))
      words[i] = join(codes, widths)
    }

    if misfits != 0 { rounding_went_wrong() }

    spec before = bytes
    write_block(edit bytes, widths, first, words[..size])
    prove every done in 0..first + size {
      has_codes(bytes, widths, done, to_codes(wholes_of(done), widths))
    } by {
      codes = to_codes(wholes_of(done), widths)
      if done < first {
        earlier_codes_stay(before, bytes, widths, first, done, codes)
      } else {
        word_has_codes(bytes, widths, done, words[done - first], codes)
      }
    }
  }

  Buffer { count, widths, bytes }
}

pub inline fn accepts_any<n>(_vertex: Int, _codes: [i32; n]) -> Bool { true }

// The prover can bound a float's rounding, but can't show that there's none. So what rests on that
// is checked as each vertex is packed, and only a bug can get here.
pub fn rounding_went_wrong() -> never {
  panic("each code fits its width, and unpacks as it should")
}

// Converts whole numbers to codes. One that doesn't fit its width is forced to.
pub inline fn to_codes<n>(wholes: [F32; n], widths: [Width; n]) -> [i32; n] {
  claim fit(result, widths)
  claim every k in 0..n { result[k] == code_for(wholes[k], widths[k]) }

  var codes = [i32(0); n]
  for k in 0..n {
    codes[k] = i32(wholes[k].to_int_clamped(0, 1 << max_width)) & mask(widths[k])
  }

  codes
}

inline fn are_equal<n>(codes: [i32; n], wholes: [F32; n]) -> Bool {
  var equal = true
  for k in 0..n { equal &= F32(codes[k]) == wholes[k] }
  equal
}

inline fn join<n>(codes: [i32; n], widths: [Width; n]) -> Word {
  proved require fit(codes, widths) and stride_of(widths) <= max_bits_per_word

  claim is_joined(result, widths, codes) and result < 1 << stride_of(widths)

  var unsigned = [u32(0); n]
  for k in 0..n { unsigned[k] = u32.wrap(codes[k]) }
  rows.join(unsigned, widths)
}

// Writes a word for each of the vertices from `first` on.
inline fn write_block<n>(edit bytes: [u8], widths: [Width; n], first: Size, words: [Word]) {
  spec stride = stride_of(widths)
  proved require first % 8 == 0 and stride <= max_bits_per_word
  proved require (first + words.size) * stride / 8 + 8 <= bytes.size
  proved require every word in words { word < 1 << stride }

  claim rows.start_alike(old bytes, bytes, first * stride)
  claim every i, word in words { number_at(bytes, (first + i) * stride, stride) == word }

  start = first / 8 * stride_of(widths)
  rows.write(edit bytes[start..], words, stride_of(widths))
  prove every i, word in words { number_at(bytes, (first + i) * stride, stride) == word } by {
    low_bits.slice_has_same_number(bytes, start, bytes.size, i * stride, stride)
  }
}

// Writes the codes one by one, for a vertex that's too wide for a word.
inline fn append_vertex<n>(
  edit bytes: [u8],
  edit last_byte: u64,
  widths: [Width; n],
  vertex: Size,
  codes: [i32; n],
) {
  spec stride = stride_of(widths)
  proved require fit(codes, widths) and stride > 1 and (vertex + 1) * stride / 8 + 8 <= bytes.size
  proved require rows.is_unfinished_byte(last_byte, bytes, vertex * stride)

  claim has_codes(bytes, widths, vertex, codes)
    and rows.start_alike(old bytes, bytes, vertex * stride)
  claim rows.is_unfinished_byte(last_byte, bytes, (vertex + 1) * stride)

  for k, code in codes {
    invariant rows.is_unfinished_byte(last_byte, bytes, first_bit(widths, vertex, k))
    invariant rows.start_alike(old bytes, bytes, vertex * stride)
    invariant every j in 0..k {
      codes[j] == number_at(bytes, first_bit(widths, vertex, j), widths[j])
    }

    bit = vertex * stride_of(widths) + widths[..k].sum()
    append_bits(edit bytes, edit last_byte, bit, u64(code), widths[k])
  }
}

// Returns a new list of convert(codes) for each vertex. It's never filled with zeros first.
pub inline fn read<n, T: Plain>(buffer: Buffer<n>, convert: fn([i32; n]) -> T) -> List<T> {
  claim result.size == buffer.count
  claim every vertex, item in result { identical(item, convert(buffer.codes(vertex))) }

  if not suits_rows(buffer) {
    return List.filled_by(buffer.count, i => convert(buffer.codes(i)))
  }

  plans = plans_for(buffer.widths)
  var items = List<T>(), codes = [u32(0); n * block_size]
  items.reserve_exact(buffer.count)
  for first in 0..buffer.count by block_size {
    invariant every vertex, item in items { identical(item, convert(buffer.codes(vertex))) }

    read_block(buffer, plans, first, edit codes, i => items.prefetch(first + i + lookahead))
    for i in 0..min(block_size, buffer.count - first) {
      invariant items.size == first + i
      invariant every vertex, item in items { identical(item, convert(buffer.codes(vertex))) }

      proof block_has_codes(buffer, first, codes, i)
      items.push(convert(codes_at<n>(codes, i)))
    }
  }

  items
}

// Sets the items to convert(codes) for the vertices from `start` on.
pub inline fn read_into<n, T: Plain>(
  buffer: Buffer<n>,
  start: Size,
  edit items: [T],
  convert: fn([i32; n]) -> T,
) {
  require start % 8 == 0, start + items.size <= buffer.count

  claim every i, item in items { identical(item, convert(buffer.codes(start + i))) }

  if not suits_rows(buffer) {
    for i in 0..items.size { items[i] = convert(buffer.codes(start + i)) }
    return
  }

  plans = plans_for(buffer.widths)
  var codes = [u32(0); n * block_size]
  for first in 0..items.size by block_size {
    invariant every j in 0..min(first, items.size) {
      identical(items[j], convert(buffer.codes(start + j)))
    }

    read_block(buffer, plans, start + first, edit codes, i => items.prefetch(first + i + lookahead))
    for i in 0..min(block_size, items.size - first) {
      proof block_has_codes(buffer, start + first, codes, i)
      items[first + i] = convert(codes_at<n>(codes, i))
    }
  }
}

// Making the plans takes about as long as reading a row's worth of vertices one by one.
inline fn suits_rows<n>(buffer: Buffer<n>) -> Bool {
  n <= max_codes_in_rows and buffer.count > row_size
}

// Reads the codes of a block of vertices. Along the way it calls `prefetch` with a vertex's place
// in the block, often enough to cover each cache line of what the block will unpack to.
inline fn read_block<n>(
  buffer: Buffer<n>,
  plans: [Plan; n],
  first: Size,
  edit codes: [u32; n * block_size],
  prefetch: fn(Int),
) {
  proved require n <= max_codes_in_rows and first % 8 == 0 and first < buffer.count
  proved require are_plans_for(plans, buffer.widths)

  claim is_block(codes, buffer, first)

  stride = buffer.stride()
  rest = buffer.bytes[first / 8 * stride..]
  reach = block_size / 8 * stride + window_size
  if rest.size >= reach {
    read_rows(rest, plans, buffer.widths, edit codes, i => prefetch(i))
    proof rows_make_block(buffer, first, rest, codes)
  } else {
    // A window can reach past the buffer's end, so the last blocks are read from a copy.
    var padded = [u8(0); max_block_bytes + window_size]
    padded[..rest.size].copy_from(rest)
    read_rows(padded, plans, buffer.widths, edit codes, _ => {})
    proof rows_make_block(buffer, first, padded, codes)
  }
}

inline fn read_rows<n>(
  bytes: [u8],
  plans: [Plan; n],
  widths: [Width; n],
  edit codes: [u32; n * block_size],
  prefetch: fn(Int),
) {
  proved require bytes.size >= block_size / 8 * stride_of(widths) + window_size
  proved require are_plans_for(plans, widths)

  claim every i, code in codes { code == nth_code(bytes, widths, i) }

  stride = stride_of(widths)
  for group in 0..block_size / row_size {
    invariant every i in 0..group * n * row_size { codes[i] == nth_code(bytes, widths, i) }

    for line in 0..3 { prefetch(group * row_size + line * row_size / 3) }
    for r in 0..n {
      invariant every i in 0..(group * n + r) * row_size { codes[i] == nth_code(bytes, widths, i) }

      row = plans[r].read(bytes, 2 * group * stride + r * row_size / n * stride / 8)
      prove every k in 0..row_size {
        row[k] == nth_code(bytes, widths, (group * n + r) * row_size + k)
      } by {
        row_has_code(plans, widths, bytes, group, r, k)
      }

      for k in 0..row_size {
        invariant every i in 0..(group * n + r) * row_size + k {
          codes[i] == nth_code(bytes, widths, i)
        }

        codes[(group * n + r) * row_size + k] = row[k]
      }
    }
  }
}

inline fn codes_at<n>(codes: [u32; n * block_size], i: Int) -> [i32; n] {
  var found = [i32(0); n]
  for k in 0..n { found[k] = i32.wrap(codes[n * i + k]) }
  found
}

// A group of 16 vertices has n rows of codes, and ends on a byte, so every group has the same
// plans. A row's window starts at the byte where its first vertex does.
inline fn plans_for<n>(widths: [Width; n]) -> [Plan; n] {
  proved require n <= max_codes_in_rows

  claim are_plans_for(result, widths)

  var plans = [Plan.new([0; row_size], [0; row_size]); n]
  for r in 0..n { plans[r] = plan_for(widths, r) }
  plans
}

inline fn plan_for<n>(widths: [Width; n], r: Size) -> Plan {
  proved require r < n <= max_codes_in_rows

  claim is_plan_for(result, widths, r)

  skipped = r * row_size / n
  var starts = [u32(skipped * stride_of(widths) % 8); row_size], masks = [u32(0); row_size]
  for axis in 0..n {
    invariant every k in 0..row_size { is_lane(starts[k], masks[k], widths, r, k, axis) }

    for k in 0..row_size {
      invariant every j in 0..row_size {
        is_lane(starts[j], masks[j], widths, r, j, if j < k { axis + 1 } else { axis })
      }

      code = u32(r * row_size % n + k)
      starts[k] += (code + u32(n - 1 - axis)) / u32(n) * u32(widths[axis])
      masks[k] = if code % u32(n) == u32(axis) { u32(mask(widths[axis])) } else { masks[k] }
    }
  }

  plan = Plan.new(starts, masks)
  prove every k in 0..row_size { is_lane_of(plan, widths, r, k) } by {
    lane_is_done(plan, starts[k], widths, r, k)
  }

  plan
}

// Returns the buffer whose bytes come first in `saved`, or none if there are too few.
pub fn from_front<n>(saved: [u8], count: VertexCount, widths: [Width; n]) -> Buffer<n>? {
  claim if result is some(buffer) { buffer.count == count }
  claim every buffer: Buffer<n> {
    if buffer.count == count and buffer.widths == widths and saved.starts_with(buffer.bytes) {
      result == buffer
    }
  }

  size = size_for(count, widths)
  if size > saved.size { none } else { Buffer { count, widths, bytes: saved[..size] } }
}

// Returns the codes of one vertex.
pub inline fn Buffer.codes<n>(self, vertex: Size) -> [i32; n] {
  require vertex < @count

  claim has_codes(@bytes, @widths, vertex, result)

  var codes = [i32(0); n], bit = vertex * @stride()
  for k in 0..n {
    invariant bit == vertex * @stride() + @widths[..k].sum()
    invariant every j in 0..k {
      codes[j] == number_at(@bytes, first_bit(@widths, vertex, j), @widths[j])
    }

    codes[k] = load_code(@bytes, bit, @widths[k])
    bit += @widths[k]
  }

  codes
}

// Returns the number of bits from one vertex to the next.
pub fn Buffer.stride<n>(self) -> Int { stride_of(@widths) }

// A vertex takes a bit even if it needs none. Otherwise a few bytes of a damaged file could claim
// billions of vertices, and unpacking them would fill the memory.
fn stride_of<n>(widths: [Width; n]) -> Int {
  claim 1 <= result <= max(1, n * max_width)

  max(1, widths.sum())
}

fn size_for<n>(count: VertexCount, widths: [Width; n]) -> Int {
  (count * stride_of(widths) + 31) / 32 * 4 + 8
}

inline fn load_code(bytes: [u8], bit: Int, width: Width) -> i32 {
  proved require 0 <= bit and bit / 8 + 8 <= bytes.size

  claim result == number_at(bytes, bit, width)

  word = bytes.load_le64(bit >> 3) >> (bit & 7)
  proof low_bits.shifted_load_matches(bytes, bit)
  proof low_bits.field_is_number(word, bytes, bit, 0, width)
  i32.wrap(word) & mask(width)
}

inline fn mask(width: Width) -> i32 { i32((1 << width) - 1) }

// A code depends only on its own number and width, and not on the rest of its vertex.
pub spec fn code_for(whole: F32, width: Width) -> i32 {
  opaque
  i32(whole.to_int_clamped(0, 1 << max_width)) & mask(width)
}

// Whether the bytes have these codes for a vertex, in the layout that the top of this file gives.
pub spec fn has_codes<n>(bytes: [u8], widths: [Width; n], vertex: Int, codes: [i32; n]) -> Bool {
  opaque
  every k in 0..n {
    codes[k] == number_at(bytes, first_bit(widths, vertex, k), widths[k])
  }
}

spec fn first_bit<n>(widths: [Width; n], vertex: Int, k: Int) -> Int {
  require 0 <= k <= n

  vertex * max(1, widths.sum()) + widths[..k].sum()
}
