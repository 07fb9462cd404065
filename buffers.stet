// A vertex buffer that holds n narrow unsigned integers, or codes, for each vertex.
//
// The codes follow each other with no gaps, lowest bit first, and vertex i starts at bit
// i * stride. Zeros pad them to a whole 32-bit word, and then fill two spare words, so that a
// reader can load 64 bits wherever a code starts.

// An F32 holds every integer of up to 24 bits, so a shader can convert any code without rounding.
pub const max_width = 24
pub const max_code = (1 << max_width) - 1

pub type Width = Int where 0 <= it <= max_width

// A triangle's u32 indices can't reach any more vertices than this.
pub const max_vertices = 1 << 32

pub type VertexCount = Int where 0 <= it <= max_vertices

// Vertices are handled a block at a time, so that the arithmetic on them is vectorized even though
// moving their bits isn't.
const block_size = 256

// This many bits fit one 64-bit word, wherever in a byte they start.
const max_bits_per_word = 56

pub data Buffer<n> { count: VertexCount, widths: [Width; n], bytes: List<u8> }
  where bytes.size == size_for(count, stride_of(widths))

// Stores codes_of(i) for each vertex i. Each code has to fit its width.
pub inline fn write<n>(
  count: VertexCount,
  widths: [Width; n],
  codes_of: fn(Int) -> [i32; n],
) -> Buffer<n> {
  stride = stride_of(widths)
  var bytes = List.filled(size_for(count, stride), u8(0)), last_byte = u64(0)
  if stride > max_bits_per_word {
    for vertex in 0..count {
      for k, value in codes_of(vertex) {
        append_bits(
          edit bytes,
          edit last_byte,
          vertex * stride + start_of(widths, k),
          u64(value),
          widths[k],
        )
      }
    }

    return Buffer { count, widths, bytes }
  }

  var words = [u64(0); block_size]
  for first in 0..count by block_size {
    size = min(block_size, count - first)
    for i in 0..size {
      codes = codes_of(first + i)
      var word = u64(0)
      for k in 0..n { word |= u64(codes[k]) << start_of(widths, k) }
      words[i] = word
    }

    for i in 0..size {
      append_bits(edit bytes, edit last_byte, (first + i) * stride, words[i], stride)
    }
  }

  Buffer { count, widths, bytes }
}

// Converts a whole number that's known to fit a code. Nothing is clamped, but unlike `to_int`, this
// conversion has no branch to keep a loop from being vectorized.
pub inline fn code(whole: F64) -> i32 { i32(whole.to_int_clamped(0, max_code)) }

// Calls visit with the index and the codes of each vertex, in order.
pub inline fn read<n>(buffer: Buffer<n>, visit: fn(Int, [i32; n])) {
  widths = buffer.widths
  stride = buffer.stride()
  if stride > max_bits_per_word {
    for vertex in 0..buffer.count { visit(vertex, buffer.codes(vertex)) }
    return
  }

  var words = [u64(0); block_size]
  for first in 0..buffer.count by block_size {
    size = min(block_size, buffer.count - first)
    for i in 0..size { words[i] = load_bits(buffer.bytes, (first + i) * stride) }
    for i in 0..size {
      var codes = [i32(0); n], word = words[i]
      for k in 0..n {
        codes[k] = low_bits(word, widths[k])
        word >>= widths[k]
      }

      visit(first + i, codes)
    }
  }
}

// Returns the codes of one vertex.
pub inline fn Buffer.codes<n>(self, vertex: Size) -> [i32; n] {
  require vertex < @count

  var codes = [i32(0); n], bit = vertex * @stride()
  for k in 0..n {
    codes[k] = low_bits(load_bits(@bytes, bit), @widths[k])
    bit += @widths[k]
  }

  codes
}

// Returns the number of bits from one vertex to the next.
pub fn Buffer.stride<n>(self) -> Int { stride_of(@widths) }

// A vertex takes a bit even if it needs none. Otherwise a few bytes of a damaged file could claim
// billions of vertices, and unpacking them would fill the memory.
fn stride_of<n>(widths: [Width; n]) -> Int { max(1, widths.sum()) }

fn size_for(count: VertexCount, stride: Int) -> Int { (count * stride + 31) / 32 * 4 + 8 }

// Returns where code k starts among its vertex's bits.
inline fn start_of<n>(widths: [Width; n], k: Int) -> Int {
  var start = 0
  for j in 0..n {
    start += if j < k { widths[j] } else { 0 }
  }

  start
}

// `last_byte` carries the unfinished byte to the next call, since loading it back would stall.
inline fn append_bits(edit bytes: [u8], edit last_byte: u64, bit: Int, value: u64, width: Int) {
  word = last_byte | (value << (bit & 7))
  bytes.store_le64(bit >> 3, word)
  last_byte = word >> (((bit & 7) + width) & ~7)
}

inline fn load_bits(bytes: [u8], bit: Int) -> u64 { bytes.load_le64(bit >> 3) >> (bit & 7) }

inline fn low_bits(word: u64, width: Width) -> i32 { i32.wrap(word) & i32((1 << width) - 1) }
