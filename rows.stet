// Writes codes to a stream of bits, and reads them back a row of 16 at a time. With AVX-512 a row
// takes a load, a shuffle of bytes, a shift and a mask.

part proofs/rows

import cursor/low_bits { bit_at, number_at }

pub const row_size = 16

// A row is read from this many bytes, whatever its codes take.
pub const window_size = 64

// This many bits fit one 64-bit word, wherever in a byte they start.
pub const max_bits_per_word = 56

pub type Word = u64 where it < 1 << max_bits_per_word

pub type Row = [u32; row_size]

// Says where each code of a row is in its window.
pub data Plan { sources: [u8; window_size], shifts: Row, masks: Row }

// `starts` are in bits. Each code has to lie within the four bytes from the one where it starts, as
// any of up to 25 bits does.
pub inline fn Plan.new(starts: Row, masks: Row) -> Plan {
  claim result.masks == masks
  claim every k in 0..row_size {
    if starts[k] / 8 + 4 <= window_size { result.starts_at(k, starts[k]) }
  }

  var sources = [u8(0); window_size], shifts = [u32(0); row_size]
  for k in 0..row_size {
    proof counts_up(starts[k] >> 3)
    sources.store_le32(4 * k, (starts[k] >> 3) *% 0x0101_0101 +% 0x0302_0100)
  }

  for k in 0..row_size { shifts[k] = starts[k] & 7 }
  Plan { sources, shifts, masks }
}

pub inline fn Plan.read(self, bytes: [u8], at: Size) -> Row {
  proved require at + window_size <= bytes.size

  claim every k in 0..row_size {
    every start: Int {
      every width: Int {
        if @picks(k, start, width) { result[k] == number_at(bytes, 8 * at + start, width) }
      }
    }
  }

  var window = [u8(0); window_size], words = [u8(0); window_size], codes = [u32(0); row_size]
  for k in 0..window_size { window[k] = bytes[at + k] }
  for k in 0..window_size { words[k] = window[Int(@sources[k] & 63)] }
  for k in 0..row_size {
    codes[k] = (words.load_le32(4 * k) >> Int(@shifts[k] & 31)) & @masks[k]
  }

  prove every k in 0..row_size {
    every start: Int {
      every width: Int {
        if @picks(k, start, width) { codes[k] == number_at(bytes, 8 * at + start, width) }
      }
    }
  } by {
    shuffle_picks(self, bytes, at, words, k, start, width)
  }

  codes
}

// Joins codes into one word, with the first lowest. A guard would keep the caller's loop from being
// vectorized, so it's proved that the shift and the mask lose no bits.
pub inline fn join<n>(codes: [u32; n], widths: [Int]) -> Word {
  proved require widths.size == n and widths.sum() <= max_bits_per_word
  proved require every k in 0..n { 0 <= widths[k] <= 32 and codes[k] < 1 << widths[k] }

  claim result < 1 << widths.sum()
  claim every k in 0..n { field(result, widths[..k].sum(), widths[k]) == codes[k] }

  var word = u64(0), start = 0
  for k in 0..n {
    invariant start == widths[..k].sum() and word < 1 << start

    proof adds_field(word, start, u64(codes[k]), widths[k])
    prove every j in 0..k {
      field(word | u64(codes[k]) <<% start, widths[..j].sum(), widths[j]) == codes[j]
    } by {
      keeps_field(word, u64(codes[k]), start, widths[..j].sum(), widths[j])
    }

    word |= u64(codes[k]) <<% start
    start += widths[k]
  }

  word & ((1 << max_bits_per_word) - 1)
}

// Writes `stride` bits of each word, and may write zeros to the 8 bytes that follow.
pub inline fn write(edit bytes: [u8], words: [Word], stride: Int) {
  proved require 1 <= stride <= max_bits_per_word
  proved require words.is_empty() or (words.size - 1) * stride / 8 + 8 <= bytes.size
  proved require every word in words { word < 1 << stride }

  claim every i, word in words { number_at(bytes, i * stride, stride) == word }

  var last_byte = u64(0)
  for i, word in words {
    // Each store rewrites the byte that the last word ended in, so `last_byte` has to have its
    // bits.
    invariant is_unfinished_byte(last_byte, bytes, i * stride)

    append_bits(edit bytes, edit last_byte, i * stride, word, stride)
  }
}

// `last_byte` carries the unfinished byte to the next call, since loading it back would stall.
pub inline fn append_bits(
  edit bytes: [u8],
  edit last_byte: u64,
  bit: Int,
  value: Word,
  width: Int,
) {
  proved require 0 <= bit and bit / 8 + 8 <= bytes.size and 0 <= width <= max_bits_per_word
  proved require value < 1 << width and is_unfinished_byte(last_byte, bytes, bit)

  claim number_at(bytes, bit, width) == value and start_alike(old bytes, bytes, bit)
  claim is_unfinished_byte(last_byte, bytes, bit + width)

  spec before = bytes
  word = last_byte | (value << (bit & 7))
  bytes.store_le64(bit >> 3, word)
  proof store_appends(before, bytes, last_byte, bit, value, width, word)
  last_byte = word >> (((bit & 7) + width) & ~7)
}

// Whether code k of a row is the `width` bits of its window from `start` on.
pub spec fn Plan.picks(self, k: Int, start: Int, width: Int) -> Bool {
  opaque
  0 <= k < row_size
    and 0 <= width <= 32
    and @masks[k] == (1 << width) - 1
    and (width == 0 or (start % 8 + width <= 32 and @starts_at(k, start)))
}

pub spec fn Plan.starts_at(self, k: Int, start: Int) -> Bool {
  0 <= k < row_size
    and 0 <= start / 8 <= window_size - 4
    and @shifts[k] == start % 8
    and every j in 0..4 { @sources[4 * k + j] == start / 8 + j }
}

// The number in `width` bits of a word, from `start` on.
pub spec fn field(word: u64, start: Int, width: Int) -> Int {
  opaque
  if 0 <= start < 64 { (word >> start) & low_bits.low_mask(width) } else { 0 }
}

// Whether `last_byte` has just the bits that come before `bit` in its byte.
pub spec fn is_unfinished_byte(last_byte: u64, bytes: [u8], bit: Int) -> Bool {
  last_byte == number_at(bytes, bit / 8 * 8, bit % 8)
}

// Whether two streams have the same bits before `end`.
pub spec fn start_alike(a: [u8], b: [u8], end: Int) -> Bool {
  opaque
  every i in 0..end { bit_at(a, i) == bit_at(b, i) }
}
