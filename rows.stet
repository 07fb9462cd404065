// Writes codes to a stream of bits, and reads them back a row of 16 at a time. With AVX-512 a row
// takes a load, a shuffle of bytes, a shift and a mask.

pub const row_size = 16

// A row is read from this many bytes, whatever its codes take.
pub const window_size = 64

// This many bits fit one 64-bit word, wherever in a byte they start.
pub const max_bits_per_word = 56

pub type Word = u64 where it < 1 << max_bits_per_word

pub type Row = [u32; row_size]

// Says where each code of a row is in its window.
pub data Plan { sources: [u8; window_size], shifts: Row, masks: Row }

// `starts` are in bits. Each code has to lie within the four bytes from the one where it starts, as
// any of up to 25 bits does.
pub inline fn Plan.new(starts: Row, masks: Row) -> Plan {
  var sources = [u8(0); window_size], shifts = [u32(0); row_size]
  for k in 0..row_size {
    sources.store_le32(4 * k, (starts[k] >> 3) *% 0x0101_0101 +% 0x0302_0100)
  }

  for k in 0..row_size { shifts[k] = starts[k] & 7 }
  Plan { sources, shifts, masks }
}

pub inline fn Plan.read(self, bytes: [u8], at: Size) -> Row {
  proved require at + window_size <= bytes.size

  var window = [u8(0); window_size], words = [u8(0); window_size], codes = [u32(0); row_size]
  for k in 0..window_size { window[k] = bytes[at + k] }
  for k in 0..window_size { words[k] = window[Int(@sources[k] & 63)] }
  for k in 0..row_size {
    codes[k] = (words.load_le32(4 * k) >> Int(@shifts[k] & 31)) & @masks[k]
  }

  codes
}

// Joins codes into one word, with the first lowest. A guard would keep the caller's loop from being
// vectorized, so it's proved that the shift and the mask lose no bits.
pub inline fn join<n>(codes: [u32; n], widths: [Int]) -> Word {
  proved require widths.size == n and widths.sum() <= max_bits_per_word
  proved require every k in 0..n { 0 <= widths[k] <= 32 and codes[k] < 1 << widths[k] }

  var word = u64(0), start = 0
  for k in 0..n {
    invariant start == widths[..k].sum() and word < 1 << start

    prove Int(codes[k]) << start < 1 << max_bits_per_word
    word |= u64(codes[k]) <<% start
    start += widths[k]
  }

  prove word < 1 << max_bits_per_word
  word & ((1 << max_bits_per_word) - 1)
}

// Writes `stride` bits of each word, and may write zeros to the 8 bytes that follow.
pub inline fn write(edit bytes: [u8], words: [Word], stride: Int) {
  proved require 1 <= stride <= max_bits_per_word
  proved require words.is_empty() or (words.size - 1) * stride / 8 + 8 <= bytes.size

  var last_byte = u64(0)
  for i, word in words {
    append_bits(edit bytes, edit last_byte, i * stride, word, stride)
  }
}

// `last_byte` carries the unfinished byte to the next call, since loading it back would stall.
pub inline fn append_bits(
  edit bytes: [u8],
  edit last_byte: u64,
  bit: Int,
  value: Word,
  width: Int,
) {
  proved require 0 <= bit and bit / 8 + 8 <= bytes.size and 0 <= width <= max_bits_per_word

  word = last_byte | (value << (bit & 7))
  bytes.store_le64(bit >> 3, word)
  last_byte = word >> (((bit & 7) + width) & ~7)
}
