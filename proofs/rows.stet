// Lemmas about streams of bits.

part of rows

pub proof fn alike_starts_have_same_numbers(a: [u8], b: [u8], end: Int, bit: Int, width: Int) {
  about start_alike(a, b, end), number_at(b, bit, width)

  require start_alike(a, b, end), 0 <= bit, bit + width <= end

  claim number_at(b, bit, width) == number_at(a, bit, width)
}

// A word that's read from a stream has the stream's numbers in its fields.
pub proof fn number_has_field(bytes: [u8], bit: Int, size: Int, word: u64, start: Int, width: Int) {
  require number_at(bytes, bit, size) == word, 0 <= start, 0 <= width, start + width <= size < 64

  claim number_at(bytes, bit + start, width) == field(word, start, width)

  low_bits.number_is_in_word(bytes, bit, 0, size)
  low_bits.number_is_in_word(bytes, bit, start, width)
  spec whole = low_bits.word_at(bytes, bit)
  prove ((whole & low_bits.low_mask(size)) >> start) & low_bits.low_mask(width)
    == (whole >> start) & low_bits.low_mask(width) by bits
}

proof fn store_appends(
  before: [u8],
  after: [u8],
  last_byte: u64,
  bit: Int,
  value: u64,
  width: Int,
  word: u64,
) {
  require 0 <= bit, 0 <= width <= max_bits_per_word, value < 1 << width
  require is_unfinished_byte(last_byte, before, bit), word == last_byte | (value <<% (bit % 8))
  require after.size == before.size, has_le64(after, bit / 8, word)
  require every i in 0..bit / 8 { after[i] == before[i] }

  claim number_at(after, bit, width) == value and start_alike(before, after, bit)
  claim is_unfinished_byte(word >> ((bit % 8 + width) / 8 * 8), after, bit + width)

  (first, used) = (bit / 8 * 8, bit % 8)
  low_bits.stored_word_matches(word, after, bit / 8)
  low_bits.number_is_in_word(before, first, 0, used)
  low_bits.word_at_matches(before, first)
  was = low_bits.word_at(before, first)
  prove last_byte == was & low_bits.low_mask(used)
  low_bits.field_is_number(word, after, first, used, width)
  adds_field(last_byte, used, value, width)
  (whole, left) = ((used + width) / 8 * 8, (used + width) % 8)
  low_bits.field_is_number(word, after, first, whole, left)
  last_field_is_rest(word, whole, left)
  prove every i in 0..8 {
    if i < used { has_bit(word, i) == has_bit(was, i) }
  } by bits
}

// A value that's put above a word's bits becomes its last field.
proof fn adds_field(word: u64, start: Int, value: u64, width: Int) {
  require 0 <= start <= 56, 0 <= width <= 56, start + width < 64
  require word < 1 << start, value < 1 << width

  spec joined = word | value <<% start
  claim joined < 1 << (start + width)
  claim field(joined, start, width) == value by {
    prove joined >> start == value by bits
    prove value & low_bits.low_mask(width) == value by bits
  }
}

proof fn keeps_field(word: u64, value: u64, end: Int, start: Int, width: Int) {
  require 0 <= start, 0 <= width, start + width <= end < 64

  claim field(word | value <<% end, start, width) == field(word, start, width)

  (mask, added) = (low_bits.low_mask(width), value <<% end)
  prove (word | added) >> start == word >> start | added >> start by bits
  mask_hides(word >> start, added >> start, mask)
}

proof fn mask_hides(word: u64, hidden: u64, mask: u64) {
  require hidden & mask == 0

  claim (word | hidden) & mask == word & mask by bits
}

proof fn last_field_is_rest(word: u64, start: Int, width: Int) {
  require 0 <= start, 0 <= width, start + width < 64, word < 1 << (start + width)

  claim (word >> start) & low_bits.low_mask(width) == word >> start by bits
}

// Editing only the bytes from `at` on leaves the earlier bits alone.
pub proof fn same_bytes_start_alike(a: [u8], b: [u8], at: Int) {
  require 0 <= at <= a.size, a.size == b.size, every i in 0..at { a[i] == b[i] }

  claim start_alike(a, b, 8 * at)
}

proof fn counts_up(first: u32) {
  spec word = first *% 0x0101_0101 +% 0x0302_0100
  claim if first <= 60 {
    u8.wrap(word) == first
      and u8.wrap(word >> 8) == first + 1
      and u8.wrap(word >> 16) == first + 2
      and u8.wrap(word >> 24) == first + 3
  } by bits
}

proof fn shuffle_picks(
  plan: Plan,
  bytes: [u8],
  at: Int,
  words: [u8],
  k: Int,
  start: Int,
  width: Int,
) {
  require 0 <= at, at + window_size <= bytes.size, words.size == window_size
  require every j in 0..window_size { words[j] == bytes[at + Int(plan.sources[j] & 63)] }
  require plan.picks(k, start, width)

  claim (words.load_le32(4 * k) >> Int(plan.shifts[k] & 31)) & plan.masks[k]
    == number_at(bytes, 8 * at + start, width)

  if width > 0 {
    first = at + start / 8

    load_has_number(bytes, first, start % 8, width, plan.masks[k])
  }
}

proof fn load_has_number(bytes: [u8], at: Int, shift: Int, width: Int, mask: u32) {
  require 0 <= at, at + 4 <= bytes.size, 0 <= shift < 8, 0 <= width, shift + width <= 32
  require mask == (1 << width) - 1

  claim (bytes.load_le32(at) >> shift) & mask == number_at(bytes, 8 * at + shift, width)

  word = u64(bytes.load_le32(at))
  low_bits.field_is_number(word, bytes, 8 * at, shift, width)
}

// Two streams that share `size` bytes have the same numbers in them.
pub proof fn copy_has_same_number(
  a: [u8],
  a_at: Int,
  b: [u8],
  b_at: Int,
  size: Int,
  bit: Int,
  width: Int,
) {
  require 0 <= a_at, a_at + size <= a.size, 0 <= b_at, b_at + size <= b.size
  require 0 <= bit,
    0 <= width,
    bit + width <= 8 * size,
    a[a_at..a_at + size] == b[b_at..b_at + size]

  claim number_at(a, 8 * a_at + bit, width) == number_at(b, 8 * b_at + bit, width)

  low_bits.slice_has_same_number(a, a_at, a_at + size, bit, width)
  low_bits.slice_has_same_number(b, b_at, b_at + size, bit, width)
}
