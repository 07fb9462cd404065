// Lemmas about where a buffer's codes are.

part of buffers

spec fn fit<n>(codes: [i32; n], widths: [Width; n]) -> Bool {
  every k in 0..n { 0 <= codes[k] < 1 << widths[k] }
}

spec fn is_joined<n>(word: u64, widths: [Width; n], codes: [i32; n]) -> Bool {
  opaque
  every k in 0..n { rows.field(word, widths[..k].sum(), widths[k]) == codes[k] }
}

proof fn word_has_codes<n>(
  bytes: [u8],
  widths: [Width; n],
  vertex: Int,
  word: u64,
  codes: [i32; n],
) {
  spec stride = stride_of(widths)

  require stride <= max_bits_per_word, is_joined(word, widths, codes)
  require number_at(bytes, vertex * stride, stride) == word

  claim has_codes(bytes, widths, vertex, codes)

  prove every k in 0..n {
    codes[k] == number_at(bytes, first_bit(widths, vertex, k), widths[k])
  } by {
    rows.number_has_field(bytes, vertex * stride, stride, word, widths[..k].sum(), widths[k])
  }
}

proof fn earlier_codes_stay<n>(
  before: [u8],
  after: [u8],
  widths: [Width; n],
  end: Int,
  vertex: Int,
  codes: [i32; n],
) {
  require rows.start_alike(before, after, end * stride_of(widths)), 0 <= vertex < end
  require has_codes(before, widths, vertex, codes)

  claim has_codes(after, widths, vertex, codes)

  prove every k in 0..n {
    codes[k] == number_at(after, first_bit(widths, vertex, k), widths[k])
  } by {
    rows.alike_starts_have_same_numbers(
      before,
      after,
      end * stride_of(widths),
      first_bit(widths, vertex, k),
      widths[k],
    )
  }
}
