// Lemmas about where a buffer's codes are.

part of buffers

spec fn fit<n>(codes: [i32; n], widths: [Width; n]) -> Bool {
  every k in 0..n { 0 <= codes[k] < 1 << widths[k] }
}

spec fn is_joined<n>(word: u64, widths: [Width; n], codes: [i32; n]) -> Bool {
  opaque
  every k in 0..n { rows.field(word, widths[..k].sum(), widths[k]) == codes[k] }
}

proof fn word_has_codes<n>(
  bytes: [u8],
  widths: [Width; n],
  vertex: Int,
  word: u64,
  codes: [i32; n],
) {
  spec stride = stride_of(widths)

  require stride <= max_bits_per_word, is_joined(word, widths, codes)
  require number_at(bytes, vertex * stride, stride) == word

  claim has_codes(bytes, widths, vertex, codes)

  prove every k in 0..n {
    codes[k] == number_at(bytes, first_bit(widths, vertex, k), widths[k])
  } by {
    rows.number_has_field(bytes, vertex * stride, stride, word, widths[..k].sum(), widths[k])
  }
}

proof fn earlier_codes_stay<n>(
  before: [u8],
  after: [u8],
  widths: [Width; n],
  end: Int,
  vertex: Int,
  codes: [i32; n],
) {
  require rows.start_alike(before, after, end * stride_of(widths)), 0 <= vertex < end
  require has_codes(before, widths, vertex, codes)

  claim has_codes(after, widths, vertex, codes)

  prove every k in 0..n {
    codes[k] == number_at(after, first_bit(widths, vertex, k), widths[k])
  } by {
    rows.alike_starts_have_same_numbers(
      before,
      after,
      end * stride_of(widths),
      first_bit(widths, vertex, k),
      widths[k],
    )
  }
}

// A vertex has only one set of codes, so they're the ones that `codes` returns.
pub proof fn codes_read_back<n>(buffer: Buffer<n>, vertex: Int, codes: [i32; n]) {
  require 0 <= vertex < buffer.count, has_codes(buffer.bytes, buffer.widths, vertex, codes)

  claim buffer.codes(vertex) == codes
}

// Code i, counting through all the vertices.
spec fn nth_code<n>(bytes: [u8], widths: [Width; n], i: Int) -> Int {
  opaque
  if n > 0 and i >= 0 {
    number_at(bytes, first_bit(widths, i / n, i % n), widths[i % n])
  } else {
    0
  }
}

spec fn is_block<n>(codes: [u32], buffer: Buffer<n>, first: Int) -> Bool {
  opaque
  every i, code in codes {
    if first + i / n < buffer.count { code == nth_code(buffer.bytes, buffer.widths, n * first + i) }
  }
}

spec fn are_plans_for<n>(plans: [Plan; n], widths: [Width; n]) -> Bool {
  every r in 0..n { is_plan_for(plans[r], widths, r) }
}

spec fn is_plan_for<n>(plan: Plan, widths: [Width; n], r: Int) -> Bool {
  opaque
  0 <= r < n and every k in 0..row_size { is_lane_of(plan, widths, r, k) }
}

spec fn is_lane_of<n>(plan: Plan, widths: [Width; n], r: Int, k: Int) -> Bool {
  require 0 <= r < n, 0 <= k

  i = r * row_size + k
  window = r * row_size / n * stride_of(widths) / 8
  plan.picks(k, first_bit(widths, i / n, i % n) - 8 * window, widths[i % n])
}

// What `plan_for` has for code k of row r, once it has added up this many axes.
spec fn is_lane<n>(
  start: u32,
  its_mask: u32,
  widths: [Width; n],
  r: Int,
  k: Int,
  axes: Int,
) -> Bool {
  require 0 <= r < n, 0 <= k, 0 <= axes <= n

  code = r * row_size % n + k
  start == r * row_size / n * stride_of(widths) % 8 + bits_before(widths, code, axes)
    and its_mask == if code % n < axes { (1 << widths[code % n]) - 1 } else { 0 }
}

// How many bits the first few axes take before a code.
spec fn bits_before<n>(widths: [Width; n], code: Int, axes: Int) -> Int {
  require 0 <= axes <= n, 0 <= code

  if axes == 0 {
    0
  } else {
    bits_before(widths, code, axes - 1) + (code + n - axes) / n * widths[axes - 1]
  }
}

proof fn lane_is_done<n>(plan: Plan, start: u32, widths: [Width; n], r: Int, k: Int) {
  require 0 <= r < n <= max_codes_in_rows, 0 <= k < row_size
  require is_lane(start, plan.masks[k], widths, r, k, n)
  require if start / 8 + 4 <= window_size { plan.starts_at(k, start) }

  claim is_lane_of(plan, widths, r, k)

  (code, i) = (r * row_size % n + k, r * row_size + k)

  prove start / 8 + 4 <= window_size
  prove if widths[i % n] > 0 { stride_of(widths) == widths.sum() }
}

proof fn row_has_code<n>(
  plans: [Plan; n],
  widths: [Width; n],
  bytes: [u8],
  group: Int,
  r: Int,
  k: Int,
) {
  require are_plans_for(plans, widths), 0 <= group, 0 <= r < n, 0 <= k < row_size

  spec (i, stride) = (r * row_size + k, stride_of(widths))
  spec window = r * row_size / n * stride / 8
  spec start = first_bit(widths, i / n, i % n) - 8 * window
  claim plans[r].picks(k, start, widths[i % n])
  claim nth_code(bytes, widths, (group * n + r) * row_size + k)
    == number_at(bytes, 8 * (2 * group * stride + window) + start, widths[i % n])

  prove ((group * n + r) * row_size + k) % n == i % n
}

// The bytes are the buffer's from the first vertex on, and may have others after them.
proof fn rows_make_block<n>(buffer: Buffer<n>, first: Int, bytes: [u8], codes: [u32]) {
  spec skipped = first / 8 * buffer.stride()

  require 0 < n, 0 <= first < buffer.count, first % 8 == 0
  require appears_at(bytes, buffer.bytes[skipped..], 0)
  require every i, code in codes { code == nth_code(bytes, buffer.widths, i) }

  claim is_block(codes, buffer, first)

  prove every i, code in codes {
    if first + i / n < buffer.count { code == nth_code(buffer.bytes, buffer.widths, n * first + i) }
  } by {
    (bit, width) = (first_bit(buffer.widths, i / n, i % n), buffer.widths[i % n])
    prove (n * first + i) / n == first + i / n and (n * first + i) % n == i % n
    prove first_bit(buffer.widths, first + i / n, i % n) == 8 * skipped + bit
    prove 8 * skipped + bit + width <= buffer.count * buffer.stride()
    rows.copy_has_same_number(
      bytes,
      0,
      buffer.bytes,
      skipped,
      buffer.bytes.size - skipped,
      bit,
      width,
    )
  }
}

proof fn block_has_codes<n>(buffer: Buffer<n>, first: Int, codes: [u32; n * block_size], i: Int) {
  require is_block(codes, buffer, first), 0 <= first, 0 <= i < block_size, first + i < buffer.count

  claim codes_at<n>(codes, i) == buffer.codes(first + i)
}
