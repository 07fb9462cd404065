import random
import ./tests/helpers { map_array }

// Follows the format one bit at a time. A round trip would miss a mistake that both ends share.
fn plain_bytes<n>(vertices: [[i32; n]], widths: [Width; n]) -> List<u8> {
  var bits = List<Int>()
  for codes in vertices {
    if widths == [0; n] { bits.push(0) }
    for k, code in codes {
      for place in 0..widths[k] { bits.push((code >> place) & 1) }
    }
  }

  bits.grow_to(bits.size.round_up(32) + 64, 0)
  var bytes = List.filled(bits.size / 8, u8(0))
  for at, bit in bits { bytes[at / 8] |= u8(bit << (at % 8)) }
  bytes
}

fn expect_round_trip<n>(vertices: [[i32; n]], widths: [Width; n]) {
  buffer = write(vertices.size, widths, i => map_array(vertices[i], code => F32(code)))
  expect buffer.bytes == plain_bytes(vertices, widths)

  expect read(buffer, codes => codes) == vertices
  for i, codes in vertices { expect buffer.codes(i) == codes }

  start = vertices.size / 16 * 8
  var later = List.filled(vertices.size - start, [i32(-1); n])
  read_into(buffer, start, edit later, codes => codes)
  expect later == vertices[start..]
}

test "the format, worked by hand" {
  vertices: [[F32; 2]; 2] = [[5.0, 2.0], [3.0, 3.0]]
  buffer = write<2>(2, [3, 2], i => vertices[i])
  expect buffer.stride() == 5
  expect buffer.bytes == [0b011_10_101, 0b11, 0, 0, 0, 0, 0, 0, 0, 0, 0, 0]
}

fn any_codes<n>(widths: [Width; n], count: Size, seed: u8) -> List<[i32; n]> {
  var rng = random.new(seed)
  List.filled_by(count, _ => map_array(widths, width => i32(rng.below(1 << width))))
}

test "codes of any widths read back" (widths: [Width; 3], count: u8, seed: u8) {
  expect_round_trip(any_codes(widths, count, seed), widths)
}

test "a vertex may have any number of codes" (one: [Width; 1], two: [Width; 2], seed: u8) {
  expect_round_trip(any_codes(one, 300, seed), one)
  expect_round_trip(any_codes(two, 300, seed), two)
  expect_round_trip(any_codes<7>([24; 7], 20, seed), [24; 7])
  expect read(write<0>(600, [], _ => []), _ => true) == List.filled(600, true)
}

test "large codes read back at the edges of a block, and of a 64-bit load" {
  layouts: [[Width; 3]; 6] = [
    [0, 0, 0],
    [18, 19, 19],
    [19, 19, 19],
    [19, 19, 20],
    [19, 20, 20],
    [24, 24, 24],
  ]
  widths = layouts[each(0..6)]
  vertices = List.filled_by(each(0, 16, 17, 127, 128, 129, 255, 256, 257, 513), i => {
    map_array(widths, width => i32((-1 - i).floor_mod(1 << width)))
  })

  expect_round_trip(vertices, widths)
}
