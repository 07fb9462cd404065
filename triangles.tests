import random
import ./tests/helpers { map_array }

const any_vertex = 1 << 32

// Follows the format one bit at a time. A round trip would miss a mistake that both ends share.
fn plain_bytes(triangles: [[u32; 3]]) -> List<u8> {
  var bytes = List<u8>()
  for block in triangles.chunks(128) {
    indices = block.flat_map(corners => corners.map(vertex => Int(vertex)))
    (lowest, highest) = (indices.min() else 0, indices.max() else 0)
    var width = 1
    while highest - lowest >= 1 << width {
      width = if width < 24 { width + 1 } else { 32 }
    }

    base = min(lowest, (1 << 32) - (1 << width))
    bytes.put_le32(u32(base))
    bytes.push(u8(width))
    for bit in 0..indices.size * width {
      if bit % 8 == 0 { bytes.push(0) }
      bytes[bytes.size - 1] |= u8(
        (((indices[bit / width] - base) >> (bit % width)) & 1) << (bit % 8)
      )
    }
  }

  bytes
}

expect encode([[1000, 1001, 1003], [1003, 1002, 1000]])
  == [0xe8, 0x03, 0, 0, 2, 0b11_11_01_00, 0b00_10]

test "indices of any size and spread read back" (seed: u32) {
  var rng = random.new(seed), triangles = List<[u32; 3]>()
  for _ in 0..3 {
    spread = 1 + rng.below(1 << rng.below(33))
    lowest = if rng.chance(0.3) { any_vertex - spread } else { rng.below(any_vertex - spread + 1) }
    for _ in 0..if rng.chance(0.7) { 128 } else { rng.below(130) } {
      triangles.push(map_array([0; 3], _ => u32(lowest + rng.below(spread))))
    }
  }

  saved = encode(triangles)
  expect saved == plain_bytes(triangles)
  expect decode(saved, triangles.size, any_vertex)?.triangles == triangles
}

test "every width reads back, in a whole block and in a short one" {
  top = u32((1 << each(0..=32)) - 1)
  triangles = List.filled_by(each(1, 128, 131), i => [top, u32(i) & top, top / u32(i + 1)])
  expect encode(triangles) == plain_bytes(triangles)
  expect decode(encode(triangles), triangles.size, any_vertex)?.triangles == triangles
}

test "an index with no vertex is rejected wherever it is" {
  var triangles: List<[u32; 3]> = List.filled(150, [0, 1, 2])
  triangles[each(0, 17, 127, 128, 149)][each(0..3)] = 3
  expect decode(encode(triangles), 150, 4)?.triangles == triangles
  expect decode(encode(triangles), 150, 3) is none
}

test "a block or a count that makes no sense is rejected" {
  expect decode([], 0, 0)?.triangles == []
  expect decode([0, 0, 0, 0, 1, 0b010], 1, 2)?.triangles == [[0, 1, 0]]
  expect decode([0, 0, 0, 0, 1, 0b010], each(0, 3, 1 << 50), 2) is none
  expect decode([0, 0, 0, 0, 1, 0b010, 0], 1, 2) is none
  expect decode([0, 0, 0, 0, 0], 1, 2) is none
  expect decode(concat([[0, 0, 0, 0, 25], [0; 10]]), 1, 2) is none
  expect decode([255, 255, 255, 255, 1, 0b010], 1, any_vertex) is none
}
