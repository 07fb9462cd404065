import random { Rng }
import ./tests/helpers { map_array }
import ./tests/plain

fn upright(x: F32, y: F32, z: F32) -> Frame {
  Frame { normal: [0.0, 1.0, 0.0], tangent: [x, y, z, 1.0] }
}

const tiniest = F32.from_bits(1)

test "a frame is broken if it has no cross product, before or after" {
  (square, flat) = (upright(1.0, 0.0, 0.0), upright(0.0, each(F32(1), -3.0), 0.0))
  expect is_sound(square, square)
  expect not is_sound(square, flat) and not is_sound(flat, square) and not is_sound(flat, flat)
}

test "a frame may turn by anything less than a right angle" {
  before = upright(1.0, 0.0, 0.0)
  expect is_sound(before, upright(tiniest, 0.0, 1.0))
  expect not is_sound(before, upright(0.0, 0.0, 1.0))
  expect not is_sound(before, upright(-tiniest, 0.0, 1.0))
}

test "the vectors' lengths don't matter" {
  (a, b) = (each(tiniest, F32.max_value()), each(tiniest, F32.max_value()))
  before = Frame { normal: [0.0, a, 0.0], tangent: [tiniest, b, 0.0, -1.0] }
  expect is_sound(before, upright(tiniest, 1.0, 0.0))
  expect not is_sound(before, upright(-tiniest, 1.0, 0.0))
}

// The cross products are (1 - lean, -1, 1) and (-1, -1, 0), so their dot product is `lean`.
test "a frame is judged by what an F64 would round away" {
  lean = each(F32(1e-30), 0.0, -1e-30)
  before = Frame { normal: [1.0, 1.0, lean], tangent: [0.0, 1.0, 1.0, 1.0] }
  after = Frame { normal: [0.0, 0.0, 1.0], tangent: [-1.0, 1.0, 0.0, 1.0] }
  expect before.cross().dot(after.cross()) == 0.0
  expect is_sound(before, after) == (lean > 0.0)
}

// Small whole numbers make right angles and straight lines, and tiny ones just miss them.
fn awkward_frame(edit rng: Rng) -> Frame {
  [a, b, c, x, y, z] = map_array([0; 6], _ => match rng.below(8) {
    0 => F32((rng.float() - 0.5).ldexp(-rng.below(150)))
    1 | 2 => F32((rng.float() - 0.5).ldexp(-50))
    else => F32(rng.below(3) - 1)
  })

  Frame { normal: [a, b, c], tangent: [x, y, z, 1.0] }
}

test "the verdict is that of whole numbers" (seed: u32) {
  var rng = random.new(seed)
  for _ in 0..100 {
    (before, after) = (awkward_frame(edit rng), awkward_frame(edit rng))
    expect is_sound(before, after)
      != plain.is_broken_frame(before.normal, before.tangent, after.normal, after.tangent)
  }
}
