import random
import ./tests/helpers { map_array }
import ./tests/plain

const upright: Corners = [[0.0, 0.0, 0.0], [4.0, 0.0, 0.0], [2.0, 1.0, 0.0]]

fn with_tip(tip: [F32; 3]) -> Corners { [upright[0], upright[1], tip] }

test "a triangle collapses to a line or a point" {
  expect exact_test(upright, with_tip([2.0, 0.0, 0.0])) == :collapsed
  expect exact_test(upright, [[1.0, 2.0, 3.0]; 3]) == :collapsed
}

test "a triangle flips once it has turned by a right angle" {
  expect exact_test(upright, upright) is none
  expect exact_test(upright, with_tip([2.0, 1.0, 16_000_000.0])) is none
  expect exact_test(upright, with_tip([2.0, 0.0, 1.0])) == :flipped
  expect exact_test(upright, with_tip([2.0, -1.0, 0.0])) == :flipped
}

test "a triangle that had no area isn't damaged" {
  line = with_tip([2.0, 0.0, 0.0])
  expect exact_test(line, line) is none and exact_test(line, upright) is none
}

// Subtracting these corners in F64 would make the triangle look like a line.
test "the thinnest sliver still has an area and a side" {
  sliver: Corners = [[F32.from_bits(1), 0.0, 0.0], [1.0, 1.0, 0.0], [2.0, 2.0, 0.0]]
  expect exact_test(sliver, [[0.0, 0.0, 0.0], sliver[1], sliver[2]]) == :collapsed
  expect exact_test(sliver, [[1.0, 0.0, 0.0], sliver[1], sliver[2]]) is none
  expect exact_test(sliver, [[-1.0, 0.0, 0.0], sliver[1], sliver[2]]) == :flipped
}

// In F64, the first of these seems to face up, and the second seems to have an area.
test "rounding doesn't decide the answer" {
  tiny = F32(1).ldexp(-56)
  facing_down: Corners = [[9.0 * tiny, 17.0 * tiny, 0.0], [1.0, 3.0, 0.0], [2.0, 6.0, 0.0]]
  expect exact_test(facing_down, upright) == :flipped

  line: Corners = [[5.0 * tiny, 15.0 * tiny, 0.0], [1.0, 3.0, 0.0], [2.0, 6.0, 0.0]]
  expect exact_test(line, [[0.0, 0.0, 0.0], line[1], line[2]]) is none
}

fn found_in(corners: Corners, step: F32) -> Damage? {
  find_by_snapping(corners, [[0, 1, 2]], step).first()?.damage
}

// Each triangle is nearly a line, so its facing in F32 is mostly rounding.
test "the quick test never clears a damaged sliver" (seed: u32) {
  var rng = random.new(seed)
  for _ in 0..50 {
    step = F32(1).ldexp(rng.below(240) - 149)
    length = F64(step).ldexp(rng.below(23))
    along = map_array([0; 3], _ => length * (rng.float() - 0.5))
    blur = F64(step).ldexp(3 - rng.below(12))
    corners: Corners = map_array([0; 3], _ => {
      share = rng.float()
      map_array(along, x => F32(share * x + blur * rng.float()))
    })

    expect found_in(corners, step) == plain.damage(corners, snap(corners, step))
  }
}

test "a triangle is judged where its coordinates in steps would overflow an F32" {
  far = F32.max_value()
  step = F32(1).ldexp(-10)
  expect found_in([[far, 0.0, 0.0], [far, 1.0, 0.0], [far, 0.0, 1.0]], step) is none
  expect found_in([[far, 0.0, 0.0], [far, 1.0, 0.0], [far, 0.0, 1e-5]], step) == :collapsed
}

test "damage is found at any place in a block, and isn't carried into the next" {
  points: List<[F32; 3]> = [upright[0], upright[1], upright[2], [2.0, 0.1, 0.0]]
  var triangles: List<[u32; 3]> = List.filled(260, [0, 1, 2])
  triangle = each(0, 63, 64, 127, 128, 140, 259)
  triangles[triangle] = [0, 1, 3]
  expect find_by_snapping(points, triangles, 1.0) == [Damaged { triangle, damage: :collapsed }]
}

test "corners that aren't at their nearest grid points are judged where they are" {
  flat = with_tip([2.0, 0.1, 0.0])
  triangles: List<[u32; 3]> = [[0, 0, 1], [0, 1, 2]]
  collapsed: List<Damaged> = [Damaged { triangle: 1, damage: :collapsed }]
  expect find_by_unpacking(flat, grid.pack(snap(flat, 1.0), 1.0), triangles) == collapsed
  expect find_by_unpacking(flat, grid.pack(upright, 1.0), triangles).is_empty()
  expect find_by_unpacking(upright, grid.pack(upright, 1.0), triangles).is_empty()
  expect find_by_unpacking(upright, grid.pack(with_tip([2.0, 0.0, 0.0]), 1.0), triangles)
    == collapsed
  expect find_by_unpacking(upright, grid.pack(with_tip([2.0, -1.0, 0.0]), 1.0), triangles)
    == [Damaged { triangle: 1, damage: :flipped }]
}
