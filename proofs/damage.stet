// Lemmas about the list of damaged triangles.

part of damage

proof fn skips_sound(
  found: [Damaged],
  points: [[F32; 3]],
  triangles: [[u32; 3]],
  step: F32,
  start: Int,
  end: Int,
) {
  require 0 <= start <= end <= triangles.size,
    lists_damage_by_snapping(found, points, triangles, step, start)
  require every triangle in start..end {
    verdict_by_snapping(points, triangles[triangle], step) is none
  }

  claim lists_damage_by_snapping(found, points, triangles, step, end)
}

proof fn judges_one(
  before: [Damaged],
  after: [Damaged],
  points: [[F32; 3]],
  triangles: [[u32; 3]],
  step: F32,
  triangle: Size,
) {
  require triangle < triangles.size,
    lists_damage_by_snapping(before, points, triangles, step, triangle)
  require if verdict_by_snapping(points, triangles[triangle], step) is some(damage) {
    after == before + [Damaged { triangle, damage }]
  } else {
    after == before
  }

  claim lists_damage_by_snapping(after, points, triangles, step, triangle + 1)
}

// `find_by_snapping` judges a triangle without unpacking it, but by the very corners that it
// unpacks to.
pub proof fn snapped_corners_are_real(
  found: [Damaged],
  points: [[F32; 3]],
  packed: Points<3>,
  triangles: [[u32; 3]],
  tolerance: F64,
) {
  require tolerance > 0.0, packed.holds(points, tolerance)
  require lists_damage_by_snapping(found, points, triangles, packed.step, triangles.size)

  claim lists_damage_by_unpacking(found, points, packed, triangles, triangles.size)

  prove every t in 0..triangles.size {
    verdict_by_unpacking(points, packed, triangles[t])
      == verdict_by_snapping(points, triangles[t], packed.step)
  } by {
    verdicts_agree(points, packed, triangles[t], tolerance)
  }
}

proof fn verdicts_agree(points: [[F32; 3]], packed: Points<3>, triangle: [u32; 3], tolerance: F64) {
  require tolerance > 0.0, packed.holds(points, tolerance)

  claim verdict_by_unpacking(points, packed, triangle)
    == verdict_by_snapping(points, triangle, packed.step)

  if triangle[0] < points.size and triangle[1] < points.size and triangle[2] < points.size {
    after = [packed.at(triangle[0]), packed.at(triangle[1]), packed.at(triangle[2])]
    corners_snap(corners_of(points, triangle), after, packed.step, tolerance)
  }
}

proof fn corners_snap(before: Corners, after: Corners, step: F32, tolerance: F64) {
  require every k in 0..3 { grid.is_snapped(before[k], after[k], F64(step), tolerance) }

  claim after == snap(before, step)
}
