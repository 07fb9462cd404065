// Lemmas about the list of damaged triangles.

part of damage

proof fn skips_sound(
  found: [Damaged],
  points: [[F32; 3]],
  triangles: [[u32; 3]],
  step: F32,
  start: Int,
  end: Int,
) {
  require 0 <= start <= end <= triangles.size, lists_damage(found, points, triangles, step, start)
  require every triangle in start..end { verdict(points, triangles[triangle], step) is none }

  claim lists_damage(found, points, triangles, step, end)
}

proof fn judges_one(
  before: [Damaged],
  after: [Damaged],
  points: [[F32; 3]],
  triangles: [[u32; 3]],
  step: F32,
  triangle: Size,
) {
  require triangle < triangles.size, lists_damage(before, points, triangles, step, triangle)
  require if verdict(points, triangles[triangle], step) is some(damage) {
    after == before + [Damaged { triangle, damage }]
  } else {
    after == before
  }

  claim lists_damage(after, points, triangles, step, triangle + 1)
}
