// Lemmas for the rules in proved.stet.

part of proved

proof fn equal_points_snap_alike(
  a: [F32; 3],
  new_a: [F32; 3],
  b: [F32; 3],
  new_b: [F32; 3],
  step: F64,
  tolerance: F64,
) {
  require a == b,
    grid.is_snapped(a, new_a, step, tolerance),
    grid.is_snapped(b, new_b, step, tolerance)

  claim new_a == new_b

  prove every axis in 0..3 { new_a[axis] == new_b[axis] } by {
    equal_numbers_snap_alike(a[axis], b[axis], step)
  }
}

// They may be 0 and -0.
proof fn equal_numbers_snap_alike(a: F32, b: F32, step: F64) {
  require a == b

  claim grid.snap(a, step) == grid.snap(b, step) or grid.snap(a, step).is_nan()
}

proof fn snapped_point_is_near(before: [F32; 3], after: [F32; 3], step: F64, tolerance: F64) {
  require grid.is_snapped(before, after, step, tolerance)

  claim squared_gap(before[0], after[0])
      + squared_gap(before[1], after[1])
      + squared_gap(before[2], after[2])
    <= tolerance * tolerance
}

proof fn snapped_uv_is_near(before: [F32; 2], after: [F32; 2], step: F64, tolerance: F64) {
  require grid.is_snapped(before, after, step, tolerance)

  claim squared_gap(before[0], after[0]) + squared_gap(before[1], after[1]) <= tolerance * tolerance
}

proof fn corners_snap(before: damage.Corners, after: damage.Corners, step: F32, tolerance: F64) {
  require every k in 0..3 { grid.is_snapped(before[k], after[k], F64(step), tolerance) }

  claim every k in 0..3 { damage.snap(before, step)[k] == after[k] }
}
