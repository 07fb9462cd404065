// Lemmas for the rules in proved.stet.

part of proved

proof fn equal_points_snap_alike(
  a: [F32; 3],
  new_a: [F32; 3],
  b: [F32; 3],
  new_b: [F32; 3],
  step: F64,
  tolerance: F64,
  other_tolerance: F64,
) {
  require a == b,
    grid.is_snapped(a, new_a, step, tolerance),
    grid.is_snapped(b, new_b, step, other_tolerance)

  claim new_a == new_b

  prove every axis in 0..3 { new_a[axis] == new_b[axis] } by {
    equal_numbers_snap_alike(a[axis], b[axis], step)
  }
}

// They may be 0 and -0.
proof fn equal_numbers_snap_alike(a: F32, b: F32, step: F64) {
  require a == b

  claim grid.snap(a, step) == grid.snap(b, step) or grid.snap(a, step).is_nan()
}

proof fn snapped_point_is_near(before: [F32; 3], after: [F32; 3], step: F64, tolerance: F64) {
  require grid.is_snapped(before, after, step, tolerance)

  claim squared_gap(before[0], after[0])
      + squared_gap(before[1], after[1])
      + squared_gap(before[2], after[2])
    <= tolerance * tolerance
}

proof fn snapped_uv_is_near(before: [F32; 2], after: [F32; 2], step: F64, tolerance: F64) {
  require grid.is_snapped(before, after, step, tolerance)

  claim squared_gap(before[0], after[0]) + squared_gap(before[1], after[1]) <= tolerance * tolerance
}

spec fn all_have_grids(parts: [Part], tolerances: Tolerances) -> Bool {
  every part in parts { tolerance_of(part, tolerances) > 0.0 }
}

spec fn own_level(part: Part, tolerances: Tolerances) -> Level {
  grid.level_for(tolerance_of(part, tolerances), 3)
}

// What `pack` and `Seams.find` claim of one part's positions, put together.
spec fn has_landed(
  parts: [Part],
  tolerances: Tolerances,
  found: Seams,
  part: Part,
  packed: Points<3>,
) -> Bool {
  all_have_grids(parts, tolerances)
    and tolerance_of(part, tolerances) > 0.0
    and found.holds(packed, part.positions, tolerance_of(part, tolerances))
    and every point in part.positions {
      point == point
        and seams.is_finest(
          parts,
          tolerances,
          point,
          found.landing_level(point, own_level(part, tolerances)),
        )
    }
}

proof fn packing_lands(parts: [Part], tolerances: Tolerances, part: Size) {
  require part < parts.size

  claim if pack(parts, tolerances) returns mesh {
    has_landed(
      parts,
      tolerances,
      Seams.find(parts, tolerances),
      parts[part],
      mesh.parts[part].positions,
    )
  }

  if pack(parts, tolerances) returns mesh {
    (found, own) = (Seams.find(parts, tolerances), own_level(parts[part], tolerances))
    prove every vertex, point in parts[part].positions { point == point } by {
      step = grid.step_of(found.landing_level(point, own))
      nan_never_snaps(
        point,
        mesh.parts[part].positions.at(vertex),
        step,
        tolerance_of(parts[part], tolerances),
      )
    }
  }
}

proof fn nan_never_snaps(before: [F32; 3], after: [F32; 3], step: F64, tolerance: F64) {
  require grid.is_snapped(before, after, step, tolerance)

  claim before == before

  prove every axis in 0..3 { before[axis] == before[axis] } by { nan_stays_nan(before[axis], step) }
}

proof fn nan_stays_nan(x: F32, step: F64) {
  claim if x.is_nan() { grid.snap(x, step).is_nan() }
}

proof fn levels_agree(
  parts: [Part],
  tolerances: Tolerances,
  others: [Part],
  other_tolerances: Tolerances,
  position: [F32; 3],
  level: Level,
  other_level: Level,
) {
  require position == position,
    all_have_grids(parts, tolerances),
    all_have_grids(others, other_tolerances)
  require seams.is_finest(parts, tolerances, position, level)
  require seams.is_finest(others, other_tolerances, position, other_level)
  require are_as_tight(parts, tolerances, others, other_tolerances, position)

  claim level == other_level

  is_no_finer(parts, tolerances, others, other_tolerances, position, level, other_level)
  is_no_finer(others, other_tolerances, parts, tolerances, position, other_level, level)
}

proof fn is_no_finer(
  parts: [Part],
  tolerances: Tolerances,
  others: [Part],
  other_tolerances: Tolerances,
  position: [F32; 3],
  level: Level,
  other_level: Level,
) {
  require position == position, all_have_grids(others, other_tolerances)
  require seams.is_finest(parts, tolerances, position, level)
  require seams.is_finest(others, other_tolerances, position, other_level)
  require is_no_tighter(parts, tolerances, others, other_tolerances, position)

  claim other_level <= level

  seams.finest_is_among(parts, tolerances, position, level)
  seams.finest_is_among(others, other_tolerances, position, other_level)
  prove every part in parts {
    if part.positions.has(position) { other_level <= own_level(part, tolerances) }
  } by {
    prove every other in others {
      if tolerance_of(other, other_tolerances) <= tolerance_of(part, tolerances) {
        own_level(other, other_tolerances) <= own_level(part, tolerances)
      }
    } by {
      grid.levels_keep_order(tolerance_of(other, other_tolerances), tolerance_of(part, tolerances))
    }
  }
}

proof fn tightest_is_finest(
  parts: [Part],
  tolerances: Tolerances,
  position: [F32; 3],
  level: Level,
  tolerance: F64,
) {
  require position == position, tolerance > 0.0, seams.is_finest(parts, tolerances, position, level)
  require every part in parts {
    if part.positions.has(position) { tolerance <= tolerance_of(part, tolerances) }
  }

  claim grid.level_for(tolerance, 3) <= level

  seams.finest_is_among(parts, tolerances, position, level)
  prove every part in parts {
    if tolerance <= tolerance_of(part, tolerances) {
      grid.level_for(tolerance, 3) <= own_level(part, tolerances)
    }
  } by {
    grid.levels_keep_order(tolerance, tolerance_of(part, tolerances))
  }
}

proof fn listed_by_mover(
  parts: [Part],
  tolerances: Tolerances,
  found: Seams,
  mesh: PackedMesh,
  seam: MovedSeam,
) {
  require seam.part < parts.size

  spec (points, own) = (parts[seam.part].positions, own_level(parts[seam.part], tolerances))

  require meshquant.lists_all_moves(mesh, parts, tolerances, found)
  require found.names_first_parts(parts, tolerances)
  require every point in points {
    seams.is_finest(parts, tolerances, point, found.landing_level(point, own))
  }

  claim mesh.moved_seams.has(seam)
    == (is_moved_by(parts, tolerances, seam.part, seam.vertex, seam.moved_by)
      and every earlier in 0..seam.vertex {
        not is_moved_by(parts, tolerances, seam.part, earlier, seam.moved_by)
      })

  prove every vertex, point in points {
    (found.mover(point, own)?.part == seam.moved_by)
        == is_moved_by(parts, tolerances, seam.part, vertex, seam.moved_by)
      and (found.mover(point, own) is not some(mover)
        or (mover.part < parts.size and mover.level == own_level(parts[mover.part], tolerances)))
  } by {
    found.mover_is_right(parts, tolerances, point, own, seam.moved_by)
  }
}

proof fn listed_by_level(
  parts: [Part],
  tolerances: Tolerances,
  found: Seams,
  mesh: PackedMesh,
  part: Size,
) {
  require part < parts.size, meshquant.lists_all_moves(mesh, parts, tolerances, found)

  spec (points, own) = (parts[part].positions, own_level(parts[part], tolerances))
  claim (any seam in mesh.moved_seams { seam.part == part })
    == (found.needed_level(points, own, points.size) != own)
}

proof fn refused_by_mover(parts: [Part], tolerances: Tolerances, seam: TightSeam) {
  spec found = Seams.find(parts, tolerances)

  require seam.part < parts.size
  require seam.moved_by is some(other)
    and found.is_too_tight(
      parts[seam.part].positions,
      tolerance_of(parts[seam.part], tolerances),
      seam.vertex,
      other,
    )

  claim seam.moved_by is some(other)
    and is_moved_by(parts, tolerances, seam.part, seam.vertex, other)

  if seam.moved_by is some(other) {
    found.mover_is_right(
      parts,
      tolerances,
      parts[seam.part].positions[seam.vertex],
      own_level(parts[seam.part], tolerances),
      other,
    )
  }
}

proof fn positions_land_alike(
  parts: [Part],
  tolerances: Tolerances,
  others: [Part],
  other_tolerances: Tolerances,
  part: Size,
) {
  require part < parts.size, part < others.size

  spec (points, tolerance) = (parts[part].positions, tolerance_of(parts[part], tolerances))

  require identical(points, others[part].positions)
  require identical(tolerance, tolerance_of(others[part], other_tolerances))
  require every position in points {
    are_as_tight(parts, tolerances, others, other_tolerances, position)
  }

  claim if pack(parts, tolerances) returns mesh and pack(others, other_tolerances) returns other {
    are_alike(mesh.parts[part].positions, other.parts[part].positions)
  }

  if pack(parts, tolerances) returns mesh and pack(others, other_tolerances) returns other {
    (first, second) = (Seams.find(parts, tolerances), Seams.find(others, other_tolerances))
    own = own_level(parts[part], tolerances)
    packing_lands(parts, tolerances, part)

    // It lands on the finest grid in the other mesh too, so the two levels can be compared.
    packing_lands(others, other_tolerances, part)
    prove every point in points {
      first.landing_level(point, own) == second.landing_level(point, own)
    } by {
      levels_agree(
        parts,
        tolerances,
        others,
        other_tolerances,
        point,
        first.landing_level(point, own),
        second.landing_level(point, own),
      )
    }

    same_levels_pack_alike(
      first,
      mesh.parts[part].positions,
      second,
      other.parts[part].positions,
      points,
      tolerance,
    )
  }
}

// Whether the two have one step, and unpack to the same bits, none of which is a NaN.
spec fn are_alike(a: Points<3>, b: Points<3>) -> Bool {
  a.buffer.count == b.buffer.count
    and identical(a.step, b.step)
    and every vertex in 0..a.buffer.count {
      a.at(vertex) == b.at(vertex) and identical(a.at(vertex), b.at(vertex))
    }
}

proof fn same_levels_pack_alike(
  first: Seams,
  a: Points<3>,
  second: Seams,
  b: Points<3>,
  points: [[F32; 3]],
  tolerance: F64,
) {
  spec own = grid.level_for(tolerance, 3)

  require first.holds(a, points, tolerance), second.holds(b, points, tolerance)
  require every point in points {
    first.landing_level(point, own) == second.landing_level(point, own)
  }

  claim are_alike(a, b)

  first.needs_the_same(second, points, own, points.size)
  grid.steps_are_positive(first.needed_level(points, own, points.size))
  prove every vertex in 0..points.size {
    a.at(vertex) == b.at(vertex) and identical(a.at(vertex), b.at(vertex))
  } by {
    grid.equal_points_are_identical(a, b, vertex)
  }
}

proof fn damage_is_alike(
  parts: [Part],
  mesh: PackedMesh,
  others: [Part],
  other: PackedMesh,
  part: Size,
) {
  require part < parts.size,
    part < others.size,
    mesh.parts.size == parts.size,
    other.parts.size == others.size
  require meshquant.lists_all_damage(mesh, parts), meshquant.lists_all_damage(other, others)
  require identical(parts[part].positions, others[part].positions)
  require parts[part].triangles == others[part].triangles
  require are_alike(mesh.parts[part].positions, other.parts[part].positions)

  claim every listed in mesh.damaged { listed.part != part or other.damaged.has(listed) }

  prove every corners in parts[part].triangles {
    damage.verdict_by_unpacking(parts[part].positions, mesh.parts[part].positions, corners)
      == damage.verdict_by_unpacking(parts[part].positions, other.parts[part].positions, corners)
  }
}

proof fn other_values_are_alike(
  part: Part,
  packed: PackedPart,
  tolerances: Tolerances,
  other: Part,
  other_packed: PackedPart,
  other_tolerances: Tolerances,
) {
  require meshquant.has_same_shape(part, packed), meshquant.has_same_shape(other, other_packed)
  require meshquant.keeps_all_but_positions(part, packed, tolerances)
  require meshquant.keeps_all_but_positions(other, other_packed, other_tolerances)
  require identical(part.normals, other.normals), identical(part.uvs, other.uvs)
  require identical(tolerances.normal_degrees, other_tolerances.normal_degrees)
  require identical(tolerances.uv, other_tolerances.uv)

  claim identical(packed.unpack().normals, other_packed.unpack().normals)
  claim packed.unpack().uvs == other_packed.unpack().uvs
}

proof fn tangent_is_as_normal(
  part: Part,
  packed: PackedPart,
  tolerances: Tolerances,
  vertex: Size,
  alone: Part,
  single: PackedPart,
  its_tolerances: Tolerances,
) {
  require meshquant.has_same_shape(part, packed), meshquant.has_same_shape(alone, single)
  require meshquant.keeps_all_but_positions(part, packed, tolerances)
  require meshquant.keeps_all_but_positions(alone, single, its_tolerances)
  require vertex < part.tangents.size
  require alone.normals.size == 1, its_tolerances.normal_degrees == tolerances.tangent_degrees
  require tolerances.tangent_degrees > 0.0
  require every k in 0..3 { identical(alone.normals[0][k], part.tangents[vertex][k]) }

  claim every k in 0..3 {
    identical(packed.unpack().tangents[vertex][k], single.unpack().normals[0][k])
  }

  prove identical(its_tolerances.normal_degrees, tolerances.tangent_degrees)
  prove identical(alone.normals[0], tangents.direction_of(part.tangents[vertex]))
}

proof fn listed_by_verdict(
  parts: [Part],
  mesh: PackedMesh,
  part: Size,
  triangle: Size,
  kind: Damage,
) {
  require part < parts.size, triangle < parts[part].triangles.size, mesh.parts.size == parts.size
  require meshquant.lists_all_damage(mesh, parts)

  claim mesh.damaged.has(DamagedTriangle { part, triangle, damage: kind })
    == (damage.verdict_by_unpacking(
      parts[part].positions,
      mesh.parts[part].positions,
      parts[part].triangles[triangle],
    ) == kind)
}
