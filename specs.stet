// The terms that the claims on `pack` and `unpack` are written in. None of this runs. Callers can
// use the `pub` ones in claims of their own.

part of meshquant

spec fn are_positive(tolerances: Tolerances) -> Bool {
  tolerances.position > 0.0
    and tolerances.normal_degrees > 0.0
    and tolerances.uv > 0.0
    and tolerances.tangent_degrees > 0.0
    and tolerances.light_map_uv > 0.0
}

spec fn is_well_formed(part: Part) -> Bool {
  opaque
  fits_together(part) and (part.position_tolerance is not some(own) or own > 0.0)
}

// Whether a renderer could draw the part without reading past the end of a list.
pub spec fn fits_together(part: Part) -> Bool {
  part.positions.size <= max_vertices
    and normals_and_uvs_fit(part)
    and tangents_fit(part)
    and light_map_fits(part)
    and every corners in part.triangles {
      every vertex in corners { vertex < part.positions.size }
    }
}

spec fn normals_and_uvs_fit(part: Part) -> Bool {
  count = part.positions.size
  (part.normals.size == 0 or part.normals.size == count)
    and (part.uvs.size == 0 or part.uvs.size == count)
}

spec fn tangents_fit(part: Part) -> Bool {
  part.tangents.size == 0 or part.tangents.size == part.normals.size
}

spec fn light_map_fits(part: Part) -> Bool {
  part.light_map_uvs.size == 0 or part.light_map_uvs.size == part.positions.size
}

// Whether the two have the same triangles in the same order, and as many values of each kind.
pub spec fn has_same_shape(part: Part, packed: PackedPart) -> Bool {
  packed.triangles == part.triangles
    and packed.positions.buffer.count == part.positions.size
    and (packed.normals?.buffer.count else 0) == part.normals.size
    and (packed.uvs?.buffer.count else 0) == part.uvs.size
    and (packed.tangents?.buffer.count else 0) == part.tangents.size
    and (packed.light_map_uvs?.buffer.count else 0) == part.light_map_uvs.size
}

// Whether each position unpacks at its index, to its place on the grid that the seams give it.
// proved.stet has what follows from that: the seal, and the tolerance.
spec fn keeps_positions(
  part: Part,
  packed: PackedPart,
  tolerances: Tolerances,
  seams: Seams,
) -> Bool {
  seams.holds(packed.positions, part.positions, part.tolerance(tolerances))
}

// Whether each vertex's other values unpack at its index, to what they and the tolerances alone
// decide.
pub spec fn keeps_all_but_positions(
  part: Part,
  packed: PackedPart,
  tolerances: Tolerances,
) -> Bool {
  (packed.normals is not some(normals) or normals.holds(part.normals, tolerances.normal_degrees))
    and (packed.uvs is not some(uvs) or uvs.holds(part.uvs, tolerances.uv))
    and (packed.tangents is not some(stored)
      or stored.holds(part.tangents, tolerances.tangent_degrees))
    and keeps_frames(part, tolerances, part.tangents.size)
    and (packed.light_map_uvs is not some(uvs)
      or uvs.holds(part.light_map_uvs, tolerances.light_map_uv))
}

// The first name of `keeps_all_but_positions`, which callers' claims may still use.
pub spec fn keeps_values(part: Part, packed: PackedPart, tolerances: Tolerances) -> Bool {
  keeps_all_but_positions(part, packed, tolerances)
}

// Whether the tolerance, part, triangle or vertex that a refusal names really has the fault.
pub spec fn is_justified(refusal: Refusal, parts: [Part], tolerances: Tolerances) -> Bool {
  match refusal {
    :bad_tolerance(:position) => not tolerances.position > 0.0
    :bad_tolerance(:normal) => not tolerances.normal_degrees > 0.0
    :bad_tolerance(:uv) => not tolerances.uv > 0.0
    :bad_tolerance(:tangent) => not tolerances.tangent_degrees > 0.0
    :bad_tolerance(:light_map_uv) => not tolerances.light_map_uv > 0.0
    else => part_named(refusal) is some(number)
      and number < parts.size
      and has_fault(parts[number], tolerances, Seams.find(parts, tolerances), refusal)
  }
}

pub spec fn part_named(refusal: Refusal) -> Size? {
  match refusal {
    :bad_tolerance(_) => none
    :too_many_vertices(part) | :tangents_without_normals(part) | :bad_part_tolerance(part) => part
    :tight_seam(seam) => seam.part
    :wrong_count(wrong) => wrong.part
    :missing_vertex(missing) => missing.part
    :bad_vertex(bad) => bad.part
  }
}

// Whether the part has the fault that the refusal gives. Only a tight seam depends on other parts.
spec fn has_fault(part: Part, tolerances: Tolerances, seams: Seams, refusal: Refusal) -> Bool {
  opaque
  match refusal {
    :bad_tolerance(_) => false
    :tight_seam(seam) => seam.moved_by is some(other)
      and seams.is_too_tight(part.positions, part.tolerance(tolerances), seam.vertex, other)
    :bad_part_tolerance(_) => part.position_tolerance is some(own) and not own > 0.0
    :too_many_vertices(_) => part.positions.size > 1 << 32
    :tangents_without_normals(_) => part.tangents.size > 0 and part.normals.size == 0
    :wrong_count(WrongCount { attribute, count, vertex_count, .. }) => {
      is_count = match attribute {
        :position => false
        :normal => count == part.normals.size
        :uv => count == part.uvs.size
        :tangent => count == part.tangents.size
        :light_map_uv => count == part.light_map_uvs.size
      }

      is_count and vertex_count == part.positions.size and count != 0 and count != vertex_count
    }
    :missing_vertex(missing) => is_missing(part, missing)
    :bad_vertex(BadVertex { vertex, attribute, fault, .. }) => {
      bad = BadValue { vertex, fault }
      match attribute {
        :position => grid.has_fault(part.positions, part.tolerance(tolerances), bad)
        :normal => octahedron.has_fault(part.normals, tolerances.normal_degrees, bad)
        :uv => grid.has_fault(part.uvs, tolerances.uv, bad)
        :tangent if fault == :broken_frame =>
          has_broken_frame(part, tolerances, vertex) and keeps_frames(part, tolerances, vertex)
        :tangent => tangents.has_fault(part.tangents, tolerances.tangent_degrees, bad)
        :light_map_uv => grid.has_fault(part.light_map_uvs, tolerances.light_map_uv, bad)
      }
    }
  }
}

// Whether no vertex before `end` has a broken frame.
spec fn keeps_frames(part: Part, tolerances: Tolerances, end: Int) -> Bool {
  opaque
  every vertex in 0..end { not has_broken_frame(part, tolerances, vertex) }
}

spec fn has_broken_frame(part: Part, tolerances: Tolerances, vertex: Int) -> Bool {
  normal = part.normals.get(vertex) else return false
  tangent = part.tangents.get(vertex) else return false
  frames.breaks(normal, tangent, tolerances.normal_degrees, tolerances.tangent_degrees)
}

spec fn is_missing(part: Part, missing: MissingVertex) -> Bool {
  part.triangles.get(missing.triangle) is some(corners)
    and corners.has(missing.vertex)
    and missing.vertex >= part.positions.size
}

// Whether the list goes by part and then by triangle, with no triangle twice.
pub spec fn is_in_order(damaged: [DamagedTriangle]) -> Bool {
  opaque
  every j in 0..damaged.size {
    every i in 0..j {
      damaged[i].part < damaged[j].part
        or (damaged[i].part == damaged[j].part and damaged[i].triangle < damaged[j].triangle)
    }
  }
}

// Whether each triangle that's listed exists and has that damage, and none with damage is left out.
pub spec fn lists_all_damage(mesh: PackedMesh, parts: [Part]) -> Bool {
  opaque
  mesh.parts.size == parts.size
    and (every listed in mesh.damaged {
      listed.part < parts.size
        and listed.triangle < parts[listed.part].triangles.size
        and damage_to(parts[listed.part], mesh.parts[listed.part], listed.triangle) == listed.damage
    })
    and (every number, part in parts {
      every triangle in 0..part.triangles.size {
        damage_to(part, mesh.parts[number], triangle) is none
          or is_listed(mesh.damaged, number, triangle)
      }
    })
}

spec fn damage_to(part: Part, packed: PackedPart, triangle: Int) -> Damage? {
  damage.verdict_by_unpacking(part.positions, packed.positions, try part.triangles.get(triangle))
}

spec fn is_listed(damaged: [DamagedTriangle], part: Int, triangle: Int) -> Bool {
  any listed in damaged { listed.part == part and listed.triangle == triangle }
}

// Whether the list goes by part and then by vertex, with no vertex twice.
spec fn seams_are_in_order(listed: [MovedSeam]) -> Bool {
  opaque
  every j in 0..listed.size {
    every i in 0..j {
      listed[i].part < listed[j].part
        or (listed[i].part == listed[j].part and listed[i].vertex < listed[j].vertex)
    }
  }
}

// Whether each entry is the first move of one part by another, and no such pair is left out.
// proved.stet says the same in terms of the parts alone.
internal spec fn lists_all_moves(
  mesh: PackedMesh,
  parts: [Part],
  tolerances: Tolerances,
  seams: Seams,
) -> Bool {
  opaque
  (every listed in mesh.moved_seams {
    listed.part < parts.size
      and seams.first_mover(
        parts[listed.part].positions,
        own_level(parts[listed.part], tolerances),
        listed.vertex,
      ) is some(mover)
      and mover.part == listed.moved_by
  })
    and every number, part in parts {
      own = own_level(part, tolerances)
      every point in part.positions {
        seams.mover(point, own) is not some(mover) or any listed in mesh.moved_seams {
          listed.part == number and seams.first_mover(part.positions, own, listed.vertex) == mover
        }
      }
    }
}

spec fn own_level(part: Part, tolerances: Tolerances) -> grid.Level {
  grid.level_for(part.tolerance(tolerances), 3)
}
