// Takes a model of a million triangles through packing, saving, loading and unpacking, with one
// position tolerance and then with three.

import bytes
import meshquant { PackedPart, Part, Tolerances }
import /demo/asteroid
import ./checks { check }

const side = 300

fn main() {
  var parts = asteroid.parts(side)
  check_model(parts)

  parts[1].position_tolerance = 0.002
  parts[2].position_tolerance = 0.0001
  check_model(parts)
}

fn check_model(parts: [Part]) {
  tolerances = Tolerances { position: 0.0005, normal_degrees: 0.25, uv: 0.0001 }
  mesh = meshquant.pack(parts, tolerances)
  check(mesh.damaged.is_empty(), "a triangle was listed as damaged")

  // Unit vectors at the largest angle allowed are this far apart.
  chord = 2.0 * (tolerances.normal_degrees.to_radians() / 2.0).sin()
  var moved_to = Map<List<u32>, [F32; 3]>(), joins = 0
  for number, before in parts {
    loaded = PackedPart.load(mesh.parts[number].save()) else panic("a part didn't load")
    check(loaded == mesh.parts[number], "a part changed as it was saved")
    check(bytes.try_decode<PackedPart>(bytes.encode(loaded)) == loaded, "`bytes` changed a part")
    after = loaded.unpack()
    check(after.triangles == before.triangles, "the triangles changed")
    check(unpacked_in_place(loaded) == after, "unpacking in place gave other values")

    tolerance = before.position_tolerance else tolerances.position
    for i, position in before.positions {
      check(distance(position, after.positions[i]) <= tolerance, "a position is off")
      check(distance(before.normals[i], after.normals[i]) <= chord, "a normal is off")
      check(distance(before.uvs[i], after.uvs[i]) <= tolerances.uv, "a uv is off")

      // Adding zero turns -0.0 into 0.0, which is the same position.
      from = position.map(x => (x + 0.0).bits())
      if moved_to.has(from) { joins += 1 }
      check(moved_to.get_or_insert(from, after.positions[i]) == after.positions[i], "a seam opened")
    }
  }

  check(joins == 12 * (side - 1) + 8 * 2, "the parts didn't meet along every edge")
}

// These parts are large enough for each list to be filled by several cores at once.
fn unpacked_in_place(packed: PackedPart) -> Part {
  count = packed.positions.buffer.count
  var part = Part {
    positions: List.filled(count, [F32.nan(); 3]),
    normals: List.filled(count, [F32.nan(); 3]),
    uvs: List.filled(count, [F32.nan(); 2]),
    triangles: packed.triangles,
  }

  packed.positions.unpack_into(edit part.positions)
  if packed.normals is some(normals) { normals.unpack_into(edit part.normals) }
  if packed.uvs is some(uvs) { uvs.unpack_into(edit part.uvs) }
  part
}

fn distance<n>(a: [F32; n], b: [F32; n]) -> F64 {
  var total = 0.0
  for k in 0..n { total += (F64(a[k]) - F64(b[k])).powi(2) }
  total.sqrt()
}
