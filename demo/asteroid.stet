// A sample model: a lumpy asteroid about 20 meters across. Each of its six parts is one face of a
// cube that has been pushed out onto the surface.

import meshquant { Part }
import vectors { Vec3, vec3 }

// Each part has `side` quads along each edge.
pub fn parts(side: Size) -> List<Part> {
  List.filled_by(6, i => face(i % 3, if i < 3 { 1.0 } else { -1.0 }, side))
}

fn face(axis: Int, sign: F64, side: Size) -> Part {
  var part = Part { positions: [], triangles: [] }
  for row in 0..=side {
    for column in 0..=side {
      var on_cube = [sign; 3]
      on_cube[(axis + 1) % 3] = sign * F64(2 * column - side) / F64(side)
      on_cube[(axis + 2) % 3] = F64(2 * row - side) / F64(side)
      (position, normal) = surface(vec3(on_cube[0], on_cube[1], on_cube[2]))
      part.positions.push(narrow(position))
      part.normals.push(narrow(normal))
      part.uvs.push([F32(column) / F32(side), F32(row) / F32(side)])
    }
  }

  for row in 0..side {
    for column in 0..side {
      (here, above) = (u32(row * (side + 1) + column), u32((row + 1) * (side + 1) + column))
      part.triangles.extend([[here, here + 1, above + 1], [here, above + 1, above]])
    }
  }

  part
}

// Returns where a ray from the center meets the surface, and the normal there.
fn surface(ray: Vec3<F64>) -> (Vec3<F64>, Vec3<F64>) {
  up = ray / ray.length()
  frequency = vec3(5.0, 7.0, 3.0)
  radius = 10.0 + (up * frequency).map(F64.sin).dot(vec3(0.5, 0.5, 0.5))
  slope = (up * frequency).map(F64.cos) * frequency * 0.5
  normal = up * (radius + slope.dot(up)) - slope
  (up * radius, normal / normal.length())
}

fn narrow(v: Vec3<F64>) -> [F32; 3] { [F32(v.x), F32(v.y), F32(v.z)] }
