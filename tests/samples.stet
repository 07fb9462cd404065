// The parts that the worked examples and the scripts in test/ share. Each name means one part
// everywhere.

import meshquant { Part }

// The field, the porch and the rock are README.md's.
pub const field = triangle([-900.3, 0.0, 0.0], [0.7, 0.0, 2.1], [0.7, 0.0, 0.0])
pub const rock = triangle([10.3, 0.2, 5.1], [10.3, 1.7, 7.4], [14.9, 0.2, 5.1])
pub const bare_porch = triangle([0.7, 0.0, 0.0], [0.7, 0.0, 2.1], [1.5, 0.0, 0.0])

pub const porch = Part {
  ..bare_porch,
  normals: [[0.0, 1.0, 0.0], [0.0, 1.0, 0.0], [0.6, 0.8, 0.0]],
  uvs: [[0.0, 0.0], [0.0, 1.0], [1.0, 0.0]],
}

pub const full_porch = Part {
  ..porch,
  tangents: [[1.0, 0.0, 0.0, 1.0], [0.0, 0.0, -2.0, -1.0], [0.8, -0.6, 0.0, 1.0]],
  light_map_uvs: [[0.1, 0.2], [0.1, 0.3], [0.35, 0.2]],
}

// This fits 24 bits if it's loose, and not at a millimeter.
pub const ridge = triangle([100.0, 50.0, 900.0], [100.0, 80.0, 950.0], [30_100.0, 50.0, 900.0])

pub fn triangle(a: [F32; 3], b: [F32; 3], c: [F32; 3]) -> Part {
  Part { positions: [a, b, c], triangles: [[0, 1, 2]] }
}

pub fn prop(x: F32, y: F32, z: F32) -> Part {
  triangle([x, y, z], [x, y + 0.25, z], [x + 0.25, y, z])
}

// Gives a part a position tolerance of its own.
pub fn at(part: Part, tolerance: F64) -> Part { Part { ..part, position_tolerance: tolerance } }

pub fn loose(part: Part) -> Part { at(part, 0.02) }

// Flat ground with `side` vertices along each edge, row by row, and texture coordinates.
pub fn terrain(side: u16) -> Part {
  var part = Part { positions: [], triangles: [] }
  for row in 0..Int(side) {
    for column in 0..Int(side) {
      (x, z) = (F32(column), F32(row))
      part.positions.push([0.1 * x, 0.0, 0.1 * z])
      part.uvs.push([x / F32(side), z / F32(side)])
      if row == 0 or column == 0 { continue }

      corner = u32(row * side + column)
      part.triangles.push([corner, corner - side, corner - 1])
      part.triangles.push([corner - 1, corner - side, corner - side - 1])
    }
  }

  part
}
