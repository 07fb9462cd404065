// README.md's two parts, which the worked examples share.

import meshquant { Part }

pub const field = Part {
  positions: [[-900.3, 0.0, 0.0], [0.7, 0.0, 2.1], [0.7, 0.0, 0.0]],
  triangles: [[0, 1, 2]],
}

pub const porch = Part {
  positions: [[0.7, 0.0, 0.0], [0.7, 0.0, 2.1], [1.5, 0.0, 0.0]],
  normals: [[0.0, 1.0, 0.0], [0.0, 1.0, 0.0], [0.6, 0.8, 0.0]],
  uvs: [[0.0, 0.0], [0.0, 1.0], [1.0, 0.0]],
  triangles: [[0, 1, 2]],
}
