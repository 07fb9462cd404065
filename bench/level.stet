// A game level of 2,000 parts, with about 5 million vertices and 9 million triangles. It's the same
// on every run.

import math { pi, tau }
import meshquant { Part }
import random { Rng }
import vectors { Vec3, vec3 }

const tiles = 24
const tiles_in_a_row = 6
const tile_quads = 256
const tile_meters = 200.0

// Each scanned model is cut into bands of this many rows, which share their border vertices.
const scans = [[40, 499, 210], [330, 90, 420], [160, 480, 60], [270, 380, 450]]
const scan_columns = 499

const props = 1964

// A point of a surface, and the normal there.
type Sample = (Vec3<F64>, Vec3<F64>)

// With a `shrink` above 1, there are that many times fewer props, and fewer rows and columns in the
// large parts.
pub fn parts(shrink: Int = 1) -> List<Part> {
  var rng = random.new(1), level = List<Part>()
  for number in 0..tiles { level.push(tile(number, tile_quads / shrink, edit rng)) }
  for bands in scans {
    level.append(scan(bands.map(rows => max(1, rows / shrink)), shrink, edit rng))
  }

  for _ in 0..props / shrink { level.push(prop(edit rng)) }
  rng.shuffle(edit level)
  level
}

// Adds light-map coordinates, and tangents if the part has normals. Each part fills a light map.
pub fn add_lighting(edit part: Part) {
  count = part.positions.size
  side = count.isqrt() + 1
  part.light_map_uvs =
    List.filled_by(count, i => [F32(i % side) / F32(side), F32(i / side) / F32(side)])
  part.tangents = part.normals.map(([x, y, z]) => {
    if x.abs() > z.abs() { [-y, x, 0.0, 1.0] } else { [0.0, -z, y, -1.0] }
  })
}

// Gives the ground's tiles a position tolerance of their own.
pub fn loosen_ground(edit level: [Part], tolerance: F64) {
  for edit part in level {
    if part.positions.size == (tile_quads + 1).pow(2) { part.position_tolerance = tolerance }
  }
}

fn tile(number: Int, quads: Int, edit rng: Rng) -> Part {
  (east, south) = (number % tiles_in_a_row * quads, number / tiles_in_a_row * quads)
  meters = tile_meters / F64(quads)
  sheet(quads, quads, edit rng, (row, column) => {
    ground(F64(east + column) * meters - 600.0, F64(south + row) * meters - 400.0)
  })
}

fn ground(x: F64, z: F64) -> Sample {
  height = 12.0 * (x / 70.0).sin() + 9.0 * (z / 45.0).sin() + 0.4 * (x + z).sin()
  ripple = 0.4 * (x + z).cos()
  normal = vec3(-(x / 70.0).cos() * 12.0 / 70.0 - ripple, 1.0, -(z / 45.0).cos() / 5.0 - ripple)
  (vec3(x, height, z), normal / normal.length())
}

fn scan(bands: [Int], shrink: Int, edit rng: Rng) -> List<Part> {
  (center, columns, all_rows) = (any_place(edit rng), scan_columns / shrink, bands.sum())
  var pieces = List<Part>(), first = 0
  for rows in bands {
    pieces.push(sheet(rows, columns, edit rng, (row, column) => {
      rock(center, 6.0, F64(first + row) / F64(all_rows), F64(column) / F64(columns))
    }))

    first += rows
  }

  pieces
}

// Small props are the most common. A few lack normals or texture coordinates.
fn prop(edit rng: Rng) -> Part {
  vertices = 110.0 * F64(27).pow(rng.float())
  columns = 4 + rng.below(24)
  rows = (vertices / F64(columns + 1)).to_int_clamped(4, 1000) - 1
  (center, radius) = (any_place(edit rng), 0.3 * F64(12).pow(rng.float()))
  var part = sheet(rows, columns, edit rng, (row, column) => {
    rock(center, radius, F64(row) / F64(rows), F64(column) / F64(columns))
  })

  // Hard edges and seams in a texture leave a prop with fewer triangles for each vertex.
  part.triangles.truncate(part.triangles.size * 4 / 5)
  if rng.chance(0.03) { part.normals = [] }
  if rng.chance(0.03) { part.uvs = [] }
  part
}

fn any_place(edit rng: Rng) -> Vec3<F64> {
  ground(1200.0 * rng.float() - 600.0, 800.0 * rng.float() - 400.0).0
}

// A lumpy ball that's open at its poles. `down` and `around` go from 0 to 1.
fn rock(center: Vec3<F64>, radius: F64, down: F64, around: F64) -> Sample {
  (polar, azimuth) = (pi * (0.1 + 0.8 * down), tau * around)
  up = vec3(polar.sin() * azimuth.cos(), polar.cos(), polar.sin() * azimuth.sin())
  lumps = (up * 9.0).map(F64.sin)
  normal = up - (up * 9.0).map(F64.cos) * 0.25
  (center + up * radius * (1.0 + 0.03 * (lumps.x + lumps.y + lumps.z)), normal / normal.length())
}

// Covers a surface with quads, row by row.
fn sheet(rows: Int, columns: Int, edit rng: Rng, surface: fn(Int, Int) -> Sample) -> Part {
  var part = Part { positions: [], triangles: [] }
  part.positions.reserve_exact((rows + 1) * (columns + 1))
  part.normals.reserve_exact((rows + 1) * (columns + 1))
  part.uvs.reserve_exact((rows + 1) * (columns + 1))
  part.triangles.reserve_exact(2 * rows * columns)
  for row in 0..=rows {
    for column in 0..=columns {
      (position, normal) = surface(row, column)
      part.positions.push(narrow(position))
      part.normals.push(narrow(normal))
      part.uvs.push([F32(column) / F32(columns), F32(row) / F32(rows)])
    }
  }

  for row in 0..rows {
    for column in 0..columns {
      (here, above) = (u32(row * (columns + 1) + column), u32((row + 1) * (columns + 1) + column))
      part.triangles.extend([[here, here + 1, above + 1], [here, above + 1, above]])
      if row > 0 and column < columns - 1 { spoil_last_quad(edit part, edit rng) }
    }
  }

  part
}

// Makes about one triangle in a hundred a sliver, and one in five thousand a line.
fn spoil_last_quad(edit part: Part, edit rng: Rng) {
  [a, b, c] = part.triangles[part.triangles.size - 2]
  luck = rng.below(2500)
  if luck < 55 {
    for axis in 0..3 {
      middle = (part.positions[a][axis] + part.positions[c][axis]) / 2.0
      part.positions[b][axis] = middle + F32(0.001 * (rng.float() - 0.5))
    }
  } else if luck == 55 {
    part.triangles[part.triangles.size - 2] = [a, b, b]
  }
}

fn narrow(v: Vec3<F64>) -> [F32; 3] { [F32(v.x), F32(v.y), F32(v.z)] }
