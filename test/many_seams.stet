// Lists the moved seams of meshes with 100,000 props, on several cores. Searching the parts or the
// list for each entry would take minutes.

import meshquant { MovedSeam, Part, Tolerances }

const count = 100_000

fn main() {
  porch = loose([[0.7, 0.0, 0.0], [0.7, 0.0, 2.1], [1.5, 0.0, 0.0]])
  check_seams(
    List.filled(count, porch) + List.filled(count, prop([0.7, 0.0, 0.0])),
    List.filled_by(count, part => MovedSeam { part, vertex: 0, moved_by: count }),
  )

  // Each of the ground's vertices has a prop of its own.
  ground = loose(List.filled_by(count, i => [0.7, F32(i % 300), F32(i / 300)]))
  check_seams([ground] + ground.positions.map(prop), List.filled_by(count, vertex => MovedSeam {
    part: 0,
    vertex,
    moved_by: vertex + 1,
  }))
}

fn loose(positions: [[F32; 3]]) -> Part {
  Part { positions, triangles: [[0, 1, 2]], position_tolerance: 0.02 }
}

fn prop(place: [F32; 3]) -> Part {
  [x, y, z] = place
  Part { positions: [place, [x, y + 0.25, z], [x + 0.25, y, z]], triangles: [[0, 1, 2]] }
}

data Broken { problem: Text }

fn check_seams(parts: [Part], expected: [MovedSeam]) {
  start = Clock.monotonic()
  mesh = meshquant.pack(parts, Tolerances { position: 0.001 })
  spent = Clock.monotonic() - start
  Console.print("{parts.size.with_commas()} parts took {spent}")
  if mesh.moved_seams != expected { fail Broken { problem: "the moved seams are wrong" } }
  if spent >= 1s { fail Broken { problem: "packing took a second or more" } }
}
