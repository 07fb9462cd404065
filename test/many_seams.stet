// Lists the moved seams of meshes with 100,000 props, on several cores. Searching the parts or the
// list for each entry would take minutes.

import meshquant { MovedSeam, Part }
import /tests/packing { packed }
import /tests/samples { bare_porch, loose, prop }
import ./checks { check }

const count = 100_000

fn main() {
  check_seams(
    List.filled(count, loose(bare_porch)) + List.filled(count, prop(0.7, 0.0, 0.0)),
    List.filled_by(count, part => MovedSeam { part, vertex: 0, moved_by: count }),
  )

  // Each of the ground's vertices has a prop of its own.
  ground = Part {
    positions: List.filled_by(count, i => [0.7, F32(i % 300), F32(i / 300)]),
    triangles: [[0, 1, 2]],
  }

  check_seams(
    [loose(ground)] + ground.positions.map(([x, y, z]) => prop(x, y, z)),
    List.filled_by(count, vertex => MovedSeam { part: 0, vertex, moved_by: vertex + 1 }),
  )
}

fn check_seams(parts: [Part], expected: [MovedSeam]) {
  start = Clock.monotonic()
  mesh = packed(parts)
  spent = Clock.monotonic() - start
  Console.print("{parts.size.with_commas()} parts took {spent}")
  check(mesh.moved_seams == expected, "the moved seams are wrong")
  check(spent < 1s, "packing took a second or more")
}
