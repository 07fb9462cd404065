// Packs an asteroid at three tolerances, and then shows a refusal.

import meshquant { Part, Tolerances }
import ./asteroid

fn main() {
  var parts = asteroid.parts(64)
  Console.print("An asteroid in {parts.size} parts takes 256 bits a vertex as floats.")
  for tolerance in [0.001, 0.05, 0.25] { Console.print("\n{report(parts, tolerance)}") }

  parts[2].positions[100][0] = 50_000.0
  _ = meshquant.pack(parts, Tolerances { position: 0.001 }) catch refusal {
    Console.print("\nWith a stray vertex, it's refused:\n  {refusal}")
  }
}

fn report(parts: [Part], tolerance: F64) -> Text {
  mesh = meshquant.pack(parts, Tolerances { position: tolerance })
  first = mesh.parts[0]
  normals = first.normals else panic("the asteroid has normals")
  uvs = first.uvs else panic("the asteroid has texture coordinates")
  bits = first.positions.buffer.stride() + normals.buffer.stride() + uvs.buffer.stride()
  collapsed = mesh.damaged.count(triangle => triangle.damage == :collapsed)
  flipped = mesh.damaged.count(triangle => triangle.damage == :flipped)
  (joins, cracks) = count_seams(parts, mesh.parts.map(part => part.unpack()))

  """
    Within {tolerance} m, its first part takes {bits} bits a vertex:
      widths     position {first.positions.buffer.widths}, normal {normals.buffer.widths}, uv {uvs.buffer.widths}
      triangles  {collapsed} collapsed and {flipped} flipped in all
      seams      {cracks} of {joins} joins opened
    """
}

// Counts the vertices that had an earlier one's position, and those of them that no longer do.
fn count_seams(before: [Part], after: [Part]) -> (Int, Int) {
  var moved_to = Map<List<u32>, [F32; 3]>(), joins = 0, cracks = 0
  for number, part in before {
    for vertex, position in part.positions {
      // Adding zero turns -0.0 into 0.0, which is the same position.
      from = position.map(x => (x + 0.0).bits())
      to = after[number].positions[vertex]
      if moved_to.has(from) { joins += 1 }
      if moved_to.get_or_insert(from, to) != to { cracks += 1 }
    }
  }

  (joins, cracks)
}

// Each of the cube's 12 edges has 3 vertices in two parts, and its 8 corners are in three.
expect report(asteroid.parts(4), 0.25).ends_with("0 of 52 joins opened")
