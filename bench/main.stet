// Times packing and unpacking one large model, on all idle cores. Run it with STET_CORES=1 to time
// one. The argument is the number of quads along a part's edge.

import meshquant { Tolerances }
import /demo/asteroid

fn main() -> u8 {
  side = match Env.args() {
    [] => 500
    [arg] if arg.to_int() is some(n) and 1 <= n < 65_535 => n
    else => {
      Log.line("usage: bench [SIDE], where SIDE is from 1 to 65534")
      return 2
    }
  }

  var parts = asteroid.parts(side)
  vertices = parts.sum(part => part.positions.size)
  triangles = parts.sum(part => part.triangles.size)
  Console.print("{vertices.with_commas()} vertices and {triangles.with_commas()} triangles")

  var mesh = meshquant.PackedMesh { parts: [], damaged: [] }
  for tolerance in [1.0, 0.001] {
    time("pack within {tolerance}", vertices, () => {
      mesh = meshquant.pack(parts, Tolerances { position: tolerance }) catch _ {
        panic("the asteroid fits")
      }
    })

    Console.print("  {mesh.damaged.size.with_commas()} triangles damaged")
  }

  time("unpack positions", vertices, () => {
    for i, packed in mesh.parts { packed.positions.unpack_into(edit parts[i].positions) }
  })

  time("unpack normals", vertices, () => {
    for i, packed in mesh.parts {
      if packed.normals is some(normals) { normals.unpack_into(edit parts[i].normals) }
    }
  })

  time("unpack uvs", vertices, () => {
    for i, packed in mesh.parts {
      if packed.uvs is some(uvs) { uvs.unpack_into(edit parts[i].uvs) }
    }
  })

  // Printing a result keeps the compiler from dropping the work.
  Console.print("vertex 1: {parts[0].positions[1]} {parts[0].normals[1]} {parts[0].uvs[1]}")
  0
}

// Prints the best of five runs.
fn time(name: Str, vertices: Int, work: fn()) {
  var best = F64.infinity()
  for _ in 0..5 {
    start = Clock.monotonic()
    work()
    best = min(best, (Clock.monotonic() - start).float_seconds())
  }

  Console.print("{name.pad_end(20)}{(best * 1e9 / F64(vertices)).to_fixed(1)} ns a vertex")
}
