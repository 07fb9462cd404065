// Times a game level as it's packed to 1 mm, saved, and then streamed in ten times. The argument is
// how many rounds of all that to run, and --lit after it adds tangents and light-map coordinates.
// With --hills there instead, the ground has its own tolerance of 20 mm.
// The times go to standard error, and a digest of the answers to standard output, so that two
// builds can be compared.

import io
import meshquant { PackedPart, Part, Tolerances }
import ./level

const passes = 10

table Stage   | label: Str {
  pack        | "pack"
  save        | "save"
  load        | "load"
  unpack      | "unpack"
  unpack_into | "unpack_into"
}

// The seconds that one round spent in each stage.
type Times = [F64; 5]

fn main() -> u8 {
  (rounds, is_lit, has_loose_ground) = match Env.args() {
    [] => (5, false, false)
    [arg] if arg.to_int() is some(n) and n >= 1 => (n, false, false)
    [arg, "--lit"] if arg.to_int() is some(n) and n >= 1 => (n, true, false)
    [arg, "--hills"] if arg.to_int() is some(n) and n >= 1 => (n, false, true)
    else => {
      Log.line("usage: stream [ROUNDS [--lit | --hills]]")
      return 2
    }
  }

  var parts = level.parts()
  if has_loose_ground { level.loosen_ground(edit parts, 0.02) }
  if is_lit {
    for edit part in parts { level.add_lighting(edit part) }
  }

  vertices = parts.sum(part => part.positions.size)
  triangles = parts.sum(part => part.triangles.size)
  Console.print("{vertices.with_commas()} vertices and {triangles.with_commas()} triangles")

  largest = parts.map(part => part.positions.size).max() else 0
  var room = Part {
    positions: List.filled(largest, [0.0; 3]),
    normals: List.filled(largest, [0.0; 3]),
    uvs: List.filled(largest, [0.0; 2]),
    tangents: List.filled(if is_lit { largest } else { 0 }, [0.0; 4]),
    light_map_uvs: List.filled(if is_lit { largest } else { 0 }, [0.0; 2]),
    triangles: [],
  }

  times = List.filled_by(rounds, _ => round(parts, edit room))
  for stage in Stage.all { report(stage.label, times.map(spent => spent[Int(stage)])) }
  report("all", times.map(spent => spent.sum()))
  0
}

fn round(parts: [Part], edit room: Part) -> Times {
  var times = [0.0; 5], digest = u64(0)
  saved = {
    mesh = timed(edit times, :pack, () => meshquant.pack(parts, Tolerances { position: 0.001 }))
    for found in mesh.damaged {
      mix(edit digest, u32(2 * found.triangle + Int(found.damage)))
    }

    timed(edit times, :save, () => mesh.parts.map(part => part.save()))
  }

  for pass in 0..passes {
    for file in saved {
      packed = timed(edit times, :load, () => PackedPart.load(file)) else panic("it was just saved")
      part = timed(edit times, :unpack, () => packed.unpack())
      timed(edit times, :unpack_into, () => unpack_into(packed, edit room))

      // Using the results keeps the compiler from dropping the work.
      mix_vertex(edit digest, part, pass * 7 % part.positions.size)
      mix_vertex(edit digest, room, part.positions.size - 1 - pass)
      mix(edit digest, part.triangles[part.triangles.size - 1 - pass][0])
    }
  }

  io.print_error("saved as {saved.sum(file => file.size).with_commas()} bytes")
  Console.print("digest {digest}")
  times
}

fn unpack_into(packed: PackedPart, edit room: Part) {
  count = packed.positions.buffer.count
  packed.positions.unpack_into(edit room.positions[..count])
  if packed.normals is some(normals) { normals.unpack_into(edit room.normals[..count]) }
  if packed.uvs is some(uvs) { uvs.unpack_into(edit room.uvs[..count]) }
  if packed.tangents is some(tangents) { tangents.unpack_into(edit room.tangents[..count]) }
  if packed.light_map_uvs is some(uvs) { uvs.unpack_into(edit room.light_map_uvs[..count]) }
}

fn timed<R: Owned, E>(edit times: Times, stage: Stage, work: fn() -> R fails E) -> R fails E {
  start = Clock.monotonic()
  outcome = work()
  times[Int(stage)] += (Clock.monotonic() - start).float_seconds()
  outcome
}

fn mix_vertex(edit digest: u64, part: Part, vertex: Int) {
  for x in part.positions[vertex] { mix(edit digest, x.bits()) }
  for x in part.normals.get(vertex) else [0.0; 3] { mix(edit digest, x.bits()) }
  for x in part.uvs.get(vertex) else [0.0; 2] { mix(edit digest, x.bits()) }
  if part.tangents.get(vertex) is some(tangent) { mix(edit digest, tangent[0].bits()) }
  if part.light_map_uvs.get(vertex) is some(uv) { mix(edit digest, uv[0].bits()) }
}

fn mix(edit digest: u64, word: u32) { digest = (digest ^ u64(word)) *% 0x100_0000_01b3 }

// Prints the median of the rounds.
fn report(label: Str, seconds: [F64]) {
  median = seconds.sorted_by(x => x)[seconds.size / 2]
  io.print_error("{label.pad_end(12)}{(1000.0 * median).to_fixed(1).pad_start(8)} ms")
}
