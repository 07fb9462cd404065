// Packs a mesh with damaged triangles, and meshes with faults, on several cores. The first parts
// are much the largest, so the later ones are finished before them.

import crc
import meshquant { BadVertex, DamagedTriangle, MissingVertex, PackedPart, Part, Refusal }
import meshquant { Tolerances, WrongCount }
import ./checks { Broken, check }

const part_count = 40

// The order in which the cores finish differs from one round to the next.
const rounds = 20

// The grid's step is 1.
const tolerances = Tolerances { position: 1.0 }

// On that grid, vertex 2 crosses the line from 0 to 1, and vertex 3 lands on vertex 0.
const slivers: List<[F32; 3]> = [
  [0.0, 0.0, 0.0],
  [10.0, 1.0, 0.0],
  [3.0, 0.4, 0.0],
  [0.1, 0.3, 0.0],
  [0.0, 5.0, 0.0],
]

fn main() {
  var parts = List<Part>(), damaged = List<DamagedTriangle>()
  for number in 0..part_count { parts.push(damaged_part(number, edit damaged)) }

  for _ in 0..rounds {
    mesh = meshquant.pack(parts, tolerances)
    check(mesh.damaged == damaged, "the damage is wrong, or out of order")
    for number, part in parts {
      check(mesh.parts[number].triangles == part.triangles, "a part is out of place")
    }
  }

  check_refusals(parts)
  check_damaged_files(meshquant.pack(parts, tolerances).parts[0])
}

// Adds the triangles that packing will damage to the list.
fn damaged_part(number: Size, edit damaged: List<DamagedTriangle>) -> Part {
  copies = if number < 2 { 20_000 } else { 20 + number }
  var part = Part {
    positions: List.filled_by(5 * copies, vertex => slivers[vertex % 5]),
    normals: List.filled(5 * copies, [0.0, 0.0, 1.0]),
    uvs: List.filled(5 * copies, [0.5, 0.5]),
    triangles: [],
  }

  for triangle in 0..copies {
    tip = match (triangle + number) % 7 {
      0 => 2
      3 => 3
      else => 4
    }

    part.triangles.push([u32(5 * triangle), u32(5 * triangle + 1), u32(5 * triangle + tip)])
    if tip == 2 {
      damaged.push(DamagedTriangle { part: number, triangle, damage: :flipped })
    }

    if tip == 3 {
      damaged.push(DamagedTriangle { part: number, triangle, damage: :collapsed })
    }
  }

  part
}

// Each fault is in an earlier part than the one before it, and takes longer to find.
fn check_refusals(sound: [Part]) {
  var parts = copy sound
  parts[30].uvs.truncate(1)
  count = WrongCount { part: 30, attribute: :uv, count: 1, vertex_count: 250 }
  check_refusal(parts, :wrong_count(count))

  parts[2].triangles[7][1] = 110
  check_refusal(parts, :missing_vertex(MissingVertex { part: 2, triangle: 7, vertex: 110 }))

  parts[1].normals[99_998] = [0.0; 3]
  unlit = BadVertex { part: 1, vertex: 99_998, attribute: :normal, fault: :zero_length }
  check_refusal(parts, :bad_vertex(unlit))

  parts[0].uvs[99_999][1] = 1e9
  stray = BadVertex { part: 0, vertex: 99_999, attribute: :uv, fault: :too_far }
  check_refusal(parts, :bad_vertex(stray))
}

fn check_refusal(parts: [Part], expected: Refusal) {
  for _ in 0..rounds {
    _ = meshquant.pack(parts, tolerances) catch refusal {
      check(refusal == expected, "expected \"{expected}\", and not \"{refusal}\"")
      continue
    }

    fail Broken { problem: "expected \"{expected}\", but the mesh was accepted" }
  }
}

// A large part's triangles and vertices are loaded on different cores, and either may be damaged.
fn check_damaged_files(part: PackedPart) {
  saved = part.save()
  check(PackedPart.load(saved) == part, "a part changed as it was saved")
  check(PackedPart.load(saved[..saved.size - 1]) is none, "a file that was cut short loaded")

  contents = saved[..saved.size - 4]
  check(load_forged(contents) == part, "a file with the right checksum didn't load")
  check(load_forged(contents[..contents.size - 1]) is none, "a file with a short buffer loaded")

  // The first block of triangles follows a header of 28 bytes, and starts with its lowest index.
  var misplaced = copy contents
  misplaced.store_le32(28, u32(part.positions.buffer.count))
  check(load_forged(misplaced) is none, "a file with a missing vertex loaded")
}

// Adds the right checksum, so that only the reader's other checks can reject the bytes.
fn load_forged(contents: [u8]) -> PackedPart? {
  PackedPart.load(concat([contents, crc.crc32(0, contents).le_bytes()]))
}
