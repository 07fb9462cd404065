// Tries the rules in NOTES.md on generated meshes, through what a user can call.

import bytes
import meshquant { Damage, DamagedTriangle, PackedMesh, PackedPart, Part, Points, Tolerances }
import meshquant { BadVertex }
import random { Rng }
import /bench/level
import ./helpers { map_array }
import ./plain

fn expect_rules(parts: [Part], tolerances: Tolerances, mesh: PackedMesh) {
  expect mesh.parts.size == parts.size

  var moved_to = Map<[u32; 3], [u32; 3]>(), damaged = List<DamagedTriangle>()
  for number, before in parts {
    packed = mesh.parts[number]
    after = packed.unpack()
    expect after.triangles == before.triangles
    expect_within_tolerances(before, packed, tolerances)
    expect_plain_answers(before, packed, parts, tolerances)
    expect_sound_tangents(before, after, tolerances)

    for vertex, position in before.positions {
      // Adding zero turns -0.0 into 0.0, which is the same position.
      from = map_array(position, x => (x + 0.0).bits())
      to = bits(after.positions[vertex])
      expect moved_to.get_or_insert(from, to) == to
    }

    for triangle, corners in before.triangles {
      was = map_array(corners, vertex => before.positions[vertex])
      now = map_array(corners, vertex => after.positions[vertex])
      if plain.damage(was, now) is some(damage) {
        damaged.push(DamagedTriangle { part: number, triangle, damage })
      }
    }
  }

  expect mesh.damaged == damaged
  expect mesh.moved_seams == plain.moved_seams(parts, tolerances.position)
}

fn expect_within_tolerances(before: Part, packed: PackedPart, tolerances: Tolerances) {
  after = packed.unpack()
  expect after.positions.size == before.positions.size
  expect after.normals.size == before.normals.size and after.uvs.size == before.uvs.size
  expect after.light_map_uvs.size == before.light_map_uvs.size

  tolerance = before.position_tolerance else tolerances.position
  expect_near(before.positions, after.positions, packed.positions, tolerance)
  if packed.uvs is some(uvs) { expect_near(before.uvs, after.uvs, uvs, tolerances.uv) }
  if packed.light_map_uvs is some(uvs) {
    expect_near(before.light_map_uvs, after.light_map_uvs, uvs, tolerances.light_map_uv)
  }

  normals = packed.normals else return
  for vertex, normal in before.normals {
    unpacked = plain.wide(after.normals[vertex])
    expect plain.degrees_between(plain.wide(normal), unpacked) <= tolerances.normal_degrees
    expect plain.degrees_between(plain.direction(normals, vertex), unpacked) < 4e-6
    expect plain.distance(unpacked, [0.0; 3]).is_near(1.0, 3e-7)
  }
}

fn expect_sound_tangents(before: Part, after: Part, tolerances: Tolerances) {
  expect after.tangents.size == before.tangents.size
  for vertex, was in before.tangents {
    now = after.tangents[vertex]
    turn = plain.degrees_between(plain.wide(direction_of(was)), plain.wide(direction_of(now)))
    expect turn <= tolerances.tangent_degrees and now[3] == was[3]
    expect not plain.is_broken_frame(before.normals[vertex], was, after.normals[vertex], now)
  }
}

fn direction_of(tangent: [F32; 4]) -> [F32; 3] { [tangent[0], tangent[1], tangent[2]] }

// Returns what the directions come back as if they're packed as normals.
fn as_normals(directions: [[F32; 3]], degrees: F64) -> List<[F32; 3]> {
  part = Part { positions: directions.map(_ => [F32(0); 3]), normals: directions, triangles: [] }
  meshquant.pack([part], Tolerances { position: 1.0, normal_degrees: degrees }).parts[0]
    .unpack().normals
}

// Lists the vertices whose frames would break, without packing a tangent.
fn broken_frames(part: Part, tolerances: Tolerances) -> List<Size> {
  normals = as_normals(part.normals, tolerances.normal_degrees)
  var broken = List<Size>()
  for vertex, direction in as_normals(part.tangents.map(direction_of), tolerances.tangent_degrees) {
    [x, y, z] = direction
    (normal, tangent) = (part.normals[vertex], part.tangents[vertex])
    if plain.is_broken_frame(normal, tangent, normals[vertex], [x, y, z, tangent[3]]) {
      broken.push(vertex)
    }
  }

  broken
}

// Tuning mustn't change a bit of what's packed or unpacked.
fn expect_plain_answers(before: Part, packed: PackedPart, parts: [Part], tolerances: Tolerances) {
  expect packed.positions == plain.packed_positions(before, parts, tolerances.position)
  if packed.uvs is some(uvs) { expect uvs == plain.packed_points(before.uvs, uvs.step) }
  if packed.light_map_uvs is some(uvs) {
    expect uvs == plain.packed_points(before.light_map_uvs, uvs.step)
  }

  expect PackedPart.load(packed.save()) == packed
    and PackedPart.load(bytes.encode(packed)) == packed

  after = packed.unpack()
  var room = Part {
    positions: List.filled(before.positions.size, [F32.nan(); 3]),
    normals: List.filled(before.normals.size, [F32.nan(); 3]),
    uvs: List.filled(before.uvs.size, [F32.nan(); 2]),
    tangents: List.filled(before.tangents.size, [F32.nan(); 4]),
    light_map_uvs: List.filled(before.light_map_uvs.size, [F32.nan(); 2]),
    triangles: before.triangles,
  }

  packed.positions.unpack_into(edit room.positions)
  if packed.uvs is some(uvs) { uvs.unpack_into(edit room.uvs) }
  if packed.tangents is some(tangents) {
    tangents.unpack_into(edit room.tangents)
    expect tangents == plain.packed_tangents(before.tangents, tangents.buffer.widths[0])
    for vertex, tangent in after.tangents {
      expect bits(tangent) == bits(plain.tangent(tangents, vertex))
    }
  }

  if packed.light_map_uvs is some(uvs) { uvs.unpack_into(edit room.light_map_uvs) }
  if packed.normals is some(normals) {
    normals.unpack_into(edit room.normals)
    expect normals == plain.packed_directions(before.normals, normals.buffer.widths[0])
    for vertex, normal in after.normals {
      expect bits(normal) == bits(plain.normal(normals, vertex))
    }
  }

  expect room == after
}

fn bits<n>(v: [F32; n]) -> [u32; n] { map_array(v, x => x.bits()) }

fn expect_near<n>(before: [[F32; n]], after: [[F32; n]], packed: Points<n>, tolerance: F64) {
  for vertex, point in before {
    expect plain.distance(plain.wide(point), plain.wide(after[vertex])) <= tolerance
    expect plain.wide(after[vertex]) == plain.point(packed, vertex)
  }
}

// Returns a number from -1 to 1. Many are eighths, to make ties and straight lines, and some are
// tiny, to make slivers.
fn awkward_number(edit rng: Rng) -> F64 {
  match rng.below(5) {
    0 | 1 => F64(rng.below(17) - 8) / 8.0
    2 => (rng.float() - 0.5).ldexp(-rng.below(90))
    else => 2.0 * rng.float() - 1.0
  }
}

fn any_normal(edit rng: Rng) -> [F32; 3] {
  loop {
    normal: [F32; 3] = map_array([0; 3], _ => F32(awkward_number(edit rng)))
    if normal != [0.0; 3] { return normal }
  }
}

// Half of these are nearly in line with the normal.
fn any_tangent(edit rng: Rng, normal: [F32; 3]) -> [F32; 4] {
  loop {
    var direction = any_normal(edit rng)
    if rng.chance(0.5) {
      (along, lean) = (F32(awkward_number(edit rng)), F32(1).ldexp(-rng.below(30)))
      direction = map_array([0, 1, 2], k => along * normal[k] + lean * direction[k])
    }

    [x, y, z] = direction
    if direction != [0.0; 3] {
      return [x, y, z, if rng.chance(0.5) { 1.0 } else { -1.0 }]
    }
  }
}

// Gives a part tangents, and draws again those whose frames break. Until none does, it expects a
// refusal for the first.
fn add_tangents(edit part: Part, tolerances: Tolerances, edit rng: Rng) {
  part.tangents = part.normals.map(normal => any_tangent(edit rng, normal))
  loop {
    broken = broken_frames(part, tolerances)
    first = broken.first() else return
    expected = BadVertex { part: 0, vertex: first, attribute: :tangent, fault: :broken_frame }
    expect meshquant.pack([part], tolerances) fails :bad_vertex(bad) and bad == expected
    for vertex in broken {
      part.tangents[vertex] = any_tangent(edit rng, part.normals[vertex])
    }
  }
}

fn any_pool(edit rng: Rng, count: Size, radius: F64) -> List<[F32; 3]> {
  center: [F64; 3] =
    map_array([0; 3], _ => awkward_number(edit rng).ldexp(rng.below(26)) * F64(rng.below(2)))
  List.filled_by(count, _ => map_array(center, x => F32(radius * (x + awkward_number(edit rng)))))
}

// Half of the grids are coarse enough to damage many triangles.
fn any_position_tolerance(edit rng: Rng, radius: F64) -> F64 {
  fineness = rng.below(if rng.chance(0.5) { 4 } else { 23 })
  radius * (1.0 + rng.float()).ldexp(-fineness)
}

// Draws the positions from a pool, so that parts share some and yet have different origins.
fn any_part(edit rng: Rng, pool: [[F32; 3]]) -> Part {
  count = if rng.chance(0.03) { 250 + rng.below(20) } else { 1 + rng.below(20) }
  Part {
    positions: List.filled_by(count, _ => pool[rng.below(pool.size)]),
    normals: List.filled_by(count * rng.below(2), _ => any_normal(edit rng)),
    uvs: List.filled_by(count * rng.below(2), _ => [
      F32(rng.float()),
      F32(4.0 * awkward_number(edit rng)),
    ]),
    light_map_uvs: List.filled_by(count * rng.below(2), _ => [
      F32(awkward_number(edit rng)),
      F32(rng.float()),
    ]),
    triangles: List.filled_by(
      rng.below(16),
      _ => map_array([count; 3], limit => u32(rng.below(limit))),
    ),
  }
}

test "a mesh that fits is accepted and keeps the rules, at any scale and place" (seed: u32) {
  var rng = random.new(seed)
  radius = F64(1).ldexp(rng.below(240) - 140)
  pool = any_pool(edit rng, 24, radius)
  var parts = List.filled_by(3, _ => any_part(edit rng, pool))

  tolerances = Tolerances {
    position: any_position_tolerance(edit rng, radius),
    normal_degrees: (1.0 + rng.float()).ldexp(7 - rng.below(23)),
    uv: (1.0 + rng.float()).ldexp(-rng.below(21)),
    tangent_degrees: (1.0 + rng.float()).ldexp(7 - rng.below(23)),
    light_map_uv: (1.0 + rng.float()).ldexp(-rng.below(21)),
  }

  for edit part in parts {
    if rng.chance(0.5) { add_tangents(edit part, tolerances, edit rng) }
  }

  mesh = meshquant.pack(parts, tolerances)
  expect_rules(parts, tolerances, mesh)

  // A part comes out the same if it's packed alone.
  expect meshquant.pack(parts[1..2], tolerances).parts == mesh.parts[1..2]

  // The rest comes out the same without the tangents and the light map.
  bare =
    meshquant.pack(parts.map(part => Part { ..part, tangents: [], light_map_uvs: [] }), tolerances)
  expect bare.parts
    == mesh.parts.map(part => PackedPart { ..part, tangents: none, light_map_uvs: none })
  expect bare.damaged == mesh.damaged
}

test "parts with their own tolerances are accepted and keep the rules" (seed: u32) {
  var rng = random.new(seed)
  radius = F64(1).ldexp(rng.below(240) - 140)

  // With a large pool, some parts share nothing.
  pool = any_pool(edit rng, if rng.chance(0.5) { 24 } else { 300 }, radius)
  tolerances = Tolerances { position: any_position_tolerance(edit rng, radius) }
  var parts = List.filled_by(4, _ => any_part(edit rng, pool))
  for edit part in parts {
    if rng.chance(0.7) {
      part.position_tolerance = any_position_tolerance(edit rng, radius)
    }
  }

  mesh = meshquant.pack(parts, tolerances)
  expect_rules(parts, tolerances, mesh)
  expect meshquant.pack(parts.reversed(), tolerances).parts == mesh.parts.reversed()

  // It changes nothing to give a part the tolerance that it would have used anyway.
  for edit part in parts {
    part.position_tolerance = part.position_tolerance else tolerances.position
  }

  expect meshquant.pack(parts, tolerances) == mesh
}

// A few small parts that mostly touch. Their tolerances are close, so that many have the same step,
// and many positions go to one place on two grids.
fn any_neighbors(edit rng: Rng, radius: F64) -> List<Part> {
  pool = any_pool(edit rng, 8, radius)
  List.filled_by(6, _ => {
    count = 1 + rng.below(5)
    Part {
      positions: List.filled_by(count, _ => pool[rng.below(pool.size)]),
      triangles: [map_array([count; 3], limit => u32(rng.below(limit)))],
      position_tolerance: radius * (1.0 + rng.float()).ldexp(-rng.below(5)),
    }
  })
}

test "a part is listed just when it has lost its own step" (seed: u32) {
  var rng = random.new(seed)
  radius = F64(1).ldexp(rng.below(240) - 140)
  (parts, tolerances) = (any_neighbors(edit rng, radius), Tolerances { position: radius })
  mesh = meshquant.pack(parts, tolerances)
  for number, part in parts {
    own_step = meshquant.pack([part], tolerances).parts[0].positions.step
    expect mesh.moved_seams.any(seam => seam.part == number)
      == (mesh.parts[number].positions.step != own_step)
  }

  expect_rules(parts, tolerances, mesh)
}

// Read the other way, this adds the parts.
test "taking parts out only changes those that are listed as moved by them" (seed: u32) {
  var rng = random.new(seed)
  radius = F64(1).ldexp(rng.below(240) - 140)
  (parts, tolerances) = (any_neighbors(edit rng, radius), Tolerances { position: radius })
  mesh = meshquant.pack(parts, tolerances)
  numbers = List.filled_by(parts.size, number => number)
  for taken in numbers {
    also_taken = if rng.chance(0.5) { taken } else { rng.below(parts.size) }
    kept = numbers.filter(number => number != taken and number != also_taken)
    rest = meshquant.pack(kept.map(number => parts[number]), tolerances)
    for i, number in kept {
      expect rest.parts[i] == mesh.parts[number]
        or mesh.moved_seams.any(seam => seam.part == number and not kept.has(seam.moved_by))
    }
  }
}

test "a refused seam names the first vertex that needs the step, and the part that moves it" (
  seed: u32,
) {
  var rng = random.new(seed)
  radius = F64(1).ldexp(rng.below(240) - 140)
  tolerances = Tolerances { position: radius }
  var parts = any_neighbors(edit rng, radius)
  steps = parts.map(part => meshquant.pack([part], tolerances).parts[0].positions.step)

  // One part gets a vertex that's so far out that it only fits at its own step.
  wide = rng.below(parts.size)
  [x, y, z] = parts[wide].positions[0]
  parts[wide].positions.push([x + 12e6 * steps[wide], y, z])

  moved = plain.moved_seams(parts, radius).filter(seam => seam.part == wide)
  if moved.min_by(seam => steps[seam.moved_by]) is some(seam) {
    expect meshquant.pack(parts, tolerances) fails refusal
      and "{refusal}".starts_with(
        "part {wide}, vertex {seam.vertex}: its position is shared with part {seam.moved_by}, "
      )
  } else {
    expect_rules(parts, tolerances, meshquant.pack(parts, tolerances))
  }
}

test "any two tolerances keep a seam shut, or are refused for a real fault" (
  points: [[F32; 3]; 3],
  first: F64,
  second: F64,
) {
  parts: List<Part> = [
    Part { positions: points[..], triangles: [[0, 1, 2]], position_tolerance: first },
    Part { positions: points[..1], triangles: [], position_tolerance: second },
  ]

  tolerances = Tolerances { position: 1.0 }
  mesh = meshquant.pack(parts, tolerances) catch refusal {
    expect match refusal {
      :bad_part_tolerance(part) => not [first, second][part] > 0.0
      :bad_vertex(bad) => bad.part == 0 and has_fault(parts[0], Tolerances { position: first }, bad)
      // The shared vertex may be in the middle of the span that doesn't fit.
      :tight_seam(seam) => seam.part == 0
        and seam.vertex == 0
        and seam.moved_by == 1
        and second < first
        and is_far_out(points, 0, second / 2.0)
      else => false
    }

    return
  }

  expect_rules(parts, tolerances, mesh)
}

test "a small copy of the benchmark's level keeps the rules" {
  set_time_limit(120s)
  parts = level.parts(shrink: 100)
  tolerances = Tolerances { position: 0.001 }
  mesh = meshquant.pack(parts, tolerances)
  expect_rules(parts, tolerances, mesh)
  expect Damage.all.all(kind => mesh.damaged.any(found => found.damage == kind))
}

// A test runs on one core, but still cuts the work into the same pieces. test/large.stet has
// threads.
test "a part that's large enough to be shared among cores gives the plain answers" {
  set_time_limit(120s)
  var rng = random.new(1)
  count = 21_003
  normals = List.filled_by(count, _ => any_normal(edit rng))
  part = Part {
    positions: List.filled_by(count, _ => map_array([0; 3], _ => F32(awkward_number(edit rng)))),
    normals,
    tangents: normals.map(([x, y, z]) => if x.abs() > z.abs() {
      [-y, x, 0.0, 1.0]
    } else {
      [0.0, -z, y, -1.0]
    }),
    uvs: List.filled_by(count, _ => [F32(rng.float()), F32(rng.float())]),
    light_map_uvs: List.filled_by(count, _ => [F32(rng.float()), F32(rng.float())]),
    triangles: List.filled_by(count, i => map_array([0; 3], _ => u32(rng.below(i + 1)))),
  }

  tolerances = Tolerances { position: 0.001 }
  expect_plain_answers(part, meshquant.pack([part], tolerances).parts[0], [part], tolerances)
}

data Vertex {
  position: [F32; 3],
  normal: [F32; 3],
  uv: [F32; 2],
  tangent: [F32; 3],
  is_mirrored: Bool,
  light_map_uv: [F32; 2],
}

fn Vertex.whole_tangent(self) -> [F32; 4] {
  [@tangent[0], @tangent[1], @tangent[2], if @is_mirrored { -1.0 } else { 1.0 }]
}

// A step is never less than 0.57 of the tolerance, so 24 bits span at least 9.6 million tolerances.
// But no span can pass the largest F32.
fn is_far_out<n>(points: [[F32; n]], vertex: Int, tolerance: F64) -> Bool {
  span = min(9.6e6 * tolerance, 3.4e38)
  points.any(other => plain.distance(plain.wide(other), plain.wide(points[vertex])) > span)
}

fn has_fault(part: Part, tolerances: Tolerances, bad: BadVertex) -> Bool {
  match (bad.attribute, bad.fault) {
    (:position, :not_finite) => part.positions[bad.vertex].any(x => not x.is_finite())
    (:normal, :not_finite) => part.normals[bad.vertex].any(x => not x.is_finite())
    (:uv, :not_finite) => part.uvs[bad.vertex].any(x => not x.is_finite())
    (:light_map_uv, :not_finite) => part.light_map_uvs[bad.vertex].any(x => not x.is_finite())
    (:position, :too_far) => is_far_out(part.positions, bad.vertex, tolerances.position)
    (:uv, :too_far) => is_far_out(part.uvs, bad.vertex, tolerances.uv)
    (:light_map_uv, :too_far) => is_far_out(part.light_map_uvs, bad.vertex, tolerances.light_map_uv)
    (:normal, :zero_length) => part.normals[bad.vertex] == [0.0; 3]
    (:normal, :too_precise) => tolerances.normal_degrees < 0.000016
    (:tangent, :not_finite) => part.tangents[bad.vertex][..3].any(x => not x.is_finite())
    (:tangent, :zero_length) => direction_of(part.tangents[bad.vertex]) == [0.0; 3]
    (:tangent, :too_precise) => tolerances.tangent_degrees < 0.000016
    (:tangent, :broken_frame) => broken_frames(part, tolerances).first() == bad.vertex
    else => false
  }
}

test "any floats keep the rules, or are refused for a real fault" (
  vertices: [Vertex; 3],
  exponent: i8,
  has_normals: Bool,
  has_uvs: Bool,
  has_tangents: Bool,
  has_light_map: Bool,
) {
  part = Part {
    positions: vertices.map(vertex => vertex.position),
    normals: if has_normals { vertices.map(vertex => vertex.normal) } else { [] },
    uvs: if has_uvs { vertices.map(vertex => vertex.uv) } else { [] },
    tangents: if has_normals and has_tangents { vertices.map(Vertex.whole_tangent) } else { [] },
    light_map_uvs: if has_light_map { vertices.map(vertex => vertex.light_map_uv) } else { [] },
    triangles: [[0, 1, 2]],
  }

  limit = F64(1).ldexp(exponent)
  tolerances = Tolerances {
    position: limit,
    normal_degrees: limit,
    uv: limit,
    tangent_degrees: limit,
    light_map_uv: limit,
  }

  mesh = meshquant.pack([part], tolerances) catch refusal {
    expect refusal is :bad_vertex(bad) and has_fault(part, tolerances, bad)
    return
  }

  expect_rules([part], tolerances, mesh)
}
