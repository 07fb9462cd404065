// Packs a model's vertices into narrow integers, and keeps its parts sealed together.
//
//     packed = meshquant.pack([hull, deck], Tolerances { position: 0.001 })
//     hull_again = packed.parts[0].unpack()
//
// What a value unpacks to depends only on that value and its tolerance, which for a position is the
// tightest of any part in the mesh that has it. So parts stay sealed, even if they're packed by
// separate calls that give it the same tolerance.

pub module

// Every index, shift and sum in the package has to be proved safe.
must only panic explicitly

part proofs/meshquant

import bytes { Bytes }
import parallel
import ./buffers { max_vertices }
import ./damage
import ./faults { BadValue }
import ./frames
import ./grid
import ./octahedron
import ./saving
import ./seams { Move, Seams }
import ./sharing
import ./tangents
import ./triangles

// Callers need these types from the private modules.
pub type Width = buffers.Width
pub type VertexCount = buffers.VertexCount
pub type Buffer<n> = buffers.Buffer<n>
pub type Points<n> = grid.Points<n>
pub type Directions = octahedron.Directions
pub type Tangents = tangents.Tangents
pub type Damage = damage.Damage
pub type Fault = faults.Fault

// The indices of a triangle's corners among the vertices of its part.
pub type Triangle = [u32; 3]

// One separately stored piece of a model. Each list that has a default has an item for every
// position, or is empty. A tangent is a direction and then a handedness of 1 or -1, and needs a
// normal. A `position_tolerance` replaces the mesh's for this part, and isn't stored.
pub data Part {
  positions: List<[F32; 3]>,
  normals: List<[F32; 3]> = [],
  uvs: List<[F32; 2]> = [],
  tangents: List<[F32; 4]> = [],
  light_map_uvs: List<[F32; 2]> = [],
  triangles: List<Triangle>,
  position_tolerance: F64? = none,
}

// How far each kind of value may move. Each has to be above zero.
pub data Tolerances {
  position: F64,                     // a straight-line distance, in the model's units
  normal_degrees: F64 = 1.0,         // an angle
  uv: F64 = 1.0 / 8192.0,            // a straight-line distance, where a texture is 1 wide
  tangent_degrees: F64 = 1.0,        // an angle
  light_map_uv: F64 = 1.0 / 8192.0,  // a straight-line distance, where a light map is 1 wide
}

// The damaged triangles are listed in order, and are still in their parts. The moved seams are in
// order of part and then vertex, with one for each pair of parts.
pub data PackedMesh {
  parts: List<PackedPart>,
  damaged: List<DamagedTriangle>,
  moved_seams: List<MovedSeam> = [],
}

pub data DamagedTriangle { part: Size, triangle: Size, damage: Damage }

// The first of a part's vertices that the tighter part `moved_by` puts somewhere other than where
// the part's own grid would.
pub data MovedSeam { part: Size, vertex: Size, moved_by: Size }

pub data PackedPart {
  positions: Points<3>,
  normals: Directions?,
  uvs: Points<2>?,
  tangents: Tangents? = none,
  light_map_uvs: Points<2>? = none,
  triangles: List<Triangle>,
}
  where normals is not some(stored) or stored.buffer.count == positions.buffer.count,
    uvs is not some(stored) or stored.buffer.count == positions.buffer.count,
    triangles.all(corners => corners.all(vertex => vertex < positions.buffer.count)),
    tangents is none or normals is not none,
    tangents is not some(stored) or stored.buffer.count == positions.buffer.count,
    light_map_uvs is not some(stored) or stored.buffer.count == positions.buffer.count

// Each part can be saved and loaded by itself. The reader rejects one that breaks a `where`, so a
// renderer is never given a short buffer or an index past its end.
pub PackedPart is Bytes

pub table Attribute | noun: Str {
  position          | "position"
  normal            | "normal"
  uv                | "texture coordinate"
  tangent           | "tangent"
  light_map_uv      | "light-map coordinate"
}

// Parts, vertices and triangles are numbered from 0.
pub type Refusal =
  | bad_tolerance(Attribute)
  | too_many_vertices(Size)
  | wrong_count(WrongCount)
  | missing_vertex(MissingVertex)
  | bad_vertex(BadVertex)
  | tangents_without_normals(Size)
  | bad_part_tolerance(Size)
  | tight_seam(TightSeam)

pub data WrongCount { part: Size, attribute: Attribute, count: Size, vertex_count: Size }
pub data MissingVertex { part: Size, triangle: Size, vertex: u32 }
pub data BadVertex { part: Size, vertex: Size, attribute: Attribute, fault: Fault }

// The vertex has to meet the tighter part `moved_by`, and its own part is too wide for that. `pack`
// always gives `moved_by`. It's optional so that a program that builds one without it compiles.
pub data TightSeam { part: Size, vertex: Size, moved_by: Size? = none }

Refusal is Shown {
  fn text(self) -> Text {
    match self {
      :bad_tolerance(attribute) => "the {attribute.noun} tolerance isn't above zero"
      :too_many_vertices(part) => "part {part} has more vertices than 32-bit indices can reach"
      :wrong_count(WrongCount { part, attribute, count, vertex_count }) => {
        values = count.with_noun(attribute.noun, "{attribute.noun}s")
        "part {part} has {values} for {vertex_count.with_noun("vertex", "vertices")}"
      }
      :missing_vertex(MissingVertex { part, triangle, vertex }) =>
        "part {part}, triangle {triangle}: there's no vertex {vertex}"
      :bad_vertex(BadVertex { part, vertex, attribute, fault }) =>
        "part {part}, vertex {vertex}: its {attribute.noun} {fault.description}"
      :tangents_without_normals(part) => "part {part} has tangents but no normals"
      :bad_part_tolerance(part) => "part {part}: its position tolerance isn't above zero"
      :tight_seam(TightSeam { part, vertex, moved_by }) => {
        other = moved_by.map(number => "part {number}, which is tighter") else "a tighter part"
        "part {part}, vertex {vertex}: its position is shared with {other}, and its own part is too wide for 24 bits at that tolerance"
      }
    }
  }
}

// Packs every part within the tolerances, or refuses the whole mesh.
pub fn pack(parts: [Part], tolerances: Tolerances) -> PackedMesh fails Refusal {
  claim if succeeds {
    result.parts.size == parts.size
      and every i, part in parts { has_same_shape(part, result.parts[i]) }
  }

  claim if succeeds {
    every i, part in parts { keeps_values(part, result.parts[i], tolerances) }
  }

  spec seams = Seams.find(parts, tolerances)
  claim if succeeds {
    every i, part in parts { keeps_positions(part, result.parts[i], tolerances, seams) }
  }

  claim if succeeds {
    are_positive(tolerances) and every part in parts { is_well_formed(part) }
  }

  claim if fails refusal { is_justified(refusal, parts, tolerances) }

  // A bad tolerance is refused before any part, and a part before any later one.
  claim if fails refusal and part_named(refusal) is some(number) {
    are_positive(tolerances) and every earlier in 0..min(number, parts.size) {
      pack_part(parts[earlier], earlier, tolerances, seams) returns _
    }
  }

  claim if succeeds {
    is_in_order(result.damaged) and lists_all_damage(result, parts)
  }

  claim if succeeds {
    seams_are_in_order(result.moved_seams) and lists_all_moves(result, parts, tolerances, seams)
  }

  // Only a vertex's value can get a well-formed mesh refused.
  claim if are_positive(tolerances) and every part in parts { is_well_formed(part) } {
    succeeds or fails :bad_vertex(_) or fails :tight_seam(_)
  }

  // These are written with `not` so that they refuse a NaN too.
  if not tolerances.position > 0.0 { fail :bad_tolerance(:position) }
  if not tolerances.normal_degrees > 0.0 { fail :bad_tolerance(:normal) }
  if not tolerances.uv > 0.0 { fail :bad_tolerance(:uv) }
  if not tolerances.tangent_degrees > 0.0 { fail :bad_tolerance(:tangent) }
  if not tolerances.light_map_uv > 0.0 { fail :bad_tolerance(:light_map_uv) }

  outcomes = pack_parts(parts, tolerances, Seams.find(parts, tolerances))
  spec packed = outcomes
  mesh = gather(outcomes)
  proof gathering_keeps_damage(parts, packed, mesh)
  proof gathering_keeps_moves(parts, tolerances, seams, packed, mesh)
  mesh
}

pub fn PackedPart.unpack(self) -> Part {
  claim never panics
  claim has_same_shape(result, self) and fits_together(result)
  claim every vertex, position in result.positions { identical(position, @positions.at(vertex)) }
  claim if @normals is some(stored) {
    every vertex, normal in result.normals { identical(normal, stored.at(vertex)) }
  }

  claim if @uvs is some(stored) {
    every vertex, uv in result.uvs { identical(uv, stored.at(vertex)) }
  }

  claim if @tangents is some(stored) {
    every vertex, tangent in result.tangents { identical(tangent, stored.at(vertex)) }
  }

  claim if @light_map_uvs is some(stored) {
    every vertex, uv in result.light_map_uvs { identical(uv, stored.at(vertex)) }
  }

  // The triangles are stored here, and not on another core, so that the compiler can leave out
  // their copy for a caller that's finished with the packed part.
  (positions, (normals, uvs)) = @unpack_vertices()
  (tangents, light_map_uvs) = @unpack_lighting()
  Part { positions, normals, uvs, tangents, light_map_uvs, triangles: @triangles }
}

fn PackedPart.unpack_vertices(self) -> (List<[F32; 3]>, (List<[F32; 3]>, List<[F32; 2]>)) {
  size = @positions.buffer.count
  sharing.both(
    size,
    () => @positions.unpack(),
    () => sharing.both(size, () => @normals?.unpack() else [], () => @uvs?.unpack() else []),
  )
}

// This only wakes another core for a part that has both kinds.
fn PackedPart.unpack_lighting(self) -> (List<[F32; 4]>, List<[F32; 2]>) {
  size = min(@tangents?.buffer.count else 0, @light_map_uvs?.buffer.count else 0)
  sharing.both(size, () => @tangents?.unpack() else [], () => @light_map_uvs?.unpack() else [])
}

// Returns bytes for `PackedPart.load`. They're fewer than `bytes.encode` gives, and load faster.
pub fn PackedPart.save(self) -> List<u8> {
  claim never panics

  saving.save(self)
}

// Loads what `save` returned, or returns none if it's damaged. It also loads what `bytes.encode` or
// an earlier release's `save` returned, but those have no checksum, so most damage gets through.
pub fn PackedPart.load(saved: [u8]) -> PackedPart? {
  claim never panics

  if saving.has_checksum(saved) { return saving.load(saved) }
  rest = saved.strip_prefix(saving.unchecked_magic) else return bytes.try_decode<PackedPart>(saved)
  saving.load_older(rest)
}

data Outcome { part: PackedPart, damaged: List<damage.Damaged>, moves: List<Move> }

internal fn Part.tolerance(self, tolerances: Tolerances) -> F64 {
  @position_tolerance else tolerances.position
}

fn pack_parts(parts: [Part], tolerances: Tolerances, seams: Seams) -> List<Outcome> fails Refusal {
  proved require are_positive(tolerances)

  claim if succeeds { result.size == parts.size }
  claim if succeeds {
    every i, part in parts { result[i].is_true_to(part, tolerances, seams) }
  }

  claim if every part in parts { is_well_formed(part) } {
    succeeds or fails :bad_vertex(_) or fails :tight_seam(_)
  }

  claim if fails refusal {
    part_named(refusal) is some(number)
      and number < parts.size
      and has_fault_among(parts[number], tolerances, seams, refusal)
  }

  claim if fails refusal and part_named(refusal) is some(number) {
    every earlier in 0..min(number, parts.size) {
      pack_part(parts[earlier], earlier, tolerances, seams) returns _
    }
  }

  if parts.size > 1 and sharing.is_worthwhile(rough_size(parts)) {
    parallel.filled_by(parts.size, number => pack_part(parts[number], number, tolerances, seams))
  } else {
    List.filled_by(parts.size, number => pack_part(parts[number], number, tolerances, seams))
  }
}

fn rough_size(parts: [Part]) -> Int {
  claim never panics

  var size = 0
  for part in parts { size = size.saturating_add(part.positions.size) }
  size
}

// The steps are in an order that uses each list while it's still in the cache.
fn pack_part(part: Part, number: Size, tolerances: Tolerances, seams: Seams) -> Outcome
    fails Refusal {
  proved require are_positive(tolerances)

  // `pack` can't make this claim itself, since one with an exception can't cover a parallel loop.
  claim never panics except [buffers.rounding_went_wrong]
  claim terminates

  claim if succeeds { result.is_true_to(part, tolerances, seams) }
  claim if is_well_formed(part) { succeeds or fails :bad_vertex(_) or fails :tight_seam(_) }
  claim if fails refusal {
    part_named(refusal) == number and has_fault_among(part, tolerances, seams, refusal)
  }

  if not part.tolerance(tolerances) > 0.0 { fail :bad_part_tolerance(number) }
  check_counts(part, number)
  corners = triangles.checked_copy(part.triangles, part.positions.size)
    else fail :missing_vertex(first_missing_vertex(part, number))

  (positions, damaged, moves) = pack_positions(part, number, tolerances, seams)
  var normals: Directions? = none, uvs: Points<2>? = none
  if not part.normals.is_empty() {
    normals = octahedron.pack(part.normals, tolerances.normal_degrees) catch bad {
      fail refusal_for(bad, number, :normal)
    }
  }

  if not part.uvs.is_empty() {
    uvs = grid.pack(part.uvs, tolerances.uv) catch bad { fail refusal_for(bad, number, :uv) }
  }

  // Any fault of these two comes after the others, even a list of the wrong length.
  tangents = pack_tangents(part, number, tolerances, normals)
  light_map_uvs = pack_light_map_uvs(part, number, tolerances)
  Outcome {
    part: PackedPart { positions, normals, uvs, tangents, light_map_uvs, triangles: corners },
    damaged,
    moves,
  }
}

// Also returns the triangles that packing the positions damages, and the seams that it moves.
fn pack_positions(
  part: Part,
  number: Size,
  tolerances: Tolerances,
  seams: Seams,
) -> (Points<3>, List<damage.Damaged>, List<Move>) fails Refusal {
  proved require part.tolerance(tolerances) > 0.0 and part.positions.size <= max_vertices
  proved require part.triangles.all(corners => corners.all(vertex => vertex < part.positions.size))

  claim if succeeds {
    result.0.buffer.count == part.positions.size
      and seams.holds(result.0, part.positions, part.tolerance(tolerances))
      and damage.lists_damage_to(
        result.1, part.positions, result.0, part.triangles, part.triangles.size,
      )
  }

  claim if succeeds { lists_moves_in(result.2, part, tolerances, seams) }
  claim succeeds or fails :bad_vertex(_) or fails :tight_seam(_)
  claim if fails refusal {
    part_named(refusal) == number and has_fault_among(part, tolerances, seams, refusal)
  }

  tolerance = part.tolerance(tolerances)
  alone = grid.pack(part.positions, tolerance) catch bad {
    fail refusal_for(bad, number, :position)
  }

  mended = seams.mend(part.positions, tolerance) catch tight {
    fail :tight_seam(TightSeam { part: number, vertex: tight.vertex, moved_by: tight.moved_by })
  }

  if mended is some(sealed) {
    damaged = damage.find_between(part.positions, sealed.positions, part.triangles)
    return (sealed.positions, damaged, sealed.moves)
  }

  damaged = damage.find(part.positions, part.triangles, alone.step)
  proof seams.unmoved_points_hold(alone, part.positions, tolerance)
  proof damage.snapped_corners_are_real(damaged, part.positions, alone, part.triangles, tolerance)
  (alone, damaged, [])
}

fn pack_tangents(
  part: Part,
  number: Size,
  tolerances: Tolerances,
  normals: Directions?,
) -> Tangents? fails Refusal {
  proved require are_positive(tolerances) and has_matching_counts(part)
  proved require (normals is none) == part.normals.is_empty()
  proved require if normals is some(stored) {
    stored.buffer.count == part.normals.size
      and stored.holds(part.normals, tolerances.normal_degrees)
  }

  claim if succeeds {
    tangents_fit(part) and (result is none) == part.tangents.is_empty()
  }

  claim if succeeds and result is some(stored) {
    stored.buffer.count == part.tangents.size
      and stored.holds(part.tangents, tolerances.tangent_degrees)
  }

  claim if succeeds { keeps_frames(part, tolerances, part.tangents.size) }
  claim if tangents_fit(part) { succeeds or fails :bad_vertex(_) }
  claim if fails refusal {
    part_named(refusal) == number and has_fault(part, tolerances, refusal)
  }

  if part.tangents.is_empty() { return none }
  packed_normals = normals else fail :tangents_without_normals(number)
  check_count(part, number, :tangent, part.tangents.size)
  packed = tangents.pack(part.tangents, tolerances.tangent_degrees) catch bad {
    fail refusal_for(bad, number, :tangent)
  }

  if frames.first_broken(part.normals, part.tangents, packed_normals, packed) is some(vertex) {
    fail refusal_for(BadValue { vertex, fault: :broken_frame }, number, :tangent)
  }

  packed
}

fn pack_light_map_uvs(part: Part, number: Size, tolerances: Tolerances) -> Points<2>?
    fails Refusal {
  proved require are_positive(tolerances) and part.positions.size <= max_vertices

  claim if succeeds {
    light_map_fits(part) and (result is none) == part.light_map_uvs.is_empty()
  }

  claim if succeeds and result is some(stored) {
    stored.buffer.count == part.light_map_uvs.size
      and stored.holds(part.light_map_uvs, tolerances.light_map_uv)
  }

  claim if light_map_fits(part) { succeeds or fails :bad_vertex(_) }
  claim if fails refusal {
    part_named(refusal) == number and has_fault(part, tolerances, refusal)
  }

  if part.light_map_uvs.is_empty() { return none }
  check_count(part, number, :light_map_uv, part.light_map_uvs.size)
  grid.pack(part.light_map_uvs, tolerances.light_map_uv) catch bad {
    fail refusal_for(bad, number, :light_map_uv)
  }
}

fn gather(take outcomes: List<Outcome>) -> PackedMesh {
  proved require every outcome in outcomes { damage.is_in_order(outcome.damaged) }
  proved require every outcome in outcomes { seams.are_in_order(outcome.moves) }

  claim never panics
  claim result.parts.size == (old outcomes).size
    and every i, outcome in old outcomes { identical(result.parts[i], outcome.part) }

  claim is_in_order(result.damaged)
    and has_damage_of(result.damaged, old outcomes, (old outcomes).size, 0)

  claim seams_are_in_order(result.moved_seams)
    and has_moves_of(result.moved_seams, old outcomes, (old outcomes).size, 0)

  spec all = outcomes
  var parts = List<PackedPart>(), damaged = List<DamagedTriangle>(), moved_seams = List<MovedSeam>()
  parts.reserve_exact(outcomes.size)
  for number, outcome in take outcomes {
    for i, found in outcome.damaged {
      invariant is_in_order(damaged) and has_damage_of(damaged, all, number, i)

      damaged.push(DamagedTriangle { part: number, triangle: found.triangle, damage: found.damage })
    }

    for i, move in outcome.moves {
      invariant seams_are_in_order(moved_seams) and has_moves_of(moved_seams, all, number, i)

      moved_seams.push(MovedSeam { part: number, vertex: move.vertex, moved_by: move.mover.part })
    }

    parts.push(outcome.part)
  }

  PackedMesh { parts, damaged, moved_seams }
}

// Refuses a part whose positions, normals and texture coordinates don't fit together.
fn check_counts(part: Part, number: Size) fails Refusal {
  claim succeeds == has_matching_counts(part)
  claim if fails refusal {
    part_named(refusal) == number
      and every tolerances: Tolerances { has_fault(part, tolerances, refusal) }
  }

  if part.positions.size > max_vertices { fail :too_many_vertices(number) }
  check_count(part, number, :normal, part.normals.size)
  check_count(part, number, :uv, part.uvs.size)
}

fn check_count(part: Part, number: Size, attribute: Attribute, count: Size) fails Refusal {
  vertex_count = part.positions.size
  if count != 0 and count != vertex_count {
    fail :wrong_count(WrongCount { part: number, attribute, count, vertex_count })
  }
}

fn first_missing_vertex(part: Part, number: Size) -> MissingVertex {
  proved require any corners in part.triangles {
    any vertex in corners { vertex >= part.positions.size }
  }

  claim result.part == number and is_missing(part, result)

  for triangle, corners in part.triangles {
    for vertex in corners {
      if vertex >= part.positions.size { return MissingVertex { part: number, triangle, vertex } }
    }
  }

  panic("an index was too high")
}

fn refusal_for(bad: BadValue, part: Size, attribute: Attribute) -> Refusal {
  :bad_vertex(BadVertex { part, vertex: bad.vertex, attribute, fault: bad.fault })
}

spec fn are_positive(tolerances: Tolerances) -> Bool {
  tolerances.position > 0.0
    and tolerances.normal_degrees > 0.0
    and tolerances.uv > 0.0
    and tolerances.tangent_degrees > 0.0
    and tolerances.light_map_uv > 0.0
}

spec fn is_well_formed(part: Part) -> Bool {
  opaque
  fits_together(part) and (part.position_tolerance is not some(own) or own > 0.0)
}

// Whether a renderer could draw the part without reading past the end of a list.
pub spec fn fits_together(part: Part) -> Bool {
  has_matching_counts(part)
    and tangents_fit(part)
    and light_map_fits(part)
    and every corners in part.triangles {
      every vertex in corners { vertex < part.positions.size }
    }
}

spec fn has_matching_counts(part: Part) -> Bool {
  count = part.positions.size
  count <= max_vertices
    and (part.normals.size == 0 or part.normals.size == count)
    and (part.uvs.size == 0 or part.uvs.size == count)
}

spec fn tangents_fit(part: Part) -> Bool {
  part.tangents.size == 0 or part.tangents.size == part.normals.size
}

spec fn light_map_fits(part: Part) -> Bool {
  part.light_map_uvs.size == 0 or part.light_map_uvs.size == part.positions.size
}

// Whether the two have the same triangles in the same order, and as many values of each kind.
pub spec fn has_same_shape(part: Part, packed: PackedPart) -> Bool {
  packed.triangles == part.triangles
    and packed.positions.buffer.count == part.positions.size
    and (packed.normals?.buffer.count else 0) == part.normals.size
    and (packed.uvs?.buffer.count else 0) == part.uvs.size
    and (packed.tangents?.buffer.count else 0) == part.tangents.size
    and (packed.light_map_uvs?.buffer.count else 0) == part.light_map_uvs.size
}

// Whether each position unpacks at its index, to its place on the grid that the seams give it.
// proved.stet has what follows from that: the seal, and the tolerance.
spec fn keeps_positions(
  part: Part,
  packed: PackedPart,
  tolerances: Tolerances,
  seams: Seams,
) -> Bool {
  seams.holds(packed.positions, part.positions, part.tolerance(tolerances))
}

// Whether each vertex's other values unpack at its index, to what they and the tolerances alone
// decide.
pub spec fn keeps_values(part: Part, packed: PackedPart, tolerances: Tolerances) -> Bool {
  (packed.normals is not some(normals) or normals.holds(part.normals, tolerances.normal_degrees))
    and (packed.uvs is not some(uvs) or uvs.holds(part.uvs, tolerances.uv))
    and (packed.tangents is not some(stored)
      or stored.holds(part.tangents, tolerances.tangent_degrees))
    and keeps_frames(part, tolerances, part.tangents.size)
    and (packed.light_map_uvs is not some(uvs)
      or uvs.holds(part.light_map_uvs, tolerances.light_map_uv))
}

// Whether the tolerance, part, triangle or vertex that a refusal names really has the fault.
pub spec fn is_justified(refusal: Refusal, parts: [Part], tolerances: Tolerances) -> Bool {
  match refusal {
    :bad_tolerance(:position) => not tolerances.position > 0.0
    :bad_tolerance(:normal) => not tolerances.normal_degrees > 0.0
    :bad_tolerance(:uv) => not tolerances.uv > 0.0
    :bad_tolerance(:tangent) => not tolerances.tangent_degrees > 0.0
    :bad_tolerance(:light_map_uv) => not tolerances.light_map_uv > 0.0
    else => part_named(refusal) is some(number)
      and number < parts.size
      and has_fault_among(parts[number], tolerances, Seams.find(parts, tolerances), refusal)
  }
}

pub spec fn part_named(refusal: Refusal) -> Size? {
  match refusal {
    :bad_tolerance(_) => none
    :too_many_vertices(part) | :tangents_without_normals(part) | :bad_part_tolerance(part) => part
    :tight_seam(seam) => seam.part
    :wrong_count(wrong) => wrong.part
    :missing_vertex(missing) => missing.part
    :bad_vertex(bad) => bad.part
  }
}

spec fn has_fault_among(
  part: Part,
  tolerances: Tolerances,
  seams: Seams,
  refusal: Refusal,
) -> Bool {
  match refusal {
    :tight_seam(seam) => seam.moved_by is some(other)
      and seams.is_too_tight(part.positions, part.tolerance(tolerances), seam.vertex, other)
    else => has_fault(part, tolerances, refusal)
  }
}

// Whether the part has the fault by itself.
spec fn has_fault(part: Part, tolerances: Tolerances, refusal: Refusal) -> Bool {
  opaque
  match refusal {
    :bad_tolerance(_) | :tight_seam(_) => false
    :bad_part_tolerance(_) => part.position_tolerance is some(own) and not own > 0.0
    :too_many_vertices(_) => part.positions.size > 1 << 32
    :tangents_without_normals(_) => part.tangents.size > 0 and part.normals.size == 0
    :wrong_count(WrongCount { attribute, count, vertex_count, .. }) => {
      is_count = match attribute {
        :position => false
        :normal => count == part.normals.size
        :uv => count == part.uvs.size
        :tangent => count == part.tangents.size
        :light_map_uv => count == part.light_map_uvs.size
      }

      is_count and vertex_count == part.positions.size and count != 0 and count != vertex_count
    }
    :missing_vertex(missing) => is_missing(part, missing)
    :bad_vertex(BadVertex { vertex, attribute, fault, .. }) => {
      bad = BadValue { vertex, fault }
      match attribute {
        :position => grid.has_fault(part.positions, part.tolerance(tolerances), bad)
        :normal => octahedron.has_fault(part.normals, tolerances.normal_degrees, bad)
        :uv => grid.has_fault(part.uvs, tolerances.uv, bad)
        :tangent if fault == :broken_frame =>
          has_broken_frame(part, tolerances, vertex) and keeps_frames(part, tolerances, vertex)
        :tangent => tangents.has_fault(part.tangents, tolerances.tangent_degrees, bad)
        :light_map_uv => grid.has_fault(part.light_map_uvs, tolerances.light_map_uv, bad)
      }
    }
  }
}

// Whether no vertex before `end` has a broken frame.
spec fn keeps_frames(part: Part, tolerances: Tolerances, end: Int) -> Bool {
  opaque
  every vertex in 0..end { not has_broken_frame(part, tolerances, vertex) }
}

spec fn has_broken_frame(part: Part, tolerances: Tolerances, vertex: Int) -> Bool {
  normal = part.normals.get(vertex) else return false
  tangent = part.tangents.get(vertex) else return false
  frames.breaks(normal, tangent, tolerances.normal_degrees, tolerances.tangent_degrees)
}

spec fn is_missing(part: Part, missing: MissingVertex) -> Bool {
  part.triangles.get(missing.triangle) is some(corners)
    and corners.has(missing.vertex)
    and missing.vertex >= part.positions.size
}

// Whether the list goes by part and then by triangle, with no triangle twice.
pub spec fn is_in_order(damaged: [DamagedTriangle]) -> Bool {
  opaque
  every j in 0..damaged.size {
    every i in 0..j {
      damaged[i].part < damaged[j].part
        or (damaged[i].part == damaged[j].part and damaged[i].triangle < damaged[j].triangle)
    }
  }
}

// Whether each triangle that's listed exists and has that damage, and none with damage is left out.
pub spec fn lists_all_damage(mesh: PackedMesh, parts: [Part]) -> Bool {
  opaque
  mesh.parts.size == parts.size
    and (every listed in mesh.damaged {
      listed.part < parts.size
        and listed.triangle < parts[listed.part].triangles.size
        and damage_to(parts[listed.part], mesh.parts[listed.part], listed.triangle) == listed.damage
    })
    and (every number, part in parts {
      every triangle in 0..part.triangles.size {
        damage_to(part, mesh.parts[number], triangle) is none
          or is_listed(mesh.damaged, number, triangle)
      }
    })
}

spec fn damage_to(part: Part, packed: PackedPart, triangle: Int) -> Damage? {
  damage.verdict_on(part.positions, packed.positions, try part.triangles.get(triangle))
}

spec fn is_listed(damaged: [DamagedTriangle], part: Int, triangle: Int) -> Bool {
  any listed in damaged { listed.part == part and listed.triangle == triangle }
}

// Whether the list goes by part and then by vertex, with no vertex twice.
spec fn seams_are_in_order(listed: [MovedSeam]) -> Bool {
  opaque
  every j in 0..listed.size {
    every i in 0..j {
      listed[i].part < listed[j].part
        or (listed[i].part == listed[j].part and listed[i].vertex < listed[j].vertex)
    }
  }
}

// Whether each entry is the first move of one part by another, and no such pair is left out.
// proved.stet says the same in terms of the parts alone.
internal spec fn lists_all_moves(
  mesh: PackedMesh,
  parts: [Part],
  tolerances: Tolerances,
  seams: Seams,
) -> Bool {
  opaque
  (every listed in mesh.moved_seams {
    listed.part < parts.size
      and seams.first_mover(
        parts[listed.part].positions,
        own_level(parts[listed.part], tolerances),
        listed.vertex,
      ) is some(mover)
      and mover.part == listed.moved_by
  })
    and every number, part in parts {
      own = own_level(part, tolerances)
      every point in part.positions {
        seams.mover(point, own) is not some(mover) or any listed in mesh.moved_seams {
          listed.part == number and seams.first_mover(part.positions, own, listed.vertex) == mover
        }
      }
    }
}

spec fn own_level(part: Part, tolerances: Tolerances) -> grid.Level {
  grid.level_for(part.tolerance(tolerances), 3)
}
