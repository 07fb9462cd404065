// Packs a model's vertices into narrow integers, and keeps its parts sealed together.
//
//     packed = meshquant.pack([hull, deck], Tolerances { position: 0.001 })
//     hull_again = packed.parts[0].unpack()
//
// What a value unpacks to depends only on that value and its tolerance, which for a position is the
// tightest of any part in the mesh that has it. So parts stay sealed, even if they're packed by
// separate calls that give it the same tolerance.
//
// This file has the public types and calls. one_part.stet packs a part, all_parts.stet makes a mesh
// of them, and specs.stet defines the terms that the claims use.

pub module

// Every index, shift and sum in the package has to be proved safe.
must only panic explicitly

part one_part, all_parts, specs, proofs/meshquant

import bytes { Bytes }
import parallel
import ./buffers { max_vertices }
import ./damage
import ./faults { BadValue }
import ./frames
import ./grid
import ./octahedron
import ./saving
import ./seams { Move, Seams }
import ./sharing
import ./tangents
import ./triangles

// Callers need these types from the private modules.
pub type Width = buffers.Width
pub type VertexCount = buffers.VertexCount
pub type Buffer<n> = buffers.Buffer<n>
pub type Points<n> = grid.Points<n>
pub type Directions = octahedron.Directions
pub type Tangents = tangents.Tangents
pub type Damage = damage.Damage
pub type Fault = faults.Fault

// The indices of a triangle's corners among the vertices of its part.
pub type Triangle = [u32; 3]

// One separately stored piece of a model. Each list that has a default has an item for every
// position, or is empty. A tangent is a direction and then a handedness of 1 or -1, and needs a
// normal. A `position_tolerance` replaces the mesh's for this part, and isn't stored.
pub data Part {
  positions: List<[F32; 3]>,
  normals: List<[F32; 3]> = [],
  uvs: List<[F32; 2]> = [],
  tangents: List<[F32; 4]> = [],
  light_map_uvs: List<[F32; 2]> = [],
  triangles: List<Triangle>,
  position_tolerance: F64? = none,
}

// How far each kind of value may move. Each has to be above zero.
pub data Tolerances {
  position: F64,                     // a straight-line distance, in the model's units
  normal_degrees: F64 = 1.0,         // an angle
  uv: F64 = 1.0 / 8192.0,            // a straight-line distance, where a texture is 1 wide
  tangent_degrees: F64 = 1.0,        // an angle
  light_map_uv: F64 = 1.0 / 8192.0,  // a straight-line distance, where a light map is 1 wide
}

// The damaged triangles are listed in order, and are still in their parts. The moved seams are in
// order of part and then vertex, with one for each pair of parts.
pub data PackedMesh {
  parts: List<PackedPart>,
  damaged: List<DamagedTriangle>,
  moved_seams: List<MovedSeam> = [],
}

pub data DamagedTriangle { part: Size, triangle: Size, damage: Damage }

// The first of a part's vertices that the tighter part `moved_by` puts somewhere other than where
// the part's own grid would.
pub data MovedSeam { part: Size, vertex: Size, moved_by: Size }

pub data PackedPart {
  positions: Points<3>,
  normals: Directions?,
  uvs: Points<2>?,
  tangents: Tangents? = none,
  light_map_uvs: Points<2>? = none,
  triangles: List<Triangle>,
}
  where normals is not some(stored) or stored.buffer.count == positions.buffer.count,
    uvs is not some(stored) or stored.buffer.count == positions.buffer.count,
    triangles.all(corners => corners.all(vertex => vertex < positions.buffer.count)),
    tangents is none or normals is not none,
    tangents is not some(stored) or stored.buffer.count == positions.buffer.count,
    light_map_uvs is not some(stored) or stored.buffer.count == positions.buffer.count

// Each part can be saved and loaded by itself. The reader rejects one that breaks a `where`, so a
// renderer is never given a short buffer or an index past its end.
pub PackedPart is Bytes

pub table Attribute | noun: Str {
  position          | "position"
  normal            | "normal"
  uv                | "texture coordinate"
  tangent           | "tangent"
  light_map_uv      | "light-map coordinate"
}

// Parts, vertices and triangles are numbered from 0.
pub type Refusal =
  | bad_tolerance(Attribute)
  | too_many_vertices(Size)
  | wrong_count(WrongCount)
  | missing_vertex(MissingVertex)
  | bad_vertex(BadVertex)
  | tangents_without_normals(Size)
  | bad_part_tolerance(Size)
  | tight_seam(TightSeam)

pub data WrongCount { part: Size, attribute: Attribute, count: Size, vertex_count: Size }
pub data MissingVertex { part: Size, triangle: Size, vertex: u32 }
pub data BadVertex { part: Size, vertex: Size, attribute: Attribute, fault: Fault }

// The vertex has to meet the tighter part `moved_by`, and its own part is too wide for that. `pack`
// always gives `moved_by`. It's optional so that a program that builds one without it compiles.
pub data TightSeam { part: Size, vertex: Size, moved_by: Size? = none }

Refusal is Shown {
  fn text(self) -> Text {
    match self {
      :bad_tolerance(attribute) => "the {attribute.noun} tolerance isn't above zero"
      :too_many_vertices(part) => "part {part} has more vertices than 32-bit indices can reach"
      :wrong_count(WrongCount { part, attribute, count, vertex_count }) => {
        values = count.with_noun(attribute.noun, "{attribute.noun}s")
        "part {part} has {values} for {vertex_count.with_noun("vertex", "vertices")}"
      }
      :missing_vertex(MissingVertex { part, triangle, vertex }) =>
        "part {part}, triangle {triangle}: there's no vertex {vertex}"
      :bad_vertex(BadVertex { part, vertex, attribute, fault }) =>
        "part {part}, vertex {vertex}: its {attribute.noun} {fault.description}"
      :tangents_without_normals(part) => "part {part} has tangents but no normals"
      :bad_part_tolerance(part) => "part {part}: its position tolerance isn't above zero"
      :tight_seam(TightSeam { part, vertex, moved_by }) => {
        other = moved_by.map(number => "part {number}, which is tighter") else "a tighter part"
        "part {part}, vertex {vertex}: its position is shared with {other}, and its own part is too wide for 24 bits at that tolerance"
      }
    }
  }
}

// Packs every part within the tolerances, or refuses the whole mesh.
pub fn pack(parts: [Part], tolerances: Tolerances) -> PackedMesh fails Refusal {
  claim if succeeds {
    result.parts.size == parts.size
      and every i, part in parts { has_same_shape(part, result.parts[i]) }
  }

  claim if succeeds {
    every i, part in parts { keeps_all_but_positions(part, result.parts[i], tolerances) }
  }

  spec seams = Seams.find(parts, tolerances)
  claim if succeeds {
    every i, part in parts { keeps_positions(part, result.parts[i], tolerances, seams) }
  }

  claim if succeeds {
    are_positive(tolerances) and every part in parts { is_well_formed(part) }
  }

  claim if fails refusal { is_justified(refusal, parts, tolerances) }

  // A bad tolerance is refused before any part, and a part before any later one.
  claim if fails refusal and part_named(refusal) is some(number) {
    are_positive(tolerances) and every earlier in 0..min(number, parts.size) {
      pack_part(parts[earlier], earlier, tolerances, seams) returns _
    }
  }

  claim if succeeds {
    is_in_order(result.damaged) and lists_all_damage(result, parts)
  }

  claim if succeeds {
    seams_are_in_order(result.moved_seams) and lists_all_moves(result, parts, tolerances, seams)
  }

  // Only a vertex's value can get a well-formed mesh refused.
  claim if are_positive(tolerances) and every part in parts { is_well_formed(part) } {
    succeeds or fails :bad_vertex(_) or fails :tight_seam(_)
  }

  // These are written with `not` so that they refuse a NaN too.
  if not tolerances.position > 0.0 { fail :bad_tolerance(:position) }
  if not tolerances.normal_degrees > 0.0 { fail :bad_tolerance(:normal) }
  if not tolerances.uv > 0.0 { fail :bad_tolerance(:uv) }
  if not tolerances.tangent_degrees > 0.0 { fail :bad_tolerance(:tangent) }
  if not tolerances.light_map_uv > 0.0 { fail :bad_tolerance(:light_map_uv) }

  outcomes = pack_parts(parts, tolerances, Seams.find(parts, tolerances))
  spec packed = outcomes
  mesh = gather(outcomes)
  proof gathering_keeps_damage(parts, packed, mesh)
  proof gathering_keeps_moves(parts, tolerances, seams, packed, mesh)
  mesh
}

pub fn PackedPart.unpack(self) -> Part {
  claim never panics
  claim has_same_shape(result, self) and fits_together(result)
  claim every vertex, position in result.positions { identical(position, @positions.at(vertex)) }
  claim if @normals is some(stored) {
    every vertex, normal in result.normals { identical(normal, stored.at(vertex)) }
  }

  claim if @uvs is some(stored) {
    every vertex, uv in result.uvs { identical(uv, stored.at(vertex)) }
  }

  claim if @tangents is some(stored) {
    every vertex, tangent in result.tangents { identical(tangent, stored.at(vertex)) }
  }

  claim if @light_map_uvs is some(stored) {
    every vertex, uv in result.light_map_uvs { identical(uv, stored.at(vertex)) }
  }

  // The triangles are stored here, and not on another core, so that the compiler can leave out
  // their copy for a caller that's finished with the packed part.
  (positions, normals, uvs) = @unpack_positions_normals_and_uvs()
  (tangents, light_map_uvs) = @unpack_tangents_and_light_map()
  Part { positions, normals, uvs, tangents, light_map_uvs, triangles: @triangles }
}

fn PackedPart.unpack_positions_normals_and_uvs(
  self,
) -> (List<[F32; 3]>, List<[F32; 3]>, List<[F32; 2]>) {
  size = @positions.buffer.count
  (positions, (normals, uvs)) = sharing.both(
    size,
    () => @positions.unpack(),
    () => sharing.both(size, () => @normals?.unpack() else [], () => @uvs?.unpack() else []),
  )
  (positions, normals, uvs)
}

// This only wakes another core for a part that has both kinds.
fn PackedPart.unpack_tangents_and_light_map(self) -> (List<[F32; 4]>, List<[F32; 2]>) {
  size = min(@tangents?.buffer.count else 0, @light_map_uvs?.buffer.count else 0)
  sharing.both(size, () => @tangents?.unpack() else [], () => @light_map_uvs?.unpack() else [])
}

// Returns bytes for `PackedPart.load`. They're fewer than `bytes.encode` gives, and load faster.
pub fn PackedPart.save(self) -> List<u8> {
  claim never panics

  saving.save(self)
}

// Loads what `save` returned, or returns none if it's damaged. It also loads what `bytes.encode` or
// an earlier release's `save` returned, but those have no checksum, so most damage gets through.
pub fn PackedPart.load(saved: [u8]) -> PackedPart? {
  claim never panics

  saving.load(saved)
}
