// The format of a saved part. Every number is lowest byte first.
//
//     magic        4 bytes
//     counts       three u64s: of vertices, of triangles, and of the triangles' bytes
//     triangles    as triangles.stet writes them
//     positions    the origin's F32s, the step's F32, a byte for each width, and the buffer's bytes
//     flags        a byte, whose bit 0 is set if there are normals, and bit 1 if there are tangents
//     normals      a byte for each width, and the buffer's bytes, if there are any
//     tangents     the same again, if there are any
//     flags        a byte, whose bit 0 is set if there are uvs, and bit 1 if there's a light map
//     uvs          the same as for positions, if there are any
//     light map    the same again, if there is one
//     checksum     a u32: the CRC-32 of all the bytes before it
//
// Whatever is in a file is announced before it, so no file is the start of another.
//
// `load` opens three stored forms, and tells them apart by how they start:
// 1. The one above, which is what `save` writes.
// 2. What `save` wrote before it had a checksum. That's the same with `magic_without_checksum`, no
//    checksum, and bit 1 never set.
// 3. What `bytes.encode` writes, which has no magic and no checksum.
//
// `bytes.encode` is slow on a list of arrays. It can't be given this format, since every caller
// that has recorded its saved types would then stop compiling until it vouched for the change.

part proofs/saving

import bytes
import crc
import cursor { Cursor }
import ./buffers { Buffer, VertexCount, Width }
import ./grid { Points }
import ./meshquant { PackedPart }
import ./octahedron { Directions }
import ./sharing
import ./tangents { Tangents }
import ./triangles

// These differ in every byte, so that damage to one doesn't make the other. What `bytes.encode`
// returns for a record never starts with an ASCII letter.
const magic: [u8] = "mqp2".bytes
const magic_without_checksum: [u8] = "MQP1".bytes

const checksum_bytes = 4

// This includes a vertex's share of the triangles, and only decides when to use another core.
const rough_bytes_per_vertex = 16

// What a part with every kind of data takes, apart from its triangles and its buffers' bytes.
const max_header_bytes = magic.size
  + 3 * 8                // the counts
  + (3 * 4 + 4 + 3)      // the positions' origin, step and widths
  + 2                    // the flags
  + (2 + 3)              // the normals' widths and the tangents'
  + 2 * (2 * 4 + 4 + 2)  // the origin, step and widths of the uvs and of the light map
  + checksum_bytes

// The bytes don't follow the format.
data Malformed {}

pub fn save(part: PackedPart) -> List<u8> {
  claim is_intact(result) and spells(result[magic.size..result.size - checksum_bytes], part)

  pieces = triangles.encode_in_pieces(part.triangles)
  var index_bytes: Size = 0
  for k, piece in pieces {
    invariant index_bytes == pieces[..k].flat_map(each => each).size

    index_bytes = Size.of(index_bytes + piece.size) else panic("the pieces fit in memory")
  }

  vertex_bytes = part.positions.buffer.bytes.size
    + (part.normals?.buffer.bytes.size else 0)
    + (part.uvs?.buffer.bytes.size else 0)
    + (part.tangents?.buffer.bytes.size else 0)
    + (part.light_map_uvs?.buffer.bytes.size else 0)

  var out = List<u8>()
  out.reserve_exact(max_header_bytes + index_bytes + vertex_bytes)
  out.extend(magic)
  put_size(edit out, part.positions.buffer.count)
  put_size(edit out, part.triangles.size)
  put_size(edit out, index_bytes)

  spec header = out
  for k, piece in pieces {
    invariant out == header + pieces[..k].flat_map(each => each)

    out.extend(piece)
  }

  put_vertices(edit out, part)
  proof file_spells(out, part, pieces.flat_map(each => each))
  out.put_le32(crc.crc32(0, out))
  out
}

fn put_vertices(edit out: List<u8>, part: PackedPart) {
  claim out == old out + vertices_bytes(part)

  put_points(edit out, part.positions)
  put_flags(edit out, part.normals is not none, part.tangents is not none)
  if part.normals is some(normals) { put_buffer(edit out, normals.buffer) }
  if part.tangents is some(tangents) { put_buffer(edit out, tangents.buffer) }
  put_flags(edit out, part.uvs is not none, part.light_map_uvs is not none)
  if part.uvs is some(uvs) { put_points(edit out, uvs) }
  if part.light_map_uvs is some(uvs) { put_points(edit out, uvs) }
}

fn put_flags(edit out: List<u8>, first: Bool, second: Bool) {
  claim out == old out + [flags_byte(first, second)]

  out.push(u8(first) + 2 * u8(second))
}

fn put_points<n>(edit out: List<u8>, points: Points<n>) {
  claim out == old out + points_bytes(points)

  for axis, x in points.origin {
    invariant out == old out + points.origin[..axis].flat_map(float_bytes)

    put_float(edit out, x)
  }

  put_float(edit out, points.step)
  put_buffer(edit out, points.buffer)
}

fn put_buffer<n>(edit out: List<u8>, buffer: Buffer<n>) {
  claim out == old out + buffer_bytes(buffer)

  for width in buffer.widths { out.push(u8(width)) }
  out.extend(buffer.bytes)
}

fn put_float(edit out: List<u8>, x: F32) {
  claim out == old out + float_bytes(x)

  out.put_le32(x.bits())
}

fn put_size(edit out: List<u8>, size: Size) {
  claim out == old out + size_bytes(size)

  out.put_le64(u64(size))
}

// Returns the part that's in any of the three stored forms, or none.
pub fn load(saved: [u8]) -> PackedPart? {
  if should_have_checksum(saved) { return load_with_checksum(saved) }
  if saved.strip_prefix(magic_without_checksum) is some(body) { return load_without_checksum(body) }
  bytes.try_decode<PackedPart>(saved)
}

// Whether the bytes start with `magic`. One byte of it may be wrong, so that such a file is never
// left to a reader that has no checksum.
fn should_have_checksum(saved: [u8]) -> Bool {
  saved.size >= magic.size and (saved[0] == magic[0] or saved[1..magic.size] == magic[1..])
}

fn load_with_checksum(saved: [u8]) -> PackedPart? {
  claim if result is not none { is_intact(saved) }
  claim every part: PackedPart {
    if is_intact(saved) and spells(saved[magic.size..saved.size - checksum_bytes], part) {
      identical(result, some(part))
    }
  }

  end = saved.size - checksum_bytes
  if end < magic.size or not saved.starts_with(magic) { return none }

  // The reader is safe on any bytes, so it needn't wait for the checksum.
  (part, checksum) = sharing.both(
    end / rough_bytes_per_vertex,
    () => read_body(saved[magic.size..end]),
    () => crc.crc32(0, saved[..end]),
  )
  if saved.le32(end) == checksum { part } else { none }
}

// This form is older than tangents and light maps, so only damage can give it either.
fn load_without_checksum(body: [u8]) -> PackedPart? {
  part = try read_body(body)
  if part.tangents is none and part.light_map_uvs is none { part } else { none }
}

// A body is the bytes between the magic and any checksum. No memory is set aside for a count that
// they couldn't hold.
fn read_body(body: [u8]) -> PackedPart? {
  claim every part: PackedPart {
    if spells(body, part) { identical(result, some(part)) }
  }

  var input = cursor.new(body)
  get_part(edit input) catch _ { none }
}

fn get_part(edit input: Cursor) -> PackedPart {
  claim every part: PackedPart {
    if spells(old input.rest, part) { succeeds and identical(result, part) }
  }

  count = VertexCount.of(get_size(edit input)) else fail Malformed {}
  triangle_count = get_size(edit input)
  index_bytes = get_size(edit input)
  indices = input.bytes(index_bytes)

  rest = input.rest
  (decoded, vertices) = sharing.both(
    count,
    () => triangles.decode(indices, triangle_count, count),
    () => get_vertices(rest, count),
  )
  checked = take decoded else fail Malformed {}
  Vertices { positions, normals, uvs, tangents, light_map_uvs } = take vertices
  if checked.vertex_count != positions.buffer.count { panic("both have the header's count") }
  PackedPart { positions, normals, uvs, tangents, light_map_uvs, triangles: take checked.triangles }
}

// A part without its triangles, which may be read on another core. It repeats PackedPart's rules on
// these fields, as `triangles.Checked` does the one on indices, so that the types alone show that
// `get_part` builds a valid part. Without them it needs a guard there.
data Vertices {
  positions: Points<3>,
  normals: Directions?,
  uvs: Points<2>?,
  tangents: Tangents?,
  light_map_uvs: Points<2>?,
}
  where normals is not some(stored) or stored.buffer.count == positions.buffer.count,
    uvs is not some(stored) or stored.buffer.count == positions.buffer.count,
    tangents is none or normals is not none,
    tangents is not some(stored) or stored.buffer.count == positions.buffer.count,
    light_map_uvs is not some(stored) or stored.buffer.count == positions.buffer.count

fn get_vertices(saved: [u8], count: VertexCount) -> Vertices {
  claim if succeeds { result.positions.buffer.count == count }
  claim every part: PackedPart {
    if part.positions.buffer.count == count and saved == vertices_bytes(part) {
      succeeds
        and identical(result.positions, part.positions)
        and identical(result.normals, part.normals)
        and identical(result.uvs, part.uvs)
        and identical(result.tangents, part.tangents)
        and identical(result.light_map_uvs, part.light_map_uvs)
    }
  }

  var input = cursor.new(saved)
  positions = get_points<3>(edit input, count)
  (has_normals, has_tangents) = get_flags(edit input)
  if has_tangents and not has_normals { fail Malformed {} }
  normals: Directions? = if has_normals { get_directions(edit input, count) } else { none }
  tangents: Tangents? = if has_tangents { get_tangents(edit input, count) } else { none }
  (has_uvs, has_light_map) = get_flags(edit input)
  uvs: Points<2>? = if has_uvs { get_points<2>(edit input, count) } else { none }
  light_map_uvs: Points<2>? = if has_light_map { get_points<2>(edit input, count) } else { none }
  if not input.is_at_end() { fail Malformed {} }
  Vertices { positions, normals, uvs, tangents, light_map_uvs }
}

fn get_points<n>(edit input: Cursor, count: VertexCount) -> Points<n> {
  claim if succeeds { result.buffer.count == count }
  claim every points: Points<n> {
    if points.buffer.count == count and (old input.rest).starts_with(points_bytes(points)) {
      succeeds and identical(result, points) and old input.rest == points_bytes(points) + input.rest
    }
  }

  var origin = [F32(0); n]
  for axis in 0..n {
    invariant every points: Points<n> {
      if (old input.rest).starts_with(points_bytes(points)) {
        identical(origin[..axis], points.origin[..axis])
          and old input.rest == points.origin[..axis].flat_map(float_bytes) + input.rest
      }
    }

    origin[axis] = get_float(edit input)
  }

  step = get_float(edit input)
  Points { origin, step, buffer: get_buffer<n>(edit input, count) }
}

fn get_directions(edit input: Cursor, count: VertexCount) -> Directions {
  claim if succeeds { result.buffer.count == count }
  claim every normals: Directions {
    if normals.buffer.count == count
        and (old input.rest).starts_with(buffer_bytes(normals.buffer)) {
      succeeds and result == normals and old input.rest == buffer_bytes(normals.buffer) + input.rest
    }
  }

  octahedron.from_buffer(get_buffer<2>(edit input, count)) else fail Malformed {}
}

fn get_tangents(edit input: Cursor, count: VertexCount) -> Tangents {
  claim if succeeds { result.buffer.count == count }
  claim every stored: Tangents {
    if stored.buffer.count == count and (old input.rest).starts_with(buffer_bytes(stored.buffer)) {
      succeeds and result == stored and old input.rest == buffer_bytes(stored.buffer) + input.rest
    }
  }

  tangents.from_buffer(get_buffer<3>(edit input, count)) else fail Malformed {}
}

fn get_buffer<n>(edit input: Cursor, count: VertexCount) -> Buffer<n> {
  claim if succeeds { result.count == count }
  claim every buffer: Buffer<n> {
    if buffer.count == count and (old input.rest).starts_with(buffer_bytes(buffer)) {
      succeeds and result == buffer and old input.rest == buffer_bytes(buffer) + input.rest
    }
  }

  var widths: [Width; n] = [0; n]
  for k in 0..n {
    invariant every j in 0..k { widths[j] == (old input.rest)[j] }

    widths[k] = Width.of(input.u8()) else fail Malformed {}
  }

  buffer = buffers.from_front(input.rest, count, widths) else fail Malformed {}
  _ = input.bytes(buffer.bytes.size)
  buffer
}

fn get_float(edit input: Cursor) -> F32 {
  claim every x: F32 {
    if (old input.rest).starts_with(float_bytes(x)) {
      succeeds and identical(result, x) and old input.rest == float_bytes(x) + input.rest
    }
  }

  F32.from_bits(input.le32())
}

fn get_size(edit input: Cursor) -> Size {
  claim every size: Size {
    if (old input.rest).starts_with(size_bytes(size)) {
      succeeds and result == size and old input.rest == size_bytes(size) + input.rest
    }
  }

  Size.of(input.le64()) else fail Malformed {}
}

fn get_flags(edit input: Cursor) -> (Bool, Bool) {
  match input.u8() {
    0 => (false, false)
    1 => (true, false)
    2 => (false, true)
    3 => (true, true)
    else => fail Malformed {}
  }
}

// Whether a file starts with the magic and ends with the right checksum.
pub spec fn is_intact(saved: [u8]) -> Bool {
  end = saved.size - checksum_bytes
  end >= magic.size
    and saved.starts_with(magic)
    and saved.le32(end) == crc.crc32_of(0, saved[..end])
}

// Whether the bytes between the magic and any checksum are exactly this part, in the format at the
// top of this file.
pub spec fn spells(saved: [u8], part: PackedPart) -> Bool {
  opaque
  vertices = vertices_bytes(part)
  index_bytes = Size.of(saved.size - 24 - vertices.size) else return false
  indices = saved[24..24 + index_bytes]
  triangles.spells(indices, part.triangles)
    and saved == counts_bytes(part, index_bytes) + indices + vertices
}

spec fn counts_bytes(part: PackedPart, index_bytes: Size) -> [u8] {
  size_bytes(part.positions.buffer.count)
    + size_bytes(part.triangles.size)
    + size_bytes(index_bytes)
}

spec fn vertices_bytes(part: PackedPart) -> [u8] {
  points_bytes(part.positions)
    + [flags_byte(part.normals is not none, part.tangents is not none)]
    + (if part.normals is some(stored) { buffer_bytes(stored.buffer) } else { [] })
    + (if part.tangents is some(stored) { buffer_bytes(stored.buffer) } else { [] })
    + [flags_byte(part.uvs is not none, part.light_map_uvs is not none)]
    + (if part.uvs is some(stored) { points_bytes(stored) } else { [] })
    + (if part.light_map_uvs is some(stored) { points_bytes(stored) } else { [] })
}

spec fn flags_byte(bit_0: Bool, bit_1: Bool) -> u8 {
  u8((if bit_0 { 1 } else { 0 }) + (if bit_1 { 2 } else { 0 }))
}

spec fn points_bytes<n>(points: Points<n>) -> [u8] {
  points.origin.flat_map(float_bytes) + float_bytes(points.step) + buffer_bytes(points.buffer)
}

spec fn buffer_bytes<n>(buffer: Buffer<n>) -> [u8] {
  buffer.widths.map(bits => u8(bits)) + buffer.bytes
}

spec fn float_bytes(x: F32) -> List<u8> {
  claim result.size == 4

  x.bits().le_bytes()
}

spec fn size_bytes(size: Size) -> List<u8> {
  claim result.size == 8

  u64(size).le_bytes()
}
