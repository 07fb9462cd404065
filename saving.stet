// The format of a saved part. Every number is lowest byte first.
//
//     magic        4 bytes
//     counts       three u64s: of vertices, of triangles, and of the triangles' bytes
//     triangles    as triangles.stet writes them
//     positions    the origin's F32s, the step's F32, a byte for each width, and the buffer's bytes
//     normals      a byte of 0 if there are none, or else 1, a byte for each width, and the bytes
//     uvs          a byte of 0 if there are none, or else 1 and the same as for positions
//
// `bytes.encode` is slow on a list of arrays. It can't be given this format, since every caller
// that has recorded its saved types would then stop compiling until it vouched for the change.

import cursor { Cursor }
import ./buffers { Buffer, VertexCount, Width }
import ./grid { Points }
import ./meshquant { PackedPart }
import ./octahedron { Directions }
import ./sharing
import ./triangles

// What `bytes.encode` returns for a record never starts with an ASCII letter.
pub const magic: [u8] = "MQP1".bytes

// What a part with every kind of data takes, apart from its triangles and its buffers' bytes.
const max_header_bytes = 66

data Damaged {}

pub fn save(part: PackedPart) -> List<u8> {
  pieces = triangles.encode_in_pieces(part.triangles)
  var index_bytes: Size = 0
  for piece in pieces {
    index_bytes = Size.of(index_bytes + piece.size) else panic("the pieces fit in memory")
  }

  vertex_bytes = part.positions.buffer.bytes.size
    + (part.normals?.buffer.bytes.size else 0)
    + (part.uvs?.buffer.bytes.size else 0)

  var out = List<u8>()
  out.reserve_exact(max_header_bytes + index_bytes + vertex_bytes)
  out.extend(magic)
  for count in [part.positions.buffer.count, part.triangles.size, index_bytes] {
    out.put_le_i64(count)
  }

  for piece in pieces { out.extend(piece) }
  put_points(edit out, part.positions)
  out.push(u8(part.normals is not none))
  if part.normals is some(normals) { put_buffer(edit out, normals.buffer) }
  out.push(u8(part.uvs is not none))
  if part.uvs is some(uvs) { put_points(edit out, uvs) }
  out
}

fn put_points<n>(edit out: List<u8>, points: Points<n>) {
  for x in points.origin { out.put_le32(x.bits()) }
  out.put_le32(points.step.bits())
  put_buffer(edit out, points.buffer)
}

fn put_buffer<n>(edit out: List<u8>, buffer: Buffer<n>) {
  for width in buffer.widths { out.push(u8(width)) }
  out.extend(buffer.bytes)
}

// Takes the bytes that follow the magic. No memory is set aside for a count that they couldn't
// hold.
pub fn load(saved: [u8]) -> PackedPart? {
  var input = cursor.new(saved)
  get_part(edit input) catch _ { none }
}

fn get_part(edit input: Cursor) -> PackedPart {
  count = VertexCount.of(get_size(edit input)) else fail Damaged {}
  triangle_count = get_size(edit input)
  index_bytes = get_size(edit input)
  indices = input.bytes(index_bytes)

  rest = input.rest
  (decoded, vertices) = sharing.both(
    count,
    () => triangles.decode(indices, triangle_count, count),
    () => get_vertices(rest, count),
  )
  checked = take decoded else fail Damaged {}
  Vertices { positions, normals, uvs } = take vertices
  if checked.vertex_count != positions.buffer.count { panic("both have the header's count") }
  PackedPart { positions, normals, uvs, triangles: take checked.triangles }
}

data Vertices { positions: Points<3>, normals: Directions?, uvs: Points<2>? }
  where normals is not some(stored) or stored.buffer.count == positions.buffer.count,
    uvs is not some(stored) or stored.buffer.count == positions.buffer.count

fn get_vertices(saved: [u8], count: VertexCount) -> Vertices {
  var input = cursor.new(saved)
  positions = get_points<3>(edit input, count)
  normals: Directions? = if get_flag(edit input) { get_directions(edit input, count) } else { none }
  uvs: Points<2>? = if get_flag(edit input) { get_points<2>(edit input, count) } else { none }
  if not input.is_at_end() { fail Damaged {} }
  Vertices { positions, normals, uvs }
}

fn get_points<n>(edit input: Cursor, count: VertexCount) -> Points<n> {
  claim if succeeds { result.buffer.count == count }

  var origin = [F32(0); n]
  for axis in 0..n { origin[axis] = F32.from_bits(input.le32()) }
  step = F32.from_bits(input.le32())
  Points { origin, step, buffer: get_buffer<n>(edit input, count) }
}

fn get_directions(edit input: Cursor, count: VertexCount) -> Directions {
  claim if succeeds { result.buffer.count == count }

  octahedron.from_buffer(get_buffer<2>(edit input, count)) else fail Damaged {}
}

fn get_buffer<n>(edit input: Cursor, count: VertexCount) -> Buffer<n> {
  claim if succeeds { result.count == count }

  var widths: [Width; n] = [0; n]
  for k in 0..n { widths[k] = Width.of(input.u8()) else fail Damaged {} }
  buffer = buffers.from_front(input.rest, count, widths) else fail Damaged {}
  _ = input.bytes(buffer.bytes.size)
  buffer
}

fn get_size(edit input: Cursor) -> Size { Size.of(input.le64()) else fail Damaged {} }

fn get_flag(edit input: Cursor) -> Bool {
  match input.u8() {
    0 => false
    1 => true
    else => fail Damaged {}
  }
}
