import random

test "a direction gets a normal's codes and value, and keeps its handedness" (seed: u32) {
  var rng = random.new(seed)
  count = rng.below(if rng.chance(0.2) { 300 } else { 20 })
  directions: List<[F32; 3]> = List.filled_by(count, _ => {
    [F32(rng.float() - 0.5), F32(rng.below(3) - 1), F32(rng.float() - 0.5)]
  })

  given: List<Tangent> = directions.map(([x, y, z]) => [x, y, z, F32(2 * rng.below(2) - 1)])
  degrees = (1.0 + rng.float()).ldexp(7 - rng.below(23))
  (packed, normals) = (pack(given, degrees), octahedron.pack(directions, degrees))
  expect packed.buffer.widths == [normals.buffer.widths[0], normals.buffer.widths[1], 1]

  unpacked = packed.unpack()
  for vertex, normal in normals.unpack() {
    [u, v] = normals.buffer.codes(vertex)
    expect packed.buffer.codes(vertex) == [u, v, if given[vertex][3] == 1.0 { 0 } else { 1 }]
    expect unpacked[vertex][..3].map(x => x.bits()) == normal.map(x => x.bits())
    expect unpacked[vertex][3] == given[vertex][3]
  }

  var room = List.filled(count, [F32.nan(); 4])
  packed.unpack_into(edit room)
  expect room == unpacked
}

test "a handedness has to be exactly 1 or -1" {
  bad = each(F32(0), 0.5, 2.0, 1.0000001, 0.99999994, F32.infinity(), F32.nan())
    * each(F32(1), -1.0)
  expect pack([[1.0, 0.0, 0.0, -1.0], [1.0, 0.0, 0.0, bad]], 1.0) fails BadValue {
    vertex: 1,
    fault: :bad_handedness,
  }
}

test "the first bad tangent is named, and its direction comes before its handedness" {
  expect pack([[0.0; 4]], 1.0) fails BadValue { vertex: 0, fault: :zero_length }
  expect pack([[F32.nan(); 4]], 1.0) fails BadValue { vertex: 0, fault: :not_finite }
  expect pack([[2.0; 4], [0.0; 4]], 1.0) fails BadValue { vertex: 0, fault: :bad_handedness }
}

test "a tolerance too fine for 24 bits refuses only a tangent that misses it" {
  expect pack([[0.0, 2.0, 0.0, -1.0]], 1e-7).unpack() == [[0.0, 1.0, 0.0, -1.0]]
  expect pack([[0.0, 2.0, 0.0, -1.0], [1.0; 4]], 1e-7) fails BadValue {
    vertex: 1,
    fault: :too_precise,
  }

  expect pack([[1.0; 4], [2.0; 4]], 1e-7) fails BadValue { vertex: 1, fault: :bad_handedness }
}
