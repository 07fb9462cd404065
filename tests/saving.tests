// Parts load as they were saved. That includes those from the first release, which only had
// `bytes.encode`, by themselves and inside a caller's types.

import bytes { Bytes }
import codec
import crc
import meshquant { Directions, PackedPart, Part, Points, Tangents }
import random
import ./packing { packed_alone }
import ./samples { porch }

// PackedPart as the first release declared it.
data FirstPart is Bytes {
  positions: Points<3>,
  normals: Directions?,
  uvs: Points<2>?,
  triangles: List<[u32; 3]>,
}

fn as_first(part: PackedPart) -> FirstPart {
  FirstPart {
    positions: part.positions,
    normals: part.normals,
    uvs: part.uvs,
    triangles: part.triangles,
  }
}

fn from_hex(lines: [Str]) -> List<u8> {
  codec.from_hex(lines.join("").replace(" ", "")) else panic("it's hex")
}

// Every value of a deck packs exactly, so it unpacks to the very part that was given.
const deck = Part {
  positions: [[0.5, 0.0, 0.0], [0.5, 0.0, 2.0], [1.5, 0.0, 0.0]],
  normals: [[0.0, 1.0, 0.0], [0.0, 0.0, -1.0], [1.0, 0.0, 0.0]],
  uvs: [[0.0, 0.0], [0.0, 1.0], [1.0, 0.0]],
  triangles: [[0, 1, 2], [2, 1, 0]],
}

const light_mapped_deck = Part { ..deck, light_map_uvs: [[0.5, 0.25], [0.5, 0.5], [0.625, 0.25]] }

const full_deck = Part {
  ..light_mapped_deck,
  tangents: [[1.0, 0.0, 0.0, 1.0], [0.0, 1.0, 0.0, -1.0], [0.0, 0.0, 1.0, 1.0]],
}

// The first release's program wrote these bytes.
const encoded_deck = [
  "84e7ab35c9a3d6aaeb62430001024302010081249d833604b5b545e4420808507ffefefefe7f000000000000",
  "0000000003833043249d4bddf0030000003f0000000000000000833604b5b545e4430b000c54000000000020",
  "000100000000000000000000000003e10000803a833043249d4bddf0020000000000000000833604b5b545e4",
  "420e0e54000000000000800020000000000000000000000003e100000039",
]

test "a file from the first release loads" {
  saved = from_hex(encoded_deck)
  expect bytes.try_decode<PackedPart>(saved)?.unpack() == deck
  expect PackedPart.load(saved)?.unpack() == deck
  expect bytes.encode(as_first(packed_alone(deck))) == saved
}

// A list of records is written in another way than the records are one by one.
test "a list of parts from the first release loads, with indices of any size" {
  wide = Part {
    positions: List.filled(70_000, [0.0; 3]),
    triangles: [[0, 1, 255], [0, 256, 65_535], [65_536, 2, 69_999]],
  }

  parts: List<PackedPart> = [
    packed_alone(deck),
    packed_alone(wide),
    packed_alone(Part { ..deck, triangles: [] }),
  ]
  expect bytes.try_decode<List<PackedPart>>(bytes.encode(parts.map(as_first))) == parts
  expect bytes.try_decode<List<PackedPart>>(bytes.encode(parts)) == parts
}

test "an index with no vertex is rejected in a file from the first release" {
  broken = FirstPart { ..as_first(packed_alone(deck)), triangles: [[0, 1, 2], [0, 3, 1]] }
  expect bytes.try_decode<PackedPart>(bytes.encode(broken)) is none
  expect PackedPart.load(bytes.encode(broken)) is none
}

// PackedPart without its rules.
data LoosePart is Bytes {
  positions: Points<3>,
  normals: Directions?,
  tangents: Tangents?,
  light_map_uvs: Points<2>?,
  triangles: List<[u32; 3]>,
}

test "tangents or light-map coordinates that don't fit their part are rejected" {
  PackedPart { positions, normals, tangents, light_map_uvs, triangles, .. } =
    packed_alone(full_deck)
  sound = LoosePart { positions, normals, tangents, light_map_uvs, triangles }
  expect PackedPart.load(bytes.encode(sound))?.unpack() == Part { ..full_deck, uvs: [] }

  dot = packed_alone(Part {
    positions: [[0.0; 3]],
    normals: full_deck.normals[..1],
    tangents: full_deck.tangents[..1],
    light_map_uvs: [[0.0; 2]],
    triangles: [],
  })

  broken = each(
    LoosePart { ..sound, normals: none },
    LoosePart { ..sound, tangents: dot.tangents },
    LoosePart { ..sound, light_map_uvs: dot.light_map_uvs },
  )
  expect PackedPart.load(bytes.encode(broken)) is none
}

// What `save` wrote before it had a checksum.
const deck_without_checksum = [
  "4d515031 0300000000000000 0200000000000000 0700000000000000",
  "00000000 02 a401",
  "0000003f 00000000 00000000 0000803a 0b000c 0000000000200001000000000000000000000000",
  "01 0808 7ffefefefe7f00000000000000000000",
  "01 00000000 00000000 00000039 0e0e 0000000000008000200000000000000000000000",
]

test "the format, worked by hand" {
  // The checksum is from zlib's crc32.
  saved =
    concat([from_hex(["6d717032"]), from_hex(deck_without_checksum)[4..], from_hex(["63f7d088"])])
  expect packed_alone(deck).save() == saved
  expect bytes.try_decode<PackedPart>(saved) is none
  expect PackedPart.load(saved)?.unpack() == deck
}

test "the format with every kind of data, worked by hand" {
  saved = from_hex([
    "6d717032 0300000000000000 0200000000000000 0700000000000000",
    "00000000 02 a401",
    "0000003f 00000000 00000000 0000803a 0b000c 0000000000200001000000000000000000000000",
    "03 0808 7ffefefefe7f00000000000000000000",
    "080801 fe7ffefcfffd01000000000000000000",
    "03 00000000 00000000 00000039 0e0e 0000000000008000200000000000000000000000",
    "0000003f 0000803e 00000039 0b0c 0000000000200001000000000000000000000000",
    "1f8945ec",
  ])
  expect packed_alone(full_deck).save() == saved
  expect PackedPart.load(saved)?.unpack() == full_deck
}

test "a part that's cut short or runs on doesn't load, even if its checksum happens to fit" {
  saved = packed_alone(each(deck, light_mapped_deck, full_deck)).save()
  for size in 0..=saved.size {
    forged = concat([saved[..size], crc.crc32(0, saved[..size]).le_bytes()])
    expect (PackedPart.load(forged) is none) == (forged != saved)
  }
}

test "a file with no checksum loads, and not if it's cut short or runs on" {
  saved = from_hex(deck_without_checksum)
  expect bytes.try_decode<PackedPart>(saved) is none
  expect PackedPart.load(saved)?.unpack() == deck
  expect PackedPart.load(concat([saved, [0]])) is none
  for size in 0..saved.size { expect PackedPart.load(saved[..size]) is none }
}

test "a file with no checksum can't have a kind of data that came later" {
  saved = packed_alone(each(light_mapped_deck, Part { ..full_deck, light_map_uvs: [] })).save()
  expect PackedPart.load(concat(["MQP1", saved[4..saved.size - 4]])) is none
}

test "saving a part from an earlier release protects it" {
  saved = if each(true, false) { from_hex(encoded_deck) } else { from_hex(deck_without_checksum) }
  part = PackedPart.load(saved) else panic("it's sound")
  expect part.unpack() == deck
  expect_protected(part)
}

test "a part loads whatever it leaves out, and not if it's cut short or runs on" {
  part = packed_alone(
    each(
      deck,
      porch,
      light_mapped_deck,
      full_deck,
      Part { ..light_mapped_deck, normals: [], uvs: [] },
      Part { ..deck, normals: [] },
      Part { ..deck, uvs: [], triangles: [] },
      Part { positions: [], triangles: [] },
    )
  )

  saved = part.save()
  expect PackedPart.load(saved) == part
  expect PackedPart.load(concat([saved, [0]])) is none
  for size in 0..saved.size { expect PackedPart.load(saved[..size]) is none }
}

test "a file that's forged or has no checksum is rejected, or unpacks to lists that fit together" {
  is_forged = each(true, false)
  saved = if is_forged {
    packed_alone(each(deck, light_mapped_deck, full_deck)).save()
  } else {
    from_hex(deck_without_checksum)
  }

  for at in 0..saved.size {
    for change in [1, 2, 4, 8, 16, 32, 64, 128, 255] {
      var damaged = copy saved
      damaged[at] ^= u8(change)
      if is_forged {
        damaged.store_le32(saved.size - 4, crc.crc32(0, damaged[..saved.size - 4]))
      }

      part = PackedPart.load(damaged)?.unpack() else continue
      count = part.positions.size
      sizes = [part.normals.size, part.uvs.size, part.tangents.size, part.light_map_uvs.size]
      expect sizes.all(size => size == 0 or size == count)
      expect part.triangles.all(corners => corners.all(vertex => vertex < count))
    }
  }
}

test "README.md's porch saves to at most 135 bytes, and loads as it was" {
  part = packed_alone(porch)
  saved = part.save()
  expect saved.size <= 135
  expect PackedPart.load(saved) == part
  expect part.unpack().positions
    == [[0.7001953125, 0.0, 0.0], [0.7001953125, 0.0, 2.099609375], [1.5, 0.0, 0.0]]
}

// These bytes are in the positions' origin and step.
test "a part doesn't load if damage has moved its vertices" {
  (at, was, now) = each((36, 0x33, 0x73), (49, 0x3a, 0x7a))
  var saved = packed_alone(porch).save()
  expect saved[at] == was
  saved[at] = u8(now)
  expect PackedPart.load(saved)?.unpack().positions is none
}

test "a part doesn't load with any one byte changed to any other value" {
  saved = packed_alone(porch).save()
  at = each(0..saved.size)
  var damaged = copy saved
  for change in 1..=255 {
    damaged[at] = saved[at] ^ u8(change)
    expect PackedPart.load(damaged) is none
  }
}

fn expect_protected(part: PackedPart) {
  var saved = part.save()
  expect PackedPart.load(saved) == part
  for at in 0..saved.size {
    for bit in 0..8 {
      saved[at] ^= u8(1) << bit
      expect PackedPart.load(saved) is none
      saved[at] ^= u8(1) << bit
    }
  }
}

test "a part doesn't load with any one bit flipped, whatever it leaves out" {
  part = each(Part { positions: [], triangles: [] }, Part { ..porch, normals: [], uvs: [] })
  expect_protected(packed_alone(part))
}

test "a half-written patch doesn't load" {
  moved = porch.positions.map(([x, y, z]) => [x + 1.0, y, z + 1.0])
  patch = packed_alone(Part { ..porch, positions: moved }).save()
  original = packed_alone(porch).save()
  (front, back) = each((original, patch), (patch, original))
  for k in 0..=min(front.size, back.size) {
    mixed = concat([front[..k], back[k..]])
    expect (PackedPart.load(mixed) is none) == (mixed != front and mixed != back)
  }
}

// The seed spreads the damage evenly, where generated bytes would mostly be small.
test "a part doesn't load with many bytes overwritten" (seed: u64) {
  var rng = random.new(seed)
  saved = packed_alone(deck).save()
  var damaged = copy saved
  for _ in 0..1 + rng.below(4) {
    start = rng.below(saved.size)
    fill = rng.choice([0, 255, rng.below(256)]) else panic("there are three")
    for at in start..min(start + 1 + rng.below(16), saved.size) { damaged[at] = u8(fill) }
  }

  expect (PackedPart.load(damaged) is none) == (damaged != saved)
}
