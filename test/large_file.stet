// Saves a part of a million vertices on several cores, loads it, and damages it.

import codec
import meshquant { PackedPart, Part }
import sha256
import /tests/packing { packed_alone }
import /tests/samples { terrain }
import ./checks { check }

const side = 1000

// This was taken with STET_CORES=1.
const digest_on_one_core = "14975233ceb825e44d344b82124dc2dc3b5c420787df87d8fee9708a4900c805"

fn main() {
  part = packed_alone(shaded_terrain())
  var saved = part.save()
  digest = codec.hex(sha256.sha256(saved))
  check(digest == digest_on_one_core, "the saved bytes have the digest {digest}")
  check(PackedPart.load(saved) == part, "the part changed as it was saved")

  // These are the first byte, the last, and 100 between them.
  for k in 0..=101 {
    at = k * (saved.size - 1) / 101
    saved[at] ^= 1
    check(PackedPart.load(saved) is none, "it loaded with byte {at} changed")
    saved[at] ^= 1
  }
}

// Its normals spread out from the middle.
fn shaded_terrain() -> Part {
  normals: List<[F32; 3]> = List.filled_by(side * side, vertex => {
    [F32(vertex % side) - 500.0, 1000.0, F32(vertex / side) - 500.0]
  })

  Part { ..terrain(side), normals }
}
