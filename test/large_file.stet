// Saves a part of a million vertices on several cores, loads it, and damages it.

import codec
import meshquant { PackedPart, Part, Tolerances }
import sha256

const side = 1000

// This was taken with STET_CORES=1.
const digest_on_one_core = "14975233ceb825e44d344b82124dc2dc3b5c420787df87d8fee9708a4900c805"

fn main() {
  part = meshquant.pack([terrain()], Tolerances { position: 0.001 }).parts[0]
  var saved = part.save()
  digest = codec.hex(sha256.sha256(saved))
  check(digest == digest_on_one_core, "the saved bytes have the digest {digest}")
  check(PackedPart.load(saved) == part, "the part changed as it was saved")

  // These are the first byte, the last, and 100 between them.
  for k in 0..=101 {
    at = k * (saved.size - 1) / 101
    saved[at] ^= 1
    check(PackedPart.load(saved) is none, "it loaded with byte {at} changed")
    saved[at] ^= 1
  }
}

fn terrain() -> Part {
  var part = Part { positions: [], triangles: [] }
  for row in 0..side {
    for column in 0..side {
      (x, z) = (F32(column), F32(row))
      part.positions.push([0.1 * x, 0.0, 0.1 * z])
      part.normals.push([x - 500.0, 1000.0, z - 500.0])
      part.uvs.push([x / 1000.0, z / 1000.0])
      if row == 0 or column == 0 { continue }

      corner = u32(row * side + column)
      part.triangles.push([corner, corner - side, corner - 1])
      part.triangles.push([corner - 1, corner - side, corner - side - 1])
    }
  }

  part
}

data Broken { problem: Text }

fn check(holds: Bool, problem: Str) {
  if not holds { fail Broken { problem } }
}
