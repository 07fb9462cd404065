// Short ways for the tests and the scripts in test/ to call `pack`.

import meshquant { PackedMesh, PackedPart, Part, Tolerances }

pub const millimeter = Tolerances { position: 0.001 }

pub fn packed(parts: [Part], tolerances: Tolerances = millimeter) -> PackedMesh {
  meshquant.pack(parts, tolerances)
}

pub fn packed_alone(part: Part, tolerances: Tolerances = millimeter) -> PackedPart {
  packed([part], tolerances).parts[0]
}

// Returns the refusal's words, or "accepted".
pub fn refusal_of(parts: [Part], tolerances: Tolerances = millimeter) -> Text {
  _ = packed(parts, tolerances) catch refusal { return "{refusal}" }
  "accepted"
}
