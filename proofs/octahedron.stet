// A lemma about the check that refuses a normal.

part of octahedron

proof fn length_shows_direction(vector: [F32; 3]) {
  spec length = taxicab(widen(vector))

  require length.is_finite(), length != 0.0

  claim is_direction(vector)
}
