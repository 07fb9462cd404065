// Like a slice's `map`, but returns an array.
pub fn map_array<n, T: Plain, R: Plain>(items: [T; n], f: fn(T) -> R) -> [R; n] {
  require n > 0

  var mapped = [f(items[0]); n]
  for k in 1..n { mapped[k] = f(items[k]) }
  mapped
}

// Divides each coordinate, so that a test can give points as whole numbers of steps.
pub fn over<n>(points: [[F32; n]], divisor: F32) -> List<[F32; n]> {
  points.map(point => map_array(point, x => x / divisor))
}
