// Shares work among the cores, if there's enough to be worth waking them. The answers are the same
// either way. `size` is about how many vertices or triangles the work covers.

import parallel

// Waking the cores takes tens of microseconds, and so does unpacking this many vertices.
const min_size = 16_384

pub inline fn filled_by<U, E>(size: Int, count: Size, item: pure fn(Int) -> U fails E) -> List<U>
    fails E {
  if size < min_size or count < 2 {
    List.filled_by(count, i => item(i))
  } else {
    parallel.filled_by(count, i => item(i))
  }
}
