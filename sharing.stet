// Shares work among the cores, if there's enough to be worth waking them. The answers are the same
// either way. `size` is about how many vertices or triangles the work covers.

import parallel

// Waking the cores takes tens of microseconds, and so does unpacking this many vertices.
const min_size = 16_384

const chunk_size = 4096

pub inline fn filled_by<U, E>(size: Int, count: Size, item: pure fn(Int) -> U fails E) -> List<U>
    fails E {
  if size < min_size or count < 2 {
    List.filled_by(count, i => item(i))
  } else {
    parallel.filled_by(count, i => item(i))
  }
}

pub inline fn both<A: Owned, B: Owned, E>(
  size: Int,
  first: pure fn() -> A fails E,
  second: pure fn() -> B fails E,
) -> (A, B) fails E {
  if size < min_size {
    (first(), second())
  } else {
    parallel.both_complete(() => first(), () => second())
  }
}

// Calls `fill` on each chunk of the items, with the index where it starts.
pub inline fn chunks<T: Plain>(edit items: [T], fill: pure fn(Int, edit [T])) {
  if items.size < min_size {
    fill(0, edit items)
  } else {
    items.parallel_chunks(chunk_size, (start, edit chunk) => fill(start, edit chunk))
  }
}
