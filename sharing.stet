// Shares work among the cores, if there's enough to be worth waking them. The answers are the same
// either way. `size` is about how many vertices or triangles the work covers.

import parallel

// Waking the cores takes tens of microseconds, and so does unpacking this many vertices.
const min_size = 16_384

// This is a multiple of 8, so that each chunk's vertices start on a byte of their buffer.
const chunk_size = 4096

pub fn is_worthwhile(size: Int) -> Bool { size >= min_size }

pub inline fn both<A: Owned, B: Owned, E>(
  size: Int,
  first: pure fn() -> A fails E,
  second: pure fn() -> B fails E,
) -> (A, B) fails E {
  if is_worthwhile(size) {
    parallel.both_complete(() => first(), () => second())
  } else {
    (first(), second())
  }
}

// Calls `fill` on each chunk of the items, with the index where it starts.
pub inline fn chunks<T: Plain>(edit items: [T], fill: pure fn(Int, edit [T])) {
  if is_worthwhile(items.size) {
    items.parallel_chunks(chunk_size, (start, edit chunk) => fill(start, edit chunk))
  } else {
    fill(0, edit items)
  }
}
