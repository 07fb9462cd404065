// Keeps parts sealed when their tolerances put them on different grids.
//
// Each position lands on the finest grid of any part that has it. That's one place for all of them,
// and within all of their tolerances. A coarser part then needs the finer step to store it, but its
// other positions stay on its own grid. So the finer step doesn't spread to its other neighbors.
//
// The part whose grid wins has two names here:
// - A position's *tightest* part is the first with the finest grid, of those that have it.
// - It's also the *mover* of a coarser part's vertex there, unless both grids put the position in
//   one place. Only a mover costs a part its own step.

part proofs/seams

import ./buffers { max_vertices }
import ./faults { BadValue }
import ./grid { Level, Points }
import ./meshquant { Part, Tolerances }

// The grid that each of a mesh's positions lands on. Putting them all in a Map would take ten times
// as long as packing them. So they're hashed to slots, and each slot has the coarsest grid of any
// part with a position there. Only a position that lands on a finer one is in the Map.
pub type Seams { finest: Level, slots: List<Level>, finer: Map<Place, Tightest> }
  where 0 < slots.size <= max_slots

// A position's bits, since a float can't be a key.
type Place = (u32, u32, u32)

// A position's tightest part, and that part's grid.
pub data Tightest { part: Size, level: Level }

// A vertex that has a mover.
pub data Move { vertex: Size, mover: Tightest }

// A part's positions at a finer step, and the first move by each part that makes one.
pub data Mended { positions: Points<3>, moves: List<Move> }

// To meet the part `moved_by`, this vertex needs a step at which its own doesn't fit in 24 bits.
pub data TooTight { vertex: Size, moved_by: Size }

// With this many, about one in eight of the finer parts' positions gets into the Map by chance.
const slots_per_position = 8

// That's as many as a hash can reach. Any number of slots gives the same answers.
const max_slots = 1 << 32

// A mesh with one grid gets one slot, and none of its positions is read.
pub fn Seams.find(parts: [Part], tolerances: Tolerances) -> Seams {
  claim every part in parts {
    if level_of(part, tolerances) is some(own) {
      every point in part.positions {
        is_finest(parts, tolerances, point, result.landing_level(point, own))
      }
    }
  }

  claim result.names_first_parts(parts, tolerances)

  // Find the finest and the coarsest grid in the mesh. Each starts at the other end of the range.
  var finest: Level = grid.coarsest_level, coarsest: Level = 0
  for done, part in parts {
    invariant every i in 0..done {
      if level_of(parts[i], tolerances) is some(level) { finest <= level <= coarsest }
    }

    level = level_of(part, tolerances) else continue
    (finest, coarsest) = (min(finest, level), max(coarsest, level))
  }

  // Size the table. Only a position on a grid that's coarser than the finest can be moved.
  var slot_count = 1
  for part in parts {
    if level_of(part, tolerances) is some(level) and level > finest {
      slot_count = min(slot_count + slots_per_position * part.positions.size, max_slots)
    }
  }

  // Have each of those positions raise its slot to its part's grid.
  var seams = Seams { finest, slots: List.filled(slot_count, finest), finer: Map() }
  for done, part in parts {
    invariant every slot in seams.slots { finest <= slot }
    invariant seams.has_slots_for(parts, tolerances, done)
    invariant every slot in seams.slots { slot <= max(finest, coarsest) }

    if level_of(part, tolerances) is some(level) and level > finest {
      seams.raise_slots(part.positions, level)
    }
  }

  // With the slots complete, record the tightest part of each position that's finer than its slot.
  for done, part in parts {
    invariant seams.has_only_levels_of(parts, tolerances)
    invariant seams.is_as_fine_as(parts, tolerances, done)
    invariant seams.names_first_parts(parts, tolerances)

    if level_of(part, tolerances) is some(level) and level < coarsest {
      seams.add_finer(part.positions, Tightest { part: done, level })
    }
  }

  seams
}

// A part with a bad tolerance has no grid. It's refused in its turn.
fn level_of(part: Part, tolerances: Tolerances) -> Level? {
  tolerance = part.tolerance(tolerances)
  if tolerance > 0.0 { grid.level_for(tolerance, 3) } else { none }
}

fn Seams.raise_slots(edit self, points: [[F32; 3]], level: Level) {
  claim @finest == old @finest and identical(@finer, old @finer) and @slots.size == old @slots.size
  claim every i, slot in @slots { (old @slots)[i] <= slot <= max((old @slots)[i], level) }
  claim every point in points { level <= @slot_level(place_of(point)) }

  for point in points {
    slot = slot_of(place_of(point), @slots.size)
    @slots[slot] = max(@slots[slot], level)
  }
}

// The parts are added in order, so a place stays with the first of those that tie.
fn Seams.add_finer(edit self, points: [[F32; 3]], tightest: Tightest) {
  proved require every place: Place { @level_at(place) <= @slot_level(place) }

  claim @finest == old @finest and @slots == old @slots
  claim every place: Place {
    @finer.get(place)
      == if has_place(points, place) and tightest.level < (old self).level_at(place) {
        some(tightest)
      } else {
        (old @finer).get(place)
      }
  }

  for point in points {
    place = place_of(point)
    if tightest.level < @slot_level(place) and tightest.level < @level_at(place) {
      @finer[place] = tightest
    }
  }
}

// Packs a part's points so that they meet the finer parts, or returns none if they already do on
// the part's own grid. They have to be finite.
pub fn Seams.mend(self, points: [[F32; 3]], tolerance: F64) -> Mended? fails TooTight {
  require points.size <= max_vertices

  claim if succeeds and result is some(mended) { @holds(mended.positions, points, tolerance) }
  claim if succeeds and result is none {
    @needed_level(points, grid.level_for(tolerance, 3), points.size) == grid.level_for(tolerance, 3)
  }

  claim if succeeds {
    @lists_moves(result?.moves else [], points, grid.level_for(tolerance, 3), points.size)
  }

  claim if fails tight {
    @is_too_tight(points, tolerance, tight.vertex, tight.moved_by)
  }

  own = grid.level_for(tolerance, 3)
  moves = @first_moves(points, own)
  Move { vertex, mover } = moves.min_by(move => move.mover.level) else return none
  landings = points.map(point => @landing(point, own))

  // `grid.pack` takes a tolerance, and a tolerance of one step gives just that step. So the part
  // gets the mover's grid, whatever tolerance the mover had.
  proof grid.step_gives_itself(mover.level)
  packed = grid.pack(landings, grid.step_of(mover.level)) catch _ {
    fail TooTight { vertex, moved_by: mover.part }
  }

  // That only checked the landings. This is the rounding check for the points that were given.
  for i, after in packed.unpack() {
    step = grid.step_of(@landing_level(points[i], own))
    if not grid.is_snapped(points[i], after, step, tolerance) { buffers.rounding_went_wrong() }
  }

  Mended { positions: packed, moves }
}

// Returns the first move by each mover, in the order of the vertices.
fn Seams.first_moves(self, points: [[F32; 3]], own: Level) -> List<Move> {
  claim @lists_moves(result, points, own, points.size)

  if own <= @finest { return [] }

  var moves = List<Move>(), movers = Set<Tightest>()
  for vertex, point in points {
    invariant @lists_moves(moves, points, own, vertex)
    invariant every each: Tightest {
      movers.has(each) == any move in moves { move.mover == each }
    }

    tightest = @tightest_if_finer(point, own) else continue
    if not movers.has(tightest) and snap(point, tightest.level) != snap(point, own) {
      movers.add(tightest)
      moves.push(Move { vertex, mover: tightest })
    }
  }

  moves
}

// A point's tightest part, if its grid is finer than `own`. It may still not move the point.
fn Seams.tightest_if_finer(self, point: [F32; 3], own: Level) -> Tightest? {
  if own <= @finest { return none }
  tightest = try @finer.get(place_of(point))
  if tightest.level < own { tightest } else { none }
}

// The grid that a point lands on, in a part whose own grid is given.
pub fn Seams.landing_level(self, point: [F32; 3], own: Level) -> Level {
  @tightest_if_finer(point, own)?.level else own
}

fn Seams.landing(self, point: [F32; 3], own: Level) -> [F32; 3] {
  snap(point, @landing_level(point, own))
}

fn Seams.level_at(self, place: Place) -> Level { @finer.get(place)?.level else @slot_level(place) }

fn Seams.slot_level(self, place: Place) -> Level { @slots[slot_of(place, @slots.size)] }

fn snap(point: [F32; 3], level: Level) -> [F32; 3] {
  step = grid.step_of(level)
  [grid.snap(point[0], step), grid.snap(point[1], step), grid.snap(point[2], step)]
}

// Adding zero turns -0 into 0, which is the same position.
fn place_of(point: [F32; 3]) -> Place {
  ((point[0] + 0.0).bits(), (point[1] + 0.0).bits(), (point[2] + 0.0).bits())
}

fn slot_of(place: Place, slot_count: Int) -> Size {
  require 0 < slot_count <= max_slots

  claim result < slot_count

  odd: u64 = 0x9e37_79b9_7f4a_7c15
  hash = (((u64(place.0) *% odd) +% u64(place.1)) *% odd +% u64(place.2)) *% odd
  Int(((hash >> 32) * u64(slot_count)) >> 32)
}

// Whether each of a part's points unpacks at its own index, to its place on the grid that it lands
// on, and the part has the step that this needs.
pub spec fn Seams.holds(self, packed: Points<3>, points: [[F32; 3]], tolerance: F64) -> Bool {
  opaque
  own = grid.level_for(tolerance, 3)
  packed.buffer.count == points.size
    and identical(packed.step, F32(grid.step_of(@needed_level(points, own, points.size))))
    and every vertex, point in points {
      grid.is_snapped(point, packed.at(vertex), grid.step_of(@landing_level(point, own)), tolerance)
    }
}

// The finest grid that moves one of the points before `end`, or else their own.
pub spec fn Seams.needed_level(self, points: [[F32; 3]], own: Level, end: Int) -> Level {
  require end <= points.size

  claim result <= own
  claim if own <= @finest { result == own }
  claim result == own or any i in 0..end {
    @is_moved(points[i], own) and result == @landing_level(points[i], own)
  }

  claim every i in 0..end {
    if @is_moved(points[i], own) { result <= @landing_level(points[i], own) }
  }

  if end <= 0 { return own }
  (point, earlier) = (points[end - 1], @needed_level(points, own, end - 1))
  if @is_moved(point, own) { min(earlier, @landing_level(point, own)) } else { earlier }
}

// Whether a finer grid takes the point away from where its own would put it.
spec fn Seams.is_moved(self, point: [F32; 3], own: Level) -> Bool {
  @landing_level(point, own) < own and @landing(point, own) != snap(point, own)
}

// The point's tightest part, if that moves it.
pub spec fn Seams.mover(self, point: [F32; 3], own: Level) -> Tightest? {
  if @is_moved(point, own) { @tightest_if_finer(point, own) } else { none }
}

// Whether the list has just the first move by each part, of the points before `end`, in order.
pub spec fn Seams.lists_moves(
  self,
  moves: [Move],
  points: [[F32; 3]],
  own: Level,
  end: Int,
) -> Bool {
  opaque

  require end <= points.size

  are_in_order(moves)
    and (every move in moves {
      move.vertex < end and @first_mover(points, own, move.vertex) == move.mover
    })
    and every vertex in 0..end {
      @mover(points[vertex], own) is not some(mover) or any move in moves { move.mover == mover }
    }
}

pub spec fn are_in_order(moves: [Move]) -> Bool {
  every j in 0..moves.size {
    every i in 0..j { moves[i].vertex < moves[j].vertex }
  }
}

// The part that moves a vertex, if it moves no earlier one.
pub spec fn Seams.first_mover(self, points: [[F32; 3]], own: Level, vertex: Int) -> Tightest? {
  mover = try @mover(try points.get(vertex), own)
  if every earlier in 0..vertex { @mover(points[earlier], own) != mover } { mover } else { none }
}

// Whether that part moves the vertex, and the landings of its own can't be packed on that grid.
pub spec fn Seams.is_too_tight(
  self,
  points: [[F32; 3]],
  tolerance: F64,
  vertex: Int,
  moved_by: Int,
) -> Bool {
  opaque
  point = points.get(vertex) else return false
  own = grid.level_for(tolerance, 3)
  step = grid.step_of(@landing_level(point, own))
  @mover(point, own) is some(mover) and mover.part == moved_by and any bad: BadValue {
    grid.has_fault(points.map(each => @landing(each, own)), step, bad)
  }
}

// Whether this is the finest grid of any part that has the point.
pub spec fn is_finest(
  parts: [Part],
  tolerances: Tolerances,
  point: [F32; 3],
  level: Level,
) -> Bool {
  opaque
  (any part in parts {
    level_of(part, tolerances) == level and has_place(part.positions, place_of(point))
  })
    and every part in parts {
      if level_of(part, tolerances) is some(own) and has_place(part.positions, place_of(point)) {
        level <= own
      }
    }
}

// Whether `other` is the first part with the finest grid that has the point, and that grid puts it
// somewhere other than where its own would.
pub spec fn is_moved_by(
  parts: [Part],
  tolerances: Tolerances,
  point: [F32; 3],
  own: Level,
  other: Size,
) -> Bool {
  opaque
  part = parts.get(other) else return false
  level = level_of(part, tolerances) else return false
  level < own
    and is_finest(parts, tolerances, point, level)
    and is_first_at(parts, tolerances, place_of(point), Tightest { part: other, level })
    and snap(point, level) != snap(point, own)
}

// Whether the part has the place and that grid, and every earlier part that has it is coarser.
spec fn is_first_at(
  parts: [Part],
  tolerances: Tolerances,
  place: Place,
  tightest: Tightest,
) -> Bool {
  tightest.part < parts.size
    and level_of(parts[tightest.part], tolerances) == tightest.level
    and has_place(parts[tightest.part].positions, place)
    and every i in 0..tightest.part {
      if level_of(parts[i], tolerances) is some(level) and has_place(parts[i].positions, place) {
        tightest.level < level
      }
    }
}

spec fn has_place(points: [[F32; 3]], place: Place) -> Bool {
  any point in points { place_of(point) == place }
}
