// Keeps parts sealed when their tolerances put them on different grids.
//
// Each position lands on the finest grid of any part that has it. That's one place for all of them,
// and within all of their tolerances. A coarser part then needs the finer step to store it, but its
// other positions stay on its own grid. So the finer step doesn't spread to its other neighbors.

import ./buffers { max_vertices }
import ./grid { Level, Points }
import ./meshquant { Part, Tolerances }

// The grid that each of a mesh's positions lands on. Putting them all in a Map would take ten times
// as long as packing them. So they're hashed to slots, and each slot has the coarsest grid of any
// part with a position there. Only a position that lands on a finer one is in the Map.
pub type Seams { finest: Level, slots: List<Level>, finer: Map<Place, Level> }
  where 0 < slots.size <= max_slots

// A position's bits, since a float can't be a key.
type Place = (u32, u32, u32)

// This vertex needs a step at which its part doesn't fit in 24 bits.
pub data TooTight { vertex: Size }

// With this many, about one in eight of the finer parts' positions gets into the Map by chance.
const slots_per_position = 8

// That's as many as a hash can reach. Any number of slots gives the same answers.
const max_slots = 1 << 32

// A mesh with one grid gets one slot, and none of its positions is read.
pub fn Seams.find(parts: [Part], tolerances: Tolerances) -> Seams {
  var finest: Level = 253, coarsest: Level = 0
  for part in parts {
    level = level_of(part, tolerances) else continue
    (finest, coarsest) = (min(finest, level), max(coarsest, level))
  }

  var slot_count = 1
  for part in parts {
    if level_of(part, tolerances) is some(level) and level > finest {
      slot_count = min(slot_count + slots_per_position * part.positions.size, max_slots)
    }
  }

  var seams = Seams { finest, slots: List.filled(slot_count, finest), finer: Map() }
  for part in parts {
    if level_of(part, tolerances) is some(level) and level > finest {
      seams.raise_slots(part.positions, level)
    }
  }

  for part in parts {
    if level_of(part, tolerances) is some(level) and level < coarsest {
      seams.add_finer(part.positions, level)
    }
  }

  seams
}

// A part with a bad tolerance has no grid. It's refused in its turn.
fn level_of(part: Part, tolerances: Tolerances) -> Level? {
  tolerance = part.tolerance(tolerances)
  if tolerance > 0.0 { grid.level_for(tolerance, 3) } else { none }
}

fn Seams.raise_slots(edit self, points: [[F32; 3]], level: Level) {
  for point in points {
    slot = slot_of(place_of(point), @slots.size)
    @slots[slot] = max(@slots[slot], level)
  }
}

fn Seams.add_finer(edit self, points: [[F32; 3]], level: Level) {
  for point in points {
    if level < @slots[slot_of(place_of(point), @slots.size)] and level < @level_at(point) {
      @finer[place_of(point)] = level
    }
  }
}

// Packs a part's points so that they meet the finer parts, or returns none if they already do on
// the part's own grid. They have to be finite.
pub fn Seams.mend(self, points: [[F32; 3]], tolerance: F64) -> Points<3>? fails TooTight {
  require points.size <= max_vertices

  vertex = @tightest_seam(points, grid.level_for(tolerance, 3)) else return none
  landings = points.map(point => snap(point, @level_at(point)))

  // A tolerance of one step gives that step.
  packed = grid.pack(landings, grid.step_of(@level_at(points[vertex]))) catch _ {
    fail TooTight { vertex }
  }

  for i, after in packed.unpack() {
    if not grid.is_snapped(points[i], after, grid.step_of(@level_at(points[i])), tolerance) {
      buffers.rounding_went_wrong()
    }
  }

  packed
}

// Of the vertices that don't land where their own grid would put them, returns the first with the
// finest grid.
fn Seams.tightest_seam(self, points: [[F32; 3]], own: Level) -> Size? {
  if own <= @finest { return none }

  var tightest: Size? = none, needed = own
  for vertex, point in points {
    level = @level_at(point)
    if level < needed and snap(point, level) != snap(point, own) {
      (tightest, needed) = (vertex, level)
    }
  }

  tightest
}

fn Seams.level_at(self, point: [F32; 3]) -> Level {
  place = place_of(point)
  @finer.get(place) else @slots[slot_of(place, @slots.size)]
}

fn snap(point: [F32; 3], level: Level) -> [F32; 3] {
  step = grid.step_of(level)
  [grid.snap(point[0], step), grid.snap(point[1], step), grid.snap(point[2], step)]
}

// Adding zero turns -0 into 0, which is the same position.
fn place_of(point: [F32; 3]) -> Place {
  ((point[0] + 0.0).bits(), (point[1] + 0.0).bits(), (point[2] + 0.0).bits())
}

fn slot_of(place: Place, slot_count: Int) -> Size {
  odd: u64 = 0x9e37_79b9_7f4a_7c15
  hash = (((u64(place.0) *% odd) +% u64(place.1)) *% odd +% u64(place.2)) *% odd
  Int(((hash >> 32) * u64(slot_count)) >> 32)
}
