// Keeps parts sealed when their tolerances put them on different grids.
//
// Each position lands on the finest grid of any part that has it. That's one place for all of them,
// and within all of their tolerances. A coarser part then needs the finer step to store it, but its
// other positions stay on its own grid. So the finer step doesn't spread to its other neighbors.

import ./buffers { max_vertices }
import ./grid { Points }

// The steps of a mesh's grids. A position that isn't in `steps` has the coarsest, so a mesh with
// one grid needs no entries.
pub data Seams { coarsest: F64, finest: F64, steps: Map<Place, F64> }

// A position's bits, since a float can't be a key.
type Place = (u32, u32, u32)

// This vertex needs a step at which its part doesn't fit in 24 bits.
pub data TooTight { vertex: Size }

pub fn Seams.new(coarsest: F64) -> Seams { Seams { coarsest, finest: coarsest, steps: Map() } }

// Notes that a part with this step has these points.
pub fn Seams.add(edit self, points: [[F32; 3]], step: F64) {
  if not step < @coarsest { return }
  if step < @finest { @finest = step }
  for point in points {
    edit known = @steps.get_or_insert(place_of(point), step)
    if step < known { known = step }
  }
}

// Packs a part's points so that they meet the finer parts, or returns none if they already do on
// the part's own grid. They have to be finite.
pub fn Seams.mend(self, points: [[F32; 3]], tolerance: F64) -> Points<3>? fails TooTight {
  require points.size <= max_vertices

  vertex = @tightest_seam(points, grid.step_for(tolerance, 3)) else return none
  landings = points.map(point => @landing(point))

  // A tolerance of one step gives that step.
  packed = grid.pack(landings, @step_at(points[vertex])) catch _ { fail TooTight { vertex } }
  for i, after in packed.unpack() {
    if not grid.is_snapped(points[i], after, @step_at(points[i]), tolerance) {
      buffers.rounding_went_wrong()
    }
  }

  packed
}

// Of the vertices that don't land where `step` would put them, returns the first with the finest
// step.
fn Seams.tightest_seam(self, points: [[F32; 3]], step: F64) -> Size? {
  if step <= @finest { return none }

  var tightest: Size? = none, needed = step
  for vertex, point in points {
    its_step = @step_at(point)
    if its_step < needed and snap(point, its_step) != snap(point, step) {
      (tightest, needed) = (vertex, its_step)
    }
  }

  tightest
}

fn Seams.step_at(self, point: [F32; 3]) -> F64 { @steps.get(place_of(point)) else @coarsest }

fn Seams.landing(self, point: [F32; 3]) -> [F32; 3] { snap(point, @step_at(point)) }

fn snap(point: [F32; 3], step: F64) -> [F32; 3] {
  [grid.snap(point[0], step), grid.snap(point[1], step), grid.snap(point[2], step)]
}

// Adding zero turns -0 into 0, which is the same position.
fn place_of(point: [F32; 3]) -> Place {
  ((point[0] + 0.0).bits(), (point[1] + 0.0).bits(), (point[2] + 0.0).bits())
}
