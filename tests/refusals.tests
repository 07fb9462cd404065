// Plants faults in generated meshes, and checks which one the refusal names.

import meshquant { Attribute, BadVertex, Fault, MissingVertex, Part, Refusal, Tolerances }
import meshquant { WrongCount }
import random { Rng }
import ./helpers { map_array }
import ./plain

// Only a direction along an axis is sure to meet these tolerances.
const tolerances = Tolerances { position: 0.001, normal_degrees: 1e-9, tangent_degrees: 1e-9 }

fn sound_part(edit rng: Rng) -> Part {
  count = 7 + rng.below(if rng.chance(0.2) { 300 } else { 10 })
  Part {
    positions: List.filled_by(count, _ => map_array([0; 3], _ => F32(100.0 * rng.float()))),
    normals: List.filled(count, [0.0, -2.0, 0.0]),
    uvs: List.filled_by(count, _ => [F32(rng.float()), F32(rng.float())]),
    tangents: List.filled(count, [0.0, 0.0, 3.0, -1.0]),
    light_map_uvs: List.filled_by(count, _ => [F32(rng.float()), F32(rng.float())]),
    triangles: List.filled_by(count, _ => map_array([0; 3], _ => u32(rng.below(count)))),
  }
}

// Spoils the given vertex or triangle, or a list's length, and returns the refusal for that.
fn spoil(edit part: Part, number: Size, place: Size, edit rng: Rng) -> Refusal {
  vertex_count = part.positions.size
  match rng.below(6) {
    0 => {
      vertex = if rng.chance(0.5) { u32(vertex_count) } else { u32.max_value() }
      part.triangles[place][rng.below(3)] = vertex
      :missing_vertex(MissingVertex { part: number, triangle: place, vertex })
    }
    1 => {
      // The list keeps the places that other faults go in.
      count = [place + 1, vertex_count + 1][if place + 1 < vertex_count { rng.below(2) } else { 1 }]
      attribute = Attribute.all[1 + rng.below(Attribute.all.size - 1)]
      match attribute {
        :position => panic("the positions set the count")
        :normal => resize(edit part.normals, count)
        :uv => resize(edit part.uvs, count)
        :tangent => resize(edit part.tangents, count)
        :light_map_uv => resize(edit part.light_map_uvs, count)
      }

      :wrong_count(WrongCount { part: number, attribute, count, vertex_count })
    }
    else => {
      attribute = Attribute.all[rng.below(Attribute.all.size)]
      fault = match attribute {
        :position => spoil_point(edit part.positions[place], edit rng)
        :normal => spoil_normal(edit part.normals[place], edit rng)
        :uv => spoil_point(edit part.uvs[place], edit rng)
        :tangent => spoil_tangent(edit part.tangents[place], edit rng)
        :light_map_uv => spoil_point(edit part.light_map_uvs[place], edit rng)
      }

      :bad_vertex(BadVertex { part: number, vertex: place, attribute, fault })
    }
  }
}

fn resize<T: Plain>(edit items: List<T>, count: Size) {
  items.truncate(count)
  items.grow_to(count, items[items.size - 1])
}

fn spoil_point<n>(edit point: [F32; n], edit rng: Rng) -> Fault {
  values = [F32.nan(), F32.infinity(), 2e4, 1e30]
  value = values[rng.below(4)]
  point[rng.below(n)] = if rng.chance(0.5) { value } else { -value }
  if value.is_finite() { :too_far } else { :not_finite }
}

fn spoil_normal(edit normal: [F32; 3], edit rng: Rng) -> Fault {
  match rng.below(3) {
    0 => {
      normal = [0.0, -0.0, 0.0]
      :zero_length
    }
    1 => {
      normal = [1.0, 1.0, 1.0]
      :too_precise
    }
    else => {
      normal[rng.below(3)] = if rng.chance(0.5) { F32.nan() } else { -F32.infinity() }
      :not_finite
    }
  }
}

fn spoil_tangent(edit tangent: [F32; 4], edit rng: Rng) -> Fault {
  match rng.below(4) {
    0 => {
      tangent[3] = [F32.nan(), 0.0, -2.0][rng.below(3)]
      :bad_handedness
    }
    1 => {
      tangent = [0.0, 5.0, 0.0, 1.0]
      :broken_frame
    }
    else => {
      var direction = [tangent[0], tangent[1], tangent[2]]
      fault = spoil_normal(edit direction, edit rng)
      tangent[..3].copy_from(direction)
      fault
    }
  }
}

test "a refusal is for a fault that was planted in the first part that has one" (seed: u32) {
  var rng = random.new(seed)
  var parts = List.filled_by(1 + rng.below(5), _ => sound_part(edit rng))
  expect meshquant.pack(parts, tolerances) succeeds

  // Going backward, each part that's spoiled becomes the first bad one.
  for number in reverse 0..parts.size {
    if rng.chance(0.3) { continue }

    // The later place goes first, so that a shortened list still has the earlier one.
    later = 1 + rng.below(parts[number].positions.size - 1)
    var planted: List<Refusal> = [spoil(edit parts[number], number, later, edit rng)]
    if rng.chance(0.3) {
      planted.push(spoil(edit parts[number], number, rng.below(later), edit rng))
    }

    expect meshquant.pack(parts, tolerances) fails refusal and planted.has(refusal)
  }
}

// Returns coordinates that are too far apart for 24 bits. Round ones make ties, and tiny ones
// break them by less than an F64 can show.
fn scattered(count: Size, edit rng: Rng) -> List<F32> {
  loop {
    values = List.filled_by(count, _ => match rng.below(4) {
      0 | 1 => F32(20_000 * (rng.below(5) - 2))
      2 => F32((rng.float() - 0.5).ldexp(-rng.below(140)))
      else => F32(1e5 * (rng.float() - 0.5))
    })

    if values.any(a => values.any(b => a - b >= 20_000.0)) { return values }
  }
}

// Returns a part that has these values on one axis of its positions or texture coordinates.
fn part_with(values: [F32], attribute: Attribute, axis: Size) -> Part {
  var part = Part {
    positions: List.filled(values.size, [0.0; 3]),
    uvs: List.filled(values.size, [0.0; 2]),
    triangles: [],
  }

  for vertex, x in values {
    if attribute == :uv { part.uvs[vertex][axis] = x } else { part.positions[vertex][axis] = x }
  }

  part
}

test "a part that's too wide and its mirror image name the vertex farthest from the median" (
  seed: u32,
) {
  var rng = random.new(seed)
  for count in 2..10 {
    values = scattered(count, edit rng)
    attribute: Attribute = if rng.chance(0.5) { :position } else { :uv }
    axis = rng.below(if attribute == :uv { 2 } else { 3 })
    vertex = plain.farthest_from_median(values)
    expected = Refusal.bad_vertex(BadVertex { part: 0, vertex, attribute, fault: :too_far })
    for side in [F32(1), F32(-1)] {
      part = part_with(values.map(x => side * x), attribute, axis)
      expect meshquant.pack([part], tolerances) fails refusal and refusal == expected
    }
  }
}
