# meshquant
A Stet package that packs a model's positions, normals, tangents, texture coordinates and light-map coordinates into narrow integers, and keeps its separately stored parts sealed together. You give it tolerances, and it picks the bit widths. The demo's 20-meter asteroid goes from 256 bits a vertex to 85, to within a millimeter.

## Using it
Add it with `stet add PATH/TO/THIS/FOLDER game/meshquant`.

```stet
import game/meshquant { PackedPart, Part, Tolerances }

fn main() {
  // The two parts meet along the edge from (0.7, 0, 0) to (0.7, 0, 2.1).
  field = Part {
    positions: [[-900.3, 0.0, 0.0], [0.7, 0.0, 2.1], [0.7, 0.0, 0.0]],
    triangles: [[0, 1, 2]],
  }
  porch = Part {
    positions: [[0.7, 0.0, 0.0], [0.7, 0.0, 2.1], [1.5, 0.0, 0.0]],
    normals: [[0.0, 1.0, 0.0], [0.0, 1.0, 0.0], [0.6, 0.8, 0.0]],
    uvs: [[0.0, 0.0], [0.0, 1.0], [1.0, 0.0]],
    triangles: [[0, 1, 2]],
  }

  // The rock is fine at 20 mm, so it takes 12 fewer bits a vertex than it would at the mesh's 1 mm.
  rock = Part {
    positions: [[10.3, 0.2, 5.1], [10.3, 1.7, 7.4], [14.9, 0.2, 5.1]],
    triangles: [[0, 1, 2]],
    position_tolerance: 0.02,
  }

  mesh = meshquant.pack([field, porch, rock], Tolerances { position: 0.001 })
  for found in mesh.damaged {
    Console.print("part {found.part}, triangle {found.triangle}: {found.damage}")
  }

  for seam in mesh.moved_seams {
    Console.print("part {seam.part}, vertex {seam.vertex}: moved by part {seam.moved_by}")
  }

  for part in mesh.parts {
    saved = part.save()
    loaded = PackedPart.load(saved) else panic("it was just saved")
    Console.print("{loaded.positions.buffer.widths} bits: {loaded.unpack().positions}")
  }
}
```

`stet run demo/main.stet` packs a whole model at three tolerances, and shows a refusal.

| Tolerance | Measures | Default |
|-|-|-|
| `position` | A straight-line distance, in the model's units | None |
| `normal_degrees` | An angle | 1 |
| `uv` | A straight-line distance, where a texture is 1 wide | 1/8192 |
| `tangent_degrees` | An angle | 1 |
| `light_map_uv` | A straight-line distance, where a light map is 1 wide | 1/8192 |

- **`pack`** returns the packed parts, and lists the [moved seams](#moved-seams-and-patches) and the triangles that collapsed or flipped. Those triangles stay where they were in their parts. Only positions are judged, so a triangle's texture coordinates can collapse without its being listed. Each part may leave out its `normals`, `uvs`, `tangents` or `light_map_uvs`, except that tangents need normals.
- **A part's `position_tolerance`** replaces the mesh's for that part, and may be looser or tighter. The other four tolerances stay the mesh's. It isn't stored, so a part that's been unpacked has none, and the release before this one loads and draws these parts.
- **Parts with different tolerances stay sealed, and the looser one pays.** A position that they share goes where the tightest of them puts it. If that's off the looser part's grid, the whole of that part takes the finer step, and is listed in `moved_seams`. It loses its saving, and may even grow. Its other positions stay on its own grid, so its other neighbors don't pay. If it's too wide for 24 bits at the finer step, the mesh is refused. The refusal names the shared vertex, and has the part that moves it as `moved_by`. To keep most of the saving, cut off the strip along the seam as a part of its own.
- **A tangent** is a direction of any length but zero, and then a handedness of exactly 1 or -1, as in `[0.8, -0.6, 0.0, 1.0]`. It needn't be at right angles to its normal, and isn't straightened.
- **A broken frame is refused.** That's a vertex where the cross product of the normal and the tangent is zero, as given or as unpacked, or turns by a right angle or more. Finer tolerances can mend one that wasn't zero to begin with. This is judged exactly on the values that `unpack` returns, so a frame that's accepted may still be narrower than a shader's own rounding.
- **A refusal** says where the fault is, as in `part 1, vertex 3: its normal has no length`. A vertex is refused if a value isn't finite, a normal or a tangent is zero, a handedness isn't 1 or -1, its frame breaks, or a tolerance would take more than 24 bits. A part can span at least 9.6 million tolerances (up to the largest 32-bit float), so split a larger one or loosen the tolerance. If the part takes a tighter neighbor's step, it's the neighbor's tolerance that counts. A tolerance that isn't above zero (the mesh's or a part's), a list of the wrong length, tangents with no normals and an index with no vertex are refused too.
- **`part.unpack()`** returns new lists. To fill memory that you already have, call `unpack_into(edit out)` on a packed part's `positions`, `normals`, `uvs`, `tangents` or `light_map_uvs`, where `out` has an item for each vertex.
- **`part.save()`** returns bytes, and `PackedPart.load(saved)` reads them. They end with a CRC-32, so it returns none if any one byte has changed, or if they're cut short or run on. Wider accidental damage gets through about once in four billion times. A file that's forged on purpose can load as wrong values, but can't crash `load` or `unpack`.
- **Older files have no checksum.** `load` still opens what an earlier release's `save` wrote, and what `bytes.encode` writes for one part. It can't tell when their values are damaged, so they may load wrong, even as NaNs. Loading such a part and saving it again protects it from then on. `bytes.encode` and `bytes.try_decode` also work in a saved type of your own, with no checksum there either. They're several times slower, and take more room.
- **Earlier releases can't load tangents or light-map coordinates.** A part with neither saves to the same bytes as before those were added, but an earlier release can't read what `bytes.encode` now writes for any part.
- **Programs written for an earlier release still compile,** with two exceptions. A match on every `Refusal` may need new cases, and so may one on every `Attribute` or `Fault`. A pattern that lists every field of `Part`, `PackedPart`, `PackedMesh`, `Tolerances` or `TightSeam` needs the new ones, or a `..`.
- **A T-junction can open,** and isn't listed. Only shared vertices are sealed, so one in the middle of another triangle's edge can move off that edge. The cure is to give both sides the vertex.
- **A seam that's only nearly shared can open wide,** and isn't listed. Only equal positions are shared (0 and -0 are equal), since any other nearness would be a guess. Edges at x = 0.7 and x = 0.70000005 happen to meet at a tolerance of 1 mm, but are 2.9 mm apart if one side has 20 mm. The cure is to weld nearly equal vertices before packing.
- **Two surfaces that are close can swap places,** and aren't listed. At 20 mm, a floor at y = 0.008 unpacks to 0.0156, which hides a rug at y = 0.012 that has 1 mm. The cure is to keep two surfaces farther apart than the sum of their tolerances.
- **Parts can be packed by separate calls,** on other cores or in a later patch. They stay sealed as long as the tightest position tolerance of the parts that have a position is the same in each call. A call can't see the parts of another, so where parts with different tolerances meet, pack all that meet there in one call.

## Moved seams and patches
A vertex is *moved* if a tighter part puts its position anywhere other than where its own part's grid would. The part that moves it is, of those that have the position, the one whose own tolerance gives the finest step. Of several with that step, it's the first.

Each entry of `mesh.moved_seams` has a `part`, a `vertex` of it, and the part that it's `moved_by`. There's one entry for each such pair of parts, with the first vertex moved so, in order of part and then vertex. A part has an entry just when its step isn't that of its own tolerance. `save` doesn't store the list.

The example above lists nothing. Give its field and porch a tolerance of 0.02, and their corner (0.7, 0, 0) unpacks with x = 0.703125. Add a prop with that vertex as part 3, and the corner goes to 0.7001953 in both. The list then prints as:

    part 0, vertex 2: moved by part 3
    part 1, vertex 0: moved by part 3

**The list says what a patch has to ship.** The prop's patch needs the field and the porch too, and with only one of them it leaves a crack of 2.9 mm. Pack the whole level as it will be after the patch, with the same `Tolerances` as before, and ship these parts from that mesh:

| If the patch | Ship |
|-|-|
| Adds a part | That part, and each that the new list has as moved by it |
| Takes a part out | Each that the old list has as moved by it |
| Changes a part's positions or its tolerance | That part, and each that either list has as moved by it |

No other part changes. For the old list, keep it from the last release or pack that level again. Each list numbers the parts as its own call had them.

**A listed part can be larger and less exact than if it weren't loose.** Its moved vertices are on the finer grid, and the rest on its own. The flat floor (0, 0.1, 0), (0, 0.1, 3), (3, 0.1, 0) has widths 12, 0 and 12 at 0.001. At 0.02, with a prop at 0.001 on its first vertex, it has 12, 3 and 12, and that corner is 5.9 mm above the others. Take away such a part's own tolerance, or cut off the strip along its seam.

## The buffers
A packed part has a buffer for each kind of data, with a `count`, `widths` and `bytes`. Each vertex has an unsigned code for each width, with no gaps and lowest bit first. Vertex `i` starts at bit `i * stride()`, where the stride is the sum of the widths, and at least 1. The bytes are whole 32-bit words with two to spare, so a shader can read two words wherever a code starts. `buffer.codes(i)` returns one vertex's codes, if you want them in a layout of your own.

**Positions, texture coordinates and light-map coordinates** have a width for each axis of each part.

    value[axis] = origin[axis] + code[axis] * step

Each kind has its own step, which is a power of two, and each origin lies on that grid. The positions' step can differ between parts if any has its own tolerance, so read it from each part. The other steps are the same in every part. So this formula never rounds in 32-bit floats, and that's what keeps the seams shut. Work it out before any transform: folding the origin into a part's matrix rounds differently for each part.

**Normals** have one width for the whole mesh.

    radius = 2^(width - 1) - 1
    x = code[0] - radius,  y = code[1] - radius,  z = radius - |x| - |y|
    if z < 0, move x and y toward zero by |z| each
    normal = normalize(x, y, z)

**Tangents** have a width of their own for the first two codes, and one bit for the third.

    tangent = the formula for a normal, with the tangents' width and codes
    handedness = 1 - 2 * code[2]
    bitangent = cross(normal, tangent) * handedness

## Speed
These times are for a level of 2,000 parts, with 5 million vertices and 9 million triangles, on a Xeon server with AVX-512. With only AVX2, unpacking takes up to twice as long.

| For the whole level | Four cores | One core | Lit, four cores | Lit, one core |
|-|-|-|-|-|
| `pack` | 65 ms | 197 ms | 108 ms | 376 ms |
| `save` | 55 ms | 58 ms | 65 ms | 79 ms |
| `load` | 22 ms | 31 ms | 28 ms | 41 ms |
| `unpack` | 16 ms | 21 ms | 33 ms | 40 ms |
| `unpack_into` | 12 ms | 19 ms | 24 ms | 39 ms |

The level saves to 83 MB. "Lit" is the same level with tangents and light-map coordinates added, at their default tolerances, and saves to 110 MB.

Parts with different position tolerances take longer to pack, since `pack` has to find the positions that they share. With its ground at 20 mm, the level saves to 81 MB, and packs in 140 to 390 ms on four cores, or 320 to 740 ms on one, depending on how busy the server is. Loading and unpacking are no slower.

The server is shared, and on a quiet day it has been nearly twice as fast. The checksum accounts for up to a fifth of the times for `save` and `load`. `unpack` is timed on parts that have just been loaded and aren't kept, so their triangles needn't be copied. `bytes.encode` takes 134 MB for the unlit level, and `bytes.try_decode` takes over 100 ms.

A large mesh or part is shared among idle cores, with the same answers. `STET_CORES` limits how many are used.

To time your machine, run `stet build bench/stream.stet -o tmp/stream && tmp/stream`, `tmp/stream 5 --lit` for the lit level, or `tmp/stream 5 --hills` for the one with looser ground. bench/main.stet times one large model.

## What's proved, and what isn't
What's said here of texture coordinates holds for light-map coordinates too. Running out of memory is left out. proved.stet has the rules that span several calls.

**Checked on every call**
- As `pack` stores each position and texture coordinate, it checks that the value will unpack to its grid point, within its tolerance, and panics if not. This is *the rounding check*. It's only tested that no mesh fails it.
- If the normal or tangent tolerance is finer than 24 bits can always meet (about 0.000015 degrees), each direction of that kind is unpacked and measured, and the mesh is refused if one misses.
- `unpack_into` panics unless it's given room for exactly the buffer's vertices, and `codes` unless it's given a vertex that exists.

**Proved from the rounding check,** for any mesh that `pack` returns
- Vertices that shared a position still share one, in one part or across parts, whatever their tolerances. So they do across calls, if the tightest tolerance at that position is the same in both.
- Each position and texture coordinate comes back at its own vertex, within its tolerance, as measured in 64-bit floats. A position's tolerance is that of its own part.
- Each position lands on the finest grid of any part that has it.
- A part keeps the step of its own tolerance, unless a finer grid moves one of its positions. Then it takes the finest step that does. So a part that touches no tighter one always keeps its own.

**Proved of the values**
- Parts, triangles and indices stay as they were, in their order, and each part keeps its number of values of each kind.
- Each normal comes back at its own vertex, as it would if it were packed alone. Each tangent does too, with its handedness, and with the direction that a normal would get at that tolerance. That they're within their tolerances is only tested.
- Adding tangents or light-map coordinates doesn't change what the rest unpacks to, or which triangles are listed, provided that the mesh is still accepted.
- Giving a part the tolerance that it would have used anyway doesn't change its positions, normals, texture coordinates or listed triangles, with the same proviso.
- Each code is in the bits that "The buffers" gives, and positions and texture coordinates unpack by its formula, in 32-bit floats. `unpack_into` gives just what `unpack` does.

**Proved of moved seams,** for any mesh that `pack` returns
- An entry is listed just if that part moves that vertex, and no earlier vertex of the same part. The entries are in order, and each is there once. Where a grid puts a position is worked out by the packer's own rounding.
- A part has an entry just when its step isn't that of its own tolerance.
- It's only tested that taking parts out, or adding them, changes no part but those listed as moved by them. That's what the table for patches rests on.

**Partly proved: damaged triangles and broken frames.** One function judges a triangle, and another judges a frame. It's only tested that their verdicts are right, and that includes not refusing a sound frame. This much is proved:
- Every triangle and frame is judged by the values that it really unpacks to.
- `damaged` has just the triangles that were judged damaged, in order, and each once.
- A mesh is only accepted if every frame was judged sound. If it's refused for a frame, the first in that part to be judged broken is named.
- Most triangles are cleared by a quick estimate. Its rounding error is bounded, but it's only tested that it measures the right edges, and that they're short enough for that bound.

**Proved of refusals**
- A mesh is always refused for a bad tolerance (its own or a part's), list length, vertex count or index, or for tangents with no normals. Any other refusal names a vertex.
- A normal or a tangent that's zero or isn't finite is never accepted, and nor is a handedness that isn't 1 or -1.
- A part is only named if the mesh's tolerances are good and every part before it can be packed.
- What a refusal names really has that fault. For three of the faults, that means only this:
  - **"Too far":** the vertex is at least 2^24 steps from another in its part. A step is at least 0.577 of any tolerance below 1e31. It's only tested that the stray is named, and not a vertex that it's far from.
  - **"Shared with part N, which is tighter":** that's the part that moves the vertex, and at its step the vertex's own part is too wide for 24 bits or has a position that rounds to infinity. It's only tested that the last never happens, and that the first vertex to need the step is named. The parts might still have met at some other point, which `pack` doesn't look for.
  - **"Needs more than 24 bits":** the normal or tangent misses its tolerance at 24 bits, by the packer's own measure of angles. Another width might happen to hit it.

**Proved of saving, and of crashes**
- `PackedPart.load` gives back exactly the part that `save` was given.
- If any one byte of what `save` returned has changed, `load` returns none.
- `save`, `load` and `part.unpack()` never panic, and an unpacked part's triangles only name vertices that it has. That holds even for a forged file, or a damaged one with no checksum.
- No index, shift or sum in the package goes out of range.
- Packing one part always ends, and can only panic at the rounding check. That's only tested of `pack` as a whole, which also finds the positions that parts share, and spreads the parts over the cores.

**Also only tested,** by hand and on generated meshes, mostly against plain versions in tests/
- A position or texture coordinate that isn't finite, or a part that's too wide, is refused before it can fail the rounding check.
- A value's grid point is the nearest one. The rounding check finds that point by the same code as the packer.
- The formula for positions and texture coordinates never rounds, so a shader that fuses its multiply and add gets the same values.
- Each normal and tangent comes back with length 1, and by its formula in "The buffers".
- Among the tolerances, and within a part, faults are reported in the order that NOTES.md gives.
- Zero comes back with one sign, so shared positions are the same bit for bit.
- The widths are the fewest bits that hold a part's offsets, and a buffer's spare bits are zeros.
- In a part that's too wide, the vertex that's named is the farthest from the median.
- A saved part doesn't load if it's cut short, runs on, is half patched or has several bytes overwritten. The odds of one in four billion are those of any CRC-32, and aren't measured.
- `bytes.encode` and `bytes.try_decode` keep a part as it was, and files from earlier releases still load.
- A part with no tangents or light-map coordinates saves to the bytes that it did before.
- A mesh in which no part has its own tolerance saves to the bytes that it did before. Giving a part the tolerance that it would have used anyway leaves its packed part the same.
- Real threads give the same answers, saved bytes, refusals, and order of damage and of moved seams. The scripts in test/ try that.
