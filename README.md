# meshquant
This Stet package makes 3D models smaller without opening cracks between their separately stored parts. You say how far each value may move, and it packs positions, normals, tangents, texture coordinates and light-map coordinates into integers that are just wide enough. The demo's 20-meter asteroid goes from 256 bits a vertex to 85, to within a millimeter.

## Packing a mesh
Make a program with `stet new game tool empty`, and run `stet add PATH/TO/THIS/FOLDER game/meshquant` in its folder. Put this in src/main.stet:

```stet
import game/meshquant { PackedPart, Part, Tolerances }

fn main() {
  // The field and the porch meet along the edge from (0.7, 0, 0) to (0.7, 0, 2.1).
  field = Part {
    positions: [[-900.3, 0.0, 0.0], [0.7, 0.0, 2.1], [0.7, 0.0, 0.0]],
    triangles: [[0, 1, 2]],
  }
  porch = Part {
    positions: [[0.7, 0.0, 0.0], [0.7, 0.0, 2.1], [1.5, 0.0, 0.0]],
    normals: [[0.0, 1.0, 0.0], [0.0, 1.0, 0.0], [0.6, 0.8, 0.0]],
    uvs: [[0.0, 0.0], [0.0, 1.0], [1.0, 0.0]],
    triangles: [[0, 1, 2]],
  }

  // The rock is fine at 20 mm, so it takes 12 fewer bits a vertex than it would at the mesh's 1 mm.
  rock = Part {
    positions: [[10.3, 0.2, 5.1], [10.3, 1.7, 7.4], [14.9, 0.2, 5.1]],
    triangles: [[0, 1, 2]],
    position_tolerance: 0.02,
  }

  mesh = meshquant.pack([field, porch, rock], Tolerances { position: 0.001 })
  Console.print("{mesh.damaged.size} damaged triangles, {mesh.moved_seams.size} moved seams")

  for part in mesh.parts {
    saved = part.save()
    loaded = PackedPart.load(saved) else panic("it was just saved")
    Console.print("{loaded.positions.buffer.widths} bits: {loaded.unpack().positions}")
  }
}
```

`stet run src/main.stet` prints this. The field and the porch have different widths, and still agree exactly on their two shared corners.

```text
0 damaged triangles, 0 moved seams
[20, 0, 12] bits: [[-900.2998, 0, 0], [0.7001953, 0, 2.0996094], [0.7001953, 0, 0]]
[10, 0, 12] bits: [[0.7001953, 0, 0], [0.7001953, 0, 2.0996094], [1.5, 0, 0]]
[9, 7, 8] bits: [[10.296875, 0.203125, 5.09375], [10.296875, 1.703125, 7.40625], [14.90625, 0.203125, 5.09375]]
```

In this package's folder, `stet run demo/main.stet` packs a whole model at three tolerances, and shows a refusal.

### What you give it
A `Part` has `positions` and `triangles`. It may also have `normals`, `uvs`, `tangents` and `light_map_uvs`, each with an item for every position. A normal may have any length but zero, and comes back with length 1. A tangent is such a direction and then a handedness of exactly 1 or -1, as in `[0.8, -0.6, 0.0, 1.0]`. Tangents need normals, but needn't be at right angles to them, and aren't straightened.

| Tolerance | Measures | Default |
|-|-|-|
| `position` | A straight-line distance, in the model's units | None |
| `normal_degrees` | An angle | 1 |
| `uv` | A straight-line distance, where a texture is 1 wide | 1/8192 |
| `tangent_degrees` | An angle | 1 |
| `light_map_uv` | A straight-line distance, where a light map is 1 wide | 1/8192 |

A part's `position_tolerance` replaces the mesh's `position` for that part, and may be looser or tighter. It isn't stored, so an unpacked part has none.

### The calls
- **`pack`** returns the packed `parts`, the `damaged` triangles and the [`moved_seams`](#moved-seams-and-patches). Each damaged triangle has a `part`, a `triangle` number and its `damage`, which is `:collapsed` or `:flipped`, and it stays in its part. Or `pack` fails with a `Refusal` that says where the fault is, as in `part 1, vertex 3: its normal has no length`. It refuses a tolerance that isn't above zero, a value that isn't finite, an index with no vertex, a part that breaks the rules above, and one that passes a [limit](#limits-and-their-cures).
- **`part.unpack()`** returns new lists. To fill memory that you already have, call `unpack_into(edit out)` on a packed part's `positions`, `normals`, `uvs`, `tangents` or `light_map_uvs`, where `out` has an item for each vertex.
- **`part.save()`** returns bytes that end with a CRC-32, and only **`PackedPart.load(saved)`** reads them. It returns none if they're damaged.
- **`bytes.encode` and `bytes.try_decode`** store parts inside a saved type of your own. They're several times slower, take more room and have no checksum. `load` also opens what `bytes.encode` writes for one part.

## Moved seams and patches
Positions snap to a grid, whose step follows from the tolerance. A position that several parts share goes where the tightest of them puts it. If a looser part's own grid would have put it somewhere else, that part's vertex is *moved*. The part that moves it is the one whose tolerance gives the finest step, or the first of several with that step.

A part with a moved vertex is stored at the finest step that moves one. Its other positions stay on its own grid, so its other neighbors don't pay.

Each entry of `mesh.moved_seams` has a `part`, a `vertex` of it, and the part that it's `moved_by`. There's one entry for each such pair of parts, with the first vertex moved so, in order of part and then vertex. `save` doesn't store the list.

For example, give the field and the porch a tolerance of 0.02, and their corner (0.7, 0, 0) unpacks with x = 0.703125. Add a prop with that vertex as part 3, and the corner goes to 0.7001953 in both. The list then has the field's vertex 2 and the porch's vertex 0, each moved by part 3. A patch that adds the prop has to ship both of them too, since with only one it leaves a crack of 2.9 mm.

To make a patch, pack the whole level as it will be afterward, with the same `Tolerances`, and ship these parts from that mesh:

| If the patch | Ship |
|-|-|
| Adds a part | That part, and each that the new list has as moved by it |
| Takes a part out | Each that the old list has as moved by it |
| Changes a part's positions or its tolerance | That part, and each that either list has as moved by it |

No other part changes. For the old list, keep the one from when you shipped the level, or pack that level again. Each list numbers the parts as its own call had them.

## Limits, and their cures
**These get a mesh refused.**
- **A value needs more than 24 bits.** A part can span at least 9.6 million tolerances, but never more than the largest 32-bit float (3.4e38). Split a wider part, or loosen the tolerance. A normal or a tangent can only need more at a tolerance below about 0.000015 degrees.
- **A part is too wide at a tighter neighbor's step.** So loosening a part can get a mesh refused, if it's near 24 bits wide and touches a tighter one. The floor (0, 0.1, 0), (0, 0.1, 3), (16383.995, 0.1, 0) is accepted at 0.001, with a prop at 0.001 on its first vertex. Give the floor 0.02, and the mesh is refused. The refusal names the vertex and the part that moves it. Cut off the strip along the seam as a part of its own, or undo the loosening.
- **A vertex's frame breaks.** That means that the cross product of its normal and its tangent is zero, as given or as unpacked, or turns by a right angle or more. Finer tolerances can mend one that wasn't zero to begin with. Any other frame is accepted, even one that's narrower than a shader's own rounding.

**This is listed in `moved_seams`.**
- **A moved part loses its saving, and can be larger and less exact than if it weren't loose.** The flat floor (0, 0.1, 0), (0, 0.1, 3), (3, 0.1, 0) has widths 12, 0 and 12 at 0.001. At 0.02, with a prop at 0.001 on its first vertex, it has 12, 3 and 12, and that corner is 5.9 mm above the others. The cures are those for a part that's too wide at its neighbor's step, and cutting off the strip keeps most of the saving.

**These happen without warning.**
- **A T-junction can open.** Only shared vertices are sealed, so one in the middle of another triangle's edge can move off that edge. Give both sides the vertex.
- **A seam that's only nearly shared can open wide.** Only equal positions are shared (0 and -0 are equal). Edges at x = 0.7 and x = 0.70000005 happen to meet at a tolerance of 1 mm, but are 2.9 mm apart if one side has 20 mm. Weld nearly equal vertices before packing.
- **Parts that are packed by separate calls can crack.** They stay sealed if the tightest tolerance at each shared position is the same in both calls. Where parts with different tolerances meet, pack all that meet there in one call.
- **Two close surfaces can swap places.** At 20 mm, a floor at y = 0.008 unpacks to 0.0156, which hides a rug at y = 0.012 that has 1 mm. Keep them farther apart than the sum of their tolerances.
- **A triangle's texture or light-map coordinates can collapse,** since only positions are judged for damage. Use a finer tolerance for them.
- **A file can load with wrong values.** Damage to more than one byte passes the checksum about once in four billion times, and a forged file can always pass it. With no checksum, most damage gets through, and may load as NaNs. Store parts by `save`, and sign any file that someone might forge.

## The buffers
A packed part has a buffer for each kind of data, with a `count`, `widths` and `bytes`. Each vertex has an unsigned code for each width, with no gaps and lowest bit first. Vertex `i` starts at bit `i * stride()`, where the stride is the sum of the widths, and at least 1. The bytes are whole 32-bit words with two to spare, so a shader can read two words wherever a code starts. `buffer.codes(i)` returns one vertex's codes.

**Positions, texture coordinates and light-map coordinates** have a width for each axis of each part.

    value[axis] = origin[axis] + code[axis] * step

The step is a power of two, and the origin lies on its grid. So this formula never rounds in 32-bit floats, and that's what keeps the seams shut. Work it out before any transform, since folding the origin into a part's matrix rounds differently for each part. Read the positions' step from each part. The other two kinds each have one step for the whole mesh.

**Normals** have one width for the whole mesh.

    radius = 2^(width - 1) - 1
    x = code[0] - radius,  y = code[1] - radius,  z = radius - |x| - |y|
    if z < 0, move x and y toward zero by |z| each
    normal = normalize(x, y, z)

**Tangents** have a width of their own for the first two codes, and one bit for the third.

    tangent = the formula for a normal, with the tangents' width and codes
    handedness = 1 - 2 * code[2]
    bitangent = cross(normal, tangent) * handedness

## Speed
These times are for a level of 2,000 parts, with 5 million vertices and 9 million triangles, on a shared Xeon server with AVX-512. With only AVX2, unpacking takes up to twice as long. "Lit" adds tangents and light-map coordinates.

| For the whole level | Four cores | One core | Lit, four cores | Lit, one core |
|-|-|-|-|-|
| `pack` | 65 ms | 197 ms | 108 ms | 376 ms |
| `save` | 55 ms | 58 ms | 65 ms | 79 ms |
| `load` | 22 ms | 31 ms | 28 ms | 41 ms |
| `unpack`, of parts that aren't kept | 16 ms | 21 ms | 33 ms | 40 ms |
| `unpack_into` | 12 ms | 19 ms | 24 ms | 39 ms |

The level saves to 83 MB, or 110 MB if it's lit. With its ground at 20 mm it saves to 81 MB, but `pack` has to find the shared positions, and takes 140 to 390 ms on four cores.

Large jobs use the idle cores, and give the same answers and saved bytes on any number of them. `STET_CORES` limits how many are used. To time your machine, run `stet build bench/stream.stet -o tmp/stream && tmp/stream 5`, and add `--lit` or `--hills` (the looser ground) for the other levels.

## What's proved, and what's only tested
`stet prove --thorough` checks the proofs, and `stet test --thorough --scripts` runs the tests. What's said here of texture coordinates holds for light-map coordinates too. Running out of memory is left out.

### Checked on every call
- As `pack` stores each position and texture coordinate, it checks that the value will unpack to its grid point, within its tolerance, and panics if not. This is *the rounding check*.
- At a tolerance that 24 bits can't always meet, each normal or tangent is unpacked and measured, and the mesh is refused if one misses.
- `unpack_into` panics unless it's given room for exactly the buffer's vertices, and `codes` unless it's given a vertex that exists.

### Proved
**The seal and the tolerances** are proved from the rounding check, for any mesh that `pack` returns.
- Vertices that shared a position still share one, in one part or across parts. So they do across calls, if the tightest tolerance at that position is the same in both.
- Each position and texture coordinate comes back at its own vertex, within its tolerance, as measured in 64-bit floats.
- Each position lands on the finest grid of any part that has it, and each part has the step that "Moved seams and patches" gives.
- `moved_seams` has just the entries that it should, in order. A part has an entry just when its step isn't that of its own tolerance.

**The other values** are proved to stay in place.
- Parts, triangles and indices stay as they were, and each part keeps its number of values of each kind.
- Each normal comes back at its own vertex, as it would if it were packed alone. Each tangent keeps its handedness, and gets the direction that a normal would at that tolerance.
- A part's positions, normals, texture coordinates and listed triangles don't change if you add tangents or a light map, or give it the tolerance that it would have used anyway, provided that the mesh is still accepted.
- Each code is in the bits that "The buffers" gives, and positions and texture coordinates unpack by its formula. `unpack_into` gives just what `unpack` does.

**Damage and frames** are proved to be reported as they're judged. One function judges a triangle and another a frame, and each is given the values that really unpack.
- `damaged` has just the triangles that were judged damaged, in order, and each once.
- A mesh is only accepted if every frame was judged sound. A refusal for a frame names the first in that part to be judged broken.

**Refusals** are proved to be justified.
- A mesh is always refused for a bad tolerance, list length, vertex count, index or handedness, for tangents with no normals, and for a normal or a tangent that's zero or isn't finite. Any other refusal names a vertex.
- A part is only named if the mesh's tolerances are good and every part before it can be packed.
- What a refusal names really has that fault. For three of the faults, that means only this:
  - **"Too far":** the vertex is at least 2^24 steps from another in its part. A step is at least 0.577 of any tolerance below 1e31.
  - **"Shared with part N, which is tighter":** that part moves the vertex, and at its step the vertex's own part is too wide or has a position that rounds to infinity. The parts might still have met at some other point, which `pack` doesn't look for.
  - **"Needs more than 24 bits":** the direction misses its tolerance at 24 bits, by the packer's own measure of angles. Another width might happen to hit it.

**Saving** is proved to be exact, and reading to be safe.
- `load` gives back exactly the part that `save` was given, and returns none if any one byte has changed.
- `save`, `load` and `part.unpack()` never panic, even on a forged file, and an unpacked part's triangles only name vertices that it has.
- No index, shift or sum in the package goes out of range. Packing one part always ends, and can only panic at the rounding check.

### Only tested
These are tried by hand and on generated meshes, mostly against the plain versions in tests/plain.tests.
- No mesh fails the rounding check, or makes `pack` as a whole panic or hang.
- A value's grid point is the nearest one. The rounding check and the proofs find that point by the packer's own code.
- The formula for positions and texture coordinates never rounds, so a shader that fuses its multiply and add gets the same values. Zero comes back with one sign.
- Normals and tangents come back within their tolerances, with length 1, and by their formulas.
- Triangles and frames are judged rightly, so no sound frame is refused. The rounding error of the quick test that clears most triangles has a proved bound, but it's only tested that the bound applies to the edges that it's given.
- Adding or removing parts changes only those listed as moved by them, which is what the table for patches rests on.
- A refusal picks the fault and the vertex that NOTES.md says, and no seam is refused for a position that rounds to infinity.
- The widths are the fewest bits that hold a part's offsets, and a buffer's spare bits are zeros. Giving a part the tolerance that it would have used anyway changes none of its bytes.
- A saved part doesn't load if it's cut short, runs on, is half patched or has several bytes overwritten. The odds of one in four billion are those of any CRC-32, and aren't measured.
- `bytes.encode` and `bytes.try_decode` keep a part as it was.
- Earlier releases' files still load, and parts that use none of the later features keep their saved bytes.
- Real threads give the same answers, refusals and saved bytes.

## If you used an earlier release
The package gained `save`, then its checksum, then tangents and light maps, and then parts' own tolerances.
- **Every old file still loads.** To protect one that has no checksum, load it and save it again.
- **An old `load` opens a new file** if its release has the checksum, and knows each kind of data in the part. A part's own tolerance makes no difference. A release from before tangents can't read what `bytes.encode` now writes.
- **Old programs still compile,** with two exceptions. A match on every `Refusal`, `Attribute` or `Fault` may need new cases. A pattern that lists every field of `Part`, `PackedPart`, `PackedMesh`, `Tolerances` or `TightSeam` needs the new ones, or a `..`.
