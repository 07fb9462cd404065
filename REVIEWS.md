# Reviews

## 2027-01-07, of 4e4abf4 (a part's own position tolerance)
**No bug found.** There are gaps for the owner to decide, below.

### What I tried
All of it went through an optimized program that adds the package as a user would.
- **40,000 generated meshes, against a separate model in exact arithmetic.** They had mixed tolerances, shared positions, steps from 2^-149 to 2^104, spans at the edge of 24 bits, ties, -0, slivers and empty parts. The seal, tolerances, steps, widths, positions' formula, damaged triangles, refusals of positions and accepted frames all agreed. About 20,000 of the parts had to meet a tighter one.
- **Changing one thing.** Reversing the parts, or giving each the tolerance that it had anyway, changes no packed part. Nine terrain tiles at four tolerances get the same answers on one core and on four.
- **Four earlier releases, built from the history.** What they store still loads with the same values. The two with a checksum save the same bytes as today's, and the last one loads parts that had their own tolerance. A program with `Part` and `PackedPart` in its recorded saved types still compiles.
- **100,000 damaged files and 300,000 forged or unchecked ones.** No damaged file with a checksum loaded, and nothing panicked.
- **Size.** Two million vertices pack in under a second when they're one mesh twice at two tolerances, or all one point, or at 200 tolerances. The slowest was 3 seconds, for four million triangles with no area. With no part tolerances, 500,000 one-triangle parts take 10 to 20% longer than in the last release (about 0.1 µs a part), and two large parts about as long.
- README.md's example and the demo run, and its level's saved sizes and four-core times are about right.

### For the owner to decide
README.md or NOTES.md allows each of these, and I saw each happen. The mesh's tolerance is 0.001.
1. **A match on every `Refusal` no longer compiles.** One that lists the last release's six cases now gets `match-gap`. The ticket says that today's programs still compile, and only excuses patterns of fields. NOTES.md asks about this, but README.md doesn't warn of it.
2. **A patch can crack a seam without warning.** Two parts at 0.02 and a prop at 0.001 share (0.7, 0, 0), and all unpack it with x = 0.7001953. Pack the two again, unchanged but without the prop, and both give 0.703125. So a patch that adds or removes a prop has to ship every part that it touches, and nothing says which those are.
3. **One shared vertex costs a loose part all of its saving, without warning.** README.md's field has widths 16, 0 and 8 at 0.02. If a part at 0.001 has its corner (0.7, 0, 0), it has 20, 0 and 12, even if none of that part's triangles uses the vertex. Hills that touch props are the ticket's own example.
4. **One shared vertex can get a mesh refused, even where it could be sealed.** Take the ticket's ridge at 0.02, move its first vertex to (100.0009, 50, 900), and give a small part at 0.001 that vertex too. The mesh is refused, though (100, 50, 900) is on both grids and within both tolerances. The refusal doesn't name the tighter part.
5. **A T-junction opens without being listed,** and looser parts make the gap wider. At 0.02, (1, 0.008, 0) ends up 7.8 mm off the edge from (0, 0, 0) to (2, 0.016, 0).
6. **Only positions are judged for damage.** Texture or light-map coordinates (0, 0), (0, 0.00001) and (0.00001, 0) all unpack to (0, 0), and nothing is listed.
7. **A file from before the checksum can load wrong.** With one bit flipped in its origin, the porch's positions load with x = 2.4e38.

## 2027-01-07, of 532457f (a second look at the same code)
**No bug found.** There are seven more gaps for the owner to decide, below.

### What I tried
The review above was mostly of positions, on one kind of machine. I looked at the other kinds of data, other builds and other callers, through programs that add the package as a user would.
- **460,000 normals, at every width from 2 to 24 bits,** each at the tightest tolerance that gets that width. They included the directions farthest from any code, the folds, and lengths from 1e-45 to 3e38. All came back within tolerance (the worst used 99.997% of it), and by README.md's formula. So did those of 30,000 more that were accepted at tolerances too fine for 24 bits to promise.
- **60,000 frames, most of them narrow, against exact arithmetic.** The 24,000 that were refused were just the broken ones.
- **460,000 texture and light-map coordinates in 2,500 meshes, against exact arithmetic.** I read them from the saved bytes as a shader would. Steps, widths, nearest grid points, spare bits, the sign of zero and the checksum all agreed, and so did the damaged triangles. Each of 5,160 NaNs and infinities, put at every vertex of every kind of data, was named rightly.
- **Other builds.** All of that gives the same answers and saved bytes with AVX-512, with only AVX2, with `--dev` or `--min`, as JavaScript and as Wasm. (Node 22's own WASI crashed on three Wasm runs, but not with `--no-turbo-fast-api-calls`, or with its reads and writes replaced.) I couldn't build for ARM here.
- **Several callers at once:** 64 tasks, and eight threads of a C program, half of them flushing tiny floats to zero. All got the same bytes.
- **Size.** A part of 18 million vertices, with its triangles in order or shuffled, and one whose buffer has over 2^32 bits, each pack in under 3 seconds and load back equal from both stored forms.
- **Programs written for the last release** still build if they write parts as JSON, pack in a constant or export to C, and one with a claim about its packed positions still releases. `stet release` passes on the package itself.
- Packing what was unpacked gives the same normals again. README.md's advice to cut off the strip along a seam works.

### For the owner to decide
I saw each of these happen, and none breaks a rule as it's meant. The mesh's tolerance is 0.001, and the numbers go on from the list above.

8. **Loosening a part can make it larger, as well as less exact.** README.md only says that it loses its saving. Take the flat floor (0, 0.1, 0), (0, 0.1, 3), (3, 0.1, 0), with a prop that has its first vertex. It has widths 12, 0 and 12. At its own 0.02 it has 12, 3 and 12, and is no longer flat: the shared corner is 5.9 mm above the others. A floor of 4.8 million vertices goes from 68.1 MB to 69.9 MB in this way.
9. **Loosening a part can get an accepted mesh refused.** Move that floor's last vertex to (16383.995, 0.1, 0). The mesh is accepted with the floor at 0.001, and the floor alone is accepted at 0.02. With the floor at 0.02 beside the prop, it's refused as too wide for the tighter tolerance, which it has just fitted.
10. **A seam that's off by one float's last bit opens once its sides have different tolerances.** Exporters that transform each part by itself leave such seams. Edges at x = 0.7 and x = 0.70000005 both unpack to 0.7001953 today. Give the right-hand part 0.02, and its edge goes to 0.703125. That's a crack of 2.9 mm, and nothing is listed.
11. **A loose part can swallow a tight one that lies on it.** A rug at y = 0.012 is over a floor at y = 0.008, with no vertex shared. With the floor at 0.02, the floor unpacks to 0.0156 and the rug to 0.0117, so the rug is hidden. With one tolerance, rounding never swaps two heights.
12. **A mirrored part doesn't stay mirrored if a tighter part touches one side.** NOTES.md says that mirrored positions stay mirrored, though it's speaking of ties. At 0.02, (0.7, 0, 0) and (-0.7, 0, 0) unpack with x = 0.7001953 and -0.703125 if a prop has the first.
13. **An accepted frame's bitangent can turn by nearly a right angle.** At the default 1 degree, the normal (-0.73, 0.99, 0.62) and the tangent (-0.72, 0.99, 0.61, 1) are accepted, and their cross product turns by 87 degrees. NOTES.md allows that, but such a vertex is lit wrongly without warning.
14. **A wrapper can't hand refusals or damaged triangles to Python as they are.** An `export fn` that fails with `Refusal`, or returns `DamagedTriangle`s, gets `not-exportable`, which names `Fault` or `Damage`. Rust rejects `Refusal` too, and C takes it. The last release did the same with `Refusal`, and README.md only promises callers in Stet.
