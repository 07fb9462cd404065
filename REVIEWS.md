# Reviews

## 2027-01-07, of 4e4abf4 (a part's own position tolerance)
**No bug found.** There are gaps for the owner to decide, below.

### What I tried
All of it went through an optimized program that adds the package as a user would.
- **40,000 generated meshes, against a separate model in exact arithmetic.** They had mixed tolerances, shared positions, steps from 2^-149 to 2^104, spans at the edge of 24 bits, ties, -0, slivers and empty parts. The seal, tolerances, steps, widths, positions' formula, damaged triangles, refusals of positions and accepted frames all agreed. About 20,000 of the parts had to meet a tighter one.
- **Changing one thing.** Reversing the parts, or giving each the tolerance that it had anyway, changes no packed part. Nine terrain tiles at four tolerances get the same answers on one core and on four.
- **Four earlier releases, built from the history.** What they store still loads with the same values. The two with a checksum save the same bytes as today's, and the last one loads parts that had their own tolerance. A program with `Part` and `PackedPart` in its recorded saved types still compiles.
- **100,000 damaged files and 300,000 forged or unchecked ones.** No damaged file with a checksum loaded, and nothing panicked.
- **Size.** Two million vertices pack in under a second when they're one mesh twice at two tolerances, or all one point, or at 200 tolerances. The slowest was 3 seconds, for four million triangles with no area. With no part tolerances, 500,000 one-triangle parts take 10 to 20% longer than in the last release (about 0.1 µs a part), and two large parts about as long.
- README.md's example and the demo run, and its level's saved sizes and four-core times are about right.

### For the owner to decide
README.md or NOTES.md allows each of these, and I saw each happen. The mesh's tolerance is 0.001.
1. **A match on every `Refusal` no longer compiles.** One that lists the last release's six cases now gets `match-gap`. The ticket says that today's programs still compile, and only excuses patterns of fields. NOTES.md asks about this, but README.md doesn't warn of it.
2. **A patch can crack a seam without warning.** Two parts at 0.02 and a prop at 0.001 share (0.7, 0, 0), and all unpack it with x = 0.7001953. Pack the two again, unchanged but without the prop, and both give 0.703125. So a patch that adds or removes a prop has to ship every part that it touches, and nothing says which those are.
3. **One shared vertex costs a loose part all of its saving, without warning.** README.md's field has widths 16, 0 and 8 at 0.02. If a part at 0.001 has its corner (0.7, 0, 0), it has 20, 0 and 12, even if none of that part's triangles uses the vertex. Hills that touch props are the ticket's own example.
4. **One shared vertex can get a mesh refused, even where it could be sealed.** Take the ticket's ridge at 0.02, move its first vertex to (100.0009, 50, 900), and give a small part at 0.001 that vertex too. The mesh is refused, though (100, 50, 900) is on both grids and within both tolerances. The refusal doesn't name the tighter part.
5. **A T-junction opens without being listed,** and looser parts make the gap wider. At 0.02, (1, 0.008, 0) ends up 7.8 mm off the edge from (0, 0, 0) to (2, 0.016, 0).
6. **Only positions are judged for damage.** Texture or light-map coordinates (0, 0), (0, 0.00001) and (0.00001, 0) all unpack to (0, 0), and nothing is listed.
7. **A file from before the checksum can load wrong.** With one bit flipped in its origin, the porch's positions load with x = 2.4e38.
