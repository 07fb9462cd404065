# Notes

## Open questions
None.

## Rules that must always hold
1. Vertices that shared a position before packing share exactly the same position afterward, even across parts.
2. My parts, vertices and triangles stay in their order, and no vertex index changes.
3. Every position, normal, tangent, texture coordinate and light-map coordinate comes back at its own vertex, within its tolerance, and no handedness changes. A position's tolerance is its part's own, or the mesh's if the part has none.
4. A mesh is refused only for a real fault, and the refusal names the vertex, triangle or tolerance that has it.
5. Every triangle that collapsed or flipped is listed, and no other is.
6. No mesh crashes the packer, and no saved data crashes the unpacker.
7. A part that I save loads back exactly as it was.
8. If any one byte of a newly saved part has changed, it doesn't load.
9. A new release costs nothing to those who don't use what it adds.
   - Every part that an earlier release saved loads with the same values, and with no kind of data that it didn't have.
   - Tangents, light-map coordinates and parts' own tolerances leave no trace where they aren't used. A part without the first two has the same saved bytes in every release with a checksum, and a mesh without the last has the same answers and saved bytes, and is no slower. Only what `bytes.encode` writes may change.
   - A program that packs, stores and unpacks parts goes on compiling, even if it has recorded its saved types, apart from the matches and patterns that README.md names.
10. No vertex of a mesh that's accepted has a broken frame. A frame is broken if the cross product of the normal and the tangent is zero as given or as unpacked, or if those two are a right angle or more apart.
11. Adding tangents or light-map coordinates never changes what the rest of an accepted mesh unpacks to, or which triangles are listed.
12. Giving a part the very tolerance that it would have used anyway changes no answer.
13. A part has an entry among the moved seams just when its step isn't that of its own tolerance.
14. If I take a part out of an accepted mesh, and the rest is accepted, only the parts listed as moved by it can change.

## Other rules
- "Surface directions" are normals and tangents. A vertex has at most one value of each kind.
- A tangent's direction follows every rule of normals, and a light-map coordinate every rule of texture coordinates.
- A step always follows from a tolerance, never from a coarser grid that the data happens to lie on. Nor is a normal given fewer bits because they happen to hit it.
- A coordinate halfway between two grid lines goes to the even one, so two mirrored positions that land on the same grid stay mirrored. They may not if a tighter part moves one of them. -0 comes back as 0.
- A triangle has collapsed only if its area is now exactly zero, and has flipped if it turns by a right angle or more. One that had no area isn't listed, even if it gains some.
- A vertex that no triangle uses is packed, and can be refused, like any other.
- If a part is too wide at its own step, the vertex that's named is the one farthest from the median on the first axis that doesn't fit. Of several that are equally far, it's the first. If it's only too wide at a tighter part's step, it's the first vertex that needs that step.
- A refusal reports one fault: a bad tolerance of the mesh's if there is one, and otherwise one in the first part that has any. The tangents' faults come after those of the positions, normals, texture coordinates and triangles, and the light-map coordinates' come last. That goes for tolerances and for lists of the wrong length too.
  - A part's own bad tolerance is its first fault, and never gets a part that it touches refused.
  - Being too wide for a tighter part's step comes right after the part's other faults of position.
  - The tangents' faults come in this order: no normals; a list of the wrong length; the first vertex whose direction isn't finite, is zero or has a bad handedness, in that order; the first that needs more than 24 bits; and the first broken frame.
- A `TightSeam` that a program builds without `moved_by` says "a tighter part" in place of its number. One from `pack` always has it.
- A stored part that has tangents but no normals doesn't load.
- A program's own saved type that holds a whole `PackedMesh` keeps the moved seams, as it does the damaged triangles. One that it saved before there was such a list loads with an empty one.
