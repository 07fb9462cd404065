# Notes

## Open questions
None.

## Rules that must always hold
1. Vertices that shared a position before packing share exactly the same position afterward, even across parts.
2. My parts, vertices and triangles stay in their order, and no vertex index changes.
3. Every position, normal, tangent, texture coordinate and light-map coordinate comes back at its own vertex, within its tolerance, and no handedness changes. A position's tolerance is its part's own, or the mesh's if the part has none.
4. A mesh is refused only for a real fault, and the refusal names the vertex, triangle or tolerance that has it.
5. Every triangle that collapsed or flipped is listed, and no other is.
6. No mesh crashes the packer, and no saved data crashes the unpacker.
7. A part that I save loads back exactly as it was.
8. If any one byte of a newly saved part has changed, it doesn't load.
9. Every part that an earlier release saved still loads, with the same values, and with no tangents or light-map coordinates.
10. No vertex of a mesh that's accepted has a broken frame. A frame is broken if the cross product of the normal and the tangent is zero as given or as unpacked, or if those two are a right angle or more apart.
11. Adding tangents or light-map coordinates never changes what the rest of an accepted mesh unpacks to, or which triangles are listed.
12. A part with neither of those kinds saves to the very bytes that it did before they were added.
13. A mesh in which no part has its own tolerance keeps the answers, saved bytes and speed that it had before parts could have one.
14. Giving a part the very tolerance that it would have used anyway changes no answer.
15. A part has an entry among the moved seams just when its step isn't that of its own tolerance.
16. If I take a part out of an accepted mesh, and the rest is accepted, only the parts listed as moved by it can change.

## Other rules
- "Surface directions" are normals and tangents. A vertex has at most one value of each kind.
- A tangent's direction follows every rule of normals, and a light-map coordinate every rule of texture coordinates.
- A code has 24 bits at most, and a mesh that needs more is refused.
- A position that several parts have goes to its nearest point on the grid of the tightest of their tolerances. Every other position stays on its own part's grid.
- A part has the step of its own tolerance, unless a position that it shares goes somewhere other than its own grid would put it. Then it has the step of the tightest tolerance that moves one so.
- If a part fits 24 bits at its own step but not at that finer one, the mesh is refused, and the first vertex that needs that step is named, with the part that moves it. This comes right after the part's other faults of position.
- A `TightSeam` that a program builds without `moved_by` says "a tighter part" in place of its number. One from `pack` always has it.
- A step always follows from a tolerance, never from a coarser grid that the data happens to lie on. Nor is a normal given fewer bits because they happen to hit it.
- A triangle has collapsed only if its area is now exactly zero.
- A triangle that turns by a right angle has flipped.
- A triangle that had no area isn't listed, even if it gains some.
- Only positions are judged for damage.
- A T-junction is neither sealed nor listed.
- A normal of any length but zero is accepted, and comes back with length 1.
- A vertex that no triangle uses is packed, and can be refused, like any other.
- A coordinate halfway between two grid lines goes to the even one, so mirrored positions stay mirrored. -0 comes back as 0.
- A part that's wider than the largest 32-bit float (3.4e38) is refused at any tolerance, since its offsets would unpack to infinity.
- If a part is too wide, the vertex that's named is the one farthest from the median on the first axis that doesn't fit. Of several that are equally far, it's the first.
- A refusal reports one fault: a bad tolerance of the mesh's if there is one, and otherwise one in the first part that has any. A part's own bad tolerance is its first fault, and never gets a part that it touches refused.
- Among the tolerances, and within a part, the tangents' faults come after those of the positions, normals, texture coordinates and triangles, and the light-map coordinates' come last. That includes a list of the wrong length.
- The tangents' faults come in this order: no normals; a list of the wrong length; the first vertex whose direction isn't finite, is zero or has a bad handedness, in that order; the first that needs more than 24 bits; and the first broken frame.
- A frame that isn't broken is accepted, however narrow it is.
- Only `PackedPart.load` opens what `save` wrote. `bytes.try_decode` rejects it, and so does the `load` of a release from before the checksum.
- A stored part that has tangents but no normals doesn't load.
- The moved seams are in no part's bytes. A program's own saved type that holds a whole `PackedMesh` keeps them, as it does the damaged triangles, and one that it saved before there was a list loads with an empty one.
- `save` gives the same bytes for the same part, on any number of cores.
- A program that packs, stores and unpacks parts goes on compiling, even if it has recorded its saved types. Only a match on every refusal, attribute or fault may need new cases, or a pattern of every field a `..`. The bytes that `bytes.encode` writes may change.
