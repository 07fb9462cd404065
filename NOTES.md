# Notes

## Open questions
SPEC.md is silent on these. Each says what the package does until the owner decides.
- **Do "surface directions" include tangents?** They're taken to be normals. A vertex has at most one normal and one pair of texture coordinates.
- **How wide may a "narrow integer" be?** 24 bits, which is the most that a 32-bit float holds exactly. With more, a shader would round, and could open a seam. A mesh that needs more is refused.
- **Has a triangle flipped if it turns by exactly a right angle?** Yes, since it no longer faces the side that it did.
- **Is a triangle listed if it had no area to begin with?** No, since it had no area to lose and no side to face.
- **Is a triangle listed if only its texture coordinates collapsed or flipped?** No, only positions are judged. A renderer that works out tangents from such a triangle would divide by zero.
- **Should a T-junction stay sealed?** It doesn't, since only shared vertices are. A vertex in the middle of another triangle's edge can move off that edge, and nothing is listed. `pack` could list such vertices, at the cost of a search.
- **Should `load` notice damaged values?** It doesn't. Most flipped bits load as a wrong value, and one in a step or an origin moves the whole part. A checksum would catch them, at the cost of a new format and slower loading.
- **Should widths follow the data as well as the tolerances?** They don't. A part that happens to lie on a coarser grid takes no fewer bits, and is still refused if it spans 2^24 steps. Likewise the normal (1, 1, 1) is refused at 0.000001 degrees, though 3 bits would hold it. Trying coarser grids would accept these, but parts would no longer all have one step.
- **May `bytes.encode` of a part change to the fast format?** Not for now. Callers that have recorded their saved types would stop compiling until they ran `stet accept` with `PackedPart:same`. So it writes what it always has, and a caller gets the faster loading by changing to `save` and `load`.

## Rules that must always hold
1. Vertices that shared a position before packing share exactly the same position afterward, even across parts.
2. My parts, vertices and triangles stay in their order, and no vertex index changes.
3. Every position, normal and texture coordinate comes back within its tolerance.
4. A mesh is refused only for a real fault, and the refusal names the vertex, triangle or tolerance that has it.
5. Every triangle that collapsed or flipped is listed, and no other is.
6. No mesh crashes the packer, and no saved data crashes the unpacker.

## Other rules
- A triangle has collapsed only if its area is now exactly zero.
- A normal of any length but zero is accepted, and comes back with length 1.
- A vertex that no triangle uses is packed, and can be refused, like any other.
- A coordinate halfway between two grid lines goes to the even one, so mirrored positions stay mirrored. -0 comes back as 0.
- A part that's wider than the largest 32-bit float (3.4e38) is refused at any tolerance, since its offsets would unpack to infinity.
- If a part is too wide, the vertex that's named is the one farthest from the median on the first axis that doesn't fit. Of several that are equally far, it's the first.
- A refusal reports one fault: a bad tolerance if there is one, and otherwise one in the first part that has any.
- Only `PackedPart.load` opens what `save` wrote. `bytes.try_decode` rejects it, so the first release can't read it.
