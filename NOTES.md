# Notes

## Open questions
There are none.

## Rules that must always hold
1. Vertices that shared a position before packing share exactly the same position afterward, even across parts.
2. My parts, vertices and triangles stay in their order, and no vertex index changes.
3. Every position, normal and texture coordinate comes back within its tolerance.
4. A mesh is refused only for a real fault, and the refusal names the vertex, triangle or tolerance that has it.
5. Every triangle that collapsed or flipped is listed, and no other is.
6. No mesh crashes the packer, and no saved data crashes the unpacker.
7. A part that I save loads back exactly as it was.
8. If any one byte of a newly saved part has changed, it doesn't load.
9. Every part that an earlier release saved still loads, with the same values.

## Other rules
- "Surface directions" are normals. A vertex has at most one normal and one pair of texture coordinates.
- A code has 24 bits at most, and a mesh that needs more is refused.
- The step follows from the tolerance alone, never from a coarser grid that the data happens to lie on. Nor is a normal given fewer bits because they happen to hit it.
- A triangle has collapsed only if its area is now exactly zero.
- A triangle that turns by a right angle has flipped.
- A triangle that had no area isn't listed, even if it gains some.
- Only positions are judged for damage.
- A T-junction is neither sealed nor listed.
- A normal of any length but zero is accepted, and comes back with length 1.
- A vertex that no triangle uses is packed, and can be refused, like any other.
- A coordinate halfway between two grid lines goes to the even one, so mirrored positions stay mirrored. -0 comes back as 0.
- A part that's wider than the largest 32-bit float (3.4e38) is refused at any tolerance, since its offsets would unpack to infinity.
- If a part is too wide, the vertex that's named is the one farthest from the median on the first axis that doesn't fit. Of several that are equally far, it's the first.
- A refusal reports one fault: a bad tolerance if there is one, and otherwise one in the first part that has any.
- Only `PackedPart.load` opens what `save` wrote. `bytes.try_decode` rejects it, and so does an earlier release's `load`.
- `save` gives the same bytes for the same part, on any number of cores.
- `bytes.encode` keeps its format, since callers that have recorded their saved types would otherwise stop compiling.
