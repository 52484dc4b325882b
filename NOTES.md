# Notes

## Open questions about the spec
- **Who turns a fluid into speeds?** The exhibit does, on every step. It gives each form a rate and
  the fluid a saturation. The library only decides from the saturation whether faces move out or in.
- **What counts as a change of conditions?** The exhibit gives each fluid a label, and a new band
  begins when the label changes. So a slider that moves a little on every frame needn't make a band
  on every frame.
- **What follows when the whole crystal dissolves?** It stays gone, since there's nothing left to
  grow on. The exhibit starts a new seed.
- **Does a speck count as a band?** A band that grew on only some faces, and has since been covered,
  can be cut away from the side until just its last edge is left. No face is then near where the
  band began or ended, so a sliver about a picometer wide may still be listed, despite rule 4. So
  may one that grew where a cut or a still face just touches it. A sliver is too small to draw, but
  it would be in a legend, and it can come first in a face's list. Leaving out whatever is narrower
  than the margin would end this, but would also hide bands that really grew that thin.
- **Does a speck count as a face?** A step that ends just as a face shrinks to nothing can leave it
  a few picometers wide, as round numbers sometimes do. It does bound the solid, so it's listed. The
  alternative is to leave out every face that cuts in by less than the margin.
- **Will a crystal travel far?** One that grows at one end and dissolves at the other still keeps
  the bands that it has left behind. They're never shown, but 100,000 of them, or 11 m of travel,
  add about 4 ms to a dissolving step. Forgetting them would mean restating the proofs about labels.

## Rules that must always hold
1. The solid is closed and convex, and every edge is shared by exactly two faces.
2. A face is shown only while it bounds the solid. One that touches it along an edge or at a corner
   isn't shown.
3. Growth never changes an inner band.
4. A band that has dissolved is never shown again, however the time was divided into steps. What
   grows in its place is banded by the new fluid. A crystal that dissolves by its whole size is
   gone.
5. Faces that are alike by symmetry stay alike, however long the crystal grows.
6. A step that's refused leaves the crystal as it was.
7. Rounding doesn't bring back a face that has vanished, however slowly the crystal changes.
   README.md has the one exception, which is a knife edge.
8. A slice that lies in a face shows that face from outside, and nothing from inside.
9. Growing and dissolving in one place, over and over, doesn't make a crystal slower or fill memory.

## Other rules that a user would notice
- A face that has vanished waits at its corner or edge, and comes back as soon as it's slow enough.
  In a weak fluid it can cut in from there, so corners and edges may dissolve first.
- A face is shown however small it is. One that's on the point of vanishing may be picometers wide,
  so a list of faces for visitors should go by `area`.
- A rate of 0 holds a face still. No rate is negative, so one step never both grows and dissolves.
- Neighboring bands with the same label are shown as one. A band has one label all the way round, so
  there's no zoning by sector.
- Miller indices are reduced, so (200) is (100). Two forms with the same faces are refused.
- A symmetry that doesn't fit the cell, such as a five-fold axis, is refused. So are forms that
  don't enclose a solid, and a cell with under a millionth of the volume of a cube on its longest
  edge.
