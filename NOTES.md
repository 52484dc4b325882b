# Notes

There are no open questions about the spec. README.md explains the words that are used here, such as
*the margin* and *spell*, and has the limits and costs.

## Rules that must always hold
1. The solid is closed and convex, and every edge is shared by exactly two faces. So is a card
   model.
2. A face is shown only while it bounds the solid. One that touches it along an edge or at a corner
   isn't shown.
3. A point keeps its label and its face until it dissolves. So growth never changes an inner band,
   and no later step moves a border by more than the margin.
4. A band that has dissolved is never shown again, however the time was divided into steps. What
   grows in its place is banded by the new fluid. A crystal that dissolves by its whole size is
   gone, and stays gone. The exception is a sliver about a picometer wide, which may still be listed
   where a buried band, or a vanished face's, was cut away from the side, down to its last edge.
5. Faces that are alike by symmetry stay alike, however long the crystal grows, and have alike
   sectors. A card model has all of a form's faces or none.
6. Only a step that's accepted changes the crystal. One that's refused leaves it as it was.
7. A face that has vanished only comes back once the rates make it cut into its corner or edge by
   more than the margin, however the time is divided into steps. Neither rounding nor taking a
   band's last film brings it back. README.md has the one exception, which is a knife edge.
8. A slice that lies in a face shows that face from outside, and nothing from inside.
9. A crystal doesn't get slower or fill memory just by taking more steps. Growing and dissolving in
   one place, over and over, piles up neither bands nor sectors. A spell gives at most one piece per
   face in a cut, and takes no more memory for more frames or a changing saturation. A plain shape
   or slice takes no longer for more spells, nor a card model for more bands.
10. A point belongs to the face whose plane passed it last, even where another face once grew, and
    the seed belongs to no face. A face lays down nothing while it's vanished or held still.
11. Every part of a slice or a face is in exactly one piece, which has the label of its band, but
    for the borders and slivers narrower than the margin. The volumes total the crystal's.
12. Every face with at least the least area in today's shape is on the card model, in its own plane.
    So is one that's short of it by no more than a millionth. A smaller one is left out, unless
    rule 1 or rule 5 needs it, and a vanished face is never on it. A tie between areas goes the same
    way on every frame and at every size of seed, within the limits that README.md gives.

## Other rules that a user would notice
- A face that has vanished waits at its corner or edge, and comes back as soon as it's slow enough.
  In a weak fluid it can cut in from there, so corners and edges may dissolve first.
- A face is shown however small it is. One that's on the point of vanishing may be picometers wide,
  so a list of faces for visitors should go by `area`. A band, a piece or a volume may be such a
  sliver too.
- A rate of 0 holds a face still. No rate is negative, so one step never both grows and dissolves.
- A band has one label all the way round. Neighboring bands with the same label are shown as one,
  but pieces aren't joined like that, so one face may have several with the same label.
- A spell of growth is broken by any step in a weak fluid, or in a strong one with another label or
  other rates, even one too short to move a face. A pause at a saturation of 1 doesn't break it,
  whatever its label and rates. Rates that are all doubled count as other rates, so they cost
  pieces, though no border bends.
- Miller indices are reduced, so (200) is (100). Two forms with the same faces are refused.
- A symmetry that doesn't fit the cell, such as a five-fold axis, is refused. So are forms that
  don't enclose a solid, and a cell with under a millionth of the volume of a cube on its longest
  edge.
