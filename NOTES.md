# Notes

## Open questions about the spec
- **Who turns a fluid into speeds?** The exhibit does, on every step. It gives each form a rate and
  the fluid a saturation. The library only decides from the saturation whether faces move out or in.
- **What counts as a change of conditions?** The exhibit gives each fluid a label, and a new band
  begins when the label changes. So a slider that moves a little on every frame needn't make a band
  on every frame.
- **What follows when the whole crystal dissolves?** It stays gone, since there's nothing left to
  grow on. The exhibit starts a new seed.

## Rules that must always hold
1. The solid is closed and convex, and every edge is shared by exactly two faces. So is a card
   model.
2. A face is shown only while it bounds the solid. One that touches it along an edge or at a corner
   isn't shown.
3. Growth never changes an inner band.
4. A band that has dissolved is never shown again, however the time was divided into steps. What
   grows in its place is banded by the new fluid. A crystal that dissolves by its whole size is
   gone. The exception is a sliver about a picometer wide, which may still be listed where a buried
   band, or a vanished face's, was cut away from the side, down to its last edge.
5. Faces that are alike by symmetry stay alike, however long the crystal grows, and have alike
   sectors. A card model has all of a form's faces or none.
6. A step that's refused leaves the crystal as it was.
7. A face that has vanished only comes back once the rates make it cut into its corner or edge by
   more than the margin, however the time is divided into steps. Neither rounding nor taking a
   band's last film brings it back. README.md has the one exception, which is a knife edge.
8. A slice that lies in a face shows that face from outside, and nothing from inside.
9. Growing and dissolving in one place, over and over, doesn't make a crystal slower or fill memory.
   That goes for its sectors as well as its bands.
10. A point belongs to the face whose plane passed it last, and the seed belongs to no face. A face
    lays down nothing while it's vanished or held still.
11. A point keeps its face and its label until it dissolves. No later step moves a border by more
    than the margin. What grows back belongs to the face that grows it then.
12. Every part of a slice or a face is in exactly one piece, which has the label of its band, but
    for the borders and slivers narrower than the margin. The volumes total the crystal's.
13. Unbroken growth with one label and the same rates gives at most one piece per face in a cut, and
    takes no more memory for more frames or a changing saturation.
14. Sectors don't change or slow a plain shape or slice, however often the rates change.
15. Every face with at least the least area in today's shape is on the card model, in its own plane.
    So is one that's short of it by no more than a millionth. A smaller one is left out, unless
    rule 1 or rule 5 needs it. A vanished face is never on it.
16. Asking for a card model changes nothing, and takes no longer for more bands.
17. A tie between areas goes the same way on every frame and at every size of seed, within the
    limits that README.md gives.

## Other rules that a user would notice
- A face that has vanished waits at its corner or edge, and comes back as soon as it's slow enough.
  In a weak fluid it can cut in from there, so corners and edges may dissolve first.
- A face is shown however small it is. One that's on the point of vanishing may be picometers wide,
  so a list of faces for visitors should go by `area`. A band, a piece or a volume may be such a
  sliver too.
- A crystal that travels, by growing at one end and dissolving at the other, keeps the bands and
  sectors that it has left behind. They're never shown, but each 100,000 bands or spells add about
  4 ms to a dissolving step. They slow `volumes` too, which takes about 130 ms after 36,000 spells.
- A rate of 0 holds a face still. No rate is negative, so one step never both grows and dissolves.
- Neighboring bands with the same label are shown as one. A band has one label all the way round.
  Pieces aren't joined like that, so one face may have several with the same label.
- A spell of growth is broken by any step with another label or other rates, and any step in a weak
  fluid, even one too short to move a face. A pause at a saturation of 1 doesn't break it. Rates
  that are all doubled count as other rates, so they cost pieces, though no border bends.
- A face that dissolves to within a picometer of where the rates changed, under one label, may show
  either side of that border. The margin doesn't take that film, as it does a band's.
- A border's place is measured straight across it, in space. A cut that meets a border at a glancing
  angle shows a picometer as much more.
- Only a card model counts areas within a millionth as equal. Those that it or a shape reports
  aren't rounded.
- Miller indices are reduced, so (200) is (100). Two forms with the same faces are refused.
- A symmetry that doesn't fit the cell, such as a five-fold axis, is refused. So are forms that
  don't enclose a solid, and a cell with under a millionth of the volume of a cube on its longest
  edge.
- A cell that fits its symmetry to about 1 part in 10,000 is accepted, and alike faces may then
  differ by as much.
