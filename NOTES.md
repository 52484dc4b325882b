# Notes

## Open questions about the spec
- **Who turns a fluid into speeds?** The exhibit does, on every step. It gives each form a rate and
  the fluid a saturation. The library only decides from the saturation whether faces move out or in.
- **What counts as a change of conditions?** The exhibit gives each fluid a label, and a new band
  begins when the label changes. So a slider that moves a little on every frame needn't make a band
  on every frame.
- **What follows when the whole crystal dissolves?** It stays gone, since there's nothing left to
  grow on. The exhibit starts a new seed.

## Rules that must always hold
1. The solid is closed and convex, and every edge is shared by exactly two faces.
2. A face is shown only while it bounds the solid. One that touches it along an edge or at a corner
   isn't shown.
3. Growth never changes an inner band.
4. A band that has dissolved never comes back. What grows in its place is banded by the new fluid.
5. Faces that are alike by symmetry stay alike, however long the crystal grows.
6. A step that's refused leaves the crystal as it was.
