# Reviews

## 2027-01-08, once card models were in
**No bug was found.** All of this went through the built crate, from a Rust caller.
- 40,000 drawn stories in 12 kinds of cell and symmetry, two thirds with round rates that make ties,
  against a separate model in floats. That compared areas, total volume, card models, and the label
  and face of points on faces and cuts. It only differed on or right beside a border, as in 5 below,
  and once on a crystal with no thickness, which the library rightly called gone.
- Up to 10,000 stories with nearly parallel faces, very uneven rates and seeds from 10 nm to 10 m.
  One step and 21 uneven ones gave the same volumes, and the pieces had each face's area.
- 13,000 stories that return to one shape, looped 200 times. Bands and pieces didn't pile up.
- 1,730 faces, as 55 forms and as 1,730. The slowest call took 1.1 s.
- Huge, tiny and non-finite normals and least areas, bad indices, and the README's sample.

### For the owner to decide
These look deliberate. The beveled box has a cell of 4 by 3 by 5, three mirrors, and the forms
(100), (010), (001) and (110). Quartz is the exhibit's.
1. **A card model's preview flickers on ordinary quartz.** Its two rhombohedra have equal areas if
   their rates are equal, and rounding picks the one that closes the model. Grow a seed of 0.5 at
   0.1, 0.8, 0.8 and saturation 2, and ask for `card_model(3.0)` on each of 120 frames of 1/60 s.
   The model's forms changed 12 times. So a visitor may not get the model that they saw. NOTES.md
   allows it. Should such a tie always go the same way?
2. **A face with just the least area on paper can be left out.** The beveled box's seed of radius 1
   has 2 mm² for (100), which the shape gives as 1.9999999993. So `card_model(2.0)` leaves it out,
   where with radius 3 and 18 mm² it stays. NOTES.md allows it. Should areas have a margin?
3. **A card model can have a face that's too small, or be far larger than the crystal,** and neither
   is signaled. Grow the beveled box's seed of radius 3 at 0, 0, 47, 1 and saturation 2 for 1 s, and
   `card_model(50.0)` has ends of 36 mm², which is NOTES.md's open question. Or take a cubic cell, a
   four-fold axis [001], a center, the forms (20 0 1) and (001) and a seed of 1, and grow it at 0, 1
   for 4 s. It reaches 5 mm from its center, and `card_model(5.0)` reaches 20 mm. With (1000 0 1)
   that's 1 m. The ticket asks for this, but the exhibit has to check the model's size too.
4. **A cell that only nearly fits its symmetry is accepted, and alike faces then differ.** Take edges
   of 5.463, 5.4634 and 5.463, a cube's symmetry, the form (100) and a seed of 1, and grow it by
   9 mm. Then (100) is at 10 mm and (010) at 10.0007 mm. With 5.464 it's refused. NOTES.md says
   that a misfit is refused, and doesn't give this leeway of about 1 in 10,000.
5. **A sector slice along an old surface can show the wrong side, if the label didn't change there.**
   Dissolve quartz's seed of radius 1 by 0.01 to 0.99 mm, grow it by 1 mm with the seed's own label,
   and cut where a face stopped. In about a quarter of those, the cut had no piece of the seed.
   The owner has already settled this film as a limit.

## 2027-01-08, a second look
**One bug was found.** All of this went through the built crate, from a Rust caller.

### Bug: dissolving brings back a vanished face that has a rate of 0
Take the beveled box with a seed of radius 1.
1. Grow it at 0, 0, 0, 1 and saturation 2 for 1 s. (110) vanishes, which leaves a cube with 6 faces.
2. Dissolve it at 0, 1, 0, 0 and saturation 0 for 0.5 s, in one step or in 60.

**The right answer** is a plain box of 2 by 1 by 2 mm, with 6 faces, 8 corners and 12 edges. (110)
has vanished and has a rate of 0, so it can't cut into an edge that's moving away from it. NOTES.md's
rule 7 says that rounding doesn't bring back a vanished face, except on a knife edge, and this edge
is square. README.md says that one only comes back once it would cut in by more than the margin.

**The program gives** 10 faces, 16 corners and 24 edges. The four faces of (110) are back, with
1.9e-9 mm² each, and stay while the crystal rests. `face_sectors()` and `card_model(0.0)` have them
too. Dissolving for 0.49 s or 0.51 s gives the right 6 faces.

The faces are too thin to draw, so the harm is a wrong count or list of faces, and spare corners and
edges. It isn't the sliver that README.md allows for a face that has just shrunk to nothing, since
these were already gone. It also happens in these cases.
- **The exhibit's quartz.** Grow a seed of 2 at 1, 0.2, 2 and saturation 2 for 1 s, so that (011)
  vanishes. Dissolve it at 1, 2, 0 and saturation 0 for 0.5 s. It should have the 6 faces of (101),
  but has 12, with 1.3e-19 mm² for (011). A rate of 0.1 or 0.5 for (011) gives 12 as well.
- **Slow frames, with no tie on paper.** Take fluorite with (100) and (111), and a seed of 1. Grow it
  at 0.1, 0.1 and saturation 2 for 3,600 frames of 1/60 s, with labels 1 and 2 by turns, and then at
  0, 10 for 1 s with label 3. Dissolve it at 1, 0 and saturation 0 for 3 s, and then at 0.1, 0 and
  saturation 0.999 in frames of 1/60 s. It should stay a cube, but (111) is back on frame 47,875.
- **950 of 140,000 drawn stories** with round rates and times, in five of seven minerals.

### What else was tried, and was right
- 42,000 stories with round rates, in one step and in 12. They had the same faces and the same bands
  on them, slivers aside, and growth never brought back a fast face.
- 157,000 cuts along simple directions, many of them through a corner or the center, on seeds of
  1 mm and 30 m. Pieces had their bands' areas, and the volumes totaled the crystal's. Steps that
  were refused left the shape as it was.
- The boundary with Rust: 30,000 rounds of calls and refusals, crystals passed between 40,000
  short-lived threads, stacks of 64 KB, 32 readers at once, and the least and greatest labels.
  Memory didn't grow over the rounds or the threads.
- An hour of frames for each of seven minerals, with wandering rates, growing and dissolving by
  turns. No step took over 4 ms. A crystal that traveled 360 mm listed only the volumes that it had.
- Card models of up to 1,154 forms with no symmetry, which took under twice as long as a shape.
- The exhibit runs from a clean checkout. Its picture wasn't looked at, for want of an SVG viewer.

### For the owner to decide
6. **A traveling crystal slows `volumes()` too.** NOTES.md only gives the cost to a dissolving step.
   Take a cell of 4 by 5 by 3, mirrors on (100) and (010), the forms (100), (010), (001), (00-1) and
   (101), and a seed of 1. Grow (001) and (101) by 0.01 mm and dissolve (00-1) by as much, 36,000
   times. About 200 spells are left, but `volumes()` takes 130 ms, where `face_sectors()` takes 3 ms.
