# Reviews

## 2027-01-08, once card models were in
**No bug was found.** All of this went through the built crate, from a Rust caller.
- 40,000 drawn stories in 12 kinds of cell and symmetry, two thirds with round rates that make ties,
  against a separate model in floats. That compared areas, total volume, card models, and the label
  and face of points on faces and cuts. It only differed on or right beside a border, as in 5 below,
  and once on a crystal with no thickness, which the library rightly called gone.
- Up to 10,000 stories with nearly parallel faces, very uneven rates and seeds from 10 nm to 10 m.
  One step and 21 uneven ones gave the same volumes, and the pieces had each face's area.
- 13,000 stories that return to one shape, looped 200 times. Bands and pieces didn't pile up.
- 1,730 faces, as 55 forms and as 1,730. The slowest call took 1.1 s.
- Huge, tiny and non-finite normals and least areas, bad indices, and the README's sample.

### For the owner to decide
These look deliberate. The beveled box has a cell of 4 by 3 by 5, three mirrors, and the forms
(100), (010), (001) and (110). Quartz is the exhibit's.
1. **A card model's preview flickers on ordinary quartz.** Its two rhombohedra have equal areas if
   their rates are equal, and rounding picks the one that closes the model. Grow a seed of 0.5 at
   0.1, 0.8, 0.8 and saturation 2, and ask for `card_model(3.0)` on each of 120 frames of 1/60 s.
   The model's forms changed 12 times. So a visitor may not get the model that they saw. NOTES.md
   allows it. Should such a tie always go the same way?
2. **A face with just the least area on paper can be left out.** The beveled box's seed of radius 1
   has 2 mm² for (100), which the shape gives as 1.9999999993. So `card_model(2.0)` leaves it out,
   where with radius 3 and 18 mm² it stays. NOTES.md allows it. Should areas have a margin?
3. **A card model can have a face that's too small, or be far larger than the crystal,** and neither
   is signaled. Grow the beveled box's seed of radius 3 at 0, 0, 47, 1 and saturation 2 for 1 s, and
   `card_model(50.0)` has ends of 36 mm², which is NOTES.md's open question. Or take a cubic cell, a
   four-fold axis [001], a center, the forms (20 0 1) and (001) and a seed of 1, and grow it at 0, 1
   for 4 s. It reaches 5 mm from its center, and `card_model(5.0)` reaches 20 mm. With (1000 0 1)
   that's 1 m. The ticket asks for this, but the exhibit has to check the model's size too.
4. **A cell that only nearly fits its symmetry is accepted, and alike faces then differ.** Take edges
   of 5.463, 5.4634 and 5.463, a cube's symmetry, the form (100) and a seed of 1, and grow it by
   9 mm. Then (100) is at 10 mm and (010) at 10.0007 mm. With 5.464 it's refused. NOTES.md says
   that a misfit is refused, and doesn't give this leeway of about 1 in 10,000.
5. **A sector slice along an old surface can show the wrong side, if the label didn't change there.**
   Dissolve quartz's seed of radius 1 by 0.01 to 0.99 mm, grow it by 1 mm with the seed's own label,
   and cut where a face stopped. In about a quarter of those, the cut had no piece of the seed.
   The owner has already settled this film as a limit.
