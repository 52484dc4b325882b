# crystal

This library shows why one mineral takes many shapes. It grows a crystal by pushing its flat faces
outward at different speeds. Fast faces vanish, a weak fluid dissolves the crystal, and each change
of conditions leaves a band inside. It's written in Stet for a museum exhibit in Rust, which
supplies the minerals and rates and does the drawing.

## Grow a crystal
These commands build the Rust crate, and run the example below.

    stet build --lib rust crystal.stet -o dist/rust
    cargo run --manifest-path hosts/rust/Cargo.toml --example fluorite

```rust
use stet_crystal::{Axis, Cell, Crystal, Fluid, Mineral, Symmetry, Vector};

fn main() -> Result<(), Box<dyn std::error::Error>> {
    let axis = |line, fold| Symmetry::Rotation(Axis { line, fold });
    let fluorite = Mineral {
        cell: Cell::with_defaults(5.463, 5.463, 5.463), // Its angles are 90 degrees.
        symmetry: vec![axis([0, 0, 1], 4), axis([1, 1, 1], 3), Symmetry::Center],
        forms: vec![[1, 0, 0], [1, 1, 1]], // These are the cube and the octahedron.
    };

    // A seed of 0.1 mm, labeled 0, spends 10 seconds in each of two fluids.
    let mut crystal = Crystal::new(&fluorite, 0.1, 0)?;
    for (label, rates) in [(1, vec![0.4, 0.2]), (2, vec![0.1, 0.8])] {
        crystal.advance(&Fluid { label, saturation: 1.5, rates }, 10.0)?;
        println!("Fluid {label} leaves {} faces.", crystal.shape()?.faces.len());
    }

    for band in crystal.slice(&Vector { x: 0.0, y: 0.0, z: 1.0 }, 0.0)?.bands {
        println!("Band {} has {} sides.", band.label, band.outline.len());
    }
    Ok(())
}
```

The crystal becomes an octahedron and then a cube, and a cut through its center has three bands.

```text
Fluid 1 leaves 8 faces.
Fluid 2 leaves 6 faces.
Band 2 has 4 sides.
Band 1 has 4 sides.
Band 0 has 8 sides.
```

To use it in your own program, add `stet_crystal = { path = "dist/rust" }` to your dependencies. To
ship it, write `release` in place of `build`, which also checks the proofs. There's also a small
exhibit, which draws fluorite and quartz.

    cargo run --manifest-path hosts/rust/Cargo.toml > dist/gallery.svg

## What you give it, and what you get
Lengths are in millimeters, and times are in seconds. `cargo doc` describes every field.

A mineral has *forms*, which are sets of faces that its symmetry makes alike. You name one face of
each. A *step* is a call of `advance`, where you give each form a rate and the fluid a saturation.
A face moves at its rate times (saturation - 1), so below 1 it dissolves. A crystal that has wholly
dissolved stays gone, so start a new seed when `is_gone()` is true.

You also give each fluid a *label*, and a new *band* begins whenever the label changes. A *spell* is
a stretch of unbroken growth with one label and the same rates. A face's *sector* is all the points
that its plane was the last to pass. If a slider sets the label or the rates, round its value, since
every band and spell costs time.

| Call | What it returns |
|-|-|
| `shape()` | The corners, edges and faces, with the bands on each face |
| `slice(normal, distance)` | The bands in a cut, from the outside in, so paint each over the one before |
| `sector_slice(normal, distance)` | The same cut as convex pieces that don't overlap, each with its label and the face that grew it |
| `face_sectors()` | Such pieces on each face, in the order of the shape's faces |
| `volumes()` | The seed's volume, and then how much each form has laid down under each label |
| `card_model(least_area)` | A simpler shape to fold from card, without the faces that have less than that area |

On a card model, the faces that stay reach on to meet each other. A small face stays if the model
needs it, and the model can reach far beyond its crystal. So check its areas and size before you
print it.

Times and rates are rounded, so the library treats a miss by up to 0.00000001 mm as a tie. That
distance, which is 10 picometers, is called *the margin*.

## What's proved
The library keeps the solid in whole numbers that never overflow, and only rounds it for drawing.
The proofs are about that exact solid, for every mineral and every series of steps. The way into it
and out of it is only tested. Distances are those of each form's first face.

**Steps**
- A step never panics and always ends, so it can't cost you the crystal unless memory runs out.
- Each face moves by its rate times (saturation - 1) times the time, and never the wrong way. What's
  too little to move it is carried to the next step, and no more is lost than floats round off. A
  face that would go far beyond the largest crystal may stop sooner, but still beyond it.
- The surface ends up within the margin of where that puts the faces, and only a vanished face is
  ever moved farther out. Pulling one in to wait at its corner doesn't change the solid. The crystal
  is only gone if nothing deeper than the margin would be left.
- A dissolving face that's shown never stops within the margin short of a band's inner edge. Nor is
  the last of the seed or any earlier stage left, if those faces would take it by going on by the
  margin. The slivers under "Limits" can still remain.
- No step changes a point's label. Only a weak fluid removes a point, and only a strong one adds a
  point, which gets that fluid's label. So what has dissolved never comes back.
- No band is remembered that just repeats the one before it.
- A step changes nothing if it's refused, takes no time, has a saturation of 1, or comes once the
  crystal is gone.
- A step with a missing, negative or non-finite number is always refused. Any other is only refused
  if it would grow the crystal to within the margin of the size limit.

**Shapes and bands**
- A form has just the faces that its operations lead to, once each, and they all move together.
- A shape is convex, and each face is a convex polygon in its own plane. A face is shown if it has
  some area on the solid, and not if it only touches an edge or a corner.
- Painting the bands of a slice or a face in order gives each point the label of the material just
  behind it, and paints nothing where there's none. A point on an outline may go either way.
- Each band that's listed has some material with its label, and neighbors have different labels.

**Card models**
- A model is convex and within the size limit, and its faces have no bands.
- It has each face with at least the least area, or within a millionth of it, with the same form,
  indices, normal and distance. Any other face is too small. It has no face that the shape lacks,
  and has all of a form's faces or none. If no face is too small, it's the shape without its bands.
- A form whose faces are all too small only stays if the rest would reach the size limit without it,
  as they do if they're open.
- A least area is refused just when it's negative or isn't finite. Any other gives an empty shape
  once the crystal is gone.

**Sectors** are only proved as far as the record of spells. Each has its label, its rates and the
surface that it began at.
- A point keeps its spell for as long as it's there. One that's added gets a spell with that fluid's
  label and rates, which is either under way or begins at the surface.
- The spells fill the same solid as the bands, and give every point the same label.
- A spell has nothing inside the surface that it began at, and no gaps from there outward.

## What's checked on every call
A shape, a card model or a list of volumes is only returned if every edge is shared by exactly two
faces. It's proved that this check catches any solid that breaks the rule, but only tested that none
does. `Crystal::new` also checks its cell's scale, and a slice that its rounded plane has a
direction. If a check ever failed, the call would end with an error, and change no crystal.

## What's only tested
Many of these are compared with slow, separate models, on generated stories and awkward minerals.
- A shape always closes up, and has no spare corners or edges.
- A cell and its symmetry give the right faces at the right angles, in all 32 crystal classes.
- Millimeters are turned into whole numbers and back correctly. So the seed has the right size, and
  the corners, outlines, normals, distances and areas are right.
- A slice is cut where it was asked for, and has the right axes. One that lies in a face has just
  that face's bands, and is empty from inside.
- The margin makes up for rounding over many steps. So a face that dissolves just to a band's end
  leaves none of it, and one long step gives the same shape and sectors as many short ones.
- A face that's faster than its corner stays gone, and a slower one comes back, however short the
  frames are. Taking a band's last film doesn't bring one back, and the band still goes.
- Unbroken growth is one spell, with at most one piece for each face. Dissolved spells don't pile up
  in stories that loop. Nor do bands, though only one such story is tested.
- All that the three sector calls return is only tested. Each point is in one convex piece, of the
  face that passed it last, alike faces have alike pieces, and the volumes total the crystal's.
- A card model has the right corners, keeps its faces in order, and isn't empty when every face is
  too small. The smallest forms go first, and a tie goes by the mineral's list.
- Good input is accepted, bad input is refused with the right reason, and the Rust caller works.

## Limits
Miller indices can go up to 1000. A crystal can reach about 500 m from its seed along the cell's
longest edge, and proportionally less along a shorter one. Faces are placed to about a picometer. A
cell is accepted if it fits its symmetry to about 1 part in 10,000, and alike faces can then differ
by as much.

**The margin**
- A dissolving face that comes within the margin of a band's near or far side takes the *film*
  that's left. So a crystal that's left with no more than that is gone.
- Only a face that's shown takes a film. If a band ends where a vanished face waits, the dissolving
  faces go on by up to the margin to take it, and the corner stays sharp.
- Growth has no margin, and what the margin takes doesn't count as progress. So growing and
  dissolving still add up, however slow they are.
- A vanished face only comes back once its rate makes it cut more than the margin into its corner or
  edge, and it's then where that rate has taken it. On a knife edge of under about 4 degrees,
  rounding can exceed the margin, and bring it back in slow frames.
- A cut that's within the margin of a face, or of where one stood when a band ended, lies in the
  nearest such face, if they're parallel to a billionth of a radian. It shows what's just behind it.
- A sliver a few picometers wide may still be listed. It can be a piece, a volume, a face that has
  just shrunk to nothing, a band that a plane just touches, or the last edge of a buried band that's
  cut away from the side. It can also be the last edge of a vanished face's band, if that's cut away
  by a face within about 2 degrees of square to the vanished one.

**Borders between sectors** are the same for one long step and many short ones, to 0.000001 mm,
with these exceptions.
- Earlier frames can change where a spell's faces began by a picometer, or by the margin for one
  that had vanished. A border moves by that much over the angle between its faces, in radians. That
  matters if they're within about 0.1 degrees of parallel, or 1 degree if one had vanished.
- The error is measured straight across the border. A cut that meets it at a glancing angle
  magnifies it, as one does that's nearly parallel to a very slow face.
- Where a cut or a face runs within a picometer of a border, rounding may choose which side it
  shows. That includes where two spells with one label meet, since the margin only takes a band's
  film.
- If two moving faces' rates in one spell differ by a factor of over 1e400, the fastest and the
  slowest may be counted as nearer to the middle than they are.

**Card models** go by the areas that `shape()` gives, before any face is left out. A face that stays
has the area and corners that it has on the model.
- Small forms go from the smallest up, but one stays if the rest wouldn't meet without it, or only
  beyond the size limit. So a needle keeps its ends, and no least area is too large.
- If rounding gives alike faces different areas, the largest decides whether their form is small,
  and the smallest decides its place in the order.
- A model reaches far beyond its crystal if the faces that stay meet at a sharp angle.
- Two areas count as equal if they differ by no more than a millionth of the larger, though those
  that are reported aren't rounded. Of equal forms, the later in the mineral's list goes first, so
  list first the one that you'd rather keep.
- In a chain of near ties, each may equal the next but not the one after. So forms go by how many
  small forms are really smaller, and then by the list.
- A tie goes the same way on every frame and at every size, unless a face is under about 0.01 mm
  wide. That's 0.1 mm if the margin has moved it or a neighbor, and more if they're nearly parallel.
  A tie can also be broken by a cell that only nearly fits its symmetry, or where areas differ by
  almost exactly a millionth.

## Costs
| Call | With 26 faces | With 986 faces |
|-|-|-|
| A step | 0.02 ms | 2 ms |
| A shape | 0.4 ms | 110 ms |
| A slice, for each band | 0.01 ms | 0.8 ms |
| A card model, however many bands there are | Up to 0.2 ms | Up to twice a shape's time |

A shape also takes longer with each band that's bare on a face, as it is if that face stood still.

A spell takes the same memory however many frames it has, and is forgotten once it has dissolved.
But every change of rates begins one, so a slider that moves on every frame makes 3,600 in a minute.
These costs are for 26 faces. They grow in proportion, so an hour takes 40 MB, and 4 s for a sector
slice.

| After a minute | Cost |
|-|-|
| Memory | About 1 MB |
| A step | 0.01 ms, or 0.08 ms to dissolve into half of the spells |
| A plain shape or slice | 0.15 ms and 0.02 ms, as without the slider |
| `sector_slice` through the center | 70 ms, for 43,000 pieces |
| `face_sectors` | 0.2 ms while it grows, or 70 ms for 66,000 pieces once a cube's faces have dissolved half way |
| `volumes` | 56 ms |

A crystal that travels, by growing at one end and dissolving at the other, keeps the bands and
spells that it has left behind. They're never shown, but each 100,000 add about 4 ms to a dissolving
step, and `volumes` takes about 130 ms after 36,000 spells.

## Where things are
`stet prove` checks the proofs, and `stet test --scripts` runs all the tests, including Rust's.
NOTES.md has the rules that must always hold.

| Path | What it has |
|-|-|
| crystal.stet | The calls that Rust sees |
| growth/ | A mineral's faces, how a fluid moves them, and the records of bands and sectors |
| growth/surface.stet | The rule for films and vanished faces |
| geometry/ | Exact polygons and meshes, the unit cell and symmetry, and cuts in floats for borders |
| view/ | Shapes, card models, slices, pieces and volumes in floats, for drawing |
| geometry/spots.stet, geometry/solid.stet, growth/solids.stet, growth/margins.stet | The words that claims use for space, solids and the margin |
| Each proofs/ folder | Lemmas, which you needn't read to know what's claimed |
| tests/ | A file of tests for each subject, and their shared helpers/. A module's own tests are beside it |
| hosts/rust/ | The example, the small exhibit and their tests, which test/hosts.sh runs |
