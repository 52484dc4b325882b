# crystal

A library for Rust that grows a crystal by pushing its flat faces outward at different speeds. Fast
faces vanish, a weak fluid dissolves it, and each change of conditions leaves a band inside. It
returns the current shape and any slice through it, by band or by the face that grew each part, and
your program does the drawing. It can also leave the small faces off, for a card model.

## Try it
This builds the crate, and runs a small exhibit that draws fluorite and quartz, by band and by
sector.

    stet build --lib rust crystal.stet -o dist/rust
    cargo run --manifest-path hosts/rust/Cargo.toml > dist/gallery.svg
    cargo test --manifest-path hosts/rust/Cargo.toml

To ship it, write `release` in place of `build`, which also checks the proofs.

## Use it
Add `stet_crystal = { path = "dist/rust" }` to your dependencies. Lengths are in millimeters, and
times are in seconds. `cargo doc` describes every field.

```rust
use stet_crystal::{Axis, Cell, Crystal, Fluid, Mineral, Symmetry, Vector};

fn main() -> Result<(), Box<dyn std::error::Error>> {
    let fluorite = Mineral {
        cell: Cell::with_defaults(5.463, 5.463, 5.463), // Its angles are 90 degrees.
        symmetry: vec![
            Symmetry::Rotation(Axis { line: [0, 0, 1], fold: 4 }),
            Symmetry::Rotation(Axis { line: [1, 1, 1], fold: 3 }),
            Symmetry::Center,
        ],
        // One face of the cube and one of the octahedron. Symmetry gives the other twelve.
        forms: vec![[1, 0, 0], [1, 1, 1]],
    };
    let mut crystal = Crystal::new(&fluorite, 0.1, 0)?; // A seed of 0.1 mm, labeled 0.

    // A face moves at its form's rate times (saturation - 1), so below 1 it dissolves.
    crystal.advance(&Fluid { label: 1, saturation: 1.5, rates: vec![0.4, 0.2] }, 10.0)?;
    println!("{} faces", crystal.shape()?.faces.len()); // 8, an octahedron
    crystal.advance(&Fluid { label: 2, saturation: 1.5, rates: vec![0.1, 0.8] }, 10.0)?;
    println!("{} faces", crystal.shape()?.faces.len()); // 6, a cube

    // Bands come from the outside in, so paint each outline over the one before.
    for band in crystal.slice(&Vector { x: 0.0, y: 0.0, z: 1.0 }, 0.0)?.bands {
        println!("label {} has {} sides", band.label, band.outline.len());
    }

    // Pieces don't overlap. Each has the face that grew it, but the seed has none.
    for piece in crystal.sector_slice(&Vector { x: 0.0, y: 0.0, z: 1.0 }, 0.0)?.pieces {
        println!("label {} grew on {:?}", piece.label, piece.sector.map(|s| s.indices));
    }
    for deposit in crystal.volumes()? {
        println!("label {}, form {:?}: {} mm³", deposit.label, deposit.form, deposit.volume);
    }

    // A model to cut out and fold, without the faces that have less than 2 mm².
    println!("{} faces to fold", crystal.card_model(2.0)?.faces.len());
    Ok(())
}
```

A new band begins whenever the label changes. For a slider, round its value to get the label, since
a slice takes longer with every band. With 26 faces, a step takes about 0.02 ms, a shape 0.4 ms and
a slice 0.01 ms for each band. With 986 faces, those are about 2 ms, 110 ms and 0.8 ms. A shape also
takes longer with each band that's bare on a face, as it is if that face has stood still.

Miller indices can go up to 1000. A crystal can reach about 500 m from its seed along the cell's
longest edge, and proportionally less along a shorter one. Faces are placed to about a picometer.

## Sectors
A point belongs to the face whose plane passed it last, and keeps that face until it dissolves.

| Call | What it returns |
|-|-|
| `sector_slice(normal, distance)` | A plain slice's axes, and convex pieces that each have a label, a face and an outline |
| `face_sectors()` | The pieces on each face, in the order of the shape's faces |
| `volumes()` | The seed's volume, and then how much each form has laid down under each label |

A *spell* is a stretch of unbroken growth with one label and the same rates. It gives at most one
piece for each face in a cut, and takes the same memory however many frames it has and whatever the
saturation does. A spell that has dissolved is forgotten.

**What a slider costs.** Every change of rates begins a spell. This was measured for a minute of
that, at 60 frames a second with 26 faces, which makes 3,600 spells. The costs grow in proportion,
so an hour takes 40 MB, and 4 s for a sector slice. Rounding the slider's value makes fewer spells.

| After a minute | Cost |
|-|-|
| Memory | About 1 MB |
| A step | 0.01 ms, or 0.08 ms to dissolve into half of the spells |
| A plain shape or slice | 0.15 ms and 0.02 ms, as without the slider |
| `sector_slice` through the center | 70 ms, for 43,000 pieces |
| `face_sectors` | 0.2 ms while it grows. Once the cube's faces have dissolved half way, 70 ms for 66,000 pieces |
| `volumes` | 56 ms |

**How exact a border is.** One long step and many short ones give the same borders, to within
0.000001 mm, with these limits.
- A spell's borders run from where its faces stood when it began. The frames before it can change
  that by a picometer, or by the margin for a face that had vanished. The border between two nearly
  parallel faces moves by that much over their angle in radians. So it can be out by more than
  0.000001 mm if they're within about 0.1 degrees, or 1 degree if one had vanished.
- That's measured straight across the border. A cut that meets it at a glancing angle magnifies it,
  as one does that's nearly parallel to a very slow face.
- Where a cut or a face runs along a border, each point goes to one side, but rounding may choose
  which. That includes where two spells with the same label meet, since the margin only takes the
  last film of a band.
- If the rates of two faces that both move in one spell differ by a factor of over 1e400, the
  fastest and the slowest may be counted as nearer to the middle than they are.

## Card models
`card_model(least_area)` returns a simpler shape, to cut out and fold. Faces with less than that
many square millimeters are left out, and their neighbors reach on to meet each other.
- It goes by the areas that `shape()` gives, before any face is left out. A least area of 0 gives
  the shape's own corners, edges and faces.
- A face that stays keeps its form, indices, normal, distance and place in the order. Its area and
  corners are those that it has on the model, and its list of bands is empty.
- A least area that's negative or isn't finite is refused with `BadArea`. Any other gives an empty
  shape once the crystal is gone.

**A small face can stay,** in two cases. So look at each face's `area` before you lay it out.
- The model is always closed. Small forms are left out from the smallest up, but one stays if the
  rest wouldn't meet without it, or only beyond the largest crystal's size. So a needle keeps its
  ends and isn't refused, and even a least area that's more than every face's gives a solid.
- Alike faces stay or go together. If rounding gives them different areas, the largest decides.

**A model can reach far beyond its crystal,** if the faces that stay meet at a sharp angle. So check
its size before you print it.

**Equal areas.** Two areas count as equal if they differ by no more than a millionth of the larger.
A face whose area is equal to the least area stays. Of small forms with equal areas, the one that's
later in the mineral's list is the first to go, so list first the form that you'd rather keep. A tie
goes the same way on every frame and at every size of seed, with these limits.
- Faces are placed to a picometer, which can break a tie if one is under about 0.01 mm wide. That's
  about 0.1 mm if the margin has moved it or a neighbor, and more if they're nearly parallel.
- In a cell that only nearly fits its symmetry, areas that should be equal may really differ.
- Areas that differ by almost exactly a millionth may count as equal or not.
- In a chain of near ties, each may be equal to the next but not to the one after. So forms go in
  the order of how many small forms are smaller, and then by the list. One that's really smaller
  than another is always tried before it. A form is ranked by its smallest face.

With 26 faces a model takes up to about 0.2 ms, however many bands there are, so you can ask on
every frame. With 986 faces it takes up to twice as long as a shape.

## Very near misses
A miss by up to 0.00000001 mm, which is called the margin, counts as a tie. Anything more is real.
- A dissolving face that comes within the margin of a band's end, on its near or its far side, takes
  the rest of that band. So a crystal that's left with no more than that is gone.
- Only a face that's shown takes a film. If a band ends at a corner or edge where a vanished face
  waits, the faces that are dissolving go on by up to the margin to take it, and the corner stays
  sharp.
- Growth has no margin, and what the margin takes isn't counted as progress. So growing and
  dissolving still add up, however slow they are.
- A face that has vanished only comes back once it would cut more than the margin into its corner or
  edge. That isn't counted as progress either, so it's then where its rate has taken it. Taking a
  film doesn't count toward it. On a knife edge of under about 4 degrees, rounding can exceed the
  margin, and bring it back in slow frames.
- A cut that's within the margin of a face, or of where one stood when a band ended, lies in the
  nearest such face. It has to be parallel to that face, to within a billionth of a radian. It then
  shows what's just behind it, so a face is seen from outside and not from inside.
- The margin doesn't cover a buried band that's cut away from the side, down to its last edge, a
  band that a plane just touches, or a face that has just shrunk to nothing. A sliver of any of
  those, a few picometers wide, may still be listed. So may a piece or a volume that thin. The same
  goes for the last edge of a vanished face's band, if it's cut away by a face that's within
  about 2 degrees of square to that one.

## What's proved
The library keeps the solid in whole numbers that never overflow, and only rounds it for drawing.
The proofs are about that exact solid, for every mineral and every series of steps. They don't cover
the way into it or out of it, which is only tested: reading the cell and the symmetry operations,
turning millimeters into whole numbers, choosing a slice's exact plane, and rounding the results.

Distances below are those of each form's first face. A cell is accepted if it fits its symmetry to
about 1 part in 10,000, and the form's other faces can then be out by as much.

**A step**
- It never panics and always ends, so a step can't cost you the crystal unless memory runs out.
- Each face moves by its rate times (saturation - 1) times the time, and never the wrong way. What's
  less than a picometer is carried to the next step, and no more is lost than floats round off.
  A face that would go far beyond the largest crystal may stop sooner, but still beyond it.
- The surface ends up within the margin of where that puts the faces, and only a vanished face is
  ever moved farther out. The crystal is only gone if nothing deeper than the margin would be left.
- A dissolving face that's shown never stops just short of a band's inner edge, within the margin.
  Nor is the last of the seed, or of any earlier stage of the crystal, left if those faces would
  take it by going on by the margin. The slivers under "Very near misses" can still remain.
- Pulling a vanished face in to wait at its corner or edge doesn't change the solid.
- No step changes the label of any point in the crystal, and only a weak fluid removes a point.
- A point is only added by a strong fluid, and gets that fluid's label. So what has dissolved
  never comes back.
- A refused step changes nothing. Nor does one that takes no time, one at a saturation of 1, or any
  step once the crystal is gone.
- No band is remembered that just repeats the one before it.
- A step with a missing, negative or non-finite number is always refused. Any other is only refused
  as too large, and only if it would grow the crystal to within the margin of the size limit.

**A shape**
- It's convex. No corner is outside any face, and each face is a convex polygon in its own plane.
- A face is shown if it has some area on the solid, and not if it only touches an edge or a corner.

**A card model**
- It's convex and within the size limit, and its faces have no bands. That it isn't empty when every
  face is too small is only tested.
- Each face with at least the least area in the shape, or within a millionth of it, is on it with
  the same form, indices, normal and distance. Any other counts as too small. It has no face that
  the shape lacks, and has all of a form's faces or none.
- A form whose faces are all too small is only on it if the other faces would reach the size limit
  without it, as they do if they're open.
- If no face is too small, it's the shape without its bands.
- A least area is refused just when it's negative or isn't finite. Any other gives an empty shape
  once the crystal is gone.

**The bands in a slice or on a face**
- Painting them in order gives each point the label of the material just behind it, and paints
  nothing where there's none. A point that's right on an outline may go either way.
- Each band that's listed has some material with its label, and neighbors have different labels.

**Sectors.** A point keeps its face until it dissolves, but only the record behind that is proved.
It has each spell's label, its rates and the surface that it began at. Working out faces, pieces and
volumes from it is only tested, and so is all that the three sector calls return.
- No step changes the spell that a point grew in, for as long as the point is there.
- A point that's added gets a spell with that fluid's label and rates. That's the spell that's under
  way, or else a new one that begins at the surface.
- The spells fill the same solid as the bands, and give every point the same label.
- A spell has nothing inside the surface that it began at, and no gaps from there outward, even once
  part of it has dissolved.

**A form** has every face that its operations lead to from its first one, no others, and none twice.
All of them move together, so they stay alike.

## What's checked on every call
A shape, a card model or a list of volumes is only returned if every edge is shared by exactly two
faces. It's proved that this check catches any solid that breaks the rule, but only tested that none
does. `Crystal::new` checks that a cell's scale is in the range that the proofs need, and each slice
checks that its rounded plane has a direction. If one of these ever failed, the call would end with
an error, and no crystal would be changed.

## What's only tested
- A shape always closes up, and has no spare corners or edges. This is compared with a slow model
  that tries every three planes, and tried on the most awkward minerals, cells and sizes.
- Cells and symmetry operations give the right faces at the right angles, in all 32 crystal classes.
  A millimeter is the right length, and the seed has the right size.
- A slice is cut where it was asked for, and has the right axes. One at a face's normal and distance
  has just that face's bands, and is empty from inside.
- Corners, outlines, normals, distances and areas are right once they're rounded. Slices are
  compared with specks that record when the surface passed them.
- The margin is enough to make up for rounding over many steps. So a face that dissolves just to a
  band's end leaves none of it, and one long step gives the same shape as many short ones. This is
  compared with a box of whole blocks, and tried on either side of the margin.
- A face that's faster than its corner stays gone, and a slower one comes back, however short the
  frames are or however near the fluid is to saturation.
- Taking a film doesn't bring back a vanished face, then or later, and a band that ends at a corner
  is still taken. Each face that comes back is compared with where the rates put it on paper.
- Dissolved bands don't pile up when a story is played over and over. One such story is tested.
- Each point of a slice is in one piece, of the face that passed it last. This is compared with
  specks that work that out as the surface passes them. Pieces are convex and have the areas of the
  bands, on faces, along borders and in the most awkward minerals.
- Alike faces have alike pieces, and one long step gives the same borders as many short ones.
- The volumes total the crystal's, and agree with a stack of slices.
- Unbroken growth is one spell, with at most one piece for each face. Dissolved spells don't pile up
  in drawn stories that loop.
- A card model's faces keep their order, and a least area of 0 leaves none out. Its corners are
  compared with a slow model that tries every three planes.
- The smallest forms are the first to go, and a tie goes by the mineral's list. This is compared
  with a slow model, frame by frame, for seeds from 0.1 mm to 1 m.
- A good mineral, seed or plane is accepted, bad input is refused with the right reason, and the
  Rust caller works.

## Where things are
| Path | What it has |
|-|-|
| crystal.stet | The calls that Rust sees |
| growth/ | A mineral's faces, how a fluid moves them, and the records of bands and sectors |
| geometry/ | Exact polygons and meshes, the unit cell and symmetry, and cuts in floats for borders |
| view/ | Shapes, card models, slices, pieces and volumes in floats, for drawing |
| geometry/spots.stet, geometry/solid.stet, growth/solids.stet | The words that claims use for space and solids |
| Each proofs/ folder | Lemmas, which you needn't read to know what's claimed |
| hosts/rust/ | The small exhibit and its tests, which test/hosts.sh runs |
