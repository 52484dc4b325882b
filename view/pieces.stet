// Divides a flat cut through the crystal, or one of its faces, by the face that grew each part.
//
// What a spell has of the cut is found exactly, as a band's is. Only the borders between its faces
// are in floats.

must only panic explicitly

import ../geometry/exact { Indices, Plane, Wall }
import ../geometry/lattice { Vector, area_of }
import ../geometry/polygon { Polygon }
import ../geometry/ramp { Ramp }
import ../growth/fronts { Front }
import ../growth/habit { Habit, margin, steps_per_mm }
import ../growth/sectors { Sectors, spell_fits }

// The face that laid something down.
pub data Sector {
  // The position of its form in the mineral's list.
  form: Size,
  // Its Miller indices, in lowest terms.
  indices: Indices,
}

// Material that one face grew under one label. Pieces don't overlap, so paint them in any order.
pub data Piece {
  label: Int,
  // This is none for the seed.
  sector: Sector?,
  // A convex polygon, in millimeters. It runs counterclockwise, seen from the front.
  outline: List<Vector>,
}

// One face of the current shape, seen from outside.
pub data FaceSectors {
  // These say which face it is, as in the shape.
  form: Size,
  indices: Indices,
  // There's more than one if it has dissolved, or stood still while its neighbors grew.
  pieces: List<Piece>,
}

// Returns the pieces of each face that bounds the solid, in the order that a shape has them.
pub fn on_faces(habit: Habit, sectors: Sectors) -> List<FaceSectors> {
  proved require sectors.sources.reach().size == habit.forms.size

  reach = sectors.sources.reach()
  walls = habit.walls(reach)

  var faces = List<FaceSectors>()
  for form, alike in habit.forms {
    for indices in alike.faces {
      face = polygon.section(Wall { indices, reach: reach[form] }.plane(), walls)
      if face.is_empty() { continue }

      faces.push(FaceSectors { form, indices, pieces: across(face, habit, sectors) })
    }
  }

  faces
}

// Returns the pieces of a polygon, which is all that the crystal has of its plane.
pub fn across(take region: Polygon, habit: Habit, sectors: Sectors) -> List<Piece> {
  proved require sectors.sources.reach().size == habit.forms.size

  var pieces = List<Piece>()
  for at, layer in reverse sectors.sources.layers {
    if region.is_empty() { break }

    proof spell_fits(sectors, at)
    match layer.tag {
      :seed(label) => {
        outline = in_space(habit, ramp.rounded(region.points()))
        pieces.push(Piece { label, sector: none, outline })
      }
      :spell(spell) => {
        outer = copy region
        if not region.clip_all(habit.walls(spell.origin)) { continue }

        for share in divide(outer, fronts.of(habit, spell, layer.reach)) {
          pieces.push(Piece {
            label: spell.label,
            sector: Sector { form: share.front.form, indices: share.front.start.indices },
            outline: tidied(in_space(habit, share.outline)),
          })
        }
      }
    }
  }

  pieces
}

// A part of a cut that a front has passed, and when it passed each point.
data Share { front: Front, time: Ramp, outline: List<Vector> }

// Returns the part of a region that each front passed last, leaving out those that have none.
fn divide(region: Polygon, moved: [Front]) -> List<Share> {
  var passed = List<Share>()
  for front in moved {
    var beyond = copy region
    _ = beyond.clip_all([front.start.reversed()])
    if beyond.is_empty() { continue }

    time = Ramp.outside_on(front.start, region.plane).times(front.slowness)
    passed.push(Share { front, time, outline: ramp.rounded(beyond.points()) })
  }

  if passed.first_where(share => share.is_own_face(passed)) is some(all) { return [all] }

  extent = ramp.extent_of(ramp.rounded(region.points()))
  var shares = passed.filter(share => {
    not passed.any(other => share.is_just_in_front_of(other, region.plane, extent))
  })

  times = shares.map(share => share.time)
  for edit share in shares {
    for time in times { time.minus(share.time).clip(edit share.outline, extent) }
  }

  shares.retain(share => not share.outline.is_empty())
  shares
}

// Whether the cut lies where this front ended, to within the margin, so that it has the whole cut.
// Faces stop at whole steps, which would otherwise leave its neighbors a rim. On a slow face, that
// could be far wider than a step.
fn Share.is_own_face(self, all: [Share]) -> Bool {
  @time.is_level() and all.all(other => {
    latest = @time.offset + @front.leeway + other.front.leeway
    other.outline.all(point => other.time.at(point) <= latest)
  })
}

// Whether the cut runs along the border between two sectors, with this one in front. It then shows
// the other. Leaving that to rounding could give it to a face that has vanished, and is just
// keeping up with the edge between the two.
fn Share.is_just_in_front_of(self, other: Share, plane: Plane, extent: Vector) -> Bool {
  @time.matches(other.time, extent) and @rise(plane) > other.rise(plane)
}

// Returns how much later its front passed a point that's a little in front of the cut.
fn Share.rise(self, plane: Plane) -> F64 { ramp.rise_from(plane, @front.start) * @front.slowness }

// It starts from its least corner, so that a piece comes out the same whatever has grown round it.
fn in_space(habit: Habit, outline: [Vector]) -> List<Vector> {
  first = outline.find_min_by(point => (point.x, point.y, point.z)) else return []
  List.filled_by(outline.size, at => {
    point = outline[(first + at) % outline.size]
    habit.lattice.position([point.x, point.y, point.z]) / steps_per_mm
  })
}

// The most of a piece's area that may go with a spare corner. So a sliver keeps all of its corners,
// and many of them still add up.
const spare_share = 1e-6

// A border that runs to a corner misses it by a picometer, since faces stop at whole steps. This
// leaves out the spare corner that's made there.
fn tidied(take outline: List<Vector>) -> List<Vector> {
  spare_area = spare_share * area_of(outline)
  while outline.size > 3 {
    var spare: Size? = none, least = spare_area
    for at, corner in outline {
      before = outline[(at + outline.size - 1) % outline.size]
      after = outline[(at + 1) % outline.size]
      if min((corner - before).length(), (after - corner).length()) > margin { continue }

      lost = area_of([before, corner, after])
      if lost <= least { (spare, least) = (at, lost) }
    }

    _ = outline.remove(spare else break)
  }

  outline
}
