// Divides a flat cut through the crystal, or one of its faces, into bands.

must only panic explicitly

part proofs/bands

import ../geometry/exact { Plane, Spot, is_backed, is_bare }
import ../geometry/lattice { Vector }
import ../geometry/polygon { Polygon, is_cut_from, is_partly_bare }
import ../growth/habit { Habit, place_agrees_with_walls }
import ../growth/history { History, tag_between, layers_nest }
import ../growth/reaches { holds }

// Material that grew under one label. Bands are listed from the outside in, and each outline holds
// all those after it, so paint them in order. A band is what the later ones leave showing.
pub data Band {
  label: Int,
  // A convex polygon, in millimeters. It runs counterclockwise, seen from the front.
  outline: List<Vector>,
}

// Whether the bands are a true picture of a plane through the crystal, but for rounding to floats.
pub spec fn is_picture_of(bands: [Band], habit: Habit, history: History, plane: Plane) -> Bool {
  opaque

  view = View { habit, history, plane }
  any outlines: List<Polygon> {
    view.has_each_band(bands, outlines) and every spot: Spot {
      if view.is_clear(spot) { painted(bands, outlines, spot) == view.label_at(spot) }
    }
  }
}

// A crystal, and the plane in which it's seen.
pub spec data View { habit: Habit, history: History, plane: Plane }

// Returns the label that the history has for the material just behind a spot.
pub spec fn View.label_at(self, spot: Spot) -> Int? {
  @history.tag_at(@habit.place_behind(@plane, spot))
}

// Whether a spot is in the plane, and not on a line where the wall of some layer crosses it.
pub spec fn View.is_clear(self, spot: Spot) -> Bool {
  @plane.has(spot) and spot.is_within_limits() and every layer in @history.layers {
    walls = @habit.walls_at(layer.reach)
    is_backed(@plane, spot, walls) or is_bare(@plane, spot, walls)
  }
}

// Whether each band is an exact outline that's been rounded, with some material of its label in it.
pub spec fn View.has_each_band(self, bands: [Band], outlines: [Polygon]) -> Bool {
  bands.size == outlines.size and every at, band in bands {
    @has_band(band, outlines[at]) and (at == 0 or bands[at - 1].label != band.label)
  }
}

pub spec fn View.has_band(self, band: Band, outline: Polygon) -> Bool {
  outline.plane == @plane
    and identical(band.outline, outline.outline().map(point => @habit.position(point)))
    and any spot: Spot { outline.has(spot) and @label_at(spot) == band.label }
}

// Returns the label that painting the bands in order leaves at a spot.
pub spec fn painted(bands: [Band], outlines: [Polygon], spot: Spot) -> Int? {
  require bands.size == outlines.size

  if bands.size == 0 { return none }
  last = bands.size - 1
  if outlines[last].has(spot) {
    bands[last].label
  } else {
    painted(bands[..last], outlines[..last], spot)
  }
}

// Returns the bands that show on a polygon, which is all that the crystal has of its plane.
pub fn across(take region: Polygon, habit: Habit, history: History) -> List<Band> {
  proved require history.reach().size == habit.forms.size
  proved require region.is_section(region.plane, habit.walls_at(history.reach()))

  claim is_picture_of(result, habit, history, region.plane)

  spec view = View { habit, history, plane: region.plane }
  spec var outlines: List<Polygon> = []
  var bands = List<Band>()
  for at, layer in reverse history.layers {
    // The picture is right everywhere outside the layers that are still to come.
    invariant region.plane == view.plane and view.is_painted_to(at, bands, outlines, region)

    if region.is_empty() { break }

    // This layer only shows if the one inside it leaves some of the region uncovered.
    spec (outer, earlier, earlier_outlines) = (region, bands, outlines)
    points = region.points()
    is_showing = at == 0 or region.clip_all(habit.walls(history.layers[at - 1].reach))
    if is_showing and bands.last()?.label != layer.tag {
      bands.push(Band { label: layer.tag, outline: points.map(point => habit.position(point)) })
      spec outlines = outlines + [outer]
    }

    proof paints_layer(
      view, at, is_showing, earlier, earlier_outlines, outer, bands, outlines, region,
    )
  }

  bands
}
