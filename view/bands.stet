// Divides a flat cut through the crystal, or one of its faces, into bands.

must only panic explicitly

import ../geometry/lattice { Vector }
import ../geometry/polygon { Polygon }
import ../growth/habit { Habit }
import ../growth/history { History }

// Material that grew under one label. Bands are listed from the outside in, and each outline holds
// all those after it, so paint them in order. A band is what the later ones leave showing.
pub data Band {
  label: Int,
  // A convex polygon, in millimeters. It runs counterclockwise, seen from the front.
  outline: List<Vector>,
}

// Returns the bands that show on a polygon, which has to be within the crystal.
pub fn across(take region: Polygon, habit: Habit, history: History) -> List<Band> {
  var bands = List<Band>()
  for at, layer in reverse history.layers {
    if region.is_empty() { break }

    // This layer only shows if the one inside it leaves some of the region uncovered.
    points = region.points()
    is_showing = at == 0 or region.clip_all(habit.walls(history.layers[at - 1].reach))
    if is_showing and bands.last()?.label != layer.label {
      bands.push(Band { label: layer.label, outline: points.map(point => habit.position(point)) })
    }
  }

  bands
}
