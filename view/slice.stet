// Cuts through the crystal along any plane.

must only panic explicitly

import vectors { vec3 }
import ../geometry/exact { Component, Plane, max_coordinate, max_normal }
import ../geometry/lattice { Lattice, Vector }
import ../geometry/polygon
import ../growth/habit { Habit, steps_per_mm }
import ../growth/history { History }
import ./bands { Band }

// A flat cut through the crystal. Its front is the side that the normal points to.
pub data Slice {
  // `right` and `up` are unit vectors in the plane. To draw a point flat, take its dot product with
  // each. `up` is as near to the z axis as it can be.
  right: Vector,
  up: Vector,
  // This is empty if the plane misses the crystal.
  bands: List<Band>,
}

pub type BadPlane = bad_normal | bad_distance

pub BadPlane is Shown {
  fn text(self) -> Text {
    match self {
      :bad_normal => "the normal is zero or isn't finite"
      :bad_distance => "the distance isn't finite"
    }
  }
}

pub fn cut(habit: Habit, history: History?, normal: Vector, distance: F64) -> Slice fails BadPlane {
  // Dividing first keeps a very long or very short normal from overflowing as it's measured.
  unit = (normal / normal.max_abs_component()).normalize() else fail :bad_normal
  if not distance.is_finite() { fail :bad_distance }

  right = if unit.xy().length() < 1e-9 {
    vec3(1.0, 0.0, 0.0)
  } else {
    vec3(-unit.y, unit.x, 0.0) / unit.xy().length()
  }

  var slice = Slice { right, up: unit.cross(right), bands: [] }
  if history is some(grown) and nearest_plane(habit.lattice, unit, distance) is some(plane) {
    slice.bands = bands.across(polygon.section(plane, habit.walls(grown.reach())), habit, grown)
  }

  slice
}

// Rounds a plane to an exact one. Returns none if it's so far out that it misses every crystal.
fn nearest_plane(lattice: Lattice, unit: Vector, distance: F64) -> Plane? {
  indices = lattice.indices(unit)
  largest = max(indices[0].abs(), max(indices[1].abs(), indices[2].abs()))

  var normal: [Component; 3] = [0, 0, 0]
  for axis in 0..3 {
    normal[axis] = (indices[axis] / largest * F64(max_normal)).round()
        .to_int(-max_normal, max_normal)
      else panic("a unit vector has some index that isn't 0")
  }

  farthest = 3 * max_coordinate
  steps = try (distance * steps_per_mm / largest).round().to_int(-farthest, farthest)
  Plane { normal, offset: i128(steps) * max_normal }
}
