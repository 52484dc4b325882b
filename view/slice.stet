// Cuts through the crystal along any plane.

must only panic explicitly

import vectors { vec3 }
import ../geometry/exact { Component, Indices, Plane, Wall, max_coordinate, max_normal, max_reach }
import ../geometry/lattice { Lattice, Vector }
import ../geometry/polygon
import ../growth/body { Body }
import ../growth/habit { Habit, margin, steps_per_mm }
import ../growth/history { History }
import ./bands { Band }
import ./pieces { Piece }

// A flat cut through the crystal. Its front is the side that the normal points to.
pub data Slice {
  // `right` and `up` are unit vectors in the plane. To draw a point flat, take its dot product with
  // each. `up` is as near to the z axis as it can be.
  right: Vector,
  up: Vector,
  // This is empty if the plane misses the crystal.
  bands: List<Band>,
}

// The same cut, divided by the face that grew each part.
pub data SectorSlice {
  // These are the axes that a plain slice has.
  right: Vector,
  up: Vector,
  // They're in no particular order. This is empty if the plane misses the crystal.
  pieces: List<Piece>,
}

pub type BadPlane = bad_normal | bad_distance

pub BadPlane is Shown {
  fn text(self) -> Text {
    match self {
      :bad_normal => "the normal is zero or isn't finite"
      :bad_distance => "the distance isn't finite"
    }
  }
}

pub fn cut(habit: Habit, body: Body?, normal: Vector, distance: F64) -> Slice fails BadPlane {
  proved require if body is some(present) { present.surface().size == habit.forms.size }

  claim succeeds == (unit_along(normal) is not none and distance.is_finite())
  claim if succeeds {
    if body is some(present) and plane_of(habit, present.history, normal, distance) is some(plane) {
      bands.is_picture_of(result.bands, habit, present.history, plane)
    } else {
      result.bands.is_empty()
    }
  }

  (right, up) = axes(normal, distance)
  var slice = Slice { right, up, bands: [] }
  if body is some(present) and plane_of(habit, present.history, normal, distance) is some(plane) {
    region = polygon.section(plane, habit.walls(present.surface()))
    slice.bands = bands.across(region, habit, present.history)
  }

  slice
}

// The bands choose the exact plane, so that it's the very one that a plain slice has.
pub fn cut_sectors(habit: Habit, body: Body?, normal: Vector, distance: F64) -> SectorSlice
    fails BadPlane {
  proved require if body is some(present) { present.surface().size == habit.forms.size }

  claim succeeds == (unit_along(normal) is not none and distance.is_finite())

  (right, up) = axes(normal, distance)
  var slice = SectorSlice { right, up, pieces: [] }
  if body is some(present) and plane_of(habit, present.history, normal, distance) is some(plane) {
    region = polygon.section(plane, habit.walls(present.surface()))
    slice.pieces = pieces.across(region, habit, present.sectors)
  }

  slice
}

// Returns a cut's `right` and `up`, or refuses it.
fn axes(normal: Vector, distance: F64) -> (Vector, Vector) fails BadPlane {
  unit = unit_along(normal) else fail :bad_normal
  if not distance.is_finite() { fail :bad_distance }

  right = if unit.xy().length() < 1e-9 {
    vec3(1.0, 0.0, 0.0)
  } else {
    vec3(-unit.y, unit.x, 0.0) / unit.xy().length()
  }

  (right, unit.cross(right))
}

// Dividing first keeps a very long or very short normal from overflowing as it's measured.
fn unit_along(normal: Vector) -> Vector? { (normal / normal.max_abs_component()).normalize() }

// Returns the exact plane that a cut stands for, or none if it's so far out that it misses every
// crystal. Rounding one that's parallel to a face would tilt it, or move it to the wrong side.
pub fn plane_of(habit: Habit, history: History, normal: Vector, distance: F64) -> Plane? {
  claim result?.normal != [0, 0, 0]

  unit = try unit_along(normal)
  indices = parallel_indices(habit, unit) else return nearest_plane(habit.lattice, unit, distance)
  wall = boundary_near(habit, history, indices, distance) else Wall {
    indices,
    reach: try (distance * habit.reach_per_mm(indices)).round().to_int(-max_reach, max_reach),
  }

  wall.plane()
}

// In radians. A normal in any other direction is rounded by about this much.
const max_tilt = 1e-9

// Returns the indices of a direction that's straight out of a face, or straight into one.
fn parallel_indices(habit: Habit, unit: Vector) -> Indices? {
  claim result != [0, 0, 0]

  var nearest: Indices? = none, least_tilt = max_tilt
  for form in habit.forms {
    for face in form.faces {
      normal = habit.normal(face)
      tilt = normal.cross(unit).length()
      if tilt > least_tilt { continue }

      least_tilt = tilt
      nearest = if normal.dot(unit) > 0.0 { face } else { opposite(face) }
    }
  }

  nearest
}

// Returns the nearest face of any layer that's within the margin of a cut, turned to face its way.
fn boundary_near(habit: Habit, history: History, indices: Indices, distance: F64) -> Wall? {
  claim if result is some(wall) { wall.indices == indices }

  var nearby = List<Wall>()
  for (face, is_turned) in [(indices, false), (opposite(indices), true)] {
    invariant every wall in nearby { wall.indices == indices }

    form = habit.form_of(face) else continue
    beyond = history.layers.partition_point(layer => {
      wall = Wall { indices: face, reach: layer.reach_of(form) }
      habit.distance(wall) <= if is_turned { -distance } else { distance }
    })

    for at in [beyond - 1, beyond] {
      reach = history.layers.get(at)?.reach_of(form) else continue
      nearby.push(Wall { indices, reach: if is_turned { -reach } else { reach } })
    }
  }

  nearest = try nearby.min_by(wall => (habit.distance(wall) - distance).abs())
  if habit.distance(nearest).is_near(distance, margin) { nearest } else { none }
}

fn opposite(face: Indices) -> Indices { [-face[0], -face[1], -face[2]] }

// Rounds a plane to an exact one. Returns none if it's so far out that it misses every crystal.
fn nearest_plane(lattice: Lattice, unit: Vector, distance: F64) -> Plane? {
  indices = lattice.indices(unit)
  largest = max(indices[0].abs(), max(indices[1].abs(), indices[2].abs()))

  var normal: [Component; 3] = [0, 0, 0]
  for axis in 0..3 {
    normal[axis] = (indices[axis] / largest * F64(max_normal)).round()
        .to_int(-max_normal, max_normal)
      else panic("a unit vector has some index that isn't 0")
  }

  if normal == [0, 0, 0] { panic("the largest index is scaled to max_normal") }

  farthest = 3 * max_coordinate
  steps = try (distance * steps_per_mm / largest).round().to_int(-farthest, farthest)
  Plane { normal, offset: i128(steps) * max_normal }
}
