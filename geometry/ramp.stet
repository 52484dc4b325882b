// Cuts convex outlines in floats. The borders between sectors need this, since their directions
// come from the rates and aren't whole numbers. Points are in steps along the lattice's axes.

must only panic explicitly

import vectors { Axis, vec3 }
import ./exact { Plane, Point, Wall }
import ./lattice { Vector }

// A quantity that changes evenly through space.
pub data Ramp { slope: Vector, offset: F64 }

// What floats can lose in working out a ramp, as a share of the numbers that go into it.
const rounding = 4e-15

// Returns how far outside a wall each point is.
pub fn Ramp.outside(wall: Wall) -> Ramp {
  [h, k, l] = wall.indices
  Ramp { slope: vec3(F64(h), F64(k), F64(l)), offset: -F64(wall.reach) }
}

// Returns how far outside a wall each point of a plane is. The plane's steepest axis is worked out
// of it in whole numbers, so two walls that cross the plane alike get just the same ramp, and one
// that's parallel to it gets a level one.
pub fn Ramp.outside_on(wall: Wall, plane: Plane) -> Ramp {
  axis = steepest_axis(plane)
  (across, along) = (plane.normal[axis], wall.indices[axis])
  ([h, k, l], [x, y, z]) = (wall.indices, plane.normal)
  slope =
    vec3(F64(h * across - x * along), F64(k * across - y * along), F64(l * across - z * along))
  offset = plane.offset * along - i128(wall.reach) * across
  Ramp { slope: slope / F64(across), offset: F64(offset) / F64(across) }
}

// Returns how much farther outside a wall a point gets as it leaves a plane by the front, along
// that same axis.
pub fn rise_from(plane: Plane, wall: Wall) -> F64 {
  axis = steepest_axis(plane)
  F64(wall.indices[axis]) / F64(plane.normal[axis])
}

fn steepest_axis(plane: Plane) -> Axis {
  [x, y, z] = plane.normal
  vec3(F64(x), F64(y), F64(z)).dominant_axis()
}

pub fn Ramp.at(self, point: Vector) -> F64 { @slope.dot(point) + @offset }

pub fn Ramp.times(self, factor: F64) -> Ramp {
  Ramp { slope: @slope * factor, offset: @offset * factor }
}

// Swapping the two gives just the opposite ramp, so both sides of a border agree on where it is.
pub fn Ramp.minus(self, other: Ramp) -> Ramp {
  Ramp { slope: @slope - other.slope, offset: @offset - other.offset }
}

pub fn Ramp.is_level(self) -> Bool { @slope == Vector.zero() }

// Returns the most that rounding can change it by, at points within an extent.
pub fn Ramp.noise(self, extent: Vector) -> F64 { rounding * @slope.abs().dot(extent) }

// Whether only rounding tells two ramps apart, at points within an extent.
pub fn Ramp.matches(self, other: Ramp, extent: Vector) -> Bool {
  gap = @minus(other)
  gap.slope.abs().dot(extent) + gap.offset.abs() <= @noise(extent) + other.noise(extent)
}

pub fn rounded(points: [Point]) -> List<Vector> {
  points.map(point => {
    [x, y, z] = point.coordinates()
    vec3(x, y, z)
  })
}

// Returns how far some points go from 0 along each axis.
pub fn extent_of(points: [Vector]) -> Vector {
  var extent = Vector.zero()
  for point in points { extent = extent.max(point.abs()) }
  extent
}

// Returns where the ramp is 0, between a point where it's at most 0 and one where it's more.
pub fn Ramp.crossing(self, inside: Vector, outside: Vector) -> Vector {
  depth = @at(inside)
  inside + (outside - inside) * (depth / (depth - @at(outside)))
}

// Cuts away the part of a convex outline where the ramp is above 0. If no more than rounding would
// be cut off, nothing is, and if no more would be left, nothing is.
pub fn Ramp.clip(self, edit outline: List<Vector>, extent: Vector) {
  noise = @noise(extent)
  if outline.all(point => @at(point) <= noise) { return }

  whole = replace(edit outline, [])
  if whole.all(point => @at(point) >= -noise) { return }

  for at, point in whole {
    next = whole[(at + 1) % whole.size]
    match (@at(point) <= 0.0, @at(next) <= 0.0) {
      (true, true) => outline.push(point)
      (true, false) => outline.extend([point, @crossing(point, next)])
      (false, true) => outline.push(@crossing(next, point))
      (false, false) => {}
    }
  }
}
