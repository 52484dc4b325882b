// Converts between ordinary space and coordinates along a crystal's own axes.

must only panic explicitly

import vectors { Vec3, vec3 }
import ./exact { Indices }

pub type Vector = Vec3<F64>

// The shape of the unit cell. Only the ratios of its edges `a`, `b` and `c` matter. The angles are
// in degrees, with `alpha` between b and c, `beta` between a and c, and `gamma` between a and b.
// In space, a lies along x, and b lies in the plane of x and y.
pub data Cell { a: F64, b: F64, c: F64, alpha: F64 = 90.0, beta: F64 = 90.0, gamma: F64 = 90.0 }

// `axes` has the cell's edges, scaled so that the longest is 1. `duals` has the reciprocal axes.
pub type Lattice { axes: [Vector; 3], duals: [Vector; 3] }

// Angles that make a flat cell, such as three of 120 degrees, round to a volume of up to 1e-7.
const min_volume = 1e-6

// Returns none unless the cell has some volume.
pub fn Lattice.new(cell: Cell) -> Lattice? {
  if not [cell.a, cell.b, cell.c].all(edge => edge > 0.0 and edge.is_finite()) { return none }
  if not [cell.alpha, cell.beta, cell.gamma].all(angle => 0.0 < angle < 180.0) { return none }

  (cos_alpha, cos_beta, cos_gamma) = (cosine(cell.alpha), cosine(cell.beta), cosine(cell.gamma))
  sin_gamma = cosine(90.0 - cell.gamma)
  lean = (cos_alpha - cos_beta * cos_gamma) / sin_gamma
  rise = (1.0 - cos_beta * cos_beta - lean * lean).sqrt()

  longest = max(cell.a, max(cell.b, cell.c))
  a = vec3(1.0, 0.0, 0.0) * (cell.a / longest)
  b = vec3(cos_gamma, sin_gamma, 0.0) * (cell.b / longest)
  c = vec3(cos_beta, lean, rise) * (cell.c / longest)
  volume = a.dot(b.cross(c))
  if volume.is_nan() or volume < min_volume { return none }

  Lattice {
    axes: [a, b, c],
    duals: [b.cross(c) / volume, c.cross(a) / volume, a.cross(b) / volume],
  }
}

// This is exactly 0 for a right angle, so that a cube's faces are square to the axes.
fn cosine(degrees: F64) -> F64 { (90.0 - degrees).to_radians().sin() }

// Returns where a point is in space.
pub fn Lattice.position(self, coordinates: [F64; 3]) -> Vector { combine(@axes, coordinates) }

// Returns the volume of the cell, once its longest edge is scaled to 1.
pub fn Lattice.volume(self) -> F64 { @axes[0].dot(@axes[1].cross(@axes[2])) }

// Returns the direction of the line [uvw].
pub fn Lattice.direction(self, line: Indices) -> Vector { @position(as_floats(line)) }

// Returns the normal of the face (hkl). Its length is the number of such lattice planes in a unit
// of distance.
pub fn Lattice.normal(self, face: Indices) -> Vector { combine(@duals, as_floats(face)) }

// Undoes `normal`, for a direction whose indices needn't be whole.
pub fn Lattice.indices(self, normal: Vector) -> [F64; 3] {
  [@axes[0].dot(normal), @axes[1].dot(normal), @axes[2].dot(normal)]
}

// Returns the area of a convex polygon in space.
pub fn area_of(outline: [Vector]) -> F64 {
  var twice = 0.0
  for at in 2..outline.size {
    twice += (outline[at - 1] - outline[0]).cross(outline[at] - outline[0]).length()
  }

  twice / 2.0
}

fn as_floats(indices: Indices) -> [F64; 3] { [F64(indices[0]), F64(indices[1]), F64(indices[2])] }

fn combine(basis: [Vector; 3], amounts: [F64; 3]) -> Vector {
  basis[0] * amounts[0] + basis[1] * amounts[1] + basis[2] * amounts[2]
}
