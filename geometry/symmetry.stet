// Finds the faces that a crystal's symmetry makes alike.

must only panic explicitly

import math { tau }
import ./exact { Index, Indices, max_index }
import ./lattice { Lattice, Vector }

// A line [uvw] through the center, and how many equal turns about it make a full one.
pub data Axis { line: Indices, fold: Int }

// An operation that leaves the crystal looking the same.
pub type Symmetry =
  // One turn about an axis.
  | rotation(Axis)
  // One turn about an axis, followed by an inversion through the center.
  | rotoinversion(Axis)
  // A reflection in the plane (hkl).
  | mirror(Indices)
  // An inversion through the center.
  | center

// What an operation does to Miller indices. It has the images of (100), (010) and (001).
pub type Transform { images: [Indices; 3] }

// This forgives a cell whose angles were rounded, such as 109.471 degrees.
const tolerance = 1e-4

// Returns none unless the operation takes the lattice to itself. A five-fold axis never does, and
// nor does a four-fold one in a cell whose sides differ.
pub fn Transform.new(symmetry: Symmetry, lattice: Lattice) -> Transform? {
  var images: [Indices; 3] = [[1, 0, 0], [0, 1, 0], [0, 0, 1]]
  for edit image in images {
    moved = lattice.indices(try symmetry.move(lattice.normal(image), lattice))
    for axis in 0..3 {
      if not moved[axis].is_near(moved[axis].round(), tolerance) { return none }
      image[axis] = try moved[axis].round().to_int(-max_index, max_index)
    }
  }

  // Rounding mustn't have left something that can't be undone.
  if determinant(images).abs() != 1 { return none }
  Transform { images }
}

// Returns none if the operation has no direction, or no turns.
fn Symmetry.move(self, vector: Vector, lattice: Lattice) -> Vector? {
  match self {
    :rotation(axis) => axis.turn(vector, lattice)
    :rotoinversion(axis) => axis.turn(-vector, lattice)
    :mirror(plane) => {
      normal = try lattice.normal(plane).normalize()
      vector - normal * (2.0 * normal.dot(vector))
    }
    :center => -vector
  }
}

fn Axis.turn(self, vector: Vector, lattice: Lattice) -> Vector? {
  if @fold is not (1 | 2 | 3 | 4 | 6) { return none }

  pole = try lattice.direction(@line).normalize()
  angle = tau / F64(@fold)
  along = pole * pole.dot(vector)
  along + (vector - along) * angle.cos() + pole.cross(vector) * angle.sin()
}

fn determinant(rows: [Indices; 3]) -> Int {
  [a, b, c] = rows
  a[0] * (b[1] * c[2] - b[2] * c[1])
    + a[1] * (b[2] * c[0] - b[0] * c[2])
    + a[2] * (b[0] * c[1] - b[1] * c[0])
}

fn Transform.apply(self, face: Indices) -> Indices? {
  [a, b, c] = @images
  var image: Indices = [0, 0, 0]
  for axis in 0..3 {
    image[axis] = try Index.of(face[0] * a[axis] + face[1] * b[axis] + face[2] * c[axis])
  }

  image
}

// Returns a face, and then all the others that the transforms lead to. Returns none if one of them
// has an index beyond max_index.
pub fn equivalent_faces(face: Indices, transforms: [Transform]) -> List<Indices>? {
  claim if result is some(faces) { faces.has(face) }

  var found = Set.of([face]), waiting: List<Indices> = [face]
  while waiting.pop() is some(next) {
    for transform in transforms {
      image = try transform.apply(next)
      if found.add(image) { waiting.push(image) }
    }
  }

  found.keys()
}
