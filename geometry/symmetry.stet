// Finds the faces that a crystal's symmetry makes alike.

must only panic explicitly

part proofs/symmetry

import math { tau }
import ./exact { Index, Indices, Spot, Wall, are_parallel, height, max_index }
import ./lattice { Lattice, Vector }

// A line [uvw] through the center, and how many equal turns about it make a full one.
pub data Axis { line: Indices, fold: Int }

// An operation that leaves the crystal looking the same.
pub type Symmetry =
  // One turn about an axis.
  | rotation(Axis)
  // One turn about an axis, followed by an inversion through the center.
  | rotoinversion(Axis)
  // A reflection in the plane (hkl).
  | mirror(Indices)
  // An inversion through the center.
  | center

// What an operation does to Miller indices. It has the images of (100), (010) and (001).
pub type Transform { images: [Indices; 3] }
  // It can be undone.
  claim determinant(@images).abs() == 1

// This forgives a cell whose angles were rounded, such as 109.471 degrees.
const tolerance = 1e-4

// Returns none unless the operation takes the lattice to itself. A five-fold axis never does, and
// nor does a four-fold one in a cell whose sides differ.
pub fn Transform.new(symmetry: Symmetry, lattice: Lattice) -> Transform? {
  var images: [Indices; 3] = [[1, 0, 0], [0, 1, 0], [0, 0, 1]]
  for edit image in images {
    moved = lattice.indices(try symmetry.move(lattice.normal(image), lattice))
    for axis in 0..3 {
      if not moved[axis].is_near(moved[axis].round(), tolerance) { return none }
      image[axis] = try moved[axis].round().to_int(-max_index, max_index)
    }
  }

  // Rounding mustn't have left something that can't be undone.
  if determinant(images).abs() != 1 { return none }
  Transform { images }
}

// Returns none if the operation has no direction, or no turns.
fn Symmetry.move(self, vector: Vector, lattice: Lattice) -> Vector? {
  match self {
    :rotation(axis) => axis.turn(vector, lattice)
    :rotoinversion(axis) => axis.turn(-vector, lattice)
    :mirror(plane) => {
      normal = try lattice.normal(plane).normalize()
      vector - normal * (2.0 * normal.dot(vector))
    }
    :center => -vector
  }
}

fn Axis.turn(self, vector: Vector, lattice: Lattice) -> Vector? {
  if @fold is not (1 | 2 | 3 | 4 | 6) { return none }

  pole = try lattice.direction(@line).normalize()
  angle = tau / F64(@fold)
  along = pole * pole.dot(vector)
  along + (vector - along) * angle.cos() + pole.cross(vector) * angle.sin()
}

fn determinant(rows: [Indices; 3]) -> Int {
  [a, b, c] = rows
  a[0] * (b[1] * c[2] - b[2] * c[1])
    + a[1] * (b[2] * c[0] - b[0] * c[2])
    + a[2] * (b[0] * c[1] - b[1] * c[0])
}

// Returns one index of a face's image.
pub spec fn Transform.index(self, face: Indices, axis: Int) -> Int {
  require 0 <= axis < 3

  face[0] * @images[0][axis] + face[1] * @images[1][axis] + face[2] * @images[2][axis]
}

pub spec fn Transform.takes(self, face: Indices, image: Indices) -> Bool {
  opaque

  image[0] == @index(face, 0) and image[1] == @index(face, 1) and image[2] == @index(face, 2)
}

fn Transform.apply(self, face: Indices) -> Indices? {
  claim if result is some(image) { @takes(face, image) }
  claim every image: Indices {
    if @takes(face, image) { result == image }
  }

  [a, b, c] = @images
  var image: Indices = [0, 0, 0]
  for axis in 0..3 {
    image[axis] = try Index.of(face[0] * a[axis] + face[1] * b[axis] + face[2] * c[axis])
  }

  image
}

// Whether the faces are one whole form. None is missing, none is there without a reason, and none
// is listed twice.
pub spec fn are_alike(faces: [Indices], transforms: [Transform]) -> Bool {
  is_closed(faces, transforms)
    and is_connected(faces, transforms)
    and faces.all_distinct(face => face)
}

// Whether every transform takes each of these faces to one of them.
pub spec fn is_closed(faces: [Indices], transforms: [Transform]) -> Bool {
  every face in faces { is_explored(face, transforms, faces) }
}

// Whether all of one face's images are among the faces.
pub spec fn is_explored(face: Indices, transforms: [Transform], faces: [Indices]) -> Bool {
  every transform in transforms {
    any image in faces { transform.takes(face, image) }
  }
}

// Whether each face but the first is the image of an earlier one.
pub spec fn is_connected(faces: [Indices], transforms: [Transform]) -> Bool {
  every at in 1..faces.size { is_image_of_earlier(faces, at, transforms) }
}

pub spec fn is_image_of_earlier(faces: [Indices], at: Int, transforms: [Transform]) -> Bool {
  require 0 <= at < faces.size

  any earlier in 0..at {
    any transform in transforms { transform.takes(faces[earlier], faces[at]) }
  }
}

// Returns a face, and then all the others that the transforms lead to. Returns none if one of them
// has an index beyond max_index.
pub fn equivalent_faces(face: Indices, transforms: [Transform]) -> List<Indices>? {
  claim if result is some(faces) { faces.has(face) and faces[0] == face }
  claim if result is some(faces) { are_alike(faces, transforms) }

  // It only gives up if there's no answer within max_index.
  claim every faces: List<Indices> {
    if faces.has(face) and is_closed(faces, transforms) { result is not none }
  }

  var found = Set.of([face]), waiting: List<Indices> = [face]
  while waiting.pop() is some(next) {
    invariant is_search_from(face, found.keys(), waiting, transforms)
    invariant every each in found.keys() {
      waiting.has(each) or is_explored(each, transforms, found.keys())
    }

    for done, transform in transforms {
      invariant is_search_from(face, found.keys(), waiting, transforms) and found.keys().has(next)
      invariant is_explored(next, transforms[..done], found.keys())
      invariant every each in found.keys() {
        each == next or waiting.has(each) or is_explored(each, transforms, found.keys())
      }

      proof image_stays_within(next, transform, transforms)
      image = try transform.apply(next)
      spec before = found.keys()
      if found.add(image) { waiting.push(image) }
      prove found.keys() == if before.has(image) { before } else { before + [image] }
    }
  }

  found.keys()
}
