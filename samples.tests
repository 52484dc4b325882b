// Minerals and checks that the tests share.

import random
import vectors { vec3 }
import ./crystal { Crystal }
import ./geometry/exact { Indices }
import ./geometry/lattice { Cell, Vector }
import ./geometry/symmetry { Axis, Symmetry }
import ./growth/fluid { Fluid }
import ./growth/habit { Mineral }
import ./view/bands { Band }
import ./view/shape { Face, Shape }

fn axis(line: Indices, fold: Int) -> Symmetry { :rotation(Axis { line, fold }) }

// Its forms are the cube and the octahedron.
pub const fluorite = Mineral {
  cell: Cell { a: 5.463, b: 5.463, c: 5.463 },
  symmetry: [axis([0, 0, 1], 4), axis([1, 1, 1], 3), :center],
  forms: [[1, 0, 0], [1, 1, 1]],
}

pub const cube = Mineral { ..fluorite, forms: [[1, 0, 0]] }

// Each form is a tetrahedron, whose tips are three times as far out as its faces.
pub const sphalerite = Mineral {
  ..fluorite,
  symmetry: [:rotoinversion(Axis { line: [0, 0, 1], fold: 4 }), fluorite.symmetry[1]],
  forms: [[1, 1, 1], [-1, -1, -1]],
}

pub const quartz = Mineral {
  cell: Cell { a: 4.913, b: 4.913, c: 5.405, gamma: 120.0 },
  symmetry: [axis([0, 0, 1], 3), axis([1, 0, 0], 2)],
  forms: [[1, 0, 0], [1, 0, 1], [0, 1, 1], [5, 1, 1]],
}

// Its forms are the prism and the two rhombohedra, which are mirror images.
pub const plain_quartz = Mineral { ..quartz, forms: [[1, 0, 0], [1, 0, 1], [0, 1, 1]] }

pub const pyrite = Mineral {
  cell: Cell { a: 5.417, b: 5.417, c: 5.417 },
  symmetry: [axis([0, 0, 1], 2), axis([1, 1, 1], 3), :center],
  forms: [[2, 1, 0]],
}

pub const calcite = Mineral {
  cell: Cell { a: 4.99, b: 4.99, c: 17.06, gamma: 120.0 },
  symmetry: [axis([0, 0, 1], 3), axis([1, 0, 0], 2), :center],
  forms: [[1, 0, 4]],
}

// Its two ends differ, so it can dissolve from one of them.
pub const tourmaline = Mineral {
  cell: Cell { a: 15.84, b: 15.84, c: 7.1, gamma: 120.0 },
  symmetry: [axis([0, 0, 1], 3), :mirror([1, 1, 0])],
  forms: [[1, 0, 0], [1, 1, 0], [1, 0, 1], [0, 0, -1]],
}

// It has no right angles, and its only symmetry is a center.
pub const kyanite = Mineral {
  cell: Cell { a: 7.126, b: 7.852, c: 5.572, alpha: 89.99, beta: 101.11, gamma: 106.03 },
  symmetry: [:center],
  forms: [[1, 0, 0], [0, 1, 0], [0, 0, 1], [1, -1, 0]],
}

// Its three pairs of faces move separately.
pub const box = Mineral {
  cell: Cell { a: 4.0, b: 3.0, c: 5.0 },
  symmetry: [:mirror([1, 0, 0]), :mirror([0, 1, 0]), :mirror([0, 0, 1])],
  forms: [[1, 0, 0], [0, 1, 0], [0, 0, 1]],
}

// The normal of (110) is (0.6, 0.8, 0).
pub const beveled_box = Mineral { ..box, forms: box.forms + [[1, 1, 0]] }

pub fn grown(mineral: Mineral, radius: F64, rates: [F64], seconds: F64) -> Crystal {
  var crystal = Crystal.new(mineral, radius, 0)
  crystal.advance(Fluid { label: 1, saturation: 2.0, rates }, seconds)
  crystal
}

pub fn counts(shape: Shape) -> (Int, Int, Int) {
  (shape.faces.size, shape.edges.size, shape.corners.size)
}

fn has_side(corners: [Size], from: Size, to: Size) -> Bool {
  corners.find(from) is some(at) and corners[(at + 1) % corners.size] == to
}

pub fn expect_closed_and_convex(shape: Shape) {
  expect shape.corners.size - shape.edges.size + shape.faces.size == 2
  expect shape.faces.sum(face => face.corners.size) == 2 * shape.edges.size
  for edge in shape.edges {
    (from, to) = (edge.from_corner, edge.to_corner)
    expect shape.faces.count(face => face.corners.has(from) and face.corners.has(to)) == 2
    expect has_side(shape.faces[edge.left_face].corners, from, to)
    expect has_side(shape.faces[edge.right_face].corners, to, from)
  }

  for face in shape.faces {
    expect shape.corners.all(corner => face.normal.dot(corner) < face.distance + 1e-9)

    points = face.corners.map(corner => shape.corners[corner])
    expect points.size >= 3
    for at, point in points {
      (next, after) = (points[(at + 1) % points.size], points[(at + 2) % points.size])
      expect face.normal.dot(point).is_near(face.distance, 1e-9)
      expect (next - point).cross(after - next).dot(face.normal) > -1e-9
    }
  }
}

pub fn forms_of(faces: [Face]) -> List<Int> { Set.of(faces.map(face => Int(face.form))).keys() }

// Expects a closed shape with just these forms, whose faces have these areas to four places.
pub fn expect_areas(shape: Shape, areas: [(Int, F64)]) {
  expect_closed_and_convex(shape)
  expect forms_of(shape.faces) == areas.map(each => each.0)
  for (form, area) in areas {
    expect shape.faces.all(face => face.form != form or face.area.is_near(area, 0.00005))
  }
}

// This slow model knows only the normals and distances of some faces. Its corners are where any
// three of their planes meet, unless another cuts that off.
pub fn slow_corners(faces: [Face]) -> List<Vector> {
  var corners = List<Vector>()
  for i, a in faces {
    for j, b in faces[..i] {
      for c in faces[..j] {
        (ab, bc, ca) =
          (a.normal.cross(b.normal), b.normal.cross(c.normal), c.normal.cross(a.normal))
        if ab.dot(c.normal).abs() < 1e-9 { continue }

        place = (bc * a.distance + ca * b.distance + ab * c.distance) / ab.dot(c.normal)
        if faces.all(face => face.normal.dot(place) < face.distance + 1e-12) { corners.push(place) }
      }
    }
  }

  corners
}

// It's negative unless the outline runs counterclockwise, seen from the side that `normal` is on.
pub fn signed_area(outline: [Vector], normal: Vector) -> F64 {
  var twice = 0.0
  for at in 2..outline.size {
    twice += (outline[at - 1] - outline[0]).cross(outline[at] - outline[0]).dot(normal)
  }

  twice / 2.0 / normal.length()
}

// Whether a point in an outline's plane is inside it, by counting the turns that it makes round it.
pub fn surrounds(outline: [Vector], normal: Vector, point: Vector) -> Bool {
  var angle = 0.0
  for at, corner in outline {
    (from, to) = (corner - point, outline[(at + 1) % outline.size] - point)
    angle += (from.cross(to).dot(normal) / normal.length()).atan2(from.dot(to))
  }

  angle > 3.0
}

pub const minerals = [fluorite, quartz, tourmaline, kyanite]

pub type Quarter = Int where 0 <= it <= 3
pub type Eighth = Int where 0 <= it <= 7

// A fluid, whose saturation is one of these.
const saturations = [1.5, 2.0, 0.875, 0.5]

pub data Step { label: Quarter, saturation: Quarter, rates: [Eighth; 4] }
pub type Steps = List<Step> where it.size <= 6

pub fn Step.fluid(self, mineral: Mineral) -> Fluid {
  Fluid {
    label: @label,
    saturation: saturations[@saturation],
    rates: @rates[..mineral.forms.size].map(rate => F64(rate) / 4.0),
  }
}

pub fn scatter(edit rng: random.Rng, size: F64) -> Vector {
  vec3(rng.normal(), rng.normal(), rng.normal()) * size
}

pub type Scale = Int where -10 <= it <= 6
pub type Stretch = Int where 0 <= it <= 2
pub type Extras = List<Indices> where it.size <= 6

pub fn awkward_mineral(extras: Extras, stretch: Stretch) -> Mineral {
  var forms: List<Indices> = [[1, 0, 0], [0, 1, 0], [0, 0, 1], [-999, -1000, -1]]
  for [h, k, l] in extras {
    if h.gcd(k).gcd(l) == 1 { forms.push_unique([h, k, l]) }
  }

  cell = Cell { ..kyanite.cell, b: kyanite.cell.b * 20.0.powi(stretch) }
  Mineral { cell, symmetry: [], forms }
}

// Returns the label that painting the bands in order leaves at a point in their plane.
pub fn painted(bands: [Band], normal: Vector, point: Vector) -> Int? {
  var label: Int? = none
  for band in bands {
    // A side that's too short to have a direction in floats is left out.
    var turns = List<F64>()
    for at, corner in band.outline {
      side = band.outline[(at + 1) % band.outline.size] - corner
      if side.length() > 1e-7 { turns.push(side.cross(point - corner).dot(normal)) }
    }

    if turns.size >= 3 and turns.all(turn => turn >= 0.0) { label = band.label }
  }

  label
}
