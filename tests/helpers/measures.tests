// Measures and checks what the library returns, without using any of its own geometry.

import vectors { vec3 }
import ../../crystal { Crystal }
import ../../geometry/lattice { Vector }
import ../../view/bands { Band }
import ../../view/shape { Face, Shape }

// The normals of cuts that are seen from above, and from along the x axis.
pub const top = vec3(0.0, 0.0, 1.0)
pub const front = vec3(1.0, 0.0, 0.0)

pub fn counts(shape: Shape) -> (Int, Int, Int) {
  (shape.faces.size, shape.edges.size, shape.corners.size)
}

fn has_side(corners: [Size], from: Size, to: Size) -> Bool {
  corners.find(from) is some(at) and corners[(at + 1) % corners.size] == to
}

pub fn expect_closed_and_convex(shape: Shape) {
  expect shape.corners.size - shape.edges.size + shape.faces.size == 2
  expect shape.faces.sum(face => face.corners.size) == 2 * shape.edges.size
  for edge in shape.edges {
    (from, to) = (edge.from_corner, edge.to_corner)
    expect shape.faces.count(face => face.corners.has(from) and face.corners.has(to)) == 2
    expect has_side(shape.faces[edge.left_face].corners, from, to)
    expect has_side(shape.faces[edge.right_face].corners, to, from)
  }

  for face in shape.faces {
    expect shape.corners.all(corner => face.normal.dot(corner) < face.distance + 1e-9)

    points = face.corners.map(corner => shape.corners[corner])
    expect points.size >= 3
    for at, point in points {
      (next, after) = (points[(at + 1) % points.size], points[(at + 2) % points.size])
      expect face.normal.dot(point).is_near(face.distance, 1e-9)
      expect (next - point).cross(after - next).dot(face.normal) > -1e-9
    }
  }
}

// Returns each form once, so long as its faces are listed together.
pub fn forms_of(faces: [Face]) -> List<Int> {
  var forms = faces.map(face => Int(face.form))
  forms.dedup()
  forms
}

// Expects a closed shape with just these forms, whose faces have these areas to four places.
pub fn expect_face_areas(shape: Shape, areas: [(Int, F64)]) {
  expect_closed_and_convex(shape)
  expect forms_of(shape.faces) == areas.map(each => each.0)
  for (form, area) in areas {
    expect shape.faces.all(face => face.form != form or face.area.is_near(area, 0.00005))
  }
}

// This slow model knows only the normals and distances of some faces. Its corners are where any
// three of their planes meet, unless another cuts that off.
pub fn slow_corners(faces: [Face]) -> List<Vector> {
  var corners = List<Vector>()
  for i, a in faces {
    for j, b in faces[..i] {
      for c in faces[..j] {
        (ab, bc, ca) =
          (a.normal.cross(b.normal), b.normal.cross(c.normal), c.normal.cross(a.normal))
        if ab.dot(c.normal).abs() < 1e-9 { continue }

        place = (bc * a.distance + ca * b.distance + ab * c.distance) / ab.dot(c.normal)
        if faces.all(face => face.normal.dot(place) < face.distance + 1e-12) { corners.push(place) }
      }
    }
  }

  corners
}

// It's negative unless the outline runs counterclockwise, seen from the side that `normal` is on.
pub fn signed_area(outline: [Vector], normal: Vector) -> F64 {
  var twice = 0.0
  for at in 2..outline.size {
    twice += (outline[at - 1] - outline[0]).cross(outline[at] - outline[0]).dot(normal)
  }

  twice / 2.0 / normal.length()
}

// Whether a point in an outline's plane is inside it, by counting the turns that it makes round it.
pub fn surrounds(outline: [Vector], normal: Vector, point: Vector) -> Bool {
  var angle = 0.0
  for at, corner in outline {
    (from, to) = (corner - point, outline[(at + 1) % outline.size] - point)
    angle += (from.cross(to).dot(normal) / normal.length()).atan2(from.dot(to))
  }

  angle > 3.0
}

pub fn distance_of(crystal: Crystal, form: Size) -> F64 {
  crystal.shape().faces.first_where(face => face.form == form)?.distance else F64.nan()
}

pub fn labels(bands: [Band]) -> List<Int> { bands.map(band => band.label) }

// Returns each band's label, and how far it goes along x.
pub fn widths(bands: [Band]) -> List<(Int, F64)> {
  bands.map(band => (band.label, band.outline.map(point => point.x).max() else F64.nan()))
}

pub fn volume_of(shape: Shape) -> F64 { shape.faces.sum(face => face.area * face.distance) / 3.0 }

pub fn total_volume(crystal: Crystal) -> F64 { crystal.volumes().sum(deposit => deposit.volume) }

// Expects just these volumes, in this order. Each has a label and a form.
pub fn expect_volumes(crystal: Crystal, seed_volume: F64, deposits: [(Int, Size, F64)]) {
  found = crystal.volumes()
  expect found.size == deposits.size + 1
  expect found[0].label == 0
    and found[0].form is none
    and found[0].volume.is_near(seed_volume, 1e-6)
  for at, (label, form, volume) in deposits {
    expect found[at + 1].label == label and found[at + 1].form == form
    expect found[at + 1].volume.is_near(volume, 1e-6)
  }
}

// Expects these numbers in this order, to four places.
pub fn expect_numbers(found: [F64], expected: [F64]) {
  expect found.size == expected.size
  for at, number in found { expect number.is_near(expected[at], 0.00005) }
}
