// Tests that each part of a slice or a face has the label of the fluid that it grew in.

import random
import vectors { vec3 }
import ../crystal { Crystal }
import ../geometry/lattice { Vector }
import ../view/bands { Band }
import ../view/shape { Shape }
import ./helpers/crystals { capped_box, dissolving, fluorite_cube, growing, nested_cubes }
import ./helpers/drawn { Quarter, Steps, drawn_minerals, scatter }
import ./helpers/measures { expect_numbers, front, labels, signed_area, top, widths }

test "a slice shows the bands that it passes through, from the outside in" {
  crystal = nested_cubes()
  expect widths(crystal.slice(top, 0.0).bands) == [(3, 3.0), (2, 2.0), (1, 1.0)]
  expect widths(crystal.slice(top * each(1.0, 1e-300, 1e300), -1.5).bands) == [(3, 3.0), (2, 2.0)]
  expect crystal.slice(top, each(3.5, -3.5, 1e300)).bands.is_empty()
}

test "what grows back over a dissolved band has the new label" {
  var crystal = nested_cubes()
  crystal.advance(dissolving([1.0]), 1.5)
  expect widths(crystal.slice(top, 0.0).bands) == [(2, 1.5), (1, 1.0)]
  crystal.advance(growing(4, [1.0]), 1.5)
  expect widths(crystal.slice(top, 0.0).bands) == [(4, 3.0), (2, 1.5), (1, 1.0)]
}

test "two bands with the same label are one in a cut that misses the band between them" {
  upright = capped_box().slice(front, 0.0).bands
  expect labels(upright) == [1, 2, 1, 0]
  expect_numbers(upright.map(band => signed_area(band.outline, front)), [48.0, 24.0, 16.0, 4.0])

  flat = capped_box().slice(top, 0.0).bands
  expect labels(flat) == [1, 0]
  expect_numbers(flat.map(band => signed_area(band.outline, top)), [36.0, 4.0])
}

fn surface_labels(crystal: Crystal, form: Size) -> List<List<Int>> {
  faces = crystal.shape().faces.filter(face => face.form == form)
  Set.of(faces.map(face => face.bands.map(band => band.label))).keys()
}

test "dissolving lays older bands bare on the faces" {
  var crystal = fluorite_cube()
  crystal.advance(growing(2, [1.0, 9.0]), 1.0)
  expect surface_labels(crystal, 0) == [[2]]

  crystal.advance(dissolving([0.1, 2.5]), 1.0)
  expect surface_labels(crystal, 0) == [[2]] and surface_labels(crystal, 1) == [[2, 1]]
}

// Returns the label that painting the bands in order leaves at a point in their plane.
fn painted(bands: [Band], normal: Vector, point: Vector) -> Int? {
  var label: Int? = none
  for band in bands {
    // A side that's too short to have a direction in floats is left out.
    var turns = List<F64>()
    for at, corner in band.outline {
      side = band.outline[(at + 1) % band.outline.size] - corner
      if side.length() > 1e-7 { turns.push(side.cross(point - corner).dot(normal)) }
    }

    if turns.size >= 3 and turns.all(turn => turn >= 0.0) { label = band.label }
  }

  label
}

test "a face's bands agree with a slice just beneath it" (which: Quarter, steps: Steps, seed: Int) {
  var rng = random.new(seed), crystal = Crystal.new(drawn_minerals[which], 1.0, 0)

  // Uneven times keep one band's face from ending up within rounding of another's.
  for step in steps {
    crystal.advance(step.fluid(drawn_minerals[which]), 0.5 + rng.float())
  }

  now = crystal.shape()
  for face in now.faces {
    corners = face.corners.map(corner => now.corners[corner])
    expect face.bands[0].outline.size == corners.size
    if face.area < 1e-6 { continue }  // The slice would be deeper than the face is wide.

    // Every corner gets a random weight, since a band's edge often runs along a diagonal.
    weights = corners.map(_ => 0.01 + rng.float().powi(4))
    var place = vec3(0.0, 0.0, 0.0)
    for at, corner in corners { place += corner * (weights[at] / weights.sum()) }

    beneath = crystal.slice(face.normal, face.distance - 1e-7)
    expect painted(face.bands, face.normal, place) == painted(beneath.bands, face.normal, place)
  }
}

// A speck of space, which knows nothing of layers. It takes the label of the fluid in which the
// surface passes over it, and loses it when the surface passes back.
data Speck { place: Vector, label: Int? = none }

fn Speck.watch(edit self, now: Shape, label: Int) {
  is_inside = now.faces.size > 0 and now.faces.all(face => face.normal.dot(@place) < face.distance)
  @label = if is_inside { @label else label } else { none }
}

test "a slice agrees with specks that watched the crystal grow" (
  which: Quarter,
  steps: Steps,
  seed: Int,
) {
  var rng = random.new(seed), crystal = Crystal.new(drawn_minerals[which], 1.0, 0)
  normal = scatter(edit rng, 1.0).normalize_or_zero()
  distance = rng.normal()

  var specks = List<Speck>()
  for _ in 0..60 {
    place = scatter(edit rng, 1.5)
    specks.push(Speck { place: place + normal * (distance - normal.dot(place)) })
  }

  seed_shape = crystal.shape()
  for edit speck in specks { speck.watch(seed_shape, 0) }
  for step in steps {
    crystal.advance(step.fluid(drawn_minerals[which]), 1.0)
    (now, cut) = (crystal.shape(), crystal.slice(normal, distance))
    for edit speck in specks {
      speck.watch(now, step.label)
      expect painted(cut.bands, normal, speck.place) == speck.label
    }

    for band in cut.bands {
      expect band.outline.all(point => normal.dot(point).is_near(distance, 1e-7))
    }
  }
}
