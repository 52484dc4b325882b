// Tests which minerals and seeds are accepted, and the crystals that they start.

import random
import vectors { vec3 }
import ../crystal { BadSeed, Crystal }
import ../geometry/lattice { Cell }
import ../growth/habit { BadMineral, Mineral, steps_per_mm }
import ./helpers/crystals { grown }
import ./helpers/drawn { Extras, Quarter, awkward_mineral, scatter }
import ./helpers/measures { counts, distance_of, expect_closed_and_convex, expect_numbers, labels }
import ./helpers/minerals { box, cube, fluorite, kyanite, quartz, tourmaline }

test "a seed shows every face, at the same distance" {
  (mineral, face_count) = each((fluorite, 14), (quartz, 24), (tourmaline, 13), (kyanite, 8))
  seed = Crystal.new(mineral, 0.5, 0).shape()
  expect seed.faces.size == face_count
  expect seed.faces.all(face => face.distance.is_near(0.5, 1e-9))
  expect_closed_and_convex(seed)
}

test "a cube is square to the axes" {
  seed = Crystal.new(cube, 2.0, 0).shape()
  expect counts(seed) == (6, 12, 8)
  expect seed.corners.all(corner => corner.abs() == vec3(2.0, 2.0, 2.0))
  expect seed.faces.all(face => face.area == 16.0)
}

test "a seed's faces are at the nearest step to its radius" {
  (steps, nearest) = each((0.6, 1.0), (1000.4, 1000.0), (1000.6, 1001.0))
  expect distance_of(Crystal.new(cube, steps / steps_per_mm, 0), 0) == nearest / steps_per_mm
}

test "a seed of no size, or of too great a size, is refused" {
  radius = each(0.0, -1.0, 1e-12, 1e6, 1e300, F64.nan(), F64.infinity())
  expect Crystal.new(fluorite, radius, 0) fails BadSeed { .. }
}

fn refusal(mineral: Mineral, radius: F64) -> Text {
  _ = Crystal.new(mineral, radius, 0) catch e { return "{e}" }
  "it was accepted"
}

test "a refused seed or mineral says why" {
  expect refusal(box, 0.0) == "a seed can't have a radius of 0 mm"
  expect refusal(Mineral { ..box, forms: box.forms + [[-2, 0, 0]] }, 1.0)
    == "forms[3] has the same faces as an earlier form"
  expect refusal(Mineral { ..box, forms: box.forms[..2] }, 1.0) == "the faces don't enclose a solid"
}

test "a cell that nearly fits its symmetry is accepted, and alike faces differ by as much" {
  nearly = Mineral { ..cube, cell: Cell { ..cube.cell, b: 5.4634 } }
  faces = grown(nearly, 1.0, [1.0], 9.0).shape().faces
  expect faces.size == 6
  for face in faces {
    expect_numbers([face.distance], [if face.indices[1] == 0 { 10.0 } else { 10.0007 }])
  }

  misfit = Mineral { ..cube, cell: Cell { ..cube.cell, b: 5.464 } }
  expect refusal(misfit, 1.0) == "symmetry[0] doesn't fit the cell"
}

// These make cells from a cube to the flattest and thinnest that there can be, and beyond.
const odd_edges = [1.0, 0.03, 1.1e-3, 1.1e-6]
const odd_angles = [90.0, 60.0, 119.9999, 0.001]

test "any cell makes a crystal that can be sliced, or is refused as flat" (
  edges: [Quarter; 3],
  angles: [Quarter; 3],
  extras: Extras,
  seed: Int,
) {
  [a, b, c] = edges
  [alpha, beta, gamma] = angles
  cell = Cell {
    a: odd_edges[a],
    b: odd_edges[b],
    c: odd_edges[c],
    alpha: odd_angles[alpha],
    beta: odd_angles[beta],
    gamma: odd_angles[gamma],
  }

  mineral = Mineral { ..awkward_mineral(extras, 0), cell }
  crystal = Crystal.new(mineral, 1e-8, 0) catch BadMineral(reason) {
    expect reason == :flat_cell
    return
  }

  var rng = random.new(seed)
  (faces, edge_count, corners) = counts(crystal.shape())
  expect corners - edge_count + faces == 2
  expect labels(crystal.slice(scatter(edit rng, 1.0), 0.0).bands) == [0]
}
