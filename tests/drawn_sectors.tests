// Tests the sectors of drawn stories, against a model and against the other calls. sectors.tests
// has the worked examples.

import random
import vectors { vec3 }
import ../crystal { Crystal }
import ../geometry/lattice { Vector }
import ../growth/fluid { Fluid }
import ../growth/habit { Habit }
import ../view/bands { Band }
import ../view/pieces { Piece, Sector }
import ../view/shape { Shape }
import ./helpers/crystals { growing }
import ./helpers/drawn {
  Extras, Quarter, Scale, Step, Steps, Stretch, awkward_mineral, drawn_minerals, played, scatter,
}
import ./helpers/measures { signed_area, surrounds, total_volume, volume_of }
import ./helpers/minerals { beveled_box }

// A speck of space, which knows nothing of spells. When the surface passes over it, it takes the
// fluid's label, and the face that was the last to get there from the shape before.
data Speck { place: Vector, owner: (Int, Sector?)? = none }

fn Speck.is_in(self, shape: Shape) -> Bool {
  shape.faces.size > 0 and shape.faces.all(face => face.normal.dot(@place) < face.distance)
}

fn Speck.last_to_pass(self, habit: Habit, before: Shape, fluid: Fluid) -> Sector? {
  var last: Sector? = none, latest = 0.0
  for form, rate in fluid.rates {
    for indices in habit.forms[form].faces {
      // A face that has vanished starts from its corner or edge.
      normal = habit.normal(indices)
      ahead = before.corners.map(corner => normal.dot(@place - corner)).min() else 0.0
      if ahead > 0.0 and ahead / rate > latest {
        (last, latest) = (Sector { form, indices }, ahead / rate)
      }
    }
  }

  last
}

test "each point of a slice is in one piece, of the face that passed it last" (
  which: Quarter,
  steps: Steps,
  seed: Int,
) {
  (mineral, habit) = (drawn_minerals[which], Habit.new(drawn_minerals[which]))
  var rng = random.new(seed), crystal = Crystal.new(mineral, 1.0, 0)
  normal = scatter(edit rng, 1.0).normalize_or_zero()
  distance = rng.normal()

  var specks = List<Speck>(), before = crystal.shape()
  for _ in 0..40 {
    place = scatter(edit rng, 1.5)
    var speck = Speck { place: place + normal * (distance - normal.dot(place)) }
    if speck.is_in(before) { speck.owner = (0, none) }
    specks.push(speck)
  }

  for step in steps {
    fluid = step.fluid(mineral)
    crystal.advance(fluid, 1.0)
    (now, cut) = (crystal.shape(), crystal.sector_slice(normal, distance).pieces)
    for edit speck in specks {
      if not speck.is_in(now) {
        speck.owner = none
      } else if speck.owner is none {
        speck.owner = (fluid.label, speck.last_to_pass(habit, before, fluid))
      }

      found = cut.filter(piece => surrounds(piece.outline, normal, speck.place))
      expect found.size <= 1
      expect found.first().map(piece => (piece.label, piece.sector)) == speck.owner
    }

    before = now
  }
}

// Expects convex pieces that have as much of each label as the bands do, and don't overlap.
fn expect_tiling(pieces: [Piece], bands: [Band], normal: Vector, tolerance: F64) {
  var left = Map<Int, F64>()
  for at, band in bands {
    area = signed_area(band.outline, normal)
    left.get_or_insert(band.label, 0.0) += area
    if at > 0 { left.get_or_insert(bands[at - 1].label, 0.0) -= area }
  }

  for piece in pieces {
    (outline, area) = (piece.outline, signed_area(piece.outline, normal))
    left.get_or_insert(piece.label, 0.0) -= area
    expect outline.size >= 3
    for at, corner in outline {
      turn = [corner, outline[(at + 1) % outline.size], outline[(at + 2) % outline.size]]
      expect signed_area(turn, normal) > -tolerance
    }

    middle =
      outline[0] * 0.2 + outline[outline.size / 3] * 0.3 + outline[outline.size * 2 / 3] * 0.5
    if area > 100.0 * tolerance
        and signed_area([outline[0], outline[outline.size / 3], middle], normal) > tolerance {
      expect pieces.count(other => surrounds(other.outline, normal, middle)) == 1
    }
  }

  expect left.all((_, area) => area.abs() <= tolerance)
}

fn expect_tiled_cut(crystal: Crystal, normal: Vector, distance: F64, tolerance: F64) {
  pieces = crystal.sector_slice(normal, distance).pieces
  expect_tiling(pieces, crystal.slice(normal, distance).bands, normal, tolerance)
}

fn expect_tiled_faces(crystal: Crystal, tolerance: F64) {
  (faces, divided) = (crystal.shape().faces, crystal.face_sectors())
  expect divided.map(face => (face.form, face.indices))
    == faces.map(face => (face.form, face.indices))
  for at, face in faces {
    expect_tiling(divided[at].pieces, face.bands, face.normal, tolerance)
    expect crystal.sector_slice(face.normal, face.distance).pieces == divided[at].pieces
    expect crystal.sector_slice(-face.normal, -face.distance).pieces.is_empty()
  }
}

test "the pieces tile each face, and each cut along a mirror or an edge" (
  which: Quarter,
  steps: Steps,
) {
  crystal = played(drawn_minerals[which], 1.1, steps)
  expect_tiled_faces(crystal, 1e-7)

  // A face's first border runs through the center and its edge, if the two faces are alike.
  now = crystal.shape()
  for edge in now.edges.first_items(8) {
    normal = now.faces[edge.left_face].normal - now.faces[edge.right_face].normal
    expect_tiled_cut(crystal, normal, 0.0, 1e-7)
  }
}

// Returns the area that each form has under each label, in order. Slivers are left out.
fn areas(pieces: [Piece], normal: Vector) -> List<(Int, Int, F64)> {
  pieces
    .map(piece => (piece.label, piece.sector?.form else -1, signed_area(piece.outline, normal)))
    .filter(each => each.2 > 1e-7)
    .sorted_by(each => each)
}

test "faces that are alike have alike sectors" (which: Quarter, steps: Steps) {
  crystal = played(drawn_minerals[which], 1.1, steps)
  (faces, divided) = (crystal.shape().faces, crystal.face_sectors())
  for at, face in faces {
    first = faces.find_where(other => other.form == face.form) else at
    expected = areas(divided[first].pieces, faces[first].normal)
    actual = areas(divided[at].pieces, face.normal)
    expect actual.size == expected.size
    for k, (label, form, area) in actual {
      expect (label, form) == (expected[k].0, expected[k].1) and area.is_near(expected[k].2, 1e-7)
    }
  }
}

// Expects each piece that isn't a sliver to have a match, with its corners no farther off than
// this.
fn expect_among(pieces: [Piece], others: [Piece], normal: Vector, tolerance: F64) {
  for piece in pieces {
    if signed_area(piece.outline, normal) < 1e-5 { continue }

    expect others.any(other => {
      (other.label, other.sector) == (piece.label, piece.sector)
        and piece.outline.all(corner => distance_to(other.outline, corner) <= tolerance)
    })
  }
}

fn distance_to(outline: [Vector], point: Vector) -> F64 {
  var least = F64.infinity()
  for at, from in outline {
    side = outline[(at + 1) % outline.size] - from
    share = if side == Vector.zero() { 0.0 } else { (point - from).dot(side) / side.dot(side) }
    least = min(least, (from + side * share.clamp(0.0, 1.0) - point).length())
  }

  least
}

const slant = vec3(0.31, 0.53, 0.79)

test "one long step gives the same borders as many short ones" (which: Quarter, steps: Steps) {
  coarse = played(drawn_minerals[which], 1.1, steps).sector_slice(slant, 0.1).pieces
  fine = played(drawn_minerals[which], 1.1, steps, 23).sector_slice(slant, 0.1).pieces
  expect_among(coarse, fine, slant, 1e-6)
  expect_among(fine, coarse, slant, 1e-6)
}

test "unbroken growth has at most one piece for each face" (which: Quarter, step: Step, seed: Int) {
  var rng = random.new(seed), crystal = Crystal.new(drawn_minerals[which], 1.0, 0)
  for frame in 0..40 {
    saturation = if frame % 7 == 3 { 1.0 } else { 1.0 + rng.float() }
    crystal.advance(
      Fluid { ..step.fluid(drawn_minerals[which]), saturation },
      0.1.powi(rng.below(12)),
    )
  }

  cut = crystal.sector_slice(scatter(edit rng, 1.0), rng.normal()).pieces
  expect Set.of(cut.map(piece => piece.sector)).size == cut.size
}

test "a slider that moves on every frame leaves no gaps, even if each frame is a sliver" {
  seconds = each(1e-9, 1e-8, 1e-2)
  var crystal = Crystal.new(beveled_box, 1.0, 0)
  for frame in 0..200 {
    rates = [1.0, 1.0 + (F64(frame) / 20.0).sin(), 0.7, 1.5]
    crystal.advance(growing(1, rates), seconds)
  }

  area = crystal.sector_slice(slant, 0.1).pieces.sum(piece => signed_area(piece.outline, slant))
  expect area.is_near(signed_area(crystal.slice(slant, 0.1).bands[0].outline, slant), 1e-8)
  expect total_volume(crystal).is_near(volume_of(crystal.shape()), 1e-9)
}

test "the most awkward minerals, sizes and rates are tiled and measured" (
  extras: Extras,
  stretch: Stretch,
  scales: List<Scale>,
  seed: Int,
) {
  mineral = awkward_mineral(extras, stretch)
  var rng = random.new(seed), crystal = Crystal.new(mineral, 1e-6, 0)
  for label, scale in scales.first_items(5) {
    rates = mineral.forms.map(
      _ => rng.float() * (rng.choice([1.0, 1.0, 1e-7, 0.0, 1e-320, 1e300]) else 1.0)
    )
    fluid = Fluid { label: label % 2, saturation: 4.0 * rng.float(), rates }
    crystal.advance(fluid, 10.0.powi(scale)) catch :too_large { continue }

    // The tolerances are those of a sliver as wide as the margin, along or over the whole crystal.
    now = crystal.shape()
    size = now.corners.map(corner => corner.length()).max() else return
    expect_tiled_faces(crystal, 1e-8 * size)
    expect_tiled_cut(crystal, scatter(edit rng, 1.0), 0.0, 1e-8 * size)
    expect total_volume(crystal).is_near(volume_of(now), 1e-8 * size * size)
  }
}
