// Tests the card models, through the calls that the exhibit makes.

import random
import vectors { vec3 }
import ../crystal { Crystal }
import ../geometry/lattice { Vector }
import ../growth/fluid { Fluid }
import ../growth/habit { Mineral }
import ../view/card { BadArea }
import ../view/shape { Face, Shape }
import ./helpers/crystals { dissolving, growing, grown }
import ./helpers/drawn {
  Extras, Quarter, Scale, Steps, Stretch, awkward_mineral, drawn_minerals, played,
}
import ./helpers/measures {
  counts, expect_closed_and_convex, expect_face_areas, expect_numbers, forms_of, signed_area,
  slow_corners,
}
import ./helpers/minerals { beveled_box, box, fluorite, plain_quartz, pyrite, quartz, sphalerite }

const fluorite_26 = Mineral { ..fluorite, forms: fluorite.forms + [[1, 1, 0]] }

fn without_bands(shape: Shape) -> Shape {
  Shape { ..shape, faces: shape.faces.map(face => Face { ..face, bands: [] }) }
}

fn are_tied(a: F64, b: F64) -> Bool { (a - b).abs() <= max(a, b) / 1_000_000.0 }

fn is_large(area: F64, least_area: F64) -> Bool { area > least_area or are_tied(area, least_area) }

// Returns the greatest least area that a face with this area still has.
fn last_tie(area: F64) -> F64 {
  var tie = (area / 0.999999) * (1.0 + 1e-15)
  while not are_tied(area, tie) { tie = tie.nextafter(0.0) }
  tie
}

test "a box loses its narrow bevels, and is a cube" {
  crystal = grown(beveled_box, 3.0, [1.0, 1.0, 1.0, 2.0], 1.9)
  today = crystal.shape()
  expect counts(today) == (10, 24, 16)
  expect today.faces.all(face => face.form != 3 or face.area.is_near(1.225, 0.00005))
  expect crystal.card_model(each(0.0, 1.0)) == without_bands(today)

  model = crystal.card_model(2.0)
  expect counts(model) == (6, 12, 8)
  expect_face_areas(model, [(0, 96.04), (1, 96.04), (2, 96.04)])
  expect model.corners.all(corner => (corner.abs() - vec3(4.9, 4.9, 4.9)).length() < 1e-8)
}

test "asking for a model changes nothing, and a face that has grown is on the next one" {
  var crystal = grown(beveled_box, 3.0, [1.0, 1.0, 1.0, 2.0], 1.9)
  today = crystal.shape()
  for least_area in [0.0, 1.0, 2.0] { _ = crystal.card_model(least_area) }
  expect crystal.shape() == today and today.faces.size == 10

  crystal.advance(growing(1, [1.0, 1.0, 1.0, 0.2]), 1.0)
  model = crystal.card_model(2.0)
  expect model.faces.size == 10
  expect model.faces.count(face => face.form == 3 and face.area.is_near(30.975, 0.00005)) == 4
}

test "the bevels reach on to meet where a side is left out" {
  seed = Crystal.new(beveled_box, 3.0, 0)
  expect_face_areas(seed.shape(), [(0, 18.0), (1, 12.0), (2, 30.0), (3, 15.0)])

  model = seed.card_model(13.0)
  expect counts(model) == (8, 18, 12)
  expect_face_areas(model, [(0, 18.0), (2, 31.5), (3, 22.5)])
  expect model.corners.count(corner => (corner.abs() - vec3(0.0, 3.75, 3.0)).length() < 1e-8) == 4
}

test "a fluorite seed without its cube is an octahedron" {
  seed = Crystal.new(fluorite, 1.0, 0)
  expect_face_areas(seed.shape(), [(0, 1.0718), (1, 1.2058)])
  expect seed.card_model(1.0).faces.size == 14

  model = seed.card_model(1.1)
  expect counts(model) == (8, 12, 6)
  expect_face_areas(model, [(1, 2.5981)])
  expect model.corners.all(corner => corner.length().is_near(3.0.sqrt(), 1e-8))
}

test "faces are judged by their areas before any is left out" {
  crystal = grown(fluorite_26, 1.0, [1.0, 2.0, 1.6], 1.0)
  expect crystal.shape().faces.size == 26
  expect_face_areas(crystal.shape(), [(0, 11.1989), (1, 0.2885), (2, 1.3881)])

  expect counts(crystal.card_model(0.5)) == (18, 48, 32)
  expect_face_areas(crystal.card_model(0.5), [(0, 11.2487), (2, 1.606)])
  expect counts(crystal.card_model(1.5)) == (6, 12, 8)
  expect_face_areas(crystal.card_model(1.5), [(0, 16.0)])
}

test "a bad least area is refused, even once the crystal is gone" {
  var crystal = Crystal.new(beveled_box, 3.0, 0)
  bad = each(-1.0, F64.nan(), F64.infinity(), -F64.infinity())
  expect crystal.card_model(bad) fails BadArea { .. }

  crystal.advance(dissolving([1.0, 1.0, 1.0, 1.0]), 4.0)
  expect crystal.is_gone()
  expect crystal.card_model(each(0.0, -0.0, 2.0)) == Shape {}
  expect crystal.card_model(bad) fails BadArea { .. }
}

test "a face with just the least area stays" {
  seed = Crystal.new(beveled_box, 3.0, 0)
  expect seed.card_model(each(12.0, 12.0.nextafter(13.0), 12.000012)).faces.size == 10
  expect seed.card_model(12.0000121).faces.size == 8
}

test "a face that has the least area on paper stays, at any size" {
  (radius, least_area) = each((1.0, 2.0), (1.0, 2.000001), (3.0, 18.0))
  model = Crystal.new(beveled_box, radius, 0).card_model(least_area)
  expect counts(model) == (8, 18, 12)

  scale = radius * radius
  expect_face_areas(model, [(0, 2.0 * scale), (2, 3.5 * scale), (3, 2.5 * scale)])
}

test "a face that misses the least area by five millionths is left out" {
  seed = Crystal.new(beveled_box, 1.0, 0)
  expect_face_areas(seed.shape(), [(0, 2.0), (1, 1.3333), (2, 3.3333), (3, 1.6667)])
  expect counts(seed.card_model(2.00001)) == (6, 12, 8)
  expect_face_areas(seed.card_model(2.00001), [(2, 4.1667), (3, 4.1667)])
}

test "alike faces stay together, though rounding gives them different areas" {
  seed = Crystal.new(quartz, 1.0, 0)
  areas = seed.shape().faces.filter(face => face.form == 3).map(face => face.area)
  largest = areas.max() else 0.0
  expect areas.any(area => not is_large(area, last_tie(largest)))
  expect seed.card_model(each(largest, last_tie(largest))).faces.size == 24
  expect seed.card_model(last_tie(largest).nextafter(1.0)).faces.size == 18
}

test "a vanished face doesn't come back where a small one is left out" {
  // The octahedron waits at the corners where three faces of (110) meet.
  crystal = grown(fluorite_26, 1.0, [1.0, 9.0, 1.6], 1.0)
  expect counts(crystal.shape()) == (18, 48, 32)
  expect_face_areas(crystal.card_model(2.0), [(0, 16.0)])
}

test "a needle keeps its small ends, but not its bevels" {
  // The bevels are larger than the ends, and the sides are larger than the least area.
  needle = grown(beveled_box, 3.0, [0.0, 0.0, 47.0, 1.0], 1.0)
  expect_face_areas(needle.shape(), [(0, 550.0), (1, 533.3333), (2, 35.8333), (3, 41.6667)])
  expect_face_areas(needle.card_model(50.0), [(0, 600.0), (1, 600.0), (2, 36.0)])
}

fn height_of(shape: Shape) -> F64 { shape.corners.map(corner => corner.z).max() else F64.nan() }

test "a model reaches far beyond its crystal if the faces that stay meet at a sharp angle" {
  mineral = Mineral {
    ..fluorite,
    symmetry: [fluorite.symmetry[0], :center],
    forms: [[20, 0, 1], [0, 0, 1]],
  }

  crystal = grown(mineral, 1.0, [0.0, 1.0], 4.0)
  expect_face_areas(crystal.shape(), [(0, 8.7734), (1, 2.2575)])

  model = crystal.card_model(5.0)
  expect counts(model) == (8, 12, 6)
  expect_face_areas(model, [(0, 20.075)])
  expect_numbers([height_of(crystal.shape()), height_of(model)], [5.0, 20.025])
}

test "if every face is too small, the largest that close it stay" {
  least_area = each(2.0, F64.max_value())
  expect_face_areas(Crystal.new(fluorite, 1.0, 0).card_model(least_area), [(1, 2.5981)])
  expect_face_areas(Crystal.new(box, 0.5, 0).card_model(least_area), [(0, 1.0), (1, 1.0), (2, 1.0)])
}

test "a small face stays if the model would be beyond the largest size without it" {
  // The octahedron's corners would be 520 m or 537 m out, and the limit is 524 m.
  (radius, face_count) = each((300_000.0, 8), (310_000.0, 14))
  expect Crystal.new(fluorite, radius, 0).card_model(1.1 * radius * radius).faces.size == face_count
}

// Grows a seed of 0.1 mm for 600 frames, and returns the model after each.
fn previews(mineral: Mineral, rates: [F64], least_area: F64) -> List<Shape> {
  var crystal = Crystal.new(mineral, 0.1, 0), models = List<Shape>()
  for _ in 0..600 {
    crystal.advance(growing(1, rates), 1.0 / 60.0)
    models.push(crystal.card_model(least_area))
  }

  models
}

test "of two equal rhombohedra, the one that's listed first closes the model on every frame" {
  mineral = each(plain_quartz, Mineral { ..quartz, forms: [[1, 0, 0], [0, 1, 1], [1, 0, 1]] })
  models = previews(mineral, [0.01, 1.0, 1.0], 1.0)
  for at, model in models {
    expect forms_of(model.faces) == if at < 131 { [1] } else { [0, 1] }
  }

  expect counts(models[599]) == (12, 30, 20)
  expect_face_areas(models[599], [(0, 7.4393), (1, 0.0747)])
}

test "a stouter quartz's model changes its forms just once too" {
  for at, model in previews(plain_quartz, [0.2, 0.5, 0.5], 5.0) {
    expect forms_of(model.faces) == if at < 248 { [1] } else { [0, 1] }
  }
}

test "a rhombohedron that's really the smaller is the first to go" {
  for model in previews(plain_quartz, [0.01, 1.001, 1.0], 1.0) {
    expect forms_of(model.faces).has(2) and not forms_of(model.faces).has(1)
  }
}

test "in a chain of near ties, the later of the two smallest goes first" {
  // Any two of these forms close it. Each has about 0.7 millionths less area than the next.
  mineral = Mineral { ..box, forms: [[4, 3, 0], [4, 0, 5], [0, 3, 5]] }
  crystal = grown(mineral, 1.0, [4.6e-7, 2.3e-7, 0.0], 1.0)
  areas = Map.of(crystal.shape().faces, face => (face.form, face.area)).values()
  expect are_tied(areas[0], areas[1]) and are_tied(areas[1], areas[2])
  expect areas[0] < areas[2] and not are_tied(areas[0], areas[2])
  expect forms_of(crystal.card_model(9.0).faces) == [0, 2]
}

// Faces are open if they're all parallel, or some two meet in a line that none of them stops.
fn are_open(faces: [Face]) -> Bool {
  lines = faces
    .flat_map(a => faces.map(b => a.normal.cross(b.normal)))
    .filter(line => line.length() > 1e-9)
  lines.is_empty() or lines.any(line => faces.all(face => face.normal.dot(line) < 1e-9))
}

fn are_among(points: [Vector], others: [Vector]) -> Bool {
  points.all(point => others.any(other => (other - point).length() < 1e-7))
}

fn planes(faces: [Face]) -> List<Face> {
  faces.map(face => Face { ..face, area: 0.0, corners: [], bands: [] })
}

// Expects the model to have today's large faces, and whole forms, with their planes and order.
// Returns the faces of today's that it has.
fn expect_large_faces(model: Shape, today: Shape, least_area: F64) -> List<Face> {
  kept = today.faces.filter(face => model.faces.any(other => other.form == face.form))
  expect planes(model.faces) == planes(kept)
  expect today.faces.all(face => not is_large(face.area, least_area) or kept.has(face))
  expect model.faces.all(face => face.bands.is_empty())
  kept
}

// Each area of a face is a tie, and so is up to a millionth more. The next float is a near miss.
fn telling_areas(today: Shape) -> List<F64> {
  Set.of(today.faces.map(face => face.area.bits())).keys().flat_map(bits => {
    area = F64.from_bits(bits)
    [area, last_tie(area), last_tie(area).nextafter(F64.infinity())]
  })
}

test "a model is what its planes bound, and has no small form that it can do without" (
  which: Quarter,
  steps: Steps,
  seed: Int,
) {
  var rng = random.new(seed), crystal = played(drawn_minerals[which], 1.0, steps)
  today = crystal.shape()
  expect crystal.card_model(0.0) == without_bands(today)

  least_area = rng.choice(telling_areas(today)) else return
  model = crystal.card_model(least_area)
  kept = expect_large_faces(model, today, least_area)
  expect_closed_and_convex(model)

  corners = slow_corners(kept)
  expect are_among(corners, model.corners) and are_among(model.corners, corners)
  for at, face in model.faces {
    outline = face.corners.map(corner => model.corners[corner])
    expect face.area.is_near(signed_area(outline, face.normal), 1e-9)
    expect face.area > kept[at].area - 1e-9
  }

  for form in Set.of(kept.map(face => face.form)) {
    has_large = kept.any(face => face.form == form and is_large(face.area, least_area))
    expect has_large or are_open(kept.filter(face => face.form != form))
  }
}

// Returns the forms that a model should have. Small ones go from the smallest up, and the later of
// two equal ones first, unless the rest would be open.
fn slow_forms(today: Shape, least_area: F64) -> List<Int> {
  areas = Map.of(today.faces, face => (Int(face.form), face.area))
  var small = areas.entry_list().filter(form => not is_large(form.value, least_area))
  small.sort_with((a, b) => if are_tied(a.value, b.value) {
    a.key > b.key
  } else {
    a.value < b.value
  })

  var kept = copy today.faces
  for form in small {
    rest = kept.filter(face => face.form != form.key)
    if not are_open(rest) { kept = rest }
  }

  forms_of(kept)
}

// Each of these has forms that are equal while their rates are, and can stand in for each other.
const twinned_forms = [
  plain_quartz,
  Mineral { ..sphalerite, forms: sphalerite.forms + [[1, 0, 0]] },
  Mineral { ..pyrite, forms: [[2, 1, 0], [1, 2, 0], [1, 1, 1]] },
  Mineral { ..box, forms: [[4, 3, 0], [4, 0, 5], [0, 3, 5]] },
]

test "ties go the same way on every frame and at every size, however the forms are listed" (
  which: Quarter,
  seed: Int,
) {
  var rng = random.new(seed), mineral = copy twinned_forms[which]
  rng.shuffle(edit mineral.forms)
  rates = mineral.forms.map(_ => if rng.below(4) == 0 { 0.75 } else { 1.0 })
  size = 0.1 * 10.0.pow(4.0 * rng.float())
  var unit = Crystal.new(mineral, 1.0, 0), scaled = Crystal.new(mineral, size, 0)
  for _ in 0..6 {
    today = unit.shape()

    // Half of the time, some face has just the least area.
    some_area = rng.choice(today.faces)?.area else 0.0
    least_area = some_area * if rng.below(2) == 0 { 1.0 } else { 4.0 * rng.float() }
    expected = slow_forms(today, least_area)
    expect forms_of(unit.card_model(least_area).faces) == expected
    expect forms_of(scaled.card_model(least_area * size * size).faces) == expected

    unit.advance(growing(1, rates), 1.0 / 60.0)
    scaled.advance(growing(1, rates), size / 60.0)
  }
}

test "the models of the most awkward minerals and sizes are closed" (
  extras: Extras,
  stretch: Stretch,
  scales: List<Scale>,
  seed: Int,
) {
  mineral = awkward_mineral(extras, stretch)
  var rng = random.new(seed), crystal = Crystal.new(mineral, 1e-6, 0)
  for label, scale in scales.first_items(5) {
    fluid = Fluid {
      label,
      saturation: 3.0 * rng.float(),
      rates: mineral.forms.map(_ => rng.float()),
    }

    crystal.advance(fluid, 10.0.powi(scale)) catch :too_large { continue }

    today = crystal.shape()
    expect crystal.card_model(0.0) == without_bands(today)
    for least_area in telling_areas(today) {
      model = crystal.card_model(least_area)
      _ = expect_large_faces(model, today, least_area)
      (faces, edges, corners) = counts(model)
      expect corners - edges + faces == 2
    }
  }
}
