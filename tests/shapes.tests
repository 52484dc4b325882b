// Tests that a shape is closed, convex and symmetric, and that its faces have the right areas.

import random
import vectors { vec3 }
import ../crystal { Crystal }
import ../growth/fluid { Fluid }
import ../growth/habit { Habit }
import ./helpers/crystals { growing }
import ./helpers/drawn {
  Extras, Quarter, Scale, Steps, Stretch, awkward_mineral, drawn_minerals, played, scatter,
}
import ./helpers/measures { counts, expect_closed_and_convex, signed_area }
import ./helpers/minerals { fluorite }

test "the solid stays closed, convex and symmetric" (which: Quarter, steps: Steps) {
  var crystal = Crystal.new(drawn_minerals[which], 1.0, 0)
  for step in steps {
    crystal.advance(step.fluid(drawn_minerals[which]), 1.0)
    if crystal.is_gone() { return }

    now = crystal.shape()
    expect_closed_and_convex(now)
    for at, form in Habit.new(drawn_minerals[which]).forms {
      alike = now.faces.filter(face => face.form == at)
      expect alike.size == 0 or alike.size == form.faces.size
      expect alike.all(face => face.corners.size == alike[0].corners.size)
    }
  }
}

test "a face that only just bounds the solid is tiny, and the solid is still closed" {
  var crystal = Crystal.new(fluorite, 1.0, 0)
  crystal.advance(growing(1, [0.0, 3.0.sqrt() - 1.0 - 2e-9]), 1.0)
  expect crystal.shape().faces.count(face => face.form == 1 and 0.0 < face.area < 1e-15) == 8
  expect_closed_and_convex(crystal.shape())
}

test "the most awkward minerals and sizes stay closed, or are refused as too large" (
  extras: Extras,
  stretch: Stretch,
  scales: List<Scale>,
  seed: Int,
) {
  mineral = awkward_mineral(extras, stretch)
  var rng = random.new(seed), crystal = Crystal.new(mineral, 1e-6, 0)
  for label, scale in scales.first_items(8) {
    saturation = 3.0 * rng.float()
    fluid = Fluid { label, saturation, rates: mineral.forms.map(_ => rng.float()) }
    crystal.advance(fluid, 10.0.powi(scale)) catch :too_large { continue }

    (faces, edges, corners) = counts(crystal.shape())
    expect corners - edges + faces == if crystal.is_gone() { 0 } else { 2 }
    for band in crystal.slice(scatter(edit rng, 1.0), 0.0).bands {
      expect band.outline.size >= 3 and band.outline.all(point => point.is_finite())
    }
  }
}

test "a face's area is its outline's, and the faces balance" (which: Quarter, steps: Steps) {
  crystal = played(drawn_minerals[which], 1.0, steps)

  // Even pressure on a closed solid doesn't push it anywhere.
  now = crystal.shape()
  var push = vec3(0.0, 0.0, 0.0)
  for face in now.faces {
    outline = face.corners.map(corner => now.corners[corner])
    expect face.area.is_near(signed_area(outline, face.normal), 1e-9)
    push += face.normal * face.area
  }

  expect push.length() < 1e-9
}
