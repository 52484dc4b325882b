// Tests how far a step moves the faces, and which steps are refused.

import vectors { vec3 }
import ../crystal { Crystal }
import ../growth/fluid { BadStep, Fluid }
import ../growth/habit { Mineral }
import ../view/slice { BadPlane }
import ./helpers/crystals { dissolving, fluorite_cube, growing, grown }
import ./helpers/drawn { Quarter, Steps, drawn_minerals, played }
import ./helpers/measures {
  counts, distance_of, expect_closed_and_convex, expect_face_areas, expect_numbers, forms_of,
  labels, signed_area, top, total_volume,
}
import ./helpers/minerals { box, fluorite, kyanite, tourmaline }

test "a face moves at its rate times the excess saturation" {
  var crystal = Crystal.new(kyanite, 1.0, 0)
  crystal.advance(Fluid { label: 1, saturation: 1.25, rates: [0.2, 0.4, 0.8, 0.0] }, 2.0)
  for form, expected in [1.1, 1.2, 1.4, 1.0] {
    expect distance_of(crystal, form).is_near(expected, 1e-8)
  }
}

test "the fast faces vanish" {
  (rates, expected) = each(([1.0, 2.0], (6, 12, 8)), ([2.0, 1.0], (8, 12, 6)))
  var crystal = Crystal.new(fluorite, 0.1, 0)
  crystal.advance(growing(1, rates), 10.0)
  expect counts(crystal.shape()) == expected
}

test "growth that's too slow to see in one frame still adds up" {
  var crystal = fluorite_cube()
  for _ in 0..1000 { crystal.advance(growing(1, [1e-10, 1.0]), 1.0) }
  expect distance_of(crystal, 0).is_near(2.0 + 1e-7, 1e-9)
}

test "a face can be as fast as the caller likes" {
  var crystal = fluorite_cube()
  fluid = Fluid { label: 1, saturation: 3.0, rates: [0.5, F64.max_value()] }
  for seconds in [1.0, 0.0, 1.0] { crystal.advance(fluid, seconds) }
  expect forms_of(crystal.shape().faces) == [0] and distance_of(crystal, 0) == 4.0
}

test "one long step gives the same shape as many short ones" (which: Quarter, steps: Steps) {
  expected = played(drawn_minerals[which], 1.1, steps).shape().corners
  actual = played(drawn_minerals[which], 1.1, steps, 10).shape().corners
  expect expected.all(corner => actual.any(other => (other - corner).length() < 1e-6))
  expect actual.all(corner => expected.any(other => (other - corner).length() < 1e-6))
}

test "a crystal outlives its seed if it dissolves from one end" {
  var crystal = Crystal.new(tourmaline, 1.0, 0)
  crystal.advance(growing(1, [1.0, 1.0, 5.0, 0.0]), 2.0)
  crystal.advance(dissolving([0.0, 0.0, 0.0, 1.0]), 4.0)
  expect distance_of(crystal, 3).is_near(-3.0, 1e-8)
  expect_closed_and_convex(crystal.shape())
}

test "a crystal that has left its seed behind is measured, cut and modeled where it is" {
  mineral = Mineral { ..box, symmetry: box.symmetry[..2], forms: box.forms + [[0, 0, -1]] }
  var crystal = grown(mineral, 1.0, [0.0, 0.0, 3.0, 0.0], 1.0)
  crystal.advance(dissolving([0.0, 0.0, 0.0, 1.0]), 2.5)
  expect_numbers([distance_of(crystal, 3)], [-1.5])
  expect crystal.volumes().map(deposit => (deposit.label, deposit.form else -1)) == [(1, 2)]
  expect_numbers([total_volume(crystal)], [10.0])

  expect crystal.slice(top, 0.0).bands.is_empty()
  higher = crystal.slice(top, 2.0).bands
  expect labels(higher) == [1]
  expect_numbers([signed_area(higher[0].outline, top)], [4.0])

  model = crystal.card_model(100.0)
  expect model.faces.size == 6
  expect_face_areas(model, [(0, 5.0), (1, 5.0), (2, 4.0), (3, 4.0)])
}

test "a crystal that has dissolved away stays gone" {
  var crystal = fluorite_cube()
  crystal.advance(dissolving([1.0, 1.0]), each(2.0, 3.0, 1e308))
  crystal.advance(growing(2, [1.0, 1.0]), 100.0)
  expect crystal.is_gone() and counts(crystal.shape()) == (0, 0, 0)
}

test "a step that's refused says why, and changes nothing" {
  var crystal = fluorite_cube()
  bad = each(-1.0, F64.nan(), F64.infinity())
  good = growing(2, [1.0, 1.0])
  expect crystal.advance(growing(2, [1.0]), 1.0) fails :wrong_rate_count(2)
  expect crystal.advance(growing(2, [1.0, bad]), 1.0) fails :bad_rate(1)
  expect crystal.advance(Fluid { ..good, saturation: bad }, 1.0) fails :bad_saturation
  expect crystal.advance(good, bad) fails :bad_duration
  expect crystal.advance(good, each(600_000.0, 1e308)) fails :too_large
  expect crystal == fluorite_cube()
}

test "a refusal names the first bad rate" {
  var crystal = Crystal.new(kyanite, 1.0, 0)
  expect crystal.advance(growing(1, [1.0, -1.0, F64.nan(), 1.0]), 1.0) fails :bad_rate(1)
}

test "once a crystal is gone no step is too large, but bad input is still refused" {
  var crystal = Crystal.new(box, 1.0, 0)
  good = growing(1, [1.0, 1.0, 1.0])
  expect crystal.advance(good, 1e9) fails :too_large
  expect "{BadStep.too_large}" == "the crystal would grow too large to measure"

  crystal.advance(dissolving([1.0, 1.0, 1.0]), 1.0)
  expect crystal.is_gone()
  expect crystal.advance(good, 1e9) succeeds
  expect crystal.is_gone()

  expect crystal.advance(growing(1, [1.0, 1.0]), 1.0) fails :wrong_rate_count(3)
  expect "{BadStep.wrong_rate_count(3)}" == "the fluid needs 3 rates"
  expect crystal.advance(growing(1, [1.0, -1.0, 1.0]), 1.0) fails :bad_rate(1)
  expect "{BadStep.bad_rate(1)}" == "rates[1] is negative or isn't finite"
  expect crystal.slice(vec3(0.0, 0.0, 0.0), 0.0) fails :bad_normal
  expect "{BadPlane.bad_normal}" == "the normal is zero or isn't finite"
}
