// Tests how far a step moves the faces, and which steps are refused.

import ../crystal { Crystal }
import ../growth/fluid { Fluid }
import ./helpers/crystals { dissolving, fluorite_cube, growing }
import ./helpers/drawn { Quarter, Steps, drawn_minerals, played }
import ./helpers/measures { counts, distance_of, expect_closed_and_convex, forms_of }
import ./helpers/minerals { fluorite, kyanite, tourmaline }

test "a face moves at its rate times the excess saturation" {
  var crystal = Crystal.new(kyanite, 1.0, 0)
  crystal.advance(Fluid { label: 1, saturation: 1.25, rates: [0.2, 0.4, 0.8, 0.0] }, 2.0)
  for form, expected in [1.1, 1.2, 1.4, 1.0] {
    expect distance_of(crystal, form).is_near(expected, 1e-8)
  }
}

test "the fast faces vanish" {
  (rates, expected) = each(([1.0, 2.0], (6, 12, 8)), ([2.0, 1.0], (8, 12, 6)))
  var crystal = Crystal.new(fluorite, 0.1, 0)
  crystal.advance(growing(1, rates), 10.0)
  expect counts(crystal.shape()) == expected
}

test "growth that's too slow to see in one frame still adds up" {
  var crystal = fluorite_cube()
  for _ in 0..1000 { crystal.advance(growing(1, [1e-10, 1.0]), 1.0) }
  expect distance_of(crystal, 0).is_near(2.0 + 1e-7, 1e-9)
}

test "a face can be as fast as the caller likes" {
  var crystal = fluorite_cube()
  fluid = Fluid { label: 1, saturation: 3.0, rates: [0.5, F64.max_value()] }
  for seconds in [1.0, 0.0, 1.0] { crystal.advance(fluid, seconds) }
  expect forms_of(crystal.shape().faces) == [0] and distance_of(crystal, 0) == 4.0
}

test "one long step gives the same shape as many short ones" (which: Quarter, steps: Steps) {
  expected = played(drawn_minerals[which], 1.1, steps).shape().corners
  actual = played(drawn_minerals[which], 1.1, steps, 10).shape().corners
  expect expected.all(corner => actual.any(other => (other - corner).length() < 1e-6))
  expect actual.all(corner => expected.any(other => (other - corner).length() < 1e-6))
}

test "a crystal outlives its seed if it dissolves from one end" {
  var crystal = Crystal.new(tourmaline, 1.0, 0)
  crystal.advance(growing(1, [1.0, 1.0, 5.0, 0.0]), 2.0)
  crystal.advance(dissolving([0.0, 0.0, 0.0, 1.0]), 4.0)
  expect distance_of(crystal, 3).is_near(-3.0, 1e-8)
  expect_closed_and_convex(crystal.shape())
}

test "a crystal that has dissolved away stays gone" {
  var crystal = fluorite_cube()
  crystal.advance(dissolving([1.0, 1.0]), each(2.0, 3.0, 1e308))
  crystal.advance(growing(2, [1.0, 1.0]), 100.0)
  expect crystal.is_gone() and counts(crystal.shape()) == (0, 0, 0)
}

test "a step that's refused says why, and changes nothing" {
  var crystal = fluorite_cube()
  bad = each(-1.0, F64.nan(), F64.infinity())
  good = growing(2, [1.0, 1.0])
  expect crystal.advance(growing(2, [1.0]), 1.0) fails :wrong_rate_count(2)
  expect crystal.advance(growing(2, [1.0, bad]), 1.0) fails :bad_rate(1)
  expect crystal.advance(Fluid { ..good, saturation: bad }, 1.0) fails :bad_saturation
  expect crystal.advance(good, bad) fails :bad_duration
  expect crystal.advance(good, each(600_000.0, 1e308)) fails :too_large
  expect crystal == fluorite_cube()
}

test "a refusal names the first bad rate" {
  var crystal = Crystal.new(kyanite, 1.0, 0)
  expect crystal.advance(growing(1, [1.0, -1.0, F64.nan(), 1.0]), 1.0) fails :bad_rate(1)
}
