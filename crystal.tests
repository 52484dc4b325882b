import vectors
import ./samples { counts, expect_closed_and_convex, fluorite, kyanite, quartz, tourmaline }

test "a seed shows every face, at the same distance" {
  (mineral, face_count) = each((fluorite, 14), (quartz, 24), (tourmaline, 13), (kyanite, 8))
  seed = Crystal.new(mineral, 0.5, 0).shape()
  expect seed.faces.size == face_count
  expect seed.faces.all(face => face.distance.is_near(0.5, 1e-9))
  expect_closed_and_convex(seed)
}

test "a cube is square to the axes" {
  cube = Crystal.new(Mineral { ..fluorite, forms: [[1, 0, 0]] }, 2.0, 0).shape()
  expect counts(cube) == (6, 12, 8)
  expect cube.corners.all(corner => corner.abs() == vectors.vec3(2.0, 2.0, 2.0))
}

test "a seed of no size, or of too great a size, is refused" {
  radius = each(0.0, -1.0, 1e-12, 1e6, 1e300, F64.nan(), F64.infinity())
  expect Crystal.new(fluorite, radius, 0) fails BadSeed { .. }
}

fn growing(label: Int, rates: [F64]) -> Fluid { Fluid { label, saturation: 2.0, rates } }

fn dissolving(rates: [F64]) -> Fluid { Fluid { label: -1, saturation: 0.0, rates } }

fn shown_forms(crystal: Crystal) -> List<Size> {
  var forms = crystal.shape().faces.map(face => face.form)
  forms.dedup()
  forms
}

fn distance_of(crystal: Crystal, form: Size) -> F64 {
  crystal.shape().faces.first_where(face => face.form == form)?.distance else F64.nan()
}

// A cube whose faces are 2 mm from its center.
fn fluorite_cube() -> Crystal {
  var crystal = Crystal.new(fluorite, 1.0, 0)
  crystal.advance(growing(1, [1.0, 9.0]), 1.0)
  crystal
}

test "a face moves at its rate times the excess saturation" {
  var crystal = Crystal.new(kyanite, 1.0, 0)
  crystal.advance(Fluid { label: 1, saturation: 1.25, rates: [0.2, 0.4, 0.8, 0.0] }, 2.0)
  for form, expected in [1.1, 1.2, 1.4, 1.0] {
    expect distance_of(crystal, form).is_near(expected, 1e-8)
  }
}

test "the fast faces vanish" {
  (rates, expected) = each(([1.0, 2.0], (6, 12, 8)), ([2.0, 1.0], (8, 12, 6)))
  var crystal = Crystal.new(fluorite, 0.1, 0)
  crystal.advance(growing(1, rates), 10.0)
  expect counts(crystal.shape()) == expected
}

test "a vanished face comes back as soon as it's slow enough" {
  var crystal = fluorite_cube()
  expect shown_forms(crystal) == [0]
  crystal.advance(growing(2, [1.0, 1.75]), 1.0)  // The corners move at the square root of 3.
  expect shown_forms(crystal) == [0]
  crystal.advance(growing(2, [1.0, 1.7]), 0.001)
  expect shown_forms(crystal) == [0, 1]
}

test "dissolving takes the corners first" {
  var crystal = fluorite_cube()
  crystal.advance(dissolving([1.0, 2.0]), 0.25)
  expect distance_of(crystal, 0).is_near(1.75, 1e-8)
  expect distance_of(crystal, 1).is_near(2.0 * 3.0.sqrt() - 0.5, 1e-8)
}

test "a crystal that has dissolved away stays gone" {
  var crystal = fluorite_cube()
  crystal.advance(dissolving([1.0, 1.0]), each(2.0, 3.0, 1e308))
  crystal.advance(growing(2, [1.0, 1.0]), 100.0)
  expect crystal.is_gone() and counts(crystal.shape()) == (0, 0, 0)
}

test "a crystal outlives its seed if it dissolves from one end" {
  var crystal = Crystal.new(tourmaline, 1.0, 0)
  crystal.advance(growing(1, [1.0, 1.0, 5.0, 0.0]), 2.0)
  crystal.advance(dissolving([0.0, 0.0, 0.0, 1.0]), 4.0)
  expect distance_of(crystal, 3).is_near(-3.0, 1e-8)
  expect_closed_and_convex(crystal.shape())
}

test "growth that's too slow to see in one frame still adds up" {
  var crystal = fluorite_cube()
  for _ in 0..1000 { crystal.advance(growing(1, [1e-10, 1.0]), 1.0) }
  expect distance_of(crystal, 0).is_near(2.0 + 1e-7, 1e-9)
}

test "a face can be as fast as the caller likes" {
  var crystal = fluorite_cube()
  fluid = Fluid { label: 1, saturation: 3.0, rates: [0.5, F64.max_value()] }
  for seconds in [1.0, 0.0, 1.0] { crystal.advance(fluid, seconds) }
  expect shown_forms(crystal) == [0] and distance_of(crystal, 0) == 4.0
}

test "a step that's refused says why, and changes nothing" {
  var crystal = fluorite_cube()
  bad = each(-1.0, F64.nan(), F64.infinity())
  good = growing(2, [1.0, 1.0])
  expect crystal.advance(growing(2, [1.0]), 1.0) fails :wrong_rate_count(2)
  expect crystal.advance(growing(2, [1.0, bad]), 1.0) fails :bad_rate(1)
  expect crystal.advance(Fluid { ..good, saturation: bad }, 1.0) fails :bad_saturation
  expect crystal.advance(good, bad) fails :bad_duration
  expect crystal.advance(good, each(600_000.0, 1e308)) fails :too_large
  expect crystal == fluorite_cube()
}

const minerals = [fluorite, quartz, tourmaline, kyanite]

type Quarter = Int where 0 <= it <= 3
type Eighth = Int where 0 <= it <= 7

// A fluid, whose saturation is one of these.
const saturations = [1.5, 2.0, 0.875, 0.5]

data Step { label: Quarter, saturation: Quarter, rates: [Eighth; 4] }
type Steps = List<Step> where it.size <= 6

fn Step.fluid(self, mineral: Mineral) -> Fluid {
  Fluid {
    label: @label,
    saturation: saturations[@saturation],
    rates: @rates[..mineral.forms.size].map(rate => F64(rate) / 4.0),
  }
}

test "the solid stays closed, convex and symmetric" (which: Quarter, steps: Steps) {
  var crystal = Crystal.new(minerals[which], 1.0, 0)
  for step in steps {
    crystal.advance(step.fluid(minerals[which]), 1.0)
    if crystal.is_gone() { return }

    now = crystal.shape()
    expect_closed_and_convex(now)
    for at, form in crystal.habit.forms {
      alike = now.faces.filter(face => face.form == at)
      expect alike.size == 0 or alike.size == form.faces.size
      expect alike.all(face => face.corners.size == alike[0].corners.size)
    }
  }
}

test "one long step gives the same shape as many short ones" (which: Quarter, steps: Steps) {
  var coarse = Crystal.new(minerals[which], 1.1, 0), fine = Crystal.new(minerals[which], 1.1, 0)
  for step in steps {
    coarse.advance(step.fluid(minerals[which]), 1.0)
    for _ in 0..10 { fine.advance(step.fluid(minerals[which]), 0.1) }
  }

  (expected, actual) = (coarse.shape().corners, fine.shape().corners)
  expect expected.all(corner => actual.any(other => (other - corner).length() < 1e-6))
  expect actual.all(corner => expected.any(other => (other - corner).length() < 1e-6))
}
