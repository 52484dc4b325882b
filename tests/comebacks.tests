// Tests that a face which has vanished only comes back when the rates bring it back.

import random
import ../crystal { Crystal }
import ../geometry/lattice { Vector }
import ../growth/fluid { Fluid }
import ../growth/habit { Mineral }
import ../view/shape { Face }
import ./helpers/crystals { dissolving, fluorite_cube, gaps, growing, grown, play }
import ./helpers/drawn { Eighth, Quarter, Step, Steps, drawn_minerals, played }
import ./helpers/measures {
  counts, distance_of, expect_closed_and_convex, expect_face_areas, forms_of, slow_corners,
}
import ./helpers/minerals {
  beveled_box, fluorite, kyanite, plain_quartz, quartz, sphalerite, tourmaline,
}

test "a vanished face comes back as soon as it's slow enough" {
  var crystal = fluorite_cube()
  expect forms_of(crystal.shape().faces) == [0]
  crystal.advance(growing(2, [1.0, 1.75]), 1.0)  // The corners move at the square root of 3.
  expect forms_of(crystal.shape().faces) == [0]
  crystal.advance(growing(2, [1.0, 1.7]), 0.001)
  expect forms_of(crystal.shape().faces) == [0, 1]
}

test "dissolving takes the corners first" {
  var crystal = fluorite_cube()
  crystal.advance(dissolving([1.0, 2.0]), 0.25)
  expect distance_of(crystal, 0).is_near(1.75, 1e-8)
  expect distance_of(crystal, 1).is_near(2.0 * 3.0.sqrt() - 0.5, 1e-8)
}

test "a vanished face stays gone while its corner slides along it" {
  var rng = random.new(2), crystal = Crystal.new(quartz, 1.0, 0)
  for rates in [[0.0, 0.0, 0.0, 0.0], [1.0, 0.25, 0.5, 1.25], [0.0, 0.0, 0.25, 0.0]] {
    crystal.advance(Fluid { label: 1, saturation: 1.5, rates }, 0.5 + rng.float())
  }

  expect forms_of(crystal.shape().faces) == [0, 1, 2]
  expect_closed_and_convex(crystal.shape())
}

test "a cube stays a cube while its fluid runs down to saturation" {
  var crystal = fluorite_cube(), excess = F64(each(1..6)) / 10.0
  for _ in 0..300 {
    crystal.advance(Fluid { label: 1, saturation: 1.0 + excess, rates: [0.2, 0.45] }, 1.0 / 60.0)
    excess *= 0.9
  }

  expect counts(crystal.shape()) == (6, 12, 8)
}

test "a vanished face doesn't flicker back in a fluid that's all but saturated" {
  // The corners move at 0.35, so they neither catch up with the first nor are caught by the second.
  (saturation, rate) = each((1.0000001, 0.45), (0.9999999, 0.25))
  var crystal = fluorite_cube()
  for _ in 0..60 {
    crystal.advance(Fluid { label: 1, saturation, rates: [0.2, rate] }, 1.0 / 60.0)
    expect counts(crystal.shape()) == (6, 12, 8)
  }
}

test "a vanished face that's slow enough comes back in the shortest frames, and loses no time" {
  (fluid, expected) = each((growing(2, [1.0, 1.5]), 1.5e-6), (dissolving([1.0, 2.0]), -2e-6))
  var crystal = fluorite_cube()
  play(edit crystal, fluid, 1e-6, each(1, 5000))
  expect distance_of(crystal, 1).is_near(2.0 * 3.0.sqrt() + expected, 2e-9)
}

test "a vanished face that's held clear of its corner comes back just past the margin" {
  (depth, is_shown) = gaps[each(0..gaps.size)]
  var crystal = fluorite_cube()
  play(edit crystal, dissolving([0.0, depth]), 1.0, each(1, 60))
  expect forms_of(crystal.shape().faces).has(1) == is_shown

  // Wherever that left it, a rate of 0 holds it still.
  crystal.advance(growing(2, [1.0, 0.0]), 1.0)
  before = crystal.shape()
  crystal.advance(each(growing(3, [0.0, 0.0]), dissolving([0.0, 0.0])), 1.0)
  expect crystal.shape() == before
}

test "a bevel stays gone when its edge dissolves to where the seed's bevel was" {
  var crystal = grown(beveled_box, 1.0, [0.0, 0.0, 0.0, 1.0], 1.0)
  play(edit crystal, dissolving([0.0, 1.0, 0.0, 0.0]), 0.5, each(1, 60))
  today = crystal.shape()
  expect counts(today) == (6, 12, 8)
  expect_face_areas(today, [(0, 2.0), (1, 4.0), (2, 2.0)])
  expect_face_areas(crystal.card_model(0.0), [(0, 2.0), (1, 4.0), (2, 2.0)])
  expect crystal.face_sectors().map(face => face.indices) == today.faces.map(face => face.indices)

  // The band that filled in the bevel has just dissolved, so no sliver of it is left either.
  expect today.faces.all(face => face.bands.map(band => band.label) == [0])
  expect crystal.volumes().map(deposit => deposit.label) == [0]
}

test "a bevel that's faster than its edge does cut in" {
  var crystal = grown(beveled_box, 1.0, [0.0, 0.0, 0.0, 1.0], 1.0)
  play(edit crystal, dissolving([0.0, 1.0, 0.0, 1.0]), 0.5, each(1, 60))
  expect counts(crystal.shape()) == (10, 24, 16)
  expect_face_areas(crystal.shape(), [(0, 1.5), (1, 3.3333), (2, 1.9583), (3, 0.4167)])
}

test "quartz dissolves to one rhombohedron, and the other stays gone" {
  var crystal = grown(plain_quartz, 2.0, [1.0, 0.2, 2.0], 1.0)
  play(edit crystal, dissolving([1.0, 2.0, each(0.0, 0.1, 0.5)]), 0.5, each(1, 60))
  expect counts(crystal.shape()) == (6, 12, 8)
  expect_face_areas(crystal.shape(), [(1, 5.8054)])
}

test "a band that's left only at the corners dissolves away, and they stay sharp" {
  (mineral, tip) = each((fluorite, 3.0.sqrt()), (sphalerite, 3.0))
  radius = F64(each(1..10)) / 10.0
  var crystal = grown(mineral, radius, [0.0, 9.0], 1.0)
  play(edit crystal, dissolving([1.0, 0.0]), radius - radius / tip, each(1, 60))
  expect forms_of(crystal.shape().faces) == [0]
  expect crystal.volumes().map(deposit => deposit.label) == [0]
}

test "a bevel doesn't take a film that the dissolving side is more than the margin from" {
  // The edge is 0.8 times as far from the seed's bevel as the side is from taking it there.
  var crystal = grown(beveled_box, 1.0, [0.0, 0.0, 0.0, 1.0], 1.0)
  crystal.advance(dissolving([0.0, 1.0, 0.0, 0.0]), 0.5 - 1.1e-8)
  expect counts(crystal.shape()) == (6, 12, 8)
  expect crystal.volumes().map(deposit => deposit.label) == [0, 1]
}

// A tetrahedron that has dissolved to within the margin of where band 2 began. Taking that film
// moved its tips by more than twice the margin. The face that waits there has cut in by `depth`.
fn tetrahedron_without_film(depth: F64) -> Crystal {
  var crystal = grown(sphalerite, 1.0, [1.0, 9.0], 1.0)
  crystal.advance(growing(2, [1.0, 9.0]), 1.0)
  crystal.advance(dissolving([0.0, 1.0]), depth)
  crystal.advance(dissolving([1.0, 3.0]), 1.0 - 8e-9)
  crystal
}

test "a face that keeps up with a sharp tip stays gone after a film has been taken" {
  var crystal = tetrahedron_without_film(each(0.0, 6e-9))
  fluid = Fluid { label: 3, saturation: each(0.0, 2.0), rates: [1.0, 3.0] }
  seconds = each(1e-10, 7e-10, 2e-9, 0.1)
  for _ in 0..15 {
    crystal.advance(fluid, seconds)
    expect counts(crystal.shape()) == (4, 6, 4)
  }
}

test "a fast bevel stays gone when a side makes up for a film, in the least step that it can take" {
  // A step of (120) moves the edge by half of one of the bevel's.
  mineral = Mineral { ..beveled_box, forms: [[1, 0, 0], [0, 0, 1], [1, 2, 0], [1, 1, 0]] }
  var crystal = grown(mineral, 1.0, [0.0, 0.0, 0.0, 9.0], 1.0)
  fluid = growing(2, [0.0, 0.0, 1.0, 9.0])
  crystal.advance(fluid, 0.1)
  crystal.advance(dissolving([0.0, 0.0, 1.0, 0.0]), 0.1 - F64(each(1..10)) * 1e-9)
  for _ in 0..5 {
    crystal.advance(fluid, 2e-10)
    expect forms_of(crystal.shape().faces) == [0, 1, 2]
  }
}

// Whether a form is shown, or would come back if the others that have vanished kept out of its way.
fn Crystal.may_show(self, form: Size, fluid: Fluid) -> Bool {
  shown = forms_of(@shape().faces)
  out_of_the_way = if fluid.saturation > 1.0 { 1000.0 } else { 0.0 }
  rates = List.filled_by(fluid.rates.size, other => {
    if other == form or shown.has(other) { fluid.rates[other] } else { out_of_the_way }
  })

  // It's long enough for a slow face to cut in clearly, and too short for it to vanish again.
  var later = copy self
  later.advance(Fluid { ..fluid, rates }, 1e-4)
  shown.has(form) or forms_of(later.shape().faces).has(form)
}

test "however short the frames are, a face only comes back if it's slower than its corner" (
  which: Quarter,
  steps: Steps,
  last: Step,
  scale: Quarter,
) {
  var crystal = played(drawn_minerals[which], 1.0, steps)
  fluid = last.fluid(drawn_minerals[which])
  allowed = List.filled_by(fluid.rates.size, form => crystal.may_show(form, fluid))
  for _ in 0..12 {
    crystal.advance(fluid, 3e-10 * 3.0.powi(scale))
    expect forms_of(crystal.shape().faces).all(form => allowed[form])
  }
}

fn farthest(corners: [Vector], direction: Vector) -> F64 {
  corners.map(corner => direction.dot(corner)).max() else -F64.infinity()
}

// A crystal, beside where its rates put each face on paper, with no rounding, bands or margin.
data Watched { crystal: Crystal, on_paper: List<Face> }

fn Watched.paper_face(self, form: Int) -> Face {
  @on_paper.first_where(face => face.form == form) else panic("a seed has every form")
}

fn pushed(faces: [Face], fluid: Fluid, seconds: F64) -> List<Face> {
  faces.map(face => {
    speed = fluid.rates[face.form] * (fluid.saturation - 1.0)
    Face { ..face, distance: face.distance + speed * seconds }
  })
}

// Takes some frames that each last `seconds`. Expects each form that comes back to cut in by the
// margin, less half of it for rounding.
fn Watched.run(edit self, fluid: Fluid, seconds: F64, frames: Int) {
  var shown = @crystal.shape().faces
  for _ in 0..frames {
    // A face that has only just come back may still be held a little farther out than on paper.
    before = shown.map(face => {
      Face { ..face, distance: max(face.distance, @paper_face(face.form).distance) }
    })

    @crystal.advance(fluid, seconds)
    @on_paper = pushed(@on_paper, fluid, seconds)
    shown = @crystal.shape().faces
    for form in forms_of(shown) {
      if forms_of(before).has(form) { continue }

      (face, corners) = (@paper_face(form), slow_corners(pushed(before, fluid, seconds)))
      expect farthest(corners, face.normal) - face.distance > 5e-9
    }
  }

  // A face that has vanished waits at its corner or edge.
  corners = slow_corners(@on_paper)
  for edit face in @on_paper {
    face.distance = min(face.distance, farthest(corners, face.normal))
  }
}

// Returns how long a crystal takes to dissolve to some height, if that's under 4 s and it survives.
fn time_to_reach(crystal: Crystal, fluid: Fluid, direction: Vector, height: F64) -> F64? {
  var low = 0.0, high = 4.0, is_left = false
  while high - low > 5e-10 {
    middle = (low + high) / 2.0
    var later = copy crystal
    later.advance(fluid, middle)
    if farthest(later.shape().corners, direction) > height {
      low = middle
    } else {
      (high, is_left) = (middle, not later.is_gone())
    }
  }

  if is_left { low } else { none }
}

// A third of its rates are 0, and the rest are round, so that there are many ties.
fn round_fluid(edit rng: random.Rng, mineral: Mineral, label: Int, saturation: F64) -> Fluid {
  Fluid { label, saturation, rates: mineral.forms.map(_ => F64(max(rng.below(12) - 3, 0)) / 4.0) }
}

const watched_minerals = [
  beveled_box,
  fluorite,
  plain_quartz,
  quartz,
  sphalerite,
  tourmaline,
  kyanite,
  Mineral { ..sphalerite, forms: sphalerite.forms + [[1, 0, 0]] },
]

test "a face only comes back if it cuts in on paper, however near a step ends to a band's end" (
  which: Eighth,
  seed: Int,
) {
  set_time_limit(120s)
  mineral = watched_minerals[which]
  var rng = random.new(seed), crystal = Crystal.new(mineral, 1.0, 0)
  var watched = Watched { crystal, on_paper: crystal.shape().faces }
  var stages: List<List<Vector>> = [crystal.shape().corners]
  for label in 1..3 {
    watched.run(round_fluid(edit rng, mineral, label, 2.0), 1.0, 1)
    stages.push(watched.crystal.shape().corners)
  }

  for label in 3..6 {
    // Some face, shown or not, stops just short of the near or the far side of an earlier stage.
    normal = rng.choice(watched.on_paper)?.normal else return
    stage = stages[rng.below(2)]
    height = if rng.below(4) > 0 { farthest(stage, normal) } else { -farthest(stage, -normal) }
    weak = round_fluid(edit rng, mineral, -1, 0.0)
    seconds = time_to_reach(watched.crystal, weak, normal, height) else continue
    watched.run(weak, max(seconds - 1e-8 * rng.float(), 0.0), 1)

    // Then it creeps in or out, by a few picometers a frame.
    for _ in 0..3 {
      fluid = round_fluid(edit rng, mineral, label, if rng.below(2) == 0 { 0.0 } else { 2.0 })
      watched.run(fluid, 4e-9 * rng.float(), 6)
    }
  }
}
