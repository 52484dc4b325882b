// Tests that a face which has vanished only comes back when the rates bring it back.

import random
import ../crystal { Crystal }
import ../geometry/lattice { Vector }
import ../growth/fluid { Fluid }
import ../growth/habit { Mineral }
import ../view/shape { Face }
import ./helpers/crystals { dissolving, growing, grown, play }
import ./helpers/drawn { Eighth }
import ./helpers/measures { counts, expect_face_areas, forms_of, slow_corners }
import ./helpers/minerals {
  beveled_box, fluorite, kyanite, plain_quartz, quartz, sphalerite, tourmaline,
}

test "a bevel stays gone when its edge dissolves to where the seed's bevel was" {
  var crystal = grown(beveled_box, 1.0, [0.0, 0.0, 0.0, 1.0], 1.0)
  play(edit crystal, dissolving([0.0, 1.0, 0.0, 0.0]), 0.5, each(1, 60))
  today = crystal.shape()
  expect counts(today) == (6, 12, 8)
  expect_face_areas(today, [(0, 2.0), (1, 4.0), (2, 2.0)])
  expect_face_areas(crystal.card_model(0.0), [(0, 2.0), (1, 4.0), (2, 2.0)])
  expect crystal.face_sectors().map(face => face.indices) == today.faces.map(face => face.indices)

  // The band that filled in the bevel has just dissolved, so no sliver of it is left either.
  expect today.faces.all(face => face.bands.map(band => band.label) == [0])
  expect crystal.volumes().map(deposit => deposit.label) == [0]
}

test "a bevel that's faster than its edge does cut in" {
  var crystal = grown(beveled_box, 1.0, [0.0, 0.0, 0.0, 1.0], 1.0)
  play(edit crystal, dissolving([0.0, 1.0, 0.0, 1.0]), 0.5, each(1, 60))
  expect counts(crystal.shape()) == (10, 24, 16)
  expect_face_areas(crystal.shape(), [(0, 1.5), (1, 3.3333), (2, 1.9583), (3, 0.4167)])
}

test "quartz dissolves to one rhombohedron, and the other stays gone" {
  var crystal = grown(plain_quartz, 2.0, [1.0, 0.2, 2.0], 1.0)
  play(edit crystal, dissolving([1.0, 2.0, each(0.0, 0.1, 0.5)]), 0.5, each(1, 60))
  expect counts(crystal.shape()) == (6, 12, 8)
  expect_face_areas(crystal.shape(), [(1, 5.8054)])
}

test "a band that's left only at the corners dissolves away, and they stay sharp" {
  (mineral, tip) = each((fluorite, 3.0.sqrt()), (sphalerite, 3.0))
  radius = F64(each(1..10)) / 10.0
  var crystal = grown(mineral, radius, [0.0, 9.0], 1.0)
  play(edit crystal, dissolving([1.0, 0.0]), radius - radius / tip, each(1, 60))
  expect forms_of(crystal.shape().faces) == [0]
  expect crystal.volumes().map(deposit => deposit.label) == [0]
}

test "a bevel doesn't take a film that the dissolving side is more than the margin from" {
  // The edge is 0.8 times as far from the seed's bevel as the side is from taking it there.
  var crystal = grown(beveled_box, 1.0, [0.0, 0.0, 0.0, 1.0], 1.0)
  crystal.advance(dissolving([0.0, 1.0, 0.0, 0.0]), 0.5 - 1.1e-8)
  expect counts(crystal.shape()) == (6, 12, 8)
  expect crystal.volumes().map(deposit => deposit.label) == [0, 1]
}

// A tetrahedron that has dissolved to within the margin of where band 2 began. Taking that film
// moved its tips by more than twice the margin. The face that waits there has cut in by `depth`.
fn tetrahedron_without_film(depth: F64) -> Crystal {
  var crystal = grown(sphalerite, 1.0, [1.0, 9.0], 1.0)
  crystal.advance(growing(2, [1.0, 9.0]), 1.0)
  crystal.advance(dissolving([0.0, 1.0]), depth)
  crystal.advance(dissolving([1.0, 3.0]), 1.0 - 8e-9)
  crystal
}

test "a face that keeps up with a sharp tip stays gone after a film has been taken" {
  var crystal = tetrahedron_without_film(each(0.0, 6e-9))
  fluid = Fluid { label: 3, saturation: each(0.0, 2.0), rates: [1.0, 3.0] }
  seconds = each(1e-10, 7e-10, 2e-9, 0.1)
  for _ in 0..15 {
    crystal.advance(fluid, seconds)
    expect counts(crystal.shape()) == (4, 6, 4)
  }
}

test "a fast bevel stays gone when a side makes up for a film, in the least step that it can take" {
  // A step of (120) moves the edge by half of one of the bevel's.
  mineral = Mineral { ..beveled_box, forms: [[1, 0, 0], [0, 0, 1], [1, 2, 0], [1, 1, 0]] }
  var crystal = grown(mineral, 1.0, [0.0, 0.0, 0.0, 9.0], 1.0)
  fluid = growing(2, [0.0, 0.0, 1.0, 9.0])
  crystal.advance(fluid, 0.1)
  crystal.advance(dissolving([0.0, 0.0, 1.0, 0.0]), 0.1 - F64(each(1..10)) * 1e-9)
  for _ in 0..5 {
    crystal.advance(fluid, 2e-10)
    expect forms_of(crystal.shape().faces) == [0, 1, 2]
  }
}

fn farthest(corners: [Vector], direction: Vector) -> F64 {
  corners.map(corner => direction.dot(corner)).max() else -F64.infinity()
}

// A crystal, beside where its rates put each face on paper, with no rounding, bands or margin.
data Watched { crystal: Crystal, on_paper: List<Face> }

fn Watched.paper_face(self, form: Int) -> Face {
  @on_paper.first_where(face => face.form == form) else panic("a seed has every form")
}

fn pushed(faces: [Face], fluid: Fluid, seconds: F64) -> List<Face> {
  faces.map(face => {
    speed = fluid.rates[face.form] * (fluid.saturation - 1.0)
    Face { ..face, distance: face.distance + speed * seconds }
  })
}

// Takes some frames that each last `seconds`. Expects each form that comes back to cut in by the
// margin, less half of it for rounding.
fn Watched.run(edit self, fluid: Fluid, seconds: F64, frames: Int) {
  var shown = @crystal.shape().faces
  for _ in 0..frames {
    // A face that has only just come back may still be held a little farther out than on paper.
    before = shown.map(face => {
      Face { ..face, distance: max(face.distance, @paper_face(face.form).distance) }
    })

    @crystal.advance(fluid, seconds)
    @on_paper = pushed(@on_paper, fluid, seconds)
    shown = @crystal.shape().faces
    for form in forms_of(shown) {
      if forms_of(before).has(form) { continue }

      (face, corners) = (@paper_face(form), slow_corners(pushed(before, fluid, seconds)))
      expect farthest(corners, face.normal) - face.distance > 5e-9
    }
  }

  // A face that has vanished waits at its corner or edge.
  corners = slow_corners(@on_paper)
  for edit face in @on_paper {
    face.distance = min(face.distance, farthest(corners, face.normal))
  }
}

// Returns how long a crystal takes to dissolve to some height, if that's under 4 s and it survives.
fn time_to_reach(crystal: Crystal, fluid: Fluid, direction: Vector, height: F64) -> F64? {
  var low = 0.0, high = 4.0, is_left = false
  while high - low > 5e-10 {
    middle = (low + high) / 2.0
    var later = copy crystal
    later.advance(fluid, middle)
    if farthest(later.shape().corners, direction) > height {
      low = middle
    } else {
      (high, is_left) = (middle, not later.is_gone())
    }
  }

  if is_left { low } else { none }
}

// A third of its rates are 0, and the rest are round, so that there are many ties.
fn round_fluid(edit rng: random.Rng, mineral: Mineral, label: Int, saturation: F64) -> Fluid {
  Fluid { label, saturation, rates: mineral.forms.map(_ => F64(max(rng.below(12) - 3, 0)) / 4.0) }
}

const watched_minerals = [
  beveled_box,
  fluorite,
  plain_quartz,
  quartz,
  sphalerite,
  tourmaline,
  kyanite,
  Mineral { ..sphalerite, forms: sphalerite.forms + [[1, 0, 0]] },
]

test "a face only comes back if it cuts in on paper, however near a step ends to a band's end" (
  which: Eighth,
  seed: Int,
) {
  set_time_limit(120s)
  mineral = watched_minerals[which]
  var rng = random.new(seed), crystal = Crystal.new(mineral, 1.0, 0)
  var watched = Watched { crystal, on_paper: crystal.shape().faces }
  var stages: List<List<Vector>> = [crystal.shape().corners]
  for label in 1..3 {
    watched.run(round_fluid(edit rng, mineral, label, 2.0), 1.0, 1)
    stages.push(watched.crystal.shape().corners)
  }

  for label in 3..6 {
    // Some face, shown or not, stops just short of the near or the far side of an earlier stage.
    normal = rng.choice(watched.on_paper)?.normal else return
    stage = stages[rng.below(2)]
    height = if rng.below(4) > 0 { farthest(stage, normal) } else { -farthest(stage, -normal) }
    weak = round_fluid(edit rng, mineral, -1, 0.0)
    seconds = time_to_reach(watched.crystal, weak, normal, height) else continue
    watched.run(weak, max(seconds - 1e-8 * rng.float(), 0.0), 1)

    // Then it creeps in or out, by a few picometers a frame.
    for _ in 0..3 {
      fluid = round_fluid(edit rng, mineral, label, if rng.below(2) == 0 { 0.0 } else { 2.0 })
      watched.run(fluid, 4e-9 * rng.float(), 6)
    }
  }
}
