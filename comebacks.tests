// Tests that a face which has vanished only comes back when the rates bring it back.

import ./crystal { Crystal }
import ./growth/fluid { Fluid }
import ./samples { beveled_box, counts, expect_areas, grown, plain_quartz }

fn dissolve(edit crystal: Crystal, rates: [F64], seconds: F64, frames: Int) {
  for _ in 0..frames {
    crystal.advance(Fluid { label: -1, saturation: 0.0, rates }, seconds / F64(frames))
  }
}

test "a bevel stays gone when its edge dissolves to where the seed's bevel was" {
  var crystal = grown(beveled_box, 1.0, [0.0, 0.0, 0.0, 1.0], 1.0)
  dissolve(edit crystal, [0.0, 1.0, 0.0, 0.0], 0.5, each(1, 60))
  today = crystal.shape()
  expect counts(today) == (6, 12, 8)
  expect_areas(today, [(0, 2.0), (1, 4.0), (2, 2.0)])
  expect_areas(crystal.card_model(0.0), [(0, 2.0), (1, 4.0), (2, 2.0)])
  expect crystal.face_sectors().map(face => face.indices) == today.faces.map(face => face.indices)

  // The band that filled in the bevel has just dissolved, so no sliver of it is left either.
  expect today.faces.all(face => face.bands.map(band => band.label) == [0])
  expect crystal.volumes().map(deposit => deposit.label) == [0]
}

test "a bevel that's faster than its edge does cut in" {
  var crystal = grown(beveled_box, 1.0, [0.0, 0.0, 0.0, 1.0], 1.0)
  dissolve(edit crystal, [0.0, 1.0, 0.0, 1.0], 0.5, each(1, 60))
  expect counts(crystal.shape()) == (10, 24, 16)
  expect_areas(crystal.shape(), [(0, 1.5), (1, 3.3333), (2, 1.9583), (3, 0.4167)])
}

test "quartz dissolves to one rhombohedron, and the other stays gone" {
  var crystal = grown(plain_quartz, 2.0, [1.0, 0.2, 2.0], 1.0)
  dissolve(edit crystal, [1.0, 2.0, each(0.0, 0.1, 0.5)], 0.5, each(1, 60))
  expect counts(crystal.shape()) == (6, 12, 8)
  expect_areas(crystal.shape(), [(1, 5.8054)])
}
