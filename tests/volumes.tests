// Tests how much each form is said to have laid down under each label.

import vectors { vec3 }
import ../crystal { Crystal }
import ./helpers/crystals { dissolving, etched_box, even_box, growing, grown, tapered_box }
import ./helpers/drawn { Quarter, Steps, drawn_minerals, played }
import ./helpers/measures { expect_volumes, signed_area, total_volume, volume_of }
import ./helpers/minerals { box }

test "forms that grow alike lay down the same volume" {
  third = 56.0 / 3.0
  expect_volumes(even_box(each(false, true)), 8.0, [(1, 0, third), (1, 1, third), (1, 2, third)])
}

test "a face has a volume for the time before it vanished, and after it came back" {
  var crystal = tapered_box()
  first: List<(Int, Size, F64)> = [
    (1, 0, 460.0),
    (1, 1, 1336.0 / 3.0),
    (1, 2, 496.0),
    (1, 3, 440.0 / 3.0),
  ]
  expect_volumes(crystal, 180.0, first)

  crystal.advance(growing(2, [1.0, 1.0, 1.0, 0.2]), 1.0)
  second: List<(Int, Size, F64)> = [
    (2, 0, 896.0 / 3.0),
    (2, 1, 856.0 / 3.0),
    (2, 2, 1004.0 / 3.0),
    (2, 3, 40.0 / 3.0),
  ]
  expect_volumes(crystal, 180.0, first + second)
}

test "a face lays down no volume while it's vanished, however fast it is" {
  var crystal = tapered_box()
  crystal.advance(growing(2, [1.0, 1.0, 1.0, each(1.4, 2.0, F64.max_value())]), 1.0)
  second = crystal.volumes().filter(deposit => deposit.label == 2)
  expect second.map(deposit => deposit.form) == [0, 1, 2]
  expect second.all(deposit => deposit.volume.is_near(1016.0 / 3.0, 1e-6))
}

test "the volumes leave out what has dissolved, and count what has grown back" {
  var crystal = etched_box()
  crystal.advance(growing(1, [1.0, 0.0, 0.0]), 1.0)
  expect_volumes(crystal, 8.0, [(1, 0, 272.0 / 3.0), (1, 1, 176.0 / 3.0), (1, 2, 176.0 / 3.0)])
}

test "a form that's held still has no volume listed" {
  expect_volumes(grown(box, 1.0, [0.0, 1.0, 1.0], 1.0), 8.0, [(1, 1, 12.0), (1, 2, 12.0)])
}

test "the seed is listed on its own, and the rest go by label, whenever they grew" {
  var crystal = Crystal.new(box, 1.0, 0)
  for label in [5, 0, -3, 5] { crystal.advance(growing(label, [0.0, 0.0, 1.0]), 1.0) }
  expect_volumes(crystal, 8.0, [(-3, 2, 8.0), (0, 2, 8.0), (5, 2, 16.0)])
}

// Returns the most that any listed volume differs from what a stack of slices has of it.
fn gap_from_slices(crystal: Crystal, count: Int) -> F64 {
  normal = vec3(0.36, 0.48, 0.8)
  heights = crystal.shape().corners.map(corner => normal.dot(corner))
  low = heights.min() else return 0.0
  thickness = ((heights.max() else low) - low) / F64(count)

  var left = Map.of(crystal.volumes(), deposit => ((deposit.label, deposit.form), deposit.volume))
  for level in 0..count {
    for piece in crystal.sector_slice(normal, low + (F64(level) + 0.5) * thickness).pieces {
      volume = signed_area(piece.outline, normal) * thickness
      left.get_or_insert((piece.label, piece.sector?.form), 0.0) -= volume
    }
  }

  left.map((_, volume) => volume.abs()).max() else 0.0
}

test "the volumes total the crystal's, and agree with a stack of slices" (
  which: Quarter,
  steps: Steps,
) {
  crystal = played(drawn_minerals[which], 1.1, steps)
  whole = volume_of(crystal.shape())
  expect total_volume(crystal).is_near(whole, 1e-9)

  // A needle's tip falls between the slices of a coarse stack, so it needs a finer one.
  expect [60, 600, 6000].any(count => gap_from_slices(crystal, count) <= 0.0005 * whole)
}

test "the volumes of a needle with a thin cap agree with a fine stack of slices" {
  var crystal = Crystal.new(drawn_minerals[2], 1.1, 0)
  crystal.advance(dissolving([0.1875, 0.9375, 0.03125, 0.0]), 1.0)
  crystal.advance(growing(0, [0.0, 0.0, 0.125, 0.0]), 1.0)
  expect gap_from_slices(crystal, 3000) <= 1e-5 * total_volume(crystal)
}
