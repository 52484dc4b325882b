// Tests where a slice is cut, which way it faces, and what one that lies in a face shows.

import vectors { vec3 }
import ../crystal { Crystal }
import ../growth/habit { Mineral }
import ./helpers/crystals { gaps, growing, nested_cubes }
import ./helpers/drawn { Extras, Quarter, Scale, Steps, Stretch, awkward_mineral, drawn_minerals }
import ./helpers/measures { labels, signed_area, top, widths }
import ./helpers/minerals { calcite, cube, fluorite, pyrite, quartz, tourmaline }

test "a cube's diagonal slice is a hexagon, and its axes are upright" {
  normal = vec3(1.0, 1.0, 1.0)
  cut = nested_cubes().slice(normal, 0.0)
  expect cut.bands.map(band => band.outline.size) == [6, 6, 6]
  expect cut.right.z == 0.0 and cut.up.z > 0.0
  expect (cut.right.cross(cut.up) - normal / 3.0.sqrt()).length() < 1e-12
}

test "a slice's axes are square to it and upright, whichever way it faces" {
  normal = vec3(each(-1.0, 0.0, 1e-12, 2.0), each(-3.0, 0.0, 1.0), each(-1.0, 0.0, 0.5))
  unit = normal.normalize() else return
  cut = nested_cubes().slice(normal, 0.0)
  expect cut.right.length().is_near(1.0, 1e-9) and cut.up.length().is_near(1.0, 1e-9)
  expect (cut.right.cross(cut.up) - unit).length() < 1e-9
  expect cut.right.z == 0.0 and cut.up.z.is_near(unit.xy().length(), 1e-9)
}

test "a slanted slice is where it was asked for, out to the largest crystal's corner" {
  var crystal = Crystal.new(cube, 1.0, 0)
  crystal.advance(growing(1, [1.0]), 499_999.0)
  normal = vec3(1.0, 1.1, each(0.9, -1.2)).normalize_or_zero()
  to_corner = 500_000.0 * (normal.x + normal.y + normal.z.abs())
  distance = (to_corner - 1.0) * each(1.0, -1.0)

  cut = crystal.slice(normal, distance)
  expect labels(cut.bands) == [1] and cut.bands[0].outline.size == 3
  expect cut.bands[0].outline.all(point => normal.dot(point).is_near(distance, 1e-3))
  expect crystal.slice(normal, distance * 1.00001).bands.is_empty()
}

test "a slice needs a real plane" {
  crystal = nested_cubes()
  expect crystal.slice(vec3(0.0, each(0.0, F64.nan(), F64.infinity()), 0.0), 0.0) fails :bad_normal
  expect crystal.slice(vec3(1.0, F64.nan(), 0.0), 0.0) fails :bad_normal
  expect crystal.slice(top, each(F64.nan(), F64.infinity())) fails :bad_distance
}

test "a slice that lies in a face shows what's behind it" {
  expect widths(nested_cubes().slice(top, 3.0).bands) == [(3, 3.0)]
  expect nested_cubes().slice(top, -3.0).bands.is_empty()
}

test "a slice in a slanted face shows it from outside, and nothing from inside" {
  (mineral, form, face_count, corner_count, expected_area, places) =
    each((pyrite, 0, 12, 5, 1.3975, 4), (calcite, 0, 6, 4, 4.384, 3), (quartz, 3, 6, 5, 0.3525, 4))

  seed = Crystal.new(mineral, 1.0, 0)
  faces = seed.shape().faces.filter(face => face.form == form)
  expect faces.size == face_count
  for face in faces {
    cut = seed.slice(face.normal, face.distance)
    expect labels(cut.bands) == [0]
    expect cut.bands[0].outline.size == corner_count
    expect signed_area(cut.bands[0].outline, face.normal).round_to(places) == expected_area
    expect seed.slice(-face.normal, -face.distance).bands.is_empty()
    expect seed.slice(face.normal, face.distance + 1e-6).bands.is_empty()
    expect labels(seed.slice(face.normal, face.distance - 1e-6).bands) == [0]
  }
}

test "a cut within the margin of a face lies in it, and one any farther doesn't" {
  (gap, is_apart) = gaps[each(0..gaps.size)]
  seed = Crystal.new(each(pyrite, tourmaline), 1.0, 0)
  for face in seed.shape().faces {
    outside = seed.slice(face.normal * 3.0, face.distance + gap)
    expect outside.bands == if is_apart { [] } else { face.bands }
    expect seed.slice(-face.normal, gap - face.distance).bands.is_empty() == not is_apart
  }
}

test "a cut that's tilted from a face by more than rounding stays tilted" {
  (tilt, width) = each((1e-10, 3.0), (1e-8, 0.0))
  expect widths(nested_cubes().slice(vec3(-tilt, 0.0, 1.0), 3.0).bands) == [(3, width)]
}

fn expect_each_face_is_a_slice(crystal: Crystal) {
  for face in crystal.shape().faces {
    expect crystal.slice(face.normal, face.distance).bands == face.bands
    expect crystal.slice(-face.normal, -face.distance).bands.is_empty()
    expect crystal.slice(face.normal, face.distance + 1e-6).bands.is_empty()
  }
}

test "a slice in any face has its bands, even once it's been buried" (
  which: Quarter,
  steps: Steps,
) {
  var crystal = Crystal.new(drawn_minerals[which], 0.7, 0)
  for step in steps { crystal.advance(step.fluid(drawn_minerals[which]), 0.9) }
  expect_each_face_is_a_slice(crystal)

  faces = crystal.shape().faces
  crystal.advance(growing(9, drawn_minerals[which].forms.map(_ => 0.3)), 1.0)
  for face in faces {
    cut = crystal.slice(face.normal, face.distance)
    expect labels(cut.bands) == [9] + labels(face.bands)
    for at, band in face.bands {
      buried = signed_area(cut.bands[at + 1].outline, face.normal)
      expect buried.is_near(signed_area(band.outline, face.normal), 1e-9)
    }

    expect labels(crystal.slice(-face.normal, -face.distance).bands) == [9]
  }
}

test "a slice in any face has its bands, in the most awkward minerals and sizes" (
  extras: Extras,
  stretch: Stretch,
  scale: Scale,
) {
  mineral = awkward_mineral(extras, stretch)
  var crystal = Crystal.new(mineral, 1e-6, 0)
  crystal.advance(growing(1, mineral.forms.map(_ => 0.07)), 10.0.powi(scale)) catch :too_large {}
  expect_each_face_is_a_slice(crystal)
}

test "a slice tells a face from the band beneath it, on the largest crystal" {
  var crystal = Crystal.new(Mineral { ..fluorite, forms: [[1000, 999, 998]] }, 250_000.0, 0)
  crystal.advance(growing(1, [each(1e-12, 1e-10, 1e-6)]), 1.0)
  expect_each_face_is_a_slice(crystal)
}
