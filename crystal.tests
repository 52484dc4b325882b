import vectors
import ./samples { counts, expect_closed_and_convex, fluorite, kyanite, quartz, tourmaline }

test "a seed shows every face, at the same distance" {
  (mineral, face_count) = each((fluorite, 14), (quartz, 24), (tourmaline, 13), (kyanite, 8))
  seed = Crystal.new(mineral, 0.5, 0).shape()
  expect seed.faces.size == face_count
  expect seed.faces.all(face => face.distance.is_near(0.5, 1e-9))
  expect_closed_and_convex(seed)
}

test "a cube is square to the axes" {
  cube = Crystal.new(Mineral { ..fluorite, forms: [[1, 0, 0]] }, 2.0, 0).shape()
  expect counts(cube) == (6, 12, 8)
  expect cube.corners.all(corner => corner.abs() == vectors.vec3(2.0, 2.0, 2.0))
}

test "a seed of no size, or of too great a size, is refused" {
  radius = each(0.0, -1.0, 1e-12, 1e6, 1e300, F64.nan(), F64.infinity())
  expect Crystal.new(fluorite, radius, 0) fails BadSeed { .. }
}
