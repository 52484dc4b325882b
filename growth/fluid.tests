test "a face moves to the nearest step, and is owed the rest" {
  expect move_face(10, 0.25, 2.5) == (13, -0.25)
  expect move_face(10, 0.25, -2.5) == (8, -0.25)
  expect move_face(10, 0.0, 1.5) == (11, 0.5)
  expect move_face(10, 0.0, -1.5) == (9, -0.5)
}

test "a leftover of half a step doesn't move a face by itself" {
  leftover = each(-0.5, 0.5)
  expect move_face(10, leftover, 0.0) == (10, leftover)
}

test "a face that's too fast to follow stops at the greatest reach" {
  steps = each(5e18, 1e300, F64.infinity())
  expect move_face(-10, 0.5, steps) == (max_reach, 0.0)
  expect move_face(10, 0.5, -steps) == (-max_reach, 0.0)
}
