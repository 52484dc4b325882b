// How walls turn from each other, seen from the front of a plane.

part of exact

pub proof fn turn_reverses(plane: Plane, a: Wall, b: Wall) {
  about plane.turn(a, b)

  claim plane.turn(a, b) == -plane.turn(b, a)
}

pub proof fn no_turn_if_parallel(plane: Plane, wall: Wall, other: Wall) {
  require are_parallel(plane.normal, wall.indices)

  claim plane.turn(wall, other) == 0
}

// A wall that doesn't turn from either of two sides that meet is parallel to their plane.
pub proof fn parallel_if_no_turn(plane: Plane, a: Wall, b: Wall, wall: Wall) {
  require plane.turn(a, b) > 0, plane.turn(a, wall) == 0, plane.turn(b, wall) == 0

  claim are_parallel(plane.normal, wall.indices)
}
