// How walls turn from each other, seen from the front of a plane.

part of exact

pub proof fn turn_reverses(plane: Plane, a: Wall, b: Wall) {
  about plane.turn(a, b)

  claim plane.turn(a, b) == -plane.turn(b, a)
}

pub proof fn no_turn_if_parallel(plane: Plane, wall: Wall, other: Wall) {
  require are_parallel(plane.normal, wall.indices)

  claim plane.turn(wall, other) == 0

  unfold are_parallel(plane.normal, wall.indices)
  unfold plane.turn(wall, other)
}

// A wall that doesn't turn from either of two sides that meet is parallel to their plane.
pub proof fn parallel_if_no_turn(plane: Plane, a: Wall, b: Wall, wall: Wall) {
  require plane.turn(a, b) > 0, plane.turn(a, wall) == 0, plane.turn(b, wall) == 0

  claim are_parallel(plane.normal, wall.indices)

  trace_mixes(plane, a, b, wall, 1, 2)
  trace_mixes(plane, a, b, wall, 2, 0)
  trace_mixes(plane, a, b, wall, 0, 1)
}

// Returns one coordinate of the direction of the line in which a wall crosses a plane.
spec fn trace_of(plane: Plane, wall: Wall, u: Int, v: Int) -> Int {
  require 0 <= u < 3, 0 <= v < 3

  plane.normal[u] * wall.indices[v] - plane.normal[v] * wall.indices[u]
}

proof fn trace_mixes(plane: Plane, a: Wall, b: Wall, wall: Wall, u: Int, v: Int) {
  require 0 <= u < 3, 0 <= v < 3

  claim plane.turn(a, b) * trace_of(plane, wall, u, v)
      == plane.turn(a, wall) * trace_of(plane, b, u, v)
        - plane.turn(b, wall) * trace_of(plane, a, u, v) by {
    cases u, v
  }
}
