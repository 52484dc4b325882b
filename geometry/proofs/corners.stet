// What the corners of a convex polygon say about the rest of it.

part of polygon

// This is positive if the second spot is farther out than the first, in the wall's direction.
spec fn rise(wall: Wall, from: Spot, to: Spot) -> Int {
  opaque

  wall.excess(to) * from.weight - wall.excess(from) * to.weight
}

// A plane has two dimensions, so any wall's direction is a mix of two sides that meet at a corner.
// All the geometry below comes from the signs in this one equation.
proof fn mix_of_sides(plane: Plane, a: Wall, b: Wall, wall: Wall, corner: Spot, spot: Spot) {
  require plane.has(corner), plane.has(spot), a.excess(corner) == 0, b.excess(corner) == 0

  claim plane.turn(a, b) * rise(wall, corner, spot)
    == plane.turn(wall, b) * (a.excess(spot) * corner.weight)
      + plane.turn(a, wall) * (b.excess(spot) * corner.weight)
}

proof fn sign_of_product(a: Int, b: Int) {
  claim (a * b > 0) == ((a > 0 and b > 0) or (a < 0 and b < 0))
  claim (a * b == 0) == (a == 0 or b == 0)
}

// Returns the sign of a product, without multiplying.
spec fn sign_of(a: Int, b: Int) -> Int {
  if a == 0 or b == 0 { 0 } else if (a > 0) == (b > 0) { 1 } else { -1 }
}

// Says whether a spot is farther out than a corner, unless its two sides pull opposite ways.
proof fn signs_at_corner(plane: Plane, a: Wall, b: Wall, wall: Wall, corner: Spot, spot: Spot) {
  require plane.has(corner), plane.has(spot), a.excess(corner) == 0, b.excess(corner) == 0
  require plane.turn(a, b) > 0

  spec along_b = sign_of(plane.turn(wall, b), a.excess(spot))
  spec along_a = sign_of(plane.turn(a, wall), b.excess(spot))

  claim if sign_of(along_a, along_b) >= 0 {
    sign(rise(wall, corner, spot)) == sign(along_a + along_b)
  }

  mix_of_sides(plane, a, b, wall, corner, spot)
}

// Spells out what is_convex says of one corner, and of the two beside it.
proof fn around_corner(plane: Plane, corners: [Corner], at: Int) {
  require is_convex(plane, corners), 0 <= at < corners.size

  spec last = corners[before(at, corners.size)]
  spec here = corners[at]
  spec next = corners[after(at, corners.size)]

  claim follows(plane, last, here) and follows(plane, here, next)
  claim is_corner_of(plane, corners, last)
  claim is_corner_of(plane, corners, here)
  claim is_corner_of(plane, corners, next)
  claim last.next_side.excess(next.spot()) < 0

  signs_at_corner(plane, last.next_side, here.next_side, next.next_side, here.spot(), next.spot())
}

// Says what the sides of a wall that two spots are on mean for which is farther out.
proof fn rise_across(wall: Wall, from: Spot, to: Spot) {
  claim if sign(wall.excess(from)) < sign(wall.excess(to)) { rise(wall, from, to) > 0 }
  claim if sign(wall.excess(from)) > sign(wall.excess(to)) { rise(wall, from, to) < 0 }
  claim if wall.excess(from) == 0 and wall.excess(to) == 0 { rise(wall, from, to) == 0 }
}

// Whether a side leads out toward a wall or away from it shows in how the two turn.
proof fn rise_to_neighbors(plane: Plane, corners: [Corner], at: Int, wall: Wall) {
  require is_convex(plane, corners), 0 <= at < corners.size

  spec last = corners[before(at, corners.size)]
  spec here = corners[at]
  spec next = corners[after(at, corners.size)]

  claim sign(rise(wall, here.spot(), next.spot())) == sign(plane.turn(here.next_side, wall))
  claim sign(rise(wall, here.spot(), last.spot())) == sign(plane.turn(wall, last.next_side))

  around_corner(plane, corners, at)
  signs_at_corner(plane, last.next_side, here.next_side, wall, here.spot(), next.spot())
  signs_at_corner(plane, last.next_side, here.next_side, wall, here.spot(), last.spot())
}

// A corner that's as far out as both its neighbors is the farthest out of all, and likewise in.
proof fn extreme_corner(plane: Plane, corners: [Corner], at: Int, wall: Wall, spot: Spot) {
  require is_convex(plane, corners), 0 <= at < corners.size
  require plane.has(spot), is_inside_sides(corners, spot)

  spec here = corners[at].spot()
  spec to_last = rise(wall, here, corners[before(at, corners.size)].spot())
  spec to_next = rise(wall, here, corners[after(at, corners.size)].spot())

  claim if to_last <= 0 and to_next <= 0 { rise(wall, here, spot) <= 0 }
  claim if to_last >= 0 and to_next >= 0 { rise(wall, here, spot) >= 0 }

  rise_to_neighbors(plane, corners, at, wall)
  last_side = corners[before(at, corners.size)].next_side
  signs_at_corner(plane, last_side, corners[at].next_side, wall, here, spot)
}

proof fn rise_is_an_order(wall: Wall, a: Spot, b: Spot, c: Spot) {
  claim rise(wall, a, a) == 0 and rise(wall, a, b) == -rise(wall, b, a)
  claim if rise(wall, a, b) >= 0 and rise(wall, a, c) <= 0 { rise(wall, b, c) <= 0 }

  prove rise(wall, b, c) * a.weight == rise(wall, a, c) * b.weight - rise(wall, a, b) * c.weight
}

// Returns which of the first few corners is the farthest out in a wall's direction.
spec fn farthest(corners: [Corner], count: Int, wall: Wall) -> Int {
  require 0 < count <= corners.size

  claim 0 <= result < count

  if count == 1 { return 0 }
  best = farthest(corners, count - 1, wall)
  if rise(wall, corners[best].spot(), corners[count - 1].spot()) > 0 { count - 1 } else { best }
}

proof fn none_is_farther(corners: [Corner], count: Int, wall: Wall, at: Int) {
  require 0 <= at < count <= corners.size

  claim rise(wall, corners[farthest(corners, count, wall)].spot(), corners[at].spot()) <= 0

  best = if count == 1 { 0 } else { farthest(corners, count - 1, wall) }
  rise_is_an_order(wall, corners[best].spot(), corners[count - 1].spot(), corners[at].spot())
  if at < count - 1 { none_is_farther(corners, count - 1, wall, at) }
}

// No part of a polygon is farther out than all of its corners.
proof fn some_corner_is_as_far(plane: Plane, corners: [Corner], wall: Wall, spot: Spot) {
  require is_convex(plane, corners), corners.size > 0
  require plane.has(spot), is_inside_sides(corners, spot)

  claim any corner in corners { sign(wall.excess(corner.spot())) >= sign(wall.excess(spot)) }

  at = farthest(corners, corners.size, wall)
  none_is_farther(corners, corners.size, wall, before(at, corners.size))
  none_is_farther(corners, corners.size, wall, after(at, corners.size))
  extreme_corner(plane, corners, at, wall, spot)
  rise_across(wall, corners[at].spot(), spot)
}

proof fn some_corner_is_as_deep(plane: Plane, corners: [Corner], wall: Wall, spot: Spot) {
  require is_convex(plane, corners), corners.size > 0
  require plane.has(spot), is_inside_sides(corners, spot)

  claim any corner in corners { sign(wall.excess(corner.spot())) <= sign(wall.excess(spot)) }

  some_corner_is_as_far(plane, corners, wall.reversed(), spot)
}

// All of a polygon is on the same side of a wall that's parallel to it.
proof fn level_with_wall(plane: Plane, corners: [Corner], wall: Wall, spot: Spot) {
  require is_convex(plane, corners), are_parallel(plane.normal, wall.indices), plane.has(spot)

  claim every at in 0..corners.size {
    sign(wall.excess(corners[at].spot())) == sign(wall.excess(spot))
  } by {
    (a, b) = (corners[before(at, corners.size)].next_side, corners[at].next_side)
    exact.no_turn_if_parallel(plane, wall, a)
    exact.no_turn_if_parallel(plane, wall, b)
    signs_at_corner(plane, a, b, wall, corners[at].spot(), spot)
    rise_across(wall, corners[at].spot(), spot)
  }
}

// Returns a spot between three corners in a row, which is clear of the outline.
spec fn middle(corners: [Corner]) -> Spot {
  require corners.size > 0

  ends = mix(1, corners[before(0, corners.size)].spot(), 1, corners[after(0, corners.size)].spot())
  mix(1, corners[0].spot(), 1, ends)
}

proof fn middle_is_clear(polygon: Polygon, walls: [Wall]) {
  require polygon.corners.size > 0
  require every spot: Spot {
    if polygon.has(spot) { not is_bare(polygon.plane, spot, walls) }
  }

  claim polygon.has(middle(polygon.corners))
  claim is_backed(polygon.plane, middle(polygon.corners), walls)

  (plane, corners) = (polygon.plane, polygon.corners)
  (last, here, next) =
    (corners[before(0, corners.size)], corners[0], corners[after(0, corners.size)])
  around_corner(plane, corners, 0)
  prove polygon.has(last.spot()) and polygon.has(here.spot()) and polygon.has(next.spot())
  prove every wall in walls { wall.side_behind(plane, middle(corners)) is :inside } by {
    if wall.excess(middle(corners)) == 0 {
      rise_to_neighbors(plane, corners, 0, wall)
      rise_across(wall, here.spot(), last.spot())
      rise_across(wall, here.spot(), next.spot())
      exact.parallel_if_no_turn(plane, last.next_side, here.next_side, wall)
    }
  }
}

proof fn corners_span(polygon: Polygon) {
  claim polygon.corners.size == 0 or polygon.corners.size >= 3
  claim every at in 0..polygon.corners.size { polygon.has(polygon.corners[at].spot()) }

  claim every wall: Wall {
    every spot: Spot {
      if polygon.has(spot) {
        any corner in polygon.corners {
          sign(wall.excess(corner.spot())) >= sign(wall.excess(spot))
        }
      }
    }
  } by {
    some_corner_is_as_far(polygon.plane, polygon.corners, wall, spot)
  }
}
