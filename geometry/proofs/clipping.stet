// Why a convex polygon is still one after a wall has cut it.

part of polygon

// A polygon, and the wall that's cutting it.
spec data Cut { plane: Plane, corners: List<Corner>, wall: Wall }

spec fn Cut.is_real(self) -> Bool {
  is_convex(@plane, @corners) and any corner in @corners { @is_inside(corner) }
}

spec fn Cut.is_inside(self, corner: Corner) -> Bool { @wall.excess(corner.spot()) < 0 }

spec fn Cut.is_outside(self, corner: Corner) -> Bool { @wall.excess(corner.spot()) > 0 }

spec fn Cut.last(self, at: Int) -> Corner {
  require 0 <= at < @corners.size

  @corners[before(at, @corners.size)]
}

spec fn Cut.next(self, at: Int) -> Corner {
  require 0 <= at < @corners.size

  @corners[after(at, @corners.size)]
}

// Whether a corner is fit to be in the new polygon.
spec fn Cut.allows(self, corner: Corner) -> Bool {
  is_corner_of(@plane, @corners, corner)
    and not @is_outside(corner)
    and (corner.next_side == @wall or @has_side(corner.next_side))
}

spec fn Cut.has_side(self, side: Wall) -> Bool {
  any corner in @corners { corner.next_side == side }
}

// Whether the new outline comes to an old corner along the old side, and not along the wall.
spec fn Cut.keeps_way_to(self, at: Int) -> Bool {
  require 0 <= at < @corners.size

  @is_inside(@corners[at]) or not (@is_outside(@corners[at]) or @is_outside(@last(at)))
}

// Whether the old outline leaves the wall at this spot, short of any side by which it may return.
spec fn Cut.is_exit(self, spot: Spot) -> Bool {
  every corner in @corners {
    if @plane.turn(@wall, corner.next_side) > 0 { corner.next_side.excess(spot) < 0 }
  }
}

// Whether a new corner can be the last one before the old corner `at`.
spec fn Cut.leads_to(self, corner: Corner, at: Int) -> Bool {
  require 0 <= at < @corners.size

  if @keeps_way_to(at) {
    corner.next_side == @last(at).next_side
      and @corners[at].next_side.excess(corner.spot()) < 0
      and (@is_inside(corner) or not @is_inside(@last(at)))
  } else {
    corner.next_side == @wall and @is_exit(corner.spot())
  }
}

// Whether a new corner can be the first one from the old corner `at` on.
spec fn Cut.leads_from(self, at: Int, corner: Corner) -> Bool {
  require 0 <= at < @corners.size

  every last: Corner {
    if @leads_to(last, at) { follows(@plane, last, corner) }
  }
}

// Whether `kept` is the new outline, as far as the old corner `at`.
spec fn Cut.has_traced(self, kept: [Corner], at: Int) -> Bool {
  opaque

  if @corners.size == 0 or not (0 <= at <= @corners.size) { return false }

  next = if at < @corners.size { at } else { 0 }
  if kept.size == 0 {
    return (every done in 0..at { @is_outside(@corners[done]) })
      and (at == 0 or not @keeps_way_to(next))
  }

  (every corner in kept { @allows(corner) })
    and (every k in 1..kept.size { follows(@plane, kept[k - 1], kept[k]) })
    and @leads_from(0, kept[0])
    and @leads_to(kept[kept.size - 1], next)
}

// Whether a new corner is where the side that starts at `at` crosses the wall.
spec fn Cut.is_crossing(self, at: Int, corner: Corner) -> Bool {
  require 0 <= at < @corners.size

  @plane.has(corner.spot())
    and @wall.excess(corner.spot()) == 0
    and @corners[at].next_side.excess(corner.spot()) == 0
}

// Whether these are the corners that `clip` keeps for the side that starts at `at`.
spec fn Cut.replaces(self, at: Int, added: [Corner]) -> Bool {
  require 0 <= at < @corners.size

  (here, next) = (@corners[at], @next(at))
  if @is_outside(here) {
    if not @is_inside(next) { return added.size == 0 }
    return added.size == 1 and @is_crossing(at, added[0]) and added[0].next_side == here.next_side
  }

  if not @is_outside(next) { return added.size == 1 and added[0] == here }
  if not @is_inside(here) {
    return added.size == 1 and added[0].point == here.point and added[0].next_side == @wall
  }

  added.size == 2
    and added[0] == here
    and @is_crossing(at, added[1])
    and added[1].next_side == @wall
}

// A corner that's on the wall has a neighbor inside it, or else nothing would be.
proof fn has_inside_neighbor(cut: Cut, at: Int) {
  require cut.is_real(), 0 <= at < cut.corners.size, cut.wall.excess(cut.corners[at].spot()) == 0

  claim cut.is_inside(cut.last(at)) or cut.is_inside(cut.next(at))

  here = cut.corners[at].spot()
  if cut.corners.find_where(corner => cut.is_inside(corner)) is some(inner) {
    extreme_corner(cut.plane, cut.corners, at, cut.wall, cut.corners[inner].spot())
    rise_across(cut.wall, here, cut.corners[inner].spot())
    rise_across(cut.wall, here, cut.last(at).spot())
    rise_across(cut.wall, here, cut.next(at).spot())
  }
}

// Where a wall crosses a side is between that side's ends, so it's inside whatever they are.
proof fn crossing_is_between(
  plane: Plane,
  side: Wall,
  wall: Wall,
  other: Wall,
  crossing: Spot,
  from: Spot,
  to: Spot,
) {
  require plane.has(crossing), plane.has(from), plane.has(to), plane.turn(side, wall) != 0
  require side.excess(crossing) == 0, side.excess(from) == 0, side.excess(to) == 0
  require wall.excess(crossing) == 0, wall.excess(from) < 0, wall.excess(to) > 0
  require other.excess(from) <= 0, other.excess(to) <= 0

  claim other.excess(crossing) <= 0
  claim if other.excess(to) < 0 { other.excess(crossing) < 0 }

  mix_of_sides(plane, side, wall, other, crossing, from)
  mix_of_sides(plane, side, wall, other, crossing, to)
  sign_of_product(plane.turn(side, wall), rise(other, crossing, from))
  rise_across(other, crossing, from)
  rise_across(other, crossing, to)
}

// The outline leaves the wall at `exit`, along the side that starts at `at`.
proof fn leaves_wall(cut: Cut, at: Int, exit: Spot, outer: Spot) {
  require cut.is_real(), 0 <= at < cut.corners.size, cut.is_inside(cut.corners[at])
  require cut.plane.turn(cut.corners[at].next_side, cut.wall) > 0
  require cut.plane.has(exit), is_inside_sides(cut.corners, exit)
  require cut.wall.excess(exit) == 0, cut.corners[at].next_side.excess(exit) == 0
  require cut.plane.has(outer), is_inside_sides(cut.corners, outer), cut.wall.excess(outer) > 0

  claim cut.is_exit(exit)

  around_corner(cut.plane, cut.corners, at)
  (side, inner, behind) = (cut.corners[at].next_side, cut.corners[at].spot(), cut.last(at).spot())
  prove every corner in cut.corners {
    if cut.plane.turn(cut.wall, corner.next_side) > 0 { corner.next_side.excess(exit) < 0 }
  } by {
    if corner.next_side.excess(exit) == 0 {
      no_return_at_exit(cut.plane, side, cut.wall, corner.next_side, exit, inner, behind, outer)
    }
  }
}

// A side that turned left from the wall at its exit would cut off one of three known spots.
proof fn no_return_at_exit(
  plane: Plane,
  side: Wall,
  wall: Wall,
  other: Wall,
  exit: Spot,
  inner: Spot,
  behind: Spot,
  outer: Spot,
) {
  require plane.has(exit), plane.has(inner), plane.has(behind), plane.has(outer)
  require plane.turn(side, wall) > 0
  require side.excess(exit) == 0, wall.excess(exit) == 0, other.excess(exit) == 0
  require side.excess(inner) == 0, wall.excess(inner) < 0, other.excess(inner) <= 0
  require side.excess(outer) <= 0, wall.excess(outer) > 0, other.excess(outer) <= 0
  require side.excess(behind) < 0, other.excess(behind) <= 0

  claim plane.turn(wall, other) <= 0

  signs_at_corner(plane, side, wall, other, exit, inner)
  signs_at_corner(plane, side, wall, other, exit, outer)
  signs_at_corner(plane, side, wall, other, exit, behind)
  rise_across(other, exit, inner)
  rise_across(other, exit, outer)
}

proof fn replaces_side(cut: Cut, at: Int, added: [Corner]) {
  require cut.is_real(), 0 <= at < cut.corners.size, cut.replaces(at, added)

  spec next = after(at, cut.corners.size)

  claim every corner in added { cut.allows(corner) }
  claim if added.size > 0 { cut.leads_from(at, added[0]) }
  claim if added.size > 0 { cut.leads_to(added[added.size - 1], next) }
  claim if added.size == 2 { follows(cut.plane, added[0], added[1]) }
  claim if added.size == 0 { not cut.keeps_way_to(at) and not cut.keeps_way_to(next) }

  (plane, wall, side) = (cut.plane, cut.wall, cut.corners[at].next_side)
  (here, there) = (cut.corners[at], cut.next(at))
  around_corner(plane, cut.corners, at)
  rise_to_neighbors(plane, cut.corners, at, wall)
  rise_across(wall, here.spot(), there.spot())
  if wall.excess(here.spot()) == 0 {
    has_inside_neighbor(cut, at)
    if cut.is_outside(there) {
      leaves_wall(cut, before(at, cut.corners.size), here.spot(), there.spot())
    }
  } else {
    if cut.is_inside(here) and cut.is_outside(there) {
      crossing = added[1].spot()
      prove every corner in cut.corners { corner.next_side.excess(crossing) <= 0 } by {
        crossing_is_between(
          plane,
          side,
          wall,
          corner.next_side,
          crossing,
          here.spot(),
          there.spot(),
        )
      }

      // The new side along the wall will have some length, wherever it ends.
      leaves_wall(cut, at, crossing, there.spot())
    }

    if cut.is_outside(here) and cut.is_inside(there) {
      crossing = added[0].spot()
      prove every corner in cut.corners { corner.next_side.excess(crossing) <= 0 } by {
        crossing_is_between(
          plane,
          side,
          wall,
          corner.next_side,
          crossing,
          there.spot(),
          here.spot(),
        )
      }

      crossing_is_between(plane, side, wall, there.next_side, crossing, there.spot(), here.spot())
    }
  }
}

proof fn traces_side(cut: Cut, earlier: [Corner], at: Int, added: [Corner]) {
  require cut.is_real(), 0 <= at < cut.corners.size
  require cut.has_traced(earlier, at), cut.replaces(at, added)

  claim cut.has_traced(earlier + added, at + 1)

  replaces_side(cut, at, added)
}

// The new outline ends where it began, and holds just what's inside both the old one and the wall.
proof fn closes_up(cut: Cut, kept: [Corner]) {
  require cut.is_real(), cut.has_traced(kept, cut.corners.size)

  claim kept.size > 0 and is_convex(cut.plane, kept)
  claim every spot: Spot {
    if cut.plane.has(spot) {
      is_inside_sides(kept, spot)
        == (is_inside_sides(cut.corners, spot) and cut.wall.excess(spot) <= 0)
    }
  } by {
    if is_inside_sides(kept, spot) {
      some_corner_is_as_far(cut.plane, kept, cut.wall, spot)
      prove every corner in cut.corners { corner.next_side.excess(spot) <= 0 } by {
        some_corner_is_as_far(cut.plane, kept, corner.next_side, spot)
      }
    }
  }

  prove every corner in kept { is_corner_of(cut.plane, kept, corner) }
}

// Looking at the corners is enough to tell whether a wall cuts none of a polygon, some or all.
proof fn corners_decide(polygon: Polygon, wall: Wall) {
  claim every spot: Spot {
    if polygon.has(spot) {
      behind = wall.side_behind(polygon.plane, spot)
      if polygon.stays_within(wall) {
        behind is not :outside
      } else if polygon.has_corner_inside(wall) {
        (behind is :outside) == (wall.excess(spot) > 0)
      } else {
        behind is not :inside
      }
    }
  } by {
    some_corner_is_as_far(polygon.plane, polygon.corners, wall, spot)
    some_corner_is_as_deep(polygon.plane, polygon.corners, wall, spot)
    if are_parallel(polygon.plane.normal, wall.indices) {
      level_with_wall(polygon.plane, polygon.corners, wall, spot)
    }
  }
}

proof fn some_corner_is_bare(polygon: Polygon, wall: Wall) {
  require polygon.corners.size > 0, not polygon.stays_within(wall)

  claim any corner in polygon.corners {
    polygon.has(corner.spot()) and wall.side_behind(polygon.plane, corner.spot()) is :outside
  }

  (plane, corners) = (polygon.plane, polygon.corners)
  if every corner in corners { wall.excess(corner.spot()) == 0 } {
    last = corners[before(0, corners.size)]
    rise_to_neighbors(plane, corners, 0, wall)
    exact.parallel_if_no_turn(plane, last.next_side, corners[0].next_side, wall)
  }
}
