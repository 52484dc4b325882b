// The convex polygon that a set of walls leaves of a plane. Both a face and a slice are one.

must only panic explicitly

part proofs/corners, proofs/clipping

import ./exact { Plane, Point, Spot, Wall, are_parallel, is_backed, is_bare, mix, sign }

// A corner, and the wall that the next side runs along. A new corner is always worked out from two
// walls and never from other corners, so its numbers don't grow with each cut.
data Corner { point: Point, next_side: Wall }

spec fn Corner.spot(self) -> Spot { @point.spot() }

// Whether a side of some length joins two corners, and the next side turns left from it.
spec fn follows(plane: Plane, corner: Corner, next: Corner) -> Bool {
  corner.next_side.excess(next.spot()) == 0
    and next.next_side.excess(corner.spot()) < 0
    and plane.turn(corner.next_side, next.next_side) > 0
}

// These go round a list of corners.
spec fn after(at: Int, size: Int) -> Int {
  if at + 1 < size { at + 1 } else { 0 }
}

spec fn before(at: Int, size: Int) -> Int {
  if at > 0 { at - 1 } else { size - 1 }
}

// Whether the corners go counterclockwise round a convex outline in the plane.
spec fn is_convex(plane: Plane, corners: [Corner]) -> Bool {
  opaque

  every at, corner in corners {
    is_corner_of(plane, corners, corner)
      and follows(plane, corner, corners[after(at, corners.size)])
  }
}

spec fn is_corner_of(plane: Plane, corners: [Corner], corner: Corner) -> Bool {
  plane.has(corner.spot())
    and corner.next_side.excess(corner.spot()) == 0
    and is_inside_sides(corners, corner.spot())
}

spec fn is_inside_sides(corners: [Corner], spot: Spot) -> Bool {
  every corner in corners { corner.next_side.excess(spot) <= 0 }
}

// Its corners run counterclockwise, seen from the front of the plane. It either has some area, or
// no corners at all.
pub type Polygon { pub readonly plane: Plane, corners: List<Corner> }
  claim is_convex(@plane, @corners)

// Whether a spot is in the polygon or on its outline.
pub spec fn Polygon.has(self, spot: Spot) -> Bool {
  @corners.size > 0 and @plane.has(spot) and is_inside_sides(@corners, spot)
}

// Whether the polygon has nothing that a wall cuts off, and all that no wall touches. It's never
// just a line or a point where the plane touches the solid.
pub spec fn Polygon.is_section(self, plane: Plane, walls: [Wall]) -> Bool {
  @plane == plane
    and (every spot: Spot {
      if @has(spot) { not is_bare(plane, spot, walls) }
    })
    and (every spot: Spot {
      if plane.has(spot) and spot.is_within_limits() and is_backed(plane, spot, walls) {
        @has(spot)
      }
    })
    and (@is_empty() or any spot: Spot { @has(spot) and is_backed(plane, spot, walls) })
}

// Returns the part of the plane that's inside all the walls. The solid that they bound has to be
// within max_coordinate.
pub fn section(plane: Plane, walls: [Wall]) -> Polygon {
  proved require plane.normal != [0, 0, 0]

  claim result.is_section(plane, walls)
  claim never panics

  var polygon = whole(plane)
  _ = polygon.clip_all(walls)
  proof if not polygon.is_empty() { middle_is_clear(polygon, walls) }
  polygon
}

// Returns a parallelogram that covers all of the plane that's within max_coordinate.
fn whole(plane: Plane) -> Polygon {
  proved require plane.normal != [0, 0, 0]

  claim never panics
  claim result.plane == plane
  claim every spot: Spot {
    if plane.has(spot) and spot.is_within_limits() { result.has(spot) }
  }

  axis = plane.normal.find_where(part => part != 0) else panic("a plane has a direction")
  (next, last) = ((axis + 1) % 3, (axis + 2) % 3)
  (u, v) = if plane.normal[axis] > 0 { (next, last) } else { (last, next) }
  sides = [
    exact.limit_wall(u, true),
    exact.limit_wall(v, true),
    exact.limit_wall(u, false),
    exact.limit_wall(v, false),
  ]

  corners = List.filled_by(4, at => corner_between(plane, sides[(at + 3) % 4], sides[at]))
  Polygon { plane, corners }
}

fn corner_between(plane: Plane, side: Wall, next_side: Wall) -> Corner {
  proved require plane.turn(side, next_side) > 0

  claim result.next_side == next_side and plane.has(result.spot())
  claim side.excess(result.spot()) == 0 and next_side.excess(result.spot()) == 0

  Corner { point: plane.corner(side, next_side), next_side }
}

pub fn Polygon.is_empty(self) -> Bool { @corners.is_empty() }

pub spec fn Polygon.outline(self) -> [Point] { @corners.map(corner => corner.point) }

pub fn Polygon.points(self) -> List<Point> {
  claim result == @outline()
  claim if @is_empty() { result.size == 0 } else { result.size >= 3 }

  // They span it. Each is in it, and a wall that cuts off any of it cuts off one of them.
  claim every point in result { @has(point.spot()) }
  claim every wall: Wall {
    every spot: Spot {
      if @has(spot) and wall.excess(spot) > 0 {
        any point in result { wall.excess(point.spot()) > 0 }
      }
    }
  }

  proof corners_span(self)
  @corners.map(corner => corner.point)
}

// Cuts away what's outside any of the walls, and returns whether there was anything to cut.
pub fn Polygon.clip_all(edit self, walls: [Wall]) -> Bool {
  claim is_cut_from(self, old self, walls)
  claim result or self == old self
  claim if result { is_partly_bare(old self, walls) }

  var was_cut = false
  for done, wall in walls {
    // It's what the walls so far leave of the polygon that it was.
    invariant is_cut_from(self, old self, walls[..done])

    if @is_empty() { break }
    proof corners_decide(self, wall)
    if @is_within(wall) { continue }
    proof some_corner_is_bare(self, wall)
    @clip(wall)
    was_cut = true
  }

  was_cut
}

// Whether a polygon is what the walls leave of another.
pub spec fn is_cut_from(cut: Polygon, whole: Polygon, walls: [Wall]) -> Bool {
  cut.plane == whole.plane
    and (every spot: Spot {
      if cut.has(spot) { whole.has(spot) and not is_bare(whole.plane, spot, walls) }
    })
    and every spot: Spot {
      if whole.has(spot) and is_backed(whole.plane, spot, walls) { cut.has(spot) }
    }
}

pub spec fn is_partly_bare(polygon: Polygon, walls: [Wall]) -> Bool {
  any spot: Spot { polygon.has(spot) and is_bare(polygon.plane, spot, walls) }
}

// A polygon shows the material that's just behind it. So one that lies in a wall is only within it
// if they face the same way, and a solid with no thickness has no faces.
fn Polygon.is_within(self, wall: Wall) -> Bool {
  claim result == @stays_within(wall)

  var has_inside = false
  for corner in @corners {
    match wall.side_of(corner.point) {
      :inside => has_inside = true
      :on => {}
      :outside => return false
    }
  }

  has_inside or @plane.faces_same_way(wall)
}

spec fn Polygon.stays_within(self, wall: Wall) -> Bool {
  (every corner in @corners { wall.excess(corner.spot()) <= 0 })
    and (@has_corner_inside(wall) or @plane.faces_same_way(wall))
}

spec fn Polygon.has_corner_inside(self, wall: Wall) -> Bool {
  any corner in @corners { wall.excess(corner.spot()) < 0 }
}

fn Polygon.clip(edit self, wall: Wall) {
  claim @plane == old @plane
  claim every spot: Spot {
    @has(spot)
      == ((old self).has_corner_inside(wall) and (old self).has(spot) and wall.excess(spot) <= 0)
  }

  sides = @corners.map(corner => wall.side_of(corner.point))
  if not sides.has(:inside) {
    @corners.clear()
    return
  }

  spec cut = Cut { plane: @plane, corners: @corners, wall }
  prove cut.is_real()
  var kept = List<Corner>()
  kept.reserve(@corners.size + 1)
  for at, corner in @corners {
    // `kept` is the new outline, as far as this corner.
    invariant cut.has_traced(kept, at)

    spec earlier = kept
    proof rise_to_neighbors(@plane, @corners, at, wall)
    proof rise_across(wall, corner.spot(), cut.next(at).spot())
    prove (sides.get(at + 1) else sides[0]) == wall.side_of(cut.next(at).point)
    match (sides[at], sides.get(at + 1) else sides[0]) {
      (:inside, :outside) => {
        kept.push(corner)
        kept.push(corner_between(@plane, corner.next_side, wall))
      }
      (:on, :outside) => kept.push(Corner { ..corner, next_side: wall })
      (:inside | :on, :inside | :on) => kept.push(corner)
      (:outside, :inside) => kept.push(corner_between(@plane, wall, corner.next_side))
      (:outside, :on | :outside) => {}
    }

    proof traces_side(cut, earlier, at, kept[earlier.size..])
  }

  proof closes_up(cut, kept)
  @corners = kept
}
