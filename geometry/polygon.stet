// The convex polygon that a set of walls leaves of a plane. Both a face and a slice are one.

must only panic explicitly

import ./exact { Plane, Point, Wall }

// A corner, and the wall that the next side runs along. A new corner is always worked out from two
// walls and never from other corners, so its numbers don't grow with each cut.
data Corner { point: Point, next_side: Wall }

// Its corners run counterclockwise, seen from the front of the plane. It either has some area, or
// no corners at all.
pub type Polygon { plane: Plane, corners: List<Corner> }

// Returns the part of the plane that's inside all the walls. The solid that they bound has to be
// within max_coordinate.
pub fn section(plane: Plane, walls: [Wall]) -> Polygon {
  var polygon = whole(plane)
  _ = polygon.clip_all(walls)
  polygon
}

// Returns a parallelogram that covers all of the plane that's within max_coordinate.
fn whole(plane: Plane) -> Polygon {
  axis = plane.normal.find_where(part => part != 0) else panic("a plane has a direction")
  (next, last) = ((axis + 1) % 3, (axis + 2) % 3)
  (u, v) = if plane.normal[axis] > 0 { (next, last) } else { (last, next) }
  sides = [
    exact.limit_wall(u, true),
    exact.limit_wall(v, true),
    exact.limit_wall(u, false),
    exact.limit_wall(v, false),
  ]

  corners = List.filled_by(4, at => corner_between(plane, sides[(at + 3) % 4], sides[at]))
  Polygon { plane, corners }
}

fn corner_between(plane: Plane, side: Wall, next_side: Wall) -> Corner {
  Corner { point: plane.corner(side, next_side), next_side }
}

pub fn Polygon.is_empty(self) -> Bool { @corners.is_empty() }

pub fn Polygon.points(self) -> List<Point> { @corners.map(corner => corner.point) }

// Cuts away what's outside any of the walls, and returns whether there was anything to cut.
pub fn Polygon.clip_all(edit self, walls: [Wall]) -> Bool {
  var was_cut = false
  for wall in walls {
    if @is_empty() { break }
    if @is_within(wall) { continue }
    @clip(wall)
    was_cut = true
  }

  was_cut
}

// A polygon shows the material that's just behind it. So one that lies in a wall is only within it
// if they face the same way, and a solid with no thickness has no faces.
fn Polygon.is_within(self, wall: Wall) -> Bool {
  var has_inside = false
  for corner in @corners {
    match wall.side_of(corner.point) {
      :inside => has_inside = true
      :on => {}
      :outside => return false
    }
  }

  has_inside or @plane.faces_same_way(wall)
}

fn Polygon.clip(edit self, wall: Wall) {
  sides = @corners.map(corner => wall.side_of(corner.point))
  if not sides.has(:inside) {
    @corners.clear()
    return
  }

  var kept = List<Corner>()
  kept.reserve(@corners.size + 1)
  for at, corner in @corners {
    match (sides[at], sides.get(at + 1) else sides[0]) {
      (:inside, :outside) => {
        kept.push(corner)
        kept.push(corner_between(@plane, corner.next_side, wall))
      }
      (:on, :outside) => kept.push(Corner { ..corner, next_side: wall })
      (:inside | :on, :inside | :on) => kept.push(corner)
      (:outside, :inside) => kept.push(corner_between(@plane, wall, corner.next_side))
      (:outside, :on | :outside) => {}
    }
  }

  @corners = kept
}
