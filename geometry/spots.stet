// The words that claims use to talk about space. Nothing here runs.

part of exact

// Any point whose coordinates are fractions. It's like a Point, but its numbers have no limit.
pub spec data Spot { x: Int, y: Int, z: Int, weight: Int } where weight > 0

pub spec fn Point.spot(self) -> Spot {
  Spot { x: @scaled[0], y: @scaled[1], z: @scaled[2], weight: @weight }
}

// Whether each coordinate is within max_coordinate of 0.
pub spec fn Spot.is_within_limits(self) -> Bool {
  limit = max_coordinate * @weight
  -limit <= @x <= limit and -limit <= @y <= limit and -limit <= @z <= limit
}

// Returns a spot between two others. It's nearer to the one with the larger share.
pub spec fn mix(first_share: Int, first: Spot, second_share: Int, second: Spot) -> Spot {
  opaque

  require first_share > 0, second_share > 0

  claim every wall: Wall {
    wall.excess(result) == first_share * wall.excess(first) + second_share * wall.excess(second)
  }

  claim every plane: Plane {
    if plane.has(first) and plane.has(second) { plane.has(result) }
  }

  Spot {
    x: first_share * first.x + second_share * second.x,
    y: first_share * first.y + second_share * second.y,
    z: first_share * first.z + second_share * second.z,
    weight: first_share * first.weight + second_share * second.weight,
  }
}

// Returns how far the spot lies along a direction, times its weight.
pub spec fn height(direction: [Int; 3], spot: Spot) -> Int {
  direction[0] * spot.x + direction[1] * spot.y + direction[2] * spot.z
}

// This is negative inside the wall, 0 on it and positive outside it.
pub spec fn Wall.excess(self, spot: Spot) -> Int {
  opaque

  height(@indices, spot) - @reach * spot.weight
}

pub spec fn sign(n: Int) -> Int {
  if n > 0 { 1 } else if n < 0 { -1 } else { 0 }
}

// Whether two spots are on the same side of every wall, as they are if they're in one place.
pub spec fn Spot.is_at(self, other: Spot) -> Bool {
  every wall: Wall { sign(wall.excess(self)) == sign(wall.excess(other)) }
}

pub spec fn Plane.has(self, spot: Spot) -> Bool {
  opaque

  height(@normal, spot) == @offset * spot.weight
}

// This is positive if the second wall is a left turn from the first, seen from the plane's front.
pub spec fn Plane.turn(self, first: Wall, second: Wall) -> Int {
  opaque

  (a, b) = (first.indices, second.indices)
  @normal[0] * (a[1] * b[2] - a[2] * b[1])
    + @normal[1] * (a[2] * b[0] - a[0] * b[2])
    + @normal[2] * (a[0] * b[1] - a[1] * b[0])
}

pub spec fn are_parallel(a: [Int; 3], b: [Int; 3]) -> Bool {
  opaque

  a[1] * b[2] == a[2] * b[1] and a[2] * b[0] == a[0] * b[2] and a[0] * b[1] == a[1] * b[0]
}

// Returns which side of the wall the material is on that's just behind a spot on a plane. That's
// the spot's own side, unless the whole plane lies in the wall.
pub spec fn Wall.side_behind(self, plane: Plane, spot: Spot) -> Side {
  if @excess(spot) < 0 { return :inside }
  if @excess(spot) > 0 { return :outside }
  if not are_parallel(plane.normal, @indices) { return :on }
  if plane.faces_same_way(self) { :inside } else { :outside }
}

// Whether there's solid all round a spot on a plane, just behind it.
pub spec fn is_backed(plane: Plane, spot: Spot, walls: [Wall]) -> Bool {
  every wall in walls { wall.side_behind(plane, spot) is :inside }
}

// Whether some wall cuts off all that's just behind a spot on a plane. A spot that's neither this
// nor backed is on a line where a wall crosses the plane.
pub spec fn is_bare(plane: Plane, spot: Spot, walls: [Wall]) -> Bool {
  any wall in walls { wall.side_behind(plane, spot) is :outside }
}

// Returns the least reach at which none of these faces cuts off what's just behind a spot.
pub spec fn least_reach_behind(faces: [Indices], plane: Plane, spot: Spot) -> Int {
  require faces.size > 0

  claim every reach: Reach {
    (result <= reach) == every indices in faces {
      Wall { indices, reach }.side_behind(plane, spot) is not :outside
    }
  }

  last = least_reach_of_face(faces[faces.size - 1], plane, spot)
  if faces.size == 1 { return last }
  max(least_reach_behind(faces[..faces.size - 1], plane, spot), last)
}

spec fn least_reach_of_face(indices: Indices, plane: Plane, spot: Spot) -> Int {
  opaque

  claim every reach: Reach {
    (result <= reach) == (Wall { indices, reach }.side_behind(plane, spot) is not :outside)
  }

  along = height(indices, spot)
  faces_away =
    are_parallel(plane.normal, indices) and not plane.faces_same_way(Wall { indices, reach: 0 })
  if faces_away { along.floor_div(spot.weight) + 1 } else { along.ceil_div(spot.weight) }
}
