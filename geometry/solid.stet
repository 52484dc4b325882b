// Facts about the solid that a set of walls bounds. Only claims use them.

import ./exact { Indices, Plane, Spot, Wall, are_parallel, height, is_backed, limit_wall, mix }

// Whether a spot is in the solid or on its surface.
pub spec fn contains(walls: [Wall], spot: Spot) -> Bool {
  every wall in walls { wall.excess(spot) <= 0 }
}

// Whether a spot is in the solid, and not on its surface.
pub spec fn encloses(walls: [Wall], spot: Spot) -> Bool {
  every wall in walls { wall.excess(spot) < 0 }
}

pub spec fn has_inside(walls: [Wall]) -> Bool {
  any spot: Spot { encloses(walls, spot) }
}

pub spec fn is_bounded(walls: [Wall]) -> Bool {
  every spot: Spot {
    if contains(walls, spot) { spot.is_within_limits() }
  }
}

// The walls at max_coordinate.
pub spec fn limits() -> [Wall] {
  claim every spot: Spot { contains(result, spot) == spot.is_within_limits() }

  [
    limit_wall(0, true),
    limit_wall(0, false),
    limit_wall(1, true),
    limit_wall(1, false),
    limit_wall(2, true),
    limit_wall(2, false),
  ]
}

pub spec fn reaches_limit(walls: [Wall]) -> Bool {
  any spot: Spot { contains(walls, spot) and not encloses(limits(), spot) }
}

// Whether the inside of the solid stays off the part of a wall that's within the limits.
pub spec fn misses(walls: [Wall], wall: Wall) -> Bool {
  every spot: Spot {
    not (wall.excess(spot) == 0 and spot.is_within_limits() and encloses(walls, spot))
  }
}

// Returns where the line from a spot inside a wall to one outside it passes through.
spec fn crossing(wall: Wall, inner: Spot, outer: Spot) -> Spot {
  opaque

  require wall.excess(inner) < 0, wall.excess(outer) > 0

  claim wall.excess(result) == 0
  claim every other: Wall {
    if is_inside_between(other, inner, outer) { other.excess(result) < 0 }
  }

  mix(wall.excess(outer), inner, -wall.excess(inner), outer)
}

pub spec fn is_inside_between(wall: Wall, from: Spot, to: Spot) -> Bool {
  wall.excess(from) <= 0 and wall.excess(to) <= 0 and wall.excess(from) + wall.excess(to) < 0
}

// Returns a spot that's a little way from the first toward the second, and still outside the wall.
pub spec fn just_toward(wall: Wall, outer: Spot, target: Spot) -> Spot {
  opaque

  require wall.excess(outer) > 0

  claim wall.excess(result) > 0
  claim every other: Wall {
    if is_inside_between(other, outer, target) { other.excess(result) < 0 }
  }

  mix(max(-wall.excess(target), 0) + 1, outer, 1, target)
}

pub spec fn dot(a: [Int; 3], b: [Int; 3]) -> Int { a[0] * b[0] + a[1] * b[1] + a[2] * b[2] }

// Returns the spot moved in a direction, by less the larger `scale` is.
spec fn moved(spot: Spot, scale: Int, direction: [Int; 3]) -> Spot {
  opaque

  require scale > 0

  claim every wall: Wall {
    wall.excess(result) == scale * wall.excess(spot) + dot(wall.indices, direction)
  }

  Spot {
    x: scale * spot.x + direction[0],
    y: scale * spot.y + direction[1],
    z: scale * spot.z + direction[2],
    weight: scale * spot.weight,
  }
}

// Returns the spot moved in a direction, by too little to reach any wall that it's inside.
pub spec fn nudged(spot: Spot, direction: [Int; 3]) -> Spot {
  opaque

  claim every wall: Wall {
    if wall.excess(spot) < 0 { wall.excess(result) < 0 }
  }

  claim every wall: Wall {
    if wall.excess(spot) == 0 { wall.excess(result) == dot(wall.indices, direction) }
  }

  // An excess is a whole number, so one that's negative is -1 or less.
  scale =
    1 + exact.max_index * (size_of(direction[0]) + size_of(direction[1]) + size_of(direction[2]))
  prove every wall: Wall { dot(wall.indices, direction) < scale }
  moved(spot, scale, direction)
}

spec fn size_of(n: Int) -> Int { max(n, -n) }

// Returns a spot that's straight out from another, beyond a wall.
pub spec fn beyond(wall: Wall, spot: Spot) -> Spot {
  opaque

  require wall.indices != [0, 0, 0]

  claim wall.excess(result) > 0
  claim every other: Wall {
    if other.indices == wall.indices { other.excess(result) > other.excess(spot) }
  }

  far = size_of(wall.excess(spot)) + 1
  prove dot(wall.indices, wall.indices) >= 1
  result_spot = Spot {
    x: spot.x + far * wall.indices[0],
    y: spot.y + far * wall.indices[1],
    z: spot.z + far * wall.indices[2],
    weight: spot.weight,
  }

  prove every other: Wall {
    if other.indices == wall.indices {
      other.excess(result_spot) == other.excess(spot) + far * dot(wall.indices, wall.indices)
    }
  }

  result_spot
}

// A spot on a wall.
pub spec data Foothold { wall: Wall, spot: Spot }

// Whether it's inside all the walls, apart from those that lie in its own.
pub spec fn Foothold.is_clear(self, walls: [Wall]) -> Bool {
  @wall.excess(@spot) == 0 and every other in walls { @is_clear_of(other) }
}

pub spec fn Foothold.is_clear_of(self, other: Wall) -> Bool {
  other.excess(@spot) < 0
    or (other.excess(@spot) == 0 and are_parallel(@wall.indices, other.indices))
}

// Returns a direction that runs along one wall, and into another unless they're parallel.
spec fn along(wall: Indices, other: Indices) -> [Int; 3] {
  opaque

  claim every third: Indices {
    if are_parallel(wall, third) { dot(third, result) == 0 }
  } by {
    prove dot(third, result) == -dot(cross(wall, third), cross(wall, other))
  }

  claim dot(wall, result) == 0
  claim are_parallel(wall, other) or dot(other, result) < 0 by {
    prove dot(other, result) == -dot(cross(wall, other), cross(wall, other))
    square_is_positive(cross(wall, other))
  }

  cross(wall, cross(wall, other))
}

spec fn cross(a: [Int; 3], b: [Int; 3]) -> [Int; 3] {
  [a[1] * b[2] - a[2] * b[1], a[2] * b[0] - a[0] * b[2], a[0] * b[1] - a[1] * b[0]]
}

pub proof fn square_is_positive(a: [Int; 3]) {
  claim (a[0] == 0 and a[1] == 0 and a[2] == 0) or dot(a, a) > 0
}

// Moves a foothold until it's clear of the first few walls. If one cuts it off, it goes back toward
// `inner` and stands on that one instead. If one just touches it, it edges away.
spec fn Foothold.cleared(self, walls: [Wall], count: Int, inner: Spot) -> Foothold {
  opaque

  require 0 <= count <= walls.size, encloses(walls, inner)
  require walls.has(@wall), @wall.excess(@spot) == 0
  decreases count

  claim walls.has(result.wall) and result.is_clear(walls[..count])
  claim every kept: Wall {
    if kept.excess(@spot) < 0 and kept.excess(inner) <= 0 { kept.excess(result.spot) < 0 }
  }

  if count == 0 { return self }
  hold = @cleared(walls, count - 1, inner)
  next = walls[count - 1]
  if hold.is_clear_of(next) { return hold }
  if next.excess(hold.spot) > 0 {
    return Foothold { wall: next, spot: crossing(next, inner, hold.spot) }
  }

  Foothold { wall: hold.wall, spot: nudged(hold.spot, along(hold.wall.indices, next.indices)) }
}

// Returns a spot in the middle of a face, near where the line from inside the solid to outside one
// of its walls leaves it.
pub spec fn way_out(walls: [Wall], wall: Wall, inner: Spot, outer: Spot) -> Foothold {
  opaque

  require encloses(walls, inner), walls.has(wall), wall.excess(outer) > 0

  claim walls.has(result.wall) and result.is_clear(walls)
  claim every kept: Wall {
    if is_inside_between(kept, inner, outer) { kept.excess(result.spot) < 0 }
  }

  Foothold { wall, spot: crossing(wall, inner, outer) }.cleared(walls, walls.size, inner)
}

// In a solid with any volume, two walls that lie in each other face the same way.
pub proof fn clear_is_backed(hold: Foothold, walls: [Wall], inner: Spot) {
  require hold.is_clear(walls), encloses(walls, inner), hold.wall.excess(inner) < 0

  claim is_backed(hold.wall.plane(), hold.spot, walls)

  prove every other in walls { other.side_behind(hold.wall.plane(), hold.spot) is :inside } by {
    if other.excess(hold.spot) == 0 { face_same_way(hold.wall, other, hold.spot, inner) }
  }
}

proof fn face_same_way(a: Wall, b: Wall, on: Spot, inner: Spot) {
  require are_parallel(a.indices, b.indices), a.excess(on) == 0, b.excess(on) == 0
  require a.excess(inner) < 0, b.excess(inner) < 0

  claim dot(a.indices, b.indices) > 0

  (square, product) = (dot(a.indices, a.indices), dot(a.indices, b.indices))
  prove (square * b.reach - product * a.reach) * on.weight == 0
  prove square * b.reach == product * a.reach
  prove square * b.excess(inner) == product * a.excess(inner)
  square_is_positive(a.indices)
  prove square > 0
}

// Returns a spot that's just behind another, and so inside all the walls that back it.
pub spec fn just_behind(plane: Plane, spot: Spot) -> Spot {
  opaque

  claim every wall: Wall {
    if wall.side_behind(plane, spot) is :inside { wall.excess(result) < 0 }
  }

  nudged(spot, [-plane.normal[0], -plane.normal[1], -plane.normal[2]])
}

// A wall that doesn't cut into a solid doesn't touch its inside either.
pub proof fn inside_is_clear(walls: [Wall], wall: Wall, spot: Spot) {
  require wall.indices != [0, 0, 0], encloses(walls, spot)
  require every other: Spot {
    if contains(walls, other) { wall.excess(other) <= 0 }
  }

  claim wall.excess(spot) < 0

  prove contains(walls, spot) and contains(walls, nudged(spot, wall.indices))
}

// A solid that's partly within the limits can't get beyond them without passing through one.
pub proof fn stays_within_limits(walls: [Wall]) {
  require every limit in limits() { misses(walls, limit) }

  claim every inner: Spot {
    if encloses(walls, inner) and encloses(limits(), inner) { is_bounded(walls) }
  } by {
    prove every outer: Spot {
      if contains(walls, outer) { contains(limits(), outer) }
    } by {
      prove every limit in limits() { limit.excess(outer) <= 0 } by {
        if limit.excess(outer) > 0 {
          hold = way_out(limits(), limit, inner, outer)
          prove encloses(walls, hold.spot) and contains(limits(), hold.spot)
          prove not misses(walls, hold.wall)
        }
      }
    }
  }
}

pub proof fn inside_is_within_limits(walls: [Wall], spot: Spot) {
  require is_bounded(walls), encloses(walls, spot)

  claim every limit in limits() { limit.excess(spot) < 0 } by {
    inside_is_clear(walls, limit, spot)
  }
}
