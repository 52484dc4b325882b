// The faces, edges and corners of the solid that a set of walls bounds.

must only panic explicitly

import ./exact { Point, Spot, Wall, is_backed }
import ./polygon { Polygon }
import ./solid { contains, encloses, is_bounded, limits, misses, reaches_limit }

// Where two faces meet. Seen from outside, and going from one corner to the other, one face is on
// the left and one is on the right.
pub data Edge { from_corner: Size, to_corner: Size, left_face: Size, right_face: Size }

// The part of a wall that bounds the solid. `corners` has the positions of the polygon's points in
// the mesh's list.
pub data Facet { wall: Size, polygon: Polygon, corners: List<Size> }

pub data Mesh { corners: List<Point>, facets: List<Facet>, edges: List<Edge> }

// Whether the mesh is the whole outside of the solid that some walls bound.
pub spec fn Mesh.is_surface_of(self, walls: [Wall]) -> Bool {
  is_convex = every corner in @corners { contains(walls, corner.spot()) }
  has_only_faces = every facet in @facets { facet.is_face_of(walls, @corners) }
  has_all_faces = every at, wall in walls {
    not has_area(wall, walls) or any facet in @facets { facet.wall == at }
  }

  is_convex
    and has_only_faces
    and has_all_faces
    and is_closed(@facets.map(facet => facet.corners), @edges)
}

// Whether the facet is all that the other walls leave of its own, and has some area.
pub spec fn Facet.is_face_of(self, walls: [Wall], points: [Point]) -> Bool {
  outline = @polygon.outline()
  @wall < walls.size
    and @polygon.is_section(walls[@wall].plane(), walls)
    and @corners.size == outline.size
    and outline.size >= 3
    and every at, corner in @corners {
      corner < points.size and points[corner].spot().is_at(outline[at].spot())
    }
}

// Whether some of a wall, within the limits, is clear of all the others.
pub spec fn has_area(wall: Wall, walls: [Wall]) -> Bool {
  any spot: Spot {
    wall.excess(spot) == 0 and spot.is_within_limits() and is_backed(wall.plane(), spot, walls)
  }
}

// Whether each edge is a side of exactly two faces, and each side of a face is an edge.
pub spec fn is_closed(faces: [List<Size>], edges: [Edge]) -> Bool {
  (every edge in edges { edge.joins_just_two(faces) }) and every corners in faces {
    every at in 0..corners.size {
      any edge in edges { edge.runs_along(side_at(corners, at)) }
    }
  }
}

pub spec fn Edge.joins_just_two(self, faces: [List<Size>]) -> Bool {
  @left_face < @right_face < faces.size and every face, corners in faces {
    has_side(corners, (@from_corner, @to_corner)) == (face == @left_face)
      and has_side(corners, (@to_corner, @from_corner)) == (face == @right_face)
  }
}

pub spec fn Edge.runs_along(self, side: (Size, Size)) -> Bool {
  side == (@from_corner, @to_corner) or side == (@to_corner, @from_corner)
}

pub spec fn side_at(corners: [Size], at: Int) -> (Size, Size) {
  require 0 <= at < corners.size

  (corners[at], corners[(at + 1) % corners.size])
}

pub spec fn has_side(corners: [Size], side: (Size, Size)) -> Bool {
  any at in 0..corners.size { side_at(corners, at) == side }
}

// Returns whether the solid is within max_coordinate, which one with an open side never is. Some of
// the solid has to be known to be within it.
pub fn is_within_limits(walls: [Wall]) -> Bool {
  claim result or reaches_limit(walls)
  claim every inner: Spot {
    if result and encloses(walls, inner) and encloses(limits(), inner) { is_bounded(walls) }
  }

  for axis in 0..3 {
    invariant every done in 0..axis {
      misses(walls, exact.limit_wall(done, true)) and misses(walls, exact.limit_wall(done, false))
    }

    if crosses(walls, exact.limit_wall(axis, true)) { return false }
    if crosses(walls, exact.limit_wall(axis, false)) { return false }
  }

  proof solid.stays_within_limits(walls)
  true
}

fn crosses(walls: [Wall], limit: Wall) -> Bool {
  proved require limit.indices != [0, 0, 0]

  claim never panics
  claim result or misses(walls, limit)
  claim if result {
    any spot: Spot { contains(walls, spot) and limit.excess(spot) == 0 }
  }

  not polygon.section(limit.plane(), walls).is_empty()
}

// No two walls may face the same direction, and the solid has to be within the limits. If it has no
// volume, the mesh is empty.
pub fn build(walls: [Wall]) -> Mesh {
  proved require every wall in walls { wall.indices != [0, 0, 0] }

  claim result.is_surface_of(walls)

  var numbers = Map<Point, Size>(), facets = List<Facet>()
  for at, wall in walls {
    invariant are_numbered(numbers, walls)
    invariant every facet in facets { facet.is_face_of(walls, numbers.keys()) }
    invariant every done in 0..at {
      not has_area(walls[done], walls) or any facet in facets { facet.wall == done }
    }

    face = polygon.section(wall.plane(), walls)
    if face.is_empty() { continue }

    var corners = List<Size>()
    spec earlier = numbers.keys()
    for done, point in face.points() {
      invariant are_numbered(numbers, walls) and earlier.is_prefix_of(numbers.keys())
      invariant corners.size == done
      invariant every k, corner in corners {
        corner < numbers.size and numbers.keys()[corner].spot().is_at(face.outline()[k].spot())
      }

      corners.push(numbers.get_or_insert(point.in_lowest_terms(), numbers.size))
    }

    facets.push(Facet { wall: at, polygon: face, corners })
  }

  edges = pair_sides(facets.map(facet => facet.corners)) else panic("the solid isn't closed")
  Mesh { corners: numbers.keys(), facets, edges }
}

spec fn are_numbered(numbers: Map<Point, Size>, walls: [Wall]) -> Bool {
  every at, entry in numbers.entry_list() {
    entry.value == at and contains(walls, entry.key.spot())
  }
}

// Joins each side of a face to the side of another face that runs the opposite way. Returns none
// unless every side has exactly one such partner.
fn pair_sides(faces: [List<Size>]) -> List<Edge>? {
  claim if result is some(edges) { is_closed(faces, edges) }

  var owners = Map<(Size, Size), Size>()
  for face, corners in faces {
    invariant every side, owner in owners { owner < face and has_side(faces[owner], side) }
    invariant every done in 0..face {
      every k in 0..faces[done].size { owners.get(side_at(faces[done], k)) == done }
    }

    for at, corner in corners {
      invariant every done in 0..face {
        every k in 0..faces[done].size { owners.get(side_at(faces[done], k)) == done }
      }

      invariant every k in 0..at { owners.get(side_at(corners, k)) == face }

      side = (corner, corners[(at + 1) % corners.size])
      if owners.has(side) { return none }
      owners[side] = face
    }
  }

  var edges = List<Edge>()
  for (from_corner, to_corner), left_face in owners {
    invariant every edge in edges { edge.joins_just_two(faces) }
    invariant every side, owner in owners {
      _rest.has(side)
        or (owners.get((side.1, side.0)) is some(other)
          and (other < owner or any edge in edges { edge.runs_along(side) }))
    }

    right_face = try owners.get((to_corner, from_corner))
    if left_face == right_face { return none }
    if left_face < right_face {
      edges.push(Edge { from_corner, to_corner, left_face, right_face })
    }
  }

  edges
}
