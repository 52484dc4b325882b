// The faces, edges and corners of the solid that a set of walls bounds.

must only panic explicitly

import ./exact { Point, Wall }
import ./polygon { Polygon }

// Where two faces meet. Seen from outside, and going from one corner to the other, one face is on
// the left and one is on the right.
pub data Edge { from_corner: Size, to_corner: Size, left_face: Size, right_face: Size }

// The part of a wall that bounds the solid. `corners` has the positions of the polygon's points in
// the mesh's list.
pub data Facet { wall: Size, polygon: Polygon, corners: List<Size> }

pub data Mesh { corners: List<Point>, facets: List<Facet>, edges: List<Edge> }

// Returns whether the solid is within max_coordinate, which one with an open side never is. Some of
// the solid has to be known to be within it.
pub fn is_within_limits(walls: [Wall]) -> Bool {
  for axis in 0..3 {
    for is_upper in [true, false] {
      limit = exact.limit_wall(axis, is_upper).plane()
      if not polygon.section(limit, walls).is_empty() { return false }
    }
  }

  true
}

// No two walls may face the same direction, and the solid has to be within the limits. If it has no
// volume, the mesh is empty.
pub fn build(walls: [Wall]) -> Mesh {
  var numbers = Map<Point, Size>(), facets = List<Facet>()
  for at, wall in walls {
    face = polygon.section(wall.plane(), walls)
    if face.is_empty() { continue }

    var corners = List<Size>()
    for point in face.points() {
      corners.push(numbers.get_or_insert(point.in_lowest_terms(), numbers.size))
    }

    facets.push(Facet { wall: at, polygon: face, corners })
  }

  edges = pair_sides(facets.map(facet => facet.corners)) else panic("the solid isn't closed")
  Mesh { corners: numbers.keys(), facets, edges }
}

// Joins each side of a face to the side of another face that runs the opposite way. Returns none
// unless every side has exactly one such partner.
fn pair_sides(faces: [List<Size>]) -> List<Edge>? {
  var owners = Map<(Size, Size), Size>()
  for face, corners in faces {
    for at, corner in corners {
      side = (corner, corners[(at + 1) % corners.size])
      if owners.has(side) { return none }
      owners[side] = face
    }
  }

  var edges = List<Edge>()
  for (from_corner, to_corner), left_face in owners {
    right_face = try owners.get((to_corner, from_corner))
    if left_face == right_face { return none }
    if left_face < right_face {
      edges.push(Edge { from_corner, to_corner, left_face, right_face })
    }
  }

  edges
}
