// Returns a wall for each direction that has that many indices of 1 or -1, and the rest 0. So 1
// gives a cube, 2 a rhombic dodecahedron and 3 an octahedron.
fn form(nonzero: Int, reach: exact.Reach) -> List<Wall> {
  var walls = List<Wall>()
  for h in -1..=1 {
    for k in -1..=1 {
      for l in -1..=1 {
        if h * h + k * k + l * l == nonzero { walls.push(Wall { indices: [h, k, l], reach }) }
      }
    }
  }

  walls
}

fn counts(walls: [Wall]) -> (Int, Int, Int) {
  mesh = build(walls)
  (mesh.facets.size, mesh.edges.size, mesh.corners.size)
}

test "an octahedron's faces cut a cube down by stages" {
  expect counts(form(1, 10) + form(3, 30)) == (6, 12, 8)  // They only touch its corners.
  expect counts(form(1, 10) + form(3, 29)) == (14, 36, 24)
  expect counts(form(1, 10) + form(3, 20)) == (14, 24, 12)  // This is a cuboctahedron.
  expect counts(form(1, 10) + form(3, 11)) == (14, 36, 24)
  expect counts(form(1, 10) + form(3, 10)) == (8, 12, 6)
}

test "a wall that lies along an edge isn't a face" {
  expect counts(form(2, 20) + form(1, 10)) == (6, 12, 8)
}

test "the smallest cut is seen on the largest solid" {
  half = exact.max_coordinate - 1
  expect counts(form(1, half) + form(3, 3 * half)) == (6, 12, 8)
  expect counts(form(1, half) + form(3, 3 * half - 1)) == (14, 36, 24)
}

test "a solid with no volume has no faces" {
  expect counts(form(1, 0)) == (0, 0, 0)
  expect counts(form(1, -1)) == (0, 0, 0)

  sheet = form(1, 5).map(wall => Wall { ..wall, reach: if wall.indices[2] == 0 { 5 } else { 0 } })
  expect counts(sheet) == (0, 0, 0)
}

test "an open or oversized solid isn't within the limits" {
  expect is_within_limits(form(1, exact.max_coordinate - 1))
  expect not is_within_limits(form(1, exact.max_coordinate + 1))
  expect not is_within_limits(form(1, 1)[1..])
  expect not is_within_limits([])
}

test "faces that don't close up are noticed" {
  faces: List<List<Size>> = [[0, 1, 2], [0, 3, 1], [1, 3, 2], [2, 3, 0]]
  expect pair_sides(faces)?.size == 6
  expect pair_sides(faces[1..]) is none
  expect pair_sides(faces + faces[..1]) is none
  expect pair_sides([[0, 1]]) is none
}

// The model tries every three walls, and keeps the points that no wall cuts off. Its numbers are
// small enough that floats tell all of its points apart.
type Place = [F64; 3]

fn determinant(rows: [[Int; 3]]) -> Int {
  [a, b, c] = rows else panic("a matrix has three rows")
  a[0] * (b[1] * c[2] - b[2] * c[1])
    - a[1] * (b[0] * c[2] - b[2] * c[0])
    + a[2] * (b[0] * c[1] - b[1] * c[0])
}

fn meeting_place(three: [Wall]) -> Place? {
  rows = three.map(wall => [Int(wall.indices[0]), Int(wall.indices[1]), Int(wall.indices[2])])
  if determinant(rows) == 0 { return none }

  var place = [0.0, 0.0, 0.0]
  for axis in 0..3 {
    var swapped = copy rows
    for row in 0..3 { swapped[row][axis] = three[row].reach }
    place[axis] = F64(determinant(swapped)) / F64(determinant(rows))
  }

  place
}

fn overshoot(wall: Wall, place: Place) -> F64 {
  [0, 1, 2].sum(axis => F64(wall.indices[axis]) * place[axis]) - F64(wall.reach)
}

fn model_corners(walls: [Wall]) -> List<Place> {
  var corners = List<Place>()
  for i in 0..walls.size {
    for j in 0..i {
      for k in 0..j {
        place = meeting_place([walls[i], walls[j], walls[k]]) else continue
        if walls.all(wall => overshoot(wall, place) < 1e-9) { corners.push_unique(place) }
      }
    }
  }

  corners
}

// With so few directions and distances, walls often pass through each other's corners.
type Small = Int where -2 <= it <= 2
type Distance = Int where -4 <= it <= 6
type Cut = ([Small; 3], Distance)
type Cuts = List<Cut> where it.size <= 12

test "a mesh agrees with trying every three walls" (cuts: Cuts) {
  var walls = form(1, 2)
  for ([h, k, l], distance) in cuts {
    wall = Wall { indices: [h, k, l], reach: distance }
    if h.gcd(k).gcd(l) == 1 and walls.all(other => other.indices != wall.indices) {
      walls.insert(0, wall)
    }
  }

  corners = model_corners(walls)
  touched = walls.map(wall => corners.filter(place => overshoot(wall, place).abs() < 1e-9))
  mesh = build(walls)
  if touched.any(places => places.size == corners.size) {  // It's flat, or there's nothing left.
    expect mesh.facets.is_empty() and mesh.corners.is_empty()
    return
  }

  expect mesh.corners.size == corners.size
  expect mesh.corners.size - mesh.edges.size + mesh.facets.size == 2
  for at, places in touched {
    facet = mesh.facets.first_where(facet => facet.wall == at)
    expect (facet is not none) == (places.size >= 3)
    if facet is some(shown) {
      expect shown.corners.size == places.size
      expect shown.corners.all(corner => places.has(mesh.corners[corner].coordinates()))
    }
  }
}
