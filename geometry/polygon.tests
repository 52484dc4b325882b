const floor = Plane { normal: [0, 0, 1], offset: 0 }

const square = [
  Wall { indices: [1, 0, 0], reach: 2 },
  Wall { indices: [0, 1, 0], reach: 2 },
  Wall { indices: [-1, 0, 0], reach: 2 },
  Wall { indices: [0, -1, 0], reach: 2 },
]

// Returns the x and y of each corner, starting from the least.
fn outline(polygon: Polygon) -> List<(F64, F64)> {
  places = polygon.points().map(point => (point.coordinates()[0], point.coordinates()[1]))
  first = places.find_min_by(place => place) else return []
  places[first..] + places[..first]
}

fn square_cut_by(wall: Wall) -> List<(F64, F64)> { outline(section(floor, square[..] + [wall])) }

test "corners run counterclockwise, seen from the front" {
  expect outline(section(floor, square)) == [(-2.0, -2.0), (2.0, -2.0), (2.0, 2.0), (-2.0, 2.0)]

  ceiling = Plane { normal: [0, 0, -1], offset: 0 }
  expect outline(section(ceiling, square)) == [(-2.0, -2.0), (-2.0, 2.0), (2.0, 2.0), (2.0, -2.0)]
}

test "a wall cuts off a corner, between whole numbers" {
  expect square_cut_by(Wall { indices: [2, 2, 0], reach: 5 })
    == [(-2.0, -2.0), (2.0, -2.0), (2.0, 0.5), (0.5, 2.0), (-2.0, 2.0)]
}

test "a wall through two corners adds none" {
  expect square_cut_by(Wall { indices: [1, 1, 0], reach: 0 })
    == [(-2.0, -2.0), (2.0, -2.0), (-2.0, 2.0)]
}

test "a wall that only touches the polygon cuts nothing" {
  var polygon = section(floor, square)
  expect not polygon.clip_all([Wall { indices: each([1, 1, 0], [2, 0, 5]), reach: 4 }])
  expect polygon.points().size == 4
}

test "a lone corner or side is no polygon" {
  expect square_cut_by(Wall { indices: each([1, 1, 0], [2, 0, 5]), reach: -4 }).is_empty()
}

test "a polygon that lies in a wall is kept only if there's material behind it" {
  expect square_cut_by(Wall { indices: [0, 0, 1], reach: 0 }).size == 4
  expect square_cut_by(Wall { indices: [0, 0, -1], reach: 0 }).is_empty()
}

test "every corner is inside every wall" (plane: Plane, walls: List<Wall>) {
  if plane.normal == [0, 0, 0] { return }
  for point in section(plane, walls).points() {
    expect walls.all(wall => wall.side_of(point) is not :outside)
  }
}
