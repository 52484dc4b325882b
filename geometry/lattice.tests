fn degrees_between(a: Vector, b: Vector) -> F64 {
  (a.dot(b) / a.length() / b.length()).acos().to_degrees()
}

const kyanite = Cell { a: 7.126, b: 7.852, c: 5.572, alpha: 89.99, beta: 101.11, gamma: 106.03 }

test "the axes have the cell's proportions and angles" {
  [a, b, c] = (Lattice.new(kyanite) else panic("a real cell")).axes
  expect (a.length() / c.length()).is_near(7.126 / 5.572, 1e-12) and b.length().is_near(1.0, 1e-12)
  expect degrees_between(b, c).is_near(89.99, 1e-9)
  expect degrees_between(a, c).is_near(101.11, 1e-9)
  expect degrees_between(a, b).is_near(106.03, 1e-9)
}

test "quartz's faces meet at the angles that a goniometer measures" {
  quartz =
    Lattice.new(Cell { a: 4.913, b: 4.913, c: 5.405, gamma: 120.0 }) else panic("a real cell")
  prism = quartz.normal([1, 0, 0])
  expect degrees_between(prism, quartz.normal([0, 1, 0])).is_near(60.0, 1e-9)
  expect degrees_between(prism, quartz.normal([1, 0, 1])).is_near(38.0 + 13.0 / 60.0, 0.01)
}

test "a normal gives back its indices" (face: Indices) {
  lattice = Lattice.new(kyanite) else panic("a real cell")
  for axis, index in lattice.indices(lattice.normal(face)) {
    expect (index - F64(face[axis])).abs() < 1e-9
  }
}

test "a cell with no volume is refused" {
  expect Lattice.new(Cell { ..kyanite, b: each(0.0, -1.0, F64.nan(), F64.infinity()) }) is none
  expect Lattice.new(Cell { ..kyanite, gamma: each(0.0, 180.0, 5.0, F64.nan()) }) is none
  expect Lattice.new(Cell { ..kyanite, alpha: 120.0, beta: 120.0, gamma: 120.0 }) is none
}

test "a cell needs a millionth of the volume of a cube on its longest edge" {
  expect Lattice.new(Cell { a: 7.0, b: 7e-3, c: 7.1e-3 }) is not none
  expect Lattice.new(Cell { a: 7.0, b: 7e-3, c: 6.9e-3 }) is none
}
