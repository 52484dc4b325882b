import ./lattice { Cell }

const cubic = Cell { a: 1.0, b: 1.0, c: 1.0 }
const hexagonal = Cell { a: 4.913, b: 4.913, c: 5.405, gamma: 120.0 }

fn axis(line: Indices, fold: Int) -> Symmetry { :rotation(Axis { line, fold }) }

fn transform(symmetry: Symmetry, cell: Cell) -> Transform? {
  Transform.new(symmetry, try Lattice.new(cell))
}

fn faces(face: Indices, cell: Cell, symmetry: [Symmetry]) -> List<Indices> {
  transforms = symmetry.map(each => transform(each, cell) else panic("it fits the cell"))
  (equivalent_faces(face, transforms) else []).sorted()
}

test "the forms of the cubic classes have their textbook numbers of faces" {
  three_fold = axis([1, 1, 1], 3)
  fluorite = [axis([0, 0, 1], 4), three_fold, Symmetry.center]
  pyrite = [axis([0, 0, 1], 2), three_fold, Symmetry.center]
  sphalerite = [Symmetry.rotoinversion(Axis { line: [0, 0, 1], fold: 4 }), three_fold]
  forms: [Indices; 5] = [[1, 0, 0], [1, 1, 1], [1, 1, 0], [2, 1, 0], [3, 2, 1]]
  expect forms.map(form => faces(form, cubic, fluorite).size) == [6, 8, 12, 24, 48]
  expect forms.map(form => faces(form, cubic, pyrite).size) == [6, 8, 12, 12, 24]
  expect forms.map(form => faces(form, cubic, sphalerite).size) == [6, 4, 12, 24, 24]
}

test "a six-fold axis makes a hexagonal prism" {
  expect faces([1, 0, 0], hexagonal, [axis([0, 0, 1], 6)])
    == [[-1, 0, 0], [-1, 1, 0], [0, -1, 0], [0, 1, 0], [1, -1, 0], [1, 0, 0]]
}

test "an axis is a line, and a mirror is a plane" {
  expect faces([1, 0, 1], hexagonal, [axis([1, 0, 0], 2)]) == [[1, -1, -1], [1, 0, 1]]
  expect faces([1, 0, 1], hexagonal, [Symmetry.mirror([1, 0, 0])]) == [[-1, 0, 1], [1, 0, 1]]
}

test "an operation that doesn't fit the cell is refused" {
  expect transform(axis([0, 0, 1], each(-4, 0, 3, 5, 6, 1_000_000)), cubic) is none
  expect transform(axis([0, 0, 1], 4), each(hexagonal, Cell { ..cubic, b: 1.01 })) is none
  expect transform(each(axis([0, 0, 0], 2), :mirror([0, 0, 0]), :mirror([1, 2, 0])), cubic) is none
}

test "a face whose images have too large an index is refused" {
  expect faces([500, 500, 1], hexagonal, [axis([0, 0, 1], 3)]).size == 3
  expect faces([500, 501, 1], hexagonal, [axis([0, 0, 1], 3)]).is_empty()
}

test "a cell whose angles were rounded still fits, and one that's really different doesn't" {
  // This is the smallest cell of a body-centered cube, in which [011] is along a cube's edge.
  (angle, fits) = each((109.471, true), (109.4, false))
  cell = Cell { ..cubic, alpha: angle, beta: angle, gamma: angle }
  expect (transform(axis([0, 1, 1], 4), cell) is not none) == fits
  expect transform(axis([0, 0, 1], 4), Cell { ..cubic, b: 1.001 }) is none
}

fn bar(line: Indices, fold: Int) -> Symmetry { :rotoinversion(Axis { line, fold }) }

data Class { cell: Cell, symmetry: List<Symmetry>, order: Int }

fn class(cell: Cell, take symmetry: List<Symmetry>, order: Int) -> Class {
  Class { cell, symmetry, order }
}

fn crystal_classes() -> List<Class> {
  triclinic = Cell { a: 7.1, b: 7.9, c: 5.6, alpha: 85.0, beta: 101.0, gamma: 106.0 }
  monoclinic = Cell { a: 5.7, b: 15.2, c: 6.5, beta: 118.4 }
  rhombic = Cell { a: 4.6, b: 8.8, c: 8.4 }
  tetragonal = Cell { a: 6.6, b: 6.6, c: 5.98 }
  a: Indices = [1, 0, 0]
  b: Indices = [0, 1, 0]
  c: Indices = [0, 0, 1]
  diagonal = axis([1, 1, 1], 3)
  [
    class(triclinic, [], 1),
    class(triclinic, [:center], 2),
    class(monoclinic, [axis(b, 2)], 2),
    class(monoclinic, [:mirror(b)], 2),
    class(monoclinic, [axis(b, 2), :mirror(b)], 4),
    class(rhombic, [axis(c, 2), axis(a, 2)], 4),
    class(rhombic, [:mirror(a), :mirror(b)], 4),
    class(rhombic, [:mirror(a), :mirror(b), :mirror(c)], 8),
    class(tetragonal, [axis(c, 4)], 4),
    class(tetragonal, [bar(c, 4)], 4),
    class(tetragonal, [axis(c, 4), :mirror(c)], 8),
    class(tetragonal, [axis(c, 4), axis(a, 2)], 8),
    class(tetragonal, [axis(c, 4), :mirror(a)], 8),
    class(tetragonal, [bar(c, 4), axis(a, 2)], 8),
    class(tetragonal, [axis(c, 4), :mirror(a), :center], 16),
    class(hexagonal, [axis(c, 3)], 3),
    class(hexagonal, [bar(c, 3)], 6),
    class(hexagonal, [axis(c, 3), axis(a, 2)], 6),
    class(hexagonal, [axis(c, 3), :mirror(a)], 6),
    class(hexagonal, [bar(c, 3), axis(a, 2)], 12),
    class(hexagonal, [axis(c, 6)], 6),
    class(hexagonal, [bar(c, 6)], 6),
    class(hexagonal, [axis(c, 6), :mirror(c)], 12),
    class(hexagonal, [axis(c, 6), axis(a, 2)], 12),
    class(hexagonal, [axis(c, 6), :mirror(a)], 12),
    class(hexagonal, [bar(c, 6), :mirror(a)], 12),
    class(hexagonal, [axis(c, 6), :mirror(a), :center], 24),
    class(cubic, [axis(c, 2), diagonal], 12),
    class(cubic, [axis(c, 2), diagonal, :center], 24),
    class(cubic, [axis(c, 4), diagonal], 24),
    class(cubic, [bar(c, 4), diagonal], 24),
    class(cubic, [axis(c, 4), diagonal, :center], 48),
  ]
}

test "in all 32 classes, a general form has the textbook number of faces, equally far apart" {
  Class { cell, symmetry, order } = crystal_classes()[each(0..32)]
  lattice = Lattice.new(cell) else panic("a real cell")
  normals = faces([7, 3, 2], cell, symmetry).map(face => lattice.normal(face))
  expect normals.size == order

  // The rest of the form looks the same from each of its faces.
  views = normals.map(from => normals.map(to => from.dot(to)).sorted_by(cosine => cosine))
  for view in views {
    for at, cosine in view { expect cosine.is_near(views[0][at], 1e-9) }
  }
}
