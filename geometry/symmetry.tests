import ./lattice { Cell }

const cubic = Cell { a: 1.0, b: 1.0, c: 1.0 }
const hexagonal = Cell { a: 4.913, b: 4.913, c: 5.405, gamma: 120.0 }

fn axis(line: Indices, fold: Int) -> Symmetry { :rotation(Axis { line, fold }) }

fn transform(symmetry: Symmetry, cell: Cell) -> Transform? {
  Transform.new(symmetry, try Lattice.new(cell))
}

fn faces(face: Indices, cell: Cell, symmetry: [Symmetry]) -> List<Indices> {
  transforms = symmetry.map(each => transform(each, cell) else panic("it fits the cell"))
  (equivalent_faces(face, transforms) else []).sorted()
}

test "the forms of the cubic classes have their textbook numbers of faces" {
  three_fold = axis([1, 1, 1], 3)
  fluorite = [axis([0, 0, 1], 4), three_fold, Symmetry.center]
  pyrite = [axis([0, 0, 1], 2), three_fold, Symmetry.center]
  sphalerite = [Symmetry.rotoinversion(Axis { line: [0, 0, 1], fold: 4 }), three_fold]
  forms: [Indices; 5] = [[1, 0, 0], [1, 1, 1], [1, 1, 0], [2, 1, 0], [3, 2, 1]]
  expect forms.map(form => faces(form, cubic, fluorite).size) == [6, 8, 12, 24, 48]
  expect forms.map(form => faces(form, cubic, pyrite).size) == [6, 8, 12, 12, 24]
  expect forms.map(form => faces(form, cubic, sphalerite).size) == [6, 4, 12, 24, 24]
}

test "a six-fold axis makes a hexagonal prism" {
  expect faces([1, 0, 0], hexagonal, [axis([0, 0, 1], 6)])
    == [[-1, 0, 0], [-1, 1, 0], [0, -1, 0], [0, 1, 0], [1, -1, 0], [1, 0, 0]]
}

test "an axis is a line, and a mirror is a plane" {
  expect faces([1, 0, 1], hexagonal, [axis([1, 0, 0], 2)]) == [[1, -1, -1], [1, 0, 1]]
  expect faces([1, 0, 1], hexagonal, [Symmetry.mirror([1, 0, 0])]) == [[-1, 0, 1], [1, 0, 1]]
}

test "an operation that doesn't fit the cell is refused" {
  expect transform(axis([0, 0, 1], each(-4, 0, 3, 5, 6, 1_000_000)), cubic) is none
  expect transform(axis([0, 0, 1], 4), each(hexagonal, Cell { ..cubic, b: 1.01 })) is none
  expect transform(each(axis([0, 0, 0], 2), :mirror([0, 0, 0]), :mirror([1, 2, 0])), cubic) is none
}

test "a face whose images have too large an index is refused" {
  expect faces([500, 500, 1], hexagonal, [axis([0, 0, 1], 3)]).size == 3
  expect faces([500, 501, 1], hexagonal, [axis([0, 0, 1], 3)]).is_empty()
}
