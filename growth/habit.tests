import ../geometry/symmetry { Axis }

const four_fold = Symmetry.rotation(Axis { line: [0, 0, 1], fold: 4 })

fn zircon(forms: [Indices]) -> Mineral {
  Mineral { cell: Cell { a: 6.6, b: 6.6, c: 5.98 }, symmetry: [four_fold, :center], forms }
}

test "each form gets all of its faces, in lowest terms" {
  habit = Habit.new(zircon([[2, 0, 0], [1, 0, 1], [0, 0, -7]]))
  expect habit.forms.map(form => form.faces.size) == [4, 8, 2]
  expect habit.walls([5, 6, 7]).last() == Wall { indices: [0, 0, 1], reach: 7 }
}

test "faces that don't enclose a solid are refused" {
  expect Habit.new(zircon([])) fails :open_shape
  expect Habit.new(zircon([[1, 0, 0], [1, 1, 0]])) fails :open_shape
  expect Habit.new(Mineral { ..zircon([[1, 0, 1]]), symmetry: [four_fold] }) fails :open_shape
}

test "a needle with the steepest faces is still closed" {
  expect Habit.new(zircon([[1000, 999, 1]])) succeeds
}

test "a refusal says which part is at fault" {
  expect Habit.new(zircon([[1, 0, 1], [0, 0, 0]])) fails :no_direction(1)
  expect Habit.new(zircon([[1, 0, 1], [1, 0, 0], [0, -2, 2]])) fails :repeated_form(2)

  good = zircon([[1, 0, 1]])
  expect Habit.new(Mineral { ..good, cell: Cell { a: 1.0, b: 1.0, c: 0.0 } }) fails :flat_cell
  expect Habit.new(Mineral {
    ..good,
    symmetry: [:center, :mirror([1, 0, 1])],
  }) fails :misfit_symmetry(1)

  hexagonal = Mineral {
    cell: Cell { a: 1.0, b: 1.0, c: 1.0, gamma: 120.0 },
    symmetry: [:rotation(Axis { line: [0, 0, 1], fold: 6 })],
    forms: [[1000, 1, 1]],
  }

  expect Habit.new(hexagonal) fails :index_too_large(0)
}

test "a face that misses the solid is pulled in to touch it" {
  habit = Habit.new(zircon([[1, 0, 0], [0, 0, 1], [1, 2, 3]]))
  expect habit.tighten([10, 20, 1000]) == [10, 20, 90]
  expect habit.tighten([10, 20, 89]) == [10, 20, 89]
  expect habit.tighten([10, 0, 89]) is none
}

type Distance = Int where 0 <= it <= 40

test "tightening keeps every corner, and goes as far as it can" (distances: [Distance; 4]) {
  habit = Habit.new(zircon([[1, 0, 0], [1, 1, 0], [1, 0, 1], [3, 1, 2]]))
  loose: List<Reach> = distances.map(distance => distance)
  corners = Set.of(mesh.build(habit.walls(loose)).corners)
  tight = habit.tighten(loose) else {
    expect corners.is_empty()
    return
  }

  expect Set.of(mesh.build(habit.walls(tight)).corners) == corners
  for wall in habit.walls(tight.map(reach => reach - 1)) {
    expect corners.any(corner => wall.side_of(corner) is :outside)
  }
}
