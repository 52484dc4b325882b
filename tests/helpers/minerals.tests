// The minerals that the tests grow.

import ../../geometry/exact { Indices }
import ../../geometry/lattice { Cell }
import ../../geometry/symmetry { Axis, Symmetry }
import ../../growth/habit { Mineral }

fn axis(line: Indices, fold: Int) -> Symmetry { :rotation(Axis { line, fold }) }

// Its forms are the cube and the octahedron.
pub const fluorite = Mineral {
  cell: Cell { a: 5.463, b: 5.463, c: 5.463 },
  symmetry: [axis([0, 0, 1], 4), axis([1, 1, 1], 3), :center],
  forms: [[1, 0, 0], [1, 1, 1]],
}

pub const cube = Mineral { ..fluorite, forms: [[1, 0, 0]] }

// Each form is a tetrahedron, whose tips are three times as far out as its faces.
pub const sphalerite = Mineral {
  ..fluorite,
  symmetry: [:rotoinversion(Axis { line: [0, 0, 1], fold: 4 }), fluorite.symmetry[1]],
  forms: [[1, 1, 1], [-1, -1, -1]],
}

pub const quartz = Mineral {
  cell: Cell { a: 4.913, b: 4.913, c: 5.405, gamma: 120.0 },
  symmetry: [axis([0, 0, 1], 3), axis([1, 0, 0], 2)],
  forms: [[1, 0, 0], [1, 0, 1], [0, 1, 1], [5, 1, 1]],
}

// Its forms are the prism and the two rhombohedra, which are mirror images.
pub const plain_quartz = Mineral { ..quartz, forms: [[1, 0, 0], [1, 0, 1], [0, 1, 1]] }

pub const pyrite = Mineral {
  cell: Cell { a: 5.417, b: 5.417, c: 5.417 },
  symmetry: [axis([0, 0, 1], 2), axis([1, 1, 1], 3), :center],
  forms: [[2, 1, 0]],
}

pub const calcite = Mineral {
  cell: Cell { a: 4.99, b: 4.99, c: 17.06, gamma: 120.0 },
  symmetry: [axis([0, 0, 1], 3), axis([1, 0, 0], 2), :center],
  forms: [[1, 0, 4]],
}

// Its two ends differ, so it can dissolve from one of them.
pub const tourmaline = Mineral {
  cell: Cell { a: 15.84, b: 15.84, c: 7.1, gamma: 120.0 },
  symmetry: [axis([0, 0, 1], 3), :mirror([1, 1, 0])],
  forms: [[1, 0, 0], [1, 1, 0], [1, 0, 1], [0, 0, -1]],
}

// It has no right angles, and its only symmetry is a center.
pub const kyanite = Mineral {
  cell: Cell { a: 7.126, b: 7.852, c: 5.572, alpha: 89.99, beta: 101.11, gamma: 106.03 },
  symmetry: [:center],
  forms: [[1, 0, 0], [0, 1, 0], [0, 0, 1], [1, -1, 0]],
}

// Its three pairs of faces move separately.
pub const box = Mineral {
  cell: Cell { a: 4.0, b: 3.0, c: 5.0 },
  symmetry: [:mirror([1, 0, 0]), :mirror([0, 1, 0]), :mirror([0, 0, 1])],
  forms: [[1, 0, 0], [0, 1, 0], [0, 0, 1]],
}

// The normal of (110) is (0.6, 0.8, 0).
pub const beveled_box = Mineral { ..box, forms: box.forms + [[1, 1, 0]] }
