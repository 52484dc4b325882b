//! The minerals on show.

use stet_crystal::{Axis, Cell, Mineral, Symmetry};

fn axis(line: [i64; 3], fold: i64) -> Symmetry {
    Symmetry::Rotation(Axis { line, fold })
}

/// Its forms are the cube, the octahedron and the rhombic dodecahedron.
pub fn fluorite() -> Mineral {
    Mineral {
        cell: Cell::with_defaults(5.463, 5.463, 5.463),
        symmetry: vec![axis([0, 0, 1], 4), axis([1, 1, 1], 3), Symmetry::Center],
        forms: vec![[1, 0, 0], [1, 1, 1], [1, 1, 0]],
    }
}

/// Its forms are the prism, and the major and minor rhombohedra that make its tips.
pub fn quartz() -> Mineral {
    Mineral {
        cell: Cell {
            gamma: 120.0,
            ..Cell::with_defaults(4.913, 4.913, 5.405)
        },
        symmetry: vec![axis([0, 0, 1], 3), axis([1, 0, 0], 2)],
        forms: vec![[1, 0, 0], [1, 0, 1], [0, 1, 1]],
    }
}
