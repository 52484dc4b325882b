//! Calls the built library as the exhibit would.

use exhibit::minerals::{fluorite, quartz};
use stet_crystal::{stet, Axis, BadMineral, Crystal, CrystalNewFailure, Symmetry};

fn counts(crystal: &Crystal) -> (usize, usize, usize) {
    let shape = crystal.shape().unwrap();
    (shape.faces.len(), shape.edges.len(), shape.corners.len())
}

#[test]
fn a_seed_shows_every_face() {
    let seed = Crystal::new(&fluorite(), 0.1, 0).unwrap();
    assert_eq!(counts(&seed), (26, 72, 48));
}

#[test]
fn a_refused_mineral_says_why() {
    let mut mineral = quartz();
    mineral.symmetry.push(Symmetry::Rotation(Axis {
        line: [0, 0, 1],
        fold: 5,
    }));
    let Err(stet::Error::Failed(failure)) = Crystal::new(&mineral, 0.1, 0) else {
        panic!("a five-fold axis was accepted");
    };
    assert_eq!(failure.to_string(), "symmetry[2] doesn't fit the cell");
    assert!(matches!(
        failure,
        CrystalNewFailure::BadMineral(BadMineral::MisfitSymmetry(2))
    ));
}

#[test]
fn an_index_outside_its_range_is_rejected() {
    let mut mineral = fluorite();
    mineral.forms.push([1001, 1, 0]);
    let result = Crystal::new(&mineral, 0.1, 0);
    assert!(matches!(result, Err(stet::Error::Call(_))));
}
