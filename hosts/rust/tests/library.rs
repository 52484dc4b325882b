//! Calls the built library as the exhibit would.

use exhibit::minerals::{fluorite, quartz};
use std::{sync::RwLock, thread};
use stet_crystal::{stet, Axis, BadMineral, BadStep, Crystal, CrystalNewFailure, Fluid, Symmetry};

fn counts(crystal: &Crystal) -> (usize, usize, usize) {
    let shape = crystal.shape().unwrap();
    (shape.faces.len(), shape.edges.len(), shape.corners.len())
}

#[test]
fn a_seed_shows_every_face() {
    let seed = Crystal::new(&fluorite(), 0.1, 0).unwrap();
    assert_eq!(counts(&seed), (26, 72, 48));
}

#[test]
fn a_refused_mineral_says_why() {
    let mut mineral = quartz();
    mineral.symmetry.push(Symmetry::Rotation(Axis {
        line: [0, 0, 1],
        fold: 5,
    }));
    let Err(stet::Error::Failed(failure)) = Crystal::new(&mineral, 0.1, 0) else {
        panic!("a five-fold axis was accepted");
    };
    assert_eq!(failure.to_string(), "symmetry[2] doesn't fit the cell");
    assert!(matches!(
        failure,
        CrystalNewFailure::BadMineral(BadMineral::MisfitSymmetry(2))
    ));
}

#[test]
fn an_index_outside_its_range_is_rejected() {
    let mut mineral = fluorite();
    mineral.forms.push([1001, 1, 0]);
    let result = Crystal::new(&mineral, 0.1, 0);
    assert!(matches!(result, Err(stet::Error::Call(_))));
}

fn cube_fluid() -> Fluid {
    Fluid {
        label: 1,
        saturation: 2.0,
        rates: vec![1.0, 2.0, 2.0],
    }
}

#[test]
fn a_crystal_is_still_usable_after_a_refused_step() {
    let mut crystal = Crystal::new(&fluorite(), 0.1, 0).unwrap();
    let before = crystal.shape().unwrap();
    let result = crystal.advance(&cube_fluid(), 1e9);
    assert!(matches!(
        result,
        Err(stet::Error::Failed(BadStep::TooLarge))
    ));
    assert_eq!(crystal.shape().unwrap(), before);

    crystal.advance(&cube_fluid(), 1.0).unwrap();
    assert_eq!(counts(&crystal), (6, 12, 8));
}

#[test]
fn a_card_model_is_a_blank_shape_and_a_bad_area_says_why() {
    let mut crystal = Crystal::new(&fluorite(), 1.0, 0).unwrap();
    let fluid = Fluid {
        rates: vec![1.0, 2.0, 1.6],
        ..cube_fluid()
    };
    crystal.advance(&fluid, 1.0).unwrap();
    let model = crystal.card_model(0.5).unwrap();
    assert_eq!(model.faces.len(), 18);
    assert!(model.faces.iter().all(|face| face.bands.is_empty()));

    let Err(stet::Error::Failed(failure)) = crystal.card_model(-1.0) else {
        panic!("a negative area was accepted");
    };
    assert_eq!(
        failure.to_string(),
        "the least area can't be -1 square millimeters"
    );
}

#[test]
fn several_threads_can_draw_while_one_grows() {
    let crystal = RwLock::new(Crystal::new(&fluorite(), 0.1, 0).unwrap());
    thread::scope(|scope| {
        for _ in 0..3 {
            scope.spawn(|| {
                for _ in 0..100 {
                    let (faces, edges, corners) = counts(&crystal.read().unwrap());
                    assert_eq!(faces + corners, edges + 2);
                    let model = crystal.read().unwrap().card_model(0.5).unwrap();
                    assert_eq!(
                        model.faces.len() + model.corners.len(),
                        model.edges.len() + 2
                    );
                }
            });
        }
        for _ in 0..100 {
            crystal
                .write()
                .unwrap()
                .advance(&cube_fluid(), 0.01)
                .unwrap();
        }
    });
    assert_eq!(counts(&crystal.read().unwrap()), (6, 12, 8));
}
