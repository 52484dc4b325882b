//! Runs the library at sizes beyond a real exhibit's. Pass `--nocapture` to see the times.

use exhibit::minerals::fluorite;
use std::time::Instant;
use stet_crystal::{Crystal, Fluid, Mineral, Vector};

const SLANT: Vector = Vector {
    x: 0.3,
    y: 0.5,
    z: 0.8,
};

fn timed<T>(what: &str, work: impl FnOnce() -> T) -> T {
    let start = Instant::now();
    let result = work();
    println!("{what}: {:.2?}", start.elapsed());
    result
}

/// Grows for `frames` frames, with a new label on each, and then dissolves a little.
/// Returns the number of faces, and of bands in a slice, from before it dissolves.
fn run(name: &str, mineral: &Mineral, frames: i64) -> (usize, usize) {
    let mut crystal = Crystal::new(mineral, 0.1, -1).unwrap();
    let mut fluid = Fluid {
        label: 0,
        saturation: 2.0,
        rates: vec![0.01; mineral.forms.len()],
    };
    timed(&format!("{name}, {frames} steps"), || {
        for frame in 0..frames {
            fluid.label = frame;
            crystal.advance(&fluid, 1.0 / 60.0).unwrap();
        }
    });
    let shape = timed(&format!("{name}, shape"), || crystal.shape().unwrap());
    let slice = timed(&format!("{name}, slice"), || crystal.slice(&SLANT, 0.0));
    assert_eq!(
        shape.corners.len() + shape.faces.len(),
        shape.edges.len() + 2
    );

    fluid.saturation = 0.0;
    fluid.rates[1] *= 50.0;
    timed(&format!("{name}, dissolving step"), || {
        crystal.advance(&fluid, frames as f64 / 60_000.0).unwrap()
    });
    let etched = timed(&format!("{name}, etched shape"), || crystal.shape());
    let faces = etched.unwrap().faces;
    let face = faces.iter().find(|f| f.bands.len() > 1).unwrap();
    let along = timed(&format!("{name}, slice in a face"), || {
        crystal.slice(&face.normal, face.distance).unwrap()
    });
    assert_eq!(along.bands, face.bands);

    (shape.faces.len(), slice.unwrap().bands.len())
}

#[test]
fn an_ordinary_crystal() {
    assert_eq!(run("26 faces", &fluorite(), 100), (26, 101));
}

#[test]
fn an_hour_with_a_new_band_on_every_frame() {
    assert_eq!(run("an hour", &fluorite(), 216_000), (26, 216_001));
}

#[test]
fn nearly_a_thousand_faces() {
    let mut mineral = fluorite();
    for h in [7, 11] {
        for k in 2..=5 {
            mineral.forms.extend((1..k).map(|l| [h, k, l]));
        }
    }
    assert_eq!(run("986 faces", &mineral, 100), (986, 101));
}
