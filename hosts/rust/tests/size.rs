//! Runs the library at sizes beyond a real exhibit's. Pass `--nocapture` to see the times.

use exhibit::minerals::fluorite;
use std::time::Instant;
use stet_crystal::{Cell, Crystal, Face, Fluid, Mineral, Symmetry, Vector};

const SLANT: Vector = Vector {
    x: 0.3,
    y: 0.5,
    z: 0.8,
};

fn timed<T>(what: &str, work: impl FnOnce() -> T) -> T {
    let start = Instant::now();
    let result = work();
    println!("{what}: {:.2?}", start.elapsed());
    result
}

fn step(crystal: &mut Crystal, label: i64, saturation: f64, rates: &[f64], seconds: f64) {
    let fluid = Fluid {
        label,
        saturation,
        rates: rates.to_vec(),
    };
    crystal.advance(&fluid, seconds).unwrap();
}

/// Grows for `frames` frames, with a new label on each, and then dissolves a little.
/// Returns the number of faces, and of bands in a slice, from before it dissolves.
fn run(name: &str, mineral: &Mineral, frames: i64) -> (usize, usize) {
    let mut crystal = Crystal::new(mineral, 0.1, -1).unwrap();
    let mut fluid = Fluid {
        label: 0,
        saturation: 2.0,
        rates: vec![0.01; mineral.forms.len()],
    };
    timed(&format!("{name}, {frames} steps"), || {
        for frame in 0..frames {
            fluid.label = frame;
            crystal.advance(&fluid, 1.0 / 60.0).unwrap();
        }
    });
    let shape = timed(&format!("{name}, shape"), || crystal.shape().unwrap());
    let slice = timed(&format!("{name}, slice"), || crystal.slice(&SLANT, 0.0));
    assert_eq!(
        shape.corners.len() + shape.faces.len(),
        shape.edges.len() + 2
    );

    fluid.saturation = 0.0;
    fluid.rates[1] *= 50.0;
    timed(&format!("{name}, dissolving step"), || {
        crystal.advance(&fluid, frames as f64 / 60_000.0).unwrap()
    });
    let etched = timed(&format!("{name}, etched shape"), || crystal.shape());
    let faces = etched.unwrap().faces;
    let face = faces.iter().find(|f| f.bands.len() > 1).unwrap();
    let along = timed(&format!("{name}, slice in a face"), || {
        crystal.slice(&face.normal, face.distance).unwrap()
    });
    assert_eq!(along.bands, face.bands);
    look_at_models(name, &crystal, &faces);

    (shape.faces.len(), slice.unwrap().bands.len())
}

/// Asks for card models that leave out no form, the smallest one, and as many as can go.
fn look_at_models(name: &str, crystal: &Crystal, faces: &[Face]) {
    let smallest = faces.iter().map(|face| face.area).fold(f64::MAX, f64::min);
    let [all, most, fewest] = [0.0, smallest * 1.001, f64::MAX].map(|least_area| {
        let model = timed(&format!("{name}, card model for {least_area:.1e}"), || {
            crystal.card_model(least_area).unwrap()
        });
        assert_eq!(
            model.corners.len() + model.faces.len(),
            model.edges.len() + 2
        );
        model.faces.len()
    });
    assert!(all == faces.len() && most < all && fewest <= most);
}

#[test]
fn an_ordinary_crystal() {
    assert_eq!(run("26 faces", &fluorite(), 100), (26, 101));
}

#[test]
fn an_hour_with_a_new_band_on_every_frame() {
    assert_eq!(run("an hour", &fluorite(), 216_000), (26, 216_001));
}

fn with_986_faces() -> Mineral {
    let mut mineral = fluorite();
    for h in [7, 11] {
        for k in 2..=5 {
            mineral.forms.extend((1..k).map(|l| [h, k, l]));
        }
    }
    mineral
}

#[test]
fn nearly_a_thousand_faces() {
    assert_eq!(run("986 faces", &with_986_faces(), 100), (986, 101));
}

/// Grows under one label with other rates on every frame, and then dissolves the first form, which
/// bares many of those frames. The plain slice never has more than two bands.
fn run_slider(name: &str, mineral: &Mineral, frames: u32) {
    let mut crystal = Crystal::new(mineral, 1.0, 0).unwrap();
    let mut fluid = Fluid {
        label: 1,
        saturation: 2.0,
        rates: vec![0.0; mineral.forms.len()],
    };
    timed(&format!("{name}, {frames} steps"), || {
        for frame in 0..frames {
            for (form, rate) in fluid.rates.iter_mut().enumerate() {
                *rate = 0.1 + 0.01 * (f64::from(frame) / 50.0 + form as f64).sin();
            }
            crystal.advance(&fluid, 1.0 / 60.0).unwrap();
        }
    });
    look_at_sectors(name, &crystal);

    fluid.saturation = 0.0;
    fluid.rates[1..].fill(0.0);
    timed(&format!("{name}, dissolving step"), || {
        crystal.advance(&fluid, f64::from(frames) / 120.0).unwrap()
    });
    look_at_sectors(&format!("{name}, etched"), &crystal);
}

fn look_at_sectors(name: &str, crystal: &Crystal) {
    let shape = timed(&format!("{name}, shape"), || crystal.shape().unwrap());
    let plain = timed(&format!("{name}, slice"), || crystal.slice(&SLANT, 0.0));
    assert_eq!(plain.unwrap().bands.len(), 2);

    let slice = timed(&format!("{name}, sector slice"), || {
        crystal.sector_slice(&SLANT, 0.0).unwrap()
    });
    let faces = timed(&format!("{name}, face sectors"), || {
        crystal.face_sectors().unwrap()
    });
    let on_faces: usize = faces.iter().map(|face| face.pieces.len()).sum();
    println!("{name}, pieces: {} and {on_faces}", slice.pieces.len());
    assert_eq!(faces.len(), shape.faces.len());

    let volumes = timed(&format!("{name}, volumes"), || crystal.volumes().unwrap());
    let total: f64 = volumes.iter().map(|deposit| deposit.volume).sum();
    let whole: f64 = shape.faces.iter().map(|f| f.area * f.distance / 3.0).sum();
    assert!((total / whole - 1.0).abs() < 1e-9, "{total} of {whole}");
}

#[test]
fn a_minute_with_other_rates_on_every_frame() {
    run_slider("a minute's slider", &fluorite(), 3600);
}

#[test]
fn the_sectors_of_nearly_a_thousand_faces() {
    run_slider("986 faces' slider", &with_986_faces(), 10);
}

#[test]
fn ten_thousand_loops_leave_the_same_sectors_as_ten() {
    let axes = [[1, 0, 0], [0, 1, 0], [0, 0, 1]];
    let mineral = Mineral {
        cell: Cell::with_defaults(4.0, 3.0, 5.0),
        symmetry: axes.map(Symmetry::Mirror).to_vec(),
        forms: axes.to_vec(),
    };
    let mut crystal = Crystal::new(&mineral, 1.0, 0).unwrap();
    step(&mut crystal, 1, 2.0, &[0.0, 0.0, 1.0], 1.0);

    let [early, late] = [10, 10_000].map(|loops| {
        timed(&format!("{loops} loops"), || {
            for _ in 0..loops {
                step(&mut crystal, 1, 2.0, &[1.0, 1.0, 0.0], 1.0);
                step(&mut crystal, 1, 0.0, &[1.0, 0.0, 1.0], 1.0);
                step(&mut crystal, 1, 2.0, &[0.0, 0.0, 1.0], 1.0);
                step(&mut crystal, 1, 0.0, &[0.0, 1.0, 0.0], 1.0);
            }
        });
        timed(&format!("{loops} loops, all three answers"), || {
            let slice = crystal.sector_slice(&SLANT, 0.0).unwrap();
            (
                slice,
                crystal.face_sectors().unwrap(),
                crystal.volumes().unwrap(),
            )
        })
    });
    assert_eq!(early, late);
}

#[test]
fn a_cube_stays_a_cube_while_its_corners_dissolve_slowly_through_many_bands() {
    let mut mineral = fluorite();
    mineral.forms.truncate(2);
    let mut crystal = Crystal::new(&mineral, 1.0, 0).unwrap();
    for frame in 0..3600 {
        step(&mut crystal, 1 + frame % 2, 2.0, &[0.1, 0.1], 1.0 / 60.0);
    }
    step(&mut crystal, 3, 2.0, &[0.0, 10.0], 1.0);
    step(&mut crystal, -1, 0.0, &[1.0, 0.0], 3.0);

    for frame in 1..=60_000 {
        step(&mut crystal, -1, 0.999, &[0.1, 0.0], 1.0 / 60.0);
        // This has the shape's faces, without the cost of their bands.
        let faces = crystal.card_model(0.0).unwrap().faces;
        assert_eq!(faces.len(), 6, "on frame {frame}");
    }

    let faces = crystal.shape().unwrap().faces;
    assert_eq!(faces.len(), 6);
    assert!(faces.iter().all(|face| (face.area - 60.84).abs() < 0.00005));
}
