use stet_crystal::{Axis, Cell, Crystal, Fluid, Mineral, Symmetry, Vector};

fn main() -> Result<(), Box<dyn std::error::Error>> {
    let axis = |line, fold| Symmetry::Rotation(Axis { line, fold });
    let fluorite = Mineral {
        cell: Cell::with_defaults(5.463, 5.463, 5.463), // Its angles are 90 degrees.
        symmetry: vec![axis([0, 0, 1], 4), axis([1, 1, 1], 3), Symmetry::Center],
        forms: vec![[1, 0, 0], [1, 1, 1]], // These are the cube and the octahedron.
    };

    // A seed of 0.1 mm, labeled 0, spends 10 seconds in each of two fluids.
    let mut crystal = Crystal::new(&fluorite, 0.1, 0)?;
    for (label, rates) in [(1, vec![0.4, 0.2]), (2, vec![0.1, 0.8])] {
        crystal.advance(&Fluid { label, saturation: 1.5, rates }, 10.0)?;
        println!("Fluid {label} leaves {} faces.", crystal.shape()?.faces.len());
    }

    for band in crystal.slice(&Vector { x: 0.0, y: 0.0, z: 1.0 }, 0.0)?.bands {
        println!("Band {} has {} sides.", band.label, band.outline.len());
    }
    Ok(())
}
