//! The fluids that each crystal on show passes through.

use crate::minerals::{fluorite, quartz};
use std::error::Error;
use stet_crystal::{Crystal, Fluid, Mineral, Piece, Vector};

const FRAMES_PER_SECOND: u32 = 60;

/// The exhibit's labels are colors, written as 0xRRGGBB.
const SEED_COLOR: i64 = 0xf4f1ea;

pub struct Story {
    pub title: &'static str,
    pub mineral: Mineral,
    pub slice_normal: Vector,
    /// How far the slice is from the seed's center, in millimeters.
    pub slice_distance: f64,
    /// If there are any, each form's sectors take that color, and the bands only shade it.
    pub tints: Option<[i64; 3]>,
    pub chapters: Vec<Chapter>,
}

/// The fluid holds each of its colors for one second.
pub struct Chapter {
    pub caption: &'static str,
    saturation: f64,
    rates: [f64; 3],
    colors: &'static [i64],
}

impl Story {
    pub fn seed(&self) -> Result<Crystal, Box<dyn Error>> {
        Ok(Crystal::new(&self.mineral, 0.5, SEED_COLOR)?)
    }
}

/// Returns the color of a piece. Its label is a gray, which darkens its form's tint.
pub fn color_of(piece: &Piece, tints: &[i64; 3]) -> i64 {
    let Some(sector) = &piece.sector else {
        return piece.label;
    };
    let tint = tints[sector.form as usize];
    let channel = |shift: i64| (tint >> shift & 255) * (piece.label >> shift & 255) / 255;
    channel(16) << 16 | channel(8) << 8 | channel(0)
}

impl Chapter {
    /// Advances the crystal a frame at a time, as a live exhibit would.
    pub fn play(&self, crystal: &mut Crystal) -> Result<(), Box<dyn Error>> {
        for &label in self.colors {
            let fluid = Fluid {
                label,
                saturation: self.saturation,
                rates: self.rates.to_vec(),
            };
            for _ in 0..FRAMES_PER_SECOND {
                crystal.advance(&fluid, 1.0 / f64::from(FRAMES_PER_SECOND))?;
            }
        }
        Ok(())
    }
}

const GREENS: &[i64] = &[0x8fdcb0, 0x3fae7f, 0x8fdcb0];
const PURPLES: &[i64] = &[0x7a4bb8, 0xc3a3ea, 0x7a4bb8, 0xa77bdb];
const GOLDS: &[i64] = &[0xf6dc8a, 0xe8b44a, 0xf6dc8a];
const CLEARS: &[i64] = &[0xdfe8f2, 0xb4c6da, 0xdfe8f2];
const GRAYS: &[i64] = &[0xffffff, 0xe2e2e2];

/// Nothing grows in a weak fluid, so its label is never seen.
const COLORLESS: &[i64] = &[0, 0];

pub fn all() -> Vec<Story> {
    let chapter = |caption, saturation, rates, colors| Chapter {
        caption,
        saturation,
        rates,
        colors,
    };
    let toward = |x, y, z| Vector { x, y, z };
    vec![
        Story {
            title: "Fluorite: the slowest faces are the ones that stay",
            mineral: fluorite(),
            slice_normal: toward(0.0, 0.0, 1.0),
            slice_distance: 0.0,
            tints: None,
            chapters: vec![
                chapter("Hot: an octahedron", 2.0, [1.4, 0.6, 1.2], GREENS),
                chapter("Cooling: cube faces return", 2.0, [0.3, 0.55, 0.9], PURPLES),
                chapter("Cold: a cube", 2.0, [0.2, 1.9, 1.2], GOLDS),
                chapter("Weak: corners go first", 0.5, [0.1, 5.7, 3.2], COLORLESS),
            ],
        },
        Story {
            title: "Quartz: what dissolves never comes back",
            mineral: quartz(),
            slice_normal: toward(1.0, 0.0, 0.0),
            slice_distance: 0.0,
            tints: None,
            chapters: vec![
                chapter("Pure: a clear prism", 2.0, [0.3, 0.75, 0.85], CLEARS),
                chapter("With iron: amethyst", 2.0, [0.3, 0.45, 0.55], PURPLES),
                chapter("Weak: the tips dissolve", 0.5, [0.2, 1.2, 2.4], COLORLESS),
                chapter("Strong again: citrine", 2.0, [0.15, 0.55, 0.9], GOLDS),
            ],
        },
        Story {
            title: "Ametrine: one rhombohedron grows purple, and the other gold",
            mineral: quartz(),
            slice_normal: toward(0.0, 0.0, 1.0),
            slice_distance: 2.0,
            tints: Some([0xdfe8f2, 0x9560d6, 0xf2be4e]),
            chapters: vec![
                chapter("The cut crosses a tip", 2.0, [0.6, 0.8, 0.8], GRAYS),
                chapter("Six sectors, by turns", 2.0, [0.6, 0.8, 0.8], GRAYS),
                chapter("Slow purple faces widen", 2.0, [0.6, 0.55, 0.8], GRAYS),
                chapter("Weak: the sides bare them", 0.5, [2.2, 0.1, 0.1], COLORLESS),
            ],
        },
        Story {
            title: "Fluorite: a face that vanishes leaves a tapering track",
            mineral: fluorite(),
            slice_normal: toward(1.0, -1.0, 0.0),
            slice_distance: 0.0,
            tints: Some([0x9560d6, 0x5fcf9a, 0xf6dc8a]),
            chapters: vec![
                chapter(
                    "Green octahedron faces spread",
                    2.0,
                    [0.8, 0.75, 1.5],
                    GRAYS,
                ),
                chapter("They speed up, and narrow", 2.0, [0.45, 1.25, 1.5], GRAYS),
                chapter("They vanish at a point", 2.0, [0.45, 1.25, 1.5], GRAYS),
                chapter(
                    "The cube buries their tracks",
                    2.0,
                    [0.45, 1.25, 1.5],
                    GRAYS,
                ),
            ],
        },
    ]
}
