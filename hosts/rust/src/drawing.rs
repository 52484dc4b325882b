//! Draws the stories as one SVG, with each crystal above a slice through it.

use crate::stories::{color_of, Story};
use std::error::Error;
use stet_crystal::{Band, Crystal, Piece, Vector};

const PANEL: f64 = 240.0;
const ROW: f64 = 2.0 * PANEL + 80.0;
const PIXELS_PER_MM: f64 = 13.0;

const fn vector(x: f64, y: f64, z: f64) -> Vector {
    Vector { x, y, z }
}

// The camera looks slightly down at the crystal, and the light is over its left shoulder.
const EYE: Vector = vector(0.8660, 0.4038, 0.2948);
const RIGHT: Vector = vector(-0.4226, 0.9063, 0.0);
const UP: Vector = vector(-0.2672, -0.1246, 0.9556);
const LIGHT: Vector = vector(0.75, -0.2, 0.63);

fn dot(a: Vector, b: Vector) -> f64 {
    a.x * b.x + a.y * b.y + a.z * b.z
}

/// Lays space flat, with the seed's center at (x, y) on the page.
struct View {
    x: f64,
    y: f64,
    right: Vector,
    up: Vector,
}

impl View {
    fn polygon(&self, outline: &[Vector], style: &str) -> String {
        let points: Vec<String> = outline
            .iter()
            .map(|&point| {
                let x = self.x + dot(point, self.right) * PIXELS_PER_MM;
                let y = self.y - dot(point, self.up) * PIXELS_PER_MM;
                format!("{x:.2},{y:.2}")
            })
            .collect();
        format!("<polygon points='{}' {style}/>\n", points.join(" "))
    }
}

fn fill(color: i64, brightness: f64) -> String {
    let [red, green, blue] = [16, 8, 0].map(|shift| (color >> shift & 255) as f64 * brightness);
    format!("fill='rgb({red:.0},{green:.0},{blue:.0})'")
}

fn text(x: f64, y: f64, size: u32, words: &str) -> String {
    format!("<text x='{x}' y='{y}' font-size='{size}' fill='#e8e6f0'>{words}</text>\n")
}

fn draw_bands(view: &View, bands: &[Band], brightness: f64) -> String {
    let draw = |band: &Band| view.polygon(&band.outline, &fill(band.label, brightness));
    bands.iter().map(draw).collect()
}

/// Pieces only touch, so smoothing their edges would let the background show between them.
fn draw_pieces(view: &View, pieces: &[Piece], tints: &[i64; 3], brightness: f64) -> String {
    let draw = |piece: &Piece| {
        let style = fill(color_of(piece, tints), brightness) + " shape-rendering='crispEdges'";
        view.polygon(&piece.outline, &style)
    };
    pieces.iter().map(draw).collect()
}

/// The solid is convex, so the faces that look toward the camera never hide each other.
fn draw_shape(story: &Story, crystal: &Crystal, x: f64, y: f64) -> Result<String, Box<dyn Error>> {
    let (right, up) = (RIGHT, UP);
    let view = View { x, y, right, up };
    let shape = crystal.shape()?;
    let mut svg = String::new();
    for (face, sectors) in shape.faces.iter().zip(crystal.face_sectors()?) {
        if dot(face.normal, EYE) <= 0.0 {
            continue;
        }
        let brightness = 0.72 + 0.28 * dot(face.normal, LIGHT);
        svg += &match &story.tints {
            Some(tints) => draw_pieces(&view, &sectors.pieces, tints, brightness),
            None => draw_bands(&view, &face.bands, brightness),
        };
        let outline: Vec<Vector> = face.corners.iter().map(|&at| shape.corners[at]).collect();
        svg += &view.polygon(&outline, "fill='none' stroke='#fff' stroke-width='0.6'");
    }
    Ok(svg)
}

fn draw_slice(story: &Story, crystal: &Crystal, x: f64, y: f64) -> Result<String, Box<dyn Error>> {
    let view = |right, up| View { x, y, right, up };
    let (normal, distance) = (&story.slice_normal, story.slice_distance);
    Ok(if let Some(tints) = &story.tints {
        let slice = crystal.sector_slice(normal, distance)?;
        draw_pieces(&view(slice.right, slice.up), &slice.pieces, tints, 1.0)
    } else {
        let slice = crystal.slice(normal, distance)?;
        draw_bands(&view(slice.right, slice.up), &slice.bands, 1.0)
    })
}

pub fn gallery(stories: &[Story]) -> Result<String, Box<dyn Error>> {
    let columns = stories.iter().map(|story| story.chapters.len()).max();
    let width = PANEL * columns.unwrap_or(0) as f64;
    let height = ROW * stories.len() as f64;
    let mut svg = format!(
        "<svg xmlns='http://www.w3.org/2000/svg' width='{width}' height='{height}' \
         font-family='sans-serif' text-anchor='middle' stroke-linejoin='round'>\n\
         <rect width='{width}' height='{height}' fill='#17151f'/>\n"
    );
    for (row, story) in stories.iter().enumerate() {
        let top = ROW * row as f64;
        svg += &text(width / 2.0, top + 34.0, 20, story.title);
        let mut crystal = story.seed()?;
        for (column, chapter) in story.chapters.iter().enumerate() {
            chapter.play(&mut crystal)?;
            let x = PANEL * (column as f64 + 0.5);
            svg += &text(x, top + 64.0, 14, chapter.caption);
            svg += &draw_shape(story, &crystal, x, top + 75.0 + PANEL * 0.5)?;
            svg += &draw_slice(story, &crystal, x, top + 75.0 + PANEL * 1.5)?;
        }
    }
    Ok(svg + "</svg>\n")
}
