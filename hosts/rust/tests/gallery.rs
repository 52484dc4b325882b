//! Checks that the crystals on show do what their captions say.

use exhibit::stories::{self, Story};
use std::{collections::BTreeSet, process::Command};
use stet_crystal::{Crystal, Piece};

/// Returns what `look` sees after each chapter.
fn watch<T>(story: &Story, look: impl Fn(&Crystal) -> T) -> Vec<T> {
    let mut crystal = story.seed().unwrap();
    let mut seen = Vec::new();
    for chapter in &story.chapters {
        chapter.play(&mut crystal).unwrap();
        seen.push(look(&crystal));
    }
    seen
}

#[test]
fn fluorite_goes_from_an_octahedron_to_a_cube_and_loses_its_corners() {
    let faces = watch(&stories::all()[0], |c| c.shape().unwrap().faces.len());
    assert_eq!(faces, [8, 14, 6, 26]);
}

#[test]
fn new_quartz_covers_what_was_left_without_changing_it() {
    let story = &stories::all()[1];
    let slices = watch(story, |c| c.slice(&story.slice_normal, 0.0).unwrap().bands);
    assert_eq!(slices[1][4..], slices[0][..]);
    assert_ne!(slices[2], slices[1]);
    assert_eq!(slices[3][3..], slices[2][..]);
}

/// Returns the pieces that one form has in a story's slice.
fn pieces_of(form: usize, story: &Story, crystal: &Crystal) -> Vec<Piece> {
    let slice = crystal.sector_slice(&story.slice_normal, story.slice_distance);
    let mut pieces = slice.unwrap().pieces;
    pieces.retain(|p| p.sector.as_ref().is_some_and(|s| s.form as usize == form));
    pieces
}

#[test]
fn ametrine_has_three_purple_sectors_and_three_gold_ones() {
    let story = &stories::all()[2];
    for (form, is_purple) in [(1, true), (2, false)] {
        for pieces in watch(story, |c| pieces_of(form, story, c)) {
            let faces = pieces.iter().map(|p| p.sector.as_ref().unwrap().indices);
            assert_eq!(faces.collect::<BTreeSet<_>>().len(), 3);
            for piece in &pieces {
                let color = stories::color_of(piece, &story.tints.unwrap());
                assert_eq!(color & 255 > color >> 16, is_purple);
            }
        }
    }
}

#[test]
fn the_tracks_of_fluorites_vanished_faces_end_in_points_and_stay() {
    let story = &stories::all()[3];
    let faces = watch(story, |c| c.shape().unwrap().faces.len());
    assert_eq!(faces, [14, 14, 6, 6]);

    let tracks = watch(story, |c| pieces_of(1, story, c));
    let tips = tracks[2].iter().filter(|piece| piece.outline.len() == 3);
    assert_eq!(tips.count(), 4);
    assert_eq!(tracks[3], tracks[2]);
}

#[test]
fn the_program_prints_an_svg() {
    let output = Command::new(env!("CARGO_BIN_EXE_exhibit")).output();
    let output = output.unwrap();
    let svg = String::from_utf8(output.stdout).unwrap();
    assert!(output.status.success());
    assert!(svg.starts_with("<svg") && svg.ends_with("</svg>\n"));
    assert!(svg.matches("<polygon").count() > 100 && !svg.contains("NaN"));
}
