//! Checks that the crystals on show do what their captions say.

use exhibit::stories::{self, Story};
use std::process::Command;
use stet_crystal::Crystal;

/// Returns what `look` sees after each chapter.
fn watch<T>(story: &Story, look: impl Fn(&Crystal) -> T) -> Vec<T> {
    let mut crystal = story.seed().unwrap();
    let mut seen = Vec::new();
    for chapter in &story.chapters {
        chapter.play(&mut crystal).unwrap();
        seen.push(look(&crystal));
    }
    seen
}

#[test]
fn fluorite_goes_from_an_octahedron_to_a_cube_and_loses_its_corners() {
    let faces = watch(&stories::all()[0], |c| c.shape().unwrap().faces.len());
    assert_eq!(faces, [8, 14, 6, 26]);
}

#[test]
fn new_quartz_covers_what_was_left_without_changing_it() {
    let story = &stories::all()[1];
    let slices = watch(story, |c| c.slice(&story.slice_normal, 0.0).unwrap().bands);
    assert_eq!(slices[1][4..], slices[0][..]);
    assert_ne!(slices[2], slices[1]);
    assert_eq!(slices[3][3..], slices[2][..]);
}

#[test]
fn the_program_prints_an_svg() {
    let output = Command::new(env!("CARGO_BIN_EXE_exhibit")).output();
    let output = output.unwrap();
    let svg = String::from_utf8(output.stdout).unwrap();
    assert!(output.status.success());
    assert!(svg.starts_with("<svg") && svg.ends_with("</svg>\n"));
    assert!(svg.matches("<polygon").count() > 100 && !svg.contains("NaN"));
}
