//! A small stand-in for the museum's exhibit, which supplies the minerals and does the drawing.

pub mod drawing;
pub mod minerals;
pub mod stories;
