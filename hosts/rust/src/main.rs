//! Grows the crystals on show, and prints them as an SVG.

use exhibit::{drawing, stories};

fn main() -> Result<(), Box<dyn std::error::Error>> {
    print!("{}", drawing::gallery(&stories::all())?);
    Ok(())
}
