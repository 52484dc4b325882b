// Grows and dissolves crystals for the tests.

import ../../crystal { Crystal }
import ../../growth/fluid { Fluid }
import ../../growth/habit { Mineral }
import ./minerals { beveled_box, box, cube, fluorite }

// In these two fluids, each face moves at just its rate.
pub fn growing(label: Int, rates: [F64]) -> Fluid { Fluid { label, saturation: 2.0, rates } }

pub fn dissolving(rates: [F64]) -> Fluid { Fluid { label: -1, saturation: 0.0, rates } }

// Divides the time into equal frames, and takes a step for each.
pub fn play(edit crystal: Crystal, fluid: Fluid, seconds: F64, frames: Int) {
  for _ in 0..frames { crystal.advance(fluid, seconds / F64(frames)) }
}

// Returns a seed with the label 0, which has grown a band with the label 1.
pub fn grown(mineral: Mineral, radius: F64, rates: [F64], seconds: F64) -> Crystal {
  var crystal = Crystal.new(mineral, radius, 0)
  crystal.advance(growing(1, rates), seconds)
  crystal
}

// A cube whose faces are 2 mm from its center.
pub fn fluorite_cube() -> Crystal { grown(fluorite, 1.0, [1.0, 9.0], 1.0) }

// Lengths in millimeters, and whether each is more than the margin.
pub const gaps = [(1e-6, true), (1.2e-8, true), (0.8e-8, false), (2e-9, false), (0.0, false)]

// Cubes that are 1, 2 and 3 mm from the center, with those numbers as their labels.
pub fn nested_cubes() -> Crystal {
  var crystal = Crystal.new(cube, 1.0, 1)
  for label in [2, 2, 3, 3] { crystal.advance(growing(label, [1.0]), 0.5) }
  crystal
}

// It's grown for a second, in one step or in frames whose saturation goes up and down.
pub fn even_box(is_in_frames: Bool) -> Crystal {
  if not is_in_frames { return grown(box, 1.0, [1.0, 1.0, 1.0], 1.0) }

  var crystal = Crystal.new(box, 1.0, 0)
  for frame in 0..600 {
    saturation = if frame % 2 == 0 { 1.5 } else { 2.5 }
    crystal.advance(Fluid { label: 1, saturation, rates: [1.0, 1.0, 1.0] }, 1.0 / 600.0)
  }

  crystal
}

// Its (110) faces vanished after 2 of its 3 seconds.
pub fn tapered_box() -> Crystal { grown(beveled_box, 3.0, [1.0, 1.0, 1.0, 2.0], 3.0) }

// Its (100) faces have dissolved from 3 mm back to 2.
pub fn etched_box() -> Crystal {
  var crystal = grown(box, 1.0, [1.0, 1.0, 1.0], 2.0)
  crystal.advance(dissolving([1.0, 0.0, 0.0]), 1.0)
  crystal
}

// Label 2 only grew on its ends, between two bands with label 1.
pub fn capped_box() -> Crystal {
  var crystal = even_box(false)
  crystal.advance(growing(2, [0.0, 0.0, 1.0]), 1.0)
  crystal.advance(growing(1, [1.0, 1.0, 1.0]), 1.0)
  crystal
}
