// The inputs that are drawn for a test with parameters. A story is a list of steps.

import random
import vectors { vec3 }
import ../../crystal { Crystal }
import ../../geometry/exact { Indices }
import ../../geometry/lattice { Cell, Vector }
import ../../growth/fluid { Fluid }
import ../../growth/habit { Mineral }
import ./crystals { play }
import ./minerals { fluorite, kyanite, quartz, tourmaline }

pub const drawn_minerals = [fluorite, quartz, tourmaline, kyanite]

pub type Third = Int where 0 <= it <= 2
pub type Quarter = Int where 0 <= it <= 3
pub type Eighth = Int where 0 <= it <= 7

// A fluid, whose saturation is one of these.
const saturations = [1.5, 2.0, 0.875, 0.5]

pub data Step { label: Quarter, saturation: Quarter, rates: [Eighth; 4] }
pub type Steps = List<Step> where it.size <= 6

pub fn Step.fluid(self, mineral: Mineral) -> Fluid {
  Fluid {
    label: @label,
    saturation: saturations[@saturation],
    rates: @rates[..mineral.forms.size].map(rate => F64(rate) / 4.0),
  }
}

// Returns a seed that has spent a second in each step's fluid.
pub fn played(mineral: Mineral, radius: F64, steps: [Step], frames: Int = 1) -> Crystal {
  var crystal = Crystal.new(mineral, radius, 0)
  for step in steps { play(edit crystal, step.fluid(mineral), 1.0, frames) }
  crystal
}

// How many steps a chapter is taken in.
pub const frame_counts = [1, 7, 60]

// Like a step, but with rates that floats don't hold exactly, and taken in frames.
pub data Chapter { rates: [Eighth; 4], frames: Third }
pub type Chapters = List<Chapter> where 1 <= it.size <= 3

pub fn Chapter.play(self, edit crystal: Crystal, mineral: Mineral, label: Int, saturation: F64) {
  rates = @rates[..mineral.forms.size].map(rate => F64(rate) / 10.0)
  play(edit crystal, Fluid { label, saturation, rates }, 1.0, frame_counts[@frames])
}

pub fn scatter(edit rng: random.Rng, size: F64) -> Vector {
  vec3(rng.normal(), rng.normal(), rng.normal()) * size
}

pub type Scale = Int where -10 <= it <= 6
pub type Stretch = Int where 0 <= it <= 2
pub type Extras = List<Indices> where it.size <= 6

pub fn awkward_mineral(extras: Extras, stretch: Stretch) -> Mineral {
  var forms: List<Indices> = [[1, 0, 0], [0, 1, 0], [0, 0, 1], [-999, -1000, -1]]
  for [h, k, l] in extras {
    if h.gcd(k).gcd(l) == 1 { forms.push_unique([h, k, l]) }
  }

  cell = Cell { ..kyanite.cell, b: kyanite.cell.b * 20.0.powi(stretch) }
  Mineral { cell, symmetry: [], forms }
}
