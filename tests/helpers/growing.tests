// Grows and dissolves crystals for the tests.

import ../../crystal { Crystal }
import ../../growth/fluid { Fluid }
import ../../growth/habit { Mineral }

pub fn grown(mineral: Mineral, radius: F64, rates: [F64], seconds: F64) -> Crystal {
  var crystal = Crystal.new(mineral, radius, 0)
  crystal.advance(Fluid { label: 1, saturation: 2.0, rates }, seconds)
  crystal
}
