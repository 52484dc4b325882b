// Remembers which face grew each part of a crystal.
//
// While the rates stay the same, every face moves in proportion, whatever the saturation does. So
// the rates, and where the faces began, say which of them passes any point last. That's all that's
// kept, and nothing here depends on how the time was divided into steps.

must only panic explicitly

import ../geometry/exact { Reach }
import ./fluid { Fluid }
import ./history { History, Layer, holds }

// A stretch of unbroken growth, with one label and the same rates.
pub data Spell {
  label: Int,
  // The bits of each form's rate. Unlike floats, these are only equal if they're the same.
  rate_bits: List<u64>,
  // Where the faces stood when it began.
  origin: List<Reach>,
}

pub fn Spell.rate(self, form: Size) -> F64 { F64.from_bits(@rate_bits[form]) }

// What laid down some part of the crystal. The seed has just its label.
pub type Source = seed(Int) | spell(Spell)

pub fn Source.label(self) -> Int {
  match self {
    :seed(label) => label
    :spell(spell) => spell.label
  }
}

// This is kept apart from the bands, so that they stay few however often the rates change.
pub type Sectors {
  // It has a layer for each spell, and forgets one that has dissolved as it would a band.
  pub readonly sources: History<Source>,
  // The spell that's under way, which may not have moved a face yet.
  pub readonly current: Spell?,
}

pub fn Sectors.new(seed: Layer) -> Sectors {
  first = Layer { label: Source.seed(seed.label), reach: seed.reach }
  Sectors { sources: History.new(first), current: none }
}

// Extends the crystal to a new reach, which its faces got to in this fluid.
pub fn Sectors.grow(edit self, fluid: Fluid, reach: [Reach]) {
  proved require holds(reach, @sources.reach())

  spell = @spell_in(fluid)
  @sources.grow(Layer { label: Source.spell(spell), reach })
  @current = spell
}

// Returns the spell that's under way if this fluid carries it on, or else a new one.
pub fn Sectors.spell_in(self, fluid: Fluid) -> Spell {
  rate_bits = fluid.rates.map(rate => rate.abs().bits())  // A rate may be -0.
  if @current is some(spell) and spell.label == fluid.label and spell.rate_bits == rate_bits {
    return spell
  }

  Spell { label: fluid.label, rate_bits, origin: @sources.reach() }
}

// Cuts the crystal back to a new reach. Whatever grows next starts from there.
pub fn Sectors.dissolve(edit self, reach: [Reach]) {
  proved require holds(@sources.reach(), reach)

  @sources.dissolve(reach)
  @current = none
}
