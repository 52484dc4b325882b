// Remembers which face grew each part of a crystal.
//
// While the rates stay the same, every face moves in proportion, whatever the saturation does. So
// the rates, and where the faces began, say which of them passes any point last. That's all that's
// kept, and nothing here depends on how the time was divided into steps.

must only panic explicitly

import ../geometry/exact { Reach }
import ./fluid { Fluid }
import ./history { History, Layer, tag_between }
import ./reaches { holds }

// A stretch of unbroken growth, with one label and the same rates.
pub data Spell {
  label: Int,
  // The bits of each form's rate. Unlike floats, these are only equal if they're the same.
  rate_bits: List<u64>,
  // Where the faces stood when it began.
  origin: List<Reach>,
}

pub spec fn Spell.fits(self, form_count: Int) -> Bool {
  @rate_bits.size == form_count and @origin.size == form_count
}

pub fn Spell.rates(self) -> List<F64> { @rate_bits.map(bits => F64.from_bits(bits)) }

fn Spell.is_of(self, fluid: Fluid) -> Bool {
  @label == fluid.label and @rate_bits == bits_of(fluid.rates)
}

// A rate may be -0, which is the same as 0.
fn bits_of(rates: [F64]) -> List<u64> { rates.map(rate => rate.abs().bits()) }

// What laid down some part of the crystal. The seed has just its label.
pub type Source = seed(Int) | spell(Spell)

pub fn Source.label(self) -> Int {
  match self {
    :seed(label) => label
    :spell(spell) => spell.label
  }
}

// This is kept apart from the bands, so that they stay few however often the rates change.
pub type Sectors {
  // It has a layer for each spell, and forgets one that has dissolved as it would a band.
  pub readonly sources: History<Source>,
  // The spell that's under way, which may not have moved a face yet.
  pub readonly current: Spell?,
}
  // However it has been cut, a spell has all that's between its origin and any point of its own.
  // So it can be told from what's inside it by its origin alone.
  claim every point: List<Int> {
    if @sources.tag_at(point) is some(:spell(spell)) {
      not holds(spell.origin, point) and has_all_within(@sources, spell, point)
    }
  }
  claim if @current is some(spell) {
    holds(@sources.reach(), spell.origin) and has_all_within(@sources, spell, @sources.reach())
  }

// Whether a spell has each point that's beyond its origin, and no farther out than `outer`.
spec fn has_all_within(sources: History<Source>, spell: Spell, outer: [Int]) -> Bool {
  spell.fits(outer.size) and every point: List<Int> {
    if holds(outer, point) and not holds(spell.origin, point) {
      sources.tag_at(point) == Source.spell(spell)
    }
  }
}

// Each spell that's kept has a rate and an origin for every form.
pub proof fn spell_fits(sectors: Sectors, at: Int) {
  require 0 <= at < sectors.sources.layers.size

  spec layer = sectors.sources.layers[at]

  claim layer.reach.size == sectors.sources.reach().size
  claim if layer.tag is :spell(spell) { spell.fits(layer.reach.size) }

  tag_between(sectors.sources, at, layer.reach)
}

// Whether these fill the same solid as the bands, and give each point the same label.
pub spec fn Sectors.agrees_with(self, history: History) -> Bool {
  @sources.reach() == history.reach()
    and every point: List<Int> { history.tag_at(point) == @sources.tag_at(point)?.label() }
}

// Whether this is the spell that growth in a fluid belongs to. It's the one that's under way if the
// fluid carries that on, and otherwise it begins at the surface.
pub spec fn Sectors.leads_to(self, fluid: Fluid, spell: Spell) -> Bool {
  spell.is_of(fluid)
    and if @current is some(going) and going.is_of(fluid) {
      spell == going
    } else {
      spell.origin == @sources.reach()
    }
}

pub fn Sectors.new(seed: Layer) -> Sectors {
  claim result.sources.layers == [Layer { tag: Source.seed(seed.tag), reach: seed.reach }]
  claim result.current is none

  first = Layer { tag: Source.seed(seed.tag), reach: seed.reach }
  Sectors { sources: History.new(first), current: none }
}

// Extends the crystal to a new reach, which its faces got to in this fluid.
pub fn Sectors.grow(edit self, fluid: Fluid, reach: [Reach]) {
  proved require holds(reach, @sources.reach()), fluid.rates.size == reach.size

  claim @sources.reach() == reach
  claim @current is some(spell) and (old self).leads_to(fluid, spell) and every point: List<Int> {
    @sources.tag_at(point) == match (old @sources).tag_at(point) {
      some(source) => some(source)
      none => if holds(reach, point) { some(Source.spell(spell)) } else { none }
    }
  }

  claim never panics

  spell = @spell_in(fluid)
  @sources.grow(Layer { tag: Source.spell(spell), reach })
  @current = spell
}

fn Sectors.spell_in(self, fluid: Fluid) -> Spell {
  claim @leads_to(fluid, result)

  if @current is some(spell) and spell.is_of(fluid) { return spell }
  Spell { label: fluid.label, rate_bits: bits_of(fluid.rates), origin: @sources.reach() }
}

// Cuts the crystal back to a new reach. Whatever grows next starts from there.
pub fn Sectors.dissolve(edit self, reach: [Reach]) {
  proved require holds(@sources.reach(), reach)

  claim @sources.reach() == reach and @current is none
  claim every point: List<Int> {
    @sources.tag_at(point) == if holds(reach, point) { (old @sources).tag_at(point) } else { none }
  }

  claim never panics

  @sources.dissolve(reach)
  @current = none
}
