// All of a crystal's material, with the conditions that each part grew under.

must only panic explicitly

import ../geometry/exact { Reach }
import ./fluid { Fluid }
import ./history { History, Layer }
import ./reaches { holds }
import ./sectors { Sectors }

// The history has the bands, and the sectors say which face grew each part.
pub type Body { pub readonly history: History, pub readonly sectors: Sectors }
  // They fill the same solid, and give each point the same label.
  claim @sectors.agrees_with(@history)

pub fn Body.new(seed: Layer) -> Body {
  claim result.history.layers == [seed]

  Body { history: History.new(seed), sectors: Sectors.new(seed) }
}

// Returns where the faces stand now.
pub fn Body.surface(self) -> [Reach] { @history.reach() }

// Extends the crystal to a new surface, which its faces got to in this fluid.
pub fn Body.grow(edit self, fluid: Fluid, take surface: List<Reach>) {
  proved require holds(surface, @surface()), fluid.rates.size == surface.size

  claim @surface() == surface
  claim never panics

  @history.grow(Layer { tag: fluid.label, reach: surface })
  @sectors.grow(fluid, @history.reach())
}

// Cuts the crystal back to a new surface, and forgets all that was outside it.
pub fn Body.dissolve(edit self, surface: [Reach]) {
  proved require holds(@surface(), surface)

  claim @surface() == surface
  claim never panics

  @history.dissolve(surface)
  @sectors.dissolve(surface)
}
