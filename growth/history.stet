// Remembers which conditions each part of a crystal grew under.

must only panic explicitly

import ../geometry/exact { Reach }
import ./reaches { holds, is_held_by }

// The solid as it was when some conditions ended, less whatever has dissolved since. The band that
// grew under those conditions is the part that no earlier layer holds.
pub data Layer<Tag: Equal = Int> { tag: Tag, reach: List<Reach> }

// The seed comes first, each layer holds those before it, and the last is the whole crystal. A tag
// is whatever tells one set of conditions from the next. For bands it's the fluid's label, and for
// sectors it's a whole spell.
pub type History<Tag: Equal + Copy + Owned = Int> { pub readonly layers: List<Layer<Tag>> }
  claim @layers.size > 0
  claim every layer in @layers { holds(@layers[@layers.size - 1].reach, layer.reach) }
  claim every at in 1..@layers.size { holds(@layers[at].reach, @layers[at - 1].reach) }
  // Every layer slows a slice, so none is kept that just repeats the one before.
  claim every at in 1..@layers.size {
    @layers[at].reach != @layers[at - 1].reach and @layers[at].tag != @layers[at - 1].tag
  }

// Returns the tag of the band that a point is in, or none if it's outside the crystal.
pub spec fn History.tag_at(self, point: [Int]) -> Tag? {
  at = try @layers.find_where(layer => holds(layer.reach, point))
  @layers[at].tag
}

// A point is in the band of the layer that holds it, if the layer before doesn't.
pub proof fn tag_between<Tag: Equal + Copy + Owned>(history: History<Tag>, at: Int, point: [Int]) {
  require 0 <= at < history.layers.size, holds(history.layers[at].reach, point)
  require at == 0 or not holds(history.layers[at - 1].reach, point)

  claim history.tag_at(point) == history.layers[at].tag

  prove every inner in 0..at {
    holds(history.layers[at - 1].reach, history.layers[inner].reach)
  }
}

pub proof fn layers_nest(history: History, inner: Int, outer: Int) {
  require 0 <= inner <= outer < history.layers.size
  decreases outer

  claim holds(history.layers[outer].reach, history.layers[inner].reach)

  if inner < outer { layers_nest(history, inner, outer - 1) }
}

pub fn History.new(seed: Layer<Tag>) -> History<Tag> {
  claim result.layers == [seed]

  History { layers: [seed] }
}

pub fn History.reach(self) -> [Reach] { @layers[@layers.size - 1].reach }

// Returns the least reach from `lowest` on at which some layer has this form's faces.
pub fn History.boundary_from(self, form: Size, lowest: Reach) -> Reach? {
  proved require form < @reach().size

  claim if result is some(start) { start >= lowest }
  claim every layer in @layers {
    layer.reach[form] < lowest or (result is some(start) and start <= layer.reach[form])
  }

  claim never panics

  prove every outer in 0..@layers.size {
    every inner in 0..outer { @layers[inner].reach[form] <= @layers[outer].reach[form] }
  }

  at = @layers.partition_point(layer => layer.reach_of(form) < lowest)
  @layers.get(at)?.reach_of(form)
}

pub inline fn Layer.reach_of(self, form: Size) -> Reach {
  @reach.get(form) else panic("each form has a reach")
}

// Extends the crystal to a new reach, with material of one tag.
pub fn History.grow(edit self, take added: Layer<Tag>) {
  proved require holds(added.reach, @reach())

  claim never panics
  claim @reach() == added.reach
  claim every point: List<Int> {
    @tag_at(point) == match (old self).tag_at(point) {
      some(tag) => some(tag)
      none => if holds(added.reach, point) { some(added.tag) } else { none }
    }
  }

  if not is_held_by(@reach(), added.reach) { panic("growth never pulls a face in") }
  if added.reach == @reach() { return }
  if @layers[@layers.size - 1].tag == added.tag {
    @layers[@layers.size - 1] = added
  } else {
    @layers.push(added)
  }
}

// Cuts the crystal back to a new reach, and forgets all that was outside it.
pub fn History.dissolve(edit self, reach: [Reach]) {
  proved require holds(@reach(), reach)

  claim never panics
  claim @reach() == reach
  claim every point: List<Int> {
    @tag_at(point) == if holds(reach, point) { (old self).tag_at(point) } else { none }
  }

  // Only the outer layers are cut. They're put back as if they were growing, which leaves out any
  // that no longer has a band of its own.
  spec before = self
  inner = @layers.find_last_where(layer => is_held_by(layer.reach, reach)) else 0
  outer = @layers.split_off(inner + 1)
  @layers[inner].cut_back(reach)

  // That only changed it if it's the seed, so the inner layers still give the tags that they did.
  prove inner == 0 or @layers[inner] == before.layers[inner]
  prove every at in 0..inner + 1 { holds(@reach(), @layers[at].reach) }
  prove every point: List<Int> {
    @tag_at(point) == if holds(@reach(), point) { before.tag_at(point) } else { none }
  }

  for done, layer in take outer {
    invariant @is_cut_from(before, inner + done, reach)

    var cut = layer
    cut.cut_back(reach)
    prove every point: List<Int> {
      if holds(cut.reach, point) { before.tag_at(point) == (@tag_at(point) else cut.tag) }
    } by {
      if holds(cut.reach, point) and not holds(@reach(), point) {
        tag_between(before, inner + done + 1, point)
      }
    }

    @grow(cut)
  }
}

// Whether this is what a reach leaves of another history, as far as one of its layers.
spec fn History.is_cut_from(self, whole: History<Tag>, last: Int, reach: [Reach]) -> Bool {
  require 0 <= last < whole.layers.size

  layer = whole.layers[last]
  is_cut_from(Layer { tag: layer.tag, reach: @reach() }, layer, reach) and every point: List<Int> {
    @tag_at(point) == if holds(@reach(), point) { whole.tag_at(point) } else { none }
  }
}

spec fn is_cut_from<Tag: Equal>(cut: Layer<Tag>, whole: Layer<Tag>, reach: [Reach]) -> Bool {
  cut.tag == whole.tag
    and cut.reach.size == reach.size
    and whole.reach.size == reach.size
    and every form in 0..reach.size { cut.reach[form] == min(whole.reach[form], reach[form]) }
}

fn Layer.cut_back(edit self, reach: [Reach]) {
  require @reach.size == reach.size

  claim is_cut_from(self, old self, reach)

  for form, limit in reach { @reach[form] = min(@reach[form], limit) }
}
