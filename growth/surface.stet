// Puts the crystal's surface where its faces have got to, less any trace of a dissolved band.
//
// Times and rates are floats, so a face that should stop just where a band ends can stop a step
// short, and the film that's left would color all of it. So dissolving also takes what's left of a
// band within the margin. The faces' progress is counted without that, so slow changes add up.
//
// Only faces that are shown take a film. One that has vanished is never pushed into its corner.

must only panic explicitly

part proofs/films

import ../geometry/exact { Reach, Spot, max_reach }
import ./habit {
  Habit, hidden_stays_hidden, smaller_reach_is_inside, tight_is_least, tight_is_small,
}
import ./history { History, layers_nest }
import ./reaches { holds, outermost, overlap, shared }

// The faces' progress in one step.
pub data Travel { from: List<Reach>, to: List<Reach> } where from.size == to.size

// Whether the surface is tight, and at the faces' progress or within the margin behind it. A face
// that has vanished may be farther behind, since a sharp corner moves farther than its faces do.
pub spec fn keeps_up(habit: Habit, surface: [Reach], progress: [Reach]) -> Bool {
  habit.is_tight(surface)
    and surface.size == habit.forms.size
    and progress.size == surface.size
    and is_near(habit, surface, progress)
}

// Whether the surface is tight, and within the margin of the faces' progress on either side.
pub spec fn is_in_step(habit: Habit, surface: [Reach], progress: [Reach]) -> Bool {
  progress.size == surface.size
    and keeps_up(habit, surface, outermost(progress, surface))
    and habit.is_bounded(outermost(progress, surface))
    and every at, form in habit.forms { surface[at] <= progress[at] + form.margin_steps }
}

pub spec fn Travel.starts_at(self, habit: Habit, surface: [Reach]) -> Bool {
  keeps_up(habit, surface, @from) and habit.is_tight(@to) and @to.size == surface.size
}

// Returns the reach that's the margin farther in.
pub spec fn less_margin(habit: Habit, reach: [Reach]) -> [Reach] {
  require reach.size == habit.forms.size

  range_list(0, reach.size).map(at => max(reach[at] - habit.forms[at].margin_steps, -max_reach))
}

// Whether the surface is nowhere outside a solid, and nowhere more than the margin inside it.
pub spec fn is_near(habit: Habit, surface: [Reach], solid: [Reach]) -> Bool {
  require solid.size == habit.forms.size

  holds(solid, surface) and habit.covers(surface, less_margin(habit, solid))
}

// Returns how deep dissolving may go. That's the margin farther in, for the faces that moved in.
pub spec fn Travel.deepest(self, habit: Habit) -> [Reach] {
  require @to.size == habit.forms.size

  range_list(0, @to.size)
    .map(at => if @to[at] < @from[at] { less_margin(habit, @to)[at] } else { @to[at] })
}

// Returns how deep the faces that are still shown may go, while the rest keep clear.
pub spec fn Travel.deepest_shown(self, habit: Habit, surface: [Reach]) -> [Reach] {
  require @to.size == habit.forms.size, surface.size == @to.size

  range_list(0, @to.size)
    .map(at => if habit.has_face(shared(surface, @to), at) { @deepest(habit)[at] } else { @to[at] })
}

// Whether dissolving to `surface` leaves no film of any layer. No face could get to where a band
// began by going on to `deepest`, and each layer that's left at all goes deeper than that.
pub spec fn leaves_no_film(
  habit: Habit,
  history: History,
  deepest: [Reach],
  surface: [Reach],
) -> Bool {
  require deepest.size == surface.size, history.reach().size == surface.size

  every layer in history.layers {
    (every at in 0..surface.size { not (deepest[at] <= layer.reach[at] < surface[at]) })
      and (habit.has_inside(shared(layer.reach, deepest))
        or not habit.has_inside(shared(layer.reach, surface)))
  }
}

// Returns the tight reach of the surface after a step in a strong fluid.
pub fn Travel.grown(self, habit: Habit, surface: [Reach]) -> List<Reach> {
  proved require @starts_at(habit, surface), holds(@to, surface)

  claim habit.is_tight(result) and holds(result, surface) and is_near(habit, result, @to)
  claim if surface == @from { result == @to }
  claim every at in 0..surface.size {
    if @to[at] <= @from[at]
        and @to[at] <= surface[at] + habit.forms[at].margin_steps
        and habit.has_face(surface, at) {
      result[at] == surface[at]
    }
  }

  claim never panics

  // A face that stands still doesn't make up for a film that it lost. One that has vanished has to,
  // or its corner would leave it behind when the others do.
  reach: List<Reach> = List.filled_by(@to.size, form => {
    has_lost_film = surface[form] < @to[form] <= surface[form] + habit.forms[form].margin_steps
    is_still = @to[form] <= @from[form]
    if has_lost_film and is_still and habit.shows(surface, form) {
      surface[form]
    } else {
      @to[form]
    }
  })

  proof {
    smaller_reach_is_inside(habit, surface, reach)
    smaller_reach_is_inside(habit, reach, @to)
    smaller_reach_is_inside(habit, less_margin(habit, @to), reach)
  }

  tight = @tighten(habit, reach) else panic("a solid that grows keeps its volume")
  proof tight_is_least(habit, surface, tight)
  tight
}

// Returns the tight reach of the surface after a step in a weak fluid, or none if nothing is left.
pub fn Travel.dissolved(self, habit: Habit, history: History) -> List<Reach>? {
  spec spared = shared(history.reach(), @deepest(habit))

  proved require @starts_at(habit, history.reach())

  // It goes as far as the faces did, and no more than the margin farther.
  claim result is not none or not habit.has_inside(spared)
  claim if result is some(surface) {
    habit.is_tight(surface)
      and holds(history.reach(), surface)
      and holds(@to, surface)
      and habit.covers(surface, spared)
      and leaves_no_film(habit, history, @deepest_shown(habit, history.reach()), surface)
  }

  claim never panics

  deepest = @overshoot(habit, 10)
  near = @past_near_sides(deepest, history)
  far = @past_far_sides(habit, deepest, history, near)
  reach = @clear_of_vanished(habit, history.reach(), far)
  proof {
    smaller_reach_is_inside(habit, reach, history.reach())
    smaller_reach_is_inside(habit, spared, reach)
  }

  surface = @tighten(habit, reach)
  proof if surface is some(tight) {
    spec shown = @deepest_shown(habit, history.reach())
    if holds(far, reach) {
      less_leaves_no_film(habit, history, deepest, far, shown, tight)
    } else {
      deepest_leaves_no_film(habit, history, shown, tight)
    }
  }

  surface
}

// A face that has nearly come back to where a band began goes the rest of the way.
fn Travel.past_near_sides(self, deepest: [Reach], history: History) -> List<Reach> {
  proved require holds(@to, deepest), history.reach().size == @to.size

  claim holds(shared(history.reach(), @to), result)
    and holds(result, shared(history.reach(), deepest))
  claim every layer in history.layers {
    every at in 0..result.size { not (deepest[at] <= layer.reach[at] < result[at]) }
  }

  claim never panics

  var reach = overlap(history.reach(), @to)
  for form, limit in deepest {
    if history.boundary_from(form, limit) is some(start) { reach[form] = min(reach[form], start) }
  }

  reach
}

// A face can also come to the far side of a layer, or of the whole crystal. Then it goes on by as
// few tenths of the margin as will leave nothing of that layer.
fn Travel.past_far_sides(
  self,
  habit: Habit,
  deepest: [Reach],
  history: History,
  take reach: List<Reach>,
) -> List<Reach> {
  proved require @starts_at(habit, history.reach()),
    deepest == @deepest(habit),
    reach.size == @to.size

  claim holds(reach, result) and holds(result, shared(reach, deepest))
  claim every layer in history.layers {
    habit.has_inside(shared(layer.reach, deepest))
      or not habit.has_inside(shared(layer.reach, result))
  }

  claim never panics

  layers = history.layers
  lost = count_lost(habit, history, deepest)
  if lost > 0 {
    for tenths in 1..11 {
      invariant tenths <= 10 or holds(deepest, reach)

      proof shares_are_nested(habit, history, reach)
      if not habit.has_volume(overlap(layers[lost - 1].reach, reach)) { break }
      reach = overlap(reach, @overshoot(habit, tenths))
    }

    proof {
      if holds(deepest, reach) {
        less_shares_less(habit, layers[lost - 1].reach, reach, deepest)
      }
    }
  }

  reach
}

// Taking a film mustn't bring back a face that has vanished. So the faces that are shown go on by
// as few tenths of the margin as will take each corner that `wanted` would have cut off.
fn Travel.clear_of_vanished(self, habit: Habit, surface: [Reach], wanted: [Reach]) -> List<Reach> {
  spec spared = shared(surface, @deepest(habit))

  proved require @starts_at(habit, surface)
  proved require holds(shared(surface, @to), wanted), holds(wanted, spared)

  claim holds(shared(surface, @to), result) and holds(result, spared)
  claim holds(wanted, result) or holds(@deepest_shown(habit, surface), result)
  claim every form in 0..surface.size {
    if not habit.has_face(shared(surface, @to), form) { not habit.has_face(result, form) }
  }

  claim never panics

  // Nearly every step takes no film.
  exact = overlap(surface, @to)
  if wanted == exact { return exact }

  proof smaller_reach_is_inside(habit, exact, @to)
  count = exact.size
  is_shown = List.filled_by(count, form => habit.shows(exact, form))
  for tenths in 0..11 {
    ahead = overlap(wanted, @overshoot(habit, tenths))
    reach: List<Reach> =
      List.filled_by(count, form => if is_shown[form] { ahead[form] } else { wanted[form] })
    if every form in 0..count { is_shown[form] or not habit.shows(reach, form) } { return reach }
  }

  // Some corner is more than the margin from being taken, so it stays for now.
  deepest = overlap(exact, @overshoot(habit, 10))
  reach: List<Reach> =
    List.filled_by(count, form => if is_shown[form] { deepest[form] } else { exact[form] })
  prove every form in 0..count { is_shown[form] or not habit.has_face(reach, form) } by {
    if not is_shown[form] { hidden_stays_hidden(habit, reach, exact, form) }
  }

  reach
}

// Returns how many of the inner layers share no volume with a solid. The search is written out,
// since the prover can't follow partition_point through a test that builds lists.
fn count_lost(habit: Habit, history: History, reach: [Reach]) -> Size {
  proved require habit.is_tight(history.reach()),
    history.reach().size == habit.forms.size,
    reach.size == habit.forms.size

  claim result <= history.layers.size
  claim every at, layer in history.layers {
    habit.has_inside(shared(layer.reach, reach)) == (at >= result)
  }

  claim never panics

  proof shares_are_nested(habit, history, reach)
  layers = history.layers
  var low = 0, high = layers.size
  while low < high {
    invariant low == 0 or not habit.has_inside(shared(layers[low - 1].reach, reach))
    invariant high == layers.size or habit.has_inside(shared(layers[high].reach, reach))

    middle = (low + high) / 2
    if habit.has_volume(overlap(layers[middle].reach, reach)) {
      high = middle
    } else {
      low = middle + 1
    }
  }

  low
}

// Returns where the faces that moved in would be if they went on by some tenths of the margin.
fn Travel.overshoot(self, habit: Habit, tenths: Int) -> List<Reach> {
  proved require habit.is_tight(@to), @to.size == habit.forms.size, 0 <= tenths <= 10

  claim holds(@to, result) and holds(result, @deepest(habit))
  claim if tenths == 10 { result == @deepest(habit) }
  claim never panics

  proof tight_is_small(habit, @to)
  List.filled_by(@to.size, form => {
    extra = habit.forms[form].margin_steps * tenths / 10
    if @to[form] < @from[form] { @to[form] - extra } else { @to[form] }
  })
}

// The surface is nearly always at `to`, and then there's no work to do.
fn Travel.tighten(self, habit: Habit, reach: [Reach]) -> List<Reach>? {
  proved require habit.is_tight(@to), habit.is_bounded(reach)

  claim (result is not none) == habit.has_inside(reach)
  claim if result is some(tight) { habit.is_tightened(reach, tight) }
  claim never panics

  if reach == @to { @to } else { habit.tighten(reach) }
}
