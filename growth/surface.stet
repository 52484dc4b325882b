// Decides where the crystal's surface stands, once the rates have moved its faces.
//
// Times and rates are floats, and faces stand at whole steps, so rounding could do two kinds of
// harm. A face that should stop just where a band ends could stop short, and leave a *film* of that
// band to color all of it. And a corner could get ahead of a faster face that has vanished and
// waits there, which would bring that face back. The rule against both is this:
//
//   A miss within the margin is a tie. The faces that are shown go on to take a film, and those
//   that have vanished stay clear of their corners. Neither counts toward a face's progress, so
//   slow changes still add up.
//
// A step applies it in these passes.
//
//   Either way   `keep_vanished_clear`  Rounding mustn't bring back a vanished face.
//   Growing      `keep_films_off`       A still face mustn't grow back a film that it lost.
//   Dissolving   `find_films`           A film can be at a band's near side or its far one.
//                `take_films`           Only faces that are shown may move to take those.
//
// On the way, each face has these places.
//
//   `surface`    Where it really stands. One that has vanished touches its corner or edge.
//   `progress`   Where it would stand if there were no margin.
//   `moved`      Its progress, once this step's rates have been added.
//   `standing`   The same as `moved`, but held out from its corner if it has vanished.

must only panic explicitly

part margins, proofs/films, proofs/steps

import ../geometry/exact { Reach, Spot, max_reach }
import ../geometry/solid { encloses, limits, reaches_limit }
import ./fluid { BadStep }
import ./habit {
  Habit, hidden_stays_hidden, in_both, inside_stays_inside, smaller_reach_is_inside, tight_is_least,
  tight_is_small,
}
import ./history { History, layers_nest }
import ./reaches { holds, outermost, overlap, shared }

// Where a step leaves the faces.
pub data Outcome { surface: List<Reach>, progress: List<Reach> }

// How the faces go in one step, as if no film had ever been taken. `from` is the farther out of the
// progress and the surface, and `to` is `standing` with each vanished face pulled in to its corner.
// Comparing them tells which faces are moving in, and which stand still.
data Travel { from: List<Reach>, to: List<Reach> } where from.size == to.size

// How far faces have to go on to take a corner, or a layer's far side, depends on their angles. So
// it's found by trying a tenth of the margin at a time. That's a picometer, which is about as
// finely as faces are placed. Going the whole margin at once would take more than the film.
type Tenths = Int where 0 <= it <= whole_margin

const whole_margin = 10

// Returns where a step in a strong fluid leaves the faces.
pub fn after_growing(habit: Habit, history: History, progress: [Reach], moved: [Reach]) -> Outcome
    fails BadStep {
  spec push = Push { habit, history, progress, moved }

  proved require tracks_progress(habit, history.reach(), progress), holds(moved, progress)

  claim if succeeds {
    holds(result.surface, history.reach())
      and tracks_progress(habit, result.surface, result.progress)
      and push.may_end_at(result.surface, result.progress, is_dissolving: false)
  } else {
    fails :too_large and push.goes_too_far()
  }

  claim never panics

  surface = history.reach()
  standing = keep_vanished_clear(habit, surface, progress, moved, is_growing: true)
  if not habit.is_within_limits(standing) { fail :too_large }

  proof moved_is_bounded(habit, surface, progress, standing)
  to = habit.tighten(standing) else panic("a solid that grows keeps its volume")
  travel = Travel { from: outermost(progress, surface), to }
  proof travel_is_ready(habit, surface, travel, standing)
  next = Outcome {
    surface: travel.keep_films_off(habit, surface),
    progress: overlap(moved, travel.to),
  }

  proof next_is_ready(habit, next.surface, next.progress, travel.to)
  next
}

// Returns where a step in a weak fluid leaves the faces, or none if nothing is left.
pub fn after_dissolving(
  habit: Habit,
  history: History,
  progress: [Reach],
  moved: [Reach],
) -> Outcome? {
  spec push = Push { habit, history, progress, moved }

  proved require tracks_progress(habit, history.reach(), progress), holds(progress, moved)

  claim if result is some(next) {
    holds(history.reach(), next.surface)
      and tracks_progress(habit, next.surface, next.progress)
      and push.may_end_at(next.surface, next.progress, is_dissolving: true)
  } else {
    push.may_leave_nothing()
  }

  claim never panics

  surface = history.reach()
  standing = keep_vanished_clear(habit, surface, progress, moved, is_growing: false)
  proof moved_is_bounded(habit, surface, progress, standing)
  travel = Travel { from: outermost(progress, surface), to: try habit.tighten(standing) }
  proof travel_is_ready(habit, surface, travel, standing)
  next = Outcome {
    surface: try travel.dissolved(habit, history),
    progress: overlap(moved, travel.to),
  }

  proof next_is_ready(habit, next.surface, next.progress, travel.to)
  next
}

// Returns where the faces stand once they've moved. One that has vanished is held out by up to the
// margin, until it has fallen behind its corner by more than that.
fn keep_vanished_clear(
  habit: Habit,
  surface: [Reach],
  progress: [Reach],
  moved: [Reach],
  is_growing: Bool,
) -> List<Reach> {
  proved require tracks_progress(habit, surface, progress)
  proved require if is_growing { holds(moved, progress) } else { holds(progress, moved) }

  claim stands_for(habit, surface, progress, moved, result)
  claim if is_growing {
    holds(result, outermost(progress, surface))
  } else {
    holds(outermost(progress, surface), result)
  }

  claim never panics

  // A face that was held ahead of its progress stays there, unless it's moving in.
  due: List<Reach> = List.filled_by(moved.size, form => {
    if moved[form] < progress[form] { moved[form] } else { max(moved[form], surface[form]) }
  })

  held: List<Reach> = List.filled_by(moved.size, form => {
    farthest = if is_growing { max_reach } else { max(progress[form], surface[form]) }
    clear = min(moved[form] + habit.forms[form].margin_steps, farthest)
    if habit.shows(surface, form) { due[form] } else { clear }
  })

  // One that shows even when it's held has really come back. Dissolving can't show it on a film
  // that has already been taken.
  left = if is_growing { copy held } else { overlap(held, surface) }
  standing: List<Reach> = List.filled_by(moved.size, form => {
    if held[form] == due[form] or habit.shows(left, form) { due[form] } else { held[form] }
  })

  spec after = if holds(progress, moved) { shared(standing, surface) } else { standing }
  prove every form in 0..moved.size {
    standing[form] == due[form] or not habit.has_face(after, form)
  } by {
    if standing[form] != due[form] {
      hidden_stays_hidden(
        habit,
        after,
        if is_growing and holds(progress, moved) { surface } else { left },
        form,
      )
    }
  }

  standing
}

// Returns the tight reach of the surface after a step in a strong fluid. A face that moves makes up
// for any film that it lost, and one that's shown and stands still doesn't. One that has vanished
// always has to, or its corner would get ahead of it when the others do.
fn Travel.keep_films_off(self, habit: Habit, surface: [Reach]) -> List<Reach> {
  proved require @starts_at(habit, surface), holds(@to, surface)

  claim habit.is_tight(result) and holds(result, surface) and is_just_inside(habit, result, @to)
  claim if surface == @from { result == @to }
  claim every at in 0..surface.size {
    if @to[at] <= @from[at]
        and @to[at] <= surface[at] + habit.forms[at].margin_steps
        and habit.has_face(surface, at) {
      result[at] == surface[at]
    }
  }

  claim never panics

  reach: List<Reach> = List.filled_by(@to.size, form => {
    has_lost_film = surface[form] < @to[form] <= surface[form] + habit.forms[form].margin_steps
    is_still = @to[form] <= @from[form]
    if has_lost_film and is_still and habit.shows(surface, form) {
      surface[form]
    } else {
      @to[form]
    }
  })

  proof {
    smaller_reach_is_inside(habit, surface, reach)
    smaller_reach_is_inside(habit, reach, @to)
    smaller_reach_is_inside(habit, less_margin(habit, @to), reach)
  }

  tight = @tighten(habit, reach) else panic("a solid that grows keeps its volume")
  proof tight_is_least(habit, surface, tight)
  tight
}

// Returns the tight reach of the surface after a step in a weak fluid, or none if nothing is left.
fn Travel.dissolved(self, habit: Habit, history: History) -> List<Reach>? {
  spec spared = shared(history.reach(), @deepest(habit))

  proved require @starts_at(habit, history.reach())

  // It goes as far as the faces did, and no more than the margin farther.
  claim result is not none or not habit.has_inside(spared)
  claim if result is some(surface) {
    habit.is_tight(surface)
      and holds(history.reach(), surface)
      and holds(@to, surface)
      and habit.covers(surface, spared)
      and leaves_no_film(habit, history, @deepest_shown(habit, history.reach()), surface)
  }

  claim never panics

  wanted = @find_films(habit, history)
  reach = @take_films(habit, history.reach(), wanted)
  proof {
    smaller_reach_is_inside(habit, reach, history.reach())
    smaller_reach_is_inside(habit, spared, reach)
  }

  surface = @tighten(habit, reach)
  proof if surface is some(tight) {
    spec shown = @deepest_shown(habit, history.reach())
    if holds(wanted, reach) {
      less_leaves_no_film(habit, history, @deepest(habit), wanted, shown, tight)
    } else {
      deepest_leaves_no_film(habit, history, shown, tight)
    }
  }

  surface
}

// Returns the solid that's wanted, which is what the step leaves less any films. A band can end
// against any form, so this may be cut along one that has vanished. It isn't where the faces go.
fn Travel.find_films(self, habit: Habit, history: History) -> List<Reach> {
  proved require @starts_at(habit, history.reach())

  claim holds(shared(history.reach(), @to), result)
    and holds(result, shared(history.reach(), @deepest(habit)))
  claim leaves_no_film(habit, history, @deepest(habit), result)
  claim never panics

  deepest = @overshoot(habit, whole_margin)
  @without_far_films(habit, deepest, history, @without_near_films(deepest, history))
}

// A near film is what's left of a band just outside where it began, along the same form.
fn Travel.without_near_films(self, deepest: [Reach], history: History) -> List<Reach> {
  proved require holds(@to, deepest), history.reach().size == @to.size

  claim holds(shared(history.reach(), @to), result)
    and holds(result, shared(history.reach(), deepest))
  claim every layer in history.layers {
    every at in 0..result.size { not (deepest[at] <= layer.reach[at] < result[at]) }
  }

  claim never panics

  var reach = overlap(history.reach(), @to)
  for form, limit in deepest {
    if history.boundary_from(form, limit) is some(start) { reach[form] = min(reach[form], start) }
  }

  reach
}

// A far film is the last of a layer, or of the whole crystal, that's dissolving from its other
// side. The layers are nested, so cutting off the outermost of those takes the rest.
fn Travel.without_far_films(
  self,
  habit: Habit,
  deepest: [Reach],
  history: History,
  take reach: List<Reach>,
) -> List<Reach> {
  proved require @starts_at(habit, history.reach()),
    deepest == @deepest(habit),
    reach.size == @to.size

  claim holds(reach, result) and holds(result, shared(reach, deepest))
  claim every layer in history.layers {
    habit.has_inside(shared(layer.reach, deepest))
      or not habit.has_inside(shared(layer.reach, result))
  }

  claim never panics

  layers = history.layers
  lost = count_lost(habit, history, deepest)
  if lost > 0 {
    for tenths in 1..whole_margin + 1 {
      invariant tenths <= whole_margin or holds(deepest, reach)

      proof shares_are_nested(habit, history, reach)
      if not habit.has_volume(overlap(layers[lost - 1].reach, reach)) { break }
      reach = overlap(reach, @overshoot(habit, tenths))
    }

    proof {
      if holds(deepest, reach) {
        less_shares_less(habit, layers[lost - 1].reach, reach, deepest)
      }
    }
  }

  reach
}

// Returns how many of the inner layers share no volume with a solid. The search is written out,
// since the prover can't follow partition_point through a test that builds lists.
fn count_lost(habit: Habit, history: History, reach: [Reach]) -> Size {
  proved require habit.is_tight(history.reach()),
    history.reach().size == habit.forms.size,
    reach.size == habit.forms.size

  claim result <= history.layers.size
  claim every at, layer in history.layers {
    habit.has_inside(shared(layer.reach, reach)) == (at >= result)
  }

  claim never panics

  proof shares_are_nested(habit, history, reach)
  layers = history.layers
  var low = 0, high = layers.size
  while low < high {
    invariant low == 0 or not habit.has_inside(shared(layers[low - 1].reach, reach))
    invariant high == layers.size or habit.has_inside(shared(layers[high].reach, reach))

    middle = (low + high) / 2
    if habit.has_volume(overlap(layers[middle].reach, reach)) {
      high = middle
    } else {
      low = middle + 1
    }
  }

  low
}

// Returns where the faces go to leave no more than `wanted`. Those that are shown go on by as few
// tenths of the margin as will leave nothing for a vanished one to cut off, so corners stay sharp.
fn Travel.take_films(self, habit: Habit, surface: [Reach], wanted: [Reach]) -> List<Reach> {
  spec spared = shared(surface, @deepest(habit))

  proved require @starts_at(habit, surface)
  proved require holds(shared(surface, @to), wanted), holds(wanted, spared)

  claim holds(shared(surface, @to), result) and holds(result, spared)
  claim holds(wanted, result) or holds(@deepest_shown(habit, surface), result)
  claim every form in 0..surface.size {
    if not habit.has_face(shared(surface, @to), form) { not habit.has_face(result, form) }
  }

  claim never panics

  // Nearly every step takes no film.
  exact = overlap(surface, @to)
  if wanted == exact { return exact }

  proof smaller_reach_is_inside(habit, exact, @to)
  count = exact.size
  is_shown = List.filled_by(count, form => habit.shows(exact, form))
  for tenths in 0..whole_margin + 1 {
    // A vanished face is only set where it's wanted to see that it would cut nothing off there.
    ahead = overlap(wanted, @overshoot(habit, tenths))
    reach: List<Reach> =
      List.filled_by(count, form => if is_shown[form] { ahead[form] } else { wanted[form] })
    if every form in 0..count { is_shown[form] or not habit.shows(reach, form) } { return reach }
  }

  // Some corner is more than the margin from being taken, so it stays for now.
  deepest = overlap(exact, @overshoot(habit, whole_margin))
  reach: List<Reach> =
    List.filled_by(count, form => if is_shown[form] { deepest[form] } else { exact[form] })
  prove every form in 0..count { is_shown[form] or not habit.has_face(reach, form) } by {
    if not is_shown[form] { hidden_stays_hidden(habit, reach, exact, form) }
  }

  reach
}

// Returns where the faces that moved in would be if they went on by some tenths of the margin.
fn Travel.overshoot(self, habit: Habit, tenths: Tenths) -> List<Reach> {
  proved require habit.is_tight(@to), @to.size == habit.forms.size

  claim holds(@to, result) and holds(result, @deepest(habit))
  claim if tenths == whole_margin { result == @deepest(habit) }
  claim never panics

  proof tight_is_small(habit, @to)
  List.filled_by(@to.size, form => {
    extra = habit.forms[form].margin_steps * tenths / whole_margin
    if @to[form] < @from[form] { @to[form] - extra } else { @to[form] }
  })
}

// The surface is nearly always at `to`, and then there's no work to do.
fn Travel.tighten(self, habit: Habit, reach: [Reach]) -> List<Reach>? {
  proved require habit.is_tight(@to), habit.is_bounded(reach)

  claim (result is not none) == habit.has_inside(reach)
  claim if result is some(tight) { habit.is_tightened(reach, tight) }
  claim never panics

  if reach == @to { @to } else { habit.tighten(reach) }
}
