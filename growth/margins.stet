// The words that claims use for what the margin may do to the surface. Nothing here runs.

part of surface

// Returns the reach that's the margin farther in.
pub spec fn less_margin(habit: Habit, reach: [Reach]) -> [Reach] {
  require reach.size == habit.forms.size

  range_list(0, reach.size).map(at => max(reach[at] - habit.forms[at].margin_steps, -max_reach))
}

// Whether the surface is nowhere outside a solid, and nowhere more than the margin inside it.
spec fn is_just_inside(habit: Habit, surface: [Reach], solid: [Reach]) -> Bool {
  require solid.size == habit.forms.size

  holds(solid, surface) and habit.covers(surface, less_margin(habit, solid))
}

// What holds between steps: the surface is tight, and within the margin of the faces' progress on
// either side. A face that has vanished may be farther behind, since a sharp corner moves farther
// than its faces do.
pub spec fn tracks_progress(habit: Habit, surface: [Reach], progress: [Reach]) -> Bool {
  habit.is_tight(surface)
    and surface.size == habit.forms.size
    and progress.size == surface.size
    and is_just_inside(habit, surface, outermost(progress, surface))
    and habit.is_bounded(outermost(progress, surface))
    and every at, form in habit.forms { surface[at] <= progress[at] + form.margin_steps }
}

// A crystal whose faces the rates have taken from `progress` to `moved`.
pub spec data Push { habit: Habit, history: History, progress: List<Reach>, moved: List<Reach> }

// Whether the step may leave this surface and progress. The surface is where the faces all end up,
// or within the margin of that, and a weak fluid leaves no film.
pub spec fn Push.may_end_at(
  self,
  surface: [Reach],
  progress: [Reach],
  is_dissolving: Bool,
) -> Bool {
  before = @history.reach()
  any standing: List<Reach> {
    @lets_stand(standing) and @habit.has_inside(standing) and any to: List<Reach> {
      to.size == @habit.forms.size and @habit.is_tightened(standing, to) and {
        travel = Travel { from: outermost(@progress, before), to }
        is_just_inside(@habit, surface, to)
          and (not is_dissolving
            or leaves_no_film(@habit, @history, travel.deepest_shown(@habit, before), surface))
          and progress == shared(@moved, to)
      }
    }
  }
}

// Whether nothing would be left that's deeper than the margin.
pub spec fn Push.may_leave_nothing(self) -> Bool {
  any standing: List<Reach> {
    @lets_stand(standing)
      and (not @habit.has_inside(standing) or any to: List<Reach> {
        to.size == @habit.forms.size
          and @habit.is_tightened(standing, to)
          and not @habit.has_inside(less_margin(@habit, to))
      })
  }
}

// Whether the crystal would come within the margin of the size limit.
pub spec fn Push.goes_too_far(self) -> Bool {
  any standing: List<Reach> {
    @lets_stand(standing) and reaches_limit(@habit.walls_at(standing))
  }
}

spec fn Push.lets_stand(self, standing: [Reach]) -> Bool {
  @history.reach().size == @habit.forms.size
    and @progress.size == @habit.forms.size
    and @moved.size == @habit.forms.size
    and stands_for(@habit, @history.reach(), @progress, @moved, standing)
}

// Whether faces that have gone from `progress` to `moved` may stand here. None is more than the
// margin farther out. One that's shown is only farther out if it already was, and isn't moving in.
spec fn stands_for(
  habit: Habit,
  surface: [Reach],
  progress: [Reach],
  moved: [Reach],
  standing: [Reach],
) -> Bool {
  require surface.size == habit.forms.size,
    progress.size == surface.size,
    moved.size == surface.size

  // What's left once they've dissolved doesn't have any film that was taken earlier.
  left = if holds(progress, moved) { shared(standing, surface) } else { standing }
  holds(standing, moved) and every at, form in habit.forms {
    has_stayed = standing[at] == surface[at] and moved[at] >= progress[at]
    standing[at] <= moved[at] + form.margin_steps
      and (standing[at] == moved[at] or has_stayed or not habit.has_face(left, at))
  }
}

spec fn Travel.starts_at(self, habit: Habit, surface: [Reach]) -> Bool {
  habit.is_tight(surface)
    and habit.is_tight(@to)
    and surface.size == habit.forms.size
    and @to.size == surface.size
    and is_just_inside(habit, surface, @from)
}

// Returns how deep dissolving may go. That's the margin farther in, for the faces that moved in.
spec fn Travel.deepest(self, habit: Habit) -> [Reach] {
  require @to.size == habit.forms.size

  range_list(0, @to.size)
    .map(at => if @to[at] < @from[at] { less_margin(habit, @to)[at] } else { @to[at] })
}

// Returns how deep the faces that are still shown may go, while the rest keep clear.
spec fn Travel.deepest_shown(self, habit: Habit, surface: [Reach]) -> [Reach] {
  require @to.size == habit.forms.size, surface.size == @to.size

  range_list(0, @to.size)
    .map(at => if habit.has_face(shared(surface, @to), at) { @deepest(habit)[at] } else { @to[at] })
}

// Whether dissolving to `surface` leaves no film of any layer. No face could get to where a band
// began by going on to `deepest`, and each layer that's left at all goes deeper than that.
spec fn leaves_no_film(habit: Habit, history: History, deepest: [Reach], surface: [Reach]) -> Bool {
  require deepest.size == surface.size, history.reach().size == surface.size

  every layer in history.layers {
    (every at in 0..surface.size { not (deepest[at] <= layer.reach[at] < surface[at]) })
      and (habit.has_inside(shared(layer.reach, deepest))
        or not habit.has_inside(shared(layer.reach, surface)))
  }
}
