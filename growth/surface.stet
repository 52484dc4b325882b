// Puts the crystal's surface where its faces have got to, less any trace of a dissolved band.
//
// Times and rates are floats, so a face that should stop just where a band ends can stop a step
// short, and the film that's left would color all of it. So dissolving also takes what's left of a
// band within the margin. The faces' progress is counted without that, so slow changes add up.

must only panic explicitly

import ../geometry/exact { Reach, max_reach }
import ./habit { Habit, margin }
import ./history { History }

// The faces' progress in one step. The surface is never outside `from`, and `to` is tight.
pub data Travel { from: List<Reach>, to: List<Reach> } where from.size == to.size

// Returns the tight reach of the surface after a step in a strong fluid.
pub fn Travel.grown(self, habit: Habit, surface: [Reach]) -> List<Reach> {
  if surface.size != @to.size { panic("each form has a reach") }

  // A face that stands still doesn't make up for a film that it lost.
  reach: List<Reach> = List.filled_by(@to.size, form => {
    if @to[form] > @from[form] { @to[form] } else { surface[form] }
  })

  @tighten(habit, reach) else panic("a solid that grows keeps its volume")
}

// Returns the tight reach of the surface after a step in a weak fluid, or none if nothing is left.
pub fn Travel.dissolved(self, habit: Habit, history: History) -> List<Reach>? {
  deepest = @overshoot(habit, margin)
  var reach = overlap(history.reach(), @to)
  if deepest.size != reach.size { panic("each form has a reach") }

  // A face that has nearly come back to where a band began goes the rest of the way.
  for form, limit in deepest {
    if history.boundary_from(form, limit) is some(start) { reach[form] = min(reach[form], start) }
  }

  // A face can also come to the far side of a layer, or of the whole crystal. Then it goes on by as
  // few tenths of the margin as will leave nothing of that layer.
  layers = history.layers
  lost = layers.partition_point(layer => not habit.has_volume(overlap(layer.reach, deepest)))
  if lost > 0 {
    for tenths in 1..=10 {
      if not habit.has_volume(overlap(layers[lost - 1].reach, reach)) { break }
      reach = overlap(reach, @overshoot(habit, margin * (F64(tenths) / 10.0)))
    }
  }

  @tighten(habit, reach)
}

// Returns where the next step starts from, which is within the margin of the new surface. Losing a
// film can take a corner in by more than that. A face that waits there has to follow it, or the
// next band that it grew would never quite dissolve.
pub fn Travel.next_start(self, habit: Habit, surface: [Reach]) -> List<Reach> {
  if surface == @to { return @to }

  farthest = List.filled_by(surface.size, form => shift(habit, form, surface[form], margin))
  overlap(@to, farthest)
}

// Returns where the faces that moved in would be if they went on for some more millimeters.
fn Travel.overshoot(self, habit: Habit, extra: F64) -> List<Reach> {
  List.filled_by(@to.size, form => {
    if @to[form] < @from[form] { shift(habit, form, @to[form], -extra) } else { @to[form] }
  })
}

// The surface is nearly always at `to`, and then there's no work to do.
fn Travel.tighten(self, habit: Habit, reach: [Reach]) -> List<Reach>? {
  if reach == @to { @to } else { habit.tighten(reach) }
}

// Moves a form's faces outward by the whole steps in some millimeters, up to the margin.
fn shift(habit: Habit, form: Size, reach: Reach, extra: F64) -> Reach {
  reach_per_mm = habit.forms.get(form)?.reach_per_mm else panic("each reach has a form")
  steps = (extra * reach_per_mm).to_int(-max_reach, max_reach) else panic("the margin is small")
  Reach.of(reach + steps) else panic("the solid is within the limits")
}

// Returns the reach of the part that two solids share.
fn overlap(first: [Reach], second: [Reach]) -> List<Reach> {
  if first.size != second.size { panic("each form has a reach") }

  List.filled_by(first.size, form => min(first[form], second[form]))
}
