// Keeps rounding from bringing back a face that has vanished.
//
// Each form moves by whole steps, so a corner can get a few steps ahead of a faster face that waits
// there. Such a face is held clear of the corner until it has fallen behind by more than the
// margin. Its progress is counted without that, so one that's really slower still comes back.

must only panic explicitly

import ../geometry/exact { Reach, max_reach }
import ./habit { Habit, hidden_stays_hidden }
import ./reaches { holds, outermost, overlap, shared }
import ./surface { is_in_step }

// Whether faces that have gone from `from` to `moved` may stand here. None is more than the margin
// farther out. One that's shown is only farther out if it already was, and isn't moving in.
pub spec fn stands_for(
  habit: Habit,
  surface: [Reach],
  from: [Reach],
  moved: [Reach],
  standing: [Reach],
) -> Bool {
  require surface.size == habit.forms.size, from.size == surface.size, moved.size == surface.size

  // What's left once they've dissolved doesn't have any film that was taken earlier.
  left = if holds(from, moved) { shared(standing, surface) } else { standing }
  holds(standing, moved) and every at, form in habit.forms {
    has_stayed = standing[at] == surface[at] and moved[at] >= from[at]
    standing[at] <= moved[at] + form.margin_steps
      and (standing[at] == moved[at] or has_stayed or not habit.has_face(left, at))
  }
}

// Returns where the faces stand once their progress has gone from `from` to `moved`.
pub fn hold_clear(
  habit: Habit,
  surface: [Reach],
  from: [Reach],
  moved: [Reach],
  is_growing: Bool,
) -> List<Reach> {
  proved require is_in_step(habit, surface, from)
  proved require if is_growing { holds(moved, from) } else { holds(from, moved) }

  claim stands_for(habit, surface, from, moved, result)
  claim if is_growing {
    holds(result, outermost(from, surface))
  } else {
    holds(outermost(from, surface), result)
  }

  claim never panics

  // A face that was held ahead of its progress stays there, unless it's moving in.
  due: List<Reach> = List.filled_by(moved.size, form => {
    if moved[form] < from[form] { moved[form] } else { max(moved[form], surface[form]) }
  })

  held: List<Reach> = List.filled_by(moved.size, form => {
    farthest = if is_growing { max_reach } else { max(from[form], surface[form]) }
    clear = min(moved[form] + habit.forms[form].margin_steps, farthest)
    if habit.shows(surface, form) { due[form] } else { clear }
  })

  // One that shows even when it's held has really come back. Dissolving can't show it on a film
  // that has already been taken.
  left = if is_growing { copy held } else { overlap(held, surface) }
  standing: List<Reach> = List.filled_by(moved.size, form => {
    if held[form] == due[form] or habit.shows(left, form) { due[form] } else { held[form] }
  })

  spec after = if holds(from, moved) { shared(standing, surface) } else { standing }
  prove every form in 0..moved.size {
    standing[form] == due[form] or not habit.has_face(after, form)
  } by {
    if standing[form] != due[form] {
      hidden_stays_hidden(
        habit,
        after,
        if is_growing and holds(from, moved) { surface } else { left },
        form,
      )
    }
  }

  standing
}
