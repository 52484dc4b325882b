// Why each part of a step gets what it needs from the part before.

part of surface

// A solid that has grown still has the old one's inside, which was clear of the limits.
proof fn moved_is_bounded(habit: Habit, surface: [Reach], progress: [Reach], moved: [Reach]) {
  require tracks_progress(habit, surface, progress)

  spec from = outermost(progress, surface)

  claim if holds(from, moved) { habit.is_bounded(moved) }
  claim if holds(moved, from) {
    habit.has_inside(moved) and any inner: Spot {
      encloses(habit.walls_at(moved), inner) and encloses(limits(), inner)
    }
  }

  if holds(from, moved) { smaller_reach_is_inside(habit, moved, from) }
  if holds(moved, from) {
    smaller_reach_is_inside(habit, surface, moved)
    inside_stays_inside(habit, surface, moved)

    // `is_within_limits` can only be trusted of a solid that's partly within them.
    prove every inner: Spot {
      if encloses(habit.walls_at(surface), inner) { encloses(limits(), inner) }
    }
  }
}

proof fn travel_is_ready(habit: Habit, surface: [Reach], travel: Travel, moved: [Reach]) {
  require habit.is_tight(surface), habit.is_bounded(travel.from)
  require is_just_inside(habit, surface, travel.from), habit.is_tightened(moved, travel.to)

  spec spared = shared(surface, travel.deepest(habit))

  claim travel.starts_at(habit, surface) and habit.is_bounded(travel.to)
  claim if holds(moved, travel.from) { holds(travel.to, surface) }
  claim if holds(travel.from, moved) { habit.covers(spared, less_margin(habit, travel.to)) }
  claim if holds(travel.from, moved) and habit.has_inside(less_margin(habit, travel.to)) {
    habit.has_inside(spared)
  }

  if holds(moved, travel.from) {
    smaller_reach_is_inside(habit, surface, moved)
    tight_is_least(habit, surface, travel.to)
  }

  if holds(travel.from, moved) {
    smaller_reach_is_inside(habit, less_margin(habit, travel.to), less_margin(habit, travel.from))
    smaller_reach_is_inside(habit, less_margin(habit, travel.to), travel.deepest(habit))
    in_both(habit, surface, travel.deepest(habit), spared, less_margin(habit, travel.to))
  }
}

// The next step starts no farther out than this one ended, so the surface is still near it.
proof fn next_is_ready(habit: Habit, surface: [Reach], progress: [Reach], to: [Reach]) {
  require habit.is_bounded(to),
    habit.is_tight(surface),
    is_just_inside(habit, surface, to),
    holds(to, progress)

  spec from = outermost(progress, surface)

  claim is_just_inside(habit, surface, from) and habit.is_bounded(from)

  smaller_reach_is_inside(habit, from, to)
  smaller_reach_is_inside(habit, less_margin(habit, from), less_margin(habit, to))
}
