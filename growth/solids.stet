// The words that claims use to connect a reach with the solid that it describes. Nothing here runs.

part of habit

pub spec fn Habit.walls_at(self, reach: [Reach]) -> [Wall] {
  if reach.size == @forms.size { walls_of(@forms, reach, reach.size) } else { [] }
}

// Returns the walls of the first few forms.
spec fn walls_of(forms: [Form], reach: [Reach], count: Int) -> [Wall] {
  require 0 <= count <= forms.size, count <= reach.size

  claim every form in 0..count {
    every face in forms[form].faces { result.has(Wall { indices: face, reach: reach[form] }) }
  }

  claim every wall in result {
    any form in 0..count {
      wall.reach == reach[form] and forms[form].faces.has(wall.indices)
    }
  }

  if count == 0 { return [] }
  walls_of(forms, reach, count - 1) + forms[count - 1].walls_at(reach[count - 1])
}

spec fn Form.walls_at(self, reach: Reach) -> [Wall] {
  @faces.map(indices => Wall { indices, reach })
}

pub spec fn Habit.contains(self, reach: [Reach], spot: Spot) -> Bool {
  solid.contains(@walls_at(reach), spot)
}

// Whether a reach fits the habit, and all of its solid is within the limits.
pub spec fn Habit.is_bounded(self, reach: [Reach]) -> Bool {
  reach.size == @forms.size and solid.is_bounded(@walls_at(reach))
}

pub spec fn Habit.has_inside(self, reach: [Reach]) -> Bool { solid.has_inside(@walls_at(reach)) }

// Whether a form has some area on the solid. By symmetry, its first face can stand for the rest.
pub spec fn Habit.has_face(self, reach: [Reach], form: Int) -> Bool {
  require reach.size == @forms.size, 0 <= form < @forms.size

  mesh.has_area(@first_wall(reach, form), @walls_at(reach))
}

// Whether the solid has some volume, and no form could come in by a step without cutting it.
pub spec fn Habit.is_tight(self, reach: [Reach]) -> Bool {
  opaque

  @is_bounded(reach) and @has_inside(reach) and every at, form in @forms {
    any spot: Spot {
      @contains(reach, spot) and form.nearly_touches(reach[at], spot)
    }
  }
}

// Whether one of the form's faces is less than a step from a spot.
pub spec fn Form.nearly_touches(self, reach: Reach, spot: Spot) -> Bool {
  any indices in @faces { Wall { indices, reach }.excess(spot) > -spot.weight }
}

pub spec fn Form.contains(self, reach: Reach, spot: Spot) -> Bool {
  every indices in @faces { Wall { indices, reach }.excess(spot) <= 0 }
}

// Whether `tight` is the tight reach of the same solid as `reach`.
pub spec fn Habit.is_tightened(self, reach: [Reach], tight: [Reach]) -> Bool {
  holds(reach, tight)
    and @is_tight(tight)
    and every spot: Spot { @contains(tight, spot) == @contains(reach, spot) }
}

// Whether the first solid has all of the second.
pub spec fn Habit.covers(self, outer: [Reach], inner: [Reach]) -> Bool {
  every spot: Spot {
    if @contains(inner, spot) { @contains(outer, spot) }
  }
}

// Describes the material that's just behind a spot on a plane as a history does, by the least reach
// that takes it in.
pub spec fn Habit.place_behind(self, plane: Plane, spot: Spot) -> [Int] {
  opaque

  @forms.map(form => exact.least_reach_behind(form.faces, plane, spot))
}

// Comparing reaches gives the same answer as looking at the walls.
pub proof fn place_agrees_with_walls(habit: Habit, reach: [Reach], plane: Plane, spot: Spot) {
  require reach.size == habit.forms.size

  claim holds(reach, habit.place_behind(plane, spot))
    == not is_bare(plane, spot, habit.walls_at(reach))

  unfold habit.place_behind(plane, spot)
}
