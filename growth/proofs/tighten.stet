// Why pulling the hidden faces in to the corners of the others leaves the solid as it was.

part of habit

spec fn Habit.first_wall(self, reach: [Reach], form: Int) -> Wall {
  require reach.size == @forms.size, 0 <= form < @forms.size

  Wall { indices: @forms[form].faces[0], reach: reach[form] }
}

spec fn Habit.is_in_first_face(self, reach: [Reach], form: Int, spot: Spot) -> Bool {
  if reach.size != @forms.size or not (0 <= form < @forms.size) { return false }

  wall = @first_wall(reach, form)
  wall.excess(spot) == 0 and is_backed(wall.plane(), spot, @walls_at(reach))
}

spec fn Habit.shows_first_face(self, reach: [Reach], form: Int) -> Bool {
  any spot: Spot { @is_in_first_face(reach, form, spot) }
}

// Whether any wall that cuts into a form's first face cuts off one of the corners.
spec fn Habit.spans_first_face(self, corners: [Point], reach: [Reach], form: Int) -> Bool {
  every spot: Spot {
    if @is_in_first_face(reach, form, spot) {
      corners.size > 0 and every wall: Wall {
        if wall.excess(spot) > 0 {
          any corner in corners { wall.excess(corner.spot()) > 0 }
        }
      }
    }
  }
}

// Whether this is the least reach at which the form takes in all the corners.
spec fn Form.fits_around(self, reach: Reach, corners: [Point]) -> Bool {
  (every corner in corners { @contains(reach, corner.spot()) })
    and any corner in corners { @nearly_touches(reach, corner.spot()) }
}

spec fn is_reached(reach: Int, faces: [Indices], corners: [Point]) -> Bool {
  any face in faces {
    any corner in corners { corner.reach_along(face) == reach }
  }
}

spec fn takes_in(reach: Int, faces: [Indices], corners: [Point]) -> Bool {
  every face in faces {
    every corner in corners { corner.reach_along(face) <= reach }
  }
}

proof fn farthest_fits(form: Form, corners: [Point], farthest: Int) {
  require every corner in corners { corner.spot().is_within_limits() }
  require is_reached(farthest, form.faces, corners), takes_in(farthest, form.faces, corners)

  claim -max_reach <= farthest <= max_reach and form.fits_around(farthest, corners)

  prove every face in form.faces {
    every corner in corners { -max_reach <= corner.reach_along(face) <= max_reach }
  } by {
    height_is_small(face, corner.spot())
  }
}

proof fn height_is_small(face: Indices, spot: Spot) {
  require spot.is_within_limits()

  spec most = 3 * max_index * exact.max_coordinate

  claim -most * spot.weight <= height(face, spot) <= most * spot.weight
}

proof fn contains_by_form(habit: Habit, reach: [Reach]) {
  require reach.size == habit.forms.size

  claim every spot: Spot {
    habit.contains(reach, spot) == every at, form in habit.forms { form.contains(reach[at], spot) }
  }
}

pub proof fn center_is_inside(habit: Habit, reach: [Reach]) {
  require reach.size == habit.forms.size, every each in reach { each > 0 }

  spec center = Spot { x: 0, y: 0, z: 0, weight: 1 }

  claim encloses(habit.walls_at(reach), center) and encloses(solid.limits(), center)
}

// One pass of the first loop in `tighten`.
proof fn adds_first_face(
  habit: Habit,
  reach: [Reach],
  at: Int,
  face: Polygon,
  earlier: [Point],
  corners: [Point],
) {
  require habit.is_bounded(reach), 0 <= at < habit.forms.size
  require face.is_section(habit.first_wall(reach, at).plane(), habit.walls_at(reach))
  require corners == earlier + face.points()
  require every corner in earlier { habit.contains(reach, corner.spot()) }

  claim every corner in corners { habit.contains(reach, corner.spot()) }
  claim habit.spans_first_face(corners, reach, at)
  claim face.is_empty() or habit.forms[at].fits_around(reach[at], corners)
  claim every done in 0..at {
    if habit.spans_first_face(earlier, reach, done) { habit.spans_first_face(corners, reach, done) }
  }

  claim every done in 0..at {
    if habit.forms[done].fits_around(reach[done], earlier) {
      habit.forms[done].fits_around(reach[done], corners)
    }
  }

  contains_by_form(habit, reach)
  prove every corner in earlier { corners.has(corner) }
  prove every corner in face.points() {
    corners.has(corner) and habit.contains(reach, corner.spot())
  }

  prove every spot: Spot {
    if habit.is_in_first_face(reach, at, spot) { face.has(spot) }
  } by {
    prove habit.contains(reach, spot)
  }

  if not face.is_empty() {
    prove habit.forms[at].nearly_touches(reach[at], face.points()[0].spot())
  }
}

// Whether a spot has a twin in the first face of some form.
spec fn Habit.is_like_first_face(self, reach: [Reach], spot: Spot) -> Bool {
  any form in 0..@forms.size {
    any twin: Spot {
      @is_in_first_face(reach, form, twin) and @is_like(spot, twin)
    }
  }
}

proof fn foothold_is_like_first_face(habit: Habit, reach: [Reach], hold: Foothold, inner: Spot) {
  require reach.size == habit.forms.size, encloses(habit.walls_at(reach), inner)
  require habit.walls_at(reach).has(hold.wall), hold.is_clear(habit.walls_at(reach))

  claim habit.is_like_first_face(reach, hold.spot)

  prove every form in 0..reach.size {
    every at, face in habit.forms[form].faces {
      if hold.wall.indices == face and hold.wall.reach == reach[form] {
        habit.is_like_first_face(reach, hold.spot)
      }
    }
  } by {
    twin_on_first_face(habit, reach, form, at, hold.spot)
    prove every twin: Spot {
      if habit.is_on_face(reach, form, 0, twin) { habit.is_in_first_face(reach, form, twin) }
    } by {
      solid.clear_is_backed(
        Foothold { wall: habit.first_wall(reach, form), spot: twin },
        habit.walls_at(reach),
        inner,
      )
    }
  }
}

// A solid with any volume has a face, and so it has the first face of that form.
proof fn some_first_face_shows(habit: Habit, reach: [Reach]) {
  require habit.is_bounded(reach), habit.has_inside(reach)

  claim any form in 0..reach.size { habit.shows_first_face(reach, form) }

  walls = habit.walls_at(reach)
  prove not habit.contains(reach, Spot { x: exact.max_coordinate + 1, y: 0, z: 0, weight: 1 })
  wall = habit.first_wall(reach, 0)
  prove every inner: Spot {
    if encloses(walls, inner) {
      any form in 0..reach.size { habit.shows_first_face(reach, form) }
    }
  } by {
    hold = solid.way_out(walls, wall, inner, solid.beyond(wall, inner))
    foothold_is_like_first_face(habit, reach, hold, inner)
  }
}

// If a face cut into the solid, then going on straight out from there would lead to a spot on the
// surface that it cut off. That has a twin in a first face, which a face of the same form cuts off,
// and with it a corner.
proof fn cutting_takes_a_corner(
  habit: Habit,
  reach: [Reach],
  corners: [Point],
  form: Int,
  cut: Wall,
  spot: Spot,
) {
  require reach.size == habit.forms.size,
    every at in 0..reach.size { habit.spans_first_face(corners, reach, at) }
  require 0 <= form < reach.size, habit.forms[form].faces.has(cut.indices)
  require encloses(habit.walls_at(reach), spot), cut.excess(spot) > 0

  claim any corner in corners { not habit.forms[form].contains(cut.reach, corner.spot()) }

  wall = Wall { indices: cut.indices, reach: reach[form] }
  outer = solid.beyond(wall, spot)
  hold = solid.way_out(habit.walls_at(reach), wall, spot, outer)
  prove solid.is_inside_between(cut.reversed(), spot, outer)
  foothold_is_like_first_face(habit, reach, hold, spot)
  prove every twin: Spot {
    if habit.is_like(hold.spot, twin) { not habit.forms[form].contains(cut.reach, twin) }
  } by {
    if habit.forms[form].faces.first_where(
      face => height(face, twin) == height(cut.indices, hold.spot)
    ) is some(face) {
      same_excess(Wall { indices: face, reach: cut.reach }, twin, cut, hold.spot)
    }
  }
}

proof fn fitting_is_tight(habit: Habit, reach: [Reach], corners: [Point], tight: [Reach]) {
  require habit.is_bounded(reach), habit.has_inside(reach), tight.size == reach.size
  require every corner in corners { habit.contains(reach, corner.spot()) }
  require every at in 0..reach.size { habit.spans_first_face(corners, reach, at) }
  require every at, form in habit.forms { form.fits_around(tight[at], corners) }

  claim habit.is_tightened(reach, tight)

  walls = habit.walls_at(reach)
  contains_by_form(habit, reach)
  contains_by_form(habit, tight)
  prove every at in 0..reach.size { tight[at] <= reach[at] } by {
    prove every corner in corners {
      if habit.forms[at].nearly_touches(tight[at], corner.spot()) { tight[at] <= reach[at] }
    } by {
      touching_is_least(habit.forms[at], tight[at], reach[at], corner.spot())
    }
  }

  smaller_reach_is_inside(habit, tight, reach)
  prove every inner: Spot {
    every spot: Spot {
      if encloses(walls, inner) and habit.contains(reach, spot) { habit.contains(tight, spot) }
    }
  } by {
    prove every at, form in habit.forms {
      every indices in form.faces { Wall { indices, reach: tight[at] }.excess(spot) <= 0 }
    } by {
      cut = Wall { indices, reach: tight[at] }
      if cut.excess(spot) > 0 {
        cutting_takes_a_corner(habit, reach, corners, at, cut, solid.just_toward(cut, spot, inner))
      }
    }
  }

  inside_stays_inside(habit, reach, tight)
}

proof fn touching_is_least(form: Form, tight: Reach, reach: Reach, spot: Spot) {
  claim if form.nearly_touches(tight, spot) and form.contains(reach, spot) { tight <= reach }
}

// A solid holds any whose reach is no greater.
pub proof fn smaller_reach_is_inside(habit: Habit, inner: [Reach], outer: [Reach]) {
  require outer.size == habit.forms.size, holds(outer, inner)

  claim every spot: Spot {
    if habit.contains(inner, spot) { habit.contains(outer, spot) }
  }

  claim if habit.is_bounded(outer) { habit.is_bounded(inner) }
  claim if habit.has_inside(inner) { habit.has_inside(outer) }

  prove every spot: Spot {
    every at, form in habit.forms {
      every indices in form.faces {
        Wall { indices, reach: outer[at] }.excess(spot)
          <= Wall { indices, reach: inner[at] }.excess(spot)
      }
    }
  }

  contains_by_form(habit, inner)

  inside_stays_inside(habit, inner, outer)
}

// What's in each of two solids is in the part that they share.
pub proof fn in_both(habit: Habit, first: [Reach], second: [Reach], both: [Reach], inner: [Reach]) {
  require first.size == habit.forms.size, second.size == first.size, both.size == first.size
  require every at in 0..both.size { both[at] == first[at] or both[at] == second[at] }
  require habit.covers(first, inner), habit.covers(second, inner)

  claim habit.covers(both, inner)
  claim if habit.has_inside(inner) { habit.has_inside(both) }

  contains_by_form(habit, first)
  contains_by_form(habit, second)
  contains_by_form(habit, both)
  inside_stays_inside(habit, inner, both)
}

// If one solid holds another, then its inside holds the other's inside.
pub proof fn inside_stays_inside(habit: Habit, inner: [Reach], outer: [Reach]) {
  require outer.size == habit.forms.size
  require every spot: Spot {
    if habit.contains(inner, spot) { habit.contains(outer, spot) }
  }

  claim every spot: Spot {
    if encloses(habit.walls_at(inner), spot) { encloses(habit.walls_at(outer), spot) }
  } by {
    prove every wall in habit.walls_at(outer) { wall.excess(spot) < 0 } by {
      solid.inside_is_clear(habit.walls_at(inner), wall, spot)
    }
  }
}

// This is what tightness is for: a larger solid never has a smaller reach.
pub proof fn tight_is_least(habit: Habit, tight: [Reach], reach: [Reach]) {
  require habit.is_tight(tight), reach.size == habit.forms.size, habit.covers(reach, tight)

  claim holds(reach, tight)

  contains_by_form(habit, reach)
  prove every at, form in habit.forms { tight[at] <= reach[at] } by {
    prove every spot: Spot {
      if habit.contains(tight, spot) and form.nearly_touches(tight[at], spot) {
        tight[at] <= reach[at]
      }
    }
  }
}

// A tight reach is far enough from max_reach that there's room for the margin.
pub proof fn tight_is_small(habit: Habit, tight: [Reach]) {
  require habit.is_tight(tight)

  spec most = 3 * max_index * exact.max_coordinate

  claim habit.is_bounded(tight) and habit.has_inside(tight)
  claim every at, form in habit.forms { -most <= tight[at] <= most } by {
    prove every spot: Spot {
      every indices in form.faces {
        wall = Wall { indices, reach: tight[at] }
        if spot.is_within_limits() and -spot.weight < wall.excess(spot) <= 0 {
          -most <= tight[at] <= most
        }
      }
    } by {
      height_is_small(indices, spot)
    }
  }
}

// Pulling the other forms in can't bring back a face.
pub proof fn hidden_stays_hidden(habit: Habit, inner: [Reach], outer: [Reach], form: Int) {
  require outer.size == habit.forms.size, holds(outer, inner), 0 <= form < outer.size
  require inner[form] == outer[form], not habit.has_face(outer, form)

  claim not habit.has_face(inner, form)

  plane = habit.first_wall(outer, form).plane()
  prove every spot: Spot {
    if is_backed(plane, spot, habit.walls_at(inner)) {
      is_backed(plane, spot, habit.walls_at(outer))
    }
  } by {
    prove every at, other in habit.forms {
      every indices in other.faces {
        (near, far) = (Wall { indices, reach: inner[at] }, Wall { indices, reach: outer[at] })
        if near.side_behind(plane, spot) is :inside { far.side_behind(plane, spot) is :inside }
      }
    } by {
      unfold Wall { indices, reach: inner[at] }.excess(spot)
      unfold Wall { indices, reach: outer[at] }.excess(spot)
    }
  }
}
