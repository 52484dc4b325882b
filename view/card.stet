// Leaves the small faces off a shape, so that it can be folded from card.

must only panic explicitly

part proofs/card

import ../geometry/exact { Point, Reach, Spot, Wall, is_backed }
import ../geometry/mesh { Facet, Mesh }
import ../geometry/solid { contains, encloses, is_bounded, limits }
import ../growth/habit { Habit }
import ./shape { Face, Shape }

// The least area was negative, or wasn't finite.
pub data BadArea { area: F64 }

pub BadArea is Shown {
  fn text(self) -> Text { "the least area can't be {@area} square millimeters" }
}

// A face of today's shape, with its exact wall.
data Panel { wall: Wall, form: Size, area: F64 }

// A form that's to be left out, if the model can do without it.
data SmallForm { form: Size, smallest_area: F64 }

// Whether two areas differ by no more than a millionth of the larger.
spec fn are_equal(a: F64, b: F64) -> Bool { max(a, b) - min(a, b) <= max(a, b) / 1_000_000.0 }

spec fn falls_short(area: F64, least_area: F64) -> Bool {
  area < least_area and not are_equal(area, least_area)
}

// Whether a model is today's shape, less the small forms that it can do without.
pub spec fn is_model_of(model: Shape, today: Shape, least_area: F64, habit: Habit) -> Bool {
  has_large_faces(model, today, least_area)
    and ((any face in today.faces { falls_short(face.area, least_area) })
      or is_blank_copy(model, today))
    and any exact: Exact {
      exact.is_solid_of(model, habit) and every face in model.faces {
        not is_small_form(today, face.form, least_area) or exact.needs(model, face.form)
      }
    }
}

// Whether a model is blank, and has just some of today's forms, with each face that's large enough.
spec fn has_large_faces(model: Shape, today: Shape, least_area: F64) -> Bool {
  has_no_others = every kept in model.faces {
    kept.bands.is_empty() and any face in today.faces { are_same(kept, face) }
  }

  has_no_others and every face in today.faces {
    if not falls_short(face.area, least_area)
        or any kept in model.faces { kept.form == face.form } {
      any kept in model.faces { are_same(kept, face) }
    }
  }
}

spec fn is_blank_copy(model: Shape, today: Shape) -> Bool {
  identical(model.corners, today.corners)
    and model.edges == today.edges
    and model.faces.size == today.faces.size
    and every at, face in today.faces { identical(model.faces[at], Face { ..face, bands: [] }) }
}

spec fn are_same(a: Face, b: Face) -> Bool {
  a.form == b.form
    and a.indices == b.indices
    and identical(a.normal, b.normal)
    and identical(a.distance, b.distance)
}

spec fn is_small_form(today: Shape, form: Int, least_area: F64) -> Bool {
  every face in today.faces { face.form != form or falls_short(face.area, least_area) }
}

// A model before it's rounded.
spec data Exact { walls: List<Wall>, surface: Mesh }

spec fn Exact.is_solid_of(self, model: Shape, habit: Habit) -> Bool {
  is_bounded(@walls) and @surface.is_surface_of(@walls) and model.rounds(@surface, @walls, habit)
}

// Whether the model's other faces would let it reach the limits, as they do if they're open.
spec fn Exact.needs(self, model: Shape, form: Int) -> Bool {
  require model.faces.size == @surface.facets.size
  require every facet in @surface.facets { facet.wall < @walls.size }

  any spot: Spot {
    not encloses(limits(), spot) and every at, face in model.faces {
      face.form == form or @walls[@surface.facets[at].wall].excess(spot) <= 0
    }
  }
}

pub fn build(habit: Habit, reach: [Reach], least_area: F64) -> Shape {
  proved require reach.size == habit.forms.size, habit.is_bounded(reach), habit.has_inside(reach)

  spec all = habit.walls(reach)

  claim every shown: Shape {
    if shown.rounds(mesh.build(all), all, habit) { is_model_of(result, shown, least_area, habit) }
  }

  walls = habit.walls(reach)
  whole = mesh.build(walls)
  today = shape.blank(habit, walls, whole)

  // A vanished face has no panel, or it would cut into the corner that its neighbors reach on to.
  panels = List.filled_by(whole.facets.size, at => {
    Panel {
      wall: walls[whole.facets[at].wall],
      form: today.faces[at].form,
      area: today.faces[at].area,
    }
  })

  spec original = Original { habit, walls, whole, panels }
  proof inside_is_kept(walls, walls_of(panels))
  kept = without_small(panels, least_area)

  // Building it again without the vanished faces could number its corners another way.
  if kept.size == panels.size {
    proof today_is_a_model(original, least_area, today)
    return today
  }

  kept_walls = walls_of(kept)
  simpler = mesh.build(kept_walls)
  model = shape.blank(habit, kept_walls, simpler)
  proof simpler_is_a_model(original, least_area, kept, simpler, model)
  model
}

// Leaves out each small form in turn, unless the rest wouldn't close up within the limits.
fn without_small(panels: [Panel], least_area: F64) -> List<Panel> {
  proved require any inner: Spot {
    encloses(walls_of(panels), inner) and encloses(limits(), inner)
  }

  claim is_choice(result, panels, least_area)
  claim identical(result, panels) or (result.size < panels.size and is_bounded(walls_of(result)))
  claim identical(result, panels) or any panel in panels { falls_short(panel.area, least_area) }

  var kept = copy panels
  forms = leaving_order(small_forms(panels, least_area))
  for done, form in forms {
    // Only whole small forms have gone, and each that was tried and is still here is needed.
    invariant has_whole_forms(kept, panels, least_area)
    invariant every panel in kept {
      not forms[..done].has(panel.form) or is_needed(kept, panel.form)
    }

    rest = kept.filter(panel => panel.form != form)
    proof leaving_out(panels, kept, rest, form)
    if mesh.is_within_limits(walls_of(rest)) { kept = rest }
  }

  kept
}

// Alike faces can differ by rounding. A form is judged by its largest face, so it's only small if
// all of them are, but it's ranked by its smallest.
fn small_forms(panels: [Panel], least_area: F64) -> List<SmallForm> {
  claim every each in result { every_panel_falls_short(panels, each.form, least_area) }
  claim every panel in panels {
    result.any(each => each.form == panel.form)
      or not every_panel_falls_short(panels, panel.form, least_area)
  }

  var small = List<SmallForm>()
  for panel in panels {
    if small.any(each => each.form == panel.form) { continue }
    if panels.all(other => other.form != panel.form or is_really_less(other.area, least_area)) {
      small.push(SmallForm { form: panel.form, smallest_area: smallest_alike(panel, panels) })
    }
  }

  small
}

fn smallest_alike(panel: Panel, panels: [Panel]) -> F64 {
  var smallest = panel.area
  for other in panels {
    if other.form == panel.form { smallest = min(smallest, other.area) }
  }

  smallest
}

// Returns the small forms in the order that they're to go. That's by how many of them are really
// smaller, so that equal ones tie, and then the later in the mineral's list comes first.
fn leaving_order(small: [SmallForm]) -> List<Size> {
  claim every form in result { small.any(each => each.form == form) }
  claim every each in small { result.has(each.form) }

  ranked = small.map(each => {
    (small.count(other => is_really_less(other.smallest_area, each.smallest_area)), each.form)
  })

  ranked.sorted_by(((rank, form)) => (rank, -form)).map(((_, form)) => form)
}

// Areas count as equal if they differ by no more than a millionth of the larger.
fn is_really_less(area: F64, other: F64) -> Bool {
  claim result == falls_short(area, other)

  area < other and other - area > other / 1e6
}

fn walls_of(panels: [Panel]) -> List<Wall> { panels.map(panel => panel.wall) }
