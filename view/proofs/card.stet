// Why a face that stays is still on the model, and a small one that stays is needed.

part of card

spec fn are_among(panels: [Panel], others: [Panel]) -> Bool {
  every panel in panels {
    any other in others { identical(panel, other) }
  }
}

spec fn every_panel_falls_short(panels: [Panel], form: Int, least_area: F64) -> Bool {
  every panel in panels { panel.form != form or falls_short(panel.area, least_area) }
}

// Whether all that's been left out is whole forms that are too small.
spec fn has_whole_forms(kept: [Panel], panels: [Panel], least_area: F64) -> Bool {
  are_among(kept, panels) and every panel in panels {
    (any other in kept { identical(panel, other) })
      or (every_panel_falls_short(panels, panel.form, least_area)
        and every other in kept { other.form != panel.form })
  }
}

// Whether the panels would reach the limits without one form.
spec fn is_needed(panels: [Panel], form: Int) -> Bool {
  any spot: Spot {
    not encloses(limits(), spot)
      and every panel in panels { panel.form == form or panel.wall.excess(spot) <= 0 }
  }
}

// Whether just the small forms that aren't needed have been left out.
spec fn is_choice(kept: [Panel], panels: [Panel], least_area: F64) -> Bool {
  has_whole_forms(kept, panels, least_area) and every panel in kept {
    not every_panel_falls_short(panels, panel.form, least_area) or is_needed(kept, panel.form)
  }
}

// Fewer walls still hold the crystal's inside, which is clear of the limits.
proof fn inside_is_kept(walls: [Wall], kept: [Wall]) {
  require is_bounded(walls), solid.has_inside(walls), every wall in kept { walls.has(wall) }

  claim any inner: Spot { encloses(kept, inner) and encloses(limits(), inner) }

  prove every inner: Spot {
    if encloses(walls, inner) { encloses(kept, inner) and encloses(limits(), inner) }
  } by {
    solid.inside_is_within_limits(walls, inner)
  }
}

// One pass of the loop in `without_small`. What's open stays open once more has been left out.
proof fn leaving_out(panels: [Panel], kept: [Panel], rest: [Panel], form: Int) {
  require are_among(kept, panels), identical(rest, kept.filter(panel => panel.form != form))

  claim every other: Int {
    if is_needed(kept, other) { is_needed(rest, other) }
  }

  claim if solid.reaches_limit(walls_of(rest)) { is_needed(kept, form) }
  claim every inner: Spot {
    if encloses(walls_of(panels), inner) { encloses(walls_of(rest), inner) }
  }
}

// Today's exact solid, and the panels that were made from it.
spec data Original { habit: Habit, walls: List<Wall>, whole: Mesh, panels: List<Panel> }

spec fn Original.is_real(self) -> Bool {
  is_bounded(@walls)
    and @whole.is_surface_of(@walls)
    and @panels.size == @whole.facets.size
    and every at, panel in @panels {
      @walls.get(@whole.facets[at].wall) == panel.wall
        and @habit.form_of(panel.wall.indices) == panel.form
        and identical(panel.area, shape.area(@whole.facets[at], @habit))
    }
}

proof fn today_is_a_model(original: Original, least_area: F64, model: Shape) {
  require original.is_real(), is_choice(original.panels, original.panels, least_area)
  require model.rounds(original.whole, original.walls, original.habit)
  require every face in model.faces { face.bands.is_empty() }

  claim every today: Shape {
    if today.rounds(original.whole, original.walls, original.habit) {
      is_model_of(model, today, least_area, original.habit)
    }
  } by {
    exact = Exact { walls: original.walls, surface: original.whole }
    prove is_blank_copy(model, today)
    prove every at, face in model.faces {
      if is_small_form(today, face.form, least_area) { exact.needs(model, face.form) }
    } by {
      prove every_panel_falls_short(original.panels, face.form, least_area)
      prove is_needed(original.panels, original.panels[at].form)
    }
  }
}

proof fn simpler_is_a_model(
  original: Original,
  least_area: F64,
  kept: [Panel],
  surface: Mesh,
  model: Shape,
) {
  require original.is_real(),
    is_choice(kept, original.panels, least_area),
    is_bounded(walls_of(kept))
  require any panel in original.panels { falls_short(panel.area, least_area) }
  require surface.is_surface_of(walls_of(kept)),
    model.rounds(surface, walls_of(kept), original.habit)
  require every face in model.faces { face.bands.is_empty() }

  claim every today: Shape {
    if today.rounds(original.whole, original.walls, original.habit) {
      is_model_of(model, today, least_area, original.habit)
    }
  } by {
    exact = Exact { walls: walls_of(kept), surface }
    prove exact.is_solid_of(model, original.habit)
    each_panel_shows(original, kept, surface, model)
    large_faces_stay(original, least_area, kept, model, today)
    prove any face in today.faces { falls_short(face.area, least_area) }
    prove every at, face in model.faces {
      if is_small_form(today, face.form, least_area) { exact.needs(model, face.form) }
    } by {
      prove every_panel_falls_short(original.panels, face.form, least_area)
      prove every k, other in model.faces { other.form == kept[surface.facets[k].wall].form }
      prove is_needed(kept, kept[surface.facets[at].wall].form)
    }
  }
}

// Whether each face of a shape lies in one of these panels, and each panel has a face.
spec fn is_made_of(model: Shape, panels: [Panel], habit: Habit) -> Bool {
  (every face in model.faces {
    any panel in panels { face.lies_in(panel.wall, habit) }
  })
    and every panel in panels {
      any face in model.faces { face.lies_in(panel.wall, habit) }
    }
}

proof fn large_faces_stay(
  original: Original,
  least_area: F64,
  kept: [Panel],
  model: Shape,
  today: Shape,
) {
  require original.is_real(), has_whole_forms(kept, original.panels, least_area)
  require is_made_of(model, kept, original.habit),
    every face in model.faces { face.bands.is_empty() }
  require today.rounds(original.whole, original.walls, original.habit)

  claim has_large_faces(model, today, least_area)

  prove every at, face in today.faces {
    panel = original.panels[at]
    face.lies_in(panel.wall, original.habit)
      and face.form == panel.form
      and identical(face.area, panel.area)
  }
}

proof fn each_panel_shows(original: Original, kept: [Panel], surface: Mesh, model: Shape) {
  require original.is_real(), are_among(kept, original.panels)
  require surface.is_surface_of(walls_of(kept)),
    model.rounds(surface, walls_of(kept), original.habit)

  claim is_made_of(model, kept, original.habit)

  prove every at, panel in original.panels { mesh.has_area(panel.wall, walls_of(kept)) } by {
    keeps_area(original.whole.facets[at], original.whole.corners, original.walls, walls_of(kept))
  }
}

// Taking walls away takes nothing from another's face.
proof fn keeps_area(facet: Facet, corners: [Point], walls: [Wall], kept: [Wall]) {
  require is_bounded(walls), facet.is_face_of(walls, corners)
  require every wall in kept { walls.has(wall) }

  claim mesh.has_area(walls[facet.wall], kept)
}
