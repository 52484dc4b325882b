// Grows a crystal by pushing its flat faces outward, and dissolves it by pulling them in.
// Lengths are in millimeters, and times are in seconds.

must only panic explicitly

import ./geometry/lattice { Vector }
import ./growth/body { Body }
import ./growth/fluid { BadStep, Fluid, Progress }
import ./growth/habit { BadMineral, Habit, Mineral, smaller_reach_is_inside }
import ./growth/history { Layer }
import ./growth/sectors { Source }
import ./growth/surface { Push, after_dissolving, after_growing, less_margin, tracks_progress }
import ./view/bands { is_picture_of }
import ./view/card { BadArea }
import ./view/pieces { FaceSectors }
import ./view/shape { Shape }
import ./view/slice { BadPlane, SectorSlice, Slice }
import ./view/volumes { Deposit }

// The seed's radius wasn't between about a picometer and the largest size that a crystal can have.
pub data BadSeed { radius: F64 }

BadSeed is Shown {
  fn text(self) -> Text { "a seed can't have a radius of {@radius} mm" }
}

// One crystal, with all of its bands and sectors.
pub type Crystal {
  habit: Habit,
  // This is none once the whole crystal has dissolved.
  body: Body?,
  // Where the faces would stand with no margin. That's a little outside the body's surface where
  // the last film of a band has been taken, and a little inside it where a vanished face has been
  // held clear of its corner.
  progress: Progress,
}
  claim @progress.fits(@habit.forms.size)
  // The surface is tight, so a larger solid never has a smaller reach.
  claim if @body is some(body) { tracks_progress(@habit, body.surface(), @progress.reach) }

// Returns the label of the band that a point is in, or none if it's outside the crystal.
// growth/reaches.stet says how a point is described.
spec fn Crystal.label_at(self, point: [Int]) -> Int? { (try @body).history.tag_at(point) }

// Returns the seed, or the spell that a point grew in, which says which face it belongs to.
spec fn Crystal.source_at(self, point: [Int]) -> Source? {
  (try @body).sectors.sources.tag_at(point)
}

// Returns this crystal with its faces pushed to `moved`, or none if it's gone.
spec fn Crystal.pushed_to(self, moved: Progress) -> Push? {
  history = (try @body).history
  Push { habit: @habit, history, progress: @progress.reach, moved: moved.reach }
}

// Whether this is what an earlier crystal becomes when its faces are pushed to `moved`.
spec fn Crystal.follows(self, earlier: Crystal, moved: Progress, is_dissolving: Bool) -> Bool {
  push = earlier.pushed_to(moved) else return false
  body = @body else return push.may_leave_nothing()
  push.may_end_at(body.surface(), @progress.reach, is_dissolving)
    and identical(@progress.leftover, moved.leftover)
}

// Starts a crystal from a seed whose faces are all `seed_radius` from its center. The seed is the
// innermost band, and has `seed_label`.
export fn Crystal.new(mineral: Mineral, seed_radius: F64, seed_label: Int) -> Crystal
    fails BadMineral | BadSeed {
  claim if succeeds {
    result.body is some(body) and body.history.layers.map(layer => layer.tag) == [seed_label]
  }

  habit = Habit.new(mineral)
  reach = habit.around_sphere(seed_radius) else fail BadSeed { radius: seed_radius }
  proof smaller_reach_is_inside(habit, less_margin(habit, reach), reach)
  seed = Layer { tag: seed_label, reach }
  Crystal {
    habit,
    body: Body.new(seed),
    progress: Progress { reach, leftover: List.filled(reach.size, 0.0) },
  }
}

// Leaves the crystal in a fluid for some time, during which it grows or dissolves. One long step
// gives the same shape as many short ones. A step that's refused changes nothing.
export fn Crystal.advance(edit self, fluid: Fluid, seconds: F64) fails BadStep {
  // Whatever has grown keeps its label, and is only ever lost to a weak fluid.
  claim every point: List<Int> {
    if (old self).label_at(point) is some(label) {
      @label_at(point) == label or (fluid.saturation < 1.0 and @label_at(point) is none)
    }
  }

  // Whatever is added has this fluid's label, even where some other band once was.
  claim every point: List<Int> {
    if (old self).label_at(point) is none and @label_at(point) is some(label) {
      fluid.saturation > 1.0 and label == fluid.label
    }
  }

  // It keeps its spell too, and so its face. No border moves.
  claim every point: List<Int> {
    if (old self).source_at(point) is some(source) and @label_at(point) is not none {
      @source_at(point) == source
    }
  }

  // Whatever is added is divided by this fluid's rates, even where some other face once grew.
  claim every point: List<Int> {
    if (old self).label_at(point) is none and @label_at(point) is not none {
      old @body is some(body)
        and @source_at(point) is some(:spell(spell))
        and body.sectors.leads_to(fluid, spell)
    }
  }

  // Bad input is always refused, and good input only if it would grow the crystal too large.
  claim if fluid.is_usable(@habit.forms.size, seconds) {
    succeeds or (fluid.saturation > 1.0 and fails :too_large)
  } else {
    fails
  }

  // Each face moves by its own amount, and the surface ends up where they all do. It's out by no
  // more than the margin, and a weak fluid leaves no film.
  claim if succeeds and not (old self).is_gone() and seconds != 0.0 and fluid.saturation != 1.0 {
    any moved: Progress {
      fluid.has_pushed(@habit.forms, old @progress, moved, seconds)
        and @follows(old self, moved, fluid.saturation < 1.0)
    }
  }

  claim if fails :too_large {
    any moved: Progress {
      fluid.has_pushed(@habit.forms, old @progress, moved, seconds)
        and (old self).pushed_to(moved) is some(push)
        and push.goes_too_far()
    }
  }

  // A panic would cost the exhibit its crystal.
  claim never panics
  claim terminates

  claim identical(@habit, old @habit)
  claim if fails or (old self).is_gone() or seconds == 0.0 or fluid.saturation == 1.0 {
    identical(self, old self)
  }

  fluid.check(@habit.forms.size, seconds)
  if seconds == 0.0 or fluid.saturation == 1.0 { return }

  // The rates move each face, and growth/surface.stet decides what the margin makes of that.
  edit body = @body else return
  moved = fluid.push(@habit.forms, @progress, seconds)
  if fluid.saturation > 1.0 {
    next = after_growing(@habit, body.history, @progress.reach, moved.reach)
    body.grow(fluid, next.surface)
    @progress = Progress { reach: next.progress, leftover: moved.leftover }
  } else if after_dissolving(@habit, body.history, @progress.reach, moved.reach) is some(next) {
    body.dissolve(next.surface)
    @progress = Progress { reach: next.progress, leftover: moved.leftover }
  } else {
    @body = none
  }
}

// Returns whether the whole crystal has dissolved. Nothing grows after that.
export fn Crystal.is_gone(self) -> Bool { @body is none }

// Returns the corners, edges and faces that the crystal has now.
export fn Crystal.shape(self) -> Shape {
  // It's closed and convex, and has just the faces that bound it, with the history's bands on them.
  claim if @body is some(body) {
    result.is_picture_of(@habit, body.history)
  } else {
    result == Shape {}
  }

  body = @body else return Shape {}
  shape.build(@habit, body.history)
}

// Returns a simpler shape to fold from card, with no bands. Faces that have less than `least_area`
// square millimeters in `shape` are left out, and their neighbors reach on to meet each other. A
// small face only stays if an alike one is large enough, or the model wouldn't close without it.
// Areas within a millionth count as equal, and of two equal forms the later is the first to go.
export fn Crystal.card_model(self, least_area: F64) -> Shape fails BadArea {
  claim succeeds == (least_area >= 0.0 and least_area.is_finite())
  claim if succeeds and @is_gone() { result == Shape {} }

  // It's closed and convex. It has each face that's large enough, in its own plane, and no small
  // form that it can do without.
  claim if succeeds and not @is_gone() and @shape() returns today {
    card.is_model_of(result, today, least_area, @habit)
  }

  if least_area < 0.0 or not least_area.is_finite() { fail BadArea { area: least_area } }

  body = @body else return Shape {}
  card.build(@habit, body.surface(), least_area)
}

// Cuts along the plane that's `distance` from the seed's center in the direction of `normal`, whose
// length doesn't matter. The crystal itself isn't changed. A cut at a face's own normal and
// distance has that face's bands.
export fn Crystal.slice(self, normal: Vector, distance: F64) -> Slice fails BadPlane {
  // Painting its bands in order gives each point the label that `advance` speaks of.
  claim if succeeds {
    if @body is some(body)
        and slice.plane_of(@habit, body.history, normal, distance) is some(plane) {
      is_picture_of(result.bands, @habit, body.history, plane)
    } else {
      result.bands.is_empty()
    }
  }

  slice.cut(@habit, @body, normal, distance)
}

// Cuts as `slice` does, and divides the cut into convex pieces by the face that grew each part.
// Unbroken growth with one label and the same rates gives at most one piece for each face.
export fn Crystal.sector_slice(self, normal: Vector, distance: F64) -> SectorSlice fails BadPlane {
  slice.cut_sectors(@habit, @body, normal, distance)
}

// Returns the pieces on each of the shape's faces, in the same order. They're what `sector_slice`
// gives at that face's normal and distance.
export fn Crystal.face_sectors(self) -> List<FaceSectors> {
  body = @body else return []
  pieces.on_faces(@habit, body.sectors)
}

// Returns how much each form has laid down under each label and is still there. The seed comes
// first, on its own, and the rest go by label and then form. Those with nothing are left out.
export fn Crystal.volumes(self) -> List<Deposit> {
  body = @body else return []
  volumes.measure(@habit, body.sectors)
}
