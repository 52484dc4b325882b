// Why one face can stand for its form.

part of habit

// Whether each form's faces reach as far to take in the second spot as they do for the first.
spec fn Habit.is_like(self, spot: Spot, twin: Spot) -> Bool {
  twin.weight == spot.weight and every form in @forms {
    every face in form.faces {
      any other in form.faces { height(other, twin) == height(face, spot) }
    }
  }
}

// Whether a spot is in the middle of one face of the solid.
spec fn Habit.is_on_face(self, reach: [Reach], form: Int, at: Int, spot: Spot) -> Bool {
  require reach.size == @forms.size, 0 <= form < @forms.size, 0 <= at < @forms[form].faces.size

  wall = Wall { indices: @forms[form].faces[at], reach: reach[form] }
  Foothold { wall, spot }.is_clear(@walls_at(reach))
}

spec fn Habit.has_twin_on_first_face(self, reach: [Reach], form: Int, spot: Spot) -> Bool {
  require reach.size == @forms.size, 0 <= form < @forms.size

  any twin: Spot { @is_on_face(reach, form, 0, twin) and @is_like(spot, twin) }
}

spec fn Habit.has_symmetry(self, transforms: [Transform]) -> Bool {
  every form in @forms { are_alike(form.faces, transforms) }
}

// A spot in the middle of any face has a twin in the middle of its form's first one.
pub proof fn twin_on_first_face(habit: Habit, reach: [Reach], form: Int, at: Int, spot: Spot) {
  require reach.size == habit.forms.size, 0 <= form < habit.forms.size
  require 0 <= at < habit.forms[form].faces.size, habit.is_on_face(reach, form, at, spot)
  decreases at

  claim habit.has_twin_on_first_face(reach, form, spot)

  faces = habit.forms[form].faces
  if at == 0 { return }

  prove every transforms: List<Transform> {
    if habit.has_symmetry(transforms) { habit.has_twin_on_first_face(reach, form, spot) }
  } by {
    prove every earlier in 0..at {
      every transform in transforms {
        if transform.takes(faces[earlier], faces[at]) {
          habit.has_twin_on_first_face(reach, form, spot)
        }
      }
    } by {
      undone = transform.undo(spot)
      undoing_is_like(habit, transforms, transform, spot)
      undoing_stays_on_face(habit, transforms, transform, reach, form, earlier, at, spot)
      twin_on_first_face(habit, reach, form, earlier, undone)
      prove every twin: Spot {
        if habit.is_like(undone, twin) { habit.is_like(spot, twin) }
      }
    }
  }
}

proof fn undoing_is_like(habit: Habit, transforms: [Transform], transform: Transform, spot: Spot) {
  require habit.has_symmetry(transforms), transforms.has(transform)

  claim habit.is_like(spot, transform.undo(spot))

  prove every form in habit.forms {
    every image in form.faces {
      any face in form.faces { transform.takes(face, image) }
    }
  } by {
    symmetry.each_is_an_image(form.faces, transforms, transform)
  }
}

proof fn undoing_stays_on_face(
  habit: Habit,
  transforms: [Transform],
  transform: Transform,
  reach: [Reach],
  form: Int,
  earlier: Int,
  at: Int,
  spot: Spot,
) {
  require habit.has_symmetry(transforms), transforms.has(transform)
  require reach.size == habit.forms.size, 0 <= form < habit.forms.size
  require 0 <= earlier < at < habit.forms[form].faces.size, habit.is_on_face(reach, form, at, spot)
  require transform.takes(habit.forms[form].faces[earlier], habit.forms[form].faces[at])

  claim habit.is_on_face(reach, form, earlier, transform.undo(spot))

  faces = habit.forms[form].faces
  hold = Foothold { wall: Wall { indices: faces[at], reach: reach[form] }, spot }
  undone = Foothold {
    wall: Wall { indices: faces[earlier], reach: reach[form] },
    spot: transform.undo(spot),
  }

  same_excess(undone.wall, undone.spot, hold.wall, spot)
  prove every which, other in habit.forms {
    every face in other.faces {
      undone.is_clear_of(Wall { indices: face, reach: reach[which] })
    }
  } by {
    if other.faces.first_where(image => transform.takes(face, image)) is some(image) {
      wall = Wall { indices: image, reach: reach[which] }
      prove hold.is_clear_of(wall)
      same_excess(Wall { indices: face, reach: reach[which] }, undone.spot, wall, spot)
      if are_parallel(faces[at], image) {
        symmetry.parallel_images(transform, faces[earlier], face, faces[at], image)
      }
    }
  }
}

proof fn same_excess(wall: Wall, spot: Spot, other: Wall, twin: Spot) {
  require wall.reach == other.reach, spot.weight == twin.weight
  require height(wall.indices, spot) == height(other.indices, twin)

  claim wall.excess(spot) == other.excess(twin)
}
