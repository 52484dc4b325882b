// Why a search can find the layers that dissolving leaves next to nothing of.

part of surface

proof fn less_shares_less(habit: Habit, layer: [Reach], inner: [Reach], outer: [Reach]) {
  require layer.size == habit.forms.size, outer.size == layer.size, holds(outer, inner)

  claim if habit.has_inside(shared(layer, inner)) { habit.has_inside(shared(layer, outer)) }

  smaller_reach_is_inside(habit, shared(layer, inner), shared(layer, outer))
}

// If a solid shares any volume with a layer, it does with all the later ones.
proof fn shares_are_nested(habit: Habit, history: History, reach: [Reach]) {
  require habit.is_tight(history.reach()),
    history.reach().size == habit.forms.size,
    reach.size == habit.forms.size

  spec layers = history.layers

  claim every layer in layers { habit.is_bounded(shared(layer.reach, reach)) } by {
    smaller_reach_is_inside(habit, shared(layer.reach, reach), history.reach())
  }

  claim every outer in 0..layers.size {
    every inner in 0..outer {
      if habit.has_inside(shared(layers[inner].reach, reach)) {
        habit.has_inside(shared(layers[outer].reach, reach))
      }
    }
  } by {
    layers_nest(history, inner, outer)
    smaller_reach_is_inside(
      habit,
      shared(layers[inner].reach, reach),
      shared(layers[outer].reach, reach),
    )
  }
}

// Going farther in leaves no film either, and nor does asking for less depth.
proof fn less_leaves_no_film(
  habit: Habit,
  history: History,
  deepest: [Reach],
  outer: [Reach],
  shallower: [Reach],
  inner: [Reach],
) {
  require outer.size == habit.forms.size,
    deepest.size == outer.size,
    history.reach().size == outer.size
  require leaves_no_film(habit, history, deepest, outer)
  require holds(outer, inner), holds(shallower, deepest)

  claim leaves_no_film(habit, history, shallower, inner)

  prove every layer in history.layers {
    habit.has_inside(shared(layer.reach, shallower))
      or not habit.has_inside(shared(layer.reach, inner))
  } by {
    less_shares_less(habit, layer.reach, inner, outer)
  }
}

proof fn deepest_leaves_no_film(habit: Habit, history: History, deepest: [Reach], inner: [Reach]) {
  require deepest.size == habit.forms.size,
    history.reach().size == deepest.size,
    holds(deepest, inner)

  claim leaves_no_film(habit, history, deepest, inner)

  prove every layer in history.layers {
    habit.has_inside(shared(layer.reach, deepest))
      or not habit.has_inside(shared(layer.reach, inner))
  } by {
    less_shares_less(habit, layer.reach, inner, deepest)
  }
}
