// Why a search can find the layers that dissolving leaves next to nothing of.

part of surface

proof fn less_shares_less(habit: Habit, layer: [Reach], inner: [Reach], outer: [Reach]) {
  require layer.size == habit.forms.size, outer.size == layer.size, holds(outer, inner)

  claim if habit.has_inside(shared(layer, inner)) { habit.has_inside(shared(layer, outer)) }

  smaller_reach_is_inside(habit, shared(layer, inner), shared(layer, outer))
}

// If a solid shares any volume with a layer, it does with all the later ones.
proof fn shares_are_nested(habit: Habit, history: History, reach: [Reach]) {
  require habit.is_tight(history.reach()),
    history.reach().size == habit.forms.size,
    reach.size == habit.forms.size

  spec layers = history.layers

  claim every layer in layers { habit.is_bounded(shared(layer.reach, reach)) } by {
    smaller_reach_is_inside(habit, shared(layer.reach, reach), history.reach())
  }

  claim every outer in 0..layers.size {
    every inner in 0..outer {
      if habit.has_inside(shared(layers[inner].reach, reach)) {
        habit.has_inside(shared(layers[outer].reach, reach))
      }
    }
  } by {
    layers_nest(history, inner, outer)
    smaller_reach_is_inside(
      habit,
      shared(layers[inner].reach, reach),
      shared(layers[outer].reach, reach),
    )
  }
}

proof fn less_leaves_no_film(
  travel: Travel,
  habit: Habit,
  history: History,
  outer: [Reach],
  inner: [Reach],
) {
  require travel.to.size == habit.forms.size,
    outer.size == travel.to.size,
    history.reach().size == outer.size
  require travel.leaves_no_film(habit, history, outer), holds(outer, inner)

  claim travel.leaves_no_film(habit, history, inner)

  prove every layer in history.layers {
    if habit.has_inside(shared(layer.reach, inner)) { habit.has_inside(shared(layer.reach, outer)) }
  } by {
    less_shares_less(habit, layer.reach, inner, outer)
  }
}
