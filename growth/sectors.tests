fn fluid(label: Int, rates: [F64]) -> Fluid { Fluid { label, saturation: 2.0, rates } }

fn one_spell() -> Sectors {
  var sectors = Sectors.new(Layer { tag: 0, reach: [2, 2] })
  sectors.grow(fluid(1, [1.0, 0.0]), [4, 2])
  sectors
}

// Returns where each spell began, and how far it reaches now.
fn Sectors.spans(self) -> List<(List<Reach>, List<Reach>)> {
  @sources.layers.filter_map(layer => {
    if layer.tag is :spell(spell) { (spell.origin, layer.reach) } else { none }
  })
}

test "a spell goes on while its label and rates do, whatever the saturation" {
  var sectors = one_spell()
  sectors.grow(Fluid { label: 1, saturation: 1.25, rates: [1.0, each(0.0, -0.0)] }, [5, 2])
  expect sectors.spans() == [([2, 2], [5, 2])]
}

test "another label or other rates begin a spell at the surface" {
  var sectors = one_spell()
  sectors.grow(each(fluid(2, [1.0, 0.0]), fluid(1, [1.0, 0.01])), [5, 2])
  expect sectors.spans() == [([2, 2], [4, 2]), ([4, 2], [5, 2])]
}

test "a step that moves no face still breaks a spell, but isn't kept" {
  var sectors = one_spell()
  if each(false, true) {
    sectors.dissolve([4, 2])
  } else {
    sectors.grow(fluid(1, [0.0, 1.0]), [4, 2])
  }

  sectors.grow(fluid(1, [1.0, 0.0]), [5, 2])
  expect sectors.spans() == [([2, 2], [4, 2]), ([4, 2], [5, 2])]
}

test "a spell that's cut keeps its origin, and one that has dissolved is forgotten" {
  var sectors = one_spell()
  sectors.grow(fluid(1, [1.0, 1.0]), [6, 4])
  sectors.dissolve([3, 1])
  expect sectors.spans() == [([2, 2], [3, 1])]
}
