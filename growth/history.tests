fn layer(tag: Int, x: Reach, y: Reach) -> Layer { Layer { tag, reach: [x, y] } }

fn three_bands() -> History {
  var history = History.new(layer(1, 2, 2))
  history.grow(layer(2, 4, 6))
  history.grow(layer(3, 8, 8))
  history
}

test "growth under the same tag widens the outer band" {
  var history = three_bands()
  history.grow(layer(3, 9, 8))
  expect history.layers == [layer(1, 2, 2), layer(2, 4, 6), layer(3, 9, 8)]
}

test "conditions under which nothing grew leave no band" {
  var history = three_bands()
  history.grow(layer(4, 8, 8))
  expect history.layers == three_bands().layers
}

test "dissolving cuts into each band that it reaches" {
  var history = three_bands()
  history.dissolve([7, 5])
  expect history.layers == [layer(1, 2, 2), layer(2, 4, 5), layer(3, 7, 5)]
}

test "a band that has dissolved is forgotten" {
  var history = three_bands()
  history.dissolve([4, 5])
  history.grow(layer(4, 8, 8))
  expect history.layers == [layer(1, 2, 2), layer(2, 4, 5), layer(4, 8, 8)]
}

test "a tag can be any value that can be compared" {
  var history = History.new(Layer { tag: (0, false), reach: [2] })
  history.grow(Layer { tag: (0, true), reach: [4] })
  history.grow(Layer { tag: (0, true), reach: [6] })
  history.dissolve([5])
  expect history.layers.map(each => (each.tag, each.reach[0])) == [((0, false), 2), ((0, true), 5)]
}
