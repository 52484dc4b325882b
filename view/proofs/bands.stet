// Why painting the layers from the outside in gives each spot its label.

part of bands

spec fn View.is_in_layer(self, at: Int, spot: Spot) -> Bool {
  0 <= at < @history.layers.size
    and holds(@history.layers[at].reach, @habit.place_behind(@plane, spot))
}

// Whether a region is what one layer has of the plane.
spec fn View.is_layer(self, at: Int, region: Polygon) -> Bool {
  (every spot: Spot {
    if region.has(spot) { @is_in_layer(at, spot) }
  })
    and every spot: Spot {
      if @is_clear(spot) and @is_in_layer(at, spot) { region.has(spot) }
    }
}

// Whether the picture is right outside the first few layers. They still have the last band's color.
spec fn View.is_painted_to(
  self,
  count: Int,
  bands: [Band],
  outlines: [Polygon],
  region: Polygon,
) -> Bool {
  @has_each_band(bands, outlines)
    and (count == 0 or @is_layer(count - 1, region))
    and every spot: Spot {
      if @is_clear(spot) {
        painted(bands, outlines, spot)
          == if @is_in_layer(count - 1, spot) { bands.last()?.label } else { @label_at(spot) }
      }
    }
}

proof fn layer_has_walls(view: View, at: Int) {
  require 0 <= at < view.history.layers.size, view.history.reach().size == view.habit.forms.size

  spec reach = view.history.layers[at].reach

  claim every spot: Spot {
    view.is_in_layer(at, spot) == not is_bare(view.plane, spot, view.habit.walls_at(reach))
  } by {
    place_agrees_with_walls(view.habit, reach, view.plane, spot)
  }
}

// The material in one layer and not in the next one in has its label.
proof fn layer_has_label(view: View, at: Int) {
  require 0 <= at < view.history.layers.size

  claim every spot: Spot {
    if view.is_in_layer(at, spot) and not view.is_in_layer(at - 1, spot) {
      view.label_at(spot) == view.history.layers[at].tag
    }
  } by {
    tag_between(view.history, at, view.habit.place_behind(view.plane, spot))
  }

  claim every spot: Spot {
    if view.is_in_layer(at - 1, spot) { view.is_in_layer(at, spot) }
  }
}

// One pass of the loop in `across`. `outer` is the layer's region, and `inner` is the next one's.
proof fn paints_layer(
  view: View,
  at: Int,
  is_showing: Bool,
  earlier: [Band],
  earlier_outlines: [Polygon],
  outer: Polygon,
  bands: [Band],
  outlines: [Polygon],
  inner: Polygon,
) {
  require 0 <= at < view.history.layers.size, view.history.reach().size == view.habit.forms.size
  require view.is_painted_to(at + 1, earlier, earlier_outlines, outer)
  require outer.plane == view.plane, any spot: Spot { outer.has(spot) }
  require if at == 0 {
    is_showing
  } else {
    walls = view.habit.walls_at(view.history.layers[at - 1].reach)
    is_cut_from(inner, outer, walls)
      and if is_showing { is_partly_bare(outer, walls) } else { inner == outer }
  }

  require if is_showing and earlier.last()?.label != view.history.layers[at].tag {
    bands.size == earlier.size + 1
      and identical(bands[..earlier.size], earlier)
      and bands[earlier.size].label == view.history.layers[at].tag
      and identical(
        bands[earlier.size].outline,
        outer.outline().map(point => view.habit.position(point)),
      )
      and outlines == earlier_outlines + [outer]
  } else {
    identical(bands, earlier) and outlines == earlier_outlines
  }

  claim view.is_painted_to(at, bands, outlines, inner)

  layer_has_label(view, at)
  if at > 0 {
    layer_has_walls(view, at - 1)
    prove view.is_layer(at - 1, inner)
  }
}
