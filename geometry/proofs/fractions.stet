// Why a point in lowest terms is in the same place.

part of exact

proof fn scaled_is_same(spot: Spot, factor: Int, scaled: Spot) {
  require factor > 0, scaled.weight == spot.weight * factor
  require scaled.x == spot.x * factor, scaled.y == spot.y * factor, scaled.z == spot.z * factor

  claim spot.is_at(scaled)
}
