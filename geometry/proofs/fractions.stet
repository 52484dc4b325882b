// Why a point in lowest terms is in the same place.

part of exact

// A divisor of `larger`, and of what `larger` leaves of a number, divides that number.
proof fn divides_too(divisor: Int, larger: Int, number: Int) {
  require divisor > 0, larger > 0, larger % divisor == 0, number % larger % divisor == 0

  claim number % divisor == 0

  times = number / larger * (larger / divisor) + number % larger / divisor
  prove number == times * divisor
}

proof fn scaled_is_same(spot: Spot, factor: Int, scaled: Spot) {
  require factor > 0, scaled.weight == spot.weight * factor
  require scaled.x == spot.x * factor, scaled.y == spot.y * factor, scaled.z == spot.z * factor

  claim spot.is_at(scaled)

  prove every wall: Wall { sign(wall.excess(spot)) == sign(wall.excess(scaled)) } by {
    prove wall.excess(scaled) == wall.excess(spot) * factor
  }
}
