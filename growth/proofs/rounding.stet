// Why rounding a face's travel to whole steps loses nothing.

part of fluid

proof fn adds_up(leftover: F64, steps: F64, whole: Int, rest: F64, moved: Int, left: F64) {
  spec owed = steps + leftover
  spec size = min(owed.abs(), F64(2 * max_reach))

  require -0.5 <= leftover <= 0.5,
    not steps.is_nan(),
    0 <= whole <= 2 * max_reach,
    -0.5 <= rest <= 0.5
  require size > 0.5 or whole == 0
  require (F64(whole) + rest - size).abs() <= 1e-15 * (1.0 + size)
  require if owed < 0.0 {
    moved == -whole and identical(left, -rest)
  } else {
    moved == whole and identical(left, rest)
  }

  claim is_rounded(moved, leftover, left, steps)

  prove steps > 0.0 or moved <= 0
  prove steps < 0.0 or moved >= 0
  if steps.abs() <= 4e18 {
    prove size == owed.abs()
    prove (F64(moved) + left - owed).abs() <= 2e-15 * (1.0 + owed.abs())
    prove (F64(moved) + left - leftover - steps).abs() <= 1e-14 * (1.0 + steps.abs())
  } else {
    prove size >= 3.9e18
    prove whole >= 3 << 60
  }
}
