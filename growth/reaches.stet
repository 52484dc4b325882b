// The words for comparing reaches.
//
// A solid is described by its *reach*, which says how far out each form's faces stand. A point can
// be described in the same way, by the least reach that takes it in. So whether a solid holds a
// point, or another solid, is a comparison of whole numbers, and nothing here needs geometry.
//
// Claims use `holds` and `shared`, and the code uses `is_held_by` and `overlap`. They're written
// separately, so that one slip can't change both.

must only panic explicitly

import ../geometry/exact { Reach }

// Whether no form of a point, or of another solid, is farther out than the solid's.
pub spec fn holds(solid: [Int], point: [Int]) -> Bool {
  solid.size == point.size and every form in 0..solid.size { point[form] <= solid[form] }
}

pub fn is_held_by(inner: [Reach], outer: [Reach]) -> Bool {
  claim result == holds(outer, inner)

  if outer.size != inner.size { return false }
  for form in 0..outer.size {
    if inner[form] > outer[form] { return false }
  }

  true
}

// Returns the reach of the part that two solids share.
pub spec fn shared(first: [Reach], second: [Reach]) -> [Reach] {
  range_list(0, min(first.size, second.size)).map(at => min(first[at], second[at]))
}

pub fn overlap(first: [Reach], second: [Reach]) -> List<Reach> {
  proved require first.size == second.size

  claim result == shared(first, second)
  claim never panics

  List.filled_by(first.size, form => min(first[form], second[form]))
}

// Returns the reach that has each form at the farther of two places.
pub fn outermost(first: [Reach], second: [Reach]) -> List<Reach> {
  proved require first.size == second.size

  claim result.size == first.size
  claim every form in 0..first.size { result[form] == max(first[form], second[form]) }
  claim never panics

  List.filled_by(first.size, form => max(first[form], second[form]))
}
