// Planes and points with no rounding. In a symmetric crystal, four or more faces often meet at one
// corner, and floats would disagree about which side of a face such a corner is on.
//
// Coordinates are measured along the lattice's own axes, where a face's normal is just its Miller
// indices. The ranges below are chosen so that every product fits in an i128.

must only panic explicitly

part spots, proofs/turns, proofs/fractions

pub const max_index = 1000
pub const max_coordinate = 1 << 49
pub const max_normal = 1 << 30

// A wall that's this far out misses every point whose coordinates are within max_coordinate.
pub const max_reach = 1 << 61

pub const max_offset: i128 = 1 << 81
const max_scaled: i128 = 1 << 104

pub type Index = Int where -max_index <= it <= max_index
pub type Indices = [Index; 3]
pub type Reach = Int where -max_reach <= it <= max_reach
pub type Component = Int where -max_normal <= it <= max_normal
pub type Offset = i128 where -max_offset <= it <= max_offset
type Scaled = i128 where -max_scaled <= it <= max_scaled
type Weight = Int where 1 <= it <= 1 << 53

// The points p where indices · p <= reach.
pub data Wall { indices: Indices, reach: Reach }

// The points p where normal · p == offset. Its direction is much finer than a wall's, so that a
// slice can be taken at any angle.
pub data Plane { normal: [Component; 3], offset: Offset }

// The point scaled / weight.
pub data Point { scaled: [Scaled; 3], weight: Weight }

pub type Side = inside | on | outside

pub fn Wall.plane(self) -> Plane {
  claim result.normal == @indices and result.offset == @reach
  claim every spot: Spot { result.has(spot) == (@excess(spot) == 0) }

  Plane { normal: [@indices[0], @indices[1], @indices[2]], offset: @reach }
}

// Returns the wall whose inside is this one's outside.
pub fn Wall.reversed(self) -> Wall {
  claim every spot: Spot { result.excess(spot) == -@excess(spot) }

  Wall { indices: [-@indices[0], -@indices[1], -@indices[2]], reach: -@reach }
}

pub fn Wall.side_of(self, point: Point) -> Side {
  claim (result is :inside) == (@excess(point.spot()) < 0)
  claim (result is :outside) == (@excess(point.spot()) > 0)

  [x, y, z] = point.scaled
  along = x * @indices[0] + y * @indices[1] + z * @indices[2]
  limit = i128(@reach) * point.weight
  if along < limit { :inside } else if along == limit { :on } else { :outside }
}

// Returns whether the plane's normal and the wall's are less than a right angle apart.
pub fn Plane.faces_same_way(self, wall: Wall) -> Bool {
  @normal[0] * wall.indices[0] + @normal[1] * wall.indices[1] + @normal[2] * wall.indices[2] > 0
}

// Returns the point where two walls meet on this plane. Seen from the front of the plane, the
// second has to be a left turn from the first.
pub fn Plane.corner(self, first: Wall, second: Wall) -> Point {
  proved require @turn(first, second) > 0

  claim @has(result.spot())
  claim first.excess(result.spot()) == 0 and second.excess(result.spot()) == 0
  claim never panics

  // This is Cramer's rule.
  a = first.plane().normal
  b = second.plane().normal
  ab = cross(a, b)
  bn = cross(b, @normal)
  na = cross(@normal, a)
  determinant = @normal[0] * ab[0] + @normal[1] * ab[1] + @normal[2] * ab[2]
  if determinant <= 0 { panic("the sides of a polygon always turn left") }

  Point {
    scaled: [
      @offset * ab[0] + i128(first.reach) * bn[0] + i128(second.reach) * na[0],
      @offset * ab[1] + i128(first.reach) * bn[1] + i128(second.reach) * na[1],
      @offset * ab[2] + i128(first.reach) * bn[2] + i128(second.reach) * na[2],
    ],
    weight: determinant,
  }
}

inline fn cross(a: [Component; 3], b: [Component; 3]) -> [Int; 3] {
  [a[1] * b[2] - a[2] * b[1], a[2] * b[0] - a[0] * b[2], a[0] * b[1] - a[1] * b[0]]
}

// Returns the wall that limits one coordinate to max_coordinate, from above or from below.
pub fn limit_wall(axis: Int, is_upper: Bool) -> Wall {
  require 0 <= axis < 3

  var indices: Indices = [0, 0, 0]
  indices[axis] = if is_upper { 1 } else { -1 }
  Wall { indices, reach: max_coordinate }
}

pub fn Point.coordinates(self) -> [F64; 3] {
  weight = F64(@weight)
  [F64(@scaled[0]) / weight, F64(@scaled[1]) / weight, F64(@scaled[2]) / weight]
}

// Returns the point as a fraction in lowest terms, which is the same whichever walls gave it.
pub fn Point.in_lowest_terms(self) -> Point {
  claim result.spot().is_at(@spot())

  var divisor: Int = @weight
  for done, part in @scaled {
    invariant 0 < divisor <= @weight and @weight % divisor == 0
    invariant every at in 0..done { @scaled[at] % divisor == 0 }

    divisor = divisor.gcd(Int(part % divisor))
    prove every at in 0..done { @scaled[at] % divisor == 0 }
  }

  [x, y, z] = @scaled
  lowest = Point { scaled: [x / divisor, y / divisor, z / divisor], weight: @weight / divisor }
  proof scaled_is_same(lowest.spot(), divisor, @spot())
  lowest
}

// Returns the least reach at which a wall with these indices doesn't cut the point off.
pub fn Point.reach_along(self, indices: Indices) -> i128 {
  spec along = height(indices, @spot())

  claim (result - 1) * @weight < along <= result * @weight

  [x, y, z] = @scaled
  -(-(x * indices[0] + y * indices[1] + z * indices[2])).floor_div(@weight)
}
