// The faces that a mineral can show, and where they stand for a given reach.

must only panic explicitly

part solids, proofs/alike, proofs/tighten

import ../geometry/exact {
  Indices, Plane, Point, Reach, Spot, Wall, are_parallel, height, is_backed, is_bare, max_index,
  max_reach,
}
import ../geometry/lattice { Cell, Lattice, Vector }
import ../geometry/mesh
import ../geometry/polygon { Polygon }
import ../geometry/solid { Foothold, encloses }
import ../geometry/symmetry { Symmetry, Transform, are_alike }
import ./reaches { holds }

pub data Mineral {
  cell: Cell,
  // Enough operations to generate the crystal class. Their combinations are found for you.
  symmetry: List<Symmetry>,
  // The Miller indices (hkl) of one face from each form. A form is a set of faces that symmetry
  // makes alike. For a hexagonal (hkil), leave out the i.
  forms: List<Indices>,
}

// Why a mineral was refused. A number is a position in its `symmetry` or its `forms`.
pub type BadMineral =
  | flat_cell
  | misfit_symmetry(Size)
  | no_direction(Size)
  | index_too_large(Size)
  | repeated_form(Size)
  | open_shape

pub BadMineral is Shown {
  fn text(self) -> Text {
    match self {
      :flat_cell => "the cell's edges and angles don't enclose any volume"
      :misfit_symmetry(at) => "symmetry[{at}] doesn't fit the cell"
      :no_direction(at) => "forms[{at}] is (000), which isn't a face"
      :index_too_large(at) => "forms[{at}] has a face with an index beyond {max_index}"
      :repeated_form(at) => "forms[{at}] has the same faces as an earlier form"
      :open_shape => "the faces don't enclose a solid"
    }
  }
}

// Exact coordinates count steps of about a picometer, which is finer than any atom.
pub const steps_per_mm = 1_073_741_824.0

// A miss by no more than this many millimeters is put down to rounding, and counts as a tie.
pub const margin = 1e-8

// All of a form's faces share one reach, so rounding can never break the symmetry.
pub type Form {
  pub readonly faces: List<Indices>,
  pub readonly reach_per_mm: F64,
  pub readonly margin_steps: MarginSteps,
} where faces.size > 0
  claim min_reach_per_mm <= @reach_per_mm <= max_reach_per_mm
  // It's the number of whole steps in the margin.
  claim F64(@margin_steps) <= margin * @reach_per_mm < F64(@margin_steps + 1)

pub type MarginSteps = Int where 0 <= it <= 1 << 40

// These follow from max_index, and from how flat a cell may be.
const min_reach_per_mm = 1e9
const max_reach_per_mm = 1e19

fn Form.new(take faces: List<Indices>, reach_per_mm: F64) -> Form {
  require faces.size > 0

  claim result.faces == faces

  if not (min_reach_per_mm <= reach_per_mm <= max_reach_per_mm) {
    panic("no edge of the cell is longer than 1, and it has some volume")
  }

  margin_steps = (margin * reach_per_mm).to_int(0, 1 << 40) else panic("the margin is small")
  Form { faces, reach_per_mm, margin_steps }
}

pub type Habit { pub readonly lattice: Lattice, pub readonly forms: List<Form> }
  // One symmetry gives each form all of its faces.
  claim any transforms: List<Transform> {
    every form in @forms { are_alike(form.faces, transforms) }
  }
  claim every form in @forms {
    every face in form.faces { face != [0, 0, 0] }
  }

pub fn Habit.new(mineral: Mineral) -> Habit fails BadMineral {
  lattice = Lattice.new(mineral.cell) else fail :flat_cell

  var transforms = List<Transform>()
  for at, operation in mineral.symmetry {
    transforms.push(Transform.new(operation, lattice) else fail :misfit_symmetry(at))
  }

  var forms = List<Form>(), seen = Set<Indices>()
  for at, given in mineral.forms {
    invariant every form in forms { are_alike(form.faces, transforms) }

    face = in_lowest_terms(given) else fail :no_direction(at)
    if seen.has(face) { fail :repeated_form(at) }
    faces = symmetry.equivalent_faces(face, transforms) else fail :index_too_large(at)
    prove every k in 0..faces.size { faces[k] != [0, 0, 0] } by {
      symmetry.each_has_a_direction(faces, transforms, k)
    }

    seen.extend(faces)
    forms.push(Form.new(faces, lattice.normal(face).length() * steps_per_mm))
  }

  // Whether a solid is closed doesn't depend on its size, and one this small is within the limits
  // if it's closed at all.
  habit = Habit { lattice, forms }
  if not habit.is_within_limits(List.filled(forms.size, 1)) { fail :open_shape }
  habit
}

fn in_lowest_terms(face: Indices) -> Indices? {
  claim result != [0, 0, 0]

  [h, k, l] = face
  divisor = h.gcd(k).gcd(l)
  if divisor == 0 { none } else { [h / divisor, k / divisor, l / divisor] }
}

// Returns a wall for each face, form by form.
pub fn Habit.walls(self, reach: [Reach]) -> List<Wall> {
  proved require reach.size == @forms.size

  claim result == @walls_at(reach)
  claim never panics

  if reach.size != @forms.size { panic("each form has a reach") }

  var walls = List<Wall>()
  for at, form in @forms {
    for done, indices in form.faces {
      invariant walls == walls_of(@forms, reach, at) + form.walls_at(reach[at])[..done]

      walls.push(Wall { indices, reach: reach[at] })
    }
  }

  walls
}

pub fn Habit.is_within_limits(self, reach: [Reach]) -> Bool {
  proved require reach.size == @forms.size

  claim result or solid.reaches_limit(@walls_at(reach))
  claim every inner: Spot {
    if result and encloses(@walls_at(reach), inner) and encloses(solid.limits(), inner) {
      @is_bounded(reach)
    }
  }

  claim never panics

  mesh.is_within_limits(@walls(reach))
}

// Returns where a point is in space, in millimeters.
pub fn Habit.position(self, point: Point) -> Vector {
  @lattice.position(point.coordinates()) / steps_per_mm
}

// Returns the outward direction of a face, with a length of 1.
pub fn Habit.normal(self, face: Indices) -> Vector {
  normal = @lattice.normal(face)
  normal / normal.length()
}

// Returns how far a wall is from the seed's center, in millimeters.
pub fn Habit.distance(self, wall: Wall) -> F64 { F64(wall.reach) / @reach_per_mm(wall.indices) }

pub fn Habit.reach_per_mm(self, face: Indices) -> F64 {
  @lattice.normal(face).length() * steps_per_mm
}

pub fn Habit.form_of(self, face: Indices) -> Size? {
  @forms.find_where(form => form.faces.has(face))
}

// Returns the tight reach of a solid whose faces all touch one sphere. Returns none if that's too
// small to measure, or beyond the limits.
pub fn Habit.around_sphere(self, radius: F64) -> List<Reach>? {
  claim if result is some(reach) { @is_tight(reach) }

  var reach = List<Reach>()
  for form in @forms {
    reach.push(try (radius * form.reach_per_mm).round().to_int(1, max_reach))
  }

  proof center_is_inside(self, reach)
  if @is_within_limits(reach) { @tighten(reach) } else { none }
}

// Returns the same solid, with each face that doesn't bound it pulled in to touch it. A face that
// has vanished then waits at its corner or edge, and can come back as soon as it's slow enough.
// Returns none if the solid has no volume.
pub fn Habit.tighten(self, reach: [Reach]) -> List<Reach>? {
  proved require @is_bounded(reach)

  claim (result is not none) == @has_inside(reach)
  claim if result is some(tight) { @is_tightened(reach, tight) }
  claim never panics

  walls = @walls(reach)

  // By symmetry, one face can stand for its form, and their corners for all of the solid's.
  var corners = List<Point>(), hidden = List<Size>()
  for at, form in @forms {
    invariant corners.is_empty() or @has_inside(reach)
    invariant every corner in corners { @contains(reach, corner.spot()) }

    // Whatever cuts into one of the faces so far cuts off one of the corners.
    invariant every done in 0..at { @spans_first_face(corners, reach, done) }
    invariant every done in 0..at {
      hidden.has(done) or @forms[done].fits_around(reach[done], corners)
    }

    face = form.first_face(reach[at], walls)
    spec earlier = corners
    if face.is_empty() { hidden.push(at) } else { corners.append(face.points()) }
    proof adds_first_face(self, reach, at, face, earlier, corners)
  }

  proof if @has_inside(reach) { some_first_face_shows(self, reach) }
  if corners.is_empty() { return none }

  var tight = copy reach
  for done, at in hidden {
    invariant every which, form in @forms {
      hidden[done..].has(which) or form.fits_around(tight[which], corners)
    }

    tight[at] = @forms[at].reach_around(corners)
  }

  proof fitting_is_tight(self, reach, corners, tight)
  tight
}

pub fn Habit.has_volume(self, reach: [Reach]) -> Bool {
  proved require @is_bounded(reach)

  claim result == @has_inside(reach)
  claim never panics

  if reach.all(each => each > 0) {
    proof center_is_inside(self, reach)
    return true
  }

  walls = @walls(reach)
  for at, form in @forms {
    invariant every done in 0..at { not @shows_first_face(reach, done) }

    if not form.first_face(reach[at], walls).is_empty() { return true }
  }

  proof if @has_inside(reach) { some_first_face_shows(self, reach) }
  false
}

// Returns whether a form's faces bound the solid.
pub fn Habit.shows(self, reach: [Reach], form: Size) -> Bool {
  proved require reach.size == @forms.size, form < reach.size

  claim result or not @has_face(reach, form)
  claim if @is_bounded(reach) and result { @has_face(reach, form) }
  claim never panics

  not @forms[form].first_face(reach[form], @walls(reach)).is_empty()
}

fn Form.first_face(self, reach: Reach, walls: [Wall]) -> Polygon {
  spec plane = Wall { indices: @faces[0], reach }.plane()

  proved require @faces[0] != [0, 0, 0]

  claim result.is_section(plane, walls)
  claim result.is_empty() or solid.has_inside(walls)
  claim never panics

  face = polygon.section(Wall { indices: @faces[0], reach }.plane(), walls)
  prove every spot: Spot {
    if is_backed(plane, spot, walls) { encloses(walls, solid.just_behind(plane, spot)) }
  }

  face
}

fn Form.reach_around(self, corners: [Point]) -> Reach {
  proved require corners.size > 0, every corner in corners { corner.spot().is_within_limits() }

  claim @fits_around(result, corners)
  claim never panics

  var farthest = i128.min_value()
  for done, face in @faces {
    for seen, corner in corners {
      invariant is_reached(farthest, @faces, corners)
        or (done + seen == 0 and farthest == i128.min_value())
      invariant takes_in(farthest, @faces[..done], corners)
        and takes_in(farthest, [face], corners[..seen])

      farthest = max(farthest, corner.reach_along(face))
    }
  }

  proof farthest_fits(self, corners, farthest)
  Reach.of(farthest) else panic("the solid is within the limits")
}
