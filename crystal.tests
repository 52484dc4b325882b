import random
import vectors { vec3 }
import ./geometry/exact { Indices }
import ./geometry/lattice { Cell }
import ./growth/habit { steps_per_mm }
import ./tests/helpers/crystals { dissolving, fluorite_cube, gaps, growing, play }
import ./tests/helpers/drawn {
  Eighth, Extras, Quarter, Scale, Steps, Stretch, awkward_mineral, drawn_minerals, scatter,
}
import ./tests/helpers/measures { counts, distance_of, labels, painted, signed_area, top }
import ./tests/helpers/minerals {
  calcite, cube, fluorite, kyanite, pyrite, quartz, sphalerite, tourmaline,
}
import ./view/bands { Band }

// Cubes that are 1, 2 and 3 mm from the center, with those numbers as their labels.
fn nested_cubes() -> Crystal {
  var crystal = Crystal.new(cube, 1.0, 1)
  for label in [2, 2, 3, 3] { crystal.advance(growing(label, [1.0]), 0.5) }
  crystal
}

// Returns each band's label, and how far it goes along x.
fn widths(bands: [Band]) -> List<(Int, F64)> {
  bands.map(band => (band.label, band.outline.map(point => point.x).max() else F64.nan()))
}

test "a slice shows the bands that it passes through, from the outside in" {
  crystal = nested_cubes()
  expect widths(crystal.slice(top, 0.0).bands) == [(3, 3.0), (2, 2.0), (1, 1.0)]
  expect widths(crystal.slice(top * each(1.0, 1e-300, 1e300), -1.5).bands) == [(3, 3.0), (2, 2.0)]
  expect crystal.slice(top, each(3.5, -3.5, 1e300)).bands.is_empty()
}

test "a slice that lies in a face shows what's behind it" {
  expect widths(nested_cubes().slice(top, 3.0).bands) == [(3, 3.0)]
  expect nested_cubes().slice(top, -3.0).bands.is_empty()
}

test "a cube's diagonal slice is a hexagon, and its axes are upright" {
  normal = vec3(1.0, 1.0, 1.0)
  cut = nested_cubes().slice(normal, 0.0)
  expect cut.bands.map(band => band.outline.size) == [6, 6, 6]
  expect cut.right.z == 0.0 and cut.up.z > 0.0
  expect (cut.right.cross(cut.up) - normal / 3.0.sqrt()).length() < 1e-12
}

test "what grows back over a dissolved band has the new label" {
  var crystal = nested_cubes()
  crystal.advance(dissolving([1.0]), 1.5)
  expect widths(crystal.slice(top, 0.0).bands) == [(2, 1.5), (1, 1.0)]
  crystal.advance(growing(4, [1.0]), 1.5)
  expect widths(crystal.slice(top, 0.0).bands) == [(4, 3.0), (2, 1.5), (1, 1.0)]
}

test "a slice needs a real plane" {
  crystal = nested_cubes()
  expect crystal.slice(vec3(0.0, each(0.0, F64.nan(), F64.infinity()), 0.0), 0.0) fails :bad_normal
  expect crystal.slice(vec3(1.0, F64.nan(), 0.0), 0.0) fails :bad_normal
  expect crystal.slice(top, each(F64.nan(), F64.infinity())) fails :bad_distance
}

// A speck of space, which knows nothing of layers. It takes the label of the fluid in which the
// surface passes over it, and loses it when the surface passes back.
data Speck { place: Vector, label: Int? = none }

fn Speck.watch(edit self, now: Shape, label: Int) {
  is_inside = now.faces.size > 0 and now.faces.all(face => face.normal.dot(@place) < face.distance)
  @label = if is_inside { @label else label } else { none }
}

test "a slice agrees with specks that watched the crystal grow" (
  which: Quarter,
  steps: Steps,
  seed: Int,
) {
  var rng = random.new(seed), crystal = Crystal.new(drawn_minerals[which], 1.0, 0)
  normal = scatter(edit rng, 1.0).normalize_or_zero()
  distance = rng.normal()

  var specks = List<Speck>()
  for _ in 0..60 {
    place = scatter(edit rng, 1.5)
    specks.push(Speck { place: place + normal * (distance - normal.dot(place)) })
  }

  seed_shape = crystal.shape()
  for edit speck in specks { speck.watch(seed_shape, 0) }
  for step in steps {
    crystal.advance(step.fluid(drawn_minerals[which]), 1.0)
    (now, cut) = (crystal.shape(), crystal.slice(normal, distance))
    for edit speck in specks {
      speck.watch(now, step.label)
      expect painted(cut.bands, normal, speck.place) == speck.label
    }

    for band in cut.bands {
      expect band.outline.all(point => normal.dot(point).is_near(distance, 1e-7))
    }
  }
}

fn surface_labels(crystal: Crystal, form: Size) -> List<List<Int>> {
  faces = crystal.shape().faces.filter(face => face.form == form)
  Set.of(faces.map(face => face.bands.map(band => band.label))).keys()
}

test "dissolving lays older bands bare on the faces" {
  var crystal = fluorite_cube()
  crystal.advance(growing(2, [1.0, 9.0]), 1.0)
  expect surface_labels(crystal, 0) == [[2]]

  crystal.advance(dissolving([0.1, 2.5]), 1.0)
  expect surface_labels(crystal, 0) == [[2]] and surface_labels(crystal, 1) == [[2, 1]]
}

test "a face's bands agree with a slice just beneath it" (which: Quarter, steps: Steps, seed: Int) {
  var rng = random.new(seed), crystal = Crystal.new(drawn_minerals[which], 1.0, 0)

  // Uneven times keep one band's face from ending up within rounding of another's.
  for step in steps {
    crystal.advance(step.fluid(drawn_minerals[which]), 0.5 + rng.float())
  }

  now = crystal.shape()
  for face in now.faces {
    corners = face.corners.map(corner => now.corners[corner])
    expect face.bands[0].outline.size == corners.size
    if face.area < 1e-6 { continue }  // The slice would be deeper than the face is wide.

    // Every corner gets a random weight, since a band's edge often runs along a diagonal.
    weights = corners.map(_ => 0.01 + rng.float().powi(4))
    var place = vec3(0.0, 0.0, 0.0)
    for at, corner in corners { place += corner * (weights[at] / weights.sum()) }

    beneath = crystal.slice(face.normal, face.distance - 1e-7)
    expect painted(face.bands, face.normal, place) == painted(beneath.bands, face.normal, place)
  }
}

// Expects a form to have `count` faces at this distance, each with just the one band.
fn expect_faces(crystal: Crystal, form: Size, count: Int, distance: F64, label: Int) {
  faces = crystal.shape().faces.filter(face => face.form == form)
  expect faces.size == count
  for face in faces {
    expect face.distance.is_near(distance, 1e-8)
    expect labels(face.bands) == [label]
  }
}

// A cube that grew band 1 out to 1.3 mm and band 2 for another second, and then dissolved as fast.
fn etched_cube(seconds: F64, frames: Int) -> Crystal {
  var crystal = Crystal.new(cube, 1.0, 0)
  for label in [1, 2] {
    play(edit crystal, Fluid { label, saturation: 1.5, rates: [0.6] }, 1.0, frames)
  }

  play(edit crystal, Fluid { label: -1, saturation: 0.5, rates: [0.6] }, seconds, frames)
  crystal
}

test "a band that has just dissolved is on no face, and in no later slice" {
  frames = each(1, 60)
  var crystal = etched_cube(1.0, frames)
  expect_faces(crystal, 0, 6, 1.3, 1)
  expect labels(crystal.slice(top, 0.0).bands) == [1, 0]

  play(edit crystal, Fluid { label: 3, saturation: 1.5, rates: [0.6] }, 1.0, frames)
  cut = crystal.slice(top, 0.0)
  expect labels(cut.bands) == [3, 1, 0]
  for at, size in [1.6, 1.3, 1.0] {
    outline = cut.bands[at].outline
    expect outline.size == 4
    expect outline.all(point => (point.abs() - vec3(size, size, 0.0)).max_abs_component() < 1e-8)
  }
}

test "the frames don't decide whether a band has dissolved" {
  frames = each(1, 60)
  var crystal = Crystal.new(cube, 1.0, 0)
  for fluid in [growing(1, [1.0]), growing(2, [1.0]), dissolving([1.0])] {
    play(edit crystal, fluid, 1.0, frames)
  }

  expect_faces(crystal, 0, 6, 2.0, 1)
}

test "a band that has nearly dissolved is still shown" {
  crystal = etched_cube(0.99999, each(1, 60))
  expect_faces(crystal, 0, 6, 1.300003, 2)
  expect labels(crystal.slice(top, 0.0).bands) == [2, 1, 0]
}

test "a band can grow and dissolve too slowly to see in one frame" {
  var crystal = etched_cube(1.0, 1)
  play(edit crystal, growing(3, [1e-10]), 20_000.0, 20_000)
  expect_faces(crystal, 0, 6, 1.300002, 3)
  play(edit crystal, dissolving([1e-10]), 20_000.0, 20_000)
  expect_faces(crystal, 0, 6, 1.3, 1)
}

test "a band dissolves from one form while another cuts in deeper" {
  var crystal = Crystal.new(fluorite, 0.1, 0)
  for (label, saturation) in [(1, 1.5), (2, 1.5), (-1, 0.5)] {
    play(edit crystal, Fluid { label, saturation, rates: [0.4, 0.2] }, 10.0, 600)
  }

  expect_faces(crystal, 0, 6, 1.63730670, 1)
  expect_faces(crystal, 1, 8, 1.1, 1)
}

test "a seed that dissolves by its radius is gone" {
  radius = each(0.3, 0.5, 0.7)
  var crystal = Crystal.new(cube, radius, 0)
  play(edit crystal, dissolving([radius]), 1.0, each(1, 60))
  expect crystal.is_gone() and counts(crystal.shape()) == (0, 0, 0)
}

type Third = Int where 0 <= it <= 2

// How many steps a chapter is taken in.
const frame_counts = [1, 7, 60]

// Floats hold none of these lengths exactly.
const round_lengths = [0.1, 0.35, 0.7, 123.4]

data Chapter { rates: [Eighth; 4], frames: Third }
type Chapters = List<Chapter> where 1 <= it.size <= 3

fn Crystal.play_chapter(edit self, chapter: Chapter, label: Int, saturation: F64) {
  rates = chapter.rates[..@habit.forms.size].map(rate => F64(rate) / 10.0)
  play(edit self, Fluid { label, saturation, rates }, 1.0, frame_counts[chapter.frames])
}

// Returns the labels on the faces, and in three slices through the center.
fn Crystal.seen_labels(self) -> Set<Int> {
  var seen = Set.of(@shape().faces.flat_map(face => labels(face.bands)))
  for normal in [top, vec3(1.0, 0.0, 0.0), vec3(0.3, 0.5, 0.8)] {
    seen.extend(labels(@slice(normal, 0.0).bands))
  }

  seen
}

test "whatever grows and then dissolves as far is never seen again" (
  which: Quarter,
  radius: Quarter,
  kept: Chapter,
  undone: Chapters,
  frames: Third,
) {
  var crystal = Crystal.new(drawn_minerals[which], round_lengths[radius], 0)
  crystal.play_chapter(kept, 1, 1.5)
  for chapter in undone { crystal.play_chapter(chapter, 2, 1.1) }
  for chapter in undone.reversed() { crystal.play_chapter(Chapter { ..chapter, frames }, -1, 0.9) }
  expect not crystal.seen_labels().has(2)

  crystal.play_chapter(Chapter { rates: [1, 1, 1, 1], frames }, 3, 1.5)
  expect crystal.is_gone() or crystal.seen_labels().has(3)
  expect not crystal.seen_labels().has(2)
}

// A model with no rounding. A box has six faces that move separately, by whole blocks, and each
// block remembers the label that it grew with. Face n is opposite face n + 3.
const box_faces: [Indices] = [[1, 0, 0], [0, 1, 0], [0, 0, 1], [-1, 0, 0], [0, -1, 0], [0, 0, -1]]

type Block = [Int; 3]
type BlockBox { sides: [Int; 6] = [0; 6], blocks: Map<Block, Int> = Map() }

fn BlockBox.move_to(edit self, sides: [Int; 6], label: Int) {
  var blocks = Map<Block, Int>()
  for x in -sides[3]..sides[0] {
    for y in -sides[4]..sides[1] {
      for z in -sides[5]..sides[2] { blocks[[x, y, z]] = @blocks.get([x, y, z]) else label }
    }
  }

  self = BlockBox { sides, blocks }
}

// Returns the labels in one sheet of blocks, from the newest to the oldest.
fn BlockBox.sheet(self, axis: Int, level: Int) -> List<Int> {
  found = @blocks.filter_map((block, label) => if block[axis] == level { label } else { none })
  Set.of(found).keys().sorted().reversed()
}

data Move { is_growing: Bool, blocks: [Third; 6], frames: Third }
type Moves = List<Move> where it.size <= 6

fn expect_same_as_blocks(cell: Cell, block_size: F64, moves: [Move]) {
  var crystal = Crystal.new(Mineral { cell, symmetry: [], forms: box_faces }, block_size, 0)
  var model = BlockBox {}
  model.move_to([1; 6], 0)
  for at, move in moves {
    (direction, saturation) = if move.is_growing { (1, 1.1) } else { (-1, 0.9) }
    var sides = copy model.sides
    for face in 0..6 { sides[face] += direction * move.blocks[face] }
    model.move_to(sides, at + 1)

    rates = move.blocks.map(count => F64(count) * block_size)
    play(edit crystal, Fluid { label: at + 1, saturation, rates }, 10.0, frame_counts[move.frames])
    expect crystal.is_gone() == model.blocks.is_empty()
    if crystal.is_gone() { return }

    for face in crystal.shape().faces {
      (axis, side) = (face.form % 3, sides[face.form])
      expect face.distance.is_near(F64(side) * block_size, 1e-8)
      expect labels(face.bands) == model.sheet(axis, if face.form < 3 { side - 1 } else { -side })
      if face.form >= 3 { continue }

      for level in -sides[axis + 3]..side {
        cut = crystal.slice(face.normal, (F64(level) + 0.5) * block_size)
        expect labels(cut.bands) == model.sheet(axis, level)
      }
    }
  }
}

test "a box shows the same bands as a model made of whole blocks" (
  which: Quarter,
  size: Quarter,
  moves: Moves,
) {
  expect_same_as_blocks(drawn_minerals[which].cell, round_lengths[size], moves)
}

test "a face that dissolves to the far side of a band leaves none of it" {
  (size, frames) = (round_lengths[each(0..4)], each(0..3))
  grow_top = Move { is_growing: true, blocks: [0, 0, 1, 0, 0, 0], frames }
  eat_bottom = Move { is_growing: false, blocks: [0, 0, 0, 0, 0, 1], frames }
  moves = [grow_top, grow_top, eat_bottom, eat_bottom, eat_bottom, eat_bottom]
  expect_same_as_blocks(drawn_minerals[each(0..4)].cell, size, moves)
}

test "a band dissolves away even if it began between two steps" {
  half_step = 0.5 / steps_per_mm
  var crystal = Crystal.new(cube, 1.0, 0)
  crystal.advance(growing(1, [0.25 + half_step]), 1.0)
  rate = F64(each(1..10)) / 10.0
  play(edit crystal, growing(2, [rate]), 1.0, each(1, 7, 60))
  play(edit crystal, dissolving([rate]), 1.0, each(1, 7, 60))
  expect_faces(crystal, 0, 6, 1.25, 1)
}

test "dissolving takes what's left of a band within the margin, and no more" {
  (left, is_kept) = gaps[each(0..gaps.size)]
  frames = each(1, 60)
  mineral = drawn_minerals[each(0..4)]
  var crystal = Crystal.new(mineral, 0.7, 0)
  play(edit crystal, growing(1, mineral.forms.map(_ => 0.3)), 1.0, frames)
  play(edit crystal, dissolving(mineral.forms.map(_ => 0.3 - left)), 1.0, frames)
  expect crystal.shape().faces.all(face => labels(face.bands) == [if is_kept { 1 } else { 0 }])

  play(edit crystal, dissolving(mineral.forms.map(_ => 0.7)), 1.0, frames)
  expect crystal.is_gone() == not is_kept
}

test "the same margin holds at the far side of a band, and of the crystal" {
  (left, is_kept) = gaps[each(0..gaps.size)]
  var crystal = Crystal.new(Mineral { ..kyanite, symmetry: [], forms: box_faces }, 0.7, 0)
  crystal.advance(growing(1, [0.0, 0.0, 0.3, 0.0, 0.0, 0.0]), 1.0)
  from_below = dissolving([0.0, 0.0, 0.0, 0.0, 0.0, 1.0])
  play(edit crystal, from_below, 1.4 - left, each(1, 60))
  expect_faces(crystal, 5, 1, left - 0.7, if is_kept { 0 } else { 1 })

  play(edit crystal, from_below, 0.3, each(1, 60))
  expect crystal.is_gone() == not is_kept
}

test "a band whose last tip has dissolved is gone" {
  size = F64(each(1..10)) / 10.0
  var crystal = Crystal.new(sphalerite, 3.0 * size, 0)
  crystal.advance(growing(1, [size, 0.0]), 1.0)
  play(edit crystal, dissolving([0.0, 2.0 * size]), 1.0, each(1, 60))
  expect crystal.seen_labels() == Set.of([0])
}

test "steps that are far smaller than the margin add up, through bands and back and forth" {
  var crystal = etched_cube(1.0, 1)
  for label in 3..1003 {
    crystal.advance(growing(label, [3e-10]), 1.0)
    crystal.advance(dissolving([1e-10]), 1.0)
  }

  expect distance_of(crystal, 0).is_near(1.3 + 2e-7, 1e-8)
  play(edit crystal, dissolving([1e-10]), 1000.0, 1000)
  expect distance_of(crystal, 0).is_near(1.3 + 1e-7, 1e-8)
  play(edit crystal, dissolving([1e-10]), 1000.0, 1000)
  expect_faces(crystal, 0, 6, 1.3, 1)
}

// A cube that has dissolved to within some picometers of where band 2 began.
fn near_miss(picometers: Int) -> Crystal {
  var crystal = fluorite_cube()
  crystal.advance(growing(2, [1.0, 9.0]), 1.0)
  crystal.advance(dissolving([1.0 - F64(picometers) * 1e-9, 0.0]), 1.0)
  crystal
}

test "a face with a rate of 0 stays still after a near miss" {
  var crystal = near_miss(each(0..15))
  before = crystal.shape()
  crystal.advance(each(growing(3, [0.0, 1.0]), dissolving([0.0, 0.0])), 1.0)
  expect crystal.shape() == before
}

test "a near miss doesn't keep a later band from dissolving" {
  var crystal = near_miss(each(0..15))
  crystal.advance(growing(3, [each(0.0, 0.6), 0.0]), 1.0)
  crystal.advance(growing(4, [0.3, 0.1]), 1.0)
  crystal.advance(dissolving([0.3, 0.1]), 1.0)
  expect not crystal.seen_labels().has(4)
}

test "a slice in a slanted face shows it from outside, and nothing from inside" {
  (mineral, form, face_count, corner_count, expected_area, places) =
    each((pyrite, 0, 12, 5, 1.3975, 4), (calcite, 0, 6, 4, 4.384, 3), (quartz, 3, 6, 5, 0.3525, 4))

  seed = Crystal.new(mineral, 1.0, 0)
  faces = seed.shape().faces.filter(face => face.form == form)
  expect faces.size == face_count
  for face in faces {
    cut = seed.slice(face.normal, face.distance)
    expect labels(cut.bands) == [0]
    expect cut.bands[0].outline.size == corner_count
    expect signed_area(cut.bands[0].outline, face.normal).round_to(places) == expected_area
    expect seed.slice(-face.normal, -face.distance).bands.is_empty()
    expect seed.slice(face.normal, face.distance + 1e-6).bands.is_empty()
    expect labels(seed.slice(face.normal, face.distance - 1e-6).bands) == [0]
  }
}

fn expect_each_face_is_a_slice(crystal: Crystal) {
  for face in crystal.shape().faces {
    expect crystal.slice(face.normal, face.distance).bands == face.bands
    expect crystal.slice(-face.normal, -face.distance).bands.is_empty()
    expect crystal.slice(face.normal, face.distance + 1e-6).bands.is_empty()
  }
}

test "a slice in any face has its bands, even once it's been buried" (
  which: Quarter,
  steps: Steps,
) {
  var crystal = Crystal.new(drawn_minerals[which], 0.7, 0)
  for step in steps { crystal.advance(step.fluid(drawn_minerals[which]), 0.9) }
  expect_each_face_is_a_slice(crystal)

  faces = crystal.shape().faces
  crystal.advance(growing(9, drawn_minerals[which].forms.map(_ => 0.3)), 1.0)
  for face in faces {
    cut = crystal.slice(face.normal, face.distance)
    expect labels(cut.bands) == [9] + labels(face.bands)
    for at, band in face.bands {
      buried = signed_area(cut.bands[at + 1].outline, face.normal)
      expect buried.is_near(signed_area(band.outline, face.normal), 1e-9)
    }

    expect labels(crystal.slice(-face.normal, -face.distance).bands) == [9]
  }
}

test "a slice in any face has its bands, in the most awkward minerals and sizes" (
  extras: Extras,
  stretch: Stretch,
  scale: Scale,
) {
  mineral = awkward_mineral(extras, stretch)
  var crystal = Crystal.new(mineral, 1e-6, 0)
  crystal.advance(growing(1, mineral.forms.map(_ => 0.07)), 10.0.powi(scale)) catch :too_large {}
  expect_each_face_is_a_slice(crystal)
}

test "a slice tells a face from the band beneath it, on the largest crystal" {
  var crystal = Crystal.new(Mineral { ..fluorite, forms: [[1000, 999, 998]] }, 250_000.0, 0)
  crystal.advance(growing(1, [each(1e-12, 1e-10, 1e-6)]), 1.0)
  expect_each_face_is_a_slice(crystal)
}

test "a cut within the margin of a face lies in it, and one any farther doesn't" {
  (gap, is_apart) = gaps[each(0..gaps.size)]
  seed = Crystal.new(each(pyrite, tourmaline), 1.0, 0)
  for face in seed.shape().faces {
    outside = seed.slice(face.normal * 3.0, face.distance + gap)
    expect outside.bands == if is_apart { [] } else { face.bands }
    expect seed.slice(-face.normal, gap - face.distance).bands.is_empty() == not is_apart
  }
}

test "a cut that's tilted from a face by more than rounding stays tilted" {
  (tilt, width) = each((1e-10, 3.0), (1e-8, 0.0))
  expect widths(nested_cubes().slice(vec3(-tilt, 0.0, 1.0), 3.0).bands) == [(3, width)]
}

test "a slice's axes are square to it and upright, whichever way it faces" {
  normal = vec3(each(-1.0, 0.0, 1e-12, 2.0), each(-3.0, 0.0, 1.0), each(-1.0, 0.0, 0.5))
  unit = normal.normalize() else return
  cut = nested_cubes().slice(normal, 0.0)
  expect cut.right.length().is_near(1.0, 1e-9) and cut.up.length().is_near(1.0, 1e-9)
  expect (cut.right.cross(cut.up) - unit).length() < 1e-9
  expect cut.right.z == 0.0 and cut.up.z.is_near(unit.xy().length(), 1e-9)
}

test "a slanted slice is where it was asked for, out to the largest crystal's corner" {
  var crystal = Crystal.new(cube, 1.0, 0)
  crystal.advance(growing(1, [1.0]), 499_999.0)
  normal = vec3(1.0, 1.1, each(0.9, -1.2)).normalize_or_zero()
  to_corner = 500_000.0 * (normal.x + normal.y + normal.z.abs())
  distance = (to_corner - 1.0) * each(1.0, -1.0)

  cut = crystal.slice(normal, distance)
  expect labels(cut.bands) == [1] and cut.bands[0].outline.size == 3
  expect cut.bands[0].outline.all(point => normal.dot(point).is_near(distance, 1e-3))
  expect crystal.slice(normal, distance * 1.00001).bands.is_empty()
}

test "a story that's played over and over keeps none of the bands that it dissolves" {
  var crystal = Crystal.new(fluorite, 4.5, 0)
  for _ in 0..50 {
    // Each pass dissolves the faces that grew least, so no band goes all at once.
    for (grow, dissolve) in [([1.0, 0.2], [0.2, 0.7]), ([0.2, 1.0], [1.0, 0.5])] {
      for label in 1..4 { crystal.advance(growing(label, grow), 1.0 / 3.0) }
      crystal.advance(dissolving(dissolve), 1.0)
    }
  }

  // This cut crosses both forms' faces, so it shows every band.
  expect crystal.history?.layers.size == crystal.slice(vec3(1.0, -1.0, 0.0), 0.0).bands.size
}

fn Crystal.spell_count(self) -> Int { (@sectors?.sources.layers.size else 1) - 1 }

test "more frames and a changing saturation take no more memory" {
  var crystal = Crystal.new(quartz, 1.0, 0)
  for frame in 0..500 {
    crystal.advance(
      Fluid { label: 1, saturation: 1.0 + F64(frame % 5), rates: [0.3, 0.5, 0.9, 0.0] },
      0.01,
    )
  }

  expect crystal.spell_count() == 1
}

test "a story that loops and leaves the same crystal keeps no more spells for it" (
  which: Quarter,
  chapters: Chapters,
  order: [Third; 3],
) {
  // Each chapter is undone, in some other order. The seed is large, so that no face vanishes.
  var crystal = Crystal.new(drawn_minerals[which], 123.4, 0)
  undone = List.filled_by(chapters.size, at => at).sorted_by(at => order[at])
  for _ in 0..12 {
    for at, chapter in chapters {
      crystal.play_chapter(chapter, 1, 1.1)
      crystal.play_chapter(chapters[undone[at]], 1, 0.9)
    }

    expect crystal.spell_count() <= chapters.size
  }
}
