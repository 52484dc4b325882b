// Tests that a band which has dissolved leaves no film, and that the margin takes no more than
// that.

import vectors { vec3 }
import ../crystal { Crystal }
import ../geometry/exact { Indices }
import ../geometry/lattice { Cell }
import ../growth/fluid { Fluid }
import ../growth/habit { Mineral, steps_per_mm }
import ./helpers/crystals { dissolving, fluorite_cube, gaps, growing, play }
import ./helpers/drawn { Chapter, Chapters, Quarter, Third, drawn_minerals, frame_counts }
import ./helpers/measures { counts, distance_of, labels, top }
import ./helpers/minerals { cube, fluorite, kyanite, sphalerite }

// Expects a form to have `count` faces at this distance, each with just the one band.
fn expect_faces(crystal: Crystal, form: Size, count: Int, distance: F64, label: Int) {
  faces = crystal.shape().faces.filter(face => face.form == form)
  expect faces.size == count
  for face in faces {
    expect face.distance.is_near(distance, 1e-8)
    expect labels(face.bands) == [label]
  }
}

// Returns the labels on the faces, and in three slices through the center.
fn Crystal.seen_labels(self) -> Set<Int> {
  var seen = Set.of(@shape().faces.flat_map(face => labels(face.bands)))
  for normal in [top, vec3(1.0, 0.0, 0.0), vec3(0.3, 0.5, 0.8)] {
    seen.extend(labels(@slice(normal, 0.0).bands))
  }

  seen
}

// A cube that grew band 1 out to 1.3 mm and band 2 for another second, and then dissolved as fast.
fn etched_cube(seconds: F64, frames: Int) -> Crystal {
  var crystal = Crystal.new(cube, 1.0, 0)
  for label in [1, 2] {
    play(edit crystal, Fluid { label, saturation: 1.5, rates: [0.6] }, 1.0, frames)
  }

  play(edit crystal, Fluid { label: -1, saturation: 0.5, rates: [0.6] }, seconds, frames)
  crystal
}

// Face n is opposite face n + 3.
const box_faces: [Indices] = [[1, 0, 0], [0, 1, 0], [0, 0, 1], [-1, 0, 0], [0, -1, 0], [0, 0, -1]]

// Floats hold none of these lengths exactly.
const round_lengths = [0.1, 0.35, 0.7, 123.4]

test "a band that has just dissolved is on no face, and in no later slice" {
  frames = each(1, 60)
  var crystal = etched_cube(1.0, frames)
  expect_faces(crystal, 0, 6, 1.3, 1)
  expect labels(crystal.slice(top, 0.0).bands) == [1, 0]

  play(edit crystal, Fluid { label: 3, saturation: 1.5, rates: [0.6] }, 1.0, frames)
  cut = crystal.slice(top, 0.0)
  expect labels(cut.bands) == [3, 1, 0]
  for at, size in [1.6, 1.3, 1.0] {
    outline = cut.bands[at].outline
    expect outline.size == 4
    expect outline.all(point => (point.abs() - vec3(size, size, 0.0)).max_abs_component() < 1e-8)
  }
}

test "the frames don't decide whether a band has dissolved" {
  frames = each(1, 60)
  var crystal = Crystal.new(cube, 1.0, 0)
  for fluid in [growing(1, [1.0]), growing(2, [1.0]), dissolving([1.0])] {
    play(edit crystal, fluid, 1.0, frames)
  }

  expect_faces(crystal, 0, 6, 2.0, 1)
}

test "a band that has nearly dissolved is still shown" {
  crystal = etched_cube(0.99999, each(1, 60))
  expect_faces(crystal, 0, 6, 1.300003, 2)
  expect labels(crystal.slice(top, 0.0).bands) == [2, 1, 0]
}

test "a band dissolves away even if it began between two steps" {
  half_step = 0.5 / steps_per_mm
  var crystal = Crystal.new(cube, 1.0, 0)
  crystal.advance(growing(1, [0.25 + half_step]), 1.0)
  rate = F64(each(1..10)) / 10.0
  play(edit crystal, growing(2, [rate]), 1.0, each(1, 7, 60))
  play(edit crystal, dissolving([rate]), 1.0, each(1, 7, 60))
  expect_faces(crystal, 0, 6, 1.25, 1)
}

test "a band dissolves from one form while another cuts in deeper" {
  var crystal = Crystal.new(fluorite, 0.1, 0)
  for (label, saturation) in [(1, 1.5), (2, 1.5), (-1, 0.5)] {
    play(edit crystal, Fluid { label, saturation, rates: [0.4, 0.2] }, 10.0, 600)
  }

  expect_faces(crystal, 0, 6, 1.63730670, 1)
  expect_faces(crystal, 1, 8, 1.1, 1)
}

test "a band whose last tip has dissolved is gone" {
  size = F64(each(1..10)) / 10.0
  var crystal = Crystal.new(sphalerite, 3.0 * size, 0)
  crystal.advance(growing(1, [size, 0.0]), 1.0)
  play(edit crystal, dissolving([0.0, 2.0 * size]), 1.0, each(1, 60))
  expect crystal.seen_labels() == Set.of([0])
}

test "a seed that dissolves by its radius is gone" {
  radius = each(0.3, 0.5, 0.7)
  var crystal = Crystal.new(cube, radius, 0)
  play(edit crystal, dissolving([radius]), 1.0, each(1, 60))
  expect crystal.is_gone() and counts(crystal.shape()) == (0, 0, 0)
}

test "dissolving takes what's left of a band within the margin, and no more" {
  (left, is_kept) = gaps[each(0..gaps.size)]
  frames = each(1, 60)
  mineral = drawn_minerals[each(0..4)]
  var crystal = Crystal.new(mineral, 0.7, 0)
  play(edit crystal, growing(1, mineral.forms.map(_ => 0.3)), 1.0, frames)
  play(edit crystal, dissolving(mineral.forms.map(_ => 0.3 - left)), 1.0, frames)
  expect crystal.shape().faces.all(face => labels(face.bands) == [if is_kept { 1 } else { 0 }])

  play(edit crystal, dissolving(mineral.forms.map(_ => 0.7)), 1.0, frames)
  expect crystal.is_gone() == not is_kept
}

test "the same margin holds at the far side of a band, and of the crystal" {
  (left, is_kept) = gaps[each(0..gaps.size)]
  var crystal = Crystal.new(Mineral { ..kyanite, symmetry: [], forms: box_faces }, 0.7, 0)
  crystal.advance(growing(1, [0.0, 0.0, 0.3, 0.0, 0.0, 0.0]), 1.0)
  from_below = dissolving([0.0, 0.0, 0.0, 0.0, 0.0, 1.0])
  play(edit crystal, from_below, 1.4 - left, each(1, 60))
  expect_faces(crystal, 5, 1, left - 0.7, if is_kept { 0 } else { 1 })

  play(edit crystal, from_below, 0.3, each(1, 60))
  expect crystal.is_gone() == not is_kept
}

test "a band can grow and dissolve too slowly to see in one frame" {
  var crystal = etched_cube(1.0, 1)
  play(edit crystal, growing(3, [1e-10]), 20_000.0, 20_000)
  expect_faces(crystal, 0, 6, 1.300002, 3)
  play(edit crystal, dissolving([1e-10]), 20_000.0, 20_000)
  expect_faces(crystal, 0, 6, 1.3, 1)
}

test "steps that are far smaller than the margin add up, through bands and back and forth" {
  var crystal = etched_cube(1.0, 1)
  for label in 3..1003 {
    crystal.advance(growing(label, [3e-10]), 1.0)
    crystal.advance(dissolving([1e-10]), 1.0)
  }

  expect distance_of(crystal, 0).is_near(1.3 + 2e-7, 1e-8)
  play(edit crystal, dissolving([1e-10]), 1000.0, 1000)
  expect distance_of(crystal, 0).is_near(1.3 + 1e-7, 1e-8)
  play(edit crystal, dissolving([1e-10]), 1000.0, 1000)
  expect_faces(crystal, 0, 6, 1.3, 1)
}

// A cube that has dissolved to within some picometers of where band 2 began.
fn near_miss(picometers: Int) -> Crystal {
  var crystal = fluorite_cube()
  crystal.advance(growing(2, [1.0, 9.0]), 1.0)
  crystal.advance(dissolving([1.0 - F64(picometers) * 1e-9, 0.0]), 1.0)
  crystal
}

test "a face with a rate of 0 stays still after a near miss" {
  var crystal = near_miss(each(0..15))
  before = crystal.shape()
  crystal.advance(each(growing(3, [0.0, 1.0]), dissolving([0.0, 0.0])), 1.0)
  expect crystal.shape() == before
}

test "a near miss doesn't keep a later band from dissolving" {
  var crystal = near_miss(each(0..15))
  crystal.advance(growing(3, [each(0.0, 0.6), 0.0]), 1.0)
  crystal.advance(growing(4, [0.3, 0.1]), 1.0)
  crystal.advance(dissolving([0.3, 0.1]), 1.0)
  expect not crystal.seen_labels().has(4)
}

test "whatever grows and then dissolves as far is never seen again" (
  which: Quarter,
  radius: Quarter,
  kept: Chapter,
  undone: Chapters,
  frames: Third,
) {
  mineral = drawn_minerals[which]
  var crystal = Crystal.new(mineral, round_lengths[radius], 0)
  kept.play(edit crystal, mineral, 1, 1.5)
  for chapter in undone { chapter.play(edit crystal, mineral, 2, 1.1) }
  for chapter in undone.reversed() {
    Chapter { ..chapter, frames }.play(edit crystal, mineral, -1, 0.9)
  }

  expect not crystal.seen_labels().has(2)

  Chapter { rates: [1, 1, 1, 1], frames }.play(edit crystal, mineral, 3, 1.5)
  expect crystal.is_gone() or crystal.seen_labels().has(3)
  expect not crystal.seen_labels().has(2)
}

type Block = [Int; 3]

// A model with no rounding. A box has six faces that move separately, by whole blocks, and each
// block remembers the label that it grew with.
type BlockBox { sides: [Int; 6] = [0; 6], blocks: Map<Block, Int> = Map() }

fn BlockBox.move_to(edit self, sides: [Int; 6], label: Int) {
  var blocks = Map<Block, Int>()
  for x in -sides[3]..sides[0] {
    for y in -sides[4]..sides[1] {
      for z in -sides[5]..sides[2] { blocks[[x, y, z]] = @blocks.get([x, y, z]) else label }
    }
  }

  self = BlockBox { sides, blocks }
}

// Returns the labels in one sheet of blocks, from the newest to the oldest.
fn BlockBox.sheet(self, axis: Int, level: Int) -> List<Int> {
  found = @blocks.filter_map((block, label) => if block[axis] == level { label } else { none })
  Set.of(found).keys().sorted().reversed()
}

data Move { is_growing: Bool, blocks: [Third; 6], frames: Third }
type Moves = List<Move> where it.size <= 6

fn expect_same_as_blocks(cell: Cell, block_size: F64, moves: [Move]) {
  var crystal = Crystal.new(Mineral { cell, symmetry: [], forms: box_faces }, block_size, 0)
  var model = BlockBox {}
  model.move_to([1; 6], 0)
  for at, move in moves {
    (direction, saturation) = if move.is_growing { (1, 1.1) } else { (-1, 0.9) }
    var sides = copy model.sides
    for face in 0..6 { sides[face] += direction * move.blocks[face] }
    model.move_to(sides, at + 1)

    rates = move.blocks.map(count => F64(count) * block_size)
    play(edit crystal, Fluid { label: at + 1, saturation, rates }, 10.0, frame_counts[move.frames])
    expect crystal.is_gone() == model.blocks.is_empty()
    if crystal.is_gone() { return }

    for face in crystal.shape().faces {
      (axis, side) = (face.form % 3, sides[face.form])
      expect face.distance.is_near(F64(side) * block_size, 1e-8)
      expect labels(face.bands) == model.sheet(axis, if face.form < 3 { side - 1 } else { -side })
      if face.form >= 3 { continue }

      for level in -sides[axis + 3]..side {
        cut = crystal.slice(face.normal, (F64(level) + 0.5) * block_size)
        expect labels(cut.bands) == model.sheet(axis, level)
      }
    }
  }
}

test "a box shows the same bands as a model made of whole blocks" (
  which: Quarter,
  size: Quarter,
  moves: Moves,
) {
  expect_same_as_blocks(drawn_minerals[which].cell, round_lengths[size], moves)
}

test "a face that dissolves to the far side of a band leaves none of it" {
  (size, frames) = (round_lengths[each(0..4)], each(0..3))
  grow_top = Move { is_growing: true, blocks: [0, 0, 1, 0, 0, 0], frames }
  eat_bottom = Move { is_growing: false, blocks: [0, 0, 0, 0, 0, 1], frames }
  moves = [grow_top, grow_top, eat_bottom, eat_bottom, eat_bottom, eat_bottom]
  expect_same_as_blocks(drawn_minerals[each(0..4)].cell, size, moves)
}
