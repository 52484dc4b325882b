// Tests the sectors with worked examples, and drawn_sectors.tests does with drawn stories.

import vectors { vec3 }
import ../crystal { Crystal }
import ../geometry/exact { Indices }
import ../geometry/lattice { Vector }
import ../growth/fluid { Fluid }
import ../view/pieces { Piece, Sector }
import ./helpers/crystals {
  capped_box, dissolving, etched_box, even_box, growing, grown, tapered_box,
}
import ./helpers/measures { expect_numbers, expect_volumes, front, signed_area, surrounds, top }
import ./helpers/minerals { box }

// This stands for the seed in a list of faces.
const seed: Indices = [0, 0, 0]

fn Crystal.flat_cut(self) -> List<Piece> { @sector_slice(top, 0.0).pieces }

fn Piece.face(self) -> Indices { @sector?.indices else seed }

fn area_for(pieces: [Piece], normal: Vector, face: Indices) -> F64 {
  pieces.filter(piece => piece.face() == face).sum(piece => signed_area(piece.outline, normal))
}

// Expects each face and its mirror images to have this area in all, and no others to have any.
fn expect_sector_areas(pieces: [Piece], normal: Vector, areas: [(Indices, F64)]) {
  var expected = Map<Indices, F64>()
  for ([h, k, l], area) in areas {
    for a in [h, -h] {
      for b in [k, -k] {
        for c in [l, -l] {
          if vec3(F64(a), F64(b), F64(c)).dot(normal) >= 0.0 { expected[[a, b, c]] = area }
        }
      }
    }
  }

  for face in expected.keys() + pieces.map(piece => piece.face()) {
    expect area_for(pieces, normal, face).is_near(expected.get(face) else 0.0, 1e-7)
  }
}

// Expects a piece to have just these corners in the flat cut, in this order.
fn expect_outline(piece: Piece?, corners: [(F64, F64)]) {
  outline = piece?.outline else []
  points = corners.map(((x, y)) => vec3(x, y, 0.0))
  expect outline.size == points.size
  first = outline.find_min_by(point => (point - points[0]).length()) else 0
  for at, point in points {
    expect (outline[(first + at) % outline.size] - point).length() < 1e-8
  }
}

fn faces_at(pieces: [Piece], x: F64, y: F64) -> List<Indices> {
  pieces.filter(piece => surrounds(piece.outline, top, vec3(x, y, 0.0))).map(piece => piece.face())
}

test "each face leaves one sector, however many frames it took" {
  crystal = even_box(each(false, true))
  cut = crystal.flat_cut()
  expect cut.size == 5
  expect cut.all(piece => piece.label == if piece.sector is none { 0 } else { 1 })
  expect cut.all(piece => piece.sector?.form == piece.face().find_where(index => index != 0))
  expect_sector_areas(cut, top, [(seed, 4.0), ([1, 0, 0], 3.0), ([0, 1, 0], 3.0)])
  expect_outline(cut.first_where(piece => piece.face() == [1, 0, 0]), [
    (1.0, -1.0),
    (2.0, -2.0),
    (2.0, 2.0),
    (1.0, 1.0),
  ])

  higher = crystal.sector_slice(top, 1.5).pieces
  expect higher.size == 5
  expect_sector_areas(higher, top, [([0, 0, 1], 9.0), ([1, 0, 0], 1.75), ([0, 1, 0], 1.75)])
}

test "a cut along a border gives each point to one side" {
  normal = vec3(1.0, -1.0, 0.0)
  cut = even_box(each(false, true)).sector_slice(normal, 0.0).pieces
  root = 2.0.sqrt()
  expect area_for(cut, normal, seed).is_near(4.0 * root, 1e-7)
  expect area_for(cut, normal, each([0, 0, 1], [0, 0, -1])).is_near(3.0 * root, 1e-7)
  for side in [1, -1] {
    area = area_for(cut, normal, [side, 0, 0]) + area_for(cut, normal, [0, side, 0])
    expect area.is_near(3.0 * root, 1e-7)
  }
}

test "a slice by sector has a plain slice's axes and refusals, even once the crystal is gone" {
  var crystal = even_box(false)
  if each(false, true) { crystal.advance(dissolving([1.0, 1.0, 1.0]), 2.0) }

  normal = each(top, vec3(1.0, -1.0, 0.0), vec3(3e300, 2e300, -1e300))
  (cut, plain) = (crystal.sector_slice(normal, 0.0), crystal.slice(normal, 0.0))
  expect (cut.right, cut.up) == (plain.right, plain.up)
  expect cut.pieces.is_empty() == crystal.is_gone()
  expect crystal.sector_slice(normal, each(4.0, -1e300)).pieces.is_empty()
  expect crystal.sector_slice(top * each(0.0, F64.nan()), 0.0) fails :bad_normal
  expect crystal.sector_slice(top, F64.infinity()) fails :bad_distance
}

test "the sector of a fast face tapers to a point" {
  cut = tapered_box().flat_cut()
  expect tapered_box().shape().faces.size == 6
  expect_sector_areas(cut, top, [
    (seed, 30.0),
    ([1, 0, 0], 24.0),
    ([0, 1, 0], 23.0),
    ([1, 1, 0], 5.0),
  ])
  expect_outline(cut.first_where(piece => piece.face() == [1, 1, 0]), [
    (3.0, 1.5),
    (5.0, 5.0),
    (1.0, 3.0),
  ])
}

test "a face that comes back starts again from its edge" {
  var crystal = tapered_box()
  crystal.advance(growing(2, [1.0, 1.0, 1.0, 0.2]), 1.0)
  cut = crystal.flat_cut()
  expect tapered_box().flat_cut().all(piece => cut.has(piece))
  expect_outline(cut.first_where(piece => piece.face() == [1, 1, 0] and piece.label == 2), [
    (6.0, 6.0),
    (7.0, 5.5),
    (5.0, 7.0),
  ])
}

test "a vanished face that just keeps up with its edge has none of a cut along that border" {
  var crystal = tapered_box()
  speed = F64(each(1..10)) / 7.0
  crystal.advance(growing(2, [speed, speed, speed, 1.4 * speed]), 1.0)
  cut = crystal.sector_slice(vec3(1.0, -1.0, 0.0) * each(1.0, -1.0), 0.0).pieces
  expect cut.count(piece => piece.label == 2) == 4
  expect not cut.any(piece => piece.label == 2 and piece.sector?.form == 3)
}

test "a border bends where the rates change, even under one label" {
  var crystal = even_box(false)
  crystal.advance(growing(1, [3.0, 1.0, 1.0]), 1.0)
  cut = crystal.flat_cut()
  expect_sector_areas(cut, top, [(seed, 4.0), ([1, 0, 0], 18.0), ([0, 1, 0], 10.0)])
  expect faces_at(cut, 2.2, 1.9) == [[1, 0, 0]]
  for (x, y) in [(1.5, 1.5), (2.3, 2.1), (4.7, 2.9)] {
    expect faces_at(cut, x, y - 1e-6) == [[1, 0, 0]] and faces_at(cut, x, y + 1e-6) == [[0, 1, 0]]
  }

  expect crystal.slice(top, 0.0).bands.size == 2
}

// Expects a flat cut to have the seed's 4 square millimeters, and other pieces with these areas.
fn expect_piece_areas(crystal: Crystal, areas: [F64]) {
  cut = crystal.flat_cut()
  expect area_for(cut, top, seed).is_near(4.0, 1e-7)
  others = cut.filter(piece => piece.sector is not none)
  expect cut.size == others.size + 1
  expect_numbers(others.map(piece => signed_area(piece.outline, top)).sorted(), areas)
}

test "pieces with the same face and label aren't joined, even where their bands are" {
  expect_piece_areas(capped_box(), [3.0, 3.0, 3.0, 3.0, 5.0, 5.0, 5.0, 5.0])
}

test "rates that are all doubled begin another spell" {
  var crystal = even_box(false)
  crystal.advance(growing(1, [2.0, 2.0, 2.0]), 0.5)
  expect_piece_areas(crystal, [3.0, 3.0, 3.0, 3.0, 5.0, 5.0, 5.0, 5.0])
}

test "a rest doesn't break a spell, whatever its label and rates, and nor does a stronger fluid" {
  var crystal = even_box(false)
  crystal.advance(Fluid { label: 7, saturation: 1.0, rates: [5.0, 0.0, 2.0] }, 1.0)
  crystal.advance(Fluid { label: 1, saturation: 3.0, rates: [1.0, 1.0, 1.0] }, 0.5)
  expect_piece_areas(crystal, [8.0, 8.0, 8.0, 8.0])
}

test "a cut in a face shows its sectors from outside, and nothing from inside" {
  cut = etched_box().sector_slice(front, 2.0).pieces
  expect_sector_areas(cut, front, [([1, 0, 0], 16.0), ([0, 1, 0], 5.0), ([0, 0, 1], 5.0)])
  expect etched_box().sector_slice(-front, -2.0).pieces.is_empty()
}

test "what grows back belongs to the face that grows it then" {
  expect faces_at(grown(box, 1.0, [1.0, 1.0, 1.0], 2.0).flat_cut(), 2.5, 2.8) == [[0, 1, 0]]

  var crystal = etched_box()
  crystal.advance(growing(1, [1.0, 0.0, 0.0]), 1.0)
  expect faces_at(crystal.flat_cut(), 2.5, 2.8) == [[1, 0, 0]]
}

fn Crystal.pieces_on(self, face: Indices) -> List<Piece> {
  @face_sectors().first_where(each => each.indices == face)?.pieces else []
}

test "dissolving bares the sectors inside a face, and growing covers them" {
  var crystal = etched_box()
  bared = crystal.pieces_on([1, 0, 0])
  expect_sector_areas(bared, front, [([1, 0, 0], 16.0), ([0, 1, 0], 5.0), ([0, 0, 1], 5.0)])

  crystal.advance(growing(1, [1.0, 0.0, 0.0]), 1.0)
  expect crystal.pieces_on([1, 0, 0]).size == 1
  expect_sector_areas(crystal.pieces_on([1, 0, 0]), front, [([1, 0, 0], 36.0)])
}

test "a face that's held still shows the seed, and the sectors of its neighbors" {
  still = grown(box, 1.0, [0.0, 1.0, 1.0], 1.0).pieces_on([1, 0, 0])
  expect still.size == 5
  expect_sector_areas(still, front, [(seed, 4.0), ([0, 1, 0], 3.0), ([0, 0, 1], 3.0)])
}

test "a growing face is all its own sector, however slow or fast it is" {
  rate = each(1e-8, 1e-6, 1e-3, 0.7, 1e3)
  for face in grown(box, 0.7, [0.3, rate, 1.1], 0.9).face_sectors() {
    expect face.pieces.map(piece => piece.sector)
      == [Sector { form: face.form, indices: face.indices }]
    expect face.pieces[0].outline.size == 4
  }
}

test "a crystal that's gone has no faces to divide, and no volumes" {
  var crystal = even_box(false)
  crystal.advance(dissolving([1.0, 1.0, 1.0]), 2.0)
  expect crystal.is_gone() and crystal.face_sectors().is_empty() and crystal.volumes().is_empty()
}

test "a story that loops keeps nothing of the sectors that it dissolves" {
  var crystal = grown(box, 1.0, [0.0, 0.0, 1.0], 1.0)
  for _ in 0..each(1, 10, 300) {
    crystal.advance(growing(1, [1.0, 1.0, 0.0]), 1.0)
    crystal.advance(dissolving([1.0, 0.0, 1.0]), 1.0)
    crystal.advance(growing(1, [0.0, 0.0, 1.0]), 1.0)
    crystal.advance(dissolving([0.0, 1.0, 0.0]), 1.0)
  }

  side = vec3(0.0, 1.0, 0.0)
  cut = crystal.sector_slice(side, 0.0).pieces
  expect cut.size == 3
  expect_sector_areas(cut, side, [(seed, 4.0), ([0, 0, 1], 2.0)])
  expect_volumes(crystal, 8.0, [(1, 2, 8.0)])
}
