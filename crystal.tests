// Tests that a crystal doesn't remember more than it needs. These look at its private fields, and
// tests/ has all that goes through its calls.

import vectors { vec3 }
import ./tests/helpers/crystals { dissolving, growing }
import ./tests/helpers/drawn { Chapters, Quarter, Third, drawn_minerals }
import ./tests/helpers/minerals { fluorite, quartz }

test "a story that's played over and over keeps none of the bands that it dissolves" {
  var crystal = Crystal.new(fluorite, 4.5, 0)
  for _ in 0..50 {
    // Each pass dissolves the faces that grew least, so no band goes all at once.
    for (grow, dissolve) in [([1.0, 0.2], [0.2, 0.7]), ([0.2, 1.0], [1.0, 0.5])] {
      for label in 1..4 { crystal.advance(growing(label, grow), 1.0 / 3.0) }
      crystal.advance(dissolving(dissolve), 1.0)
    }
  }

  // This cut crosses both forms' faces, so it shows every band.
  expect crystal.body?.history.layers.size == crystal.slice(vec3(1.0, -1.0, 0.0), 0.0).bands.size
}

fn Crystal.spell_count(self) -> Int { (@body?.sectors.sources.layers.size else 1) - 1 }

test "more frames and a changing saturation take no more memory" {
  var crystal = Crystal.new(quartz, 1.0, 0)
  for frame in 0..500 {
    crystal.advance(
      Fluid { label: 1, saturation: 1.0 + F64(frame % 5), rates: [0.3, 0.5, 0.9, 0.0] },
      0.01,
    )
  }

  expect crystal.spell_count() == 1
}

test "a story that loops and leaves the same crystal keeps no more spells for it" (
  which: Quarter,
  chapters: Chapters,
  order: [Third; 3],
) {
  // Each chapter is undone, in some other order. The seed is large, so that no face vanishes.
  mineral = drawn_minerals[which]
  var crystal = Crystal.new(mineral, 123.4, 0)
  undone = List.filled_by(chapters.size, at => at).sorted_by(at => order[at])
  for _ in 0..12 {
    for at, chapter in chapters {
      chapter.play(edit crystal, mineral, 1, 1.1)
      chapters[undone[at]].play(edit crystal, mineral, 1, 0.9)
    }

    expect crystal.spell_count() <= chapters.size
  }
}
