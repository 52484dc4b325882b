// Grows a crystal by pushing its flat faces outward, and dissolves it by pulling them in.
// Lengths are in millimeters, and times are in seconds.

must only panic explicitly

import ./growth/habit { BadMineral, Habit, Mineral }
import ./growth/history { History, Layer }
import ./view/shape { Shape }

// The seed's radius wasn't between about a picometer and the largest size that a crystal can have.
pub data BadSeed { radius: F64 }

BadSeed is Shown {
  fn text(self) -> Text { "a seed can't have a radius of {@radius} mm" }
}

// One crystal, with all of its bands.
pub type Crystal { habit: Habit, history: History }

// Starts a crystal from a seed whose faces are all `seed_radius` from its center. The seed is the
// innermost band, and has `seed_label`.
export fn Crystal.new(mineral: Mineral, seed_radius: F64, seed_label: Int) -> Crystal
    fails BadMineral | BadSeed {
  faces = Habit.new(mineral)
  reach = faces.around_sphere(seed_radius) else fail BadSeed { radius: seed_radius }
  Crystal { habit: faces, history: History.new(Layer { label: seed_label, reach }) }
}

// Returns the corners, edges and faces that the crystal has now.
export fn Crystal.shape(self) -> Shape { shape.build(@habit, @history) }
