// Leaves the small faces off a shape, so that it can be folded from card.

must only panic explicitly

import ../geometry/exact { Reach, Wall }
import ../geometry/mesh
import ../growth/habit { Habit }
import ./shape { Shape }

// The least area was negative, or wasn't finite.
pub data BadArea { area: F64 }

pub BadArea is Shown {
  fn text(self) -> Text { "the least area can't be {@area} square millimeters" }
}

// A face of today's shape, with its exact wall.
data Panel { wall: Wall, form: Size, area: F64 }

pub fn build(habit: Habit, reach: [Reach], least_area: F64) -> Shape {
  proved require reach.size == habit.forms.size

  walls = habit.walls(reach)
  solid = mesh.build(walls)
  today = shape.blank(habit, walls, solid)

  // A vanished face has no panel, or it would cut into the corner that its neighbors reach on to.
  panels = List.filled_by(solid.facets.size, at => {
    Panel {
      wall: walls[solid.facets[at].wall],
      form: today.faces[at].form,
      area: today.faces[at].area,
    }
  })

  kept = walls_of(without_small(panels, least_area))

  // Building it again without the vanished faces could number its corners another way.
  if kept.size == panels.size { return today }
  shape.blank(habit, kept, mesh.build(kept))
}

// Leaves out each small form in turn, unless the rest wouldn't close up within the limits.
fn without_small(panels: [Panel], least_area: F64) -> List<Panel> {
  var kept = copy panels
  for form in small_forms(panels, least_area) {
    rest = kept.filter(panel => panel.form != form)
    if mesh.is_within_limits(walls_of(rest)) { kept = rest }
  }

  kept
}

// Returns the forms whose faces are all too small, from the smallest up. Alike faces can differ by
// rounding, so none is judged alone.
fn small_forms(panels: [Panel], least_area: F64) -> List<Size> {
  var forms = List<Size>()
  for panel in panels.sorted_by(panel => panel.area) {
    if panels.all(other => other.form != panel.form or other.area < least_area) {
      forms.push_unique(panel.form)
    }
  }

  forms
}

fn walls_of(panels: [Panel]) -> List<Wall> { panels.map(panel => panel.wall) }
