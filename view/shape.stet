// Turns the exact solid into floats, for drawing.

must only panic explicitly

import ../geometry/exact { Indices }
import ../geometry/lattice { Vector }
import ../geometry/mesh { Edge }
import ../growth/habit { Habit, steps_per_mm }
import ../growth/history { History }

pub data Face {
  // The position of its form in the mineral's list.
  form: Size,
  // Its Miller indices, in lowest terms.
  indices: Indices,
  // This points outward, and has a length of 1.
  normal: Vector,
  // How far its plane is from the seed's center, along the normal, in millimeters.
  distance: F64,
  // Positions in the shape's list of corners. They run counterclockwise, seen from outside.
  corners: List<Size>,
}

// A closed, convex solid. Corners are in millimeters from the seed's center. All three lists are
// empty once the crystal has dissolved away.
pub data Shape { corners: List<Vector> = [], edges: List<Edge> = [], faces: List<Face> = [] }

pub fn build(habit: Habit, history: History) -> Shape {
  walls = habit.walls(history.reach())
  solid = mesh.build(walls)

  var faces = List<Face>()
  for facet in solid.facets {
    wall = walls.get(facet.wall) else panic("a facet is part of a wall")
    form = habit.form_of(wall.indices) else panic("a wall is a face of some form")
    normal = habit.lattice.normal(wall.indices)
    faces.push(Face {
      form,
      indices: wall.indices,
      normal: normal / normal.length(),
      distance: F64(wall.reach) / (normal.length() * steps_per_mm),
      corners: facet.corners,
    })
  }

  Shape { corners: solid.corners.map(point => habit.position(point)), edges: solid.edges, faces }
}
