// Turns the exact solid into floats, for drawing.

must only panic explicitly

import ../geometry/exact { Indices, Wall }
import ../geometry/lattice { Vector, area_of }
import ../geometry/mesh { Edge, Facet, Mesh }
import ../growth/habit { Habit }
import ../growth/history { History }
import ./bands { Band }

pub data Face {
  // The position of its form in the mineral's list.
  form: Size,
  // Its Miller indices, in lowest terms.
  indices: Indices,
  // This points outward, and has a length of 1.
  normal: Vector,
  // How far its plane is from the seed's center, along the normal, in millimeters.
  distance: F64,
  // In square millimeters. A face that's on the point of vanishing may be too small to see.
  area: F64,
  // Positions in the shape's list of corners. They run counterclockwise, seen from outside.
  corners: List<Size>,
  // The first covers the whole face. There are more if it has dissolved into older bands, or stood
  // still while its neighbors grew. A card model's faces have none.
  bands: List<Band>,
}

// A closed, convex solid. Corners are in millimeters from the seed's center. All three lists are
// empty once the crystal has dissolved away.
pub data Shape { corners: List<Vector> = [], edges: List<Edge> = [], faces: List<Face> = [] }

// Whether the shape is the crystal's exact surface, but for rounding to floats.
pub spec fn Shape.shows(self, habit: Habit, history: History) -> Bool {
  walls = habit.walls_at(history.reach())
  any solid: Mesh {
    solid.is_surface_of(walls)
      and identical(@corners, solid.corners.map(point => habit.position(point)))
      and @edges == solid.edges
      and @faces.size == solid.facets.size
      and every at, face in @faces { face.shows(solid.facets[at], walls, habit, history) }
  }
}

pub spec fn Face.shows(self, facet: Facet, walls: [Wall], habit: Habit, history: History) -> Bool {
  wall = walls.get(facet.wall) else return false
  @indices == wall.indices
    and @form < habit.forms.size
    and habit.forms[@form].faces.has(@indices)
    and identical(@normal, habit.normal(@indices))
    and identical(@distance, habit.distance(wall))
    and @corners == facet.corners
    and bands.shows(@bands, habit, history, wall.plane())
}

pub fn build(habit: Habit, history: History) -> Shape {
  proved require history.reach().size == habit.forms.size

  claim result.shows(habit, history)

  walls = habit.walls(history.reach())
  solid = mesh.build(walls)
  var shape = blank(habit, walls, solid)
  for at, facet in solid.facets {
    shape.faces[at].bands = bands.across(facet.polygon, habit, history)
  }

  shape
}

// Rounds the mesh that some of a habit's walls bound, and leaves its faces without bands.
pub fn blank(habit: Habit, walls: [Wall], solid: Mesh) -> Shape {
  var faces = List<Face>()
  for facet in solid.facets {
    wall = walls.get(facet.wall) else panic("a facet is part of a wall")
    form = habit.form_of(wall.indices) else panic("a wall is a face of some form")
    faces.push(Face {
      form,
      indices: wall.indices,
      normal: habit.normal(wall.indices),
      distance: habit.distance(wall),
      area: area_of(facet.polygon.points().map(point => habit.position(point))),
      corners: facet.corners,
      bands: [],
    })
  }

  Shape { corners: solid.corners.map(point => habit.position(point)), edges: solid.edges, faces }
}
