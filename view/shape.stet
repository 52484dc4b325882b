// Turns the exact solid into floats, for drawing.

must only panic explicitly

import ../geometry/exact { Indices, Wall }
import ../geometry/lattice { Vector, area_of }
import ../geometry/mesh { Edge, Facet, Mesh }
import ../growth/habit { Habit }
import ../growth/history { History }
import ./bands { Band }

pub data Face {
  // The position of its form in the mineral's list.
  form: Size,
  // Its Miller indices, in lowest terms.
  indices: Indices,
  // This points outward, and has a length of 1.
  normal: Vector,
  // How far its plane is from the seed's center, along the normal, in millimeters.
  distance: F64,
  // In square millimeters. A face that's on the point of vanishing may be too small to see.
  area: F64,
  // Positions in the shape's list of corners. They run counterclockwise, seen from outside.
  corners: List<Size>,
  // The first covers the whole face. There are more if it has dissolved into older bands, or stood
  // still while its neighbors grew. A card model's faces have none.
  bands: List<Band>,
}

// A closed, convex solid. Corners are in millimeters from the seed's center. All three lists are
// empty once the crystal has dissolved away.
pub data Shape { corners: List<Vector> = [], edges: List<Edge> = [], faces: List<Face> = [] }

// Whether the shape is the crystal's exact surface, but for rounding to floats.
pub spec fn Shape.is_picture_of(self, habit: Habit, history: History) -> Bool {
  walls = habit.walls_at(history.reach())
  any solid: Mesh {
    solid.is_surface_of(walls) and @rounds(solid, walls, habit) and every at, face in @faces {
      bands.is_picture_of(face.bands, habit, history, walls[solid.facets[at].wall].plane())
    }
  }
}

// Whether the shape is a mesh that's been rounded to floats, whatever bands it has.
pub spec fn Shape.rounds(self, solid: Mesh, walls: [Wall], habit: Habit) -> Bool {
  identical(@corners, solid.corners.map(point => habit.position(point)))
    and @edges == solid.edges
    and @faces.size == solid.facets.size
    and every at, face in @faces { face.rounds(solid.facets[at], walls, habit) }
}

pub spec fn Face.rounds(self, facet: Facet, walls: [Wall], habit: Habit) -> Bool {
  wall = walls.get(facet.wall) else return false
  @lies_in(wall, habit) and identical(@area, area(facet, habit)) and @corners == facet.corners
}

pub spec fn Face.lies_in(self, wall: Wall, habit: Habit) -> Bool {
  @indices == wall.indices
    and habit.form_of(@indices) == @form
    and @form < habit.forms.size
    and habit.forms[@form].faces.has(@indices)
    and identical(@normal, habit.normal(@indices))
    and identical(@distance, habit.distance(wall))
}

pub fn build(habit: Habit, history: History) -> Shape {
  proved require history.reach().size == habit.forms.size

  spec all = habit.walls(history.reach())

  claim result.is_picture_of(habit, history)
  claim result.rounds(mesh.build(all), all, habit)

  walls = habit.walls(history.reach())
  solid = mesh.build(walls)
  var shape = blank(habit, walls, solid)
  for at, facet in solid.facets {
    shape.faces[at].bands = bands.across(facet.polygon, habit, history)
  }

  shape
}

// Rounds the mesh that some of a habit's walls bound, and leaves its faces without bands.
pub fn blank(habit: Habit, walls: [Wall], solid: Mesh) -> Shape {
  claim result.rounds(solid, walls, habit)
  claim every face in result.faces { face.bands.is_empty() }

  var faces = List<Face>()
  for done, facet in solid.facets {
    invariant faces.size == done
    invariant every at, face in faces {
      face.rounds(solid.facets[at], walls, habit) and face.bands.is_empty()
    }

    wall = walls.get(facet.wall) else panic("a facet is part of a wall")
    form = habit.form_of(wall.indices) else panic("a wall is a face of some form")
    faces.push(Face {
      form,
      indices: wall.indices,
      normal: habit.normal(wall.indices),
      distance: habit.distance(wall),
      area: area(facet, habit),
      corners: facet.corners,
      bands: [],
    })
  }

  Shape { corners: solid.corners.map(point => habit.position(point)), edges: solid.edges, faces }
}

pub fn area(facet: Facet, habit: Habit) -> F64 {
  area_of(facet.polygon.points().map(point => habit.position(point)))
}
