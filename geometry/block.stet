// A convex solid in floats, which is cut down to a sector to measure its volume.
//
// Many borders may meet along one line, or lie in one plane, and rounding can't be trusted to say
// how. So a face is just a bag of sides, and a cut only asks which side of it each corner is on.
// Whatever the answers are, the surface stays closed.

must only panic explicitly

import vectors { vec3 }
import ./lattice { Vector }
import ./ramp { Ramp }

// It runs counterclockwise round its face, seen from outside.
data Side { from: Vector, to: Vector }

// No corner is farther from 0 than `extent`, along any axis.
pub type Block { extent: Vector, faces: List<List<Side>> }

// Returns the box that fills an extent.
pub fn Block.new(extent: Vector) -> Block {
  axes = [vec3(extent.x, 0.0, 0.0), vec3(0.0, extent.y, 0.0), vec3(0.0, 0.0, extent.z)]
  var faces = List<List<Side>>()
  for at, axis in axes {
    (next, last) = (axes[(at + 1) % 3], axes[(at + 2) % 3])
    for (center, u, v) in [(axis, next, last), (-axis, last, next)] {
      corners = [center + u + v, center - u + v, center - u - v, center + u - v]
      faces.push(List.filled_by(4, k => Side { from: corners[k], to: corners[(k + 1) % 4] }))
    }
  }

  Block { extent, faces }
}

// Cuts away the part where a ramp is above 0. If no more than rounding would be cut off, nothing
// is, and if no more would be left, nothing is.
pub fn Block.clip(edit self, cut: Ramp) {
  noise = cut.noise(@extent)
  if @all_corners(corner => cut.at(corner) <= noise) { return }
  if @all_corners(corner => cut.at(corner) >= -noise) {
    @faces.clear()
    return
  }

  var lid = List<Side>()
  for edit face in @faces { clip_face(edit face, cut, edit lid) }
  @faces.push(lid)
  @faces.retain(face => not face.is_empty())
}

fn Block.all_corners(self, test: fn(Vector) -> Bool) -> Bool {
  @faces.all(face => face.all(side => test(side.from)))
}

// Closes the face along the cut, and gives the lid the same sides, the other way round.
fn clip_face(edit face: List<Side>, cut: Ramp, edit lid: List<Side>) {
  if face.all(side => cut.at(side.from) <= 0.0) { return }

  var first: Vector? = none
  for side in replace(edit face, []) {
    (starts_inside, ends_inside) = (cut.at(side.from) <= 0.0, cut.at(side.to) <= 0.0)
    if starts_inside == ends_inside {
      if starts_inside { face.push(side) }
      continue
    }

    (inside, outside) = if starts_inside { (side.from, side.to) } else { (side.to, side.from) }
    crossing = cut.crossing(inside, outside)
    face.push(
      if starts_inside { Side { ..side, to: crossing } } else { Side { ..side, from: crossing } }
    )

    // There are two crossings, or more through rounding. Each is joined to the first.
    if first is some(hub) {
      (from, to) = if starts_inside { (crossing, hub) } else { (hub, crossing) }
      face.push(Side { from, to })
      lid.push(Side { from: to, to: from })
    } else {
      first = crossing
    }
  }
}

pub fn Block.volume(self) -> F64 {
  // Measuring from one of its own corners keeps a small block exact, even if it's far out.
  apex = @faces.first()?.first()?.from else return 0.0
  pyramids = @faces.sum(face => {
    face.sum(side => (side.from - apex).cross(side.to - apex).dot(face[0].from - apex))
  })

  pyramids / 6.0
}
