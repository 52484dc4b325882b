// Why the search finds a whole form, and what a transform does to space.

part of symmetry

spec fn is_search_from(
  face: Indices,
  found: [Indices],
  waiting: [Indices],
  transforms: [Transform],
) -> Bool {
  found.size > 0
    and found[0] == face
    and is_connected(found, transforms)
    and (every each in waiting { found.has(each) })
    and every faces: List<Indices> {
      if faces.has(face) and is_closed(faces, transforms) {
        every each in found { faces.has(each) }
      }
    }
}

proof fn image_stays_within(face: Indices, transform: Transform, transforms: [Transform]) {
  require transforms.has(transform)

  claim every faces: List<Indices> {
    if faces.has(face) and is_closed(faces, transforms) {
      transform.apply(face) is some(image) and faces.has(image)
    }
  }
}

// Returns the spot that stands to each face as the given one does to that face's image.
pub spec fn Transform.undo(self, spot: Spot) -> Spot {
  opaque

  claim result.weight == spot.weight
  claim every face: Indices {
    every image: Indices {
      if @takes(face, image) { height(face, result) == height(image, spot) }
    }
  }

  [a, b, c] = @images
  Spot { x: height(a, spot), y: height(b, spot), z: height(c, spot), weight: spot.weight }
}

// Returns one coordinate of the cross product of two faces.
spec fn minor(a: Indices, b: Indices, axis: Int) -> Int {
  (u, v) = ((axis + 1) % 3, (axis + 2) % 3)
  if 0 <= axis < 3 { a[u] * b[v] - a[v] * b[u] } else { 0 }
}

// This is Cramer's rule, which gets a face back from its image.
proof fn image_gives_face(transform: Transform, face: Indices, image: Indices, axis: Int) {
  require transform.takes(face, image), 0 <= axis < 3

  spec b = transform.images[(axis + 1) % 3]
  spec c = transform.images[(axis + 2) % 3]

  claim determinant(transform.images) * face[axis]
    == image[0] * minor(b, c, 0) + image[1] * minor(b, c, 1) + image[2] * minor(b, c, 2)
}

proof fn images_differ(transform: Transform, face: Indices, other: Indices, image: Indices) {
  require transform.takes(face, image), transform.takes(other, image)

  claim face == other

  prove every axis in 0..3 { face[axis] == other[axis] } by {
    image_gives_face(transform, face, image, axis)
    image_gives_face(transform, other, image, axis)
  }
}

pub proof fn parallel_images(
  transform: Transform,
  a: Indices,
  b: Indices,
  a_image: Indices,
  b_image: Indices,
) {
  require transform.takes(a, a_image), transform.takes(b, b_image), are_parallel(a_image, b_image)

  claim are_parallel(a, b)

  prove every axis in 0..3 {
    row = transform.images[axis]
    determinant(transform.images) * minor(a, b, axis)
      == row[0] * minor(a_image, b_image, 0)
        + row[1] * minor(a_image, b_image, 1)
        + row[2] * minor(a_image, b_image, 2)
  }
}

// A transform only shuffles a form's faces, so each is the image of one.
pub proof fn each_is_an_image(faces: [Indices], transforms: [Transform], transform: Transform) {
  require are_alike(faces, transforms), transforms.has(transform)

  claim every image in faces {
    any face in faces { transform.takes(face, image) }
  }

  prove every at in 0..faces.size {
    every earlier in 0..at {
      image_of(transform, faces[at]) != image_of(transform, faces[earlier])
    }
  } by {
    if image_of(transform, faces[at]) == image_of(transform, faces[earlier]) {
      images_differ(transform, faces[at], faces[earlier], image_of(transform, faces[at]))
    }
  }

  pigeonhole(faces, face => image_of(transform, face), faces)
}

spec fn image_of(transform: Transform, face: Indices) -> Indices { transform.apply(face) else face }

pub proof fn each_has_a_direction(faces: [Indices], transforms: [Transform], at: Int) {
  require is_connected(faces, transforms), 0 <= at < faces.size, faces[0] != [0, 0, 0]
  decreases at

  claim faces[at] != [0, 0, 0]

  if at > 0 {
    prove every earlier in 0..at {
      every transform in transforms {
        if transform.takes(faces[earlier], faces[at]) { faces[at] != [0, 0, 0] }
      }
    } by {
      each_has_a_direction(faces, transforms, earlier)
      if faces[at] == [0, 0, 0] {
        images_differ(transform, faces[earlier], [0, 0, 0], faces[at])
      }
    }
  }
}
