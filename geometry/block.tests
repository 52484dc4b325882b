import random

fn cube() -> Block { Block.new(vec3(1.0, 1.0, 1.0)) }

test "a cut leaves the volume behind it, even through corners or in a face" {
  (slope, offset, expected) = each(
    (vec3(1.0, 0.0, 0.0), -1.0, 8.0),
    (vec3(1.0, 0.0, 0.0), 1.0, 0.0),
    (vec3(1.0, -1.0, 0.0), 0.0, 4.0),
    (vec3(1.0, 1.0, 1.0), 1.0, 4.0 / 3.0),
  )

  var block = cube()
  for _ in 0..2 { block.clip(Ramp { slope, offset }) }
  expect block.volume().is_near(expected, 1e-14)
}

test "the two sides of a cut add up, however nearly it repeats the ones before" (seed: Int) {
  var rng = random.new(seed), block = cube(), slope = vec3(1.0, -1.0, 0.0)
  for _ in 0..12 {
    slope += vec3(rng.normal(), rng.normal(), rng.normal()) * 0.1.powi(rng.below(18))
    whole = block.volume()
    var rest = copy block
    block.clip(Ramp { slope, offset: 0.0 })
    rest.clip(Ramp { slope: -slope, offset: 0.0 })
    expect block.volume() > -1e-12 and rest.volume() > -1e-12
    expect (block.volume() + rest.volume()).is_near(whole, 1e-12)
  }
}
