import ./dials { Heading, Notch }
import ./grid { Extent, layer_count }
import ./staging { place_particles }

const side = 48
const speck = Spot { x: 24, y: 40, layer: 1 }

// A crack of rust across the top of one layer, and one speck near the bottom.
fn garden(speck_mineral: Mineral = :manganese) -> Slab {
  var slab = Slab.new(Extent { width: side, height: side })
  for x in 0..side { slab.carve(Spot { x, y: 3, layer: 1 }, :crack(:rust)) }
  expect slab.plant(speck, speck_mineral)
  slab
}

fn grown(take slab: Slab, dials: Dials, steps: Int) -> Slab {
  var rng = random.new(1)
  advance(edit slab, dials, edit rng, steps)
  slab
}

fn deposits_in(slab: Slab, layer: Int) -> Int {
  slab.growth.grains.count(grain => grain.parent is not none and grain.at.layer == layer)
}

// Returns the share of the fern's bounding box that it fills, in percent.
fn density(slab: Slab) -> Int {
  xs = slab.growth.grains.map(grain => grain.at.x).sorted()
  ys = slab.growth.grains.map(grain => grain.at.y).sorted()
  100 * xs.size / ((xs[xs.size - 1] - xs[0] + 1) * (ys[ys.size - 1] - ys[0] + 1))
}

test "a fern grows, and the cells themselves balance the count of particles" {
  slab = grown(garden(), Dials { flow: 3 }, 600)
  var filled = 0
  slab.extent().each_spot(at => if slab.cells.get(at) is some(:grown(_)) { filled += 1 })
  expect filled > 50 and slab.washed_out > 0 and not slab.particles.is_empty()
  expect slab.released == slab.particles.size + (filled - 1) + slab.washed_out
}

test "a speck of another family doesn't grow" {
  slab = grown(garden(:azurite), Dials { flow: 3 }, 600)
  expect slab.released > 1000 and slab.growth.deposit_count == 0
}

test "nothing gets past a wall, even a diagonal one that's one cell thick" {
  var slab = garden()
  for layer in 0..layer_count {
    for x in 0..side {
      slab.carve(Spot { x, y: 12 + (x - 24).abs(), layer }, :sealed)
      slab.drill(Spot { x, y: 8, layer })
    }
  }

  // This one is right behind the wall, and shares a corner with a cell on the wet side.
  expect slab.plant(Spot { x: 30, y: 19, layer: 1 }, :rust)
  slab = grown(slab, Dials { flow: 3, current: 9 }, 600)
  expect slab.growth.deposit_count == 0 and slab.particles.size > 500
  expect slab.particles.all(particle => particle.at.y < 12 + (particle.at.x - 24).abs())
}

test "growth spreads to another layer only if there are pores, and they're open" {
  (has_pores, pores) = each((true, 9), (true, 0), (false, 9))
  var slab = garden()
  if has_pores {
    slab.extent().each_spot(at => if at.x % 4 == 0 and at.y % 4 == 0 { slab.drill(at) })
  }

  slab = grown(slab, Dials { flow: 3, pores }, 600)
  expect (deposits_in(slab, 2) > 0) == (has_pores and pores > 0)
}

test "moss is much denser than feathers" {
  feathers = grown(garden(), Dials { flow: 3, texture: 0 }, 1500)
  moss = grown(garden(), Dials { flow: 3, texture: 9 }, 1500)
  expect density(moss) * 2 > density(feathers) * 3
}

test "outer branches starve the inner ones" {
  var slab = garden()
  for x in 4..44 {
    expect slab.plant(Spot { x, y: 30, layer: 1 }, :rust) or x == 24
  }

  slab = grown(slab, Dials { flow: 3 }, 600)
  sheltered = slab.growth.grains.count(grain => grain.speck == 0)
  expect slab.growth.deposit_count > 100 and sheltered < 10
}

test "growth chokes the cracks that it nears, and then the slab drains" {
  slab = grown(garden(), Dials { flow: 3, current: 9 }, 3000)
  expect open_cracks(slab).is_empty()
  expect grown(slab, Dials { flow: 3, current: 9 }, 1000).particles.is_empty()
}

test "a deposit chokes only its own family's cracks, within 6 cells in its layer" {
  (x, y, layers, mineral, is_choked) = each(
    (6, -6, 0, Mineral.ochre, true),
    (-6, 6, 0, Mineral.rust, true),
    (7, 0, 0, Mineral.rust, false),
    (0, -7, 0, Mineral.rust, false),
    (0, 2, 1, Mineral.rust, false),
    (0, 2, 0, Mineral.azurite, false),
  )

  var slab = garden()
  crack = speck.moved(x, y, layers)
  slab.carve(crack, :crack(mineral))
  choke_cracks(edit slab, Particle { at: speck, mineral: :rust })
  expect slab.ground(crack) == if is_choked { Ground.dry_crack } else { :crack(mineral) }
}

test "growth chokes a crack behind a seal, and leaves the seal whole" {
  var slab = garden()
  wall = slab.extent().spots_where(at => at.y == 2 and at.layer == 1)
  for at in wall {
    slab.carve(at, :sealed)
    slab.carve(at.moved(0, -1), :crack(:ochre))
  }

  slab = grown(slab, Dials { flow: 3, current: 9 }, 3000)
  expect wall.any(at => slab.ground(at.moved(0, -1)) == :dry_crack)
  expect wall.all(at => slab.ground(at) == :sealed)
}

test "with no flow, nothing is released" {
  expect grown(garden(), Dials { flow: 0 }, 10).released == 0
}

test "any dials keep to their population" (dials: Dials) {
  expect grown(garden(), dials, 20).particles.size <= dials.population()
}

test "a short crack lets in less than a long one" {
  var short = garden()
  for x in 4..side { short.carve(Spot { x, y: 3, layer: 1 }, :stone) }
  expect 0 < 5 * grown(short, Dials {}, 100).released < grown(garden(), Dials {}, 100).released
}

const center = Spot { x: 50, y: 50, layer: 1 }

// A slab that's so wide that its swarm of 1,000 won't reach an edge.
fn open_stone() -> Slab {
  var slab = Slab.new(Extent { width: 100, height: 100 })
  place_particles(edit slab, center, :rust, 1000)
  slab
}

// Returns how far a swarm has gone right and down after 40 steps, on average, in whole cells.
fn drift(dials: Dials) -> (F64, F64) {
  particles = grown(open_stone(), dials, 40).particles
  right = F64(particles.sum(particle => particle.at.x - center.x)) / F64(particles.size)
  down = F64(particles.sum(particle => particle.at.y - center.y)) / F64(particles.size)
  (right.round(), down.round())
}

test "the current runs the way that the heading says" {
  (heading, expected) = each(
    (Heading.up, (0.0, -8.0)),
    (Heading.right, (8.0, 0.0)),
    (Heading.down, (0.0, 8.0)),
    (Heading.left, (-8.0, 0.0)),
  )

  expect drift(Dials { current: 9, heading }) == expected
}

test "a weaker current carries particles less far, and with none they favor no way" {
  expect drift(Dials { current: 3 }) == (0.0, 1.0)
  expect drift(Dials { current: 0, heading: each(Heading.all) }) == (0.0, 0.0)
}

// A step changes a cell's color on a checkerboard, so a turn that's missed or repeated shows.
test "each particle takes one step at a time, even while others leave" {
  steps = each(1..=6)
  var slab = Slab.new(Extent { width: 16, height: 16 })
  place_particles(edit slab, Spot { x: 1, y: 1, layer: 0 }, :rust, 500)
  slab = grown(slab, Dials {}, steps)
  expect slab.washed_out > 0 and not slab.particles.is_empty()
  expect slab.particles.all(particle => (particle.at.x + particle.at.y) % 2 == steps % 2)
}

test "the drain is slow while a crack is open, and much faster once none is" {
  var wet = open_stone()
  wet.carve(Spot { x: 0, y: 0, layer: 3 }, :crack(:rust))
  dials = Dials { flow: 0, current: 0 }
  expect 3 <= grown(wet, dials, 100).washed_out <= 25
  expect 140 <= grown(open_stone(), dials, 100).washed_out <= 220
}

test "long cracks keep as many particles wandering as the flow dial says" {
  flow: Notch = each(1, 4)
  var slab = Slab.new(Extent { width: 100, height: 100 })
  for at in slab.extent().spots_where(at => at.y == 50 and 10 <= at.x < 90) {
    slab.carve(at, :crack(:rust))
  }

  slab = grown(slab, Dials { flow, current: 0 }, 400)
  expect 990 * flow <= slab.particles.size <= 1000 * flow
}

test "particles pass both ways through a pore, as freely as the dial says" {
  layers = each(-1, 1)
  (pores, least, most) = each((0, 0, 0), (3, 140, 220), (9, 490, 590))
  var slab = open_stone()
  slab.drill(center.moved(0, 0, min(layers, 0)))
  slab = grown(slab, Dials { pores }, 1)
  expect least <= slab.particles.count(particle => particle.at.layer == 1 + layers) <= most
}

// Returns whether any of a swarm sticks to a speck at this offset, without moving.
fn sticks_toward(x: Int, y: Int, layers: Int, pores: Notch) -> Bool {
  var slab = garden(), rng = random.new(1)
  at = speck.moved(-x, -y, -layers)
  for layer in 0..layer_count { slab.drill(Spot { ..at, layer }) }
  place_particles(edit slab, at, :rust, 30)
  for index in reverse 0..30 {
    try_sticking(edit slab, index, Dials { texture: 0, pores }, edit rng)
  }

  slab.growth.deposit_count == 1
}

test "a particle sticks to growth on any side, at a corner or through a pore" {
  (x, y, layers) = (each(-1..=1), each(-1..=1), each(-1..=1))
  is_in_plane = x != 0 or y != 0
  if not is_in_plane and layers == 0 { return }
  expect sticks_toward(x, y, layers, 9) == (is_in_plane != (layers != 0))
  expect sticks_toward(x, y, layers, 0) == (layers == 0)
}

test "a particle between two ferns is as likely to join one as the other" {
  var slab = Slab.new(Extent { width: 16, height: 400 }), rng = random.new(1)
  for y in 0..400 by 2 {
    expect slab.plant(Spot { x: 4, y, layer: 0 }, :rust)
      and slab.plant(Spot { x: 6, y, layer: 0 }, :rust)
    place_particles(edit slab, Spot { x: 5, y, layer: 0 }, :rust, 1)
    while not slab.particles.is_empty() { try_sticking(edit slab, 0, Dials {}, edit rng) }
  }

  grains = slab.growth.grains
  expect 80 <= grains.count(grain => grain.at.x == 5 and grains[grain.speck].at.x == 4) <= 120
}
