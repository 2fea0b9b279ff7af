import ./grid { Extent, layer_count }

const side = 48
const speck = Spot { x: 24, y: 40, layer: 1 }

// A crack of rust across the top of one layer, and one speck near the bottom.
fn garden(speck_mineral: Mineral = :manganese) -> Slab {
  var slab = Slab.new(Extent { width: side, height: side })
  for x in 0..side { slab.carve(Spot { x, y: 3, layer: 1 }, :crack(:rust)) }
  expect slab.plant(speck, speck_mineral)
  slab
}

fn grown(take slab: Slab, dials: Dials, steps: Int) -> Slab {
  var rng = random.new(1)
  advance(edit slab, dials, edit rng, steps)
  slab
}

fn deposits_in(slab: Slab, layer: Int) -> Int {
  slab.growth.grains.count(grain => grain.parent is not none and grain.at.layer == layer)
}

// Returns the share of the fern's bounding box that it fills, in percent.
fn density(slab: Slab) -> Int {
  xs = slab.growth.grains.map(grain => grain.at.x).sorted()
  ys = slab.growth.grains.map(grain => grain.at.y).sorted()
  100 * xs.size / ((xs[xs.size - 1] - xs[0] + 1) * (ys[ys.size - 1] - ys[0] + 1))
}

test "a fern grows, and the cells themselves balance the count of particles" {
  slab = grown(garden(), Dials { flow: 3 }, 600)
  var filled = 0
  slab.extent().each_spot(at => if slab.cells.get(at) is some(:grown(_)) { filled += 1 })
  expect filled > 50 and slab.washed_out > 0 and not slab.particles.is_empty()
  expect slab.released == slab.particles.size + (filled - 1) + slab.washed_out
}

test "a speck of another family doesn't grow" {
  slab = grown(garden(:azurite), Dials { flow: 3 }, 600)
  expect slab.released > 1000 and slab.growth.deposit_count == 0
}

test "nothing gets past a wall, even a diagonal one that's one cell thick" {
  var slab = garden()
  for layer in 0..layer_count {
    for x in 0..side {
      slab.carve(Spot { x, y: 12 + (x - 24).abs(), layer }, :sealed)
      slab.drill(Spot { x, y: 8, layer })
    }
  }

  // This one is right behind the wall, and shares a corner with a cell on the wet side.
  expect slab.plant(Spot { x: 30, y: 19, layer: 1 }, :rust)
  slab = grown(slab, Dials { flow: 3, current: 9 }, 600)
  expect slab.growth.deposit_count == 0 and slab.particles.size > 500
  expect slab.particles.all(particle => particle.at.y < 12 + (particle.at.x - 24).abs())
}

test "growth spreads to another layer only if there are pores, and they're open" {
  (has_pores, pores) = each((true, 9), (true, 0), (false, 9))
  var slab = garden()
  if has_pores {
    slab.extent().each_spot(at => if at.x % 4 == 0 and at.y % 4 == 0 { slab.drill(at) })
  }

  slab = grown(slab, Dials { flow: 3, pores }, 600)
  expect (deposits_in(slab, 2) > 0) == (has_pores and pores > 0)
}

test "moss is much denser than feathers" {
  feathers = grown(garden(), Dials { flow: 3, texture: 0 }, 1500)
  moss = grown(garden(), Dials { flow: 3, texture: 9 }, 1500)
  expect density(moss) * 2 > density(feathers) * 3
}

test "outer branches starve the inner ones" {
  var slab = garden()
  for x in 4..44 {
    expect slab.plant(Spot { x, y: 30, layer: 1 }, :rust) or x == 24
  }

  slab = grown(slab, Dials { flow: 3 }, 600)
  sheltered = slab.growth.grains.count(grain => grain.speck == 0)
  expect slab.growth.deposit_count > 100 and sheltered < 10
}

test "growth chokes the cracks that it nears, and then the slab drains" {
  slab = grown(garden(), Dials { flow: 3, current: 9 }, 3000)
  expect open_cracks(slab).is_empty()
  expect grown(slab, Dials { flow: 3, current: 9 }, 1000).particles.is_empty()
}

test "a deposit chokes only its own family's cracks, within 6 cells in its layer" {
  (x, y, layers, mineral, is_choked) = each(
    (6, -6, 0, Mineral.ochre, true),
    (-6, 6, 0, Mineral.rust, true),
    (7, 0, 0, Mineral.rust, false),
    (0, -7, 0, Mineral.rust, false),
    (0, 2, 1, Mineral.rust, false),
    (0, 2, 0, Mineral.azurite, false),
  )

  var slab = garden()
  crack = speck.moved(x, y, layers)
  slab.carve(crack, :crack(mineral))
  choke_cracks(edit slab, Particle { at: speck, mineral: :rust })
  expect slab.ground(crack) == if is_choked { Ground.dry_crack } else { :crack(mineral) }
}

test "growth chokes a crack behind a seal, and leaves the seal whole" {
  var slab = garden()
  wall = slab.extent().spots_where(at => at.y == 2 and at.layer == 1)
  for at in wall {
    slab.carve(at, :sealed)
    slab.carve(at.moved(0, -1), :crack(:ochre))
  }

  slab = grown(slab, Dials { flow: 3, current: 9 }, 3000)
  expect wall.any(at => slab.ground(at.moved(0, -1)) == :dry_crack)
  expect wall.all(at => slab.ground(at) == :sealed)
}

test "with no flow, nothing is released" {
  expect grown(garden(), Dials { flow: 0 }, 10).released == 0
}

test "any dials keep to their population" (dials: Dials) {
  expect grown(garden(), dials, 20).particles.size <= dials.population()
}

test "a short crack lets in less than a long one" {
  var short = garden()
  for x in 4..side { short.carve(Spot { x, y: 3, layer: 1 }, :stone) }
  expect 0 < 5 * grown(short, Dials {}, 100).released < grown(garden(), Dials {}, 100).released
}
