import ./staging { place_particles }

const extent = Extent { width: 16, height: 16 }
const middle = Spot { x: 8, y: 8, layer: 1 }

test "a speck can be planted only in plain stone" {
  var slab = Slab.new(extent)
  slab.carve(middle, each(Ground.sealed, Ground.dry_crack, Ground.crack(:rust)))
  expect not slab.plant(middle, :rust) and not slab.plant(middle.moved(8, 0), :rust)

  slab.carve(middle, :stone)
  expect slab.plant(middle, :rust) and not slab.plant(middle, :ochre)
  expect slab.growth.grains.size == 1
}

test "carving leaves growth alone" {
  var slab = Slab.new(extent)
  expect slab.plant(middle, :rust)
  slab.carve(middle, each(Ground.stone, Ground.sealed, Ground.crack(:rust)))
  expect slab.cells.get(middle) == :grown(0)
}

test "the bottom layer has nothing to drill into" {
  var slab = Slab.new(extent)
  slab.drill(middle)
  slab.drill(middle.moved(0, 0, 2))
  expect slab.pores.get(middle) == true and slab.pores.get(middle.moved(0, 0, 2)) == false
}

// Returns a slab with one particle of rust, in plain stone in the middle.
fn with_particle() -> Slab {
  var slab = Slab.new(extent)
  place_particles(edit slab, middle, :rust)
  slab
}

test "particles come only from open cracks" {
  var slab = Slab.new(extent)
  slab.carve(middle, each(Ground.stone, Ground.sealed, Ground.dry_crack))
  slab.release(middle)
  expect slab.released == 0
  expect with_particle().particles == [Particle { at: middle, mineral: :rust }]
}

test "a particle is stopped by a seal and by growth" {
  var slab = with_particle()
  slab.carve(middle.moved(1, 0), :sealed)
  expect slab.plant(middle.moved(-1, 0), :azurite)
  expect slab.step(0, :right) is :blocked and slab.step(0, :left) is :blocked
  expect slab.step(0, :up) is :moved and slab.particles[0].at == middle.moved(0, -1)
}

test "a particle changes layers only through a pore" {
  var slab = with_particle()
  expect slab.step(0, :deeper) is :blocked and slab.step(0, :shallower) is :blocked
  slab.drill(middle)
  expect slab.step(0, :shallower) is :blocked and slab.step(0, :deeper) is :moved
  expect slab.step(0, :deeper) is :blocked and slab.step(0, :shallower) is :moved
}

test "a particle washes out at the edge, and when it's sealed over" {
  var slab = with_particle()
  for _ in 0..8 { expect slab.step(0, :left) is :moved }
  expect slab.step(0, :left) is :left_slab and slab.washed_out == 1

  slab = with_particle()
  slab.carve(middle, :sealed)
  expect slab.particles.is_empty() and slab.washed_out == 1
}

// Three particles of different minerals, in plain stone down the slab's left edge.
fn with_three_particles() -> Slab {
  var slab = Slab.new(extent)
  for y, mineral in [Mineral.rust, :azurite, :erythrite] {
    at = Spot { x: 0, y, layer: 1 }
    place_particles(edit slab, at, mineral)
  }

  slab
}

type Exit = stuck | drained | off_the_edge | sealed_over

test "when a particle leaves, the others stay as they were" {
  var slab = with_three_particles()
  index = each(0..3)
  leaver = slab.particles[index]
  others = slab.particles.filter(particle => particle != leaver)
  match each(Exit.all) {
    :stuck => {
      speck = leaver.at.moved(1, 0)
      expect slab.plant(speck, leaver.mineral) and slab.stick(index, speck)
    }
    :drained => slab.wash_out(index)
    :off_the_edge => expect slab.step(index, :left) is :left_slab
    :sealed_over => slab.carve(leaver.at, :sealed)
  }

  expect slab.particles.sorted_by(particle => particle.at.y) == others
}

test "nothing sticks in a crack, whether it's open or choked" {
  var slab = with_particle()
  slab.carve(middle, each(Ground.crack(:rust), Ground.dry_crack))
  expect slab.plant(middle.moved(1, 0), :rust) and not slab.stick(0, middle.moved(1, 0))
}

test "a particle sticks only beside growth that accepts it" {
  var slab = with_particle()
  expect slab.plant(middle.moved(2, 0), :rust) and not slab.stick(0, middle.moved(2, 0))
  expect slab.plant(middle.moved(0, 1), :azurite) and not slab.stick(0, middle.moved(0, 1))
  expect slab.plant(middle.moved(-1, -1), :ochre) and slab.stick(0, middle.moved(-1, -1))
  expect slab.growth.lineage(3) == [3, 2] and slab.particles.is_empty()
}

test "dyed growth accepts its new family, and no longer its old one" {
  (was, dye) = each((Mineral.azurite, Mineral.ochre), (Mineral.ochre, Mineral.azurite))
  var slab = with_particle()
  speck = middle.moved(1, 0)
  expect slab.plant(speck, was)
  slab.dye([speck], dye)
  expect slab.stick(0, speck) == (dye == :ochre)
}

test "growth doesn't reach through the corner of a wall" {
  var slab = with_particle()
  corner = middle.moved(1, 1)
  expect slab.plant(corner, :rust)
  slab.carve(middle.moved(1, 0), :sealed)
  slab.carve(middle.moved(0, 1), :sealed)
  expect not slab.stick(0, corner)

  slab.carve(middle.moved(0, 1), :stone)
  expect slab.stick(0, corner)
}

test "growth reaches another layer only through a pore" {
  var slab = with_particle()
  below = middle.moved(0, 0, 1)
  expect slab.plant(below, :rust) and not slab.stick(0, below)
  slab.drill(middle)
  expect slab.stick(0, below)
}

// A speck in the middle, with a deposit beside it and one below it, a seal, and one particle.
fn sample_parts() -> Parts {
  var ground = Grid.filled(extent, Ground.stone), pores = Grid.filled(extent, false)
  ground.set(middle.moved(0, 1), :sealed)
  pores.set(middle, true)
  Parts {
    ground,
    pores,
    grains: [
      Grain { at: middle, mineral: :rust, parent: none, speck: 0 },
      Grain { at: middle.moved(1, 1), mineral: :ochre, parent: 0, speck: 0 },
      Grain { at: middle.moved(0, 0, 1), mineral: :rust, parent: 0, speck: 0 },
    ],
    particles: [Particle { at: middle.moved(3, 3), mineral: :azurite }],
    released: 7,
    washed_out: 4,
  }
}

test "a slab is assembled from its parts" {
  slab = Slab.assemble(sample_parts()) else panic("it was refused")
  expect slab.growth.deposit_count == 2 and slab.cells.get(middle.moved(1, 1)) == :grown(1)
  expect slab.ground(middle.moved(0, 1)) == :sealed and slab.pores.get(middle) == true
}

// Ways to break each law, in the sample's parts.
type Breach =
  // A deposit grew from an earlier grain, which is beside it and accepts its mineral.
  | deposit_is_its_own_parent
  | parent_is_missing
  | parent_is_not_beside_it
  | parent_is_of_another_family
  // A grain names the speck that it traces back to.
  | deposit_names_the_wrong_speck
  | speck_names_another_speck
  // A grain has a cell of plain stone to itself.
  | grain_is_in_a_seal
  | grains_share_a_cell
  | grain_is_outside_the_slab
  // Growth changes layers only through a pore, and a pore joins two cells of the slab.
  | layers_are_joined_with_no_pore
  | pore_is_in_the_bottom_layer
  | pores_are_of_another_size
  // No particle is in sealed stone, or outside the slab.
  | particle_is_in_a_seal
  | particle_is_outside_the_slab
  // Particles released equal those wandering, stuck and washed out, and no count is negative.
  | too_many_were_released
  | too_few_are_wandering
  | washed_out_is_negative
  | released_is_negative

test "parts that break any law are refused" {
  var parts = sample_parts()
  new_speck = Grain { at: middle.moved(-4, 0), mineral: :rust, parent: none, speck: 3 }
  match each(Breach.all) {
    :deposit_is_its_own_parent => parts.grains[1].parent = 1
    :parent_is_missing => parts.grains[1].parent = 9
    :parent_is_not_beside_it => parts.grains[1].at = middle.moved(2, 0)
    :parent_is_of_another_family => parts.grains[1].mineral = :azurite
    :deposit_names_the_wrong_speck => parts.grains[1].speck = 1
    :speck_names_another_speck => parts.grains.push(Grain { ..new_speck, speck: 0 })
    :grain_is_in_a_seal => parts.grains[1].at = middle.moved(0, 1)
    :grains_share_a_cell => parts.grains[1].at = parts.grains[2].at
    :grain_is_outside_the_slab => parts.grains.push(Grain { ..new_speck, at: middle.moved(8, 0) })
    :layers_are_joined_with_no_pore => parts.pores.set(middle, false)
    :pore_is_in_the_bottom_layer => parts.pores.set(middle.moved(0, 0, 2), true)
    :pores_are_of_another_size => parts.pores = Grid.filled(Extent { width: 17, height: 16 }, false)
    :particle_is_in_a_seal => parts.particles[0].at = middle.moved(0, 1)
    :particle_is_outside_the_slab => parts.particles[0].at = middle.moved(0, 8)
    :too_many_were_released => parts.released += 1
    :too_few_are_wandering => parts.particles.clear()
    :washed_out_is_negative => (parts.released, parts.washed_out) = (2, -1)
    :released_is_negative => parts.released = Int.min_value()
  }

  expect Slab.assemble(parts) is none
}
