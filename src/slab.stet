// The slab, and the laws that hold in it. Other modules decide what to try, by chance or by a key,
// and the methods here refuse whatever would break a law.
import ./grid { Extent, Grid, Spot, are_beside }
import ./growth { Grain, Growth, has_dyed, takes_dye }
import ./mineral { Mineral }

pub type Ground = stone | crack(Mineral) | dry_crack | sealed

// `grown` has the grain's position in `Growth.grains`.
pub type Cell = bare(Ground) | grown(Size)

pub data Particle { at: Spot, mineral: Mineral }

// No step is diagonal, so a wall holds even where its cells meet only at their corners.
pub table Step | x: Int | y: Int | layers: Int {
  up           | 0      | -1     | 0
  right        | 1      | 0      | 0
  down         | 0      | 1      | 0
  left         | -1     | 0      | 0
  shallower    | 0      | 0      | -1
  deeper       | 0      | 0      | 1
}

// A pore joins its spot to the one below. `particles` has those that are wandering.
pub type Slab {
  pub readonly cells: Grid<Cell>,
  pub readonly pores: Grid<Bool>,
  pub readonly growth: Growth,
  pub readonly particles: List<Particle> = [],
  pub readonly released: Int = 0,
  pub readonly washed_out: Int = 0,
}
  claim @pores.extent == @cells.extent
  claim every at: Spot {
    if @pores.get(at) == true { at.layer < grid.layer_count - 1 }
  }

  // Particles released always equal those wandering, stuck and washed out.
  claim @released == @particles.size + @growth.deposit_count + @washed_out
  claim @washed_out >= 0

  // No particle is ever in sealed stone, or outside the slab.
  claim every particle in @particles { is_permeable(@cells, particle.at) }

  // A particle appears only by `release`, and moves only by `step`.
  claim every method except [release, step] {
    every particle in @particles { (old @particles).has(particle) }
  }

  // A particle leaves only by sticking, stepping off the edge, being sealed over or draining away.
  claim every method except [stick, step, carve, wash_out] {
    (old @particles).is_prefix_of(@particles)
  }

  // Only `release` adds to the count of those released.
  claim every method except [release] { @released == old @released }

  // A deposit is made only by `stick`.
  claim every method except [stick] { @growth.deposit_count == old @growth.deposit_count }

  // Each grown cell has exactly one grain, and each grain has its cell.
  claim every id, grain in @growth.grains {
    @cells.get(grain.at) is some(:grown(held)) and held == id
  }
  claim every at: Spot {
    if @cells.get(at) is some(:grown(id)) {
      id < @growth.grains.size and @growth.grains[id].at == at
    }
  }

  // Growth reaches another layer only through a pore.
  claim every grain in @growth.grains { has_way_to_parent(@pores, @growth.grains, grain) }

  // Nothing removes a grain, and nothing changes one except that `dye` changes its mineral.
  claim every method { keeps_shapes(old self, self) }
  claim every method except [dye] { keeps_growth(old self, self) }

  // Only `carve` makes or removes a seal, and only `drill` makes a pore.
  claim every method except [carve] { has_same_seals(old self, self) }
  claim every method except [drill] { @pores == old @pores }

  // Only these change a cell, and each of them says which.
  claim every method except [carve, plant, stick] { @cells == old @cells }
  claim every method except [carve, plant, stick, dye] { @growth == old @growth }

pub spec fn keeps_growth(before: Slab, after: Slab) -> Bool {
  after.extent() == before.extent()
    and before.growth.grains.size <= after.growth.grains.size
    and every id, grain in before.growth.grains { after.growth.grains[id] == grain }
}

// The same, except that a grain may have another mineral.
pub spec fn keeps_shapes(before: Slab, after: Slab) -> Bool {
  after.extent() == before.extent()
    and before.growth.grains.size <= after.growth.grains.size
    and every id, grain in before.growth.grains {
      Grain { ..after.growth.grains[id], mineral: grain.mineral } == grain
    }
}

pub spec fn has_same_seals(before: Slab, after: Slab) -> Bool {
  every at: Spot { is_sealed(after, at) == is_sealed(before, at) }
}

pub spec fn is_sealed(slab: Slab, at: Spot) -> Bool { slab.cells.get(at) == :bare(:sealed) }

// One cell has become `cell`, and all the others are as they were.
pub spec fn sets_one_cell(before: Slab, after: Slab, at: Spot, cell: Cell) -> Bool {
  every other: Spot {
    after.cells.get(other) == if other == at { some(cell) } else { before.cells.get(other) }
  }
}

pub spec fn is_permeable(cells: Grid<Cell>, at: Spot) -> Bool {
  cells.get(at) is some(cell) and cell != :bare(:sealed)
}

spec fn has_way_to_parent(pores: Grid<Bool>, grains: [Grain], grain: Grain) -> Bool {
  if grain.parent is some(parent) and grains.get(parent) is some(host) {
    (host.at.layer >= grain.at.layer or pores.get(host.at) == true)
      and (grain.at.layer >= host.at.layer or pores.get(grain.at) == true)
  } else {
    true
  }
}

// Two spots touch if they're beside each other with nothing in between. Between layers that takes a
// pore, and across a corner it takes a way around that isn't sealed.
pub spec fn touch(slab: Slab, a: Spot, b: Spot) -> Bool {
  are_beside(a, b)
    and if a.layer != b.layer {
      slab.pores.get(if a.layer < b.layer { a } else { b }) == true
    } else {
      is_permeable(slab.cells, Spot { ..a, x: b.x })
        or is_permeable(slab.cells, Spot { ..a, y: b.y })
    }
}

pub fn Slab.new(extent: Extent) -> Slab {
  claim result.extent() == extent and result.released == 0 and result.particles.is_empty()
  claim every at: Spot {
    if extent.has(at) {
      result.ground(at) == :stone and result.pores.get(at) == false
    }
  }

  Slab {
    cells: Grid.filled(extent, Cell.bare(:stone)),
    pores: Grid.filled(extent, false),
    growth: Growth.new(),
  }
}

// What a slab is made of, with no laws. Under a grain, the ground is plain stone.
pub data Parts {
  ground: Grid<Ground>,
  pores: Grid<Bool>,
  grains: List<Grain>,
  particles: List<Particle>,
  released: Int,
  washed_out: Int,
}

pub spec fn Parts.are_of(self, slab: Slab) -> Bool {
  @ground.extent == slab.extent()
    and @pores.extent == slab.extent()
    and @grains == slab.growth.grains
    and @particles == slab.particles
    and (@released, @washed_out) == (slab.released, slab.washed_out)
    and every at: Spot {
      if slab.extent().has(at) {
        @ground.get(at) == (slab.ground(at) else :stone) and @pores.get(at) == slab.pores.get(at)
      }
    }
}

// No two slabs have the same parts.
pub proof fn parts_decide(parts: Parts, a: Slab, b: Slab) {
  claim if parts.are_of(a) and parts.are_of(b) { a == b }

  if parts.are_of(a) and parts.are_of(b) {
    grid.same_everywhere(a.cells, b.cells)
    grid.same_everywhere(a.pores, b.pores)
  }
}

// Returns the slab that has these parts, or none if that would break a law.
pub fn Slab.assemble(take parts: Parts) -> Slab? {
  claim if result is some(slab) { (old parts).are_of(slab) }
  claim every slab: Slab {
    if (old parts).are_of(slab) { result is not none }
  }

  Parts { ground, pores, grains, particles, released, washed_out } = take parts
  if pores.extent != ground.extent or has_bottom_pore(pores) { return none }
  cells = try place_grains(ground, grains)
  growth = try Growth.of(grains)
  if not growth.grains.all(grain => is_joined(pores, growth.grains, grain)) { return none }
  if particles.any(particle => ground.get(particle.at) is none | some(:sealed)) { return none }
  if not 0 <= washed_out <= released { return none }
  if released - washed_out != particles.size + growth.deposit_count { return none }
  Slab { cells, pores, growth, particles, released, washed_out }
}

fn has_bottom_pore(pores: Grid<Bool>) -> Bool {
  claim result == any at: Spot { at.layer == grid.layer_count - 1 and pores.get(at) == true }

  for y in 0..pores.extent.height {
    invariant every at: Spot {
      if at.layer == grid.layer_count - 1 and at.y < y { pores.get(at) != true }
    }

    for x in 0..pores.extent.width {
      invariant every at: Spot {
        if at.layer == grid.layer_count - 1 and at.y == y and at.x < x { pores.get(at) != true }
      }

      if pores.get(Spot { x, y, layer: grid.layer_count - 1 }) == true { return true }
    }
  }

  false
}

// Returns none unless each grain has a cell of plain stone to itself.
fn place_grains(ground: Grid<Ground>, grains: [Grain]) -> Grid<Cell>? {
  claim if result is some(placed) { are_placed(ground, grains, placed) }
  claim every placed: Grid<Cell> {
    if are_placed(ground, grains, placed) { result is not none }
  }

  var cells = Grid.filled_by(ground.extent, at => {
    Cell.bare(ground.get(at) else panic("the spot is in the grid"))
  })

  for id, grain in grains {
    invariant are_placed(ground, grains[..id], cells)

    if cells.get(grain.at) != :bare(:stone) { return none }
    cells.set(grain.at, :grown(id))
  }

  cells
}

spec fn are_placed(ground: Grid<Ground>, grains: [Grain], cells: Grid<Cell>) -> Bool {
  cells.extent == ground.extent
    and (every id, grain in grains { cells.get(grain.at) is some(:grown(held)) and held == id })
    and every at: Spot {
      match cells.get(at) {
        some(:grown(id)) => id < grains.size and grains[id].at == at and ground.get(at) == :stone
        some(:bare(bare)) => ground.get(at) == bare
        none => true
      }
    }
}

fn is_joined(pores: Grid<Bool>, grains: [Grain], grain: Grain) -> Bool {
  claim result == has_way_to_parent(pores, grains, grain)

  parent = grain.parent else return true
  at = grains[parent].at
  at.layer == grain.at.layer
    or pores.get(if at.layer < grain.at.layer { at } else { grain.at }) == true
}

pub fn Slab.extent(self) -> Extent { @cells.extent }

// Returns none outside the slab, and where something has grown.
pub fn Slab.ground(self, at: Spot) -> Ground? {
  claim every ground: Ground { (result == ground) == (@cells.get(at) == :bare(ground)) }

  if @cells.get(at) is some(:bare(ground)) { ground } else { none }
}

pub fn Slab.is_crack(self, at: Spot) -> Bool { @ground(at) is some(:crack(_) | :dry_crack) }

// Cracks, seals or mends one cell, unless something has grown there. Sealing a cell washes out the
// particles in it.
pub fn Slab.carve(edit self, at: Spot, ground: Ground) {
  claim if (old self).ground(at) is none {
    @cells == old @cells
  } else {
    sets_one_cell(old self, self, at, :bare(ground))
  }

  claim @growth == old @growth
  claim @particles
    == if ground is :sealed and (old self).ground(at) is not none {
      (old @particles).filter(particle => particle.at != at)
    } else {
      old @particles
    }

  if @ground(at) is none { return }
  if ground is :sealed {
    before = @particles.size
    @particles.retain(particle => particle.at != at)
    @washed_out += before - @particles.size
  }

  @cells.set(at, :bare(ground))
}

// Returns false, and plants nothing, unless the spot is plain stone.
pub fn Slab.plant(edit self, at: Spot, mineral: Mineral) -> Bool {
  spec id = old @growth.grains.size
  claim result == ((old self).ground(at) == :stone)
  claim if result {
    sets_one_cell(old self, self, at, :grown(id))
      and @growth.grains == old @growth.grains + [Grain { at, mineral, parent: none, speck: id }]
  } else {
    self == old self
  }

  if @ground(at) != :stone { return false }
  @cells.set(at, :grown(@growth.grains.size))
  @growth.add_speck(at, mineral)
  true
}

// The branch at these spots is now `mineral` if it takes that dye, and nothing else has changed.
pub spec fn only_dyes(before: Slab, after: Slab, spots: [Spot], mineral: Mineral) -> Bool {
  (after.cells, after.pores, after.particles) == (before.cells, before.pores, before.particles)
    and (after.released, after.washed_out) == (before.released, before.washed_out)
    and after.growth.deposit_count == before.growth.deposit_count
    and if takes_dye(before.growth.grains, spots, mineral) {
      has_dyed(before.growth.grains, after.growth.grains, spots, mineral)
    } else {
      after.growth == before.growth
    }
}

pub fn Slab.dye(edit self, spots: [Spot], mineral: Mineral) {
  claim only_dyes(old self, self, spots, mineral)

  @growth.dye(spots, mineral)
}

// Returns whether drilling here would make a new pore.
pub fn Slab.can_drill(self, at: Spot) -> Bool {
  @pores.get(at) == false and at.layer < grid.layer_count - 1
}

// Joins this spot to the one below it, if both are in the slab.
pub fn Slab.drill(edit self, at: Spot) {
  claim every other: Spot {
    (@pores.get(other) == true)
      == ((old @pores).get(other) == true
        or (other == at and @extent().has(at) and at.layer < grid.layer_count - 1))
  }

  if @extent().has(at) and @extent().has(at.moved(0, 0, 1)) { @pores.set(at, true) }
}

// Lets one particle in, if there's an open crack at this spot.
pub fn Slab.release(edit self, at: Spot) {
  claim if (old self).ground(at) is some(:crack(mineral)) {
    @particles == old @particles + [Particle { at, mineral }]
  } else {
    @particles == old @particles
  }

  if @ground(at) is some(:crack(mineral)) {
    @particles.push(Particle { at, mineral })
    @released += 1
  }
}

// The last particle takes this one's place in the list.
pub fn Slab.wash_out(edit self, index: Size) {
  require index < @particles.size
  claim @washed_out == old @washed_out + 1 and @particles == (old @particles).swap_removed(index)

  _ = @particles.swap_remove(index)
  @washed_out += 1
}

pub type Outcome = moved | blocked | left_slab

// Moves a particle one cell, unless that cell is sealed or grown, or is in another layer with no
// pore between. At the slab's edge it washes out.
pub fn Slab.step(edit self, index: Size, step: Step) -> Outcome {
  require index < @particles.size
  spec from = old @particles[index]
  spec to = Spot {
    x: from.at.x + step.x,
    y: from.at.y + step.y,
    layer: from.at.layer + step.layers,
  }

  claim (result is :moved)
    == (touch(old self, from.at, to)
      and (old self).ground(to) is some(ground)
      and ground != :sealed)
  claim (result is :left_slab) == (step.layers == 0 and not @extent().has(to))
  claim match result {
    :moved => @particles == (old @particles).with_item_at(index, Particle { ..from, at: to })
    :blocked => @particles == old @particles
    :left_slab => @particles == (old @particles).swap_removed(index)
  }

  // Whatever the step, a particle can't jump over a cell or slip through a corner.
  claim if result is :moved {
    now = @particles[index].at
    (now.x - from.at.x).abs() + (now.y - from.at.y).abs() + (now.layer - from.at.layer).abs() == 1
  }

  at = @particles[index].at
  next = at.moved(step.x, step.y, step.layers)
  if step.layers != 0 and not @has_pore_between(at, next) { return :blocked }

  match @cells.get(next) {
    none => {
      @wash_out(index)
      :left_slab
    }
    some(:grown(_) | :bare(:sealed)) => :blocked
    some(:bare(_)) => {
      @particles[index].at = next
      :moved
    }
  }
}

// Returns the grain at `neighbor`, if the particle touches it and would be accepted by it.
pub fn Slab.host(self, particle: Particle, neighbor: Spot) -> Size? {
  require @extent().has(particle.at)
  claim result
    == if @cells.get(neighbor) is some(:grown(id))
        and touch(self, particle.at, neighbor)
        and @growth.grains[id].mineral.accepts(particle.mineral) {
          some(id)
        } else {
          none
        }

  some(:grown(id)) = @cells.get(neighbor) else return none
  if not @growth.grains[id].mineral.accepts(particle.mineral) { return none }
  if @touches(particle.at, neighbor) { id } else { none }
}

// Turns a particle into a grain, if it's in plain stone and there's a host for it at `neighbor`.
// Returns whether it did. The last particle then takes this one's place in the list.
pub fn Slab.stick(edit self, index: Size, neighbor: Spot) -> Bool {
  require index < @particles.size
  spec particle = old @particles[index]
  claim result
    == ((old self).ground(particle.at) == :stone
      and (old self).host(particle, neighbor) is not none)
  claim @washed_out == old @washed_out
  claim @particles == if result { (old @particles).swap_removed(index) } else { old @particles }
  claim @growth.grains.size == old @growth.grains.size + Int(result)
  claim if result {
    grain = @growth.grains[old @growth.grains.size]
    grain.at == particle.at
      and grain.mineral == particle.mineral
      and grain.parent == (old self).host(particle, neighbor)
      and sets_one_cell(old self, self, particle.at, :grown(old @growth.grains.size))
  } else {
    self == old self
  }

  wanderer = @particles[index]
  if @ground(wanderer.at) != :stone { return false }
  parent = @host(wanderer, neighbor) else return false

  @cells.set(wanderer.at, :grown(@growth.grains.size))
  @growth.add_deposit(wanderer.at, wanderer.mineral, parent)
  _ = @particles.swap_remove(index)
  true
}

fn Slab.touches(self, a: Spot, b: Spot) -> Bool {
  require @extent().has(a), @extent().has(b)
  claim result == touch(self, a, b)

  (across, down) = ((a.x - b.x).abs(), (a.y - b.y).abs())
  if a.layer != b.layer {
    return across + down == 0 and (a.layer - b.layer).abs() == 1 and @has_pore_between(a, b)
  }

  max(across, down) == 1
    and (@ground(Spot { ..a, x: b.x }) != :sealed or @ground(Spot { ..a, y: b.y }) != :sealed)
}

fn Slab.has_pore_between(self, a: Spot, b: Spot) -> Bool {
  @pores.get(if a.layer < b.layer { a } else { b }) == true
}
