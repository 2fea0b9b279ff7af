// The slab, and the laws that hold in it. Other modules decide what to try, by chance or by a key,
// and the methods here refuse whatever would break a law.
import ./grid { Extent, Grid, Spot }
import ./growth { Growth }
import ./mineral { Mineral }

pub type Ground = stone | crack(Mineral) | dry_crack | sealed

// `grown` has the grain's position in `Growth.grains`.
pub type Cell = bare(Ground) | grown(Size)

// A pore joins its spot to the one below.
pub type Slab {
  pub readonly cells: Grid<Cell>,
  pub readonly pores: Grid<Bool>,
  pub readonly growth: Growth,
}
  claim @pores.extent == @cells.extent

  // Each grown cell has exactly one grain, and each grain has its cell.
  claim every id, grain in @growth.grains {
    @cells.get(grain.at) is some(:grown(held)) and held == id
  }
  claim every at: Spot {
    if @cells.get(at) is some(:grown(id)) {
      id < @growth.grains.size and @growth.grains[id].at == at
    }
  }

  // Nothing removes or changes a grain.
  claim every method {
    old @growth.grains.size <= @growth.grains.size
      and every id, grain in old @growth.grains { @growth.grains[id] == grain }
  }

pub fn Slab.new(extent: Extent) -> Slab {
  Slab {
    cells: Grid.filled(extent, Cell.bare(:stone)),
    pores: Grid.filled(extent, false),
    growth: Growth.new(),
  }
}

pub fn Slab.extent(self) -> Extent { @cells.extent }

// Returns none outside the slab, and where something has grown.
pub fn Slab.ground(self, at: Spot) -> Ground? {
  if @cells.get(at) is some(:bare(ground)) { ground } else { none }
}

// Cracks, seals or mends one cell, unless something has grown there.
pub fn Slab.carve(edit self, at: Spot, ground: Ground) {
  if @ground(at) is none { return }
  @cells.set(at, :bare(ground))
}

// Returns false, and plants nothing, unless the spot is plain stone.
pub fn Slab.plant(edit self, at: Spot, mineral: Mineral) -> Bool {
  if @ground(at) != :stone { return false }
  @cells.set(at, :grown(@growth.grains.size))
  @growth.add_speck(at, mineral)
  true
}

// Joins this spot to the one below it, if both are in the slab.
pub fn Slab.drill(edit self, at: Spot) {
  if @extent().has(at) and @extent().has(at.moved(0, 0, 1)) { @pores.set(at, true) }
}
