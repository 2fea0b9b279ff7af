// A whole slab and its luck, packed small. A snapshot needs no other to be restored, but it shares
// its memory with earlier ones wherever they're alike.
import bytes { Bytes }
import random { Rng }
import ./grid { Extent, Grid, Spot, layer_count }
import ./growth { Grain }
import ./mineral { Mineral }
import ./slab { Ground, Particle, Parts, Slab, parts_decide }

// A tile is a square through all the layers. A pen's stroke crosses few of them, whichever way it
// goes.
const tile_side = 16
const tile_size = layer_count * tile_side * tile_side

const page_size = 1024

// Saved slabs depend on this order, and on the sizes above.
const grounds: [Ground; 9] = [
  :stone,
  :sealed,
  :dry_crack,
  :crack(:manganese),
  :crack(:rust),
  :crack(:ochre),
  :crack(:malachite),
  :crack(:azurite),
  :crack(:erythrite),
]

// Twice the position of a cell's ground in `grounds`, and one more if it has a pore.
type Code = u8 where it < 18

// An array of `Code` would say the same, but std/bytes isn't proved to read one back.
type Tile = [u8; tile_size] where every code in it { code < 18 }

// Where a particle or a grain is, and its mineral.
data Mote { x: u16, y: u16, layer: u8, mineral: Mineral }

data PackedGrain { mote: Mote, parent: u32?, speck: u32 }

// All of a grain but its mineral.
data Shape { x: u16, y: u16, layer: u8, parent: u32?, speck: u32 }

// A branch has grains on most pages, so dyeing it changes most pages. Their shapes are kept apart
// from their minerals, and so can still be shared.
type Page { shapes: Frozen<List<Shape>>, minerals: Frozen<List<Mineral>> }
  where shapes.size == minerals.size

// In a file, a page is just a list of its grains.
pub Page is StandIn {
  fn stand_in(self) -> List<PackedGrain> { List.filled_by(@shapes.size, index => @grain(index)) }

  fn from_stand_in(take grains: List<PackedGrain>) -> Page? {
    Page {
      shapes: Frozen.of(grains.map(grain => grain.shape())),
      minerals: Frozen.of(grains.map(grain => grain.mote.mineral)),
    }
  }
}

// `tiles` go row by row. The grains are in `pages`, which are all full but the last.
pub type Snapshot {
  extent: Extent,
  tiles: List<Frozen<Tile>>,
  grain_count: Size,
  pages: List<Page>,
  particles: List<Mote>,
  released: Int,
  washed_out: Int,
  luck: (u64, u64, u64, u64),
}
  where tiles.size == tiles_along(extent.width) * tiles_along(extent.height)
    and pages.size == grain_count.ceil_div(page_size)
    and every number, page in pages {
      page.shapes.size == min(grain_count - number * page_size, page_size)
    }

pub Snapshot is Bytes

fn tiles_along(side: grid.Side) -> Size { side.ceil_div(tile_side) }

// The snapshot has everything that's in this slab, and this luck.
pub spec fn Snapshot.holds(self, slab: Slab, rng: Rng) -> Bool {
  (grains, particles) = (slab.growth.grains, slab.particles)
  @extent == slab.extent()
    and (@released, @washed_out, @luck) == (slab.released, slab.washed_out, rng.stand_in())
    and @particles.size == particles.size
    and (every index, particle in particles {
      @particles[index].is_of(particle.at, particle.mineral)
    })
    and @grain_count == grains.size
    and (every id, grain in grains { @packed_grain(id).is_of(grain) })
    and every at: Spot {
      if @extent.has(at) { is_code_of(@code(at), slab, at) }
    }
}

spec fn is_code_of(code: Code, slab: Slab, at: Spot) -> Bool {
  grounds[code / 2] == (slab.ground(at) else :stone) and slab.pores.get(at) == (code % 2 == 1)
}

spec fn Mote.is_of(self, at: Spot, mineral: Mineral) -> Bool {
  @x == at.x and @y == at.y and @layer == at.layer and @mineral == mineral
}

spec fn PackedGrain.is_of(self, grain: Grain) -> Bool {
  @mote.is_of(grain.at, grain.mineral) and @speck == grain.speck and match @parent {
    some(parent) => grain.parent is some(id) and id == parent
    none => grain.parent is none
  }
}

pub fn Snapshot.of(slab: Slab, rng: Rng, earlier: [Snapshot] = []) -> Snapshot {
  claim result.holds(slab, rng)

  (extent, grains) = (slab.extent(), slab.growth.grains)
  columns = tiles_along(extent.width)
  tiles = List.filled_by(columns * tiles_along(extent.height), number => {
    tile = pack_tile(slab, number % columns, number / columns)
    share(tile, earlier, other => other.tiles.get(number))
  })

  pages = List.filled_by(grains.size.ceil_div(page_size), number => {
    first = number * page_size
    page = grains[first..min(first + page_size, grains.size)].map(pack_grain)
    (shapes, minerals) = (page.map(grain => grain.shape()), page.map(grain => grain.mote.mineral))
    Page {
      shapes: share(shapes, earlier, other => other.pages.get(number)?.shapes),
      minerals: share(minerals, earlier, other => other.pages.get(number)?.minerals),
    }
  })

  Snapshot {
    extent,
    tiles,
    grain_count: grains.size,
    pages,
    particles: slab.particles.map(particle => Mote.of(particle.at, particle.mineral)),
    released: slab.released,
    washed_out: slab.washed_out,
    luck: rng.stand_in(),
  }
}

// Returns none if the slab would break a law, or the luck is all zeros, which no generator reaches.
pub fn Snapshot.restore(self) -> (Slab, Rng)? {
  claim if result is some((slab, rng)) { @holds(slab, rng) }

  // Whatever slab the snapshot holds, that's the one that comes back.
  claim every original: Slab {
    every luck: Rng {
      if @holds(original, luck) and @luck != (0, 0, 0, 0) {
        result is some((slab, rng)) and slab == original and identical(rng, luck)
      }
    }
  }

  parts = @parts()
  spec packed = parts
  restored = try Slab.assemble(parts)
  prove every original: Slab {
    if packed.are_of(original) { restored == original }
  } by {
    parts_decide(packed, restored, original)
  }

  (restored, try Rng.from_stand_in(@luck))
}

pub proof fn holds_one_slab(snapshot: Snapshot, a: Slab, a_luck: Rng, b: Slab, b_luck: Rng) {
  claim if snapshot.holds(a, a_luck) and snapshot.holds(b, b_luck) {
    a == b and identical(a_luck, b_luck)
  }

  if snapshot.holds(a, a_luck) and snapshot.holds(b, b_luck) {
    grid.same_everywhere(a.cells, b.cells)
    grid.same_everywhere(a.pores, b.pores)
  }
}

fn Snapshot.parts(self) -> Parts {
  claim every slab: Slab {
    every rng: Rng {
      @holds(slab, rng) == (result.are_of(slab) and @luck == rng.stand_in())
    }
  }

  Parts {
    ground: Grid.filled_by(@extent, at => grounds[@code(at) / 2]),
    pores: Grid.filled_by(@extent, at => @code(at) % 2 == 1),
    grains: List.filled_by(@grain_count, id => @packed_grain(id).unpack()),
    particles: @particles.map(mote => Particle { at: mote.spot(), mineral: mote.mineral }),
    released: @released,
    washed_out: @washed_out,
  }
}

fn Snapshot.packed_grain(self, id: Size) -> PackedGrain {
  require id < @grain_count

  @pages[id / page_size].grain(id % page_size)
}

fn Page.grain(self, index: Size) -> PackedGrain {
  require index < @shapes.size

  Shape { x, y, layer, parent, speck } = @shapes[index]
  PackedGrain { mote: Mote { x, y, layer, mineral: @minerals[index] }, parent, speck }
}

fn Snapshot.code(self, at: Spot) -> Code {
  require @extent.has(at)

  tile = @tiles[at.y / tile_side * tiles_along(@extent.width) + at.x / tile_side]
  tile[(at.layer * tile_side + at.y % tile_side) * tile_side + at.x % tile_side]
}

// This looks through all the earlier snapshots, since feeding can change every crack and then
// change them all back.
fn share<T: Copy + Equal + Owned>(
  take piece: T,
  earlier: [Snapshot],
  counterpart: fn(Snapshot) -> Frozen<T>?,
) -> Frozen<T> {
  claim result.value == old piece

  for _, other in reverse earlier {
    if counterpart(other) is some(shared) and shared.value == piece { return shared }
  }

  Frozen.of(piece)
}

fn pack_tile(slab: Slab, column: Int, row: Int) -> Tile {
  var tile = [u8(0); tile_size]
  for index in 0..tile_size {
    at = Spot {
      x: column * tile_side + index % tile_side,
      y: row * tile_side + index / tile_side % tile_side,
      layer: index / (tile_side * tile_side),
    }

    tile[index] = pack_cell(slab, at)
  }

  tile
}

fn pack_cell(slab: Slab, at: Spot) -> Code {
  position = grounds.find(slab.ground(at) else :stone) else panic("every ground is listed")
  u8(2 * position + Int(slab.pores.get(at) == true))
}

fn Mote.of(at: Spot, mineral: Mineral) -> Mote {
  Mote { x: u16(at.x), y: u16(at.y), layer: u8(at.layer), mineral }
}

fn Mote.spot(self) -> Spot { Spot { x: @x, y: @y, layer: @layer } }

fn pack_grain(grain: Grain) -> PackedGrain {
  PackedGrain {
    mote: Mote.of(grain.at, grain.mineral),
    parent: grain.parent.map(parent => u32(parent)),
    speck: u32(grain.speck),
  }
}

fn PackedGrain.shape(self) -> Shape {
  Shape { x: @mote.x, y: @mote.y, layer: @mote.layer, parent: @parent, speck: @speck }
}

fn PackedGrain.unpack(self) -> Grain {
  Grain {
    at: @mote.spot(),
    mineral: @mote.mineral,
    parent: @parent.map(parent => Int(parent)),
    speck: @speck,
  }
}
