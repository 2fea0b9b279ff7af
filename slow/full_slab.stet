// Prints the file of a largest slab with 800,000 cells grown, for slow/memory.py.
//
// It has 120 ferns, in 12 rows of 10. Their specks are in layer 2 as the panel counts, 51
// characters apart across and 21 down, from the top left corner. They grow by turns, so dyeing any
// of them changes every page of a snapshot.
import io
import random
import /src/dials { Dials }
import /src/grid { Extent, Grid, Spot }
import /src/growth { Grain }
import /src/slab { Ground, Particle, Parts, Slab }
import /src/stone_file

const extent = Extent { width: 1024, height: 1024 }
const fern_count = 120
const cell_count = 800_000
const fern_width = 100

// The ferns have their cells in one layer or two, and this ground around them in every layer.
table Layout | layers: Int | ground: Ground {
  flat       | 1           | :stone
  layered    | 2           | :stone
  cracked    | 2           | :crack(:rust)
  sealed     | 2           | :sealed
}

// A fern fills a rectangle row by row, and has a cell under each one if it's in two layers.
fn grain(id: Size, layers: Int) -> Grain {
  (fern, turn) = (id % fern_count, id / fern_count)
  (place, depth) = (turn / layers, turn % layers)
  (x, y) = (place % fern_width, place / fern_width)
  turns_back = if depth > 0 { 1 } else if x > 0 { layers } else { layers * fern_width }
  Grain {
    at: Spot { x: 102 * (fern % 10) + x, y: 84 * (fern / 10) + y, layer: 1 + depth },
    mineral: :manganese,
    parent: Size.of(id - turns_back * fern_count),
    speck: fern,
  }
}

fn main() {
  [name] = Env.args() else panic("name a layout")
  layout = Layout.from_name(name) else panic("that isn't a layout")
  grains = List.filled_by(cell_count, id => grain(id, layout.layers))
  particles = List.filled_by(9000, index => {
    Particle { at: Spot { x: index % 1000, y: 1010 + index / 1000, layer: 0 }, mineral: :rust }
  })

  var ground = Grid.filled(extent, layout.ground)
  for at in grains.map(each => each.at) + particles.map(each => each.at) { ground.set(at, :stone) }
  parts = Parts {
    ground,
    pores: Grid.filled_by(extent, at => at.layer == 1),
    released: cell_count - fern_count + particles.size,
    washed_out: 0,
    grains,
    particles,
  }

  full = Slab.assemble(parts) else panic("the slab breaks a law")
  io.write_stdout(stone_file.encode(full, random.new(1), Dials {}))
}
