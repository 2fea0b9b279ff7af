// Places in a slab, and a value for each of them.

pub const layer_count = 4
pub const min_side = 16
pub const max_side = 1024

pub type Side = Int where min_side <= it <= max_side
pub type Layer = Int where 0 <= it < layer_count

pub const all_layers: [Layer; layer_count] = [0, 1, 2, 3]

// The size of each layer, in cells.
pub data Extent { width: Side, height: Side }

// A place, which may be outside the slab. Layer 0 is the top one, and y grows down the screen.
pub data Spot { x: Int, y: Int, layer: Int }

pub fn Extent.has(self, at: Spot) -> Bool {
  0 <= at.x < @width and 0 <= at.y < @height and 0 <= at.layer < layer_count
}

pub fn Extent.each_spot(self, visit: fn(Spot)) {
  for layer in 0..layer_count {
    for y in 0..@height {
      for x in 0..@width { visit(Spot { x, y, layer }) }
    }
  }
}

pub fn Extent.spots_where(self, is_wanted: fn(Spot) -> Bool) -> List<Spot> {
  var spots = List<Spot>()
  @each_spot(at => if is_wanted(at) { spots.push(at) })
  spots
}

// The offsets in x, y and layer of all the spots that are beside one.
pub const neighbors: [(Int, Int, Int); 10] = [
  (-1, -1, 0),
  (0, -1, 0),
  (1, -1, 0),
  (-1, 0, 0),
  (1, 0, 0),
  (-1, 1, 0),
  (0, 1, 0),
  (1, 1, 0),
  (0, 0, -1),
  (0, 0, 1),
]

pub fn Spot.moved(self, x: Int, y: Int, layers: Int = 0) -> Spot {
  Spot { x: @x + x, y: @y + y, layer: @layer + layers }
}

// Two spots are beside each other if they share a side or a corner in one layer, or if one is
// directly on top of the other.
pub spec fn are_beside(a: Spot, b: Spot) -> Bool {
  if a.layer == b.layer {
    a != b and -1 <= a.x - b.x <= 1 and -1 <= a.y - b.y <= 1
  } else {
    a.x == b.x and a.y == b.y and -1 <= a.layer - b.layer <= 1
  }
}

pub fn Spot.is_beside(self, other: Spot) -> Bool {
  claim result == are_beside(self, other)

  neighbors.has((other.x - @x, other.y - @y, other.layer - @layer))
}

// A place on the slab's face, whatever the layer.
pub data Point { x: Int, y: Int }

pub fn Point.in_layer(self, layer: Int) -> Spot { Spot { x: @x, y: @y, layer } }

// A rectangle on the slab's face, with its corners.
pub data Area { top_left: Point, bottom_right: Point }

pub fn Area.whole(extent: Extent) -> Area {
  Area {
    top_left: Point { x: 0, y: 0 },
    bottom_right: Point { x: extent.width - 1, y: extent.height - 1 },
  }
}

pub fn Area.has(self, x: Int, y: Int) -> Bool {
  @top_left.x <= x <= @bottom_right.x and @top_left.y <= y <= @bottom_right.y
}

// Returns the point of the area that's nearest to this one.
pub fn Area.nearest(self, point: Point) -> Point {
  Point {
    x: point.x.clamp(@top_left.x, @bottom_right.x),
    y: point.y.clamp(@top_left.y, @bottom_right.y),
  }
}

pub type Grid<T: Copy + Equal + Plain> { pub readonly extent: Extent, values: List<T> }
  where values.size == layer_count * extent.height * extent.width

pub fn Grid.filled<T: Copy + Equal + Plain>(extent: Extent, value: T) -> Grid<T> {
  claim result.extent == extent
  claim every at: Spot {
    result.get(at) == if extent.has(at) { some(value) } else { none }
  }

  Grid { extent, values: List.filled(layer_count * extent.height * extent.width, value) }
}

pub fn Grid.filled_by<T: Copy + Equal + Plain>(extent: Extent, value: fn(Spot) -> T) -> Grid<T> {
  claim result.extent == extent
  claim every at: Spot {
    if extent.has(at) { result.get(at) == value(at) }
  }

  size = layer_count * extent.height * extent.width
  Grid { extent, values: List.filled_by(size, index => value(extent.spot(index))) }
}

// Returns none outside the slab.
pub fn Grid.get(self, at: Spot) -> T? {
  claim (result is not none) == @extent.has(at)

  if @extent.has(at) { @values[@extent.index(at)] } else { none }
}

pub fn Grid.set(edit self, at: Spot, value: T) {
  require @extent.has(at)
  claim @extent == old @extent
  claim every other: Spot {
    @get(other) == if other == at { some(value) } else { (old self).get(other) }
  }

  @values[@extent.index(at)] = value
}

fn Extent.index(self, at: Spot) -> Size {
  require @has(at)
  claim result < layer_count * @height * @width

  (at.layer * @height + at.y) * @width + at.x
}

fn Extent.spot(self, index: Size) -> Spot {
  require index < layer_count * @height * @width
  claim @has(result) and @index(result) == index

  row = index / @width
  Spot { x: index % @width, y: row % @height, layer: row / @height }
}

// A grid is no more than its extent and what's at each spot.
pub proof fn same_everywhere<T: Copy + Equal + Plain>(a: Grid<T>, b: Grid<T>) {
  claim if a.extent == b.extent and every at: Spot { a.get(at) == b.get(at) } { a == b }

  prove every index in 0..a.values.size {
    if a.extent == b.extent and a.get(a.extent.spot(index)) == b.get(a.extent.spot(index)) {
      a.values[index] == b.values[index]
    }
  }
}
