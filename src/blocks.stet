// The screen shows a slab in blocks of cells, one for each character. The cursor moves by them.
import ./grid { Area, Extent, Point, Spot }

pub const block_width = 2
pub const block_height = 4

// The cells that one character shows.
pub data Block { column: Int, row: Int }

pub fn Block.corner(self) -> Point { Point { x: @column * block_width, y: @row * block_height } }

pub fn Block.spots(self, layer: Int) -> [Spot; 8] {
  claim every at: Spot {
    result.has(at)
      == (at.layer == layer and 0 <= at.x - 2 * @column < 2 and 0 <= at.y - 4 * @row < 4)
  }

  corner = @corner().in_layer(layer)
  var spots = [corner; 8]
  for dot, (x, y) in dot_offsets { spots[dot] = corner.moved(x, y) }
  spots
}

// These are in the order of a Braille character's bits.
const dot_offsets: [(Int, Int); 8] = [
  (0, 0),
  (0, 1),
  (0, 2),
  (1, 0),
  (1, 1),
  (1, 2),
  (0, 3),
  (1, 3),
]

// Returns the smallest area that holds both blocks.
pub fn Block.area_to(self, other: Block) -> Area {
  (a, b) = (@corner(), other.corner())
  Area {
    top_left: Point { x: min(a.x, b.x), y: min(a.y, b.y) },
    bottom_right: Point { x: max(a.x, b.x) + block_width - 1, y: max(a.y, b.y) + block_height - 1 },
  }
}

pub fn block_of(at: Spot) -> Block {
  Block { column: at.x / block_width, row: at.y / block_height }
}

// A size in blocks, of a slab or of the room that the screen has for one.
pub data Span { columns: Size, rows: Size }

// The last column and row of blocks may be partly outside the slab.
pub fn Span.of_slab(extent: Extent) -> Span {
  Span { columns: extent.width.ceil_div(block_width), rows: extent.height.ceil_div(block_height) }
}

pub fn Span.has(self, block: Block) -> Bool {
  0 <= block.column < @columns and 0 <= block.row < @rows
}

// Between two blocks, this is the upper or the left one.
pub fn Span.middle(self) -> Block { Block { column: (@columns - 1) / 2, row: (@rows - 1) / 2 } }

test "a slab's span is just the blocks that have its cells" (extent: Extent) {
  span = Span.of_slab(extent)
  last = block_of(Spot { x: extent.width - 1, y: extent.height - 1, layer: 0 })
  expect span.has(Block { column: 0, row: 0 }) and span.has(last)
  expect not span.has(Block { ..last, column: last.column + 1 })
  expect not span.has(Block { ..last, row: last.row + 1 })
  expect span.middle() == Block { column: last.column / 2, row: last.row / 2 }
}
