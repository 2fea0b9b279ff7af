// How the player is looking at a split slab.
import ./blocks { Block, Span }
import ./dials { Heading }
import ./face { Face, Seam }
import ./grid { Extent, Layer }
import ./scrolling { mirrored_block, mirrored_focus, scrolled }

pub type Split {
  pub readonly face: Face,
  // The block that the screen is scrolled to. Its column counts from the left of the face as seen.
  pub readonly focus: Block,
  span: Span,
}

// Lays this layer bare, and shows the stone that was under the cursor.
pub fn Split.new(extent: Extent, layer: Layer, cursor: Block) -> Split {
  span = Span.of_slab(extent)
  face = if layer == 0 { Face { seam: 0, half: :upper } } else { Face { seam: layer - 1 } }
  Split { face, focus: block_on_face(cursor, face, span), span }
}

// Returns the block of this face that shows the same stone as a block of the workbench.
fn block_on_face(block: Block, face: Face, span: Span) -> Block {
  if not face.is_mirrored() { return block }
  Block { ..block, column: mirrored_block(block.column, span.columns) }
}

// `room` is what the screen has for the face.
pub fn Split.scroll(edit self, heading: Heading, distance: Int, room: Span) {
  @focus = Block {
    column: scrolled(@focus.column, heading.step.x * distance, @span.columns, room.columns),
    row: scrolled(@focus.row, heading.step.y * distance, @span.rows, room.rows),
  }
}

// Splits it one seam deeper or shallower, if there is one.
pub fn Split.change_seam(edit self, by: Int) {
  if Seam.of(@face.seam + by) is some(seam) { @face.seam = seam }
}

pub fn Split.show_other_half(edit self, room: Span) {
  @face = @face.opposite()
  @focus.column = mirrored_focus(@focus.column, @span.columns, room.columns)
}
