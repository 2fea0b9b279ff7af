// The arithmetic of scrolling, across or down. The slab is `blocks` long that way, and the screen
// has `room` for so many. The *focus* is the block that the screen keeps in its middle, if it can.

// Returns the block at the screen's edge. A slab that fits is centered, and one that doesn't
// scrolls to follow the focus.
pub fn first_shown(focus: Int, blocks: Int, room: Size) -> Int {
  claim if 0 <= focus < blocks and room > 0 { result <= focus < result + room }

  if blocks <= room { (blocks - room) / 2 } else { (focus - room / 2).clamp(0, blocks - room) }
}

// Returns the focus that scrolls the screen by this many blocks, or as far as the slab's edge.
pub fn scrolled(focus: Int, by: Int, blocks: Int, room: Size) -> Int {
  claim if blocks > room {
    first_shown(result, blocks, room)
      == min(max(first_shown(focus, blocks, room) + by, 0), blocks - room)
  }

  // Near an edge the focus isn't in the middle of the screen, so this starts from what's shown.
  if blocks <= room { focus } else { first_shown(focus, blocks, room) + by + room / 2 }
}

// Returns where one block is in a mirror image of the slab.
pub fn mirrored_block(block: Int, blocks: Int) -> Int { blocks - 1 - block }

// Returns the focus that shows the same stretch of stone in a mirror image of the slab.
pub fn mirrored_focus(focus: Int, blocks: Int, room: Size) -> Int {
  claim if blocks > room {
    first_shown(result, blocks, room) == blocks - room - first_shown(focus, blocks, room)
  }

  // A screen of even width has no middle column, and its focus is just right of the middle. In a
  // mirror that block is just left of the middle, so the new focus is the next one along.
  mirrored_block(focus, blocks) + if room % 2 == 0 { 1 } else { 0 }
}
