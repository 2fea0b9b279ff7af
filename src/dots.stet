// Draws a slab on the terminal in Braille, with one dot for each cell.
import extra/tui { Frame, Style }
import ./blocks { Block, Span, block_of }
import ./face { Face }
import ./grid { Extent, Layer, Spot, all_layers }
import ./palette { Color }
import ./scrolling { first_shown }
import ./slab { Slab }

// Some of a character's dots. It can have only one color, so that's their average.
type Mark { dots: u8 = 0, total: Color = Color.zero(), count: Size = 0 }

fn Mark.add(edit self, dot: Int, color: Color) {
  @dots |= 1 << dot
  @total = @total + color
  @count += 1
}

fn Mark.color(self) -> Color { @total / F32(@count) }

type Glyph { char: Char, color: Color, background: Color }

// `strength` goes from 0, which can't be seen, to 1.
fn Mark.on(self, background: Color, strength: F32) -> Glyph {
  char = Char.of(0x2800 + u32(@dots)) else panic("every Braille pattern is a character")
  Glyph { char, color: background.mix(@color(), strength), background }
}

pub fn terminal_color(color: Color) -> tui.Color {
  (red, green, blue) = palette.to_bytes(color)
  :rgb(red, green, blue)
}

// Draws one layer as it grows, and the cursor. `shows_seepage` adds its particles and pores, and
// lets the other layers show faintly through it.
pub fn draw_layer(edit frame: Frame, slab: Slab, layer: Layer, cursor: Block, shows_seepage: Bool) {
  particles = if shows_seepage { particle_marks(slab, layer) } else { Map<Block, Mark>() }
  others = all_layers.filter(other => other != layer).sorted_by(other => (other - layer).abs())
  draw_blocks(edit frame, slab.extent(), cursor, block => {
    spots = block.spots(layer)

    // The terminal's own cursor is often white, and hard to see on pale stone.
    stone = if block == cursor { palette.cursor } else { stone_behind(block) }
    if solid_glyph(slab, spots, stone) is some(glyph) {
      return if block == cursor { Glyph { ..glyph, background: stone } } else { glyph }
    }

    if not shows_seepage { return blank(stone) }
    if particles.get(block) is some(mark) { return mark.on(stone, 0.4) }
    for other in others {
      if growth_mark(slab, block.spots(other)) is some(mark) { return mark.on(stone, 0.15) }
    }

    if not spots.any(at => has_pore(slab, at)) { return blank(stone) }
    Glyph { char: '°', color: stone.mix(palette.crack, 0.4), background: stone }
  })
}

fn blank(stone: Color) -> Glyph { Glyph { char: ' ', color: stone, background: stone } }

fn has_pore(slab: Slab, at: Spot) -> Bool {
  slab.pores.get(at) == true or slab.pores.get(at.moved(0, 0, -1)) == true
}

// Draws a face of the split slab, with no cursor, particles or pores. It scrolls to `focus`, whose
// column counts from the left of that face as it's seen.
pub fn draw_face(edit frame: Frame, slab: Slab, face: Face, focus: Block) {
  layers = face.layers()
  last_x = slab.extent().width - 1
  draw_blocks(edit frame, slab.extent(), focus, block => {
    stone = stone_behind(block)
    for (layer, showing) in layers {
      var spots = block.spots(layer)
      if face.is_mirrored() {
        for edit at in spots { at.x = last_x - at.x }
      }

      if showing is :bare and solid_glyph(slab, spots, stone) is some(glyph) { return glyph }
      if growth_mark(slab, spots) is some(mark) { return mark.on(stone, showing.strength) }
    }

    blank(stone)
  })

  frame.cursor = none
}

// Fills the frame with a slab's blocks, and puts its cursor on `focus`.
fn draw_blocks(edit frame: Frame, extent: Extent, focus: Block, glyph_of: fn(Block) -> Glyph) {
  span = Span.of_slab(extent)
  left = first_shown(focus.column, span.columns, frame.columns)
  top = first_shown(focus.row, span.rows, frame.rows)
  for row in max(top, 0)..min(top + frame.rows, span.rows) {
    for column in max(left, 0)..min(left + frame.columns, span.columns) {
      glyph = glyph_of(Block { column, row })
      style = Style {
        color: terminal_color(glyph.color),
        background: terminal_color(glyph.background),
      }

      frame.put(column - left, row - top, "{glyph.char}", style)
    }
  }

  frame.cursor = (focus.column - left, focus.row - top)
}

fn stone_behind(block: Block) -> Color {
  palette.limestone(F32(block.corner().x), F32(block.corner().y))
}

// Returns how a block's growth, cracks and seals look, or none if it has none of them.
fn solid_glyph(slab: Slab, spots: [Spot], stone: Color) -> Glyph? {
  var mark = growth_mark(slab, spots) else Mark {}, background = stone, is_sealed = false
  for dot, at in spots {
    match slab.ground(at) {
      some(:crack(mineral)) => {
        mark.add(dot, palette.ink(mineral))
        background = stone.mix(palette.ink(mineral), 0.3)
      }
      some(:dry_crack) => mark.add(dot, stone.mix(palette.crack, 0.6))
      some(:sealed) => is_sealed = true
      some(:stone) | none => {}
    }
  }

  if is_sealed { background = palette.seal }
  if mark.count > 0 { return mark.on(background, 1) }
  if is_sealed { Glyph { char: '▒', color: palette.seal * 0.8, background } } else { none }
}

fn growth_mark(slab: Slab, spots: [Spot]) -> Mark? {
  var mark = Mark {}
  for dot, at in spots {
    if slab.cells.get(at) is some(:grown(id)) {
      mark.add(dot, palette.ink(slab.growth.grains[id].mineral))
    }
  }

  if mark.count > 0 { mark } else { none }
}

fn particle_marks(slab: Slab, layer: Layer) -> Map<Block, Mark> {
  var marks = Map<Block, Mark>()
  for particle in slab.particles {
    if particle.at.layer != layer { continue }
    block = block_of(particle.at)
    dot = block.spots(layer).find(particle.at) else panic("a spot is in its own block")
    marks.get_or_insert(block, Mark {}).add(dot, palette.ink(particle.mineral))
  }

  marks
}
