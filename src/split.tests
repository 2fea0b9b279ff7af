import extra/tui { Frame }
import ./dots
import ./grid { Side, Spot }
import ./slab { Slab }

test "any face keeps what's under the cursor in sight" (face: Face, width: Side, x: u16, y: u8) {
  var slab = Slab.new(Extent { width, height: 40 }), frame = Frame.new((8, 4))
  at = Spot { x: x % width, y: y % 40, layer: face.layers()[0].0 }
  expect slab.plant(at, :rust)
  focus = block_on_face(blocks.block_of(at), face, Span.of_slab(slab.extent()))
  dots.draw_face(edit frame, slab, face, focus)
  expect not frame.text().is_blank()
}
