// Paints a face of a split slab as a picture to keep.
import shading { Vec2, vec2, vec3 }
import ./band { Band, Line, band_height, reach, scatter }
import ./face { Face, Showing }
import ./grid { Extent, Layer, Spot, neighbors }
import ./growth { Growth }
import ./palette { Color }
import ./png { Image }
import ./slab { Slab }

// The longer side of a picture is about this many pixels, unless the slab is tiny or huge.
const preferred_size = 1600
const min_pixels_per_cell = 3
const max_pixels_per_cell = 9

// The rusty stain that minerals leave in the stone around them.
const halo_color = vec3(196, 146, 84)
const halo_radius: F32 = 1.2
const halo_softness: F32 = 5
const halo_reach = reach(halo_radius, halo_softness)

// A cell's lines show at most this many rows from it. They end in it or in a cell beside it, and
// none reaches farther than the halo.
const max_reach = 1 + (F64(halo_reach).ceil().to_int() else panic("the halo has a size"))

pub fn pixels_per_cell(extent: Extent) -> Size {
  (preferred_size / max(extent.width, extent.height)).clamp(
    min_pixels_per_cell, max_pixels_per_cell,
  )
}

pub fn paint(slab: Slab, face: Face) -> Image {
  (extent, cell) = (slab.extent(), pixels_per_cell(slab.extent()))
  (width, height) = (extent.width * cell, extent.height * cell)
  painter = Painter(slab)
  var bytes = List<u8>()
  bytes.reserve(3 * width * height)
  for top in 0..height by band_height {
    var band = Band.of_limestone(top, width, min(band_height, height - top), cell)
    painter.paint(edit band, face)
    band.add_to(edit bytes, face.is_mirrored())
  }

  Image { width, height, pixels: bytes }
}

// A slab, and each grain's weight and tint, which are worked out once for all the bands.
type Painter { slab: read Slab, weights: List<Int>, tints: List<Color> }

fn Painter.new(slab: Slab) -> Painter {
  Painter { slab, weights: slab.growth.weights(), tints: blended_tints(slab.growth) }
}

// Each grain takes on some of its parent's color, so mixed minerals shade into each other and don't
// speckle.
fn blended_tints(growth: Growth) -> List<Color> {
  var tints = List<Color>()
  for grain in growth.grains {
    own = palette.ink(grain.mineral)
    tints.push(if grain.parent is some(parent) { own.mix(tints[parent], 0.6) } else { own })
  }

  tints
}

fn Painter.paint(self, edit band: Band, face: Face) {
  (first_row, last_row) = band.rows_within(max_reach)
  var ids = List<Size>()
  for id, grain in @slab.growth.grains {
    if first_row <= grain.at.y <= last_row { ids.push(id) }
  }

  for _, (layer, showing) in reverse face.layers() {
    branches = @branch_lines(ids, layer, showing)
    if showing is :bare {
      band.lay(branches.map(halo), 0.2)
      band.lay(@ground_lines(first_row, last_row, layer), 0.6)
    }

    band.lay(branches, showing.strength)
  }
}

// Joins each of these grains that's in the layer to its parent, by a line that's thicker the more
// it carries.
fn Painter.branch_lines(self, ids: [Size], layer: Layer, showing: Showing) -> List<Line> {
  softness: F32 = match showing {
    :bare => 0.2
    :imprint => 0.5
    :buried => 1.6
  }

  grains = @slab.growth.grains
  var lines = List<Line>()
  for id in ids {
    grain = grains[id]
    if grain.at.layer != layer { continue }
    root = if grain.parent is some(parent) { grains[parent].at } else { grain.at }
    lines.push(Line {
      from: center(root),
      to: center(grain.at),
      radius: if grain.parent is none { 0.9 } else { 0.24 + 0.06 * shading.ln(F32(@weights[id])) },
      softness,
      color: @tints[id],
    })
  }

  lines
}

fn halo(branch: Line) -> Line {
  color = halo_color.mix(branch.color, 0.3)
  Line { ..branch, radius: halo_radius, softness: halo_softness, color }
}

// Cracks are hairlines, and seals are veins of gray.
fn Painter.ground_lines(self, first_row: Int, last_row: Int, layer: Layer) -> List<Line> {
  var lines = List<Line>()
  for y in first_row..=last_row {
    for x in 0..@slab.extent().width { @add_ground_lines(edit lines, Spot { x, y, layer }) }
  }

  lines
}

fn Painter.add_ground_lines(self, edit lines: List<Line>, at: Spot) {
  from = center(at)
  if @slab.ground(at) == :sealed {
    lines.push(Line { from, to: from, radius: 1.1, softness: 0.4, color: palette.seal })
  } else if @slab.is_crack(at) {
    for (x, y, _) in neighbors {
      if not @slab.is_crack(at.moved(x, y)) { continue }
      to = center(at.moved(x, y))
      lines.push(Line { from, to, radius: 0.2, softness: 0.4, color: palette.crack })
    }
  }
}

// Returns a point near the middle of a cell. It's a little off, which hides the grid.
fn center(at: Spot) -> Vec2 {
  vec2(
    F32(at.x) + 0.25 + 0.5 * scatter(at.x, at.y, 0),
    F32(at.y) + 0.25 + 0.5 * scatter(at.x, at.y, 1),
  )
}
