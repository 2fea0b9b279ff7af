// Paints a face of a split slab as a picture to keep.
import shading { Vec2, noise, saturate, vec2, vec3 }
import splitmix
import ./face { Face, Showing }
import ./grid { Extent, Layer, Spot, neighbors }
import ./growth { Growth }
import ./palette { Color }
import ./png { Image }
import ./slab { Slab }

// The longer side of a picture is about this many pixels, unless the slab is tiny or huge.
const preferred_size = 1600
const min_pixels_per_cell = 3
const max_pixels_per_cell = 9

// The rusty stain that minerals leave in the stone around them.
const halo_color = vec3(196, 146, 84)

// A line with round ends, in cells. Its edge fades over `softness`.
data Stroke { from: Vec2, to: Vec2, radius: F32, softness: F32, color: Color }

// Ink that hasn't been laid on the stone yet. Strokes that overlap in it don't darken each other.
type Ink { coverage: F32 = 0, color: Color = Color.zero() }

// A picture is painted in bands of this many rows of pixels, so that it takes little memory.
const band_height = 192

// No stroke shows this many cells from the one that it's for. The halo reaches farthest.
const max_reach = 6

// One band of a picture. `top` is the row of pixels that it starts at.
type Canvas {
  top: Size,
  width: Size,
  height: Size,
  scale: F32,
  pixels: List<Color>,
  wet: List<Ink>,
}
  // A pixel takes 28 bytes here, and the largest picture has nine million.
  where pixels.size <= 1_000_000 and wet.size == pixels.size

pub fn pixels_per_cell(extent: Extent) -> Size {
  (preferred_size / max(extent.width, extent.height)).clamp(
    min_pixels_per_cell, max_pixels_per_cell,
  )
}

pub fn paint(slab: Slab, face: Face) -> Image {
  (extent, cell) = (slab.extent(), pixels_per_cell(slab.extent()))
  (width, height) = (extent.width * cell, extent.height * cell)
  (weights, tints) = (slab.growth.weights(), blended_tints(slab.growth))
  var bytes = List<u8>()
  bytes.reserve(3 * width * height)
  for top in 0..height by band_height {
    var canvas = Canvas.of_limestone(top, width, min(band_height, height - top), F32(cell))
    near = Rows { first: top / cell - max_reach, last: (top + band_height) / cell + max_reach }
    canvas.lay_face(slab, face, near, weights, tints)
    canvas.add_to(edit bytes, face.is_mirrored())
  }

  Image { width, height, pixels: bytes }
}

// Rows of cells, which may go past the slab's edge.
data Rows { first: Int, last: Int }

// Paints what's in these rows.
fn Canvas.lay_face(edit self, slab: Slab, face: Face, rows: Rows, weights: [Int], tints: [Color]) {
  var ids = List<Size>()
  for id, grain in slab.growth.grains {
    if rows.first <= grain.at.y <= rows.last { ids.push(id) }
  }

  for _, (layer, showing) in reverse face.layers() {
    branches = branch_strokes(slab, layer, ids, weights, tints, showing)
    if showing is :bare {
      @lay(
        branches.map(stroke => Stroke {
          ..stroke,
          radius: 1.2,
          softness: 5,
          color: halo_color.mix(stroke.color, 0.3),
        }),
        0.2,
      )
      @lay(ground_strokes(slab, layer, rows), 0.6)
    }

    @lay(branches, showing.strength)
  }
}

// Each grain takes on some of its parent's color, so mixed minerals shade into each other and don't
// speckle.
fn blended_tints(growth: Growth) -> List<Color> {
  var tints = List<Color>()
  for grain in growth.grains {
    own = palette.ink(grain.mineral)
    tints.push(if grain.parent is some(parent) { own.mix(tints[parent], 0.6) } else { own })
  }

  tints
}

// Each grain is joined to its parent, by a line that's thicker the more it carries.
fn branch_strokes(
  slab: Slab,
  layer: Layer,
  ids: [Size],
  weights: [Int],
  tints: [Color],
  showing: Showing,
) -> List<Stroke> {
  softness: F32 = match showing {
    :bare => 0.2
    :imprint => 0.5
    :buried => 1.6
  }

  grains = slab.growth.grains
  var strokes = List<Stroke>()
  for id in ids {
    grain = grains[id]
    if grain.at.layer != layer { continue }
    root = if grain.parent is some(parent) { grains[parent].at } else { grain.at }
    strokes.push(Stroke {
      from: center(root),
      to: center(grain.at),
      radius: if grain.parent is none { 0.9 } else { 0.24 + 0.06 * shading.ln(F32(weights[id])) },
      softness,
      color: tints[id],
    })
  }

  strokes
}

// Cracks are hairlines, and seals are veins of gray.
fn ground_strokes(slab: Slab, layer: Layer, rows: Rows) -> List<Stroke> {
  width = slab.extent().width
  var strokes = List<Stroke>()
  for index in 0..(rows.last + 1 - rows.first) * width {
    at = Spot { x: index % width, y: rows.first + index / width, layer }
    from = center(at)
    if slab.ground(at) == :sealed {
      strokes.push(Stroke { from, to: from, radius: 1.1, softness: 0.4, color: palette.seal })
    } else if slab.is_crack(at) {
      for (x, y, _) in neighbors {
        if not slab.is_crack(at.moved(x, y)) { continue }
        to = center(at.moved(x, y))
        strokes.push(Stroke { from, to, radius: 0.2, softness: 0.4, color: palette.crack })
      }
    }
  }

  strokes
}

// Returns a point near the middle of a cell. It's a little off, which hides the grid.
fn center(at: Spot) -> Vec2 {
  vec2(
    F32(at.x) + 0.25 + 0.5 * scatter(at.x, at.y, 0),
    F32(at.y) + 0.25 + 0.5 * scatter(at.x, at.y, 1),
  )
}

// Returns a number from 0 to 1 that looks random, but depends only on the arguments.
fn scatter(x: Int, y: Int, variant: Int) -> F32 {
  F32(splitmix.mix(u64.wrap((variant << 40) + (y << 20) + x)) >> 48) / 65536
}

fn Canvas.of_limestone(top: Size, width: Size, height: Size, scale: F32) -> Canvas {
  var pixels = List<Color>(), above = row_roughness(top - 1, width)
  pixels.reserve(width * height)
  for y in top..top + height {
    here = row_roughness(y, width)
    for x in 0..width {
      // Light from the upper left catches the roughness of the split.
      slope = here[x + 1] - above[x]
      grit = scatter(x, y, 2) - 0.5
      pixels.push(
        palette.limestone(F32(x) / scale, F32(y) / scale) * (1 + 0.06 * slope + 0.02 * grit)
      )
    }

    above = here
  }

  Canvas { top, width, height, scale, pixels, wet: List.filled(width * height, Ink {}) }
}

// This starts one pixel to the left of the picture.
fn row_roughness(y: Int, width: Size) -> List<F32> {
  List.filled_by(width + 1, x => roughness(F32(x - 1), F32(y)))
}

fn roughness(x: F32, y: F32) -> F32 {
  6 * noise(vec2(x + 0.4 * y, y - 0.4 * x) / 61)
    + 1.5 * noise(vec2(x - 0.7 * y, y + 0.7 * x) / 17)
    + 0.4 * noise(vec2(x, y) / 3.3)
}

fn Canvas.lay(edit self, strokes: [Stroke], strength: F32) {
  for stroke in strokes { @trace_out(stroke) }
  for index in 0..@pixels.size {
    ink = replace(edit @wet[index], Ink {})
    @pixels[index] = @pixels[index].mix(ink.color, ink.coverage * strength)
  }
}

fn Canvas.trace_out(edit self, stroke: Stroke) {
  reach = stroke.radius + stroke.softness / 2
  low = (stroke.from.min(stroke.to) - vec2(reach, reach)) * @scale
  high = (stroke.from.max(stroke.to) + vec2(reach, reach)) * @scale
  bottom = @top + @height
  if low.y >= F32(bottom) { return }
  for y in max(pixel(low.y, bottom), @top)..=pixel(high.y, bottom) {
    for x in pixel(low.x, @width)..=pixel(high.x, @width) {
      point = vec2(F32(x) + 0.5, F32(y) + 0.5) / @scale
      coverage = saturate((reach - stroke.distance(point)) / stroke.softness)
      edit ink = @wet[(y - @top) * @width + x]
      if coverage > ink.coverage { ink = Ink { coverage, color: stroke.color } }
    }
  }
}

fn pixel(position: F32, side: Size) -> Int { F64(position).to_int_clamped(0, side - 1) }

fn Stroke.distance(self, point: Vec2) -> F32 {
  (along, offset) = (@to - @from, point - @from)
  if along == Vec2.zero() { return offset.length() }
  (offset - along * saturate(offset.dot(along) / along.length_squared())).length()
}

fn Canvas.add_to(self, edit bytes: List<u8>, is_mirrored: Bool) {
  for row in @pixels.chunks(@width) {
    for x in 0..row.size {
      (red, green, blue) = palette.to_bytes(row[if is_mirrored { row.size - 1 - x } else { x }])
      bytes.extend([red, green, blue])
    }
  }
}
