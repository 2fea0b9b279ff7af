// A picture is painted a band of rows at a time, so that it takes little memory. This paints lines
// on one band.
import shading { Vec2, noise, saturate, vec2 }
import splitmix
import ./palette { Color }

pub const band_height = 192

// A line with round ends, in cells. Its edge fades over `softness`.
pub data Line { from: Vec2, to: Vec2, radius: F32, softness: F32, color: Color }

// Returns how far from its middle a line shows.
pub fn reach(radius: F32, softness: F32) -> F32 { radius + softness / 2 }

// Ink that hasn't been laid on the stone yet. Lines that overlap in it don't darken each other.
type Ink { coverage: F32 = 0, color: Color = Color.zero() }

// These are all in pixels. `top` is the picture's row that the band starts at.
pub type Band {
  top: Size,
  width: Size,
  height: Size,
  pixels_per_cell: Size,
  pixels: List<Color>,
  wet: List<Ink>,
}
  // A pixel takes 28 bytes here, and the largest picture has nine million.
  where pixels.size <= 1_000_000 and wet.size == pixels.size

pub fn Band.of_limestone(top: Size, width: Size, height: Size, pixels_per_cell: Size) -> Band {
  scale = F32(pixels_per_cell)
  var pixels = List<Color>(), above = row_roughness(top - 1, width)
  pixels.reserve(width * height)
  for y in top..top + height {
    here = row_roughness(y, width)
    for x in 0..width {
      // Light from the upper left catches the roughness of the split.
      slope = here[x + 1] - above[x]
      grit = scatter(x, y, 2) - 0.5
      pixels.push(
        palette.limestone(F32(x) / scale, F32(y) / scale) * (1 + 0.06 * slope + 0.02 * grit)
      )
    }

    above = here
  }

  Band { top, width, height, pixels_per_cell, pixels, wet: List.filled(width * height, Ink {}) }
}

// This starts one pixel to the left of the picture.
fn row_roughness(y: Int, width: Size) -> List<F32> {
  List.filled_by(width + 1, x => roughness(F32(x - 1), F32(y)))
}

fn roughness(x: F32, y: F32) -> F32 {
  6 * noise(vec2(x + 0.4 * y, y - 0.4 * x) / 61)
    + 1.5 * noise(vec2(x - 0.7 * y, y + 0.7 * x) / 17)
    + 0.4 * noise(vec2(x, y) / 3.3)
}

// Returns a number from 0 to 1 that looks random, but depends only on the arguments.
pub fn scatter(x: Int, y: Int, variant: Int) -> F32 {
  F32(splitmix.mix(u64.wrap((variant << 40) + (y << 20) + x)) >> 48) / 65536
}

// Returns the first and last rows of cells that the band shows, with this many more on each side.
// They may be past the slab's edge.
pub fn Band.rows_within(self, margin: Int) -> (Int, Int) {
  (@top / @pixels_per_cell - margin, (@top + @height - 1) / @pixels_per_cell + margin)
}

pub fn Band.lay(edit self, lines: [Line], strength: F32) {
  for line in lines { @trace_out(line) }
  for index in 0..@pixels.size {
    ink = replace(edit @wet[index], Ink {})
    @pixels[index] = @pixels[index].mix(ink.color, ink.coverage * strength)
  }
}

fn Band.trace_out(edit self, line: Line) {
  (scale, spread) = (F32(@pixels_per_cell), reach(line.radius, line.softness))
  low = (line.from.min(line.to) - vec2(spread, spread)) * scale
  high = (line.from.max(line.to) + vec2(spread, spread)) * scale
  bottom = @top + @height
  if low.y >= F32(bottom) { return }
  for y in max(pixel(low.y, bottom), @top)..=pixel(high.y, bottom) {
    for x in pixel(low.x, @width)..=pixel(high.x, @width) {
      point = vec2(F32(x) + 0.5, F32(y) + 0.5) / scale
      coverage = saturate((spread - line.distance(point)) / line.softness)
      edit ink = @wet[(y - @top) * @width + x]
      if coverage > ink.coverage { ink = Ink { coverage, color: line.color } }
    }
  }
}

fn pixel(position: F32, side: Size) -> Int { F64(position).to_int_clamped(0, side - 1) }

fn Line.distance(self, point: Vec2) -> F32 {
  (along, offset) = (@to - @from, point - @from)
  if along == Vec2.zero() { return offset.length() }
  (offset - along * saturate(offset.dot(along) / along.length_squared())).length()
}

// Appends the band to a picture's pixels.
pub fn Band.add_to(self, edit bytes: List<u8>, is_mirrored: Bool) {
  for row in @pixels.chunks(@width) {
    for x in 0..row.size {
      (red, green, blue) = palette.to_bytes(row[if is_mirrored { row.size - 1 - x } else { x }])
      bytes.extend([red, green, blue])
    }
  }
}
