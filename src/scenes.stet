// The slabs that a game can start from.
import math { tau }
import random { Rng }
import ./dials { Dials }
import ./grid { Area, Extent, Layer, Point, Spot, all_layers }
import ./mineral { Mineral }
import ./slab { Slab }
import ./tools

pub table Scene | title: Str {
  ferns         | "Ferns, reaching for a crack"
  rosette       | "Rosette, in a ring of copper"
  moss          | "Moss, in three families"
  blank         | "Blank stone"
}

// The layer that's in view at first, which has another on each side.
pub const showcase: Layer = 1

const cells_per_pore = 200

pub fn Scene.dials(self) -> Dials {
  match self {
    :ferns | :blank => Dials {}
    :rosette => Dials { texture: 4, current: 0, speed: 5 }
    :moss => Dials { texture: 8, current: 0, flow: 4, speed: 6 }
  }
}

pub fn Scene.lay_out(self, extent: Extent, edit rng: Rng) -> Slab {
  var slab = Slab.new(extent)
  extent.each_spot(at => if rng.below(cells_per_pore) == 0 { slab.drill(at) })
  match self {
    :ferns => lay_out_ferns(edit slab, edit rng)
    :rosette => lay_out_rosette(edit slab, edit rng)
    :moss => lay_out_moss(edit slab, edit rng)
    :blank => {}
  }

  slab
}

// Particles take seconds to cross a slab. So in each scene, short cracks near the specks start them
// off, and are soon choked. A faster speed would hurry the rest of the growth too.
fn lay_out_ferns(edit slab: Slab, edit rng: Rng) {
  crack(edit slab, (2.0, 9.0), (62.0, 5.0), :manganese, edit rng)
  crack(edit slab, (68.0, 5.0), (98.0, 11.0), :rust, edit rng)
  for x in [15.0, 38.0, 62.0, 85.0] {
    plant(edit slab, (x, 93.0), :manganese)
    crack(edit slab, (x + 5.0, 68.0), (x + 2.0, 80.0), :manganese, edit rng)
  }
}

fn lay_out_rosette(edit slab: Slab, edit rng: Rng) {
  sides = 16
  for side in 0..sides {
    mineral: Mineral = if side < sides / 2 { :malachite } else { :azurite }
    crack(edit slab, on_ring(side, sides, 46), on_ring(side + 1, sides, 46), mineral, edit rng)
    if side % 2 == 0 {
      crack(edit slab, on_ring(side, sides, 11), on_ring(side, sides, 19), mineral, edit rng)
    }
  }

  plant(edit slab, (50.0, 50.0), :malachite)
}

fn on_ring(corner: Int, corners: Int, radius: F64) -> (F64, F64) {
  angle = tau * (F64(corner) / F64(corners) + 0.125)
  (50.0 + radius * angle.cos(), 50.0 + radius * angle.sin())
}

fn lay_out_moss(edit slab: Slab, edit rng: Rng) {
  crack(edit slab, (5.0, 8.0), (42.0, 14.0), :malachite, edit rng)
  crack(edit slab, (58.0, 14.0), (78.0, 8.0), :ochre, edit rng)
  crack(edit slab, (94.0, 12.0), (96.0, 40.0), :rust, edit rng)
  crack(edit slab, (30.0, 92.0), (70.0, 90.0), :erythrite, edit rng)
  crack(edit slab, (17.0, 40.0), (19.0, 51.0), :malachite, edit rng)
  crack(edit slab, (83.0, 40.0), (81.0, 51.0), :rust, edit rng)
  crack(edit slab, (48.0, 68.0), (50.0, 57.0), :erythrite, edit rng)
  plant(edit slab, (20.0, 60.0), :malachite)
  plant(edit slab, (80.0, 60.0), :rust)
  plant(edit slab, (50.0, 48.0), :erythrite)
}

// A scene's places are percentages of the width and the height, so that it fits any slab.
fn place(extent: Extent, percent: (F64, F64)) -> Point {
  Point {
    x: (percent.0 * F64(extent.width) / 100.0).to_int_clamped(0, extent.width - 1),
    y: (percent.1 * F64(extent.height) / 100.0).to_int_clamped(0, extent.height - 1),
  }
}

fn crack(edit slab: Slab, from: (F64, F64), to: (F64, F64), mineral: Mineral, edit rng: Rng) {
  extent = slab.extent()
  (start, end) = (place(extent, from), place(extent, to))
  tools.scratch(edit slab, start, end, Area.whole(extent), all_layers, mineral, edit rng)
}

// Plants a speck in every layer, so that every seam has something to show.
fn plant(edit slab: Slab, percent: (F64, F64), mineral: Mineral) {
  point = place(slab.extent(), percent)
  for layer in all_layers { _ = slab.plant(point.in_layer(layer), mineral) }
}
