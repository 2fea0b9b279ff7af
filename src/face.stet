// One of the two faces that splitting a slab lays bare.
import ./grid { Layer, layer_count }

// Seam 0 is between the top two layers.
pub type Seam = Int where 0 <= it < layer_count - 1

pub type Half = lower | upper

pub data Face { seam: Seam, half: Half = :lower }

// How a layer shows on a face.
pub table Showing | strength: F32 {
  bare            | 1.0   // It's the face's own layer.
  imprint         | 0.42  // It was pressed against the face.
  buried          | 0.16  // It's seen dimly, through the face's own layer.
}

// Returns the layers that can be seen, with the clearest first.
pub fn Face.layers(self) -> List<(Layer, Showing)> {
  (own, facing) = if @half is :lower { (@seam + 1, @seam) } else { (@seam, @seam + 1) }
  var layers: List<(Layer, Showing)> = [(own, :bare), (facing, :imprint)]
  if Layer.of(2 * own - facing) is some(behind) { layers.push((behind, :buried)) }
  layers
}

// The upper half is turned over like a page, so it's seen from behind.
pub fn Face.is_mirrored(self) -> Bool { @half is :upper }

pub fn Face.opposite(self) -> Face {
  Face { seam: @seam, half: if @half is :lower { :upper } else { :lower } }
}

test "a face shows the layers on both sides of its seam, and the one behind it" {
  expect Face { seam: 0 }.layers() == [(1, :bare), (0, :imprint), (2, :buried)]
  expect Face { seam: 0 }.opposite().layers() == [(0, :bare), (1, :imprint)]
  expect Face { seam: 2 }.layers() == [(3, :bare), (2, :imprint)]
  expect Face { seam: 2, half: :upper }.layers() == [(2, :bare), (3, :imprint), (1, :buried)]
  expect Face { seam: 1, half: :upper }.opposite() == Face { seam: 1, half: :lower }
}
