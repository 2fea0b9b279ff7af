// The state of a game, and what the player can do to it.
import random { Rng }
import ./dials { Dials }
import ./dots { Block }
import ./grid { Extent, Layer }
import ./scenes { Scene }
import ./seep
import ./slab { Slab }

pub type App {
  pub readonly slab: Slab,
  pub readonly dials: Dials,
  pub readonly cursor: Block,
  pub readonly layer: Layer = scenes.showcase,
  pub is_paused: Bool = false,
  pub shows_seepage: Bool = true,
  rng: Rng,
}

pub fn App.new(scene: Scene, extent: Extent, seed: u64) -> App {
  var rng = random.new(seed)
  slab = scene.lay_out(extent, edit rng)
  last = dots.last_block(extent)
  cursor = Block { column: last.column / 2, row: last.row / 2 }
  App { slab, dials: scene.dials(), cursor, rng }
}

// Returns whether there's nothing wandering, and nothing to come.
pub fn App.is_dry(self) -> Bool {
  @slab.particles.is_empty() and (@dials.flow == 0 or seep.open_cracks(@slab).is_empty())
}

pub fn App.is_growing(self) -> Bool { not @is_paused and not @is_dry() }

pub fn App.tick(edit self) {
  seep.advance(edit @slab, @dials, edit @rng, @dials.steps_per_tick(@slab.extent()))
}

// Looks one layer deeper or shallower, if there is one.
pub fn App.change_layer(edit self, by: Int) {
  if Layer.of(@layer + by) is some(layer) { @layer = layer }
}
