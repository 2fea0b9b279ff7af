// The tests in src/app/ use these three too.
const extent = Extent { width: 32, height: 32 }

data State { slab: Slab, luck: (u64, u64, u64, u64) }

fn App.state(self) -> State { State { slab: @slab, luck: @rng.stand_in() } }

test "each new slab is laid out afresh" {
  var app = App.new(:ferns, extent, 1)
  app.restart(:ferns)
  first = app.slab
  app.restart(:ferns)
  expect app.slab != first
}
