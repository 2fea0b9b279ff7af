const extent = Extent { width: 32, height: 32 }

test "a tick grows the slab by the dials as the player has set them" (turns: [i8; 6], seed: u8) {
  var app = App.new(:ferns, extent, seed)
  for by in turns {
    app.turn_dial(by % 8)
    app.select_dial(1)
  }

  var expected = copy app.slab, rng = copy app.rng
  for _ in 0..5 {
    app.tick()
    steps = app.dials.steps_per_tick(extent, expected.particles.size)
    seep.advance(edit expected, app.dials, edit rng, steps)
  }

  expect app.slab == expected
}

test "with no flow and no particles the slab is dry, though its cracks are open" {
  var app = App.new(:ferns, extent, 1)
  expect not app.is_dry()
  app.select_dial(Int(Dial.flow))
  app.turn_dial(-9)
  expect app.is_dry()
}

test "each new slab is laid out afresh" {
  var app = App.new(:ferns, extent, 1)
  app.restart(:ferns)
  first = app.slab
  app.restart(:ferns)
  expect app.slab != first
}

test "planting takes any plain cell under the cursor, until there's none" {
  var app = App.new(:blank, extent, 1)
  for _ in 0..8 { app.plant() }
  expect app.slab.growth.grains.size == 8 and app.notice.is_empty()
  app.plant()
  expect app.slab.growth.grains.size == 8 and app.notice == "A speck needs plain stone."
}

// An odd size leaves some blocks partly outside the slab.
test "any stroke scratches one crack, in just the blocks that the cursor passes" (
  path: [Heading; 12],
  seed: u8,
) {
  var app = App.new(:blank, Extent { width: 17, height: 18 }, seed)
  var passed = Set.of([app.cursor])
  app.toggle_pen(:scratch)
  for heading in path {
    app.move_cursor(heading, 1)
    passed.add(app.cursor)
  }

  app.mineral = :azurite
  app.feed_nearest()
  cracks = app.slab.extent().spots_where(at => app.slab.is_crack(at))
  expect Set.of(cracks.map(at => dots.block_of(at))) == passed
  expect cracks.all(at => app.slab.ground(at) == :crack(:azurite))
}

test "turning the flow off doesn't lengthen a frame while the particles are still there" {
  var app = App.new(:moss, Extent { width: 350, height: 232 }, 1)
  app.dials = Dials { current: 0, flow: 9, speed: 9 }
  for _ in 0..2 { app.tick() }
  app.dials.flow = 0
  steps = app.dials.steps_per_tick(app.slab.extent(), app.slab.particles.size)
  expect app.slab.particles.size > 4000 and (steps - 1) * app.slab.particles.size <= 800_000
}

test "a scratch that changes nothing uses no luck" {
  var app = App.new(:blank, extent, 1)
  app.toggle_pen(:seal)
  before = app.rng.stand_in()
  app.toggle_pen(:scratch)
  expect app.rng.stand_in() == before
  app.move_cursor(:right, 1)
  expect app.rng.stand_in() != before
}
