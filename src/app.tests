const extent = Extent { width: 32, height: 32 }

test "a tick grows the slab by the dials as the player has set them" (turns: [i8; 6], seed: u8) {
  var app = App.new(:ferns, extent, seed)
  for by in turns {
    app.turn_dial(by % 8)
    app.select_dial(1)
  }

  var expected = copy app.slab, rng = copy app.rng
  for _ in 0..5 {
    app.tick()
    seep.advance(edit expected, app.dials, edit rng, app.dials.steps_per_tick(extent))
  }

  expect app.slab == expected
}

test "with no flow and no particles the slab is dry, though its cracks are open" {
  var app = App.new(:ferns, extent, 1)
  expect not app.is_dry()
  app.select_dial(Int(Dial.flow))
  app.turn_dial(-9)
  expect app.is_dry()
}

test "each new slab is laid out afresh" {
  var app = App.new(:ferns, extent, 1)
  app.restart(:ferns)
  first = app.slab
  app.restart(:ferns)
  expect app.slab != first
}

test "planting takes any plain cell under the cursor, until there's none" {
  var app = App.new(:blank, extent, 1)
  for _ in 0..8 { app.plant() }
  expect app.slab.growth.grains.size == 8 and app.notice.is_empty()
  app.plant()
  expect app.slab.growth.grains.size == 8 and app.notice == "A speck needs plain stone."
}
