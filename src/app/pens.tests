// An odd size leaves some blocks partly outside the slab.
test "any stroke scratches one crack, in just the blocks that the cursor passes" (
  path: [Heading; 12],
  seed: u8,
) {
  var app = App.new(:blank, Extent { width: 17, height: 18 }, seed)
  var passed = Set.of([app.cursor])
  app.toggle_pen(:scratch)
  for heading in path {
    app.move_cursor(heading, 1)
    passed.add(app.cursor)
  }

  app.mineral = :azurite
  app.feed(:nearest)
  cracks = app.slab.extent().spots_where(at => app.slab.is_crack(at))
  expect Set.of(cracks.map(at => blocks.block_of(at))) == passed
  expect cracks.all(at => app.slab.ground(at) == :crack(:azurite))
}

test "a scratch that changes nothing uses no luck" {
  var app = App.new(:blank, extent, 1)
  app.toggle_pen(:seal)
  before = app.rng.stand_in()
  app.toggle_pen(:scratch)
  expect app.rng.stand_in() == before
  app.move_cursor(:right, 1)
  expect app.rng.stand_in() != before
}
