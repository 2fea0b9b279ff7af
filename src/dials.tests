test "time runs faster in a large slab, but a frame's work is bounded" (
  dials: Dials,
  extent: Extent,
) {
  steps = dials.steps_per_tick(extent)
  expect 1 <= dials.steps_per_tick(Extent { width: 16, height: 16 }) <= steps
  expect (steps - 1) * dials.population() <= max_moves_per_tick
}

test "turning a dial leaves the others alone" (dials: Dials, dial: Dial, by: i8) {
  var after = dials
  after.turn(dial, by)
  expect Dial.all.all(other => other == dial or after.notch(other) == dials.notch(other))
  expect dial is :heading or after.heading == dials.heading
}
