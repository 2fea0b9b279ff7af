test "time runs faster in a large slab, but a frame's work is bounded" (
  dials: Dials,
  extent: Extent,
) {
  steps = dials.steps_per_tick(extent)
  expect 1 <= dials.steps_per_tick(Extent { width: 16, height: 16 }) <= steps
  expect (steps - 1) * dials.population() <= max_moves_per_tick
}
