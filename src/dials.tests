test "time runs faster in a large slab, but a frame's work is bounded" (
  dials: Dials,
  extent: Extent,
  wandering: u16,
) {
  steps = dials.steps_per_tick(extent, wandering)
  expect 1 <= dials.steps_per_tick(Extent { width: 16, height: 16 }, wandering) <= steps
  expect (steps - 1) * max(dials.population(), wandering) <= max_moves_per_tick
}

test "turning a dial leaves the others alone" (dials: Dials, dial: Dial, by: i8) {
  var after = dials
  after.turn(dial, by)
  expect Dial.all.all(other => other == dial or after.notch(other) == dials.notch(other))
  expect dial is :heading or after.heading == dials.heading
}

test "each notch of the speed dial is faster than the last" {
  extent = Extent { width: 200, height: 200 }
  speed = each(0..max_notch)
  expect Dials { speed }.steps_per_tick(extent, 0)
    < Dials { speed: speed + 1 }.steps_per_tick(extent, 0)
}

test "feathers stick best at a tip, and moss in a crevice" {
  (feathers, moss) = (Dials { texture: 0 }, Dials { texture: max_notch })
  expect feathers.sticking_chance(1) == 1.0 and feathers.sticking_chance(3) < 0.2
  expect 0.0 < 10.0 * moss.sticking_chance(1) < moss.sticking_chance(3)
}

test "each dial reads its own setting" {
  dials = Dials { texture: 1, current: 2, flow: 3, pores: 4, speed: 5 }
  expect Dial.all.filter_map(dial => dials.notch(dial)) == [1, 2, 3, 4, 5]
}
