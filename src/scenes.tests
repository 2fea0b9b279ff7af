import ./seep

test "each scene but the blank one grows by itself, in every layer" {
  scene = each(Scene.ferns, Scene.rosette, Scene.moss)
  var rng = random.new(1), slab = scene.lay_out(Extent { width: 64, height: 48 }, edit rng)
  seep.advance(edit slab, scene.dials(), edit rng, 1500)
  for layer in all_layers {
    expect slab.growth.grains.count(grain => grain.at.layer == layer) > 10
  }
}

test "the smallest slab has room for a scene's specks" {
  (scene, specks) = each((Scene.ferns, 16), (Scene.rosette, 4), (Scene.moss, 12), (Scene.blank, 0))
  var rng = random.new(1)
  slab = scene.lay_out(Extent { width: grid.min_side, height: grid.min_side }, edit rng)
  expect slab.growth.grains.size == specks
  expect seep.open_cracks(slab).is_empty() == (scene is :blank)
}

test "in every scene, pores join each layer to the next" {
  var rng = random.new(1)
  var slab = each(Scene.all).lay_out(Extent { width: 100, height: 100 }, edit rng)
  pores = slab.extent().spots_where(at => slab.pores.get(at) == true)
  for layer in 0..3 { expect 25 <= pores.count(at => at.layer == layer) <= 75 }
}

// These slabs fit terminals of 80 by 24 and 140 by 44. Four seconds are 100 frames, so 80 leave
// some time for a slow machine.
test "each scene but the blank one has 100 deposits within 4 seconds" {
  set_time_limit(120s)
  scene = each(Scene.ferns, Scene.rosette, Scene.moss)
  extent = each(Extent { width: 110, height: 88 }, Extent { width: 230, height: 168 })
  var rng = random.new(1), slab = scene.lay_out(extent, edit rng), frames = 0
  while slab.growth.deposit_count < 100 and frames < 80 {
    steps = scene.dials().steps_per_tick(extent, slab.particles.size)
    seep.advance(edit slab, scene.dials(), edit rng, steps)
    frames += 1
  }

  expect slab.growth.deposit_count >= 100
}
