import ./seep

test "each scene but the blank one grows by itself, in every layer" {
  scene = each(Scene.ferns, Scene.rosette, Scene.moss)
  var rng = random.new(1), slab = scene.lay_out(Extent { width: 64, height: 48 }, edit rng)
  seep.advance(edit slab, scene.dials(), edit rng, 1500)
  for layer in all_layers {
    expect slab.growth.grains.count(grain => grain.at.layer == layer) > 10
  }
}

test "the smallest slab has room for a scene's specks" {
  (scene, specks) = each((Scene.ferns, 16), (Scene.rosette, 4), (Scene.moss, 12), (Scene.blank, 0))
  var rng = random.new(1)
  slab = scene.lay_out(Extent { width: grid.min_side, height: grid.min_side }, edit rng)
  expect slab.growth.grains.size == specks
  expect seep.open_cracks(slab).is_empty() == (scene is :blank)
}

test "in every scene, pores join each layer to the next" {
  var rng = random.new(1)
  var slab = each(Scene.all).lay_out(Extent { width: 100, height: 100 }, edit rng)
  pores = slab.extent().spots_where(at => slab.pores.get(at) == true)
  for layer in 0..3 { expect 25 <= pores.count(at => at.layer == layer) <= 75 }
}
