const extent = Extent { width: 20, height: 16 }

test "every spot has a value of its own" {
  var grid = Grid.filled(extent, 0), spots = List<Spot>()
  for layer in 0..layer_count {
    for y in 0..16 {
      for x in 0..20 { spots.push(Spot { x, y, layer }) }
    }
  }

  for number, at in spots { grid.set(at, number) }
  for number, at in spots { expect grid.get(at) == number }
}

test "there's nothing past any face of the slab" {
  (x, y, layer) = each((-1, 0, 0), (20, 0, 0), (0, -1, 1), (0, 16, 0), (0, 0, -1), (0, 0, 4))
  expect Grid.filled(extent, 0).get(Spot { x, y, layer }) is none
}
