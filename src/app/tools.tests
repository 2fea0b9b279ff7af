import ../staging { place_particles }

test "planting takes any plain cell under the cursor, until there's none" {
  var app = App.new(:blank, extent, 1)
  for _ in 0..8 { app.plant() }
  expect app.slab.growth.grains.size == 8 and app.notice is none
  app.plant()
  expect app.slab.growth.grains.size == 8 and app.notice == :message("A speck needs plain stone.")
}

// A model of which crack `f` feeds: the one of lowest rank. A cell's own middle is half a cell from
// its corner.
fn feeding_rank(cursor: Block, at: Spot) -> (Bool, F64, Int, Int) {
  across = F64(at.x) + 0.5 - (F64(cursor.column) + 0.5) * 2.0
  down = F64(at.y) + 0.5 - (F64(cursor.row) + 0.5) * 4.0
  (blocks.block_of(at) != cursor, (across * across + down * down).sqrt(), at.y, at.x)
}

test "of any two cracks around the cursor, f feeds just the one that ranks first" {
  blank = App.new(:blank, Extent { width: 16, height: 16 }, 1)
  corner = blank.cursor.corner().in_layer(blank.layer)
  around = blank.slab.extent().spots_where(at => {
    at.layer == corner.layer and -3 <= at.x - corner.x < 5 and -2 <= at.y - corner.y < 6
  })

  for index, one in around {
    for other in around[..index] {
      if one.is_beside(other) { continue }
      var app = copy blank

      // The last of these is right under the cursor, but in a layer that isn't in view.
      for at in [one, other, corner.moved(0, 1, 2)] { app.slab.carve(at, :dry_crack) }
      app.feed(:nearest)
      fed = app.slab.extent().spots_where(at => app.slab.ground(at) == :crack(app.mineral))
      expect fed == [one, other].sorted_by(at => feeding_rank(app.cursor, at))[..1]
    }
  }
}

// A model of dyeing, which follows each grain back to its speck.
fn plainly_dyed(app: App) -> slab.Parts {
  growth = app.slab.growth
  var grains = copy growth.grains
  for id in 0..grains.size {
    way_back = growth.lineage(id).map(other => growth.grains[other].at)
    if way_back.any(at => at.layer == app.layer and blocks.block_of(at) == app.cursor) {
      grains[id].mineral = app.mineral
    }
  }

  slab.Parts {
    ground: grid.Grid.filled_by(extent, at => app.slab.ground(at) else :stone),
    pores: app.slab.pores,
    grains,
    particles: app.slab.particles,
    released: app.slab.released,
    washed_out: app.slab.washed_out,
  }
}

test "a dye agrees with a plain one, and is refused just when that slab would break a law" {
  var app = App.new(:moss, extent, u64(each(1..=3))), rng = random.new(1), outcomes = Set<Text>()
  for _ in 0..60 {
    app.tick()
    at = (rng.choice(app.slab.growth.grains) else panic("the scene has specks")).at
    app.cursor = blocks.block_of(at)
    app.change_layer(at.layer - app.layer)
    app.mineral = Mineral.all[rng.below(Mineral.all.size)]

    before = app.state()
    lawful = Slab.assemble(plainly_dyed(app))
    app.dye()
    expect app.state() == State { ..before, slab: lawful else before.slab }
    expect stone_file.decode(app.to_file()).slab == app.slab

    changed = app.slab.growth.grains.count(grain => not before.slab.growth.grains.has(grain))
    some(:message(notice)) = app.notice else panic("it said nothing")
    expect notice.starts_with(if lawful is none { "This grew" } else { "Dyed {changed} cell" })
    outcomes.add(if lawful is none { "refused" } else if changed > 1 { "many" } else { "few" })
  }

  expect outcomes.size == 3
}

test "the count of dyed cells has commas" {
  var app = App.new(:blank, Extent { width: 1024, height: 16 }, 1)
  var tip = Spot { x: 0, y: 0, layer: app.layer }
  expect app.slab.plant(tip, :rust)
  for _ in 0..1000 {
    next = tip.moved(1, 0)
    place_particles(edit app.slab, next, :rust)
    expect app.slab.stick(0, tip)
    tip = next
  }

  app.cursor = Block { column: 0, row: 0 }
  app.dye()
  expect app.notice == :message("Dyed 1,001 cells manganese.")
}
