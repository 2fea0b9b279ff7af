import ./staging { place_particles }

const extent = Extent { width: 32, height: 32 }

test "a tick grows the slab by the dials as the player has set them" (turns: [i8; 6], seed: u8) {
  var app = App.new(:ferns, extent, seed)
  for by in turns {
    app.turn_dial(by % 8)
    app.select_dial(1)
  }

  var expected = copy app.slab, rng = copy app.rng
  for _ in 0..5 {
    app.tick()
    steps = app.dials.steps_per_tick(extent, expected.particles.size)
    seep.advance(edit expected, app.dials, edit rng, steps)
  }

  expect app.slab == expected
}

test "with no flow and no particles the slab is dry, though its cracks are open" {
  var app = App.new(:ferns, extent, 1)
  expect not app.is_dry()
  app.select_dial(Int(Dial.flow))
  app.turn_dial(-9)
  expect app.is_dry()
}

test "each new slab is laid out afresh" {
  var app = App.new(:ferns, extent, 1)
  app.restart(:ferns)
  first = app.slab
  app.restart(:ferns)
  expect app.slab != first
}

test "planting takes any plain cell under the cursor, until there's none" {
  var app = App.new(:blank, extent, 1)
  for _ in 0..8 { app.plant() }
  expect app.slab.growth.grains.size == 8 and app.notice is none
  app.plant()
  expect app.slab.growth.grains.size == 8 and app.notice == :message("A speck needs plain stone.")
}

// An odd size leaves some blocks partly outside the slab.
test "any stroke scratches one crack, in just the blocks that the cursor passes" (
  path: [Heading; 12],
  seed: u8,
) {
  var app = App.new(:blank, Extent { width: 17, height: 18 }, seed)
  var passed = Set.of([app.cursor])
  app.toggle_pen(:scratch)
  for heading in path {
    app.move_cursor(heading, 1)
    passed.add(app.cursor)
  }

  app.mineral = :azurite
  app.feed(:nearest)
  cracks = app.slab.extent().spots_where(at => app.slab.is_crack(at))
  expect Set.of(cracks.map(at => blocks.block_of(at))) == passed
  expect cracks.all(at => app.slab.ground(at) == :crack(:azurite))
}

// A model of which crack `f` feeds: the one of lowest rank. A cell's own middle is half a cell from
// its corner.
fn feeding_rank(cursor: Block, at: Spot) -> (Bool, F64, Int, Int) {
  across = F64(at.x) + 0.5 - (F64(cursor.column) + 0.5) * 2.0
  down = F64(at.y) + 0.5 - (F64(cursor.row) + 0.5) * 4.0
  (blocks.block_of(at) != cursor, (across * across + down * down).sqrt(), at.y, at.x)
}

test "of any two cracks around the cursor, f feeds just the one that ranks first" {
  blank = App.new(:blank, Extent { width: 16, height: 16 }, 1)
  corner = blank.cursor.corner().in_layer(blank.layer)
  around = blank.slab.extent().spots_where(at => {
    at.layer == corner.layer and -3 <= at.x - corner.x < 5 and -2 <= at.y - corner.y < 6
  })

  for index, one in around {
    for other in around[..index] {
      if one.is_beside(other) { continue }
      var app = copy blank

      // The last of these is right under the cursor, but in a layer that isn't in view.
      for at in [one, other, corner.moved(0, 1, 2)] { app.slab.carve(at, :dry_crack) }
      app.feed(:nearest)
      fed = app.slab.extent().spots_where(at => app.slab.ground(at) == :crack(app.mineral))
      expect fed == [one, other].sorted_by(at => feeding_rank(app.cursor, at))[..1]
    }
  }
}

test "turning the flow off doesn't lengthen a frame while the particles are still there" {
  var app = App.new(:moss, Extent { width: 350, height: 232 }, 1)
  app.dials = Dials { current: 0, flow: 9, speed: 9 }
  for _ in 0..2 { app.tick() }
  app.dials.flow = 0
  steps = app.dials.steps_per_tick(app.slab.extent(), app.slab.particles.size)
  expect app.slab.particles.size > 4000 and (steps - 1) * app.slab.particles.size <= 800_000
}

test "a scratch that changes nothing uses no luck" {
  var app = App.new(:blank, extent, 1)
  app.toggle_pen(:seal)
  before = app.rng.stand_in()
  app.toggle_pen(:scratch)
  expect app.rng.stand_in() == before
  app.move_cursor(:right, 1)
  expect app.rng.stand_in() != before
}

type Action =
  | plant
  | drill
  | feed(Mineral)
  | dye(Mineral)
  | pen(Pen)
  | stride(Heading)
  | travel(Move)
  | toggle_pause
  | run_half_a_second

data State { slab: Slab, luck: (u64, u64, u64, u64) }

fn App.state(self) -> State { State { slab: @slab, luck: @rng.stand_in() } }

// A model of the moments, with a whole copy of the slab for each.
type Model {
  kept: List<State>,
  present: State,
  // This is none at the last moment.
  shown: Int? = none,
  is_in_stroke: Bool = false,
  half_seconds: Int = 0,
  stuck_this_second: Int = 0,
}

fn Model.moments(self) -> List<State> {
  if @kept.last() == @present { @kept } else { @kept + [@present] }
}

fn Model.go_on(edit self) {
  index = @shown.take() else return
  @kept.truncate(index + 1)
  @present = @kept[index]
}

fn Model.use_tool(edit self, before: State, after: State, is_pen: Bool) {
  if after.slab == before.slab { return }
  @go_on()
  if not (is_pen and @is_in_stroke) { @kept = @moments() }
  @is_in_stroke = @is_in_stroke or is_pen
  @present = after
}

fn Model.travel(edit self, move: Move) {
  last = @moments().size - 1
  from = @shown else last
  to = [0, from - 1, from + 1, last][Int(move)].clamp(0, last)
  @shown = if to == last { none } else { to }
  @is_in_stroke = false
  if to != from { (@half_seconds, @stuck_this_second) = (0, 0) }
}

fn Model.run_half_a_second(edit self, after: State) {
  @stuck_this_second += after.slab.growth.deposit_count - @present.slab.growth.deposit_count
  @present = after
  @half_seconds += 1
  if @half_seconds % 2 == 0 and replace(edit @stuck_this_second, 0) > 0 { @kept = @moments() }
}

fn take_action(edit app: App, edit model: Model, action: Action) {
  before = app.state()
  match action {
    :plant => app.plant()
    :drill => app.drill()
    :feed(mineral) => {
      app.mineral = mineral
      app.feed(:nearest)
    }
    :dye(mineral) => {
      app.mineral = mineral
      app.dye()
    }
    :pen(pen) => {
      app.toggle_pen(pen)
      model.is_in_stroke = false
    }
    :stride(heading) => app.move_cursor(heading, 2)
    :travel(move) => {
      app.travel(move)
      return model.travel(move)
    }
    :toggle_pause => {
      if app.is_paused { model.go_on() }
      return app.toggle_pause()
    }
    :run_half_a_second => {
      if app.is_paused { return }
      for _ in 0..4 {
        app.stopwatch.set(0s, true)
        app.stopwatch.set(125ms, false)
        app.tick()
      }

      return model.run_half_a_second(app.state())
    }
  }

  model.use_tool(before, app.state(), action is :pen(_) | :stride(_))
}

test "moments agree with a plain list of slabs" (actions: [Action; 30], seed: u8) {
  var app = App.new(:rosette, Extent { width: 17, height: 18 }, seed)
  var model = Model { kept: [app.state()], present: app.state() }
  for action in actions {
    take_action(edit app, edit model, action)
    expect app.state() == if model.shown is some(index) { model.kept[index] } else { model.present }
    expect app.history.is_at_last() == (model.shown is none)
  }

  app.travel(:first)
  expect app.history.moments.size == model.moments().size
  for moment in model.moments() {
    expect app.state() == moment
    app.travel(:forward)
  }
}

// A model of dyeing, which follows each grain back to its speck.
fn plainly_dyed(app: App) -> slab.Parts {
  growth = app.slab.growth
  var grains = copy growth.grains
  for id in 0..grains.size {
    way_back = growth.lineage(id).map(other => growth.grains[other].at)
    if way_back.any(at => at.layer == app.layer and blocks.block_of(at) == app.cursor) {
      grains[id].mineral = app.mineral
    }
  }

  slab.Parts {
    ground: grid.Grid.filled_by(extent, at => app.slab.ground(at) else :stone),
    pores: app.slab.pores,
    grains,
    particles: app.slab.particles,
    released: app.slab.released,
    washed_out: app.slab.washed_out,
  }
}

test "a dye agrees with a plain one, and is refused just when that slab would break a law" {
  var app = App.new(:moss, extent, u64(each(1..=3))), rng = random.new(1), outcomes = Set<Text>()
  for _ in 0..60 {
    app.tick()
    at = (rng.choice(app.slab.growth.grains) else panic("the scene has specks")).at
    app.cursor = blocks.block_of(at)
    app.change_layer(at.layer - app.layer)
    app.mineral = Mineral.all[rng.below(Mineral.all.size)]

    before = app.state()
    lawful = Slab.assemble(plainly_dyed(app))
    app.dye()
    expect app.state() == State { ..before, slab: lawful else before.slab }
    expect stone_file.decode(app.to_file()).slab == app.slab

    changed = app.slab.growth.grains.count(grain => not before.slab.growth.grains.has(grain))
    some(:message(notice)) = app.notice else panic("it said nothing")
    expect notice.starts_with(if lawful is none { "This grew" } else { "Dyed {changed} cell" })
    outcomes.add(if lawful is none { "refused" } else if changed > 1 { "many" } else { "few" })
  }

  expect outcomes.size == 3
}

test "the count of dyed cells has commas" {
  var app = App.new(:blank, Extent { width: 1024, height: 16 }, 1)
  var tip = Spot { x: 0, y: 0, layer: app.layer }
  expect app.slab.plant(tip, :rust)
  for _ in 0..1000 {
    next = tip.moved(1, 0)
    place_particles(edit app.slab, next, :rust)
    expect app.slab.stick(0, tip)
    tip = next
  }

  app.cursor = Block { column: 0, row: 0 }
  app.dye()
  expect app.notice == :message("Dyed 1,001 cells manganese.")
}
