test "a tick grows the slab by the dials as the player has set them" (turns: [i8; 6], seed: u8) {
  var app = App.new(:ferns, extent, seed)
  for by in turns {
    app.turn_dial(by % 8)
    app.select_dial(1)
  }

  var expected = copy app.slab, rng = copy app.rng
  for _ in 0..5 {
    app.tick()
    steps = app.dials.steps_per_tick(extent, expected.particles.size)
    seep.advance(edit expected, app.dials, edit rng, steps)
  }

  expect app.slab == expected
}

test "turning the flow off doesn't lengthen a frame while the particles are still there" {
  var app = App.new(:moss, Extent { width: 350, height: 232 }, 1)
  app.dials = Dials { current: 0, flow: 9, speed: 9 }
  for _ in 0..2 { app.tick() }
  app.dials.flow = 0
  steps = app.dials.steps_per_tick(app.slab.extent(), app.slab.particles.size)
  expect app.slab.particles.size > 4000 and (steps - 1) * app.slab.particles.size <= 800_000
}

test "with no flow and no particles the slab is dry, though its cracks are open" {
  var app = App.new(:ferns, extent, 1)
  expect not app.is_dry()
  app.select_dial(Int(Dial.flow))
  app.turn_dial(-9)
  expect app.is_dry()
}

type Action =
  | plant
  | drill
  | feed(Mineral)
  | dye(Mineral)
  | pen(Pen)
  | stride(Heading)
  | travel(Move)
  | toggle_pause
  | run_half_a_second

// A model of the moments, with a whole copy of the slab for each.
type Model {
  kept: List<State>,
  present: State,
  // This is none at the last moment.
  shown: Int? = none,
  is_in_stroke: Bool = false,
  half_seconds: Int = 0,
  stuck_this_second: Int = 0,
}

fn Model.moments(self) -> List<State> {
  if @kept.last() == @present { @kept } else { @kept + [@present] }
}

fn Model.go_on(edit self) {
  index = @shown.take() else return
  @kept.truncate(index + 1)
  @present = @kept[index]
}

fn Model.use_tool(edit self, before: State, after: State, is_pen: Bool) {
  if after.slab == before.slab { return }
  @go_on()
  if not (is_pen and @is_in_stroke) { @kept = @moments() }
  @is_in_stroke = @is_in_stroke or is_pen
  @present = after
}

fn Model.travel(edit self, move: Move) {
  last = @moments().size - 1
  from = @shown else last
  to = [0, from - 1, from + 1, last][Int(move)].clamp(0, last)
  @shown = if to == last { none } else { to }
  @is_in_stroke = false
  if to != from { (@half_seconds, @stuck_this_second) = (0, 0) }
}

fn Model.run_half_a_second(edit self, after: State) {
  @stuck_this_second += after.slab.growth.deposit_count - @present.slab.growth.deposit_count
  @present = after
  @half_seconds += 1
  if @half_seconds % 2 == 0 and replace(edit @stuck_this_second, 0) > 0 { @kept = @moments() }
}

fn take_action(edit app: App, edit model: Model, action: Action) {
  before = app.state()
  match action {
    :plant => app.plant()
    :drill => app.drill()
    :feed(mineral) => {
      app.mineral = mineral
      app.feed(:nearest)
    }
    :dye(mineral) => {
      app.mineral = mineral
      app.dye()
    }
    :pen(pen) => {
      app.toggle_pen(pen)
      model.is_in_stroke = false
    }
    :stride(heading) => app.move_cursor(heading, 2)
    :travel(move) => {
      app.travel(move)
      return model.travel(move)
    }
    :toggle_pause => {
      if app.is_paused { model.go_on() }
      return app.toggle_pause()
    }
    :run_half_a_second => {
      if app.is_paused { return }
      for _ in 0..4 {
        app.stopwatch.set(0s, true)
        app.stopwatch.set(125ms, false)
        app.tick()
      }

      return model.run_half_a_second(app.state())
    }
  }

  model.use_tool(before, app.state(), action is :pen(_) | :stride(_))
}

test "moments agree with a plain list of slabs" (actions: [Action; 30], seed: u8) {
  var app = App.new(:rosette, Extent { width: 17, height: 18 }, seed)
  var model = Model { kept: [app.state()], present: app.state() }
  for action in actions {
    take_action(edit app, edit model, action)
    expect app.state() == if model.shown is some(index) { model.kept[index] } else { model.present }
    expect app.history.is_at_last() == (model.shown is none)
  }

  app.travel(:first)
  expect app.history.moments.size == model.moments().size
  for moment in model.moments() {
    expect app.state() == moment
    app.travel(:forward)
  }
}
