// Passing time, and going back and forward through its moments.
part of app

// Returns whether there's nothing wandering, and nothing to come.
pub fn App.is_dry(self) -> Bool {
  @slab.particles.is_empty() and (@dials.flow == 0 or seep.open_cracks(@slab).is_empty())
}

pub fn App.is_growing(self) -> Bool {
  not @is_paused and @split is none and @dialog is none and not @is_dry()
}

pub fn App.tick(edit self) {
  require not @is_paused
  claim seep.has_aged(old @slab, @slab) and seep.has_kept_out(old @slab, @slab)

  // A frame's work is bounded, both for the particles that are here and for those to come.
  claim before seep.advance(_, _, _, taken) {
    (taken - 1) * max(old @slab.particles.size, old @dials.population()) <= 800_000
  }

  steps = @dials.steps_per_tick(@slab.extent(), @slab.particles.size)
  stuck = @slab.growth.deposit_count
  seep.advance(edit @slab, @dials, edit @rng, steps)
  if @slab.growth.deposit_count > stuck { @has_grown = true }
  if @stopwatch.has_lapped() and @has_grown {
    @history.keep(@slab, @rng)
    @has_grown = false
  }
}

// Unpausing goes on from the moment that's on show.
pub fn App.toggle_pause(edit self) {
  claim @slab == old @slab and identical(@rng, old @rng)
  claim @history.moments.is_prefix_of(old @history.moments)
  claim if not (old @history).is_at_last() { @history.is_showing(@slab, @rng) }

  if @is_paused { @history.go_on() }
  @is_paused = not @is_paused
}

// Shows another moment, if there is one that way.
pub fn App.travel(edit self, move: Move) {
  claim has_only_looked(old @history, @history, old @slab, old @rng)
  claim @is_paused and @pen() is none and @has_unsaved_work == old @has_unsaved_work
  claim (@dials, @cursor, @layer, @mineral) == (old @dials, old @cursor, old @layer, old @mineral)

  // It's the very slab that the moment was made of.
  claim @history.is_showing(@slab, @rng)
  claim every had: Slab {
    every luck: Rng {
      if @history.is_showing(had, luck) { @slab == had and identical(@rng, luck) }
    }
  } by {
    holds_one_slab(@history.moments[@history.shown], @slab, @rng, had, luck)
  }

  @lift_pen()
  @is_paused = true
  if not @history.travel(move, @slab, @rng) { return }
  (@slab, @rng) = @history.moments[@history.shown].restore() else panic("a moment keeps the laws")
  (@stopwatch, @has_grown) = (Stopwatch.new(), false)
}
