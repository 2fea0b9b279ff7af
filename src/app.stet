// The state of a game, and what the player can do to it.
import random { Rng }
import ./blocks { Block, Span, block_height, block_width }
import ./dials { Dial, Dials, Heading }
import ./grid { Extent, Layer, Point, Spot, all_layers }
import ./history { History, Move, has_kept, has_only_looked }
import ./mineral { Mineral }
import ./scenes { Scene }
import ./seep
import ./slab { Ground, Slab, has_same_seals, keeps_growth, keeps_shapes, only_dyes }
import ./snapshot { holds_one_slab }
import ./split { Split }
import ./stone_file { Opened }
import ./stopwatch { Stopwatch }
import ./tools

pub table Pen | title: Str {
  scratch     | "Scratching"
  seal        | "Sealing"
  mend        | "Mending"
}

// A pen that's down. It works on each block that the cursor passes.
pub data Stroke {
  pen: Pen,
  // Whether it has changed the slab yet, and so has kept a moment.
  has_begun: Bool = false,
  // Where the crack that's being scratched has got to.
  scratch_tip: Point? = none,
}

spec fn has_begun(stroke: Stroke?) -> Bool { stroke is some(down) and down.has_begun }

pub type Dialog = help | new_slab | quit

// What the status line says until the next key. A refusal has the reason that Ctrl-C couldn't save.
pub type Notice = message(Text) | refusal_to_quit(Text)

pub type App {
  pub readonly slab: Slab,
  pub readonly history: History,
  pub readonly dials: Dials,
  pub readonly cursor: Block,
  pub readonly layer: Layer = scenes.showcase,
  pub readonly dial: Dial = :texture,
  pub readonly stroke: Stroke? = none,
  pub readonly is_paused: Bool = false,
  // Whether a tool has changed the slab since it was started, opened or saved at its last moment.
  pub readonly has_unsaved_work: Bool = false,
  // This is none on the workbench, where the slab is whole and the tools work.
  pub split: Split? = none,
  pub dialog: Dialog? = none,
  pub mineral: Mineral = :manganese,
  pub cuts_all_layers: Bool = true,
  pub notice: Notice? = none,
  // What to print once the terminal has been put back.
  pub farewell: List<Text> = [],
  pub shows_seepage: Bool = true,
  pub stopwatch: Stopwatch = Stopwatch.new(),
  // Whether anything has stuck in the second that the stopwatch is counting.
  has_grown: Bool = false,
  rng: Rng,
}
  // Nothing that the player does damages what has grown, short of throwing the slab away or
  // looking at another moment.
  claim every method except [restart, travel] { keeps_shapes(old @slab, @slab) }

  // Only dyeing changes the mineral of what has grown.
  claim every method except [restart, travel, dye] { keeps_growth(old @slab, @slab) }

  // Only the drill changes pores.
  claim every method except [restart, travel, drill] { @slab.pores == old @slab.pores }

  // Only the sealing and mending pens change seals.
  claim every method except [restart, travel, toggle_pen, move_cursor, use_pen, fill_block, draw] {
    has_same_seals(old @slab, @slab)
  }

  // While I look at a moment, the slab is exactly that moment's.
  claim if @history.is_looking() {
    @is_paused and not has_begun(@stroke) and @history.is_showing(@slab, @rng)
  }

  // A moment is only ever made of a slab that I have.
  claim every method except [restart] {
    every moment in @history.moments {
      (old @history).moments.has(moment)
        or moment.holds(old @slab, old @rng)
        or moment.holds(@slab, @rng)
    }
  }

  // What doesn't change the slab doesn't touch its moments or its luck. What does is unsaved work,
  // and the moment before it is kept, unless it's part of a stroke that had begun already.
  claim every method except [restart, travel, toggle_pause, tick, begin_change] {
    if @slab == old @slab {
      @history == old @history and identical(@rng, old @rng)
    } else {
      @has_unsaved_work
        and (@history.is_showing(old @slab, old @rng)
          or (has_begun(old @stroke) and @history == old @history))
    }
  }

  // Only a pen's move can be part of such a stroke.
  claim every method except [
    restart,
    travel,
    tick,
    move_cursor,
    use_pen,
    scratch,
    fill_block,
    draw,
  ] {
    if @slab != old @slab { @history.is_showing(old @slab, old @rng) }
  }

  // Only saving, or a new slab, clears unsaved work.
  claim every method except [restart, mark_saved] {
    if old @has_unsaved_work { @has_unsaved_work }
  }

// No cell has changed, except in the blocks from one place of the cursor to another.
spec fn stays_on_path(before: Slab, after: Slab, from: Block, to: Block) -> Bool {
  every at: Spot {
    after.cells.get(at) == before.cells.get(at)
      or (2 * min(from.column, to.column) <= at.x < 2 * (max(from.column, to.column) + 1)
        and 4 * min(from.row, to.row) <= at.y < 4 * (max(from.row, to.row) + 1))
  }
}

// Part of a stroke has been drawn. It changes cells only to `ink`, so it can't undo its own work,
// and only its first change keeps a moment.
spec fn is_stroke(before: App, after: App, ink: Ground) -> Bool {
  (was, now) = (before.slab.cells, after.slab.cells)
  (every at: Spot { now.get(at) == was.get(at) or now.get(at) == :bare(ink) })
    and if after.slab == before.slab {
      after.history == before.history
        and identical(after.rng, before.rng)
        and has_begun(after.stroke) == has_begun(before.stroke)
    } else {
      (any at: Spot { now.get(at) != was.get(at) })
        and has_begun(after.stroke)
        and after.has_unsaved_work
        and if has_begun(before.stroke) {
          after.history == before.history
        } else {
          has_kept(before.history, after.history, before.slab, before.rng)
        }
    }
}

pub fn App.new(scene: Scene, extent: Extent, seed: u64) -> App {
  var rng = random.new(seed)
  slab = scene.lay_out(extent, edit rng)
  App.start(slab, rng, scene.dials())
}

pub fn App.open(take file: Opened) -> App {
  claim result.slab == old file.slab and identical(result.rng, old file.rng)
  claim result.dials == old file.dials and result.is_paused and result.history.moments.size == 1

  var app = App.start(take file.slab, file.rng, file.dials)
  app.is_paused = true
  app
}

fn App.start(take slab: Slab, rng: Rng, dials: Dials) -> App {
  cursor = Span.of_slab(slab.extent()).middle()
  history = History.new(slab, rng)
  App { slab, history, dials, cursor, rng }
}

// Throws the slab away, and starts again with one of the same size.
pub fn App.restart(edit self, scene: Scene) {
  seed = @rng.next()
  self = App.new(scene, @slab.extent(), seed)
}

pub fn App.to_file(self) -> List<u8> { stone_file.encode(@slab, @rng, @dials) }

// Returns the file that `to_file` would give at the last moment, without going there.
pub fn App.last_to_file(self) -> List<u8> {
  if @history.is_at_last() { return @to_file() }
  stone_file.encode_snapshot(@history.moments[@history.moments.size - 1], @dials)
}

// Call this once the moment on show has been saved. An earlier one lacks the work that came later.
pub fn App.mark_saved(edit self) {
  claim @has_unsaved_work == (old @has_unsaved_work and @history.shown < @history.moments.size - 1)

  if @history.is_at_last() { @has_unsaved_work = false }
}

// Stays open after a Ctrl-C that couldn't save, and says why.
pub fn App.refuse_to_quit(edit self, take reason: Text) {
  (@is_paused, @dialog, @notice) = (true, none, :refusal_to_quit(reason))
}

pub fn App.say(edit self, take message: Text) { @notice = :message(message) }

// Returns whether there's nothing wandering, and nothing to come.
pub fn App.is_dry(self) -> Bool {
  @slab.particles.is_empty() and (@dials.flow == 0 or seep.open_cracks(@slab).is_empty())
}

pub fn App.is_growing(self) -> Bool {
  not @is_paused and @split is none and @dialog is none and not @is_dry()
}

// Unpausing goes on from the moment that's on show.
pub fn App.toggle_pause(edit self) {
  claim @slab == old @slab and identical(@rng, old @rng)
  claim @history.moments.is_prefix_of(old @history.moments)
  claim if not (old @history).is_at_last() { @history.is_showing(@slab, @rng) }

  if @is_paused { @history.go_on() }
  @is_paused = not @is_paused
}

// Shows another moment, if there is one that way.
pub fn App.travel(edit self, move: Move) {
  claim has_only_looked(old @history, @history, old @slab, old @rng)
  claim @is_paused and @pen() is none and @has_unsaved_work == old @has_unsaved_work
  claim (@dials, @cursor, @layer, @mineral) == (old @dials, old @cursor, old @layer, old @mineral)

  // It's the very slab that the moment was made of.
  claim @history.is_showing(@slab, @rng)
  claim every had: Slab {
    every luck: Rng {
      if @history.is_showing(had, luck) { @slab == had and identical(@rng, luck) }
    }
  } by {
    holds_one_slab(@history.moments[@history.shown], @slab, @rng, had, luck)
  }

  @lift_pen()
  @is_paused = true
  if not @history.travel(move, @slab, @rng) { return }
  (@slab, @rng) = @history.moments[@history.shown].restore() else panic("a moment keeps the laws")
  (@stopwatch, @has_grown) = (Stopwatch.new(), false)
}

// Call this just before a tool changes the slab, unless it's a pen. `draw` does the same for those.
fn App.begin_change(edit self) {
  @history.keep(@slab, @rng)
  @has_unsaved_work = true
}

pub fn App.tick(edit self) {
  require not @is_paused
  claim seep.has_aged(old @slab, @slab) and seep.has_kept_out(old @slab, @slab)

  // A frame's work is bounded, both for the particles that are here and for those to come.
  claim before seep.advance(_, _, _, taken) {
    (taken - 1) * max(old @slab.particles.size, old @dials.population()) <= 800_000
  }

  steps = @dials.steps_per_tick(@slab.extent(), @slab.particles.size)
  stuck = @slab.growth.deposit_count
  seep.advance(edit @slab, @dials, edit @rng, steps)
  if @slab.growth.deposit_count > stuck { @has_grown = true }
  if @stopwatch.has_lapped() and @has_grown {
    @history.keep(@slab, @rng)
    @has_grown = false
  }
}

// Looks one layer deeper or shallower, if there is one.
pub fn App.change_layer(edit self, by: Int) {
  if Layer.of(@layer + by) is some(layer) { @layer = layer }
}

// Selects a later or an earlier dial, going around at the ends.
pub fn App.select_dial(edit self, by: Int) {
  @dial = Dial.all[(Int(@dial) + by).floor_mod(Dial.all.size)]
  @say(@dial.hint)
}

pub fn App.turn_dial(edit self, by: Int) {
  @dials.turn(@dial, by)
  @say(@dial.hint)
}

// Moves the cursor this many blocks in one direction, or as far as the slab's edge.
pub fn App.move_cursor(edit self, heading: Heading, distance: Int) {
  claim @pen() == (old self).pen()
  claim if @pen() is none { @slab == old @slab }
  claim if @pen() == :scratch { has_same_seals(old @slab, @slab) }
  claim stays_on_path(old @slab, @slab, old @cursor, @cursor)

  span = Span.of_slab(@slab.extent())
  for _ in 0..distance {
    // The cursor never turns back, so the path only grows.
    invariant (@cursor.column - old @cursor.column).sign() == heading.step.x
      or @cursor.column == old @cursor.column
    invariant (@cursor.row - old @cursor.row).sign() == heading.step.y
      or @cursor.row == old @cursor.row
    invariant if @pen() == :scratch { has_same_seals(old @slab, @slab) }
    invariant is_stroke(old self, self, @ink())

    next = Block { column: @cursor.column + heading.step.x, row: @cursor.row + heading.step.y }
    if not span.has(next) { return }
    previous = replace(edit @cursor, next)
    @use_pen(previous)
  }
}

// Puts this pen down, or lifts it if it's down already.
pub fn App.toggle_pen(edit self, pen: Pen) {
  claim if (old self).pen() == pen { @pen() is none and @slab == old @slab } else { @pen() == pen }
  claim if pen is :scratch { has_same_seals(old @slab, @slab) }
  claim stays_on_path(old @slab, @slab, old @cursor, old @cursor)
  claim has_begun(@stroke) == (@slab != old @slab)

  if @pen() == pen { return @lift_pen() }
  @stroke = Stroke { pen }
  @use_pen(@cursor)
}

pub fn App.lift_pen(edit self) { @stroke = none }

// Returns the pen that's down.
pub fn App.pen(self) -> Pen? { @stroke?.pen }

// `previous` is where the cursor has come from, or where it is if the pen has just been put down.
fn App.use_pen(edit self, previous: Block) {
  claim stays_on_path(old @slab, @slab, previous, @cursor)
  claim if @pen() == :scratch { has_same_seals(old @slab, @slab) }
  claim is_stroke(old self, self, @ink())

  pen = @pen() else return
  match pen {
    :scratch => @scratch(previous)
    :seal => @fill_block(:sealed)
    :mend => @fill_block(:stone)
  }
}

fn App.scratch(edit self, previous: Block) {
  claim tools.only_opens_cracks(
    old @slab,
    @slab,
    previous.area_to(@cursor),
    @cut_layers(),
    @mineral,
  )
  claim is_stroke(old self, self, :crack(@mineral))

  // Luck is part of a slab, so a scratch that changes no cell doesn't use any up.
  var rng = @rng
  inside = @cursor.spots(@layer).filter(at => @slab.extent().has(at))
  target = rng.choice(inside) else panic("the cursor is on the slab")
  to = Point { x: target.x, y: target.y }
  area = previous.area_to(@cursor)
  edit stroke = @stroke else panic("the pen is down")
  from = replace(edit stroke.scratch_tip, to) else to
  spots = tools.plan_scratch(@slab, from, to, area, @cut_layers(), edit rng)
  if @draw(spots, :crack(@mineral)) { @rng = rng }
}

fn App.fill_block(edit self, ground: Ground) {
  claim every at: Spot {
    if not @is_under_pen(at) { @slab.cells.get(at) == (old @slab).cells.get(at) }
  }

  claim is_stroke(old self, self, ground)

  var spots = List<Spot>()
  for layer in @cut_layers() {
    invariant every at in spots { @is_under_pen(at) }

    spots.extend(@cursor.spots(layer))
  }

  _ = @draw(spots, ground)
}

// Draws part of a stroke, and returns whether that changed the slab. A pen's whole stroke is one
// use of it, so only the first change keeps a moment.
fn App.draw(edit self, spots: [Spot], ground: Ground) -> Bool {
  claim tools.has_carved(old @slab, @slab, spots, ground) and result == (@slab != old @slab)
  claim is_stroke(old self, self, ground)

  if not tools.would_change(@slab, spots, ground) { return false }
  edit stroke = @stroke else panic("the pen is down")
  if not stroke.has_begun { @history.keep(@slab, @rng) }
  (stroke.has_begun, @has_unsaved_work) = (true, true)
  tools.carve_all(edit @slab, spots, ground)
  true
}

spec fn App.ink(self) -> Ground {
  match @pen() {
    some(:scratch) => :crack(@mineral)
    some(:seal) => :sealed
    some(:mend) | none => :stone
  }
}

spec fn App.is_under_pen(self, at: Spot) -> Bool {
  0 <= at.x - @cursor.column * block_width < block_width
    and 0 <= at.y - @cursor.row * block_height < block_height
    and (@cuts_all_layers or at.layer == @layer)
}

fn App.cut_layers(self) -> List<Layer> {
  all_layers.filter(layer => @cuts_all_layers or layer == @layer)
}

pub fn App.plant(edit self) {
  for at in @cursor.spots(@layer) {
    if @slab.ground(at) != :stone { continue }
    @begin_change()
    _ = @slab.plant(at, @mineral)
    return
  }

  @say("A speck needs plain stone.")
}

// Dyes the branch under the cursor with the chosen mineral.
pub fn App.dye(edit self) {
  claim only_dyes(old @slab, @slab, (old @cursor).spots(old @layer), old @mineral)
  claim identical(@rng, old @rng)

  spots = @cursor.spots(@layer)
  match @slab.growth.plan_dye(spots, @mineral) {
    :no_growth => @say("Nothing to dye here.")
    :refused =>
      @say("This grew from another family. Only a whole fern can be dyed {@mineral.name}.")
    :changes(count) => {
      if count > 0 {
        @begin_change()
        @slab.dye(spots, @mineral)
      }

      @say("Dyed {count.with_noun("cell", "cells")} {@mineral.name}.")
    }
  }
}

// Opens a pore through the whole slab, or else from this layer to those next to it.
pub fn App.drill(edit self) {
  corner = @cursor.corner()
  tops = @cut_layers().flat_map(layer => [corner.in_layer(layer - 1), corner.in_layer(layer)])
  if tops.any(at => @slab.can_drill(at)) {
    @begin_change()
    tools.drill_all(edit @slab, tops)
  }

  @say("Drilled a pore.")
}

// Which cracks to feed. The columns are for the notice.
pub table Cracks | title: Str          | sought_in: Str {
  nearest        | "The nearest crack" | "This layer"
  every_one      | "Every crack"       | "The slab"
}

// Opens these cracks to the chosen mineral.
pub fn App.feed(edit self, cracks: Cracks) {
  claim tools.only_feeds_cracks(old @slab, @slab, @mineral)

  // A crack in the cursor's character is never passed over for one elsewhere.
  spec under_cursor = (old @cursor).spots(old @layer)
  claim if cracks is :nearest and any at in under_cursor { (old @slab).is_crack(at) } {
    any at in under_cursor { @slab.ground(at) == :crack(@mineral) }
  }

  spots = match cracks {
    :nearest => tools.nearest_crack(@slab, @cursor.spots(@layer))
    :every_one => tools.all_cracks(@slab)
  }

  if tools.would_change(@slab, spots, :crack(@mineral)) {
    @begin_change()
    tools.carve_all(edit @slab, spots, :crack(@mineral))
  }

  if spots.is_empty() {
    @say("{cracks.sought_in} has no crack. Press c to scratch one.")
  } else {
    @say("{cracks.title} now carries {@mineral.name}.")
  }
}

// Splits the slab so that the layer in view is laid bare.
pub fn App.split_slab(edit self) {
  @lift_pen()
  @split = Split(@slab.extent(), @layer, @cursor)
}

pub fn App.close_slab(edit self) { @split = none }
