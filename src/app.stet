// The state of a game, and what the player can do to it. The claims on App cover its parts too.
part app/moments, app/pens, app/tools

import random { Rng }
import ./blocks { Block, Span, block_height, block_width }
import ./dials { Dial, Dials, Heading }
import ./grid { Extent, Layer, Point, Spot, all_layers }
import ./history { History, Move, has_kept, has_only_looked }
import ./mineral { Mineral }
import ./scenes { Scene }
import ./seep
import ./slab { Ground, Slab, has_same_seals, keeps_growth, keeps_shapes, only_dyes }
import ./snapshot { holds_one_slab }
import ./split { Split }
import ./stone_file { Opened }
import ./stopwatch { Stopwatch }
import ./tools

pub type Dialog = help | new_slab | quit

// What the status line says until the next key. A refusal has the reason that Ctrl-C couldn't save.
pub type Notice = message(Text) | refusal_to_quit(Text)

pub type App {
  // The slab, with its luck, its moments and its dials.
  pub readonly slab: Slab,
  rng: Rng,
  pub readonly history: History,
  pub readonly dials: Dials,
  // Whether a tool has changed the slab since it was started, opened or saved at its last moment.
  pub readonly has_unsaved_work: Bool = false,

  // Time.
  pub readonly is_paused: Bool = false,
  pub stopwatch: Stopwatch = Stopwatch.new(),
  // Whether anything has stuck in the second that the stopwatch is counting.
  has_grown: Bool = false,

  // Where the tools work, and what the player has chosen.
  pub readonly cursor: Block,
  pub readonly layer: Layer = scenes.showcase,
  pub readonly stroke: Stroke? = none,
  pub readonly dial: Dial = :texture,
  pub mineral: Mineral = :manganese,
  pub cuts_all_layers: Bool = true,

  // What's on the screen. `split` is none on the workbench, where the slab is whole.
  pub split: Split? = none,
  pub dialog: Dialog? = none,
  pub notice: Notice? = none,
  pub shows_seepage: Bool = true,
  // What to print once the terminal has been put back.
  pub farewell: List<Text> = [],
}
  // Nothing that the player does damages what has grown, short of throwing the slab away or
  // looking at another moment.
  claim every method except [restart, travel] { keeps_shapes(old @slab, @slab) }

  // Only dyeing changes the mineral of what has grown.
  claim every method except [restart, travel, dye] { keeps_growth(old @slab, @slab) }

  // Only the drill changes pores.
  claim every method except [restart, travel, drill] { @slab.pores == old @slab.pores }

  // Only the sealing and mending pens change seals.
  claim every method except [restart, travel, toggle_pen, move_cursor, use_pen, fill_block, draw] {
    has_same_seals(old @slab, @slab)
  }

  // While I look at a moment, the slab is exactly that moment's.
  claim if @history.is_looking() {
    @is_paused and not has_begun(@stroke) and @history.is_showing(@slab, @rng)
  }

  // A moment is only ever made of a slab that I have.
  claim every method except [restart] {
    every moment in @history.moments {
      (old @history).moments.has(moment)
        or moment.holds(old @slab, old @rng)
        or moment.holds(@slab, @rng)
    }
  }

  // What doesn't change the slab doesn't touch its moments or its luck. What does is unsaved work,
  // and the moment before it is kept, unless it's part of a stroke that had begun already.
  claim every method except [restart, travel, toggle_pause, tick, begin_change] {
    if @slab == old @slab {
      @history == old @history and identical(@rng, old @rng)
    } else {
      @has_unsaved_work
        and (@history.is_showing(old @slab, old @rng)
          or (has_begun(old @stroke) and @history == old @history))
    }
  }

  // Only a pen's move can be part of such a stroke.
  claim every method except [
    restart,
    travel,
    tick,
    move_cursor,
    use_pen,
    scratch,
    fill_block,
    draw,
  ] {
    if @slab != old @slab { @history.is_showing(old @slab, old @rng) }
  }

  // Only saving, or a new slab, clears unsaved work.
  claim every method except [restart, mark_saved] {
    if old @has_unsaved_work { @has_unsaved_work }
  }

pub fn App.new(scene: Scene, extent: Extent, seed: u64) -> App {
  var rng = random.new(seed)
  slab = scene.lay_out(extent, edit rng)
  App.start(slab, rng, scene.dials())
}

pub fn App.open(take file: Opened) -> App {
  claim result.slab == old file.slab and identical(result.rng, old file.rng)
  claim result.dials == old file.dials and result.is_paused and result.history.moments.size == 1

  var app = App.start(take file.slab, file.rng, file.dials)
  app.is_paused = true
  app
}

fn App.start(take slab: Slab, rng: Rng, dials: Dials) -> App {
  cursor = Span.of_slab(slab.extent()).middle()
  history = History.new(slab, rng)
  App { slab, history, dials, cursor, rng }
}

// Throws the slab away, and starts again with one of the same size.
pub fn App.restart(edit self, scene: Scene) {
  seed = @rng.next()
  self = App.new(scene, @slab.extent(), seed)
}

pub fn App.say(edit self, take message: Text) { @notice = :message(message) }

// Looks one layer deeper or shallower, if there is one.
pub fn App.change_layer(edit self, by: Int) {
  if Layer.of(@layer + by) is some(layer) { @layer = layer }
}

// Selects a later or an earlier dial, going around at the ends.
pub fn App.select_dial(edit self, by: Int) {
  @dial = Dial.all[(Int(@dial) + by).floor_mod(Dial.all.size)]
  @say(@dial.hint)
}

pub fn App.turn_dial(edit self, by: Int) {
  @dials.turn(@dial, by)
  @say(@dial.hint)
}

// Splits the slab so that the layer in view is laid bare.
pub fn App.split_slab(edit self) {
  @lift_pen()
  @split = Split(@slab.extent(), @layer, @cursor)
}

pub fn App.close_slab(edit self) { @split = none }

pub fn App.to_file(self) -> List<u8> { stone_file.encode(@slab, @rng, @dials) }

// Returns the file that `to_file` would give at the last moment, without going there.
pub fn App.last_to_file(self) -> List<u8> {
  if @history.is_at_last() { return @to_file() }
  stone_file.encode_snapshot(@history.moments[@history.moments.size - 1], @dials)
}

// Call this once the moment on show has been saved. An earlier one lacks the work that came later.
pub fn App.mark_saved(edit self) {
  claim @has_unsaved_work == (old @has_unsaved_work and @history.shown < @history.moments.size - 1)

  if @history.is_at_last() { @has_unsaved_work = false }
}

// Stays open after a Ctrl-C that couldn't save, and says why.
pub fn App.refuse_to_quit(edit self, take reason: Text) {
  (@is_paused, @dialog, @notice) = (true, none, :refusal_to_quit(reason))
}
