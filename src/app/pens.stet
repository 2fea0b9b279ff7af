// The cursor, and the pens that work as it moves.
part of app

pub table Pen | title: Str {
  scratch     | "Scratching"
  seal        | "Sealing"
  mend        | "Mending"
}

// A pen that's down. It works on each block that the cursor passes.
pub data Stroke {
  pen: Pen,
  // Whether it has changed the slab yet, and so has kept a moment.
  has_begun: Bool = false,
  // Where the crack that's being scratched has got to.
  scratch_tip: Point? = none,
}

// Returns the pen that's down.
pub fn App.pen(self) -> Pen? { @stroke?.pen }

// Puts this pen down, or lifts it if it's down already.
pub fn App.toggle_pen(edit self, pen: Pen) {
  claim if (old self).pen() == pen { @pen() is none and @slab == old @slab } else { @pen() == pen }
  claim if pen is :scratch { has_same_seals(old @slab, @slab) }
  claim stays_on_path(old @slab, @slab, old @cursor, old @cursor)
  claim has_begun(@stroke) == (@slab != old @slab)

  if @pen() == pen { return @lift_pen() }
  @stroke = Stroke { pen }
  @use_pen(@cursor)
}

pub fn App.lift_pen(edit self) { @stroke = none }

// Moves the cursor this many blocks in one direction, or as far as the slab's edge.
pub fn App.move_cursor(edit self, heading: Heading, distance: Int) {
  claim @pen() == (old self).pen()
  claim if @pen() is none { @slab == old @slab }
  claim if @pen() == :scratch { has_same_seals(old @slab, @slab) }
  claim stays_on_path(old @slab, @slab, old @cursor, @cursor)

  span = Span.of_slab(@slab.extent())
  for _ in 0..distance {
    // The cursor never turns back, so the path only grows.
    invariant (@cursor.column - old @cursor.column).sign() == heading.step.x
      or @cursor.column == old @cursor.column
    invariant (@cursor.row - old @cursor.row).sign() == heading.step.y
      or @cursor.row == old @cursor.row
    invariant is_stroke(old self, self, @ink())

    next = Block { column: @cursor.column + heading.step.x, row: @cursor.row + heading.step.y }
    if not span.has(next) { return }
    previous = replace(edit @cursor, next)
    @use_pen(previous)
  }
}

// `previous` is where the cursor has come from, or where it is if the pen has just been put down.
fn App.use_pen(edit self, previous: Block) {
  claim stays_on_path(old @slab, @slab, previous, @cursor)
  claim if @pen() == :scratch { has_same_seals(old @slab, @slab) }
  claim is_stroke(old self, self, @ink())

  pen = @pen() else return
  match pen {
    :scratch => @scratch(previous)
    :seal => @fill_block(:sealed)
    :mend => @fill_block(:stone)
  }
}

fn App.scratch(edit self, previous: Block) {
  claim tools.only_opens_cracks(
    old @slab,
    @slab,
    previous.area_to(@cursor),
    @cut_layers(),
    @mineral,
  )
  claim is_stroke(old self, self, :crack(@mineral))

  // Luck is part of a slab, so a scratch that changes no cell doesn't use any up.
  var rng = @rng
  inside = @cursor.spots(@layer).filter(at => @slab.extent().has(at))
  target = rng.choice(inside) else panic("the cursor is on the slab")
  to = Point { x: target.x, y: target.y }
  area = previous.area_to(@cursor)
  edit stroke = @stroke else panic("the pen is down")
  from = replace(edit stroke.scratch_tip, to) else to
  spots = tools.plan_scratch(@slab, from, to, area, @cut_layers(), edit rng)
  if @draw(spots, :crack(@mineral)) { @rng = rng }
}

fn App.fill_block(edit self, ground: Ground) {
  claim every at: Spot {
    if not @is_under_pen(at) { @slab.cells.get(at) == (old @slab).cells.get(at) }
  }

  claim is_stroke(old self, self, ground)

  var spots = List<Spot>()
  for layer in @cut_layers() {
    invariant every at in spots { @is_under_pen(at) }

    spots.extend(@cursor.spots(layer))
  }

  _ = @draw(spots, ground)
}

// Draws part of a stroke, and returns whether that changed the slab. A pen's whole stroke is one
// use of it, so only the first change keeps a moment.
fn App.draw(edit self, spots: [Spot], ground: Ground) -> Bool {
  claim tools.has_carved(old @slab, @slab, spots, ground) and result == (@slab != old @slab)
  claim is_stroke(old self, self, ground)

  if not tools.would_change(@slab, spots, ground) { return false }
  edit stroke = @stroke else panic("the pen is down")
  if not stroke.has_begun { @history.keep(@slab, @rng) }
  (stroke.has_begun, @has_unsaved_work) = (true, true)
  tools.carve_all(edit @slab, spots, ground)
  true
}

spec fn has_begun(stroke: Stroke?) -> Bool { stroke is some(down) and down.has_begun }

// No cell has changed, except in the blocks from one place of the cursor to another.
spec fn stays_on_path(before: Slab, after: Slab, from: Block, to: Block) -> Bool {
  every at: Spot {
    after.cells.get(at) == before.cells.get(at)
      or (2 * min(from.column, to.column) <= at.x < 2 * (max(from.column, to.column) + 1)
        and 4 * min(from.row, to.row) <= at.y < 4 * (max(from.row, to.row) + 1))
  }
}

// Part of a stroke has been drawn, and its pen is still down. It changes cells only to `ink`, so it
// can't undo its own work, and only its first change keeps a moment.
spec fn is_stroke(before: App, after: App, ink: Ground) -> Bool {
  (was, now) = (before.slab.cells, after.slab.cells)
  after.pen() == before.pen()
    and (every at: Spot { now.get(at) == was.get(at) or now.get(at) == :bare(ink) })
    and if after.slab == before.slab {
      after.history == before.history
        and identical(after.rng, before.rng)
        and has_begun(after.stroke) == has_begun(before.stroke)
    } else {
      (any at: Spot { now.get(at) != was.get(at) })
        and has_begun(after.stroke)
        and after.has_unsaved_work
        and if has_begun(before.stroke) {
          after.history == before.history
        } else {
          has_kept(before.history, after.history, before.slab, before.rng)
        }
    }
}

spec fn App.ink(self) -> Ground {
  match @pen() {
    some(:scratch) => :crack(@mineral)
    some(:seal) => :sealed
    some(:mend) | none => :stone
  }
}

spec fn App.is_under_pen(self, at: Spot) -> Bool {
  0 <= at.x - @cursor.column * block_width < block_width
    and 0 <= at.y - @cursor.row * block_height < block_height
    and (@cuts_all_layers or at.layer == @layer)
}
