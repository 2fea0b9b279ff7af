// The tools that do their work at one key: planting, drilling, feeding and dyeing.
part of app

pub fn App.plant(edit self) {
  for at in @cursor.spots(@layer) {
    if @slab.ground(at) != :stone { continue }
    @begin_change()
    _ = @slab.plant(at, @mineral)
    return
  }

  @say("A speck needs plain stone.")
}

// Opens a pore through the whole slab, or else from this layer to those next to it.
pub fn App.drill(edit self) {
  corner = @cursor.corner()
  tops = @cut_layers().flat_map(layer => [corner.in_layer(layer - 1), corner.in_layer(layer)])
  if tops.any(at => @slab.can_drill(at)) {
    @begin_change()
    tools.drill_all(edit @slab, tops)
  }

  @say("Drilled a pore.")
}

// Which cracks to feed. The columns are for the notice.
pub table Cracks | title: Str          | sought_in: Str {
  nearest        | "The nearest crack" | "This layer"
  every_one      | "Every crack"       | "The slab"
}

// Opens these cracks to the chosen mineral.
pub fn App.feed(edit self, cracks: Cracks) {
  claim tools.only_feeds_cracks(old @slab, @slab, @mineral)

  // A crack in the cursor's character is never passed over for one elsewhere.
  spec under_cursor = (old @cursor).spots(old @layer)
  claim if cracks is :nearest and any at in under_cursor { (old @slab).is_crack(at) } {
    any at in under_cursor { @slab.ground(at) == :crack(@mineral) }
  }

  spots = match cracks {
    :nearest => tools.nearest_crack(@slab, @cursor.spots(@layer))
    :every_one => tools.all_cracks(@slab)
  }

  if tools.would_change(@slab, spots, :crack(@mineral)) {
    @begin_change()
    tools.carve_all(edit @slab, spots, :crack(@mineral))
  }

  if spots.is_empty() {
    @say("{cracks.sought_in} has no crack. Press c to scratch one.")
  } else {
    @say("{cracks.title} now carries {@mineral.name}.")
  }
}

// Dyes the branch under the cursor with the chosen mineral.
pub fn App.dye(edit self) {
  claim only_dyes(old @slab, @slab, (old @cursor).spots(old @layer), old @mineral)
  claim identical(@rng, old @rng)

  spots = @cursor.spots(@layer)
  match @slab.growth.plan_dye(spots, @mineral) {
    :no_growth => @say("Nothing to dye here.")
    :refused =>
      @say("This grew from another family. Only a whole fern can be dyed {@mineral.name}.")
    :changes(count) => {
      if count > 0 {
        @begin_change()
        @slab.dye(spots, @mineral)
      }

      @say("Dyed {count.with_noun("cell", "cells")} {@mineral.name}.")
    }
  }
}

// Call this just before a tool changes the slab, unless it's a pen. `draw` does the same for those.
fn App.begin_change(edit self) {
  @history.keep(@slab, @rng)
  @has_unsaved_work = true
}

fn App.cut_layers(self) -> List<Layer> {
  all_layers.filter(layer => @cuts_all_layers or layer == @layer)
}
