// What the player's tools do to a slab.
import random { Rng }
import ./grid { Area, Grid, Layer, Point, Spot, neighbors }
import ./mineral { Mineral }
import ./slab { Ground, Slab, has_same_seals, is_sealed, keeps_growth }

// Some cells in this area and these layers may now be cracks of `mineral`, and nothing else has
// changed.
pub spec fn only_opens_cracks(
  before: Slab,
  after: Slab,
  area: Area,
  layers: [Layer],
  mineral: Mineral,
) -> Bool {
  has_same_contents(before, after) and has_same_seals(before, after) and every at: Spot {
    after.cells.get(at) == before.cells.get(at)
      or (after.ground(at) == :crack(mineral)
        and area.has(at.x, at.y)
        and any layer in layers { layer == at.layer })
  }
}

// Some cracks may now be open and carry `mineral`, and nothing else has changed.
pub spec fn only_feeds_cracks(before: Slab, after: Slab, mineral: Mineral) -> Bool {
  has_same_contents(before, after) and every at: Spot {
    after.cells.get(at) == before.cells.get(at)
      or (before.ground(at) is some(:crack(_) | :dry_crack) and after.ground(at) == :crack(mineral))
  }
}

spec fn has_same_contents(before: Slab, after: Slab) -> Bool {
  after.growth == before.growth
    and after.pores == before.pores
    and after.particles == before.particles
}

// Those of the spots where nothing has grown are now `ground`, and no other cell has changed.
pub spec fn has_carved(before: Slab, after: Slab, spots: [Spot], ground: Ground) -> Bool {
  keeps_growth(before, after)
    and after.growth == before.growth
    and after.pores == before.pores
    and (ground is :sealed or after.particles == before.particles)
    and every at: Spot {
      if spots.has(at) and before.cells.get(at) is some(:bare(_)) {
        after.cells.get(at) == :bare(ground)
      } else {
        after.cells.get(at) == before.cells.get(at)
      }
    }
}

// Returns whether carving these spots would make any difference.
pub fn would_change(slab: Slab, spots: [Spot], ground: Ground) -> Bool {
  spots.any(at => slab.ground(at) is some(now) and now != ground)
}

pub fn carve_all(edit slab: Slab, spots: [Spot], ground: Ground) {
  claim has_carved(old slab, slab, spots, ground)

  for at in spots { slab.carve(at, ground) }
}

pub fn drill_all(edit slab: Slab, spots: [Spot]) {
  claim slab.cells == old slab.cells and slab.growth == old slab.growth
  claim every at in spots { not slab.can_drill(at) }

  for at in spots { slab.drill(at) }
}

// Opens a jagged but unbroken crack from one point to another, within `area`. It doesn't cut seals
// or growth.
pub fn scratch(
  edit slab: Slab,
  from: Point,
  to: Point,
  area: Area,
  layers: [Layer],
  mineral: Mineral,
  edit rng: Rng,
) {
  claim only_opens_cracks(old slab, slab, area, layers, mineral)

  spots = plan_scratch(slab, from, to, area, layers, edit rng)
  carve_all(edit slab, spots, :crack(mineral))
}

// Returns the spots that such a scratch would carve.
pub fn plan_scratch(
  slab: Slab,
  from: Point,
  to: Point,
  area: Area,
  layers: [Layer],
  edit rng: Rng,
) -> List<Spot> {
  require slab.extent().has(from.in_layer(0)), slab.extent().has(to.in_layer(0))
  require area.has(from.x, from.y), area.has(to.x, to.y)
  claim every at in result {
    not is_sealed(slab, at) and area.has(at.x, at.y) and any layer in layers { layer == at.layer }
  }

  length = max((to.x - from.x).abs(), (to.y - from.y).abs())
  if length <= 1 {
    ends = layers.map(layer => from.in_layer(layer)) + layers.map(layer => to.in_layer(layer))
    return ends.filter(at => slab.ground(at) != :sealed)
  }

  wobble = min(length / 5, 2)
  strayed = Point {
    x: (from.x + to.x) / 2 + rng.between(-wobble, wobble),
    y: (from.y + to.y) / 2 + rng.between(-wobble, wobble),
  }

  // A crack that left the slab, or ran into a wall beside its area, would come back in pieces.
  middle = Area.whole(slab.extent()).nearest(area.nearest(strayed))
  first_half = plan_scratch(slab, from, middle, area, layers, edit rng)
  first_half + plan_scratch(slab, middle, to, area, layers, edit rng)
}

// Returns the crack that's nearest to `near`, along with all that's joined to it, open or choked.
// It's empty if that layer has no crack. `near` is some cells of one layer, and a crack that's in
// one of them comes first.
pub fn nearest_crack(slab: Slab, near: [Spot]) -> List<Spot> {
  require not near.is_empty()
  claim every at in result { slab.is_crack(at) }
  claim if any at in near { slab.is_crack(at) } {
    any at in near { result.has(at) }
  }

  var candidates = near.filter(at => slab.is_crack(at))
  if candidates.is_empty() { candidates = cracks_in_layer(slab, near[0].layer) }
  start = nearest_to_middle(candidates, near) else return []

  // A crack can have millions of cells, and a Set of them would take hundreds of megabytes.
  var crack: List<Spot> = [start], is_found = Grid.filled(slab.extent(), false), done = 0
  is_found.set(start, true)
  while crack.get(done) is some(at) {
    invariant crack.first() == start and every spot in crack { slab.is_crack(spot) }

    done += 1
    for (x, y, layers) in neighbors {
      next = at.moved(x, y, layers)
      if slab.is_crack(next) and is_found.get(next) == false {
        is_found.set(next, true)
        crack.push(next)
      }
    }
  }

  crack
}

// Returns the candidate that's nearest to the middle of these cells. Ties go to the upper one, and
// then to the left one.
fn nearest_to_middle(candidates: [Spot], cells: [Spot]) -> Spot? {
  claim if result is some(at) { candidates.has(at) } else { candidates.is_empty() }

  // The middle may be between cells, so distances are multiplied by their count to keep them whole.
  (count, total_x, total_y) = (cells.size, cells.sum(at => at.x), cells.sum(at => at.y))
  candidates.min_by(at => {
    ((count * at.x - total_x).pow(2) + (count * at.y - total_y).pow(2), at.y, at.x)
  })
}

fn cracks_in_layer(slab: Slab, layer: Int) -> List<Spot> {
  claim every at in result { slab.is_crack(at) }

  slab.extent().spots_where(at => at.layer == layer and slab.is_crack(at))
}

pub fn all_cracks(slab: Slab) -> List<Spot> {
  claim every at in result { slab.is_crack(at) }

  slab.extent().spots_where(at => slab.is_crack(at))
}
