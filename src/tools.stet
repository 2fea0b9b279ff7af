// What the player's tools do to a slab.
import random { Rng }
import ./grid { Extent, Layer, Spot, neighbors }
import ./mineral { Mineral }
import ./slab { Slab, has_same_seals }

// A place on the slab's face, whatever the layer.
pub data Point { x: Int, y: Int }

pub fn Point.in_layer(self, layer: Int) -> Spot { Spot { x: @x, y: @y, layer } }

// A rectangle on the slab's face, with its corners.
pub data Area { top_left: Point, bottom_right: Point }

pub fn Area.whole(extent: Extent) -> Area {
  Area {
    top_left: Point { x: 0, y: 0 },
    bottom_right: Point { x: extent.width - 1, y: extent.height - 1 },
  }
}

pub fn Area.has(self, x: Int, y: Int) -> Bool {
  @top_left.x <= x <= @bottom_right.x and @top_left.y <= y <= @bottom_right.y
}

// Returns the point of the area that's nearest to this one.
fn Area.nearest(self, point: Point) -> Point {
  Point {
    x: point.x.clamp(@top_left.x, @bottom_right.x),
    y: point.y.clamp(@top_left.y, @bottom_right.y),
  }
}

// Some cells in this area and these layers may now be cracks of `mineral`, and nothing else has
// changed.
pub spec fn only_opens_cracks(
  before: Slab,
  after: Slab,
  area: Area,
  layers: [Layer],
  mineral: Mineral,
) -> Bool {
  has_same_contents(before, after) and has_same_seals(before, after) and every at: Spot {
    after.cells.get(at) == before.cells.get(at)
      or (after.ground(at) == :crack(mineral)
        and area.has(at.x, at.y)
        and any layer in layers { layer == at.layer })
  }
}

// Some cracks may now be open and carry `mineral`, and nothing else has changed.
pub spec fn only_feeds_cracks(before: Slab, after: Slab, mineral: Mineral) -> Bool {
  has_same_contents(before, after) and every at: Spot {
    after.cells.get(at) == before.cells.get(at)
      or (before.ground(at) is some(:crack(_) | :dry_crack) and after.ground(at) == :crack(mineral))
  }
}

spec fn has_same_contents(before: Slab, after: Slab) -> Bool {
  after.growth == before.growth
    and after.pores == before.pores
    and after.particles == before.particles
}

// Opens a jagged but unbroken crack from one point to another, within `area`. It doesn't cut seals
// or growth.
pub fn scratch(
  edit slab: Slab,
  from: Point,
  to: Point,
  area: Area,
  layers: [Layer],
  mineral: Mineral,
  edit rng: Rng,
) {
  require slab.extent().has(from.in_layer(0)), slab.extent().has(to.in_layer(0))
  require area.has(from.x, from.y), area.has(to.x, to.y)
  claim only_opens_cracks(old slab, slab, area, layers, mineral)

  length = max((to.x - from.x).abs(), (to.y - from.y).abs())
  if length <= 1 {
    for layer in layers {
      invariant only_opens_cracks(old slab, slab, area, layers, mineral)

      for at in [from.in_layer(layer), to.in_layer(layer)] {
        if slab.ground(at) != :sealed { slab.carve(at, :crack(mineral)) }
      }
    }

    return
  }

  wobble = min(length / 5, 2)
  strayed = Point {
    x: (from.x + to.x) / 2 + rng.between(-wobble, wobble),
    y: (from.y + to.y) / 2 + rng.between(-wobble, wobble),
  }

  // A crack that left the slab, or ran into a wall beside its area, would come back in pieces.
  middle = Area.whole(slab.extent()).nearest(area.nearest(strayed))
  scratch(edit slab, from, middle, area, layers, mineral, edit rng)
  scratch(edit slab, middle, to, area, layers, mineral, edit rng)
}

// Makes the crack that's nearest to `near` carry this mineral, along with all that's joined to it,
// and opens its choked parts again. Returns false if that layer has no crack.
pub fn feed_nearest(edit slab: Slab, near: Spot, mineral: Mineral) -> Bool {
  claim only_feeds_cracks(old slab, slab, mineral)

  candidates = all_cracks(slab).filter(at => at.layer == near.layer)
  start = candidates.min_by(at => (at.x - near.x).pow(2) + (at.y - near.y).pow(2)) else return false

  var seen = Set.of([start]), waiting: List<Spot> = [start]
  while waiting.pop() is some(at) {
    invariant only_feeds_cracks(old slab, slab, mineral)
    invariant every spot in waiting { (old slab).is_crack(spot) }

    slab.carve(at, :crack(mineral))
    for (x, y, layers) in neighbors {
      next = at.moved(x, y, layers)
      if slab.is_crack(next) and not seen.has(next) {
        seen.add(next)
        waiting.push(next)
      }
    }
  }

  true
}

// Makes every crack carry this mineral, and opens the choked ones. Returns false if there are none.
pub fn feed_all(edit slab: Slab, mineral: Mineral) -> Bool {
  claim only_feeds_cracks(old slab, slab, mineral)

  cracks = all_cracks(slab)
  for at in cracks { slab.carve(at, :crack(mineral)) }
  not cracks.is_empty()
}

fn all_cracks(slab: Slab) -> List<Spot> {
  claim every at in result { slab.is_crack(at) }

  slab.extent().spots_where(at => slab.is_crack(at))
}
