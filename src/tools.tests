import ./grid { Extent }

type Coordinate = Int where 0 <= it < 64

fn blank() -> Slab { Slab.new(Extent { width: 64, height: 64 }) }

// Returns whether there was anything to feed.
fn feed_nearest(edit slab: Slab, near: Spot, mineral: Mineral) -> Bool {
  crack = nearest_crack(slab, [near])
  carve_all(edit slab, crack, :crack(mineral))
  not crack.is_empty()
}

fn feed_all(edit slab: Slab, mineral: Mineral) -> Bool {
  cracks = all_cracks(slab)
  carve_all(edit slab, cracks, :crack(mineral))
  not cracks.is_empty()
}

fn scratch_row(edit slab: Slab, y: Int) {
  var rng = random.new(1)
  scratch(
    edit slab,
    Point { x: 5, y },
    Point { x: 58, y },
    Area.whole(slab.extent()),
    [0, 1],
    :rust,
    edit rng,
  )
}

fn expect_unbroken_scratch(from: Point, to: Point, seed: u64) {
  var slab = blank(), rng = random.new(seed)
  scratch(edit slab, from, to, Area.whole(slab.extent()), [2], :rust, edit rng)
  expect feed_nearest(edit slab, from.in_layer(2), :ochre)
  expect slab.ground(to.in_layer(2)) == :crack(:ochre)
  expect all_cracks(slab).all(at => at.layer == 2 and slab.ground(at) == :crack(:ochre))
}

test "a scratch is one unbroken crack" (ends: [Coordinate; 4], seed: u8) {
  expect_unbroken_scratch(Point { x: ends[0], y: ends[1] }, Point { x: ends[2], y: ends[3] }, seed)
}

test "a scratch along an edge of the slab is unbroken too" {
  edge = each(0, 63)
  expect_unbroken_scratch(Point { x: edge, y: 0 }, Point { x: edge, y: 63 }, 1)
  expect_unbroken_scratch(Point { x: 0, y: edge }, Point { x: 63, y: edge }, 1)
}

test "a scratch doesn't cut a seal" {
  var slab = blank()
  wall = slab.extent().spots_where(at => at.x == 30)
  for at in wall { slab.carve(at, :sealed) }
  scratch_row(edit slab, 20)
  expect wall.all(at => slab.ground(at) == :sealed)
}

test "feeding changes the nearest crack, in each layer that it cuts, and reopens it" {
  var slab = blank()
  scratch_row(edit slab, 15)
  scratch_row(edit slab, 50)
  slab.carve(Spot { x: 5, y: 50, layer: 1 }, :dry_crack)
  expect feed_nearest(edit slab, Spot { x: 30, y: 40, layer: 0 }, :azurite)
  for at in all_cracks(slab) {
    expect slab.ground(at) == :crack(if at.y > 32 { :azurite } else { :rust })
  }

  expect feed_all(edit slab, :ochre)
  expect all_cracks(slab).all(at => slab.ground(at) == :crack(:ochre))
}

test "the nearest crack is measured in a straight line" {
  var slab = blank()
  near = Spot { x: 30, y: 30, layer: 0 }
  for (x, y) in [(0, -6), (-6, 0), (4, 4), (-5, 5)] { slab.carve(near.moved(x, y), :dry_crack) }
  expect feed_nearest(edit slab, near, :rust)
  expect slab.extent().spots_where(at => slab.ground(at) == :crack(:rust)) == [near.moved(4, 4)]
}

test "F reopens choked cracks, in every layer and corner" {
  var slab = blank()
  corners = [Spot { x: 0, y: 0, layer: 0 }, Spot { x: 63, y: 63, layer: 3 }]
  for at in corners { slab.carve(at, :dry_crack) }
  expect feed_all(edit slab, :rust) and corners.all(at => slab.ground(at) == :crack(:rust))
}

test "feeding says when there's no crack" {
  var slab = blank()
  expect not feed_all(edit slab, :rust)
  scratch_row(edit slab, 15)
  expect not feed_nearest(edit slab, Spot { x: 5, y: 15, layer: 3 }, :ochre)
}

test "it's known beforehand whether carving would change the slab" (was: Ground, ground: Ground) {
  var slab = blank()
  at = Spot { x: each(0, 1, 64), y: 0, layer: 0 }
  expect slab.plant(Spot { x: 0, y: 0, layer: 0 }, :rust)
  slab.carve(at, was)
  before = slab
  carve_all(edit slab, [at], ground)
  expect would_change(before, [at], ground) == (slab != before)
}
