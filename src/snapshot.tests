import ./dials { Dials }
import ./scenes { Scene }
import ./seep

fn expect_restored(snapshot: Snapshot, slab: Slab, rng: Rng) {
  (restored, luck) = snapshot.restore() else panic("it was refused")
  expect restored == slab and luck.stand_in() == rng.stand_in()
}

test "every kind of ground comes back, with or without a pore, in any corner" (
  ground: Ground,
  has_pore: Bool,
) {
  var slab = Slab.new(Extent { width: 33, height: 17 })
  at = Spot { x: each(0, 32), y: each(0, 16), layer: each(0, 2, 3) }
  slab.carve(at, ground)
  if has_pore { slab.drill(at) }
  expect_restored(Snapshot.of(slab, random.new(1)), slab, random.new(1))
}

test "each snapshot of a growing slab comes back as it was, whatever it shares" {
  var rng = random.new(1), slab = Scene.ferns.lay_out(Extent { width: 70, height: 50 }, edit rng)
  var snapshots = List<Snapshot>(), originals = List<(Slab, Rng)>()
  for _ in 0..8 {
    snapshots.push(Snapshot.of(slab, rng, snapshots))
    originals.push((slab, rng))
    seep.advance(edit slab, Dials { flow: 4 }, edit rng, 150)
  }

  expect snapshots[7].pages.size > 1
  for index, (original, luck) in originals { expect_restored(snapshots[index], original, luck) }
}

test "snapshots that differ only by a dye each come back with their own minerals" {
  var rng = random.new(1), slab = Scene.ferns.lay_out(Extent { width: 70, height: 50 }, edit rng)
  seep.advance(edit slab, Dials { flow: 4 }, edit rng, 1050)
  var snapshots = List<Snapshot>(), originals = List<Slab>()
  for mineral in Mineral.all {
    snapshots.push(Snapshot.of(slab, rng, snapshots))
    originals.push(slab)
    slab.dye([slab.growth.grains[5].at], mineral)
  }

  expect snapshots[0].pages.size > 1 and snapshots[1] != snapshots[2]
  for index, original in originals { expect_restored(snapshots[index], original, rng) }
}

test "slabs that differ only in their luck aren't alike" {
  slab = Slab.new(Extent { width: 16, height: 16 })
  expect Snapshot.of(slab, random.new(1)) == Snapshot.of(slab, random.new(1))
  expect Snapshot.of(slab, random.new(1)) != Snapshot.of(slab, random.new(2))
}

// With that luck, drawing a number would never end.
test "luck that's all zeros is refused" {
  var snapshot = Snapshot.of(Slab.new(Extent { width: 16, height: 16 }), random.new(1))
  snapshot.luck = (0, 0, 0, 0)
  expect snapshot.restore() is none
}
