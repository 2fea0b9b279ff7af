fn spot(x: Int, y: Int) -> Spot { Spot { x, y, layer: 0 } }

// One fern that forks, and a speck on its own.
fn sample() -> Growth {
  var growth = Growth.new()
  growth.add_speck(spot(5, 5), :manganese)
  growth.add_speck(spot(9, 9), :azurite)
  growth.add_deposit(spot(5, 4), :rust, 0)
  growth.add_deposit(spot(4, 3), :ochre, 2)
  growth.add_deposit(spot(6, 3), :rust, 2)
  growth
}

test "a grain traces back through its parents to its speck" {
  expect sample().lineage(4) == [4, 2, 0] and sample().lineage(1) == [1]
}

test "specks aren't counted as deposits" { expect sample().deposit_count == 3 }

test "a grain carries all that grew from it" { expect sample().weights() == [4, 1, 3, 1, 1] }

fn Growth.minerals(self) -> Text { @grains.map(grain => grain.mineral.name).join(" ") }

test "dyeing changes a branch and all that grew from it, and counts the grains that change" {
  (at, mineral, count, minerals) = each(
    (spot(6, 3), Mineral.ochre, 1, "manganese azurite rust ochre ochre"),
    (spot(5, 4), Mineral.ochre, 2, "manganese azurite ochre ochre ochre"),
    (spot(5, 5), Mineral.rust, 2, "rust azurite rust rust rust"),
    (spot(4, 3), Mineral.ochre, 0, "manganese azurite rust ochre rust"),
  )

  var growth = sample()
  expect growth.plan_dye([at], mineral) == :changes(count)
  growth.dye([at], mineral)
  expect growth.minerals() == minerals
}

test "a grain that grew from two of the spots is counted once" {
  expect sample().plan_dye([spot(5, 4), spot(4, 3), spot(0, 0)], :manganese) == :changes(3)
}

test "there's nothing to dye where nothing has grown, even over growth in another layer" {
  expect sample().plan_dye([spot(0, 0), spot(5, 5).moved(0, 0, 1)], :rust) == :no_growth
  expect Growth.new().plan_dye([spot(5, 5)], :rust) == :no_growth
}

test "a whole fern takes a mineral of any family" {
  var growth = sample()
  spots = [spot(5, 5), spot(5, 4), spot(9, 9)]
  expect growth.plan_dye(spots, :erythrite) == :changes(5)
  growth.dye(spots, :erythrite)
  expect growth.grains.all(grain => grain.mineral == :erythrite)
}

test "part of a fern doesn't take another family, and then nor does a speck that's with it" {
  spots: List<Spot> = each([spot(5, 4)], [spot(6, 3)], [spot(9, 9), spot(4, 3)])
  var growth = sample()
  expect growth.plan_dye(spots, :malachite) == :refused
  growth.dye(spots, :malachite)
  expect growth == sample()
}
