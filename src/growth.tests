fn spot(x: Int, y: Int) -> Spot { Spot { x, y, layer: 0 } }

// One fern that forks, and a speck on its own.
fn sample() -> Growth {
  var growth = Growth.new()
  growth.add_speck(spot(5, 5), :manganese)
  growth.add_speck(spot(9, 9), :azurite)
  growth.add_deposit(spot(5, 4), :rust, 0)
  growth.add_deposit(spot(4, 3), :ochre, 2)
  growth.add_deposit(spot(6, 3), :rust, 2)
  growth
}

test "a grain traces back through its parents to its speck" {
  expect sample().lineage(4) == [4, 2, 0] and sample().lineage(1) == [1]
}

test "specks aren't counted as deposits" { expect sample().deposit_count == 3 }

test "a grain carries all that grew from it" { expect sample().weights() == [4, 1, 3, 1, 1] }
