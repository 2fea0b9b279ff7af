import ./grid { Extent }

// Here moments are told apart by their luck alone, so a seed names one.
const stone: Slab = Slab.new(Extent { width: 16, height: 16 })

fn moment(seed: Int) -> Snapshot { Snapshot.of(stone, random.new(seed)) }

fn kept(seeds: [Int]) -> History {
  var history = History.new(stone, random.new(0))
  for seed in seeds { history.keep(stone, random.new(seed)) }
  history
}

test "a moment that's like the one before isn't kept" {
  expect kept([0, 1, 1, 0]).moments == [0, 1, 0].map(moment)
}

test "the first and the latest 200 are kept" {
  expect kept(List.filled_by(230, seed => seed)).moments
    == [moment(0)] + List.filled_by(200, index => moment(30 + index))
}

test "dropping an old moment doesn't leave two alike in a row" {
  count = each(200..=204)
  moments = kept(List.filled_by(count, index => index % 2)).moments
  expect moments.size >= 200 and moments == List.filled_by(moments.size, index => moment(index % 2))
  expect moments.last() == moment((count - 1) % 2)
}

test "the present can be come back to, but looking away from it doesn't keep it" {
  var history = kept([1])
  expect history.travel(:back, stone, random.new(2)) and history.shown == 1
  expect history.travel(:last, stone, random.new(1)) and history.moments[history.shown] == moment(2)
  expect not history.travel(:forward, stone, random.new(2))
  history.go_on()
  expect history.moments == [0, 1].map(moment)
}

test "going on from an earlier moment keeps it, and drops the later ones" {
  var history = kept([1, 2])
  expect history.travel(:first, stone, random.new(3))
  expect not history.travel(:back, stone, random.new(0))
  expect history.travel(:forward, stone, random.new(0))
  if each(true, false) { history.go_on() } else { history.keep(stone, random.new(1)) }
  expect history.moments == [0, 1].map(moment) and not history.is_looking()
}
