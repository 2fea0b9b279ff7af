// Which cracks f and F feed.
import ../seep
import ../slab { Ground }
import ./game { Game }

test "f feeds one crack, and F feeds them all" {
  var game = Game.new(:ferns)
  short_cracks = seep.open_cracks(game.app.slab).count(at => at.y > 44)
  game.press("KKHH5f")
  expect game.count(:crack(:manganese)) == short_cracks and game.count(:crack(:rust)) > 0
  game.press("F")
  expect game.count(:crack(:rust)) == 0 and game.screen.contains("Every crack now carries azurite")
}

test "f feeds a crack of the layer in view, and says if there's none" {
  var game = Game.new(:blank)
  game.press("F")
  expect game.screen.contains("The slab has no crack")
  game.press("acc]5f")
  expect game.screen.contains("This layer has no crack") and game.count(:crack(:azurite)) == 0
  game.press("[f")
  expect game.count(:crack(:azurite)) == 1
}

test "f feeds the whole of a crack that was scratched down the slab's edge" {
  var game = Game.new(:blank)
  game.press("HK".repeat(9) + "cJJJJJc5f")
  expect game.count(:crack(:manganese)) == 0 and game.count(:crack(:azurite)) > 0
}

test "f feeds the whole of a crack that was scratched beside a wall" {
  var game = Game.new(:blank)
  game.press("KKxJJJJxlcKKKKc5f")
  expect game.count(:crack(:manganese)) == 0 and game.count(:crack(:azurite)) > 0
}

// Scratches a malachite crack and an azurite one below it, and then feeds erythrite with f. Returns
// what the upper and the lower one carry.
fn feed_one_of_two_cracks(seed: u64, between: Str, before_feeding: Str) -> List<Ground?> {
  var game = Game.new(:blank, seed: seed)
  game.press(" 4cLc{between}5cLc")
  cracks = [game.spots_of(:crack(:malachite)), game.spots_of(:crack(:azurite))]
  game.press("{before_feeding}6f")
  cracks.map(crack => {
    ground = game.app.slab.ground(crack[0])
    expect crack.all(at => game.app.slab.ground(at) == ground)
    ground
  })
}

test "f feeds the crack under the cursor, and not one in the next row" {
  expect feed_one_of_two_cracks(2, "jH", "") == [:crack(:malachite), :crack(:erythrite)]
  expect feed_one_of_two_cracks(2, "jH", "k") == [:crack(:erythrite), :crack(:azurite)]
}

test "between two cracks, f feeds the one that's nearer to the cursor's middle" {
  expect feed_one_of_two_cracks(3, "jjjH", "k") == [:crack(:malachite), :crack(:erythrite)]
}
