// Helpers that set up a slab for a test.
import ./grid { Spot }
import ./mineral { Mineral }
import ./slab { Slab }

// Puts particles in plain stone at this spot. A slab lets them in only at an open crack, and
// nothing sticks in a crack, so this opens one and then mends it.
pub fn place_particles(edit slab: Slab, at: Spot, mineral: Mineral, count: Int = 1) {
  slab.carve(at, :crack(mineral))
  for _ in 0..count { slab.release(at) }
  slab.carve(at, :stone)
}
