// Seepage: chance decides what each particle tries, and the slab decides what's allowed.
import random { Rng }
import ./dials { Dials }
import ./grid { Spot, neighbors }
import ./mineral { Mineral }
import ./slab { Ground, Particle, Slab, Step, has_same_seals, is_permeable, keeps_growth }

// Growth chokes any crack that feeds it from this near. Otherwise the first branch to arrive would
// bury the whole crack in a featureless crust.
const choking_distance = 6

// The cracks take at least this many steps to let a whole population in.
const filling_steps = 250

const sideways: [Step; 4] = [:up, :right, :down, :left]

// All that time does to the stone is to fill plain cells with deposits, and to choke the cracks
// that those are near.
pub spec fn has_aged(before: Slab, after: Slab) -> Bool {
  grains = after.growth.grains
  first_new = before.growth.grains.size
  keeps_growth(before, after)
    and after.pores == before.pores
    and (every id in first_new..grains.size { grains[id].parent is not none })
    and every at: Spot {
      match before.ground(at) {
        some(:stone) => after.ground(at) is some(:stone) | none
        some(:crack(mineral)) => {
          is_choked = any id in first_new..grains.size {
            chokes(grains[id].at, grains[id].mineral, at, mineral)
          }

          after.ground(at) == if is_choked { Ground.dry_crack } else { :crack(mineral) }
        }
        some(:dry_crack | :sealed) | none => after.cells.get(at) == before.cells.get(at)
      }
    }
}

// A new deposit chokes the cracks of its own family within 6 cells in its layer.
spec fn chokes(deposit: Spot, deposited: Mineral, crack: Spot, carried: Mineral) -> Bool {
  deposited.family == carried.family
    and deposit.layer == crack.layer
    and -6 <= deposit.x - crack.x <= 6
    and -6 <= deposit.y - crack.y <= 6
}

// A room is any set of cells, in any layers. It's shut if it has no particle and no open crack,
// and each way in has a seal or lacks a pore.
spec fn is_shut(slab: Slab, room: Set<Spot>) -> Bool {
  (every particle in slab.particles { not room.has(particle.at) })
    and (every at in room { slab.ground(at) is not some(:crack(_)) })
    and every inside in room {
      every outside: Spot {
        if not room.has(outside) and share_a_side(inside, outside) {
          not is_permeable(slab.cells, inside)
            or not is_permeable(slab.cells, outside)
            or (inside.layer < outside.layer and slab.pores.get(inside) == false)
            or (outside.layer < inside.layer and slab.pores.get(outside) == false)
        }
      }
    }
}

spec fn share_a_side(a: Spot, b: Spot) -> Bool {
  (a.x - b.x).abs() + (a.y - b.y).abs() + (a.layer - b.layer).abs() == 1
}

// No particle has got into a room that was shut, and nothing has grown there.
pub spec fn has_kept_out(before: Slab, after: Slab) -> Bool {
  every room: Set<Spot> {
    if is_shut(before, room) {
      is_shut(after, room) and every at in room { after.cells.get(at) == before.cells.get(at) }
    }
  }
}

// Lets particles in, and has each one take `steps` steps.
pub fn advance(edit slab: Slab, dials: Dials, edit rng: Rng, steps: Int) {
  claim has_aged(old slab, slab)

  // Time never opens a seal or a pore, and never damages growth.
  claim has_same_seals(old slab, slab) and slab.pores == old slab.pores
  claim keeps_growth(old slab, slab)

  // A wall of any shape holds, for any length of time.
  claim has_kept_out(old slab, slab)

  cracks = open_cracks(slab)

  // Cracks that are shorter than this in all let in less, or the last open stretch would get the
  // whole flow and grow a blot.
  full_length = 3 * slab.extent().width

  // The stone drains slowly everywhere, so particles that are walled in don't stay forever. On
  // average one has time to wander across the slab, or much less once the cracks are dry.
  area = slab.extent().width * slab.extent().height
  mean_life = if cracks.is_empty() { area / 20 } else { area }

  for _ in 0..steps {
    invariant has_aged(old slab, slab) and has_kept_out(old slab, slab)

    room = dials.population() - slab.particles.size
    for _ in 0..min(room, dials.population() / filling_steps) {
      if cracks.get(rng.below(max(cracks.size, full_length))) is some(at) { slab.release(at) }
    }

    // Going backward, a particle that leaves is replaced by one that has had its turn.
    for index in reverse 0..slab.particles.size {
      if rng.below(mean_life) == 0 {
        slab.wash_out(index)
      } else {
        take_turn(edit slab, index, dials, edit rng)
      }
    }
  }
}

pub fn open_cracks(slab: Slab) -> List<Spot> {
  slab.extent().spots_where(at => slab.ground(at) is some(:crack(_)))
}

fn take_turn(edit slab: Slab, index: Size, dials: Dials, edit rng: Rng) {
  claim has_aged(old slab, slab) and has_kept_out(old slab, slab)

  step = choose_step(slab, slab.particles[index].at, dials, edit rng)
  if slab.step(index, step) is not :left_slab { try_sticking(edit slab, index, dials, edit rng) }
}

fn choose_step(slab: Slab, at: Spot, dials: Dials, edit rng: Rng) -> Step {
  if slab.pores.get(at) == true and rng.chance(dials.pore_chance()) { return :deeper }
  if slab.pores.get(at.moved(0, 0, -1)) == true and rng.chance(dials.pore_chance()) {
    return :shallower
  }

  if rng.chance(dials.drift_chance()) { dials.heading.step } else { sideways[rng.below(4)] }
}

fn try_sticking(edit slab: Slab, index: Size, dials: Dials, edit rng: Rng) {
  claim has_aged(old slab, slab) and has_kept_out(old slab, slab)

  particle = slab.particles[index]
  var hosts = 0, chosen = particle.at
  for (x, y, layers) in neighbors {
    neighbor = particle.at.moved(x, y, layers)
    if slab.host(particle, neighbor) is none { continue }
    if layers != 0 and not rng.chance(dials.pore_chance()) { continue }

    // This leaves each host equally likely to be chosen.
    hosts += 1
    if rng.below(hosts) == 0 { chosen = neighbor }
  }

  if hosts > 0 and rng.chance(dials.sticking_chance(hosts)) and slab.stick(index, chosen) {
    choke_cracks(edit slab, particle)
  }
}

fn choke_cracks(edit slab: Slab, stuck: Particle) {
  claim has_choked(old slab, slab, stuck, choking_distance + 1, -choking_distance)

  for y in -choking_distance..=choking_distance {
    invariant has_choked(old slab, slab, stuck, y, -choking_distance)

    for x in -choking_distance..=choking_distance {
      invariant has_choked(old slab, slab, stuck, y, x)

      at = stuck.at.moved(x, y)
      if slab.ground(at) is some(:crack(mineral)) and stuck.mineral.accepts(mineral) {
        slab.carve(at, :dry_crack)
      }
    }
  }
}

// The cracks that `stuck` chokes are dry as far as this row and column, which are counted from it,
// and nothing else has changed.
spec fn has_choked(before: Slab, after: Slab, stuck: Particle, row: Int, column: Int) -> Bool {
  after.growth == before.growth
    and after.pores == before.pores
    and after.particles == before.particles
    and every at: Spot {
      is_done = at.y - stuck.at.y < row or (at.y - stuck.at.y == row and at.x - stuck.at.x < column)
      if is_done
          and before.ground(at) is some(:crack(mineral))
          and chokes(stuck.at, stuck.mineral, at, mineral) {
        after.ground(at) == :dry_crack
      } else {
        after.cells.get(at) == before.cells.get(at)
      }
    }
}
