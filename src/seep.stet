// Seepage: chance decides what each particle tries, and the slab decides what's allowed.
import random { Rng }
import ./dials { Dials }
import ./grid { Spot, neighbors }
import ./slab { Particle, Slab, Step }

// Growth chokes any crack that feeds it from this near. Otherwise the first branch to arrive would
// bury the whole crack in a featureless crust.
const choking_distance = 6

// The cracks take at least this many steps to let a whole population in.
const filling_steps = 250

const sideways: [Step; 4] = [:up, :right, :down, :left]

// Lets particles in, and has each one take `steps` steps.
pub fn advance(edit slab: Slab, dials: Dials, edit rng: Rng, steps: Int) {
  cracks = open_cracks(slab)

  // Cracks that are shorter than this in all let in less, or the last open stretch would get the
  // whole flow and grow a blot.
  full_length = 3 * slab.extent().width

  // The stone drains slowly everywhere, so particles that are walled in don't stay forever. On
  // average one has time to wander across the slab, or much less once the cracks are dry.
  area = slab.extent().width * slab.extent().height
  mean_life = if cracks.is_empty() { area / 20 } else { area }

  for _ in 0..steps {
    room = dials.population() - slab.particles.size
    for _ in 0..min(room, dials.population() / filling_steps) {
      if cracks.get(rng.below(max(cracks.size, full_length))) is some(at) { slab.release(at) }
    }

    // Going backward, a particle that leaves is replaced by one that has had its turn.
    for index in reverse 0..slab.particles.size {
      if rng.below(mean_life) == 0 {
        slab.wash_out(index)
      } else {
        take_turn(edit slab, index, dials, edit rng)
      }
    }
  }
}

pub fn open_cracks(slab: Slab) -> List<Spot> {
  slab.extent().spots_where(at => slab.ground(at) is some(:crack(_)))
}

fn take_turn(edit slab: Slab, index: Size, dials: Dials, edit rng: Rng) {
  step = choose_step(slab, slab.particles[index].at, dials, edit rng)
  if slab.step(index, step) is not :left_slab { try_sticking(edit slab, index, dials, edit rng) }
}

fn choose_step(slab: Slab, at: Spot, dials: Dials, edit rng: Rng) -> Step {
  if slab.pores.get(at) == true and rng.chance(dials.pore_chance()) { return :deeper }
  if slab.pores.get(at.moved(0, 0, -1)) == true and rng.chance(dials.pore_chance()) {
    return :shallower
  }

  if rng.chance(dials.drift_chance()) { dials.heading.step } else { sideways[rng.below(4)] }
}

fn try_sticking(edit slab: Slab, index: Size, dials: Dials, edit rng: Rng) {
  particle = slab.particles[index]
  var hosts = 0, chosen = particle.at
  for (x, y, layers) in neighbors {
    neighbor = particle.at.moved(x, y, layers)
    if slab.host(particle, neighbor) is none { continue }
    if layers != 0 and not rng.chance(dials.pore_chance()) { continue }

    // This leaves each host equally likely to be chosen.
    hosts += 1
    if rng.below(hosts) == 0 { chosen = neighbor }
  }

  if hosts > 0 and rng.chance(dials.sticking_chance(hosts)) and slab.stick(index, chosen) {
    choke_cracks(edit slab, particle)
  }
}

fn choke_cracks(edit slab: Slab, stuck: Particle) {
  for y in -choking_distance..=choking_distance {
    for x in -choking_distance..=choking_distance {
      at = stuck.at.moved(x, y)
      if slab.ground(at) is some(:crack(mineral)) and stuck.mineral.accepts(mineral) {
        slab.carve(at, :dry_crack)
      }
    }
  }
}
