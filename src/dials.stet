// The dials that shape the growth, and what each notch means to a particle.
import ./grid { Extent }
import ./slab { Step }

pub const max_notch = 9

// More than this would make the keys lag.
const max_moves_per_tick = 800_000

pub type Notch = Int where 0 <= it <= max_notch

pub table Heading | step: Step {
  up              | :up
  right           | :right
  down            | :down
  left            | :left
}

pub data Dials {
  texture: Notch = 2,  // from feathery to mossy
  current: Notch = 5,
  heading: Heading = :down,
  flow: Notch = 2,
  pores: Notch = 3,
  speed: Notch = 3,
}

pub table Dial | title: Str | hint: Str {
  texture      | "Texture"  | "Low grows feathers, and high grows moss."
  current      | "Current"  | "A strong current grows tall fronds that lean into it."
  heading      | "Heading"  | "The way that the current runs."
  flow         | "Flow"     | "Thousands of particles that the cracks keep wandering."
  pores        | "Pores"    | "How freely particles pass between layers. At 0 they don't."
  speed        | "Speed"    | "How fast time passes."
}

// Returns none for the heading, which goes around and has no scale.
pub fn Dials.notch(self, dial: Dial) -> Notch? {
  match dial {
    :texture => @texture
    :current => @current
    :heading => none
    :flow => @flow
    :pores => @pores
    :speed => @speed
  }
}

// Turns a dial by some notches, as far as its stop.
pub fn Dials.turn(edit self, dial: Dial, by: Int) {
  claim if (old self).notch(dial) is some(notch) {
    @notch(dial) is some(now) and now == min(max(notch + by, 0), 9)
  }

  match dial {
    :texture => @texture = turned(@texture, by)
    :current => @current = turned(@current, by)
    :heading => @heading = Heading.all[(Int(@heading) + by).floor_mod(Heading.all.size)]
    :flow => @flow = turned(@flow, by)
    :pores => @pores = turned(@pores, by)
    :speed => @speed = turned(@speed, by)
  }
}

fn turned(notch: Notch, by: Int) -> Notch { (notch + by).clamp(0, max_notch) }

// Returns the chance of sticking, for a particle that touches this many grains that accept it.
//
// Feathers come from sticking at the first touch of a tip and seldom in a crevice. Moss comes from
// the opposite, since a particle that's slow to stick wanders deep between the branches.
pub fn Dials.sticking_chance(self, hosts: Int) -> F64 {
  require hosts >= 1

  texture = F64(@texture)
  min(0.55.pow(texture) * F64(hosts).pow(0.5 * texture - 2.0), 1.0)
}

// Returns the chance that a step follows the current, and isn't left to luck.
pub fn Dials.drift_chance(self) -> F64 { 0.0025 * F64(@current * @current) }

// Returns the chance that a particle at a pore goes through it.
pub fn Dials.pore_chance(self) -> F64 { 0.06 * F64(@pores) }

// Returns how many particles the cracks keep wandering.
pub fn Dials.population(self) -> Int { 1000 * @flow }

// Returns how many steps each particle takes between two frames. They have farther to go in a large
// slab, so time runs faster there, as far as a frame's work allows. More may be `wandering`
// than the flow asks for, if it has just been turned down.
pub fn Dials.steps_per_tick(self, extent: Extent, wandering: Size) -> Int {
  affordable = max_moves_per_tick / max(max(@population(), wandering), 1000)
  at_full_speed = min(extent.width * extent.height / 280, affordable)
  1 + at_full_speed * (@speed + 1).pow(2) / (max_notch + 1).pow(2)
}
