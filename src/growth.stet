// What has grown in a slab: the specks, and the family tree of the grains that stuck to them.
import ./grid { Spot, are_beside }
import ./mineral { Mineral }

// One filled cell. `parent` is the grain that it stuck to, or none for a speck, and `speck` is the
// one that its fern started from. Both are positions in `Growth.grains`.
pub data Grain { at: Spot, mineral: Mineral, parent: Size?, speck: Size }

pub type Growth { pub readonly grains: List<Grain> = [], pub readonly deposit_count: Size = 0 }
  claim every id in 0..@grains.size { is_rooted(@grains, id) }
  claim @deposit_count == @grains.count(grain => grain.parent is not none)

// A speck is its own root. Any other grain is beside an older one that accepts it, and belongs to
// the same speck.
pub spec fn is_rooted(grains: [Grain], id: Int) -> Bool {
  grain = grains.get(id) else return false
  parent = grain.parent else return grain.speck == id
  parent < id
    and grains[parent].speck == grain.speck
    and are_beside(grains[parent].at, grain.at)
    and grains[parent].mineral.accepts(grain.mineral)
}

pub fn Growth.new() -> Growth {
  claim result.grains.is_empty()

  Growth {}
}

// Returns none unless every grain traces back to its speck.
pub fn Growth.of(take grains: List<Grain>) -> Growth? {
  claim (result is not none) == every id in 0..(old grains).size { is_rooted(old grains, id) }
  claim if result is some(growth) { growth.grains == old grains }

  for id, grain in grains {
    if grain.parent is some(parent) {
      if parent >= id { return none }
      host = grains[parent]
      if host.speck != grain.speck or not host.at.is_beside(grain.at) { return none }
      if not host.mineral.accepts(grain.mineral) { return none }
    } else if grain.speck != id {
      return none
    }
  }

  deposit_count = grains.count(grain => grain.parent is not none)
  Growth { grains, deposit_count }
}

pub fn Growth.add_speck(edit self, at: Spot, mineral: Mineral) {
  claim @grains == old @grains + [Grain { at, mineral, parent: none, speck: old @grains.size }]
  claim @deposit_count == old @deposit_count

  @grains.push(Grain { at, mineral, parent: none, speck: @grains.size })
}

pub fn Growth.add_deposit(edit self, at: Spot, mineral: Mineral, parent: Size) {
  require parent < @grains.size
  proved require are_beside(@grains[parent].at, at), @grains[parent].mineral.accepts(mineral)
  claim @grains == old @grains + [Grain { at, mineral, parent, speck: old @grains[parent].speck }]
  claim @deposit_count == old @deposit_count + 1

  @grains.push(Grain { at, mineral, parent, speck: @grains[parent].speck })
  @deposit_count += 1
}

// Returns the grain, its parent, and so on back to its speck.
pub fn Growth.lineage(self, id: Size) -> List<Size> {
  require id < @grains.size
  claim terminates
  claim result.first() == id and result.last() == @grains[id].speck
  claim every step in 1..result.size { @grains[result[step - 1]].parent == result[step] }

  // The way back ends at a speck, and meets no other. It can't join two minerals' families either.
  claim every other in result {
    other < @grains.size
      and (@grains[other].parent is none) == (other == @grains[id].speck)
      and @grains[other].mineral.family == @grains[id].mineral.family
  }

  var lineage: List<Size> = [id], current = id
  while @grains[current].parent is some(parent) {
    decreases current

    lineage.push(parent)
    current = parent
  }

  lineage
}

// The branch at some spots is the growth that's in them, and all that has grown from that.
pub spec fn is_in_branch(grains: [Grain], spots: [Spot], id: Int) -> Bool {
  decreases max(id, 0)
  claim if result {
    any grain in grains { spots.has(grain.at) }
  }

  grain = grains.get(id) else return false
  spots.has(grain.at)
    or (grain.parent is some(parent) and parent < id and is_in_branch(grains, spots, parent))
}

// Whatever the branch grew from accepts the mineral. A whole fern grew from nothing.
pub spec fn takes_dye(grains: [Grain], spots: [Spot], mineral: Mineral) -> Bool {
  every id, grain in grains {
    if is_in_branch(grains, spots, id) and grain.parent is some(parent) {
      is_in_branch(grains, spots, parent) or grains[parent].mineral.accepts(mineral)
    }
  }
}

// Each grain of the branch is now `mineral`, and nothing else has changed.
pub spec fn has_dyed(before: [Grain], after: [Grain], spots: [Spot], mineral: Mineral) -> Bool {
  after.size == before.size and every id, grain in before {
    after[id] == if is_in_branch(before, spots, id) { Grain { ..grain, mineral } } else { grain }
  }
}

// Returns, for each grain, whether it's in the branch at these spots.
fn Growth.branch(self, spots: [Spot]) -> List<Bool> {
  claim result.size == @grains.size
  claim every id, is_in in result { is_in == is_in_branch(@grains, spots, id) }

  var branch = List<Bool>()
  for grain in @grains {
    branch.push(spots.has(grain.at) or (grain.parent is some(parent) and branch[parent]))
  }

  branch
}

// `changes` counts the grains that aren't that mineral already.
pub type Dyeing = no_growth | refused | changes(Size)

// Returns what dyeing the branch at these spots would do.
pub fn Growth.plan_dye(self, spots: [Spot], mineral: Mineral) -> Dyeing {
  claim (result is :no_growth) == every grain in @grains { not spots.has(grain.at) }
  claim (result is :refused) == not takes_dye(@grains, spots, mineral)
  claim if result is :changes(count) {
    count == range_list(0, @grains.size).count(id => {
      is_in_branch(@grains, spots, id) and @grains[id].mineral != mineral
    })
  }

  claim if result is :changes(count) {
    (count > 0) == any id, grain in @grains {
      is_in_branch(@grains, spots, id) and grain.mineral != mineral
    }
  }

  // Growth is never refused a mineral of its own family, and specks alone are never refused.
  claim if result is :refused {
    any grain in @grains {
      spots.has(grain.at) and grain.parent is not none and grain.mineral.family != mineral.family
    }
  }

  if not @grains.any(grain => spots.has(grain.at)) { return :no_growth }
  branch = @branch(spots)
  var count = 0
  for id, grain in @grains {
    if not branch[id] { continue }
    if grain.parent is some(parent) and not branch[parent] {
      if not @grains[parent].mineral.accepts(mineral) { return :refused }
    }

    if grain.mineral != mineral { count += 1 }
  }

  :changes(count)
}

// Dyes the branch at these spots, unless that would leave it on growth that doesn't accept it.
pub fn Growth.dye(edit self, spots: [Spot], mineral: Mineral) {
  claim if takes_dye(old @grains, spots, mineral) {
    has_dyed(old @grains, @grains, spots, mineral)
  } else {
    self == old self
  }

  claim @deposit_count == old @deposit_count

  if @plan_dye(spots, mineral) is :refused { return }
  branch = @branch(spots)
  for id, is_in in branch {
    if is_in { @grains[id].mineral = mineral }
  }
}

// Returns how many grains each one carries, counting itself.
pub fn Growth.weights(self) -> List<Int> {
  var weights = List.filled(@grains.size, 1)
  for id, grain in reverse @grains {
    if grain.parent is some(parent) { weights[parent] += weights[id] }
  }

  weights
}
