// What has grown in a slab: the specks, and the family tree of the grains that stuck to them.
import ./grid { Spot, are_beside }
import ./mineral { Mineral }

// One filled cell. `parent` is the grain that it stuck to, or none for a speck, and `speck` is the
// one that its fern started from. Both are positions in `Growth.grains`.
pub data Grain { at: Spot, mineral: Mineral, parent: Size?, speck: Size }

pub type Growth { pub readonly grains: List<Grain> = [], pub readonly deposit_count: Size = 0 }
  claim every id in 0..@grains.size { is_rooted(@grains, id) }
  claim @deposit_count == @grains.count(grain => grain.parent is not none)

// A speck is its own root. Any other grain is beside an older one that accepts it, and belongs to
// the same speck.
pub spec fn is_rooted(grains: [Grain], id: Int) -> Bool {
  grain = grains.get(id) else return false
  parent = grain.parent else return grain.speck == id
  parent < id
    and grains[parent].speck == grain.speck
    and are_beside(grains[parent].at, grain.at)
    and grains[parent].mineral.accepts(grain.mineral)
}

pub fn Growth.new() -> Growth {
  claim result.grains.is_empty()

  Growth {}
}

// Returns none unless every grain traces back to its speck.
pub fn Growth.of(take grains: List<Grain>) -> Growth? {
  claim (result is not none) == every id in 0..(old grains).size { is_rooted(old grains, id) }
  claim if result is some(growth) { growth.grains == old grains }

  for id, grain in grains {
    if grain.parent is some(parent) {
      if parent >= id { return none }
      host = grains[parent]
      if host.speck != grain.speck or not host.at.is_beside(grain.at) { return none }
      if not host.mineral.accepts(grain.mineral) { return none }
    } else if grain.speck != id {
      return none
    }
  }

  deposit_count = grains.count(grain => grain.parent is not none)
  Growth { grains, deposit_count }
}

pub fn Growth.add_speck(edit self, at: Spot, mineral: Mineral) {
  claim @grains == old @grains + [Grain { at, mineral, parent: none, speck: old @grains.size }]
  claim @deposit_count == old @deposit_count

  @grains.push(Grain { at, mineral, parent: none, speck: @grains.size })
}

pub fn Growth.add_deposit(edit self, at: Spot, mineral: Mineral, parent: Size) {
  require parent < @grains.size
  proved require are_beside(@grains[parent].at, at), @grains[parent].mineral.accepts(mineral)
  claim @grains == old @grains + [Grain { at, mineral, parent, speck: old @grains[parent].speck }]
  claim @deposit_count == old @deposit_count + 1

  @grains.push(Grain { at, mineral, parent, speck: @grains[parent].speck })
  @deposit_count += 1
}

// Returns the grain, its parent, and so on back to its speck.
pub fn Growth.lineage(self, id: Size) -> List<Size> {
  require id < @grains.size
  claim terminates
  claim result.first() == id and result.last() == @grains[id].speck
  claim every step in 1..result.size { @grains[result[step - 1]].parent == result[step] }

  // The way back ends at a speck, and meets no other. It can't join two minerals' families either.
  claim every other in result {
    other < @grains.size
      and (@grains[other].parent is none) == (other == @grains[id].speck)
      and @grains[other].mineral.family == @grains[id].mineral.family
  }

  var lineage: List<Size> = [id], current = id
  while @grains[current].parent is some(parent) {
    decreases current

    lineage.push(parent)
    current = parent
  }

  lineage
}

// Returns how many grains each one carries, counting itself.
pub fn Growth.weights(self) -> List<Int> {
  var weights = List.filled(@grains.size, 1)
  for id, grain in reverse @grains {
    if grain.parent is some(parent) { weights[parent] += weights[id] }
  }

  weights
}
