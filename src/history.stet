// The moments of one slab, oldest first, and which of them is on show.
import random { Rng }
import ./slab { Slab }
import ./snapshot { Snapshot }

// This many of the latest moments are kept, besides the first.
const kept_count = 200

pub type Move = first | back | forward | last

// The present is in `moments` only if it's just like the last one that was kept, or if
// `ends_in_present` says that it was put there to come back to.
pub type History {
  pub readonly moments: List<Snapshot>,
  pub readonly shown: Size = 0,
  ends_in_present: Bool = false,
}
  claim @shown < @moments.size and Int(@ends_in_present) < @moments.size
  claim @moments.size <= 1 + kept_count + Int(@ends_in_present)

  // No two in a row are alike, and the first is never dropped.
  claim every index in 1..@moments.size { @moments[index - 1] != @moments[index] }
  claim every method { @moments[0] == (old @moments)[0] }

pub fn History.new(slab: Slab, rng: Rng) -> History {
  claim result.moments.size == 1 and result.moments[0].holds(slab, rng)

  History { moments: [Snapshot.of(slab, rng)] }
}

pub fn History.is_at_last(self) -> Bool { @shown == @moments.size - 1 }

// While this is true, the slab has to stay as the moment on show has it.
pub fn History.is_looking(self) -> Bool { @ends_in_present or not @is_at_last() }

pub spec fn History.is_showing(self, slab: Slab, rng: Rng) -> Bool {
  @moments[@shown].holds(slab, rng)
}

// No moment has been lost, and nor has the present, which was `slab` unless it was there already.
pub spec fn has_only_looked(before: History, after: History, slab: Slab, rng: Rng) -> Bool {
  if before.is_looking() {
    after.moments == before.moments
  } else {
    before.moments.is_prefix_of(after.moments)
      and after.moments.size <= before.moments.size + 1
      and after.moments[after.moments.size - 1].holds(slab, rng)
  }
}

// Moves to another moment, or stops at an end. `slab` and `rng` are what's on show now. Returns
// whether it moved.
pub fn History.travel(edit self, move: Move, slab: Slab, rng: Rng) -> Bool {
  claim has_only_looked(old self, self, slab, rng)

  claim {
    start = if (old self).is_looking() { old @shown } else { @moments.size - 1 }
    result == (@shown != start) and match move {
      :first => @shown == 0
      :back => @shown == start - 1 or (start == 0 and @shown == 0)
      :forward => @shown == start + 1 or (start == @moments.size - 1 and @shown == start)
      :last => @is_at_last()
    }
  }

  if not @is_looking() {
    present = Snapshot.of(slab, rng, @moments)
    if present != @moments[@shown] {
      @moments.push(present)
      (@shown, @ends_in_present) = (@shown + 1, true)
    }
  }

  from = @shown
  @shown = match move {
    :first => 0
    :back => max(from - 1, 0)
    :forward => min(from + 1, @moments.size - 1)
    :last => @moments.size - 1
  }

  @shown != from
}

// How many moments stay if I go on from here.
spec fn History.count_going_on(self) -> Int {
  if @ends_in_present and @is_at_last() { @shown } else { @shown + 1 }
}

// Makes the moment on show the present, and drops any that are later.
pub fn History.go_on(edit self) {
  claim not @is_looking() and @moments == (old @moments)[..(old self).count_going_on()]

  if @ends_in_present and @is_at_last() { @shown -= 1 }
  @moments.truncate(@shown + 1)
  @ends_in_present = false
}

// The last moment is this slab's, and no other is new.
pub spec fn has_kept(before: History, after: History, slab: Slab, rng: Rng) -> Bool {
  not after.is_looking()
    and after.is_showing(slab, rng)
    and every index in 0..after.shown { before.moments.has(after.moments[index]) }
}

// Goes on from the moment on show, and keeps this one after it.
pub fn History.keep(edit self, slab: Slab, rng: Rng) {
  claim has_kept(old self, self, slab, rng)

  // The latest 200 stay, in order, counting this one.
  spec earlier = (old @moments)[..(old self).count_going_on()]
  claim @moments == earlier or every back in 1..=min(earlier.size, 199) {
    back <= @shown and @moments[@shown - back] == earlier[earlier.size - back]
  }

  moment = Snapshot.of(slab, rng, @moments)
  @go_on()
  if moment == @moments[@shown] { return }
  @moments.push(moment)
  if @moments.size > 1 + kept_count {
    _ = @moments.remove(1)
    if @moments[1] == @moments[0] { _ = @moments.remove(1) }
  }

  @shown = @moments.size - 1
}
