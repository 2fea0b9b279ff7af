// Counts seconds of running. Frames can't stand in for them, since a large slab's are slow.

pub type Stopwatch { running_since: Duration? = none, counted: Duration = 0s }

pub fn Stopwatch.new() -> Stopwatch { Stopwatch {} }

// Says what the time is, and whether it counts from here on.
pub fn Stopwatch.set(edit self, now: Duration, is_running: Bool) {
  if @running_since is some(since) { @counted += now - since }
  @running_since = if is_running { now } else { none }
}

// Returns whether a second has ended since this last returned true.
pub fn Stopwatch.has_lapped(edit self) -> Bool {
  whole = Duration.from_seconds(@counted.seconds())
  @counted -= whole
  whole > 0s
}

test "only running time counts, however it's broken up" {
  var watch = Stopwatch.new()
  watch.set(5s, true)
  watch.set(5.6s, false)
  watch.set(9s, true)
  expect not watch.has_lapped()
  watch.set(9.5s, true)
  expect watch.has_lapped() and not watch.has_lapped()
  watch.set(10.4s, true)
  expect watch.has_lapped()
}

test "a frame that takes several seconds is one lap" {
  var watch = Stopwatch.new()
  watch.set(0s, true)
  watch.set(3.5s, true)
  expect watch.has_lapped() and not watch.has_lapped()
}
