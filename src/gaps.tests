fn at(time: Duration) -> MonotonicTime { MonotonicTime.distant_past() + time }

type Rig { timer: GapTimer, arrived: Set<Number> = Set(), arrivals: Arrivals = Arrivals.new() }

fn Rig.new(timeout: Duration) -> Rig { Rig { timer: GapTimer.new(timeout) } }

// Shows the timer the batches that have just arrived, and asks what to skip.
fn Rig.look(edit self, next: Position, numbers: [Number], time: Duration) -> Gap? {
  for number in numbers {
    @arrived.add(number)
    @arrivals.note(number, at(time))
  }

  @arrived.retain(number => number >= next)
  if each(false, true) { @arrivals.drop_below(next) }
  @timer.observe(next, @arrived, @arrivals)
  @timer.expired_gap(at(time))
}

test "a gap ends before the lowest batch, and expires a whole timeout after that came" {
  var rig = Rig(10m)
  expect rig.look(2, [9], 0s) is none
  expect rig.timer.time_left(at(4m)) == 6m
  expect rig.look(2, [5], 9m) is none and rig.look(2, [7], 19m - 1ms) is none
  expect rig.look(2, [], 19m) == Gap { first: 2, last: 4 }
}

test "a quiet hub isn't a gap" {
  var rig = Rig(10m)
  expect rig.look(2, [], 0s) is none and rig.look(2, [], 24h) is none
  expect rig.timer.time_left(at(24h)) is none
  expect rig.look(2, [3], 25h) is none
}

test "a batch that arrives at the last moment isn't skipped" {
  var rig = Rig(10m)
  expect rig.look(2, [3], 0s) is none and rig.look(2, [2], 10m) is none
}

test "a gap gets the whole timeout after a lower batch arrives, even one that's been delivered" {
  var rig = Rig(10m)
  expect rig.look(2, [9], 0s) is none and rig.look(2, [2], 9m) is none
  expect rig.look(3, [], 19m - 1ms) is none
  expect rig.look(3, [], 19m) == Gap { first: 3, last: 8 }
}

test "a gap may span every number but the last" {
  var rig = Rig(1s)
  last = Int.max_value() - 1
  expect rig.look(0, [last], 0s) is none
  expect rig.look(0, [], 1s) == Gap { first: 0, last: last - 1 }
  expect rig.look(last + 1, [], 2s) is none
}
