fn at(time: Duration) -> MonotonicTime { MonotonicTime.distant_past() + time }

// Shows the timer what has arrived, and asks what to skip.
fn GapTimer.look(edit self, next: Position, numbers: [Number], time: Duration) -> Gap? {
  arrived = Set.of(numbers)
  @observe(next, arrived, at(time))
  @expired_gap(arrived, at(time))
}

test "a gap expires at its timeout, and ends before the lowest batch" {
  var timer = GapTimer.new(10m)
  expect timer.look(2, [9], 0s) is none
  expect timer.time_left(at(4m)) == 6m
  expect timer.look(2, [9, 5, 7], 10m - 1ms) is none
  expect timer.look(2, [9, 5, 7], 10m) == Gap { first: 2, last: 4 }
}

test "a quiet hub isn't a gap" {
  var timer = GapTimer.new(10m)
  expect timer.look(2, [], 0s) is none and timer.look(2, [], 24h) is none
  expect timer.time_left(at(24h)) is none
  expect timer.look(2, [3], 25h) is none
}

test "a batch that arrives at the last moment isn't skipped" {
  var timer = GapTimer.new(10m)
  expect timer.look(2, [3], 0s) is none and timer.look(2, [3, 2], 10m) is none
}

test "each missing number gets the whole timeout" {
  var timer = GapTimer.new(10m)
  expect timer.look(2, [9], 0s) is none and timer.look(3, [9], 9m) is none
  expect timer.look(3, [9], 18m) is none
  expect timer.look(3, [9], 19m) == Gap { first: 3, last: 8 }
}

test "a gap may span every number but the last" {
  var timer = GapTimer.new(1s)
  last = Int.max_value() - 1
  expect timer.look(0, [last], 0s) is none
  expect timer.look(0, [last], 1s) == Gap { first: 0, last: last - 1 }
  expect timer.look(last + 1, [], 2s) is none
}
