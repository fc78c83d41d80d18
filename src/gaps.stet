// Decides when to give up on missing numbers.
import ./ledger { Gap, Position }
import ./names { Number }

// Since this time, `missing` has been the next number, and later batches have been held for it.
pub data Wait { missing: Number, since: MonotonicTime }

pub type GapTimer { pub readonly timeout: Duration, pub readonly wait: Wait? }

pub fn GapTimer.new(timeout: Duration) -> GapTimer { GapTimer { timeout, wait: none } }

// Starts the timer, lets it run or stops it. Each gap gets the whole timeout, so a hub that's
// slowly filling in old batches loses none of them.
pub fn GapTimer.observe(edit self, next: Position, arrived: Set<Number>, now: MonotonicTime) {
  claim @timeout == old @timeout
  claim (@wait is not none)
    == (every number in arrived { number != next } and any number in arrived { number > next })
  claim if @wait is some(wait) {
    wait.missing == next
      and if (old @wait)?.missing == wait.missing { old @wait == wait } else { wait.since == now }
  }

  if arrived.has(next) or not arrived.any(number => number > next) {
    @wait = none
  } else if @wait?.missing != next {
    @wait = Wait { missing: next, since: now }
  }
}

pub fn GapTimer.time_left(self, now: MonotonicTime) -> Duration? {
  wait = try @wait
  @timeout - (now - wait.since)
}

// Returns the numbers to skip: all that are missing before the lowest batch that's held.
pub fn GapTimer.expired_gap(self, arrived: Set<Number>, now: MonotonicTime) -> Gap? {
  claim if result is some(gap) {
    @wait is some(wait) and gap.first == wait.missing and now - wait.since >= @timeout
  }

  // No batch that has arrived is skipped, and neither is a number that the hub hasn't reached.
  claim if result is some(gap) {
    every number in arrived { number < gap.first or number > gap.last }
      and any number in arrived { number == gap.last + 1 }
  }

  // Nor is a batch held for longer than the timeout.
  claim if @wait is some(wait) and now - wait.since >= @timeout and not arrived.has(wait.missing) {
    (result is not none) == any number in arrived { number > wait.missing }
  }

  wait = try @wait
  if now - wait.since < @timeout or arrived.has(wait.missing) { return none }
  lowest = try arrived.keys().filter(number => number > wait.missing).min()
  Gap { first: wait.missing, last: lowest - 1 }
}
