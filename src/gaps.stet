// Decides when to give up on missing numbers.
import ./ledger { Gap, Position }
import ./names { Number }

// When batches arrived in this run.
pub type Arrivals {
  pub readonly times: Map<Number, MonotonicTime>,
  // The latest arrival among the batches that have been dropped from `times`.
  pub readonly dropped: MonotonicTime,
}

pub fn Arrivals.new() -> Arrivals {
  Arrivals { times: Map(), dropped: MonotonicTime.distant_past() }
}

pub fn Arrivals.note(edit self, number: Number, now: MonotonicTime) { @times[number] = now }

// Every gap to come is above the batches that have had their turn, so only their latest matters.
pub fn Arrivals.drop_below(edit self, next: Position) {
  claim @dropped >= old @dropped
  claim every number, time in old @times { @times.get(number) == time or @dropped >= time }

  @dropped = @latest_up_to(next - 1)
  @times.retain((number, _) => number >= next)
}

// No batch up to and including `top` has arrived since this time.
pub spec fn Arrivals.is_quiet_since(self, since: MonotonicTime, top: Int) -> Bool {
  @dropped <= since and every number, time in @times { number > top or time <= since }
}

fn Arrivals.latest_up_to(self, top: Int) -> MonotonicTime {
  claim @is_quiet_since(result, top)
  claim result == @dropped or any number, time in @times { number <= top and time == result }

  var latest = @dropped
  for number, time in @times {
    if number <= top { latest = max(latest, time) }
  }

  latest
}

// Later batches are held for this gap, whose timeout runs from `since`.
pub data Wait { gap: Gap, since: MonotonicTime }

pub type GapTimer {
  pub readonly timeout: Duration,
  pub readonly wait: Wait?,
  // The wait that has timed out, and has been dealt with though its gap is still there.
  pub readonly dismissed: Wait? = none,
}

pub fn GapTimer.new(timeout: Duration) -> GapTimer { GapTimer { timeout, wait: none } }

// Finds the gap whose turn it is, if there's one: all that's missing before the lowest batch held.
pub fn GapTimer.observe(edit self, next: Position, arrived: Set<Number>, arrivals: Arrivals) {
  claim @timeout == old @timeout
  claim (@wait is not none)
    == (every number in arrived { number != next } and any number in arrived { number > next })

  // No batch that has arrived is in it, and neither is a number that the hub hasn't reached.
  claim if @wait is some(wait) {
    wait.gap.first == next
      and every number in arrived { number < wait.gap.first or number > wait.gap.last }
      and any number in arrived { number == wait.gap.last + 1 }
  }

  // It's timed from the latest arrival up to the batch just above it. So a backlog's gaps time out
  // together, and a hub that's slowly filling in old batches loses none of them.
  claim if @wait is some(wait) {
    arrivals.is_quiet_since(wait.since, wait.gap.last + 1)
      and wait.since == arrivals.latest_up_to(wait.gap.last + 1)
  }

  @wait = none
  if arrived.has(next) { return }
  lowest = arrived.keys().filter(number => number > next).min() else return
  @wait = Wait { gap: Gap { first: next, last: lowest - 1 }, since: arrivals.latest_up_to(lowest) }
}

// Stops the timer until the gap changes, or an arrival begins its timeout again.
pub fn GapTimer.dismiss(edit self) { @dismissed = @wait }

fn GapTimer.running_wait(self) -> Wait? {
  if @wait == @dismissed { none } else { @wait }
}

pub fn GapTimer.time_left(self, now: MonotonicTime) -> Duration? {
  wait = try @running_wait()
  @timeout - (now - wait.since)
}

pub fn GapTimer.expired_gap(self, now: MonotonicTime) -> Gap? {
  claim if result is some(gap) {
    @wait is some(wait) and gap == wait.gap and now - wait.since >= @timeout
  }

  // Nor is a gap left waiting for longer than the timeout.
  claim if @wait is some(wait) and now - wait.since >= @timeout and @dismissed != wait {
    result is not none
  }

  wait = try @running_wait()
  if now - wait.since < @timeout { none } else { wait.gap }
}
