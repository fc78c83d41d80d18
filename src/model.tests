// The whole program beside a plain model, through failing commands, rotations, restarts and the
// operator's decisions.
import io
import server/scenarios { HostProcess, main_host, power_loss, remove_file, wait, write_file }
import ./site {
  Billing, FakeBilling, at_site, billed, decide, hub_rotates, hub_writes, names_in, reports,
  start_collector, start_decision, status, stop,
}

// The model counts in minutes, beside which the collector's own work takes no time.
with scenarios, Billing = FakeBilling { latency: 1m }

const gap_minutes = 5
const retry_minutes = 3

type Small = Int where 1 <= it <= 6
type Stop = signal | kill | power_cut

// `run` starts the collector if it's down, and lets that many minutes pass. `settle` tells the
// truth about the next batch, and `reject` is about that one too.
type Step =
  | write(Small)
  | write_two(Small, Small)
  | rotate(Small)
  | toggle_billing
  | stop(Stop)
  | run(Small)
  | settle
  | reject
  | discard(Small)

type Steps = List<Step> where it.size <= 30

// The site's import reaches billing after one minute, and exits after another.
type Activity = idle | holding | importing | exiting | pausing(minutes: Int)

data Model {
  has_check: Bool,
  // Whether the collector is told the ending that the hub gives the batches that it rotates.
  has_ending: Bool,
  is_running: Bool = false,
  is_billing_down: Bool = false,
  is_in_doubt: Bool = false,
  activity: Activity = :idle,
  next: Int = 1,
  tries: Int = 0,
  discarded: Set<Int> = Set(),
  decisions: Int = 0,
  spool: Set<Int> = Set(),
  rotated: Set<Int> = Set(),
  // The hub has used these numbers for other readings, after rotating the delivered ones away.
  reused: Set<Int> = Set(),
  held: Set<Int> = Set(),
  // The minutes since each batch that this run has held arrived, or since the run began.
  ages: Map<Int, Int> = Map(),
  billed: List<Int> = [],
  skipped: List<Int> = [],
  aside: Set<Int> = Set(),
}

fn Model.write(edit self, number: Int) {
  if number < @next and @billed.has(number) and not @spool.has(number) { @reused.add(number) }
  @spool.add(number)
  if not @is_running { return }
  if number < @next {
    @aside.add(number)
  } else if not @held.has(number) and not @discarded.has(number) {
    @held.add(number)
    @ages[number] = 0
  }

  if @activity is :idle | :holding { @go_on() }
}

// This is no arrival, whatever has become of the batch. Returns false if it has no file to rotate.
fn Model.rotate(edit self, number: Int) -> Bool {
  if not @spool.swap_remove(number) { return false }
  @rotated.add(number)
  true
}

fn Model.start(edit self) {
  @is_running = true
  found = if @has_ending { @spool.union(@rotated) } else { copy @spool }
  for number in found {
    if @skipped.has(number) or @reused.has(number) { @aside.add(number) }
    if number >= @next and not @discarded.has(number) { @held.add(number) }
  }

  @ages = Map.of(@held.keys(), number => (number, 0))
  @go_on()
}

// A signal lets the command run on, but a crash ends it.
fn Model.stop(edit self, how: Stop) {
  @is_running = false
  has_command = @activity is :importing | :exiting
  if has_command and how is :signal { return }
  if has_command { @is_in_doubt = true }
  @activity = :idle
}

fn Model.move_on(edit self) {
  @held.swap_remove(@next)
  @next += 1
  @tries = 0
}

// This is the check's answer, or the operator's.
fn Model.ask_billing(edit self) {
  @is_in_doubt = false
  if @billed.has(@next) { @move_on() }
}

fn Model.go_on(edit self) {
  @activity = :idle
  if not @is_running { return }
  if @is_in_doubt and @is_billing_down {
    @activity = :pausing(retry_minutes)
    return
  }

  if @is_in_doubt { @ask_billing() }
  lowest = @held.keys().min() else return
  if lowest > @next and @ages.any((number, age) => number <= lowest and age < gap_minutes) {
    @activity = :holding
    return
  }

  for number in @next..lowest { @skipped.push(number) }
  @next = lowest
  @tries += 1
  @activity = :importing
}

fn Model.pass_minute(edit self) {
  for _, edit age in @ages { age += 1 }
  match @activity {
    :idle => {}
    :importing if @is_billing_down => {
      @is_in_doubt = @has_check
      @activity = :pausing(retry_minutes)
    }
    :importing => {
      @billed.push(@next)
      @activity = :exiting
    }
    :exiting => {
      @move_on()
      @go_on()
    }
    :holding | :pausing(1) => @go_on()
    :pausing(minutes) => @activity = :pausing(minutes - 1)
  }
}

// Returns the exit code, or none for a decision that waits, which the operator then interrupts.
fn Model.settle_or_reject(edit self, is_reject: Bool) -> Int? {
  if @tries == 0 { return 1 }
  if @activity is :importing | :exiting {
    return if is_reject or @billed.has(@next) { none } else { 1 }
  }

  if is_reject {
    @is_in_doubt = false
    @aside.add(@next)
    @move_on()
  } else {
    @ask_billing()
  }

  @decisions += 1
  @go_on()
  0
}

fn Model.discard(edit self, number: Int) -> Int {
  if number <= @next or not @held.swap_remove(number) { return 1 }
  @discarded.add(number)
  @aside.add(number)
  @ages[number] = 0
  @decisions += 1
  if @activity is :holding { @go_on() }
  0
}

fn Model.progress(self) -> Str {
  if @activity is :importing | :exiting {
    return if @tries > 1 { "resending" } else { "sending" }
  }

  if @is_in_doubt { return "in doubt" }
  if @tries > 0 { return "failing" }
  if @held.has(@next) { return "ready" }
  if @held.is_empty() { "awaited" } else { "missing" }
}

fn Model.status(self) -> (Int, Text) {
  above = @held.filter(number => number > @next)
  var held = ""
  for number in above.keys().sorted() {
    if not above.has(number - 1) {
      held.add(" {number}")
    } else if not above.has(number + 1) {
      held.add("-{number}")
    }
  }

  is_well = @is_running and @progress() is "sending" | "ready" | "missing" | "awaited"
  collector = if @is_running { "running" } else { "stopped" }
  (
    if is_well { 0 } else { 3 },
    "{collector} / {@next} {@progress()} /{if held.is_empty() { " none" } else { held }}",
  )
}

// Every number that reports.log says was skipped.
fn reported_skips() -> List<Int> {
  reports().filter(line => line.starts_with("skipped")).flat_map(line => {
    ends = line.cut(',').0.words().filter_map(word => word.to_int())
    List.filled_by(ends[ends.size - 1] - ends[0] + 1, offset => ends[0] + offset)
  })
}

fn numbers_in(folder: Path) -> Set<Int> {
  Set.of(names_in(folder).filter_map(name => name.to_int()))
}

// The site and its model, which take each step together.
type Pair { model: Model, collector: HostProcess? = none }

// The real wait is a little longer, so that no step ties with a timer that an earlier one began.
fn Pair.pass(edit self, minutes: Int) {
  wait(1m * minutes + 500ms)
  for _ in 0..minutes { @model.pass_minute() }
  expect billed() == @model.billed and reported_skips() == @model.skipped
  expect numbers_in("state/aside") == @model.aside
    and numbers_in("state/queue").has_all(@model.held)

  expect status() == @model.status()
  expect reports().count(line => line.starts_with("the operator")) == @model.decisions
}

fn Pair.decide(edit self, words: Str, exit_code: Int?) {
  process = start_decision(words)
  expect process.wait_for_exit(200ms) == exit_code
  if exit_code is none { process.signal(:int) }
  @pass(0)
}

fn Pair.settle(edit self) {
  verdict = if billed().has(@model.next) { "delivered" } else { "undelivered" }
  words = "settle {@model.next} {verdict}"
  @decide(words, @model.settle_or_reject(false))
}

fn Pair.start(edit self) {
  if @model.is_in_doubt and not @model.has_check { @settle() }

  check = if @model.has_check { "--check ask" } else { "" }
  ending = if @model.has_ending { "--rotated .1" } else { "" }
  @collector =
    start_collector("--gap-timeout {gap_minutes}m --retry-delay {retry_minutes}m {check} {ending}")
  @model.start()
}

fn Pair.stop(edit self, how: Stop) {
  running = @collector.take() else return
  match how {
    :signal => running.signal(:term)
    :kill => running.signal(:kill)
    :power_cut => power_loss()
  }

  @model.stop(how)
  @pass(2)
  if how is :signal { expect running.exit_code() == 0 }
}

fn Pair.write(edit self, number: Int) {
  @model.write(number)
  if @model.reused.has(number) {
    main_host().run_function(() => io.save("spool/batch-{number}.dat", "other readings"))
  } else {
    hub_writes([number])
  }

  @pass(0)
}

fn Pair.take_step(edit self, step: Step) {
  match step {
    :write(number) => @write(number)
    :write_two(first, second) => for number in [first, second] { @write(number) }
    :rotate(number) => if @model.rotate(number) { hub_rotates([number]) }
    :toggle_billing => {
      @model.is_billing_down = not @model.is_billing_down
      if @model.is_billing_down { write_file("down", "") } else { remove_file("down") }
    }
    :stop(how) => @stop(how)
    :run(minutes) => {
      if @collector is none { @start() }
      @pass(minutes)
    }
    :settle => @settle()
    :reject => {
      words = "reject {@model.next}"
      @decide(words, @model.settle_or_reject(true))
    }
    :discard(number) => {
      exit_code = @model.discard(number)
      @decide("discard {number}", exit_code)
    }
  }
}

fn compare(has_check: Bool, has_ending: Bool, steps: [Step]) {
  at_site(() => {
    var pair = Pair { model: Model { has_check, has_ending } }
    pair.take_step(:run(1))
    for step in steps { pair.take_step(step) }

    // Once billing is back, nothing stays held.
    if pair.model.is_billing_down { pair.take_step(:toggle_billing) }
    pair.take_step(:run(1))
    pair.pass(40)
    expect numbers_in("state/queue").is_empty()
  })
}

test "whatever the hub, billing and the operator do, the result is the model's" (
  has_check: Bool,
  has_ending: Bool,
  steps: Steps,
) {
  compare(has_check, has_ending, steps)
}

test "a failing batch, a gap and a late batch match the model through each kind of stop" {
  stop: Step = :stop(each(Stop.all))
  compare(each(false, true), each(false, true), [
    :toggle_billing,
    :write_two(1, 4),
    :rotate(1),
    :run(2),
    stop,
    :run(2),
    :toggle_billing,
    :run(each(2, 3, 4)),
    stop,
    :write(2),
    :rotate(4),
    :run(6),
    :run(4),
    stop,
    :write(3),
    :run(6),
    stop,
    :write_two(3, 5),
    :run(1),
    stop,
  ])
}

test "each decision matches the model, before and after each kind of stop" {
  stop: Step = :stop(each(Stop.all))
  decision: Step = each(:settle, :reject)
  compare(each(false, true), false, [
    :toggle_billing,
    :write_two(1, 3),
    :write_two(4, 6),
    decision,
    :discard(3),
    :run(2),
    decision,
    :write_two(2, 3),
    stop,
    decision,
    :discard(4),
    :toggle_billing,
    :run(6),
    :write(5),
    :run(3),
    :discard(6),
  ])
}

test "batches that are rotated while the collector is down match the model" {
  stop: Step = :stop(each(Stop.all))
  compare(each(false, true), each(false, true), [
    :write_two(1, 5),
    :run(3),
    :rotate(1),
    :discard(5),
    stop,
    :write_two(2, 4),
    :write(1),
    :rotate(1),
    :rotate(2),
    :rotate(5),
    :run(6),
    :rotate(4),
    :run(6),
    stop,
    :write(3),
    :rotate(3),
  ])
}
