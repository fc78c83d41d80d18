// Says how far the sequence has got, and why it's waiting.
import ./ledger { Ledger, Position }
import ./names { Number }
import ./presence { Sighting }
import ./queue
import ./state_file

// The state of the next batch.
table Progress | words: Str    | needs_attention: Bool {
  sending      | "sending"     | false
  resending    | "resending"   | true
  in_doubt     | "in doubt"    | true
  failing      | "failing"     | true
  stalled      | "stalled"     | true
  ready        | "ready"       | false
  unskippable  | "unskippable" | true
  missing      | "missing"     | false
  awaited      | "awaited"     | false
}

pub type Status {
  is_running: Bool,
  is_stalled: Bool,
  next: Position,
  progress: Progress,
  held: List<Number>,
}

pub fn Status.read(top: Path) -> Status {
  claim never uses files except [files.read]

  loop {
    queued = queue.numbers_in(top)
    record = state_file.peek(top)
    collector = presence.look(top)

    // A command that has ended since the ledger was read would look like a doubt.
    if record.attempt is not :started or state_file.peek(top) == record {
      return Status.of(record, queued.filter(number => not record.is_moving(number)), collector)
    }
  }
}

fn Status.of(record: Ledger, queued: [Number], collector: Sighting?) -> Status {
  // Monitoring hears of a stopped or a stalled collector, and of a batch that's been tried and is
  // waiting.
  claim if collector is none
      or collector?.is_stalled == true
      or (record.attempt is not :untried and collector?.is_sending == false) {
    result.needs_attention()
  }

  held = queued.filter(number => number > record.next).sorted()
  is_stalled = collector?.is_stalled == true
  is_ready = queued.any(number => number == record.next)
  progress: Progress = match record.attempt {
    :started if collector?.is_sending != true => :in_doubt
    :started => if record.retries == 0 { :sending } else { :resending }
    :failed | :undelivered => :failing
    :untried if not is_ready and is_too_far(held, record.next, collector) => :unskippable
    :untried if is_stalled => :stalled
    :untried if is_ready => :ready
    :untried => if held.is_empty() { :awaited } else { :missing }
  }

  Status { is_running: collector is not none, is_stalled, next: record.next, progress, held }
}

// Whether the running collector's `--max-skip` forbids skipping to the lowest batch that's held.
fn is_too_far(held: [Number], next: Position, collector: Sighting?) -> Bool {
  held.first() is some(lowest) and collector is some(running) and lowest - next > running.max_skip
}

pub fn Status.needs_attention(self) -> Bool {
  not @is_running or @is_stalled or @progress.needs_attention
}

pub fn Status.lines(self) -> List<Text> {
  [
    "collector: {if @is_running { "running" } else { "stopped" }}",
    "next: {@next} {@progress.words}",
    "held: {if @held.is_empty() { "none" } else { as_ranges(@held) }}",
  ]
}

fn as_ranges(sorted: [Number]) -> Text {
  var ranges = List<(Number, Number)>()
  for number in sorted {
    if edit ranges.last() is some(range) and range.1 + 1 == number {
      range.1 = number
    } else {
      ranges.push((number, number))
    }
  }

  ranges.map(((first, last)) => if first == last { "{first}" } else { "{first}-{last}" }).join(" ")
}
