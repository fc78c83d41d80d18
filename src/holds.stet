// Tells the operator about whatever holds a batch until they act, once in each run.
import tasks
import ./names { Number }
import ./report_log
import ./store { Store }

pub type Hold = in_doubt(Number) | too_far_ahead(Number)

fn line_for(hold: Hold) -> LogLine {
  match hold {
    :in_doubt(number) => "batch {number} is in doubt, so deliveries are on hold until it's settled"
    :too_far_ahead(number) => "batch {number} is too far ahead, so it stays held"
  }
}

pub type Holds { known: Set<Hold>, unreported: List<Hold> }

pub fn Holds.new() -> Holds { Holds { known: Set(), unreported: [] } }

pub fn Holds.has_unreported(self) -> Bool { not @unreported.is_empty() }

pub fn Holds.report(edit self, hold: Hold, state: Store) {
  if @known.has(hold) { return }
  @known.add(hold)
  @unreported.push(hold)
  @catch_up(state)
}

// The operator has acted on this batch, so if it's held again, that's news.
pub fn Holds.forget(edit self, number: Number) {
  @known.retain(hold => not is_about(hold, number))
  @unreported.retain(hold => not is_about(hold, number))
}

fn is_about(hold: Hold, number: Number) -> Bool {
  match hold {
    :in_doubt(held) | :too_far_ahead(held) => held == number
  }
}

// A report that can't be written mustn't stop the collecting, so it's left for the next call.
pub fn Holds.catch_up(edit self, state: Store) {
  while @unreported.first() is some(hold) {
    tasks.uncanceled(forever, () => report_log.write(state, line_for(hold))) catch e {
      return Log.line("that can't be added to reports.log yet: {e}")
    }

    _ = @unreported.remove(0)
  }
}
