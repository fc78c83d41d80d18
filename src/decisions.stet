// Carries out the operator's decisions. One takes effect when it's saved in the ledger, which then
// says what's still to be done about it, so that whoever has the folder next can finish it.
import error
import ./ledger { Ledger, Ruling, Verdict }
import ./names { Number }
import ./store { Store }

// This also takes a batch that keeps failing, which the operator may have imported by hand.
pub fn settle(state_folder: Path, number: Number, verdict: Verdict) {
  claim if succeeds { Store.save returned _ }

  state = Store.open(state_folder)
  var record = state.load() else fail error.other("{state_folder.display()} has no state file")
  finish(edit record, state)
  if not record.is_waiting_on(number) {
    fail error.other("batch {number} is neither in doubt nor failing")
  }

  record.decide(Ruling { number, effect: :settled(verdict) })
  finish(edit record, state)
}

// Saves the latest decision and does all that it calls for, when there's no collector to.
fn finish(edit record: Ledger, state: Store) {
  ruling = record.unfinished() else return

  // Even one that was loaded is saved, since whoever wrote it may have died before it was durable.
  state.save(record)
  while record.unfinished() is not none {
    do_duty(edit record, state) catch e {
      fail error.other("the decision on batch {ruling.number} is saved, but isn't finished: {e}")
    }

    state.save(record)
  }
}

// Does the next thing that the latest decision calls for. Save the ledger before this, and after.
pub fn do_duty(edit record: Ledger, state: Store) {
  // A decision is marked as reported only after its own line has been written.
  claim before Ledger.record_duty(marked) {
    marked.ruling is some(ruling)
      and last Store.report(_, line) returned _
      and line == line_for(ruling)
  }

  ruling = record.unfinished() else return
  state.report(line_for(ruling))
  record.record_duty()
}

fn line_for(ruling: Ruling) -> LogLine {
  match ruling.effect {
    :settled(verdict) => "the operator settled batch {ruling.number} as {verdict.name}"
  }
}
