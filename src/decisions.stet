// Judges and carries out the operator's decisions. One takes effect when it's saved in the ledger,
// which then says what's still to be done about it, so that whoever has the folder next can finish.
import error
import io
import system
import tasks
import ./aside
import ./hashes
import ./ledger { Effect, Ledger, Ruling }
import ./names { Number }
import ./presence
import ./queue
import ./report_log
import ./requests { Answer, Choice, Decision, Posted }
import ./state_file
import ./store { Store }

const poll_interval = 20ms

// After this long, the operator is told that the decision is waiting.
const quiet_time = 2s

// Gives a decision, and waits for it to be judged, by the collector or else by this process.
pub fn give(top: Path, number: Number, choice: Choice) -> Answer {
  // `undelivered` names the latest attempt, and goes on only if that attempt is then seen to be
  // over.
  claim before requests.post(_, decision) {
    last state_file.peek returned found
      and decision == Decision { number, choice, retries: found.retries }
      and if choice == :settle(:undelivered) {
        found.is_waiting_on(number)
          and after state_file.peek returned _ { presence.is_attempt_running returned false }
      }
  }

  record = state_file.peek(top)
  decision = Decision { number, choice, retries: record.retries }

  // Only the judge looks at the queue, since a collector may be copying the batch just now.
  if refusal(record, decision, is_queued: true) is some(reason) { return :refused(reason) }
  if presence.is_attempt_running(top) and choice == :settle(:undelivered) {
    return :refused("a command is still running, so `undelivered` can't speak for its attempt")
  }

  posted = requests.post(top, decision)
  answer = await_answer(top, posted) catch e {
    posted.remove()
    fail e
  }

  posted.remove()
  answer
}

fn await_answer(top: Path, posted: Posted) -> Answer {
  var tell_at = Clock.monotonic() + quiet_time
  loop {
    if Store.open_if_free(top) is some(state) { stand_in(state, posted) }
    if posted.answer() is some(answer) { return answer }
    if Clock.monotonic() >= tell_at {
      Log.line("waiting for the collector, or for a command to end")
      tell_at = Clock.monotonic() + forever
    }

    _ = tasks.sleep(poll_interval)
  }
}

// Does a collector's part when there's none, until this request has its answer.
fn stand_in(state: Store, posted: Posted) {
  // The ledger changes only by a ruling, or by a duty that's been done.
  claim before Ledger.decide(_, ruling) { last next_ruling returned some(due) and due == ruling }
  claim never uses Ledger.record_duty except [do_duty]

  // No earlier batch's fate changes, and a skip that's owed a report is still owed one.
  claim before state_file.save(_, saved) {
    last state_file.load returned some(found)
      and ledger.moves_on(found, saved)
      and saved.skipped == found.skipped
      and saved.reported == found.reported
  }

  // Nobody is told of a decision until it's been saved.
  claim before acknowledge(told, _) {
    (last state_file.load returned some(found) and told == found)
      or (last state_file.save(_, saved) returned _ and told == saved)
  }

  if posted.answer() is not none { return }
  var record =
    state_file.load(state) else fail error.other("{state.top.display()} has no state file")
  loop {
    finish(edit record, state, posted)
    acknowledge(record, state)
    if posted.answer() is not none { return }
    record.decide(next_ruling(record, state, is_busy: false) else return)
  }
}

// Saves the latest decision, and does all that it calls for.
fn finish(edit record: Ledger, state: Store, posted: Posted) {
  claim if succeeds { record.duty is none }
  claim before do_duty(due, _) { last state_file.save(_, saved) returned _ and saved == due }
  claim before state_file.save(_, saved) { ledger.differs_only_in_duty(saved, old record) }
  claim if succeeds and old record.duty is not none {
    last state_file.save(_, saved) returned _ and saved == record
  }

  ruling = record.unfinished() else return

  // Even one that was loaded is saved, since whoever wrote it may have died before it was durable.
  state_file.save(state, record)
  while record.duty is not none {
    do_duty(edit record, state) catch e {
      which = if ruling.request == posted.name { "this" } else { "an earlier" }
      fail error.other("{system.unquoted_line(which)} decision is saved, but isn't finished: {e}")
    }

    state_file.save(state, record)
  }
}

// Says why a decision doesn't apply.
fn refusal(record: Ledger, decision: Decision, is_queued: Bool) -> Text? {
  claim (result is none) == applies(record, decision, is_queued)

  number = decision.number
  if decision.choice is :discard {
    if number > record.next and is_queued { return none }
    return "batch {number} isn't held above the next, which is {record.next}"
  }

  if not record.is_waiting_on(number) { return "batch {number} is neither in doubt nor failing" }
  if decision.choice == :settle(:undelivered) and decision.retries != record.retries {
    return "batch {number} has been sent again, so `undelivered` can't speak for that attempt"
  }

  none
}

// `settle` also takes a batch that keeps failing, which the operator may have imported by hand.
spec fn applies(record: Ledger, decision: Decision, is_queued: Bool) -> Bool {
  is_tried = decision.number == record.next and record.attempt is not :untried
  match decision.choice {
    :settle(:delivered) | :reject => is_tried
    :settle(:undelivered) => is_tried and decision.retries == record.retries
    :discard => decision.number > record.next and is_queued
  }
}

// Tells the maker of the latest decision that it's done, even if another process began it. Call
// this before each `next_ruling`, which would otherwise judge that decision a second time.
pub fn acknowledge(record: Ledger, state: Store) {
  proved require record.duty is none
  claim before requests.Request.answer(request, _, _) { record.ruling?.request == request.name }

  ruling = record.ruling else return
  requests.find(state, ruling.request)?.answer(state, :done)
}

// Returns the oldest waiting decision that can take effect now, and refuses those before it that
// don't apply. `is_busy` says that something of a command or a check may still be running.
pub fn next_ruling(record: Ledger, state: Store, is_busy: Bool) -> Ruling? {
  // A ruling is just what somebody who's still waiting has asked for, and it applies.
  claim if succeeds and result is some(ruling) {
    last requests.waiting returned found and any request in found {
      ruling.request == request.name
        and ruling.number == request.decision.number
        and applies(record, request.decision, true)
        and is_effect_of(ruling.effect, request.decision.choice, record)
    }
  }

  claim if succeeds and is_busy and result is some(ruling) { ruling.effect is :discarded(_, _) }
  claim before requests.Request.answer(_, _, answer) { answer is :refused(_) }

  for request in requests.waiting(state) {
    decision = request.decision
    is_queued = io.exists(queue.file(state, decision.number))
    if refusal(record, decision, is_queued) is some(reason) {
      request.answer(state, :refused(reason))
      continue
    }

    if is_busy and decision.choice is not :discard { continue }

    // Nothing has changed yet, so a failure here needn't hold up the deliveries.
    effect = effect_of(decision, is_queued, record, state) catch e {
      if tasks.is_canceled() { fail e }
      request.answer(state, :refused("batch {decision.number} can't be set aside: {e}"))
      continue
    }

    return Ruling { request: request.name, number: decision.number, effect }
  }

  none
}

fn effect_of(decision: Decision, is_queued: Bool, record: Ledger, state: Store) -> Effect {
  number = decision.number
  match decision.choice {
    :settle(verdict) => :settled(verdict)
    :reject => :rejected(
      record.attempt is :started,
      if is_queued { aside.free_name(state, number) } else { none },
    )
    :discard => :discarded(hashes.of_copy(state, number), aside.free_name(state, number))
  }
}

spec fn is_effect_of(effect: Effect, choice: Choice, record: Ledger) -> Bool {
  match effect {
    :settled(verdict) => choice == :settle(verdict)
    :rejected(was_in_doubt, _) => choice is :reject and was_in_doubt == (record.attempt is :started)
    :discarded(_, _) => choice is :discard
  }
}

// Does the next thing that the latest decision calls for. Save the ledger before this, and after.
pub fn do_duty(edit record: Ledger, state: Store) {
  claim ledger.differs_only_in_duty(record, old record)

  // A duty is ticked off only once this decision's own copy has moved, or its line has been
  // written.
  claim before Ledger.record_duty(marked) {
    marked.ruling is some(ruling)
      and if marked.duty == :move_copy {
        last aside.move_from_queue(_, number, name) returned _
          and number == ruling.number
          and ruling.aside_name() == name
      } else {
        last report_log.write(_, line) returned _ and line == line_for(ruling, state)
      }
  }

  ruling = record.unfinished() else return
  match (record.duty, ruling.aside_name()) {
    (some(:move_copy), some(name)) => aside.move_from_queue(state, ruling.number, name)
    else => report_log.write(state, line_for(ruling, state))
  }

  record.record_duty()
}

fn line_for(ruling: Ruling, state: Store) -> LogLine {
  number = ruling.number
  place: LogLine = match ruling.aside_name() {
    some(name) => "which is set aside as {aside.file(state, name).display()}"
    none => "whose copy had been lost"
  }

  match ruling.effect {
    :settled(verdict) => "the operator settled batch {number} as {verdict.name}"
    :rejected(false, _) => "the operator rejected batch {number}, {place}"
    :rejected(true, _) => "the operator rejected batch {number}, {place} (billing may have it)"
    :discarded(_, _) => "the operator discarded batch {number}, {place}"
  }
}
