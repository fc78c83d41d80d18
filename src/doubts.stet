// A batch is in doubt if its command was started and no result was recorded. Only billing knows
// what happened, so the operator asks there and passes on the answer.
import error
import ./names { Number }
import ./store { Store }

pub type Verdict = delivered | undelivered

// This also takes a batch that keeps failing, which the operator may have imported by hand.
pub fn settle(state_folder: Path, number: Number, verdict: Verdict) {
  opened = Store.open(state_folder)
  var ledger = opened.load() else fail error.other("{state_folder.display()} has no state file")
  if ledger.next != number or ledger.attempt is :untried {
    fail error.other("batch {number} is neither in doubt nor failing")
  }

  match verdict {
    :delivered => ledger.record_delivery(number)
    :undelivered => ledger.record_failure()
  }

  opened.save(ledger)
  opened.report("the operator settled batch {number} as {verdict.name}")
}
