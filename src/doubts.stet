// A batch is in doubt if its command was started and no result was recorded. Only billing knows
// what happened, so the operator asks there and passes on the answer.
import error
import ./ledger { moves_on }
import ./names { Number }
import ./store { Store }

pub type Verdict = delivered | undelivered

// This also takes a batch that keeps failing, which the operator may have imported by hand.
pub fn settle(state_folder: Path, number: Number, verdict: Verdict) {
  // Only the batch that has been tried is settled, and just as the operator says.
  claim before Store.save(_, saved) {
    last Store.load returned some(found)
      and found.next == number
      and found.attempt is not :untried
      and match verdict {
        :delivered => saved.next == number + 1
          and saved.attempt is :untried
          and saved.fate(number) is :delivered
        :undelivered => saved.next == number and saved.attempt is :undelivered
      }
  }

  // No earlier batch's fate changes, and a skip that's owed a report is still owed one.
  claim before Store.save(_, saved) {
    last Store.load returned some(found)
      and moves_on(found, saved)
      and saved.skipped == found.skipped
      and saved.reported == found.reported
  }

  // Such a batch is never refused, and success means that the answer has been saved.
  claim after Store.load returned found {
    found?.next != number or found?.attempt == :untried or Store.save called
  }

  claim if succeeds { Store.save returned _ }

  opened = Store.open(state_folder)
  var record = opened.load() else fail error.other("{state_folder.display()} has no state file")
  if record.next != number or record.attempt is :untried {
    fail error.other("batch {number} is neither in doubt nor failing")
  }

  match verdict {
    :delivered => record.record_delivery(number)
    :undelivered => record.record_undelivered(number)
  }

  opened.save(record)
  opened.report("the operator settled batch {number} as {verdict.name}")
}
