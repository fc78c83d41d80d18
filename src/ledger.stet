// What has become of each number. This is all that the state file holds.
import json { Json }
import ./names { Number }

// A batch's number, or the one after the largest.
pub type Position = Int where it >= 0

// The numbers from first to last, including both.
pub data Gap { first: Number, last: Number } where first <= last

pub fn Gap.has(self, number: Int) -> Bool { @first <= number <= @last }

Gap is Json

Gap is Shown {
  fn text(self) -> LogLine {
    if @first == @last { "batch {@first}" } else { "batches {@first} to {@last}" }
  }
}

// How far the delivery of the next batch has got. `started` is saved before its command runs, so
// it means that billing may have the batch. After `failed`, it's only presumed not to, and after
// `undelivered`, a check or the operator has said so.
pub type Attempt = untried | started | failed | undelivered

pub type Fate = before_first | delivered | skipped | awaited

pub type Ledger {
  pub readonly first: Number,
  pub readonly next: Position,
  pub readonly attempt: Attempt,
  pub readonly skipped: List<Gap>,
  // How many of the skipped gaps have been reported. A crash can come between the two.
  pub readonly reported: Size,
  // Whether the folder has the fingerprints of what's been sent. An earlier release kept none.
  pub readonly has_fingerprints: Bool = false,
  // How many times the next batch has been started again. This tells one attempt from another.
  pub readonly retries: Int = 0,
}
  claim @first <= @next and @reported <= @skipped.size
  claim every gap in @skipped { gap.last < @next }
  claim every method { moves_on(old self, self) }
  claim every method except [record_report] { @reported == old @reported }
  claim every method except [record_undelivered] {
    if @attempt is :undelivered { old @attempt is :undelivered }
  }

pub Ledger is Json {
  is_saved = true
  omits_defaults = true
}

// The sequence never goes back, no skip is forgotten, and what became of a number never changes.
pub spec fn moves_on(before: Ledger, after: Ledger) -> Bool {
  after.next >= before.next
    and before.skipped.is_prefix_of(after.skipped)
    and every number: Number {
      if number < before.next { after.fate(number) == before.fate(number) }
    }
}

pub fn Ledger.new(first: Number) -> Ledger {
  Ledger { first, next: first, attempt: :untried, skipped: [], reported: 0, has_fingerprints: true }
}

pub fn Ledger.fate(self, number: Number) -> Fate {
  claim (result is :awaited) == (number >= @next)

  if number >= @next { return :awaited }
  if number < @first { return :before_first }
  if @skipped.any(gap => gap.has(number)) { :skipped } else { :delivered }
}

pub fn Ledger.was_sent(self, number: Number) -> Bool {
  @fate(number) is :delivered or (number == @next and @attempt is not :untried)
}

// According to this ledger, billing has no batch above this number.
pub spec fn Ledger.sent_up_to(self) -> Int {
  if @attempt is :started { @next } else { @next - 1 }
}

pub fn Ledger.start(edit self, number: Number) {
  require number == @next and @attempt is not :started
  claim @next == number and @attempt is :started
  claim if old @attempt is not :untried { @retries > old @retries }

  if @attempt is not :untried { @retries += 1 }
  @attempt = :started
}

pub fn Ledger.record_failure(edit self, number: Number) {
  require number == @next and @attempt is not :untried
  claim @next == old @next and @attempt is :failed

  @attempt = :failed
}

pub fn Ledger.record_undelivered(edit self, number: Number) {
  require number == @next and @attempt is not :untried
  claim @next == old @next and @attempt is :undelivered

  @attempt = :undelivered
}

pub fn Ledger.record_delivery(edit self, number: Number) {
  require number == @next and @attempt is not :untried
  claim @next == number + 1 and @fate(number) is :delivered

  @next = number + 1
  @attempt = :untried
  @retries = 0
}

// A batch that has been tried can't be skipped, even if its file has since been lost.
pub fn Ledger.skip(edit self, gap: Gap) {
  require gap.first == @next and @attempt is :untried
  claim @next == gap.last + 1
  claim every number: Number {
    if gap.first <= number <= gap.last { @fate(number) is :skipped }
  }

  claim @skipped == old @skipped + [gap] and @reported == old @reported

  @skipped.push(gap)
  @next = gap.last + 1
}

pub fn Ledger.unreported(self) -> Gap? {
  claim if @reported < @skipped.size { result == @skipped[@reported] } else { result is none }

  @skipped.get(@reported)
}

pub fn Ledger.record_report(edit self) {
  require @reported < @skipped.size
  claim @reported == old @reported + 1 and @skipped == old @skipped

  @reported += 1
}

pub fn Ledger.record_fingerprints(edit self) { @has_fingerprints = true }
