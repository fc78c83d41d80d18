// What has become of each number. This is all that the state file holds.
import json { Json }
import ./names { Number }

// A batch's number, or the one after the largest.
pub type Position = Int where it >= 0

// The numbers from first to last, including both.
pub data Gap { first: Number, last: Number } where first <= last

pub fn Gap.has(self, number: Int) -> Bool { @first <= number <= @last }

Gap is Json

Gap is Shown {
  fn text(self) -> LogLine {
    if @first == @last { "batch {@first}" } else { "batches {@first} to {@last}" }
  }
}

// How far the delivery of the next batch has got. `started` is saved before its command runs, so
// it means that billing may have the batch. After `failed`, it's only presumed not to, and after
// `undelivered`, a check or the operator has said so.
pub type Attempt = untried | started | failed | undelivered

pub type Fate = before_first | delivered | skipped | rejected | awaited

// Whether billing has a batch.
pub type Verdict = delivered | undelivered

// What a decision of the operator's does to its batch. `aside_name` is for its copy, in aside/.
pub type Effect =
  | settled(Verdict)
  | rejected(was_in_doubt: Bool, aside_name: Text?)
  | discarded(hash: Text, aside_name: Text)

// Bytes that are never to be queued under this number again.
pub data Discard { number: Number, hash: Text }

pub Discard is Json { hash as "fingerprint" }

// A decision that has been accepted, and the name of the request that brought it.
pub data Ruling { request: Text, number: Number, effect: Effect }

pub fn Ruling.aside_name(self) -> Text? {
  match @effect {
    :settled(_) => none
    :rejected(_, name) => name
    :discarded(_, name) => name
  }
}

// What's to be done, in order, once a decision has been saved.
pub type Duty = move_copy | report

pub type Ledger {
  pub readonly first: Number,
  pub readonly next: Position,
  pub readonly attempt: Attempt,
  pub readonly skipped: List<Gap>,
  // How many of the skipped gaps have been reported. A crash can come between the two.
  pub readonly reported: Size,
  // Whether the folder has the hashes of what's been sent. An earlier release kept none.
  pub readonly has_hashes: Bool = false,
  // How many times the next batch has been started again. This tells one attempt from another.
  pub readonly retries: Int = 0,
  pub readonly rejected: List<Number> = [],
  pub readonly discarded: List<Discard> = [],
  // The latest decision, and the next thing that it calls for. A crash can come before that's done.
  pub readonly ruling: Ruling? = none,
  pub readonly duty: Duty? = none,
}
  claim @first <= @next and @reported <= @skipped.size
  claim every gap in @skipped { gap.last < @next }
  claim every number in @rejected { number < @next }
  claim every method { moves_on(old self, self) }
  claim every method except [record_report] { @reported == old @reported }
  claim every method except [record_undelivered, decide] {
    if @attempt is :undelivered { old @attempt is :undelivered }
  }
  // So no two attempts at a batch have the same count.
  claim every method { @next > old @next or @retries >= old @retries }
  claim @duty is none or @ruling is not none
  claim @duty != :move_copy or @ruling?.effect is some(:rejected(_, some(_)) | :discarded(_, _))
  claim every method except [decide] { @ruling == old @ruling }
  claim every method except [decide, record_duty] { @duty == old @duty }

pub Ledger is Json {
  is_saved = true
  omits_defaults = true
  has_hashes as "has_fingerprints"
}

// The sequence never goes back, no skip or discard is forgotten, and what became of a number never
// changes.
pub spec fn moves_on(before: Ledger, after: Ledger) -> Bool {
  after.next >= before.next
    and before.skipped.is_prefix_of(after.skipped)
    and before.discarded.is_prefix_of(after.discarded)
    and every number: Number {
      if number < before.next { after.fate(number) == before.fate(number) }
    }
}

pub spec fn differs_only_in_duty(one: Ledger, other: Ledger) -> Bool {
  identical(one, Ledger { ..other, duty: one.duty })
}

pub fn Ledger.new(first: Number) -> Ledger {
  Ledger { first, next: first, attempt: :untried, skipped: [], reported: 0, has_hashes: true }
}

pub fn Ledger.fate(self, number: Number) -> Fate {
  claim (result is :awaited) == (number >= @next)

  if number >= @next { return :awaited }
  if number < @first { return :before_first }
  if @rejected.has(number) { return :rejected }
  if @skipped.any(gap => gap.has(number)) { :skipped } else { :delivered }
}

pub fn Ledger.was_sent(self, number: Number) -> Bool {
  @fate(number) is :delivered or @is_waiting_on(number)
}

// Whether this batch is next, and has been tried.
pub fn Ledger.is_waiting_on(self, number: Number) -> Bool {
  number == @next and @attempt is not :untried
}

// According to this ledger, billing has no batch above this number.
pub spec fn Ledger.sent_up_to(self) -> Int {
  if @attempt is :started { @next } else { @next - 1 }
}

pub fn Ledger.start(edit self, number: Number) {
  require number == @next and @attempt is not :started
  claim @next == number and @attempt is :started
  claim if old @attempt is not :untried { @retries > old @retries }

  if @attempt is not :untried { @retries += 1 }
  @attempt = :started
}

pub fn Ledger.record_failure(edit self, number: Number) {
  require number == @next and @attempt is not :untried
  claim @next == old @next and @attempt is :failed

  @attempt = :failed
}

pub fn Ledger.record_undelivered(edit self, number: Number) {
  require number == @next and @attempt is not :untried
  claim @next == old @next and @attempt is :undelivered

  @attempt = :undelivered
}

pub fn Ledger.record_delivery(edit self, number: Number) {
  require number == @next and @attempt is not :untried
  claim @next == number + 1 and @fate(number) is :delivered

  @move_past(number)
}

fn Ledger.move_past(edit self, number: Number) {
  proved require number == @next

  @next = number + 1
  @attempt = :untried
  @retries = 0
}

// A batch that has been tried can't be skipped, even if its file has since been lost.
pub fn Ledger.skip(edit self, gap: Gap) {
  require gap.first == @next and @attempt is :untried
  claim @next == gap.last + 1
  claim every number: Number {
    if gap.first <= number <= gap.last { @fate(number) is :skipped }
  }

  claim @skipped == old @skipped + [gap] and @reported == old @reported

  @skipped.push(gap)
  @next = gap.last + 1
}

pub fn Ledger.unreported(self) -> Gap? {
  claim if @reported < @skipped.size { result == @skipped[@reported] } else { result is none }

  @skipped.get(@reported)
}

pub fn Ledger.record_report(edit self) {
  require @reported < @skipped.size
  claim @reported == old @reported + 1 and @skipped == old @skipped

  @reported += 1
}

pub fn Ledger.record_hashes(edit self) { @has_hashes = true }

pub fn Ledger.unfinished(self) -> Ruling? {
  claim (result is none) == (@duty is none)

  if @duty is none { none } else { @ruling }
}

// Whether this number's copy is on its way from the queue to aside/.
pub fn Ledger.is_moving(self, number: Number) -> Bool {
  @duty == :move_copy and @ruling?.number == number
}

// Only the batch that has been tried is settled or rejected, and only a later one is discarded.
pub spec fn Ledger.allows(self, ruling: Ruling) -> Bool {
  if ruling.effect is :discarded(_, _) {
    ruling.number > @next
  } else {
    @is_waiting_on(ruling.number)
  }
}

pub fn Ledger.decide(edit self, take ruling: Ruling) {
  proved require @allows(ruling)

  // No decision takes the place of one that's still owed its line, and each is owed one.
  proved require @duty is none
  claim @ruling == ruling and @duty is not none
  claim (@duty == :move_copy) == (ruling.aside_name() is not none)

  // It does just what the operator says.
  claim @skipped == old @skipped
  claim match ruling.effect {
    :settled(:delivered) =>
      @next == ruling.number + 1 and @attempt is :untried and @fate(ruling.number) is :delivered
    :settled(:undelivered) => @next == ruling.number and @attempt is :undelivered
    :rejected(_, _) =>
      @next == ruling.number + 1 and @attempt is :untried and @fate(ruling.number) is :rejected
    :discarded(hash, _) => @discarded.has(Discard { number: ruling.number, hash })
      and @next == old @next
      and @attempt == old @attempt
  }

  match ruling.effect {
    :settled(:delivered) => @move_past(ruling.number)
    :settled(:undelivered) => @attempt = :undelivered
    :rejected(_, _) => {
      @move_past(ruling.number)
      @rejected.push(ruling.number)
    }
    :discarded(hash, _) => @discarded.push(Discard { number: ruling.number, hash })
  }

  @duty = if ruling.aside_name() is none { :report } else { :move_copy }
  @ruling = ruling
}

pub fn Ledger.record_duty(edit self) {
  claim differs_only_in_duty(self, old self)
  claim if @duty is none { old @duty != :move_copy }

  @duty = if @duty == :move_copy { :report } else { none }
}
