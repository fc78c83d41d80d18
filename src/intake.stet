// Copies finished batches out of the spool at once, so that the hub may rotate them away while they
// wait for their turn. The spool itself is never changed.
import io
import system
import tasks
import unix
import ./aside
import ./gaps { Arrivals }
import ./hashes
import ./ledger { Discard, Ledger }
import ./names { Naming, Number }
import ./queue
import ./spool { BatchFile, Spool }
import ./store { Store }
import ./trust { Trust }

// A batch's hash outlasts its file while the next number is at most this far above it.
const hash_window = 10_000

pub type Intake {
  spool: Spool,
  // The awaited numbers that mustn't be skipped: those in the queue, and those in the spool that
  // couldn't be copied yet.
  pub readonly arrived: Set<Number> = Set(),
  // When each joined them, or was discarded. So a late or a repeated file isn't an arrival.
  pub readonly arrivals: Arrivals = Arrivals.new(),
  // The files in the spool that have been dealt with, as they were then.
  examined: Map<Text, io.Stat> = Map(),
  // Those that have to be tried again.
  unread: Set<Text> = Set(),
  // Those that may be the files that delivered batches came from, until they've been read.
  maybe_sent: Set<Text> = Set(),
  // Those that have been found to hold discarded bytes, so they don't count as batches.
  discarded: Set<Text> = Set(),
  // The rotated ones that the start found beside a final name of the same number, until that has
  // had its chance to be copied.
  outranked: Set<Text> = Set(),
  // With a rotated ending, a file can come back under a second name. So for each number in the
  // spool, these are the files that have been dealt with, under whichever name.
  seen: Map<Number, List<io.Stat>> = Map(),
  // And these numbers had a file with a final name that couldn't be read, so `seen` may lack it.
  missed: Set<Number> = Set(),
  trust: Trust = Trust.of_nothing(),
  has_scanned: Bool = false,
}

pub fn Intake.new(path: Path, naming: Naming) -> Intake { Intake { spool: Spool { path, naming } } }

pub fn Intake.has_unread(self) -> Bool { not @unread.is_empty() }

// Removes the copy of a delivered batch. A file with its number that has yet to be read may be the
// same batch.
pub fn Intake.release(edit self, delivered: Number, state: Store) {
  claim before queue.remove(_, number) { number == delivered }

  @arrived.swap_remove(delivered)
  @maybe_sent.extend(@unread.filter(name => @spool.naming.number_of(name) == delivered).keys())
  queue.remove(state, delivered)
}

// A number that has just been discarded gets a whole timeout before it's skipped.
pub fn Intake.note_discard(edit self, number: Number) { @arrivals.note(number, Clock.monotonic()) }

fn Intake.outranked_among(self, names: Set<Text>) -> Set<Text> {
  finals = Set.of(names.filter_map(name => @spool.naming.final_number_of(name)))
  names.filter(name => {
    not @spool.naming.is_final(name)
      and @spool.naming.number_of(name) is some(number)
      and finals.has(number)
  })
}

// Whether a file with this number has been found, and none has been copied.
pub fn Intake.awaits_copy(self, number: Number, state: Store) -> Bool {
  @arrived.has(number) and not (io.exists(queue.file(state, number)) catch _ { false })
}

// Call this at an old state folder's first start, before anything else.
pub fn Intake.trust_spool(edit self, state: Store, record: Ledger) {
  proved require not record.has_hashes

  @trust = Trust.of_spool(@spool, state, record)
}

// Works out afresh what has arrived, from the queue and the spool.
pub fn Intake.scan(edit self, state: Store, record: Ledger) {
  claim before queue.remove(_, number) { record.fate(number) is :delivered }

  // Whatever a listing lacks, the files of the latest 10,000 numbers can still be checked.
  claim before hashes.forget(_, number) { record.next - number > 10_000 }

  folder = @spool.open()
  listing = @spool.list(folder)
  listed = listing.names
  queued = queue.numbers(state)
  known = replace(edit @arrived, Set.of(queued.filter(number => number >= record.next)))
  @examined.retain((name, _) => listed.has(name))
  @unread = @unread.intersection(listed)
  @maybe_sent = @maybe_sent.intersection(listed)
  @discarded = @discarded.intersection(listed)
  @outranked = @outranked.intersection(listed)
  if not @has_scanned and @spool.naming.rotated is not none {
    @outranked = @outranked_among(listed)
  }

  // A number's first copy is the one that's delivered, so its outranked files go last.
  for file in listing.files.sorted_by(file => (file.number, @outranked.has(file.name))) {
    BatchFile { number, name } = file
    if @outranked.has(name) and @awaits_copy(number, state) { continue }
    @outranked.swap_remove(name)

    // Delivered batches stay in the spool until they're rotated, so a start expects to find some.
    if not @has_scanned and record.fate(number) is :delivered { @maybe_sent.add(name) }

    found = folder.stat(name) catch _ { none }  // The next scan will look again.
    is_examined = @examined.get(name) is some(stat) and (found is none or found == stat)
    lacks_copy = @is_wanted(name, number, record) and not @arrived.has(number)
    if not is_examined or lacks_copy or @unread.has(name) { @collect(name, number, state, record) }
  }

  @has_scanned = true
  @arrivals.drop_below(record.next)
  now = Clock.monotonic()
  for number in @arrived.difference(known) { @arrivals.note(number, now) }

  // A crash, too, can come between recording a delivery and removing its copy.
  for number in queued {
    if record.fate(number) is :delivered { @release(number, state) }
  }

  // Once a batch has left the spool, a file that brings its number back in this run is a new one.
  present = listing.numbers
  @seen.retain((number, _) => present.has(number))
  @missed = @missed.intersection(present)
  for number in hashes.numbers(state) {
    if record.next - number > hash_window and not present.has(number) {
      hashes.forget(state, number)
    }
  }

  aside.finish_reports(state) catch e {
    if not tasks.is_canceled() {
      Log.line("a batch that's set aside can't be reported yet: {e}")
    }
  }
}

// Acts on a change in the spool.
pub fn Intake.notice(edit self, change: unix.Change, state: Store, record: Ledger) {
  if change.kind is :events_lost { return @scan(state, record) }

  name = system.decode_file_name(change.name)
  number = @spool.naming.number_of(name) else return
  if change.kind is :moved_here or (change.kind is :closed_after_write and @unread.has(name)) {
    // Only a scan takes a number's files in order.
    if @outranked.any(other => @spool.naming.number_of(other) == number) {
      return @scan(state, record)
    }

    is_known = @arrived.has(number)
    @collect(name, number, state, record)
    if not is_known and @arrived.has(number) { @arrivals.note(number, Clock.monotonic()) }
  }
}

// One file that can't be read mustn't keep the others from being copied, so this never fails.
fn Intake.collect(edit self, name: Str, number: Number, state: Store, record: Ledger) {
  proved require @spool.naming.number_of(name) == number

  @unread.swap_remove(name)
  @discarded.swap_remove(name)
  may_be_sent = @maybe_sent.swap_remove(name)
  @examine(name, number, may_be_sent, state, record) catch e {
    if @spool.naming.is_final(name) { @missed.add(number) }
    match @spool.explain(name, e) {
      :not_a_file => return Log.line("{name} isn't a regular file, so it's ignored")
      :gone => return Log.line("{name} was rotated away before it could be read")
      // This can't wait for news of the rename, since a skip may come first.
      :rotated_to(rotated) => return @collect(rotated, number, state, record)
      :obstacle => if not tasks.is_canceled() { Log.line("{name} can't be collected yet: {e}") }
    }

    @unread.add(name)
    if may_be_sent { @maybe_sent.add(name) }
  }

  if @is_wanted(name, number, record) { @arrived.add(number) }
}

fn Intake.is_wanted(self, name: Str, number: Number, record: Ledger) -> Bool {
  record.fate(number) is :awaited and not @discarded.has(name)
}

fn Intake.has_seen(self, number: Number, stat: io.Stat) -> Bool {
  @seen.get(number) is some(stats) and stats.has(stat)
}

// Whether this may be a delivered batch's own file, rotated before this run could read it.
fn Intake.may_be_missed(self, name: Str, number: Number, record: Ledger) -> Bool {
  @missed.has(number) and not @spool.naming.is_final(name) and record.fate(number) is :delivered
}

fn Intake.examine(
  edit self,
  name: Str,
  number: Number,
  may_be_sent: Bool,
  state: Store,
  record: Ledger,
) {
  // Only a file with a batch's name is read, and it's copied under the number in that name.
  proved require @spool.naming.number_of(name) == number
  claim before copy_out(batch, copied, _, _, _, _) {
    copied == number
      and any io.Folder.open(_, path) returned opened { path == name and opened == batch }
  }

  claim before copy_out(_, _, _, _, _, _) {
    last io.Folder.is_open_for_writing(_, name) returned is_open and is_open != true
  }

  claim before copy_out(batch, _, is_discarded, _, _, _) {
    last was_discarded(checked, checked_as, _) returned answer
      and checked == batch
      and checked_as == number
      and is_discarded == answer
  }

  // A file that's new to this run is copied, unless it has the hash of the batch that was
  // sent. One with a new name isn't new if the run has dealt with it under another.
  claim if succeeds and not (old @examined).has(name) {
    copy_out returned _
      or (last hashes.compare(_, compared, _) returned :same and compared == number)
      or (number < record.next
        and any io.File.stat(_) returned stat { (old self).has_seen(number, stat) })
  }

  folder = @spool.open()
  batch = folder.open(name)
  if folder.is_open_for_writing(name) == true { fail batch.error(:busy) }

  // A scan may find a file before its rename is reported. That isn't a second arrival.
  stat = batch.stat()
  if record.fate(number) is not :awaited and @examined.get(name) == stat { return }

  // Nor is a rotation.
  if record.fate(number) is not :awaited and @has_seen(number, stat) {
    @examined[name] = stat
    return
  }

  // Nor is the file that a delivered copy was made from.
  needs_check = may_be_sent or @may_be_missed(name, number, record)
  if needs_check { @trust.catch_up(number, batch, stat, state) }
  comparison = if needs_check { hashes.compare(state, number, batch) } else { :different }
  if comparison is not :same {
    is_unchecked = comparison is :unknown
    is_discarded = was_discarded(batch, number, record)
    if is_discarded { @discarded.add(name) }
    copy_out(batch, number, is_discarded, is_unchecked, state, record)
  }

  @examined[name] = stat
  if @spool.naming.rotated is not none { @seen.get_or_insert(number, []).push_unique(stat) }
}

fn was_discarded(batch: io.File, number: Number, record: Ledger) -> Bool {
  claim if succeeds and not result {
    every discard in record.discarded {
      discard.number != number
        or (last hashes.of_bytes(hashed) returned found
          and hashed == batch
          and found != discard.hash)
    }
  }

  record.discarded.any(discard => discard.number == number)
    and record.discarded.has(Discard { number, hash: hashes.of_bytes(batch) })
}

fn copy_out(
  batch: io.File,
  number: Number,
  is_discarded: Bool,
  is_unchecked: Bool,
  state: Store,
  record: Ledger,
) {
  // A batch whose turn has passed, or that was discarded, is set aside and never queued.
  claim before queue.add(_, queued, source) {
    queued == number and source == batch and number >= record.next and not is_discarded
  }

  claim if succeeds and (number < record.next or is_discarded) { aside.add returned _ }

  // This file could be taken for the copy that's being moved, or take its name.
  if record.is_moving(number) { fail batch.error(:busy) }

  reason: LogLine = match record.fate(number) {
    :awaited if is_discarded => "has bytes that the operator took out of the queue"
    :awaited => {
      if queue.add(state, number, batch) is not :different { return }
      "differs from the one that's queued"
    }
    :skipped => "arrived after it was skipped"
    :delivered if is_unchecked => "can't be checked against the one that was delivered"
    :delivered => "arrived again after it was delivered"
    :rejected => "was found after the operator gave up on that number"
    :before_first => "is before the first, which is {record.first}"
  }

  _ = aside.add(state, number, batch, reason)
}
