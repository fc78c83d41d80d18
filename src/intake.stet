// Copies finished batches out of the spool at once, so that the hub may rotate them away while they
// wait for their turn. The spool itself is never changed.
import io
import system
import tasks
import unix
import ./aside
import ./catalog { Catalog }
import ./gaps { Arrivals }
import ./hashes
import ./ledger { Discard, Ledger }
import ./names { Naming, Number }
import ./queue
import ./spool { BatchFile, Listing, Spool }
import ./store { Store }
import ./trust { Trust }

// What a file turns out to be, once it's been opened.
type Finding =
  | wanted     // Its number is awaited.
  | discarded  // So is this one's, but the operator has taken these bytes out of the queue.
  | familiar   // Its turn has passed, and it's no second arrival.
  | unchecked  // It may be the file that was sent, but there's no hash to tell by.
  | late       // It's any other whose turn has passed.

pub type Intake {
  spool: Spool,
  // The awaited numbers that mustn't be skipped: those in the queue, and those in the spool that
  // couldn't be copied yet.
  pub readonly arrived: Set<Number> = Set(),
  // When each joined them, or was discarded. So a late or a repeated file isn't an arrival.
  pub readonly arrivals: Arrivals = Arrivals.new(),
  catalog: Catalog = Catalog.new(),
  trust: Trust = Trust.of_nothing(),
  has_scanned: Bool = false,
}

pub fn Intake.new(path: Path, naming: Naming) -> Intake { Intake { spool: Spool { path, naming } } }

pub fn Intake.has_unread(self) -> Bool { @catalog.has_retries() }

// Removes the copy of a delivered batch.
pub fn Intake.release(edit self, delivered: Number, state: Store) {
  claim before queue.remove(_, number) { number == delivered }

  @arrived.swap_remove(delivered)
  @catalog.note_delivery(delivered)
  queue.remove(state, delivered)
}

// A number that has just been discarded gets a whole timeout before it's skipped.
pub fn Intake.note_discard(edit self, number: Number) { @arrivals.note(number, Clock.monotonic()) }

// Whether a file with this number has been found, and none has been copied.
pub fn Intake.awaits_copy(self, number: Number, state: Store) -> Bool {
  @arrived.has(number) and not (io.exists(queue.file(state, number)) catch _ { false })
}

// Call this at an old state folder's first start, before anything else.
pub fn Intake.trust_spool(edit self, state: Store, record: Ledger) {
  proved require not record.has_hashes

  @trust = Trust.of_spool(@spool, state, record)
}

// Works out afresh what has arrived, from the queue and the spool, and then clears up.
pub fn Intake.scan(edit self, state: Store, record: Ledger) {
  claim before queue.remove(_, number) { record.fate(number) is :delivered }

  // Whatever a listing lacks, the files of the latest 10,000 numbers can still be checked.
  claim before hashes.forget(_, number) { record.next - number > 10_000 }

  folder = @spool.open()
  listing = @spool.list(folder)
  queued = queue.numbers(state)
  @catalog.keep_only(listing)
  known = replace(edit @arrived, Set.of(queued.filter(number => number >= record.next)))
  for files in listing.files.chunks_by(file => file.number) {
    @scan_number(files, folder, state, record)
  }

  @has_scanned = true
  @time_arrivals(known, record)
  @clear_up(queued, listing, state, record)
}

// Takes one number's files in order, since its first copy is the one that's delivered.
fn Intake.scan_number(
  edit self,
  files: [BatchFile],
  folder: io.Folder,
  state: Store,
  record: Ledger,
) {
  proved require every file in files { @spool.naming.number_of(file.name) == file.number }

  if not @has_scanned and files.any(file => @is_final(file)) {
    for file in files {
      if not @is_final(file) { @catalog.set_outranked(file, true) }
    }
  }

  var outranked = List<BatchFile>()
  for file in files {
    if @catalog.is_outranked(file) {
      outranked.push(file)
    } else {
      @scan_file(file, folder, state, record)
    }
  }

  for file in outranked {
    if @awaits_copy(file.number, state) { continue }
    @catalog.set_outranked(file, false)
    @scan_file(file, folder, state, record)
  }
}

// Collects a file, unless it's been dealt with as it is now.
fn Intake.scan_file(edit self, file: BatchFile, folder: io.Folder, state: Store, record: Ledger) {
  proved require @spool.naming.number_of(file.name) == file.number

  found = folder.stat(file.name) catch _ { none }  // The next scan will look again.
  is_examined = @catalog.examined(file) is some(stat) and (found is none or found == stat)
  lacks_copy = not @arrived.has(file.number) and @is_wanted(file, record)
  if is_examined and not lacks_copy and not @catalog.needs_retry(file) { return }

  // Delivered batches stay in the spool until they're rotated, so a start expects to find some.
  if not @has_scanned and record.fate(file.number) is :delivered { @catalog.note_maybe_sent(file) }
  @collect(file, state, record)
}

// `known` is what had arrived before this scan.
fn Intake.time_arrivals(edit self, known: Set<Number>, record: Ledger) {
  @arrivals.drop_below(record.next)
  now = Clock.monotonic()
  for number in @arrived.difference(known) { @arrivals.note(number, now) }
}

// Removes what's no longer needed, and finishes what a crash or a failure has cut short.
fn Intake.clear_up(edit self, queued: [Number], listing: Listing, state: Store, record: Ledger) {
  // A crash can come between recording a delivery and removing its copy.
  for number in queued {
    if record.fate(number) is :delivered { @release(number, state) }
  }

  hashes.forget_old(state, record.next, listing.numbers)
  aside.finish_reports(state) catch e {
    if not tasks.is_canceled() {
      Log.line("a batch that's set aside can't be reported yet: {e}")
    }
  }
}

// Acts on a change in the spool.
pub fn Intake.notice(edit self, change: unix.Change, state: Store, record: Ledger) {
  if change.kind is :events_lost { return @scan(state, record) }

  name = system.decode_file_name(change.name)
  number = @spool.naming.number_of(name) else return
  file = BatchFile { number, name }
  is_retry = change.kind is :closed_after_write and @catalog.needs_retry(file)
  if change.kind is not :moved_here and not is_retry { return }

  // Only a scan takes a number's files in order.
  if @catalog.has_outranked(number) { return @scan(state, record) }

  is_known = @arrived.has(number)
  @collect(file, state, record)
  if not is_known and @arrived.has(number) { @arrivals.note(number, Clock.monotonic()) }
}

// One file that can't be read mustn't keep the others from being copied, so this never fails.
fn Intake.collect(edit self, file: BatchFile, state: Store, record: Ledger) {
  proved require @spool.naming.number_of(file.name) == file.number

  @catalog.begin_try(file)
  @examine(file, state, record) catch e { return @recover(file, e, state, record) }
  @catalog.finish_try(file)
  @count_arrival(file, record)
}

fn Intake.recover(edit self, file: BatchFile, failure: io.Error, state: Store, record: Ledger) {
  proved require @spool.naming.number_of(file.name) == file.number

  if @is_final(file) { @catalog.note_missed(file.number) }
  mishap = @spool.explain(file.name, failure)
  if mishap is not :obstacle { @catalog.finish_try(file) }
  match mishap {
    :not_a_file => Log.line("{file.name} isn't a regular file, so it's ignored")
    :gone => Log.line("{file.name} was rotated away before it could be read")
    // This can't wait for news of the rename, since a skip may come first.
    :rotated_to(name) => @collect(BatchFile { number: file.number, name }, state, record)
    :obstacle => {
      if not tasks.is_canceled() { Log.line("{file.name} can't be collected yet: {failure}") }
      @count_arrival(file, record)
    }
  }
}

fn Intake.count_arrival(edit self, file: BatchFile, record: Ledger) {
  if @is_wanted(file, record) { @arrived.add(file.number) }
}

fn Intake.is_wanted(self, file: BatchFile, record: Ledger) -> Bool {
  record.fate(file.number) is :awaited and not @catalog.is_discarded(file)
}

fn Intake.is_final(self, file: BatchFile) -> Bool { @spool.naming.is_final(file.name) }

fn Intake.examine(edit self, file: BatchFile, state: Store, record: Ledger) {
  // Only a file with a batch's name is read, and it's copied under the number in that name.
  proved require @spool.naming.number_of(file.name) == file.number
  claim before copy_out(batch, copied, _, _, _) {
    copied == file.number
      and any io.Folder.open(_, path) returned opened { path == file.name and opened == batch }
  }

  claim before copy_out(_, _, _, _, _) {
    last io.Folder.is_open_for_writing(_, asked) returned is_open
      and asked == file.name
      and is_open != true
  }

  // A file whose number is awaited is wanted just when its bytes haven't been discarded.
  claim before copy_out(batch, _, finding, _, _) {
    if file.number >= record.next {
      last was_discarded(checked, checked_as, _) returned answer
        and checked == batch
        and checked_as == file.number
        and finding == if answer { :discarded } else { :wanted }
    }
  }

  // A file that's new to this run is copied, unless it has the hash of the batch that was sent. One
  // with a new name isn't new if the run has dealt with it under another.
  claim if succeeds and (old @catalog).examined(file) is none {
    copy_out returned _
      or (last hashes.compare(_, compared, _) returned :same and compared == file.number)
      or (file.number < record.next
        and any io.File.stat(_) returned stat { (old @catalog).has_seen(file.number, stat) })
  }

  folder = @spool.open()
  batch = folder.open(file.name)
  if folder.is_open_for_writing(file.name) == true { fail batch.error(:busy) }

  stat = batch.stat()
  finding = @identify(file, batch, stat, state, record)
  if finding is :discarded { @catalog.note_discarded(file) }
  if finding is not :familiar { copy_out(batch, file.number, finding, state, record) }
  @catalog.note_examined(file, stat)
  if @spool.naming.rotated is not none { @catalog.note_seen(file.number, stat) }
}

fn Intake.identify(
  self,
  file: BatchFile,
  batch: io.File,
  stat: io.Stat,
  state: Store,
  record: Ledger,
) -> Finding {
  claim if succeeds {
    (result is :wanted | :discarded) == (file.number >= record.next)
  }

  fate = record.fate(file.number)
  if fate is :awaited {
    return if was_discarded(batch, file.number, record) { :discarded } else { :wanted }
  }

  // A scan may find a file before its rename is reported, and a rotation brings it back again.
  if @catalog.examined(file) == stat or @catalog.has_seen(file.number, stat) { return :familiar }
  if fate is not :delivered or not @may_be_sent(file) { return :late }

  @trust.catch_up(file.number, batch, stat, state)
  match hashes.compare(state, file.number, batch) {
    :same => :familiar
    :different => :late
    :unknown => :unchecked
  }
}

// Whether this may be a delivered batch's own file, which this run has had no chance to read, under
// this name or before it was rotated.
fn Intake.may_be_sent(self, file: BatchFile) -> Bool {
  @catalog.may_be_sent(file) or (@catalog.has_missed(file.number) and not @is_final(file))
}

fn was_discarded(batch: io.File, number: Number, record: Ledger) -> Bool {
  claim if succeeds and not result {
    every discard in record.discarded {
      discard.number != number
        or (last hashes.of_bytes(hashed) returned found
          and hashed == batch
          and found != discard.hash)
    }
  }

  record.discarded.any(discard => discard.number == number)
    and record.discarded.has(Discard { number, hash: hashes.of_bytes(batch) })
}

fn copy_out(batch: io.File, number: Number, finding: Finding, state: Store, record: Ledger) {
  proved require finding is not :familiar
  proved require (finding is :wanted | :discarded) == (number >= record.next)

  // A batch whose turn has passed, or that was discarded, is set aside and never queued.
  claim before queue.add(_, queued, source) {
    queued == number and source == batch and number >= record.next and finding is :wanted
  }

  claim if succeeds and (number < record.next or finding is :discarded) { aside.add returned _ }

  // This file could be taken for the copy that's being moved, or take its name.
  if record.is_moving(number) { fail batch.error(:busy) }

  if finding is :wanted and queue.add(state, number, batch) is not :different { return }
  _ = aside.add(state, number, batch, reason_for(finding, number, record))
}

// Says why a file is set aside.
fn reason_for(finding: Finding, number: Number, record: Ledger) -> LogLine {
  match (record.fate(number), finding) {
    (:awaited, :discarded) => "has bytes that the operator took out of the queue"
    (:awaited, _) => "differs from the one that's queued"
    (:skipped, _) => "arrived after it was skipped"
    (:delivered, :unchecked) => "can't be checked against the one that was delivered"
    (:delivered, _) => "arrived again after it was delivered"
    (:rejected, _) => "was found after the operator gave up on that number"
    (:before_first, _) => "is before the first, which is {record.first}"
  }
}
