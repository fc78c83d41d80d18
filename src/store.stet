// The state folder: the ledger, the copies of batches, the fingerprints of those that were sent,
// and the reports. All that's added is durable when its call returns.
import error
import file_changes
import io
import json
import system
import ./fingerprints
import ./ledger { Ledger }
import ./names { Number }
import ./report_log

// After a kill, the lock is held until the commands that were running have died too.
const lock_wait = 5s

// Copies leave this much of the disk free. If they filled it, the ledger couldn't be saved, so no
// batch could be delivered to make room.
const spare_bytes = 1 << 20

// A copy in aside/ has this at the end of its name until it has been reported.
const unreported_suffix = ".unreported"

const chunk_bytes = 1 << 16

pub const lock_name = "lock"

// The lock on the folder itself keeps others out even if the file is removed. The one on the file
// is for earlier releases, and for other machines if the disk is shared.
pub type Store {
  pub readonly top: Path,
  pub readonly folder_lock: io.Lock,
  pub readonly file_lock: io.Lock,
}

// Whether a file was copied, or else how it compares with the copy that was there already.
pub type Kept = copied | same | different

// Locks the folder until the Store is dropped.
pub fn Store.open(top: Path) -> Store {
  Store.open_if_free(top, lock_wait)
    else fail error.other("another collector is using {top.display()}")
}

pub fn Store.open_if_free(top: Path, wait: Duration = 0s) -> Store? {
  {
    // This comes first, so that nobody makes a new file while the one that was removed is held.
    // The folder is opened just once, so that the wait can't end with a copy taking its place.
    folder_lock = io.Folder.open_to_edit(top).lock(wait)
    Store { top, folder_lock, file_lock: io.lock(lock_file(top), wait) }
  } catch io.Error { reason: :busy, .. } {
    return none
  }
}

// Fails if the folder or its lock file has been removed or replaced since it was opened.
pub fn Store.check_locks(self) {
  claim if succeeds {
    was_seen_at(@folder_lock.file, @top) and was_seen_at(@file_lock.file, lock_file(@top))
  }

  if not is_at(@folder_lock, @top) { fail error.other("the state folder was removed or replaced") }
  if not is_at(@file_lock, lock_file(@top)) {
    fail error.other("the state folder's lock was removed or replaced")
  }
}

spec fn was_seen_at(locked: system.OpenFile, path: Path) -> Bool {
  any is_at(lock, named) returned true { lock.file == locked and named.display() == path.display() }
}

fn is_at(lock: io.Lock, path: Path) -> Bool {
  claim if succeeds and result {
    last Disk.stat_file(file) returned :ok(locked)
      and file == lock.file
      and last io.stat(named) returned some(found)
      and named.display() == path.display()
      and found.is_same_file(locked)
  }

  match Disk.stat_file(lock.file) {
    :ok(locked) => io.stat(path) is some(found) and found.is_same_file(locked)
    :failed(reason) => fail io.error(path, reason)
  }
}

pub fn lock_file(top: Path) -> Path { "{top}/{lock_name}" }
pub fn state_file(top: Path) -> Path { "{top}/state.json" }
fn queue(top: Path) -> Path { "{top}/queue" }
fn Store.aside(self) -> Path { "{@top}/aside" }
fn Store.sent(self) -> Path { "{@top}/sent" }
fn Store.sent_file(self, number: Number) -> Path { "{@sent()}/{number}" }
pub fn Store.aside_file(self, name: Str) -> Path { "{@aside()}/{name}" }
fn Store.unreported_file(self, name: Str) -> Path { @aside_file(name + unreported_suffix) }
pub fn Store.queued_file(self, number: Number) -> Path { "{queue(@top)}/{number}" }

pub fn Store.load(self) -> Ledger? { ledger_in(@top) }

// This takes no lock, so a collector may have moved on by the time that it returns.
pub fn existing_ledger_in(top: Path) -> Ledger {
  ledger_in(top) else fail error.other("{top.display()} has no state file")
}

// Returns none for a new folder. Starting afresh in a used one would deliver its batches again.
fn ledger_in(top: Path) -> Ledger? {
  claim if succeeds and result is none {
    io.read failed io.Error { reason: :missing, .. } and io.exists returned false
  }

  // It reads back what `save` wrote.
  claim every ledger: Ledger {
    every io.read(path, _) returned contents {
      path.display() == state_file(top).display()
        and if contents == "{json.encode(ledger)}\n".bytes { succeeds and result == ledger }
    }
  }

  file = state_file(top)
  saved = io.read(file) catch io.Error { reason: :missing, .. } {
    if io.exists(queue(top)) { fail error.other("{file.display()} has been lost") }
    return none
  }

  json.decode_saved<Ledger>(saved) catch e { fail error.other("{file.display()} is damaged: {e}") }
}

pub fn Store.save(self, ledger: Ledger) {
  claim before io.save(path, contents, durable) {
    path.display() == state_file(@top).display()
      and durable
      and contents == "{json.encode(ledger)}\n".bytes
  }

  claim if succeeds { io.save returned _ }

  // A folder that has taken this one's place may have a collector of its own, that's further on.
  claim before io.save(_, _, _) { was_seen_at(@folder_lock.file, @top) }

  if not is_at(@folder_lock, @top) { fail io.error(@top, :changed) }
  io.save(state_file(@top), "{json.encode(ledger)}\n")
}

// Call this only once a ledger has been saved, since `load` takes the queue as a sign of one.
pub fn Store.prepare_folders(self) {
  for folder in [queue(@top), @aside(), @sent()] {
    io.make_folders(folder)
    _ = file_changes.remove_temps(folder)

    // A killed run may have left a copy unsynced, and the hub may have rotated its batch away
    // since.
    io.sync(folder)
  }
}

pub fn Store.queued_numbers(self) -> List<Number> { numbers_in(queue(@top)) }
pub fn Store.fingerprinted_numbers(self) -> List<Number> { numbers_in(@sent()) }

// A first start saves the ledger before it makes the queue.
pub fn queued_numbers_in(top: Path) -> List<Number> {
  numbers_in(queue(top)) catch io.Error { reason: :missing, .. } { [] }
}

fn numbers_in(folder: Path) -> List<Number> {
  io.list_names(folder).filter_map(name => Number.of(try name.parse_digits(10)))
}

// Never replaces a copy, so every attempt at a batch delivers the same bytes.
pub fn Store.enqueue(self, number: Number, batch: io.File) -> Kept {
  claim before Store.keep(_, source, path) {
    source == batch and path.display() == @queued_file(number).display()
  }

  @keep(batch, @queued_file(number))
}

pub fn Store.dequeue(self, number: Number) { io.remove(@queued_file(number)) }

// Notes what's in a queued copy, in place of anything that was noted for its number before.
pub fn Store.take_fingerprint(self, number: Number) {
  io.save(@sent_file(number), "{@queued_fingerprint(number)}\n")
}

pub fn Store.queued_fingerprint(self, number: Number) -> Text {
  fingerprints.of_bytes(io.open(@queued_file(number)))
}

// Notes fingerprints that didn't come from copies. These come in bulk, so they share a sync.
pub fn Store.trust_fingerprints(self, found: Map<Number, List<Text>>) {
  for number, lines in found {
    io.save(@sent_file(number), "{lines.join("\n")}\n", durable: false)
  }

  io.sync_tree(@sent())
}

// Notes one more of those, for a file that couldn't be read with the rest.
pub fn Store.add_fingerprint(self, number: Number, batch: io.File) {
  var lines = @fingerprints_of(number)
  lines.push_unique(fingerprints.of_bytes(batch))
  io.save(@sent_file(number), "{lines.join("\n")}\n")
}

pub fn Store.has_fingerprint(self, number: Number, batch: io.File) -> Bool {
  // Only a file's bytes can make it match.
  claim if succeeds and result {
    last fingerprints.of_bytes(hashed) returned found
      and hashed == batch
      and last Store.fingerprints_of(_, noted_for) returned noted
      and noted_for == number
      and noted.has(found)
  }

  noted = @fingerprints_of(number)
  not noted.is_empty() and noted.has(fingerprints.of_bytes(batch))
}

pub fn Store.is_fingerprinted(self, number: Number) -> Bool {
  not @fingerprints_of(number).is_empty()
}

fn Store.fingerprints_of(self, number: Number) -> List<Text> {
  lines = io.read(@sent_file(number)) catch io.Error { reason: :missing, .. } { return [] }
  fingerprints.among(lines)
}

// One that a power cut brings back is just forgotten again.
pub fn Store.forget_fingerprint(self, number: Number) {
  io.remove(@sent_file(number), durable: false)
}

// Keeps a copy and reports it, unless these bytes have been set aside under this number before.
// Returns the new copy's path.
pub fn Store.set_aside(self, number: Number, batch: io.File, reason: LogLine) -> Path? {
  io.make_folders(@aside())  // Someone may have removed it after dealing with its files.
  var version = 1
  loop {
    name = aside_name(number, version)
    path = @aside_file(name)
    is_reported = io.exists(path)
    match @keep(batch, if is_reported { path } else { @unreported_file(name) }) {
      :different => version += 1
      :same if is_reported => return none
      :same | :copied => {
        @report_aside(name, "batch {number} {reason}, and is set aside as {path.display()}")
        return path
      }
    }
  }
}

fn aside_name(number: Number, version: Int) -> Text {
  if version == 1 { "{number}" } else { "{number}.{version}" }
}

pub fn Store.free_aside_name(self, number: Number) -> Text {
  io.make_folders(@aside())
  var version = 1
  loop {
    name = aside_name(number, version)
    if not io.exists(@aside_file(name)) and not io.exists(@unreported_file(name)) { return name }
    version += 1
  }
}

// Moves a queued copy, which takes no room on the disk. It can be repeated after a crash.
pub fn Store.move_aside(self, number: Number, name: Str) {
  // Nothing is replaced, and nothing is removed unless its bytes are durable in aside/.
  claim io.rename never called
  claim before io.remove(_, _) {
    last has_same_bytes returned true and io.sync_parent returned _
  }

  queued = @queued_file(number)
  target = @aside_file(name)
  io.make_folders(@aside())
  if io.exists(queued) and not io.exists(target) { return io.rename_new(queued, target) }

  // A move that was cut short may not be durable, and a power cut may have left both names.
  io.sync_parent(target)
  if not io.exists(queued) { return io.sync_parent(queued) }
  if not has_same_bytes(io.open(queued), io.open(target)) { fail io.error(target, :exists) }
  io.remove(queued)
}

// Finishes each `set_aside` that was cut short, even if its batch has left the spool since.
pub fn Store.finish_setting_aside(self) {
  names = io.list_names(@aside()) catch io.Error { reason: :missing, .. } { [] }
  for name in names.filter_map(name => name.strip_suffix(unreported_suffix)) {
    @report_aside(name, "a batch is set aside as {@aside_file(name).display()}")
  }
}

// A copy gets its final name last, so a crash may repeat its report, but can't lose it.
fn Store.report_aside(self, name: Str, line: LogLine) {
  claim before io.rename_new(_, _, _) { io.append_lines returned _ }

  report_log.append(self, line)
  io.rename_new(@unreported_file(name), @aside_file(name))
}

fn Store.keep(self, batch: io.File, path: Path) -> Kept {
  // A copy is never replaced, and it's durable even if it was there already.
  claim before io.save_with(target, durable, _) {
    target.display() == path.display()
      and durable
      and last io.exists(checked) returned false
      and checked.display() == path.display()
  }

  claim if succeeds { io.save_with returned _ or io.sync_parent returned _ }

  if io.exists(path) {
    io.sync_parent(path)  // The run that made the copy may have been killed before it did this.
    return if has_same_bytes(batch, io.open(path)) { :same } else { :different }
  }

  // A disk that can't say how much is free is left to fail the write.
  if Disk.free_space(@file_lock.file) is :ok(free) and free - spare_bytes < batch.size() {
    fail io.error(path, :full)
  }

  io.save_with(path, add => batch.fail_if_changed(() => batch.read_with(chunk => add(chunk))))
  :copied
}

fn has_same_bytes(first: io.File, second: io.File) -> Bool {
  size = first.size()
  if second.size() != size { return false }
  for at in 0..size by chunk_bytes {
    count = min(chunk_bytes, size - at)
    if first.read_exact(at, count) != second.read_exact(at, count) { return false }
  }

  true
}
