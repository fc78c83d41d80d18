// The state folder's locks and layout. Each of its parts has a module whose functions take a Store,
// so only whoever holds the locks changes them. What they add is durable when their calls return.
import error
import file_changes
import io
import system
import ./names { Number }

// After a kill, the lock is held until the commands that were running have died too.
const lock_wait = 5s

pub const lock_name = "lock"

// The lock on the folder itself keeps others out even if the file is removed. The one on the file
// is for earlier releases, and for other machines if the disk is shared.
pub type Store {
  pub readonly top: Path,
  pub readonly folder_lock: io.Lock,
  pub readonly file_lock: io.Lock,
}

// Locks the folder until the Store is dropped.
pub fn Store.open(top: Path) -> Store {
  Store.open_if_free(top, lock_wait)
    else fail error.other("another collector is using {top.display()}")
}

pub fn Store.open_if_free(top: Path, wait: Duration = 0s) -> Store? {
  {
    // This comes first, so that nobody makes a new file while the one that was removed is held.
    // The folder is opened just once, so that the wait can't end with a copy taking its place.
    folder_lock = io.Folder.open_to_edit(top).lock(wait)
    Store { top, folder_lock, file_lock: io.lock(lock_file(top), wait) }
  } catch io.Error { reason: :busy, .. } {
    return none
  }
}

// Fails if the folder or its lock file has been removed or replaced since it was opened.
pub fn Store.check_locks(self) {
  claim if succeeds {
    was_seen_at(@folder_lock.file, @top) and was_seen_at(@file_lock.file, lock_file(@top))
  }

  if not @is_in_place() { fail error.other("the state folder was removed or replaced") }
  if not is_at(@file_lock, lock_file(@top)) {
    fail error.other("the state folder's lock was removed or replaced")
  }
}

// Whether the folder's path still leads to the one that was locked.
pub fn Store.is_in_place(self) -> Bool { is_at(@folder_lock, @top) }

pub spec fn was_seen_at(locked: system.OpenFile, path: Path) -> Bool {
  any is_at(lock, named) returned true { lock.file == locked and named.display() == path.display() }
}

fn is_at(lock: io.Lock, path: Path) -> Bool {
  claim if succeeds and result {
    last Disk.stat_file(file) returned :ok(locked)
      and file == lock.file
      and last io.stat(named) returned some(found)
      and named.display() == path.display()
      and found.is_same_file(locked)
  }

  match Disk.stat_file(lock.file) {
    :ok(locked) => io.stat(path) is some(found) and found.is_same_file(locked)
    :failed(reason) => fail io.error(path, reason)
  }
}

pub fn lock_file(top: Path) -> Path { "{top}/{lock_name}" }
pub fn queue_folder(top: Path) -> Path { "{top}/queue" }
pub fn Store.aside_folder(self) -> Path { "{@top}/aside" }
pub fn Store.sent_folder(self) -> Path { "{@top}/sent" }

// Call this only once a ledger has been saved, since `state_file.load` takes the queue as a sign of
// one.
pub fn Store.prepare_folders(self) {
  for folder in [queue_folder(@top), @aside_folder(), @sent_folder()] {
    io.make_folders(folder)
    _ = file_changes.remove_temps(folder)

    // A killed run may have left a copy unsynced, and the hub may have rotated its batch away
    // since.
    io.sync(folder)
  }
}

pub fn numbers_in(folder: Path) -> List<Number> {
  io.list_names(folder).filter_map(name => Number.of(try name.parse_digits(10)))
}
