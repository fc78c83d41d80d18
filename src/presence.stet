// What other processes can learn of a collector without asking it, so they never have to wait.
import error
import io
import ./signs
import ./store { Store }

// A file that has the collector's `--max-skip` in it, and its signs on it.
pub type Presence { file: io.File }

pub data Sighting { max_skip: Int, is_sending: Bool, is_stalled: Bool }

fn file_in(top: Path) -> Path { "{top}/presence" }

// Each run makes a new file, so one run's signs are never seen with another's setting.
pub fn Presence.announce(state: Store, max_skip: Int) -> Presence {
  io.save(file_in(state.top), "{max_skip}\n", durable: false)
  file = io.open(file_in(state.top))
  signs.raise(file.handle, :running)
  Presence { file }
}

// The attempt's sign is on the locks, which the command shares, so it outlasts a killed collector
// for as long as the command does.
pub fn Presence.begin_sending(self, state: Store) {
  signs.raise(state.folder_lock.file, :attempt)
  signs.raise(state.file_lock.file, :attempt)
  signs.raise(@file.handle, :sending)
}

pub fn Presence.end_sending(self) { signs.lower(@file.handle, :sending) }

pub fn Presence.show_stalled(self, is_so: Bool) { signs.show(@file.handle, :stalled, is_so) }

// Call this once all that the command started has ended too.
pub fn end_attempt(state: Store) {
  signs.lower(state.folder_lock.file, :attempt)
  signs.lower(state.file_lock.file, :attempt)
}

pub fn is_attempt_running(top: Path) -> Bool {
  // An earlier release raises no signs, so whatever has the lock may be its command.
  if not io.exists(file_in(top)) { return Store.open_if_free(top) is none }

  folder = io.Folder.open_to_read(top)
  if signs.is_raised(folder.handle, :attempt) { return true }
  lock = io.open(store.lock_file(top)) catch io.Error { reason: :missing, .. } { return false }
  signs.is_raised(lock.handle, :attempt)
}

// Returns none if no collector is running.
pub fn look(top: Path) -> Sighting? {
  file = io.open(file_in(top)) catch io.Error { reason: :missing, .. } { return none }
  is_sending = signs.is_raised(file.handle, :sending)
  is_stalled = signs.is_raised(file.handle, :stalled) or signs.is_raised(file.handle, :unsaved)
  if not signs.is_raised(file.handle, :running) { return none }
  max_skip =
    file.read_all().trim().to_int() else fail error.other("{file_in(top).display()} is damaged")
  Sighting { max_skip, is_sending, is_stalled }
}
