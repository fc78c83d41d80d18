// What `status` can learn of a running collector without asking it, so it never has to wait.
import error
import io
import ./signs
import ./store { Store }

// A file that has the collector's `--max-skip` in it, and its signs on it.
pub type Presence { file: io.File }

pub data Sighting { max_skip: Int, is_sending: Bool }

fn file_in(top: Path) -> Path { "{top}/presence" }

// Each run makes a new file, so one run's signs are never seen with another's setting.
pub fn Presence.announce(state: Store, max_skip: Int) -> Presence {
  io.save(file_in(state.top), "{max_skip}\n", durable: false)
  file = io.open(file_in(state.top))
  signs.raise(file.handle, :running)
  Presence { file }
}

pub fn Presence.begin_sending(self) { signs.raise(@file.handle, :sending) }
pub fn Presence.end_sending(self) { signs.lower(@file.handle, :sending) }

// Returns none if no collector is running.
pub fn look(top: Path) -> Sighting? {
  file = io.open(file_in(top)) catch io.Error { reason: :missing, .. } { return none }
  is_sending = signs.is_raised(file, :sending)
  if not signs.is_raised(file, :running) { return none }
  max_skip =
    file.read_all().trim().to_int() else fail error.other("{file_in(top).display()} is damaged")
  Sighting { max_skip, is_sending }
}
