// Saves the ledger in state.json, and reads it back.
import error
import io
import json
import ./ledger { Ledger }
import ./store { Store }

pub fn file_in(top: Path) -> Path { "{top}/state.json" }

pub fn load(state: Store) -> Ledger? { ledger_in(state.top) }

// This takes no lock, so a collector may have moved on by the time that it returns.
pub fn peek(top: Path) -> Ledger {
  ledger_in(top) else fail error.other("{top.display()} has no state file")
}

// Returns none for a new folder. Starting afresh in a used one would deliver its batches again.
fn ledger_in(top: Path) -> Ledger? {
  claim if succeeds and result is none {
    io.read failed io.Error { reason: :missing, .. } and io.exists returned false
  }

  // It reads back what `save` wrote.
  claim every ledger: Ledger {
    every io.read(path, _) returned contents {
      path.display() == file_in(top).display()
        and if contents == "{json.encode(ledger)}\n".bytes { succeeds and result == ledger }
    }
  }

  file = file_in(top)
  saved = io.read(file) catch io.Error { reason: :missing, .. } {
    if io.exists(store.queue_folder(top)) { fail error.other("{file.display()} has been lost") }
    return none
  }

  json.decode_saved<Ledger>(saved) catch e { fail error.other("{file.display()} is damaged: {e}") }
}

pub fn save(state: Store, ledger: Ledger) {
  claim before io.save(path, contents, durable) {
    path.display() == file_in(state.top).display()
      and durable
      and contents == "{json.encode(ledger)}\n".bytes
  }

  claim if succeeds { io.save returned _ }

  // A folder that has taken this one's place may have a collector of its own, that's further on.
  claim before io.save(_, _, _) { store.was_seen_at(state.folder_lock.file, state.top) }

  if not state.is_in_place() { fail io.error(state.top, :changed) }
  io.save(file_in(state.top), "{json.encode(ledger)}\n")
}
