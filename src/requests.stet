// Passes a decision to whichever process has the state folder's lock, and brings back its answer.
// A request is a file in that folder, so making one takes the right to write there. Its first line
// is the decision, and its second is the answer. It counts only while its maker holds a lock on it.
import file_watch
import io
import json { Json }
import system
import tasks
import ./ledger { Verdict }
import ./names { Number }
import ./state_file
import ./store { Store }

const prefix = "request-"

// How often to look for requests if the folder can't be watched.
const poll_interval = 1s

pub type Choice = settle(Verdict) | reject | discard

// `retries` is the ledger's when the decision was given, and says which attempt it can speak for.
pub data Decision { number: Number, choice: Choice, retries: Int }

pub type Answer = done | refused(reason: Text)

Decision is Json
Answer is Json

// A request, as its maker has it. It's withdrawn when this is dropped, or the process dies.
pub type Posted { pub readonly name: Text, path: Path, file: io.File }

pub fn post(top: Path, decision: Decision) -> Posted {
  loop {
    // Names sort by age, and are never used twice.
    name = "{prefix}{Clock.now().micros()}-{Random.below(Int.max_value())}"
    path: Path = "{top}/{name}"

    // It gets the state file's owner and mode, so that the collector can answer one made by root.
    file = io.create_new(path, replacing: state_file.file_in(top))

    // Until it's locked, it may be cleared away as one that was left behind.
    if try_lock(file, :exclusive) and io.exists(path) {
      file.add("{json.encode(decision)}\n")
      return Posted { name, path, file }
    }
  }
}

pub fn Posted.answer(self) -> Answer? { json.try_decode<Answer>(try whole_line(read(@file), 1)) }

// One that can't be removed is cleared away by the next look for requests.
pub fn Posted.remove(take self) {
  io.remove(@path, durable: false) catch _ {}
}

// A request, as the one who answers it has it.
pub type Request { pub readonly name: Text, pub readonly decision: Decision, answer_at: Size }

// Returns the requests whose makers are waiting for an answer, oldest first, and clears away those
// whose makers have gone.
pub fn waiting(state: Store) -> List<Request> {
  names = io.list_names(state.top).filter(name => name.starts_with(prefix))
  names.filter_map(name => find(state, name))
}

// Returns none unless the request's maker is waiting for an answer.
pub fn find(state: Store, name: Str) -> Request? {
  // A request counts only if its maker has just been seen to be there.
  claim if succeeds and result is not none { last try_lock(_, :shared) returned false }

  path: Path = "{state.top}/{name}"
  file = io.open(path) catch io.Error { reason: :missing | :denied | :is_folder, .. } {
    return none
  }

  if try_lock(file, :shared) {
    io.remove(path, durable: false) catch _ {}
    return none
  }

  contents = read(file)
  if whole_line(contents, 1) is not none { return none }
  line = try whole_line(contents, 0)
  Request { name, decision: try json.try_decode<Decision>(line), answer_at: line.size + 1 }
}

pub fn Request.answer(self, state: Store, answer: Answer) {
  path: Path = "{state.top}/{@name}"
  file = io.open_to_write(path, create: false) catch io.Error { reason: :missing, .. } { return }
  file.write_at(@answer_at, "{json.encode(answer)}\n")
}

// Unlike `read_all`, this doesn't mind if the other side is writing.
fn read(file: io.File) -> List<u8> { file.read_exact(0, file.size()) else [] }

// Returns none for a line that hasn't been written to its end.
fn whole_line(contents: [u8], index: Size) -> Str? {
  if contents.split('\n').count() <= index + 1 { return none }
  (try contents.split('\n').get(index)).utf8()
}

// Only a file that's open for writing can have the exclusive lock, so a reader can't pose as a
// request's maker.
fn try_lock(file: io.File, mode: system.Lock) -> Bool {
  match Disk.lock(file.handle, 0, 1, mode) {
    :done => true
    :failed(:busy) => false
    :failed(reason) => fail file.error(reason)
  }
}

pub type Doorbell { watch: file_watch.TreeWatch }

pub fn Doorbell.new(top: Path) -> Doorbell {
  Doorbell { watch: file_watch.watch_tree_filtered(top, [], is_ignored) }
}

fn is_ignored(path: [u8], is_folder: Bool) -> Bool {
  is_folder or not (path.starts_with(prefix) or path == store.lock_name.bytes)
}

// Waits until there may be a new request, the lock or the folder may have gone, or the task is
// canceled.
pub fn Doorbell.wait(edit self) {
  loop {
    heard = @watch.next_skipping(is_ignored) catch _ {
      _ = tasks.sleep(poll_interval)
      return
    }

    // A change that has no request's name is to the lock, or to the folder as a whole.
    changes = heard else return
    if changes.any(change => change.kind is :written or not change.name.starts_with(prefix)) {
      return
    }
  }
}
