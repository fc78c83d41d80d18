// A hash tells a batch's file from others, once its copy is gone. sent/ has a file for each number
// that was sent, with a hash on each line. Only an old folder's first start notes more than one.
import codec
import io
import sha256 { Sha256 }
import ./ledger { Position }
import ./names { Number }
import ./queue
import ./store { Store }

const prefix = "sha256 "

// A batch's hash outlasts its file while the next number is at most this far above it.
const window = 10_000

// How a file compares with the batch that was sent. It's `unknown` if no hash of that is kept.
pub type Comparison = same | different | unknown

pub fn of_bytes(batch: io.File) -> Text {
  var hash = Sha256.new()
  batch.read_with(chunk => hash.add(chunk))
  "{prefix}{codec.hex(hash.digest())}"
}

pub fn of_copy(state: Store, number: Number) -> Text {
  of_bytes(io.open(queue.file(state, number)))
}

pub fn compare(state: Store, number: Number, batch: io.File) -> Comparison {
  // Only a file's bytes can make it match.
  claim if succeeds and result is :same {
    last of_bytes(hashed) returned found
      and hashed == batch
      and last read(_, noted_for) returned noted
      and noted_for == number
      and noted.has(found)
  }

  noted = read(state, number)
  if noted.is_empty() { return :unknown }
  if noted.has(of_bytes(batch)) { :same } else { :different }
}

// Notes what's in a queued copy, in place of anything that was noted for its number before.
pub fn note_copy(state: Store, number: Number) { write(state, number, [of_copy(state, number)]) }

// Notes hashes that didn't come from copies. These come in bulk, so they share a sync.
pub fn note_all(state: Store, found: Map<Number, List<Text>>) {
  for number, noted in found { write(state, number, noted, durable: false) }
  io.sync_tree(state.sent_folder())
}

// Notes one more of those, for a file that couldn't be read with the rest.
pub fn note_another(state: Store, number: Number, batch: io.File) {
  var noted = read(state, number)
  noted.push_unique(of_bytes(batch))
  write(state, number, noted)
}

pub fn forget_old(state: Store, next: Position, in_spool: Set<Number>) {
  for number in store.numbers_in(state.sent_folder()) {
    if next - number > window and not in_spool.has(number) { forget(state, number) }
  }
}

// One that a power cut brings back is just forgotten again.
pub fn forget(state: Store, number: Number) { io.remove(file(state, number), durable: false) }

fn file(state: Store, number: Number) -> Path { "{state.sent_folder()}/{number}" }

fn write(state: Store, number: Number, noted: [Text], durable: Bool = true) {
  io.save(file(state, number), "{noted.join("\n")}\n", durable)
}

// An earlier release may have left a line with a file's size and time, which doesn't count.
fn read(state: Store, number: Number) -> List<Text> {
  contents = io.read(file(state, number)) catch io.Error { reason: :missing, .. } { return [] }
  contents.utf8_lossy().lines().filter(line => line.starts_with(prefix)).map(line => copy line)
}
