// queue/ has a copy of each batch that's waiting for its turn, named by its number.
import io
import ./copies { Kept }
import ./names { Number }
import ./store { Store }

pub fn file(state: Store, number: Number) -> Path { "{store.queue_folder(state.top)}/{number}" }

pub fn numbers(state: Store) -> List<Number> { store.numbers_in(store.queue_folder(state.top)) }

// This takes no lock, so it may come before a first start has made the queue.
pub fn numbers_in(top: Path) -> List<Number> {
  store.numbers_in(store.queue_folder(top)) catch io.Error { reason: :missing, .. } { [] }
}

// Never replaces a copy, so every attempt at a batch delivers the same bytes.
pub fn add(state: Store, number: Number, batch: io.File) -> Kept {
  claim before copies.keep(_, source, path) {
    source == batch and path.display() == file(state, number).display()
  }

  copies.keep(state, batch, file(state, number))
}

pub fn remove(state: Store, number: Number) { io.remove(file(state, number)) }
