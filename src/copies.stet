// Copies a batch into the state folder, for the queue or for aside/.
import io
import ./store { Store }

// Copies leave this much of the disk free. If they filled it, the ledger couldn't be saved, so no
// batch could be delivered to make room.
const spare_bytes = 1 << 20

const chunk_bytes = 1 << 16

// Whether a file was copied, or else how it compares with the copy that was there already.
pub type Kept = copied | same | different

pub fn keep(state: Store, batch: io.File, path: Path) -> Kept {
  // A copy is never replaced, and it's durable even if it was there already.
  claim before io.save_with(target, durable, _) {
    target.display() == path.display()
      and durable
      and last io.exists(checked) returned false
      and checked.display() == path.display()
  }

  claim if succeeds { io.save_with returned _ or io.sync_parent returned _ }

  if io.exists(path) {
    io.sync_parent(path)  // The run that made the copy may have been killed before it did this.
    return if has_same_bytes(batch, io.open(path)) { :same } else { :different }
  }

  // A disk that can't say how much is free is left to fail the write.
  if Disk.free_space(state.file_lock.file) is :ok(free) and free - spare_bytes < batch.size() {
    fail io.error(path, :full)
  }

  io.save_with(path, add => batch.fail_if_changed(() => batch.read_with(chunk => add(chunk))))
  :copied
}

pub fn has_same_bytes(first: io.File, second: io.File) -> Bool {
  size = first.size()
  if second.size() != size { return false }
  for at in 0..size by chunk_bytes {
    count = min(chunk_bytes, size - at)
    if first.read_exact(at, count) != second.read_exact(at, count) { return false }
  }

  true
}
