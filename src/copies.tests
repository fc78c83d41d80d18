import system { FakeDisk, FakeLog }
import ./aside
import ./ledger { Ledger }
import ./queue
import ./state_file
import ./store { file_of, used_store }

with Fs, Disk, FileInfo, FileControl = FakeDisk.new(), Log = FakeLog.new()

test "the first copy of a batch stays until it's dequeued" {
  used = used_store()
  long = "x".repeat(chunk_bytes)
  expect queue.add(used, 7, file_of("{long}a")) == :copied
  expect queue.add(used, 7, file_of("{long}a")) == :same
  expect queue.add(used, 7, file_of("{long}b")) == :different
  expect queue.add(used, 7, file_of(long)) == :different
  expect io.read_text(queue.file(used, 7)) == "{long}a" and queue.numbers(used) == [7]
  queue.remove(used, 7)
  expect queue.numbers(used).is_empty()
}

// A disk on which the hub adds to a file whenever anything is read.
type BusyHub { file: io.File }

BusyHub is Disk {
  fn read_at_yielding(self, f: system.OpenFile, at: Int, edit into: [u8]) -> Disk.read_at_yielding {
    @file.add(" and more") catch e { panic("the hub failed: {e}") }
    Disk.read_at_yielding(f, at, edit into)
  }

  forward open, open_like, open_to_change, open_above, save_target, draft, draft_in_turn, draft_like
  forward create_to_replace, publish, copy_range, read_at, write_at, sync, sync_yielding
  forward resize, reserve, truncate_and_reopen, size, stat_file, lock, is_locked, sync_parent
  forward unlink, keep_open, free_space, close, real_path
}

test "a file that changes while it's copied leaves no copy" {
  used = used_store()
  batch = file_of("readings")
  with Disk = BusyHub { file: io.open_to_write("batch") } {
    expect queue.add(used, 7, batch) fails io.Error { reason: :changed, .. }
    expect aside.add(used, 3, batch, "is late") fails io.Error { reason: :changed, .. }
  }

  expect io.list_names("state/queue").is_empty() and io.list_names("state/aside").is_empty()
}

test "a copy that's retried outlasts a power cut, whichever write failed" {
  used = used_store()
  batch = file_of("readings")
  Fs.failing_changes = [each(0..8)]
  _ = queue.add(used, 7, batch) catch _ { queue.add(used, 7, batch) }
  Fs.failing_changes = []
  Disk.restart(each(0..3))
  expect io.read_text(queue.file(used, 7)) == "readings"
}

test "a copy that a power cut tore is never queued, and the next run clears it away" {
  {
    used = used_store()
    batch = file_of("readings")
    Disk.power_loss_after = each(0..5)
    _ = queue.add(used, 7, batch) catch _ { :copied }
  }

  Disk.restart(each(0..5))
  Store.open("state").prepare_folders()
  names = io.list_names("state/queue")
  expect names.is_empty() or (names == ["7"] and io.read_text("state/queue/7") == "readings")
}

test "copies leave room for the ledger" {
  used = used_store()
  batch = file_of("readings")
  Fs.free_bytes = spare_bytes
  expect queue.add(used, 7, batch) fails io.Error { reason: :full, .. }
  state_file.save(used, Ledger.new(8))
}
