import io
import system { FakeDisk, FakeLog }

with Fs, Disk, FileInfo, FileControl = FakeDisk.new(), Log = FakeLog.new()

pub fn used_store() -> Store {
  io.make_folders("state")
  opened = Store.open("state")
  opened.save(Ledger.new(7))
  opened.prepare_folders()
  opened
}

fn file_of(contents: Str) -> io.File {
  io.save("batch", contents)
  io.open("batch")
}

test "a new folder has no ledger, and a saved one outlasts a power cut" {
  io.make_folders("state")
  expect Store.open("state").load() is none
  _ = used_store()
  Disk.restart(each(0..5))
  expect Store.open("state").load() == Ledger.new(7)
}

test "a lost or damaged ledger isn't taken for a new one" {
  used = used_store()
  io.save("state/state.json", "")
  expect used.load() fails e and "{e}".contains("is damaged")
  io.remove("state/state.json")
  expect used.load() fails e and "{e}".contains("has been lost")
}

test "only one store is open at a time" {
  _first = used_store()
  expect Store.open("state") fails e and "{e}".contains("another collector")
}

test "the first copy of a batch stays until it's dequeued" {
  used = used_store()
  long = "x".repeat(chunk_bytes)
  expect used.enqueue(7, file_of("{long}a")) == :copied
  expect used.enqueue(7, file_of("{long}a")) == :same
  expect used.enqueue(7, file_of("{long}b")) == :different
  expect used.enqueue(7, file_of(long)) == :different
  expect io.read_text(used.queued_file(7)) == "{long}a" and used.queued_numbers() == [7]
  used.dequeue(7)
  expect used.queued_numbers().is_empty()
}

// A disk on which the hub adds to a file whenever anything is read.
type BusyHub { file: io.File }

BusyHub is Disk {
  fn read_at_yielding(self, f: system.OpenFile, at: Int, edit into: [u8]) -> Disk.read_at_yielding {
    @file.add(" and more") catch e { panic("the hub failed: {e}") }
    Disk.read_at_yielding(f, at, edit into)
  }

  forward open, open_like, open_to_change, open_above, save_target, draft, draft_in_turn, draft_like
  forward create_to_replace, publish, copy_range, read_at, write_at, sync, sync_yielding
  forward resize, reserve, truncate_and_reopen, size, stat_file, lock, is_locked, sync_parent
  forward unlink, keep_open, free_space, close, real_path
}

test "a file that changes while it's copied leaves no copy" {
  used = used_store()
  batch = file_of("readings")
  with Disk = BusyHub { file: io.open_to_write("batch") } {
    expect used.enqueue(7, batch) fails io.Error { reason: :changed, .. }
    expect used.set_aside(3, batch, "is late") fails io.Error { reason: :changed, .. }
  }

  expect io.list_names("state/queue").is_empty() and io.list_names("state/aside").is_empty()
}

test "a copy that's retried outlasts a power cut, whichever write failed" {
  used = used_store()
  batch = file_of("readings")
  Fs.failing_changes = [each(0..8)]
  _ = used.enqueue(7, batch) catch _ { used.enqueue(7, batch) }
  Fs.failing_changes = []
  Disk.restart(each(0..3))
  expect io.read_text(used.queued_file(7)) == "readings"
}

test "each version of a batch is set aside once" {
  used = used_store()
  expect ["a", "b", "a", "b"].map(text => used.set_aside(3, file_of(text), "is late") is not none)
    == [true, true, false, false]
  expect io.read_text("state/aside/3") == "a" and io.read_text("state/aside/3.2") == "b"
}

test "a batch is set aside even if someone has removed the folder" {
  used = used_store()
  io.remove("state/aside")
  _ = used.set_aside(3, file_of("late"), "is late")
  expect io.read_text("state/aside/3") == "late"
}

test "a batch that can't be reported is kept all the same, and is reported later" {
  used = used_store()
  io.make_folders("state/reports.log")
  for text in ["a", "b"] {
    expect used.set_aside(3, file_of(text), "is late") fails io.Error { .. }
  }

  expect io.list_names("state/aside") == ["3.2.unreported", "3.unreported"]
  io.remove("state/reports.log")
  used.finish_setting_aside()
  expect io.read_text("state/aside/3") == "a" and io.read_text("state/aside/3.2") == "b"
  expect io.read_text("state/reports.log").count("is set aside as state/aside/3") == 2
}

test "a copy that a power cut tore is never queued, and the next run clears it away" {
  {
    used = used_store()
    batch = file_of("readings")
    Disk.power_loss_after = each(0..5)
    _ = used.enqueue(7, batch) catch _ { :copied }
  }

  Disk.restart(each(0..5))
  Store.open("state").prepare_folders()
  names = io.list_names("state/queue")
  expect names.is_empty() or (names == ["7"] and io.read_text("state/queue/7") == "readings")
}

test "copies leave room for the ledger" {
  used = used_store()
  batch = file_of("readings")
  Fs.free_bytes = spare_bytes
  expect used.enqueue(7, batch) fails io.Error { reason: :full, .. }
  used.save(Ledger.new(8))
}

test "a move to aside/ that's repeated after a power cut leaves just the moved copy" {
  {
    used = used_store()
    _ = used.enqueue(7, file_of("readings"))
    Disk.power_loss_after = each(0..6)
    used.move_aside(7, "7") catch _ {}
  }

  Disk.restart(each(0..5))
  Store.open("state").move_aside(7, "7")
  Disk.restart(each(0..5))
  expect io.list_names("state/queue").is_empty() and io.read_text("state/aside/7") == "readings"
}

test "a move to aside/ takes a free name, and never replaces other bytes" {
  used = used_store()
  _ = used.enqueue(7, file_of("readings"))
  for name in ["7", "7.2.unreported"] { io.save("state/aside/{name}", "other readings") }
  expect used.free_aside_name(7) == "7.3"
  expect used.move_aside(7, "7") fails io.Error { reason: :exists, .. }
  expect used.queued_numbers() == [7] and io.read_text("state/aside/7") == "other readings"
}
