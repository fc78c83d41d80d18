import io
import system { FakeDisk, FakeLog }

with Fs, Disk, FileInfo, FileControl = FakeDisk.new(), Log = FakeLog.new()

pub fn used_store() -> Store {
  io.make_folders("state")
  opened = Store.open("state")
  opened.save(Ledger.new(7))
  opened.prepare_folders()
  opened
}

pub fn file_of(contents: Str) -> io.File {
  io.save("batch", contents)
  io.open("batch")
}

test "a new folder has no ledger, and a saved one outlasts a power cut" {
  io.make_folders("state")
  expect Store.open("state").load() is none
  _ = used_store()
  Disk.restart(each(0..5))
  expect Store.open("state").load() == Ledger.new(7)
}

test "a lost or damaged ledger isn't taken for a new one" {
  used = used_store()
  io.save("state/state.json", "")
  expect used.load() fails e and "{e}".contains("is damaged")
  io.remove("state/state.json")
  expect used.load() fails e and "{e}".contains("has been lost")
}

test "only one store is open at a time" {
  _first = used_store()
  expect Store.open("state") fails e and "{e}".contains("another collector")
}
