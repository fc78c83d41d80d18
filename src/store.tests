import io
import system { FakeDisk, FakeLog }
import ./ledger { Ledger }
import ./state_file

with Fs, Disk, FileInfo, FileControl = FakeDisk.new(), Log = FakeLog.new()

pub fn used_store() -> Store {
  io.make_folders("state")
  opened = Store.open("state")
  state_file.save(opened, Ledger.new(7))
  opened.prepare_folders()
  opened
}

pub fn file_of(contents: Str) -> io.File {
  io.save("batch", contents)
  io.open("batch")
}

test "only one store is open at a time" {
  _first = used_store()
  expect Store.open("state") fails e and "{e}".contains("another collector")
}
