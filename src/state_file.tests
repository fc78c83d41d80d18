import system { FakeDisk, FakeLog }
import ./store { used_store }

with Fs, Disk, FileInfo, FileControl = FakeDisk.new(), Log = FakeLog.new()

test "a new folder has no ledger, and a saved one outlasts a power cut" {
  io.make_folders("state")
  expect load(Store.open("state")) is none
  _ = used_store()
  Disk.restart(each(0..5))
  expect load(Store.open("state")) == Ledger.new(7)
}

test "a lost or damaged ledger isn't taken for a new one" {
  used = used_store()
  io.save("state/state.json", "")
  expect load(used) fails e and "{e}".contains("is damaged")
  io.remove("state/state.json")
  expect load(used) fails e and "{e}".contains("has been lost")
}
