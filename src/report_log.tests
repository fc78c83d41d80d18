import system { FakeDisk, FakeLog }
import ./store { used_store }

with Fs, Disk, FileInfo, FileControl = FakeDisk.new(), Log = FakeLog.new()

test "a report goes to the log and to a file" {
  write(used_store(), "skipped batch 2")
  expect Log.lines == ["skipped batch 2"]
  expect io.read_text("state/reports.log") == "2027-03-01T09:00:00.000Z skipped batch 2\n"
}

test "a report starts on a new line, even after a crash has torn the last one" {
  used = used_store()
  io.save("state/reports.log", "2027-03")
  write(used, "skipped batch 2")
  expect io.read_text("state/reports.log") == "2027-03\n2027-03-01T09:00:00.000Z skipped batch 2\n"
}

test "a report that's retried outlasts a power cut, whichever two writes failed" {
  used = used_store()
  Fs.failing_changes = [each(0..6), each(0..3)]
  for _ in 0..3 {
    write(used, "skipped batch 2") catch _ { continue }
    break
  }

  Fs.failing_changes = []
  Disk.restart(each(0..3))
  expect io.read_text("state/reports.log").contains("skipped batch 2\n")
}
