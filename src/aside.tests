import system { FakeDisk, FakeLog }
import ./store { file_of, used_store }

with Fs, Disk, FileInfo, FileControl = FakeDisk.new(), Log = FakeLog.new()

test "each version of a batch is set aside once" {
  used = used_store()
  expect ["a", "b", "a", "b"].map(text => add(used, 3, file_of(text), "is late") is not none)
    == [true, true, false, false]
  expect io.read_text("state/aside/3") == "a" and io.read_text("state/aside/3.2") == "b"
}

test "a batch is set aside even if someone has removed the folder" {
  used = used_store()
  io.remove("state/aside")
  _ = add(used, 3, file_of("late"), "is late")
  expect io.read_text("state/aside/3") == "late"
}

test "a batch that can't be reported is kept all the same, and is reported later" {
  used = used_store()
  io.make_folders("state/reports.log")
  for text in ["a", "b"] {
    expect add(used, 3, file_of(text), "is late") fails io.Error { .. }
  }

  expect io.list_names("state/aside") == ["3.2.unreported", "3.unreported"]
  io.remove("state/reports.log")
  finish_reports(used)
  expect io.read_text("state/aside/3") == "a" and io.read_text("state/aside/3.2") == "b"
  expect io.read_text("state/reports.log").count("is set aside as state/aside/3") == 2
}

test "a move to aside/ that's repeated after a power cut leaves just the moved copy" {
  {
    used = used_store()
    _ = queue.add(used, 7, file_of("readings"))
    Disk.power_loss_after = each(0..6)
    move_from_queue(used, 7, "7") catch _ {}
  }

  Disk.restart(each(0..5))
  move_from_queue(Store.open("state"), 7, "7")
  Disk.restart(each(0..5))
  expect io.list_names("state/queue").is_empty() and io.read_text("state/aside/7") == "readings"
}

test "a move to aside/ takes a free name, and never replaces other bytes" {
  used = used_store()
  _ = queue.add(used, 7, file_of("readings"))
  for name in ["7", "7.2.unreported"] { io.save("state/aside/{name}", "other readings") }
  expect free_name(used, 7) == "7.3"
  expect move_from_queue(used, 7, "7") fails io.Error { reason: :exists, .. }
  expect queue.numbers(used) == [7] and io.read_text("state/aside/7") == "other readings"
}
