import file_details
import io
import server/scenarios {
  main_host, read_file, remove_file, run_command, set_disk_fault, start_command, wait, write_file,
}
import ./site {
  Billing, FakeBilling, at_site, billed, hub_rotates, hub_writes, reports, start_collector, stop,
}

with scenarios, Billing = FakeBilling {}

test "batches are delivered in order, however they arrive" {
  at_site(() => {
    hub_writes([2, 10, 1])
    _ = start_collector()
    wait(10s)
    expect billed() == [1, 2]
    hub_writes([9, 8, 7, 6, 5, 4, 3])
    wait(20s)
    expect billed() == [1, 2, 3, 4, 5, 6, 7, 8, 9, 10]
  })
}

test "a failing batch is retried, and holds up the later ones even once they're rotated away" {
  at_site(() => {
    write_file("down", "")
    collector = start_collector()
    hub_writes([1, 2])
    wait(1s)
    hub_rotates([1, 2])
    wait(29s)
    expect collector.stderr().count("batch 1 will be retried: the command exited with 1") == 3
    expect not collector.stderr().contains("batch 2")
    remove_file("down")
    wait(10s)
    expect billed() == [1, 2]
  })
}

test "stopping at any moment repeats nothing and loses nothing" {
  at_site(() => {
    hub_writes([1, 2])
    first = start_collector()
    wait(each(100ms, 1500ms, 2050ms, 3s, 5s))
    stop(first)
    _ = start_collector()
    wait(5s)
    expect billed() == [1, 2]
  })
}

test "each signal to stop lets the command finish, records it, and starts no other" {
  at_site(() => {
    hub_writes([1, 2])
    first = start_collector()
    wait(500ms)
    first.signal(each(:term, :int, :hup))
    expect first.wait_for_exit(10s) == 0 and billed() == [1]
    _ = start_collector()
    wait(5s)
    expect billed() == [1, 2]
  })
}

test "stopping waits for a command for as long as its timeout allows" {
  at_site(() => {
    write_file("stuck", "")
    hub_writes([1])
    first = start_collector("--timeout 10m")
    wait(1s)
    first.signal(:term)
    expect first.wait_for_exit(9m) is none
    expect first.wait_for_exit(2m) == 0
    remove_file("stuck")
    expect run_command("settle 1 undelivered --state state").exit_code == 0
    _ = start_collector()
    wait(5s)
    expect billed() == [1]
  })
}

test "stopping on a full disk is an error, and the unrecorded batch isn't sent again" {
  at_site(() => {
    hub_writes([1, 2])
    first = start_collector()
    wait(1500ms)
    set_disk_fault(:full)
    first.signal(:term)
    expect first.wait_for_exit(10s) == 1
    set_disk_fault(:ok)
    second = start_collector()
    wait(1m)
    expect billed() == [1] and second.stderr().contains("batch 1 is in doubt")
  })
}

test "a delivery is recorded once a full disk has room again" {
  at_site(() => {
    hub_writes([1, 2])
    _ = start_collector()
    wait(1500ms)
    set_disk_fault(:full)
    wait(30s)
    set_disk_fault(:ok)
    wait(15s)
    expect billed() == [1, 2]
  })
}

test "of two collectors that start together, one runs" {
  at_site(() => {
    hub_writes([1, 2])
    both = [start_collector(), start_collector()]
    wait(10s)
    expect both.filter_map(collector => collector.exit_code()) == [1] and billed() == [1, 2]
  })
}

test "a missing spool or a bad option is refused" {
  at_site(() => {
    expect run_command("run --spool nowhere --state state --deliver import").exit_code == 1
    option = each("--timeout 0s", "--first -1", "--max-skip 0", "--prefix a/b")
    expect start_collector(option).wait_for_exit(1s) == 2
  })
}

test "a batch that the watch misses is found within a minute, even with no gap to time" {
  at_site(() => {
    _ = start_collector()
    wait(1s)
    for number in 1..=2 {
      readings = "readings {number}"
      main_host().edit_disk(disk => disk.files["spool/batch-{number}.dat"] = copy readings.bytes)
      wait(61s)
      expect billed().size == number
    }
  })
}

test "a new file with a delivered number is set aside, even if the watch misses it" {
  at_site(() => {
    hub_writes([1])
    _ = start_collector()
    wait(5s)
    if each(false, true) {
      hub_rotates([1])
      wait(61s)
    }

    main_host().edit_disk(disk => disk.files["spool/batch-1.dat"] = copy "other readings".bytes)
    wait(61s)
    expect billed() == [1] and read_file("state/aside/1") == "other readings"
  })
}

test "the first number only matters to a new state folder" {
  at_site(() => {
    hub_writes([7, 8])
    first = start_collector("--first 8")
    wait(5s)
    stop(first)
    _ = start_collector("--first 7")
    wait(5s)
    expect billed() == [8] and read_file("state/aside/7") == "readings 7"
  })
}

test "a stop at any moment of a slow start is clean, and leaves no doubt" {
  at_site(() => {
    hub_writes([1, 2])
    set_disk_fault(:slow(100ms))
    first = start_collector()
    wait(50ms + 100ms * each(0..20))
    stop(first)
    _ = start_collector()
    wait(15s)
    expect billed() == [1, 2]
  })
}

test "a batch that's being set aside at a stop is listed in reports.log by the next run" {
  at_site(() => {
    hub_writes([1])
    set_disk_fault(:slow(100ms))
    first = start_collector("--first 2")
    wait(50ms + 100ms * each(0..25))
    stop(first)
    _ = start_collector("--first 2")
    wait(15s)
    expect reports()
      .has("batch 1 is before the first, which is 2, and is set aside as state/aside/1")
  })
}

test "a batch that comes at any moment of a slow start is seen at once" {
  at_site(() => {
    hub_writes([2, 3])
    write_file("spool/part", "readings 1")
    set_disk_fault(:slow(100ms))
    _ = start_collector()
    wait(50ms + 100ms * each(0..20))
    main_host().run_function(() => io.rename("spool/part", "spool/batch-1.dat", durable: false))
    wait(15s)
    expect billed() == [1, 2, 3]
  })
}

test "a collector waits for one that's stopping, and takes over from it" {
  at_site(() => {
    hub_writes([1, 2])
    first = start_collector()
    wait(500ms)
    first.signal(:term)
    _ = start_collector()
    wait(5s)
    expect first.exit_code() == 0 and billed() == [1, 2]
  })
}

test "losing the spool is an error, but the running command is still recorded" {
  at_site(() => {
    hub_writes([1, 2])
    first = start_collector()
    wait(500ms)
    main_host().run_function(() => io.rename("spool", "gone"))
    expect first.wait_for_exit(10s) == 1 and billed() == [1]
    main_host().run_function(() => io.rename("gone", "spool"))
    _ = start_collector()
    wait(5s)
    expect billed() == [1, 2]
  })
}

test "whichever part of the spool's path is replaced, the collector exits with an error" {
  at_site(() => {
    main_host().run_function(() => {
      io.make_folders("disk/hub/out")
      file_details.make_symlink("disk", "link")
    })

    collector = start_command("run --spool link/hub/out --state state --deliver import")
    wait(each(1s, 5m))
    expect collector.exit_code() is none
    replaced: Path = each("link", "disk", "disk/hub", "disk/hub/out")
    main_host().run_function(() => {
      io.rename(replaced, "old")
      io.make_folders(if io.exists("disk/hub/out") { "link/hub/out" } else { "disk/hub/out" })
    })

    expect collector.wait_for_exit(61s) == 1
    expect collector.stderr().contains("the spool folder was moved or removed")
  })
}

test "a batch that can't be read gets no command, and is tried again after the retry delay" {
  at_site(() => {
    hub_writes([1])
    main_host().edit_disk(disk => disk.denied = ["spool/batch-1.dat"])
    collector = start_collector("--retry-delay 3s")
    wait(5s)
    main_host().edit_disk(disk => disk.denied = [])
    wait(6s)
    expect billed() == [1] and not collector.stderr().contains("the command")
  })
}

test "the prefix and the suffix say which files are batches" {
  at_site(() => {
    write_file("spool/m1.csv", "readings 1")
    for name in ["batch-2.dat", "m2.dat", "batch-2.csv", "m2.csv.tmp"] {
      write_file("spool/{name}", "readings 2")
    }

    _ = start_collector("--prefix m --suffix .csv")
    wait(10s)
    expect billed() == [1]
  })
}

test "times that are as good as forever don't overflow" {
  long = "100000000h"  // Ten times this is refused as an option.
  at_site(() => {
    hub_writes([1, 3])
    collector = start_collector("--gap-timeout {long} --timeout {long} --retry-delay {long}")
    wait(5m)
    write_file("down", "")
    hub_writes([2])
    wait(5m)
    expect billed() == [1] and reports().is_empty() and collector.stderr().count("retried") == 1
    stop(collector)
  })
}

test "the sequence ends at the largest number, and doesn't wrap around" {
  last = Int.max_value() - 1
  at_site(() => {
    hub_writes([last, last + 1])
    first = start_collector("--gap-timeout 1s --max-skip {Int.max_value()}")
    wait(5s)
    stop(first)
    hub_writes([0, 1])
    second = start_collector("--gap-timeout 1s")
    wait(5s)
    expect billed() == [last] and read_file("state/aside/1") == "readings 1"
    stop(second)
  })
}
