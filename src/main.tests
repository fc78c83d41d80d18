import file_details
import io
import server/scenarios {
  main_host, move_clock, read_file, remove_file, run_command, set_disk_fault, start_command, wait,
  write_file,
}
import ./site {
  Billing, FakeBilling, at_site, billed, hub_rotates, hub_writes, reports, start_collector, stop,
}

with scenarios, Billing = FakeBilling {}

test "batches are delivered in order, however they arrive" {
  at_site(() => {
    hub_writes([2, 10, 1])
    _ = start_collector()
    wait(10s)
    expect billed() == [1, 2]
    hub_writes([9, 8, 7, 6, 5, 4, 3])
    wait(20s)
    expect billed() == [1, 2, 3, 4, 5, 6, 7, 8, 9, 10]
  })
}

test "a failing batch is retried, and holds up the later ones even once they're rotated away" {
  at_site(() => {
    write_file("down", "")
    collector = start_collector()
    hub_writes([1, 2])
    wait(1s)
    hub_rotates([1, 2])
    wait(29s)
    expect collector.stderr().count("batch 1 will be retried: the command exited with 1") == 3
    expect not collector.stderr().contains("batch 2")
    remove_file("down")
    wait(10s)
    expect billed() == [1, 2]
  })
}

test "stopping at any moment repeats nothing and loses nothing" {
  at_site(() => {
    hub_writes([1, 2])
    first = start_collector()
    wait(each(100ms, 1500ms, 2050ms, 3s, 5s))
    stop(first)
    _ = start_collector()
    wait(5s)
    expect billed() == [1, 2]
  })
}

test "each signal to stop lets the command finish, records it, and starts no other" {
  at_site(() => {
    hub_writes([1, 2])
    first = start_collector()
    wait(500ms)
    first.signal(each(:term, :int, :hup))
    expect first.wait_for_exit(10s) == 0 and billed() == [1]
    _ = start_collector()
    wait(5s)
    expect billed() == [1, 2]
  })
}

test "stopping waits for a command for as long as its timeout allows" {
  at_site(() => {
    write_file("stuck", "")
    hub_writes([1])
    first = start_collector("--timeout 10m")
    wait(1s)
    first.signal(:term)
    expect first.wait_for_exit(9m) is none
    expect first.wait_for_exit(2m) == 0
    remove_file("stuck")
    expect run_command("settle 1 undelivered --state state").exit_code == 0
    _ = start_collector()
    wait(5s)
    expect billed() == [1]
  })
}

test "stopping on a full disk is an error, and the unrecorded batch isn't sent again" {
  at_site(() => {
    hub_writes([1, 2])
    first = start_collector()
    wait(1500ms)
    set_disk_fault(:full)
    first.signal(:term)
    expect first.wait_for_exit(10s) == 1
    set_disk_fault(:ok)
    second = start_collector()
    wait(1m)
    expect billed() == [1] and second.stderr().contains("batch 1 is in doubt")
  })
}

test "a delivery is recorded once a full disk has room again" {
  at_site(() => {
    hub_writes([1, 2])
    _ = start_collector()
    wait(1500ms)
    set_disk_fault(:full)
    wait(30s)
    set_disk_fault(:ok)
    wait(15s)
    expect billed() == [1, 2]
  })
}

test "of two collectors that start together, one runs" {
  at_site(() => {
    hub_writes([1, 2])
    both = [start_collector(), start_collector()]
    wait(10s)
    expect both.filter_map(collector => collector.exit_code()) == [1] and billed() == [1, 2]
  })
}

test "a missing spool or a bad option is refused" {
  at_site(() => {
    expect run_command("run --spool nowhere --state state --deliver import").exit_code == 1
    option = each("--timeout 0s", "--first -1", "--max-skip 0", "--prefix a/b")
    expect start_collector(option).wait_for_exit(1s) == 2
  })
}

test "later batches are held until the gap timeout, and then the gap is skipped and reported" {
  at_site(() => {
    _ = start_collector("--gap-timeout 30s")
    hub_writes([1])
    wait(2m)  // Nothing is missing until a later batch comes.
    hub_writes([4, 6])
    wait(29s)
    expect billed() == [1] and reports().is_empty()
    wait(3s)
    expect billed() == [1, 4]
    wait(2s)
    expect billed() == [1, 4, 6]
    expect reports() == [
      "skipped batches 2 to 3, still missing after the gap timeout",
      "skipped batch 5, still missing after the gap timeout",
    ]
  })
}

test "a backlog's gaps time out together, and each has its own report" {
  with Billing = FakeBilling { latency: 10ms } {
    at_site(() => {
      numbers = List.filled_by(10, at => 2 * at + 2)
      hub_writes(numbers)
      _ = start_collector("--gap-timeout 2s")
      wait(1990ms)
      expect billed() == [] and reports().is_empty()
      wait(2s)
      expect billed() == numbers
      expect reports()
        == numbers.map(number => "skipped batch {number - 1}, still missing after the gap timeout")
    })
  }
}

test "a hub that's steadily filling in old batches loses none" {
  with Billing = FakeBilling { latency: 10ms } {
    at_site(() => {
      hub_writes([2, 4, 6, 8, 10])
      _ = start_collector("--gap-timeout 1s")
      for number in [1, 3, 5, 7, 9] {
        wait(600ms)
        hub_writes([number])
      }

      wait(2s)
      expect billed() == [1, 2, 3, 4, 5, 6, 7, 8, 9, 10] and reports().is_empty()
    })
  }
}

test "a gap gets the whole timeout from the batch above it, even if a higher one came earlier" {
  with Billing = FakeBilling { latency: 10ms } {
    at_site(() => {
      _ = start_collector("--gap-timeout 1s")
      hub_writes([1, 9])
      wait(800ms)
      hub_writes([3])
      wait(990ms)
      expect billed() == [1] and reports().is_empty()
      wait(500ms)  // That's time for the work, but not for another timeout.
      expect billed() == [1, 3, 9]
      expect reports() == [
        "skipped batch 2, still missing after the gap timeout",
        "skipped batches 4 to 8, still missing after the gap timeout",
      ]
    })
  }
}

test "neither a late file nor a repeated one puts a skip off" {
  at_site(() => {
    hub_writes([2, 4])
    _ = start_collector("--first 2 --gap-timeout 30s")
    wait(20s)
    hub_writes([1, 2, 4])
    wait(12s)
    expect billed() == [2, 4]
  })
}

test "a batch that only the look before a skip finds begins the timeout again" {
  at_site(() => {
    hub_writes([9])
    _ = start_collector("--gap-timeout 30s")
    wait(29s)
    main_host().edit_disk(disk => disk.files["spool/batch-3.dat"] = copy "readings 3".bytes)
    wait(30s)
    expect reports().is_empty()
    wait(10s)
    expect billed() == [3, 9]
  })
}

test "a batch that can't be read arrives once, however often it's tried" {
  at_site(() => {
    hub_writes([2])
    main_host().edit_disk(disk => disk.denied = ["spool/batch-2.dat"])
    _ = start_collector("--gap-timeout 30s")
    wait(31s)
    expect reports() == ["skipped batch 1, still missing after the gap timeout"]
  })
}

test "a stray batch with a far higher number is held, and lower ones are delivered as usual" {
  with Billing = FakeBilling { latency: 10ms } {
    at_site(() => {
      _ = start_collector("--gap-timeout 500ms")
      hub_writes([1, 900000])
      wait(1s)
      hub_writes([2, 3])
      wait(1s)
      expect billed() == [1, 2, 3] and read_file("state/queue/900000") == "readings 900000"
      expect reports() == ["batch 900000 is too far ahead, so it stays held"]
    })
  }
}

test "a gap of more than --max-skip is reported once in each run, until a restart allows it" {
  at_site(() => {
    hub_writes([1, 5, 10])
    var expected: List<Text> = ["skipped batches 2 to 4, still missing after the gap timeout"]
    for _ in 0..2 {
      collector = start_collector("--max-skip 3 --gap-timeout 500ms")
      wait(5m)
      stop(collector)
      expected.push("batch 10 is too far ahead, so it stays held")
      expect billed() == [1, 5] and reports() == expected
    }

    _ = start_collector("--max-skip 4 --gap-timeout 500ms")
    wait(490ms)
    expect reports() == expected
    wait(5s)
    expected.push("skipped batches 6 to 9, still missing after the gap timeout")
    expect billed() == [1, 5, 10] and reports() == expected
  })
}

test "up to 1000 numbers are skipped by default" {
  at_site(() => {
    hub_writes([1001, 2003])
    _ = start_collector("--gap-timeout 1s")
    wait(1m)
    expect billed() == [1001]
      and reports()[1..] == ["batch 2003 is too far ahead, so it stays held"]
  })
}

test "a stray batch is gone once its file and its copy have been removed" {
  at_site(() => {
    hub_writes([5])
    first = start_collector("--max-skip 3 --gap-timeout 1s")
    wait(5s)
    stop(first)
    for path in ["spool/batch-5.dat", "state/queue/5"] { remove_file(path) }
    _ = start_collector("--max-skip 3 --gap-timeout 1s")
    hub_writes([1])
    wait(5m)
    expect billed() == [1] and reports() == ["batch 5 is too far ahead, so it stays held"]
  })
}

test "a batch that comes in time is delivered, even if the watch misses it" {
  at_site(() => {
    hub_writes([2])
    _ = start_collector("--gap-timeout 30s")
    wait(29s)
    main_host().edit_disk(disk => disk.files["spool/batch-1.dat"] = copy "readings 1".bytes)
    wait(10s)
    expect billed() == [1, 2] and reports().is_empty()
  })
}

test "a batch that the watch misses is found within a minute, even with no gap to time" {
  at_site(() => {
    _ = start_collector()
    wait(1s)
    for number in 1..=2 {
      readings = "readings {number}"
      main_host().edit_disk(disk => disk.files["spool/batch-{number}.dat"] = copy readings.bytes)
      wait(61s)
      expect billed().size == number
    }
  })
}

test "a new file with a delivered number is set aside, even if the watch misses it" {
  at_site(() => {
    hub_writes([1])
    _ = start_collector()
    wait(5s)
    if each(false, true) {
      hub_rotates([1])
      wait(61s)
    }

    main_host().edit_disk(disk => disk.files["spool/batch-1.dat"] = copy "other readings".bytes)
    wait(61s)
    expect billed() == [1] and read_file("state/aside/1") == "other readings"
  })
}

test "a batch that can't be read isn't skipped" {
  at_site(() => {
    hub_writes([1, 2])
    main_host().edit_disk(disk => disk.denied = ["spool/batch-1.dat"])
    _ = start_collector("--gap-timeout 5s")
    wait(1m)
    expect billed() == [] and reports().is_empty()
    main_host().edit_disk(disk => disk.denied = [])
    wait(30s)
    expect billed() == [1, 2]
  })
}

test "a failing batch isn't skipped, even if every copy of it is lost" {
  at_site(() => {
    write_file("down", "")
    hub_writes([1, 2])
    first = start_collector("--gap-timeout 5s")
    wait(5s)
    stop(first)
    for path in ["down", "spool/batch-1.dat", "state/queue/1"] { remove_file(path) }
    _ = start_collector("--gap-timeout 5s")
    wait(1m)
    expect billed() == [] and reports().is_empty()
  })
}

test "a late batch is set aside once, whether or not the collector is running when it comes" {
  at_site(() => {
    hub_writes([3])
    first = start_collector("--gap-timeout 5s")
    wait(10s)
    hub_writes([1])
    wait(1s)
    stop(first)
    hub_writes([2, 4])
    _ = start_collector()
    wait(10s)
    expect billed() == [3, 4]
    expect read_file("state/aside/1") == "readings 1" and read_file("state/aside/2") == "readings 2"
    expect reports()[1..] == [
      "batch 1 arrived after it was skipped, and is set aside as state/aside/1",
      "batch 2 arrived after it was skipped, and is set aside as state/aside/2",
    ]
  })
}

test "neither a restart nor a jump in the date shortens the gap timeout" {
  at_site(() => {
    hub_writes([2])
    first = start_collector("--gap-timeout 30s")
    wait(20s)
    stop(first)
    _ = start_collector("--gap-timeout 30s")
    wait(1s)
    move_clock(24h)
    wait(28s)
    expect reports().is_empty()
    wait(5s)
    expect billed() == [2]
  })
}

test "the first number only matters to a new state folder" {
  at_site(() => {
    hub_writes([7, 8])
    first = start_collector("--first 8")
    wait(5s)
    stop(first)
    _ = start_collector("--first 7")
    wait(5s)
    expect billed() == [8] and read_file("state/aside/7") == "readings 7"
  })
}

test "a stop at any moment of a slow start is clean, and leaves no doubt" {
  at_site(() => {
    hub_writes([1, 2])
    set_disk_fault(:slow(100ms))
    first = start_collector()
    wait(50ms + 100ms * each(0..20))
    stop(first)
    _ = start_collector()
    wait(15s)
    expect billed() == [1, 2]
  })
}

test "a batch that's being set aside at a stop is listed in reports.log by the next run" {
  at_site(() => {
    hub_writes([1])
    set_disk_fault(:slow(100ms))
    first = start_collector("--first 2")
    wait(50ms + 100ms * each(0..25))
    stop(first)
    _ = start_collector("--first 2")
    wait(15s)
    expect reports()
      .has("batch 1 is before the first, which is 2, and is set aside as state/aside/1")
  })
}

test "a batch that comes at any moment of a slow start is seen at once" {
  at_site(() => {
    hub_writes([2, 3])
    write_file("spool/part", "readings 1")
    set_disk_fault(:slow(100ms))
    _ = start_collector()
    wait(50ms + 100ms * each(0..20))
    main_host().run_function(() => io.rename("spool/part", "spool/batch-1.dat", durable: false))
    wait(15s)
    expect billed() == [1, 2, 3]
  })
}

test "a collector waits for one that's stopping, and takes over from it" {
  at_site(() => {
    hub_writes([1, 2])
    first = start_collector()
    wait(500ms)
    first.signal(:term)
    _ = start_collector()
    wait(5s)
    expect first.exit_code() == 0 and billed() == [1, 2]
  })
}

test "losing the spool is an error, but the running command is still recorded" {
  at_site(() => {
    hub_writes([1, 2])
    first = start_collector()
    wait(500ms)
    main_host().run_function(() => io.rename("spool", "gone"))
    expect first.wait_for_exit(10s) == 1 and billed() == [1]
    main_host().run_function(() => io.rename("gone", "spool"))
    _ = start_collector()
    wait(5s)
    expect billed() == [1, 2]
  })
}

test "whichever part of the spool's path is replaced, the collector exits with an error" {
  at_site(() => {
    main_host().run_function(() => {
      io.make_folders("disk/hub/out")
      file_details.make_symlink("disk", "link")
    })

    collector = start_command("run --spool link/hub/out --state state --deliver import")
    wait(each(1s, 5m))
    expect collector.exit_code() is none
    replaced: Path = each("link", "disk", "disk/hub", "disk/hub/out")
    main_host().run_function(() => {
      io.rename(replaced, "old")
      io.make_folders(if io.exists("disk/hub/out") { "link/hub/out" } else { "disk/hub/out" })
    })

    expect collector.wait_for_exit(61s) == 1
    expect collector.stderr().contains("the spool folder was moved or removed")
  })
}

test "a batch that can't be read gets no command, and is tried again after the retry delay" {
  at_site(() => {
    hub_writes([1])
    main_host().edit_disk(disk => disk.denied = ["spool/batch-1.dat"])
    collector = start_collector("--retry-delay 3s")
    wait(5s)
    main_host().edit_disk(disk => disk.denied = [])
    wait(6s)
    expect billed() == [1] and not collector.stderr().contains("the command")
  })
}

test "the prefix and the suffix say which files are batches" {
  at_site(() => {
    write_file("spool/m1.csv", "readings 1")
    for name in ["batch-2.dat", "m2.dat", "batch-2.csv", "m2.csv.tmp"] {
      write_file("spool/{name}", "readings 2")
    }

    _ = start_collector("--prefix m --suffix .csv")
    wait(10s)
    expect billed() == [1]
  })
}

test "the gap timeout is ten minutes by default" {
  at_site(() => {
    hub_writes([2])
    _ = start_collector()
    wait(10m - 1s)
    expect reports().is_empty()
    wait(5s)
    expect billed() == [2]
  })
}

test "times that are as good as forever don't overflow" {
  long = "100000000h"  // Ten times this is refused as an option.
  at_site(() => {
    hub_writes([1, 3])
    collector = start_collector("--gap-timeout {long} --timeout {long} --retry-delay {long}")
    wait(5m)
    write_file("down", "")
    hub_writes([2])
    wait(5m)
    expect billed() == [1] and reports().is_empty() and collector.stderr().count("retried") == 1
    stop(collector)
  })
}

test "the sequence ends at the largest number, and doesn't wrap around" {
  last = Int.max_value() - 1
  at_site(() => {
    hub_writes([last, last + 1])
    first = start_collector("--gap-timeout 1s --max-skip {Int.max_value()}")
    wait(5s)
    stop(first)
    hub_writes([0, 1])
    second = start_collector("--gap-timeout 1s")
    wait(5s)
    expect billed() == [last] and read_file("state/aside/1") == "readings 1"
    stop(second)
  })
}
