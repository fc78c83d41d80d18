// When the whole program skips a gap, and when it doesn't.
import server/scenarios { main_host, move_clock, read_file, remove_file, wait, write_file }
import ./site { Billing, FakeBilling, at_site, billed, hub_writes, reports, start_collector, stop }

with scenarios, Billing = FakeBilling {}

test "later batches are held until the gap timeout, and then the gap is skipped and reported" {
  at_site(() => {
    _ = start_collector("--gap-timeout 30s")
    hub_writes([1])
    wait(2m)  // Nothing is missing until a later batch comes.
    hub_writes([4, 6])
    wait(29s)
    expect billed() == [1] and reports().is_empty()
    wait(3s)
    expect billed() == [1, 4]
    wait(2s)
    expect billed() == [1, 4, 6]
    expect reports() == [
      "skipped batches 2 to 3, still missing after the gap timeout",
      "skipped batch 5, still missing after the gap timeout",
    ]
  })
}

test "the gap timeout is ten minutes by default" {
  at_site(() => {
    hub_writes([2])
    _ = start_collector()
    wait(10m - 1s)
    expect reports().is_empty()
    wait(5s)
    expect billed() == [2]
  })
}

test "a backlog's gaps time out together, and each has its own report" {
  with Billing = FakeBilling { latency: 10ms } {
    at_site(() => {
      numbers = List.filled_by(10, at => 2 * at + 2)
      hub_writes(numbers)
      _ = start_collector("--gap-timeout 2s")
      wait(1990ms)
      expect billed() == [] and reports().is_empty()
      wait(2s)
      expect billed() == numbers
      expect reports()
        == numbers.map(number => "skipped batch {number - 1}, still missing after the gap timeout")
    })
  }
}

test "a hub that's steadily filling in old batches loses none" {
  with Billing = FakeBilling { latency: 10ms } {
    at_site(() => {
      hub_writes([2, 4, 6, 8, 10])
      _ = start_collector("--gap-timeout 1s")
      for number in [1, 3, 5, 7, 9] {
        wait(600ms)
        hub_writes([number])
      }

      wait(2s)
      expect billed() == [1, 2, 3, 4, 5, 6, 7, 8, 9, 10] and reports().is_empty()
    })
  }
}

test "a gap gets the whole timeout from the batch above it, even if a higher one came earlier" {
  with Billing = FakeBilling { latency: 10ms } {
    at_site(() => {
      _ = start_collector("--gap-timeout 1s")
      hub_writes([1, 9])
      wait(800ms)
      hub_writes([3])
      wait(990ms)
      expect billed() == [1] and reports().is_empty()
      wait(500ms)  // That's time for the work, but not for another timeout.
      expect billed() == [1, 3, 9]
      expect reports() == [
        "skipped batch 2, still missing after the gap timeout",
        "skipped batches 4 to 8, still missing after the gap timeout",
      ]
    })
  }
}

test "neither a late file nor a repeated one puts a skip off" {
  at_site(() => {
    hub_writes([2, 4])
    _ = start_collector("--first 2 --gap-timeout 30s")
    wait(20s)
    hub_writes([1, 2, 4])
    wait(12s)
    expect billed() == [2, 4]
  })
}

test "neither a restart nor a jump in the date shortens the gap timeout" {
  at_site(() => {
    hub_writes([2])
    first = start_collector("--gap-timeout 30s")
    wait(20s)
    stop(first)
    _ = start_collector("--gap-timeout 30s")
    wait(1s)
    move_clock(24h)
    wait(28s)
    expect reports().is_empty()
    wait(5s)
    expect billed() == [2]
  })
}

test "a batch that only the look before a skip finds begins the timeout again" {
  at_site(() => {
    hub_writes([9])
    _ = start_collector("--gap-timeout 30s")
    wait(29s)
    main_host().edit_disk(disk => disk.files["spool/batch-3.dat"] = copy "readings 3".bytes)
    wait(30s)
    expect reports().is_empty()
    wait(10s)
    expect billed() == [3, 9]
  })
}

test "a batch that can't be read arrives once, however often it's tried" {
  at_site(() => {
    hub_writes([2])
    main_host().edit_disk(disk => disk.denied = ["spool/batch-2.dat"])
    _ = start_collector("--gap-timeout 30s")
    wait(31s)
    expect reports() == ["skipped batch 1, still missing after the gap timeout"]
  })
}

test "a batch that comes in time is delivered, even if the watch misses it" {
  at_site(() => {
    hub_writes([2])
    _ = start_collector("--gap-timeout 30s")
    wait(29s)
    main_host().edit_disk(disk => disk.files["spool/batch-1.dat"] = copy "readings 1".bytes)
    wait(10s)
    expect billed() == [1, 2] and reports().is_empty()
  })
}

test "a batch that can't be read isn't skipped" {
  at_site(() => {
    hub_writes([1, 2])
    main_host().edit_disk(disk => disk.denied = ["spool/batch-1.dat"])
    _ = start_collector("--gap-timeout 5s")
    wait(1m)
    expect billed() == [] and reports().is_empty()
    main_host().edit_disk(disk => disk.denied = [])
    wait(30s)
    expect billed() == [1, 2]
  })
}

test "a failing batch isn't skipped, even if every copy of it is lost" {
  at_site(() => {
    write_file("down", "")
    hub_writes([1, 2])
    first = start_collector("--gap-timeout 5s")
    wait(5s)
    stop(first)
    for path in ["down", "spool/batch-1.dat", "state/queue/1"] { remove_file(path) }
    _ = start_collector("--gap-timeout 5s")
    wait(1m)
    expect billed() == [] and reports().is_empty()
  })
}

test "a late batch is set aside once, whether or not the collector is running when it comes" {
  at_site(() => {
    hub_writes([3])
    first = start_collector("--gap-timeout 5s")
    wait(10s)
    hub_writes([1])
    wait(1s)
    stop(first)
    hub_writes([2, 4])
    _ = start_collector()
    wait(10s)
    expect billed() == [3, 4]
    expect read_file("state/aside/1") == "readings 1" and read_file("state/aside/2") == "readings 2"
    expect reports()[1..] == [
      "batch 1 arrived after it was skipped, and is set aside as state/aside/1",
      "batch 2 arrived after it was skipped, and is set aside as state/aside/2",
    ]
  })
}

test "a stray batch with a far higher number is held, and lower ones are delivered as usual" {
  with Billing = FakeBilling { latency: 10ms } {
    at_site(() => {
      _ = start_collector("--gap-timeout 500ms")
      hub_writes([1, 900000])
      wait(1s)
      hub_writes([2, 3])
      wait(1s)
      expect billed() == [1, 2, 3] and read_file("state/queue/900000") == "readings 900000"
      expect reports() == ["batch 900000 is too far ahead, so it stays held"]
    })
  }
}

test "a gap of more than --max-skip is reported once in each run, until a restart allows it" {
  at_site(() => {
    hub_writes([1, 5, 10])
    var expected: List<Text> = ["skipped batches 2 to 4, still missing after the gap timeout"]
    for _ in 0..2 {
      collector = start_collector("--max-skip 3 --gap-timeout 500ms")
      wait(5m)
      stop(collector)
      expected.push("batch 10 is too far ahead, so it stays held")
      expect billed() == [1, 5] and reports() == expected
    }

    _ = start_collector("--max-skip 4 --gap-timeout 500ms")
    wait(490ms)
    expect reports() == expected
    wait(5s)
    expected.push("skipped batches 6 to 9, still missing after the gap timeout")
    expect billed() == [1, 5, 10] and reports() == expected
  })
}

test "up to 1000 numbers are skipped by default" {
  at_site(() => {
    hub_writes([1001, 2003])
    _ = start_collector("--gap-timeout 1s")
    wait(1m)
    expect billed() == [1001]
      and reports()[1..] == ["batch 2003 is too far ahead, so it stays held"]
  })
}

test "a stray batch is gone once its file and its copy have been removed" {
  at_site(() => {
    hub_writes([5])
    first = start_collector("--max-skip 3 --gap-timeout 1s")
    wait(5s)
    stop(first)
    for path in ["spool/batch-5.dat", "state/queue/5"] { remove_file(path) }
    _ = start_collector("--max-skip 3 --gap-timeout 1s")
    hub_writes([1])
    wait(5m)
    expect billed() == [1] and reports() == ["batch 5 is too far ahead, so it stays held"]
  })
}
