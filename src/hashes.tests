// What a start makes of the files that it finds with delivered numbers.
import file_details
import io
import system { FileTime }
import server/scenarios { main_host, read_file, remove_file, wait, write_file }
import ./site {
  Billing, FakeBilling, at_site, billed, hub_rotates, hub_saves, hub_writes, is_all_quiet, names_in,
  reports, start_collector, stop, unchecked_report,
}

with scenarios, Billing = FakeBilling { latency: 10ms }

fn run_once(options: Str = "") {
  collector = start_collector(options)
  wait(5s)
  stop(collector)
}

fn run_on_empty_spool(options: Str = "") {
  main_host().run_function(() => {
    io.rename("spool", "unmounted")
    io.make_folders("spool")
  })

  run_once(options)
  main_host().run_function(() => {
    io.remove("spool")
    io.rename("unmounted", "spool")
  })
}

fn date_from_now(name: Str, offset: Duration) {
  main_host().run_function(() => {
    time = FileTime.of(Clock.now() + offset)
    file_details.set_times("spool/{name}", time, time)
  })
}

test "a rotated file is judged by its bytes after a run without --rotated, whatever its time is" {
  at_site(() => {
    hub_writes([1])
    run_once()
    contents = each("readings A", "readings 1")
    hub_saves("batch-1.dat", contents)
    hub_rotates([1])
    hub_writes([2])
    run_once()
    date_from_now("batch-1.dat.1", each(-365 * 24h, 1h))
    run_once("--rotated .1")
    expect billed() == [1, 2]
    if contents == "readings 1" {
      expect reports().is_empty() and names_in("state/aside").is_empty()
    } else {
      expect read_file("state/aside/1") == contents
      expect reports()
        == ["batch 1 arrived again after it was delivered, and is set aside as state/aside/1"]
    }
  })
}

test "a start on an empty spool forgets only the hashes that are more than 10,000 below the next" {
  options = "--max-skip 20000 --gap-timeout 500ms"
  at_site(() => {
    hub_writes([1, 2, 10001])
    run_once(options)
    run_once(options)
    expect reports().size == 1
    run_on_empty_spool(options)
    for _ in 0..2 {
      run_once(options)
      expect billed() == [1, 2, 10001] and names_in("state/aside") == ["1"]
      expect reports()[1..] == [unchecked_report(1)]
    }
  })
}

test "a start sets aside a file whose hash has been forgotten, whatever its name and its time" {
  at_site(() => {
    hub_writes([1])
    run_once()
    remove_file("state/sent/1")
    date_from_now("batch-1.dat", each(-365 * 24h, 1h))
    if each(true, false) { hub_rotates([1]) }
    run_once("--rotated .1")
    expect billed() == [1] and reports() == [unchecked_report(1)]
    expect read_file("state/aside/1") == "readings 1"
  })
}

test "the size and the time that an earlier release noted don't stand in for a hash" {
  at_site(() => {
    hub_writes([1])
    run_once()
    stat = main_host().run_function(() => io.stat("spool/batch-1.dat")) else panic("it's there")
    write_file("state/sent/1", "size {stat.size}, modified {stat.modified}\n")
    run_once()
    expect reports() == [unchecked_report(1)]
  })
}

test "a file that can't be checked gets that report, even if it has to wait for reports.log" {
  at_site(() => {
    hub_writes([1])
    run_once()
    remove_file("state/sent/1")
    main_host().run_function(() => io.make_folders("state/reports.log"))
    _ = start_collector()
    wait(5s)
    main_host().run_function(() => io.remove("state/reports.log"))
    wait(2m)
    expect reports() == [unchecked_report(1)]
  })
}

test "a file that comes while the collector runs has arrived again, with or without a hash" {
  at_site(() => {
    hub_writes([1])
    run_once()
    hub_rotates([1])
    if each(false, true) { remove_file("state/sent/1") }
    _ = start_collector()
    wait(5s)
    hub_writes([1])
    wait(5s)
    expect reports()
      == ["batch 1 arrived again after it was delivered, and is set aside as state/aside/1"]
  })
}

test "new readings that came under delivered numbers while the collector was down are set aside" {
  with Billing = FakeBilling { latency: 1s } {
    at_site(() => {
      hub_writes([1, 2, 3])
      first = start_collector()
      wait(10s)
      stop(first)
      write_file("spool/batch-1.dat", "readings A")
      hub_rotates([2])
      write_file("spool/batch-2.dat", "other readings")
      for _ in 0..2 {
        collector = start_collector()
        wait(5s)
        stop(collector)
        expect reports() == [
          "batch 1 arrived again after it was delivered, and is set aside as state/aside/1",
          "batch 2 arrived again after it was delivered, and is set aside as state/aside/2",
        ]
        expect names_in("state/aside") == ["1", "2"]
      }

      expect read_file("state/aside/1") == "readings A"
      expect read_file("state/aside/2") == "other readings" and billed() == [1, 2, 3]
    })
  }
}

test "a batch that one collector delivers while the next waits to start has arrived only once" {
  with Billing = FakeBilling { latency: 1s } {
    at_site(() => {
      first = start_collector()
      wait(1s)
      _ = start_collector()
      wait(500ms)
      hub_writes([1])
      wait(500ms)
      stop(first)
      wait(1m)
      expect billed() == [1] and reports().is_empty()
    })
  }
}

test "a batch that's delivered from its copy while its file can't be read has arrived only once" {
  with Billing = FakeBilling { latency: 1s } {
    at_site(() => {
      write_file("down", "")
      hub_writes([1])
      first = start_collector()
      wait(2s)
      stop(first)
      remove_file("down")
      main_host().edit_disk(disk => disk.denied = ["spool/batch-1.dat"])
      _ = start_collector()
      wait(15s)
      expect billed() == [1]
      main_host().edit_disk(disk => disk.denied = [])
      wait(15s)
      expect reports().is_empty() and read_file("state/queue/1") is none
    })
  }
}

test "a delivered batch that's rotated before a start can read it has arrived only once" {
  at_site(() => {
    hub_writes([1])
    first = start_collector()
    wait(1s)
    stop(first)
    main_host().edit_disk(disk => disk.denied = ["spool/batch-1.dat"])
    _ = start_collector("--rotated .1")
    wait(1s)
    main_host().edit_disk(disk => disk.denied = [])
    hub_rotates([1])
    wait(2m)
    expect billed() == [1] and is_all_quiet()
  })
}

// Delivers 1 and 2, which are then rotated.
fn run_without_rotated() {
  hub_writes([1, 2])
  collector = start_collector()
  wait(1s)
  hub_rotates([1, 2])
  wait(2m)
  stop(collector)
  expect billed() == [1, 2] and names_in("state/sent") == ["1", "2"]
}

test "--rotated can be added and dropped, and the delivered files aren't set aside" {
  at_site(() => {
    run_without_rotated()
    for number in 3..=6 {
      has_option = number % 2 == 1
      hub_writes([number])
      if has_option { hub_rotates([number]) }
      collector = start_collector(if has_option { "--rotated .1" } else { "" })
      wait(3m)
      stop(collector)
    }

    expect billed() == [1, 2, 3, 4, 5, 6] and is_all_quiet()
  })
}

test "a start sets aside a rotated file with other bytes, even if it's read late" {
  at_site(() => {
    run_without_rotated()
    hub_saves("batch-1.dat.1", "readings A")
    hub_writes([3])
    if each(false, true) {
      main_host().edit_disk(disk => disk.denied = ["spool/batch-1.dat.1", "spool/batch-2.dat.1"])
    }

    _ = start_collector("--rotated .1")
    wait(5s)
    main_host().edit_disk(disk => disk.denied = [])
    wait(2m)
    expect names_in("state/aside") == ["1"] and read_file("state/aside/1") == "readings A"
    expect billed() == [1, 2, 3] and reports().size == 1
  })
}

test "however old a file with other bytes is, it's set aside under either name" {
  at_site(() => {
    hub_saves("part", "readings A")
    hub_writes([1])
    first = start_collector()
    wait(1s)
    name = each("batch-1.dat", "batch-1.dat.1")
    if name == "batch-1.dat" { remove_file("spool/{name}") }
    wait(2m)
    stop(first)
    main_host().run_function(() => io.rename("spool/part", "spool/{name}"))
    _ = start_collector("--rotated .1")
    wait(1s)
    expect read_file("state/aside/1") == "readings A"
  })
}
