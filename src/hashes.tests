// What a start makes of the files that it finds with delivered numbers.
import file_details
import io
import system { FileTime }
import server/scenarios { main_host, read_file, remove_file, wait, write_file }
import ./site {
  Billing, FakeBilling, at_site, billed, hub_rotates, hub_saves, hub_writes, names_in, reports,
  start_collector, stop, unchecked_report,
}

with scenarios, Billing = FakeBilling { latency: 10ms }

fn run_once(options: Str = "") {
  collector = start_collector(options)
  wait(5s)
  stop(collector)
}

fn run_on_empty_spool(options: Str = "") {
  main_host().run_function(() => {
    io.rename("spool", "unmounted")
    io.make_folders("spool")
  })

  run_once(options)
  main_host().run_function(() => {
    io.remove("spool")
    io.rename("unmounted", "spool")
  })
}

fn date_from_now(name: Str, offset: Duration) {
  main_host().run_function(() => {
    time = FileTime.of(Clock.now() + offset)
    file_details.set_times("spool/{name}", time, time)
  })
}

test "a rotated file is judged by its bytes after a run without --rotated, whatever its time is" {
  at_site(() => {
    hub_writes([1])
    run_once()
    contents = each("readings A", "readings 1")
    hub_saves("batch-1.dat", contents)
    hub_rotates([1])
    hub_writes([2])
    run_once()
    date_from_now("batch-1.dat.1", each(-365 * 24h, 1h))
    run_once("--rotated .1")
    expect billed() == [1, 2]
    if contents == "readings 1" {
      expect reports().is_empty() and names_in("state/aside").is_empty()
    } else {
      expect read_file("state/aside/1") == contents
      expect reports()
        == ["batch 1 arrived again after it was delivered, and is set aside as state/aside/1"]
    }
  })
}

test "a start on an empty spool forgets only the hashes that are more than 10,000 below the next" {
  options = "--max-skip 20000 --gap-timeout 500ms"
  at_site(() => {
    hub_writes([1, 2, 10001])
    run_once(options)
    run_once(options)
    expect reports().size == 1
    run_on_empty_spool(options)
    for _ in 0..2 {
      run_once(options)
      expect billed() == [1, 2, 10001] and names_in("state/aside") == ["1"]
      expect reports()[1..] == [unchecked_report(1)]
    }
  })
}

test "a start sets aside a file whose hash has been forgotten, whatever its name and its time" {
  at_site(() => {
    hub_writes([1])
    run_once()
    remove_file("state/sent/1")
    date_from_now("batch-1.dat", each(-365 * 24h, 1h))
    if each(true, false) { hub_rotates([1]) }
    run_once("--rotated .1")
    expect billed() == [1] and reports() == [unchecked_report(1)]
    expect read_file("state/aside/1") == "readings 1"
  })
}

test "the size and the time that an earlier release noted don't stand in for a hash" {
  at_site(() => {
    hub_writes([1])
    run_once()
    stat = main_host().run_function(() => io.stat("spool/batch-1.dat")) else panic("it's there")
    write_file("state/sent/1", "size {stat.size}, modified {stat.modified}\n")
    run_once()
    expect reports() == [unchecked_report(1)]
  })
}

test "a file that can't be checked gets that report, even if it has to wait for reports.log" {
  at_site(() => {
    hub_writes([1])
    run_once()
    remove_file("state/sent/1")
    main_host().run_function(() => io.make_folders("state/reports.log"))
    _ = start_collector()
    wait(5s)
    main_host().run_function(() => io.remove("state/reports.log"))
    wait(2m)
    expect reports() == [unchecked_report(1)]
  })
}

test "a file that comes while the collector runs has arrived again, with or without a hash" {
  at_site(() => {
    hub_writes([1])
    run_once()
    hub_rotates([1])
    if each(false, true) { remove_file("state/sent/1") }
    _ = start_collector()
    wait(5s)
    hub_writes([1])
    wait(5s)
    expect reports()
      == ["batch 1 arrived again after it was delivered, and is set aside as state/aside/1"]
  })
}
