// The operator takes a held batch out of the queue.
import io
import server/scenarios { main_host, read_file, remove_file, wait, write_file }
import ./site {
  Billing, FakeBilling, at_site, billed, decide, hub_saves, hub_writes, reports, start_collector,
  start_decision, status, stop,
}

with scenarios, Billing = FakeBilling {}

test "a discarded stray stays out of the queue, even after its copy is removed and a restart" {
  at_site(() => {
    first = start_collector("--gap-timeout 500ms")
    hub_writes([1, 900000])
    wait(3s)
    expect status() == (3, "running / 2 unskippable / 900000")
    expect decide("discard 900000") == 0 and status() == (0, "running / 2 awaited / none")
    expect read_file("spool/batch-900000.dat") == "readings 900000"
    expect read_file("state/aside/900000") == "readings 900000"
    expect decide("discard 900000") == 1
    remove_file("state/aside/900000")
    wait(2m)
    expect reports()[1..]
      == ["the operator discarded batch 900000, which is set aside as state/aside/900000"]

    stop(first)
    _ = start_collector("--gap-timeout 500ms --max-skip 1000000")
    wait(2m)
    hub_writes([900000])
    wait(2m)
    expect status() == (0, "running / 2 awaited / none") and billed() == [1]
  })
}

test "a discarded number is skipped only a whole timeout after the discard" {
  with Billing = FakeBilling { latency: 10ms } {
    at_site(() => {
      _ = start_collector("--gap-timeout 2s")
      hub_writes([1, 3, 4])
      wait(1s)
      expect decide("discard 3") == 0
      wait(1950ms)
      expect billed() == [1] and reports().size == 1
      wait(500ms)
      expect billed() == [1, 4]
      expect reports()[1..] == ["skipped batches 2 to 3, still missing after the gap timeout"]
    })
  }
}

test "other bytes under a discarded number are a normal arrival" {
  at_site(() => {
    write_file("spool/batch-3.dat", "a stray")
    hub_writes([1, 4])
    _ = start_collector("--gap-timeout 5s")
    wait(3s)
    is_early = each(false, true)
    if is_early { hub_writes([3]) }
    wait(100ms)
    expect decide("discard 3") == 0
    hub_writes(if is_early { [2][..] } else { [2, 3][..] })
    wait(10s)
    expect billed() == [1, 2, 3, 4]
    expect read_file(if is_early { "state/aside/3.2" } else { "state/aside/3" }) == "a stray"
  })
}

test "a discard doesn't wait for a command, or hurry a retry" {
  at_site(() => {
    write_file("down", "")
    hub_writes([1, 2, 3])
    collector = start_collector()
    wait(500ms)
    waiting = start_decision("settle 1 delivered")
    expect decide("discard 2") == 0 and status() == (0, "running / 1 sending / 3")
    waiting.signal(:kill)
    wait(1s)
    expect decide("discard 3") == 0 and decide("discard 4") == 1
    wait(5s)
    expect status() == (3, "running / 1 failing / none")
    expect collector.stderr().count("the command exited") == 1
  })
}

test "a new file that comes while a discard is owed its line isn't taken for the discarded one" {
  at_site(() => {
    write_file("spool/batch-2.dat", "a stray")
    collector = start_collector()
    wait(1s)
    main_host().run_function(() => io.make_folders("state/reports.log"))
    expect decide("discard 2") is none
    hub_writes([1, 2])
    wait(1s)
    expect status() == (3, "running / 1 stalled / 2")
    collector.signal(:kill)
    main_host().run_function(() => io.remove("state/reports.log"))
    _ = start_collector()
    wait(10s)
    expect billed() == [1, 2] and read_file("state/aside/2") == "a stray"
  })
}

test "a discard makes way for the rotated file that a start had set aside" {
  at_site(() => {
    hub_saves("batch-3.dat", "readings A")
    hub_saves("batch-3.dat.1", "readings 3")
    first = start_collector("--rotated .1")
    wait(1s)
    expect read_file("state/aside/3") == "readings 3"
    expect decide("discard 3") == 0 and read_file("state/aside/3.2") == "readings A"
    expect status() == (0, "running / 1 missing / 3")
    hub_writes([1, 2])
    wait(10s)
    expect billed() == [1, 2, 3]
    stop(first)
    _ = start_collector("--rotated .1")
    wait(2m)
    expect reports().size == 2
  })
}
