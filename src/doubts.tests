// How a batch comes to be in doubt, how that's reported, and how a check ends it.
import io
import server/scenarios { main_host, read_file, remove_file, run_command, wait, write_file }
import ./site {
  Billing, FakeBilling, at_site, billed, decide, doubt_report, hub_writes,
  kill_during_first_delivery, reports, start_collector, stop,
}

with scenarios, Billing = FakeBilling {}

test "a check ends a doubt with no help, once billing can answer" {
  at_site(() => {
    kill_during_first_delivery(each(500ms, 1500ms))
    write_file("down", "")
    collector = start_collector("--check ask")
    wait(25s)
    expect collector.stderr().count("batch 1 is still in doubt") == 3
    remove_file("down")
    wait(15s)
    expect billed() == [1, 2]
  })
}

test "with a check, a command that reached billing and then failed isn't repeated" {
  at_site(() => {
    write_file("lossy", "")
    hub_writes([1, 2])
    _ = start_collector("--check ask")
    wait(1m)
    expect billed() == [1, 2]
  })
}

test "a check that's added while a batch is failing is asked before the retry" {
  at_site(() => {
    write_file("lossy", "")
    hub_writes([1, 2])
    first = start_collector()
    wait(3s)
    stop(first)
    _ = start_collector("--check ask")
    wait(1m)
    expect billed() == [1, 2]
  })
}

test "with a check, a command that timed out before it reached billing is retried" {
  at_site(() => {
    write_file("stuck", "")
    hub_writes([1, 2])
    _ = start_collector("--check ask --timeout 5s")
    wait(1s)
    remove_file("stuck")
    wait(30s)
    expect billed() == [1, 2] and reports().is_empty()
  })
}

test "a command that reaches billing and then times out isn't run again" {
  with Billing = FakeBilling { latency: 10ms } {
    at_site(() => {
      options = "--timeout 300ms --retry-delay 100ms"
      write_file("lingering", "")
      hub_writes([1, 2])
      first = start_collector(options)
      wait(200ms)
      remove_file("lingering")
      wait(1800ms)
      expect billed() == [1] and reports() == [doubt_report(1)]
      stop(first)
      expect decide("settle 1 delivered") == 0
      _ = start_collector(options)
      wait(2s)
      expect billed() == [1, 2]
    })
  }
}

test "a doubt that's left for the operator is reported at once, and once in each run" {
  at_site(() => {
    write_file("stuck", "")
    hub_writes([1, 2])
    first = start_collector("--timeout 5s")
    wait(each(1s, 6s, 1h))  // The command may time out while the collector is stopping.
    stop(first)
    expect reports() == [doubt_report(1)]
    _ = start_collector()
    wait(each(1s, 1h))
    expect reports() == [doubt_report(1), doubt_report(1)]
  })
}

test "a doubt that can't be reported yet doesn't stop the collecting, and is reported later" {
  at_site(() => {
    kill_during_first_delivery(1500ms)
    main_host().run_function(() => io.make_folders("state/reports.log"))
    _ = start_collector()
    wait(1s)
    hub_writes([3])
    wait(1s)
    expect read_file("state/queue/3") == "readings 3"
    main_host().run_function(() => io.remove("state/reports.log"))
    wait(10s)
    expect reports() == [doubt_report(1)]
  })
}

test "a command that hangs is stopped, and is retried only on the operator's word" {
  at_site(() => {
    write_file("stuck", "")
    hub_writes([1, 2])
    collector = start_collector("--timeout 20s")
    wait(5s)
    remove_file("stuck")
    wait(20s)
    expect collector.stderr().contains("the command timed out") and billed() == []
    wait(1h)
    expect billed() == []
    stop(collector)
    expect run_command("settle 1 undelivered --state state").exit_code == 0
    _ = start_collector()
    wait(10s)
    expect billed() == [1, 2]
  })
}

test "a batch whose command was running at a kill isn't sent again, and collecting goes on" {
  at_site(() => {
    hub_writes([1, 2])
    killed = start_collector()
    wait(1500ms)
    killed.signal(:kill)
    collector = start_collector()
    hub_writes([3])
    wait(1m)
    expect billed() == [1] and collector.stderr().contains("batch 1 is in doubt")
    expect read_file("state/queue/3") == "readings 3"
  })
}
