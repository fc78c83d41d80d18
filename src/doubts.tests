import io
import server/scenarios { main_host, read_file, remove_file, run_command, wait, write_file }
import ./site {
  Billing, FakeBilling, at_site, billed, decide, doubt_report, hub_writes, reports, start_collector,
  stop,
}

with scenarios, Billing = FakeBilling {}

// Billing imports batch 1 a second after its command starts.
fn kill_during_first_delivery(after: Duration) {
  hub_writes([1, 2])
  collector = start_collector()
  wait(after)
  collector.signal(:kill)
}

test "the operator's answer ends a doubt, and each batch is billed once" {
  at_site(() => {
    (time, verdict) = each((500ms, "undelivered"), (1500ms, "delivered"))
    kill_during_first_delivery(time)
    expect decide("settle 1 {verdict}") == 0
    _ = start_collector()
    wait(5s)
    expect billed() == [1, 2] and reports() == ["the operator settled batch 1 as {verdict}"]
  })
}

test "a settled batch's file is told from a new one, even if the operator took its copy" {
  at_site(() => {
    kill_during_first_delivery(1500ms)
    if each(false, true) { remove_file("state/queue/1") }
    expect decide("settle 1 delivered") == 0
    is_replaced = each(false, true)
    if is_replaced { write_file("spool/batch-1.dat", "readings A") }
    for _ in 0..2 {
      collector = start_collector()
      wait(5s)
      stop(collector)
    }

    expect billed() == [1, 2] and (read_file("state/aside/1") is not none) == is_replaced
  })
}

test "only the batch in doubt can be settled, and only once" {
  at_site(() => {
    expect decide("settle 1 delivered") == 1
    kill_during_first_delivery(1500ms)
    expect decide("settle 2 delivered") == 1 and decide("settle 1 maybe") == 2
    expect decide("settle 1 delivered") == 0
    expect decide("settle 1 undelivered") == 1 and decide("settle 2 delivered") == 1
  })
}

test "a failing batch can be settled, whether or not the collector is running" {
  at_site(() => {
    write_file("down", "")
    hub_writes([1, 2])
    collector = start_collector()
    wait(1s)
    is_stopped = each(false, true)
    if is_stopped { stop(collector) }
    expect decide("settle 1 delivered", limit: 1s) == 0  // It may have to wait for the command.
    remove_file("down")
    if is_stopped { _ = start_collector() }
    wait(5s)
    expect billed() == [2]
  })
}

test "a check ends a doubt with no help, once billing can answer" {
  at_site(() => {
    kill_during_first_delivery(each(500ms, 1500ms))
    write_file("down", "")
    collector = start_collector("--check ask")
    wait(25s)
    expect collector.stderr().count("batch 1 is still in doubt") == 3
    remove_file("down")
    wait(15s)
    expect billed() == [1, 2]
  })
}

test "with a check, a command that reached billing and then failed isn't repeated" {
  at_site(() => {
    write_file("lossy", "")
    hub_writes([1, 2])
    _ = start_collector("--check ask")
    wait(1m)
    expect billed() == [1, 2]
  })
}

test "a check that's added while a batch is failing is asked before the retry" {
  at_site(() => {
    write_file("lossy", "")
    hub_writes([1, 2])
    first = start_collector()
    wait(3s)
    stop(first)
    _ = start_collector("--check ask")
    wait(1m)
    expect billed() == [1, 2]
  })
}

test "the operator's `undelivered` is enough for a retry, even if the check can't answer" {
  at_site(() => {
    kill_during_first_delivery(500ms)
    expect decide("settle 1 undelivered") == 0
    write_file("down", "")
    collector = start_collector("--check ask")
    wait(2s)
    expect collector.stderr().contains("batch 1 is in doubt: the command exited with 1")
  })
}

test "with a check, a command that timed out before it reached billing is retried" {
  at_site(() => {
    write_file("stuck", "")
    hub_writes([1, 2])
    _ = start_collector("--check ask --timeout 5s")
    wait(1s)
    remove_file("stuck")
    wait(30s)
    expect billed() == [1, 2] and reports().is_empty()
  })
}

test "a command that reaches billing and then times out isn't run again" {
  with Billing = FakeBilling { latency: 10ms } {
    at_site(() => {
      options = "--timeout 300ms --retry-delay 100ms"
      write_file("lingering", "")
      hub_writes([1, 2])
      first = start_collector(options)
      wait(200ms)
      remove_file("lingering")
      wait(1800ms)
      expect billed() == [1] and reports() == [doubt_report(1)]
      stop(first)
      expect decide("settle 1 delivered") == 0
      _ = start_collector(options)
      wait(2s)
      expect billed() == [1, 2]
    })
  }
}

test "a doubt that's left for the operator is reported at once, and once in each run" {
  at_site(() => {
    write_file("stuck", "")
    hub_writes([1, 2])
    first = start_collector("--timeout 5s")
    wait(each(1s, 6s, 1h))  // The command may time out while the collector is stopping.
    stop(first)
    expect reports() == [doubt_report(1)]
    _ = start_collector()
    wait(each(1s, 1h))
    expect reports() == [doubt_report(1), doubt_report(1)]
  })
}

test "a doubt that can't be reported yet doesn't stop the collecting, and is reported later" {
  at_site(() => {
    kill_during_first_delivery(1500ms)
    main_host().run_function(() => io.make_folders("state/reports.log"))
    _ = start_collector()
    wait(1s)
    hub_writes([3])
    wait(1s)
    expect read_file("state/queue/3") == "readings 3"
    main_host().run_function(() => io.remove("state/reports.log"))
    wait(10s)
    expect reports() == [doubt_report(1)]
  })
}

test "an answer that can't be reported stands, and nothing is sent until it has its line" {
  at_site(() => {
    kill_during_first_delivery(1500ms)
    main_host().run_function(() => io.make_folders("state/reports.log"))
    result = run_command("settle 1 delivered --state state")
    expect result.exit_code == 1 and result.stderr.contains("is saved, but isn't finished")
    _ = start_collector()
    wait(1m)
    hub_writes([3])
    wait(1s)
    expect billed() == [1] and read_file("state/queue/3") == "readings 3"
    main_host().run_function(() => io.remove("state/reports.log"))
    wait(15s)
    expect billed() == [1, 2, 3] and reports() == ["the operator settled batch 1 as delivered"]
  })
}

test "a decision first writes the line that an earlier one is owed" {
  at_site(() => {
    kill_during_first_delivery(500ms)
    main_host().run_function(() => io.make_folders("state/reports.log"))
    expect decide("settle 1 undelivered") == 1
    main_host().run_function(() => io.remove("state/reports.log"))
    expect decide("settle 1 delivered") == 0
    expect reports() == [
      "the operator settled batch 1 as undelivered",
      "the operator settled batch 1 as delivered",
    ]
  })
}
