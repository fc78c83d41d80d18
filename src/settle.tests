// The operator says whether billing has a batch.
import tasks
import server/scenarios { main_host, read_file, remove_file, wait, write_file }
import ./requests { Decision }
import ./site {
  Billing, FakeBilling, at_site, billed, collector_in_doubt, decide, doubt_report, hub_writes,
  kill_during_first_delivery, names_in, reports, settled_report, start_collector, start_decision,
  status, stop,
}
import ./state_file

with scenarios, Billing = FakeBilling {}

test "the operator's answer ends a doubt, and each batch is billed once" {
  at_site(() => {
    (time, verdict) = each((500ms, "undelivered"), (1500ms, "delivered"))
    kill_during_first_delivery(time)
    expect decide("settle 1 {verdict}") == 0
    _ = start_collector()
    wait(5s)
    expect billed() == [1, 2] and reports() == ["the operator settled batch 1 as {verdict}"]
  })
}

test "only the batch in doubt can be settled, and only once" {
  at_site(() => {
    expect decide("settle 1 delivered") == 1
    kill_during_first_delivery(1500ms)
    expect decide("settle 2 delivered") == 1 and decide("settle 1 maybe") == 2
    expect decide("settle 1 delivered") == 0
    expect decide("settle 1 undelivered") == 1 and decide("settle 2 delivered") == 1
  })
}

test "a failing batch can be settled, whether or not the collector is running" {
  at_site(() => {
    write_file("down", "")
    hub_writes([1, 2])
    collector = start_collector()
    wait(1s)
    is_stopped = each(false, true)
    if is_stopped { stop(collector) }
    expect decide("settle 1 delivered", limit: 1s) == 0  // It may have to wait for the command.
    remove_file("down")
    if is_stopped { _ = start_collector() }
    wait(5s)
    expect billed() == [2]
  })
}

test "a running collector acts on a settle at once, and a second one is refused" {
  at_site(() => {
    collector = collector_in_doubt()
    expect status() == (3, "running / 1 in doubt / 2")
    expect decide("settle 1 delivered") == 0 and reports() == [doubt_report(1), settled_report]
    wait(100ms)
    expect status() == (0, "running / 2 sending / none")
    expect decide("settle 1 delivered") == 1
    wait(3s)
    expect billed() == [1, 2] and collector.exit_code() is none
    expect reports() == [doubt_report(1), settled_report] and names_in("state/queue").is_empty()
    expect not names_in("state").any(name => name.starts_with("request"))
  })
}

test "`undelivered` brings a retry at once, and a second doubt is reported too" {
  at_site(() => {
    write_file("stuck", "")
    hub_writes([1])
    _ = start_collector("--timeout 5s --retry-delay 1m")
    wait(6s)
    expect decide("settle 1 undelivered") == 0
    wait(100ms)
    expect status() == (3, "running / 1 resending / none")
    wait(6s)
    expect reports()
      == [doubt_report(1), "the operator settled batch 1 as undelivered", doubt_report(1)]
  })
}

test "while a command runs, `undelivered` is refused, and `delivered` is judged at its end" {
  at_site(() => {
    is_failing = each(false, true)
    if is_failing { write_file("lossy", "") }
    hub_writes([1, 2])
    collector = start_collector("--retry-delay 1ms")
    wait(500ms)
    expect decide("settle 1 undelivered") == 1 and decide("settle 2 delivered") == 1
    waiting = start_decision("settle 1 delivered")
    if each(false, true) { collector.signal(:term) }
    expect waiting.wait_for_exit(1400ms) is none
    expect waiting.wait_for_exit(1s) == if is_failing { 0 } else { 1 }
    expect reports().size == if is_failing { 1 } else { 0 }
    expect status().1.contains(" / 2 ")
  })
}

test "`undelivered` waits for a check, which may overrule it" {
  at_site(() => {
    write_file("slow", "")
    _ = collector_in_doubt("--check ask --retry-delay 1ms")
    waiting = start_decision("settle 1 undelivered")
    expect waiting.wait_for_exit(4s) is none and waiting.wait_for_exit(1s) == 1
    wait(5s)
    expect billed() == [1, 2] and reports().is_empty()
  })
}

test "`undelivered` doesn't apply to an attempt that began after it was given" {
  at_site(() => {
    write_file("down", "")
    hub_writes([1])
    _ = start_collector()
    wait(5s)
    remove_file("down")
    write_file("unclear", "")

    // The operator's process has looked at the ledger, and is slow to make its request.
    main_host().run_function(() => {
      retries = state_file.peek("state").retries
      _ = tasks.sleep(each(7s, 10s))
      posted =
        requests.post("state", Decision { number: 1, choice: :settle(:undelivered), retries })
      _ = tasks.sleep(100ms)
      expect posted.answer() is some(:refused(_))
    })

    wait(1m)
    expect billed() == [1] and reports() == [doubt_report(1)]
  })
}

test "the operator's `undelivered` is enough for a retry, even if the check can't answer" {
  at_site(() => {
    kill_during_first_delivery(500ms)
    expect decide("settle 1 undelivered") == 0
    write_file("down", "")
    collector = start_collector("--check ask")
    wait(2s)
    expect collector.stderr().contains("batch 1 is in doubt: the command exited with 1")
  })
}

test "a settled batch's file is told from a new one, even if the operator took its copy" {
  at_site(() => {
    kill_during_first_delivery(1500ms)
    if each(false, true) { remove_file("state/queue/1") }
    expect decide("settle 1 delivered") == 0
    is_replaced = each(false, true)
    if is_replaced { write_file("spool/batch-1.dat", "readings A") }
    for _ in 0..2 {
      collector = start_collector()
      wait(5s)
      stop(collector)
    }

    expect billed() == [1, 2] and (read_file("state/aside/1") is not none) == is_replaced
  })
}
