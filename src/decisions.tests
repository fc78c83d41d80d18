import file_details
import io
import tasks
import server/scenarios { main_host, read_file, remove_file, set_disk_fault, wait, write_file }
import ./site {
  Billing, FakeBilling, at_site, billed, decide, doubt_report, hub_writes, names_in, reports,
  start_collector, start_decision, status, stop,
}

with scenarios, Billing = FakeBilling {}

const settled_report = "the operator settled batch 1 as delivered"

// Billing has batch 1, whose command exited with 143, and batch 2 is held.
fn collector_in_doubt(options: Str = "") -> scenarios.HostProcess {
  write_file("unclear", "")
  hub_writes([1, 2])
  collector = start_collector(options)
  wait(2500ms)
  remove_file("unclear")
  collector
}

test "a running collector acts on a settle at once, and a second one is refused" {
  at_site(() => {
    collector = collector_in_doubt()
    expect status() == (3, "running / 1 in doubt / 2")
    expect decide("settle 1 delivered") == 0 and reports() == [doubt_report(1), settled_report]
    wait(100ms)
    expect status() == (0, "running / 2 sending / none")
    expect decide("settle 1 delivered") == 1
    wait(3s)
    expect billed() == [1, 2] and collector.exit_code() is none
    expect reports() == [doubt_report(1), settled_report] and names_in("state/queue").is_empty()
    expect not names_in("state").any(name => name.starts_with("request"))
  })
}

test "`undelivered` brings a retry at once, and a second doubt is reported too" {
  at_site(() => {
    write_file("stuck", "")
    hub_writes([1])
    _ = start_collector("--timeout 5s --retry-delay 1m")
    wait(6s)
    expect decide("settle 1 undelivered") == 0
    wait(100ms)
    expect status() == (3, "running / 1 resending / none")
    wait(6s)
    expect reports()
      == [doubt_report(1), "the operator settled batch 1 as undelivered", doubt_report(1)]
  })
}

test "while a command runs, `undelivered` is refused, and `delivered` is judged at its end" {
  at_site(() => {
    is_failing = each(false, true)
    if is_failing { write_file("lossy", "") }
    hub_writes([1, 2])
    collector = start_collector("--retry-delay 1ms")
    wait(500ms)
    expect decide("settle 1 undelivered") == 1 and decide("settle 2 delivered") == 1
    waiting = start_decision("settle 1 delivered")
    if each(false, true) { collector.signal(:term) }
    expect waiting.wait_for_exit(1400ms) is none
    expect waiting.wait_for_exit(1s) == if is_failing { 0 } else { 1 }
    expect reports().size == if is_failing { 1 } else { 0 }
    expect status().1.contains(" / 2 ")
  })
}

test "`undelivered` waits for a check, which may overrule it" {
  at_site(() => {
    write_file("slow", "")
    _ = collector_in_doubt("--check ask --retry-delay 1ms")
    waiting = start_decision("settle 1 undelivered")
    expect waiting.wait_for_exit(4s) is none and waiting.wait_for_exit(1s) == 1
    wait(5s)
    expect billed() == [1, 2] and reports().is_empty()
  })
}

test "`undelivered` doesn't apply to an attempt that began after it was given" {
  at_site(() => {
    write_file("down", "")
    hub_writes([1])
    _ = start_collector()
    wait(5s)
    remove_file("down")
    write_file("unclear", "")

    // The operator's process has looked at the ledger, and is slow to make its request.
    main_host().run_function(() => {
      retries = store.existing_ledger_in("state").retries
      _ = tasks.sleep(each(7s, 10s))
      posted =
        requests.post("state", Decision { number: 1, choice: :settle(:undelivered), retries })
      _ = tasks.sleep(100ms)
      expect posted.answer() is some(:refused(_))
    })

    wait(1m)
    expect billed() == [1] and reports() == [doubt_report(1)]
  })
}

test "of decisions that are given together, one takes effect" {
  at_site(() => {
    collector = collector_in_doubt()
    if each(false, true) { stop(collector) }
    all = List.filled_by(3, _ => start_decision("settle 1 delivered"))
    wait(1s)
    expect all.filter_map(process => process.exit_code()).sorted() == [0, 1, 1]
    expect reports() == [doubt_report(1), settled_report]
  })
}

test "a decision whose line can't be written waits, and holds up deliveries but not collecting" {
  at_site(() => {
    collector = collector_in_doubt()
    remove_file("state/reports.log")
    main_host().run_function(() => io.make_folders("state/reports.log"))
    waiting = start_decision("settle 1 delivered")
    expect waiting.wait_for_exit(30s) is none
    hub_writes([3])
    wait(1s)
    expect billed() == [1] and read_file("state/queue/3") == "readings 3"
    is_killed = each(false, true)
    if is_killed {
      for process in [waiting, collector] { process.signal(:kill) }
    }

    main_host().run_function(() => io.remove("state/reports.log"))
    if is_killed { _ = start_collector() } else { expect waiting.wait_for_exit(10s) == 0 }
    wait(500ms)
    expect billed() == [1] and reports() == [settled_report]
    wait(5s)
    expect billed() == [1, 2, 3]
  })
}

test "a decision outlasts a collector that's killed at any moment, and is judged only once" {
  at_site(() => {
    collector = collector_in_doubt()
    set_disk_fault(:slow(100ms))
    waiting = start_decision("settle 1 delivered")
    wait(50ms + 100ms * each(0..15))
    collector.signal(:kill)
    if each(false, true) { _ = start_collector() }
    expect waiting.wait_for_exit(10s) == 0 and reports().has(settled_report)
  })
}

const rejected_report = "the operator rejected batch 1, which is set aside as state/aside/1"

test "a rejected batch is set aside once, and the sequence goes on at once" {
  with Billing = FakeBilling { latency: 10ms } {
    at_site(() => {
      write_file("refuse-2", "")
      hub_writes([1, 2, 3])
      first = start_collector("--retry-delay 1m")
      wait(1s)
      expect status() == (3, "running / 2 failing / 3")
      expect decide("reject 3") == 1 and decide("reject 1") == 1 and decide("discard 2") == 1
      expect decide("reject 2") == 0 and decide("reject 2") == 1
      wait(500ms)
      expect billed() == [1, 3] and read_file("state/aside/2") == "readings 2"
      stop(first)
      second = start_collector()
      wait(2m)
      expect reports() == ["the operator rejected batch 2, which is set aside as state/aside/2"]
      expect names_in("state/aside") == ["2"] and names_in("state/queue").is_empty()
      main_host().run_function(() => io.save("spool/batch-2.dat", "other readings"))
      wait(1s)
      expect read_file("state/aside/2.2") == "other readings"
      expect not second.stderr().contains("the command") and billed() == [1, 3]
    })
  }
}

test "a reject waits for the command, and goes by how that ends" {
  at_site(() => {
    (switch, exit_code, expected) = each<(Str, Int, List<Text>)>(
      ("lossy", 0, [rejected_report]),
      ("unclear", 0, [doubt_report(1), "{rejected_report} (billing may have it)"]),
      ("neither", 1, []),
    )

    write_file(switch, "")
    hub_writes([1, 2])
    _ = start_collector("--retry-delay 1ms")
    wait(500ms)
    expect status() == (0, "running / 1 sending / 2") and decide("settle 1 undelivered") == 1
    waiting = start_decision("reject 1")
    expect waiting.wait_for_exit(1400ms) is none
    remove_file(switch)
    expect waiting.wait_for_exit(1s) == exit_code
    wait(5s)
    expect billed() == [1, 2] and reports() == expected
  })
}

test "a reject that's interrupted while it waits is dropped" {
  at_site(() => {
    write_file("down", "")
    hub_writes([1, 2])
    _ = start_collector("--retry-delay 1ms")
    wait(500ms)
    waiting = start_decision("reject 1")
    wait(100ms)
    waiting.signal(each(:kill, :int, :term))
    wait(1s)
    expect status() == (3, "running / 1 resending / 2") and reports().is_empty()
    expect not names_in("state").any(name => name.starts_with("request"))
  })
}

test "a reject that waits for a check is judged before the retry that the check allows" {
  at_site(() => {
    for switch in ["refuse-1", "slow"] { write_file(switch, "") }
    hub_writes([1, 2])
    collector = start_collector("--check ask --retry-delay 1ms")
    wait(2s)
    waiting = start_decision("reject 1")
    expect waiting.wait_for_exit(3s) is none and waiting.wait_for_exit(2s) == 0
    wait(5s)
    expect collector.stderr().count("the command exited") == 1
    expect billed() == [2] and reports() == [rejected_report]
  })
}

test "a rejected copy replaces nothing that's been set aside" {
  at_site(() => {
    _ = collector_in_doubt()
    main_host().run_function(() => io.save("spool/batch-1.dat", "other readings"))
    wait(1s)
    expect decide("reject 1") == 0 and reports()[2].contains("as state/aside/1.2")
    expect read_file("state/aside/1") == "other readings"
    expect read_file("state/aside/1.2") == "readings 1"
  })
}

test "a batch whose copy is lost can be rejected, and its file in the spool is still kept" {
  at_site(() => {
    stop(collector_in_doubt())
    remove_file("state/queue/1")
    expect decide("reject 1") == 0 and reports()[1].contains("whose copy had been lost")
    _ = start_collector()
    wait(5s)
    expect billed() == [1, 2] and read_file("state/aside/1") == "readings 1"
  })
}

test "a reject is refused if aside/ can't be made" {
  at_site(() => {
    _ = collector_in_doubt()
    main_host().run_function(() => io.remove("state/aside"))
    write_file("state/aside", "")
    expect decide("reject 1") == 1
    expect status() == (3, "running / 1 in doubt / 2") and reports() == [doubt_report(1)]
  })
}

test "a discarded stray stays out of the queue, even after its copy is removed and a restart" {
  at_site(() => {
    first = start_collector("--gap-timeout 500ms")
    hub_writes([1, 900000])
    wait(3s)
    expect status() == (3, "running / 2 unskippable / 900000")
    expect decide("discard 900000") == 0 and status() == (0, "running / 2 awaited / none")
    expect read_file("spool/batch-900000.dat") == "readings 900000"
    expect read_file("state/aside/900000") == "readings 900000"
    expect decide("discard 900000") == 1
    remove_file("state/aside/900000")
    wait(2m)
    expect reports()[1..]
      == ["the operator discarded batch 900000, which is set aside as state/aside/900000"]

    stop(first)
    _ = start_collector("--gap-timeout 500ms --max-skip 1000000")
    wait(2m)
    hub_writes([900000])
    wait(2m)
    expect status() == (0, "running / 2 awaited / none") and billed() == [1]
  })
}

test "a discarded number is skipped only a whole timeout after the discard" {
  with Billing = FakeBilling { latency: 10ms } {
    at_site(() => {
      _ = start_collector("--gap-timeout 2s")
      hub_writes([1, 3, 4])
      wait(1s)
      expect decide("discard 3") == 0
      wait(1950ms)
      expect billed() == [1] and reports().size == 1
      wait(500ms)
      expect billed() == [1, 4]
      expect reports()[1..] == ["skipped batches 2 to 3, still missing after the gap timeout"]
    })
  }
}

test "other bytes under a discarded number are a normal arrival" {
  at_site(() => {
    write_file("spool/batch-3.dat", "a stray")
    hub_writes([1, 4])
    _ = start_collector("--gap-timeout 5s")
    wait(3s)
    is_early = each(false, true)
    if is_early { hub_writes([3]) }
    wait(100ms)
    expect decide("discard 3") == 0
    hub_writes(if is_early { [2][..] } else { [2, 3][..] })
    wait(10s)
    expect billed() == [1, 2, 3, 4]
    expect read_file(if is_early { "state/aside/3.2" } else { "state/aside/3" }) == "a stray"
  })
}

test "a discard doesn't wait for a command, or hurry a retry" {
  at_site(() => {
    write_file("down", "")
    hub_writes([1, 2, 3])
    collector = start_collector()
    wait(500ms)
    waiting = start_decision("settle 1 delivered")
    expect decide("discard 2") == 0 and status() == (0, "running / 1 sending / 3")
    waiting.signal(:kill)
    wait(1s)
    expect decide("discard 3") == 0 and decide("discard 4") == 1
    wait(5s)
    expect status() == (3, "running / 1 failing / none")
    expect collector.stderr().count("the command exited") == 1
  })
}

test "a new file that comes while a discard is owed its line isn't taken for the discarded one" {
  at_site(() => {
    write_file("spool/batch-2.dat", "a stray")
    collector = start_collector()
    wait(1s)
    main_host().run_function(() => io.make_folders("state/reports.log"))
    expect decide("discard 2") is none
    hub_writes([1, 2])
    wait(1s)
    expect status() == (3, "running / 1 stalled / 2")
    collector.signal(:kill)
    main_host().run_function(() => io.remove("state/reports.log"))
    _ = start_collector()
    wait(10s)
    expect billed() == [1, 2] and read_file("state/aside/2") == "a stray"
  })
}

test "reject and discard work after a kill, with no collector" {
  at_site(() => {
    hub_writes([1, 2, 5])
    killed = start_collector()
    wait(500ms)
    killed.signal(:kill)
    expect status() == (3, "stopped / 1 in doubt / 2 5")
    expect decide("reject 1") == 0 and decide("discard 5") == 0
    expected: List<Text> = [
      "{rejected_report} (billing may have it)",
      "the operator discarded batch 5, which is set aside as state/aside/5",
    ]

    expect reports() == expected and status() == (3, "stopped / 2 ready / none")
    _ = start_collector()
    wait(1h)
    expect billed() == [2] and reports() == expected
  })
}

test "someone who may only read the state folder gets its status, but can't make a decision" {
  at_site(() => {
    collector = collector_in_doubt()
    if each(false, true) { stop(collector) }
    main_host().run_function(() => file_details.chmod("state", 0o555))
    expect decide(each("settle 1 delivered", "reject 1", "discard 2")) == 1
    expect status().1.ends_with(" / 1 in doubt / 2") and reports() == [doubt_report(1)]
  })
}

test "an earlier release's folder can be steered, but not by `undelivered` while it's in use" {
  at_site(() => {
    main_host().run_function(() => {
      io.make_folders("state/queue")
      for number in [1, 2, 5] { io.save("state/queue/{number}", "readings {number}") }
      io.save(
        "state/state.json",
        `{"first":1,"next":1,"attempt":"started","skipped":[],"reported":0}`,
      )
    })

    lock = main_host().run_function(() => io.lock("state/lock"))
    expect decide("settle 1 undelivered") == 1
    _ = take lock
    expect status() == (3, "stopped / 1 in doubt / 2 5")
    expect decide("settle 1 undelivered") == 0
    expect decide("reject 1") == 0 and decide("discard 5") == 0
    hub_writes([1, 2, 5])
    _ = start_collector()
    wait(1h)
    expect billed() == [2] and names_in("state/aside") == ["1", "5"] and reports().size == 3
  })
}
