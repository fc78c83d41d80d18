// What holds for `settle`, `reject` and `discard` alike. Each also has a file of its own.
import file_details
import io
import server/scenarios { main_host, read_file, remove_file, run_command, set_disk_fault, wait }
import ./site {
  Billing, FakeBilling, at_site, billed, collector_in_doubt, decide, doubt_report, hub_writes,
  kill_during_first_delivery, names_in, rejected_report, reports, settled_report, start_collector,
  start_decision, status, stop,
}

with scenarios, Billing = FakeBilling {}

test "of decisions that are given together, one takes effect" {
  at_site(() => {
    collector = collector_in_doubt()
    if each(false, true) { stop(collector) }
    all = List.filled_by(3, _ => start_decision("settle 1 delivered"))
    wait(1s)
    expect all.filter_map(process => process.exit_code()).sorted() == [0, 1, 1]
    expect reports() == [doubt_report(1), settled_report]
  })
}

test "a decision whose line can't be written waits, and holds up deliveries but not collecting" {
  at_site(() => {
    collector = collector_in_doubt()
    remove_file("state/reports.log")
    main_host().run_function(() => io.make_folders("state/reports.log"))
    waiting = start_decision("settle 1 delivered")
    expect waiting.wait_for_exit(30s) is none
    hub_writes([3])
    wait(1s)
    expect billed() == [1] and read_file("state/queue/3") == "readings 3"
    is_killed = each(false, true)
    if is_killed {
      for process in [waiting, collector] { process.signal(:kill) }
    }

    main_host().run_function(() => io.remove("state/reports.log"))
    if is_killed { _ = start_collector() } else { expect waiting.wait_for_exit(10s) == 0 }
    wait(500ms)
    expect billed() == [1] and reports() == [settled_report]
    wait(5s)
    expect billed() == [1, 2, 3]
  })
}

test "an answer that can't be reported stands, and nothing is sent until it has its line" {
  at_site(() => {
    kill_during_first_delivery(1500ms)
    main_host().run_function(() => io.make_folders("state/reports.log"))
    result = run_command("settle 1 delivered --state state")
    expect result.exit_code == 1 and result.stderr.contains("is saved, but isn't finished")
    _ = start_collector()
    wait(1m)
    hub_writes([3])
    wait(1s)
    expect billed() == [1] and read_file("state/queue/3") == "readings 3"
    main_host().run_function(() => io.remove("state/reports.log"))
    wait(15s)
    expect billed() == [1, 2, 3] and reports() == ["the operator settled batch 1 as delivered"]
  })
}

test "a decision first writes the line that an earlier one is owed" {
  at_site(() => {
    kill_during_first_delivery(500ms)
    main_host().run_function(() => io.make_folders("state/reports.log"))
    expect decide("settle 1 undelivered") == 1
    main_host().run_function(() => io.remove("state/reports.log"))
    expect decide("settle 1 delivered") == 0
    expect reports() == [
      "the operator settled batch 1 as undelivered",
      "the operator settled batch 1 as delivered",
    ]
  })
}

test "a decision outlasts a collector that's killed at any moment, and is judged only once" {
  at_site(() => {
    collector = collector_in_doubt()
    set_disk_fault(:slow(100ms))
    waiting = start_decision("settle 1 delivered")
    wait(50ms + 100ms * each(0..15))
    collector.signal(:kill)
    if each(false, true) { _ = start_collector() }
    expect waiting.wait_for_exit(10s) == 0 and reports().has(settled_report)
  })
}

test "reject and discard work after a kill, with no collector" {
  at_site(() => {
    hub_writes([1, 2, 5])
    killed = start_collector()
    wait(500ms)
    killed.signal(:kill)
    expect status() == (3, "stopped / 1 in doubt / 2 5")
    expect decide("reject 1") == 0 and decide("discard 5") == 0
    expected: List<Text> = [
      "{rejected_report} (billing may have it)",
      "the operator discarded batch 5, which is set aside as state/aside/5",
    ]

    expect reports() == expected and status() == (3, "stopped / 2 ready / none")
    _ = start_collector()
    wait(1h)
    expect billed() == [2] and reports() == expected
  })
}

test "someone who may only read the state folder gets its status, but can't make a decision" {
  at_site(() => {
    collector = collector_in_doubt()
    if each(false, true) { stop(collector) }
    main_host().run_function(() => file_details.chmod("state", 0o555))
    expect decide(each("settle 1 delivered", "reject 1", "discard 2")) == 1
    expect status().1.ends_with(" / 1 in doubt / 2") and reports() == [doubt_report(1)]
  })
}

test "an earlier release's folder can be steered, but not by `undelivered` while it's in use" {
  at_site(() => {
    main_host().run_function(() => {
      io.make_folders("state/queue")
      for number in [1, 2, 5] { io.save("state/queue/{number}", "readings {number}") }
      io.save(
        "state/state.json",
        `{"first":1,"next":1,"attempt":"started","skipped":[],"reported":0}`,
      )
    })

    lock = main_host().run_function(() => io.lock("state/lock"))
    expect decide("settle 1 undelivered") == 1
    _ = take lock
    expect status() == (3, "stopped / 1 in doubt / 2 5")
    expect decide("settle 1 undelivered") == 0
    expect decide("reject 1") == 0 and decide("discard 5") == 0
    hub_writes([1, 2, 5])
    _ = start_collector()
    wait(1h)
    expect billed() == [2] and names_in("state/aside") == ["1", "5"] and reports().size == 3
  })
}
