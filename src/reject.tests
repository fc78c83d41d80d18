// The operator gives up on the next batch.
import io
import server/scenarios { main_host, read_file, remove_file, wait, write_file }
import ./site {
  Billing, FakeBilling, at_site, billed, collector_in_doubt, decide, doubt_report, hub_writes,
  names_in, rejected_report, reports, start_collector, start_decision, status, stop,
}

with scenarios, Billing = FakeBilling {}

test "a rejected batch is set aside once, and the sequence goes on at once" {
  with Billing = FakeBilling { latency: 10ms } {
    at_site(() => {
      write_file("refuse-2", "")
      hub_writes([1, 2, 3])
      first = start_collector("--retry-delay 1m")
      wait(1s)
      expect status() == (3, "running / 2 failing / 3")
      expect decide("reject 3") == 1 and decide("reject 1") == 1 and decide("discard 2") == 1
      expect decide("reject 2") == 0 and decide("reject 2") == 1
      wait(500ms)
      expect billed() == [1, 3] and read_file("state/aside/2") == "readings 2"
      stop(first)
      second = start_collector()
      wait(2m)
      expect reports() == ["the operator rejected batch 2, which is set aside as state/aside/2"]
      expect names_in("state/aside") == ["2"] and names_in("state/queue").is_empty()
      main_host().run_function(() => io.save("spool/batch-2.dat", "other readings"))
      wait(1s)
      expect read_file("state/aside/2.2") == "other readings"
      expect not second.stderr().contains("the command") and billed() == [1, 3]
    })
  }
}

test "a reject waits for the command, and goes by how that ends" {
  at_site(() => {
    (switch, exit_code, expected) = each<(Str, Int, List<Text>)>(
      ("lossy", 0, [rejected_report]),
      ("unclear", 0, [doubt_report(1), "{rejected_report} (billing may have it)"]),
      ("neither", 1, []),
    )

    write_file(switch, "")
    hub_writes([1, 2])
    _ = start_collector("--retry-delay 1ms")
    wait(500ms)
    expect status() == (0, "running / 1 sending / 2") and decide("settle 1 undelivered") == 1
    waiting = start_decision("reject 1")
    expect waiting.wait_for_exit(1400ms) is none
    remove_file(switch)
    expect waiting.wait_for_exit(1s) == exit_code
    wait(5s)
    expect billed() == [1, 2] and reports() == expected
  })
}

test "a reject that's interrupted while it waits is dropped" {
  at_site(() => {
    write_file("down", "")
    hub_writes([1, 2])
    _ = start_collector("--retry-delay 1ms")
    wait(500ms)
    waiting = start_decision("reject 1")
    wait(100ms)
    waiting.signal(each(:kill, :int, :term))
    wait(1s)
    expect status() == (3, "running / 1 resending / 2") and reports().is_empty()
    expect not names_in("state").any(name => name.starts_with("request"))
  })
}

test "a reject that waits for a check is judged before the retry that the check allows" {
  at_site(() => {
    for switch in ["refuse-1", "slow"] { write_file(switch, "") }
    hub_writes([1, 2])
    collector = start_collector("--check ask --retry-delay 1ms")
    wait(2s)
    waiting = start_decision("reject 1")
    expect waiting.wait_for_exit(3s) is none and waiting.wait_for_exit(2s) == 0
    wait(5s)
    expect collector.stderr().count("the command exited") == 1
    expect billed() == [2] and reports() == [rejected_report]
  })
}

test "a rejected copy replaces nothing that's been set aside" {
  at_site(() => {
    _ = collector_in_doubt()
    main_host().run_function(() => io.save("spool/batch-1.dat", "other readings"))
    wait(1s)
    expect decide("reject 1") == 0 and reports()[2].contains("as state/aside/1.2")
    expect read_file("state/aside/1") == "other readings"
    expect read_file("state/aside/1.2") == "readings 1"
  })
}

test "a batch whose copy is lost can be rejected, and its file in the spool is still kept" {
  at_site(() => {
    stop(collector_in_doubt())
    remove_file("state/queue/1")
    expect decide("reject 1") == 0 and reports()[1].contains("whose copy had been lost")
    _ = start_collector()
    wait(5s)
    expect billed() == [1, 2] and read_file("state/aside/1") == "readings 1"
  })
}

test "a reject is refused if aside/ can't be made" {
  at_site(() => {
    _ = collector_in_doubt()
    main_host().run_function(() => io.remove("state/aside"))
    write_file("state/aside", "")
    expect decide("reject 1") == 1
    expect status() == (3, "running / 1 in doubt / 2") and reports() == [doubt_report(1)]
  })
}
