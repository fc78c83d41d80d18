// The whole program under kills, power cuts and a failing disk.
import io
import json
import server/scenarios {
  main_host, power_loss, read_file, remove_file, run_command, wait, write_file,
}
import ./site {
  Billing, FakeBilling, at_site, billed, hub_rotates, hub_saves, hub_writes, names_in, reports,
  start_collector, start_decision, status, stop, unchecked_report,
}

with scenarios, Billing = FakeBilling {}

// Starts a new collector in place of any that's left, and gives it the time to catch up.
fn recover(options: Str) {
  power_loss()
  _ = start_collector(options)
  wait(40s)
}

test "whatever fails, with a check, each batch is billed once or else skipped and reported" {
  options = "--check ask --gap-timeout 2s --retry-delay 1s"
  at_site(() => {
    hub_writes([1, 3])
    simulate(() => {
      _ = start_collector(options)
      wait(7s)
    })

    recover(options)
    hub_writes([2, 4])
    wait(5s)
    expect billed() == [1, 3, 4] and read_file("state/aside/2") == "readings 2"
    expect names_in("state/aside") == ["2"]
    expect reports().has("skipped batch 2, still missing after the gap timeout")
  })
}

test "whatever fails, with no check, each batch is billed once when the operator settles a doubt" {
  options = "--gap-timeout 2s --retry-delay 1s"
  at_site(() => {
    hub_writes([1, 3])
    simulate(() => {
      _ = start_collector(options)
      wait(7s)
    })

    recover(options)
    power_loss()
    if read_file("state/state.json") is some(saved) and saved.contains("started") {
      number = json.parse(saved).at("next").int()
      verdict = if billed().has(number) { "delivered" } else { "undelivered" }
      expect run_command("settle {number} {verdict} --state state").exit_code == 0
    }

    recover(options)
    expect billed() == [1, 3] and names_in("state/aside").is_empty()
    expect reports().has("skipped batch 2, still missing after the gap timeout")
  })
}

test "whatever fails, a batch that was rotated away is billed once, even if its command fails" {
  options = "--check ask --gap-timeout 2s --retry-delay 1s"
  at_site(() => {
    write_file("down", "")
    hub_writes([1, 2])
    first = start_collector(options)
    wait(500ms)
    stop(first)
    hub_rotates([1, 2])
    remove_file("down")
    write_file("lossy", "")
    simulate(() => {
      _ = start_collector(options)
      wait(7s)
    })

    recover(options)
    expect billed() == [1, 2] and reports().is_empty()
  })
}

test "whatever fails, with --rotated, no rotated batch is skipped, and a final name goes first" {
  options = "--rotated .1 --check ask --gap-timeout 1s --retry-delay 1s"
  at_site(() => {
    hub_writes([1, 2])
    hub_rotates([1])
    hub_saves("batch-02.dat.1", "old")
    simulate(() => {
      _ = start_collector(options)
      wait(3s)
    })

    recover(options)
    hub_rotates([2])
    wait(1s)
    expect billed() == [1, 2] and not reports().any(line => line.starts_with("skipped"))
    expect names_in("state/aside") == ["2"] and read_file("state/aside/2") == "old"
  })
}

test "whatever fails, each batch in aside/ is listed in reports.log, even if it's rotated away" {
  options = "--first 2 --retry-delay 1s"
  at_site(() => {
    hub_writes([1])
    simulate(() => {
      _ = start_collector(options)
      wait(3s)
    })

    power_loss()
    is_rotated = each(false, true)
    if is_rotated { hub_rotates([1]) }
    recover(options)
    names = names_in("state/aside")
    expect names == ["1"] or (is_rotated and names.is_empty())
    expect reports().any(line => line.ends_with("set aside as state/aside/1")) == (names == ["1"])
  })
}

test "whatever fails, an old state folder's batches aren't set aside, and new files then are" {
  at_site(() => {
    hub_writes([1, 2])
    main_host().run_function(() => {
      io.make_folders("state/queue")
      io.save(
        "state/state.json",
        `{"first":1,"next":3,"attempt":"untried","skipped":[],"reported":0}`,
      )
    })

    var first: scenarios.HostProcess? = none
    simulate(() => {
      first = start_collector()
      wait(1s)
    })

    // The one exception is a file that the first start said it couldn't read, and never did.
    power_loss()
    is_upgraded = (read_file("state/state.json") else "").contains("has_fingerprints")
    unhashed = [1, 2].filter(number => {
      is_upgraded
        and (first?.stderr() else "").contains("batch {number} can't be hashed yet")
        and read_file("state/sent/{number}") is none
    })

    recover("")
    expect reports() == unhashed.map(unchecked_report)
    power_loss()
    main_host().run_function(() => io.save("spool/batch-2.dat", "readings B"))
    recover("")
    new_name = if unhashed.has(2) { "2.2" } else { "2" }
    expect names_in("state/aside") == unhashed.map(number => "{number}") + [new_name]
    expect read_file("state/aside/{new_name}") == "readings B" and billed().is_empty()
  })
}

// Runs a decision through faults, with or without a collector, and returns its exit code.
fn decide_through_faults(words: Str, options: Str) -> Int? {
  if each(false, true) { _ = start_collector(options) }
  wait(500ms)
  var exit_code: Int? = none
  simulate(() => { exit_code = start_decision(words).wait_for_exit(3s) })
  exit_code
}

test "whatever fails, a settle or a reject has its line before more is sent, or has no effect" {
  options = "--retry-delay 1s"
  at_site(() => {
    hub_writes([1, 2])
    _ = start_collector(options)
    wait(1500ms)
    power_loss()
    hub_rotates([1, 2])
    (words, line) = each(
      ("settle 1 delivered", "settled batch 1 as delivered"),
      ("reject 1", "rejected batch 1, which is set aside as state/aside/1 (billing may have it)"),
    )

    write_file("line-before-2", line)
    exit_code = decide_through_faults(words, options)
    recover(options)
    has_line = reports().has("the operator {line}")
    expect has_line or exit_code != 0
    expect (status().1 == "running / 1 in doubt / 2") != has_line
    is_aside = has_line and words == "reject 1"
    expect names_in("state/aside").size == if is_aside { 1 } else { 0 }
    if is_aside { expect read_file("state/aside/1") == "readings 1" }
    expect read_file("state/queue/1") == if has_line { none } else { "readings 1" }
  })
}

test "whatever fails, a discarded batch is set aside and reported, or else is still held" {
  options = "--retry-delay 1s"
  at_site(() => {
    hub_writes([2])
    first = start_collector(options)
    wait(1s)
    stop(first)
    if each(false, true) { hub_rotates([2]) }
    exit_code = decide_through_faults("discard 2", options)
    recover(options)
    has_line = reports().has("the operator discarded batch 2, which is set aside as state/aside/2")
    expect has_line or exit_code != 0
    expect names_in("state/aside").size == if has_line { 1 } else { 0 }
    expect read_file(if has_line { "state/aside/2" } else { "state/queue/2" }) == "readings 2"
    hub_writes([1])
    wait(5s)
    expect billed() == if has_line { [1][..] } else { [1, 2][..] }
  })
}
