// The whole program with --rotated.
import io
import server/scenarios { main_host, read_file, remove_file, run_command, wait, write_file }
import ./site {
  Billing, FakeBilling, at_site, billed, decide, hub_rotates, hub_saves, hub_writes, is_all_quiet,
  names_in, reports, start_collector, status, stop,
}

with scenarios, Billing = FakeBilling { latency: 10ms }

test "a start collects rotated batches with the option, and skips them without it" {
  at_site(() => {
    hub_writes([1, 2, 3, 4, 5])
    hub_rotates([1, 2, 3])
    has_option = each(true, false)
    _ = start_collector("--gap-timeout 500ms {if has_option { "--rotated .1" } else { "" }}")
    wait(2m)
    if has_option {
      expect billed() == [1, 2, 3, 4, 5] and is_all_quiet()
    } else {
      expect billed() == [4, 5]
      expect reports() == ["skipped batches 1 to 3, still missing after the gap timeout"]
    }
  })
}

test "a batch that comes with a rotated name is collected at once" {
  at_site(() => {
    _ = start_collector("--rotated .1")
    wait(1s)
    hub_writes([2])
    wait(1s)
    expect status().1 == "running / 1 missing / 2"
    hub_saves("batch-001.dat.1", "readings 1")
    wait(1s)
    expect billed() == [1, 2]
  })
}

test "rotating a held batch doesn't begin its gap's timeout again" {
  at_site(() => {
    _ = start_collector("--rotated .1 --gap-timeout 2s")
    wait(1s)
    hub_writes([3])
    wait(1500ms)
    hub_rotates([3])
    wait(400ms)
    expect status().1 == "running / 1 missing / 3" and reports().is_empty()
    wait(1s)
    expect billed() == [3]
    wait(2m)
    expect reports() == ["skipped batches 1 to 2, still missing after the gap timeout"]
    expect names_in("state/aside").is_empty()
  })
}

test "a rotated batch that comes after it was skipped is set aside" {
  at_site(() => {
    _ = start_collector("--rotated .1 --gap-timeout 500ms")
    hub_writes([2])
    wait(1s)
    hub_saves("batch-1.dat.1", "readings 1")
    wait(1s)
    expect billed() == [2] and read_file("state/aside/1") == "readings 1"
    expect reports()[1..]
      == ["batch 1 arrived after it was skipped, and is set aside as state/aside/1"]
  })
}

test "names with any other ending are ignored" {
  at_site(() => {
    for rest in ["dat.2", "dat.11", "dat.1.1", "dat.1.gz", "dat.tmp", "1"] {
      hub_saves("batch-1.{rest}", "readings 1")
    }

    _ = start_collector("--rotated .1")
    wait(1s)
    expect status().1 == "running / 1 awaited / none" and is_all_quiet()
  })
}

test "a name that's a final name as it stands keeps that meaning" {
  at_site(() => {
    hub_saves("batch-21", "readings 21")
    _ = start_collector("--suffix '' --rotated 1")
    wait(1s)
    expect status().1 == "running / 1 missing / 21"
  })
}

test "an ending that's empty or has a slash is refused, and nothing is created" {
  at_site(() => {
    expect start_collector("--rotated {each("''", "a/b")}").wait_for_exit(1s) == 2
    expect not main_host().run_function(() => io.exists("state"))
  })
}

test "the help gives the option" {
  at_site(() => {
    expect run_command("run --help").stdout.contains("--rotated ENDING")
  })
}

test "a batch that's rotated at any moment of its delivery has arrived only once" {
  at_site(() => {
    first = start_collector("--rotated .1")
    wait(1s)
    hub_writes([1])
    wait(each(0s, 5ms, 15ms, 1s, 2m))
    hub_rotates([1])
    wait(2m)
    stop(first)
    _ = start_collector("--rotated .1")
    wait(2m)
    expect billed() == [1] and is_all_quiet()
  })
}

test "a new rotated file with a delivered number is set aside, even if its bytes are the same" {
  at_site(() => {
    hub_writes([1])
    _ = start_collector("--rotated .1")
    wait(1s)
    contents = each("readings 1", "readings A")
    hub_saves("batch-1.dat.1", contents)
    wait(1s)
    expect billed() == [1] and read_file("state/aside/1") == contents
    expect reports()
      == ["batch 1 arrived again after it was delivered, and is set aside as state/aside/1"]
  })
}

test "rotating a late, a rejected or a discarded batch neither reports it again nor queues it" {
  at_site(() => {
    write_file("refuse-2", "")
    hub_writes([1, 2, 4])
    _ = start_collector("--rotated .1 --first 2")
    wait(1s)
    expect decide("reject 2") == 0 and decide("discard 4") == 0
    for number in [1, 2] { remove_file("state/aside/{number}") }
    hub_rotates([1, 2, 4])
    wait(2m)
    expect reports().size == 3 and names_in("state/aside") == ["4"]
    expect status().1 == "running / 3 awaited / none"
  })
}

test "if a start finds both names, the final one is delivered, and other bytes are set aside" {
  at_site(() => {
    other = each("readings 2", "old")
    hub_writes([2])
    hub_saves(each("batch-02.dat.1", "batch-2.dat.1"), other)
    _ = start_collector("--rotated .1")
    wait(1s)
    hub_writes([1])
    wait(1s)
    hub_rotates([2])
    wait(2m)
    expect billed() == [1, 2]
    if other == "old" {
      expect names_in("state/aside") == ["2"] and read_file("state/aside/2") == "old"
      expect reports()
        == ["batch 2 differs from the one that's queued, and is set aside as state/aside/2"]
    } else {
      expect is_all_quiet()
    }
  })
}

test "a batch that's been collected stays the one to deliver, whichever name it has at a start" {
  at_site(() => {
    hub_saves("batch-2.dat.1", "readings 2")
    first = start_collector("--rotated .1")
    wait(1s)
    stop(first)
    hub_saves("batch-2.dat", "new")
    hub_writes([1])
    _ = start_collector("--rotated .1")
    wait(1s)
    expect billed() == [1, 2] and read_file("state/aside/2") == "new"
  })
}
