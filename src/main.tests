// The options of `run`. Its other tests are in a file for each subject.
import server/scenarios { read_file, run_command, wait, write_file }
import ./site { Billing, FakeBilling, at_site, billed, hub_writes, reports, start_collector, stop }

with scenarios, Billing = FakeBilling {}

test "a missing spool or a bad option is refused" {
  at_site(() => {
    expect run_command("run --spool nowhere --state state --deliver import").exit_code == 1
    option = each("--timeout 0s", "--first -1", "--max-skip 0", "--prefix a/b")
    expect start_collector(option).wait_for_exit(1s) == 2
  })
}

test "the first number only matters to a new state folder" {
  at_site(() => {
    hub_writes([7, 8])
    first = start_collector("--first 8")
    wait(5s)
    stop(first)
    _ = start_collector("--first 7")
    wait(5s)
    expect billed() == [8] and read_file("state/aside/7") == "readings 7"
  })
}

test "the prefix and the suffix say which files are batches" {
  at_site(() => {
    write_file("spool/m1.csv", "readings 1")
    for name in ["batch-2.dat", "m2.dat", "batch-2.csv", "m2.csv.tmp"] {
      write_file("spool/{name}", "readings 2")
    }

    _ = start_collector("--prefix m --suffix .csv")
    wait(10s)
    expect billed() == [1]
  })
}

test "times that are as good as forever don't overflow" {
  long = "100000000h"  // Ten times this is refused as an option.
  at_site(() => {
    hub_writes([1, 3])
    collector = start_collector("--gap-timeout {long} --timeout {long} --retry-delay {long}")
    wait(5m)
    write_file("down", "")
    hub_writes([2])
    wait(5m)
    expect billed() == [1] and reports().is_empty() and collector.stderr().count("retried") == 1
    stop(collector)
  })
}
