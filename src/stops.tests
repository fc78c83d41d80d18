// A signal stops the collector, and the next run goes on from there.
import server/scenarios { remove_file, run_command, set_disk_fault, wait, write_file }
import ./site { Billing, FakeBilling, at_site, billed, hub_writes, reports, start_collector, stop }

with scenarios, Billing = FakeBilling {}

test "stopping at any moment repeats nothing and loses nothing" {
  at_site(() => {
    hub_writes([1, 2])
    first = start_collector()
    wait(each(100ms, 1500ms, 2050ms, 3s, 5s))
    stop(first)
    _ = start_collector()
    wait(5s)
    expect billed() == [1, 2]
  })
}

test "each signal to stop lets the command finish, records it, and starts no other" {
  at_site(() => {
    hub_writes([1, 2])
    first = start_collector()
    wait(500ms)
    first.signal(each(:term, :int, :hup))
    expect first.wait_for_exit(10s) == 0 and billed() == [1]
    _ = start_collector()
    wait(5s)
    expect billed() == [1, 2]
  })
}

test "stopping waits for a command for as long as its timeout allows" {
  at_site(() => {
    write_file("stuck", "")
    hub_writes([1])
    first = start_collector("--timeout 10m")
    wait(1s)
    first.signal(:term)
    expect first.wait_for_exit(9m) is none
    expect first.wait_for_exit(2m) == 0
    remove_file("stuck")
    expect run_command("settle 1 undelivered --state state").exit_code == 0
    _ = start_collector()
    wait(5s)
    expect billed() == [1]
  })
}

test "stopping on a full disk is an error, and the unrecorded batch isn't sent again" {
  at_site(() => {
    hub_writes([1, 2])
    first = start_collector()
    wait(1500ms)
    set_disk_fault(:full)
    first.signal(:term)
    expect first.wait_for_exit(10s) == 1
    set_disk_fault(:ok)
    second = start_collector()
    wait(1m)
    expect billed() == [1] and second.stderr().contains("batch 1 is in doubt")
  })
}

test "a stop at any moment of a slow start is clean, and leaves no doubt" {
  at_site(() => {
    hub_writes([1, 2])
    set_disk_fault(:slow(100ms))
    first = start_collector()
    wait(50ms + 100ms * each(0..20))
    stop(first)
    _ = start_collector()
    wait(15s)
    expect billed() == [1, 2]
  })
}

test "a batch that's being set aside at a stop is listed in reports.log by the next run" {
  at_site(() => {
    hub_writes([1])
    set_disk_fault(:slow(100ms))
    first = start_collector("--first 2")
    wait(50ms + 100ms * each(0..25))
    stop(first)
    _ = start_collector("--first 2")
    wait(15s)
    expect reports()
      .has("batch 1 is before the first, which is 2, and is set aside as state/aside/1")
  })
}
