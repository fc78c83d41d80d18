// Batches reach billing once each and in order, and a failure is retried.
import server/scenarios { read_file, remove_file, set_disk_fault, wait, write_file }
import ./site {
  Billing, FakeBilling, at_site, billed, hub_rotates, hub_writes, start_collector, stop,
}

with scenarios, Billing = FakeBilling {}

test "batches are delivered in order, however they arrive" {
  at_site(() => {
    hub_writes([2, 10, 1])
    _ = start_collector()
    wait(10s)
    expect billed() == [1, 2]
    hub_writes([9, 8, 7, 6, 5, 4, 3])
    wait(20s)
    expect billed() == [1, 2, 3, 4, 5, 6, 7, 8, 9, 10]
  })
}

test "a failing batch is retried, and holds up the later ones even once they're rotated away" {
  at_site(() => {
    write_file("down", "")
    collector = start_collector()
    hub_writes([1, 2])
    wait(1s)
    hub_rotates([1, 2])
    wait(29s)
    expect collector.stderr().count("batch 1 will be retried: the command exited with 1") == 3
    expect not collector.stderr().contains("batch 2")
    remove_file("down")
    wait(10s)
    expect billed() == [1, 2]
  })
}

test "a delivery is recorded once a full disk has room again" {
  at_site(() => {
    hub_writes([1, 2])
    _ = start_collector()
    wait(1500ms)
    set_disk_fault(:full)
    wait(30s)
    set_disk_fault(:ok)
    wait(15s)
    expect billed() == [1, 2]
  })
}

test "the sequence ends at the largest number, and doesn't wrap around" {
  last = Int.max_value() - 1
  at_site(() => {
    hub_writes([last, last + 1])
    first = start_collector("--gap-timeout 1s --max-skip {Int.max_value()}")
    wait(5s)
    stop(first)
    hub_writes([0, 1])
    second = start_collector("--gap-timeout 1s")
    wait(5s)
    expect billed() == [last] and read_file("state/aside/1") == "readings 1"
    stop(second)
  })
}
