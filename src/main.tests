import server/scenarios { read_file, remove_file, run_command, set_disk_fault, wait, write_file }
import ./site { at_site, billed, hub_rotates, hub_writes, start_collector, stop }

with scenarios

test "batches are delivered in order, however they arrive" {
  at_site(() => {
    hub_writes([2, 10, 1])
    _ = start_collector()
    wait(10s)
    expect billed() == [1, 2]
    hub_writes([9, 8, 7, 6, 5, 4, 3])
    wait(20s)
    expect billed() == [1, 2, 3, 4, 5, 6, 7, 8, 9, 10]
  })
}

test "a failing batch is retried, and holds up the later ones even once they're rotated away" {
  at_site(() => {
    write_file("down", "")
    collector = start_collector()
    hub_writes([1, 2])
    wait(1s)
    hub_rotates([1, 2])
    wait(29s)
    expect collector.stderr().count("batch 1 will be retried: the command exited with 1") == 3
    expect not collector.stderr().contains("batch 2")
    remove_file("down")
    wait(10s)
    expect billed() == [1, 2]
  })
}

test "a command that hangs is stopped and retried" {
  at_site(() => {
    write_file("stuck", "")
    hub_writes([1, 2])
    collector = start_collector("--timeout 20s")
    wait(5s)
    remove_file("stuck")
    wait(20s)
    expect collector.stderr().contains("the command timed out") and billed() == []
    wait(10s)
    expect billed() == [1, 2]
  })
}

test "stopping at any moment repeats nothing and loses nothing" {
  at_site(() => {
    hub_writes([1, 2])
    first = start_collector()
    wait(each(100ms, 1500ms, 2050ms, 3s, 5s))
    stop(first)
    _ = start_collector()
    wait(5s)
    expect billed() == [1, 2]
  })
}

test "a batch whose command was running at a kill isn't sent again, and collecting goes on" {
  at_site(() => {
    hub_writes([1, 2])
    killed = start_collector()
    wait(1500ms)
    killed.signal(:kill)
    collector = start_collector()
    hub_writes([3])
    wait(1m)
    expect billed() == [1] and collector.stderr().contains("batch 1 is in doubt")
    expect read_file("state/queue/3") == "readings 3"
  })
}

test "a delivery is recorded once a full disk has room again" {
  at_site(() => {
    hub_writes([1, 2])
    _ = start_collector()
    wait(1500ms)
    set_disk_fault(:full)
    wait(30s)
    set_disk_fault(:ok)
    wait(15s)
    expect billed() == [1, 2]
  })
}

test "of two collectors that start together, one runs" {
  at_site(() => {
    hub_writes([1, 2])
    both = [start_collector(), start_collector()]
    wait(10s)
    expect both.filter_map(collector => collector.exit_code()) == [1] and billed() == [1, 2]
  })
}

test "a missing spool or a bad option is refused" {
  at_site(() => {
    expect run_command("run --spool nowhere --state state --deliver import").exit_code == 1
    option = each("--timeout 0s", "--first -1", "--prefix a/b")
    expect start_collector(option).wait_for_exit(1s) == 2
  })
}
