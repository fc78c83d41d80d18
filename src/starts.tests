// A collector starts beside another one, beside a busy hub, or on two files with one number.
import io
import server/scenarios { main_host, read_file, set_disk_fault, wait, write_file }
import ./site {
  Billing, FakeBilling, at_site, billed, hub_saves, hub_writes, reports, start_collector, stop,
}

with scenarios, Billing = FakeBilling {}

test "of two collectors that start together, one runs" {
  at_site(() => {
    hub_writes([1, 2])
    both = [start_collector(), start_collector()]
    wait(10s)
    expect both.filter_map(collector => collector.exit_code()) == [1] and billed() == [1, 2]
  })
}

test "a collector waits for one that's stopping, and takes over from it" {
  at_site(() => {
    hub_writes([1, 2])
    first = start_collector()
    wait(500ms)
    first.signal(:term)
    _ = start_collector()
    wait(5s)
    expect first.exit_code() == 0 and billed() == [1, 2]
  })
}

test "a batch that comes at any moment of a slow start is seen at once" {
  at_site(() => {
    hub_writes([2, 3])
    write_file("spool/part", "readings 1")
    set_disk_fault(:slow(100ms))
    _ = start_collector()
    wait(50ms + 100ms * each(0..20))
    main_host().run_function(() => io.rename("spool/part", "spool/batch-1.dat", durable: false))
    wait(15s)
    expect billed() == [1, 2, 3]
  })
}

test "of two files with one number, a start delivers the first by name, and sets the other aside" {
  at_site(() => {
    hub_saves("batch-007.dat", "readings 7")
    hub_saves("batch-7.dat", "readings B")
    for _ in 0..2 {
      collector = start_collector("--first 7")
      wait(5s)
      stop(collector)
      expect billed() == [7] and read_file("state/aside/7") == "readings B"
      expect reports()
        == ["batch 7 differs from the one that's queued, and is set aside as state/aside/7"]
    }
  })
}
