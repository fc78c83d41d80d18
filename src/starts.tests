// A collector starts beside another one, or beside a busy hub.
import io
import server/scenarios { main_host, set_disk_fault, wait, write_file }
import ./site { Billing, FakeBilling, at_site, billed, hub_writes, start_collector }

with scenarios, Billing = FakeBilling {}

test "of two collectors that start together, one runs" {
  at_site(() => {
    hub_writes([1, 2])
    both = [start_collector(), start_collector()]
    wait(10s)
    expect both.filter_map(collector => collector.exit_code()) == [1] and billed() == [1, 2]
  })
}

test "a collector waits for one that's stopping, and takes over from it" {
  at_site(() => {
    hub_writes([1, 2])
    first = start_collector()
    wait(500ms)
    first.signal(:term)
    _ = start_collector()
    wait(5s)
    expect first.exit_code() == 0 and billed() == [1, 2]
  })
}

test "a batch that comes at any moment of a slow start is seen at once" {
  at_site(() => {
    hub_writes([2, 3])
    write_file("spool/part", "readings 1")
    set_disk_fault(:slow(100ms))
    _ = start_collector()
    wait(50ms + 100ms * each(0..20))
    main_host().run_function(() => io.rename("spool/part", "spool/batch-1.dat", durable: false))
    wait(15s)
    expect billed() == [1, 2, 3]
  })
}
