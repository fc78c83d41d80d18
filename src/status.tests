import file_details
import io
import server/scenarios {
  main_host, power_loss, remove_file, run_command, set_disk_fault, wait, write_file,
}
import ./site {
  Billing, FakeBilling, at_site, billed, decide, hub_writes, reports, start_collector,
  start_decision, status, stop,
}
import ./signs

with scenarios, Billing = FakeBilling {}

expect as_ranges([7]) == "7"
expect as_ranges([1, 2, 4, 6, 7, 8, 12]) == "1-2 4 6-8 12"

test "status shows the next batch and the held ones, whether or not the collector is running" {
  at_site(() => {
    collector = start_collector()
    wait(1s)
    expect run_command("status --state state").stdout
      == "collector: running\nnext: 1 awaited\nheld: none\n"
    expect status() == (0, "running / 1 awaited / none")
    hub_writes([1, 3, 4, 5, 9])
    wait(3s)
    expect status() == (0, "running / 2 missing / 3-5 9")
    hub_writes([10])
    wait(1s)
    match each(0..3) {
      0 => stop(collector)
      1 => collector.signal(:kill)
      else => power_loss()
    }

    expect status() == (3, "stopped / 2 missing / 3-5 9-10")
  })
}

test "status fails on a folder with no state file, and creates nothing" {
  at_site(() => {
    result = run_command("status --state {each("spool", "nowhere")}")
    expect result.exit_code == 1 and result.stdout == ""
    expect result.stderr.contains("has no state file")
    expect main_host().run_function(() => io.list_names("spool") == ["notes"])
    expect not main_host().run_function(() => io.exists("nowhere"))
  })
}

test "status follows a batch through a failure and a retry" {
  at_site(() => {
    write_file("down", "")
    hub_writes([1, 2])
    collector = start_collector()
    wait(500ms)
    expect status() == (0, "running / 1 sending / 2")
    wait(1s)
    expect status() == (3, "running / 1 failing / 2")
    remove_file("down")
    wait(10s)
    expect status() == (3, "running / 1 resending / 2")
    wait(2s)
    expect status() == (0, "running / 2 sending / none")
    hub_writes([3])
    wait(100ms)
    stop(collector)
    expect status() == (3, "stopped / 3 ready / none")
  })
}

test "a batch is in doubt after a timeout or a kill, and in the next run too" {
  at_site(() => {
    write_file("stuck", "")
    hub_writes([1, 2])
    collector = start_collector("--timeout 5s")
    wait(1s)
    if each(false, true) {
      wait(5s)
      expect status() == (3, "running / 1 in doubt / 2")
    }

    collector.signal(:kill)
    expect status() == (3, "stopped / 1 in doubt / 2")
    _ = start_collector()
    wait(1s)
    expect status() == (3, "running / 1 in doubt / 2")
  })
}

test "a command whose success can't be saved isn't shown as still sending" {
  at_site(() => {
    hub_writes([1])
    _ = start_collector()
    wait(1500ms)
    set_disk_fault(:full)
    wait(1s)
    expect status() == (3, "running / 1 in doubt / none")
  })
}

test "a gap is unskippable only by the --max-skip of a collector that's running" {
  at_site(() => {
    hub_writes([5])
    first = start_collector("--max-skip 3")
    wait(1s)
    expect status() == (3, "running / 1 unskippable / 5")
    stop(first)
    expect status() == (3, "stopped / 1 missing / 5")
    _ = start_collector("--max-skip 4")
    wait(1s)
    expect status() == (0, "running / 1 missing / 5")
  })
}

fn make_folder(path: Path) { main_host().run_function(() => io.make_folders(path)) }
fn remove_folder(path: Path) { main_host().run_function(() => io.remove(path)) }

fn rename_in_while_open(number: Int) -> io.File {
  main_host().run_function(() => {
    file = io.open_to_write("spool/part")
    file.add("readings {number}")
    io.rename("spool/part", "spool/batch-{number}.dat")
    file
  })
}

test "a batch that can't be copied, and a skip that can't be reported, each stall the collector" {
  with Billing = FakeBilling { latency: 10ms } {
    at_site(() => {
      _ = start_collector("--gap-timeout 500ms --retry-delay 200ms")
      wait(1s)
      writer = rename_in_while_open(1)
      wait(1s)
      expect status() == (3, "running / 1 stalled / none")
      _ = take writer
      wait(1s)
      expect billed() == [1] and status() == (0, "running / 2 awaited / none")
      make_folder("state/reports.log")
      hub_writes([3])
      wait(2s)
      expect status() == (3, "running / 3 stalled / none")
      remove_folder("state/reports.log")
      wait(1s)
      expect billed() == [1, 3] and status() == (0, "running / 4 awaited / none")
      expect reports() == ["skipped batch 2, still missing after the gap timeout"]
    })
  }
}

test "a batch that can't be copied is a stall only once the gap below it has been skipped" {
  with Billing = FakeBilling { latency: 10ms } {
    at_site(() => {
      collector = start_collector("--gap-timeout 1s --retry-delay 200ms")
      wait(1s)
      writer = rename_in_while_open(2)
      wait(300ms)
      expect status() == (0, "running / 1 awaited / none")
      wait(1700ms)
      expect reports() == ["skipped batch 1, still missing after the gap timeout"]
      expect status() == (3, "running / 2 stalled / none")
      expect billed() == [] and not collector.stderr().contains("the command")
      _ = take writer
      wait(1s)
      expect billed() == [2] and status() == (0, "running / 3 awaited / none")
    })
  }
}

test "a stall that begins during a command isn't hidden by it" {
  at_site(() => {
    hub_writes([1, 3])
    _ = start_collector()
    wait(500ms)
    make_folder("state/reports.log")
    expect decide("discard 3") is none and status() == (3, "running / 1 sending / none")
    wait(2s)
    expect status() == (3, "running / 2 stalled / none")
  })
}

test "a later batch that can't be read, or a late one that can't be reported, is no stall" {
  at_site(() => {
    hub_writes([1, 3])
    main_host().edit_disk(disk => disk.denied = ["spool/batch-3.dat"])
    make_folder("state/reports.log")
    _ = start_collector("--first 2")
    wait(1m)
    expect status() == (0, "running / 2 awaited / none")
  })
}

test "a save that works doesn't hide a stall that has another cause" {
  at_site(() => {
    hub_writes([1, 3])
    main_host().edit_disk(disk => disk.denied = ["spool/batch-1.dat"])
    _ = start_collector()
    wait(1s)
    set_disk_fault(:slow(100ms))
    discard = start_decision("discard 3")
    for _ in 0..60 {
      wait(50ms)
      expect status().0 == 3
    }

    expect discard.wait_for_exit(10s) == 0
  })
}

test "an earlier release's sign for a failed save is read as a stall" {
  at_site(() => {
    _ = start_collector()
    wait(1s)
    _raised = main_host().run_function(() => {
      file = io.open("state/presence")
      signs.raise(file.handle, :unsaved)
      file
    })

    expect status() == (3, "running / 1 stalled / none")
  })
}

test "a healthy collector raises no alarm, even halfway through a save" {
  at_site(() => {
    hub_writes([1, 2])
    _ = start_collector()
    wait(1s)
    set_disk_fault(:slow(100ms))
    for _ in 0..60 {
      wait(50ms)
      expect status().0 == 0
    }
  })
}

type Obstacle = reports_folder | locked_state | locked_queue | locked_sent
type Steps = List<Step> where it.size <= 8

// `discard` is of a stray that comes just before it.
type Step = write(is_after_gap: Bool, is_readable: Bool) | block(Obstacle) | discard | repair

fn set_mode(path: Path, mode: Int) {
  main_host().run_function(() => file_details.chmod(path, mode))
}

fn block(obstacle: Obstacle) {
  match obstacle {
    :reports_folder => main_host().run_function(() => {
      io.remove("state/reports.log") catch _ {}
      io.make_folders("state/reports.log") catch _ {}  // The state folder may be locked.
    })
    :locked_state => set_mode("state", 0o555)
    :locked_queue => set_mode("state/queue", 0o555)
    :locked_sent => set_mode("state/sent", 0o555)
  }
}

fn repair(written: [Int]) {
  for number in written { set_mode("spool/batch-{number}.dat", 0o644) }
  set_mode("state", 0o755)
  set_mode("state/queue", 0o755)
  set_mode("state/sent", 0o755)
  remove_folder("state/reports.log")
}

test "whatever is in the way, status exits with 0 only if billing is keeping up" (steps: Steps) {
  with Billing = FakeBilling { latency: 10ms } {
    at_site(() => {
      options = "--gap-timeout 1s --retry-delay 1s"
      var collector = start_collector(options), written = List<Int>()
      wait(1s)
      for at, step in steps + [:repair] {
        match step {
          :write(is_after_gap, is_readable) => {
            number = (written.last() else 0) + if is_after_gap { 2 } else { 1 }
            write_file("spool/part", "readings {number}")
            if not is_readable { set_mode("spool/part", 0) }
            main_host().run_function(() => io.rename("spool/part", "spool/batch-{number}.dat"))
            written.push(number)
          }
          :block(obstacle) => block(obstacle)
          :discard => {
            hub_writes([900000 + at])
            wait(100ms)
            _ = decide("discard {900000 + at}")
          }
          :repair => {
            repair(written)
            if collector.exit_code() is not none { collector = start_collector(options) }
          }
        }

        wait(10s)
        (exit_code, lines) = status()
        expect exit_code == 3 or (exit_code == 0 and billed() == written)

        // Nor does the alarm outlast its cause.
        if step is :repair { expect billed() == written and not lines.contains("stalled") }
      }
    })
  }
}
