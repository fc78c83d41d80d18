// The whole program, when `lock` or the state folder is removed or replaced under it.
import file_details
import io
import server/scenarios {
  HostProcess, main_host, read_file, remove_file, set_disk_fault, start_command, wait, write_file,
}
import ./site {
  Billing, FakeBilling, at_site, billed, decide, hub_writes, rejected_report, reports,
  start_collector, start_decision, status,
}
import ./state_file

with scenarios, Billing = FakeBilling {}

type LockLoss = removed | replaced

fn lose_lock(how: LockLoss) {
  main_host().run_function(() => match how {
    :removed => io.remove("state/lock")
    :replaced => io.save("state/lock", "")
  })
}

// Moves the state folder away, and puts a fresh copy of it at its path.
fn replace_folder() {
  main_host().run_function(() => {
    io.remove_tree("moved")
    io.make_folders("copy")
    original = io.Folder.open_to_read("state")
    duplicate = io.Folder.open_to_edit("copy")
    for entry in original.walk("", _ => true) {
      if entry.stat.kind is :folder {
        duplicate.make_folders(entry.name)
      } else {
        duplicate.save(entry.name, original.read(entry.name))
      }
    }

    io.rename("state", "moved")
    io.rename("copy", "state")
  })
}

fn lose_lock_or_folder() {
  if each(false, true) { replace_folder() } else { lose_lock(each(LockLoss.all)) }
}

test "a collector that has lost its lock or its folder sends no more, and the next one goes on" {
  at_site(() => {
    hub_writes([1])
    first = start_collector()
    wait(5s)
    lose_lock_or_folder()
    hub_writes([2])
    expect first.wait_for_exit(5s) == 1 and billed() == [1]
    expect first.stderr().contains("was removed or replaced")
    second = start_collector()
    wait(5s)
    expect billed() == [1, 2] and reports().is_empty() and not second.stderr().contains("doubt")
  })
}

test "a second collector waits for one that loses its lock while it's sending" {
  with Billing = FakeBilling { latency: 2s } {
    at_site(() => {
      hub_writes([1])
      first = start_collector("--check ask")
      wait(500ms)
      lose_lock(each(LockLoss.all))
      second = start_collector("--check ask")
      expect first.wait_for_exit(5s) == 1 and billed() == [1]
      hub_writes([2])
      wait(5s)
      expect billed() == [1, 2] and not second.stderr().contains("doubt")
    })
  }
}

test "a collector that's waiting for the folder doesn't start on one that takes its place" {
  at_site(() => {
    hub_writes([1])
    first = start_collector("--check ask")
    wait(300ms)
    second = start_collector("--check ask")
    wait(10ms)
    second.signal(:stop)
    replace_folder()
    second.signal(:cont)
    expect first.wait_for_exit(5s) == 1 and second.wait_for_exit(5s) == 1 and billed() == [1]
  })
}

test "a decision doesn't take a collector that has lost its lock for a stopped one" {
  at_site(() => {
    write_file("down", "")
    hub_writes([1])
    collector = start_collector()
    wait(500ms)
    lose_lock(each(LockLoss.all))
    expect decide("settle 1 undelivered") == 1 and status() == (0, "running / 1 sending / none")
    waiting = start_decision("reject 1")
    expect waiting.wait_for_exit(300ms) is none and collector.wait_for_exit(1s) == 1
    expect waiting.wait_for_exit(1s) == 0
    expect reports() == [rejected_report]
  })
}

test "a decision that's given just as a pausing collector loses its lock takes effect" {
  at_site(() => {
    write_file("down", "")
    hub_writes([1, 3])
    collector = start_collector("--retry-delay 10m")
    wait(5s)
    lose_lock(:removed)
    expect decide("reject 1") == 0 and collector.wait_for_exit(1s) == 1
    expect reports() == [rejected_report] and status() == (3, "stopped / 2 missing / 3")
  })
}

test "a collector whose folder is removed after a delivery says so, and doesn't make it again" {
  at_site(() => {
    hub_writes([1])
    collector = start_collector()
    wait(5s)
    expect status() == (0, "running / 2 awaited / none")
    main_host().run_function(() => io.remove_tree("state"))
    expect collector.wait_for_exit(1m) == 1 and collector.stderr().contains("removed or replaced")
    expect not main_host().run_function(() => io.exists("state")) and status().0 == 1
  })
}

test "an idle collector that has lost its lock or its folder exits within a minute" {
  at_site(() => {
    collector = start_collector("--retry-delay 1h")
    wait(500ms)
    if each(false, true) {
      main_host().run_function(() => io.remove_tree("state"))
      expect collector.wait_for_exit(1m) == 1
      expect not main_host().run_function(() => io.exists("state"))
    } else {
      lose_lock_or_folder()
      expect collector.wait_for_exit(1m) == 1
    }
  })
}

test "so does one whose link to its folder is changed" {
  at_site(() => {
    main_host().run_function(() => {
      io.make_folders("disk")
      file_details.make_symlink("disk", "link")
    })

    collector = start_command("run --spool spool --state link/state --deliver import")
    wait(each(500ms, 61s))
    main_host().run_function(() => io.rename("link", "old"))
    expect collector.wait_for_exit(31s) == 1
  })
}

test "so does one that's waiting to save" {
  at_site(() => {
    hub_writes([1])
    collector = start_collector("--retry-delay 1h")
    wait(1500ms)
    set_disk_fault(:full)
    wait(1s)
    remove_file("state/lock")
    expect collector.wait_for_exit(1m) == 1
  })
}

test "a lock that's lost at any moment of a slow start leaves no doubt" {
  at_site(() => {
    hub_writes([1, 2])
    set_disk_fault(:slow(100ms))
    first = start_collector()
    scenarios.wait_for(5s, () => read_file("state/state.json") is not none)
    wait(100ms * each(0..20))
    main_host().edit_disk(disk => _ = disk.files.swap_remove("state/lock"))
    expect first.wait_for_exit(10s) == 1
    _ = start_collector()
    wait(15s)
    expect billed() == [1, 2] and reports().is_empty()
  })
}

test "a command's end isn't saved in a folder that has taken the collector's place" {
  at_site(() => {
    hub_writes([1, 2])
    first = start_collector()
    wait(1500ms)
    replace_folder()
    expect decide("reject 1") == 0
    saved = read_file("state/state.json")
    expect first.wait_for_exit(1s) == 1 and billed() == [1]
    expect read_file("state/state.json") == saved
  })
}

type Tenths = Int where 1 <= it <= 25
type Steps = List<Step> where it.size <= 12

// `settle` says what billing has just then, and `wait` is in tenths of a second.
type Step = lose(LockLoss) | swap_folder | start | write | settle | wait(Tenths)

// Billing itself fails the test if it gets a batch twice, or out of order.
test "whatever becomes of the lock, and whoever acts then, each batch is billed once" (
  has_check: Bool,
  steps: Steps,
) {
  options = if has_check { "--check ask --retry-delay 1s" } else { "" }
  at_site(() => {
    var written = 2, collectors: List<HostProcess> = [start_collector(options)]
    hub_writes([1, 2])
    wait(500ms)
    for step in steps {
      match step {
        :lose(how) => lose_lock(how)
        // A copy is only fresh if nobody writes meanwhile. And it has locks of its own, so this
        // waits for those who had the old folder.
        :swap_folder => {
          wait(10ms)  // One that has just been started gets to open the old folder.
          for collector in collectors { collector.signal(:stop) }
          replace_folder()
          for collector in collectors { collector.signal(:cont) }
          for collector in collectors { expect collector.wait_for_exit(1m) == 1 }
        }
        :start => collectors.push(start_collector(options))
        :write => {
          written += 1
          hub_writes([written])
        }
        :settle => settle_truthfully()
        :wait(tenths) => wait(100ms * tenths)
      }
    }

    wait(1m)
    expect collectors.count(collector => collector.exit_code() is none) <= 1
    settle_truthfully()
    _ = start_collector(options)
    wait(1m)
    expect billed() == List.filled_by(written, at => at + 1)
    expect not reports().any(line => line.contains("set aside"))
  })
}

fn settle_truthfully() {
  next = main_host().run_function(() => state_file.peek("state").next)
  verdict = if billed().has(next) { "delivered" } else { "undelivered" }
  _ = start_decision("settle {next} {verdict}").wait_for_exit(10s)
}
