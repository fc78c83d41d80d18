// The watch misses a file, a file can't be read, or the spool itself goes.
import file_details
import io
import server/scenarios { main_host, read_file, start_command, wait }
import ./site { Billing, FakeBilling, at_site, billed, hub_rotates, hub_writes, start_collector }

with scenarios, Billing = FakeBilling {}

test "a batch that the watch misses is found within a minute, even with no gap to time" {
  at_site(() => {
    _ = start_collector()
    wait(1s)
    for number in 1..=2 {
      readings = "readings {number}"
      main_host().edit_disk(disk => disk.files["spool/batch-{number}.dat"] = copy readings.bytes)
      wait(61s)
      expect billed().size == number
    }
  })
}

test "a new file with a delivered number is set aside, even if the watch misses it" {
  at_site(() => {
    hub_writes([1])
    _ = start_collector()
    wait(5s)
    if each(false, true) {
      hub_rotates([1])
      wait(61s)
    }

    main_host().edit_disk(disk => disk.files["spool/batch-1.dat"] = copy "other readings".bytes)
    wait(61s)
    expect billed() == [1] and read_file("state/aside/1") == "other readings"
  })
}

test "a batch that can't be read gets no command, and is tried again after the retry delay" {
  at_site(() => {
    hub_writes([1])
    main_host().edit_disk(disk => disk.denied = ["spool/batch-1.dat"])
    collector = start_collector("--retry-delay 3s")
    wait(5s)
    main_host().edit_disk(disk => disk.denied = [])
    wait(6s)
    expect billed() == [1] and not collector.stderr().contains("the command")
  })
}

test "losing the spool is an error, but the running command is still recorded" {
  at_site(() => {
    hub_writes([1, 2])
    first = start_collector()
    wait(500ms)
    main_host().run_function(() => io.rename("spool", "gone"))
    expect first.wait_for_exit(10s) == 1 and billed() == [1]
    main_host().run_function(() => io.rename("gone", "spool"))
    _ = start_collector()
    wait(5s)
    expect billed() == [1, 2]
  })
}

test "whichever part of the spool's path is replaced, the collector exits with an error" {
  at_site(() => {
    main_host().run_function(() => {
      io.make_folders("disk/hub/out")
      file_details.make_symlink("disk", "link")
    })

    collector = start_command("run --spool link/hub/out --state state --deliver import")
    wait(each(1s, 5m))
    expect collector.exit_code() is none
    replaced: Path = each("link", "disk", "disk/hub", "disk/hub/out")
    main_host().run_function(() => {
      io.rename(replaced, "old")
      io.make_folders(if io.exists("disk/hub/out") { "link/hub/out" } else { "disk/hub/out" })
    })

    expect collector.wait_for_exit(61s) == 1
    expect collector.stderr().contains("the spool folder was moved or removed")
  })
}
