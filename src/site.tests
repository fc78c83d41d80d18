// A simulated site for scenario tests: a hub, the collector's real main, and a billing import.
import io
import system
import tasks
import server/scenarios { HostProcess, main_host, read_file, start_command }
import ./main

pub fn at_site(scene: fn()) {
  scenarios.run(
    main.main,
    autostart: false,
    files: [("spool/notes", "")],
    other_programs: billing,
    scene,
  )
}

fn billing(program: Str) -> u8 {
  (if program == "ask" { answer_check() } else { import_batch() }) catch _ { 1 }
}

// Says whether a batch is in the file "billed". It fails while there's a file "down".
fn answer_check() -> u8 {
  [number] = Env.args() else panic("the check gets a number")
  if io.exists("down") { return 1 }
  imported = io.read_text("billed") catch io.Error { reason: :missing, .. } { "" }
  has_batch = imported.lines().any(line => line.starts_with("{number}="))
  Console.print(if has_batch { "delivered" } else { "undelivered" })
  0
}

// Imports a batch as a line of the file "billed", and takes a second before and after that. It
// fails while there's a file "down", never ends while there's one named "stuck", and imports the
// batch but fails anyway while there's one named "lossy".
fn import_batch() -> u8 {
  [file, number] = Env.args() else panic("the command gets a file and a number")
  _ = tasks.sleep(if io.exists("stuck") { 24h } else { 1s })
  if io.exists("down") { return 1 }
  io.append_lines("billed", "{number}={io.read_text("{file}")}\n")
  _ = tasks.sleep(1s)
  if io.exists("lossy") { 1 } else { 0 }
}

// The numbers that billing has imported, in order. Each has to have come with its own readings.
pub fn billed() -> List<Int> {
  (read_file("billed") else "").lines().map(line => {
    (number, contents) = line.cut('=')
    expect contents == "readings {number}"
    number.to_int() else panic("billing writes a number")
  })
}

pub fn start_collector(options: Str = "") -> HostProcess {
  start_command("run --spool spool --state state --deliver import {options}")
}

// Writes each batch as the hub does.
pub fn hub_writes(numbers: [Int]) {
  for number in numbers {
    main_host().run_function(() => io.save("spool/batch-{number}.dat", "readings {number}"))
  }
}

pub fn hub_rotates(numbers: [Int]) {
  for number in numbers {
    name = "batch-{number}.dat"
    main_host().run_function(() => io.rename("spool/{name}", "spool/{name}.1"))
  }
}

pub fn stop(collector: HostProcess) {
  collector.signal(:term)
  expect collector.wait_for_exit(10s) == 0
}

// The lines of reports.log, without their times.
pub fn reports() -> List<Text> {
  (read_file("state/reports.log") else "").lines().filter_map(line => copy line.cut(' ').1)
}
