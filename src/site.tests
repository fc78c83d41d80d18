// A simulated site for scenario tests: a hub, the collector's real main, and a billing import.
import io
import system
import tasks
import server/scenarios {
  HostProcess, main_host, read_file, remove_file, run_command, start_command, wait, write_file,
}
import ./main

// Billing is on another machine, so no fault at the site makes it forget a batch.
pub port Billing {
  add(number: Int)
  numbers() readonly -> List<Int>
  delay() readonly -> Duration
}

pub shared type FakeBilling { pub imported: List<Int> = [], pub latency: Duration = 1s }

pub FakeBilling is Billing {
  fn add(edit self, number: Int) {
    expect @imported.all(earlier => earlier < number)
    @imported.push(number)
  }

  fn numbers(self) -> List<Int> { @imported }
  fn delay(self) -> Duration { @latency }
}

pub fn at_site(scene: fn()) {
  scenarios.run(
    main.main,
    autostart: false,
    files: [("spool/notes", "")],
    other_programs: billing,
    scene,
  )
}

fn billing(program: Str) -> u8 {
  (if program == "ask" { answer_check() } else { import_batch() }) catch _ { 1 }
}

// Says whether billing has a batch. It fails while there's a file "down", and takes 5 s while
// there's one named "slow".
fn answer_check() -> u8 {
  [number] = Env.args() else panic("the check gets a number")
  if io.exists("slow") { _ = tasks.sleep(5s) }
  if io.exists("down") { return 1 }
  has_batch = billed().has(number.to_int() else panic("the check gets a number"))
  Console.print(if has_batch { "delivered" } else { "undelivered" })
  0
}

// Imports a batch, and waits for billing's latency before and after that. It fails while there's a
// file "down" or "refuse-N", and never ends while there's one named "stuck". It imports the batch
// and then fails anyway while there's one named "lossy", exits as if signaled while there's one
// named "unclear", or never ends while there's one named "lingering". If there's a file
// "line-before-N", reports.log has to have its text by now.
fn import_batch() -> u8 {
  [file, number] = Env.args() else panic("the command gets a file and a number")
  expect file.starts_with("/")
  if io.exists("line-before-{number}") {
    expect io.read_text("state/reports.log").contains(io.read_text("line-before-{number}"))
  }

  _ = tasks.sleep(if io.exists("stuck") { 24h } else { Billing.delay() })
  if io.exists("down") or io.exists("refuse-{number}") { return 1 }
  readings = io.read_text("{file}")
  is_lossy = io.exists("lossy")
  is_unclear = io.exists("unclear")
  is_lingering = io.exists("lingering")
  expect readings == "readings {number}"
  Billing.add(number.to_int() else panic("the command gets a number"))
  _ = tasks.sleep(if is_lingering { 24h } else { Billing.delay() })
  if is_unclear { 143 } else if is_lossy { 1 } else { 0 }
}

pub fn billed() -> List<Int> { Billing.numbers() }

pub fn start_collector(options: Str = "") -> HostProcess {
  start_command("run --spool spool --state state --deliver import {options}")
}

// Writes a file under a temporary name, and renames it, as the hub does.
pub fn hub_saves(name: Str, contents: Str) {
  main_host().run_function(() => io.save("spool/{name}", contents))
}

pub fn hub_writes(numbers: [Int]) {
  for number in numbers { hub_saves("batch-{number}.dat", "readings {number}") }
}

pub fn hub_rotates(numbers: [Int]) {
  for number in numbers {
    name = "batch-{number}.dat"
    main_host().run_function(() => io.rename("spool/{name}", "spool/{name}.1"))
  }
}

pub fn stop(collector: HostProcess) {
  collector.signal(:term)
  expect collector.wait_for_exit(10s) == 0
}

// The lines of reports.log, without their times.
pub fn reports() -> List<Text> {
  (read_file("state/reports.log") else "").lines().filter_map(line => copy line.cut(' ').1)
}

pub const settled_report = "the operator settled batch 1 as delivered"
pub const rejected_report = "the operator rejected batch 1, which is set aside as state/aside/1"

pub fn doubt_report(number: Int) -> Text {
  "batch {number} is in doubt, so deliveries are on hold until it's settled"
}

pub fn unchecked_report(number: Int) -> Text {
  "batch {number} can't be checked against the one that was delivered, "
    + "and is set aside as state/aside/{number}"
}

pub fn names_in(folder: Path) -> List<Text> {
  main_host().run_function(() => io.list_names(folder))
}

pub fn is_all_quiet() -> Bool { reports().is_empty() and names_in("state/aside").is_empty() }

// The exit code of `status`, and its lines without their labels.
pub fn status() -> (Int, Text) {
  result = run_command("status --state state")
  (result.exit_code, result.stdout.lines().filter_map(line => line.cut(' ').1).join(" / "))
}

pub fn start_decision(words: Str) -> HostProcess { start_command("{words} --state state") }

// Returns its exit code, or none if it doesn't end in time.
pub fn decide(words: Str, limit: Duration = 200ms) -> Int? {
  start_decision(words).wait_for_exit(limit)
}

// Billing imports batch 1 a second after its command starts.
pub fn kill_during_first_delivery(after: Duration) {
  hub_writes([1, 2])
  collector = start_collector()
  wait(after)
  collector.signal(:kill)
}

// Billing has batch 1, whose command exited with 143, and batch 2 is held.
pub fn collector_in_doubt(options: Str = "") -> HostProcess {
  write_file("unclear", "")
  hub_writes([1, 2])
  collector = start_collector(options)
  wait(2500ms)
  remove_file("unclear")
  collector
}
