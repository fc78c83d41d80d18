// The order of the collector's calls to the system, and its results beside a plain model's.
import clock { FakeRandom }
import exec { FakeExec, FakeStreams, Orphan, Script, Scripts }
import file_details
import io
import sockets { FakeSignals }
import system { Disks, FakeDisk, FakeEnv, FakeLog }
import tasks
import unix { FakeWatch }
import ./main
import ./status { Status }

with Env = FakeEnv {
  vars: Map(),
  arguments: ["run", "--spool=spool", "--state=state", "--deliver=import", "--gap-timeout=23s"],
},
  Fs, Disk, Disks, FileInfo, FileControl = FakeDisk.new(),
  Watch = FakeWatch.new(),
  Exec, Scripts = FakeExec.new(),
  Net = FakeStreams.new(),
  Signals = FakeSignals.new(),
  Random = FakeRandom.new(),
  Log = FakeLog.new()

fn run_for(time: Duration) -> u8 {
  tasks.cancel_when(() => main.main(), () => { _ = tasks.sleep(time) })
}

test "a batch's command succeeds before its delivery is recorded" {
  Fs.files["spool/batch-1.dat"] = []
  Exec.register("import", Script { steps: [:sleep(1s)] })
  Exec.register_once("import", Script { code: 1 })
  expect run_for(1m) == 0
  expect Exec.calls.size == 2 and Fs.files["state/state.json"].contains(`"next":2`)
  expect Disk.write_at.calls.any(call => call.args.data.contains(`"next":2`))
  expect before Disk.write_at(_, _, data) {
    not data.contains(`"next":2`) or Exec.wait returned :exited(0)
  }

  // And billing isn't called until there's a record that it may have been.
  expect before Exec.spawn(_, _) {
    Disk.write_at.calls.last() is some(call) and call.args.data.contains(`"started"`)
  }
}

// The folders of a run that had copied batch 1, and had started its command.
fn make_used_folders() {
  io.make_folders("spool")
  io.make_folders("state/queue")
  io.make_folders("state/aside")
  io.save("state/queue/1", "readings 1")
  io.save("state/state.json", `{"first":1,"next":1,"attempt":"started","skipped":[],"reported":0}`)
}

test "the ledger that a run finds outlasts a power cut, even if its writer never synced it" {
  make_used_folders()
  delivered =
    `{"first":1,"next":2,"attempt":"untried","skipped":[],"reported":0,"has_fingerprints":true}`
  io.save("state/state.json", delivered, durable: false)
  expect run_for(1s) == 0 and not io.exists("state/queue/1")
  Disk.restart(each(0..5))
  expect io.read_text("state/state.json").trim() == delivered
}

test "a copy that a run finds outlasts a power cut, even if the hub has rotated its batch away" {
  make_used_folders()

  // This is what a save leaves if it's killed just before its last sync.
  path: Path = each("state/queue/2", "state/aside/0")
  io.save("{path}.new", "readings")
  io.rename("{path}.new", path, durable: false)
  expect run_for(1s) == 0
  Disk.restart(each(0..5))
  expect io.read_text(path) == "readings"
}

// An earlier release had delivered batch 1.
const old_ledger = `{"first":1,"next":2,"attempt":"untried","skipped":[],"reported":0}`

test "an old state folder's first start goes by a sent batch's copy, or else trusts the spool" {
  make_used_folders()
  has_copy = each(false, true)
  if not has_copy { io.remove("state/queue/1") }
  io.save("state/state.json", old_ledger)
  io.save("spool/batch-1.dat", "readings A")
  io.save("spool/batch-01.dat", "readings 1")
  expect run_for(1s) == 0
  expect io.list_names("state/aside").size == if has_copy { 1 } else { 0 }
}

test "a file that an old state folder's first start can't read is trusted by that run alone" {
  make_used_folders()
  io.remove("state/queue/1")
  io.save("state/state.json", old_ledger)
  io.save("spool/batch-1.dat", "readings 1")
  file_details.chmod("spool/batch-1.dat", 0)
  is_read_in_time = each(false, true)
  (exit_code, _) = tasks.all(
    () => run_for(if is_read_in_time { 30s } else { 1s }),
    () => {
      _ = tasks.sleep(5s)
      file_details.chmod("spool/batch-1.dat", 0o644) catch e { panic("chmod failed: {e}") }
    },
  )

  expect exit_code == 0 and not io.exists("state/aside/1")
  is_replaced = each(false, true)
  if is_replaced { io.save("spool/batch-1.dat", "readings A") }
  expect run_for(1s) == 0 and io.exists("state/aside/1") == (is_replaced or not is_read_in_time)
}

fn commands_run() -> List<Text> { Exec.calls.map(words => words.join(" ")) }

test "each check's answer is read by itself" {
  Env.arguments.push("--check=ask")
  Fs.files["spool/batch-1.dat"] = []
  Exec.register("import", Script { code: 1 })
  Exec.register("ask", Script { steps: [:stdout("delivered")] })

  // Together with the last answer, what the crashed check printed would be the opposite one.
  Exec.register_once("ask", Script { steps: [:stdout("un")], code: 1 })
  expect run_for(1m) == 0
  expect commands_run() == ["import /here/state/queue/1 1", "ask 1", "ask 1"]
  expect Fs.files["state/state.json"].contains(`"next":2`)
}

test "a check that prints nothing doesn't repeat the answer about an earlier batch" {
  Env.arguments.push("--check=ask")
  for number in 1..=2 { Fs.files["spool/batch-{number}.dat"] = [] }
  Exec.register("import", Script { code: 1 })
  Exec.register("ask", Script {})
  Exec.register_once("ask", Script { steps: [:stdout("delivered")] })
  expect run_for(35s) == 0
  expect commands_run()
    == ["import /here/state/queue/1 1", "ask 1", "import /here/state/queue/2 2", "ask 2", "ask 2"]
  expect Fs.files["state/state.json"].contains(`"next":2,"attempt":"started"`)
}

test "a check that hangs is stopped, and asked again" {
  make_used_folders()
  Env.arguments.append(["--check=ask", "--timeout=20s"])
  Exec.register("ask", Script { steps: [:stdout("delivered")] })
  Exec.register_once("ask", Script { steps: [:stdout("undelivered"), :sleep(1h)] })
  expect run_for(1m) == 0 and commands_run() == ["ask 1", "ask 1"]
}

test "a command that times out gets SIGTERM, and SIGKILL 5 s later" {
  Fs.files["spool/batch-1.dat"] = []
  Env.arguments.push("--timeout=20s")
  Exec.register("import", Script { steps: [:sleep(1h)], ignores_signals: true })
  _ = tasks.all(
    () => run_for(30s),
    () => {
      _ = tasks.sleep(24s)
      expect Exec.signals.has(:term) and not Exec.signals.has(:kill)
      _ = tasks.sleep(2s)
      expect Exec.signals.has(:kill)
    },
  )
}

type Outcome = success | failure | hang
type Outcomes = List<Outcome> where it.size <= 4

fn script_of(outcome: Outcome, output: Str) -> Script {
  time = if outcome is :hang { 1h } else { 1s }
  Script { steps: [:stdout(output), :sleep(time)], code: if outcome is :failure { 1 } else { 0 } }
}

fn running_orphans() -> List<Int> {
  Exec.orphans.filter(orphan => orphan.is_running).map(orphan => orphan.pid)
}

// The supervisor says that the command left a process, but hasn't managed to kill it.
fn leave_orphan(pid: Int) {
  Exec.orphans.push(Orphan { pid, is_running: true, ignores_signals: true })
  Exec.killed_leftovers.answer_next(true)
}

// Makes each command leave a process behind, until the task is canceled.
fn leave_orphans(bystander: Int) {
  var commands = 0
  while tasks.sleep(100ms) is :woke {
    if Exec.calls.size == commands { continue }
    expect running_orphans() == [bystander]
    commands = Exec.calls.size
    leave_orphan(bystander + commands)
  }
}

test "however a command ends, nothing of it runs on beside another, or after a stop" (
  has_check: Bool,
  deliveries: Outcomes,
  checks: Outcomes,
  is_stopped_early: Bool,
) {
  Env.arguments.append(["--timeout=2s", "--retry-delay=1s"])
  if has_check { Env.arguments.push("--check=ask") }
  for number in 1..=2 { Fs.files["spool/batch-{number}.dat"] = [] }
  Exec.register("import", script_of(:success, ""))
  Exec.register("ask", script_of(:success, "undelivered"))
  for outcome in deliveries { Exec.register_once("import", script_of(outcome, "")) }
  for outcome in checks { Exec.register_once("ask", script_of(outcome, "undelivered")) }

  // A child from before the start, like the `tee` in `2> >(tee log)`, belongs to no command.
  bystander = 9000
  Exec.orphans.push(Orphan { pid: bystander, is_running: true })
  exit_code = tasks.race(
    () => run_for(if is_stopped_early { 500ms } else { 45s }),
    () => leave_orphans(bystander),
  ).0

  expect exit_code == 0 and running_orphans() == [bystander]
  if is_stopped_early { return }

  // With no check, deliveries go no further than a command that hangs.
  hang = if has_check { none } else { deliveries.find(:hang) }
  next = if hang is some(at) { min(1 + deliveries[..at].count(it => it is :success), 3) } else { 3 }
  expect Fs.files["state/state.json"].contains("\"next\":{next}")
}

// Which processes pass to the collector around one delivery. A stranger is one that no command
// started, and it may have ended already.
data Turn { stranger_before: Stranger?, stranger_during: Stranger?, has_leftover: Bool }
type Stranger = running | ended
type Turns = List<Turn> where it.size <= 5

fn pass_stranger(pid: Int, stranger: Stranger?) -> List<Int> {
  if stranger is none { return [] }
  Exec.orphans.push(Orphan { pid, is_running: stranger == :running })
  if stranger == :running { [pid] } else { [] }
}

fn take_turns(turns: [Turn]) {
  var spared = List<Int>(), killed = List<Int>()
  for at, turn in turns {
    pid = 9000 + 3 * at
    _ = tasks.sleep(1s)
    spared.append(pass_stranger(pid, turn.stranger_before))
    io.save("spool/batch-{at + 1}.dat", "") catch e { panic("the hub failed: {e}") }
    _ = tasks.sleep(500ms)
    expect Exec.calls.size == at + 1
    strangers = pass_stranger(pid + 1, turn.stranger_during)
    if turn.has_leftover {
      leave_orphan(pid + 2)
      killed.append(strangers + [pid + 2])
    } else {
      spared.append(strangers)
    }

    _ = tasks.sleep(1s)
    expect running_orphans() == spared
    kills = Log.lines.filter(line => line.starts_with("killed process"))
    expect kills.filter_map(line => (try line.cut(',').0.words().get(2)).to_int()) == killed
  }
}

test "a stranger is killed only if it could be a command's leftover, and each kill is logged" (
  turns: Turns,
) {
  io.make_folders("spool")
  Exec.register("import", Script { steps: [:sleep(1s)] })
  expect tasks.all(() => run_for(15s), () => take_turns(turns)).0 == 0
}

test "a process that can't be killed stalls the next batch" {
  for number in 1..=2 { Fs.files["spool/batch-{number}.dat"] = [] }
  Exec.register("import", Script { steps: [:sleep(1s)] })
  _ = tasks.all(
    () => run_for(10s),
    () => {
      _ = tasks.sleep(500ms)
      Exec.killed_leftovers.answer_next(true)
      for _ in 0..200 { Exec.adopted.answer_next(:ok([9000])) }
      _ = tasks.sleep(5s)
      found = Status.read("state") catch e { panic("status failed: {e}") }
      expect found.lines()[1] == "next: 2 stalled" and found.needs_attention()
    },
  )
}

test "no command starts while a process of the last one can't be killed, and collecting goes on" {
  Env.arguments.push("--check=ask")
  Fs.files["spool/batch-1.dat"] = []
  Exec.register("import", Script { steps: [:sleep(1s)], code: 1 })
  Exec.register("ask", Script { steps: [:stdout("delivered")] })
  _ = tasks.all(
    () => run_for(45s),
    () => {
      _ = tasks.sleep(500ms)

      Exec.killed_leftovers.answer_next(true)

      // That's enough for three tries to kill it, which take a second each.
      for _ in 0..300 { Exec.adopted.answer_next(:ok([9000])) }
      _ = tasks.sleep(20s)
      io.save("spool/batch-3.dat", "") catch e { panic("the hub failed: {e}") }
      _ = tasks.sleep(5s)
      expect commands_run() == ["import /here/state/queue/1 1"] and Fs.files.has("state/queue/3")
    },
  )

  expect commands_run() == ["import /here/state/queue/1 1", "ask 1", "import /here/state/queue/3 3"]
}

type Small = Int where 1 <= it <= 8
type Arrivals = List<Small> where it.size <= 12

// One batch arrives every 10 s, and the timeout is 23 s, so no skip falls in the second of an
// arrival. Returns the numbers that are delivered, set aside and reported as too far ahead.
fn model(arrivals: [Small], max_skip: Small) -> (List<Int>, Set<Int>, List<Int>) {
  var delivered = List<Int>(), aside = Set<Int>(), held = Set<Int>(), next = 1
  var arrived_at = Map<Int, Int>(), too_far = List<Int>()
  for second in 0..400 {
    if second % 10 == 0 and arrivals.get(second / 10) is some(number) {
      if number < next {
        aside.add(number)
      } else if not held.has(number) {
        held.add(number)
        arrived_at[number] = second
      }
    }

    while held.keys().min() is some(lowest) {
      is_waiting = arrived_at.any((number, time) => number <= lowest and second < time + 23)
      if lowest > next and is_waiting { break }
      if lowest - next > max_skip {
        too_far.push_unique(lowest)
        break
      }

      delivered.push(lowest)
      held.swap_remove(lowest)
      next = lowest + 1
    }
  }

  (delivered, aside, too_far)
}

test "whatever order batches arrive in, the result is the model's" (
  arrivals: Arrivals,
  max_skip: Small,
) {
  Env.arguments.push("--max-skip={max_skip}")
  io.make_folders("spool")
  Exec.register("import", Script {})
  _ = tasks.all(
    () => run_for(400s),
    () => for number in arrivals {
      _ = tasks.sleep(10s)
      io.save("spool/batch-{number}.dat", "readings") catch e { panic("the hub failed: {e}") }
    },
  )

  (delivered, aside, too_far) = model(arrivals, max_skip)
  expect Exec.calls.filter_map(words => words[2].to_int()) == delivered
  expect Set.of(io.list_names("state/aside").filter_map(name => name.to_int())) == aside
  lines = (Fs.files.get("state/reports.log") else []).utf8_lossy()
    .lines()
    .filter(line => line.contains("too far ahead"))
  expect lines.filter_map(line => (try line.words().get(2)).to_int()) == too_far
}
