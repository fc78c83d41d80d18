import file_details
import io
import json
import system { FakeDisk, FakeLog }
import tasks
import unix
import ./ledger { Gap }

with Fs, Disk, FileInfo, FileControl = FakeDisk.new(), Log = FakeLog.new()

type Rig { intake: Intake, state: Store, record: Ledger }

fn hash_of(contents: Str) -> Text {
  io.save("sample", contents)
  hashes.of_bytes(io.open("sample"))
}

// The sequence began at 2, which was delivered. 3 was skipped, and 4 is next.
fn Rig.new(names: [Str], rotated: Text? = none) -> Rig {
  io.make_folders("spool")
  io.make_folders("state")
  for name in names { io.save("spool/{name}", name) }

  var record = Ledger.new(2)
  record.start(2)
  record.record_delivery(2)
  record.skip(Gap { first: 3, last: 3 })
  state = Store.open("state")
  state.prepare_folders()
  hashes.note_all(state, Map.of_pairs([(2, [hash_of("b2")])]))
  Rig { intake: Intake.new("spool", Naming { prefix: "b", suffix: "", rotated }), state, record }
}

fn Rig.scan(edit self) { @intake.scan(@state, @record) }
fn Rig.arrived(self) -> List<Number> { @intake.arrived.keys().sorted() }

fn Rig.tell(edit self, kind: unix.ChangeKind, name: Str) {
  @intake.notice(unix.Change { id: 0, kind, name: copy name.bytes }, @state, @record)
}

fn files_in(folder: Str) -> Text { io.list_names("state/{folder}").join(" ") }

test "a scan queues awaited batches, sets late ones aside, and leaves the rest" {
  var rig = Rig(["b1", "b2", "b3", "b4", "b5.tmp", "b6"])
  rig.scan()
  rig.scan()
  expect rig.arrived() == [4, 6] and files_in("queue") == "4 6" and files_in("aside") == "1 3"
  expect Log.lines.size == 2 and io.list_names("spool").size == 6
}

test "a file is copied at its rename, and the copy outlasts its rotation" {
  var rig = Rig(["b4"])
  rig.tell(each(:created, :written, :closed_after_write), "b4")
  expect files_in("queue") == ""
  rig.tell(:moved_here, "b4")
  io.remove("spool/b4")
  rig.scan()
  expect rig.arrived() == [4] and io.read_text("state/queue/4") == "b4"
}

test "lost events are made up for" {
  var rig = Rig(["b4"])
  rig.tell(:events_lost, "")
  expect rig.arrived() == [4]
}

test "a file that's rotated away before it's read hasn't arrived" {
  var rig = Rig([])
  rig.tell(:moved_here, "b4")
  expect rig.arrived() == [] and Log.lines == [`"b4" was rotated away before it could be read`]
}

test "a file that gets its ending before it's read is copied, with no news of that rename" {
  var rig = Rig(["b4.1"], ".1")
  if each(false, true) {
    rig.tell(:moved_here, "b4")
  } else {
    for _ in 0..2 { Fs.list.answer_next(:ok(["b4"])) }
    rig.scan()
  }

  expect rig.arrived() == [4] and io.read_text("state/queue/4") == "b4.1" and Log.lines.is_empty()
}

test "a file isn't followed to a name that's another batch's" {
  var rig = Rig(["b41"], "1")
  rig.tell(:moved_here, "b4")
  expect rig.arrived() == [] and files_in("queue") == ""
}

test "a listing that misses a file as it gets its ending loses neither a batch nor a hash" {
  var rig = Rig(["b2.1", "b4.1"], ".1")
  io.save("spool/b2.1", "b2")
  listings: List<List<Text>> = each([[], ["b2.1", "b4.1"]], [["b2", "b4"], []])
  for names in listings { Fs.list.answer_next(:ok(names)) }
  rig.scan()
  expect rig.arrived() == [4] and files_in("sent") == "2" and files_in("aside") == ""
}

test "a second batch with a used number is set aside" {
  var rig = Rig(["b2", "b4", "b04"])
  for name in ["b2", "b4", "b04"] { rig.tell(:moved_here, name) }
  expect io.read_text("state/queue/4") == "b4" and io.read_text("state/aside/4") == "b04"
  expect files_in("aside") == "2 4" and rig.arrived() == [4]
}

test "a file that can't be read has still arrived, and is tried again" {
  var rig = Rig(["b4", "b5"])
  Fs.denied = ["spool/b4"]
  rig.scan()
  expect rig.arrived() == [4, 5] and files_in("queue") == "5" and rig.intake.has_unread()
  Fs.denied = []
  rig.scan()
  expect files_in("queue") == "4 5" and not rig.intake.has_unread()
}

test "a file that's still open for writing is read once it's closed" {
  var rig = Rig(["b4"])
  writer = io.open_to_write("spool/b4")
  rig.tell(:moved_here, "b4")
  expect rig.arrived() == [4] and files_in("queue") == ""
  writer.add(" and the rest")
  writer.close()
  rig.tell(:closed_after_write, "b4")
  expect io.read_text("state/queue/4") == "b4 and the rest"
}

test "a start's rotated file waits for the one with the final name, even if that's then rotated" {
  var rig = Rig(["b04.1", "b4"], ".1")
  writer = io.open_to_write("spool/b4")
  rig.scan()
  rig.tell(:closed_after_write, "b04.1")
  name = each("b4", "b4.1")
  if name != "b4" {
    io.rename("spool/b4", "spool/{name}")
    rig.tell(:moved_here, name)
  }

  rig.scan()
  expect rig.arrived() == [4] and files_in("queue") == "" and files_in("aside") == ""
  writer.close()
  rig.tell(:closed_after_write, name)
  expect io.read_text("state/queue/4") == "b4" and io.read_text("state/aside/4") == "b04.1"
}

test "a start's rotated file is queued if the final name goes unread, or isn't a batch" {
  var rig = Rig(["b4", "b4.1", "b5.1"], ".1")
  io.make_folders("spool/b5")
  Fs.denied = ["spool/b4"]
  rig.scan()
  expect files_in("queue") == "5" and rig.intake.has_unread()
  Fs.denied = []
  io.remove("spool/b4")
  rig.scan()
  expect io.read_text("state/queue/4") == "b4.1"
}

test "after the start, a rotated file doesn't wait for one with the final name" {
  var rig = Rig(["b4"], ".1")
  Fs.denied = ["spool/b4"]
  rig.scan()
  io.save("spool/b4.1", "b4.1")
  rig.tell(each(:moved_here, :events_lost), "b4.1")
  expect io.read_text("state/queue/4") == "b4.1"
}

test "a folder or a link isn't a batch" {
  var rig = Rig(["secret"])
  io.make_folders("spool/b4")
  file_details.make_symlink("secret", "spool/b5")
  rig.scan()
  expect rig.arrived() == [] and files_in("queue") == ""
}

test "a scan removes a delivered batch's copy, and makes a lost one again" {
  var rig = Rig(["b4"])
  rig.scan()
  io.rename("state/queue/4", "state/queue/2")
  rig.scan()
  expect files_in("queue") == "4"
}

test "late news of a delivered batch's rename isn't a second arrival, but a new file is" {
  var rig = Rig(["b4"])
  rig.scan()
  rig.record.start(4)
  rig.record.record_delivery(4)
  kind: unix.ChangeKind = each(:moved_here, :events_lost)
  rig.tell(kind, "b4")
  expect files_in("aside") == ""
  io.save("spool/b4", "again")
  rig.tell(kind, "b4")
  expect files_in("aside") == "4"
}

test "a batch isn't taken for rotated when it's the queue that's missing" {
  var rig = Rig(["b4"])
  io.remove("state/queue")
  rig.tell(:moved_here, "b4")
  expect rig.arrived() == [4] and rig.intake.has_unread()
}

test "a file that's rotated away is forgotten, so a later one with its name is read" {
  var rig = Rig(["b3", "b4"])
  Fs.denied = ["spool/b4"]
  rig.scan()
  Fs.denied = []
  for name in ["b3", "b4"] { io.remove("spool/{name}") }
  rig.scan()
  expect rig.arrived() == [] and not rig.intake.has_unread()
  io.save("spool/b3", "again")
  rig.scan()
  expect files_in("aside") == "3 3.2"
}

test "a hash is kept while the next is within 10,000 of it, or a file has its number" {
  var rig = Rig(["b02", "b4"])
  rig.scan()
  hashes.note_copy(rig.state, 4)
  io.remove("spool/b4")
  rig.scan()
  expect files_in("sent") == "2 4"
  rig.record.start(4)
  rig.record.record_delivery(4)
  rig.record.skip(Gap { first: 5, last: 10_003 })
  rig.scan()
  expect files_in("sent") == "2 4"
  io.remove("spool/b02")
  rig.scan()
  expect files_in("sent") == "4"
  rig.record.skip(Gap { first: 10_004, last: 10_004 })
  rig.scan()
  expect files_in("sent") == ""
}

test "an old folder's first start trusts a file that gets its ending after it's listed" {
  var rig = Rig(["b2.1"], ".1")
  io.remove("state/sent/2")
  record =
    json.decode_saved<Ledger>(`{"first":2,"next":3,"attempt":"untried","skipped":[],"reported":0}`)

  for _ in 0..2 { Fs.list.answer_next(:ok(["b2"])) }
  rig.intake.trust_spool(rig.state, record)
  rig.scan()
  expect files_in("sent") == "2" and files_in("aside") == ""
}

test "if there's room for only some copies, the lowest numbers get it" {
  var rig = Rig([])
  for number in [10, 9] { io.save("spool/b{number}", "x".repeat(100_000)) }
  Fs.free_bytes = (1 << 20) + 150_000
  rig.scan()
  expect files_in("queue") == "9" and rig.arrived() == [9, 10]
}

type Small = Int where 3 <= it <= 5
type Steps = List<Step> where it.size <= 25

// `hear` handles the renames that have been reported, and `lose_events` drops them. `rotate` takes
// a file out of the spool, and `add_ending` renames it.
type Step =
  | write(Small)
  | write_unseen(Small)
  | rotate(Small)
  | add_ending(Small)
  | deny_reads
  | allow_reads
  | hear
  | lose_events
  | scan
  | deliver
  | restart

// A hub and a collector, whose steps may come in any order. Each file has contents of its own.
type Trial { rig: Rig, renames: List<Text> = [], written: Int = 0, billed: List<Text> = [] }

fn Trial.new(has_ending: Bool = false) -> Trial {
  var rig = Rig([], if has_ending { ".1" } else { none })
  rig.scan()
  Trial { rig }
}

fn Trial.take_step(edit self, step: Step) {
  match step {
    :write(number) => {
      @write(number)
      @renames.push("b{number}")
    }
    :write_unseen(number) => @write(number)
    :rotate(number) => _ = Fs.files.swap_remove("spool/b{number}")
    :add_ending(number) => @add_ending(number)
    :deny_reads => Fs.denied = ["spool/b3", "spool/b4", "spool/b5"]
    :allow_reads => Fs.denied = []
    :hear => for name in replace(edit @renames, []) { @rig.tell(:moved_here, name) }
    :lose_events => {
      @renames.clear()
      @rig.tell(:events_lost, "")
    }
    :scan => @rig.scan()
    :deliver => @deliver()
    // The new run's watch may have begun before the old run ended, so the renames stay.
    :restart => {
      @rig.intake = Intake.new("spool", @rig.intake.spool.naming)
      @rig.scan()
    }
  }
}

fn Trial.write(edit self, number: Int) {
  @written += 1
  denied = replace(edit Fs.denied, [])
  io.save("spool/b{number}", "file {@written}")
  Fs.denied = denied
}

fn Trial.add_ending(edit self, number: Int) {
  name = "b{number}"
  if not Fs.files.has("spool/{name}") { return }
  denied = replace(edit Fs.denied, [])
  io.rename("spool/{name}", "spool/{name}.1")
  Fs.denied = denied
  @renames.push("{name}.1")
}

fn Trial.deliver(edit self) {
  number = @rig.record.next
  file = queue.file(@rig.state, number)
  if not io.exists(file) { return }
  @billed.push(io.read_text(file))
  hashes.note_copy(@rig.state, number)
  @rig.record.start(number)
  @rig.record.record_delivery(number)
  @rig.intake.release(number, @rig.state)
}

fn Trial.run(edit self, steps: [Step]) {
  for step in steps + [:allow_reads, :hear, :scan] { @take_step(step) }
}

fn contents_in(folder: Path) -> List<Text> {
  io.list_names(folder).map(name => io.read_text("{folder}/{name}"))
}

test "a file that's been billed is never set aside too" (has_ending: Bool, steps: Steps) {
  var trial = Trial(has_ending)
  trial.run([:write(4), :scan] + steps + [:deliver])
  expect not contents_in("state/aside").any(contents => trial.billed.has(contents))
}

test "a delivered batch that a start can't look up isn't set aside once it can" {
  var trial = Trial()
  trial.run([:write(4), :scan, :deliver, :deny_reads, :restart])
  expect files_in("aside") == ""
}

test "whenever a batch gets its ending, a scan counts it as arrived, and only once" (steps: Steps) {
  var trial = Trial(true)
  trial.take_step(:write(5))
  var arrived_at: MonotonicTime? = none
  for step in steps + [:add_ending(5), :scan] {
    if step is :rotate(5) | :deliver { continue }
    if step is :restart { arrived_at = none }
    _ = tasks.sleep(1s)
    trial.take_step(step)
    if step is :scan { expect trial.rig.arrived().has(5) }
    noted = trial.rig.intake.arrivals.times.get(5)
    expect arrived_at is none or noted == arrived_at
    arrived_at = noted
  }
}

test "a file that stays in the spool is billed, queued or set aside, heard of or not" (
  has_ending: Bool,
  steps: Steps,
) {
  var trial = Trial(has_ending)
  trial.run([:write(4), :scan] + steps)
  kept = trial.billed + contents_in("state/queue") + contents_in("state/aside")
  for name in io.list_names("spool") {
    if has_ending or not name.ends_with(".1") { expect kept.has(io.read_text("spool/{name}")) }
  }
}

// What a start is given, and what happens until the next one.
data Run { has_ending: Bool, is_spool_empty: Bool, are_files_old: Bool, steps: FewSteps }
type FewSteps = List<Step> where it.size <= 8
type Runs = List<Run> where it.size <= 5

fn Trial.start(edit self, run: Run) {
  Fs.denied = []
  long_ago = system.FileTime.from_seconds(0)
  if run.are_files_old {
    for name in io.list_names("spool") {
      file_details.set_times("spool/{name}", long_ago, long_ago)
    }
  }

  naming = Naming { ..@rig.intake.spool.naming, rotated: if run.has_ending { ".1" } else { none } }
  io.make_folders("empty")
  @rig.intake = Intake.new(if run.is_spool_empty { "empty" } else { "spool" }, naming)
  @rig.scan()
}

test "whatever earlier runs saw, a start sets aside all new readings, and no billed ones" (
  runs: Runs,
) {
  var trial = Trial()
  trial.run([:write(4), :scan, :deliver])
  for run in runs {
    trial.start(run)
    if not run.is_spool_empty { trial.run(run.steps) }
  }

  trial.start(Run { has_ending: true, is_spool_empty: false, are_files_old: true, steps: [] })
  expect not contents_in("state/aside").any(contents => trial.billed.has(contents))
  kept = trial.billed + contents_in("state/queue") + contents_in("state/aside")
  expect contents_in("spool").all(contents => kept.has(contents))
}
