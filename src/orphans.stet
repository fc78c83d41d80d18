// A command's supervisor ends all that the command started. But if it's killed, or gives up on a
// process, what's left passes to the collector, and may still be on its way to billing. Processes
// that no command started can pass to it too, like the hub in `./hub & exec spool-collector …`.
import error
import exec
import tasks

// A killed process takes a moment to end, and its children only then become orphans.
const round_time = 10ms
const max_rounds = 100

// The bystanders were the collector's children before the latest command began. They aren't reaped
// while they're listed here, so no other process gets their numbers.
pub type Orphans { bystanders: List<Int> }

// Call this before the first command starts.
pub fn Orphans.adopt() -> Orphans {
  claim if succeeds { Exec.adopt_orphans returned :done }

  if Exec.adopt_orphans() is :failed(reason) {
    fail error.other("the commands' processes can't be tracked: {reason}")
  }

  Orphans { bystanders: list() else fail error.other("the collector's children can't be listed") }
}

// Call this just before each command, once nothing of an earlier one is running.
pub fn Orphans.spare_all(edit self) {
  for pid in ended() {
    @bystanders.retain(bystander => bystander != pid)
    reap(pid)
  }

  if list() is some(pids) { @bystanders = pids }
}

// Those that are running come first, so that one that ends in between isn't missed.
fn list() -> List<Int>? {
  :ok(running) = Exec.adopted() else return none
  :ok(exited) = Exec.unreaped() else return none
  running + exited
}

fn ended() -> List<Int> {
  if Exec.unreaped() is :ok(pids) { pids } else { [] }
}

// Just dropping it would kill any group that it led, which is where a daemon often runs.
fn reap(pid: Int) {
  if Exec.take_adopted(pid) is :ok(child) { _ = tasks.uncanceled(forever, () => Exec.wait(child)) }
}

// Kills all but the bystanders, and returns whether they're known to be gone.
pub fn Orphans.stop(self) -> Bool {
  claim if result {
    last Exec.adopted returned :ok(running) and every pid in running { @bystanders.has(pid) }
  }

  claim before Exec.signal_adopted(pid, _) { not @bystanders.has(pid) }

  var killed = Set<Int>()
  for _ in 0..max_rounds {
    pids = list() else return false
    if pids.all(pid => @bystanders.has(pid)) { return true }
    exited = ended()
    for pid in pids {
      if @bystanders.has(pid) { continue }
      if exited.has(pid) {
        reap(pid)
      } else if Exec.signal_adopted(pid, :kill) is :done and not killed.has(pid) {
        killed.add(pid)
        Log.line("killed process {pid}, which the last command may have left running")
      }
    }

    _ = tasks.uncanceled(forever, () => tasks.sleep(round_time))
  }

  false
}
