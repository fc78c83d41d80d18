// A command's supervisor ends all that the command started. But if it's killed, or gives up on a
// process, what's left passes to the collector, and may still be on its way to billing.
import error
import exec
import tasks

// A killed process takes a moment to end, and its children only then become orphans.
const round_time = 10ms
const max_rounds = 100

// The bystanders were the collector's children before any command ran, like the `tee` in
// `2> >(tee log)`. They're never reaped, so no other process gets their numbers.
pub type Orphans { bystanders: List<Int> }

// Call this before the first command starts.
pub fn Orphans.adopt() -> Orphans {
  claim if succeeds { Exec.adopt_orphans returned :done }

  if Exec.adopt_orphans() is :failed(reason) {
    fail error.other("the commands' processes can't be tracked: {reason}")
  }

  Orphans { bystanders: list() else fail error.other("the collector's children can't be listed") }
}

// Those that are running come first, so that one that ends in between isn't missed.
fn list() -> List<Int>? {
  :ok(running) = Exec.adopted() else return none
  :ok(ended) = Exec.unreaped() else return none
  running + ended
}

// Kills them, and returns whether they're known to be gone.
pub fn Orphans.stop(self) -> Bool {
  claim if result {
    last Exec.adopted returned :ok(running) and every pid in running { @bystanders.has(pid) }
  }

  for _ in 0..max_rounds {
    pids = list() else return false
    if pids.all(pid => @bystanders.has(pid)) { return true }
    for pid in pids {
      if @bystanders.has(pid) { continue }
      orphan = Exec.take_adopted(pid)
      _ = take orphan  // Dropping it kills and reaps it.
    }

    _ = tasks.uncanceled(forever, () => tasks.sleep(round_time))
  }

  false
}
