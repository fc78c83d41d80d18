// Runs the operator's commands, one at a time, and says what their ends mean.
import children
import cli
import exec
import io
import tasks
import ./names { Number }

pub data Programs { deliver: cli.Setting, timeout: Duration }

// How long a command that has timed out gets between SIGTERM and SIGKILL.
pub const grace = 5s

// What a command's end says about its batch.
pub type Outcome = delivered | failed | unknown

pub data Ending { number: Number, outcome: Outcome, description: LogLine }

pub type Commands { programs: Programs, running: children.Children<Number> }

pub fn Commands.new(programs: Programs) -> Commands {
  Commands { programs, running: children.Children<Number>.new(max_queued_bytes: 0) }
}

pub fn Commands.is_idle(self) -> Bool { @running.is_empty() }

// A command that can't be started ends like any other, by way of `next_ending`.
pub fn Commands.start_delivery(edit self, number: Number, file: Path, lock: io.Lock) {
  require @is_idle()

  program = @programs.deliver.setting()
  started = start("{program} {exec.any_argument(file)} {number}", lock)
  _ = @running.add(number, started, @programs.timeout, exec.StopOptions { grace })
}

fn start(command: Command, lock: io.Lock) -> exec.StartResult {
  // The command shares the lock, so a collector that replaces a killed one can't run beside it.
  shared_lock = match Exec.from_file(lock.file, 0) {
    :ok(conn) => conn
    :failed(reason) => return :failed(reason)
  }

  options = exec.Start {
    output: :inherit,
    error: :inherit,
    extra_fds: [shared_lock.id()],
    input_permit: exec.any_input(),
    // Nothing that a command started may live on, and deliver beside a later command.
    group: :tree(0s),
  }

  // A start that's canceled halfway would leave its batch in doubt.
  tasks.uncanceled(forever, () => exec.start(command, options))
}

// Waits until there may be an ending, or the task is canceled.
pub fn Commands.wait(edit self) { @running.wait() }

pub fn Commands.next_ending(edit self) -> Ending? {
  while @running.next() is some(event) {
    if event is :exited(number, ended) {
      return Ending {
        number,
        outcome: outcome_of(ended),
        description: "the command {describe(ended.status)}",
      }
    }
  }

  none
}

fn outcome_of(ended: exec.RunResult) -> Outcome {
  claim (result is :delivered) == (ended.status is :exited(0))
  claim if ended.status is :exited(code) and code != 0 { result is :failed }

  match ended.status {
    :exited(0) => :delivered
    :failed(:busy | :canceled | :other) => :unknown  // It may have started anyway.
    :exited(_) | :killed(_) | :not_runnable | :failed(_) => :failed
    // One that exits with 0 when it's told to stop may have finished, or may have given up.
    :timed_out | :needs_terminal | :too_large | :canceled => match ended.stop_result {
      some(:exited(0) | :gone | :timed_out) => :unknown
      else => :failed
    }
  }
}

fn describe(status: exec.ExitStatus) -> LogLine {
  match status {
    :exited(code) => "exited with {code}"
    :killed(signal) => "was killed by signal {signal}"
    :timed_out => "timed out"
    :needs_terminal => "needed the terminal"
    :too_large | :canceled => "was stopped"
    :not_runnable => "isn't a program"
    :failed(reason) => "couldn't start: {reason}"
  }
}
