// Runs the operator's commands, one at a time, and says what their ends mean.
import children
import cli
import exec
import io
import net
import tasks
import ./ledger { Verdict }
import ./names { Number }
import ./orphans { Orphans }
import ./store { Store }

pub data Programs { deliver: cli.Setting, check: cli.Setting?, timeout: Duration }

// How long a command that has timed out gets between SIGTERM and SIGKILL.
pub const grace = 5s

// A check's answer is one word, so there's no need to keep more of its output than this.
const max_answer_bytes = 64

// A delivery command sends a batch to billing, and a check asks billing whether it has one.
pub type Job = deliver | check

// The verdict is none if the command's end doesn't say whether billing has the batch.
pub data Ending { job: Job, number: Number, verdict: Verdict?, status: exec.ExitStatus }

Ending is Shown {
  fn text(self) -> LogLine {
    news: LogLine = match (@job, @verdict) {
      (:deliver, some(:delivered)) => "was delivered"
      (:deliver, some(:undelivered)) => "will be retried: the command {describe(@status)}"
      (:deliver, none) => "is in doubt: the command {describe(@status)}"
      (:check, some(:delivered)) => "was delivered, according to the check"
      (:check, some(:undelivered)) => "will be retried: the check says that billing doesn't have it"
      (:check, none) => "is still in doubt: the check {describe(@status)}, and gave no answer"
    }

    "batch {@number} {news}"
  }
}

pub type Commands {
  programs: Programs,
  running: children.Children<(Job, Number)>,
  answer: List<u8> = [],
  orphans: Orphans,
  // Whether every process of the commands so far is known to have ended.
  pub readonly is_clear: Bool = true,
  // Billing has no batch above this number, from this run or an earlier one, if verdicts are true.
  pub readonly sent_up_to: ProofOnly<Int>,
}
  claim every method except [next_ending, accept_undelivered] { @sent_up_to >= old @sent_up_to }
  claim every method except [clear_up, next_ending] {
    if @is_clear { old @is_clear }
  }

pub fn Commands.new(programs: Programs, orphans: Orphans, sent_up_to: ProofOnly<Int>) -> Commands {
  Commands {
    programs,
    running: children.Children<(Job, Number)>.new(max_queued_bytes: 0),
    orphans,
    sent_up_to,
  }
}

pub fn Commands.can_check(self) -> Bool { @programs.check is not none }
pub fn Commands.is_idle(self) -> Bool { @running.is_empty() }

pub fn Commands.start_delivery(edit self, number: Number, file: Str, state: Store) {
  require @is_idle()
  proved require @is_clear

  // No batch is sent if billing may have it, or a later one.
  proved require number > @sent_up_to
  claim @sent_up_to == number and not @is_clear

  // The command finds its file whichever folder it changes to.
  proved require file.starts_with("/")

  @sent_up_to = proof_only(number)
  program = @programs.deliver.setting()
  @launch(:deliver, number, "{program} {exec.any_argument(file)} {number}", state)
}

pub fn Commands.start_check(edit self, number: Number, state: Store) {
  require @is_idle() and @can_check()

  // Billing's answer could go out of date if an earlier command were still at work.
  proved require @is_clear

  // Nothing that an earlier check printed is taken for this one's answer.
  claim @answer.is_empty() and not @is_clear

  @answer.clear()
  program = @programs.check?.setting() else panic("`can_check` says that there's a program")
  @launch(:check, number, "{program} {number}", state)
}

// A command that can't be started ends like any other, by way of `next_ending`.
fn Commands.launch(edit self, job: Job, number: Number, command: Command, state: Store) {
  @orphans.spare_all()
  @is_clear = false
  started = start(command, if job is :check { :pipe } else { :inherit }, state)
  _ = @running.add((job, number), started, @programs.timeout, exec.StopOptions { grace })
}

fn start(command: Command, output: exec.Stdio, state: Store) -> exec.StartResult {
  // The command shares the locks, so a collector that replaces a killed one can't run beside it.
  claim before exec.start(_, options) {
    any Exec.from_file(file, _) returned :ok(first) {
      file == state.file_lock.file
        and any Exec.from_file(folder, _) returned :ok(second) {
          folder == state.folder_lock.file and options.extra_fds == [first.id(), second.id()]
        }
    }
  }

  // They've just been seen to be the ones that another collector would find.
  claim before exec.start(_, _) { last Store.check_locks returned _ }

  (shared_file, shared_folder) = (share(state.file_lock), share(state.folder_lock)) catch reason {
    return :failed(reason)
  }

  options = exec.Start {
    output,
    error: :inherit,
    extra_fds: [shared_file.id(), shared_folder.id()],
    input_permit: exec.any_input(),
    // Nothing that a command started may live on, and deliver beside a later command.
    group: :tree(0s),
  }

  // A start that's canceled halfway would leave its batch in doubt.
  tasks.uncanceled(forever, () => {
    state.check_locks() catch _ { return :failed(:changed) }
    exec.start(command, options)
  })
}

fn share(lock: io.Lock) -> net.Conn {
  match Exec.from_file(lock.file, 0) {
    :ok(conn) => conn
    :failed(reason) => fail reason
  }
}

// Kills whatever the last command left running. No other can start until this has worked.
pub fn Commands.clear_up(edit self) {
  require @is_idle()
  claim if @is_clear { old @is_clear or last Orphans.stop returned true }
  claim @sent_up_to == old @sent_up_to

  if not @is_clear { @is_clear = @orphans.stop() }
}

// The operator says that billing doesn't have this batch.
pub fn Commands.accept_undelivered(edit self, number: Number) {
  proved require @is_clear
  claim @sent_up_to == if old @sent_up_to == number { number - 1 } else { old @sent_up_to }

  @sent_up_to = proof_only(if @sent_up_to == number { number - 1 } else { @sent_up_to })
}

// Waits until there may be an ending, or the task is canceled.
pub fn Commands.wait(edit self) { @running.wait() }

pub fn Commands.next_ending(edit self) -> Ending? {
  // An ending is about the command that has just exited.
  claim if result is some(ending) {
    last children.Children<(Job, Number)>.next returned some(:exited(key, ended))
      and key == (ending.job, ending.number)
      and ended.status == ending.status
  }

  // A batch counts as delivered only if its command succeeded, or a check succeeded and said so.
  claim if result is some(ending) {
    (ending.verdict == :delivered) == match ending.job {
      :deliver => ending.status is :exited(0)
      :check => answered(ending.status, @answer, "delivered")
    }
  }

  // If there's a check, only its word lets a batch be sent again.
  claim if result is some(ending) and (ending.job is :check or @can_check()) {
    (ending.verdict == :undelivered)
      == (ending.job is :check and answered(ending.status, @answer, "undelivered"))
  }

  // With no check, a batch is sent again just when its command can't have left it in billing.
  claim if result is some(ending) and ending.job is :deliver and not @can_check() {
    (ending.verdict == :undelivered) == has_left_nothing(ending.status)
  }

  // Only a command that exited by itself, and that left nothing to be killed, needs no clearing up.
  claim if @is_clear and not old @is_clear {
    last children.Children<(Job, Number)>.next returned some(:exited(_, ended))
      and ended.status is :exited(_)
      and ended.complete
  }

  // It takes the verdict `undelivered` on the latest batch to let that be sent again.
  claim @sent_up_to == old @sent_up_to
    or (result is some(ending)
      and ending.verdict == :undelivered
      and ending.number == old @sent_up_to
      and @sent_up_to == ending.number - 1)

  claim if result is some(ending) and ending.verdict == :undelivered {
    @sent_up_to != ending.number
  }

  while @running.next() is some(event) {
    match event {
      :output(_, bytes) => if @answer.size <= max_answer_bytes { @answer.extend(bytes) }
      :exited((job, number), ended) => {
        verdict = match job {
          :deliver => delivery_verdict(ended.status, @can_check())
          :check => check_verdict(ended.status, @answer)
        }

        @sent_up_to = proof_only(
          if verdict == :undelivered and number == @sent_up_to { number - 1 } else { @sent_up_to },
        )

        // Then whatever has passed to the collector meanwhile is somebody else's.
        if ended.status is :exited(_) and ended.complete { @is_clear = true }
        return Ending { job, number, verdict, status: ended.status }
      }
      :error(_, _) | :writable(_) => {}
    }
  }

  none
}

fn delivery_verdict(status: exec.ExitStatus, can_check: Bool) -> Verdict? {
  claim (result == :delivered) == (status is :exited(0))
  claim if can_check { result != :undelivered }

  // A command isn't run again if it didn't end by its own choice, or if it isn't known how it
  // ended.
  claim if status is :killed(_) | :timed_out | :failed(:busy | :canceled | :other) {
    result is none
  }

  if status is :exited(0) { return :delivered }

  // Even a command that failed may have reached billing, as when only the reply was lost.
  if can_check { return none }
  match status {
    :exited(129..=192) => none  // This is how a shell reports a signal.
    :killed(_) | :timed_out | :needs_terminal | :too_large | :canceled => none
    :failed(:busy | :canceled | :other) => none  // It may have started anyway.
    :exited(_) | :not_runnable | :failed(_) => :undelivered
  }
}

// The command certainly never started, or chose an exit code that promises that billing has
// nothing.
spec fn has_left_nothing(status: exec.ExitStatus) -> Bool {
  match status {
    :exited(code) => code != 0 and (code <= 128 or code >= 193)
    :not_runnable => true
    :failed(reason) => reason is not :busy | :canceled | :other
    else => false
  }
}

// The check succeeded, and printed only this word.
spec fn answered(status: exec.ExitStatus, output: [u8], word: Str) -> Bool {
  status is :exited(0) and output.size <= max_answer_bytes and output.trim() == word.bytes
}

// The answer is a word and not an exit code, so that a check that crashes can't give one.
fn check_verdict(status: exec.ExitStatus, answer: [u8]) -> Verdict? {
  if status is not :exited(0) or answer.size > max_answer_bytes { return none }
  Verdict.from_name(try answer.trim().utf8())
}

// A path that's absolute already stays as the operator wrote it.
pub fn absolute(file: Path) -> Text {
  claim if succeeds { result.starts_with("/") }

  given = file.display()
  path = if given.starts_with("/") { given } else { io.real_path(file) }
  if path.starts_with("/") { path } else { fail io.error(file, :invalid) }
}

fn describe(status: exec.ExitStatus) -> LogLine {
  match status {
    :exited(code) => "exited with {code}"
    :killed(signal) => "was killed by signal {signal}"
    :timed_out => "timed out"
    :needs_terminal => "needed the terminal"
    :too_large | :canceled => "was stopped"
    :not_runnable => "isn't a program"
    :failed(reason) => "couldn't start: {reason}"
  }
}
