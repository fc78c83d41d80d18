import cli
import exec
import io
import sockets
import system
import tasks
import ./aside
import ./collector
import ./commands { Programs }
import ./decisions
import ./hashes
import ./ledger { Verdict }
import ./names { Naming, Number }
import ./presence
import ./queue
import ./report_log
import ./requests { Choice }
import ./signs
import ./state_file
import ./status { Status }
import ./store

// So the claims of `collector.run` cover every delivery.
claim never uses programs except [collector.run]

// And every save of the ledger is covered by the claims of one of these.
claim never uses state_file.save except [
  collector.Collector.open,
  collector.Collector.save,
  decisions.finish,
]

// Nor can new code write to the state folder in a way of its own.
claim never uses files except [
  files.read,
  io.make_folders,
  exec.start,
  presence.Presence.announce,
  requests.post,
  requests.find,
  requests.Posted.remove,
  requests.Request.answer,
  signs.raise,
  signs.show,
  store.Store.open,
  store.Store.open_if_free,
  state_file.save,
  store.Store.prepare_folders,
  queue.add,
  queue.remove,
  hashes.note_copy,
  hashes.note_all,
  hashes.note_another,
  hashes.forget,
  aside.add,
  aside.free_name,
  aside.move_from_queue,
  aside.finish_reports,
  report_log.write,
]

// Only these answer a decision, and their claims say when.
claim never uses requests.Request.answer except [decisions.acknowledge, decisions.next_ruling]

// Delivers the batches in a spool folder, once each and in order.
type Action =
  | run(Run)                                          // watch the spool, and deliver its batches
  | status(Target)                                    // show what the collector is waiting for
  | settle(number: Number, verdict: Verdict, Target)  // say whether billing has a batch in doubt
  | reject(number: Number, Target)                    // give up on a failing or doubtful batch
  | discard(number: Number, Target)                   // set aside a held batch, such as a stray

data Run {
  spool: cli.File,              // the folder that the hub writes to
  state: cli.File,              // the collector's own folder
  deliver: cli.Setting,         // run as PROGRAM FILE NUMBER, and exits with 0 for success
  check: cli.Setting?,          // run as PROGRAM NUMBER, and prints delivered or undelivered
  prefix: NamePart = "batch-",  // what comes before the number in a batch's final name
  suffix: NamePart = ".dat",    // what comes after it
  rotated: NameEnding?,         // also collect a batch that has this added to its final name
  first: Number = 1,            // where the sequence begins, if the state folder is new
  gap_timeout: Period = 10m,    // how long to hold later batches for a missing one
  max_skip: Count = 1000,       // the most numbers in a row that may be skipped
  timeout: Period = 5m,         // the time limit for a command
  retry_delay: Period = 10s,    // the wait after a failure
}

data Target {
  state: cli.File,  // the collector's own folder
}

type NamePart = Text where not it.contains("/"), "can't have a slash"
type NameEnding = NamePart where not it.is_empty(), "can't be empty"
type Count = Int where it >= 1, "has to be 1 or more"
type Period = Duration where it > 0s, "has to be more than 0s"

Action is cli.Cli

Run is cli.Cli {
  spool as "--spool FOLDER"
  state as "--state FOLDER"
  deliver as "--deliver PROGRAM"
  check as "--check PROGRAM"
  rotated as "--rotated ENDING"
}

Target is cli.Cli { state as "--state FOLDER" }

// The time that a stopping collector has for its own work, once its command has ended.
const time_to_record = 1m

fn run(options: Run) -> u8 {
  settings = collector.Settings {
    spool: options.spool.path(),
    state: options.state.path(),
    naming: Naming { prefix: options.prefix, suffix: options.suffix, rotated: options.rotated },
    first: options.first,
    programs: Programs { deliver: options.deliver, check: options.check, timeout: options.timeout },
    gap_timeout: options.gap_timeout,
    max_skip: options.max_skip,
    retry_delay: options.retry_delay,
  }

  time_to_stop = options.timeout + commands.grace + time_to_record
  (exit_code, _) = sockets.until_signal([:int, :term, :hup], time_to_stop, () => {
    collector.run(settings) catch e {
      // The signal also makes file calls fail, which isn't worth reporting.
      if e is io.Error { reason: :canceled, .. } and tasks.is_canceled() { return u8(0) }
      return io.report(1, "spool-collector: {e}")
    }

    0
  })

  exit_code
}

fn show_status(target: Target) -> u8 {
  found = Status.read(target.state.path()) catch e { return io.report(1, "spool-collector: {e}") }
  for line in found.lines() { Console.print(line) }
  if found.needs_attention() { 3 } else { 0 }
}

fn decide(target: Target, number: Number, choice: Choice) -> u8 {
  answer = decisions.give(target.state.path(), number, choice) catch e {
    return io.report(1, "spool-collector: {e}")
  }

  match answer {
    :done => 0
    :refused(reason) => io.report(1, "spool-collector: {system.unquoted_line(reason)}")
  }
}

fn main() -> u8 {
  action = cli.read<Action>("spool-collector") catch e { return cli.report(e) }
  match action {
    :run(options) => run(options)
    :status(target) => show_status(target)
    :settle(number, verdict, target) => decide(target, number, :settle(verdict))
    :reject(number, target) => decide(target, number, :reject)
    :discard(number, target) => decide(target, number, :discard)
  }
}
