// The event loop. It waits for the spool, the command, the operator and its own timers together.
import error
import exec
import file_watch
import io
import tasks
import unix
import ./commands { Commands, Ending, Programs }
import ./decisions
import ./gaps { GapTimer }
import ./hashes
import ./holds { Holds }
import ./intake { Intake }
import ./ledger { Gap, Ledger, Ruling, moves_on }
import ./names { Naming, Number }
import ./orphans { Orphans }
import ./presence { Presence }
import ./queue
import ./report_log
import ./requests { Doorbell }
import ./state_file
import ./store { Store }
import ./trust { Trust }

pub data Settings {
  spool: Path,
  state: Path,
  naming: Naming,
  first: Number,
  programs: Programs,
  gap_timeout: Duration,
  max_skip: Int,
  retry_delay: Duration,
}

// The watch misses some changes, such as those that another machine makes on a network disk.
const scan_interval = 1m

// The doorbell doesn't ring if a folder above the state folder is replaced, or a link to it is
// changed. So no wait is longer than this.
const lock_check_interval = 30s

const reminder_interval = 10m

// Why the collector can't go on. It keeps trying, and `status` says `stalled` meanwhile. A write
// that fails in the middle of a step is a stall too, which lasts only as long as `persist` does.
type Stall =
  | decision      // A decision can't be judged, carried out or reported.
  | leftovers     // Something that the last command left running can't be killed.
  | copy_missing  // The next batch has been found, but has no copy.
  | preparation   // What has to come before its command has failed, such as noting its hash.

// No command starts until the pause is over. It has no stall if it's a normal wait, as for a retry.
data Pause { until: MonotonicTime, stall: Stall? }

type Collector {
  settings: Settings,
  // The folder that the spool's path led to when the watch began.
  watched: io.Stat,
  store: Store,
  presence: Presence,
  ledger: Ledger,
  intake: Intake,
  timer: GapTimer,
  commands: Commands,
  holds: Holds = Holds.new(),
  scanned_at: MonotonicTime = MonotonicTime.distant_past(),
  pause: Pause? = none,
  // What the latest step ran into.
  stall: Stall? = none,
}
  // The ledger never forgets a batch that billing may have, whichever run sent it.
  claim @ledger.sent_up_to() >= @commands.sent_up_to
  claim @timer.timeout == @settings.gap_timeout
  // A step that skips a gap also reports it.
  claim every method {
    if succeeds and (old @ledger).unreported() is none { @ledger.unreported() is none }
  }
  // What the state file said had become of a number stays so, and no skip is forgotten.
  claim every method {
    moves_on(old @ledger, @ledger)
      and @settings.gap_timeout == old @settings.gap_timeout
      and @settings.max_skip == old @settings.max_skip
  }

spec fn is_saved_as_started(number: Int) -> Bool {
  last state_file.save(_, saved) returned _ and saved.next == number and saved.attempt is :started
}

spec fn all_done_are_below(number: Int) -> Bool {
  every Ledger.record_delivery(_, done) returned _ { done < number }
    and every Ledger.skip(_, gap) returned _ { gap.last < number }
    and every Ledger.decide(_, ruling) returned _ {
      ruling.number < number or ruling.effect is not :settled(:delivered) | :rejected(_, _)
    }
}

// Collects and delivers batches until the task is canceled.
pub fn run(settings: Settings) {
  // A batch is sent only while the state file says that it's next, and that it may have been sent.
  claim before Commands.start_delivery(_, number, _, _) { is_saved_as_started(number) }

  // No batch is sent once it, or a later one, has been delivered, skipped or rejected.
  claim before Commands.start_delivery(_, number, _, _) { all_done_are_below(number) }

  claim before Ledger.record_delivery(_, number) {
    last Commands.next_ending returned some(ending)
      and ending.number == number
      and ending.verdict == :delivered
  }

  claim before Ledger.record_failure(_, number) {
    last Commands.next_ending returned some(ending)
      and ending.number == number
      and ending.verdict == :undelivered
  }

  claim before Ledger.record_undelivered(_, number) {
    last Commands.next_ending returned some(ending)
      and ending.number == number
      and ending.verdict == :undelivered
      and ending.job is :check
  }

  claim never uses Ledger.decide except [Collector.take_decisions]
  claim never uses Ledger.record_duty except [decisions.do_duty]
  claim never uses Commands.accept_undelivered except [Collector.apply]

  claim before Ledger.skip(_, gap) { last GapTimer.expired_gap returned some(due) and due == gap }

  // However high a stray number is, it can't make a skip of more numbers than the operator allows.
  claim before Ledger.skip(_, gap) { gap.last - gap.first + 1 <= settings.max_skip }

  // A gap is timed, skipped or marked as reported only by a function whose claims say when.
  claim never uses GapTimer.observe except [Collector.expired_gap]
  claim never uses GapTimer.expired_gap except [Collector.expired_gap]
  claim never uses GapTimer.dismiss except [Collector.skip_expired_gap]
  claim never uses Ledger.skip except [Collector.skip_expired_gap]
  claim never uses Ledger.record_report except [Collector.report_skips]

  // The same goes for making, sending and removing a copy.
  claim never uses intake.copy_out except [Intake.examine]
  claim never uses queue.add except [intake.copy_out]
  claim never uses Commands.start_delivery except [Collector.deliver]
  claim never uses queue.remove except [Collector.record, Collector.apply, Intake.scan]
  claim never uses hashes.forget except [Intake.scan]
  claim never uses hashes.note_another except [Trust.catch_up]
  claim never uses Trust.catch_up except [Intake.examine]

  // A run never starts afresh partway through, and starts no command that Commands doesn't know of.
  claim Collector.open.calls.size <= 1
  claim never uses Commands.new except [Collector.open]
  claim never uses exec.start except [Commands.start_delivery, Commands.start_check]

  // Those two require that nothing of a command is running, so no leftover becomes a bystander.
  claim never uses Orphans.spare_all except [Commands.start_delivery, Commands.start_check]

  watched = io.stat(settings.spool) else fail io.error(settings.spool, :missing)

  // The watch begins before the first scan, so that no batch can arrive unseen between the two.
  var watch = file_watch.watch_tree_filtered(settings.spool, [], is_subfolder)
  var collector = Collector.open(settings, watched)
  collector.serve(edit watch) catch e {
    collector.finish_command()
    fail e
  }

  collector.finish_command()
}

fn is_subfolder(_path: [u8], is_folder: Bool) -> Bool { is_folder }

fn Collector.open(settings: Settings, watched: io.Stat) -> Collector {
  // A run takes over all that the state file says about earlier ones.
  claim if succeeds {
    last state_file.load returned found
      and result.ledger == (found else Ledger.new(settings.first))
      and result.commands.sent_up_to == result.ledger.sent_up_to()
      and result.timer.timeout == settings.gap_timeout
      and result.timer.wait is none
      and result.settings.max_skip == settings.max_skip
  }

  claim before state_file.save(_, saved) {
    last state_file.load returned found and saved == (found else Ledger.new(settings.first))
  }

  claim if succeeds { state_file.save returned _ }

  io.make_folders(settings.state)
  opened = Store.open(settings.state)
  loaded = state_file.load(opened) else Ledger.new(settings.first)
  announced = Presence.announce(opened, settings.max_skip)

  // Even an old ledger is saved, since the run that wrote it may have died before it was durable.
  state_file.save(opened, loaded)
  opened.prepare_folders()
  Collector {
    settings,
    watched,
    store: opened,
    presence: announced,
    ledger: loaded,
    intake: Intake.new(settings.spool, settings.naming),
    timer: GapTimer.new(settings.gap_timeout),
    commands: Commands.new(settings.programs, Orphans.adopt(), proof_only(loaded.sent_up_to())),
  }
}

fn Collector.serve(edit self, edit watch: file_watch.TreeWatch) {
  claim before Commands.start_delivery(_, number, _, _) { is_saved_as_started(number) }
  claim before Commands.start_delivery(_, number, _, _) { all_done_are_below(number) }

  if not @ledger.has_hashes {
    @intake.trust_spool(@store, @ledger)
    @ledger.record_hashes()
    @save()
  }

  var doorbell = Doorbell.new(@settings.state)
  Log.line("watching {@settings.spool.display()} for batch {@ledger.next}")
  @report_skips()
  while not tasks.is_canceled() {
    invariant all_done_are_below(@ledger.next)
    invariant moves_on(old @ledger, @ledger)

    // Every skip has been reported before the loop goes on, even one that an earlier run made.
    invariant @ledger.unreported() is none

    stall = @step()
    @set_stall(stall)
    changes = @wait_for_news(edit watch, edit doorbell)

    // This comes before any copying, so that a kill has the least time to leave a batch in doubt.
    if @commands.next_ending() is some(ending) { @record(ending) }
    @store.check_locks()
    for change in changes {
      if change.kind is :watch_ended { fail lost_spool() }
      @intake.notice(change, @store, @ledger)
    }
  }
}

// Does all that's due, and returns what keeps the sequence from going on, if anything does.
fn Collector.step(edit self) -> Stall? {
  proved require @ledger.unreported() is none
  claim before Commands.start_delivery(_, number, _, _) {
    is_saved_as_started(number) and number >= old @ledger.next and all_done_are_below(number)
  }

  claim if succeeds { all_done_are_below(@ledger.next) }

  stall = @take_decisions()
  if Clock.monotonic() >= @next_scan() { @scan() }
  if stall is not none { return stall }
  if @commands.is_idle() and not tasks.is_canceled() { @advance() }
  @pause?.stall else @copy_stall()
}

// This is found afresh at each step, so that it ends as soon as the copy has been made.
fn Collector.copy_stall(self) -> Stall? {
  number = try Number.of(@ledger.next)
  if @intake.awaits_copy(number, @store) { :copy_missing } else { none }
}

fn Collector.set_stall(edit self, stall: Stall?) {
  @stall = stall
  @presence.show_stalled(stall is not none)
}

// Waits until the spool changes, the doorbell rings, the command has news or a timer is due.
// Returns the spool's changes, since the next step finds out about the others for itself.
fn Collector.wait_for_news(
  edit self,
  edit watch: file_watch.TreeWatch,
  edit doorbell: Doorbell,
) -> List<unix.Change> {
  time = @time_to_wait(Clock.monotonic())
  var changes = List<unix.Change>()

  // Each `cancel_when_with` runs its last closure beside its first, and cancels the first when the
  // last returns. It can lend the last only one value, so it takes two calls to add two waits.
  tasks.cancel_when_with(
    edit @commands,
    () => tasks.cancel_when_with(
      edit doorbell,
      () => {
        changes = tasks.limit_waits(time, () => watch.next_skipping(is_subfolder)) else []
      },
      (edit bell) => bell.wait(),
    ),
    (edit running) => running.wait(),
  )

  changes
}

fn lost_spool() -> error.Error { error.other("the spool folder was moved or removed") }

fn Collector.scan(edit self) {
  // The watch isn't told if a folder above the spool is replaced, or a link to it is changed.
  spool = io.stat(@settings.spool) else fail lost_spool()
  if not spool.is_same_file(@watched) { fail lost_spool() }

  @intake.scan(@store, @ledger)
  @holds.catch_up(@store)
  @scanned_at = Clock.monotonic()
}

fn Collector.next_scan(self) -> MonotonicTime {
  if @intake.has_unread() or @holds.has_unreported() {
    return @scanned_at + min(@settings.retry_delay, scan_interval)
  }

  @scanned_at + scan_interval
}

fn Collector.time_to_wait(self, now: MonotonicTime) -> Duration {
  var time = min(@next_scan() - now, lock_check_interval)
  if @stall == :decision {
    // Nothing else is tried until that has worked, so the other timers may be long overdue.
    time = min(time, @settings.retry_delay)
  } else {
    if @pause is some(pause) { time = min(time, pause.until - now) }
    if @timer.time_left(now) is some(left) { time = min(time, left) }
  }

  max(time, 0s)
}

fn Collector.pause_for(edit self, time: Duration, stall: Stall? = none) {
  @pause = Pause { until: Clock.monotonic() + time, stall }
}

// Deals with every decision that can be judged now. Returns a stall if that has to be tried again,
// which holds up the sequence but not the collecting.
fn Collector.take_decisions(edit self) -> Stall? {
  claim if succeeds and result is none { @ledger.duty is none }
  claim if succeeds { all_done_are_below(@ledger.next) }
  claim before Ledger.decide(_, ruling) {
    last decisions.next_ruling returned some(due) and due == ruling
  }

  loop {
    while @ledger.unfinished() is some(ruling) {
      decisions.do_duty(edit @ledger, @store) catch e { return put_off(e) }
      @save()
      if @ledger.duty is none and ruling.effect is :discarded(_, _) {
        @scan()
        @intake.note_discard(ruling.number)
      }
    }

    found = {
      decisions.acknowledge(@ledger, @store)
      decisions.next_ruling(@ledger, @store, is_busy: not @commands.is_clear)
    } catch e {
      return put_off(e)
    }

    @apply(found else return none)
  }
}

fn put_off(failure: io.Error) -> Stall {
  if not tasks.is_canceled() { Log.line("deliveries are on hold for a decision: {failure}") }
  :decision
}

fn Collector.apply(edit self, ruling: Ruling) {
  proved require @ledger.duty is none and @ledger.allows(ruling)

  // A batch isn't settled or rejected while anything of a command or a check is running.
  proved require @commands.is_clear or ruling.effect is :discarded(_, _)

  claim if succeeds {
    last state_file.save(_, saved) returned _ and saved == @ledger
  }

  claim before queue.remove(_, number) {
    last state_file.save(_, saved) returned _ and saved.fate(number) is :delivered
  }

  if ruling.effect == :settled(:undelivered) { @commands.accept_undelivered(ruling.number) }
  @ledger.decide(ruling)
  @save()
  @holds.forget(ruling.number)
  if ruling.effect is not :discarded(_, _) { @pause = none }
  if ruling.effect == :settled(:delivered) { @intake.release(ruling.number, @store) }
}

fn Collector.clear_up(edit self) {
  claim before presence.end_attempt(_) { old @commands.is_clear or last Orphans.stop returned true }

  @commands.clear_up()
  if @commands.is_clear { presence.end_attempt(@store) }
}

// Takes the next step in the sequence, if one is due.
fn Collector.advance(edit self) {
  proved require @ledger.unreported() is none and @ledger.duty is none
  claim before Commands.start_delivery(_, number, _, _) {
    is_saved_as_started(number) and number >= old @ledger.next and all_done_are_below(number)
  }

  claim if succeeds { all_done_are_below(@ledger.next) }

  if @pause is some(pause) and Clock.monotonic() < pause.until { return }
  @pause = none
  if not @commands.is_clear {
    @clear_up()

    // A decision that was waiting for this goes first.
    if @commands.is_clear { return @pause_for(0s) }
    Log.line("deliveries are on hold until all that the last command started has ended")
    return @pause_for(@settings.retry_delay, :leftovers)
  }

  if @ledger.attempt is :untried { @skip_expired_gap() }

  number = Number.of(@ledger.next) else return
  match @ledger.attempt {
    :untried => if @intake.arrived.has(number) { @deliver(number) }
    :failed if @commands.can_check() => @resolve_doubt(number)  // An earlier run had no check.
    :failed | :undelivered => @deliver(number)
    :started => @resolve_doubt(number)
  }
}

fn Collector.expired_gap(edit self) -> Gap? {
  // The timer is given the present time, and all that's known to have arrived.
  claim before GapTimer.observe(_, next, arrived, arrivals) {
    next == old @ledger.next
      and identical(arrived, old @intake.arrived)
      and identical(arrivals, old @intake.arrivals)
  }

  claim before GapTimer.expired_gap(_, now) {
    GapTimer.observe called and last Clock.monotonic returned time and now == time
  }

  // Nothing in the gap has arrived, and nothing up to the batch above it has for a whole timeout.
  claim if result is some(gap) {
    every number in @intake.arrived { number < gap.first or number > gap.last }
      and @timer.wait is some(wait)
      and @intake.arrivals.is_quiet_since(wait.since, gap.last + 1)
      and last Clock.monotonic returned now
      and now - wait.since >= @settings.gap_timeout
  }

  @timer.observe(@ledger.next, @intake.arrived, @intake.arrivals)
  @timer.expired_gap(Clock.monotonic())
}

fn Collector.skip_expired_gap(edit self) {
  claim if succeeds { all_done_are_below(@ledger.next) }

  claim before Ledger.skip(_, gap) { gap.last - gap.first + 1 <= old @settings.max_skip }

  // Only a gap with more numbers than that is left unskipped.
  claim before GapTimer.dismiss(_) {
    last GapTimer.expired_gap returned some(gap)
      and gap.last - gap.first + 1 > old @settings.max_skip
  }

  // The gap is still there after a fresh look at the spool.
  claim before Ledger.skip(_, gap) {
    Intake.scan returned _
      and after Intake.scan returned _ {
        last GapTimer.expired_gap returned some(due) and due == gap
      }
  }

  claim before Collector.report_skips(collector) {
    last state_file.save(_, saved) returned _ and saved == collector.ledger
  }

  if @expired_gap() is none { return }

  // A skip can't be undone, so look once more for a batch that the watch has missed.
  @scan()
  gap = @expired_gap() else return
  if gap.last - gap.first >= @settings.max_skip {
    @holds.report(:too_far_ahead(gap.last + 1), @store)
    return @timer.dismiss()
  }

  @ledger.skip(gap)
  @timer = GapTimer.new(@settings.gap_timeout)
  @save()
  @report_skips()
}

// A skip is saved before it's reported, so a crash may repeat a report, but can't lose one or leave
// a false one.
fn Collector.report_skips(edit self) {
  claim if succeeds { @ledger.reported == @ledger.skipped.size }

  // The gap that's marked as reported is the one that the report has just named.
  claim before Ledger.record_report(record) {
    record.unreported() is some(gap)
      and last report_log.write(_, line) returned _
      and line == skip_report(gap)
  }

  while @ledger.unreported() is some(gap) {
    @persist(() => report_log.write(@store, skip_report(gap)))
    @ledger.record_report()
    @save()
  }
}

fn skip_report(gap: Gap) -> LogLine { "skipped {gap}, still missing after the gap timeout" }

fn Collector.deliver(edit self, number: Number) {
  // Nothing is sent while a skip or a decision is owed its report.
  proved require @ledger.unreported() is none and @ledger.duty is none
  proved require @commands.is_clear

  // If billing can be asked, a batch is never sent again on a presumption, whichever run made it.
  proved require if @commands.can_check() { @ledger.attempt is :untried | :undelivered }

  claim before Commands.start_delivery(_, sent, _, _) {
    sent == number and sent == old @ledger.next and is_saved_as_started(sent)
  }

  // The command gets the copy that was made for its number.
  claim before Commands.start_delivery(_, sent, file, _) {
    last commands.absolute(queued) returned path
      and path == file
      and queued.display() == queue.file(old @store, sent).display()
  }

  // Whoever records the delivery, and whenever, a later start can tell which file it came from.
  claim before Commands.start_delivery(_, sent, _, _) { hashes.note_copy(_, sent) returned _ }

  // Whoever finds this attempt in the ledger can tell whether it's still running.
  claim before state_file.save(_, _) { Presence.begin_sending returned _ }

  // A batch isn't marked as tried by a run that may no longer send it.
  @store.check_locks()
  file = queue.file(@store, number)
  if not io.exists(file) {
    Log.line("batch {number} can't be delivered until there's a copy of it in {file.display()}")

    // The stall is left to `copy_stall`, since the copy may be made before this pause is over.
    return @pause_for(@settings.retry_delay)
  }

  path = {
    absolute = commands.absolute(file)
    hashes.note_copy(@store, number)

    // This comes before the save, or `status` would take the batch to be in doubt for a moment.
    @presence.begin_sending(@store)
    absolute
  } catch e {
    presence.end_attempt(@store)
    if not tasks.is_canceled() { Log.line("batch {number} can't be delivered yet: {e}") }
    return @pause_for(@settings.retry_delay, :preparation)
  }

  // This can't wait for the end of the step, or `status` would raise an alarm as it says `sending`.
  @set_stall(none)

  // If this run dies from here on, the next one knows that billing may have the batch.
  @ledger.start(number)
  @save()
  @commands.start_delivery(number, path, @store)
}

fn Collector.resolve_doubt(edit self, number: Number) {
  proved require @commands.is_clear

  if @commands.can_check() { return @commands.start_check(number, @store) }

  @holds.report(:in_doubt(number), @store)
  Log.line("batch {number} is in doubt: it may have been delivered, so deliveries are on hold")
  Log.line("ask billing, and run `settle {number} delivered` or `undelivered`")
  @pause_for(reminder_interval)
}

fn Collector.record(edit self, ending: Ending) {
  proved require if ending.verdict == :undelivered { @commands.sent_up_to != ending.number }
  claim if succeeds { all_done_are_below(@ledger.next) }

  // A copy is kept until its delivery has been saved.
  claim before queue.remove(_, number) {
    last state_file.save(_, saved) returned _ and saved.fate(number) is :delivered
  }

  // This comes first, since a save may fail, or take long enough for bystanders to come.
  @clear_up()

  number = ending.number
  match ending.verdict {
    some(:delivered) => {
      @ledger.record_delivery(number)
      @save()
      tasks.uncanceled(forever, () => @intake.release(number, @store))
    }
    some(:undelivered) if ending.job is :check => {
      @ledger.record_undelivered(number)
      @save()
    }
    some(:undelivered) => {
      @ledger.record_failure(number)
      @save()
      @pause_for(@settings.retry_delay)
    }
    none => @pause_for(@settings.retry_delay)
  }

  @presence.end_sending()
  Log.line("{ending}")
  if ending.verdict is none and not @commands.can_check() {
    @holds.report(:in_doubt(number), @store)
  }
}

// Lets a running command end, or time out, so that stopping leaves no batch in doubt.
fn Collector.finish_command(edit self) {
  if not @commands.is_idle() { Log.line("stopping once the command has ended") }
  while not @commands.is_idle() {
    tasks.uncanceled(forever, () => @commands.wait())
    if @commands.next_ending() is some(ending) { @record(ending) }
  }
}

fn Collector.save(self) {
  claim before state_file.save(_, saved) { saved == @ledger }
  claim if succeeds {
    last state_file.save(_, saved) returned _ and saved == @ledger
  }

  @persist(() => state_file.save(@store, @ledger))
}

// Exiting on a full disk could forget what a command did, so a write is tried until it works, the
// task is canceled or a lock is lost.
fn Collector.persist(self, write: fn() fails io.Error) {
  loop {
    tasks.uncanceled(forever, () => write()) catch e {
      if tasks.is_canceled() { fail e }

      // A lost lock is an error.Error, and ends the run. An io.Error says only that the disk
      // couldn't be asked, most likely for the reason that the write failed, so that's waited out
      // too.
      @store.check_locks() catch io.Error(_) {}
      @presence.show_stalled(true)
      Log.line("the state can't be saved yet: {e}")
      if @ledger.attempt is not :started { @presence.end_sending() }
      _ = tasks.sleep(min(@settings.retry_delay, lock_check_interval))
      continue
    }

    return @presence.show_stalled(@stall is not none)
  }
}
