// aside/ keeps the batches that won't be delivered, for the operator. Nothing is removed from it.
import io
import ./copies
import ./names { Number }
import ./queue
import ./report_log
import ./store { Store }

// A copy has this at the end of its name until it has been reported.
const unreported_suffix = ".unreported"

pub fn file(state: Store, name: Str) -> Path { "{state.aside_folder()}/{name}" }
fn unreported_file(state: Store, name: Str) -> Path { file(state, name + unreported_suffix) }

// Keeps a copy and reports it, unless these bytes have been set aside under this number before.
// Returns the new copy's path.
pub fn add(state: Store, number: Number, batch: io.File, reason: LogLine) -> Path? {
  // Someone may have removed it after dealing with its files.
  io.make_folders(state.aside_folder())
  var version = 1
  loop {
    name = name_of(number, version)
    path = file(state, name)
    is_reported = io.exists(path)
    match copies.keep(state, batch, if is_reported { path } else { unreported_file(state, name) }) {
      :different => version += 1
      :same if is_reported => return none
      :same | :copied => {
        report(state, name, "batch {number} {reason}, and is set aside as {path.display()}")
        return path
      }
    }
  }
}

fn name_of(number: Number, version: Int) -> Text {
  if version == 1 { "{number}" } else { "{number}.{version}" }
}

pub fn free_name(state: Store, number: Number) -> Text {
  io.make_folders(state.aside_folder())
  var version = 1
  loop {
    name = name_of(number, version)
    if not io.exists(file(state, name)) and not io.exists(unreported_file(state, name)) {
      return name
    }

    version += 1
  }
}

// Moves a queued copy, which takes no room on the disk. It can be repeated after a crash.
pub fn move_from_queue(state: Store, number: Number, name: Str) {
  // Nothing is replaced, and nothing is removed unless its bytes are durable in aside/.
  claim io.rename never called
  claim before io.remove(_, _) {
    last copies.has_same_bytes returned true and io.sync_parent returned _
  }

  queued = queue.file(state, number)
  target = file(state, name)
  io.make_folders(state.aside_folder())
  if io.exists(queued) and not io.exists(target) { return io.rename_new(queued, target) }

  // A move that was cut short may not be durable, and a power cut may have left both names.
  io.sync_parent(target)
  if not io.exists(queued) { return io.sync_parent(queued) }
  if not copies.has_same_bytes(io.open(queued), io.open(target)) { fail io.error(target, :exists) }
  io.remove(queued)
}

// Finishes each `add` that was cut short, even if its batch has left the spool since.
pub fn finish_reports(state: Store) {
  names = io.list_names(state.aside_folder()) catch io.Error { reason: :missing, .. } { [] }
  for name in names.filter_map(name => name.strip_suffix(unreported_suffix)) {
    report(state, name, "a batch is set aside as {file(state, name).display()}")
  }
}

// A copy gets its final name last, so a crash may repeat its report, but can't lose it.
fn report(state: Store, name: Str, line: LogLine) {
  claim before io.rename_new(_, _, _) { io.append_lines returned _ }

  report_log.append(state, line)
  io.rename_new(unreported_file(state, name), file(state, name))
}
