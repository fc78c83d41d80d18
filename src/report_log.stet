// Each report goes to the log and to reports.log, which lasts even if nobody keeps the log.
import io
import ./store { Store }

fn file_in(state: Store) -> Path { "{state.top}/reports.log" }

// This writes a new copy of the file, since after a failed sync even a successful append may not be
// durable.
pub fn write(state: Store, line: LogLine) {
  Log.line(line)
  entry = with_time(line)
  io.update(file_in(state), contents => {
    earlier = contents else []
    is_torn = earlier.last() is some(byte) and byte != '\n'
    concat([earlier, if is_torn { "\n" } else { "" }, entry])
  })
}

// This is cheaper than `write`, for reports that can come in bulk.
pub fn append(state: Store, line: LogLine) {
  Log.line(line)
  io.append_lines(file_in(state), with_time(line))
}

fn with_time(line: LogLine) -> Text { "{Moment.from_seconds(Clock.now().seconds())} {line}\n" }
