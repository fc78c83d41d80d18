# Notes

## Rules that must always hold

README.md's Limits say where these stop.

1. Billing gets batches in strictly increasing order, and never gets one twice, even across restarts,
   or if `lock` is removed or replaced.
2. A batch counts as delivered only once its command has succeeded, or a check or the operator has
   said so. No later batch goes ahead of an undelivered one, unless the operator has rejected that.
3. A batch whose command ended unclearly, or was running at a kill or a power cut, isn't sent again
   until a check or the operator says `undelivered`. The operator's word never applies to an attempt
   that was running, or hadn't begun, when it was given.
4. A number is skipped only after its gap's whole timeout has passed, and only if a last listing of
   the spool lacks it. A discarded number gets a whole timeout from its discard. A gap of more than
   `--max-skip` numbers is never skipped.
5. Every skip is reported, and a batch that arrives after its number was skipped is set aside, and is
   never delivered.
6. The spool is never changed. A file is read only after its final rename, under that name or the one
   that `--rotated` gives. A name that's a final name as it stands keeps that meaning.
7. Rotation loses no batch that has been collected. With `--rotated`, nor is a batch skipped just
   because the hub gave it that ending before it was collected.
8. A start never takes a file for a delivered batch without checking its bytes, except at an old
   state folder's first start. The delivered file itself, unchanged, is never set aside while its
   hash is kept.
9. A decision (`settle`, `reject` or `discard`) that takes effect gets its line in reports.log
   before anything more is sent, even after a crash. One that doesn't take effect gets none. It
   exits with 0 only once it's saved and has its line.
10. A rejected batch is never sent again, and discarded bytes are never queued under their number
    again. Neither's readings are lost, even in a crash.
11. Only someone who may write to the state folder can make a decision.
12. `status` changes nothing, and never exits with 0 while the collector is stalled.
13. A collector whose `lock` or state folder has been removed or replaced starts no further command.
    Until it has ended, losing `lock` doesn't let another collector or a decision act as if it had.
14. Whatever a command leaves running is killed, and no command starts until it has ended. A process
    that no command started is neither killed nor waited for, unless the two can't be told apart.

## Other rules that a user would notice

### Finding batches

- A batch's number is decimal, may have leading zeros, and is below 2^63 - 1. It never wraps around.
  Other names and subfolders are ignored. A link or a pipe isn't a batch.
- The spool is also listed every minute, which finds a file that got its final name without a rename.
- A file that's open for writing isn't read, where Linux can tell. A batch that can't be read or
  copied is tried again, and isn't skipped. For a gap's timeout, it arrives when it's first found, but
  `status` and `discard` don't count it as held.
- The first copy of a batch is the one that's delivered. A different file with its number is set
  aside, and so is a batch below `--first`.
- While the collector runs, a file with a delivered number is set aside as a new one if its size or
  its time changes, even by `touch`.
- Copies leave 1 MiB of the state folder's disk free.

### With `--rotated`

- Once a number's turn has passed, a file that the run has dealt with doesn't arrive again by getting
  another of that number's names. Until then, a renamed file is read again, so one that was set aside
  or discarded is set aside again if its copy in `aside/` has been removed.
- If a start finds a batch under both names, and can't copy the file with the final name yet, the
  rotated one waits until that file has been copied or has gone.
- A rotated file keeps its number's hash from being forgotten only in a run that has the option.

### Reports and `aside/`

- Numbers that are missing in a row share one timeout and one report. A gap that's too large is
  reported only when its turn comes. A batch that's in doubt again after a `settle` is reported again.
- A crash may repeat the report of a skip, a decision, or a batch that's set aside. If the report of
  a decision, a doubt, or a batch that's too far ahead can't be written, it's tried again while
  collecting goes on.
- A batch is set aside as `aside/N`, and other contents as `N.2` and so on. Until it's been
  reported, its name ends in `.unreported`. The collector never removes these, and a restart makes
  one again if its file is still in the spool. A rejected or discarded copy takes the first free
  name, and has it before its report.

### Decisions

- Decisions that wait are judged oldest first. `settle` and `reject` also wait for whatever the
  command left running. A decision also waits for a collector that's stopping, or copying a batch.
- A failing batch whose copy has been lost can still be rejected, and its report says so. A `reject`
  or a `discard` is refused if `aside/` can't be made.
- After a discard, a file in the spool with that number and other bytes is queued, even if it was
  set aside before for differing from the discarded one. A file with the discarded bytes is set
  aside, unless they're in `aside/` already, and counts as an arrival only while it can't be read.
  A discard doesn't hurry a retry.

### Running

- Retries never end. A command that times out gets SIGTERM, and SIGKILL 5 s later.
- A save that fails while running is retried. One that fails while stopping, or once `lock` is lost,
  is an error, and may leave a batch in doubt.
- One collector uses a state folder at a time, and a second gives up after 5 s. A command that
  outlives a killed collector keeps the next one out too, until it ends or closes its locks,
  descriptors 3 and 4. Meanwhile `status` says `stopped`, decisions wait, and `undelivered` is
  refused, unless the command is a check.
- It exits with 0 when it's told to stop, with 2 for a bad option, and with 1 for an error, such as a
  spool that's missing or moved, or a state file that's lost or damaged. If another folder takes the
  spool's place, as when a link to it is changed, that may take a minute to notice.
