# Reviews

## 2027-01-07: an independent review

Read the spec, the code and its claims, and ran the built program. These went as they should: 20,000
batches in a row, a batch of 1.5 GB that was rotated while it was copied, odd and non-UTF-8 names, a
state folder inside the spool or with an odd path, a state file cut short, a collector that was
paused past a command's timeout, and SIGTERM sent twice or to all of the collector's processes.

### Bugs, worst first

All six have since been fixed.

1. **A batch is billed twice, even with `--check`.** Use a delivery script whose import is a
   subprocess, and SIGKILL just the `stet-exec` process above the script. The batch should be billed
   once. The import ran on, the check said `undelivered` meanwhile, and the batch was sent again.
2. **A batch is billed twice just after `--check` is added.** Run with no check, let a command reach
   billing and then fail, and restart with `--check`. README.md says that billing is then asked
   before every retry. The batch was sent again, and the check never ran.
3. **A batch with a delivered number is lost without a word.** Deliver batch 1, rotate it, and rename
   another `batch-1.dat` in while the watch's events overflow, or link it in. NOTES.md says that a
   running collector sets such a file aside. It was neither copied nor reported.
4. **A replaced spool isn't noticed.** Move the folder above the spool and make a new one, or repoint
   a link to it, or remove and remake it while a shell is in it. NOTES.md says that this is an error.
   The collector ran on, saw no more renames, and skipped a batch that was there between two scans.
5. **A batch that came once is reported as having arrived again,** and is set aside, which invites
   the operator to bill it by hand. That happened to one that was delivered from its queued copy while
   its spool file couldn't be read, and to one that was delivered while the next collector waited
   for the lock. Neither should be set aside.
6. **A batch is set aside and never listed in reports.log.** Start with 3,000 late batches, and send
   SIGTERM and restart a few times. README.md says that each is listed. There were 2,998 lines.

### For the owner to decide

Each of these was seen, and was as the spec, README.md or NOTES.md had it. The worst are first.

The owner has since decided them all. Matters 1, 3, 4 and 5 are mended, though a restart still begins
every gap's timeout again. Matters 2, 6, 7, 8 and 9 are limits, which README.md gives.

1. **With no `--check`, a command that reaches billing and then fails bills its batch again.** That
   happened after a timeout, after a script's subprocess got SIGTERM (the script exits with 143), and
   at every retry when the command printed to a closed pipe. `--check` could be required, or such an
   end could hold deliveries for the operator.
2. **A batch can be billed twice if the collector and its `stet-exec` get SIGKILL together,** and the
   import is a subprocess that has closed descriptor 3, which is the lock. Python and sudo close it.
   Running under systemd, which ends the whole service before a restart, would prevent that.
3. **If the hub starts its numbers again while the collector is down,** the new files that a start
   finds are taken for delivered ones, and are lost without a word. Keeping a hash of each delivered
   batch would tell them apart, at the cost of a record that grows.
4. **One stray batch with a far higher number stops all billing,** if the hub is then quiet for the
   gap timeout. After `batch-20270107.dat`, every real batch was set aside, and no command undoes
   that. A limit on the size of a skip would need the operator for a real jump.
5. **Gaps are timed one after another, and afresh at each start.** A backlog with 100 gaps takes 100
   timeouts, and a collector that's restarted more often than the timeout never skips. Each gap
   could be timed from when a later batch first came.
6. **Nothing is collected while a skip's report or the state file can't be saved,** as when
   reports.log is a link out of the state folder. Nor is anything else collected during a large
   copy. A batch that's rotated meanwhile is missed.
7. **If held batches fill the disk, the one that they wait for can't be copied.** Nothing moves until
   someone makes room, or the hub rotates it and it's skipped (seen on a simulated disk). It could be
   delivered straight from the spool.
8. **Copies don't keep a batch's permissions.** One with mode 0600 was copied as 0644, so privacy
   rests on the state folder's mode or the umask.
9. **`settle` saves its answer before it reports it.** If the report fails, it exits with 1, but the
   answer stands, and reports.log has no line for it.

## 2027-01-07: a second review, after `status`, the decisions and `--rotated`

Read the spec, the code and its claims, and ran the built program. These went as they should: six
runs of 500 batches that were rotated at random, through kills, restarts, failing commands and a
check; 28 decisions at once on a running collector, and 20 on a stopped one; the largest numbers; odd
endings; rotating a discarded batch; discarding one of 1 GB; and 600 different late files with one
number. Nothing was tried as another user, or on a full disk.

### Bugs, worst first

None of these lost a batch, or sent one twice.

1. **Readings that are in `aside/` already are set aside and reported again.** Let batch 1 be skipped.
   Rename in a `batch-1.dat` that holds `A`, and then one that holds `B`, which become `aside/1` and
   `aside/1.2`. Deal with `aside/1`, remove it, and restart. Nothing should happen, since `B` came
   once and its copy is still there. `B` was copied again as `aside/1`, with a third `arrived after it
   was skipped`, which invites billing it by hand twice. The same happened to a rejected batch, and to
   a discarded one, which NOTES.md says isn't set aside if its bytes are "in `aside/` already".
2. **A backlog with many gaps takes minutes.** Start with `--gap-timeout 1s` on 10,000 small batches
   that have only odd numbers. README.md says that a backlog's gaps time out together, so this should
   take not much longer than 10,000 in a row, which took 48 s. It took 696 s, 600 of them on the
   collector's own CPU. Half as many took 167 s, so the time grows with the square. With one number
   in 20 missing, 10,000 took 75 s.
3. **A delivered file is set aside when it gets its final name back.** With no `--rotated`, deliver
   batch 1, rotate it, and restart. Restart with `--rotated .1`, which logs that the file is left
   alone, and rename it to `batch-1.dat`. Nothing should happen: NOTES.md says that a file that the run
   has dealt with doesn't arrive again by getting another of its number's names, and so does rule 9.
   It was set aside, as having `arrived again after it was delivered`.

### For the owner to decide

Each of these was seen, and README.md or NOTES.md allows it or doesn't say. The worst are first.

Matters 1 to 4 have since been mended. README.md gives what's left of them as limits.

1. **If `lock` is removed, as someone may do with one that looks stale, every batch can be billed
   twice.** A second collector started beside the first, both sent batches 1 to 5, and nothing was
   reported. The same happened when a backup took the state folder's place during a run. A collector
   could stop when its lock is no longer the folder's.
2. **`status` exits with 0 while a batch that can't be copied holds up billing.** With `batch-1.dat`
   left open for writing, it said `next: 1 missing` long after the gap timeout. That batch is never
   skipped, and reports.log has nothing, so monitoring isn't told. It could have a state of its own.
3. **New readings in a rotated file can be passed over, with only a line in the log** (NOTES.md's open
   question). It takes a delivered number and no hash. That happened with `--rotated` on in every run,
   to a file with an old time, as from a hub that has lost both its count and its clock. It also
   happened to a file with the right time, when one start without the option came first. The line
   could go in reports.log too.
4. **A delivered file is set aside when `--rotated` is added, if its time is in the future.** That was
   seen with one that was an hour ahead. README.md gives this limit, but rule 9 has no exception.
5. **Nothing is collected while a stop waits for its command,** which may take all of `--timeout`,
   and `status` says `running` meanwhile. A batch that came and was rotated away then was skipped.
6. **A batch that's renamed just before it's closed can wait a whole `--retry-delay`,** though it's
   copied at once when it's closed, and `status` says `ready`.

## 2027-01-07: a third review, of faults and the collector's surroundings

Read the spec, the code and its claims, and ran the built program. In 1,145 runs, strace failed one
system call, or killed the process at one, in a collector or a decision. Each run had a skip, a late
batch, a check, a `discard` and a `reject`, and after a restart none had lost or repeated a batch or
lacked a report. These went as they should too: `nohup`, closed standard streams, ignored and blocked
signals, the shortest and longest times in options, file times from 1901 to the far future, state
files that contradict themselves, links in the state folder, replacing the collector's own file, a
check that never stops printing, and thousands of retries. Nothing was tried as another user, or on a
disk that stayed full. The second review's bugs weren't tried again.

### Bugs, worst first

The first has since been fixed.

1. **A delivery kills a process that no command started, such as the hub.** Start both from one
   script, as `./hub & exec spool-collector run …`, with a hub that sets itself up for 0.3 s, goes
   into the background, and writes six batches. Billing should get all six, since NOTES.md says only
   that what a command leaves running is killed. The hub was killed once batch 1 was delivered, and
   nothing was logged. Without `exec`, billing got all six. A `setsid sleep` was killed the same way.
2. **A batch that has been in the spool for seconds is skipped as `still missing`.** With
   `--gap-timeout 2s`, rename in batch 2. After 1.9 s rename in 3 to 5002, as a hub that's catching up
   would, and 0.6 s later batch 1. It came after the timeout, but `status` still said `next: 1`, so it
   should be billed: rule 3 skips a number only if it's missing. In three runs of three, it was skipped
   2 to 5 s after it came. It was then set aside, and reported as having `arrived after it was skipped`.
3. **A command that never started stops billing until an operator comes.** With no `--check`, let a
   batch arrive while the delivery program is being overwritten, as by `(sleep .5; cat new) > import`.
   Linux refuses to run it, so it should be retried. README.md says so, and calls it proved, for a
   command that "certainly never started". The log said `in doubt: the command couldn't start: it's
   busy`, and nothing more was sent, even after a restart. One fork that failed with EAGAIN, as at a
   limit on processes, did the same.

### For the owner to decide

Each of these was seen, and README.md or NOTES.md allows it or doesn't say. The worst are first.

Matters 1, 2 and 4 have since been mended.

1. **One start on an empty spool, as before its disk is mounted, forgets every hash.** At the next
   start, on the real spool, each delivered file was set aside as having `arrived again`, which invites
   billing them all by hand. NOTES.md has this rule, but rule 9 has no exception for it. Hashes could
   be kept for a while after their files have gone.
2. **FILE is a relative path if `--state` is one,** as in README.md's example. A script that changed
   folder, and piped `cat "$1"` onward, sent nothing and exited with 0. The batch was recorded as
   delivered, and its copy was removed. FILE could always be absolute.
3. **New readings are passed over without a word if their file has the old one's size and time.**
   Batch 1 was delivered and removed, and a corrected one with the same size and time was renamed in
   half a second later. The disk gave it the same inode. Only a restart set it aside, so it's lost if
   it's rotated away first. The hash could be compared whenever a file is renamed in.
4. **`status` says `ready`, and exits with 0, while nothing is sent because reports.log can't be
   written.** That was seen after a skip, and after a `discard`. Only the log shows the trouble.
5. **`tail -f reports.log` goes silent at the next skip,** since the file is replaced. `tail -F`
   prints every old report again each time, so an alert on it would repeat them all. Those lines could
   be appended, as the lines for late batches are.
6. **A second Ctrl-C kills the running command, and leaves its batch in doubt.** README.md says only
   that SIGINT lets the command finish.
