# Reviews

## 2027-01-07: an independent review

Read the spec, the code and its claims, and ran the built program. These went as they should: 20,000
batches in a row, a batch of 1.5 GB that was rotated while it was copied, odd and non-UTF-8 names, a
state folder inside the spool or with an odd path, a state file cut short, a collector that was
paused past a command's timeout, and SIGTERM sent twice or to all of the collector's processes.

### Bugs, worst first

All six have since been fixed.

1. **A batch is billed twice, even with `--check`.** Use a delivery script whose import is a
   subprocess, and SIGKILL just the `stet-exec` process above the script. The batch should be billed
   once. The import ran on, the check said `undelivered` meanwhile, and the batch was sent again.
2. **A batch is billed twice just after `--check` is added.** Run with no check, let a command reach
   billing and then fail, and restart with `--check`. README.md says that billing is then asked
   before every retry. The batch was sent again, and the check never ran.
3. **A batch with a delivered number is lost without a word.** Deliver batch 1, rotate it, and rename
   another `batch-1.dat` in while the watch's events overflow, or link it in. NOTES.md says that a
   running collector sets such a file aside. It was neither copied nor reported.
4. **A replaced spool isn't noticed.** Move the folder above the spool and make a new one, or repoint
   a link to it, or remove and remake it while a shell is in it. NOTES.md says that this is an error.
   The collector ran on, saw no more renames, and skipped a batch that was there between two scans.
5. **A batch that came once is reported as having arrived again,** and is set aside, which invites
   the operator to bill it by hand. That happened to one that was delivered from its queued copy while
   its spool file couldn't be read, and to one that was delivered while the next collector waited
   for the lock. Neither should be set aside.
6. **A batch is set aside and never listed in reports.log.** Start with 3,000 late batches, and send
   SIGTERM and restart a few times. README.md says that each is listed. There were 2,998 lines.

### For the owner to decide

Each of these was seen, and was as the spec, README.md or NOTES.md had it. The worst are first.

The owner has since decided them all. Matters 1, 3, 4 and 5 are mended, though a restart still begins
every gap's timeout again. Matters 2, 6, 7, 8 and 9 are limits, which README.md gives.

1. **With no `--check`, a command that reaches billing and then fails bills its batch again.** That
   happened after a timeout, after a script's subprocess got SIGTERM (the script exits with 143), and
   at every retry when the command printed to a closed pipe. `--check` could be required, or such an
   end could hold deliveries for the operator.
2. **A batch can be billed twice if the collector and its `stet-exec` get SIGKILL together,** and the
   import is a subprocess that has closed descriptor 3, which is the lock. Python and sudo close it.
   Running under systemd, which ends the whole service before a restart, would prevent that.
3. **If the hub starts its numbers again while the collector is down,** the new files that a start
   finds are taken for delivered ones, and are lost without a word. Keeping a hash of each delivered
   batch would tell them apart, at the cost of a record that grows.
4. **One stray batch with a far higher number stops all billing,** if the hub is then quiet for the
   gap timeout. After `batch-20270107.dat`, every real batch was set aside, and no command undoes
   that. A limit on the size of a skip would need the operator for a real jump.
5. **Gaps are timed one after another, and afresh at each start.** A backlog with 100 gaps takes 100
   timeouts, and a collector that's restarted more often than the timeout never skips. Each gap
   could be timed from when a later batch first came.
6. **Nothing is collected while a skip's report or the state file can't be saved,** as when
   reports.log is a link out of the state folder. Nor is anything else collected during a large
   copy. A batch that's rotated meanwhile is missed.
7. **If held batches fill the disk, the one that they wait for can't be copied.** Nothing moves until
   someone makes room, or the hub rotates it and it's skipped (seen on a simulated disk). It could be
   delivered straight from the spool.
8. **Copies don't keep a batch's permissions.** One with mode 0600 was copied as 0644, so privacy
   rests on the state folder's mode or the umask.
9. **`settle` saves its answer before it reports it.** If the report fails, it exits with 1, but the
   answer stands, and reports.log has no line for it.
