# spool-collector

Watches a folder where a hub writes numbered batch files, and runs a delivery command for each
batch, once and in order. It holds later batches for a missing one until a timeout, and then skips
and reports the gap. It runs on Linux, and can be restarted at any time.

Build it with `stet release -o out/spool-collector`, and try it:

```sh
mkdir spool
printf '#!/bin/sh\ncat "$1" >> billed\n' > import && chmod +x import
out/spool-collector run --spool spool --state state --deliver ./import --gap-timeout 1s &

for n in 2 1 4; do echo "readings $n" > spool/tmp && mv spool/tmp spool/batch-$n.dat; done
sleep 2
cat billed state/reports.log   # 1, 2 and 4 were delivered, and 3 was skipped
kill $!
```

| Option | Default | |
|-|-|-|
| `--spool FOLDER` | | The hub's folder, which is only read |
| `--state FOLDER` | | The collector's own folder. Keep it out of the hub's reach |
| `--deliver PROGRAM` | | Run as `PROGRAM FILE NUMBER`, and exits with 0 once billing has the batch (see below for other codes). FILE is an absolute path, and it mustn't change or remove that |
| `--check PROGRAM` | none | Run as `PROGRAM NUMBER`, and prints `delivered` or `undelivered` (see below) |
| `--prefix`, `--suffix` | `batch-`, `.dat` | What surrounds the number in a batch's final name |
| `--rotated ENDING` | none | What the hub adds to that name when it rotates a batch, as in `.1` (see below) |
| `--first N` | 1 | Where the sequence begins, if the state folder is new |
| `--gap-timeout TIME` | 10m | How long to hold later batches for a missing one |
| `--max-skip N` | 1000 | The most numbers in a row that may be skipped, 1 or more |
| `--timeout TIME` | 5m | The time limit for a command |
| `--retry-delay TIME` | 10s | The wait after a failure |

The state folder has `state.json`, a copy of each waiting batch in `queue/`, late, rejected and
discarded batches in `aside/`, and `reports.log`, which lists what was skipped, set aside, held or
decided. `presence` is for `status`, and each `request-` file is a decision that's waiting.

`sent/` has a hash of each delivered batch. One is forgotten only when the spool is listed without its
number, and that's more than 10,000 below the next. If a start finds a file with a delivered number
and other bytes, as when the hub has begun its numbers again, it's set aside as having
`arrived again`. If there's no hash, it's set aside too, and its report says `can't be checked`.
A file's time doesn't count. The first start on a folder from before there were hashes trusts the
files that it finds, and the release that made it can't open it afterwards.

## Rotated batches

If the hub rotates `batch-7.dat` to `batch-7.dat.1`, run with `--rotated .1`. Otherwise a batch that's
rotated while the collector is down is skipped as missing. A file whose name is a final name followed
by exactly that ending is then that batch too, at a start and while the collector runs. It's
delivered in its turn, or set aside if that has passed. The ending can't be empty or have a slash.

- Rotating a batch that's held or delivered changes nothing, and doesn't put a skip off.
- If a start finds a new batch under both names, the file with the final name is delivered. The other
  is set aside if its bytes differ.
- A name that's a final name as it stands keeps that meaning. With `--suffix '' --rotated 1`,
  `batch-21` is batch 21, so an ending like that finds nothing.

The option isn't saved, so it can be added or dropped at any start. When it's added, rotated batches
that were skipped earlier are set aside. Those that were delivered are checked by their hashes.

## Gaps

A gap's timeout runs from the latest arrival of any batch up to and including the one just above the
gap. Late and repeated files don't count. So a backlog's gaps time out together, and a hub that's
steadily filling in old batches in order loses none. A gap is skipped only when its turn comes, and
has its own report. A restart begins every timeout again, so a collector that's restarted more often
than that never skips.

A gap of more than `--max-skip` numbers is never skipped. The batches above it stay held, and lower
ones are delivered as usual. When it times out, reports.log says that the batch just above it is
`too far ahead`, once in each run.

- **If that batch is a stray,** `discard` it (see below). Don't leave it: once the real numbers come
  within `--max-skip` of it, a quiet spell is enough for those in between to be skipped.
- **If the hub really has jumped,** restart with a larger `--max-skip`, of at least the gap's size.
  The gap is skipped after another whole timeout.

## Stopping, and batches in doubt

SIGTERM, SIGINT and SIGHUP let a running command finish, and record its result. Under systemd, set
`KillMode=mixed` and a `TimeoutStopSec` above `--timeout`, so that the command isn't killed.

**Don't remove `lock`.** It's never stale, since it counts only while a process holds it. If it or the
state folder is removed or replaced, the collector starts no further command. It lets a running one
finish, says why, and exits with 1, within a minute if it's idle. The folder itself is locked too, so
without `lock` a second collector or a decision still waits for it. If the folder has gone, the
command's end isn't recorded, and its batch is in doubt.

With no `--check`, **an exit code from 1 to 128, or from 193 to 255, promises that billing has
nothing** of the batch. The command is then run again, as it is if it certainly never started. One
that can't make that promise should exit with a code from 129 to 192, as a shell does for a signal.

After such a code, only billing knows whether it got the batch. The same goes for a command that
times out, has to be stopped or dies of any signal, and for SIGKILL or a power cut while one runs.
The batch is then *in doubt*. Deliveries stop, and collecting goes on, until one of these ends it:

- **A check.** With `--check`, the collector asks billing by itself, both then and before every
  retry. The check has to go by what billing has committed. Unless it prints one of the two words
  and exits with 0, it's asked again. Use one if you can, since it needs no promise and no operator.
- **The operator.** With no check, reports.log gets a line in each run that says which batch is
  `in doubt`. Answer with `settle`, or give up on the batch with `reject`.

## Seeing and steering

These commands work whether the collector is running or stopped, and collecting goes on meanwhile.

    $ spool-collector status --state state
    collector: running
    next: 5 failing
    held: 6-8 12

`held` lists the collected batches above the next. `status` only needs to read the state folder. It
exits with 3 if the collector is stopped or stalled, with 1 for an error, and otherwise as this table
says.

| The next batch is | Exit | |
|-|-|-|
| `sending` | 0 | Its delivery command is running |
| `resending` | 3 | The same, and it's been tried before |
| `in doubt` | 3 | Billing may have it |
| `failing` | 3 | It's been tried |
| `unskippable` | 3 | The running collector's `--max-skip` forbids skipping its gap |
| `stalled` | 3 | The running collector can't go on. This takes the place of the three below |
| `ready` | 0 | It's been collected |
| `missing` | 0 | Later batches are held |
| `awaited` | 0 | Nothing is held |

**A stall.** The next batch is in the spool but can't be copied, a report or the state can't be saved,
or something that a command left running can't be killed. The log says which, and the collector goes
on by itself once that's mended.

**A doubt.** `status` says `next: 5 in doubt`. Ask billing whether it has the batch, and give one of
these answers. The first also gets past a failing batch, once you've imported it by hand.

    spool-collector settle 5 delivered --state state     # the sequence goes on
    spool-collector settle 5 undelivered --state state   # the batch is sent again

**A batch that billing always refuses.** `status` says `next: 5 failing`. Give up on it, and the
sequence goes on. It's never sent again. Its line in reports.log says where in `aside/` its copy is,
and `billing may have it` if it was in doubt.

    spool-collector reject 5 --state state

**A stray.** `status` says `next: 5 unskippable` and `held: 900000`. Move its copy to `aside/`. The
file can stay in the spool, since those bytes are never queued under that number again. Other bytes
are a normal arrival, and the number isn't skipped until a whole gap timeout after the discard.

    spool-collector discard 900000 --state state

These three are *decisions*. They have to write to the state folder and its `lock`, so make them as
the collector's user. Root can too, but what it creates while the collector is stopped is root's.

- One exits with 0 once it's saved and has its line in reports.log, and a running collector acts on
  it at once. One that doesn't apply says why, exits with 1, and changes nothing.
- `settle` and `reject` wait for a running command or check to end, and are judged then. Interrupt
  one while it waits for that, and it's dropped. `undelivered` is refused during a delivery command.
- If reports.log can't be written, the decision stands, and nothing is sent until it has its line.
  The command waits if the collector is running, and otherwise says so and exits with 1.

## Limits

- **A batch can be billed twice if the collector and its `stet-exec` process get SIGKILL together,**
  and the import is a subprocess that has closed descriptors 3 and 4, which are the locks. Python and
  sudo close them. The import may then reach billing beside a retry. So spare `stet-exec`, or else
  run under systemd, which ends the whole service before a restart.
- **Batches can be billed twice if the state folder is replaced.** An old copy, or a new folder,
  doesn't know of what's been sent since, and sends it again if it's still in the spool or the queue.
  Even a fresh copy has locks of its own, so a collector or a decision on it doesn't wait for a
  command that the old collector is still running. Stop the collector before you copy or move it.
- **Only `lock` keeps out an earlier release, or a collector on another machine** that shares the disk.
  So removing it lets two run together if one is either of those.
- **Anyone who may read the state folder can lock it,** as `flock state …` does, and so keep a
  collector from starting.
- **A process that no command started can be taken for a command's leftover.** After
  `./hub & exec spool-collector run …`, a hub that goes into the background becomes the collector's
  child. It's spared, unless that happens during a command that doesn't exit by itself, or that
  leaves something running. Every process that became the collector's child during such a command is
  killed, and the log says `killed process N`. One that can't be killed is waited for. Leave out the
  `exec` to rule this out.
- **Nothing is collected while a skip's report or the state file can't be saved,** or while a large
  batch is being copied or hashed. A start hashes every delivered batch that's still in the spool. A
  batch that's rotated away meanwhile is missed.
- **A start sets aside even the delivered file itself if its hash has been forgotten.** So ask billing
  before you import one that `can't be checked`. That takes a number more than 10,000 below the next,
  or an earlier release, which forgot a hash as soon as the spool was listed without its number. The
  first start with `--rotated` on such a folder may find many. Nor is there a hash of a file that the
  first run on a folder from before there were hashes could never read.
- **If held batches fill the disk, the one that they wait for can't be copied.** Nothing moves until
  someone makes room, or the hub rotates it away and it's skipped.
- **During a burst of arrivals, a batch that comes just after its timeout may be skipped,** though
  it's in the spool. It's then set aside.
- **A backlog with thousands of gaps takes minutes,** even though they time out together.
- **A batch that's renamed before it's closed can wait a whole `--retry-delay`.**
- **A command that can't start because its program is being overwritten leaves its batch in doubt.**
- **Nothing is collected while a stop waits for its command,** and a second Ctrl-C leaves that batch
  in doubt. `status` may say `stalled` for a moment during a stop.
- **A replacement file with the old one's inode, size and time is noticed only at the next start.**
- **If `aside/1` is removed and `aside/1.2` stays, a restart can set the latter's bytes aside again.**
- **`tail -f` loses reports.log,** since some reports replace the file.
- **Copies don't keep a batch's permissions,** so their privacy rests on the state folder's mode or
  the umask.
- **An earlier release's collector can't be seen or steered.** It shows as `stopped`, and decisions
  wait for it to end. That release can't open a folder after a decision, or while a batch that has
  been retried is still next.

## What's proved, and what's tested

Proved:
- **Billing gets each batch at most once, and in increasing order, even across restarts.** A run
  takes over from the state file, never sends a batch if billing may have it or a later one, saves
  that a batch may have been sent before sending it, and never saves a state that forgets one.
  src/restarts.stet proves that these rules are enough for any series of runs and crashes. It's a
  small model, and is matched to the code's claims by hand. It assumes that:
  - `undelivered` is true when a check or the operator says it, and that with no check, a command
    keeps its exit code's promise
  - a start finds the last save that finished, or a later one, and nothing else changes that file
  - the locks keep runs, and their commands, apart. Limits says when they don't
- Apart from `settle`, a delivery is recorded only when that batch's command has exited with 0, or a
  check has exited with 0 and printed just `delivered`. Each check's answer starts out empty.
- With `--check`, a batch is sent again only once a check or the operator has said `undelivered`,
  even if it failed in a run that had no check.
- With no `--check`, a command's end allows a retry just when it certainly never started, or its
  exit code promises that billing has nothing. Any other failure leaves the batch in doubt.
- A run starts no command until the last one has exited and its `stet-exec` has said that it left
  nothing, or else Linux says that the collector has no running children but those it has spared.
  Clearing up never signals one of those. That it spares the right ones is only tested.
- Each command is given both locks.
- A command starts only once `lock` and the state folder have been seen to be the ones that the run
  locked. The state file is saved only once the folder has just been seen to be.
- A decision does just what a waiting request asks. `settle` and `reject` apply only to the next
  batch, only if it has been tried, and in a running collector only once its commands have ended.
  `discard` applies only to a later one. Carrying requests and answers is only tested.
- A decision is answered as done only once any copy has been moved and the decision has been
  reported. Nothing is sent before that, even if an earlier run took the decision. Finding the copy
  is only tested, and so is that a decision with no effect isn't reported.
- An operator's `undelivered` applies only if no attempt was seen to be running when it was given,
  and none has started since. Seeing whether one is running is only tested.
- What became of a number never changes, and a batch that was delivered, skipped or rejected isn't
  sent.
- No discard is forgotten, and a file isn't queued if its hash was discarded under its number.
  Moving a rejected or discarded copy to `aside/` replaces nothing there. It leaves the queue only by
  that move, or if a comparison says that `aside/` has its bytes. What a crash leaves is only tested.
- `status` changes no file. What it prints, and that it learns of every stall, are only tested.
- A gap is skipped only after a fresh look at the spool, never with a batch in it that's known to
  have arrived, and only once the whole `--gap-timeout` has passed since the latest arrival up to
  the batch above it. Finding what has arrived, and noting when that or a discard was, are only
  tested.
- No gap of more than `--max-skip` numbers is skipped.
- Nothing is sent until every skip has been reported, even an earlier run's. A gap is marked as
  reported only after its own report has been made.
- A batch is copied only from a file with a final name, or with a final name and exactly the
  `--rotated` ending. The ending never changes what a final name means. A copy doesn't begin if Linux
  has just said that the file is open for writing.
- A batch is queued under the number that's read from its name, and the command is started for that
  number's copy. The copy stays until the batch is recorded as delivered, or a decision moves it to
  `aside/`.
- A late batch is never queued. Setting it aside is only tested.
- A batch's hash is taken before its command starts, and isn't forgotten while its number is within
  10,000 of the next. Keeping it for longer while its file is in the spool is only tested.
- The first time that a run reads a name in the spool, it passes over the file only if it takes it
  for one of these. Recognizing them is only tested.
  - a file whose bytes have just been hashed, and match a hash that's kept for its number
  - a file whose turn has passed, and that the run has dealt with under another name

Checked on every call: one command runs at a time, FILE is an absolute path, a verdict is about the
next batch, and a batch that has been tried isn't skipped.

Only tested:
- That things happen at all: batches are found, copied before they're rotated away, delivered and
  retried, a signal stops the collector cleanly, and it exits when its spool, its state folder or
  `lock` has been replaced.
- That a report really reaches reports.log, and what it says. The rules above prove only when the
  code that writes one is called, and that it has returned without an error.
- Hashing files, keeping their hashes, and comparing hashes or bytes.
- That a start reads every file, and that a file that replaces another under the same name isn't
  passed over.
- Telling a batch's own file from a new one with the same number, and an old folder's first start.
- That with `--rotated`, a batch is found whenever it gets its ending, that this begins no timeout
  again, and that a start prefers the file with the final name. Also that nothing changes without
  the option.
- That a decision is acted on at once, is dropped if it's interrupted, and needs the right to write.
- That a doubt, or a batch that's too far ahead, is reported once in each run.
- That copies have the right bytes, that copies and reports outlast a power cut, and that the state
  folder's files have distinct names.
- Reading the options and the digits in a name, making FILE absolute, building a command's
  arguments, collecting a check's output, and that the locks really keep a second collector out.

The tests run the whole program through simulated kills, power cuts and disk faults, and compare it
with a plain model through failing commands, rotations, restarts and decisions. The scripts in test/
run the built program with real renames, signals and locks.
