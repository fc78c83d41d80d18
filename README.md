# spool-collector

A field hub writes meter readings into a spool folder as numbered batch files, and a billing import
has to get each batch once, in order. This program watches that folder, and copies each batch as soon
as the hub renames it to its final name. It then runs your delivery command for each in turn, and
retries one that fails. If a batch is missing, it holds the later ones until a timeout, and then skips
and reports the gap. It runs on Linux, and can be restarted at any time.

## Running it

Build it with `stet release -o out/spool-collector`, and try it from the same folder:

```sh
mkdir -p tmp/demo/spool && cd tmp/demo
printf '#!/bin/sh\ncat "$1" >> billed\n' > import && chmod +x import
../../out/spool-collector run --spool spool --state state --deliver ./import --gap-timeout 1s &

for n in 2 1 4; do echo "readings $n" > spool/part && mv spool/part spool/batch-$n.dat; done
sleep 3
cat billed state/reports.log   # 1, 2 and 4 were delivered, and 3 was skipped
../../out/spool-collector status --state state
kill $!
```

`run` takes these options, and needs the first three.

| Option | Default | |
|-|-|-|
| `--spool FOLDER` | | The hub's folder, which is only read |
| `--state FOLDER` | | The collector's own folder. Keep it out of the hub's reach |
| `--deliver PROGRAM` | | The delivery command, which is run as `PROGRAM FILE NUMBER` |
| `--check PROGRAM` | none | A command that asks billing whether it has a batch |
| `--prefix`, `--suffix` | `batch-`, `.dat` | What surrounds the number in a batch's final name |
| `--rotated ENDING` | none | What the hub adds to that name when it rotates a batch, as in `.1` |
| `--first N` | 1 | Where the sequence begins, if the state folder is new |
| `--gap-timeout TIME` | 10m | How long to hold later batches for a missing one |
| `--max-skip N` | 1000 | The most numbers in a row that may be skipped, 1 or more |
| `--timeout TIME` | 5m | The time limit for a command |
| `--retry-delay TIME` | 10s | The wait after a failure |

Watch `reports.log` in the state folder, which lists what was skipped, set aside, held or decided.
Late, rejected and discarded batches are kept beside it in `aside/`, for you to deal with.

SIGTERM, SIGINT and SIGHUP stop the collector. It first lets a running command finish, and records the
result, unless a second Ctrl-C cuts that short. Under systemd, set `KillMode=mixed` and a
`TimeoutStopSec` above `--timeout`, so that the command isn't killed.

## Writing the commands

The delivery command gets the absolute path of a copy of the batch, which it mustn't change or remove,
and the batch's number. It has to exit with 0 once billing has the batch.

With no `--check`, **an exit code from 1 to 128, or from 193 to 255, promises that billing has
nothing** of the batch. The command is then run again, as it is if its program is missing or isn't
executable. One that can't make that promise should exit with a code from 129 to 192, as a shell does
for a signal.

After such a code, only billing knows whether it got the batch. The same goes for a command that
times out, has to be stopped or dies of any signal, and for SIGKILL or a power cut while one runs.
The batch is then *in doubt*. Deliveries stop, and collecting goes on, until one of these ends it:

- **A check.** With `--check`, the collector asks billing by itself, both then and before every
  retry. The check is run as `PROGRAM NUMBER`, and has to go by what billing has committed. Unless it
  prints `delivered` or `undelivered` and exits with 0, it's asked again. Use one if you can, since it
  needs no promise and no operator.
- **The operator.** With no check, reports.log gets a line in each run that says which batch is
  `in doubt`. Answer with `settle`, or give up on the batch with `reject`.

## Seeing and steering

The commands here work whether the collector is running or stopped, and collecting goes on meanwhile.

    $ spool-collector status --state state
    collector: running
    next: 5 failing
    held: 6-8 12

`held` lists the collected batches above the next. `status` only needs to read the state folder. It
exits with 3 if the collector is stopped or stalled, with 1 for an error, and otherwise as this table
says.

| The next batch is | Exit | |
|-|-|-|
| `sending` | 0 | Its delivery command is running |
| `resending` | 3 | The same, and it's been tried before |
| `in doubt` | 3 | Billing may have it |
| `failing` | 3 | It's been tried |
| `unskippable` | 3 | The running collector's `--max-skip` forbids skipping its gap |
| `stalled` | 3 | The running collector can't go on. This takes the place of the three below |
| `ready` | 0 | It's been collected |
| `missing` | 0 | Later batches are held |
| `awaited` | 0 | Nothing is held |

**A stall.** `status` says `next: 5 stalled`. The next batch is in the spool but can't be copied, a
report or the state can't be saved, or something that a command left running can't be killed. The log
says which, and the collector goes on by itself once that's mended.

**A doubt.** `status` says `next: 5 in doubt`. Ask billing whether it has the batch, and give one of
these answers. The first also gets past a failing batch, once you've imported it by hand.

    spool-collector settle 5 delivered --state state     # the sequence goes on
    spool-collector settle 5 undelivered --state state   # the batch is sent again

**A batch that billing always refuses.** `status` says `next: 5 failing`. Give up on it, and the
sequence goes on. It's never sent again. Its line in reports.log says where in `aside/` its copy is,
and `billing may have it` if it was in doubt.

    spool-collector reject 5 --state state

**A stray.** `status` says `next: 5 unskippable` and `held: 900000`. Move its copy to `aside/`. The
file can stay in the spool, since those bytes are never queued under that number again. Other bytes
are a normal arrival, and the number isn't skipped until a whole gap timeout after the discard.

    spool-collector discard 900000 --state state

These three are *decisions*. They have to write to the state folder and its `lock`, so make them as
the collector's user. Root can too, but what it creates while the collector is stopped is root's.

- One exits with 0 once it's saved and has its line in reports.log, and a running collector acts on
  it at once. One that doesn't apply says why, exits with 1, and changes nothing.
- `settle` and `reject` wait for a running command or check to end, and are judged then. Interrupt
  one while it waits for that, and it's dropped. `undelivered` is refused during a delivery command.
- If reports.log can't be written, the decision stands, and nothing is sent until it has its line.
  The command waits if the collector is running, and otherwise says so and exits with 1.

## Gaps

A gap's timeout runs from the latest arrival of any batch up to and including the one just above the
gap. Late and repeated files don't count. So a backlog's gaps time out together, and a hub that's
steadily filling in old batches in order loses none. A gap is skipped only when its turn comes, and
has its own report. A batch that comes after it was skipped is set aside, and is never delivered. A
restart begins every timeout again, so a collector that's restarted more often than that never skips.

A gap of more than `--max-skip` numbers is never skipped. The batches above it stay held, and lower
ones are delivered as usual. When it times out, reports.log says that the batch just above it is
`too far ahead`, once in each run.

- **If that batch is a stray,** `discard` it. Don't leave it: once the real numbers come within
  `--max-skip` of it, a quiet spell is enough for those in between to be skipped.
- **If the hub really has jumped,** restart with a larger `--max-skip`, of at least the gap's size.
  The gap is skipped after another whole timeout.

## Rotated batches

If the hub rotates `batch-7.dat` to `batch-7.dat.1`, run with `--rotated .1`. Otherwise a batch that's
rotated while the collector is down is skipped as missing. A file whose name is a final name followed
by exactly that ending is then that batch too, at a start and while the collector runs. It's
delivered in its turn, or set aside if that has passed. The ending can't be empty or have a slash.

- Rotating a batch that's held or delivered changes nothing, and doesn't put a skip off.
- If a start finds a new batch under both names, the file with the final name is delivered. The other
  is set aside if its bytes differ.
- A name that's a final name as it stands keeps that meaning. With `--suffix '' --rotated 1`,
  `batch-21` is batch 21, so an ending like that finds nothing.

The option isn't saved, so it can be added or dropped at any start. When it's added, rotated batches
that were skipped earlier are set aside. Those that were delivered are checked by their hashes.

## The state folder

Besides `reports.log` and `aside/`, it has `state.json`, which says how far the sequence has got, and
a copy of each waiting batch in `queue/`. `presence` is for `status`, and each `request-` file is a
decision that's waiting.

`sent/` has a hash of each delivered batch. One is forgotten only when the spool is listed without its
number, and that's more than 10,000 below the next. If a start finds a file with a delivered number
and other bytes, as when the hub has begun its numbers again, it's set aside as having
`arrived again`. If there's no hash, it's set aside too, and its report says `can't be checked`.
A start goes by a file's bytes, and not by its time.

**Don't remove `lock`.** It's never stale, since it counts only while a process holds it. If it or the
state folder is removed or replaced, the collector starts no further command. It lets a running one
finish, says why, and exits with 1, within a minute if it's idle. The folder itself is locked too, so
without `lock` a second collector or a decision still waits for it. If the folder has gone, the
command's end isn't recorded, and its batch is in doubt.

## What's proved, and what's tested

The compiler has proved these rules of the code.

- **Billing gets each batch at most once, and in increasing order, even across restarts.** The rules
  of one run are proved of the code. That they're enough for any series of runs and crashes is proved
  of a small model, src/restarts.stet, which is matched to them by hand. It assumes that checks, exit
  codes and the operator tell the truth, that the disk keeps a finished save and nothing else changes
  `state.json`, and that the locks keep runs and their commands apart. Limits says when they don't.
- **A batch counts as delivered only if its command succeeded, or a check or the operator said so.**
  Its copy is kept until then, unless a decision moves it to `aside/`. What has become of a number
  never changes, and a batch that was delivered, skipped or rejected isn't sent.
- **A batch is sent again only if a check or the operator says `undelivered`,** or, with no check, if
  its exit code promises that billing has nothing or Linux's error shows that it never started.
- **A run starts no command until its last one has been found to leave nothing running,** and `lock`
  and the state folder have been found in place. Telling leftovers from other processes is only tested.
- **A gap is skipped only after its whole timeout and a fresh look at the spool,** and never if it's
  larger than `--max-skip`, or has a batch that's known to have arrived. Nothing more is sent until
  it's been reported. Finding what has arrived, and noting when, are only tested.
- **A batch is copied only from a file with its final name, or that name and the `--rotated` ending,**
  and not if Linux has just said that the file is open for writing. It's queued and sent under the
  number in that name. A late batch, or a file whose hash was discarded under that number,
  is never queued.
- **The first time that a run reads a name, it passes over the file only if it takes it for an old
  one.** Either its hash matches one that's kept for its number, or its turn has passed and the run has
  dealt with it under another name. Recognizing those is only tested. A batch is hashed before it's
  sent, and no hash is forgotten while its number is within 10,000 of the next.
- **A decision does just what was asked, and only to a batch that it applies to.** It's answered as
  done, and sending goes on, only once any copy has been moved and it's been reported. The move
  replaces nothing in `aside/`. `undelivered` never applies to an attempt that was seen to be running
  when it was given, or that began later. Carrying a request, finding its copy, seeing an attempt and
  what a crash leaves of a move are only tested.
- **`status` changes no file.** What it prints, and that it learns of every stall, are only tested.

The program checks on every call that one command runs at a time, that FILE is an absolute path, that
a command's result is about the next batch, and that a batch that has been tried isn't skipped.

Everything else is only tested. That includes:

- that things happen at all, so that batches are found, copied in time, delivered, retried and set
  aside, decisions are acted on at once, and the collector stops when it should
- that a report really reaches reports.log, and what it says
- that copies have the right bytes and outlast a power cut, and the hashing and comparing of files
- what a start makes of the files that it finds, and following a batch through its rotation
- reading the options, a name's digits and a check's output, building a command's arguments, and that
  the locks really keep a second collector out

The tests run the whole program through simulated kills, power cuts and disk faults, and compare it
with a plain model. The scripts in test/ run the built program with real renames, signals and locks.
Run them all with `stet test --scripts`, and the proofs with `stet prove`.

## Limits

These can lead to a batch being billed twice.

- **A batch can be billed twice if the collector and its `stet-exec` process get SIGKILL together,**
  and the import is a subprocess that has closed descriptors 3 and 4, which are the locks. Python and
  sudo close them. The import may then reach billing beside a retry. So spare `stet-exec`, or else
  run under systemd, which ends the whole service before a restart.
- **Batches can be billed twice if the state folder is replaced.** An old copy, or a new folder,
  doesn't know of what's been sent since, and sends it again if it's still in the spool or the queue.
  Even a fresh copy has locks of its own, so a collector or a decision on it doesn't wait for a
  command that the old collector is still running. Stop the collector before you copy or move it.
- **Only `lock` keeps out a collector on another machine** that shares the disk. So removing it lets
  the two run together.
- **A start sets aside even the delivered file itself if its hash has been forgotten.** That takes a
  number more than 10,000 below the next, or an earlier release. So ask billing before you import one
  that `can't be checked`.
- **If `aside/1` is removed and `aside/1.2` stays, a restart can set the latter's bytes aside again.**

These can lead to a batch being missed.

- **During a burst of arrivals, a batch that comes just after its timeout may be skipped,** though
  it's in the spool. It's then set aside.
- **Nothing is collected while a skip's report or the state file can't be saved,** or while a large
  batch is being copied or hashed. A start hashes every delivered batch that's still in the spool. A
  batch that's rotated away meanwhile is missed.
- **Nothing is collected while a stop waits for its command,** and a second Ctrl-C leaves that batch
  in doubt. `status` may say `stalled` for a moment during a stop.
- **A replacement file with the old one's inode, size and time is noticed only at the next start.**
- **If held batches fill the disk, the one that they wait for can't be copied.** Nothing moves until
  someone makes room, or the hub rotates it away and it's skipped.

These can hold billing up.

- **A backlog with thousands of gaps takes minutes,** even though they time out together.
- **A batch that's renamed before it's closed can wait a whole `--retry-delay`.**
- **A command that can't start because its program is being overwritten leaves its batch in doubt.**
- **Anyone who may read the state folder can lock it,** as `flock state …` does, and so keep a
  collector from starting.

These concern the rest of the machine.

- **A process that no command started can be taken for a command's leftover.** After
  `./hub & exec spool-collector run …`, a hub that goes into the background becomes the collector's
  child. It's spared, unless that happens during a command that doesn't exit by itself, or that
  leaves something running. Every process that became the collector's child during such a command is
  killed, and the log says `killed process N`. One that can't be killed is waited for. Leave out the
  `exec` to rule this out.
- **`tail -f` loses reports.log,** since some reports replace the file.
- **Copies don't keep a batch's permissions,** so their privacy rests on the state folder's mode or
  the umask.

## Earlier releases

A state folder that an earlier release made still opens. Keep these in mind when you upgrade.

- **Don't remove `lock` during an upgrade.** Only that keeps out an earlier release's collector.
- **A collector from before there was `status` can't be seen or steered.** It shows as `stopped`, and
  decisions wait for it to end. That release can't open a folder after a decision, or while a batch
  that has been retried is still next.
- **The first start on a folder from before there were hashes trusts the files that it finds,** and the
  release that made the folder can't open it afterwards. If that start can't read a delivered file, it
  logs that, and only that run knows the file by its size and time. It hashes the file once it can. If
  it never can, the next start sets the file aside as one that `can't be checked`. If it can't even
  look the file up, the start fails.
- **An earlier release forgot a hash as soon as the spool was listed without its number.** So the first
  start with `--rotated` on its folder may set aside many delivered files that `can't be checked`.
- **An earlier release recorded a timeout or a crash as a plain failure.** With no `--check`, a retry
  that it left pending still happens.
