# spool-collector

Watches a folder where a hub writes numbered batch files, and runs a delivery command for each
batch, once and in order. It holds later batches for a missing one until a timeout, and then skips
and reports the gap. It runs on Linux, and can be restarted at any time.

Build it with `stet release -o out/spool-collector`, and try it:

```sh
mkdir spool
printf '#!/bin/sh\ncat "$1" >> billed\n' > import && chmod +x import
out/spool-collector run --spool spool --state state --deliver ./import --gap-timeout 1s &

for n in 2 1 4; do echo "readings $n" > spool/tmp && mv spool/tmp spool/batch-$n.dat; done
sleep 2
cat billed state/reports.log   # 1, 2 and 4 were delivered, and 3 was skipped
kill $!
```

| Option | Default | |
|-|-|-|
| `--spool FOLDER` | | The hub's folder, which is only read |
| `--state FOLDER` | | The collector's own folder. Keep it out of the hub's reach |
| `--deliver PROGRAM` | | Run as `PROGRAM FILE NUMBER`, and exits with 0 once billing has the batch. It mustn't change or remove FILE |
| `--check PROGRAM` | none | Run as `PROGRAM NUMBER`, and prints `delivered` or `undelivered` (see below) |
| `--prefix`, `--suffix` | `batch-`, `.dat` | What surrounds the number in a batch's final name |
| `--first N` | 1 | Where the sequence begins, if the state folder is new |
| `--gap-timeout TIME` | 10m | How long to hold later batches for a missing one |
| `--timeout TIME` | 5m | The time limit for a command |
| `--retry-delay TIME` | 10s | The wait after a failure |

The state folder has `state.json`, a copy of each waiting batch in `queue/`, late batches in
`aside/`, and `reports.log`, which lists what was skipped, set aside or settled.

## Stopping, and batches in doubt

SIGTERM, SIGINT and SIGHUP let a running command finish, and record its result. Under systemd, set
`KillMode=mixed` and a `TimeoutStopSec` above `--timeout`, so that the command isn't killed.

If SIGKILL or a power cut comes while a command runs, only billing knows whether it got the batch.
The batch is then *in doubt*. Deliveries stop, and collecting goes on, until one of these ends it:

- **A check.** With `--check`, the collector asks billing by itself, both then and before every
  retry. The check has to go by what billing has committed. Unless it prints one of the two words
  and exits with 0, it's asked again. Use one if you can: without it, a command that fails or times
  out is simply run again, so it has to leave nothing in billing.
- **The operator.** Stop the collector, give the answer, `delivered` or `undelivered`, and start it
  again. This also gets past a batch that keeps failing, once you've imported it by hand.

      out/spool-collector settle 5 delivered --state state

## What's proved, and what's tested

Proved:
- Within a run, no batch is sent once it or a later one has been recorded as delivered, or skipped.
- A batch is sent only after saving that it's the next, and that billing may have it.
- A running collector records a delivery only when the verdict on that batch is `delivered`. The
  rule for a delivery command gives that verdict only for an exit with 0. Passing it the command's
  status, and reading a check's answer, are only tested.
- Only a gap that the timer gives is skipped. The timer gives one only after the whole timeout, and
  never with a batch in it that's known to have arrived. Finding what has arrived, and giving the
  timer the right time and timeout, are only tested.
- A skip is marked as reported only after a report has been written. What it says is only tested.
- A late batch that's read is set aside, and isn't queued.

Checked on every call: a batch in doubt isn't sent, and a batch that has been tried isn't skipped.

Only tested: that these rules hold across restarts, that only finished files are read, that rotation
loses nothing, and that retries happen. The tests run the whole program through simulated kills,
power cuts and disk faults, compare it with a plain model, and run the built program with real
renames and signals.
