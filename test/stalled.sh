#!/bin/bash
# Monitoring hears of a batch that's left open, and of a report that can't be written.
set -e
trap 'kill -KILL $collector 2>/dev/null || true' EXIT
trap 'echo "failed at line $LINENO"; tail log' ERR

await() { for _ in $(seq 600); do "$@" && return; sleep 0.05; done; echo "never: $*"; false; }
says() {
  code=0
  lines=$("$PROGRAM" status --state state) || code=$?
  [ "$code $(cut -d' ' -f2- <<< "$lines" | paste -sd/)" = "$1" ]
}

mkdir spool
printf '#!/bin/sh\necho "$2" >> billed\n' > import
chmod +x import
"$PROGRAM" run --spool spool --state state --deliver ./import --gap-timeout 500ms \
  --retry-delay 20ms 2> log &
collector=$!
await grep -qs watching log

exec 3> spool/part
mv spool/part spool/batch-1.dat
await says "3 running/1 stalled/none"
for _ in $(seq 100); do says "3 running/1 stalled/none"; done  # Not even during a retry.
exec 3>&-
await says "0 running/2 awaited/none"

mkdir state/reports.log
touch spool/part
mv spool/part spool/batch-3.dat
await says "3 running/3 stalled/none"
for _ in $(seq 100); do says "3 running/3 stalled/none"; done
rmdir state/reports.log
await says "0 running/4 awaited/none"
grep -q "skipped batch 2," state/reports.log
[ "$(xargs < billed)" = "1 3" ]
