#!/bin/bash
# Monitoring hears of a batch that's left open, and of a report that can't be written.
. "$(dirname "$0")/helpers.bash"

mkdir spool
printf '#!/bin/sh\necho "$2" >> billed\n' > import
chmod +x import
start --gap-timeout 500ms --retry-delay 20ms

exec 3> spool/part
mv spool/part spool/batch-1.dat
await says 3 "running/1 stalled/none"
for _ in $(seq 100); do says 3 "running/1 stalled/none"; done  # Not even during a retry.
exec 3>&-
await says 0 "running/2 awaited/none"

mkdir state/reports.log
touch spool/part
mv spool/part spool/batch-3.dat
await says 3 "running/3 stalled/none"
for _ in $(seq 100); do says 3 "running/3 stalled/none"; done
rmdir state/reports.log
await says 0 "running/4 awaited/none"
grep -q "skipped batch 2," state/reports.log
billed 1 3
