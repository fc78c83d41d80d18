#!/bin/bash
# Linux doesn't always tell a watch that another folder has taken the spool's place. A collector
# that ran on would see no more renames, and would miss batches that are rotated between its scans.
. "$(dirname "$0")/helpers.bash"
patience=20

mkdir -p hub/spool

# A batch that's open for writing makes the collector scan after each retry delay.
exec 3> hub/spool/batch-2.dat
"$PROGRAM" run --spool hub/spool --state state --deliver true --retry-delay 100ms 2> log 3>&- &
collector=$!
await logged "can't be collected yet"

mkdir -p new/spool
ln hub/spool/batch-2.dat new/spool  # So the scans stay frequent, even if one is under way.
kill -STOP $collector
mv hub old
mv new hub
kill -CONT $collector

await logged "the spool folder was moved or removed"
exits 1 wait $collector
