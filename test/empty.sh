#!/bin/bash
# An empty file is a batch like any other, and a start tells it from one with readings.
. "$(dirname "$0")/helpers.bash"

mkdir spool
touch spool/batch-1.dat
printf '#!/bin/sh\n[ -f "$1" ] && [ ! -s "$1" ] && echo "$2" >> billed\n' > import
chmod +x import
start
await logged "batch 1 was delivered"
stop

# A start has read batch 1's file by the time that it has copied a later one.
hub 3
start
await test -e state/queue/3
stop
test ! -e state/reports.log

printf A > spool/part
mv spool/part spool/batch-1.dat
start
await test -e state/aside/1
stop
billed 1
[ "$(cat state/aside/1)" = A ]
[ "$(cut -d' ' -f2- state/reports.log)" = \
  "batch 1 arrived again after it was delivered, and is set aside as state/aside/1" ]
