#!/bin/bash
# A program that isn't executable has certainly not reached billing, so it's retried with no check.
. "$(dirname "$0")/helpers.bash"

mkdir spool
printf '#!/bin/sh\necho "$2" >> billed\n' > import
start --retry-delay 1s
hub 1
await says 3 "running/1 failing/none"
chmod +x import
await says 0 "running/2 awaited/none"
stop
billed 1
test ! -e state/reports.log
