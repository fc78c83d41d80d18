#!/bin/bash
# Runs the built program with real renames, commands and signals.
. "$(dirname "$0")/helpers.bash"
run+=(--retry-delay 100ms)

mkdir spool
touch billed
cat > import <<'END'
#!/bin/sh
if [ -e stuck ]; then sleep 30 & echo $! > helper; wait; fi
if [ -e down ]; then exit 1; fi
[ "$(cat "$1")" = "readings $2" ] && echo "$2" >> billed
while [ -e slow ]; do sleep 0.05; done
END
chmod +x import
make_check

# Batches are held for a missing one, even once they've been rotated away.
start
echo "read" > spool/batch-1.dat.tmp
hub 3 2
await test -e state/queue/2
rm spool/batch-[23].dat
billed
hub 1
await billed 1 2 3
stop

# A gap is skipped, and its batch is set aside when it comes.
start --gap-timeout 300ms
hub 5
await billed 1 2 3 5
grep -q "skipped batch 4," state/reports.log
hub 4
await test -e state/aside/4
stop

# A command that hangs is stopped with all that it started, which leaves a doubt.
touch stuck down
start --timeout 500ms
hub 6 7
await logged "timed out"
helper=$(cat helper)
rm stuck
await logged "deliveries are on hold"
test ! -e "/proc/$helper"
stop
"$PROGRAM" settle 6 undelivered --state state

# One that fails is retried.
start
await logged "will be retried: the command exited with 1"
stop
billed 1 2 3 5
rm down

# SIGTERM lets the command finish, and starts no other.
touch slow
start
await billed 1 2 3 5 6
kill -TERM $collector
await logged stopping
rm slow
wait $collector
logged "batch 6 was delivered"
billed 1 2 3 5 6

# SIGKILL during a command leaves a doubt, which the operator or a check ends.
touch slow
start
await billed 1 2 3 5 6 7
crash
hub 8
start
await logged "batch 7 is in doubt"
stop
"$PROGRAM" settle 7 delivered --state state
start
await billed 1 2 3 5 6 7 8
crash
rm slow
hub 9
start --check ./ask
await billed 1 2 3 5 6 7 8 9

# A batch isn't read while it's open for writing, and a named pipe isn't read at all.
mkfifo spool/pipe
mv spool/pipe spool/batch-11.dat
await logged "isn't a regular file"
exec 3> spool/part
printf "read" >&3
mv spool/part spool/batch-10.dat
await logged "can't be collected yet"
echo "ings 10" >&3
exec 3>&-
await billed 1 2 3 5 6 7 8 9 10

# Losing the spool is an error.
mv spool gone
exits 1 wait $collector
