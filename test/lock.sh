#!/bin/bash
# A command that outlives its collector keeps the next one out. Otherwise the check would say that
# billing doesn't have a batch that's still on its way there, and the batch would be sent twice.
. "$(dirname "$0")/helpers.bash"
trap 'touch release; kill_all' EXIT

mkdir spool
touch billed
echo readings > spool/batch-1.dat
cat > import <<'END'
#!/bin/sh
(
  for _ in $(seq 1200); do [ -e release ] && break; sleep 0.05; done
  echo "$2" >> billed
) &
echo $PPID > supervisor
wait
END
chmod +x import
make_check

refused() { exits 1 timeout -s KILL 20 "${@:2}" 2> log && logged "$1"; }

start --check ./ask
await test -s supervisor
crash_with_supervisor

refused "another collector" "${run[@]}" --check ./ask
refused "still running" "$PROGRAM" settle 1 undelivered --state state
test ! -e asked

# Nor does it help to remove a lock that looks stale.
rm state/lock
refused "still running" "$PROGRAM" settle 1 undelivered --state state
refused "another collector" "${run[@]}" --check ./ask
test ! -e asked

touch release
await test -s billed
start --check ./ask
await logged "batch 1 was delivered, according to the check"
stop
billed 1
