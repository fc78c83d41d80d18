#!/bin/bash
# Status and decisions, with real locks, watches and signals.
. "$(dirname "$0")/helpers.bash"
trap 'echo 1 > release; kill_all $waiting' EXIT

# A socket's path couldn't be this long, and the watch has to follow the link.
long=$(printf 'x%.0s' $(seq 200))
mkdir spool "$long"
ln -s "$long" state

# A command runs until there's a file "release", and exits with the code in it. It does that in a
# subprocess, which lives on when the command's parent is killed.
cat > import <<'END'
#!/bin/sh
echo $PPID > supervisor
echo "$2" >> commands
(
  for _ in $(seq 1200); do [ -s release ] && break; sleep 0.05; done
  code=$(cat release)
  rm release
  exit "$code"
) &
wait $!
END
chmod +x import

decide() { timeout -s KILL 20 "$PROGRAM" "$@" --state state 2>> log; }
begin() {
  rm -f said
  "$PROGRAM" "$@" --state state 2> said &
  waiting=$!
  await grep -qs waiting said
}

touch commands
hub 1 2 3 4 900000
start --retry-delay 1ms
await ran 1
says 0 "running/1 sending/2-4 900000"
exits 1 decide settle 1 undelivered
decide discard 900000
cmp spool/batch-900000.dat state/aside/900000

# A reject that's killed is dropped, and one that waits is judged before the retry.
begin reject 1
kill -KILL $waiting
wait $waiting 2>/dev/null || true
echo 1 > release
await ran 1 1
says 3 "running/1 resending/2-4"
begin reject 1
echo 1 > release
wait $waiting
await ran 1 1 2

echo 143 > release
await says 3 "running/2 in doubt/3-4"
decide settle 2 delivered
await ran 1 1 2 3

# A command that outlives its collector is still waited for.
crash_with_supervisor
says 3 "stopped/3 in doubt/4"
exits 1 decide settle 3 undelivered
begin reject 3
echo 0 > release
wait $waiting
says 3 "stopped/4 ready/none"

start --retry-delay 1h
echo 1 > release
await says 3 "running/4 failing/none"
decide settle 4 undelivered
await ran 1 1 2 3 4 4
echo 0 > release
await says 0 "running/5 awaited/none"
stop

cut -d' ' -f2- state/reports.log | diff - <(cat <<'END'
the operator discarded batch 900000, which is set aside as state/aside/900000
the operator rejected batch 1, which is set aside as state/aside/1
batch 2 is in doubt, so deliveries are on hold until it's settled
the operator settled batch 2 as delivered
the operator rejected batch 3, which is set aside as state/aside/3 (billing may have it)
the operator settled batch 4 as undelivered
END
)
[ "$(ls state/ | xargs)" = "aside lock presence queue reports.log sent state.json" ]
