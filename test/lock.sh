#!/bin/bash
# A command that outlives its collector keeps the next one out. Otherwise the check would say that
# billing doesn't have a batch that's still on its way there, and the batch would be sent twice.
set -e
trap 'touch release; kill -KILL $collector 2>/dev/null || true' EXIT
trap 'echo "failed at line $LINENO"; cat log' ERR

mkdir spool
touch billed
echo readings > spool/batch-1.dat
cat > import <<'END'
#!/bin/sh
(
  for _ in $(seq 1200); do [ -e release ] && break; sleep 0.05; done
  echo "$2" >> billed
) &
echo $PPID > supervisor
wait
END
cat > ask <<'END'
#!/bin/sh
touch asked
if grep -qx "$1" billed; then echo delivered; else echo undelivered; fi
END
chmod +x import ask

run=("$PROGRAM" run --spool spool --state state --deliver ./import --check ./ask)
await() { for _ in $(seq 600); do "$@" && return; sleep 0.05; done; echo "never: $*"; false; }
refused() {
  status=0
  timeout -s KILL 20 "${@:2}" 2> log || status=$?
  [ $status = 1 ] && grep -q "$1" log
}

# The command's parent would end all that the command started, so it's killed with the collector.
# The collector is paused first, so that it sees none of this.
"${run[@]}" 2> log &
collector=$!
await test -s supervisor
kill -STOP $collector
kill -KILL "$(cat supervisor)" $collector
wait $collector 2>/dev/null || true

refused "another collector" "${run[@]}"
refused "still running" "$PROGRAM" settle 1 undelivered --state state
test ! -e asked

# Nor does it help to remove a lock that looks stale.
rm state/lock
refused "still running" "$PROGRAM" settle 1 undelivered --state state
refused "another collector" "${run[@]}"
test ! -e asked

touch release
await test -s billed
"${run[@]}" 2> log &
collector=$!
await grep -q "batch 1 was delivered, according to the check" log
kill -TERM $collector
wait $collector
[ "$(cat billed)" = 1 ]
