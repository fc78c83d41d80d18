#!/bin/bash
# Takes `lock`, and then the state folder, away from a collector that's running.
set -e
trap 'touch release; kill -KILL $first $second 2>/dev/null || true' EXIT
trap 'echo "failed at line $LINENO"; cat log' ERR

mkdir spool
touch billed commands
cat > import <<'END'
#!/bin/sh
echo "$2" >> commands
for _ in $(seq 1200); do [ -e release ] && break; sleep 0.05; done
echo "$2" >> billed
END
cat > ask <<'END'
#!/bin/sh
if grep -qx "$1" billed; then echo delivered; else echo undelivered; fi
END
chmod +x import ask

run=("$PROGRAM" run --spool spool --state state --deliver ./import --check ./ask)
hub() { echo "readings $1" > spool/part; mv spool/part "spool/batch-$1.dat"; }
await() { for _ in $(seq 600); do "$@" && return; sleep 0.05; done; echo "never: $*"; false; }
ran() { [ "$(xargs < commands)" = "$*" ]; }
fails() {
  await test ! -e "/proc/$1"
  status=0
  wait "$1" || status=$?
  [ $status = 1 ] && grep -q "$2 was removed or replaced" log
}

# A second collector waits for the first one's command.
hub 1
"${run[@]}" 2>> log &
first=$!
await ran 1
rm state/lock
"${run[@]}" 2>> log &
second=$!
sleep 0.5
ran 1
touch release
fails $first lock
hub 2
await grep -q "batch 2 was delivered" log

cp -a state copy
mv state moved
mv copy state
hub 3
fails $second folder
ran 1 2

"${run[@]}" 2>> log &
first=$!
await grep -q "batch 3 was delivered" log
kill -TERM $first
wait $first
[ "$(xargs < billed)" = "1 2 3" ]
test ! -e state/reports.log
