#!/bin/bash
# Kills the collector again and again while a hub writes, and then gives it one large batch.
set -e
trap 'kill -KILL $collector $hub 2>/dev/null || true' EXIT
trap 'echo "failed at line $LINENO"; tail log' ERR

count=300
mkdir spool
touch billed
cat > import <<'END'
#!/bin/sh
cmp -s "$1" "spool/batch-$2.dat" && echo "$2" >> billed
END
cat > ask <<'END'
#!/bin/sh
if grep -qx "$1" billed; then echo delivered; else echo undelivered; fi
END
chmod +x import ask

start() {
  "$PROGRAM" run --spool spool --state state --deliver ./import --check ./ask 2>> log &
  collector=$!
}

for n in $(seq $count | shuf --random-source=<(yes)); do
  echo "readings $n" > spool/part
  mv spool/part "spool/batch-$n.dat"
done &
hub=$!

for round in $(seq 40); do
  start
  sleep "0.0$((round % 9 + 1))"
  kill -KILL $collector
  wait $collector 2>/dev/null || true
done

wait $hub
hub=
start
head -c 100M /dev/urandom > spool/part
mv spool/part "spool/batch-$((count + 1)).dat"
for _ in $(seq 900); do
  grep -q "batch $((count + 1)) was delivered" log && break
  sleep 0.1
done

kill -TERM $collector
wait $collector
seq $((count + 1)) | cmp - billed
[ -z "$(ls -A state/queue)$(ls -A state/aside)" ]
