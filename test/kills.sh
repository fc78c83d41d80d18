#!/bin/bash
# Kills the collector again and again while a hub writes, and then gives it one large batch.
. "$(dirname "$0")/helpers.bash"
trap 'kill_all $writer' EXIT

count=300
mkdir spool
touch billed
cat > import <<'END'
#!/bin/sh
cmp -s "$1" "spool/batch-$2.dat" && echo "$2" >> billed
END
chmod +x import
make_check

# Unlike `start`, this doesn't wait, so a kill may come at any moment of a start.
launch() {
  "${run[@]}" --check ./ask 2>> log &
  collector=$!
}

hub $(seq $count | shuf --random-source=<(yes)) &
writer=$!

for round in $(seq 40); do
  launch
  sleep "0.0$((round % 9 + 1))"
  crash
done

wait $writer
writer=
launch
head -c 100M /dev/urandom > spool/part
mv spool/part "spool/batch-$((count + 1)).dat"
patience=90
await logged "batch $((count + 1)) was delivered"
stop
seq $((count + 1)) | cmp - billed
[ -z "$(ls -A state/queue)$(ls -A state/aside)" ]
