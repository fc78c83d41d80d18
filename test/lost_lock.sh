#!/bin/bash
# Takes `lock`, and then the state folder, away from a collector that's running.
. "$(dirname "$0")/helpers.bash"
trap 'touch release; kill_all $first $second' EXIT

mkdir spool
touch billed commands
cat > import <<'END'
#!/bin/sh
echo "$2" >> commands
for _ in $(seq 1200); do [ -e release ] && break; sleep 0.05; done
echo "$2" >> billed
END
chmod +x import
make_check

fails() {
  await test ! -e "/proc/$1"
  exits 1 wait "$1" && logged "$2 was removed or replaced"
}

# A second collector waits for the first one's command.
hub 1
"${run[@]}" --check ./ask 2>> log &
first=$!
await ran 1
rm state/lock
"${run[@]}" --check ./ask 2>> log &
second=$!
sleep 0.5
ran 1
touch release
fails $first lock
hub 2
await logged "batch 2 was delivered"

cp -a state copy
mv state moved
mv copy state
hub 3
fails $second folder
ran 1 2

start --check ./ask
await logged "batch 3 was delivered"
stop
billed 1 2 3
test ! -e state/reports.log
