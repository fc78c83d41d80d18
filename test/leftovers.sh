#!/bin/bash
# A command's processes can outlive the parent that's meant to end them. If one were still on its
# way to billing, the check would say `undelivered`, and the batch would be sent twice.
. "$(dirname "$0")/helpers.bash"
trap 'touch release; kill_all' EXIT

mkdir spool
touch billed
echo readings > spool/batch-1.dat
cat > slow-import <<'END'
#!/bin/sh
echo $$ > importer
for _ in $(seq 1200); do [ -e release ] && break; sleep 0.05; done
echo "$1" >> billed
END
cat > import <<'END'
#!/bin/sh
if [ -e supervisor ]; then echo "$2" >> billed; exit; fi
echo $PPID > supervisor
# It's as far out of reach as it can be: in its own session, below another shell, and with no lock.
setsid sh -c './slow-import "$0"; exit' "$2" 3>&- 4>&- &
wait
END
chmod +x slow-import import
make_check

# This `cat` is the collector's child too, and has to be spared.
"${run[@]}" --check ./ask --retry-delay 100ms 2> >(cat > log) &
collector=$!
await test -s importer
kill -KILL "$(cat supervisor)"
await logged "batch 1 was delivered"
test ! -e "/proc/$(cat importer)"
logged "killed process $(cat importer),"
touch release
stop
billed 1
