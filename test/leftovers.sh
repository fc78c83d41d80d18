#!/bin/bash
# A command's processes can outlive the parent that's meant to end them. If one were still on its
# way to billing, the check would say `undelivered`, and the batch would be sent twice.
set -e
trap 'touch release; kill -KILL $collector 2>/dev/null || true' EXIT
trap 'echo "failed at line $LINENO"; cat log' ERR

mkdir spool
touch billed
echo readings > spool/batch-1.dat
cat > slow-import <<'END'
#!/bin/sh
echo $$ > importer
for _ in $(seq 1200); do [ -e release ] && break; sleep 0.05; done
echo "$1" >> billed
END
cat > import <<'END'
#!/bin/sh
if [ -e supervisor ]; then echo "$2" >> billed; exit; fi
echo $PPID > supervisor
# It's as far out of reach as it can be: in its own session, below another shell, and with no lock.
setsid sh -c './slow-import "$0"; exit' "$2" 3>&- &
wait
END
cat > ask <<'END'
#!/bin/sh
if grep -qx "$1" billed; then echo delivered; else echo undelivered; fi
END
chmod +x slow-import import ask

await() { for _ in $(seq 600); do "$@" && return; sleep 0.05; done; echo "never: $*"; false; }

"$PROGRAM" run --spool spool --state state --deliver ./import --check ./ask --retry-delay 100ms \
  2> >(cat > log) &  # This `cat` is the collector's child too, and has to be spared.
collector=$!
await test -s importer
kill -KILL "$(cat supervisor)"
await grep -qs "batch 1 was delivered" log
test ! -e "/proc/$(cat importer)"
grep -q "killed process $(cat importer)," log
touch release
kill -TERM $collector
wait $collector
[ "$(cat billed)" = 1 ]
