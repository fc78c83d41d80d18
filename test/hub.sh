#!/bin/bash
# A hub that shares a script with the collector passes to it on going into the background, just as
# a command's leftovers may. Only the leftovers are to be killed.
set -e
trap 'touch quit; kill -KILL $collector 2>/dev/null || true' EXIT
trap 'echo "failed at line $LINENO, with a hub that waits for: $cue"; cat log' ERR

await() { for _ in $(seq 600); do "$@" && return; sleep 0.05; done; echo "never: $*"; false; }

# Like many daemons, it ends up in a group whose leader has exited.
cat > hub <<'END'
#!/bin/sh
for _ in $(seq 600); do eval "$1" && break; sleep 0.05; done
setsid sh -c './writer & sleep 0.1; touch detached' &
END
cat > writer <<'END'
#!/bin/sh
sleep 0.5
for n in 1 2 3 4 5 6; do
  [ -e "spool/batch-$n.dat" ] && continue
  echo "readings $n" > spool/part
  mv spool/part "spool/batch-$n.dat"
  sleep 0.3
done
for _ in $(seq 600); do [ -e quit ] && break; sleep 0.05; done
touch finished
END
cat > import <<'END'
#!/bin/sh
touch sending
[ -e leftover ] && [ -e "/proc/$(cat leftover)" ] && touch overlap
if [ -e detached ]; then
  setsid sleep 100 &
  echo $! > leftover
fi
for _ in $(seq 600); do [ -e detached ] && break; sleep 0.05; done
sleep 0.1
echo "$2" >> billed
END
chmod +x hub writer import

# It goes into the background while the collector is idle, and then during a delivery.
for cue in 'grep -qs watching log' 'test -e sending'; do
  rm -rf spool state log billed sending detached leftover quit finished
  mkdir spool
  if [ "$cue" = 'test -e sending' ]; then echo "readings 1" > spool/batch-1.dat; fi
  sh -c './hub "$0" & exec "$PROGRAM" run --spool spool --state state --deliver ./import' "$cue" \
    2> log &
  collector=$!
  await grep -qs "batch 6 was delivered" log
  kill -TERM $collector
  wait $collector
  [ "$(xargs < billed)" = "1 2 3 4 5 6" ]
  test ! -e overlap -a ! -e "/proc/$(cat leftover)"
  touch quit
  await test -e finished
done
