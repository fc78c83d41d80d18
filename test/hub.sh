#!/bin/bash
# A hub that shares a script with the collector passes to it on going into the background, just as
# a command's leftovers may. Only the leftovers are to be killed.
. "$(dirname "$0")/helpers.bash"
trap 'touch quit; kill_all' EXIT

# Like many daemons, it ends up in a group whose leader has exited.
cat > daemon <<'END'
#!/bin/sh
for _ in $(seq 600); do eval "$1" && break; sleep 0.05; done
setsid sh -c './writer & sleep 0.1; touch detached' &
END
cat > writer <<'END'
#!/bin/sh
sleep 0.5
for n in 1 2 3 4 5 6; do
  [ -e "spool/batch-$n.dat" ] && continue
  echo "readings $n" > spool/part
  mv spool/part "spool/batch-$n.dat"
  sleep 0.3
done
for _ in $(seq 600); do [ -e quit ] && break; sleep 0.05; done
touch finished
END
cat > import <<'END'
#!/bin/sh
touch sending
[ -e leftover ] && [ -e "/proc/$(cat leftover)" ] && touch overlap
if [ -e detached ]; then
  setsid sleep 100 &
  echo $! > leftover
fi
for _ in $(seq 600); do [ -e detached ] && break; sleep 0.05; done
sleep 0.1
echo "$2" >> billed
END
chmod +x daemon writer import

# It goes into the background while the collector is idle, and then during a delivery.
for cue in 'grep -qs watching log' 'test -e sending'; do
  trying="with a hub that waits for: $cue"
  rm -rf spool state log billed sending detached leftover quit finished
  mkdir spool
  if [ "$cue" = 'test -e sending' ]; then hub 1; fi
  sh -c './daemon "$0" & exec "$@"' "$cue" "${run[@]}" 2> log &
  collector=$!
  await logged "batch 6 was delivered"
  stop
  billed 1 2 3 4 5 6
  test ! -e overlap -a ! -e "/proc/$(cat leftover)"
  touch quit
  await test -e finished
done
