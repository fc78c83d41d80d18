# What the scripts here share. Each runs in an empty folder, where the hub writes to spool/, the
# collector has state/ and logs to `log`, and the script's own ./import adds to `billed`.
set -eE

# A script that tries several cases names the present one in `trying`.
report_failure() {
  echo "failed at line ${BASH_LINENO[-2]}${trying:+, $trying}"
  tail -n 50 log
} >&2
trap report_failure ERR

# A script that starts anything else sets a trap of its own, which calls this too.
kill_all() { kill -KILL $collector "$@" 2>/dev/null || true; }
trap kill_all EXIT

# Tries a command until it succeeds, for about `patience` seconds.
patience=30
await() {
  for _ in $(seq $((patience * 20))); do "$@" && return; sleep 0.05; done
  echo "never: $*"
  false
}

# Writes each batch under a temporary name, and renames it.
hub() {
  local n
  for n; do echo "readings $n" > spool/part; mv spool/part "spool/batch-$n.dat"; done
}

# Makes ./ask, a check that answers by what's in `billed`, and leaves a file `asked`.
make_check() {
  cat > ask <<'ASK'
#!/bin/sh
touch asked
if grep -qx "$1" billed; then echo delivered; else echo undelivered; fi
ASK
  chmod +x ask
}

run=("$PROGRAM" run --spool spool --state state --deliver ./import)

# Starts a collector with these further options and a new log, and waits until it's watching.
start() {
  rm -f log
  "${run[@]}" "$@" 2> log &
  collector=$!
  await logged watching
}

stop() { kill -TERM $collector; wait $collector; }
crash() { kill -KILL $collector; wait $collector 2>/dev/null || true; }

# The command's parent would end all that the command started, so this kills it too. ./import has to
# have put its number in `supervisor`. The collector is paused first, so that it sees none of this.
crash_with_supervisor() {
  kill -STOP $collector
  kill -KILL "$(cat supervisor)" $collector
  wait $collector 2>/dev/null || true
}

# Whether the rest of the arguments, as a command, exit with the first.
exits() {
  local code=0
  "${@:2}" || code=$?
  [ $code = "$1" ]
}

logged() { grep -qs "$1" log; }
billed() { [ "$(xargs < billed)" = "$*" ]; }
ran() { [ "$(xargs < commands)" = "$*" ]; }

# Whether `status` has this exit code and these lines, as in `says 0 "running/2 awaited/none"`.
says() {
  local code=0 lines
  lines=$("$PROGRAM" status --state state) || code=$?
  [ $code = "$1" ] && [ "$(cut -d' ' -f2- <<< "$lines" | paste -sd/)" = "$2" ]
}
