#!/bin/bash
# Only the first command fails, in each of the ways that a real one can.
set -e
trap 'kill -KILL $collector 2>/dev/null || true' EXIT
trap 'echo "failed at line $LINENO, after: $end"; cat log' ERR

mkdir spool
for n in 1 2; do echo "readings $n" > spool/batch-$n.dat; done
cat > import <<'END'
#!/bin/sh
echo "$2" >> commands
[ "$(wc -l < commands)" = 1 ] || exit 0
ulimit -c 0
. ./end
END
printf '#!/bin/sh\necho delivered\n' > ask
chmod +x import ask

await() { for _ in $(seq 600); do "$@" && return; sleep 0.05; done; echo "never: $*"; false; }

# Runs a new collector until it logs the first argument, and then for several retry delays.
run_until() {
  rm -rf state commands log
  echo "$end" > end
  "$PROGRAM" run --spool spool --state state --deliver ./import --retry-delay 50ms "${@:2}" 2> log &
  collector=$!
  await grep -qs "$1" log
  sleep 0.3
  kill -TERM $collector
  wait $collector
}

for end in 'exit 129' 'exit 143' 'exit 192' 'kill -PIPE $$' 'kill -SEGV $$'; do
  run_until "deliveries are on hold"
  [ "$(xargs < commands)" = 1 ]
  [ "$(wc -l < state/reports.log)" = 1 ]
  grep -q "batch 1 is in doubt" state/reports.log
done

for end in 'exit 1' 'exit 128' 'exit 193' 'exit 255'; do
  run_until "batch 2 was delivered"
  [ "$(xargs < commands)" = "1 1 2" ]
  test ! -e state/reports.log
done

end='exit 143'
run_until "batch 2 was delivered" --check ./ask
[ "$(xargs < commands)" = "1 2" ]
test ! -e state/reports.log
