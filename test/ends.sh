#!/bin/bash
# Only the first command fails, in each of the ways that a real one can.
. "$(dirname "$0")/helpers.bash"

mkdir spool
hub 1 2
cat > import <<'END'
#!/bin/sh
echo "$2" >> commands
[ "$(wc -l < commands)" = 1 ] || exit 0
ulimit -c 0
. ./end
END
printf '#!/bin/sh\necho delivered\n' > ask
chmod +x import ask

# Runs a new collector until it logs the first argument, and then for several retry delays.
run_until() {
  trying="after: $end"
  rm -rf state commands
  echo "$end" > end
  start --retry-delay 50ms "${@:2}"
  await logged "$1"
  sleep 0.3
  stop
}

for end in 'exit 129' 'exit 143' 'exit 192' 'kill -PIPE $$' 'kill -SEGV $$'; do
  run_until "deliveries are on hold"
  ran 1
  [ "$(wc -l < state/reports.log)" = 1 ]
  grep -q "batch 1 is in doubt" state/reports.log
done

for end in 'exit 1' 'exit 128' 'exit 193' 'exit 255'; do
  run_until "batch 2 was delivered"
  ran 1 1 2
  test ! -e state/reports.log
done

end='exit 143'
run_until "batch 2 was delivered" --check ./ask
ran 1 2
test ! -e state/reports.log
