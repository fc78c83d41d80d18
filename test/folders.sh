#!/bin/bash
# A command finds its file from any folder, however --state is spelled.
set -e
trap 'kill -KILL $collector 2>/dev/null || true' EXIT
trap 'echo "failed at line $LINENO, with --state $state"; cat log' ERR

await() { for _ in $(seq 600); do "$@" && return; sleep 0.05; done; echo "never: $*"; false; }

odd=$'odd\t\xff name'
mkdir spool "$odd"
ln -s "$odd" link
echo late > spool/batch-0.dat
echo readings > spool/batch-1.dat
cat > import <<'END'
#!/bin/sh
top=$PWD
cd /
echo "$1" > "$top/given"
cat "$1" | cat > "$top/billed"
END
chmod +x import

for state in state ./a/../b/ link/state "$PWD/$odd/absolute" "$PWD/link/other"; do
  rm -f log billed
  mkdir -p a
  "$PROGRAM" run --spool spool --state "$state" --deliver ./import 2> log &
  collector=$!
  await grep -qs "batch 1 was delivered" log
  kill -TERM $collector
  wait $collector
  [ "$(cat billed)" = readings ]
  [[ $state = /* ]] || grep -qF "set aside as ${state%/}/" "$state/reports.log"
done

# A path that's absolute already keeps its links.
[ "$(cat given)" = "$state/queue/1" ]
