#!/bin/bash
# A command finds its file from any folder, however --state is spelled.
. "$(dirname "$0")/helpers.bash"

odd=$'odd\t\xff name'
mkdir spool "$odd"
ln -s "$odd" link
echo late > spool/batch-0.dat
echo readings > spool/batch-1.dat
cat > import <<'END'
#!/bin/sh
top=$PWD
cd /
echo "$1" > "$top/given"
cat "$1" | cat > "$top/billed"
END
chmod +x import

for state in state ./a/../b/ link/state "$PWD/$odd/absolute" "$PWD/link/other"; do
  trying="with --state $state"
  rm -f log billed
  mkdir -p a
  "$PROGRAM" run --spool spool --state "$state" --deliver ./import 2> log &
  collector=$!
  await logged "batch 1 was delivered"
  stop
  [ "$(cat billed)" = readings ]
  [[ $state = /* ]] || grep -qF "set aside as ${state%/}/" "$state/reports.log"
done

# A path that's absolute already keeps its links.
[ "$(cat given)" = "$state/queue/1" ]
