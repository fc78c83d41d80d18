#!/bin/bash
# Runs the built program with --rotated, beside a hub that really renames its files.
. "$(dirname "$0")/helpers.bash"
patience=60
run+=(--gap-timeout 200ms)

mkdir spool
touch billed
cat > import <<'END'
#!/bin/sh
[ "$(cat "$1")" = "readings $2" ] && echo "$2" >> billed
END
chmod +x import

rotate() { for n; do mv "spool/batch-$n.dat" "spool/batch-$n.dat.1"; done; }
billed_up_to() { [ "$(cat billed)" = "$(seq "$1")" ]; }
is_all_quiet() { [ ! -s state/reports.log ] && [ -z "$(ls state/aside)" ]; }

# Without the option, a delivered batch's hash is kept even once it's rotated.
hub 1 2
start
await billed_up_to 2
stop
rotate 1 2
start
stop
test -e state/sent/1 -a -e state/sent/2

# With it, a backlog is delivered, though the hub is rotating it as the collector starts.
hub $(seq 3 200)
rotate $(seq 3 100)
rotate $(seq 101 200) &
rotating=$!
start --rotated .1
wait $rotating
await billed_up_to 200

# So are batches that are rotated as soon as they come, or after they've been delivered.
for number in $(seq 201 300); do hub "$number"; rotate "$number"; done
hub 301
await billed_up_to 301
rotate 301
hub 302
await billed_up_to 302
stop
is_all_quiet

# A start sets aside only the file with new readings.
echo "other readings" > spool/batch-2.dat.1
touch -d '1 year ago' spool/batch-2.dat.1
touch -d '1 hour' spool/batch-1.dat.1
hub 303
start --rotated .1
await billed_up_to 303
stop
[ "$(ls state/aside)" = 2 ]
