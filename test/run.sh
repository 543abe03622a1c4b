#!/bin/sh
# Takes the built program, $PROGRAM, through the demo's outage, with real processes and signals.
set -eu
cp -R "$(dirname "$0")/../demo" .
mkdir -p tmp/closet

# Waits up to a minute for a line in the log.
wait_for() {
  for _ in $(seq 600); do
    if grep -q "$1" log; then return; fi
    sleep 0.1
  done
  echo "never logged: $1"
  cat log
  exit 1
}

# Checks that the closet got these commands, in this order.
expect_commands() {
  got=$(grep -E "$1" tmp/closet/commands | paste -sd,)
  [ "$got" = "$2" ] || { echo "expected $2, but got $got"; cat log; exit 1; }
}

watch() {
  "$PROGRAM" watch demo/closet.json --state state > log &
  watcher=$!
}

trap 'kill $watcher 2> /dev/null || true' EXIT
touch tmp/closet/outage log
for battery in left right; do echo "2400 $(date +%s%3N)" > tmp/closet/$battery; done
watch
wait_for 'nas: off'
expect_commands '^stop' 'stop build,stop web,stop db,stop nas'
expect_commands 'build' 'stop build,force_off build'
if kill -0 "$(cat tmp/closet/hung)" 2> /dev/null; then echo "a hung stop lived on"; exit 1; fi

# The planner's own computer goes down too, and is back with the power.
kill -KILL $watcher
wait $watcher 2> /dev/null || true
rm tmp/closet/outage
watch
wait_for 'web: running'
wait_for 'build: running'
expect_commands '^start (nas|db|web)' 'start nas,start db,start web'

kill -TERM $watcher
status=0
wait $watcher || status=$?
test $status = 143  # This is how the shell reports SIGTERM.
grep -qF '"stopped":[]' state/stopped.json
