#!/bin/sh
# Runs a shutdown through the built program, $PROGRAM, with its output and its errors going to a
# pipe whose reader has stalled or gone. Each command complains first, as ssh and ipmitool do.
set -eu

# A hundred machines need nas. Their wiring gets a warning.
awk 'BEGIN {
  printf "{\"batteries\": ["
  for (b = 0; b < 2; b++) {
    printf "%s{\"name\": \"b%d\", \"watt_hours\": 900, ", b ? "," : "", b
    printf "\"poll\": \"echo ups.status: OB LB\"}"
  }
  printf "], \"machines\": ["
  for (m = 0; m <= 100; m++) {
    name = m ? "m" m : "nas"
    printf "%s{\"name\": \"%s\", \"watts\": 50, \"stop_seconds\": 60, ", m ? "," : "", name
    printf "\"batteries\": [\"b%d\"], \"needs\": [%s], ", m % 2, m ? "\"nas\"" : ""
    printf "\"stop\": \"printf %%5000s complaint >&2 && touch off/%s\", ", name
    printf "\"force_off\": \"false\", \"start\": \"false\"}"
  }
  print "]}"
}' > closet.json

# Waits up to 15 seconds for all to be off, and then for the planner to end.
expect_shutdown() {
  watcher=$!
  for _ in $(seq 150); do
    if [ -e off/nas ]; then break; fi
    sleep 0.1
  done

  off=$(ls off | wc -l)
  [ "$off" = 101 ] || { echo "$1: only $off of 101 went off"; kill -KILL $watcher; exit 1; }
  kill $watcher
  wait $watcher 2> /dev/null || true
  rm -r off state
  mkdir off
}

# When all is well, nothing is lost, even if both streams go to one file.
mkdir off
"$PROGRAM" watch closet.json --state state > log 2>&1 &
expect_shutdown "a file"
test "$(grep -c 'powercut: warning: ' log)" = 50
test "$(grep -c ': stopping$' log)" = 101
test "$(grep -o 'complaint' log | wc -l)" = 101

# Nor are the warnings lost if it can't start.
mkdir damaged
echo [ > damaged/stopped.json
"$PROGRAM" watch closet.json --state damaged 2> log || test $? = 2
test "$(grep -c 'powercut: warning: ' log)" = 50
tail -n 1 log | grep -q 'is damaged'

mkfifo pipe
exec 3<> pipe 4> pipe
dd if=/dev/zero of=pipe bs=4096 oflag=nonblock 2> /dev/null || true  # This ends when it's full.

"$PROGRAM" watch closet.json --state state >&4 2> /dev/null &
expect_shutdown "stalled output"

"$PROGRAM" watch closet.json --state state >&4 2>&4 &
expect_shutdown "stalled output and errors"

# With a little room, a write can begin and not finish.
dd bs=4096 count=1 <&3 > /dev/null 2>&1
"$PROGRAM" watch closet.json --state state >&4 2>&4 &
expect_shutdown "output and errors that stall midway"

exec 3<&-
"$PROGRAM" watch closet.json --state state >&4 2>&4 &
expect_shutdown "closed output and errors"
