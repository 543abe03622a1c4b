#!/bin/sh
# Kills the built program, $PROGRAM, while a stop hangs, and starts it again. That takes the real
# boot id and the real time since boot, which the simulated machine only stands in for.
set -eu

cat > closet.json <<'END'
{
  "poll_seconds": 0.5,
  "batteries": [{"name": "left", "watt_hours": 100, "poll": "echo ups.status: OB LB"}],
  "machines": [{
    "name": "nas", "watts": 120, "stop_seconds": 8, "batteries": ["left"],
    "stop": "date +%s%3N >> stops; sleep 9", "force_off": "date +%s%3N >> forces", "start": "false"
  }]
}
END

# Waits up to half a minute for a file to have something in it.
wait_for() {
  for _ in $(seq 300); do
    if [ -s "$1" ]; then return; fi
    sleep 0.1
  done
  echo "there were no $1"
  cat log
  exit 1
}

"$PROGRAM" watch closet.json --state state > log &
trap 'kill $! 2> /dev/null || true' EXIT
wait_for stops
sleep 4
kill -KILL $!
wait $! 2> /dev/null || true

"$PROGRAM" watch closet.json --state state >> log &
wait_for forces
test "$(wc -l < stops)" = 2

# A second grace period would have made this 12 seconds.
grace=$(($(cat forces) - $(head -n 1 stops)))
[ "$grace" -ge 7500 ] && [ "$grace" -lt 11000 ] || { echo "forced off after $grace ms"; exit 1; }
