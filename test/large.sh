#!/bin/sh
# Runs a whole server room through the built program, $PROGRAM: 300 machines on ten batteries. Every
# machine needs one of a chain of ten stores, and its stop fails if that store went off first.
set -eu

awk 'BEGIN {
  printf "{\"batteries\": ["
  for (b = 0; b < 10; b++) {
    printf "%s{\"name\": \"b%d\", \"watt_hours\": %d, ", b ? "," : "", b, 5000 + 100 * b
    printf "\"poll\": \"echo ups.status: OB LB\"}"
  }
  printf "], \"machines\": ["
  for (m = 0; m < 300; m++) {
    need = m < 10 ? m - 1 : m % 10
    printf "%s{\"name\": \"m%d\", \"watts\": %d, ", m ? "," : "", m, 50 + m
    printf "\"stop_seconds\": %d, \"batteries\": [\"b%d\", \"b%d\"], ", 60 + m % 50, m % 10, m % 7
    if (m) printf "\"needs\": [\"m%d\"], ", need
    printf "\"stop\": \"[ ! -e off/%d ] && touch off/%d\", ", need, m
    printf "\"force_off\": \"false\", \"start\": \"false\"}"
  }
  print "]}"
}' > room.json

"$PROGRAM" check room.json 2> warnings | grep -q '10 batteries and 300 machines'
test "$(wc -l < warnings)" -lt 300
test "$("$PROGRAM" plan room.json 2> /dev/null | grep -c '^m[0-9].*:')" = 300

# At this charge, b0's own machines are saved only by stopping their neighbors early.
"$PROGRAM" plan room.json --charge b0=15 > plan 2> /dev/null
test "$(grep -c 'may run out' plan)" = 0

# If b0 feeds the planner, it has to outlast the whole room.
sed 's/"name": "b0",/& "other_watts": 30,/; s/^{/{"planner_batteries": ["b0"], /' room.json > fed.json
"$PROGRAM" plan fed.json --charge b0=30 > plan 2> /dev/null
test "$(grep -c '^m[0-9].*:' plan)" = 300
test "$(grep -c 'may run out' plan)" = 0

# Every machine that isn't a store gets a level, and just the four at 100% go at once.
awk '{
  for (m = 10; m < 300; m++) sub("\"name\": \"m" m "\",", "& \"stop_at_percent\": " 30 + m % 71 ",")
  print
}' room.json > levels.json
"$PROGRAM" plan levels.json > plan 2> /dev/null
test "$(grep -c '^m[0-9].*:' plan)" = 300
test "$(grep -c 'may run out' plan)" = 0
test "$(awk '$3 == "0:00" { print $1 }' plan | sort | tr '\n' ' ')" = 'm141 m212 m283 m70 '

# Here each pair of batteries has a slow machine on the first, and 28 with levels on both. Those come
# too late for the slow one, which has to go as if they stayed on.
awk 'BEGIN {
  commands = "\"stop\": \"true\", \"force_off\": \"true\", \"start\": \"true\""
  printf "{\"batteries\": ["
  for (b = 0; b < 20; b++) {
    printf "%s{\"name\": \"b%d\", \"watt_hours\": 1000, \"poll\": \"true\"}", b ? "," : "", b
  }
  printf "], \"machines\": ["
  for (p = 0; p < 10; p++) {
    printf "%s{\"name\": \"slow%d\", \"watts\": 100, \"stop_seconds\": 900, ", p ? "," : "", p
    printf "\"batteries\": [\"b%d\"], %s}", 2 * p, commands
    for (m = 0; m < 28; m++) {
      printf ",{\"name\": \"m%d_%d\", \"watts\": 100, \"stop_seconds\": 20, ", p, m
      printf "\"stop_at_percent\": %d, \"batteries\": [\"b%d\", \"b%d\"], ", 10 + m, 2 * p, 2 * p + 1
      printf "%s}", commands
    }
  }
  print "]}"
}' > pairs.json
"$PROGRAM" plan pairs.json > plan
test "$(grep -c '^slow.* 22:30  *37:30$' plan)" = 10

mkdir off
touch log
"$PROGRAM" watch room.json --state state > log 2> /dev/null &
trap 'kill $!' EXIT
for _ in $(seq 450); do
  if grep -q ' m0: off' log; then break; fi
  sleep 0.1
done

test "$(grep -c ': off$' log)" = 300
test "$(grep -c 'failed' log)" = 0
