#!/bin/sh
# Has the built program, $PROGRAM, measure a battery from a long recorded test and then in a real
# watch, with a real lock on the state folder.
set -eu

# This battery falls a point at each poll, down to 50%. That's a few watt-hours at 1,000 W.
cat > poll.sh <<'END'
percent=$(cat percent)
if [ "$percent" -gt 50 ]; then echo $((percent - 1)) > percent; fi
printf 'ups.status: OB\nbattery.charge: %s\n' "$percent"
END
cat > closet.json <<'END'
{
  "poll_seconds": 0.2,
  "batteries": [{"name": "left", "watt_hours": 400, "other_watts": 1000, "poll": "sh poll.sh"}],
  "machines": []
}
END

figure() { "$PROGRAM" check closet.json --state new/state | sed -n 's/.*(measured at \(.*\) Wh)$/\1/p'; }

# A million readings, which fall a point every 10,800 seconds.
awk 'BEGIN { for (s = 0; s < 1000000; s++) print 1800000000 + s, 100 - int(s / 10800) }' > test.txt
test "$("$PROGRAM" measure closet.json left test.txt --state new/state)" = \
  'left: measured at 300000.0 Wh'
test "$(figure)" = 300000.0

echo 100 > percent
"$PROGRAM" watch closet.json --state new/state > log &
trap 'kill $! 2> /dev/null || true' EXIT
for _ in $(seq 300); do
  if [ "$(figure)" != 300000.0 ]; then break; fi
  sleep 0.1
done

status=0
"$PROGRAM" forget closet.json left --state new/state 2> refusal || status=$?
test $status = 2
grep -q 'another powercut is using' refusal

kill $!
wait $! 2> /dev/null || true
test "$(grep -c 'left: measured at' log)" = 2
grep -qF "left: measured at $(figure) Wh now that its discharge has ended" log

test -z "$("$PROGRAM" forget closet.json left --state new/state)"
test -z "$(figure)"
