#!/bin/sh
# Plays the hardware in demo/closet.json, and keeps its state in tmp/closet. The power is out while
# the file tmp/closet/outage exists. The machine named build hangs when it's told to stop.
set -eu
action=$1 name=$2
mkdir -p tmp/closet
cd tmp/closet

watts() { if [ -e "$1.off" ]; then echo 0; else echo "$2"; fi; }

# Each battery holds 3,600 J, and charges at 400 W. Its file has its charge and the last poll's time.
poll() {
  now=$(date +%s%3N)
  joules=3600 last=$now
  if [ -s "$name" ]; then read -r joules last < "$name"; fi

  if [ "$name" = left ]; then other=right load=$(watts web 100)
  else other=left load=$(watts build 150)
  fi

  shared=$(($(watts nas 60) + $(watts db 100)))
  if grep -qs '^0 ' "$other"; then load=$((load + shared)); else load=$((load + shared / 2)); fi

  if [ -e outage ]; then status=OB change=$((-load)); else status=OL change=400; fi
  joules=$((joules + change * (now - last) / 1000))
  joules=$((joules < 0 ? 0 : joules > 3600 ? 3600 : joules))
  echo "$joules $now" > "$name"
  printf 'battery.charge: %s\nups.status: %s\n' $((joules / 36)) $status
}

if [ "$action" != poll ]; then echo "$action $name" >> commands; fi
case $action in
  poll) poll ;;
  stop)
    if [ "$name" = build ]; then echo $$ > hung; sleep 60; fi
    sleep 0.5
    touch "$name.off"
    ;;
  force_off) touch "$name.off" ;;
  start) rm -f "$name.off"; sleep 1 ;;
esac
