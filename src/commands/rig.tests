// Batteries and machines with physics of their own, for tests of when `watch` acts.
import exec { Script }
import server/scenarios { read_file, wait }
import /src/closet { Closet }
import /src/config
import ./scene { commands, script, set_battery }

// Drains the batteries of closet.json by its own figures, from full, and shows that to the polls.
// Its machines are off once they're forced, or 90% of their stopping time after they're told.
pub data Rig {
  closet: Closet,
  joules: List<F64>,
  has_mains: List<Bool>,
  is_silent: List<Bool>,
  ignore_stops: List<Text> = [],
  told_at: Map<Text, Duration> = Map(),
  off: List<Text> = [],
  crashed: List<Text> = [],
  now: Duration = 0s,
}

pub fn Rig.new() -> Rig {
  closet = config.parse((read_file("closet.json") else "").bytes)
  for machine in closet.machines {
    script("stop-{machine.name}", Script { steps: [:sleep(machine.stop_time * 9 / 10)] })
    script("force-{machine.name}", Script {})
  }

  rig = Rig {
    closet,
    joules: closet.batteries.map(battery => F64(battery.watt_hours * 3600)),
    has_mains: closet.batteries.map(_ => true),
    is_silent: closet.batteries.map(_ => false),
  }

  rig.show_batteries()
  rig
}

pub fn Rig.show_batteries(self) {
  for index, battery in @closet.batteries {
    if @is_silent[index] {
      script("poll-{battery.name}", Script {})
    } else {
      percent = (@joules[index] / F64(battery.watt_hours * 36)).floor().to_int_clamped(0, 100)
      set_battery(battery.name, if @has_mains[index] { "OL" } else { "OB" }, percent)
    }
  }
}

pub fn Rig.run_until(edit self, end: Duration) {
  step = @closet.poll_interval / 5
  while @now < end {
    @show_batteries()
    wait(step)
    @now += step
    @obey()
    @drain(step.float_seconds())
  }
}

fn Rig.obey(edit self) {
  sent = commands()
  for machine in @closet.machines {
    name = machine.name
    if sent.contains("stop-{name}") and not @told_at.has(name) { @told_at[name] = @now }
    has_stopped = not @ignore_stops.has(name)
      and @told_at.get(name) is some(time)
      and time + machine.stop_time * 9 / 10 <= @now
    if has_stopped or sent.contains("force-{name}") { @off.push_unique(name) }
  }
}

fn Rig.drain(edit self, seconds: F64) {
  for index, battery in @closet.batteries {
    if not @has_mains[index] { @joules[index] -= F64(battery.other_watts) * seconds }
  }

  for machine in @closet.machines {
    if @off.has(machine.name) or @crashed.has(machine.name) { continue }
    live = machine.batteries.filter(battery => @has_mains[battery] or @joules[battery] > 0.0)
    if live.is_empty() { @crashed.push(machine.name) }
    for battery in live {
      if not @has_mains[battery] {
        @joules[battery] -= F64(machine.watts) * seconds / F64(live.size)
      }
    }
  }
}
