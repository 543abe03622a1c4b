// Stops a machine that has a level once any one of its batteries is down to it.
part of planner

// A level gives way to a healthy supply, so no plan may count on that machine's stop.
fn Outlook.machines_with_levels(self) -> List<Size> {
  @to_save().filter(machine => {
    @closet.machines[machine].level is not none
      and @standings[machine] is :up
      and not @stays_on[machine]
  })
}

fn Outlook.level_of(self, machine: Size) -> Percent {
  @closet.machines[machine].level else panic("only machines with levels wait for one")
}

// The deadline that each of the `waiting` machines gets from its level, if all machines are also to
// be off by `others`. They're taken in turn, since each stop puts off the later levels.
fn Outlook.level_deadlines(self, take waiting: List<Size>, others: [Duration]) -> List<Duration> {
  var deadlines = copy others, at_levels = List.filled(others.size, forever)
  while @next_at_level(waiting, deadlines) is some((first, soonest)) {
    is_alike = @closet.machines.map(machine => {
      machine.level == @level_of(first) and machine.batteries == @closet.machines[first].batteries
    })

    alike = waiting.filter(machine => is_alike[machine])
    time = @stop_time_at_level(alike, soonest, deadlines)
    deadlines = @with_stops_at(deadlines, alike, time)
    at_levels = @with_stops_at(at_levels, alike, time)
    waiting.retain(machine => not is_alike[machine])
  }

  at_levels
}

// The same, once the passes have made these `deadlines` from the `earlier` ones at levels.
fn Outlook.revised_level_deadlines(
  self,
  machines: [Size],
  earlier: [Duration],
  deadlines: [Duration],
) -> List<Duration> {
  off_times = @off_times(deadlines)
  others = List.filled_by(off_times.size, machine => {
    if off_times[machine] < earlier[machine] { off_times[machine] } else { forever }
  })

  // A level that comes after its machine's stop is left out, or it could put that stop off.
  var revised = @level_deadlines(machines, others)
  for machine, edit deadline in revised {
    if others[machine] < deadline { deadline = forever }
  }

  revised
}

// Which of these machines comes to its level first, and when.
fn Outlook.next_at_level(self, waiting: [Size], deadlines: [Duration]) -> (Size, Duration)? {
  if waiting.is_empty() { return none }
  firsts = List.filled_by(@supplies.size, battery => {
    if not @supplies[battery].has_shown_outage() { return none }
    waiting
      .filter(machine => @closet.machines[machine].batteries.has(battery))
      .max_by(machine => @level_of(machine))
  })

  marks: List<Energy> = List.filled_by(firsts.size, battery => match firsts[battery] {
    some(machine) => energy.charge_at(@closet, battery, @level_of(machine))
    none => 0
  })

  var next: (Size, Duration)? = none
  for battery, time in @fall_times(@draw_times(deadlines), marks) {
    if firsts[battery] is some(machine) and time < (next?.1 else forever) { next = (machine, time) }
  }

  next
}

// When to stop machines that have the same batteries and level, which is at `soonest` if nothing
// else changes. But their users have to go before them, and that can put the level off.
fn Outlook.stop_time_at_level(
  self,
  alike: [Size],
  soonest: Duration,
  deadlines: [Duration],
) -> Duration {
  if @is_at_level_by(alike, soonest, deadlines) { return soonest }

  // With this stop, no user would be off any sooner until after the level.
  latest = soonest + (@soonest.max() else 0s)
  (_, at_level) = bisect(soonest, latest, time => not @is_at_level_by(alike, time, deadlines))
  at_level
}

// Whether they would be down to their level at `time`, if that's when they're told to stop.
fn Outlook.is_at_level_by(self, alike: [Size], time: Duration, deadlines: [Duration]) -> Bool {
  stopped = @with_stops_at(copy deadlines, alike, time)
  @next_at_level(alike, stopped) is some((_, reached)) and reached <= time
}

fn Outlook.with_stops_at(
  self,
  take deadlines: List<Duration>,
  machines: [Size],
  time: Duration,
) -> List<Duration> {
  for machine in machines {
    deadlines[machine] = min(deadlines[machine], time + @closet.machines[machine].stop_time)
  }

  deadlines
}
