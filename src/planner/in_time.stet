// Has each machine off before its battery runs out, by stopping it at its last safe moment.
part of planner

// Takes the batteries in the order that they run out. Deadlines only move earlier, which only saves
// charge, so a machine that's done stays safe.
fn Outlook.stop_in_time(self, take deadlines: List<Duration>) -> List<Duration> {
  var is_done = List.filled(@standings.size, false)
  while @next_to_lose_power(deadlines, is_done) is some(group) {
    last_safe = @last_safe(deadlines, group.machines, group)
    deadlines = with_deadline(deadlines, group.machines, last_safe)
    for machine in group.machines { is_done[machine] = true }
  }

  deadlines
}

// Machines that would all lose power when one battery runs out.
data Group { machines: List<Size>, blackout: Duration }

// Finds the first battery whose running out would cost a machine that isn't done its power.
fn Outlook.next_to_lose_power(self, deadlines: [Duration], is_done: [Bool]) -> Group? {
  draw_times = @draw_times(deadlines)
  empty_times = @empty_times(draw_times)
  limits = List.filled_by(draw_times.size, machine => @limiting_battery(machine, empty_times))
  first = try @to_save()
    .filter(machine => not is_done[machine])
    .filter(machine => empty_times[limits[machine]] < draw_times[machine])
    .min_by(machine => empty_times[limits[machine]])

  Group {
    machines: @to_save().filter(machine => limits[machine] == limits[first]),
    blackout: empty_times[limits[first]],
  }
}

// Searches for the latest deadline for `to_stop` at which all of a group keep power until they're
// off. That's often past the blackout, since those that stop first stretch the charge for the rest.
// If no deadline is safe, it returns 0s, which gives them the best chance.
fn Outlook.last_safe(self, deadlines: [Duration], to_stop: [Size], group: Group) -> Duration {
  // With this deadline, nothing would be off any sooner until after the blackout.
  too_late = group.blackout + (@soonest.max() else 0s)
  latest_safe(too_late, time => {
    @keep_power(group.machines, with_deadline(copy deadlines, to_stop, time))
  })
}
