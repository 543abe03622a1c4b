// Machines share an early deadline when the planner's batteries are low for a slow one, but that's
// no help from a bystander, which isn't on them.
part of planner

// Unless it's too late for some machine, this lets bystanders last until the slowest is off, as far
// as their limits and their charge allow.
fn Planner.keep_bystanders_on(
  self,
  take planned: List<Duration>,
  limits: [Duration],
) -> List<Duration> {
  to_save = @strict.to_save()
  watched = to_save.filter(machine => @strict.needs_planner(machine))
  slowest = watched.map(machine => @strict.soonest[machine]).max() else return planned
  if not @lenient.keep_power(to_save, planned) { return planned }

  // Off times, taken as deadlines, keep a user's early stop even if its storage's is put off.
  var deadlines = @strict.off_times(planned)
  short = @strict.losing_power(to_save, deadlines)
  safe = to_save.filter(machine => not short.has(machine))
  machines = @strict.closet.machines
  bystanders = watched.filter(machine => {
    deadlines[machine] < min(limits[machine], slowest)
      and not short.has(machine)
      and not machines[machine].batteries.any(battery => @strict.planner_batteries.has(battery))
  })

  for _, alike in bystanders.group_by(machine => machines[machine].batteries) {
    latest = latest_safe(slowest, time => {
      trial = put_off(copy deadlines, alike, time, limits)
      @strict.keep_power(safe, trial) and (short.is_empty() or @lenient.keep_power(short, trial))
    })

    deadlines = @strict.off_times(put_off(deadlines, alike, latest, limits))
  }

  deadlines
}

fn put_off(
  take deadlines: List<Duration>,
  machines: [Size],
  until: Duration,
  limits: [Duration],
) -> List<Duration> {
  for machine in machines {
    deadlines[machine] = max(deadlines[machine], min(until, limits[machine]))
  }

  deadlines
}
