// Says what would come of a list of deadlines: when each machine would be off, and which would lose
// power first. It changes no deadline, and all the passes ask it.
part of planner

type Outlook {
  closet: read Closet,
  supplies_now: List<Supply>,
  mains_return: MainsReturn?,
  supplies: List<Supply>,  // which count as on mains already, if that return is to reach them
  standings: List<Standing>,
  soonest: List<Duration>,
  stays_on: List<Bool>,
  // The batteries that each machine counts on, and those that the planner's computer does.
  own_batteries: List<List<Size>>,
  planner_batteries: List<Size>,
  margin: Duration,
}

fn Outlook.new(
  closet: Closet,
  take supplies_now: List<Supply>,
  take standings: List<Standing>,
  margin: Duration,
  take mains_return: MainsReturn? = none,
) -> Outlook {
  supplies = with_mains_for(mains_return?.batteries else [], supplies_now)
  Outlook {
    closet,
    supplies_now,
    mains_return,
    soonest: soonest_off(closet, standings),
    stays_on: staying_on(closet, supplies),
    own_batteries: closet.machines.map(machine => energy.dependable(machine.batteries, supplies)),
    planner_batteries: energy.dependable(closet.planner_batteries, supplies),
    supplies,
    standings,
    margin,
  }
}

fn with_mains_for(batteries: [Size], take supplies: List<Supply>) -> List<Supply> {
  for battery in batteries { supplies[battery].state = :on_mains }
  supplies
}

// For each machine, whether it and all that it needs have a healthy supply.
fn staying_on(closet: Closet, supplies: [Supply]) -> List<Bool> {
  is_healthy = closet.machines.map(machine => energy.has_healthy_supply(machine, supplies))
  List.filled_by(is_healthy.size, machine => {
    is_healthy[machine] and closet.machines[machine].needs.all(need => is_healthy[need])
  })
}

// Whether a machine has to be off before the planner's own batteries run out.
fn Outlook.needs_planner(self, machine: Size) -> Bool {
  not @stays_on[machine] and not @planner_batteries.is_empty()
}

// How soon each machine would be off if everything were stopped now, users first.
pub fn soonest_off(closet: Closet, standings: [Standing]) -> List<Duration> {
  spec are_all_up = standings.size == closet.machines.size
    and every standing in standings { standing is :up }
  claim result.size == standings.size
  claim if are_all_up {
    every machine in 0..closet.machines.size { result[machine] == off_by(closet, machine) }
  }

  var users_off = List.filled(standings.size, 0s), times = List.filled(standings.size, 0s)
  for index, machine in reverse closet.machines {
    invariant if are_all_up {
      every other in 0..users_off.size { users_off[other] == wait_for_users(closet, other, index) }
    }

    times[index] = match standings[index] {
      :up => users_off[index] + machine.stop_time
      :leaving(grace_left) => max(grace_left, 0s)
      :off => 0s
    }

    for need in machine.needs { users_off[need] = max(users_off[need], times[index]) }
  }

  times
}

// A machine that has outlasted its margin too can't be counted on to go off at all.
fn is_stuck(closet: Closet, standing: Standing) -> Bool {
  standing is :leaving(grace_left) and grace_left + closet.margin <= 0s
}

// The machines that a plan has to keep power for.
fn Outlook.to_save(self) -> List<Size> {
  everyone: List<Size> = List.filled_by(@standings.size, machine => machine)
  everyone.filter(machine => {
    @standings[machine] is not :off and not is_stuck(@closet, @standings[machine])
  })
}

// When each machine will be off, if each is stopped as late as its own deadline and those of its
// needs allow. One that it's too late for goes as soon as it can.
fn Outlook.off_times(self, deadlines: [Duration]) -> List<Duration> {
  var times = List<Duration>()
  for index, machine in @closet.machines {
    var latest = deadlines[index]
    for need in machine.needs {
      if @standings[need] is :up and times[need] < forever {
        latest = min(latest, times[need] - @closet.machines[need].stop_time)
      }
    }

    times.push(
      if @standings[index] is :up { max(latest, @soonest[index]) } else { @soonest[index] }
    )
  }

  times
}

// How long each machine is budgeted to draw power.
fn Outlook.draw_times(self, deadlines: [Duration]) -> List<Duration> {
  off_times = @off_times(deadlines)
  List.filled_by(off_times.size, machine => match @standings[machine] {
    :up => min(off_times[machine] + @margin, forever)
    :leaving(_) if is_stuck(@closet, @standings[machine]) => forever
    :leaving(grace_left) => grace_left + @margin
    :off => 0s
  })
}

fn Outlook.fall_times(self, draw_times: [Duration], marks: [Energy]) -> List<Duration> {
  forecast.times_to_fall(@closet, @supplies_now, draw_times, marks, @mains_return)
}

fn Outlook.empty_times(self, draw_times: [Duration]) -> List<Duration> {
  forecast.times_to_empty(@closet, @supplies_now, draw_times, @mains_return)
}

// The one of these batteries that will last longest.
fn last_battery(batteries: [Size], empty_times: [Duration]) -> Size {
  batteries.max_by(battery => empty_times[battery]) else panic("there's always a battery")
}

// A machine counts as losing power when this battery runs out. It's the last of its own, or the
// last of the planner's if that's sooner, since nobody could stop it or force it off after that.
fn Outlook.limiting_battery(self, machine: Size, empty_times: [Duration]) -> Size {
  own = last_battery(@own_batteries[machine], empty_times)
  if not @needs_planner(machine) { return own }
  planners = last_battery(@planner_batteries, empty_times)
  if empty_times[planners] < empty_times[own] { planners } else { own }
}

// Those of these machines that would lose power before they're off, or within their margin.
fn Outlook.losing_power(self, machines: [Size], deadlines: [Duration]) -> List<Size> {
  draw_times = @draw_times(deadlines)
  empty_times = @empty_times(draw_times)
  machines.filter(machine => {
    empty_times[@limiting_battery(machine, empty_times)] < draw_times[machine]
  })
}

fn Outlook.keep_power(self, machines: [Size], deadlines: [Duration]) -> Bool {
  @losing_power(machines, deadlines).is_empty()
}

fn Outlook.drains(self, machine: Size, batteries: Set<Size>) -> Bool {
  @closet.machines[machine].watts > 0 and @closet.machines[machine].batteries.any(battery => {
    batteries.has(battery) and @supplies[battery].is_live()
  })
}
