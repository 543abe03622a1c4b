// Works backward from the batteries' exhaustion to the last safe moment to stop each machine. A
// plan holds only for the moment that it's made, and all its times count from then.
part levels, rescue, returns

import ./closet { Closet, Importance, Percent }
import ./energy { Energy, Supply }
import ./forecast { MainsReturn }
import ./shutdown_cost { off_by, wait_for_users }

// A machine that's `leaving` has been told to stop. Its grace left is negative once it's overdue.
pub type Standing = up | leaving(grace_left: Duration) | off

type Planner {
  closet: read Closet,
  supplies_now: List<Supply>,
  mains_return: MainsReturn?,
  supplies: List<Supply>,  // which count as on mains already, if that return is to reach them
  standings: List<Standing>,
  soonest: List<Duration>,
  stays_on: List<Bool>,
  // The batteries that each machine counts on, and those that the planner's computer does.
  own_batteries: List<List<Size>>,
  planner_batteries: List<Size>,
  margin: Duration,
}

pub data Plan {
  // How long to wait before telling each machine to stop. That's `forever` for one that can stay
  // on, or that isn't up.
  stop_times: List<Duration>,
  // False if a machine may lose power before it's off.
  is_safe: Bool,
}

// A machine that's stopped at its last safe moment has nothing to spare, so a reading that's
// rounded down or a stop that's a little late makes it look short of its margin. Its neighbors are
// only taken if it's still short with these supplies, and by more than this lateness.
pub data Leeway { supplies: List<Supply>, lateness: Duration }

pub fn plan(
  closet: Closet,
  supplies: [Supply],
  standings: [Standing],
  leeway: Leeway? = none,
) -> Plan {
  planner = Planner(closet, supplies, standings, closet.margin)
  allowed = leeway else Leeway { supplies, lateness: 0s }
  judge = Planner(closet, allowed.supplies, standings, closet.margin - allowed.lateness)

  // The time by which each machine has to be off.
  deadlines = planner.settle_for_returns(judge)

  off_times = planner.off_times(deadlines)
  stop_times = List.filled_by(standings.size, machine => {
    if standings[machine] is :up and off_times[machine] < forever {
      off_times[machine] - closet.machines[machine].stop_time
    } else {
      forever
    }
  })

  Plan { stop_times, is_safe: planner.keep_power(planner.to_save(), deadlines) }
}

fn Planner.new(
  closet: Closet,
  take supplies_now: List<Supply>,
  take standings: List<Standing>,
  margin: Duration,
  take mains_return: MainsReturn? = none,
) -> Planner {
  supplies = with_mains_for(mains_return?.batteries else [], supplies_now)
  Planner {
    closet,
    supplies_now,
    mains_return,
    soonest: soonest_off(closet, standings),
    stays_on: staying_on(closet, supplies),
    own_batteries: closet.machines.map(machine => energy.dependable(machine.batteries, supplies)),
    planner_batteries: energy.dependable(closet.planner_batteries, supplies),
    supplies,
    standings,
    margin,
  }
}

fn with_mains_for(batteries: [Size], take supplies: List<Supply>) -> List<Supply> {
  for battery in batteries { supplies[battery].state = :on_mains }
  supplies
}

// For each machine, whether it and all that it needs have a healthy supply.
fn staying_on(closet: Closet, supplies: [Supply]) -> List<Bool> {
  is_healthy = closet.machines.map(machine => energy.has_healthy_supply(machine, supplies))
  List.filled_by(is_healthy.size, machine => {
    is_healthy[machine] and closet.machines[machine].needs.all(need => is_healthy[need])
  })
}

// Whether a machine has to be off before the planner's own batteries run out.
fn Planner.needs_planner(self, machine: Size) -> Bool {
  not @stays_on[machine] and not @planner_batteries.is_empty()
}

// Brings these deadlines forward for shedding, last safe moments and rescues.
fn Planner.shed_and_settle(self, take deadlines: List<Duration>, judge: Planner) -> List<Duration> {
  shed = @with_shedding(deadlines)
  @sparing_bystanders(shed, @settle_and_rescue(shed, judge), judge)
}

fn Planner.with_shedding(self, take deadlines: List<Duration>) -> List<Duration> {
  @shed(edit deadlines, :minor, @closet.shed_minor_at)
  @shed(edit deadlines, :normal, @closet.shed_normal_at)
  deadlines
}

// Has each battery's last machines off before it runs out. Deadlines only move earlier, which only
// saves charge, so a machine that has been settled stays safe.
fn Planner.settle(self, take deadlines: List<Duration>) -> List<Duration> {
  var is_settled = List.filled(@standings.size, false)
  while @next_to_lose_power(deadlines, is_settled) is some(group) {
    last_safe = @last_safe(deadlines, group.machines, group)
    deadlines = with_deadline(deadlines, group.machines, last_safe)
    for machine in group.machines { is_settled[machine] = true }
  }

  deadlines
}

// Machines share an early deadline when the planner's batteries are low for a slow one, but that's
// no help from a bystander, which isn't on them. So unless it's too late for some machine, this
// lets bystanders last until the slowest is off, as far as their `usual` deadlines and charge
// allow.
fn Planner.sparing_bystanders(
  self,
  usual: [Duration],
  settled: [Duration],
  judge: Planner,
) -> List<Duration> {
  watched = @to_save().filter(machine => @needs_planner(machine))
  slowest = watched.map(machine => @soonest[machine]).max() else return copy settled
  if not judge.keep_power(@to_save(), settled) { return copy settled }

  // Off times, taken as deadlines, keep a user's early stop even if its storage's is put off.
  var deadlines = @off_times(settled)
  short = @losing_power(@to_save(), deadlines)
  safe = @to_save().filter(machine => not short.has(machine))
  bystanders = watched.filter(machine => {
    deadlines[machine] < min(usual[machine], slowest)
      and not short.has(machine)
      and not @closet.machines[machine].batteries.any(battery => @planner_batteries.has(battery))
  })

  for _, alike in bystanders.group_by(machine => @closet.machines[machine].batteries) {
    latest = latest_safe(slowest, time => {
      trial = put_off(copy deadlines, alike, time, usual)
      @keep_power(safe, trial) and (short.is_empty() or judge.keep_power(short, trial))
    })

    deadlines = @off_times(put_off(deadlines, alike, latest, usual))
  }

  deadlines
}

// How soon each machine would be off if everything were stopped now, users first.
pub fn soonest_off(closet: Closet, standings: [Standing]) -> List<Duration> {
  spec are_all_up = standings.size == closet.machines.size
    and every standing in standings { standing is :up }
  claim result.size == standings.size
  claim if are_all_up {
    every machine in 0..closet.machines.size { result[machine] == off_by(closet, machine) }
  }

  var users_off = List.filled(standings.size, 0s), times = List.filled(standings.size, 0s)
  for index, machine in reverse closet.machines {
    invariant if are_all_up {
      every other in 0..users_off.size { users_off[other] == wait_for_users(closet, other, index) }
    }

    times[index] = match standings[index] {
      :up => users_off[index] + machine.stop_time
      :leaving(grace_left) => max(grace_left, 0s)
      :off => 0s
    }

    for need in machine.needs { users_off[need] = max(users_off[need], times[index]) }
  }

  times
}

// A machine that has outlasted its margin too can't be counted on to go off at all.
fn is_stuck(closet: Closet, standing: Standing) -> Bool {
  standing is :leaving(grace_left) and grace_left + closet.margin <= 0s
}

// The machines that a plan has to keep power for.
fn Planner.to_save(self) -> List<Size> {
  everyone: List<Size> = List.filled_by(@standings.size, machine => machine)
  everyone.filter(machine => {
    @standings[machine] is not :off and not is_stuck(@closet, @standings[machine])
  })
}

// When each machine will be off, if each is stopped as late as its own deadline and those of its
// needs allow. One that it's too late for goes as soon as it can.
fn Planner.off_times(self, deadlines: [Duration]) -> List<Duration> {
  var times = List<Duration>()
  for index, machine in @closet.machines {
    var latest = deadlines[index]
    for need in machine.needs {
      if @standings[need] is :up and times[need] < forever {
        latest = min(latest, times[need] - @closet.machines[need].stop_time)
      }
    }

    times.push(
      if @standings[index] is :up { max(latest, @soonest[index]) } else { @soonest[index] }
    )
  }

  times
}

// How long each machine is budgeted to draw power.
fn Planner.draw_times(self, deadlines: [Duration]) -> List<Duration> {
  off_times = @off_times(deadlines)
  List.filled_by(off_times.size, machine => match @standings[machine] {
    :up => min(off_times[machine] + @margin, forever)
    :leaving(_) if is_stuck(@closet, @standings[machine]) => forever
    :leaving(grace_left) => grace_left + @margin
    :off => 0s
  })
}

fn Planner.fall_times(self, draw_times: [Duration], marks: [Energy]) -> List<Duration> {
  forecast.times_to_fall(@closet, @supplies_now, draw_times, marks, @mains_return)
}

fn Planner.empty_times(self, draw_times: [Duration]) -> List<Duration> {
  forecast.times_to_empty(@closet, @supplies_now, draw_times, @mains_return)
}

// Has the machines of one rank stop once all their batteries are down to `percent`, wherever that
// saves charge for a more important machine.
fn Planner.shed(self, edit deadlines: List<Duration>, rank: Importance, percent: Percent) {
  ranks = @closet.ranks(machine => @standings[machine] is :up)
  var is_contested = List.filled(@supplies.size, false)
  var has_healthy_user = List.filled(ranks.size, false)
  is_planner_draining =
    @closet.planner_batteries.all(battery => not @supplies[battery].is_healthy())
  for index, machine in @closet.machines {
    if @standings[index] is not :up { continue }
    if energy.has_healthy_supply(machine, @supplies) {
      for need in machine.needs { has_healthy_user[need] = true }
    }

    if ranks[index].is_above(rank) and not energy.has_healthy_supply(machine, @supplies) {
      for battery in machine.batteries { is_contested[battery] = true }
      if is_planner_draining {
        for battery in @closet.planner_batteries { is_contested[battery] = true }
      }
    }
  }

  marks = List.filled_by(@supplies.size, battery => energy.charge_at(@closet, battery, percent))
  fall_times = @fall_times(@draw_times(deadlines), marks)
  for index, machine in @closet.machines {
    if ranks[index] != rank or has_healthy_user[index] { continue }
    if machine.batteries.any(battery => is_contested[battery]) {
      shed_time = fall_times[last_battery(machine.batteries, fall_times)]
      deadlines[index] = min(deadlines[index], shed_time + machine.stop_time)
    }
  }
}

// The one of these batteries that will last longest.
fn last_battery(batteries: [Size], empty_times: [Duration]) -> Size {
  batteries.max_by(battery => empty_times[battery]) else panic("there's always a battery")
}

// A machine counts as losing power when this battery runs out. It's the last of its own, or the
// last of the planner's if that's sooner, since nobody could stop it or force it off after that.
fn Planner.limiting_battery(self, machine: Size, empty_times: [Duration]) -> Size {
  own = last_battery(@own_batteries[machine], empty_times)
  if not @needs_planner(machine) { return own }
  planners = last_battery(@planner_batteries, empty_times)
  if empty_times[planners] < empty_times[own] { planners } else { own }
}

// Machines that would all lose power when one battery runs out.
data Group { machines: List<Size>, blackout: Duration }

// Finds the first battery whose running out would cost an unsettled machine its power.
fn Planner.next_to_lose_power(self, deadlines: [Duration], is_settled: [Bool]) -> Group? {
  draw_times = @draw_times(deadlines)
  empty_times = @empty_times(draw_times)
  limits = List.filled_by(draw_times.size, machine => @limiting_battery(machine, empty_times))
  first = try @to_save()
    .filter(machine => not is_settled[machine])
    .filter(machine => empty_times[limits[machine]] < draw_times[machine])
    .min_by(machine => empty_times[limits[machine]])

  Group {
    machines: @to_save().filter(machine => limits[machine] == limits[first]),
    blackout: empty_times[limits[first]],
  }
}

// Searches for the latest deadline for `to_stop` at which all of a group keep power until they're
// off. That's often past the blackout, since those that stop first stretch the charge for the rest.
// If no deadline is safe, it returns 0s, which gives them the best chance.
fn Planner.last_safe(self, deadlines: [Duration], to_stop: [Size], group: Group) -> Duration {
  // With this deadline, nothing would be off any sooner until after the blackout.
  too_late = group.blackout + (@soonest.max() else 0s)
  latest_safe(too_late, time => {
    @keep_power(group.machines, with_deadline(copy deadlines, to_stop, time))
  })
}

// The latest safe time before this limit, to within a millisecond, or 0s if there's none.
fn latest_safe(limit: Duration, is_safe: fn(Duration) -> Bool) -> Duration {
  var safe = 0s, too_late = limit
  while too_late - safe > 1ms {
    middle = safe + (too_late - safe) / 2
    if is_safe(middle) { safe = middle } else { too_late = middle }
  }

  safe
}

// Those of these machines that would lose power before they're off, or within their margin.
fn Planner.losing_power(self, machines: [Size], deadlines: [Duration]) -> List<Size> {
  draw_times = @draw_times(deadlines)
  empty_times = @empty_times(draw_times)
  machines.filter(machine => {
    empty_times[@limiting_battery(machine, empty_times)] < draw_times[machine]
  })
}

fn Planner.keep_power(self, machines: [Size], deadlines: [Duration]) -> Bool {
  @losing_power(machines, deadlines).is_empty()
}

fn with_deadline(take deadlines: List<Duration>, machines: [Size], by: Duration) -> List<Duration> {
  for machine in machines { deadlines[machine] = min(deadlines[machine], by) }
  deadlines
}

fn put_off(
  take deadlines: List<Duration>,
  machines: [Size],
  until: Duration,
  limits: [Duration],
) -> List<Duration> {
  for machine in machines {
    deadlines[machine] = max(deadlines[machine], min(until, limits[machine]))
  }

  deadlines
}

fn earliest(these: [Duration], those: [Duration]) -> List<Duration> {
  List.filled_by(these.size, machine => min(these[machine], those[machine]))
}
