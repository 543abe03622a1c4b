// Works backward from the batteries' exhaustion to the last safe moment to stop each machine. A
// plan holds only for the moment that it's made, and all its times count from then.
part planner/outlook, planner/levels, planner/rescue, planner/returns

import ./closet { Closet, Importance, Percent }
import ./energy { Energy, Supply }
import ./forecast { MainsReturn }
import ./shutdown_cost { off_by, wait_for_users }

// A machine that's `leaving` has been told to stop. Its grace left is negative once it's overdue.
pub type Standing = up | leaving(grace_left: Duration) | off

pub data Plan {
  // How long to wait before telling each machine to stop. That's `forever` for one that can stay
  // on, or that isn't up.
  stop_times: List<Duration>,
  // False if a machine may lose power before it's off.
  is_safe: Bool,
}

// The most that the batteries may hold, and how much of the margin a machine can do without.
pub data Leeway { supplies: List<Supply>, lateness: Duration }

// A machine that's stopped at its last safe moment has nothing to spare, so a reading that's
// rounded down or a stop that's a little late makes it look short of its margin. That's no reason
// to stop its neighbors. So the `lenient` outlook, which has the leeway, says who's in danger and
// who goes early for them. The `strict` one gives every time in the plan.
type Planner { strict: Outlook, lenient: Outlook }

pub fn plan(
  closet: Closet,
  supplies: [Supply],
  standings: [Standing],
  leeway: Leeway? = none,
) -> Plan {
  allowed = leeway else Leeway { supplies, lateness: 0s }
  planner = Planner {
    strict: Outlook(closet, supplies, standings, closet.margin),
    lenient: Outlook(closet, allowed.supplies, standings, closet.margin - allowed.lateness),
  }

  deadlines = planner.settle_for_returns()
  off_times = planner.strict.off_times(deadlines)
  stop_times = List.filled_by(standings.size, machine => {
    if standings[machine] is :up and off_times[machine] < forever {
      off_times[machine] - closet.machines[machine].stop_time
    } else {
      forever
    }
  })

  Plan { stop_times, is_safe: planner.strict.keep_power(planner.strict.to_save(), deadlines) }
}

// Brings these deadlines forward for shedding, last safe moments and rescues.
fn Planner.shed_and_settle(self, take deadlines: List<Duration>) -> List<Duration> {
  shed = @strict.with_shedding(deadlines)
  @sparing_bystanders(shed, @settle_and_rescue(shed))
}

fn Outlook.with_shedding(self, take deadlines: List<Duration>) -> List<Duration> {
  @shed(edit deadlines, :minor, @closet.shed_minor_at)
  @shed(edit deadlines, :normal, @closet.shed_normal_at)
  deadlines
}

// Has each battery's last machines off before it runs out. Deadlines only move earlier, which only
// saves charge, so a machine that has been settled stays safe.
fn Outlook.settle(self, take deadlines: List<Duration>) -> List<Duration> {
  var is_settled = List.filled(@standings.size, false)
  while @next_to_lose_power(deadlines, is_settled) is some(group) {
    last_safe = @last_safe(deadlines, group.machines, group)
    deadlines = with_deadline(deadlines, group.machines, last_safe)
    for machine in group.machines { is_settled[machine] = true }
  }

  deadlines
}

// Machines share an early deadline when the planner's batteries are low for a slow one, but that's
// no help from a bystander, which isn't on them. So unless it's too late for some machine, this
// lets bystanders last until the slowest is off, as far as their `usual` deadlines and charge
// allow.
fn Planner.sparing_bystanders(self, usual: [Duration], settled: [Duration]) -> List<Duration> {
  watched = @strict.to_save().filter(machine => @strict.needs_planner(machine))
  slowest = watched.map(machine => @strict.soonest[machine]).max() else return copy settled
  if not @lenient.keep_power(@strict.to_save(), settled) { return copy settled }

  // Off times, taken as deadlines, keep a user's early stop even if its storage's is put off.
  var deadlines = @strict.off_times(settled)
  short = @strict.losing_power(@strict.to_save(), deadlines)
  safe = @strict.to_save().filter(machine => not short.has(machine))
  bystanders = watched.filter(machine => {
    deadlines[machine] < min(usual[machine], slowest)
      and not short.has(machine)
      and not @strict.closet.machines[machine].batteries.any(
        battery => @strict.planner_batteries.has(battery)
      )
  })

  for _, alike in bystanders.group_by(machine => @strict.closet.machines[machine].batteries) {
    latest = latest_safe(slowest, time => {
      trial = put_off(copy deadlines, alike, time, usual)
      @strict.keep_power(safe, trial) and (short.is_empty() or @lenient.keep_power(short, trial))
    })

    deadlines = @strict.off_times(put_off(deadlines, alike, latest, usual))
  }

  deadlines
}

// Has the machines of one rank stop once all their batteries are down to `percent`, wherever that
// saves charge for a more important machine.
fn Outlook.shed(self, edit deadlines: List<Duration>, rank: Importance, percent: Percent) {
  ranks = @closet.ranks(machine => @standings[machine] is :up)
  var is_contested = List.filled(@supplies.size, false)
  var has_healthy_user = List.filled(ranks.size, false)
  is_planner_draining =
    @closet.planner_batteries.all(battery => not @supplies[battery].is_healthy())
  for index, machine in @closet.machines {
    if @standings[index] is not :up { continue }
    if energy.has_healthy_supply(machine, @supplies) {
      for need in machine.needs { has_healthy_user[need] = true }
    }

    if ranks[index].is_above(rank) and not energy.has_healthy_supply(machine, @supplies) {
      for battery in machine.batteries { is_contested[battery] = true }
      if is_planner_draining {
        for battery in @closet.planner_batteries { is_contested[battery] = true }
      }
    }
  }

  marks = List.filled_by(@supplies.size, battery => energy.charge_at(@closet, battery, percent))
  fall_times = @fall_times(@draw_times(deadlines), marks)
  for index, machine in @closet.machines {
    if ranks[index] != rank or has_healthy_user[index] { continue }
    if machine.batteries.any(battery => is_contested[battery]) {
      shed_time = fall_times[last_battery(machine.batteries, fall_times)]
      deadlines[index] = min(deadlines[index], shed_time + machine.stop_time)
    }
  }
}

// Machines that would all lose power when one battery runs out.
data Group { machines: List<Size>, blackout: Duration }

// Finds the first battery whose running out would cost an unsettled machine its power.
fn Outlook.next_to_lose_power(self, deadlines: [Duration], is_settled: [Bool]) -> Group? {
  draw_times = @draw_times(deadlines)
  empty_times = @empty_times(draw_times)
  limits = List.filled_by(draw_times.size, machine => @limiting_battery(machine, empty_times))
  first = try @to_save()
    .filter(machine => not is_settled[machine])
    .filter(machine => empty_times[limits[machine]] < draw_times[machine])
    .min_by(machine => empty_times[limits[machine]])

  Group {
    machines: @to_save().filter(machine => limits[machine] == limits[first]),
    blackout: empty_times[limits[first]],
  }
}

// Searches for the latest deadline for `to_stop` at which all of a group keep power until they're
// off. That's often past the blackout, since those that stop first stretch the charge for the rest.
// If no deadline is safe, it returns 0s, which gives them the best chance.
fn Outlook.last_safe(self, deadlines: [Duration], to_stop: [Size], group: Group) -> Duration {
  // With this deadline, nothing would be off any sooner until after the blackout.
  too_late = group.blackout + (@soonest.max() else 0s)
  latest_safe(too_late, time => {
    @keep_power(group.machines, with_deadline(copy deadlines, to_stop, time))
  })
}

// The latest safe time before this limit, to within a millisecond, or 0s if there's none.
fn latest_safe(limit: Duration, is_safe: fn(Duration) -> Bool) -> Duration {
  var safe = 0s, too_late = limit
  while too_late - safe > 1ms {
    middle = safe + (too_late - safe) / 2
    if is_safe(middle) { safe = middle } else { too_late = middle }
  }

  safe
}

fn with_deadline(take deadlines: List<Duration>, machines: [Size], by: Duration) -> List<Duration> {
  for machine in machines { deadlines[machine] = min(deadlines[machine], by) }
  deadlines
}

fn put_off(
  take deadlines: List<Duration>,
  machines: [Size],
  until: Duration,
  limits: [Duration],
) -> List<Duration> {
  for machine in machines {
    deadlines[machine] = max(deadlines[machine], min(until, limits[machine]))
  }

  deadlines
}

fn earliest(these: [Duration], those: [Duration]) -> List<Duration> {
  List.filled_by(these.size, machine => min(these[machine], those[machine]))
}
