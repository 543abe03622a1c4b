// Works backward from the batteries' exhaustion to the last safe moment to stop each machine. A
// plan holds only for the moment that it's made, and all its times count from then.
//
// The work is done on *deadlines*, the time by which each machine has to be off, in this order:
//
//   plan_for_returns, in rounds
//     plan_for_levels, in rounds
//       level_deadlines       levels.stet      when machines are down to their levels
//       run_passes
//         shed                shedding.stet    less important machines leave the charge to others
//         stop_in_time        in_time.stet     each is off before its battery runs out
//         rescue              rescue.stet      neighbors go early for one that it's too late for
//         keep_bystanders_on  bystanders.stet  early stops that save nothing are put off
//     allow_for_returns       returns.stet     runs the passes again for each return of mains
//
// Those files are in src/planner/, with outlook.stet, which says what would come of any deadlines.
part planner/outlook, planner/levels, planner/shedding, planner/in_time
part planner/rescue, planner/bystanders, planner/returns

import ./closet { Closet, Importance, Percent }
import ./energy { Energy, Supply }
import ./forecast { MainsReturn }
import ./shutdown_cost { off_by, wait_for_users }

// Two rounds agree if no stop has moved by more than this.
const tolerance = 10ms

// Some plans' rounds never agree, so these bound the time that planning takes. Stopping sooner is
// safe, but leaves some stops earlier than they have to be.
//
// In small random closets, returns that agree at all do so within four rounds, and this is twice
// that.
const max_return_rounds = 8

// A large closet's rounds are slow, and two are the fewest that plan afresh around the early stops.
const max_return_rounds_if_large = 2

// In those closets, levels that agree at all do so within seven. But a round may close only part of
// the gap, and few plans go in a circle, so it costs little to allow many more.
const max_level_rounds = 30

// A machine that's `leaving` has been told to stop. Its grace left is negative once it's overdue.
pub type Standing = up | leaving(grace_left: Duration) | off

pub data Plan {
  // How long to wait before telling each machine to stop. That's `forever` for one that can stay
  // on, or that isn't up.
  stop_times: List<Duration>,
  // False if a machine may lose power before it's off.
  is_safe: Bool,
}

// The most that the batteries may hold, and how much of the margin a machine can do without.
pub data Leeway { supplies: List<Supply>, lateness: Duration }

// A machine that's stopped at its last safe moment has nothing to spare, so a reading that's
// rounded down or a stop that's a little late makes it look short of its margin. That's no reason
// to stop its neighbors. So the `lenient` outlook, which has the leeway, says who's in danger and
// who goes early for them. The `strict` one gives every time in the plan.
type Planner { strict: Outlook, lenient: Outlook }

pub fn plan(
  closet: Closet,
  supplies: [Supply],
  standings: [Standing],
  leeway: Leeway? = none,
) -> Plan {
  allowed = leeway else Leeway { supplies, lateness: 0s }
  planner = Planner {
    strict: Outlook(closet, supplies, standings, closet.margin),
    lenient: Outlook(closet, allowed.supplies, standings, closet.margin - allowed.lateness),
  }

  deadlines = planner.plan_for_returns()
  off_times = planner.strict.off_times(deadlines)
  stop_times = List.filled_by(standings.size, machine => {
    if standings[machine] is :up and off_times[machine] < forever {
      off_times[machine] - closet.machines[machine].stop_time
    } else {
      forever
    }
  })

  Plan { stop_times, is_safe: planner.strict.keep_power(planner.strict.to_save(), deadlines) }
}

// Each round finds the stops that a return of mains brings forward, and the next plans the others
// afresh around them. The finding comes last, so every round's plan is safe.
fn Planner.plan_for_returns(self) -> List<Duration> {
  var limits = List.filled(@strict.standings.size, forever), deadlines = copy limits
  rounds = if @strict.is_large() { max_return_rounds_if_large } else { max_return_rounds }
  for _ in 0..rounds {
    planned = @plan_for_levels(limits)
    deadlines = @allow_for_returns(planned)
    off_times = @strict.off_times(planned)
    moved = @strict.to_save().filter(machine => deadlines[machine] + tolerance < off_times[machine])
    if moved.is_empty() { break }
    for machine in moved { limits[machine] = deadlines[machine] }
  }

  deadlines
}

// A stop at a level puts off the other stops, and those put off the levels, so each is planned from
// the other until they agree. The passes come last in each round, so every round's plan is safe. A
// rescue can make the rounds go in a circle, and then this returns the last plan with no stop past
// its level. The first is always one.
fn Planner.plan_for_levels(self, limits: [Duration]) -> List<Duration> {
  machines = @strict.machines_with_levels()
  var at_levels = @strict.level_deadlines(machines, limits)
  var deadlines = @run_passes(earliest(limits, at_levels), may_rescue: true)
  var in_time = copy deadlines
  for _ in 0..max_level_rounds {
    revised = @strict.revised_level_deadlines(machines, at_levels, deadlines)
    delays = machines.map(machine => revised[machine] - at_levels[machine])
    if delays.all(delay => delay >= -tolerance) {
      in_time = deadlines
      if delays.all(delay => delay <= tolerance) { break }
    }

    at_levels = revised
    deadlines = @run_passes(earliest(limits, at_levels), may_rescue: true)
  }

  in_time
}

// Brings these limits forward, wherever a machine has to be off sooner. The last two passes may put
// off a stop that the second made, but not past the machine's shedding.
fn Planner.run_passes(self, take limits: List<Duration>, may_rescue: Bool) -> List<Duration> {
  shed = @strict.shed(limits)
  var deadlines = @strict.stop_in_time(shed)
  if may_rescue { deadlines = @rescue(deadlines, shed) }
  @keep_bystanders_on(deadlines, shed)
}

// Narrows down when `holds` stops being true, to within a millisecond. It's taken to hold at
// `from`, and not at `to`. This returns the last time that it's known to, and the first that it's
// known not to.
fn bisect(from: Duration, to: Duration, holds: fn(Duration) -> Bool) -> (Duration, Duration) {
  var early = from, late = to
  while late - early > 1ms {
    middle = early + (late - early) / 2
    if holds(middle) { early = middle } else { late = middle }
  }

  (early, late)
}

// The latest safe time before this limit, or 0s if there's none.
fn latest_safe(limit: Duration, is_safe: fn(Duration) -> Bool) -> Duration {
  bisect(0s, limit, is_safe).0
}

fn with_deadline(take deadlines: List<Duration>, machines: [Size], by: Duration) -> List<Duration> {
  for machine in machines { deadlines[machine] = min(deadlines[machine], by) }
  deadlines
}

fn earliest(these: [Duration], those: [Duration]) -> List<Duration> {
  List.filled_by(these.size, machine => min(these[machine], those[machine]))
}
