// The terms for claims about how the controller comes to believe what it does.
import ./closet { Battery, Closet, Figures, Machine }
import ./energy { Supply }
import ./gauge { Gauge, Reading }
import ./handover { Grace, Handover }
import ./rules { Situation }
import ./status { Status }

// What a battery last said, and when.
pub spec fn last_answer(gauge: Gauge?) -> (Reading, Duration)? {
  known = try gauge
  (known.reading, known.heard_at)
}

// The lesser of a battery's `watt_hours` and its figure.
pub spec fn microjoules_when_full(closet: Closet, battery: Int) -> Int {
  its = closet.batteries.get(battery) else return 0
  listed = its.watt_hours * 3600 * 1_000_000
  if its.figure is some(figure) { min(listed, figure.units * 360 * 1_000_000) } else { listed }
}

// Each battery has the figure that's under its name, unless it's never measured.
pub spec fn has_its_figures(closet: Closet, figures: Figures) -> Bool {
  every battery in closet.batteries {
    battery.figure == if battery.may_measure { figures.get(battery.name) } else { none }
  }
}

pub spec fn battery_names_differ(batteries: [Battery]) -> Bool {
  every later in 0..batteries.size {
    every earlier in 0..later { batteries[earlier].name != batteries[later].name }
  }
}

pub spec fn differs_only_in_figures(before: Closet, after: Closet) -> Bool {
  identical(after, Closet { ..before, batteries: after.batteries })
    and after.batteries.size == before.batteries.size
    and every at, battery in after.batteries {
      battery == Battery { ..before.batteries[at], figure: battery.figure }
    }
}

// No more than the battery holds at this reading of its gauge, less what counts as empty.
pub spec fn is_within(closet: Closet, battery: Int, charge: Int, percent: Int) -> Bool {
  charge * 100 <= microjoules_when_full(closet, battery) * max(percent - closet.empty_at, 0)
}

// Whether none of these supplies has more charge than its battery could hold.
pub spec fn are_possible(closet: Closet, supplies: [Supply]) -> Bool {
  every battery, supply in supplies { is_within(closet, battery, supply.charge, 100) }
}

// A battery that has answered is on mains only if it said so within three polls' time, and its
// charge is then what it said, less what counts as empty. Otherwise it's no more than that. One
// that hasn't answered has no charge. One with no recent answer is silent, after whatever its last
// one showed.
pub spec fn follows_answer(
  closet: Closet,
  battery: Int,
  gauge: Gauge?,
  now: Duration,
  supply: Supply,
) -> Bool {
  known = gauge else return supply.charge == 0 and supply.state is :awaited | :presumed_dead
  is_recent = now - known.heard_at < closet.poll_interval * 3
  usable_percent = max(known.reading.percent - closet.empty_at, 0)
  (supply.state is :on_mains) == (known.reading.is_on_mains and is_recent)
    and (supply.state is :on_battery) == (not known.reading.is_on_mains and is_recent)
    and (supply.state is :silent_after_mains) == (known.reading.is_on_mains and not is_recent)
    and (supply.state is :silent_after_outage) == (not known.reading.is_on_mains and not is_recent)
    and is_within(closet, battery, supply.charge, known.reading.percent)
    and is_within(closet, battery, known.reckoned, known.reading.percent)
    and is_within(closet, battery, known.smoothed, 100)
    and if supply.state is :on_mains {
      supply.charge * 100 == microjoules_when_full(closet, battery) * usable_percent
    }
}

pub spec fn follows_answers(closet: Closet, gauges: [Gauge?], situation: Situation) -> Bool {
  situation.supplies.size == gauges.size
    and situation.last_outages.size == gauges.size
    and every battery in 0..gauges.size {
      follows_answer(closet, battery, gauges[battery], situation.now, situation.supplies[battery])
    }
}

// One of its batteries last said that it's off mains, and either empty or down to its level.
pub spec fn shows_its_level(closet: Closet, gauges: [Gauge?], machine: Machine) -> Bool {
  machine.level is some(level) and any battery in machine.batteries {
    battery < gauges.size
      and gauges[battery] is some(known)
      and not known.reading.is_on_mains
      and (known.reading.percent <= level or known.reading.percent <= closet.empty_at)
  }
}

// The settling time begins again for each battery that wasn't known to be on mains, and no other.
pub spec fn tracks_outages(before: Situation, after: Situation) -> Bool {
  every battery, supply in before.supplies {
    if supply.state is :on_mains {
      after.last_outages.get(battery) == before.last_outages.get(battery)
    } else {
      after.last_outages.get(battery) == after.now
    }
  }
}

// No machine's status changes, except that one that was never stopped may come to count as stopped.
pub spec fn only_adds_doubt(before: Situation, after: Situation) -> Bool {
  after.statuses.size == before.statuses.size and every machine, status in after.statuses {
    status == before.statuses[machine]
      or (before.statuses[machine]
          is Status { phase: :running | :in_doubt(none), history: :untouched, .. }
        and status
          == Status { ..before.statuses[machine], phase: :in_doubt(none), history: :drained })
  }
}

pub spec fn changes_only(machine: Int, before: Situation, after: Situation) -> Bool {
  every other, status in after.statuses { other == machine or before.statuses.get(other) == status }
}

pub spec fn was_told_to_stop(status: Status) -> Bool { status.history is :told_to_stop | :left_off }

// It hasn't been brought back since it was told to stop, or since its batteries were all empty.
pub spec fn counts_as_stopped(status: Status) -> Bool {
  status.phase is :stopping(_) | :forcing(_) | :in_doubt(some(_)) | :off
    or status.history is not :untouched
}

// Every machine is in doubt if the last run left any off, or ended in an outage. Otherwise just
// those are that were still in doubt then, and all that they need.
pub spec fn is_doubted(closet: Closet, earlier: Handover, machine: Int) -> Bool {
  earlier.stopped.size > 0 or earlier.saw_outage or any index, other in closet.machines {
    earlier.in_doubt.has(other.name)
      and (index == machine or any need in other.needs { need == machine })
  }
}

// It's this machine's, and this run began no later than the margin after its end.
pub spec fn is_inheritable(closet: Closet, machine: Machine, grace: Grace) -> Bool {
  grace.machine == machine.name and -grace.ends_at <= closet.margin
}
