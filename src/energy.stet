// How the machines drain the batteries.
import ./closet { Closet, Machine, Percent }

// In microjoules, so that watts times a Duration's microseconds is exact.
pub type Energy = Int where it >= 0

pub const tenth_of_a_watt_hour = 360_000_000

// A battery's state. Its charge is only what lies above the level that counts as empty.
pub data Supply {
  is_on_mains: Bool,
  charge: Energy,
  is_silent: Bool = false,          // so it may be dead, whatever it's reckoned to have left
  is_outage_assumed: Bool = false,  // from that silence, since its last answer didn't show one
  // For a forecast in which mains is still to return, how long it drains before that.
  mains_in: Duration = 0s,
}

pub fn Supply.regaining_mains(self, time: Duration) -> Supply {
  Supply { ..self, is_on_mains: true, mains_in: time }
}

pub fn Supply.is_live(self) -> Bool { @is_on_mains or @charge > 0 }

pub fn Supply.has_shown_outage(self) -> Bool { not @is_on_mains and not @is_outage_assumed }

pub fn has_healthy_supply(machine: Machine, supplies: [Supply]) -> Bool {
  machine.batteries.any(battery => supplies[battery].is_on_mains)
}

// Those of these batteries that answer, or all of them if none does.
pub fn dependable(batteries: [Size], supplies: [Supply]) -> List<Size> {
  answering =
    batteries.filter(battery => supplies[battery].is_on_mains or not supplies[battery].is_silent)
  if answering.is_empty() { copy batteries } else { answering }
}

// The usable energy in a battery whose gauge shows this percentage.
pub fn charge_at(closet: Closet, battery: Size, percent: Percent) -> Energy {
  one_percent = closet.batteries[battery].capacity().units * (tenth_of_a_watt_hour / 100)
  one_percent * max(percent - closet.empty_at, 0)
}

// The watts that each battery delivers. A machine draws evenly from those of its supplies that are
// live, so when one runs out, the others take on its share. A silent one may be dead or just
// unplugged, so it keeps its share, but those that answer count as supplying that too.
pub fn loads(closet: Closet, supplies: [Supply], is_drawing: fn(Int) -> Bool) -> List<Int> {
  var watts: List<Int> = closet.batteries.map(battery => Int(battery.other_watts))
  for index, machine in closet.machines {
    if is_drawing(index) {
      for_each_share(machine, supplies, (battery, share) => watts[battery] += share)
    }
  }

  watts
}

fn for_each_share(machine: Machine, supplies: [Supply], handle: fn(Size, Int)) {
  live_count = machine.batteries.count(battery => supplies[battery].is_live())
  answering_count = machine.batteries.count(battery => {
    supplies[battery].is_live() and not supplies[battery].is_silent
  })

  for battery in machine.batteries {
    if not supplies[battery].is_live() { continue }
    sharers = if supplies[battery].is_silent { live_count } else { answering_count }
    handle(battery, machine.watts.ceil_div(sharers))
  }
}

fn time_to_use(charge: Energy, watts: Int) -> Duration {
  if watts == 0 { forever } else { charge.ceil_div(watts) * 1us }
}

pub fn left_after(charge: Energy, watts: Int, time: Duration) -> Energy {
  if time >= time_to_use(charge, watts) { 0 } else { charge - watts * time.micros() }
}

// Predicts how long each battery takes to fall to its mark, if each machine draws power for the
// time in `draw_times`. It's `forever` for a battery that never gets there, or gets mains back.
pub fn times_to_fall(
  closet: Closet,
  supplies_now: [Supply],
  draw_times: [Duration],
  marks: [Energy],
) -> List<Duration> {
  var supplies = copy supplies_now, times = List.filled(marks.size, forever), elapsed = 0s
  for edit supply in supplies {
    if supply.mains_in > 0s { supply.is_on_mains = false }
  }

  var watts = loads(closet, supplies, machine => draw_times[machine] > 0s)
  var going_off = List.filled_by(draw_times.size, machine => machine)
  going_off.retain(machine => 0s < draw_times[machine] < forever)
  going_off.sort_by_int(machine => -draw_times[machine].micros())  // The next to go is last.
  loop {
    // No battery can get to its mark, run out or get mains back sooner than at these loads, since
    // they only fall until one does.
    var step = forever
    for battery, supply in supplies {
      if supply.is_on_mains { continue }
      if supply.mains_in > 0s { step = min(step, supply.mains_in - elapsed) }
      if supply.charge > marks[battery] {
        step = min(step, time_to_use(supply.charge - marks[battery], watts[battery]))
      } else {
        times[battery] = min(times[battery], elapsed)
        if supply.charge > 0 { step = min(step, time_to_use(supply.charge, watts[battery])) }
      }
    }

    if step == forever { return times }

    // The machines that go off within this step take their part first.
    before = copy supplies
    while going_off.last() is some(next) and draw_times[next] <= elapsed + step {
      for_each_share(closet.machines[next], before, (battery, share) => {
        watts[battery] -= share
        edit charge = supplies[battery].charge
        charge = left_after(charge, share, draw_times[next] - elapsed)
      })

      _ = going_off.pop()
    }

    elapsed += step
    var changed = List<Size>()
    for battery, edit supply in supplies {
      if supply.mains_in > 0s and supply.mains_in <= elapsed {
        supply = Supply { is_on_mains: true, charge: supply.charge }
        times[battery] = forever
        changed.push(battery)
      } else if not supply.is_on_mains and before[battery].charge > 0 {
        supply.charge = left_after(supply.charge, watts[battery], step)
        if supply.charge == 0 { changed.push(battery) }
      }
    }

    // The machines on those batteries share their loads out afresh.
    if changed.is_empty() { continue }
    for index, machine in closet.machines {
      if draw_times[index] > elapsed and machine.batteries.any(battery => changed.has(battery)) {
        for_each_share(machine, before, (battery, share) => watts[battery] -= share)
        for_each_share(machine, supplies, (battery, share) => watts[battery] += share)
      }
    }
  }
}

pub fn times_to_empty(
  closet: Closet,
  supplies: [Supply],
  draw_times: [Duration],
) -> List<Duration> {
  times_to_fall(closet, supplies, draw_times, List.filled(supplies.size, 0))
}
