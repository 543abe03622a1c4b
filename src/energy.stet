// How the machines drain the batteries.
import ./closet { Closet, Machine, Percent }

// In microjoules, so that watts times a Duration's microseconds is exact.
pub type Energy = Int where it >= 0

pub const tenth_of_a_watt_hour = 360_000_000

// A battery's state. Its charge is only what lies above the level that counts as empty.
pub data Supply { is_on_mains: Bool, charge: Energy }

pub fn Supply.is_live(self) -> Bool { @is_on_mains or @charge > 0 }

pub fn has_healthy_supply(machine: Machine, supplies: [Supply]) -> Bool {
  machine.batteries.any(battery => supplies[battery].is_on_mains)
}

// The usable energy in a battery whose gauge shows this percentage.
pub fn charge_at(closet: Closet, battery: Size, percent: Percent) -> Energy {
  one_percent = closet.batteries[battery].capacity().units * (tenth_of_a_watt_hour / 100)
  one_percent * max(percent - closet.empty_at, 0)
}

// The watts that each battery delivers. A machine draws evenly from those of its supplies that are
// live, so when one runs out, the others take on its share.
pub fn loads(closet: Closet, supplies: [Supply], is_drawing: fn(Int) -> Bool) -> List<Int> {
  var watts: List<Int> = closet.batteries.map(battery => Int(battery.other_watts))
  for index, machine in closet.machines {
    if not is_drawing(index) { continue }
    live_count = machine.batteries.count(battery => supplies[battery].is_live())
    for battery in machine.batteries {
      if supplies[battery].is_live() { watts[battery] += machine.watts.ceil_div(live_count) }
    }
  }

  watts
}

fn time_to_use(charge: Energy, watts: Int) -> Duration {
  if watts == 0 { forever } else { charge.ceil_div(watts) * 1us }
}

pub fn left_after(charge: Energy, watts: Int, time: Duration) -> Energy {
  if time >= time_to_use(charge, watts) { 0 } else { charge - watts * time.micros() }
}

// Predicts how long each battery takes to fall to its mark, if each machine draws power for the
// time in `draw_times`. It's `forever` for a battery that never gets there.
pub fn times_to_fall(
  closet: Closet,
  supplies_now: [Supply],
  draw_times: [Duration],
  marks: [Energy],
) -> List<Duration> {
  var supplies = copy supplies_now, times = List.filled(marks.size, forever), elapsed = 0s
  loop {
    watts = loads(closet, supplies, machine => draw_times[machine] > elapsed)

    // The loads are steady until a machine goes off or a battery runs out.
    var steady_for = forever
    for time in draw_times {
      if elapsed < time < forever { steady_for = min(steady_for, time - elapsed) }
    }

    for battery, supply in supplies {
      if supply.is_on_mains { continue }
      if supply.charge > marks[battery] {
        steady_for = min(steady_for, time_to_use(supply.charge - marks[battery], watts[battery]))
      } else {
        times[battery] = min(times[battery], elapsed)
        if supply.charge > 0 {
          steady_for = min(steady_for, time_to_use(supply.charge, watts[battery]))
        }
      }
    }

    if steady_for == forever { return times }
    elapsed += steady_for
    for battery, edit supply in supplies {
      if not supply.is_on_mains {
        supply.charge = left_after(supply.charge, watts[battery], steady_for)
      }
    }
  }
}

pub fn times_to_empty(
  closet: Closet,
  supplies: [Supply],
  draw_times: [Duration],
) -> List<Duration> {
  times_to_fall(closet, supplies, draw_times, List.filled(supplies.size, 0))
}
