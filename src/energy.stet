// How the machines drain the batteries.
import ./closet { Closet, Machine, Percent }

// In microjoules, so that watts times a Duration's microseconds is exact.
pub type Energy = Int where it >= 0

pub const tenth_of_a_watt_hour = 360_000_000

// What's known of a battery. One that's healthy keeps its machines on. One that's silent hasn't
// answered for three polls' time, so it may be dead, whatever it's reckoned to have left.
pub table State       | is_healthy: Bool | is_silent: Bool | has_answered: Bool {
  on_mains            | true             | false           | true
  on_battery          | false            | false           | true
  // Its last answer showed mains, so its outage is only assumed.
  silent_after_mains  | false            | true            | true
  silent_after_outage | false            | true            | true
  // It has never answered. That may be a mistake in its command, which shouldn't stop anything.
  awaited             | true             | false           | false
  // It has never answered, though it has had time to, and there's an outage.
  presumed_dead       | false            | true            | false
}

// Its charge is only what lies above the level that counts as empty.
pub data Supply { state: State, charge: Energy }

pub fn Supply.is_healthy(self) -> Bool { @state.is_healthy }

pub fn Supply.is_silent(self) -> Bool { @state.is_silent }

pub fn Supply.is_live(self) -> Bool { @is_healthy() or @charge > 0 }

pub fn Supply.has_shown_outage(self) -> Bool { @state is :on_battery | :silent_after_outage }

pub fn has_healthy_supply(machine: Machine, supplies: [Supply]) -> Bool {
  machine.batteries.any(battery => supplies[battery].is_healthy())
}

// Those of these batteries that answer, or all of them if none does.
pub fn dependable(batteries: [Size], supplies: [Supply]) -> List<Size> {
  answering = batteries.filter(battery => not supplies[battery].is_silent())
  if answering.is_empty() { copy batteries } else { answering }
}

// The usable energy in a battery whose gauge shows this percentage.
pub fn charge_at(closet: Closet, battery: Size, percent: Percent) -> Energy {
  one_percent = closet.batteries[battery].capacity().units * (tenth_of_a_watt_hour / 100)
  one_percent * max(percent - closet.empty_at, 0)
}

// The watts that each battery delivers. A machine draws evenly from those of its supplies that are
// live, so when one runs out, the others take on its share. A silent one may be dead or just
// unplugged, so it keeps its share, but those that answer count as supplying that too.
pub fn loads(closet: Closet, supplies: [Supply], is_drawing: fn(Int) -> Bool) -> List<Int> {
  var watts: List<Int> = closet.batteries.map(battery => Int(battery.other_watts))
  for index, machine in closet.machines {
    if is_drawing(index) {
      for_each_share(machine, supplies, (battery, share) => watts[battery] += share)
    }
  }

  watts
}

pub fn for_each_share(machine: Machine, supplies: [Supply], handle: fn(Size, Int)) {
  live_count = machine.batteries.count(battery => supplies[battery].is_live())
  answering_count = machine.batteries.count(battery => {
    supplies[battery].is_live() and not supplies[battery].is_silent()
  })

  for battery in machine.batteries {
    if not supplies[battery].is_live() { continue }
    sharers = if supplies[battery].is_silent() { live_count } else { answering_count }
    handle(battery, machine.watts.ceil_div(sharers))
  }
}

pub fn time_to_use(charge: Energy, watts: Int) -> Duration {
  if watts == 0 { forever } else { charge.ceil_div(watts) * 1us }
}

pub fn left_after(charge: Energy, watts: Int, time: Duration) -> Energy {
  if time >= time_to_use(charge, watts) { 0 } else { charge - watts * time.micros() }
}
