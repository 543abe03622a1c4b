// How the machines drain the batteries.
import ./closet { Closet, Machine, Percent }

// In microjoules, so that watts times a Duration's microseconds is exact.
pub type Energy = Int where it >= 0

pub const tenth_of_a_watt_hour = 360_000_000

// What's known of a battery.
pub type State =
  | on_mains
  | awaited  // It has never answered, which may only be a mistake in its command.
  | on_battery
  | silent_after_outage
  | silent_after_mains  // So its outage is only assumed.
  | presumed_dead       // It has never answered, though it has had time to, and there's an outage.

// Its charge is only what lies above the level that counts as empty.
pub data Supply { state: State, charge: Energy }

// Whether it keeps its machines on. A mistake in a poll's command shouldn't stop anything.
pub fn Supply.is_healthy(self) -> Bool { @state is :on_mains | :awaited }

// It hasn't answered for three polls' time, so it may be dead, whatever it's reckoned to have left.
pub fn Supply.is_silent(self) -> Bool {
  @state is :silent_after_outage | :silent_after_mains | :presumed_dead
}

pub fn Supply.has_answered(self) -> Bool { @state is not :awaited | :presumed_dead }

pub fn Supply.is_live(self) -> Bool { @is_healthy() or @charge > 0 }

pub fn Supply.has_shown_outage(self) -> Bool { @state is :on_battery | :silent_after_outage }

pub fn has_healthy_supply(machine: Machine, supplies: [Supply]) -> Bool {
  machine.batteries.any(battery => supplies[battery].is_healthy())
}

// Those of these batteries that answer, or all of them if none does.
pub fn dependable(batteries: [Size], supplies: [Supply]) -> List<Size> {
  answering = batteries.filter(battery => not supplies[battery].is_silent())
  if answering.is_empty() { copy batteries } else { answering }
}

// The usable energy in a battery whose gauge shows this percentage.
pub fn charge_at(closet: Closet, battery: Size, percent: Percent) -> Energy {
  one_percent = closet.batteries[battery].capacity().units * (tenth_of_a_watt_hour / 100)
  one_percent * max(percent - closet.empty_at, 0)
}

// The watts that each battery delivers. A machine draws evenly from those of its supplies that are
// live, so when one runs out, the others take on its share. A silent one may be dead or just
// unplugged, so it keeps its share, but those that answer count as supplying that too.
pub fn loads(closet: Closet, supplies: [Supply], is_drawing: fn(Int) -> Bool) -> List<Int> {
  var watts: List<Int> = closet.batteries.map(battery => Int(battery.other_watts))
  for index, machine in closet.machines {
    if is_drawing(index) {
      for_each_share(machine, supplies, (battery, share) => watts[battery] += share)
    }
  }

  watts
}

pub fn for_each_share(machine: Machine, supplies: [Supply], handle: fn(Size, Int)) {
  var live_count = 0, answering_count = 0
  for battery in machine.batteries {
    if not supplies[battery].is_live() { continue }
    live_count += 1
    if not supplies[battery].is_silent() { answering_count += 1 }
  }

  for battery in machine.batteries {
    if not supplies[battery].is_live() { continue }
    sharers = if supplies[battery].is_silent() { live_count } else { answering_count }
    handle(battery, machine.watts.ceil_div(sharers))
  }
}

pub fn time_to_use(charge: Energy, watts: Int) -> Duration {
  if watts == 0 { forever } else { charge.ceil_div(watts) * 1us }
}

pub fn left_after(charge: Energy, watts: Int, time: Duration) -> Energy {
  if time >= time_to_use(charge, watts) { 0 } else { charge - watts * time.micros() }
}
