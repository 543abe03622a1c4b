// What a complete shutdown takes, for claims to use. It's written from NOTES.md, and shares no code
// with src/reserve.stet or src/planner.stet.
import ./closet { Closet }
import ./promises { batteries_of, needs_are_complete, needs_of }

spec fn draws_on(closet: Closet, machine: Int, battery: Int) -> Bool {
  any its in batteries_of(closet, machine) { its == battery }
}

// If everything were stopped now, how long a machine would wait for its users from `first` on.
pub spec fn wait_for_users(closet: Closet, machine: Int, first: Int) -> Duration {
  decreases closet.machines.size - first

  user = closet.machines.get(first) else return 0s
  others = wait_for_users(closet, machine, first + 1)
  if not user.needs.any(need => need == machine) { return others }
  max(others, wait_for_users(closet, first, first + 1) + user.stop_time)
}

// When a machine would be off in that shutdown, if each took its whole grace period.
pub spec fn off_by(closet: Closet, machine: Int) -> Duration {
  wait_for_users(closet, machine, machine + 1) + (closet.machines.get(machine)?.stop_time else 0s)
}

// When a battery's machines would all be off, of the closet's first `count`.
pub spec fn all_off_by(closet: Closet, battery: Int, count: Int) -> Duration {
  if count <= 0 { return 0s }
  others = all_off_by(closet, battery, count - 1)
  if draws_on(closet, count - 1, battery) { max(others, off_by(closet, count - 1)) } else { others }
}

// When the closet's first `count` machines would all be off, whatever their batteries.
pub spec fn closet_off_by(closet: Closet, count: Int) -> Duration {
  if count <= 0 {
    0s
  } else {
    max(closet_off_by(closet, count - 1), off_by(closet, count - 1))
  }
}

// How long a battery is needed: for its own machines, or for them all if it feeds the planner.
pub spec fn needed_until(closet: Closet, battery: Int) -> Duration {
  if any its in closet.planner_batteries { its == battery } {
    closet_off_by(closet, closet.machines.size)
  } else {
    all_off_by(closet, battery, closet.machines.size)
  }
}

// The microjoules that a load uses until this time, and for the margin after it.
pub spec fn use_until(closet: Closet, watts: Int, time: Duration) -> Int {
  watts * (time + closet.margin).micros()
}

// What a machine may take from a battery in that shutdown. One with two supplies counts in full on
// each, for as long as that battery is needed.
pub spec fn share_of(closet: Closet, battery: Int, machine: Int) -> Int {
  if not draws_on(closet, machine, battery) { return 0 }
  time = if batteries_of(closet, machine).size == 1 {
    off_by(closet, machine)
  } else {
    needed_until(closet, battery)
  }

  use_until(closet, closet.machines[machine].watts, time)
}

pub spec fn shutdown_energy(closet: Closet, battery: Int) -> Int {
  other_watts = closet.batteries.get(battery)?.other_watts else 0
  use_until(closet, other_watts, needed_until(closet, battery))
    + range_list(0, closet.machines.size).sum(machine => share_of(closet, battery, machine))
}

// That shutdown is a real one: storage gets its whole stopping time after each of its users is off.
pub proof fn storage_outlasts_its_users(closet: Closet, storage: Size, user: Size) {
  require needs_are_complete(closet.machines), needs_of(closet, user).has(storage)
  claim off_by(closet, storage) >= off_by(closet, user) + closet.machines[storage].stop_time

  waits_for_each_user(closet, storage, user, storage + 1)
}

proof fn waits_for_each_user(closet: Closet, storage: Size, user: Size, first: Int) {
  require 0 <= first <= user, needs_of(closet, user).has(storage)
  claim wait_for_users(closet, storage, first) >= off_by(closet, user)
  decreases user - first

  if first < user { waits_for_each_user(closet, storage, user, first + 1) }
}

// And no machine is budgeted less than its whole load until it's off, on any of its batteries.
pub proof fn no_machine_is_left_short(closet: Closet, battery: Size, machine: Size) {
  require draws_on(closet, machine, battery)
  claim share_of(closet, battery, machine)
    >= use_until(closet, closet.machines[machine].watts, off_by(closet, machine))

  lasts_for_each_machine(closet, battery, machine, closet.machines.size)
  lasts_for_the_closet(closet, machine, closet.machines.size)
}

// Nor would the planner go down before any machine is off, whichever batteries that one has.
pub proof fn planner_outlasts_each_machine(closet: Closet, battery: Size, machine: Size) {
  require closet.planner_batteries.has(battery), machine < closet.machines.size
  claim needed_until(closet, battery) >= off_by(closet, machine)

  // Such a battery is needed until the whole closet is off.
  lasts_for_the_closet(closet, machine, closet.machines.size)
}

proof fn lasts_for_the_closet(closet: Closet, machine: Size, count: Int) {
  require machine < count
  claim closet_off_by(closet, count) >= off_by(closet, machine)

  if machine < count - 1 { lasts_for_the_closet(closet, machine, count - 1) }
}

proof fn lasts_for_each_machine(closet: Closet, battery: Size, machine: Size, count: Int) {
  require machine < count, draws_on(closet, machine, battery)
  claim all_off_by(closet, battery, count) >= off_by(closet, machine)

  if machine < count - 1 { lasts_for_each_machine(closet, battery, machine, count - 1) }
}
