// The terms in which the controller's claims are stated. They're written from SPEC.md, and share
// no code with what they check, so that one slip can't change both.
import ./closet { Closet, Importance, Machine }
import ./rules { Situation }
import ./shutdown_cost { shutdown_energy }
import ./status { Phase }

pub spec fn phase_of(situation: Situation, machine: Int) -> Phase? {
  situation.statuses.get(machine)?.phase
}

pub spec fn needs_of(closet: Closet, machine: Int) -> [Size] {
  if 0 <= machine < closet.machines.size { closet.machines[machine].needs } else { [] }
}

// Each machine comes after all that it needs, and lists whatever those need in turn.
pub spec fn needs_are_complete(machines: [Machine]) -> Bool {
  every user in 0..machines.size {
    every need in machines[user].needs {
      need < user and every further in machines[need].needs { machines[user].needs.has(further) }
    }
  }
}

pub spec fn batteries_of(closet: Closet, machine: Int) -> [Size] {
  if 0 <= machine < closet.machines.size { closet.machines[machine].batteries } else { [] }
}

pub spec fn is_up(situation: Situation, machine: Int) -> Bool {
  phase_of(situation, machine) is some(:running | :starting | :in_doubt(none))
}

pub spec fn grace_end(situation: Situation, machine: Int) -> Duration? {
  match phase_of(situation, machine) {
    some(:stopping(end) | :forcing(end) | :in_doubt(some(end))) => end
    else => none
  }
}

pub spec fn has_used_its_grace(situation: Situation, machine: Int) -> Bool {
  grace_end(situation, machine) is some(end) and end <= situation.now
}

pub spec fn has_no_users_left(closet: Closet, situation: Situation, storage: Int) -> Bool {
  every user in 0..closet.machines.size {
    if closet.machines[user].needs.has(storage) {
      phase_of(situation, user) is some(:off) or has_used_its_grace(situation, user)
    }
  }
}

spec fn is_healthy(situation: Situation, battery: Int) -> Bool {
  0 <= battery < situation.supplies.size
    and situation.supplies[battery].state is :on_mains | :awaited
}

spec fn is_fed(closet: Closet, situation: Situation, machine: Int) -> Bool {
  any battery in batteries_of(closet, machine) { is_healthy(situation, battery) }
}

pub spec fn must_stay_on(closet: Closet, situation: Situation, machine: Int) -> Bool {
  is_fed(closet, situation, machine)
    and every need in needs_of(closet, machine) { is_fed(closet, situation, need) }
}

// It has no healthy supply, and it's not just that its batteries are silent.
spec fn has_lost_mains(closet: Closet, situation: Situation, machine: Int) -> Bool {
  not is_fed(closet, situation, machine) and any battery in batteries_of(closet, machine) {
    situation.supplies.get(battery)?.state is some(:on_battery)
  }
}

// It was spared, and now it or something that it needs has lost mains again.
pub spec fn is_back_in_an_outage(closet: Closet, situation: Situation, machine: Int) -> Bool {
  phase_of(situation, machine) is some(:in_doubt(some(_)))
    and (has_lost_mains(closet, situation, machine)
      or any need in needs_of(closet, machine) { has_lost_mains(closet, situation, need) })
}

pub spec fn reserves_are_right(closet: Closet, reserves: [i128]) -> Bool {
  reserves.size == closet.batteries.size
    and every battery in 0..reserves.size { reserves[battery] == shutdown_energy(closet, battery) }
}

// A machine in danger is owed a stop that's due, or that failed, as soon as its users allow.
pub spec fn is_owed_a_stop(
  closet: Closet,
  situation: Situation,
  machine: Size,
  is_due: Bool,
) -> Bool {
  is_wanted = match phase_of(situation, machine) {
    some(:stopping(end)) => situation.statuses[machine].retry_at <= situation.now < end
    some(:in_doubt(some(end))) => is_due and situation.now < end
    else => is_due and is_up(situation, machine)
  }

  is_wanted
    and not must_stay_on(closet, situation, machine)
    and has_no_users_left(closet, situation, machine)
}

// A straggler in danger is to be forced off, and again if that failed. One that was spared has to
// be due, and waits for its users.
pub spec fn is_owed_a_force(
  closet: Closet,
  situation: Situation,
  machine: Int,
  is_due: Bool,
) -> Bool {
  has_used_its_grace(situation, machine)
    and not must_stay_on(closet, situation, machine)
    and match phase_of(situation, machine) {
      some(:stopping(_)) => true
      some(:in_doubt(some(_))) => is_due and has_no_users_left(closet, situation, machine)
      else => situation.statuses[machine].retry_at <= situation.now
    }
}

spec fn is_steady(closet: Closet, situation: Situation, battery: Int) -> Bool {
  is_healthy(situation, battery)
    and situation.last_outages.get(battery) is some(time)
    and situation.now - time >= closet.settle_time
}

pub spec fn has_reserve(closet: Closet, situation: Situation, batteries: [Size]) -> Bool {
  any battery in batteries {
    is_steady(closet, situation, battery)
      and situation.supplies[battery].charge >= shutdown_energy(closet, battery)
  }
}

pub spec fn could_shut_down(closet: Closet, situation: Situation, machine: Int) -> Bool {
  has_reserve(closet, situation, batteries_of(closet, machine))
}

// A shutdown isn't complete unless the planner is there to finish it.
pub spec fn planner_could_finish(closet: Closet, situation: Situation) -> Bool {
  closet.planner_batteries.size == 0 or has_reserve(closet, situation, closet.planner_batteries)
}

// An earlier run stopped it, and none of its batteries has answered since.
pub spec fn is_unheard_of(closet: Closet, situation: Situation, machine: Int) -> Bool {
  situation.statuses.get(machine)?.history is some(:left_off)
    and every battery in batteries_of(closet, machine) {
      situation.supplies.get(battery)?.state is some(:awaited | :presumed_dead)
    }
}

// It was told to stop, by this run or an earlier one, and its latest `is_on` said that it's off.
spec fn is_shown_to_be_off(situation: Situation, machine: Int) -> Bool {
  situation.statuses.get(machine) is some(status)
    and status.history is :told_to_stop | :left_off
    and status.is_seen_off
}

// A machine that's being forced off isn't waited for, since on a dead battery that may never work.
spec fn is_short_of_charge(closet: Closet, situation: Situation, machine: Int) -> Bool {
  not could_shut_down(closet, situation, machine) and match phase_of(situation, machine) {
    some(:running | :starting) => true
    some(:in_doubt(_) | :stopping(_)) =>
      not is_unheard_of(closet, situation, machine) and not is_shown_to_be_off(situation, machine)
    some(:off | :forcing(_)) | none => false
  }
}

pub spec fn holds_up_restarts(closet: Closet, situation: Situation, machine: Int) -> Bool {
  phase_of(situation, machine) is some(:starting) or is_short_of_charge(closet, situation, machine)
}

pub spec fn is_ready(closet: Closet, situation: Situation, machine: Int) -> Bool {
  phase_of(situation, machine) is some(:off | :in_doubt(_))
    and situation.statuses[machine].retry_at <= situation.now
    and could_shut_down(closet, situation, machine)
    and not is_unheard_of(closet, situation, machine)
    and every need in needs_of(closet, machine) { phase_of(situation, need) is some(:running) }
}

pub spec fn may_start(closet: Closet, situation: Situation, machine: Int) -> Bool {
  is_ready(closet, situation, machine)
    and planner_could_finish(closet, situation)
    and every other in 0..situation.statuses.size {
      not holds_up_restarts(closet, situation, other)
    }
}

// Whether a machine, or one that needs it, is at least this important.
pub spec fn matters_as(closet: Closet, machine: Int, level: Importance) -> Bool {
  any user in 0..closet.machines.size {
    Int(closet.machines[user].importance) >= Int(level)
      and (user == machine or any need in needs_of(closet, user) { need == machine })
  }
}

pub spec fn rank_of(closet: Closet, machine: Int) -> Int {
  if matters_as(closet, machine, :vital) {
    2
  } else if matters_as(closet, machine, :normal) {
    1
  } else {
    0
  }
}

// A start may be put off only for a more important machine's, and only if neither is a retry.
pub spec fn may_go_before(closet: Closet, situation: Situation, first: Int, later: Int) -> Bool {
  rank_of(closet, first) > rank_of(closet, later)
    and situation.statuses.get(first)?.has_failed_to_start == false
    and situation.statuses.get(later)?.has_failed_to_start == false
}

pub proof fn needs_stay_on(closet: Closet, situation: Situation, machine: Int) {
  require needs_are_complete(closet.machines), may_start(closet, situation, machine)
  claim every need in needs_of(closet, machine) { must_stay_on(closet, situation, need) }
}
