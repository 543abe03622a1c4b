// Decides what to do to each machine now. The plan only proposes when to stop one, so these rules
// hold whatever it says.
import ./closet { Closet, Importance, Machine }
import ./energy { Supply }
import ./promises {
  grace_end, has_no_users_left, has_reserve, has_used_its_grace, holds_up_restarts,
  is_back_in_an_outage, is_owed_a_force, is_owed_a_stop, is_ready, is_unheard_of, may_go_before,
  may_start, must_stay_on, rank_of, reserves_are_right,
}
import ./reserve { Reserve }
import ./status { Move, Status }

// A stop that's this close is sent now. Each new plan may put it off by a sliver, and without this
// the caller would be woken for every one.
const close_enough = 10ms

// Times count from when the watch began.
pub data Situation {
  now: Duration,
  statuses: List<Status>,
  supplies: List<Supply>,
  // For each battery, the latest time at which it wasn't known to be on mains power.
  last_outages: List<Duration>,
  // For each battery, what a complete shutdown needs.
  reserves: List<Reserve>,
  began_in_outage: Bool,  // which is how the last run ended
}

// A machine is out of danger if it and all that it needs have a healthy supply.
fn is_out_of_danger(closet: Closet, situation: Situation, machine: Size) -> Bool {
  energy.has_healthy_supply(closet.machines[machine], situation.supplies)
    and closet.machines[machine].needs.all(need => {
      energy.has_healthy_supply(closet.machines[need], situation.supplies)
    })
}

fn users_are_done(closet: Closet, situation: Situation, machine: Size) -> Bool {
  for index, user in closet.machines {
    status = situation.statuses[index]
    is_done = status.phase is :off or status.is_past_its_grace(situation.now)
    if not is_done and user.needs.has(machine) { return false }
  }

  true
}

pub type Reason = resumes_its_shutdown | delays_an_inherited_stop | planned | down_to_its_level

// Why a machine is due to be stopped now, if it is. The plan has its stop `planned_in` from now.
pub fn why_due(
  closet: Closet,
  situation: Situation,
  machine: Size,
  planned_in: Duration,
) -> Reason? {
  claim if planned_in <= 0s { result is not none }
  claim if is_back_in_an_outage(closet, situation, machine)
      and has_no_users_left(closet, situation, machine) {
    result is not none
  }

  if resumes_its_shutdown(closet, situation, machine) { return :resumes_its_shutdown }
  if delays_an_inherited_stop(closet, situation, machine) { return :delays_an_inherited_stop }
  if planned_in <= close_enough { return :planned }
  if is_down_to_its_level(closet, situation, machine) { return :down_to_its_level }
  none
}

// A new run doubts the users that the last one saw off. They have to be stopped again at once, or
// their storage's stop couldn't be sent again before its grace period ends.
fn delays_an_inherited_stop(closet: Closet, situation: Situation, user: Size) -> Bool {
  status = situation.statuses[user]
  if status.is_going_down() or status.phase is :off { return false }
  closet.machines[user].needs.any(need => {
    situation.statuses[need] is Status { phase: :stopping(end), is_grace_inherited: true, .. }
      and situation.now < end
      and not is_out_of_danger(closet, situation, need)
  })
}

// A machine that's already down to its level is due, whatever the plan says.
fn is_down_to_its_level(closet: Closet, situation: Situation, machine: Size) -> Bool {
  level = closet.machines[machine].level else return false
  closet.machines[machine].batteries.any(battery => {
    supply = situation.supplies[battery]
    supply.has_shown_outage() and supply.charge <= energy.charge_at(closet, battery, level)
  })
}

// A shutdown that was given up goes on once a battery says that the power is out again. Silence
// isn't enough to force off a machine that has charge to spare.
pub fn resumes_its_shutdown(closet: Closet, situation: Situation, machine: Size) -> Bool {
  situation.statuses[machine].phase is :in_doubt(some(_))
    and users_are_done(closet, situation, machine)
    and (reports_an_outage(closet.machines[machine], situation.supplies)
      or closet.machines[machine].needs.any(need => {
        reports_an_outage(closet.machines[need], situation.supplies)
      }))
}

fn reports_an_outage(machine: Machine, supplies: [Supply]) -> Bool {
  not energy.has_healthy_supply(machine, supplies)
    and machine.batteries.any(battery => not supplies[battery].is_silent())
}

// A battery passes for being on mains until it has answered, which is no reason to give up an
// inherited grace period. But one that's kept for too long could force off a machine that came
// back.
fn awaits_an_answer(closet: Closet, situation: Situation, machine: Size) -> Bool {
  situation.statuses[machine] is Status { phase: :stopping(end), is_grace_inherited: true, .. }
    and situation.now < max(end, 0s) + closet.margin
    and not ([machine] + closet.machines[machine].needs).all(each => {
      closet.machines[each].batteries.any(battery => {
        situation.supplies[battery].state is :on_mains
      })
    })
}

// `is_due` says that `why_due` has found a reason to stop this machine now.
pub fn shutdown_move(closet: Closet, situation: Situation, machine: Size, is_due: Bool) -> Move? {
  spec is_in_danger = not must_stay_on(closet, situation, machine)
  spec is_unused = has_no_users_left(closet, situation, machine)
  claim if result is some(:send(:stop)) { is_in_danger and is_unused }
  claim if result is some(:send(:force_off)) {
    is_in_danger and has_used_its_grace(situation, machine)
  }

  claim result is not some(:send(:start))

  // Nothing else holds back a stop that's due, or saves a straggler.
  claim (result is some(:send(:stop))) == is_owed_a_stop(closet, situation, machine, is_due)
  claim (result is some(:send(:force_off))) == is_owed_a_force(closet, situation, machine, is_due)
  claim if result is some(:spare) {
    not is_in_danger and grace_end(situation, machine) is not none
  }

  status = situation.statuses[machine]
  is_overdue = status.is_past_its_grace(situation.now)
  can_retry = status.retry_at <= situation.now
  needs_a_command = match status.phase {
    :running | :starting | :in_doubt(_) => is_due
    :stopping(_) => is_overdue or can_retry
    :forcing(_) => is_overdue and can_retry
    :off => false
  }

  if not needs_a_command { return none }
  if is_out_of_danger(closet, situation, machine) {
    is_spared = status.is_going_down() and not awaits_an_answer(closet, situation, machine)
    return if is_spared { :spare } else { none }
  }

  // Only a straggler doesn't wait for its users, since they were done when it was told to stop.
  is_straggler = status.is_going_down() and is_overdue
  if not is_straggler and not users_are_done(closet, situation, machine) { return none }
  :send(if is_overdue { :force_off } else { :stop })
}

pub fn is_settled(closet: Closet, situation: Situation, battery: Size) -> Bool {
  situation.supplies[battery].is_healthy()
    and situation.now - situation.last_outages[battery] >= closet.settle_time
}

// Whether one of these batteries has steady mains power, and the charge for a shutdown.
fn is_covered(closet: Closet, situation: Situation, batteries: [Size]) -> Bool {
  proved require reserves_are_right(closet, situation.reserves)
  claim result == has_reserve(closet, situation, batteries)

  batteries.any(battery => {
    is_settled(closet, situation, battery)
      and situation.supplies[battery].charge >= situation.reserves[battery]
  })
}

// An earlier run stopped it, and its batteries may never answer again, so nothing waits for them.
fn is_stranded(closet: Closet, situation: Situation, machine: Size) -> Bool {
  claim result == is_unheard_of(closet, situation, machine)

  situation.statuses[machine].history is :left_off
    and not closet.machines[machine].batteries.any(
      battery => situation.supplies[battery].has_answered()
    )
}

// Whether nothing may restart unless this machine has the charge for a shutdown.
pub fn needs_cover(closet: Closet, situation: Situation, machine: Size) -> Bool {
  status = situation.statuses[machine]
  match status.phase {
    // A start can add to any running machine's shutdown, by its load or by being its user.
    :running | :starting => true
    :in_doubt(_) | :stopping(_) => not is_stranded(closet, situation, machine)
      and not (status.was_told_to_stop() and status.is_seen_off)
    :off | :forcing(_) => false
  }
}

fn is_ready_to_start(closet: Closet, situation: Situation, machine: Size) -> Bool {
  proved require reserves_are_right(closet, situation.reserves)
  claim result == is_ready(closet, situation, machine)

  status = situation.statuses[machine]
  status.is_owed_a_start()
    and status.retry_at <= situation.now
    and is_covered(closet, situation, closet.machines[machine].batteries)
    and not is_stranded(closet, situation, machine)
    and closet.machines[machine].needs.all(need => situation.statuses[need].phase is :running)
}

fn start_ranks(closet: Closet) -> List<Importance> {
  claim every machine in 0..result.size { Int(result[machine]) == rank_of(closet, machine) }

  closet.ranks(_ => true)
}

// The machines to start now. A stage is the most important of those that are ready, and it waits
// for the stage before it. One that has failed to start joins the next stage whatever its rank, or
// two that kept failing could take turns and leave none for the rest.
pub fn next_stage(closet: Closet, situation: Situation) -> List<Size> {
  proved require reserves_are_right(closet, situation.reserves)
  claim every machine in result { may_start(closet, situation, machine) }
  claim every machine in 0..situation.statuses.size {
    if may_start(closet, situation, machine) {
      any first in result {
        first == machine or may_go_before(closet, situation, first, machine)
      }
    }
  }

  if closet.planner_batteries.size > 0
      and not is_covered(closet, situation, closet.planner_batteries) {
    return []
  }

  var ready = List<Size>()
  for machine, status in situation.statuses {
    invariant every other in 0..machine { not holds_up_restarts(closet, situation, other) }
    invariant every other in ready { is_ready(closet, situation, other) }

    // None that's ready is passed over.
    invariant every other in 0..machine {
      if is_ready(closet, situation, other) { ready.has(other) }
    }

    if status.phase is :starting { return [] }
    if needs_cover(closet, situation, machine)
        and not is_covered(closet, situation, closet.machines[machine].batteries) {
      return []
    }

    if is_ready_to_start(closet, situation, machine) { ready.push(machine) }
  }

  ranks = start_ranks(closet)
  untried = ready.filter(machine => not situation.statuses[machine].has_failed_to_start)
  highest = untried.max_by(machine => Int(ranks[machine])) else return ready
  ready.filter(machine => {
    situation.statuses[machine].has_failed_to_start or ranks[machine] == ranks[highest]
  })
}
