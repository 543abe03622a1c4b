// Works out whose charge the restarts are waiting for, so that the log can say.
import ./closet { Closet }
import ./rules { Situation }

// Without a machine, it's the planner that's short. Unless it holds up all restarts, it holds up
// just its machine's own.
pub data Shortage { machine: Size?, holds_up_all: Bool }

pub fn find_all(closet: Closet, situation: Situation) -> List<Shortage> {
  var found = List<Shortage>()
  if not is_power_back(closet, situation) { return found }

  is_waiting = situation.statuses.map(status => status.is_owed_a_start())
  waiting = is_waiting.count(waits => waits)
  if waiting > 0 and is_short(situation, closet.planner_batteries) {
    found.push(Shortage { machine: none, holds_up_all: true })
  }

  for index, machine in closet.machines {
    if not is_short(situation, machine.batteries) { continue }
    others_waiting = if is_waiting[index] { waiting - 1 } else { waiting }
    holds_up_all = others_waiting > 0 and rules.needs_cover(closet, situation, index)
    if holds_up_all or is_waiting[index] { found.push(Shortage { machine: index, holds_up_all }) }
  }

  found
}

// Until some machine that's owed a start has steady mains, restarts are waiting for that instead.
fn is_power_back(closet: Closet, situation: Situation) -> Bool {
  for index, machine in closet.machines {
    status = situation.statuses[index]
    if (status.is_owed_a_start() or status.phase is :starting)
        and machine.batteries.any(battery => rules.is_settled(closet, situation, battery)) {
      return true
    }
  }

  false
}

// A battery that has the charge, and only has to settle, isn't short.
fn is_short(situation: Situation, batteries: [Size]) -> Bool {
  not batteries.is_empty() and not batteries.any(battery => {
    situation.supplies[battery].state is :on_mains
      and situation.supplies[battery].charge >= situation.reserves[battery]
  })
}

// Whether this begins a wait, given the shortages just before. One that holds up less than it did
// is the same wait.
pub fn Shortage.is_new(self, earlier: Set<Shortage>) -> Bool {
  not earlier.has(self) and not earlier.has(Shortage { ..self, holds_up_all: true })
}
