// Slow, plain answers to what a shutdown takes, and which machines it could save. They share no
// code with the planner, so that one slip can't change both.
import /src/closet { Closet, Machine }
import ./world { World }

// The second at which each grace period would end if everything were stopped now, users first.
fn grace_ends(machines: [Machine]) -> List<Int> {
  var ends = List.filled(machines.size, 0)
  for index in reverse 0..machines.size {
    for user in index + 1..machines.size {
      if machines[user].needs.has(index) { ends[index] = max(ends[index], ends[user]) }
    }

    ends[index] += machines[index].stop_time.seconds()
  }

  ends
}

// What NOTES.md says that a battery must hold for a restart.
pub fn reserve_joules(closet: Closet, battery: Size) -> Int {
  ends = grace_ends(closet.machines).map(end => end + closet.margin.seconds())
  var joules = 0, second = 0
  loop {
    var watts = Int(closet.batteries[battery].other_watts), is_over = true
    for index, machine in closet.machines {
      if second < ends[index] and closet.planner_batteries.has(battery) { is_over = false }
      if not machine.batteries.has(battery) { continue }
      if second < ends[index] { is_over = false }
      if second < ends[index] or machine.batteries.size > 1 { watts += machine.watts }
    }

    if is_over { return joules }
    joules += watts
    second += 1
  }
}

// The second at which each machine would be off if all that may be stopped were stopped now, users
// first, and each hung until it was forced off. It's none for one that has to stay on.
pub fn off_seconds(world: World, has_mains: [Bool]) -> List<Int?> {
  var machines = copy world.closet.machines
  for index, edit machine in machines {
    if world.is_plainly_off(index) { machine.stop_time = 0s }
  }

  ends = grace_ends(machines)
  List.filled_by(machines.size, index => {
    if world.may_stay_on(index, has_mains) { none } else { some(ends[index] + 1) }
  })
}

// Which machines that would save. So that it never
// counts on a fraction, shares are rounded up, and a battery that can't last a second is empty.
pub fn saved_by_stopping_now(world: World, has_mains: [Bool]) -> List<Bool> {
  ends = off_seconds(world, has_mains)
  var joules = copy world.joules
  var is_live = world.lit()
  var is_saved = world.boxes.map(_ => true)
  var second = 0
  while ends.any(end => end is some(time) and second < time) {
    var watts = joules.map(_ => 5.0)
    for index, box in world.boxes {
      if ends[index] is some(end) and end <= second { continue }
      live = world.batteries_of(index).filter(battery => is_live[battery])
      is_abandoned = ends[index] is not none and not world.feeds_planner(each => is_live[each])
      if live.is_empty() or is_abandoned { is_saved[index] = false }
      for battery in live { watts[battery] += F64(box.watts.ceil_div(live.size)) }
    }

    spent = world.batteries().first_where(battery => {
      is_live[battery] and not has_mains[battery] and joules[battery] < watts[battery]
    })

    if spent is some(battery) {
      is_live[battery] = false
    } else {
      for battery in 0..joules.size { joules[battery] -= watts[battery] }
      second += 1
    }
  }

  is_saved
}
