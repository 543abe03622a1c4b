// Stops less important machines early, to leave the charge to more important ones.
part of planner

fn Outlook.shed(self, take deadlines: List<Duration>) -> List<Duration> {
  @shed_rank(edit deadlines, :minor, @closet.shed_minor_at)
  @shed_rank(edit deadlines, :normal, @closet.shed_normal_at)
  deadlines
}

// Has the machines of one rank stop once all their batteries are down to `percent`, wherever that
// saves charge for a more important machine.
fn Outlook.shed_rank(self, edit deadlines: List<Duration>, rank: Importance, percent: Percent) {
  ranks = @closet.ranks(machine => @standings[machine] is :up)
  var is_contested = List.filled(@supplies.size, false)
  var has_healthy_user = List.filled(ranks.size, false)
  is_planner_draining =
    @closet.planner_batteries.all(battery => not @supplies[battery].is_healthy())
  for index, machine in @closet.machines {
    if @standings[index] is not :up { continue }
    if energy.has_healthy_supply(machine, @supplies) {
      for need in machine.needs { has_healthy_user[need] = true }
    }

    if ranks[index].is_above(rank) and not energy.has_healthy_supply(machine, @supplies) {
      for battery in machine.batteries { is_contested[battery] = true }
      if is_planner_draining {
        for battery in @closet.planner_batteries { is_contested[battery] = true }
      }
    }
  }

  marks = List.filled_by(@supplies.size, battery => energy.charge_at(@closet, battery, percent))
  fall_times = @fall_times(@draw_times(deadlines), marks)
  for index, machine in @closet.machines {
    if ranks[index] != rank or has_healthy_user[index] { continue }
    if machine.batteries.any(battery => is_contested[battery]) {
      shed_time = fall_times[last_battery(machine.batteries, fall_times)]
      deadlines[index] = min(deadlines[index], shed_time + machine.stop_time)
    }
  }
}
