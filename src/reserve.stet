// The charge that each battery has to hold before anything restarts.
import ./closet { Closet, Percent }
import ./energy
import ./planner { Standing }

// In microjoules. A long chain of large machines can need more than an Int holds.
pub type Reserve = i128

// What each battery would have to supply if the power failed with every machine running, and they
// were all stopped at once, each taking its whole grace period and the margin.
pub fn for_shutdown(closet: Closet) -> List<Reserve> {
  off_times = planner.soonest_off(closet, List.filled(closet.machines.size, Standing.up))
  List.filled_by(closet.batteries.size, battery => {
    var last_off = 0s
    for index, machine in closet.machines {
      if machine.batteries.has(battery) { last_off = max(last_off, off_times[index]) }
    }

    var total = used(closet.batteries[battery].other_watts, last_off + closet.margin)
    for index, machine in closet.machines {
      if not machine.batteries.has(battery) { continue }

      // Another supply may be dead, and leave this battery the machine's whole load. Or it may be
      // healthy, and keep the machine running to the end.
      off_time = if machine.batteries.size > 1 { last_off } else { off_times[index] }
      total += used(machine.watts, off_time + closet.margin)
    }

    total
  })
}

fn used(watts: Int, time: Duration) -> Reserve { i128(watts) * time.micros() }

// The lowest reading that shows this much charge, or none if the battery can't hold it.
pub fn as_percent(closet: Closet, battery: Size, reserve: Reserve) -> Percent? {
  for percent in 0..=100 {
    if energy.charge_at(closet, battery, percent) >= reserve { return percent }
  }

  none
}
