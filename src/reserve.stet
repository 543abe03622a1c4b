// The charge that each battery has to hold before anything restarts.
import ./closet { Closet, Percent }
import ./energy
import ./planner { Standing }
import ./promises { reserves_are_right }
import ./shutdown_cost { all_off_by, closet_off_by, off_by, share_of, shutdown_energy, use_until }

// In microjoules. A long chain of large machines can need more than an Int holds.
pub type Reserve = i128

// What each battery would have to supply if the power failed with every machine running, and they
// were all stopped at once, each taking its whole grace period and the margin.
pub fn for_shutdown(closet: Closet) -> List<Reserve> {
  claim reserves_are_right(closet, result)

  off_times = planner.soonest_off(closet, List.filled(closet.machines.size, Standing.up))
  List.filled_by(closet.batteries.size, battery => for_battery(closet, battery, off_times))
}

fn for_battery(closet: Closet, battery: Size, off_times: [Duration]) -> Reserve {
  proved require off_times.size == closet.machines.size
  proved require every machine in 0..off_times.size {
    off_times[machine] == off_by(closet, machine)
  }

  claim result == shutdown_energy(closet, battery)

  // The planner has to see every machine off, whichever batteries that one has.
  feeds_planner = closet.planner_batteries.has(battery)
  var last_off = 0s
  for index, machine in closet.machines {
    invariant last_off
      == if feeds_planner {
        closet_off_by(closet, index)
      } else {
        all_off_by(closet, battery, index)
      }

    if feeds_planner or machine.batteries.has(battery) {
      last_off = max(last_off, off_times[index])
    }
  }

  var total = used(closet.batteries[battery].other_watts, last_off + closet.margin)
  for index, machine in closet.machines {
    invariant total
      == use_until(closet, closet.batteries[battery].other_watts, last_off)
        + range_list(0, index).sum(other => share_of(closet, battery, other))

    if not machine.batteries.has(battery) { continue }

    // Another supply may be dead, and leave this battery the machine's whole load. Or it may be
    // healthy, and keep the machine running to the end.
    off_time = if machine.batteries.size > 1 { last_off } else { off_times[index] }
    total += used(machine.watts, off_time + closet.margin)
  }

  total
}

fn used(watts: Int, time: Duration) -> Reserve { i128(watts) * time.micros() }

// The lowest reading that shows this much charge, or none if the battery can't hold it.
pub fn as_percent(closet: Closet, battery: Size, reserve: Reserve) -> Percent? {
  for percent in 0..=100 {
    if energy.charge_at(closet, battery, percent) >= reserve { return percent }
  }

  none
}
