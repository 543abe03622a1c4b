import random
import ./energy { State }
import ./samples { closet_of, draining, machine, on_mains, silent }

test "a shutdown stretches the charge" {
  closet = closet_of([machine(900, 1s, [0]), machine(100, 1s, [0])])
  supplies = [draining(100_000), draining(100_000)]
  expect times_to_empty(closet, supplies, [forever, forever]) == [100s, forever]
  expect times_to_empty(closet, supplies, [50s, forever]) == [550s, forever]
  expect times_to_empty(closet, supplies, [50s, 60s]) == [forever, forever]
}

test "a machine with two supplies moves its whole load to the one that lasts" {
  closet = closet_of([machine(200, 1s, [0, 1])])
  expect times_to_empty(closet, [draining(1000), draining(5000)], [forever]) == [10s, 30s]
  expect times_to_empty(closet, [draining(0), draining(5000)], [forever]) == [0s, 25s]
  expect times_to_empty(closet, [draining(1000), on_mains(0)], [forever]) == [10s, forever]
}

test "what's never stopped goes on draining its battery" {
  var closet = closet_of([machine(90, 1s, [0])])
  closet.batteries[0].other_watts = 10
  expect times_to_empty(closet, [draining(2000), on_mains(0)], [10s]) == [110s, forever]
}

test "a battery that's past its mark still runs out, and so loads the other" {
  closet = closet_of([machine(200, 1s, [0, 1])])
  mark = draining(2000).charge
  expect times_to_fall(closet, [draining(1000), draining(5000)], [forever], [mark, mark])
    == [0s, 20s]
}

test "a battery that's to get mains back drains until then, and takes its share again after" {
  closet = closet_of([machine(200, 1s, [0, 1])])
  left = draining(10_000)
  for (right, time, expected) in [
    (draining(1000), 5s, 100s),
    (draining(1000), 30s, 80s),
    (silent(9000), 30s, 70s),
  ] {
    expect times_to_empty(closet, [left, right], [forever], MainsReturn { batteries: [1], time })
      == [expected, forever]
  }
}

// It works out every load afresh at each step.
fn plain_times_to_fall(
  closet: Closet,
  supplies_now: [Supply],
  draw_times: [Duration],
  marks: [Energy],
) -> List<Duration> {
  var supplies = copy supplies_now, times = List.filled(marks.size, forever), elapsed = 0s
  loop {
    watts = energy.loads(closet, supplies, machine => draw_times[machine] > elapsed)

    // The loads are steady until a machine goes off or a battery runs out.
    var steady_for = forever
    for time in draw_times {
      if elapsed < time < forever { steady_for = min(steady_for, time - elapsed) }
    }

    for battery, supply in supplies {
      if supply.state is :on_mains | :awaited { continue }
      if supply.charge > marks[battery] {
        steady_for = min(steady_for, time_to_use(supply.charge - marks[battery], watts[battery]))
      } else {
        times[battery] = min(times[battery], elapsed)
        if supply.charge > 0 {
          steady_for = min(steady_for, time_to_use(supply.charge, watts[battery]))
        }
      }
    }

    if steady_for == forever { return times }
    elapsed += steady_for
    for battery, edit supply in supplies {
      if supply.state is not :on_mains | :awaited {
        supply.charge = left_after(supply.charge, watts[battery], steady_for)
      }
    }
  }
}

test "the forecast is the same as one that works out every load afresh" (seed: u64) {
  var rng = random.new(seed)
  wirings: List<List<Size>> = [[0], [1], [0, 1]]
  var closet = closet_of(
    List.filled_by(rng.below(12), _ => machine(rng.below(900), 1s, wirings[rng.below(3)]))
  )
  closet.batteries[0].other_watts = rng.below(3)
  draw_times =
    closet.machines.map(_ => if rng.below(5) == 0 { forever } else { (rng.below(12) - 1) * 20s })
  supplies = closet.batteries.map(_ => Supply {
    ..draining(rng.below(20) * 18_000),
    state: if rng.below(2) == 0 { :on_battery } else { State.all[rng.below(State.all.size)] },
  })

  marks = closet.batteries.map(_ => draining(rng.below(4) * 36_000).charge)
  expect times_to_fall(closet, supplies, draw_times, marks)
    == plain_times_to_fall(closet, supplies, draw_times, marks)
}
