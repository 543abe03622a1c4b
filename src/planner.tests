import random
import ./closet { Battery, Machine }
import ./reserve
import ./samples { closet_of, draining, machine, on_mains, silent }

// The plan in whole seconds, or none for a machine that it doesn't stop.
fn seconds(machines: [Machine], supplies: [Supply], standings: [Standing]? = none) -> List<Int?> {
  all_up = List.filled(machines.size, Standing.up)
  in_seconds(plan(closet_of(machines), supplies, standings else all_up))
}

fn in_seconds(made: Plan) -> List<Int?> {
  made.stop_times.map(time => if time < forever { some((time + 500ms).seconds()) } else { none })
}

test "a machine is stopped its stopping time and the margin before its battery runs out" {
  expect seconds([machine(100, 60s, [0])], [draining(100_000), on_mains(0)]) == [930]
}

test "a user goes first, which stretches the charge for its storage" {
  // Together they would last 100 s. The user draws until 92 s, and the storage until 172 s.
  machines = [machine(100, 80s, [0]), machine(900, 20s, [0], needs: [0])]
  supplies = [draining(100_000), on_mains(0)]
  expect seconds(machines, supplies) == [82, 62]

  // A user that's off early leaves all the rest to the storage.
  expect seconds(machines, supplies, [:up, :off]) == [910, none]
  expect seconds(machines, supplies, [:up, :leaving(20s)]) == [640, none]
}

test "a machine with one healthy supply stays on, and still drains the other" {
  machines = [machine(200, 60s, [0, 1]), machine(100, 60s, [0])]
  expect seconds(machines, [draining(100_000), on_mains(0)]) == [none, 430]
}

test "a machine with two batteries runs until the second is nearly empty" {
  machines = [machine(200, 60s, [0, 1]), machine(100, 60s, [0])]
  expect seconds(machines, [draining(100_000), draining(300_000)]) == [1680, 430]
  expect seconds(machines, [draining(0), draining(300_000)]) == [1430, 0]
}

test "a machine counts in full on its battery that answers, and still drains a silent one" {
  machines = [machine(200, 60s, [0, 1]), machine(100, 60s, [0])]
  expect seconds(machines, [silent(100_000), draining(300_000)]) == [1430, 430]
  expect seconds(machines[..1], [silent(300_000), draining(0)]) == [0]
  expect seconds(machines[..1], [silent(300_000), on_mains(0)]) == [none]
  expect seconds(machines[..1], [silent(100_000), silent(300_000)]) == [1930]
}

test "a user makes way for storage whose battery runs out first" {
  machines = [machine(100, 60s, [0]), machine(100, 20s, [1], needs: [0])]
  expect seconds(machines, [draining(100_000), draining(300_000)]) == [930, 910]
  expect seconds(machines, [draining(100_000), on_mains(0)]) == [930, 910]
  expect seconds(machines, [draining(300_000), draining(100_000)]) == [2930, 970]
}

test "slow storage takes its user away before the user's own battery would" {
  machines = [machine(100, 300s, [0]), machine(100, 20s, [1], needs: [0])]
  expect seconds(machines, [draining(110_000), draining(100_000)]) == [790, 770]
}

test "a hungry machine leaves enough for a slow one to finish" {
  machines = [machine(10, 100s, [0]), machine(1000, 10s, [0])]
  supplies = [draining(31_100), on_mains(0)]
  expect seconds(machines, supplies) == [0, 10]
  expect seconds(machines, supplies, [:leaving(100s), :up]) == [none, 10]
}

test "when it's too late, everything goes as soon as it can, and still in order" {
  machines = [machine(100, 80s, [0]), machine(900, 20s, [0], needs: [0]), machine(1, 1s, [0])]
  expect seconds(machines, [draining(20_000), on_mains(0)]) == [20, 0, 0]
  expect not plan(closet_of(machines), [draining(20_000), on_mains(0)], [:up, :up, :up]).is_safe
  expect plan(closet_of(machines), [draining(40_000), on_mains(0)], [:up, :up, :up]).is_safe
}

test "a machine that couldn't be forced off is expected to keep drawing power" {
  machines = [machine(100, 20s, [0]), machine(900, 20s, [0])]
  supplies = [draining(100_000), on_mains(0)]
  expect seconds(machines, supplies, [:up, :leaving(-9s)]) == [961, none]
  expect seconds(machines, supplies, [:up, :leaving(-10s)]) == [70, none]
}

test "minor machines go at 80%, and normal ones at 30%, which leaves the rest to vital ones" {
  machines = [
    machine(100, 20s, [0], importance: :vital),
    machine(300, 20s, [0]),
    machine(600, 20s, [0], importance: :minor),
  ]

  expect seconds(machines, [draining(360_000), on_mains(0)]) == [1437, 477, 72]
  expect seconds(machines, [draining(100_000), on_mains(0)]) == [700, 0, 0]
}

test "a machine isn't shed if nothing more important would gain" {
  minor = machine(100, 20s, [0], importance: :minor)
  supplies = [draining(100_000), draining(100_000)]
  expect seconds([minor, machine(100, 20s, [1])], supplies) == [970, 970]
  expect seconds([minor, machine(100, 20s, [0])], supplies, [:up, :off]) == [970, none]
  expect seconds([minor, machine(200, 20s, [0, 1])], [draining(100_000), on_mains(0)])
    == [470, none]
}

test "a minor machine with two supplies is shed only when both are low" {
  machines = [machine(200, 20s, [0, 1], importance: :minor), machine(100, 20s, [0])]
  expect seconds(machines, [draining(300_000), draining(360_000)])[0] == 720
  expect seconds(machines, [draining(300_000), on_mains(0)])[0] is none
}

test "a minor machine isn't shed from under a more important user, or a healthy one" {
  storage = machine(100, 20s, [0], importance: :minor)
  supplies = [draining(100_000), on_mains(0)]
  expect seconds([storage, machine(100, 20s, [0], needs: [0])], supplies) == [480, 460]

  healthy_user = machine(100, 20s, [1], needs: [0], importance: :minor)
  expect seconds([storage, healthy_user, machine(100, 20s, [0])], supplies) == [470, 450, 470]
}

// It needs 31,000 J of left, margin and all.
fn slow_on_left() -> Machine { machine(100, 300s, [0]) }

// It takes 200 W from each battery.
fn on_both(importance: Importance) -> Machine { machine(400, 20s, [0, 1], importance: importance) }

test "a more important neighbor is taken only if the less important ones won't do" {
  machines = [slow_on_left(), on_both(:minor), on_both(:normal), on_both(:vital)]
  right = draining(3_600_000)
  expect seconds(machines, [draining(175_000), right])[..2] == [some(0), 70]
  expect seconds(machines, [draining(175_000), right])[2..].all(time => (time else 0) > 3000)
  expect seconds(machines, [draining(133_000), right])[..3] == [some(0), 70, 70]
  expect seconds(machines, [draining(133_000), right])[3] is some(time) and time > 3000
  expect seconds(machines, [draining(91_000), right]) == [0, 70, 70, 70]

  // This is too little for the margin, and then too little without it.
  expect seconds(machines, [draining(43_000), right]) == [0, 0, 0, 0]
  expect seconds(machines, [draining(41_000), right])[1..].all(time => (time else 0) > 2000)
}

test "a minor neighbor that a vital machine needs is spared like a vital one" {
  user = machine(0, 20s, [1], needs: [1], importance: :vital)
  machines = [slow_on_left(), on_both(:minor), on_both(:normal), user]
  times = seconds(machines, [draining(113_000), draining(3_600_000)])
  expect times[2] == 70 and times[1] is some(time) and time > 3000
}

test "storage that's too slow to help stays on, and only its user goes early" {
  machines = [slow_on_left(), machine(200, 400s, [0, 1]), machine(400, 20s, [0, 1], needs: [1])]
  times = seconds(machines, [draining(82_000), draining(360_000)])
  expect times[2] == 70 and times[1] is some(time) and time > 1000
}

test "when the margin can't be had, even a slow neighbor goes at once, since it may be quicker" {
  machines = [slow_on_left(), machine(200, 400s, [0, 1])]
  expect seconds(machines, [draining(61_000), draining(360_000)]) == [0, 0]
}

test "a machine on another battery goes early only if that keeps load off the weak one" {
  // The second machine takes all its 200 W from left once right runs out.
  machines = [slow_on_left(), machine(200, 400s, [0, 1]), machine(1000, 10s, [1])]
  expect seconds(machines, [draining(92_000), draining(71_000)]) == [0, 0, 30]
  expect seconds(machines, [draining(110_000), draining(71_000)])[2] == 45
}

test "a neighbor is stopped for a machine that's on its way down, or waiting for its user" {
  supplies = [draining(51_000), draining(360_000)]
  expect seconds([slow_on_left(), on_both(:vital)], supplies, [:leaving(300s), :up]) == [none, 70]

  machines = [machine(100, 200s, [0]), machine(0, 100s, [1], needs: [0]), on_both(:vital)]
  expect seconds(machines, supplies) == [100, 0, 70]
}

test "a neighbor with mains power is taken only if it was to be stopped for its storage anyway" {
  batteries = ["left", "middle", "right"].map(name => Battery { name, watt_hours: 100 })
  supplies = [draining(51_000), draining(360_000), on_mains(0)]
  needs: List<Size> = if each(true, false) { [0] } else { [] }
  machines: List<Machine> = [
    machine(100, 20s, [1]),
    slow_on_left(),
    machine(400, 20s, [0, 2], needs),
  ]
  times = plan(Closet { ..closet_of(machines), batteries }, supplies, [:up, :up, :up]).stop_times
  expect if needs.is_empty() { times[2] == forever } else { 69.9s < times[2] <= 70s }
}

test "a neighbor's early stop stretches the charge for the machines that are left" {
  // Right gives the neighbor 20,000 J, and has 340,000 J for the rest.
  machines = [slow_on_left(), on_both(:normal), machine(100, 20s, [1])]
  expect seconds(machines, [draining(51_000), draining(360_000)]) == [0, 70, 3370]
}

test "a rescue doesn't put off shedding, which would cost a vital machine its time" {
  machines = [
    slow_on_left(),
    on_both(:normal),
    machine(100, 20s, [1], importance: :minor),
    machine(100, 20s, [1], importance: :vital),
  ]

  expect seconds(machines, [draining(51_000), draining(360_000)]) == [0, 70, 177, 3163]
}

// The planner draws 100 W from the first of three batteries.
fn with_planner(machines: [Machine], supplies: [Supply], planner: [Size] = [0]) -> List<Int?> {
  var closet = Closet { ..closet_of(machines), planner_batteries: planner }
  closet.batteries.push(Battery { name: "third", watt_hours: 100 })
  closet.batteries[0].other_watts = 100
  in_seconds(plan(closet, supplies, machines.map(_ => Standing.up)))
}

test "a machine is shed for the planner's sake only from its batteries, and if none has mains" {
  vital = machine(100, 20s, [1], importance: :vital)
  minor = machine(100, 20s, [0], importance: :minor)
  full = draining(360_000)
  expect with_planner([vital, minor], [full, full, full]) == [3180, 360]
  expect with_planner([vital, minor], [full, full, on_mains(0)], [0, 2]) == [3570, 1770]
  expect with_planner([vital, minor], [full, on_mains(0), full]) == [none, 1770]
  expect with_planner([vital, Machine { ..minor, batteries: [2] }], [full, full, full])
    == [3570, 3570]
}

test "the planner counts on a silent battery only if it has none that answers" {
  machines = [machine(100, 20s, [1])]
  full = draining(360_000)
  expect with_planner(machines, [draining(100_000), full, full], [0, 2]) == [3570]
  expect with_planner(machines, [draining(100_000), full, silent(360_000)], [0, 2]) == [970]
}

test "a rescue takes machines from the planner's battery only if that one is too low" {
  // The slow one needs 31,000 J of its battery and of the planner's. The others take 400 W of each.
  machines = [machine(100, 300s, [1]), machine(800, 20s, [1, 2]), machine(400, 20s, [0])]
  full = draining(360_000)
  expect with_planner(machines, [full, draining(41_000), full]) == [0, 0, 690]
  expect with_planner(machines, [draining(71_000), draining(71_000), full]) == [0, 70, 70]
}

test "machines that aren't on the planner's battery each last as long as their own allows" {
  // The slow one needs 31,000 J of the planner's battery, which leaves the next one 40,000 J.
  machines = [
    machine(100, 300s, [1]),
    machine(400, 20s, [0]),
    machine(10, 20s, [1]),
    machine(100, 20s, [2]),
  ]

  full = draining(360_000)
  expect with_planner(machines, [draining(71_000), full, full]) == [0, 70, 280, 280]
  expect with_planner(machines, [draining(71_000), full, draining(20_000)]) == [0, 70, 280, 170]

  // When it's too late, all still go as soon as they can.
  expect with_planner(machines, [draining(40_000), full, full]) == [0, 0, 0, 0]
}

test "storage that isn't on the planner's battery runs on, though its user has to go early" {
  machines = [machine(100, 300s, [1]), machine(10, 20s, [2]), machine(400, 20s, [0], needs: [1])]
  full = draining(360_000)
  expect with_planner(machines, [draining(71_000), full, full]) == [0, 280, 70]
}

fn Machine.at_level(self, level: Percent) -> Machine { Machine { ..self, level } }

test "a machine goes when any one of its batteries is down to its level, or at once if one is" {
  machines = [machine(200, 20s, [0, 1], importance: each(Importance.all)).at_level(50)]
  full = draining(360_000)
  expect seconds(machines, [full, full]) == [1800]
  expect seconds(machines, [full, draining(190_000)]) == [100]
  expect seconds(machines, [draining(180_000), full]) == [0]
  expect seconds([machines[0].at_level(100)], [full, full]) == [0]
}

test "a battery that counts as empty is down to every level" {
  machines = [machine(200, 20s, [0, 1]).at_level(each(0, 4, 5))]
  closet = Closet { ..closet_of(machines), empty_at: 5 }
  expect in_seconds(plan(closet, [draining(0), draining(300_000)], [:up])) == [0]
  expect in_seconds(plan(closet, [draining(10_000), draining(300_000)], [:up])) == [100]
}

test "a level gives way to a healthy supply, and no neighbor counts on that stop" {
  machines = [machine(200, 60s, [0, 1]).at_level(each(10, 100)), machine(100, 60s, [0])]
  expect seconds(machines, [draining(100_000), on_mains(0)]) == [none, 430]
  expect seconds(machines, [on_mains(0), on_mains(0)]) == [none, none]
}

test "a level outranks a healthy supply if storage has none, but ignores a battery on mains" {
  storage = machine(100, 60s, [0])
  supplies = [draining(200_000), on_mains(0)]
  expect seconds([storage, machine(200, 20s, [0, 1], [0]).at_level(50)], supplies) == [1800, 100]
  expect seconds([storage, machine(200, 20s, [1], [0]).at_level(50)], supplies) == [1930, 1910]
}

test "storage is told to stop at its level, so its users go before that, even on mains" {
  machines = [machine(100, 60s, [0]).at_level(50), machine(100, 20s, [1], needs: [0])]
  expect seconds(machines, [draining(360_000), on_mains(0)]) == [1800, 1780]
  expect seconds(machines, [draining(100_000), on_mains(0)]) == [20, 0]
  expect seconds(machines, [draining(100_000), on_mains(0)], [:up, :leaving(5s)]) == [5, none]
}

test "the charge that's saved by stopping its users puts off storage's level" {
  // The last one draws until 90 s before the level, so 500 W for 432 s is 36,000 J too much.
  machines = [
    machine(100, 60s, [0]).at_level(50),
    machine(0, 100s, [0], needs: [0]),
    machine(400, 20s, [0], needs: [0, 1]),
  ]

  expect seconds(machines, [draining(360_000), on_mains(0)]) == [432, 332, 312]
}

test "a stop at a level puts off shedding, and can make a rescue needless" {
  machines = [
    machine(100, 20s, [0], importance: :vital),
    machine(100, 20s, [0], importance: :minor),
    machine(800, 10s, [0]).at_level(90),
  ]

  expect seconds(machines, [draining(360_000), on_mains(0)])[1..] == [some(136), 36]

  supplies = [draining(51_000), draining(360_000)]
  expect seconds([slow_on_left(), machine(200, 20s, [0]).at_level(100)], supplies) == [140, 0]

  // The slow one can't wait for a stop that right's mains would call off.
  expect seconds([slow_on_left(), on_both(:normal).at_level(100)], supplies) == [0, 0]
}

test "a rescue that comes before a machine's level still takes it" {
  supplies = [draining(51_000), draining(360_000)]
  expect seconds([slow_on_left(), on_both(:normal).at_level(2)], supplies) == [0, 70]
}

test "shedding puts off a level, which puts off the next shedding" {
  machines = [
    machine(100, 20s, [0], importance: :vital),
    machine(100, 20s, [0]),
    machine(200, 20s, [0], importance: :vital).at_level(50),
    machine(600, 20s, [0], importance: :minor),
  ]

  expect seconds(machines, [draining(360_000), on_mains(0)])[1..] == [some(627), 297, 72]
}

test "another machine's last safe moment, or a stop for its rescue, puts off a level" {
  // The user draws 400 W of right until 940 s, and the last machine has the other 164,000 J.
  batteries = ["left", "right"].map(name => Battery { name, watt_hours: 300 })
  machines = [
    machine(100, 60s, [0]),
    machine(400, 20s, [1], needs: [0]),
    machine(100, 20s, [1]).at_level(50),
  ]

  closet = Closet { ..closet_of(machines), batteries }
  expect in_seconds(plan(closet, [draining(100_000), draining(1_080_000)], [:up, :up, :up]))
    == [930, 910, 1640]

  // Right gives the neighbor 20,000 J, and has 160,000 J more above the level.
  rescued = [slow_on_left(), on_both(:normal), machine(100, 20s, [1]).at_level(50)]
  expect seconds(rescued, [draining(51_000), draining(360_000)]) == [0, 70, 1600]
}

test "a level and the last safe moment that it puts off agree, though each moves the other" {
  // The last machine leaves 33,000 J at its level, so the storage has until 330 s after that. Its
  // user is off 400 s sooner, and has drawn 100 W until 70 s before the level.
  machines = [
    machine(100, 400s, [0]),
    machine(100, 20s, [0], needs: [0]),
    machine(100, 20s, [0]).at_level(10),
  ]

  expect seconds(machines, [draining(353_000), on_mains(0)]) == [1000, 980, 1080]
}

test "users that go ahead of their storage's level put off an earlier level too" {
  // The third draws until 190 s before the first one's level, which is 100 s after the last one's.
  machines = [
    machine(160, 60s, [0]).at_level(45),
    machine(0, 200s, [0], needs: [0]),
    machine(100, 20s, [0], needs: [0, 1]),
    machine(100, 10s, [0]).at_level(50),
  ]

  expect seconds(machines, [draining(351_000), on_mains(0)]) == [600, 400, 380, 500]
}

test "a level doesn't put off its own machine's shedding, by the users that would go ahead of it" {
  machines = [
    machine(100, 20s, [0], importance: :minor).at_level(each(70..80)),
    machine(0, 60s, [0], needs: [0], importance: :minor),
    machine(400, 20s, [0], needs: [0, 1], importance: :minor),
    machine(100, 20s, [0]),
  ]

  expect seconds(machines, [draining(360_000), on_mains(0)])[..3] == [some(120), 60, 40]
}

test "a neighbor waits for a stop that mains could call off only if that's over by its own" {
  // With the other left on, the slow one is told at 890 s. That one takes 120 s to reach its level.
  supplies = [draining(360_000), draining(360_000)]
  for (stop_time, slow_at) in [(770s, 1490), (771s, 890)] {
    machines = [slow_on_left(), machine(400, stop_time, [0, 1]).at_level(90)]
    expect seconds(machines, supplies) == [some(slow_at), 120]
  }
}

test "a neighbor doesn't count on a stop that's under way, if mains could still call it off" {
  machines = [slow_on_left(), on_both(:normal)]
  for right in [draining(360_000), on_mains(0)] {
    expect seconds(machines, [draining(99_000), right], [:up, :leaving(20s)]) == [620, none]
    expect seconds(machines, [draining(98_700), right], [:up, :leaving(20s)]) == [19, none]
  }
}

test "a stop can't be called off if the machine's storage has only the neighbor's battery" {
  machines = [machine(0, 1s, [0]), slow_on_left(), machine(400, 20s, [0, 1], [0]).at_level(20)]
  expect seconds(machines, [draining(360_000), draining(360_000)])[1..] == [some(1310), 960]
}

test "a quick neighbor waits for a stop that mains could call off, though a slow one can't" {
  // Left would last 1,000 s. The others then take 100,000 J and 156,000 J of it.
  machines = [slow_on_left(), machine(60, 10s, [0]), on_both(:normal).at_level(25)]
  expect seconds(machines, [draining(360_000), draining(360_000)]) == [690, 1713, 750]
}

test "a machine doesn't count on a stop on the planner's battery that mains could call off" {
  // The planner's battery lasts 1,200 s with the other left on.
  machines = [machine(100, 300s, [1]), machine(400, 20s, [0, 2]).at_level(20)]
  full = draining(360_000)
  expect with_planner(machines, [full, full, full]) == [890, 960]
}

test "a level that mains could call off doesn't spare a machine that a rescue needs sooner" {
  // Left has 78,000 J for the slow one's neighbors, and the vital one could draw 62,000 J of that.
  batteries = ["left", "middle", "right"].map(name => Battery { name, watt_hours: 100 })
  supplies = [draining(109_000), draining(360_000), draining(360_000)]
  vital = machine(400, 20s, [0, 2], importance: :vital)
  for neighbor in [vital, vital.at_level(10)] {
    machines = [slow_on_left(), machine(400, 20s, [0, 1]), neighbor]
    made = plan(Closet { ..closet_of(machines), batteries }, supplies, [:up, :up, :up])
    expect in_seconds(made)[..2] == [some(0), 50]
  }
}

test "a closet with too many batteries to combine still allows for mains returning to the others" {
  batteries = List.filled_by(each(6, 7, 20), at => Battery { name: "{at}", watt_hours: 100 })
  closet = Closet { ..closet_of([slow_on_left(), on_both(:normal).at_level(20)]), batteries }
  expect in_seconds(plan(closet, batteries.map(_ => draining(360_000)), [:up, :up])) == [890, 960]
}

test "a closet with too many machines to time one by one still allows for a return of mains" {
  machines = [slow_on_left()]
    + List.filled(each(40, 80), machine(0, 20s, [0, 1]))
    + [machine(200, 20s, [0, 1]).at_level(20), machine(200, 20s, [0, 1]).at_level(15)]
  expect seconds(machines, [draining(360_000), draining(360_000)])[0] == 890
}

// Up to seven machines on three batteries, of which the first is low, and the last may have mains.
fn uneven_closet(seed: u64) -> (Closet, List<Supply>) {
  var rng = random.new(seed), machines = List<Machine>()
  for index in 0..2 + rng.below(6) {
    var needs = List<Size>()
    if index > 0 and rng.below(3) == 0 {
      need = rng.below(index)
      needs = machines[need].needs + [Size(need)]
    }

    wiring = 1 + rng.below(7)
    batteries: List<Size> = [0, 1, 2]
    machines.push(
      machine(
        1 + rng.below(900),
        (1 + rng.below(if rng.below(3) == 0 { 400 } else { 40 })) * 1s,
        batteries.filter(battery => (wiring >> battery) % 2 == 1),
        needs,
        Importance.all[rng.below(3)],
      )
    )
  }

  batteries = ["a", "b", "c"].map(name => Battery { name, watt_hours: 300 })
  last = if rng.below(4) == 0 { on_mains(0) } else { draining(rng.below(1_080_000)) }
  supplies: List<Supply> = [draining(rng.below(200_000)), draining(rng.below(600_000)), last]
  (Closet { ..closet_of(machines), batteries }, supplies)
}

// About half of the machines have levels, and half of the closets begin with full batteries.
fn closet_with_levels(seed: u64) -> (Closet, List<Supply>) {
  (uneven, supplies) = uneven_closet(seed)
  var closet = uneven, rng = random.new(~seed)
  is_full = rng.below(2) == 0
  for edit machine in closet.machines {
    if rng.below(2) == 0 {
      machine.level = rng.below(if is_full { 101 } else { 40 })
    }
  }

  full = supplies.map(supply => Supply { ..supply, charge: draining(1_080_000).charge })
  (closet, if is_full { full } else { supplies })
}

// The machines that lose power if each draws it until its stop ends, and for `margin` more. So do
// those that have to stop, and outlast the planner.
fn lost(closet: Closet, supplies: [Supply], stop_times: [Duration], margin: Duration) -> List<Int> {
  draw_times = List.filled_by(stop_times.size, index => {
    min(stop_times[index] + closet.machines[index].stop_time + margin, forever)
  })

  empty_times = forecast.times_to_empty(closet, supplies, draw_times)
  List.filled_by(stop_times.size, index => index).filter(index => {
    is_too_late = empty_times.map(time => time < draw_times[index])
    outlasts_planner = closet.planner_batteries.size > 0
      and closet.planner_batteries.all(battery => is_too_late[battery])
    closet.machines[index].batteries.all(battery => is_too_late[battery])
      or (outlasts_planner and not stays_on(closet, supplies, index))
  })
}

fn stays_on(closet: Closet, supplies: [Supply], machine: Size) -> Bool {
  ([machine] + closet.machines[machine].needs).all(
    each => energy.has_healthy_supply(closet.machines[each], supplies)
  )
}

test "a plan saves just the machines that stopping everything at once would" (seed: u64) {
  expect_to_save_all_it_can(seed, [], uneven_closet)
}

test "a plan saves all that it can, whichever batteries feed the planner" (seed: u64) {
  batteries: List<Size> = [0, 1, 2]
  wiring = 1 + Int(seed % 7)
  planner_batteries = batteries.filter(battery => (wiring >> battery) % 2 == 1)
  expect_to_save_all_it_can(seed, planner_batteries, uneven_closet)
}

test "a plan saves all that it can, whatever levels the machines have" (seed: u64) {
  batteries: List<Size> = [0, 1, 2]
  wiring = Int(seed % 8)
  planner_batteries = batteries.filter(battery => (wiring >> battery) % 2 == 1)
  expect_to_save_all_it_can(seed, planner_batteries, closet_with_levels)
}

fn expect_to_save_all_it_can(
  seed: u64,
  planner_batteries: [Size],
  draw: fn(u64) -> (Closet, List<Supply>),
) {
  for variation in 0..20 {
    (uneven, supplies) = draw(seed *% 20 +% u64(variation))
    var closet = Closet { ..uneven, planner_batteries }
    for battery in planner_batteries { closet.batteries[battery].other_watts = 30 }
    all_up = List.filled(closet.machines.size, Standing.up)
    soonest = soonest_off(closet, all_up)
    at_once = List.filled_by(all_up.size, index => {
      if stays_on(closet, supplies, index) { return forever }
      soonest[index] - closet.machines[index].stop_time
    })

    Plan { stop_times, is_safe } = plan(closet, supplies, all_up)
    for margin in [closet.margin, 0s] {
      expect lost(closet, supplies, stop_times, margin) == lost(closet, supplies, at_once, margin)
    }

    expect is_safe == lost(closet, supplies, at_once, closet.margin).is_empty()
    for index, time in stop_times { expect time >= at_once[index] }
  }
}

// Each machine here has one battery and the same importance, so only lack of charge stops any.
test "a machine that doesn't drain the planner's battery lasts as long as the slowest, if it can" (
  seed: u64,
) {
  for variation in 0..20 {
    (uneven, supplies) = uneven_closet(seed *% 20 +% u64(variation))
    var closet = Closet { ..uneven, planner_batteries: [0] }
    closet.batteries[0].other_watts = 30
    for index, edit machine in closet.machines {
      machine.batteries = [machine.batteries[index % machine.batteries.size]]
      machine.importance = :normal
    }

    all_up = List.filled(closet.machines.size, Standing.up)
    Plan { stop_times, is_safe } = plan(closet, supplies, all_up)
    soonest = soonest_off(closet, all_up)
    for index, machine in closet.machines {
      if not is_safe or machine.batteries == [0] or not machine.needs.is_empty() { continue }
      var later = copy stop_times
      later[index] += 5s
      outlasts_the_slowest = every other, time in soonest {
        stays_on(closet, supplies, other) or time <= later[index] + machine.stop_time
      }

      expect outlasts_the_slowest or lost(closet, supplies, later, closet.margin) != []
    }
  }
}

test "no plan keeps a machine past its level, unless its users or a healthy supply do" (seed: u64) {
  for variation in 0..20 { expect_no_stop_past_a_level(seed *% 20 +% u64(variation)) }
}

fn expect_no_stop_past_a_level(seed: u64) {
  (closet, supplies) = closet_with_levels(seed)
  all_up = List.filled(closet.machines.size, Standing.up)
  soonest = soonest_off(closet, all_up)
  stop_times = plan(closet, supplies, all_up).stop_times
  draw_times = List.filled_by(stop_times.size, index => {
    min(stop_times[index] + closet.machines[index].stop_time + closet.margin, forever)
  })

  // Levels are planned to within 10 ms, in which no closet here draws 100 J.
  with_slack = supplies.map(supply => Supply { ..supply, charge: supply.charge + 100_000_000 })
  for index, machine in closet.machines {
    level = machine.level else continue
    if stays_on(closet, supplies, index)
        or stop_times[index] + machine.stop_time == soonest[index] {
      continue
    }

    marks = supplies.map(_ => draining(level * 10_800).charge)
    fall_times = forecast.times_to_fall(closet, with_slack, draw_times, marks)
    for battery in machine.batteries { expect stop_times[index] <= fall_times[battery] }
  }
}

// A closet with levels, whose batteries are full, and hold from one to three times their reserves.
fn closet_with_enough(seed: u64) -> (Closet, List<Supply>) {
  var closet = closet_with_levels(seed).0, rng = random.new(seed +% 1)
  if rng.below(2) == 0 { closet.planner_batteries = [rng.below(3)] }
  for battery in closet.planner_batteries { closet.batteries[battery].other_watts = 30 }
  for battery, needed in reserve.for_shutdown(closet) {
    closet.batteries[battery].watt_hours =
      1 + Int(needed * (100 + rng.below(200)) / 360_000_000_000)
  }

  (closet, closet.batteries.map(battery => draining(battery.watt_hours * 3600)))
}

// What the batteries have left at `time`.
fn supplies_at(
  closet: Closet,
  supplies: [Supply],
  draw_times: [Duration],
  time: Duration,
) -> List<Supply> {
  var left = copy supplies, elapsed = 0s
  for change in (
    draw_times + forecast.times_to_empty(closet, supplies, draw_times) + [time]
  ).sorted() {
    if change > time { break }
    watts = energy.loads(closet, left, machine => draw_times[machine] > elapsed)
    for battery, edit supply in left {
      supply.charge = energy.left_after(supply.charge, watts[battery], change - elapsed)
    }

    elapsed = change
  }

  left
}

// The machines that lose their power or their margin if mains returns to these batteries at `time`,
// though all that still may be stopped then go as soon as they can.
fn lost_after_return(
  closet: Closet,
  supplies: [Supply],
  stop_times: [Duration],
  lit: [Size],
  time: Duration,
) -> List<Int> {
  off_times = List.filled_by(stop_times.size, at => stop_times[at] + closet.machines[at].stop_time)
  var later = supplies_at(closet, supplies, off_times.map(off => off + closet.margin), time)
  for battery in lit { later[battery].state = :on_mains }
  standings = List.filled_by(stop_times.size, at => {
    if off_times[at] < time {
      Standing.off
    } else if stop_times[at] < time {
      Standing.leaving(off_times[at] - time)
    } else {
      Standing.up
    }
  })

  soonest = soonest_off(closet, standings)
  at_once = List.filled_by(stop_times.size, at => {
    if off_times[at] < time { return stop_times[at] - time }
    if stays_on(closet, later, at) { forever } else { soonest[at] - closet.machines[at].stop_time }
  })

  // Plans are worked out to within a few milliseconds.
  lost(closet, later, at_once, closet.margin - 50ms).filter(at => off_times[at] >= time)
}

test "a plan leaves time to save every machine, wherever mains returns just before one is off" (
  seed: u64,
) {
  expect_time_after_returns(seed)
}

test "a plan leaves time to save every machine, in a closet too large to try every return" (
  seed: u64,
) {
  set_time_limit(120s)
  (small, supplies) = closet_with_enough(seed)
  var closet = copy small
  if seed % 2 == 0 {
    closet.machines += List.filled(50, machine(0, 1s, [0, 1, 2]))
  }

  if seed % 3 > 0 {
    closet.batteries += List.filled(4, Battery { name: "spare", watt_hours: 1 })
  }

  spares = List.filled(closet.batteries.size - 3, draining(3600))
  expect_time_after_each_return(closet, supplies + spares, small.machines.size)
}

test "a few milliseconds of a hungry machine can be much of a slow one's margin" {
  expect_time_after_returns(25987069520)
}

fn expect_time_after_returns(seed: u64) {
  for variation in 0..20 {
    (closet, supplies) = closet_with_enough(seed *% 20 +% u64(variation))
    expect_time_after_each_return(closet, supplies, closet.machines.size)
  }
}

// Mains returns to some of the first three batteries, before each of the first machines is off.
fn expect_time_after_each_return(closet: Closet, supplies: [Supply], machine_count: Size) {
  stop_times = plan(closet, supplies, closet.machines.map(_ => Standing.up)).stop_times
  some_batteries: List<List<Size>> = [[0], [1], [2], [0, 1], [0, 2], [1, 2]]
  for lit in some_batteries {
    for index, machine in closet.machines[..machine_count] {
      time = stop_times[index] + machine.stop_time
      if time < forever {
        expect lost_after_return(closet, supplies, stop_times, lit, time) == []
      }
    }
  }
}
