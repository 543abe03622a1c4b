// Takes generated closets through outages. src/world.tests judges each order along the way.
import random
import ./closet { Percent }
import ./world { Box, Boxes, Design, Seconds, Wiring, World, crowded, recovery_seconds }

test "no machine loses power while it's on, and all come back" (
  design: Design,
  first_to_fail: Wiring,
  head_start: Seconds,
) {
  var world = World(design)
  world.run([first_to_fail is :right, first_to_fail is :left], head_start)
  world.run_until_empty([false, false])
  world.run([true, true], recovery_seconds)
  expect world.crashed == []
  expect world.hardware.all(machine => machine.is_on)
}

test "no machine loses power when only one battery runs out" (design: Design, is_left: Bool) {
  var world = World(design)
  world.run_until_empty([not is_left, is_left])
  expect world.crashed == []
}

test "the power can fail again just after any restart" (design: Design, starts: u8) {
  var world = World(design)
  world.run_until_empty([false, false])
  stopped = world.hardware.count(machine => not machine.is_on)
  for _ in 0..recovery_seconds {
    if world.starts <= Int(starts) % max(stopped, 1) { world.run([true, true], 1) }
  }

  world.run_until_empty([false, false])
  expect world.crashed == []
}

data Spell { has_mains: [Bool; 2], seconds: Seconds }
type Spells = List<Spell> where it.size <= 8

// Machines may crash here, since an outage can come before the batteries have recovered.
test "orders follow the rules however the power comes and goes" (design: Design, spells: Spells) {
  var world = World(design)
  for spell in spells { world.run(spell.has_mains, spell.seconds) }
  world.run([true, true], recovery_seconds)
  expect world.has_unseen_crash or world.hardware.all(machine => machine.is_on)
}

fn crashes_in_outage(design: Design) -> Int {
  var world = World(design)
  world.run_until_empty([false, false])
  world.crashed.size
}

test "no machine loses power in a crowded closet" (seed: u64) {
  expect crashes_in_outage(crowded(seed)) == 0
}

test "a new plan doesn't let a machine with two supplies drain one that another is counting on" {
  boxes: Boxes = [
    Box { watts: 440, stop_seconds: 12, wiring: :both },
    Box { watts: 4, stop_seconds: 56, wiring: :left },
    Box {
      watts: 586,
      stop_seconds: 42,
      wiring: :both,
      importance: :minor,
      needs: 1,
      temper: :hangs,
    },
    Box { watts: 21, stop_seconds: 14, wiring: :right, importance: :minor, temper: :prompt },
    Box { watts: 7, stop_seconds: 27, wiring: :left, importance: :minor, needs: 4, temper: :hangs },
    Box {
      watts: 594,
      stop_seconds: 81,
      wiring: :left,
      importance: :vital,
      needs: 2,
      temper: :hangs,
    },
  ]

  expect crashes_in_outage(Design { boxes, left_spare: 1, right_spare: 2 }) == 0
}

// The machines that lose power in an outage, though stopping everything at once would save them.
fn needless_crashes(design: Design, percents: [Percent; 2], failed: Wiring) -> List<Size> {
  var world = World.at_charge(design, percents)
  has_mains = [failed is :right, failed is :left]
  is_savable = world.saved_by_stopping_now(has_mains)
  world.run_until_empty(has_mains)
  world.crashed.filter(machine => is_savable[machine])
}

test "no machine loses power that stopping everything at once would save" (seed: u64) {
  set_time_limit(120s)
  var rng = random.new(~seed)
  for weak in 0..60 by 5 {
    percents: [Percent; 2] = [weak + rng.below(5), 100 - rng.below(101) * rng.below(2)]
    failed: Wiring = if rng.below(4) == 0 { :left } else { :both }
    expect needless_crashes(crowded(seed), percents, failed) == []
  }
}

// On left are a slow machine, and two that also have right, which would last them far longer.
fn with_vital_neighbor() -> Design {
  boxes: Boxes = [
    Box { watts: 300, stop_seconds: 100, wiring: :left },
    Box { watts: 900, stop_seconds: 20, wiring: :both, importance: :minor },
    Box { watts: 6, stop_seconds: 40, wiring: :both, importance: :vital },
    Box { watts: 900, stop_seconds: 100, wiring: :right },
  ]

  Design { boxes, left_spare: 3, right_spare: 20 }
}

test "a coarse gauge or a late stop doesn't take a vital neighbor that the plan spared" {
  var world = World.at_charge(with_vital_neighbor(), [each(44..=70), 100])
  world.has_mains = [false, false]
  while world.hardware[0].is_on {
    world.tick()
    expect world.hardware[2].is_on and world.hardware[2].told_at is none
  }

  expect world.crashed == []
}

data Death {
  after: Seconds,       // how long the outage lasts before both batteries give out
  still_answers: Bool,  // whether left then says that it's empty, or its poll fails
  restarts_planner: Bool,
  later_outage: Seconds,
}

test "a battery that stays dead keeps off just the machines that have no other, and their users" (
  seed: u64,
  death: Death,
) {
  var world = World(crowded(seed))
  world.run([false, false], death.after)
  world.joules = [0.0, 0.0]
  world.run([false, false], 3)
  world.answers[0] = death.still_answers
  if death.restarts_planner { world.restart_planner() }

  has_right = world.boxes.map(box => box.wiring is not :left)
  should_run = List.filled_by(has_right.size, machine => {
    has_right[machine] and world.closet.machines[machine].needs.all(need => has_right[need])
  })

  // Left's machines may first be stopped once more, one after another.
  patience = recovery_seconds + world.boxes.sum(box => box.stop_seconds)
  for outage in [0, death.later_outage] {
    world.run([false, false], outage)
    world.run([false, true], patience)
    expect world.hardware.map(machine => machine.is_on) == should_run
  }
}
