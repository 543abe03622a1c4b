// Takes generated closets through outages. The referee judges each order along the way.
import random
import /src/closet { Percent }
import ./designs { Box, Boxes, Design, Seconds, Wiring, both, crowded, left, right }
import ./models
import ./outcomes {
  expect_all_back, expect_no_losses, expect_on_unless_only_on_left, expect_true_figures,
}
import ./referee { has_proved_too_small }
import ./world { Overstatement, World, recovery_seconds }

test "no machine loses power while it's on, and all come back" (
  design: Design,
  first_to_fail: Wiring,
  head_start: Seconds,
) {
  var world = World(design)
  world.run(world.lit_but(first_to_fail), head_start)
  world.run_until_empty(world.dark())
  expect_all_back(edit world)
  expect_no_losses(world)
}

test "no machine loses power when only some batteries run out" (design: Design, failed: Wiring) {
  var world = World(design)
  world.run_until_empty(world.lit_but(failed))
  expect world.crashed == []
}

// A slow machine that nothing needs has just one battery, so it has much to gain by others' stops.
fn with_slow_loner(seed: u64) -> Design {
  var design = crowded(seed)
  if design.spares.size == 1 { design.spares.push(20) }
  for edit box in design.boxes {
    box.needs &= ~1
    box.stop_seconds = 2 + box.stop_seconds / 5
    if box.wiring == left { box.wiring = both }
  }

  design.boxes[0] = Box { watts: design.boxes[0].watts / 8, stop_seconds: 100, wiring: left }
  design
}

test "no machine loses power or its planner, whenever mains returns to just some batteries" (
  seed: u64,
  planner: Wiring?,
) {
  set_time_limit(120s)
  design = with_slow_loner(seed)
  var world = World(if seed % 4 == 0 { design } else { design.with_levels(seed) }, planner)
  var rng = random.new(~seed)
  while world.now < 2000 and world.hardware.any(machine => machine.is_on) {
    before = copy world
    world.run(world.dark(), 3)

    // The worst time for it is just before a machine would have gone.
    if world.is_further_than(before) {
      var relieved = copy before
      relieved.run_until_empty(relieved.lit_but(1 + rng.below((1 << design.spares.size) - 2)))
      expect_no_losses(relieved)
    }
  }
}

// Whether a machine has been told to stop since then, or has gone off.
fn World.is_further_than(self, earlier: World) -> Bool {
  any machine, its in @hardware { its.told_at != earlier.hardware[machine].told_at }
}

test "all that must stop are off before the planner's own batteries run out, and all come back" (
  seed: u64,
  planner: Wiring,
  failed: Wiring?,
) {
  expect_to_survive_an_outage(World(crowded(seed), planner), failed)
}

fn expect_to_survive_an_outage(take world: World, failed: Wiring?) {
  world.run_until_empty(if failed is some(wiring) { world.lit_but(wiring) } else { world.dark() })
  expect_all_back(edit world)
  expect_no_losses(world)
}

test "the power can fail again just after any restart" (design: Design, starts: u8) {
  expect_to_survive_a_second_outage(World(design), starts)
}

test "the planner's own batteries can see a second shutdown through, just after any restart" (
  seed: u64,
  planner: Wiring,
  starts: u8,
) {
  expect_to_survive_a_second_outage(World(crowded(seed), planner), starts)
}

fn expect_to_survive_a_second_outage(take world: World, starts: u8) {
  world.run_until_empty(world.dark())
  stopped = world.hardware.count(machine => not machine.is_on)
  for _ in 0..recovery_seconds {
    if world.starts <= Int(starts) % max(stopped, 1) { world.run(world.lit(), 1) }
  }

  world.run_until_empty(world.dark())
  expect_no_losses(world)
}

data Spell { has_mains: [Bool; 4], seconds: Seconds }
type Spells = List<Spell> where it.size <= 8

// Machines may crash here, since an outage can come before the batteries have recovered.
test "orders follow the rules however the power comes and goes" (design: Design, spells: Spells) {
  var world = World(design)
  for spell in spells {
    world.run(spell.has_mains[..design.spares.size], spell.seconds)
  }

  expect_all_back(edit world, excuses_unseen_crashes: true)
}

fn crashes_in_outage(design: Design) -> Int {
  var world = World(design)
  world.run_until_empty(world.dark())
  world.crashed.size
}

test "no machine loses power in a crowded closet" (seed: u64) {
  expect crashes_in_outage(crowded(seed)) == 0
}

test "a new plan doesn't let a machine with two supplies drain one that another is counting on" {
  boxes: Boxes = [
    Box { watts: 440, stop_seconds: 12, wiring: both },
    Box { watts: 4, stop_seconds: 56, wiring: left },
    Box {
      watts: 586,
      stop_seconds: 42,
      wiring: both,
      importance: :minor,
      needs: 1,
      temper: :hangs,
    },
    Box { watts: 21, stop_seconds: 14, wiring: right, importance: :minor, temper: :prompt },
    Box { watts: 7, stop_seconds: 27, wiring: left, importance: :minor, needs: 4, temper: :hangs },
    Box {
      watts: 594,
      stop_seconds: 81,
      wiring: left,
      importance: :vital,
      needs: 2,
      temper: :hangs,
    },
  ]

  expect crashes_in_outage(Design { boxes, spares: [1, 2] }) == 0
}

// The machines that lose their power or their planner in an outage, though stopping everything at
// once would save them.
fn needless_losses(take world: World, failed: Wiring) -> List<Size> {
  has_mains = world.lit_but(failed)
  is_savable = models.saved_by_stopping_now(world, has_mains)
  world.run_until_empty(has_mains)
  (world.crashed + world.abandoned).filter(machine => is_savable[machine])
}

test "no machine loses power that stopping everything at once would save" (seed: u64) {
  set_time_limit(120s)
  expect_no_needless_losses(crowded(seed), seed, none)
}

test "no machine outlasts the planner that stopping everything at once would save" (
  seed: u64,
  planner: Wiring,
) {
  set_time_limit(120s)
  expect_no_needless_losses(crowded(seed), seed, planner)
}

test "a force that ends just as the planner's battery is empty has saved its machine" {
  // Left has 2,376 J, which lasts exactly until the second machine is off.
  expect needless_losses(World.at_charge(crowded(1053), [6, 63], left), both) == []
}

fn expect_no_needless_losses(design: Design, seed: u64, planner: Wiring?) {
  var rng = random.new(~seed)
  all = (1 << design.spares.size) - 1
  for weak in 0..60 by 5 {
    var percents = design.spares.map(_ => Percent(100 - rng.below(101) * rng.below(2)))
    percents[0] = weak + rng.below(5)
    failed: Wiring = if rng.below(4) == 0 { left | rng.below(all) } else { all }
    expect needless_losses(World.at_charge(design, percents, planner), failed) == []
  }
}

// On left are a slow machine, and two that also have right, which would last them far longer.
fn with_vital_neighbor() -> Design {
  boxes: Boxes = [
    Box { watts: 300, stop_seconds: 100, wiring: left },
    Box { watts: 900, stop_seconds: 20, wiring: both, importance: :minor },
    Box { watts: 6, stop_seconds: 40, wiring: both, importance: :vital },
    Box { watts: 900, stop_seconds: 100, wiring: right },
  ]

  Design { boxes, spares: [3, 20] }
}

test "a coarse gauge or a late stop doesn't take a vital neighbor that the plan spared" {
  var world = World.at_charge(with_vital_neighbor(), [each(44..=70), 100])
  world.has_mains = world.dark()
  while world.hardware[0].is_on {
    world.tick()
    expect world.hardware[2].is_on and world.hardware[2].told_at is none
  }

  expect world.crashed == []
}

test "a coarse gauge doesn't take a neighbor that waits for a saving which a slow machine can't" {
  boxes: Boxes = [
    Box { watts: 100, stop_seconds: 100, wiring: left },
    Box { watts: 4, stop_seconds: 2, wiring: left },
    Box { watts: 400, stop_seconds: 2, wiring: both, level: each(20, 25) },
  ]

  var world = World(Design { boxes, spares: [each(2..=6), 20], is_measured: false })
  world.has_mains = world.dark()
  while world.hardware[2].is_on { world.tick() }
  expect world.hardware[0].told_at is not none and world.hardware[1].told_at is none
  expect world.hardware[1].is_on
}

data Death {
  after: Seconds,       // how long the outage lasts before all the batteries give out
  still_answers: Bool,  // whether left then says that it's empty, or its poll fails
  restarts_planner: Bool,
  later_outage: Seconds,
}

test "a battery that stays dead keeps off just the machines that have no other, and their users" (
  seed: u64,
  death: Death,
) {
  var world = World(crowded(seed))
  world.run(world.dark(), death.after)
  world.joules = world.joules.map(_ => 0.0)
  world.run(world.dark(), 3)
  world.answers[0] = death.still_answers
  if death.restarts_planner { world.restart_planner() }

  // Left's machines may first be stopped once more, one after another.
  patience = recovery_seconds + world.boxes.sum(box => box.stop_seconds)
  for outage in [0, death.later_outage] {
    world.run(world.dark(), outage)
    world.run(world.lit_but(left), patience)
    if has_proved_too_small(world) { return }
    expect_on_unless_only_on_left(world)
  }
}

test "a worn battery whose figure is true crashes nothing that's saved with no measuring at all" (
  seed: u64,
  planner: Wiring?,
  listed: Overstatement,
) {
  var rng = random.new(~seed)
  design = crowded(seed)
  percents = design.spares.map(_ => Percent(100 - rng.below(101) * rng.below(2)))
  var listed_right = World.at_charge(Design { ..design, is_measured: false }, percents, planner)
  var worn = World.at_charge(Design { ..design, is_measured: true }, percents, planner)
  listed_right.overstate(100, has_true_figures: false)
  worn.overstate(listed, has_true_figures: true)
  listed_right.run_until_empty(listed_right.dark())
  worn.run_until_empty(worn.dark())
  expect worn.crashed.filter(machine => not listed_right.crashed.has(machine)) == []
}

test "a battery's figure is within a tenth of what it really holds" (
  seed: u64,
  listed: Overstatement,
) {
  design = crowded(seed)
  var world = World(Design { boxes: design.boxes, spares: design.spares[..1] })
  world.overstate(listed, has_true_figures: false)
  expect_true_figures(edit world, battery: 0)
  expect world.joules[0] > 0.0 or world.controller.figures.has("0")
}

test "a worn battery crashes its slow machine, unless it's measured" {
  is_measured = each(true, false)
  boxes: Boxes = [Box { watts: 100, stop_seconds: 100, wiring: left }]
  var world = World(Design { boxes, spares: [20], is_measured })
  world.overstate(each(125, 200), has_true_figures: false)
  world.run_until_empty(world.dark())
  expect world.crashed.is_empty() == is_measured
}

test "no level costs a machine its power or its planner, and all come back" (
  seed: u64,
  planner: Wiring?,
  failed: Wiring?,
) {
  expect_to_survive_an_outage(World(crowded(seed).with_levels(seed), planner), failed)
}

test "no level costs a machine its power that stopping everything at once would save" (
  seed: u64,
  planner: Wiring?,
) {
  set_time_limit(120s)
  expect_no_needless_losses(crowded(seed).with_levels(seed), seed, planner)
}

test "no level costs a machine its power in a second outage, which begins below the levels" (
  seed: u64,
  starts: u8,
) {
  expect_to_survive_a_second_outage(World(crowded(seed).with_levels(seed)), starts)
}
