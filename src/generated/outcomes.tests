// What the generated tests expect a closet to come to.
import /src/handover { Handover }
import ./designs { left }
import ./referee { has_proved_too_small }
import ./world { World, recovery_seconds }

pub fn expect_no_losses(world: World) { expect world.crashed == [] and world.abandoned == [] }

// Gives every battery mains. Unless one has proved too small, every machine then comes back, and
// the planner has nothing left to hand over but its figures.
pub fn expect_all_back(edit world: World, excuses_unseen_crashes: Bool = false) {
  world.run(world.lit(), recovery_seconds)
  if has_proved_too_small(world) { return }
  expect Handover { ..world.controller.handover(), figures: Map() } == Handover {}
  expect (excuses_unseen_crashes and world.has_unseen_crash) or world.hardware.all(its => its.is_on)
}

// A machine is on just if it and all that it needs are able to run.
pub fn expect_on_if_able(world: World, is_able: [Bool]) {
  for index, machine in world.closet.machines {
    should_run = is_able[index] and machine.needs.all(need => is_able[need])
    expect world.hardware[index].is_on == should_run
  }
}

pub fn expect_on_unless_only_on_left(world: World) {
  expect_on_if_able(world, world.boxes.map(box => box.wiring != left))
}

// Runs an outage until this battery is empty. Each end of a fall of ten points or more is read to
// within one, so any figure that it gets is within a tenth of what it really holds.
pub fn expect_true_figures(edit world: World, battery: Size) {
  tenths = world.closet.batteries[battery].watt_hours * 10
  while world.joules[battery] > 0.0 and world.now < 2000 {
    world.run(world.dark(), 1)
    if world.controller.figures.get("{battery}") is some(figure) {
      expect tenths * 9 / 10 <= figure.units <= tenths * 11 / 10
    }
  }
}
