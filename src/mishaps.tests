// Has things go wrong midway through a shutdown or a restart that could still go well.
import ./world { Box, Boxes, Design, Seconds, Wiring, World, crowded, left, recovery_seconds }

type Count = Int where 1 <= it <= 6
type Lag = Int where 0 <= it <= 20

// This many seconds after so many machines have been told to stop, or to start.
data Midway { machines: Count, lag: Lag }

fn World.into_shutdown(edit self, midway: Midway) {
  wanted = min(midway.machines, @boxes.size)
  end = @now + 2000  // A tiny load could take hours.
  while @now < end and @hardware.count(its => not its.is_on or its.told_at is not none) < wanted {
    @run(@dark(), 1)
  }

  @run(@dark(), midway.lag)
}

fn World.into_restart(edit self, midway: Midway) {
  @run_until_empty(@dark())
  wanted = min(midway.machines, @hardware.count(its => not its.is_on))
  for _ in 0..recovery_seconds {
    if @starts < wanted { @run(@lit(), 1) }
  }

  expect @starts >= wanted
  @run(@lit(), midway.lag % 5)  // A start takes only three seconds.
}

fn World.expect_all_back(edit self) {
  @run(@lit(), recovery_seconds)
  expect @hardware.all(its => its.is_on) and @controller.stopped_after([]) == []
}

// Whether a machine has been told to stop, and will have to be forced off.
fn World.has_straggler(self) -> Bool {
  @hardware.any(its => its.is_on and its.told_at is not none and its.off_at is none)
}

test "a planner that's restarted during a shutdown finishes it" (seed: u64, midway: Midway) {
  var world = World(crowded(seed))
  world.answers_at_once_if_off = true
  world.into_shutdown(midway)

  // The charge may not cover a straggler's second grace period, which the next test shows.
  must_be_saved = if world.has_straggler() {
    world.saved_by_stopping_now(world.dark())
  } else {
    world.boxes.map(_ => true)
  }

  world.restart_planner()
  world.run_until_empty(world.dark())
  expect world.crashed.filter(machine => must_be_saved[machine]) == []
  world.expect_all_back()
}

// Rule 5 gives way to rules 1 and 4 here. It's an open question in NOTES.md.
test "a restarted planner gives a straggler a new grace period, even at its storage's cost" {
  boxes: Boxes = [
    Box { watts: 100, stop_seconds: 10, wiring: left },
    Box { watts: 100, stop_seconds: 60, wiring: left, needs: 1, temper: :hangs },
  ]

  var world = World(Design { boxes, spares: [1] })
  world.into_shutdown(Midway { machines: 1, lag: 10 })
  is_restarted = each(false, true)
  if is_restarted { world.restart_planner() }
  world.run_until_empty(world.dark())
  expect world.crashed.has(0) == is_restarted
}

test "a planner that's restarted as the power returns brings back what's still stopping" (
  seed: u64,
  midway: Midway,
) {
  var world = World(crowded(seed))
  world.into_shutdown(midway)
  world.restart_planner()
  world.expect_all_back()
  expect world.crashed == []
}

test "a planner that's restarted during a restart finishes it, or copes with another outage" (
  seed: u64,
  midway: Midway,
  next_outage: Seconds?,
) {
  var world = World(crowded(seed))
  world.into_restart(midway)
  world.restart_planner()
  if next_outage is some(seconds) {
    world.run(world.lit(), seconds)
    world.run_until_empty(world.dark())
  }

  world.expect_all_back()
  expect world.crashed == []
}

test "batteries that fall silent during a shutdown cost no machine its power" (
  seed: u64,
  midway: Midway,
  silent: Wiring,
) {
  var world = World(crowded(seed))
  world.into_shutdown(midway)
  world.silence(silent)
  world.run_until_empty(world.dark())
  world.silence(none)
  world.expect_all_back()
  expect world.crashed == []
}

test "nor do batteries that fall silent during a restart, even if the power then fails unseen" (
  seed: u64,
  midway: Midway,
  silent: Wiring,
  next_outage: Seconds,
) {
  var world = World(crowded(seed))
  world.into_restart(midway)
  world.silence(silent)
  world.run(world.lit(), next_outage)
  world.run_until_empty(world.dark())
  world.silence(none)
  world.expect_all_back()
  expect world.crashed == []
}
