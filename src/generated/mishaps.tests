// Has things go wrong midway through a shutdown or a restart that could still go well.
import random
import /src/closet { Percent }
import /src/status { Command }
import ./designs { Box, Boxes, Design, Seconds, Wiring, crowded, left }
import ./models
import ./outcomes {
  expect_all_back, expect_no_losses, expect_on_if_able, expect_on_unless_only_on_left,
  expect_true_figures,
}
import ./referee { has_proved_too_small }
import ./world { Overstatement, World, recovery_seconds, silence_seconds }

type Count = Int where 1 <= it <= 6
type Pick = Int where 0 <= it <= 5
type Lag = Int where 0 <= it <= 20

// This many seconds after so many machines have been told to stop, or to start.
data Midway { machines: Count, lag: Lag }

fn World.into_shutdown(edit self, midway: Midway) {
  wanted = min(midway.machines, @boxes.size)
  end = @now + 2000  // A tiny load could take hours.
  while @now < end and @hardware.count(its => not its.is_on or its.told_at is not none) < wanted {
    @run(@dark(), 1)
  }

  @run(@dark(), midway.lag)
}

fn World.into_restart(edit self, midway: Midway) {
  @run_until_empty(@dark())
  wanted = min(midway.machines, @hardware.count(its => not its.is_on))
  for _ in 0..recovery_seconds {
    if @starts < wanted { @run(@lit(), 1) }
  }

  expect @starts >= wanted or has_proved_too_small(self)
  @run(@lit(), midway.lag % 5)  // A start takes only three seconds.
}

// Whether a machine has been told to stop, and will have to be forced off.
fn World.has_straggler(self) -> Bool {
  @hardware.any(its => its.is_on and its.told_at is not none and its.off_at is none)
}

test "a planner that's restarted during a shutdown finishes it, however often" (
  seed: u64,
  midway: Midway,
  runs: List<Lag>,
) {
  _ = restart_during_shutdown(seed, midway, runs)
}

// Rule 5 relies on forcing off to work, as README.md says.
test "restarts that keep cutting a force short can use up the margin, but all still come back" {
  expect restart_during_shutdown(1, Midway { machines: 4, lag: 1 }, List.filled(159, 1)) == [0]
}

// Returns the machines that crashed.
fn restart_during_shutdown(seed: u64, midway: Midway, runs: [Lag]) -> List<Size> {
  var world = World(crowded(seed)), has_cut_a_last_force = false
  world.answers_at_once_if_off = true
  world.into_shutdown(midway)
  world.restart_planner()
  for seconds in runs {
    world.run(world.dark(), seconds)
    if world.is_forcing_past_the_margin() { has_cut_a_last_force = true }
    world.restart_planner()
  }

  world.run_until_empty(world.dark())
  expect has_cut_a_last_force or world.crashed == []
  crashed = world.crashed
  expect_all_back(edit world)
  crashed
}

fn World.is_forcing_past_the_margin(self) -> Bool {
  any machine, its in @hardware {
    its.job?.command == :force_off
      and its.told_at is some(time)
      and time + @boxes[machine].stop_seconds + @closet.margin.seconds() <= @now
  }
}

test "no level costs a machine its power if the planner is restarted, or batteries fall silent" (
  seed: u64,
  midway: Midway,
  silent: Wiring?,
) {
  var world = World(crowded(seed).with_levels(seed))
  world.answers_at_once_if_off = true
  world.into_shutdown(midway)
  if silent is none { world.restart_planner() }
  world.silence(silent)
  world.run_until_empty(world.dark())
  world.silence(none)
  expect_all_back(edit world)
  expect world.crashed == []
}

test "levels change nothing while no battery has shown an outage, whichever fall silent" (
  seed: u64,
  silent: Wiring,
) {
  expect first_change_by_levels(seed, silent) is none
}

// README.md gives this as a limit. The plan for a return of mains includes a rescue if that return
// keeps on a machine that has a level, even a level that doesn't count yet.
test "a level can bring a rescue forward while batteries that were on mains are silent" {
  expect first_change_by_levels(704482308055257435, 14) == 19
}

// The first second at which a closet on mains fares differently for having levels, while these
// batteries keep falling silent.
fn first_change_by_levels(seed: u64, silent: Wiring) -> Int? {
  var rng = random.new(~seed)
  design = crowded(seed)
  percents = design.spares.map(_ => Percent(rng.below(101)))
  var plain = World.at_charge(design, percents)
  var with_levels = World.at_charge(design.with_levels(seed), percents)
  for _ in 0..20 {
    silence = if rng.below(2) == 0 { some(silent) } else { none }
    plain.silence(silence)
    with_levels.silence(silence)
    for _ in 0..rng.below(30) {
      plain.tick()
      with_levels.tick()
      if with_levels.hardware != plain.hardware { return plain.now }
    }
  }

  none
}

// The referee judges that no force comes early.
test "no restart puts off a force, though the batteries are slow to answer the new run" (
  seed: u64,
  midway: Midway,
  silence: Pick,
) {
  var world = World(crowded(seed))
  world.into_shutdown(midway)
  told = world.hardware.map(its => its.told_at)
  world.restart_planner()
  world.answers = world.dark()
  world.run(world.dark(), silence)
  world.silence(none)

  // The next poll comes within two seconds, and a force takes one.
  world.run(world.dark(), 3)
  for _ in 0..100 {
    world.run(world.dark(), 1)
    for machine, box in world.boxes {
      if told[machine] is some(time) and time + box.stop_seconds + 1 < world.now {
        expect not world.hardware[machine].is_on
      }
    }
  }
}

test "batteries that are silent to new runs in an outage have their machines stopped at once" (
  seed: u64,
  after: Seconds,
  silent: Wiring,
  runs: List<Pick>,
) {
  var world = World(crowded(seed))
  world.run(world.dark(), 2 + after)
  world.silence(silent)
  for seconds in runs {
    world.restart_planner()
    world.run(world.dark(), seconds)
  }

  if seed % 2 == 0 { world.restart_planner() } else { world.reboot_planner() }
  world.run(world.dark(), silence_seconds)
  must_be_saved = models.saved_by_stopping_now(world, world.dark())
  off_seconds = models.off_seconds(world, world.dark())
  lost = copy world.crashed
  for second in 1..=world.boxes.sum(box => box.stop_seconds) + 2 {
    world.run(world.dark(), 1)
    for machine, its in world.hardware {
      is_unheard = world.batteries_of(machine).all(battery => not world.answers[battery])
      if is_unheard and off_seconds[machine] == second - 1 { expect not its.is_on }
    }
  }

  if not world.answers.has(true) {
    expect world.crashed.all(machine => lost.has(machine) or not must_be_saved[machine])
  }
}

test "a planner whose computer reboots during a shutdown saves what it can" (
  seed: u64,
  midway: Midway,
) {
  var world = World(crowded(seed))
  world.answers_at_once_if_off = true
  world.into_shutdown(midway)

  // The charge may not cover a straggler's second grace period, which the next test shows.
  must_be_saved = if world.has_straggler() {
    models.saved_by_stopping_now(world, world.dark())
  } else {
    world.boxes.map(_ => true)
  }

  world.reboot_planner()
  world.run_until_empty(world.dark())
  expect world.crashed.filter(machine => must_be_saved[machine]) == []
  expect_all_back(edit world)
}

// Rule 5 gives way to rules 1 and 4 here, as README.md says.
test "only a reboot gives a straggler a new grace period, even at its storage's cost" {
  boxes: Boxes = [
    Box { watts: 100, stop_seconds: 10, wiring: left },
    Box { watts: 100, stop_seconds: 60, wiring: left, needs: 1, temper: :hangs },
  ]

  var world = World(Design { boxes, spares: [1] })
  world.into_shutdown(Midway { machines: 1, lag: 10 })
  is_rebooted = each(false, true)
  if is_rebooted { world.reboot_planner() } else { world.restart_planner() }
  world.run_until_empty(world.dark())
  expect world.crashed.has(0) == is_rebooted
}

test "a planner that's restarted as the power returns brings back what's still stopping" (
  seed: u64,
  midway: Midway,
) {
  var world = World(crowded(seed))
  world.into_shutdown(midway)
  world.restart_planner()
  expect_all_back(edit world)
  expect world.crashed == []
}

test "a planner that's restarted during a restart finishes it, or copes with another outage" (
  seed: u64,
  midway: Midway,
  next_outage: Seconds?,
) {
  var world = World(crowded(seed))
  world.into_restart(midway)
  world.restart_planner()
  if next_outage is some(seconds) {
    world.run(world.lit(), seconds)
    world.run_until_empty(world.dark())
  }

  expect_all_back(edit world)
  expect world.crashed == []
}

test "whatever is lost while the planner is down comes back, and not before what it needs" (
  seed: u64,
  midway: Midway,
  is_restarted_again: Bool,
) {
  var world = World(crowded(seed)), rng = random.new(~seed)
  world.into_shutdown(midway)
  world.run_without_planner(world.dark(), rng.below(1000))
  if is_restarted_again {
    world.run(world.lit(), rng.below(100))
    world.restart_planner()
  }

  expect_all_back(edit world)
}

test "all come back if the planner only saw the outage begin, however often it's then restarted" (
  seed: u64,
  failed: Wiring,
  watched: Lag,
  runs: List<Lag>,
) {
  var world = World(crowded(seed))
  world.run(world.lit_but(failed), 2 + watched)
  world.joules = world.joules.map(_ => 0.0)
  world.run_without_planner(world.dark(), 2)
  world.joules = world.closet.batteries.map(battery => F64(battery.watt_hours * 3600))
  for seconds in runs {
    world.run(world.lit(), seconds)
    world.restart_planner()
  }

  expect_all_back(edit world)

  // Then the doubt is over.
  if has_proved_too_small(world) { return }
  starts = world.starts
  world.restart_planner()
  world.run(world.lit(), recovery_seconds)
  expect world.starts == starts
}

test "no machine loses power however mains flickers during a shutdown" (
  seed: u64,
  midway: Midway,
  planner: Wiring?,
) {
  design = crowded(seed)
  var world = World(if seed % 2 == 0 { design } else { design.with_levels(seed) }, planner)
  var rng = random.new(~seed)
  world.into_shutdown(midway)

  // Otherwise these batteries would charge fast enough to make up for a mistake.
  world.worn = List.filled_by(design.spares.size, battery => battery)
  for _ in 0..rng.below(20) {
    world.run(world.lit(), 1 + rng.below(if rng.below(4) == 0 { 60 } else { 4 }))
    world.run(world.dark(), 2 + rng.below(20))
  }

  world.run_until_empty(world.dark())
  expect_no_losses(world)
  world.worn = []
  expect_all_back(edit world)
}

test "batteries that fall silent during a shutdown cost no machine its power" (
  seed: u64,
  midway: Midway,
  silent: Wiring,
) {
  var world = World(crowded(seed))
  world.into_shutdown(midway)
  world.silence(silent)
  world.run_until_empty(world.dark())
  world.silence(none)
  expect_all_back(edit world)
  expect world.crashed == []
}

test "batteries that fall silent during a restart crash nothing, even if mains then fails unseen" (
  seed: u64,
  midway: Midway,
  silent: Wiring,
  next_outage: Seconds,
) {
  var world = World(crowded(seed))
  world.into_restart(midway)
  world.silence(silent)
  world.run(world.lit(), next_outage)
  world.run_until_empty(world.dark())
  world.silence(none)
  expect_all_back(edit world)
  expect world.crashed == []
}

test "a battery that fails silently costs no machine its power, if the others could save it" (
  seed: u64,
  planner: Wiring?,
  battery: Pick,
  after: Seconds,
) {
  design = crowded(seed)
  if design.spares.size == 1 { return }
  var world = World(if seed % 2 == 0 { design } else { design.with_levels(seed) }, planner)
  world.run(world.dark(), after)
  world.joules[battery % design.spares.size] = 0.0
  world.answers[battery % design.spares.size] = false

  // That's as soon as the silence can be noticed.
  world.run(world.dark(), silence_seconds)
  lost = world.crashed + world.abandoned
  is_savable = models.saved_by_stopping_now(world, world.dark())
  world.run_until_empty(world.dark())
  expect (world.crashed + world.abandoned).all(each => lost.has(each) or not is_savable[each])
}

test "a battery whose partner falls silent gets a true figure or none" (
  seed: u64,
  after: Seconds,
  is_dead: Bool,
  restarts_planner: Bool,
) {
  design = crowded(seed)
  var world = World(Design { boxes: design.boxes, spares: [design.spares[0], design.spares[0]] })
  world.run(world.dark(), after)

  // A partner that's nearly empty hands over its load between two polls.
  if world.last_answers.any(answer => answer?.percent == 0) { return }
  world.silence(left)
  if is_dead { world.joules[0] = 0.0 }
  if restarts_planner { world.restart_planner() }
  expect_true_figures(edit world, battery: 1)
}

test "machines that boot by themselves are stopped again in time, users first" (
  seed: u64,
  booted: List<Pick>,
) {
  var world = World(crowded(seed))
  world.run_until_empty(world.dark())

  // No start works, so the batteries fill up while the machines are still off.
  for machine in 0..world.boxes.size { world.broken.push((machine, :start)) }
  world.run(world.lit(), 110)
  for pick in booted { world.boot(pick % world.boxes.size) }
  world.run(world.lit(), 2)

  world.run_until_empty(world.dark())
  world.broken = []
  expect_all_back(edit world)
  expect world.crashed == []
}

test "a force_off that fails once is sent again, within the margin" (seed: u64) {
  var world = World(crowded(seed))
  for machine in 0..world.boxes.size { world.broken.push((machine, :force_off)) }
  world.mends_after_a_failure = true
  world.run_until_empty(world.dark())
  expect_all_back(edit world)
  expect world.crashed == []
}

test "a machine that can't be forced off doesn't keep its storage from stopping" (
  seed: u64,
  pick: Pick,
) {
  var design = crowded(seed)
  stuck = pick % design.boxes.size

  // With more of a load, it could use up the charge that the others were counting on.
  design.boxes[stuck] = Box { ..design.boxes[stuck], watts: 0, temper: :hangs }
  var world = World(design)
  world.broken = [(stuck, :force_off)]
  world.run_until_empty(world.dark())
  expect_all_back(edit world)
  expect world.crashed.filter(machine => machine != stuck) == []
}

test "starts that fail, however slowly, keep off just their own machines and their users" (
  seed: u64,
) {
  var design = crowded(seed), rng = random.new(~seed)

  // With fewer needs, more machines compete for each stage.
  for edit box in design.boxes {
    if rng.below(3) > 0 { box.needs = 0 }
  }

  var world = World(design)
  world.run(world.dark(), 1)
  world.joules = world.joules.map(_ => 0.0)
  world.run(world.dark(), world.boxes.sum(box => box.stop_seconds + 5))

  // Some machines never start, and some only at their second try.
  var is_sound = world.boxes.map(_ => true)
  for machine in 0..world.boxes.size {
    world.start_seconds[machine] = 1 + rng.below(90)
    if rng.below(3) > 0 { world.broken.push((machine, :start)) }
    if world.broken.has((machine, :start)) and rng.below(3) > 0 { is_sound[machine] = false }
  }

  world.run(world.lit(), recovery_seconds)
  world.broken.retain(((machine, _)) => not is_sound[machine])

  // That's time for the stage that's under way, the wait for a retry, and a stage for each machine.
  world.run(world.lit(), 90 + 30 + 90 * world.boxes.size)
  expect_on_if_able(world, is_sound)
}

test "a battery that never charges keeps off just the machines that have no other, and their users" (
  seed: u64,
  stuck: List<Pick>,
  restart: Bool?,
) {
  var world = World(crowded(seed))
  for pick in stuck {
    for command in [Command.stop, :force_off] {
      world.broken.push((pick % world.boxes.size, command))
    }
  }

  // Every machine loses its power, and is told to stop.
  world.run(world.dark(), 1)
  world.joules = world.joules.map(_ => 0.0)
  world.run(world.dark(), world.boxes.sum(box => box.stop_seconds + 5))
  world.worn = [0]
  match restart {
    some(true) => world.restart_planner()
    some(false) => world.reboot_planner()
    none => {}
  }

  world.run(world.lit(), recovery_seconds)
  expect_on_unless_only_on_left(world)
}

type Mishap =
  | outage(Wiring?)
  | silence(Wiring?)
  | planner_restart
  | planner_reboot
  | boot(Pick)
  | breakage(Pick, Command)
  | wear(Pick)

fn World.suffer(edit self, mishap: Mishap) {
  match mishap {
    :outage(some(failed)) => @has_mains = @lit_but(failed)
    :outage(none) => @has_mains = @lit()
    :silence(silent) => @silence(silent)
    :planner_restart => @restart_planner()
    :planner_reboot => @reboot_planner()
    :boot(pick) => @boot(pick % @boxes.size)
    :breakage(pick, command) => @broken.push((pick % @boxes.size, command))
    :wear(pick) => @worn = [pick % @joules.size]
  }
}

fn draw_mishap(edit rng: random.Rng) -> Mishap {
  match rng.below(13) {
    0..=2 => :outage(1 + rng.below(15))
    3 | 4 => :outage(none)
    5 => :silence(1 + rng.below(15))
    6 => :silence(none)
    7 => :planner_restart
    8 => :planner_reboot
    9 | 10 => :boot(rng.below(6))
    11 => :wear(rng.below(6))
    else => :breakage(rng.below(6), Command.all[rng.below(3)])
  }
}

test "orders follow the rules through any run of mishaps, and all come back" (seed: u64) {
  go_through_mishaps(crowded(seed), seed, none)
}

test "orders follow the rules through any mishaps, if the planner goes down with its batteries" (
  seed: u64,
  planner: Wiring,
) {
  go_through_mishaps(crowded(seed), seed, planner)
}

test "orders follow the rules through any mishaps, if machines have levels" (
  seed: u64,
  planner: Wiring?,
) {
  go_through_mishaps(crowded(seed).with_levels(seed), seed, planner)
}

// Machines may crash here, but the referee still judges every order.
fn go_through_mishaps(design: Design, seed: u64, planner: Wiring?) {
  var world = World(design, planner), rng = random.new(~seed)
  world.answers_at_once_if_off = rng.below(2) == 0
  for _ in 0..30 {
    world.suffer(draw_mishap(edit rng))
    for _ in 0..rng.below(if rng.below(2) == 0 { 8 } else { 80 }) { world.tick() }
  }

  world.silence(none)
  world.broken = []
  world.worn = []
  expect_all_back(edit world, excuses_unseen_crashes: true)
}

test "worn batteries with true figures fare just as if they were listed right, through any mishaps" (
  seed: u64,
  planner: Wiring?,
  listed: Overstatement,
) {
  var worn = World(Design { ..crowded(seed), is_measured: true }, planner), rng = random.new(~seed)
  var listed_right = copy worn
  worn.overstate(listed, has_true_figures: true)
  listed_right.overstate(100, has_true_figures: false)
  for _ in 0..20 {
    mishap = draw_mishap(edit rng)
    worn.suffer(mishap)
    listed_right.suffer(mishap)
    for _ in 0..rng.below(80) {
      worn.tick()
      listed_right.tick()
      expect worn.hardware == listed_right.hardware and worn.crashed == listed_right.crashed
    }
  }
}
