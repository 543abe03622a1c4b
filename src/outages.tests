// Runs the controller against generated closets, a second at a time. The closet has its own
// physics, and judges each order by what's really on, and not by what the controller believes.
import random
import ./closet { Battery, Closet, Importance, Machine, Percent }
import ./controller { Controller, Order }
import ./gauge { Reading }
import ./reserve
import ./rules { Command }

table Wiring | batteries: List<Size> {
  left       | [0]
  right      | [1]
  both       | [0, 1]
}

type Temper = prompt | last_second | hangs | refuses
type Load = Int where 1 <= it <= 900
type StopSeconds = Int where 2 <= it <= 100
type Seconds = Int where 0 <= it <= 120
type SpareWattHours = Int where 0 <= it <= 20

// Bit n of `needs` says that it needs machine n, if that's an earlier one.
data Box {
  watts: Load,
  stop_seconds: StopSeconds,
  wiring: Wiring,
  importance: Importance = :normal,
  needs: u8 = 0,
  temper: Temper = :last_second,
}

type Boxes = List<Box> where 1 <= it.size <= 6

// Each battery is just large enough for a shutdown, plus its spare.
data Design { boxes: Boxes, left_spare: SpareWattHours, right_spare: SpareWattHours }

// Generated values lean toward small ones, so this draws crowded closets with uneven loads.
fn crowded(seed: u64) -> Design {
  var rng = random.new(seed), boxes = List<Box>()
  for _ in 0..3 + rng.below(4) {
    boxes.push(Box {
      watts: 1 + rng.below(if rng.below(2) == 0 { 30 } else { 900 }),
      stop_seconds: 2 + rng.below(99),
      wiring: Wiring.all[rng.below(3)],
      importance: Importance.all[rng.below(3)],
      needs: u8(rng.below(256) & rng.below(256)),
      temper: Temper.all[rng.below(4)],
    })
  }

  Design { boxes, left_spare: rng.below(21), right_spare: rng.below(21) }
}

fn Design.closet(self) -> Closet {
  var machines = List<Machine>()
  for index, box in @boxes {
    var needs = Set<Size>()
    for need in 0..index {
      if (box.needs >> need) % 2 == 1 { needs.extend([Size(need)] + machines[need].needs) }
    }

    machines.push(Machine {
      name: "{index}",
      watts: box.watts,
      importance: box.importance,
      stop_time: box.stop_seconds * 1s,
      batteries: box.wiring.batteries,
      needs: needs.keys(),
    })
  }

  var closet = Closet {
    batteries: ["left", "right"].map(name => Battery { name, watt_hours: 1, other_watts: 5 }),
    machines,
    poll_interval: 2s,
    margin: 7s,
    empty_at: 0,
    settle_time: 4s,
  }

  for battery, needed in reserve.for_shutdown(closet) {
    spare = [@left_spare, @right_spare][battery]
    closet.batteries[battery].watt_hours = Int(needed / 3_600_000_000) + 1 + spare
  }

  closet
}

data Job { command: Command, ends_at: Int }
data Hardware { is_on: Bool = true, told_at: Int? = none, job: Job? = none }

type World {
  boxes: List<Box>,
  closet: Closet,
  controller: Controller,
  hardware: List<Hardware>,
  joules: List<F64>,
  has_mains: [Bool; 2] = [true, true],
  polled_mains: [Bool; 2] = [true, true],
  answers: [Bool; 2] = [true, true],
  now: Int = 0,
  began: Int = 0,  // when the planner was last started
  starts: Int = 0,
  crashed: List<Size> = [],
  // A crash that comes before any poll has shown the outage may never be known to the planner.
  has_unseen_crash: Bool = false,
}

fn World.new(design: Design) -> World {
  closet = design.closet()
  var world = World {
    boxes: design.boxes,
    closet,
    controller: Controller(closet),
    hardware: design.boxes.map(_ => Hardware {}),
    joules: closet.batteries.map(battery => F64(battery.watt_hours * 3600)),
  }

  world.tick()
  world
}

fn World.capacity(self, battery: Size) -> F64 { F64(@closet.batteries[battery].watt_hours * 3600) }

fn World.live_supplies(self, machine: Size) -> List<Size> {
  @boxes[machine].wiring.batteries.filter(battery => @has_mains[battery] or @joules[battery] > 0.0)
}

fn World.tick(edit self) {
  wake_time = @controller.next_decision()
  var has_news = @now % 2 == 0
  uptime = (@now - @began) * 1s
  @controller.advance_to(uptime)
  if has_news { @poll() }
  for machine in 0..@boxes.size {
    if @finish_job(machine) { has_news = true }
  }

  if has_news or wake_time <= uptime {
    for order in @controller.decide() { @obey(order) }
  }

  @flow()
  @now += 1
}

fn World.poll(edit self) {
  @polled_mains = @has_mains
  for battery in 0..2 {
    if not @answers[battery] { continue }
    percent = (@joules[battery] * 100.0 / @capacity(battery)).floor().to_int_clamped(0, 100)
    @controller.hear(battery, Reading { is_on_mains: @has_mains[battery], percent })
  }
}

fn World.finish_job(edit self, machine: Size) -> Bool {
  job = @hardware[machine].job else return false
  if job.ends_at > @now { return false }
  succeeded = match job.command {
    :stop => @boxes[machine].temper is not :refuses
    :force_off => true
    :start => not @live_supplies(machine).is_empty()
  }

  @hardware[machine].job = none
  if succeeded {
    @hardware[machine] = Hardware { is_on: job.command is :start }
  }

  @controller.finish(machine, job.command, succeeded)
  true
}

fn World.flow(edit self) {
  var watts = [5.0, 5.0]
  for machine, box in @boxes {
    if not @hardware[machine].is_on { continue }
    live = @live_supplies(machine)
    for battery in live { watts[battery] += F64(box.watts) / F64(live.size) }
    if live.is_empty() {
      @hardware[machine].is_on = false
      @crashed.push(machine)
      if @looks_healthy(machine) { @has_unseen_crash = true }
    }
  }

  for battery in 0..2 {
    change = if @has_mains[battery] { @capacity(battery) / 100.0 } else { -watts[battery] }
    @joules[battery] = (@joules[battery] + change).clamp(0.0, @capacity(battery))
  }
}

fn World.grace_is_over(self, machine: Size) -> Bool {
  @hardware[machine].told_at is some(time) and time + @boxes[machine].stop_seconds <= @now
}

fn World.looks_healthy(self, machine: Size) -> Bool {
  @boxes[machine].wiring.batteries.any(battery => @polled_mains[battery])
}

fn World.obey(edit self, order: Order) {
  @controller.begin(order)
  machine = order.machine
  needs = @closet.machines[machine].needs
  :send(command) = order.move else {
    @hardware[machine] = Hardware { is_on: @hardware[machine].is_on }
    return
  }

  if command is not :start {
    expect not @looks_healthy(machine) or needs.any(need => not @looks_healthy(need))
  }

  var seconds = 1
  match command {
    :stop => {
      for user, its in @closet.machines {
        if its.needs.has(machine) { expect not @hardware[user].is_on or @grace_is_over(user) }
      }

      @hardware[machine].told_at = @hardware[machine].told_at else @now
      seconds = match @boxes[machine].temper {
        :prompt | :refuses => 1
        :last_second => @boxes[machine].stop_seconds
        :hangs => 1_000_000
      }
    }
    :force_off => expect @grace_is_over(machine)
    :start => {
      expect @has_unseen_crash or needs.all(need => @hardware[need].is_on)
      @hardware[machine].is_on = true
      @starts += 1
      seconds = 3
    }
  }

  @hardware[machine].job = Job { command, ends_at: @now + seconds }
}

fn World.run(edit self, has_mains: [Bool; 2], seconds: Int) {
  @has_mains = has_mains
  for _ in 0..seconds { @tick() }
}

fn World.run_until_empty(edit self, has_mains: [Bool; 2]) {
  @has_mains = has_mains
  end = @now + 2000  // A tiny load could take hours.
  while @hardware.any(machine => machine.is_on)
      and @now < end
      and [0, 1].any(battery => not has_mains[battery] and @joules[battery] > 0.0) {
    @tick()
  }

  @run(has_mains, 10)
}

// This is long enough for a full charge, any shutdown that's under way, and every stage.
const recovery_seconds = 300

test "no machine loses power while it's on, and all come back" (
  design: Design,
  first_to_fail: Wiring,
  head_start: Seconds,
) {
  var world = World(design)
  world.run([first_to_fail is :right, first_to_fail is :left], head_start)
  world.run_until_empty([false, false])
  world.run([true, true], recovery_seconds)
  expect world.crashed == []
  expect world.hardware.all(machine => machine.is_on)
}

test "no machine loses power when only one battery runs out" (design: Design, is_left: Bool) {
  var world = World(design)
  world.run_until_empty([not is_left, is_left])
  expect world.crashed == []
}

test "the power can fail again just after any restart" (design: Design, starts: u8) {
  var world = World(design)
  world.run_until_empty([false, false])
  stopped = world.hardware.count(machine => not machine.is_on)
  for _ in 0..recovery_seconds {
    if world.starts <= Int(starts) % max(stopped, 1) { world.run([true, true], 1) }
  }

  world.run_until_empty([false, false])
  expect world.crashed == []
}

data Spell { has_mains: [Bool; 2], seconds: Seconds }
type Spells = List<Spell> where it.size <= 8

// Machines may crash here, since an outage can come before the batteries have recovered.
test "orders follow the rules however the power comes and goes" (design: Design, spells: Spells) {
  var world = World(design)
  for spell in spells { world.run(spell.has_mains, spell.seconds) }
  world.run([true, true], recovery_seconds)
  expect world.has_unseen_crash or world.hardware.all(machine => machine.is_on)
}

fn crashes_in_outage(design: Design) -> Int {
  var world = World(design)
  world.run_until_empty([false, false])
  world.crashed.size
}

test "no machine loses power in a crowded closet" (seed: u64) {
  expect crashes_in_outage(crowded(seed)) == 0
}

test "a new plan doesn't let a machine with two supplies drain one that another is counting on" {
  boxes: Boxes = [
    Box { watts: 440, stop_seconds: 12, wiring: :both },
    Box { watts: 4, stop_seconds: 56, wiring: :left },
    Box {
      watts: 586,
      stop_seconds: 42,
      wiring: :both,
      importance: :minor,
      needs: 1,
      temper: :hangs,
    },
    Box { watts: 21, stop_seconds: 14, wiring: :right, importance: :minor, temper: :prompt },
    Box { watts: 7, stop_seconds: 27, wiring: :left, importance: :minor, needs: 4, temper: :hangs },
    Box {
      watts: 594,
      stop_seconds: 81,
      wiring: :left,
      importance: :vital,
      needs: 2,
      temper: :hangs,
    },
  ]

  expect crashes_in_outage(Design { boxes, left_spare: 1, right_spare: 2 }) == 0
}

// Gives the batteries these charges, and goes on to just before a poll.
fn World.at_charge(design: Design, percents: [Percent; 2]) -> World {
  var world = World(design)
  world.tick()
  for battery, percent in percents {
    world.joules[battery] = world.capacity(battery) * F64(percent) / 100.0
  }

  world
}

// The second at which each machine would be off if all that may be stopped were stopped now, users
// first, and each hung until it was forced off. It's none for one that has to stay on.
fn World.off_seconds(self, has_mains: [Bool; 2]) -> List<Int?> {
  machines = @closet.machines
  is_healthy = machines.map(machine => machine.batteries.any(battery => has_mains[battery]))
  var grace_ends = List.filled(machines.size, 0)
  for index in reverse 0..machines.size {
    for user in index + 1..machines.size {
      if machines[user].needs.has(index) {
        grace_ends[index] = max(grace_ends[index], grace_ends[user])
      }
    }

    grace_ends[index] += @boxes[index].stop_seconds
  }

  List.filled_by(machines.size, index => {
    stays_on = is_healthy[index] and machines[index].needs.all(need => is_healthy[need])
    if stays_on { none } else { some(grace_ends[index] + 1) }
  })
}

// Which machines that would save, worked out with none of the planner's code. So that it never
// counts on a fraction, shares are rounded up, and a battery that can't last a second is empty.
fn World.saved_by_stopping_now(self, has_mains: [Bool; 2]) -> List<Bool> {
  off_seconds = @off_seconds(has_mains)
  var joules = copy @joules, is_live = [true, true], is_saved = @boxes.map(_ => true), second = 0
  while off_seconds.any(end => end is some(time) and second < time) {
    var watts = [5.0, 5.0]
    for index, box in @boxes {
      if off_seconds[index] is some(end) and end <= second { continue }
      live = box.wiring.batteries.filter(battery => is_live[battery])
      if live.is_empty() { is_saved[index] = false }
      for battery in live { watts[battery] += F64(box.watts.ceil_div(live.size)) }
    }

    spent = [0, 1].first_where(battery => {
      is_live[battery] and not has_mains[battery] and joules[battery] < watts[battery]
    })

    if spent is some(battery) {
      is_live[battery] = false
    } else {
      for battery in 0..2 { joules[battery] -= watts[battery] }
      second += 1
    }
  }

  is_saved
}

// The machines that lose power in an outage, though stopping everything at once would save them.
fn needless_crashes(design: Design, percents: [Percent; 2], failed: Wiring) -> List<Size> {
  var world = World.at_charge(design, percents)
  has_mains = [failed is :right, failed is :left]
  is_savable = world.saved_by_stopping_now(has_mains)
  world.run_until_empty(has_mains)
  world.crashed.filter(machine => is_savable[machine])
}

test "no machine loses power that stopping everything at once would save" (seed: u64) {
  set_time_limit(120s)
  var rng = random.new(~seed)
  for weak in 0..60 by 5 {
    percents: [Percent; 2] = [weak + rng.below(5), 100 - rng.below(101) * rng.below(2)]
    failed: Wiring = if rng.below(4) == 0 { :left } else { :both }
    expect needless_crashes(crowded(seed), percents, failed) == []
  }
}

// On left are a slow machine, and two that also have right, which would last them far longer.
fn with_vital_neighbor() -> Design {
  boxes: Boxes = [
    Box { watts: 300, stop_seconds: 100, wiring: :left },
    Box { watts: 900, stop_seconds: 20, wiring: :both, importance: :minor },
    Box { watts: 6, stop_seconds: 40, wiring: :both, importance: :vital },
    Box { watts: 900, stop_seconds: 100, wiring: :right },
  ]

  Design { boxes, left_spare: 3, right_spare: 20 }
}

test "a coarse gauge or a late stop doesn't take a vital neighbor that the plan spared" {
  var world = World.at_charge(with_vital_neighbor(), [each(44..=70), 100])
  world.has_mains = [false, false]
  while world.hardware[0].is_on {
    world.tick()
    expect world.hardware[2].is_on and world.hardware[2].told_at is none
  }

  expect world.crashed == []
}

// The new planner knows only what the old one saved.
fn World.restart_planner(edit self) {
  @controller = Controller(@closet, @controller.stopped_after([]))
  @began = @now
  for edit machine in @hardware { machine.job = none }
}

data Death {
  after: Seconds,       // how long the outage lasts before both batteries give out
  still_answers: Bool,  // whether left then says that it's empty, or its poll fails
  restarts_planner: Bool,
  later_outage: Seconds,
}

test "a battery that stays dead keeps off just the machines that have no other, and their users" (
  seed: u64,
  death: Death,
) {
  var world = World(crowded(seed))
  world.run([false, false], death.after)
  world.joules = [0.0, 0.0]
  world.run([false, false], 3)
  world.answers[0] = death.still_answers
  if death.restarts_planner { world.restart_planner() }

  has_right = world.boxes.map(box => box.wiring is not :left)
  should_run = List.filled_by(has_right.size, machine => {
    has_right[machine] and world.closet.machines[machine].needs.all(need => has_right[need])
  })

  // Left's machines may first be stopped once more, one after another.
  patience = recovery_seconds + world.boxes.sum(box => box.stop_seconds)
  for outage in [0, death.later_outage] {
    world.run([false, false], outage)
    world.run([false, true], patience)
    expect world.hardware.map(machine => machine.is_on) == should_run
  }
}
