// Runs the controller against a generated closet that has its own physics, a second at a time. The
// referee judges each order along the way.
import /src/closet { Closet, Figure, Percent }
import /src/controller { Controller, Order }
import /src/gauge { Reading }
import /src/handover { Handover }
import /src/status { Command }
import ./designs { Box, Design, Wiring, picked }
import ./referee

// How a battery really was when it last answered this run of the planner. It has said the same of
// its mains power, with no long silence, ever since `steady_since`.
pub data Answer { at: Int, has_mains: Bool, joules: F64, percent: Percent, steady_since: Int }

pub const silence_seconds = 6

pub data Job { command: Command, ends_at: Int }

pub data Hardware {
  is_on: Bool = true,
  told_at: Int? = none,
  spared_told_at: Int? = none,  // when it was told, if that shutdown has been given up
  // A machine that has begun to stop carries on, even if the command is ended.
  off_at: Int? = none,
  job: Job? = none,
  booted_at: Int? = none,  // if it came on by itself
}

pub data World {
  boxes: List<Box>,
  closet: Closet,
  described: Closet,  // to the planner
  controller: Controller,
  hardware: List<Hardware>,
  joules: List<F64>,
  has_mains: List<Bool>,
  worn: List<Size> = [],  // These batteries never charge.
  answers: List<Bool>,
  last_answers: List<Answer?>,
  now: Int = 0,
  began: Int = 0,             // when the planner was last started
  left_off: List<Text> = [],  // by the planner's last run
  // Otherwise a machine that's already off is as slow to answer a stop as one that's on.
  answers_at_once_if_off: Bool = false,
  broken: List<(Size, Command)> = [],  // These commands fail, and leave their machines as they are.
  mends_after_a_failure: Bool = false,
  start_seconds: List<Int>,  // how long each machine's start takes to work, or to fail
  starts: Int = 0,
  crashed: List<Size> = [],
  // A crash that comes before any poll has shown the outage may never be known to the planner.
  has_unseen_crash: Bool = false,
  is_planner_down: Bool = false,
  // These were on, and had to be stopped, when the planner's own batteries ran out.
  abandoned: List<Size> = [],
}

// With no wiring of its own, the planner's computer never runs out of power.
pub fn World.new(design: Design, planner: Wiring? = none) -> World {
  closet = design.closet(planner)
  var world = World {
    boxes: design.boxes,
    closet,
    described: closet,
    controller: Controller(closet),
    hardware: design.boxes.map(_ => Hardware {}),
    joules: closet.batteries.map(battery => F64(battery.watt_hours * 3600)),
    has_mains: closet.batteries.map(_ => true),
    answers: closet.batteries.map(_ => true),
    last_answers: List<Answer?>.filled(closet.batteries.size, none),
    start_seconds: design.boxes.map(_ => 3),
  }

  world.tick()
  world
}

pub fn World.batteries(self) -> List<Size> { List.filled_by(@joules.size, battery => battery) }

fn World.capacity(self, battery: Size) -> F64 { F64(@closet.batteries[battery].watt_hours * 3600) }

pub fn World.batteries_of(self, machine: Size) -> [Size] { @closet.machines[machine].batteries }

fn World.live_supplies(self, machine: Size) -> List<Size> {
  @batteries_of(machine).filter(battery => @has_mains[battery] or @joules[battery] > 0.0)
}

pub fn World.may_stay_on(self, machine: Size, has_mains: [Bool]) -> Bool {
  ([machine] + @closet.machines[machine].needs).all(each => {
    @batteries_of(each).any(battery => has_mains[battery])
  })
}

pub fn World.feeds_planner(self, is_live: fn(Size) -> Bool) -> Bool {
  @closet.planner_batteries.is_empty() or @closet.planner_batteries.any(is_live)
}

pub fn World.tick(edit self) {
  if @feeds_planner(battery => @has_mains[battery] or @joules[battery] > 0.0) {
    if @is_planner_down { @reboot_planner() }
    return @tick_with_planner()
  }

  if not @is_planner_down {
    // It lasted the whole of the second that has just ended.
    @finish_stopping()
    _ = @finish_jobs()
    for machine in 0..@boxes.size {
      if @hardware[machine].is_on and not @may_stay_on(machine, @has_mains) {
        @abandoned.push(machine)
      }
    }
  }

  // A crash is excused only if the planner never saw this outage.
  had_unseen_crash = @has_unseen_crash
  crashes = @crashed.size
  @tick_without_planner()
  saw_outage = @last_answers.any(answer => answer?.has_mains == false)
  @has_unseen_crash = had_unseen_crash or (@crashed.size > crashes and not saw_outage)
}

fn World.tick_without_planner(edit self) {
  @is_planner_down = true
  @finish_stopping()
  @flow()
  @now += 1
}

fn World.tick_with_planner(edit self) {
  wake_time = @controller.next_decision()
  var has_news = (@now - @began) % 2 == 0
  uptime = (@now - @began) * 1s
  @controller.advance_to(uptime)
  if has_news {
    @poll()
    @probe()
  }

  @finish_stopping()
  has_news = @finish_jobs() or has_news or wake_time <= uptime
  while has_news {
    for order in @controller.decide() { @obey(order) }
    has_news = @finish_jobs()
  }

  referee.judge_levels(self)
  @flow()
  @now += 1
}

fn World.finish_stopping(edit self) {
  for edit machine in @hardware {
    if machine.off_at == @now { machine = Hardware { ..machine, is_on: false, off_at: none } }
  }
}

fn World.poll(edit self) {
  for battery in 0..@joules.size {
    if not @answers[battery] { continue }
    percent = (@joules[battery] * 100.0 / @capacity(battery)).floor().to_int_clamped(0, 100)
    @controller.hear(battery, Reading { is_on_mains: @has_mains[battery], percent })
    has_mains = @has_mains[battery]
    steady_since = match @recent_answer(battery) {
      some(earlier) if earlier.has_mains == has_mains => earlier.steady_since
      else => @now
    }

    @last_answers[battery] = Answer {
      at: @now,
      has_mains,
      joules: @joules[battery],
      percent,
      steady_since,
    }
  }
}

// Every machine here has an `is_on` command.
fn World.probe(edit self) {
  for machine, its in @hardware {
    if @controller.is_worth_a_probe(machine) {
      @controller.notice(machine, if its.is_on { :on } else { :off })
    }
  }
}

// Has a machine come on by itself, if it has power.
pub fn World.boot(edit self, machine: Size) {
  if @hardware[machine].is_on or @live_supplies(machine).is_empty() { return }
  @hardware[machine].is_on = true
  @hardware[machine].booted_at = @now
}

pub fn World.recent_answer(self, battery: Size) -> Answer? {
  answer = try @last_answers[battery]
  if @now - answer.at < silence_seconds { answer } else { none }
}

fn World.finish_jobs(edit self) -> Bool {
  var has_finished = false
  for machine in 0..@boxes.size {
    if @finish_job(machine) { has_finished = true }
  }

  has_finished
}

pub fn World.is_plainly_off(self, machine: Size) -> Bool {
  @answers_at_once_if_off and not @hardware[machine].is_on
}

fn World.finish_job(edit self, machine: Size) -> Bool {
  job = @hardware[machine].job else return false
  if job.ends_at > @now { return false }
  succeeded = not @broken.has((machine, job.command)) and match job.command {
    :stop => @boxes[machine].temper is not :refuses or @is_plainly_off(machine)
    :force_off => true
    :start => not @live_supplies(machine).is_empty()
  }

  if @mends_after_a_failure { @broken.retain(fault => fault != (machine, job.command)) }
  @hardware[machine].job = none
  if succeeded {
    @hardware[machine] = Hardware { is_on: job.command is :start }
  }

  @controller.finish(machine, job.command, succeeded)
  true
}

fn World.flow(edit self) {
  var watts = @joules.map(_ => 5.0)
  for machine, box in @boxes {
    if not @hardware[machine].is_on { continue }
    live = @live_supplies(machine)
    for battery in live { watts[battery] += F64(box.watts) / F64(live.size) }
    if live.is_empty() {
      @hardware[machine].is_on = false
      @crashed.push(machine)
      if referee.passes_for_healthy(self, machine) { @has_unseen_crash = true }
    }
  }

  for battery in 0..@joules.size {
    if @has_mains[battery] and @worn.has(battery) { continue }
    change = if @has_mains[battery] { @capacity(battery) / 100.0 } else { -watts[battery] }
    @joules[battery] = (@joules[battery] + change).clamp(0.0, @capacity(battery))
  }
}

pub fn Hardware.first_told_at(self) -> Int? { @told_at else @spared_told_at }

fn World.obey(edit self, order: Order) {
  @controller.begin(order)
  machine = order.machine
  :send(command) = order.move else {
    spared_told_at = @hardware[machine].first_told_at()
    @hardware[machine] = Hardware { ..@hardware[machine], told_at: none, spared_told_at, job: none }
    return
  }

  referee.judge_command(self, machine, command)
  var seconds = 1
  match command {
    :stop => {
      @hardware[machine].told_at = @hardware[machine].first_told_at() else @now
      seconds = match @boxes[machine].temper {
        :prompt | :refuses => 1
        :last_second => @boxes[machine].stop_seconds
        :hangs => 1_000_000
      }

      if @is_plainly_off(machine) { seconds = 0 }
      is_obeyed =
        @boxes[machine].temper is :prompt | :last_second and not @broken.has((machine, :stop))
      if @hardware[machine].is_on and is_obeyed {
        off_at = @hardware[machine].off_at else (@now + seconds)
        @hardware[machine].off_at = off_at
        seconds = off_at - @now
      }
    }
    :force_off => @hardware[machine].told_at = @hardware[machine].first_told_at()
    :start => {
      if not @broken.has((machine, :start)) { @hardware[machine].is_on = true }
      @hardware[machine].spared_told_at = none
      @starts += 1
      seconds = @start_seconds[machine]
    }
  }

  @hardware[machine].job = Job { command, ends_at: @now + seconds }
}

// These say which batteries have mains power.
pub fn World.lit(self) -> List<Bool> { @joules.map(_ => true) }

pub fn World.dark(self) -> List<Bool> { @joules.map(_ => false) }

pub fn World.lit_but(self, failed: Wiring) -> List<Bool> {
  List.filled_by(@joules.size, battery => not picked(failed, @joules.size).has(battery))
}

pub fn World.run(edit self, has_mains: [Bool], seconds: Int) {
  @has_mains = has_mains
  for _ in 0..seconds { @tick() }
}

pub fn World.run_until_empty(edit self, has_mains: [Bool]) {
  @has_mains = has_mains
  end = @now + 2000  // A tiny load could take hours.
  while @hardware.any(machine => machine.is_on)
      and @now < end
      and @batteries().any(battery => not has_mains[battery] and @joules[battery] > 0.0) {
    @tick()
  }

  @run(has_mains, 10)
}

// This is long enough for a full charge, any shutdown that's under way, and every stage.
pub const recovery_seconds = 300

// Gives the batteries these charges, and goes on to just before a poll.
pub fn World.at_charge(design: Design, percents: [Percent], planner: Wiring? = none) -> World {
  var world = World(design, planner)
  world.tick()
  for battery, percent in percents {
    world.joules[battery] = world.capacity(battery) * F64(percent) / 100.0
  }

  world
}

// The new planner knows only what the old one saved.
pub fn World.restart_planner(edit self) {
  @begin_run(@controller.handover().shifted((@began - @now) * 1s))
}

// After a reboot, it can't tell when the saved grace periods end.
pub fn World.reboot_planner(edit self) {
  @begin_run(Handover { ..@controller.handover(), graces: [] })
}

pub type Overstatement = Int where 100 <= it <= 1000

// Restarts the planner, with each battery listed at this percentage of what it really holds.
pub fn World.overstate(edit self, percent: Overstatement, has_true_figures: Bool) {
  var handover = Handover {}
  for edit battery in @described.batteries {
    if has_true_figures {
      handover.figures[battery.name] = Figure.units(battery.watt_hours * 10)
    }

    battery.watt_hours = battery.watt_hours * percent / 100
  }

  @begin_run(handover)
}

fn World.begin_run(edit self, handover: Handover) {
  @left_off = handover.stopped
  @controller = Controller(@described, handover)
  @began = @now
  @is_planner_down = false
  for edit answer in @last_answers { answer = none }
  for edit machine in @hardware { machine.job = none }
}

// The planner's computer is down for this long. The next run knows that it has missed something, so
// a crash meanwhile doesn't excuse its orders.
pub fn World.run_without_planner(edit self, has_mains: [Bool], seconds: Int) {
  had_unseen_crash = @has_unseen_crash
  @has_mains = has_mains
  for _ in 0..seconds { @tick_without_planner() }
  @has_unseen_crash = had_unseen_crash
  @reboot_planner()
}

// From now on, just these batteries don't answer.
pub fn World.silence(edit self, silent: Wiring?) {
  @answers = if silent is some(wiring) { @lit_but(wiring) } else { @lit() }
}
