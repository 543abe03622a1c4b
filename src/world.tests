// Runs the controller against generated closets, a second at a time. The closet has its own
// physics, and judges each order by what's really on, and not by what the controller believes.
import random
import ./closet { Battery, Closet, Figure, Importance, Machine, Percent }
import ./controller { Controller, Order }
import ./gauge { Reading }
import ./handover { Handover }
import ./status { Command }

// Some of up to four batteries, with a bit for each.
pub type Wiring = Int where 1 <= it <= 15

pub const left = 1
pub const right = 2
pub const both = 3

// Which batteries these are in a closet of `count`. A wiring that's too large wraps around.
fn picked(wiring: Wiring, count: Int) -> List<Size> {
  bits = (wiring - 1) % ((1 << count) - 1) + 1
  batteries: List<Size> = List.filled_by(count, battery => battery)
  batteries.filter(battery => (bits >> battery) % 2 == 1)
}

pub type Temper = prompt | last_second | hangs | refuses
pub type Load = Int where 0 <= it <= 900
pub type StopSeconds = Int where 2 <= it <= 100
pub type Seconds = Int where 0 <= it <= 120
pub type SpareWattHours = Int where 0 <= it <= 20

// Bit n of `needs` says that it needs machine n, if that's an earlier one.
pub data Box {
  watts: Load,
  stop_seconds: StopSeconds,
  wiring: Wiring,
  importance: Importance = :normal,
  needs: u8 = 0,
  temper: Temper = :last_second,
  level: Percent? = none,
}

pub type Boxes = List<Box> where 1 <= it.size <= 6

pub type Spares = List<SpareWattHours> where 1 <= it.size <= 4

// There's a battery for each spare, which is just large enough for a shutdown, plus that spare.
pub data Design { boxes: Boxes, spares: Spares, is_measured: Bool = true }

// Generated values lean toward small ones, so this draws crowded closets with uneven loads.
pub fn crowded(seed: u64) -> Design {
  var rng = random.new(seed), boxes = List<Box>()
  battery_count = [1, 2, 2, 2, 3, 4][rng.below(6)]
  for _ in 0..3 + rng.below(4) {
    boxes.push(Box {
      watts: 1 + rng.below(if rng.below(2) == 0 { 30 } else { 900 }),
      stop_seconds: 2 + rng.below(99),
      wiring: 1 + rng.below((1 << battery_count) - 1),
      importance: Importance.all[rng.below(3)],
      needs: u8(rng.below(256) & rng.below(256)),
      temper: Temper.all[rng.below(4)],
    })
  }

  spares = List.filled_by(battery_count, _ => SpareWattHours(rng.below(21)))
  Design { boxes, spares, is_measured: rng.below(2) == 0 }
}

// Gives about half of the machines a level.
pub fn Design.with_levels(take self, seed: u64) -> Design {
  var rng = random.new(seed +% 1)
  for edit box in @boxes {
    if rng.below(2) == 0 { box.level = rng.below(101) }
  }

  self
}

fn Design.closet(self, planner: Wiring?) -> Closet {
  var machines = List<Machine>()
  for index, box in @boxes {
    var needs = Set<Size>()
    for need in 0..index {
      if (box.needs >> need) % 2 == 1 { needs.extend([Size(need)] + machines[need].needs) }
    }

    machines.push(Machine {
      name: "{index}",
      watts: box.watts,
      importance: box.importance,
      stop_time: box.stop_seconds * 1s,
      batteries: picked(box.wiring, @spares.size),
      needs: needs.keys(),
      level: box.level,
    })
  }

  var closet = Closet {
    batteries: List.filled_by(@spares.size, battery => {
      Battery { name: "{battery}", watt_hours: 1, other_watts: 5, may_measure: @is_measured }
    }),
    machines,
    planner_batteries: if planner is some(wiring) { picked(wiring, @spares.size) } else { [] },
    poll_interval: 2s,
    margin: 7s,
    empty_at: 0,
    settle_time: 4s,
  }

  for battery, spare in @spares {
    closet.batteries[battery].watt_hours = reserve_joules(closet, battery) / 3600 + 1 + spare
  }

  closet
}

// The second at which each grace period would end if everything were stopped now, users first.
fn grace_ends(machines: [Machine]) -> List<Int> {
  var ends = List.filled(machines.size, 0)
  for index in reverse 0..machines.size {
    for user in index + 1..machines.size {
      if machines[user].needs.has(index) { ends[index] = max(ends[index], ends[user]) }
    }

    ends[index] += machines[index].stop_time.seconds()
  }

  ends
}

// What NOTES.md says that a battery must hold for a restart, with none of the planner's code.
fn reserve_joules(closet: Closet, battery: Size) -> Int {
  ends = grace_ends(closet.machines).map(end => end + closet.margin.seconds())
  var joules = 0, second = 0
  loop {
    var watts = Int(closet.batteries[battery].other_watts), is_over = true
    for index, machine in closet.machines {
      if second < ends[index] and closet.planner_batteries.has(battery) { is_over = false }
      if not machine.batteries.has(battery) { continue }
      if second < ends[index] { is_over = false }
      if second < ends[index] or machine.batteries.size > 1 { watts += machine.watts }
    }

    if is_over { return joules }
    joules += watts
    second += 1
  }
}

// How a battery really was when it last answered this run of the planner. It has said the same of
// its mains power, with no long silence, ever since `steady_since`.
pub data Answer { at: Int, has_mains: Bool, joules: F64, percent: Percent, steady_since: Int }

pub const silence_seconds = 6

pub data Job { command: Command, ends_at: Int }

pub data Hardware {
  is_on: Bool = true,
  told_at: Int? = none,
  spared_told_at: Int? = none,  // when it was told, if that shutdown has been given up
  // A machine that has begun to stop carries on, even if the command is ended.
  off_at: Int? = none,
  job: Job? = none,
  booted_at: Int? = none,  // if it came on by itself
}

pub data World {
  boxes: List<Box>,
  closet: Closet,
  described: Closet,  // to the planner
  controller: Controller,
  hardware: List<Hardware>,
  joules: List<F64>,
  has_mains: List<Bool>,
  worn: List<Size> = [],  // These batteries never charge.
  answers: List<Bool>,
  last_answers: List<Answer?>,
  now: Int = 0,
  began: Int = 0,             // when the planner was last started
  left_off: List<Text> = [],  // by the planner's last run
  // Otherwise a machine that's already off is as slow to answer a stop as one that's on.
  answers_at_once_if_off: Bool = false,
  broken: List<(Size, Command)> = [],  // These commands fail, and leave their machines as they are.
  mends_after_a_failure: Bool = false,
  start_seconds: List<Int>,  // how long each machine's start takes to work, or to fail
  starts: Int = 0,
  crashed: List<Size> = [],
  // A crash that comes before any poll has shown the outage may never be known to the planner.
  has_unseen_crash: Bool = false,
  is_planner_down: Bool = false,
  // These were on, and had to be stopped, when the planner's own batteries ran out.
  abandoned: List<Size> = [],
}

// With no wiring of its own, the planner's computer never runs out of power.
pub fn World.new(design: Design, planner: Wiring? = none) -> World {
  closet = design.closet(planner)
  var world = World {
    boxes: design.boxes,
    closet,
    described: closet,
    controller: Controller(closet),
    hardware: design.boxes.map(_ => Hardware {}),
    joules: closet.batteries.map(battery => F64(battery.watt_hours * 3600)),
    has_mains: closet.batteries.map(_ => true),
    answers: closet.batteries.map(_ => true),
    last_answers: List<Answer?>.filled(closet.batteries.size, none),
    start_seconds: design.boxes.map(_ => 3),
  }

  world.tick()
  world
}

fn World.batteries(self) -> List<Size> { List.filled_by(@joules.size, battery => battery) }

fn World.capacity(self, battery: Size) -> F64 { F64(@closet.batteries[battery].watt_hours * 3600) }

pub fn World.batteries_of(self, machine: Size) -> [Size] { @closet.machines[machine].batteries }

fn World.live_supplies(self, machine: Size) -> List<Size> {
  @batteries_of(machine).filter(battery => @has_mains[battery] or @joules[battery] > 0.0)
}

fn World.may_stay_on(self, machine: Size, has_mains: [Bool]) -> Bool {
  ([machine] + @closet.machines[machine].needs).all(each => {
    @batteries_of(each).any(battery => has_mains[battery])
  })
}

fn World.feeds_planner(self, is_live: fn(Size) -> Bool) -> Bool {
  @closet.planner_batteries.is_empty() or @closet.planner_batteries.any(is_live)
}

pub fn World.tick(edit self) {
  if @feeds_planner(battery => @has_mains[battery] or @joules[battery] > 0.0) {
    if @is_planner_down { @reboot_planner() }
    return @tick_with_planner()
  }

  if not @is_planner_down {
    // It lasted the whole of the second that has just ended.
    @finish_stopping()
    _ = @finish_jobs()
    for machine in 0..@boxes.size {
      if @hardware[machine].is_on and not @may_stay_on(machine, @has_mains) {
        @abandoned.push(machine)
      }
    }
  }

  // A crash is excused only if the planner never saw this outage.
  had_unseen_crash = @has_unseen_crash
  crashes = @crashed.size
  @tick_without_planner()
  saw_outage = @last_answers.any(answer => answer?.has_mains == false)
  @has_unseen_crash = had_unseen_crash or (@crashed.size > crashes and not saw_outage)
}

fn World.tick_without_planner(edit self) {
  @is_planner_down = true
  @finish_stopping()
  @flow()
  @now += 1
}

fn World.tick_with_planner(edit self) {
  wake_time = @controller.next_decision()
  var has_news = (@now - @began) % 2 == 0
  uptime = (@now - @began) * 1s
  @controller.advance_to(uptime)
  if has_news {
    @poll()
    @probe()
  }

  @finish_stopping()
  has_news = @finish_jobs() or has_news or wake_time <= uptime
  while has_news {
    for order in @controller.decide() { @obey(order) }
    has_news = @finish_jobs()
  }

  for machine in 0..@boxes.size { expect not @outstays_its_level(machine) }
  @flow()
  @now += 1
}

// Its level has been seen, and nothing excuses it, but neither it nor a user is on its way down.
fn World.outstays_its_level(self, machine: Size) -> Bool {
  level = @boxes[machine].level else return false
  is_low = @batteries_of(machine).any(battery => {
    @recent_answer(battery) is some(answer) and not answer.has_mains and answer.percent <= level
  })

  is_fed = ([machine] + @closet.machines[machine].needs).all(each => {
    @looks_healthy(each) or @is_unwatched(each)
  })

  is_under_way = @hardware[machine].told_at is not none or any user in 0..@boxes.size {
    @closet.machines[user].needs.has(machine) and @hardware[user].told_at is not none
  }

  is_low and not is_fed and @is_plainly_on(machine) and not is_under_way
}

fn World.finish_stopping(edit self) {
  for edit machine in @hardware {
    if machine.off_at == @now { machine = Hardware { ..machine, is_on: false, off_at: none } }
  }
}

fn World.poll(edit self) {
  for battery in 0..@joules.size {
    if not @answers[battery] { continue }
    percent = (@joules[battery] * 100.0 / @capacity(battery)).floor().to_int_clamped(0, 100)
    @controller.hear(battery, Reading { is_on_mains: @has_mains[battery], percent })
    has_mains = @has_mains[battery]
    steady_since = match @recent_answer(battery) {
      some(earlier) if earlier.has_mains == has_mains => earlier.steady_since
      else => @now
    }

    @last_answers[battery] = Answer {
      at: @now,
      has_mains,
      joules: @joules[battery],
      percent,
      steady_since,
    }
  }
}

// Every machine here has an `is_on` command.
fn World.probe(edit self) {
  for machine, its in @hardware {
    if @controller.is_worth_a_probe(machine) {
      @controller.notice(machine, if its.is_on { :on } else { :off })
    }
  }
}

// Has a machine come on by itself, if it has power.
pub fn World.boot(edit self, machine: Size) {
  if @hardware[machine].is_on or @live_supplies(machine).is_empty() { return }
  @hardware[machine].is_on = true
  @hardware[machine].booted_at = @now
}

// It's on, and a probe has had time to find that out.
fn World.is_plainly_on(self, machine: Size) -> Bool {
  @hardware[machine].is_on and not (@hardware[machine].booted_at is some(time) and @now < time + 2)
}

fn World.recent_answer(self, battery: Size) -> Answer? {
  answer = try @last_answers[battery]
  if @now - answer.at < silence_seconds { answer } else { none }
}

fn World.finish_jobs(edit self) -> Bool {
  var has_finished = false
  for machine in 0..@boxes.size {
    if @finish_job(machine) { has_finished = true }
  }

  has_finished
}

fn World.is_plainly_off(self, machine: Size) -> Bool {
  @answers_at_once_if_off and not @hardware[machine].is_on
}

fn World.finish_job(edit self, machine: Size) -> Bool {
  job = @hardware[machine].job else return false
  if job.ends_at > @now { return false }
  succeeded = not @broken.has((machine, job.command)) and match job.command {
    :stop => @boxes[machine].temper is not :refuses or @is_plainly_off(machine)
    :force_off => true
    :start => not @live_supplies(machine).is_empty()
  }

  if @mends_after_a_failure { @broken.retain(fault => fault != (machine, job.command)) }
  @hardware[machine].job = none
  if succeeded {
    @hardware[machine] = Hardware { is_on: job.command is :start }
  }

  @controller.finish(machine, job.command, succeeded)
  true
}

fn World.flow(edit self) {
  var watts = @joules.map(_ => 5.0)
  for machine, box in @boxes {
    if not @hardware[machine].is_on { continue }
    live = @live_supplies(machine)
    for battery in live { watts[battery] += F64(box.watts) / F64(live.size) }
    if live.is_empty() {
      @hardware[machine].is_on = false
      @crashed.push(machine)
      if @looks_healthy(machine) or @is_unwatched(machine) { @has_unseen_crash = true }
    }
  }

  for battery in 0..@joules.size {
    if @has_mains[battery] and @worn.has(battery) { continue }
    change = if @has_mains[battery] { @capacity(battery) / 100.0 } else { -watts[battery] }
    @joules[battery] = (@joules[battery] + change).clamp(0.0, @capacity(battery))
  }
}

pub fn World.grace_is_over(self, machine: Size) -> Bool {
  @hardware[machine].told_at is some(time) and time + @boxes[machine].stop_seconds <= @now
}

// It has had a whole grace period since it was last started, even if it was then spared.
fn World.has_had_its_grace(self, machine: Size) -> Bool {
  @hardware[machine].first_told_at() is some(time) and time + @boxes[machine].stop_seconds <= @now
}

fn Hardware.first_told_at(self) -> Int? { @told_at else @spared_told_at }

fn World.looks_healthy(self, machine: Size) -> Bool {
  @batteries_of(machine).any(battery => @recent_answer(battery)?.has_mains == true)
}

// One of its batteries has never answered, and the planner has no reason yet to think it's empty.
fn World.is_unwatched(self, machine: Size) -> Bool {
  @batteries_of(machine).any(battery => @last_answers[battery] is none)
    and (@now - @began < silence_seconds or @last_answers.all(answer => answer?.has_mains != false))
}

fn World.is_unheard_of(self, machine: Size) -> Bool {
  @left_off.has(@closet.machines[machine].name)
    and @batteries_of(machine).all(battery => @last_answers[battery] is none)
}

// Whether this much of a battery's figure, if it has one, would fall short of its reserve.
fn World.is_short_by_its_figure(self, battery: Size, percent: Percent) -> Bool {
  @controller.figures.get("{battery}") is some(figure)
    and figure.units * 360 * percent < reserve_joules(@closet, battery) * 100
}

// A coarse gauge can measure a battery a little low, and these have little to spare. Restarts can't
// count on it then.
pub fn World.has_proved_too_small(self) -> Bool {
  @batteries().any(battery => @is_short_by_its_figure(battery, 100))
}

fn World.holds_reserve(self, battery: Size) -> Bool {
  @recent_answer(battery) is some(answer)
    and answer.has_mains
    and @now - answer.steady_since >= @closet.settle_time.seconds()
    and answer.joules >= F64(reserve_joules(@closet, battery))
    and not @is_short_by_its_figure(battery, answer.percent)
}

fn World.holds_reserve_for(self, machine: Size) -> Bool {
  @batteries_of(machine).any(battery => @holds_reserve(battery))
}

fn World.obey(edit self, order: Order) {
  @controller.begin(order)
  machine = order.machine
  needs = @closet.machines[machine].needs
  :send(command) = order.move else {
    spared_told_at = @hardware[machine].first_told_at()
    @hardware[machine] = Hardware { ..@hardware[machine], told_at: none, spared_told_at, job: none }
    return
  }

  if command is not :start {
    expect not @looks_healthy(machine) or needs.any(need => not @looks_healthy(need))
  }

  var seconds = 1
  match command {
    :stop => {
      for user, its in @closet.machines {
        if its.needs.has(machine) { expect not @is_plainly_on(user) or @has_had_its_grace(user) }
      }

      @hardware[machine].told_at = @hardware[machine].first_told_at() else @now
      seconds = match @boxes[machine].temper {
        :prompt | :refuses => 1
        :last_second => @boxes[machine].stop_seconds
        :hangs => 1_000_000
      }

      if @is_plainly_off(machine) { seconds = 0 }
      is_obeyed =
        @boxes[machine].temper is :prompt | :last_second and not @broken.has((machine, :stop))
      if @hardware[machine].is_on and is_obeyed {
        off_at = @hardware[machine].off_at else (@now + seconds)
        @hardware[machine].off_at = off_at
        seconds = off_at - @now
      }
    }
    :force_off => {
      expect @has_had_its_grace(machine)
      @hardware[machine].told_at = @hardware[machine].first_told_at()
    }
    :start => {
      expect @has_unseen_crash or needs.all(need => @hardware[need].is_on)
      expect @hardware[machine].off_at is none  // It would miss the start.
      expect @holds_reserve_for(machine) and @feeds_planner(battery => @holds_reserve(battery))
      for other in 0..@boxes.size {
        if @is_plainly_on(other) and not @grace_is_over(other) {
          expect @holds_reserve_for(other) or @is_unheard_of(other)
        }
      }

      if not @broken.has((machine, :start)) { @hardware[machine].is_on = true }
      @hardware[machine].spared_told_at = none
      @starts += 1
      seconds = @start_seconds[machine]
    }
  }

  @hardware[machine].job = Job { command, ends_at: @now + seconds }
}

// These say which batteries have mains power.
pub fn World.lit(self) -> List<Bool> { @joules.map(_ => true) }

pub fn World.dark(self) -> List<Bool> { @joules.map(_ => false) }

pub fn World.lit_but(self, failed: Wiring) -> List<Bool> {
  List.filled_by(@joules.size, battery => not picked(failed, @joules.size).has(battery))
}

pub fn World.run(edit self, has_mains: [Bool], seconds: Int) {
  @has_mains = has_mains
  for _ in 0..seconds { @tick() }
}

pub fn World.run_until_empty(edit self, has_mains: [Bool]) {
  @has_mains = has_mains
  end = @now + 2000  // A tiny load could take hours.
  while @hardware.any(machine => machine.is_on)
      and @now < end
      and @batteries().any(battery => not has_mains[battery] and @joules[battery] > 0.0) {
    @tick()
  }

  @run(has_mains, 10)
}

// This is long enough for a full charge, any shutdown that's under way, and every stage.
pub const recovery_seconds = 300

// Gives the batteries these charges, and goes on to just before a poll.
pub fn World.at_charge(design: Design, percents: [Percent], planner: Wiring? = none) -> World {
  var world = World(design, planner)
  world.tick()
  for battery, percent in percents {
    world.joules[battery] = world.capacity(battery) * F64(percent) / 100.0
  }

  world
}

// The second at which each machine would be off if all that may be stopped were stopped now, users
// first, and each hung until it was forced off. It's none for one that has to stay on.
pub fn World.off_seconds(self, has_mains: [Bool]) -> List<Int?> {
  var machines = copy @closet.machines
  for index, edit machine in machines {
    if @is_plainly_off(index) { machine.stop_time = 0s }
  }

  ends = grace_ends(machines)
  List.filled_by(machines.size, index => {
    if @may_stay_on(index, has_mains) { none } else { some(ends[index] + 1) }
  })
}

// Which machines that would save, worked out with none of the planner's code. So that it never
// counts on a fraction, shares are rounded up, and a battery that can't last a second is empty.
pub fn World.saved_by_stopping_now(self, has_mains: [Bool]) -> List<Bool> {
  off_seconds = @off_seconds(has_mains)
  var joules = copy @joules, is_live = @lit(), is_saved = @boxes.map(_ => true), second = 0
  while off_seconds.any(end => end is some(time) and second < time) {
    var watts = joules.map(_ => 5.0)
    for index, box in @boxes {
      if off_seconds[index] is some(end) and end <= second { continue }
      live = @batteries_of(index).filter(battery => is_live[battery])
      is_abandoned = off_seconds[index] is not none and not @feeds_planner(each => is_live[each])
      if live.is_empty() or is_abandoned { is_saved[index] = false }
      for battery in live { watts[battery] += F64(box.watts.ceil_div(live.size)) }
    }

    spent = @batteries().first_where(battery => {
      is_live[battery] and not has_mains[battery] and joules[battery] < watts[battery]
    })

    if spent is some(battery) {
      is_live[battery] = false
    } else {
      for battery in 0..joules.size { joules[battery] -= watts[battery] }
      second += 1
    }
  }

  is_saved
}

// The new planner knows only what the old one saved.
pub fn World.restart_planner(edit self) {
  @begin_run(@controller.handover().shifted((@began - @now) * 1s))
}

// After a reboot, it can't tell when the saved grace periods end.
pub fn World.reboot_planner(edit self) {
  @begin_run(Handover { ..@controller.handover(), graces: [] })
}

pub type Overstatement = Int where 100 <= it <= 1000

// Restarts the planner, with each battery listed at this percentage of what it really holds.
pub fn World.overstate(edit self, percent: Overstatement, has_true_figures: Bool) {
  var handover = Handover {}
  for edit battery in @described.batteries {
    if has_true_figures {
      handover.figures[battery.name] = Figure.units(battery.watt_hours * 10)
    }

    battery.watt_hours = battery.watt_hours * percent / 100
  }

  @begin_run(handover)
}

fn World.begin_run(edit self, handover: Handover) {
  @left_off = handover.stopped
  @controller = Controller(@described, handover)
  @began = @now
  @is_planner_down = false
  for edit answer in @last_answers { answer = none }
  for edit machine in @hardware { machine.job = none }
}

// The planner's computer is down for this long. The next run knows that it has missed something, so
// a crash meanwhile doesn't excuse its orders.
pub fn World.run_without_planner(edit self, has_mains: [Bool], seconds: Int) {
  had_unseen_crash = @has_unseen_crash
  @has_mains = has_mains
  for _ in 0..seconds { @tick_without_planner() }
  @has_unseen_crash = had_unseen_crash
  @reboot_planner()
}

// From now on, just these batteries don't answer.
pub fn World.silence(edit self, silent: Wiring?) {
  @answers = if silent is some(wiring) { @lit_but(wiring) } else { @lit() }
}
