// The event loop. Polls and commands all run side by side as child processes, so one that hangs
// holds up nothing else.
import children { Children }
import exec
import net
import printf
import tasks
import ./beliefs { battery_names_differ }
import ./closet { Closet }
import ./controller { Controller, Order }
import ./gauge
import ./handover { Handover }
import ./logbook { log }
import ./promises { needs_are_complete }
import ./record { Record }
import ./report
import ./shell
import ./shortage { Shortage }
import ./status { Command, Sighting }

// The ticket tells a machine's latest command or probe from an earlier one that's still being
// stopped.
type Job =
  | poll(battery: Size)
  | command(machine: Size, command: Command, ticket: Int)
  | probe(machine: Size, ticket: Int)

data Poller {
  next_at: Duration = 0s,
  output: List<u8> = [],
  has_failed: Bool = false,
  owes_a_figure: Bool = false,  // to the log, once its battery's discharge has ended
}

type Watch {
  controller: Controller,
  handover: Handover,  // as it was last sent to be saved
  errors: net.ConnId,  // for commands to use as their standard error
  began: MonotonicTime,
  jobs: Children<Job>,
  pollers: List<Poller>,
  latest_jobs: List<Job?>,  // each machine's command
  probes: List<Job?>,       // and its `is_on`, which may run alongside
  tickets: Int = 0,
  next_probes_at: Duration = 0s,
  // What the last plan in the log was based on: which batteries were on mains, and which machines
  // were off.
  logged_basis: List<Bool> = [],
  shortages: Set<Shortage> = Set(),  // at the last decision
}

// Runs until its task is canceled.
pub fn run(closet: Closet, earlier: Record, errors: net.ConnId) {
  proved require needs_are_complete(closet.machines)
  proved require battery_names_differ(closet.batteries)
  claim before Controller.new(_, given) { given == earlier.handover }

  // Neither this loop nor its commands can be held up by the disk, or by whoever reads the log.
  claim never uses files except [exec.start]
  claim never uses Stdout
  claim never uses Stderr
  claim never uses Log
  claim before exec.start(_, options) {
    options.output is not :inherit and options.error is not :inherit
  }

  // Each of these has just the one caller, whose claims say when it's called.
  claim never uses Controller.finish except [Watch.handle]
  claim never uses Controller.hear except [Watch.handle]
  claim never uses Controller.notice except [Watch.handle]
  claim never uses Controller.begin except [Watch.carry_out]
  claim never uses shell.start_command except [Watch.carry_out]

  // Only the latest decision's orders are carried out, and only after a try at saving them.
  claim before Watch.carry_out(_, order) {
    (last Controller.decide returned decided and decided.has(order))
      and (last Watch.save(_, saved) returned _ and saved.has(order))
  }

  var watch = Watch {
    controller: Controller(closet, earlier.handover),
    handover: earlier.handover,
    errors,
    began: Clock.monotonic(),
    jobs: Children<Job>.new(0),
    pollers: closet.batteries.map(_ => Poller {}),
    latest_jobs: List<Job?>.filled(closet.machines.size, none),
    probes: List<Job?>.filled(closet.machines.size, none),
  }

  while not tasks.is_canceled() {
    watch.controller.advance_to(watch.now())
    while watch.jobs.next() is some(event) { watch.handle(event) }
    watch.log_figures()
    orders = watch.controller.decide()
    watch.save(orders)  // This comes first, or a crash could leave a machine off and forgotten.
    for order in orders { watch.carry_out(order) }
    watch.save([])  // A grace period is saved only once its stop has really been sent.
    watch.log_new_plan()
    watch.log_new_waits()
    watch.start_polls()
    watch.start_probes()
    watch.wait()
  }

  watch.log_figures(is_ending: true)
  watch.jobs.stop_all()
}

fn Watch.now(self) -> Duration { Clock.monotonic() - @began }

// Only a change to the stopped machines is worth holding up an order for.
fn Watch.save(edit self, orders: [Order]) {
  handover = @controller.handover(orders)
  if handover == @handover { return }
  is_urgent = handover.stopped != @handover.stopped
  @handover = handover
  record.update(handover, @now())
  if is_urgent { record.wait_for_save(@controller.closet) }
}

fn Watch.wait(edit self) {
  var wake_at = @controller.next_decision()
  for battery, poller in @pollers {
    if not @jobs.has(:poll(battery)) { wake_at = min(wake_at, poller.next_at) }
  }

  tasks.limit_waits(max(wake_at - @now(), 0s), () => @jobs.wait())
}

fn Watch.add_job(edit self, job: Job, take started: exec.StartResult, timeout: Duration) {
  // A command may leave a process behind that holds its output open, as ssh can.
  if not @jobs.add(job, started, timeout, exec.StopOptions { read_after: 200ms }) {
    panic("no job is started while the same one is running")
  }
}

fn Watch.start_polls(edit self) {
  for battery in 0..@pollers.size {
    if @jobs.has(:poll(battery)) or @now() < @pollers[battery].next_at { continue }
    @pollers[battery].next_at = @now() + @controller.closet.poll_interval
    started = shell.start_poll(@controller.closet.batteries[battery].poll)
    @add_job(:poll(battery), started, @controller.closet.silence_limit())
  }
}

// Asks whether the machines that were told to stop are off, or have come on by themselves.
fn Watch.start_probes(edit self) {
  if @now() < @next_probes_at { return }
  @next_probes_at = @now() + @controller.closet.poll_interval
  for machine in 0..@probes.size {
    line = @controller.closet.machines[machine].commands.is_on else continue
    if @controller.is_worth_a_probe(machine) and @probes[machine] is none {
      started = shell.start_probe(line)
      @tickets += 1
      @probes[machine] = :probe(machine, @tickets)
      @add_job(:probe(machine, @tickets), started, @controller.closet.silence_limit())
    }
  }
}

// Its answer would be about the time before the machine went off, or was started.
fn Watch.drop_probe(edit self, machine: Size) {
  if @probes[machine].take() is some(probe) { @jobs.stop(probe) }
}

fn Watch.carry_out(edit self, order: Order) {
  claim before Controller.begin(_, begun) { begun == order }
  claim shell.start_command.calls.size == if order.move is :send(_) { 1 } else { 0 }
  claim before shell.start_command(sent, _) {
    commands = (old @controller).closet.machines[order.machine].commands
    Controller.begin returned _ and match order.move {
      :send(:stop) => sent == commands.stop
      :send(:force_off) => sent == commands.force_off
      :send(:start) => sent == commands.start
      :spare => false
    }
  }

  // That command becomes the machine's latest, so no earlier one's result can pass for its own.
  claim before Watch.add_job(_, added, _, _) {
    order.move is :send(ordered)
      and added is :command(its_machine, its_command, ticket)
      and (its_machine, its_command) == (order.machine, ordered)
      and ticket > old @tickets
  }

  claim match order.move {
    :send(_) =>
      last Watch.add_job(_, added, _, _) returned _ and @latest_jobs[order.machine] == added
    :spare => @latest_jobs[order.machine] is none
  }

  @controller.advance_to(@now())
  @controller.begin(order)

  machine = copy @controller.closet.machines[order.machine]
  if @latest_jobs[order.machine].take() is some(earlier) { @jobs.stop(earlier) }
  if order.move is :send(:start) { @drop_probe(order.machine) }
  :send(command) = order.move else return log("{machine.name}: has power again, so it's left on")

  // A stop needs no time limit, since the end of its grace period brings another order.
  (line, timeout, news) = match command {
    :stop => (machine.commands.stop, forever, "stopping")
    :force_off => (machine.commands.force_off, @controller.closet.margin, "forcing off")
    :start => (machine.commands.start, machine.start_time, "starting")
  }

  @tickets += 1
  job = Job.command(order.machine, command, @tickets)
  @latest_jobs[order.machine] = job
  @add_job(job, shell.start_command(line, @errors), timeout)
  log("{machine.name}: {news}")
}

fn Watch.handle(edit self, event: children.Event<Job>) {
  // Only a machine's latest command counts, and it has succeeded only if it exited with 0.
  claim before Controller.finish(_, machine, command, succeeded) {
    event is :exited(job, exit)
      and job is :command(its_machine, its_command, _)
      and (machine, command) == (its_machine, its_command)
      and (old @latest_jobs)[machine] == job
      and succeeded == (exit.status is :exited(0))
  }

  // A battery has answered only if its own poll exited with 0.
  claim before Controller.hear(_, battery, _) {
    event is :exited(:poll(polled), exit) and polled == battery and exit.status is :exited(0)
  }

  // A machine is seen to be off only if its own latest `is_on` exited with 1, and on only with 0.
  claim before Controller.notice(_, machine, sighting) {
    event is :exited(job, exit)
      and job is :probe(probed, _)
      and probed == machine
      and (old @probes)[machine] == job
      and (sighting is :off) == (exit.status is :exited(1))
      and (sighting is :on) == (exit.status is :exited(0))
  }

  match event {
    :output(:poll(battery), bytes) => @pollers[battery].output.extend(bytes)
    :exited(job, result) => match job {
      :poll(battery) => @finish_poll(battery, result.status)
      :command(machine, _, _) if @latest_jobs[machine] != job => {}
      :probe(machine, _) if @probes[machine] != job => {}
      :command(machine, command, _) => @finish_command(machine, command, result.status)
      :probe(machine, _) => @finish_probe(machine, result.status)
    }
    :output(_, _) | :error(_, _) | :writable(_) => {}  // Nothing else is piped.
  }
}

fn Watch.finish_poll(edit self, battery: Size, status: exec.ExitStatus) {
  name = copy @controller.closet.batteries[battery].name
  output = replace(edit @pollers[battery].output, []).utf8_lossy()
  failure = shell.failure(status)
  reading = if failure is none { gauge.parse(output) } else { none }
  had_failed = replace(edit @pollers[battery].has_failed, reading is none)
  heard = reading else {
    last_line = printf.replace_control_chars(output.trim().lines().last() else "no output")
    if not had_failed {
      log("{name}: no reading ({failure else "not understood"}): {last_line}")
      @log_unknown_charges(battery)
    }

    return
  }

  if had_failed or @controller.gauges[battery]?.reading.is_on_mains != heard.is_on_mains {
    needed = @controller.situation.reserves[battery]
    log(report.battery_news(@controller.closet, battery, heard, needed))
  }

  @controller.hear(battery, heard)
}

// Says what it means for restarts, if this was a machine's last battery that might have answered.
fn Watch.log_unknown_charges(self, failed: Size) {
  situation = @controller.situation
  if @handover.stopped.is_empty() and @handover.in_doubt.is_empty() { return }
  for index, machine in @controller.closet.machines {
    is_unknown = machine.batteries.all(battery => {
      @pollers[battery].has_failed and not situation.supplies[battery].has_answered()
    })

    if is_unknown and machine.batteries.has(failed) {
      was_left_off = situation.statuses[index].history is :left_off
      effect = if was_left_off { "it and its users" } else { "all restarts" }
      log("{machine.name}: its charge is unknown, so {effect} wait for its battery to answer")
    }
  }
}

fn Watch.finish_command(edit self, machine: Size, command: Command, status: exec.ExitStatus) {
  failure = shell.failure(status)
  @latest_jobs[machine] = none
  if failure is none { @drop_probe(machine) }
  @controller.finish(machine, command, failure is none)
  news: Text = match failure {
    some(why) => "{command.name} failed ({why})"
    none if command is :start => "running"
    none => "off"
  }

  log("{@controller.closet.machines[machine].name}: {news}")
}

fn Watch.finish_probe(edit self, machine: Size, status: exec.ExitStatus) {
  @probes[machine] = none
  sighting: Sighting = match status {
    :exited(0) => :on
    :exited(1) => :off
    else => :unclear
  }

  if sighting is :on and @controller.situation.statuses[machine].phase is :off {
    log("{@controller.closet.machines[machine].name}: has come on by itself")
  }

  @controller.notice(machine, sighting)
}

// A figure shifts with every point, so it's logged only when a discharge first lowers what its
// battery holds, and when that discharge ends, as each does with the watch.
fn Watch.log_figures(edit self, is_ending: Bool = false) {
  for battery, edit poller in @pollers {
    has_lowered = not is_ending and @controller.meters[battery]?.has_lowered == true
    if replace(edit poller.owes_a_figure, has_lowered) == has_lowered { continue }
    needed = @controller.situation.reserves[battery]
    log(report.figure_news(@controller.closet, battery, needed, is_final: not has_lowered))
  }
}

// The plan shifts a little with every reading, so it's logged only when its basis changes.
fn Watch.log_new_plan(edit self) {
  basis = @controller.situation.supplies.map(supply => supply.is_healthy())
    + @controller.situation.statuses.map(status => status.phase is :off)
  if basis == @logged_basis { return }
  @logged_basis = basis
  if report.coming_stops(@controller.closet, @controller.stop_times) is some(stops) { log(stops) }
}

fn Watch.log_new_waits(edit self) {
  current = shortage.find_all(@controller.closet, @controller.situation)
  begun = current.filter(each => each.is_new(@shortages))
  @shortages = Set.of(current)
  for line in report.charge_waits(@controller.closet, begun) { log(line) }
}
