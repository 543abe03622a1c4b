// Keeps track of the closet, and turns what it hears into orders. It uses no ports, so the caller
// tells it the time, which counts from when the watch began.
import ./beliefs {
  are_possible, battery_names_differ, changes_only, counts_as_stopped, differs_only_in_figures,
  follows_answers, has_its_figures, is_doubted, is_inheritable, last_answer, only_adds_doubt,
  shows_its_level, tracks_outages, was_told_to_stop,
}
import ./closet { Closet, Figures, Machine }
import ./energy { Supply }
import ./gauge { Gauge, Reading }
import ./handover { Grace, Handover }
import ./meter { Meter }
import ./planner { Standing }
import ./promises {
  grace_end, has_no_users_left, has_used_its_grace, is_back_in_an_outage, is_owed_a_force,
  is_owed_a_stop, may_go_before, may_start, must_stay_on, needs_are_complete, needs_of,
  reserves_are_right,
}
import ./reserve
import ./rules { Situation }
import ./status { Command, History, Move, Phase, Sighting, Status }

// An order replaces any command that's under way for its machine.
pub data Order { machine: Size, move: Move }

pub type Controller {
  pub readonly closet: Closet,
  pub readonly situation: Situation,
  pub readonly gauges: List<Gauge?>,
  pub readonly meters: List<Meter?>,
  // How long from now until each machine is due to be stopped, or `forever`.
  pub readonly stop_times: List<Duration>,
  // These include the figures of batteries that have left the closet, or aren't measured.
  pub readonly figures: Figures,
}
  claim needs_are_complete(@closet.machines)
  claim reserves_are_right(@closet, @situation.reserves)
  claim @stop_times.size == @closet.machines.size
  claim @situation.statuses.size == @closet.machines.size
  claim follows_answers(@closet, @gauges, @situation)
  claim battery_names_differ(@closet.batteries) and has_its_figures(@closet, @figures)
  claim @gauges.size == @closet.batteries.size and @meters.size == @gauges.size

  // A machine's history ends when it's running again.
  claim every status in @situation.statuses {
    if status.phase is :running { status.history is :untouched }
  }

  // A battery's settling time can't begin before its first answer.
  claim every battery, known in @gauges {
    if known is none { @situation.last_outages.get(battery) == @situation.now }
  }

  // After an outage that the last run saw, three polls' silence makes a battery count as empty.
  claim if @situation.began_in_outage and @situation.now >= @closet.poll_interval * 3 {
    every battery, known in @gauges {
      if known is none { @situation.supplies[battery].state is :presumed_dead }
    }
  }

  claim every method {
    differs_only_in_figures(old @closet, @closet)
      and @situation.began_in_outage == (old @situation).began_in_outage
  }

  // Only a reading changes a figure, or begins a discharge.
  claim every method except [hear] {
    identical(@closet, old @closet) and identical(@figures, old @figures)
  }

  claim every method except [hear] {
    every battery, known in @meters {
      if known is some(running) {
        (old @meters)[battery] is some(before) and running.ceiling == before.ceiling
      }
    }
  }

  // Only a command's result makes a machine count as off, or as running again.
  claim every method except [finish] {
    every machine, status in @situation.statuses {
      if status.phase is :off | :running {
        (old @situation).statuses[machine].phase == status.phase
      }
    }
  }

  // Until it's started, none goes back to counting as never stopped. Nor does anything else change
  // which ones an earlier run left off.
  claim every method except [finish] {
    every machine, status in @situation.statuses {
      before = (old @situation).statuses[machine]
      (status.history is :left_off) == (before.history is :left_off)
        and if status.history is :untouched and status.phase is not :starting {
          before.history is :untouched
        }
    }
  }

  // Once a run has begun, only an order begins a grace period.
  claim every method except [begin] {
    every machine in 0..@situation.statuses.size {
      if grace_end(@situation, machine) is some(end) { grace_end(old @situation, machine) == end }
    }
  }

  // Only an order makes a machine count as told to stop, and only its `is_on` as seen to be off.
  claim every method except [begin] {
    every machine, status in @situation.statuses {
      if was_told_to_stop(status) { was_told_to_stop((old @situation).statuses[machine]) }
    }
  }

  claim every method except [notice] {
    every machine, status in @situation.statuses {
      if status.is_seen_off { (old @situation).statuses[machine].is_seen_off }
    }
  }

  // Only a reading counts as a battery's answer.
  claim every method except [hear] {
    every battery, known in @gauges { last_answer(known) == last_answer((old @gauges)[battery]) }
  }

  claim every method except [advance_to] { @situation.now == (old @situation).now }
  claim every method except [advance_to, hear] {
    @situation.last_outages == (old @situation).last_outages
  }

// If the `earlier` run ended in an outage, anything may have happened since, with nobody watching.
pub fn Controller.new(take described: Closet, earlier: Handover = Handover {}) -> Controller {
  proved require needs_are_complete(described.machines)
  proved require battery_names_differ(described.batteries)
  claim differs_only_in_figures(old described, result.closet)
  claim identical(result.figures, earlier.figures)
  claim every known in result.meters { known is none }
  claim every known in result.gauges { known is none }
  claim result.situation.began_in_outage == earlier.saw_outage
  claim every index, status in result.situation.statuses {
    machine = result.closet.machines[index]
    not status.is_seen_off
      and if earlier.stopped.has(machine.name) {
        status.history is :left_off
          and if any grace in earlier.graces { is_inheritable(result.closet, machine, grace) } {
            status.retry_at == 0s and any grace in earlier.graces {
              is_inheritable(result.closet, machine, grace)
                and status.phase == :stopping(grace.ends_at)
            }
          } else {
            status.phase is :in_doubt(none) and status.retry_at == machine.stop_time
          }
      } else if is_doubted(result.closet, earlier, index) {
        status.history is :untouched and status.phase is :in_doubt(none)
      } else {
        status.history is :untouched and status.phase is :running
      }
  }

  closet = described.with_figures(earlier.figures)
  gauges = List<Gauge?>.filled(closet.batteries.size, none)
  situation = Situation {
    now: 0s,
    statuses: List.filled_by(closet.machines.size, index => first_status(closet, index, earlier)),
    supplies: gauge.supplies(closet, gauges, 0s, earlier.saw_outage),
    last_outages: List.filled(closet.batteries.size, 0s),
    reserves: reserve.for_shutdown(closet),
    began_in_outage: earlier.saw_outage,
  }

  stop_times = List.filled(closet.machines.size, forever)
  meters = List<Meter?>.filled(closet.batteries.size, none)
  Controller { closet, situation, gauges, meters, stop_times, figures: earlier.figures }
}

fn first_status(closet: Closet, index: Size, earlier: Handover) -> Status {
  machine = closet.machines[index]
  if earlier.stopped.has(machine.name) {
    // After a longer gap, it may have gone off and come on again.
    grace = earlier.graces.first_where(grace => {
      grace.machine == machine.name and grace.ends_at + closet.margin >= 0s
    })

    return Status.inherited(machine, grace?.ends_at)
  }

  is_in_doubt = earlier.saw_outage
    or not earlier.stopped.is_empty()
    or earlier.in_doubt.has(machine.name)
    or closet.machines.any(user => user.needs.has(index) and earlier.in_doubt.has(user.name))
  Status { phase: if is_in_doubt { :in_doubt(none) } else { :running } }
}

// What the next run has to know, if this one ends as these orders are carried out. A machine that
// was never stopped is kept apart, or that run wouldn't wait for its charge.
pub fn Controller.handover(self, orders: [Order] = []) -> Handover {
  claim every index, machine in @closet.machines {
    if counts_as_stopped(@situation.statuses[index])
        or orders.has(Order { machine: index, move: :send(:stop) }) {
      result.stopped.has(machine.name)
    } else if @situation.statuses[index].phase is not :running {
      result.in_doubt.has(machine.name)
    }
  }

  claim identical(result.figures, @figures)
  claim result.saw_outage == any known in @gauges {
    known?.reading.is_on_mains == false or (known is none and @situation.began_in_outage)
  }

  // It has just the grace periods that have really begun, and so none for these orders.
  claim every index, machine in @closet.machines {
    if grace_end(@situation, index) is some(end) {
      result.graces.has(Grace { machine: machine.name, ends_at: end })
    }
  }

  claim every grace in result.graces {
    any index, machine in @closet.machines {
      grace.machine == machine.name and grace_end(@situation, index) == grace.ends_at
    }
  }

  // When all is well, the next run has nothing to start.
  claim if orders.is_empty() and every status in @situation.statuses { status.phase is :running } {
    result.stopped.is_empty() and result.in_doubt.is_empty()
  }

  var stopped = List<Text>(), in_doubt = List<Text>(), graces = List<Grace>()
  for machine, status in @situation.statuses {
    name = @closet.machines[machine].name
    if status.counts_as_stopped() or orders.has(Order { machine, move: :send(:stop) }) {
      stopped.push(name)
    } else if status.phase is not :running {
      in_doubt.push(name)
    }

    if status.grace_end() is some(ends_at) { graces.push(Grace { machine: name, ends_at }) }
  }

  saw_outage = gauge.has_outage(@gauges, @situation.began_in_outage)
  Handover { stopped, in_doubt, saw_outage, graces, figures: @figures }
}

// Call this before passing on whatever happened at that time.
pub fn Controller.advance_to(edit self, now: Duration) {
  require now >= @situation.now
  claim @situation.now == now
  claim tracks_outages(old @situation, @situation) and only_adds_doubt(old @situation, @situation)

  elapsed = now - @situation.now
  for edit time in @stop_times {
    if time < forever { time = max(time - elapsed, 0s) }
  }

  meter.advance(edit @meters, @closet, @gauges, @situation.supplies, elapsed, now, machine => {
    @situation.statuses[machine].phase is not :off
  })

  watts = @loads(@situation.supplies)
  smoothed_watts = @loads(gauge.smooth(@situation.supplies, @gauges))
  for battery, edit known in @gauges {
    if edit known is some(gauge) {
      gauge.reckoned = energy.left_after(gauge.reckoned, watts[battery], elapsed)
      gauge.smoothed = energy.left_after(gauge.smoothed, smoothed_watts[battery], elapsed)
    }
  }

  @situation.now = now
  update_supplies(edit @situation, @closet, @gauges)
}

fn Controller.loads(self, supplies: [Supply]) -> List<Int> {
  energy.loads(@closet, supplies, machine => @situation.statuses[machine].phase is not :off)
}

pub fn Controller.hear(edit self, battery: Size, reading: Reading) {
  claim last_answer(@gauges[battery]) == (reading, @situation.now)
  claim every other, known in @gauges { other == battery or known == (old @gauges)[other] }
  claim tracks_outages(old @situation, @situation) and only_adds_doubt(old @situation, @situation)

  // No other figure is touched, and none is dropped.
  spec before = (old @closet).batteries[battery]
  claim every name: Text {
    (name == before.name and before.may_measure) or @figures.get(name) == (old @figures).get(name)
  }

  claim if (old @figures).has(before.name) { @figures.has(before.name) }

  // A figure changes only within a discharge, and never to more than it was when that began.
  claim if @meters[battery] is some(running) {
    running.ceiling
      == if (old @meters)[battery] is some(earlier) { earlier.ceiling } else { before.figure }
  }

  claim every other, known in @meters { other == battery or known == (old @meters)[other] }
  claim @closet.batteries[battery].figure == before.figure
    or ((old @meters)[battery] is some(earlier)
      and @closet.batteries[battery].figure is some(figure)
      and figure <= (earlier.ceiling else figure))

  now = @situation.now
  known_until = meter.load_known_until(@closet, @gauges, battery, now)
  edit its = @closet.batteries[battery]
  held = its.capacity()
  if meter.hear(edit @meters[battery], its, reading, @closet.empty_at, now, known_until)
      is some(figure) {
    its.figure = figure
    @figures[its.name] = figure
  }

  var latest = Gauge(@closet, battery, reading, now)
  if @gauges[battery] is some(earlier) { latest.carry_on_from(earlier, held, @closet, battery) }
  @gauges[battery] = latest
  update_supplies(edit @situation, @closet, @gauges)
}

fn update_supplies(edit situation: Situation, closet: Closet, gauges: [Gauge?]) {
  for battery, supply in situation.supplies {
    if supply.state is not :on_mains { situation.last_outages[battery] = situation.now }
  }

  situation.supplies = gauge.supplies(closet, gauges, situation.now, situation.began_in_outage)

  for index, machine in closet.machines {
    batteries = energy.dependable(machine.batteries, situation.supplies)
    has_power = batteries.any(battery => situation.supplies[battery].is_live())
    if not has_power {
      situation.statuses[index] = situation.statuses[index].after_draining()
    }
  }
}

// Takes the result of the command in a machine's latest order.
pub fn Controller.finish(edit self, machine: Size, command: Command, succeeded: Bool) {
  claim changes_only(machine, old @situation, @situation)

  // A stop or a force that fails proves nothing, and a start that fails may have half worked.
  claim @situation.statuses[machine].phase == match (command, succeeded) {
    (:stop | :force_off, true) => Phase.off
    (:stop | :force_off, false) => (old @situation).statuses[machine].phase
    (:start, true) => Phase.running
    (:start, false) => Phase.in_doubt(none)
  }

  claim if not succeeded {
    @situation.statuses[machine].retry_at
      == @situation.now + if command is :start { 30s } else { @closet.poll_interval }
  }

  claim if command is :start {
    @situation.statuses[machine].has_failed_to_start == not succeeded
  }

  // It counts as told to stop until a start works, and a failure leaves what `is_on` saw.
  claim @situation.statuses[machine].history
    == if command is :start and succeeded {
      History.untouched
    } else {
      (old @situation).statuses[machine].history
    }

  claim if not succeeded {
    @situation.statuses[machine].is_seen_off == (old @situation).statuses[machine].is_seen_off
  }

  edit status = @situation.statuses[machine]
  status = if succeeded {
    status.after_success(command)
  } else {
    status.after_failure(command, @situation.now, @closet.poll_interval)
  }
}

// Whether there's anything to learn from a machine's `is_on`.
pub fn Controller.is_worth_a_probe(self, machine: Size) -> Bool {
  status = @situation.statuses[machine]
  status.was_told_to_stop() and status.phase is not :starting
}

// Takes the answer of a machine's `is_on`.
pub fn Controller.notice(edit self, machine: Size, sighting: Sighting) {
  spec before = (old @situation).statuses[machine]
  spec was_off = before.phase is :off or (before.phase is :in_doubt(some(_)) and before.is_seen_off)
  claim changes_only(machine, old @situation, @situation)
  claim @situation.statuses[machine] == Status {
    ..before,
    phase: if was_off and sighting is :on { :in_doubt(none) } else { before.phase },
    is_seen_off: sighting is :off,
  }

  @situation.statuses[machine] = @situation.statuses[machine].after_sighting(sighting)
}

fn Controller.standing(self, machine: Size) -> Standing {
  status = @situation.statuses[machine]
  if status.is_going_down() or rules.resumes_its_shutdown(@closet, @situation, machine) {
    :leaving(status.grace_end_from(@situation.now, @closet.machines[machine]) - @situation.now)
  } else if status.phase is :off {
    :off
  } else {
    :up
  }
}

fn Controller.replan(edit self) {
  // No plan counts on more than a battery's `watt_hours` or its figure.
  claim before planner.plan(closet, supplies, _, leeway) {
    identical(closet, old @closet)
      and are_possible(closet, supplies)
      and if leeway is some(allowed) { are_possible(closet, allowed.supplies) }
  }

  standings = List.filled_by(@stop_times.size, machine => @standing(machine))
  leeway = planner.Leeway {
    supplies: gauge.smooth(@situation.supplies, @gauges),
    lateness: @closet.poll_interval,
  }

  plan = planner.plan(@closet, @situation.supplies, standings, leeway)

  // A machine that's on its way down may have been counting on a neighbor with two supplies to
  // stop as the last plan said. So only a plan that's safe for all may put a stop off.
  for machine, edit time in @stop_times {
    is_binding = not plan.is_safe and standings[machine] is :up
    time = if is_binding { min(time, plan.stop_times[machine]) } else { plan.stop_times[machine] }
  }
}

// Plans afresh, and returns the orders to carry out now.
pub fn Controller.decide(edit self) -> List<Order> {
  claim identical(@closet, old @closet) and identical(@situation, old @situation)

  // Storage is never told to stop until its users have stopped or used up their grace period.
  claim every order in result {
    if order.move is :send(:stop) { has_no_users_left(@closet, @situation, order.machine) }
  }

  // A machine with one healthy supply stays on, if all that it needs have one too.
  claim every order in result {
    if must_stay_on(@closet, @situation, order.machine) {
      order.move is not :send(:stop | :force_off)
    }
  }

  // Only a straggler is forced off.
  claim every order in result {
    if order.move is :send(:force_off) { has_used_its_grace(@situation, order.machine) }
  }

  // Nothing restarts until the charge would cover another complete shutdown.
  claim every order in result {
    if order.move is :send(:start) { may_start(@closet, @situation, order.machine) }
  }

  // Nothing else holds back a stop that's due, or saves a straggler.
  claim every machine in 0..@closet.machines.size {
    if is_owed_a_stop(@closet, @situation, machine, @stop_times[machine] <= 0s) {
      result.has(Order { machine, move: :send(:stop) })
    }
  }

  claim every machine in 0..@closet.machines.size {
    if is_owed_a_force(@closet, @situation, machine, @stop_times[machine] <= 0s) {
      result.has(Order { machine, move: :send(:force_off) })
    }
  }

  // A shutdown that was given up goes on when the outage does.
  claim every machine in 0..@closet.machines.size {
    if is_back_in_an_outage(@closet, @situation, machine)
        and has_no_users_left(@closet, @situation, machine) {
      if has_used_its_grace(@situation, machine) {
        result.has(Order { machine, move: :send(:force_off) })
      } else {
        result.has(Order { machine, move: :send(:stop) })
      }
    }
  }

  // A stop is due once a gauge shows the machine's level.
  claim every index, machine in @closet.machines {
    if is_owed_a_stop(@closet, @situation, index, shows_its_level(@closet, @gauges, machine)) {
      result.has(Order { machine: index, move: :send(:stop) })
    }
  }

  // A shutdown is given up only for a machine that has power again.
  claim every order in result {
    if order.move is :spare { must_stay_on(@closet, @situation, order.machine) }
  }

  // A machine that may start is started, unless a more important one gets its first try.
  claim every machine in 0..@closet.machines.size {
    if may_start(@closet, @situation, machine) {
      any order in result {
        order.move is :send(:start)
          and (order.machine == machine
            or may_go_before(@closet, @situation, order.machine, machine))
      }
    }
  }

  // No machine is started while something that it needs is being shut down.
  claim every order in result {
    if order.move is :send(:start) {
      every other in result {
        if needs_of(@closet, order.machine).has(other.machine) {
          other.move is not :send(:stop | :force_off)
        }
      }
    }
  } by {
    prove if order.move is :send(:start) {
      every need in needs_of(@closet, order.machine) { must_stay_on(@closet, @situation, need) }
    } by {
      promises.needs_stay_on(@closet, @situation, order.machine)
    }
  }

  @replan()

  var orders = List<Order>()
  for machine, edit time in @stop_times {
    reason = rules.why_due(@closet, @situation, machine, time)
    prove if shows_its_level(@closet, @gauges, @closet.machines[machine]) { reason is not none }

    // The plan knows nothing of this reason, so the log and the next plan are told of it here.
    if reason is some(:delays_an_inherited_stop) { time = 0s }
    if rules.shutdown_move(@closet, @situation, machine, is_due: reason is not none) is some(move) {
      orders.push(Order { machine, move })
    }
  }

  stage = rules.next_stage(@closet, @situation)
  for machine in stage { orders.push(Order { machine, move: :send(:start) }) }
  prove every machine in stage { orders.has(Order { machine, move: :send(:start) }) }

  orders
}

// Call this as each order is carried out, since a grace period counts from then.
pub fn Controller.begin(edit self, order: Order) {
  claim changes_only(order.machine, old @situation, @situation)
  claim (order.move, @situation.statuses[order.machine].phase) is (:send(:stop), :stopping(_))
    | (:send(:force_off), :forcing(_))
    | (:send(:start), :starting)
    | (:spare, :in_doubt(some(_)))

  // A machine's first stop begins a whole grace period, and only a start brings another.
  claim if order.move is not :send(:start) {
    match (old @situation).statuses[order.machine].phase {
      :stopping(end) | :forcing(end) => grace_end(@situation, order.machine) == end
      :in_doubt(some(end)) => grace_end(@situation, order.machine) == max(end, @situation.now)
      else => grace_end(@situation, order.machine)
        == @situation.now + @closet.machines[order.machine].stop_time
    }
  }

  // A start doesn't count as a stop, and it's the only order that undoes what `is_on` last saw.
  spec before = (old @situation).statuses[order.machine]
  claim @situation.statuses[order.machine].history
    == if was_told_to_stop(before) {
      before.history
    } else if order.move is :send(:start) {
      History.untouched
    } else {
      History.told_to_stop
    }

  claim @situation.statuses[order.machine].is_seen_off
    == (order.move is not :send(:start) and before.is_seen_off)

  edit status = @situation.statuses[order.machine]
  status = status.after_order(order.move, @closet.machines[order.machine], @situation.now)
  @stop_times[order.machine] = forever
}

// When to decide again, even if nothing is heard before then.
pub fn Controller.next_decision(self) -> Duration {
  now = @situation.now
  var times: List<Duration> = @stop_times.map(time => now + time)
  for status in @situation.statuses {
    times.push(status.retry_at)
    if status.phase is :stopping(end) { times.push(end) }
  }

  var soonest = now + @closet.poll_interval
  for time in times {
    if now < time < soonest { soonest = time }
  }

  soonest
}
