import ./closet { Figure, Percent, Watts }
import ./samples { closet_of, machine }

const storage = 0
const user = 1

// Storage that takes 40 s to stop, and a user that takes 20 s. Both have two supplies.
fn pair() -> Controller {
  Controller(closet_of([
    Machine { ..machine(100, 40s, [0, 1]), name: "storage" },
    Machine { ..machine(100, 20s, [0, 1], needs: [storage]), name: "user" },
  ]))
}

fn mains(percent: Percent) -> Reading { Reading { is_on_mains: true, percent } }

fn battery(percent: Percent) -> Reading { Reading { is_on_mains: false, percent } }

fn Controller.act(edit self) -> List<Order> {
  orders = @decide()
  for order in orders { @begin(order) }
  orders
}

// Gives both batteries' readings at this time, and returns the orders.
fn Controller.at(edit self, now: Duration, left: Reading, right: Reading) -> List<Order> {
  @advance_to(now)
  @hear(0, left)
  @hear(1, right)
  @act()
}

fn Controller.dark_at(edit self, now: Duration) -> List<Order> { @at(now, battery(0), battery(0)) }

fn send(command: Command, to: Size) -> Order { Order { machine: to, move: :send(command) } }

test "storage is told to stop as soon as its user is off" {
  var closet = pair()
  expect closet.dark_at(0s) == [send(:stop, user)]
  expect closet.dark_at(5s) == []
  closet.finish(user, :stop, true)
  expect closet.act() == [send(:stop, storage)]
}

test "a straggler is forced off when its grace period ends, and only then does storage go" {
  var closet = pair()
  _ = closet.dark_at(0s)
  expect closet.dark_at(19.999s) == []
  expect closet.next_decision() == 20s
  expect closet.dark_at(20s) == [send(:stop, storage), send(:force_off, user)]
}

test "commands that fail are sent again, within the same grace period" {
  var closet = pair()
  _ = closet.dark_at(0s)
  closet.finish(user, :stop, false)
  expect closet.dark_at(0.5s) == []
  expect closet.dark_at(1s) == [send(:stop, user)]
  expect closet.dark_at(20s).has(send(:force_off, user))
  closet.finish(user, :force_off, false)
  expect closet.dark_at(21s) == [send(:force_off, user)]
}

test "the controller asks to be woken for a retry" {
  var closet = pair()
  _ = closet.dark_at(0s)
  closet.finish(user, :stop, false)
  _ = closet.dark_at(0.5s)
  expect closet.next_decision() == 1s
}

test "one healthy supply is enough, even if it has no charge" {
  var closet = pair()
  expect closet.at(0s, battery(0), mains(0)) == []
}

test "a straggler isn't forced off once the power is back, and its storage stays on" {
  var closet = pair()
  _ = closet.dark_at(0s)
  expect closet.at(10s, mains(0), battery(0)) == []
  expect closet.at(20s, mains(0), battery(0)) == [Order { machine: user, move: :spare }]

  // It has had its grace period, however much charge the next outage finds.
  expect closet.at(21s, battery(100), battery(100)) == [send(:force_off, user)]
}

// The user is told to stop at once. That fails, and mains is back before it's sent again.
fn spared_user() -> Controller {
  var closet = pair()
  _ = closet.dark_at(0s)
  closet.finish(user, :stop, false)
  expect closet.at(1s, mains(100), mains(100)) == [Order { machine: user, move: :spare }]
  closet
}

test "a shutdown that was given up goes on within the same grace period, even in a new run" {
  var closet = spared_user()
  if each(false, true) { closet = Controller(closet.closet, closet.handover()) }
  expect closet.at(5s, battery(100), battery(100)) == [send(:stop, user)]
  expect closet.at(19.999s, battery(100), battery(100)) == []
  expect closet.at(20s, battery(100), battery(100)) == [send(:force_off, user)]
}

test "a machine gets a new grace period once it has been started, or has come on by itself" {
  var closet = spared_user()
  if each(true, false) {
    closet.situation.statuses[storage] = Status { phase: :running }
    expect closet.on_mains_until(61s, 100) == [send(:start, user)]
  } else {
    for sighting in [Sighting.off, :on] { closet.notice(user, sighting) }
  }

  expect closet.dark_at(62s) == [send(:stop, user)]
  expect closet.dark_at(81.999s) == []
}

test "batteries that only fall silent don't force a spared machine off until it's due" {
  var closet = spared_user()
  closet.advance_to(30s)
  expect closet.act() == []
  closet.advance_to(30s + closet.stop_times[user])
  expect closet.act() == [send(:force_off, user)]
}

test "storage that was spared isn't forced off under a user that has come on since" {
  var closet = pair()
  _ = closet.dark_at(0s)
  closet.finish(user, :stop, true)
  expect closet.act() == [send(:stop, storage)]
  expect closet.at(40s, mains(0), mains(0)) == [Order { machine: storage, move: :spare }]
  closet.notice(user, :on)
  expect closet.dark_at(41s) == [send(:stop, user)]
  closet.finish(user, :stop, true)
  expect closet.act() == [send(:force_off, storage)]
}

test "batteries that fall silent are reckoned down, and the machines are stopped in time" {
  var closet = pair()
  _ = closet.at(0s, mains(10), mains(10))

  // 72,000 J covers the user until 340 s, and the storage for 40 s more.
  closet.advance_to(309s)
  expect closet.act() == []
  closet.advance_to(closet.next_decision())
  expect closet.act() == [send(:stop, user)]
}

test "a level counts for a silent battery only if its last answer showed an outage" {
  var closet = Controller(closet_of([Machine { ..machine(360, 1s, [0]), level: 80 }]))
  was_on_mains = each(true, false)
  _ = closet.at(0s, Reading { is_on_mains: was_on_mains, percent: 81 }, mains(100))
  closet.advance_to(10s)
  expect closet.act() == if was_on_mains { [] } else { [send(:stop, 0)] }
}

// Shows mains power each second until `end`. Expects no orders before then, and returns the last.
fn Controller.on_mains_until(edit self, end: Duration, percent: Percent) -> List<Order> {
  while @situation.now + 1s < end {
    expect @at(@situation.now + 1s, mains(percent), mains(percent)) == []
  }

  @at(end, mains(percent), mains(percent))
}

fn all_off(take closet: Controller) -> Controller {
  _ = closet.dark_at(0s)
  for edit status in closet.situation.statuses {
    status = Status { phase: :off, history: :told_to_stop }
  }

  closet
}

test "nothing restarts until the charge would cover a shutdown, and then storage goes first" {
  // A shutdown could take 200 W for 70 s, which is 3.9% of one battery.
  var closet = all_off(pair())
  expect closet.on_mains_until(100s, 3) == []
  expect closet.on_mains_until(101s, 4) == [send(:start, storage)]
  expect closet.on_mains_until(110s, 4) == []
  closet.finish(storage, :start, true)
  expect closet.act() == [send(:start, user)]
}

test "a flicker begins the wait for steady power again" {
  var closet = all_off(pair())
  expect closet.on_mains_until(50s, 100) == []
  expect closet.at(51s, battery(100), battery(100)) == []
  expect closet.on_mains_until(112s, 100) == [send(:start, storage)]
}

test "a machine that's starting when the power fails again is stopped like any other" {
  var closet = all_off(pair())
  expect closet.on_mains_until(61s, 100) == [send(:start, storage)]
  expect closet.dark_at(62s) == [send(:stop, storage)]
}

test "a machine whose shutdown was given up gets its stopping time again before it's started" {
  var closet = Controller(closet_of([machine(10, 100s, [0])]))
  expect closet.dark_at(0s) == [send(:stop, 0)]
  expect closet.on_mains_until(100s, 100) == [Order { machine: 0, move: :spare }]
  expect closet.on_mains_until(200s, 100) == [send(:start, 0)]
}

test "stages go by importance, and one that fails to start holds up only its users" {
  var closet = all_off(Controller(closet_of([
    machine(10, 1s, [0], importance: :minor),
    machine(10, 1s, [0], needs: [0], importance: :vital),
    machine(10, 1s, [0]),
    machine(10, 1s, [1]),
    machine(10, 1s, [0], importance: :minor),
  ])))

  expect closet.on_mains_until(61s, 100) == [send(:start, 0)]
  closet.finish(0, :start, false)
  expect closet.act() == [send(:start, 2), send(:start, 3)]
  closet.finish(2, :start, true)
  expect closet.act() == []
  closet.finish(3, :start, true)
  expect closet.act() == [send(:start, 4)]
  closet.finish(4, :start, true)
  expect closet.on_mains_until(91s, 100) == [send(:start, 0)]
}

test "a battery that stays dead keeps only the machines that have no other off" {
  var closet = all_off(Controller(closet_of([machine(10, 1s, [0]), machine(10, 1s, [0, 1])])))
  for second in 1..61 { expect closet.at(second * 1s, battery(0), mains(100)) == [] }
  expect closet.at(61s, battery(0), mains(100)) == [send(:start, 1)]
}

test "a machine doesn't restart while one that stayed on is short of charge" {
  var closet = all_off(Controller(closet_of([machine(10, 1s, [0]), machine(10, 1s, [0, 1])])))
  _ = closet.at(0s, mains(0), mains(100))
  closet.situation.statuses[0] = Status { phase: :running }
  for second in 1..100 { expect closet.at(second * 1s, mains(0), mains(100)) == [] }
  expect closet.at(100s, mains(1), mains(100)) == [send(:start, 1)]
}

test "storage that may have lost power before its turn is started before its user" {
  var closet = pair()
  expect closet.dark_at(0s) == [send(:stop, user)]
  _ = closet.at(1s, mains(100), mains(100))
  closet.finish(user, :stop, true)
  expect closet.on_mains_until(61s, 100) == [send(:start, storage)]
}

test "storage that may have had only a silent battery left is started before its user" {
  var closet = pair()
  _ = closet.at(0s, battery(100), battery(100))
  closet.advance_to(3s)
  closet.hear(1, battery(0))
  expect closet.act() == [send(:stop, user)]
  _ = closet.at(4s, mains(100), mains(100))
  closet.finish(user, :stop, true)
  expect closet.on_mains_until(64s, 100) == [send(:start, storage)]
}

// Shows mains power on right each second until `end`, while left is silent, and returns the orders.
fn Controller.without_left_until(edit self, end: Duration) -> List<Order> {
  var orders = List<Order>()
  while @situation.now < end {
    @advance_to(@situation.now + 1s)
    @hear(1, mains(100))
    orders.append(@act())
  }

  orders
}

// The first machine is on left and the second on right, and an earlier run stopped both.
fn restarted(watts_on_left: Watts) -> Controller {
  Controller(closet_of([machine(watts_on_left, 100s, [0]), machine(10, 1s, [1])]), Handover {
    stopped: ["machine"],
  })
}

test "a machine whose battery hasn't answered isn't started, even if it needs no reserve" {
  var closet = restarted(0)
  expect closet.without_left_until(61s) == [send(:start, 1)]
  closet.finish(1, :start, true)
  expect closet.without_left_until(200s) == []
}

test "a left-off machine whose battery hasn't answered holds up nothing, even while it's stopping" {
  var closet = restarted(10)
  closet.advance_to(10s)
  closet.hear(1, battery(100))
  expect closet.act() == [send(:stop, 0)]
  expect closet.without_left_until(71s) == [send(:start, 1)]
  expect closet.without_left_until(110s) == [Order { machine: 0, move: :spare }]
  closet.finish(1, :start, false)
  expect closet.without_left_until(140s) == [send(:start, 1)]
}

test "restarts wait for a left-off machine's charge once its battery has answered" {
  var closet = restarted(10)
  for second in 1..200 { expect closet.at(second * 1s, mains(0), mains(100)) == [] }
  expect closet.at(200s, mains(1), mains(100)) == [send(:start, 0), send(:start, 1)]
}

test "a machine's start may have half worked, so what is_on said before it no longer counts" {
  var closet = restarted(10)
  closet.notice(0, :off)
  closet.situation.statuses[1].retry_at = 101s
  expect closet.on_mains_until(100s, 100) == [send(:start, 0)]
  closet.finish(0, :start, false)
  expect closet.at(101s, mains(0), mains(100)) == []
  closet.notice(0, :off)
  expect closet.act() == [send(:start, 1)]
}

test "a battery that answers for the first time has to show steady power like any other" {
  var closet = restarted(10)
  expect closet.without_left_until(61s) == [send(:start, 1)]
  closet.finish(1, :start, true)
  expect closet.without_left_until(200s) == []
  expect closet.on_mains_until(261s, 100) == [send(:start, 0)]
}

test "a running machine whose charge is unknown holds up restarts, even if it needs no reserve" {
  machines = [Machine { ..machine(0, 1s, [0]), name: "running" }, machine(10, 1s, [1])]
  var closet = Controller(closet_of(machines), Handover { stopped: ["machine"] })
  expect closet.without_left_until(200s) == []
}

// The first machine is storage for the second, and the third stands alone.
fn after(earlier: Handover) -> Controller {
  machines = [
    Machine { ..machine(10, 1s, [0]), name: "nas" },
    Machine { ..machine(10, 1s, [0], needs: [0]), name: "web" },
    Machine { ..machine(10, 1s, [1]), name: "dns" },
  ]

  Controller(closet_of(machines), earlier)
}

test "a machine in doubt counts as never stopped until its start works, and then is done with" {
  var closet = after(Handover { saw_outage: true })
  expect closet.on_mains_until(61s, 100) == [send(:start, 0), send(:start, 2)]
  expect closet.handover() == Handover { in_doubt: ["nas", "web", "dns"] }
  for machine in [0, 2] { closet.finish(machine, :start, true) }
  expect closet.act() == [send(:start, 1)]
  closet.finish(1, :start, false)
  expect closet.handover() == Handover { in_doubt: ["web"] }

  // Its storage may have gone down unseen, so that's started first.
  var next = after(closet.handover())
  expect next.on_mains_until(61s, 100) == [send(:start, 0)]
}

test "a machine in doubt counts as stopped once its batteries are empty, so no run waits for them" {
  var closet = after(Handover { saw_outage: true })
  expect closet.at(0s, battery(0), mains(100)) == [send(:stop, 1)]
  expect closet.handover() == Handover {
    stopped: ["nas", "web"],
    in_doubt: ["dns"],
    saw_outage: true,
    graces: [Grace { machine: "web", ends_at: 1s }],
  }

  var next = after(closet.handover())
  expect next.without_left_until(61s)
    == [send(:stop, 0), send(:force_off, 1), send(:force_off, 0), send(:start, 2)]
}

// An earlier run saw web off, and told nas to stop.
fn inherited(ends_at: Duration) -> Controller {
  after(Handover { stopped: ["nas", "web"], graces: [Grace { machine: "nas", ends_at }] })
}

test "a new run repeats storage's stop once its user is off again, however much charge there is" {
  var closet = inherited(0.9s)
  expect closet.act() == []
  expect closet.at(0.1s, battery(100), mains(100)) == [send(:stop, 1)]
  closet.finish(1, :stop, true)
  expect closet.act() == [send(:stop, 0)]
  expect closet.at(0.899s, battery(100), mains(100)) == []
  expect closet.at(0.9s, battery(100), mains(100)) == [send(:force_off, 0)]
}

test "a grace period outlasts a silent battery only until the margin after its end" {
  var closet = inherited(0.9s)
  expect closet.without_left_until(10s) == []
  if each(true, false) {
    expect closet.at(10.8s, battery(100), mains(100)) == [send(:force_off, 0)]
  } else {
    expect closet.without_left_until(11s) == [Order { machine: 0, move: :spare }]
  }
}

test "a grace period that ended just the margin ago is kept, and no earlier one" {
  expect inherited(-10s).situation.statuses[0].phase == :stopping(-10s)
  expect inherited(-10s - 1us).situation.statuses[0].phase == :in_doubt(none)
}

// One machine draws 360 W from left, which is a watt-hour in ten seconds. Left is listed at 100 Wh.
fn metered(figure: Figure? = none) -> Controller {
  var earlier = Handover {}
  if figure is some(saved) { earlier.figures["left"] = saved }
  Controller(closet_of([machine(360, 1s, [0, 1])]), earlier)
}

// Left gives this reading at once and each second, until just before this many have passed. Right
// is empty.
fn Controller.show(edit self, reading: Reading, seconds: Int = 1) {
  for _ in 0..seconds {
    @hear(0, reading)
    @hear(1, battery(0))
    @advance_to(@situation.now + 1s)
  }
}

fn Controller.figure(self) -> Figure? { @handover().figures.get("left") }

// Begins measuring at 90%.
fn Controller.sag(edit self) {
  @show(battery(100), 7)
  @show(battery(90), 50)
}

test "watch measures from the first drop, at each new low that's ten points below it" {
  var closet = metered()
  closet.sag()
  closet.show(battery(81), 10)
  expect closet.figure() is none
  closet.show(battery(80), 10)
  expect closet.figure() == 60.0 and closet.situation.supplies[0].charge == 172_440_000_000
  closet.show(battery(82), 10)
  closet.show(battery(80), 200)
  expect closet.figure() == 60.0

  // The latest stands, though no more than its watt_hours are counted on.
  closet.show(battery(70))
  expect closet.figure() == 140.0 and closet.closet.batteries[0].capacity() == 100.0
}

test "a discharge can take back its own measurement, but can't raise the figure that it began with" {
  var closet = metered(70.0)
  closet.sag()
  closet.show(battery(80), 80)
  expect closet.figure() == 50.0
  closet.show(battery(70), 200)
  expect closet.figure() == 65.0
  closet.show(battery(60), 1)
  expect closet.figure() == 70.0
  closet.show(battery(30), 1)
  expect closet.figure() == 55.1

  closet.show(mains(100))
  closet.sag()
  closet.show(battery(89), 500)
  closet.show(battery(80))
  expect closet.figure() == 55.1
}

test "a discharge is broken by mains, an empty reading, silence, a restart or feeding nothing" {
  var closet = metered()
  closet.sag()
  interruption = each("brief silence", "mains", "empty", "silence", "restart", "no load")
  match interruption {
    "brief silence" => closet.advance_to(closet.situation.now + 2s - 1us)
    "mains" => closet.show(mains(90))
    "empty" => closet.show(battery(0))
    "silence" => closet.advance_to(closet.situation.now + 2s)
    "restart" => closet = Controller(closet.closet, closet.handover())
    else => {
      closet.finish(0, :stop, true)
      closet.show(battery(90))
      closet.finish(0, :start, true)
    }
  }

  closet.show(battery(80))
  expect closet.figure() == if interruption == "brief silence" { some(51.9) } else { none }
}

test "a measurement counts other_watts, and an exact share of each machine until it's off" {
  var described = closet_of([machine(101, 100s, [0, 1]), machine(500, 1s, [1])])
  described.batteries[0].other_watts = 10
  var closet = Controller(described)
  for second in 0..=301 {
    left = battery(if second == 0 { 100 } else if second < 301 { 99 } else { 89 })
    closet.advance_to(second * 1s)
    closet.hear(0, left)
    closet.hear(1, if second <= 100 { mains(100) } else { battery(0) })
    if second == 151 { closet.begin(send(:stop, 0)) }
    if second == 201 { closet.finish(0, :stop, true) }
  }

  // That's 60.5 W, 111 W and 10 W for 100 seconds each, which is 5.04 Wh.
  expect closet.figure() == 50.4
}

test "a battery that's reckoned empty between its answers is still measured with its load" {
  var closet = metered()
  closet.show(battery(100))
  closet.hear(0, battery(99))
  closet.hear(0, battery(89))
  expect closet.figure() == 0.1
  for _ in 0..100 {
    closet.advance_to(closet.situation.now + 1s)
    expect closet.situation.supplies[0].charge == 0
    closet.advance_to(closet.situation.now + 1s)
    closet.hear(0, battery(89))
  }

  closet.show(battery(79))
  expect closet.figure() == 100.0
}

test "a measurement waits until the battery that shares its load has answered again" {
  var closet = metered()
  for second in 0..=201 {
    left = battery(if second == 0 { 100 } else if second < 201 { 99 } else { 89 })
    _ = closet.at(second * 1s, left, mains(100))
  }

  // Left answered first, so right's answer confirms it for left's next reading.
  expect closet.figure() is none
  closet.advance_to(202s)
  closet.hear(0, battery(79))
  expect closet.figure() == 100.0

  // Right may have died just after that answer.
  for second in 203..300 {
    closet.advance_to(second * 1s)
    closet.hear(0, battery(max(280 - second, 1)))
  }

  expect closet.figure() == 100.0
}

test "a battery that's never measured gets no figure" {
  var described = metered().closet
  described.batteries[0].may_measure = false
  var closet = Controller(described)
  closet.sag()
  closet.show(battery(80))
  expect closet.figure() is none and closet.closet.batteries[0].capacity() == 100.0
}
