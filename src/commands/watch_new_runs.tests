// What one run of `watch` takes over from the last.
import exec { Script }
import server/scenarios {
  HostProcess, move_clock, power_loss, read_file, remove_file, wait, write_file,
}
import ./closets { machine, write_closet }
import ./scene { commands, log_of, script, set_battery, set_both, start_watch, with_closet }

with scenarios

test "what was stopped comes back, whenever the planner's own computer goes down" {
  with_closet(() => {
    set_both("OB", 7)
    _ = start_watch()
    wait(each(1s, 4s, 7s, 20s))
    power_loss()

    set_both("OL", 100)
    _ = start_watch()
    wait(3m)
    for name in ["web", "build"] { expect commands().count("stop-{name}") == 1 }

    // web needs db and nas, so they're started even if their turn to stop hadn't come.
    for name in ["web", "db", "nas", "build"] { expect commands().count("start-{name}") == 1 }

    expect read_file("state/stopped.json") == `{"stopped":[]}`
  })
}

test "storage that may have lost power while the planner was down is started before its user" {
  with_closet(() => {
    set_battery("left", "OB LB", 9)
    set_battery("right", "OB", 100)
    _ = start_watch()
    wait(10s)
    expect commands() == "stop-web"

    // The planner's own computer is on left, so nobody stops db and nas before right runs out.
    power_loss()
    set_both("OL", 100)
    _ = start_watch()
    wait(3m)
    expect commands() == "stop-web start-nas start-db start-web start-build"
    expect read_file("state/stopped.json") == `{"stopped":[]}`
  })
}

test "a planner that restarts during an outage still stops users before their storage" {
  with_closet(() => {
    set_both("OB LB", 9)
    first = start_watch()
    wait(1s)
    first.signal(:kill)
    wait(1s)
    _ = start_watch()
    wait(30s)
    expect commands() == "stop-web stop-build stop-web stop-build stop-db stop-nas"
  })
}

// Stops nas and printer in an outage that takes the planner's computer down too. Then the power
// returns, but left's poll fails.
fn lose_left_in_an_outage(printer_needs: [Str] = []) {
  write_closet(closets.uneven([
    machine("nas", ["right"], watts: 120, stop_seconds: 30),
    machine("printer", ["left"], watts: 50, stop_seconds: 10, needs: printer_needs),
  ]))

  set_both("OB LB", 9)
  _ = start_watch()
  wait(20s)
  power_loss()
  script("poll-left", Script { code: 1 })
  set_battery("right", "OL", 100)
}

test "a battery that died while the planner was down keeps only its own machine off" {
  with_closet(() => {
    lose_left_in_an_outage()
    watch = start_watch()
    wait(59s)

    // The last run ended in an outage, so left counts as empty.
    expect commands() == "stop-nas stop-printer stop-printer"
    wait(10m)
    expect commands() == "stop-nas stop-printer stop-printer start-nas"
    expect read_file("state/stopped.json") == `{"stopped":["printer"],"saw_outage":true}`
    expect log_of(watch).filter(line => line.contains("unknown"))
      == ["printer: its charge is unknown, so it and its users wait for its battery to answer"]

    set_battery("left", "OL", 100)
    wait(2m)
    expect commands() == "stop-nas stop-printer stop-printer start-nas start-printer"
    expect read_file("state/stopped.json") == `{"stopped":[]}`
  })
}

test "another outage still stops a dead battery's machine before its storage" {
  with_closet(() => {
    lose_left_in_an_outage(printer_needs: ["nas"])

    // As if the last run had seen the power return. Otherwise this one would stop printer at once.
    write_file("state/stopped.json", `{"stopped":["nas","printer"]}`)
    _ = start_watch()
    wait(2m)
    set_battery("right", "OB LB", 9)
    wait(1m)
    set_battery("right", "OL", 100)
    wait(2m)
    expect commands() == "stop-printer stop-nas start-nas stop-printer stop-nas start-nas"
  })
}

test "storage that was never stopped isn't saved as stopped while its charge is unknown" {
  with_closet(() => {
    script("poll-left", Script { code: 1 })
    script("poll-right", Script { code: 1 })
    write_file("state/stopped.json", `{"stopped":["web"]}`)
    _ = start_watch()
    wait(10m)
    expect commands() == ""
    expect read_file("state/stopped.json") == `{"stopped":["web"],"in_doubt":["nas","db","build"]}`
  })
}

test "a machine that was never stopped holds up restarts while its charge is unknown" {
  with_closet(() => {
    lose_left_in_an_outage()
    write_file("state/stopped.json", `{"stopped":["nas"]}`)
    watch = start_watch()
    wait(10m)
    expect commands() == "stop-nas stop-printer"
    expect log_of(watch)
      .has("printer: its charge is unknown, so all restarts wait for its battery to answer")

    set_battery("left", "OL", 100)
    wait(2m)
    expect commands() == "stop-nas stop-printer start-nas start-printer"
  })
}

// An outage that sheds build. Then right fails early, and takes the planner and dns with it.
fn crash_unseen_after_shedding() {
  write_closet(closets.uneven([
    machine("nas", ["right"], watts: 50, stop_seconds: 10),
    machine("dns", ["right"], watts: 50, stop_seconds: 10, importance: :vital),
    machine("build", ["right"], watts: 50, stop_seconds: 10, importance: :minor, needs: ["nas"]),
  ]))

  set_both("OB", 70)
  _ = start_watch()
  wait(10s)
  expect commands() == "stop-build"
  power_loss()
  set_both("OL", 100)
}

test "a machine that crashed while the planner was down comes back, though nothing needs it" {
  with_closet(() => {
    crash_unseen_after_shedding()
    _ = start_watch()
    wait(3m)
    expect commands() == "stop-build start-dns start-nas start-build"
  })
}

test "all come back if the planner went down in an outage, though it had stopped nothing" {
  with_closet(() => {
    set_battery("left", "OB", 100)
    _ = start_watch()
    wait(1s)
    power_loss()

    // The doubt outlasts runs that see only mains power, and that end before the stages begin.
    set_both("OL", 100)
    for _ in 0..each(0, 2) {
      _ = start_watch()
      wait(30s)
      power_loss()
    }

    _ = start_watch()
    wait(3m)
    expect commands() == "start-nas start-db start-web start-build"

    power_loss()
    _ = start_watch()
    wait(3m)
    expect commands() == "start-nas start-db start-web start-build"
  })
}

test "a restart starts nothing if the planner saw no outage, or saw it end" {
  with_closet(() => {
    set_both(each("OL", "OB"), 100)
    _ = start_watch()
    wait(1s)
    set_both("OL", 100)
    wait(5s)
    power_loss()
    _ = start_watch()
    wait(10m)
    expect commands() == ""
  })
}

fn set_boot(id: Str) { write_file("/proc/sys/kernel/random/boot_id", "{id}\n") }

// nas is told to stop at once, and hangs. It has 8 seconds, and the margin is 30.
fn begin_hanging_stop() -> HostProcess {
  write_closet(closets.uneven([machine("nas", ["left"], watts: 120, stop_seconds: 8)]))
  script("stop-nas", Script { steps: [:sleep(24h)] })
  set_boot("first")
  set_both("OB LB", 9)
  start_watch()
}

// Expects these commands just before this long from now, and a force just after.
fn expect_force_in(time: Duration, before: Str) {
  wait(time - 0.1s)
  expect commands() == before
  wait(0.2s)
  expect commands() == "{before} force-nas"
}

test "a restart doesn't give a second grace period, whatever the clock is set to" {
  with_closet(() => {
    first = begin_hanging_stop()
    wait(6s)
    first.signal(each(:term, :kill))
    move_clock(each(0s, 1h, -1h, 1s))
    wait(0.5s)
    _ = start_watch()
    expect_force_in(1.5s, "stop-nas stop-nas")
  })
}

test "several restarts of watch don't give a second grace period" {
  with_closet(() => {
    var watch = begin_hanging_stop()
    for _ in 0..2 {
      wait(2s)
      watch.signal(:kill)
      wait(1s)
      watch = start_watch()
    }

    expect_force_in(2s, "stop-nas stop-nas stop-nas")
  })
}

test "a straggler is forced off at once if its grace period ended within the margin" {
  with_closet(() => {
    first = begin_hanging_stop()
    wait(6s)
    first.signal(:kill)
    wait(each(2.1s, 31.9s))
    _ = start_watch()
    wait(0.1s)
    expect commands() == "stop-nas force-nas"
  })
}

test "a machine gets a new grace period after a longer gap, or a reboot that can't be ruled out" {
  with_closet(() => {
    first = begin_hanging_stop()
    wait(6s)
    first.signal(:kill)
    match each("gap", "reboot", "no boot id", "old state") {
      "gap" => wait(31.1s)
      "reboot" => set_boot("second")
      "no boot id" => remove_file("/proc/sys/kernel/random/boot_id")
      else => write_file("state/stopped.json", `{"stopped":["nas"]}`)
    }

    wait(1s)
    _ = start_watch()
    expect_force_in(8s, "stop-nas stop-nas")
  })
}

test "a straggler isn't forced off by a new run if the power is back" {
  with_closet(() => {
    first = begin_hanging_stop()
    wait(6s)
    first.signal(:kill)
    set_both("OL", 100)
    wait(each(1s, 5s))
    _ = start_watch()
    wait(2m)
    expect commands() == "stop-nas start-nas"
  })
}
