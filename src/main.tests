// These tests run the real main on a simulated computer.
import exec { Script }
import server/scenarios {
  CommandResult, HostProcess, move_clock, power_loss, read_file, remove_file, run_command,
  set_disk_fault, wait, write_file,
}
import ./commands/closets { ClosetFile, MachineEntry, battery, machine, slow_nas, write_closet }
import ./commands/rig { Rig }
import ./commands/scene {
  commands, left_needs, log_of, script, set_battery, set_both, start_watch, with_closet,
  write_figure,
}
import ./samples { closet_json }

with scenarios

pub fn with_tool(scene: fn()) {
  scenarios.run(main, autostart: false, files: [("closet.json", closet_json)], scene)
}

test "a missing or mistaken description exits with 2" {
  with_tool(() => {
    expect run_command("check x")
      == CommandResult { exit_code: 2, stderr: "powercut: \"x\": no such file or folder\n" }
    var closet = closets.sample()
    closet.machine("web").needs = ["bd"]
    write_closet(closet, "x")
    expect run_command("check x") == CommandResult {
      exit_code: 2,
      stderr: "powercut: x: web: there's no machine named \"bd\"\n",
    }
  })
}

test "an outage, from the first reading to the last restart" {
  with_closet(() => {
    watch = start_watch()
    wait(12s)
    set_both("OB", 70)
    wait(20s)
    expect commands() == "stop-build"

    set_both("OB LB", 9)
    wait(30s)
    set_both("OL CHRG", 20)
    wait(2m)
    expect commands() == "stop-build stop-web stop-db stop-nas"

    set_both("OL CHRG", 22)
    wait(30s)
    expect log_of(watch) == [
      "left: on mains at 100% (a complete shutdown needs 21%)",
      "right: on mains at 100% (a complete shutdown needs 22%)",
      "left: on battery at 70%",
      "right: on battery at 70%",
      "build: stopping",
      "plan: stop web in 10:19, db in 15:02, nas in 16:02",
      "build: off",
      "plan: stop web in 10:16, db in 15:34, nas in 16:34",
      "web: stopping",
      "web: off",
      "db: stopping",
      "plan: stop nas in 1:00",
      "db: off",
      "nas: stopping",
      "nas: off",
      "left: on mains at 20% (a complete shutdown needs 21%)",
      "right: on mains at 20% (a complete shutdown needs 22%)",
      "some restarts wait for charge: nas on left or right, db on left or right, web on left, "
        + "build on right",
      "nas: starting",
      "nas: running",
      "db: starting",
      "db: running",
      "web: starting",
      "web: running",
      "build: starting",
      "build: running",
    ]
    watch.signal(:term)
    expect watch.wait_for_exit(5s) == 143
  })
}

test "stops run side by side, and one that hangs is forced off before its storage goes" {
  with_closet(() => {
    script("stop-web", Script { steps: [:sleep(24h)], ignores_signals: true })
    set_both("OB LB", 9)
    watch = start_watch()
    wait(19s)
    expect commands() == "stop-web stop-build" and log_of(watch).has("build: off")
    wait(2s)
    expect commands() == "stop-web stop-build stop-db force-web"
    wait(10s)
    expect log_of(watch).has("web: off") and log_of(watch).has("nas: off")
    expect not watch.stdout().contains("failed")
  })
}

test "a force_off that hangs is ended after the margin, and sent again until it works" {
  with_closet(() => {
    for line in ["stop-web", "force-web"] { script(line, Script { steps: [:sleep(24h)] }) }
    set_both("OB LB", 9)
    watch = start_watch()
    wait(54s)
    expect commands() == "stop-web stop-build stop-db force-web stop-nas"

    script("force-web", Script { code: 1 })
    wait(2s)
    expect commands().count("force-web") == 2 and not log_of(watch).has("web: off")

    script("force-web", Script {})
    wait(1m)
    expect commands().count("force-web") == 3 and log_of(watch).has("web: off")
  })
}

test "a start that hangs holds up later stages only for its time limit, and is tried again" {
  with_closet(() => {
    var closet = closets.sample()
    closet.machine("nas").start_seconds = 20
    write_closet(closet)
    write_file("state/stopped.json", `{"stopped":["nas","db","build"]}`)
    script("start-nas", Script { steps: [:sleep(24h)] })
    _ = start_watch()
    wait(79s)
    expect commands() == "start-nas"

    script("start-nas", Script {})
    wait(30s)
    expect commands() == "start-nas start-build"
    wait(2s)
    expect commands() == "start-nas start-build start-nas start-db"
  })
}

test "two machines whose starts keep hanging don't keep a less important one off" {
  with_closet(() => {
    write_closet(closets.uneven([
      machine("db", ["right"], watts: 50, stop_seconds: 10, importance: :vital),
      machine("web", ["right"], watts: 50, stop_seconds: 10),
      machine("build", ["right"], watts: 50, stop_seconds: 10, importance: :minor),
    ]))

    write_file("state/stopped.json", `{"stopped":["db","web","build"]}`)
    for line in ["start-db", "start-web"] { script(line, Script { steps: [:sleep(24h)] }) }
    _ = start_watch()
    wait(12m)
    expect commands().count("start-build") == 1
    expect read_file("state/stopped.json") == `{"stopped":["db","web"]}`
  })
}

test "a poll that hangs holds up nothing, and its battery is no longer trusted" {
  with_closet(() => {
    set_battery("left", "OL", 15)
    watch = start_watch()
    wait(2s)
    script("poll-left", Script { steps: [:sleep(24h)] })

    // 36,000 J lasts 103 s at 350 W, and web needs 50 s of that.
    wait(49s)
    expect commands() == ""
    wait(4s)
    expect commands() == "stop-web"
    expect log_of(watch).count(line => line == "left: no reading (took too long): no output") == 1
  })
}

test "a poll that has never worked is reported, and stops nothing while the power is on" {
  with_closet(() => {
    script("poll-left", Script { code: 1, steps: [:stdout("Error: Unknown UPS\n")] })
    watch = start_watch()
    wait(10m)
    expect commands() == ""
    expect log_of(watch).has("left: no reading (exit code 1): Error: Unknown UPS")
  })
}

test "a log that nobody reads doesn't stop a shutdown" {
  with_closet(() => {
    start_watch().close_output()
    set_both("OB LB", 9)
    wait(30s)
    expect commands() == "stop-web stop-build stop-db stop-nas"
  })
}

test "what was stopped comes back, whenever the planner's own computer goes down" {
  with_closet(() => {
    set_both("OB", 7)
    _ = start_watch()
    wait(each(1s, 4s, 7s, 20s))
    power_loss()

    set_both("OL", 100)
    _ = start_watch()
    wait(3m)
    for name in ["web", "build"] { expect commands().count("stop-{name}") == 1 }

    // web needs db and nas, so they're started even if their turn to stop hadn't come.
    for name in ["web", "db", "nas", "build"] { expect commands().count("start-{name}") == 1 }

    expect read_file("state/stopped.json") == `{"stopped":[]}`
  })
}

test "storage that may have lost power while the planner was down is started before its user" {
  with_closet(() => {
    set_battery("left", "OB LB", 9)
    set_battery("right", "OB", 100)
    _ = start_watch()
    wait(10s)
    expect commands() == "stop-web"

    // The planner's own computer is on left, so nobody stops db and nas before right runs out.
    power_loss()
    set_both("OL", 100)
    _ = start_watch()
    wait(3m)
    expect commands() == "stop-web start-nas start-db start-web start-build"
    expect read_file("state/stopped.json") == `{"stopped":[]}`
  })
}

test "a planner that restarts during an outage still stops users before their storage" {
  with_closet(() => {
    set_both("OB LB", 9)
    first = start_watch()
    wait(1s)
    first.signal(:kill)
    wait(1s)
    _ = start_watch()
    wait(30s)
    expect commands() == "stop-web stop-build stop-web stop-build stop-db stop-nas"
  })
}

const all_stopped = `{"stopped":["nas","db","web","build"],"saw_outage":true}`

test "a full disk doesn't stop a shutdown, and the record catches up" {
  with_closet(() => {
    watch = start_watch()
    wait(1s)
    set_disk_fault(:full)
    set_both("OB LB", 9)
    wait(30s)
    expect commands() == "stop-web stop-build stop-db stop-nas"
    expect log_of(watch).count(line => line.starts_with("can't save")) == 1

    set_disk_fault(:ok)
    wait(10s)
    expect read_file("state/stopped.json") == all_stopped
  })
}

test "a disk that hangs doesn't stop a shutdown either, and the record catches up" {
  with_closet(() => {
    _ = start_watch()
    wait(1s)
    set_disk_fault(:stalled("state"))
    set_both("OB LB", 9)
    wait(30s)
    expect commands() == "stop-web stop-build stop-db stop-nas"

    set_disk_fault(:ok)
    wait(1s)
    expect read_file("state/stopped.json") == all_stopped
  })
}

test "a disk that hangs delays a shutdown only once, however many stops there are" {
  with_closet(() => {
    for name in ["web", "db", "nas", "build"] {
      script("stop-{name}", Script { steps: [:sleep(9s)] })
    }

    watch = start_watch()
    wait(1s)
    set_disk_fault(:stalled("state"))
    set_both("OB LB", 9)

    // The next poll is at 5 s, and then come one wait for the disk and two stops.
    wait(23.5s)
    expect commands() == "stop-web stop-build stop-db stop-nas"
    expect log_of(watch).count(line => line.starts_with("the disk is slow")) == 1
    set_disk_fault(:ok)
  })
}

test "a planner that's stopped while the disk hangs still saves the latest list" {
  with_closet(() => {
    watch = start_watch()
    wait(1s)
    set_disk_fault(:stalled("state"))
    set_both("OB LB", 9)
    wait(30s)
    watch.signal(:term)
    wait(1s)
    set_disk_fault(:ok)
    expect watch.wait_for_exit(2s) == 143
    expect read_file("state/stopped.json") == all_stopped
  })
}

test "a stop waits until a disk that's briefly busy has saved it" {
  with_closet(() => {
    _ = start_watch()
    wait(1s)
    set_disk_fault(:stalled("state"))
    set_both("OB LB", 9)
    wait(4.7s)
    expect commands() == ""
    set_disk_fault(:ok)
    wait(0.2s)
    expect commands().starts_with("stop-web")
    expect read_file("state/stopped.json") is some(saved) and saved.contains("web")
  })
}

test "a second copy refuses to start" {
  with_closet(() => {
    _ = start_watch()
    wait(1s)
    expect run_command("watch closet.json --state state")
      == CommandResult { exit_code: 2, stderr: "powercut: another powercut is using state\n" }
  })
}

test "a damaged record is reported, and not taken for an empty one" {
  with_closet(() => {
    write_file("state/stopped.json", "[")
    result = run_command("watch closet.json --state state")
    expect result.exit_code == 2 and result.stderr.contains("stopped.json is damaged")
  })
}

test "a slow save takes nothing from a grace period" {
  with_closet(() => {
    script("stop-web", Script { steps: [:sleep(19.5s)] })
    _ = start_watch()
    wait(1s)
    set_disk_fault(:slow(2s))
    set_both("OB LB", 9)
    wait(2m)
    expect commands() == "stop-web stop-build stop-db stop-nas"
  })
}

test "a machine that comes on by itself is stopped again before its storage" {
  with_closet(() => {
    var closet = closets.sample()
    closet.machine("web").is_on = "poll-web"
    write_closet(closet)
    script("poll-web", Script { code: 1 })
    set_battery("left", "OB LB", 9)
    watch = start_watch()
    wait(1m)
    expect commands() == "stop-web"

    set_battery("left", "OL", 9)
    script("poll-web", Script {})
    wait(1m)
    expect commands() == "stop-web" and log_of(watch).has("web: has come on by itself")

    script("poll-web", Script { code: 1 })
    set_both("OB LB", 9)
    wait(1m)
    expect commands() == "stop-web stop-web stop-build stop-db stop-nas"
  })
}

test "watch stops a neighbor in time for a machine on a weak battery" {
  with_closet(() => {
    write_closet(closets.nas_and_build())
    script("stop-nas", Script { steps: [:sleep(299s)] })
    set_battery("left", "OB", 40)
    set_battery("right", "OB", 100)
    watch = start_watch()

    // Left delivers 520 W, which is 1% in 6.9 s.
    for step in 1..=22 {
      wait(6.9s)
      set_battery("left", "OB", 40 - step)
    }

    expect commands() == "stop-nas" and log_of(watch).has("plan: stop build in 2:46")
    for step in 23..=25 {
      wait(6.9s)
      set_battery("left", "OB", 40 - step)
    }

    expect commands() == "stop-nas stop-build"
  })
}

// Stops nas and printer in an outage that takes the planner's computer down too. Then the power
// returns, but left's poll fails.
fn lose_left_in_an_outage(printer_needs: [Str] = []) {
  write_closet(closets.uneven([
    machine("nas", ["right"], watts: 120, stop_seconds: 30),
    machine("printer", ["left"], watts: 50, stop_seconds: 10, needs: printer_needs),
  ]))

  set_both("OB LB", 9)
  _ = start_watch()
  wait(20s)
  power_loss()
  script("poll-left", Script { code: 1 })
  set_battery("right", "OL", 100)
}

test "a battery that died while the planner was down keeps only its own machine off" {
  with_closet(() => {
    lose_left_in_an_outage()
    watch = start_watch()
    wait(59s)

    // The last run ended in an outage, so left counts as empty.
    expect commands() == "stop-nas stop-printer stop-printer"
    wait(10m)
    expect commands() == "stop-nas stop-printer stop-printer start-nas"
    expect read_file("state/stopped.json") == `{"stopped":["printer"],"saw_outage":true}`
    expect log_of(watch).filter(line => line.contains("unknown"))
      == ["printer: its charge is unknown, so it and its users wait for its battery to answer"]

    set_battery("left", "OL", 100)
    wait(2m)
    expect commands() == "stop-nas stop-printer stop-printer start-nas start-printer"
    expect read_file("state/stopped.json") == `{"stopped":[]}`
  })
}

test "another outage still stops a dead battery's machine before its storage" {
  with_closet(() => {
    lose_left_in_an_outage(printer_needs: ["nas"])

    // As if the last run had seen the power return. Otherwise this one would stop printer at once.
    write_file("state/stopped.json", `{"stopped":["nas","printer"]}`)
    _ = start_watch()
    wait(2m)
    set_battery("right", "OB LB", 9)
    wait(1m)
    set_battery("right", "OL", 100)
    wait(2m)
    expect commands() == "stop-printer stop-nas start-nas stop-printer stop-nas start-nas"
  })
}

test "storage that was never stopped isn't saved as stopped while its charge is unknown" {
  with_closet(() => {
    script("poll-left", Script { code: 1 })
    script("poll-right", Script { code: 1 })
    write_file("state/stopped.json", `{"stopped":["web"]}`)
    _ = start_watch()
    wait(10m)
    expect commands() == ""
    expect read_file("state/stopped.json") == `{"stopped":["web"],"in_doubt":["nas","db","build"]}`
  })
}

test "a machine that was never stopped holds up restarts while its charge is unknown" {
  with_closet(() => {
    lose_left_in_an_outage()
    write_file("state/stopped.json", `{"stopped":["nas"]}`)
    watch = start_watch()
    wait(10m)
    expect commands() == "stop-nas stop-printer"
    expect log_of(watch)
      .has("printer: its charge is unknown, so all restarts wait for its battery to answer")

    set_battery("left", "OL", 100)
    wait(2m)
    expect commands() == "stop-nas stop-printer start-nas start-printer"
  })
}

test "watch stops a machine for the planner's sake, and waits for its charge to start it" {
  with_closet(() => {
    write_closet(closets.planner_on_left([slow_nas()]))
    set_battery("left", "OB", 7)
    set_battery("right", "OB", 100)
    _ = start_watch()
    wait(10s)
    expect commands() == "stop-nas"

    // The planner needs 30 W for 330 s, which is 2.75% of left.
    set_battery("right", "OL", 100)
    for (status, percent) in [("OB", 100), ("OL", 7)] {
      set_battery("left", status, percent)
      wait(10m)
      expect commands() == "stop-nas"
    }

    set_battery("left", "OL", 8)
    wait(10s)
    expect commands() == "stop-nas start-nas"
  })
}

// An outage that sheds build. Then right fails early, and takes the planner and dns with it.
fn crash_unseen_after_shedding() {
  write_closet(closets.uneven([
    machine("nas", ["right"], watts: 50, stop_seconds: 10),
    machine("dns", ["right"], watts: 50, stop_seconds: 10, importance: :vital),
    machine("build", ["right"], watts: 50, stop_seconds: 10, importance: :minor, needs: ["nas"]),
  ]))

  set_both("OB", 70)
  _ = start_watch()
  wait(10s)
  expect commands() == "stop-build"
  power_loss()
  set_both("OL", 100)
}

test "a machine that crashed while the planner was down comes back, though nothing needs it" {
  with_closet(() => {
    crash_unseen_after_shedding()
    _ = start_watch()
    wait(3m)
    expect commands() == "stop-build start-dns start-nas start-build"
  })
}

test "all come back if the planner went down in an outage, though it had stopped nothing" {
  with_closet(() => {
    set_battery("left", "OB", 100)
    _ = start_watch()
    wait(1s)
    power_loss()

    // The doubt outlasts runs that see only mains power, and that end before the stages begin.
    set_both("OL", 100)
    for _ in 0..each(0, 2) {
      _ = start_watch()
      wait(30s)
      power_loss()
    }

    _ = start_watch()
    wait(3m)
    expect commands() == "start-nas start-db start-web start-build"

    power_loss()
    _ = start_watch()
    wait(3m)
    expect commands() == "start-nas start-db start-web start-build"
  })
}

test "a restart starts nothing if the planner saw no outage, or saw it end" {
  with_closet(() => {
    set_both(each("OL", "OB"), 100)
    _ = start_watch()
    wait(1s)
    set_both("OL", 100)
    wait(5s)
    power_loss()
    _ = start_watch()
    wait(10m)
    expect commands() == ""
  })
}

fn set_boot(id: Str) { write_file("/proc/sys/kernel/random/boot_id", "{id}\n") }

// nas is told to stop at once, and hangs. It has 8 seconds, and the margin is 30.
fn begin_hanging_stop() -> HostProcess {
  write_closet(closets.uneven([machine("nas", ["left"], watts: 120, stop_seconds: 8)]))
  script("stop-nas", Script { steps: [:sleep(24h)] })
  set_boot("first")
  set_both("OB LB", 9)
  start_watch()
}

// Expects these commands just before this long from now, and a force just after.
fn expect_force_in(time: Duration, before: Str) {
  wait(time - 0.1s)
  expect commands() == before
  wait(0.2s)
  expect commands() == "{before} force-nas"
}

test "a restart doesn't give a second grace period, whatever the clock is set to" {
  with_closet(() => {
    first = begin_hanging_stop()
    wait(6s)
    first.signal(each(:term, :kill))
    move_clock(each(0s, 1h, -1h, 1s))
    wait(0.5s)
    _ = start_watch()
    expect_force_in(1.5s, "stop-nas stop-nas")
  })
}

test "nor do several restarts" {
  with_closet(() => {
    var watch = begin_hanging_stop()
    for _ in 0..2 {
      wait(2s)
      watch.signal(:kill)
      wait(1s)
      watch = start_watch()
    }

    expect_force_in(2s, "stop-nas stop-nas stop-nas")
  })
}

test "a straggler is forced off at once if its grace period ended within the margin" {
  with_closet(() => {
    first = begin_hanging_stop()
    wait(6s)
    first.signal(:kill)
    wait(each(2.1s, 31.9s))
    _ = start_watch()
    wait(0.1s)
    expect commands() == "stop-nas force-nas"
  })
}

test "a machine gets a new grace period after a longer gap, or a reboot that can't be ruled out" {
  with_closet(() => {
    first = begin_hanging_stop()
    wait(6s)
    first.signal(:kill)
    match each("gap", "reboot", "no boot id", "old state") {
      "gap" => wait(31.1s)
      "reboot" => set_boot("second")
      "no boot id" => remove_file("/proc/sys/kernel/random/boot_id")
      else => write_file("state/stopped.json", `{"stopped":["nas"]}`)
    }

    wait(1s)
    _ = start_watch()
    expect_force_in(8s, "stop-nas stop-nas")
  })
}

test "a straggler isn't forced off by a new run if the power is back" {
  with_closet(() => {
    first = begin_hanging_stop()
    wait(6s)
    first.signal(:kill)
    set_both("OL", 100)
    wait(each(1s, 5s))
    _ = start_watch()
    wait(2m)
    expect commands() == "stop-nas start-nas"
  })
}

fn nas_and_printer() -> ClosetFile {
  printer = machine("printer", ["left"], watts: 50, stop_seconds: 10)
  closets.uneven([
    machine("nas", ["right"], watts: 120, stop_seconds: 30),
    MachineEntry { ..printer, is_on: "poll-printer" },
  ])
}

// An earlier run stopped these machines. Now left is on mains, but never charges.
fn watch_worn_left(stopped: Str, is_on: Script) -> HostProcess {
  write_closet(nas_and_printer())
  write_file("state/stopped.json", "\{\"stopped\": {stopped}}")
  set_battery("left", "OL RB", 0)
  script("poll-printer", is_on)
  start_watch()
}

test "a worn battery keeps off just its own machine, if is_on says that it's off" {
  with_closet(() => {
    _ = watch_worn_left(`["nas", "printer"]`, Script { code: 1 })
    wait(10m)
    expect commands() == "start-nas"

    // It's still in doubt, so another outage stops it, and it starts only with its own reserve.
    set_battery("left", "OB LB", 0)
    wait(1m)
    set_battery("left", "OL", 100)
    wait(2m)
    expect commands() == "start-nas stop-printer start-printer"
  })
}

test "with any other answer the reserve still wins, and only the latest answer counts" {
  with_closet(() => {
    _ = watch_worn_left(`["nas", "printer"]`, Script { code: 1 })
    wait(30s)
    script(
      "poll-printer",
      each(Script {}, Script { code: 2 }, Script { code: 1, steps: [:sleep(24h)] }),
    )
    wait(10m)
    expect commands() == ""

    script("poll-printer", Script { code: 1 })
    wait(21s)
    expect commands() == "start-nas"
  })
}

test "a machine that was never told to stop holds up restarts, whatever is_on says" {
  with_closet(() => {
    _ = watch_worn_left(`["nas"]`, Script { code: 1 })
    wait(10m)
    expect commands() == ""
  })
}

test "one that this run told to stop holds up nothing once it's off, though its stop hangs" {
  with_closet(() => {
    var closet = nas_and_printer()
    closet.machine("printer").stop_seconds = 600
    write_closet(closet)
    script("stop-printer", Script { steps: [:sleep(24h)] })
    script("poll-printer", Script {})
    set_both("OB LB", 9)
    _ = start_watch()
    wait(10s)
    set_battery("left", "OL RB", 0)
    set_battery("right", "OL", 100)
    wait(2m)
    expect commands() == "stop-nas stop-printer"

    script("poll-printer", Script { code: 1 })
    wait(6s)
    expect commands() == "stop-nas stop-printer start-nas"
  })
}

test "an is_on that was asked before a stop finished doesn't pass for the machine coming back" {
  with_closet(() => {
    write_closet(nas_and_printer())
    script("stop-printer", Script { steps: [:sleep(7s)] })
    script("poll-printer", Script { steps: [:sleep(8s)] })
    set_both("OB LB", 9)
    watch = start_watch()
    wait(6s)
    script("poll-printer", Script { code: 1 })
    wait(1m)
    expect commands() == "stop-nas stop-printer" and not watch.stdout().contains("by itself")
  })
}

fn waits_in(watch: HostProcess) -> List<Text> {
  log_of(watch).filter(line => line.contains("wait for charge"))
}

test "the log says once whose charge the restarts wait for, and again for the next wait" {
  with_closet(() => {
    watch = watch_worn_left(`["nas", "printer"]`, Script { code: 2 })
    wait(10m)
    expect waits_in(watch) == ["all restarts wait for charge: printer on left"]

    // Now only printer's own start waits, as it did all along.
    script("poll-printer", Script { code: 1 })
    wait(10m)
    expect commands() == "start-nas" and waits_in(watch).size == 1

    set_both("OB LB", 0)
    wait(10m)
    expect waits_in(watch).size == 1
    set_both("OL", 0)
    wait(10m)
    expect waits_in(watch)[1..] == ["some restarts wait for charge: nas on right, printer on left"]

    script("poll-printer", Script {})
    wait(10m)
    expect waits_in(watch)[2..] == ["all restarts wait for charge: printer on left"]
  })
}

test "the log names the planner if it's short, whatever its battery says" {
  with_closet(() => {
    write_closet(closets.planner_on_left([slow_nas()]))
    write_file("state/stopped.json", `{"stopped":["nas"]}`)
    match each("worn", "dead", "silent") {
      "worn" => set_battery("left", "OL RB", 0)
      "dead" => set_battery("left", "OFF", 0)
      else => script("poll-left", Script { code: 1 })
    }

    watch = start_watch()
    wait(10m)
    expect commands() == ""
    expect waits_in(watch) == ["all restarts wait for charge: the planner on left"]
  })
}

test "the log names no wait for a battery that only has to settle" {
  with_closet(() => {
    watch = watch_worn_left(`["nas", "printer"]`, Script { code: 2 })
    set_battery("left", "OB", 100)
    wait(30s)
    set_battery("left", "OL", 100)
    wait(10m)
    expect commands() == "start-nas start-printer" and waits_in(watch) == []
  })
}

test "nor does it if no machine is owed a start" {
  with_closet(() => {
    watch = watch_worn_left("[]", Script { code: 2 })
    wait(10m)
    expect commands() == "" and waits_in(watch) == []
  })
}

test "a restart waits for the reserve by the saved figure, which check can read meanwhile" {
  with_closet(() => {
    write_closet(closets.worn())
    write_figure("200.0", stopped: `["nas"]`)
    set_battery("left", "OL", 16)
    watch = start_watch()
    wait(10m)
    expect commands() == "" and left_needs() == "17% (measured at 200.0 Wh)"
    expect log_of(watch).has("left: on mains at 16% (a complete shutdown needs 17%)")

    set_battery("left", "OL", 17)
    wait(20s)
    expect commands() == "start-nas start-build"
    expect read_file("state/stopped.json") == `{"stopped":[],"figures":{"left":200.0}}`
  })
}

test "a silent battery is reckoned by its saved figure" {
  with_closet(() => {
    write_closet(closets.worn())
    write_figure("200.0")
    _ = start_watch()
    wait(1s)
    script("poll-left", Script { code: 1 })

    // With 200 Wh, the plan has build go at 59:00.
    wait(58m + 58s)
    expect commands() == ""
    wait(2s)
    expect commands() == "stop-build"
  })
}

test "watch keeps the figures that it has no use for" {
  with_closet(() => {
    write_closet(closets.worn(measure: false))
    figures = `"figures":{"left":1.0,"gone":55.5}}`
    write_file("state/stopped.json", `{"stopped":["nas"],` + figures)
    _ = start_watch()
    wait(10m)
    expect commands() == "start-nas start-build"
    expect read_file("state/stopped.json") == `{"stopped":[],` + figures
  })
}

// Left really holds 200 Wh, so at 180 W its gauge falls a point in 40 seconds.
fn drain_left(from: Int, to: Int) {
  for percent in reverse to..=from {
    set_battery("left", "OB", percent)
    wait(40s)
  }
}

test "watch measures a worn battery, and stops its machines in time even if it restarts" {
  with_closet(() => {
    write_closet(closets.worn())
    _ = start_watch()
    wait(2s)
    drain_left(100, 89)
    expect left_needs() == "17% (measured at 200.0 Wh)"

    if each(false, true) {
      power_loss()
      _ = start_watch()
    }

    // Above the 5 points that count as empty, stopping both takes 6.5, and nas alone takes 5.5.
    drain_left(88, 13)
    expect commands() == ""
    drain_left(12, 11)
    expect commands() == "stop-build"
    drain_left(10, 10)
    expect commands() == "stop-build stop-nas"
  })
}

fn figures_in(watch: HostProcess) -> List<Text> {
  log_of(watch).filter(line => line.contains("measured"))
}

test "the log gives a figure when a discharge first lowers it, and however that discharge ends" {
  with_closet(() => {
    write_closet(closets.worn())
    watch = start_watch()
    wait(2s)
    drain_left(100, 89)
    wait(200s)
    drain_left(88, 79)
    first = "left: measured at 200.0 Wh so far (a complete shutdown needs 17%)"
    expect figures_in(watch) == [first]

    match each("mains", "empty", "silence", "signal") {
      "mains" => set_battery("left", "OL", 79)
      "empty" => set_battery("left", "OB", 5)
      "silence" => script("poll-left", Script { code: 1 })
      else => watch.signal(:term)
    }

    wait(20s)
    expect figures_in(watch) == [
      first,
      "left: measured at 250.0 Wh now that its discharge has ended (a complete shutdown needs 15%)",
    ]
    expect left_needs() == "15% (measured at 250.0 Wh)"
  })
}

test "a measurement that lowers nothing is saved, but not logged" {
  with_closet(() => {
    if each(true, false) {
      write_closet(closets.worn(watt_hours: 200))
    } else {
      write_closet(closets.worn())
      write_figure("200.0")
    }

    watch = start_watch()
    wait(2s)
    drain_left(100, 80)
    set_battery("left", "OL", 80)
    wait(20s)
    expect figures_in(watch) == [] and left_needs() == "17% (measured at 200.0 Wh)"
  })
}

test "a disk that hangs as a figure is saved holds up nothing, and the figure catches up" {
  with_closet(() => {
    write_closet(closets.worn())
    watch = start_watch()
    wait(2s)
    drain_left(100, 90)
    set_disk_fault(:stalled("state"))
    drain_left(89, 89)
    expect figures_in(watch).size == 1 and not watch.stdout().contains("the disk is slow")
    drain_left(88, 10)
    expect commands() == "stop-build stop-nas"

    set_disk_fault(:ok)
    wait(1s)
    expect read_file("state/stopped.json") is some(saved)
      and saved.starts_with(`{"stopped":["nas","build"],"saw_outage":true,"figures":{"left":199.`)
  })
}

test "watch stops a machine at its level, forces it off, and starts it while still below that level" {
  with_closet(() => {
    write_closet(closets.build_with_level(95))
    script("stop-build", Script { steps: [:sleep(24h)] })
    watch = start_watch()

    // Left delivers 500 W, which is 1% in 7.2 s.
    for percent in reverse 96..=100 {
      set_battery("left", "OB", percent)
      set_battery("right", "OB", 100)
      wait(7.2s)
    }

    expect commands() == ""
      and log_of(watch).any(line => line.starts_with("plan: stop build in 0:"))
    set_battery("left", "OB", 95)
    wait(5s)
    expect commands() == "stop-build"
    wait(18s)
    expect commands() == "stop-build"
    wait(2s)
    expect commands() == "stop-build force-build"

    set_both("OL CHRG", 88)
    wait(2m)
    expect commands() == "stop-build force-build start-build"
    expect read_file("state/stopped.json") == `{"stopped":[]}`
  })
}

test "watch keeps a machine on below its level while its other battery is on mains" {
  with_closet(() => {
    write_closet(closets.build_with_level(95))
    set_battery("left", "OB", 90)
    watch = start_watch()
    wait(1m)
    expect commands() == "" and not watch.stdout().contains("build in")

    set_battery("right", "OB", 100)
    wait(6s)
    expect commands() == "stop-build"

    // It comes back on right alone, and stays, though left is down to every level.
    set_battery("right", "OL", 100)
    set_battery("left", "OB LB", 9)
    wait(5m)
    expect commands() == "stop-build stop-nas start-build"
  })
}

// At ten times the usual speed, app and nas draw 400 W from these batteries of 5 Wh. Mains fails
// after a second.
fn small_outage(batteries: [Str]) -> (Rig, HostProcess) {
  write_closet(ClosetFile {
    poll_seconds: 0.5,
    margin_seconds: 3,
    batteries: batteries.map(name => battery(name, 5)),
    machines: [
      machine("nas", batteries, watts: 100, stop_seconds: 9, importance: :vital),
      machine("app", batteries, watts: 300, stop_seconds: 12, importance: :vital, needs: ["nas"]),
    ],
  })

  var rig = Rig()
  watch = start_watch()
  rig.run_until(1s)
  rig.has_mains = rig.has_mains.map(_ => false)
  (rig, watch)
}

// Left cuts out and falls silent, a second into the outage.
fn outage_without_left() -> Rig {
  var rig = small_outage(["left", "right"]).0
  rig.run_until(2s)
  rig.joules[0] = 0.0
  rig.is_silent[0] = true
  rig.run_until(60s)
  rig
}

test "machines whose other battery fails silently are off before the one that answers is empty" {
  with_closet(() => {
    rig = outage_without_left()
    expect rig.crashed == [] and commands() == "stop-app stop-nas"
  })
}

test "the battery that answers isn't measured by a load that the silent one may not share" {
  with_closet(() => {
    _ = outage_without_left()
    expect not run_command("check closet.json --state state").stdout.contains("measured")
  })
}

// Mains returns for a while, and app never obeys its stop, which is first sent at 26.4 s.
fn flicker(stop: Script, from: Duration, to: Duration) -> Rig {
  var rig = small_outage(["ups"]).0
  script("stop-app", stop)
  rig.ignore_stops = ["app"]
  rig.run_until(from)
  rig.has_mains = [true]
  rig.run_until(to)
  expect not commands().contains("force")
  rig.has_mains = [false]
  rig.run_until(60s)
  rig
}

test "a flicker of mains doesn't give a stop that hangs a second grace period" {
  with_closet(() => {
    expect flicker(Script { steps: [:sleep(24h)] }, 37.7s, 38.7s).crashed == []
    expect commands() == "stop-app force-app stop-nas"
  })
}

test "nor one that keeps failing" {
  with_closet(() => {
    rig = flicker(Script { code: 255 }, 35.5s, 36.7s)
    expect rig.crashed == [] and commands().ends_with("stop-app force-app stop-nas")
  })
}

test "nas is off in time though mains returns to just right, and keeps build on" {
  with_closet(() => {
    is_shed = each(true, false)
    var closet = if is_shed { closets.shed_build(120) } else { closets.build_with_level(30) }

    // A coarse measurement would move the stop by a few seconds more.
    for edit entry in closet.batteries { entry.measure = false }
    write_closet(closet)
    var rig = Rig()
    rig.has_mains = [false, false]
    rig.show_batteries()
    _ = start_watch()
    rig.run_until(6m + 30s)
    rig.has_mains = [false, true]
    rig.run_until(15m)
    expect rig.crashed == [] and commands() == "stop-nas"

    // A gauge that's rounded down makes it up to a point early.
    due = if is_shed { 4m + 37s } else { 5m + 54s }
    expect rig.told_at.get("nas") is some(time) and due - 8s <= time <= due + 1s
  })
}

test "a run that begins in an outage stops the machines of a battery that stays silent" {
  with_closet(() => {
    (begun, first) = small_outage(["ups"])
    var rig = begun, watch = first
    rig.run_until(6s)
    rig.is_silent = [true]

    // A second restart mustn't forget the outage, though the run between heard nothing of it.
    restarts: List<Duration> = if each(false, true) { [8s, 9s] } else { [9s] }
    for time in restarts {
      rig.run_until(time)
      watch.signal(:term)
      expect watch.wait_for_exit(1s) == 143
      watch = start_watch()
    }

    rig.run_until(10.4s)
    expect commands() == ""
    rig.run_until(11s)
    expect commands() == "stop-app"
    rig.run_until(60s)
    expect rig.crashed == [] and commands() == "stop-app stop-nas"
  })
}

test "two failed polls don't bring a battery that's on mains down to a machine's level" {
  with_closet(() => {
    write_closet(closets.uneven([
      machine("nas", ["left"], watts: 100, stop_seconds: 30, level: 80),
    ]))

    set_battery("left", "OL", 50)
    _ = start_watch()
    wait(1s)
    script("poll-left", Script { code: 1 })
    wait(10s)

    // Left's next answer takes a moment, and right's comes first.
    for (name, delay) in [("left", 1s), ("right", 0.5s)] {
      script("poll-{name}", Script {
        steps: [:sleep(delay), :stdout("ups.status: OL\nbattery.charge: 50\n")],
      })
    }

    wait(10m)
    expect commands() == ""
  })
}

test "nor does watch, though a reading that's rounded down makes nas look short" {
  with_closet(() => {
    write_closet(closets.planner_and_dns())
    var rig = Rig()
    rig.joules[0] = F64(20 * 3600 + 900 * each(0..4))
    rig.has_mains = [false, false]
    rig.show_batteries()
    _ = start_watch()
    rig.run_until(9m + 50s)
    expect commands() == "stop-nas stop-build"
    while rig.joules[0] > 0.0 { rig.run_until(rig.now + 1s) }
    expect rig.off.size == 3 and rig.crashed == []
  })
}
