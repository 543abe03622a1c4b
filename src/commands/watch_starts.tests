// How `watch` brings machines back, and what it waits for.
import exec { Script }
import server/scenarios { HostProcess, read_file, wait, write_file }
import ./closets { ClosetFile, MachineEntry, machine, slow_nas, write_closet }
import ./scene { commands, log_of, script, set_battery, set_both, start_watch, with_closet }

with scenarios

test "a start that hangs holds up later stages only for its time limit, and is tried again" {
  with_closet(() => {
    var closet = closets.sample()
    closet.machine("nas").start_seconds = 20
    write_closet(closet)
    write_file("state/stopped.json", `{"stopped":["nas","db","build"]}`)
    script("start-nas", Script { steps: [:sleep(24h)] })
    _ = start_watch()
    wait(79s)
    expect commands() == "start-nas"

    script("start-nas", Script {})
    wait(30s)
    expect commands() == "start-nas start-build"
    wait(2s)
    expect commands() == "start-nas start-build start-nas start-db"
  })
}

test "two machines whose starts keep hanging don't keep a less important one off" {
  with_closet(() => {
    write_closet(closets.uneven([
      machine("db", ["right"], watts: 50, stop_seconds: 10, importance: :vital),
      machine("web", ["right"], watts: 50, stop_seconds: 10),
      machine("build", ["right"], watts: 50, stop_seconds: 10, importance: :minor),
    ]))

    write_file("state/stopped.json", `{"stopped":["db","web","build"]}`)
    for line in ["start-db", "start-web"] { script(line, Script { steps: [:sleep(24h)] }) }
    _ = start_watch()
    wait(12m)
    expect commands().count("start-build") == 1
    expect read_file("state/stopped.json") == `{"stopped":["db","web"]}`
  })
}

fn nas_and_printer() -> ClosetFile {
  printer = machine("printer", ["left"], watts: 50, stop_seconds: 10)
  closets.uneven([
    machine("nas", ["right"], watts: 120, stop_seconds: 30),
    MachineEntry { ..printer, is_on: "poll-printer" },
  ])
}

// An earlier run stopped these machines. Now left is on mains, but never charges.
fn watch_worn_left(stopped: Str, is_on: Script) -> HostProcess {
  write_closet(nas_and_printer())
  write_file("state/stopped.json", "\{\"stopped\": {stopped}}")
  set_battery("left", "OL RB", 0)
  script("poll-printer", is_on)
  start_watch()
}

test "a worn battery keeps off just its own machine, if is_on says that it's off" {
  with_closet(() => {
    _ = watch_worn_left(`["nas", "printer"]`, Script { code: 1 })
    wait(10m)
    expect commands() == "start-nas"

    // It's still in doubt, so another outage stops it, and it starts only with its own reserve.
    set_battery("left", "OB LB", 0)
    wait(1m)
    set_battery("left", "OL", 100)
    wait(2m)
    expect commands() == "start-nas stop-printer start-printer"
  })
}

test "a worn battery holds up restarts unless its machine's latest is_on exited with 1" {
  with_closet(() => {
    _ = watch_worn_left(`["nas", "printer"]`, Script { code: 1 })
    wait(30s)
    script(
      "poll-printer",
      each(Script {}, Script { code: 2 }, Script { code: 1, steps: [:sleep(24h)] }),
    )
    wait(10m)
    expect commands() == ""

    script("poll-printer", Script { code: 1 })
    wait(21s)
    expect commands() == "start-nas"
  })
}

test "a machine that was never told to stop holds up restarts, whatever is_on says" {
  with_closet(() => {
    _ = watch_worn_left(`["nas"]`, Script { code: 1 })
    wait(10m)
    expect commands() == ""
  })
}

test "a machine whose stop hangs holds up no restart once is_on says that it's off" {
  with_closet(() => {
    var closet = nas_and_printer()
    closet.machine("printer").stop_seconds = 600
    write_closet(closet)
    script("stop-printer", Script { steps: [:sleep(24h)] })
    script("poll-printer", Script {})
    set_both("OB LB", 9)
    _ = start_watch()
    wait(10s)
    set_battery("left", "OL RB", 0)
    set_battery("right", "OL", 100)
    wait(2m)
    expect commands() == "stop-nas stop-printer"

    script("poll-printer", Script { code: 1 })
    wait(6s)
    expect commands() == "stop-nas stop-printer start-nas"
  })
}

test "an is_on that was asked before a stop finished doesn't pass for the machine coming back" {
  with_closet(() => {
    write_closet(nas_and_printer())
    script("stop-printer", Script { steps: [:sleep(7s)] })
    script("poll-printer", Script { steps: [:sleep(8s)] })
    set_both("OB LB", 9)
    watch = start_watch()
    wait(6s)
    script("poll-printer", Script { code: 1 })
    wait(1m)
    expect commands() == "stop-nas stop-printer" and not watch.stdout().contains("by itself")
  })
}

fn waits_in(watch: HostProcess) -> List<Text> {
  log_of(watch).filter(line => line.contains("wait for charge"))
}

test "the log says once whose charge the restarts wait for, and again for the next wait" {
  with_closet(() => {
    watch = watch_worn_left(`["nas", "printer"]`, Script { code: 2 })
    wait(10m)
    expect waits_in(watch) == ["all restarts wait for charge: printer on left"]

    // Now only printer's own start waits, as it did all along.
    script("poll-printer", Script { code: 1 })
    wait(10m)
    expect commands() == "start-nas" and waits_in(watch).size == 1

    set_both("OB LB", 0)
    wait(10m)
    expect waits_in(watch).size == 1
    set_both("OL", 0)
    wait(10m)
    expect waits_in(watch)[1..] == ["some restarts wait for charge: nas on right, printer on left"]

    script("poll-printer", Script {})
    wait(10m)
    expect waits_in(watch)[2..] == ["all restarts wait for charge: printer on left"]
  })
}

test "the log names the planner if it's short, whatever its battery says" {
  with_closet(() => {
    write_closet(closets.planner_on_left([slow_nas()]))
    write_file("state/stopped.json", `{"stopped":["nas"]}`)
    match each("worn", "dead", "silent") {
      "worn" => set_battery("left", "OL RB", 0)
      "dead" => set_battery("left", "OFF", 0)
      else => script("poll-left", Script { code: 1 })
    }

    watch = start_watch()
    wait(10m)
    expect commands() == ""
    expect waits_in(watch) == ["all restarts wait for charge: the planner on left"]
  })
}

test "the log names no wait for a battery that only has to settle" {
  with_closet(() => {
    watch = watch_worn_left(`["nas", "printer"]`, Script { code: 2 })
    set_battery("left", "OB", 100)
    wait(30s)
    set_battery("left", "OL", 100)
    wait(10m)
    expect commands() == "start-nas start-printer" and waits_in(watch) == []
  })
}

test "the log names no wait for charge if no machine is owed a start" {
  with_closet(() => {
    watch = watch_worn_left("[]", Script { code: 2 })
    wait(10m)
    expect commands() == "" and waits_in(watch) == []
  })
}
