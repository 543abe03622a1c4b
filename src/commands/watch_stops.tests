// How `watch` polls the batteries and stops machines.
import exec { Script }
import server/scenarios { read_file, wait }
import ./closets { machine, slow_nas, write_closet }
import ./scene { commands, log_of, script, set_battery, set_both, start_watch, with_closet }

with scenarios

test "an outage, from the first reading to the last restart" {
  with_closet(() => {
    watch = start_watch()
    wait(12s)
    set_both("OB", 70)
    wait(20s)
    expect commands() == "stop-build"

    set_both("OB LB", 9)
    wait(30s)
    set_both("OL CHRG", 20)
    wait(2m)
    expect commands() == "stop-build stop-web stop-db stop-nas"

    set_both("OL CHRG", 22)
    wait(30s)
    expect log_of(watch) == [
      "left: on mains at 100% (a complete shutdown needs 21%)",
      "right: on mains at 100% (a complete shutdown needs 22%)",
      "left: on battery at 70%",
      "right: on battery at 70%",
      "build: stopping",
      "plan: stop web in 10:19, db in 15:02, nas in 16:02",
      "build: off",
      "plan: stop web in 10:16, db in 15:34, nas in 16:34",
      "web: stopping",
      "web: off",
      "db: stopping",
      "plan: stop nas in 1:00",
      "db: off",
      "nas: stopping",
      "nas: off",
      "left: on mains at 20% (a complete shutdown needs 21%)",
      "right: on mains at 20% (a complete shutdown needs 22%)",
      "some restarts wait for charge: nas on left or right, db on left or right, web on left, "
        + "build on right",
      "nas: starting",
      "nas: running",
      "db: starting",
      "db: running",
      "web: starting",
      "web: running",
      "build: starting",
      "build: running",
    ]
    watch.signal(:term)
    expect watch.wait_for_exit(5s) == 143
  })
}

test "stops run side by side, and one that hangs is forced off before its storage goes" {
  with_closet(() => {
    script("stop-web", Script { steps: [:sleep(24h)], ignores_signals: true })
    set_both("OB LB", 9)
    watch = start_watch()
    wait(19s)
    expect commands() == "stop-web stop-build" and log_of(watch).has("build: off")
    wait(2s)
    expect commands() == "stop-web stop-build stop-db force-web"
    wait(10s)
    expect log_of(watch).has("web: off") and log_of(watch).has("nas: off")
    expect not watch.stdout().contains("failed")
  })
}

test "a force_off that hangs is ended after the margin, and sent again until it works" {
  with_closet(() => {
    for line in ["stop-web", "force-web"] { script(line, Script { steps: [:sleep(24h)] }) }
    set_both("OB LB", 9)
    watch = start_watch()
    wait(54s)
    expect commands() == "stop-web stop-build stop-db force-web stop-nas"

    script("force-web", Script { code: 1 })
    wait(2s)
    expect commands().count("force-web") == 2 and not log_of(watch).has("web: off")

    script("force-web", Script {})
    wait(1m)
    expect commands().count("force-web") == 3 and log_of(watch).has("web: off")
  })
}

test "a poll that hangs holds up nothing, and its battery is no longer trusted" {
  with_closet(() => {
    set_battery("left", "OL", 15)
    watch = start_watch()
    wait(2s)
    script("poll-left", Script { steps: [:sleep(24h)] })

    // 36,000 J lasts 103 s at 350 W, and web needs 50 s of that.
    wait(49s)
    expect commands() == ""
    wait(4s)
    expect commands() == "stop-web"
    expect log_of(watch).count(line => line == "left: no reading (took too long): no output") == 1
  })
}

test "a poll that has never worked is reported, and stops nothing while the power is on" {
  with_closet(() => {
    script("poll-left", Script { code: 1, steps: [:stdout("Error: Unknown UPS\n")] })
    watch = start_watch()
    wait(10m)
    expect commands() == ""
    expect log_of(watch).has("left: no reading (exit code 1): Error: Unknown UPS")
  })
}

test "a log that nobody reads doesn't stop a shutdown" {
  with_closet(() => {
    start_watch().close_output()
    set_both("OB LB", 9)
    wait(30s)
    expect commands() == "stop-web stop-build stop-db stop-nas"
  })
}

test "a machine that comes on by itself is stopped again before its storage" {
  with_closet(() => {
    var closet = closets.sample()
    closet.machine("web").is_on = "poll-web"
    write_closet(closet)
    script("poll-web", Script { code: 1 })
    set_battery("left", "OB LB", 9)
    watch = start_watch()
    wait(1m)
    expect commands() == "stop-web"

    set_battery("left", "OL", 9)
    script("poll-web", Script {})
    wait(1m)
    expect commands() == "stop-web" and log_of(watch).has("web: has come on by itself")

    script("poll-web", Script { code: 1 })
    set_both("OB LB", 9)
    wait(1m)
    expect commands() == "stop-web stop-web stop-build stop-db stop-nas"
  })
}

test "watch stops a neighbor in time for a machine on a weak battery" {
  with_closet(() => {
    write_closet(closets.nas_and_build())
    script("stop-nas", Script { steps: [:sleep(299s)] })
    set_battery("left", "OB", 40)
    set_battery("right", "OB", 100)
    watch = start_watch()

    // Left delivers 520 W, which is 1% in 6.9 s.
    for step in 1..=22 {
      wait(6.9s)
      set_battery("left", "OB", 40 - step)
    }

    expect commands() == "stop-nas" and log_of(watch).has("plan: stop build in 2:46")
    for step in 23..=25 {
      wait(6.9s)
      set_battery("left", "OB", 40 - step)
    }

    expect commands() == "stop-nas stop-build"
  })
}

test "watch stops a machine for the planner's sake, and waits for its charge to start it" {
  with_closet(() => {
    write_closet(closets.planner_on_left([slow_nas()]))
    set_battery("left", "OB", 7)
    set_battery("right", "OB", 100)
    _ = start_watch()
    wait(10s)
    expect commands() == "stop-nas"

    // The planner needs 30 W for 330 s, which is 2.75% of left.
    set_battery("right", "OL", 100)
    for (status, percent) in [("OB", 100), ("OL", 7)] {
      set_battery("left", status, percent)
      wait(10m)
      expect commands() == "stop-nas"
    }

    set_battery("left", "OL", 8)
    wait(10s)
    expect commands() == "stop-nas start-nas"
  })
}

test "watch stops a machine at its level, forces it off, and starts it while still below that level" {
  with_closet(() => {
    write_closet(closets.build_with_level(95))
    script("stop-build", Script { steps: [:sleep(24h)] })
    watch = start_watch()

    // Left delivers 500 W, which is 1% in 7.2 s.
    for percent in reverse 96..=100 {
      set_battery("left", "OB", percent)
      set_battery("right", "OB", 100)
      wait(7.2s)
    }

    expect commands() == ""
      and log_of(watch).any(line => line.starts_with("plan: stop build in 0:"))
    set_battery("left", "OB", 95)
    wait(5s)
    expect commands() == "stop-build"
    wait(18s)
    expect commands() == "stop-build"
    wait(2s)
    expect commands() == "stop-build force-build"

    set_both("OL CHRG", 88)
    wait(2m)
    expect commands() == "stop-build force-build start-build"
    expect read_file("state/stopped.json") == `{"stopped":[]}`
  })
}

test "watch keeps a machine on below its level while its other battery is on mains" {
  with_closet(() => {
    write_closet(closets.build_with_level(95))
    set_battery("left", "OB", 90)
    watch = start_watch()
    wait(1m)
    expect commands() == "" and not watch.stdout().contains("build in")

    set_battery("right", "OB", 100)
    wait(6s)
    expect commands() == "stop-build"

    // It comes back on right alone, and stays, though left is down to every level.
    set_battery("right", "OL", 100)
    set_battery("left", "OB LB", 9)
    wait(5m)
    expect commands() == "stop-build stop-nas start-build"
  })
}

test "two failed polls don't bring a battery that's on mains down to a machine's level" {
  with_closet(() => {
    write_closet(closets.uneven([
      machine("nas", ["left"], watts: 100, stop_seconds: 30, level: 80),
    ]))

    set_battery("left", "OL", 50)
    _ = start_watch()
    wait(1s)
    script("poll-left", Script { code: 1 })
    wait(10s)

    // Left's next answer takes a moment, and right's comes first.
    for (name, delay) in [("left", 1s), ("right", 0.5s)] {
      script("poll-{name}", Script {
        steps: [:sleep(delay), :stdout("ups.status: OL\nbattery.charge: 50\n")],
      })
    }

    wait(10m)
    expect commands() == ""
  })
}
