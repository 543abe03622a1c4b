// Whether `watch` has machines off in time, on batteries that really drain.
import exec { Script }
import server/scenarios { HostProcess, run_command }
import ./closets { ClosetFile, battery, machine, write_closet }
import ./rig { Rig }
import ./scene { commands, script, start_watch, with_closet }

with scenarios

// At ten times the usual speed, app and nas draw 400 W from these batteries of 5 Wh. Mains fails
// after a second.
fn small_outage(batteries: [Str]) -> (Rig, HostProcess) {
  write_closet(ClosetFile {
    poll_seconds: 0.5,
    margin_seconds: 3,
    batteries: batteries.map(name => battery(name, 5)),
    machines: [
      machine("nas", batteries, watts: 100, stop_seconds: 9, importance: :vital),
      machine("app", batteries, watts: 300, stop_seconds: 12, importance: :vital, needs: ["nas"]),
    ],
  })

  var rig = Rig()
  watch = start_watch()
  rig.run_until(1s)
  rig.has_mains = rig.has_mains.map(_ => false)
  (rig, watch)
}

// Left cuts out and falls silent, a second into the outage.
fn outage_without_left() -> Rig {
  var rig = small_outage(["left", "right"]).0
  rig.run_until(2s)
  rig.joules[0] = 0.0
  rig.is_silent[0] = true
  rig.run_until(60s)
  rig
}

test "machines whose other battery fails silently are off before the one that answers is empty" {
  with_closet(() => {
    rig = outage_without_left()
    expect rig.crashed == [] and commands() == "stop-app stop-nas"
  })
}

test "a battery isn't measured by a load that its silent partner may not share" {
  with_closet(() => {
    _ = outage_without_left()
    expect not run_command("check closet.json --state state").stdout.contains("measured")
  })
}

// Mains returns for a while, and app never obeys its stop, which is first sent at 26.4 s.
fn flicker(stop: Script, from: Duration, to: Duration) -> Rig {
  var rig = small_outage(["ups"]).0
  script("stop-app", stop)
  rig.ignore_stops = ["app"]
  rig.run_until(from)
  rig.has_mains = [true]
  rig.run_until(to)
  expect not commands().contains("force")
  rig.has_mains = [false]
  rig.run_until(60s)
  rig
}

test "a flicker of mains doesn't give a stop that hangs a second grace period" {
  with_closet(() => {
    expect flicker(Script { steps: [:sleep(24h)] }, 37.7s, 38.7s).crashed == []
    expect commands() == "stop-app force-app stop-nas"
  })
}

test "a flicker of mains doesn't give a stop that keeps failing a second grace period" {
  with_closet(() => {
    rig = flicker(Script { code: 255 }, 35.5s, 36.7s)
    expect rig.crashed == [] and commands().ends_with("stop-app force-app stop-nas")
  })
}

test "a machine is off in time though mains returns to one battery, and keeps its neighbor on" {
  with_closet(() => {
    is_shed = each(true, false)
    var closet = if is_shed { closets.shed_build(120) } else { closets.build_with_level(30) }

    // A coarse measurement would move the stop by a few seconds more.
    for edit entry in closet.batteries { entry.measure = false }
    write_closet(closet)
    var rig = Rig()
    rig.has_mains = [false, false]
    rig.show_batteries()
    _ = start_watch()
    rig.run_until(6m + 30s)
    rig.has_mains = [false, true]
    rig.run_until(15m)
    expect rig.crashed == [] and commands() == "stop-nas"

    // A gauge that's rounded down makes it up to a point early.
    due = if is_shed { 4m + 37s } else { 5m + 54s }
    expect rig.told_at.get("nas") is some(time) and due - 8s <= time <= due + 1s
  })
}

test "a run that begins in an outage stops the machines of a battery that stays silent" {
  with_closet(() => {
    (begun, first) = small_outage(["ups"])
    var rig = begun, watch = first
    rig.run_until(6s)
    rig.is_silent = [true]

    // A second restart mustn't forget the outage, though the run between heard nothing of it.
    restarts: List<Duration> = if each(false, true) { [8s, 9s] } else { [9s] }
    for time in restarts {
      rig.run_until(time)
      watch.signal(:term)
      expect watch.wait_for_exit(1s) == 143
      watch = start_watch()
    }

    rig.run_until(10.4s)
    expect commands() == ""
    rig.run_until(11s)
    expect commands() == "stop-app"
    rig.run_until(60s)
    expect rig.crashed == [] and commands() == "stop-app stop-nas"
  })
}

test "watch stops no machine early for a planner's battery that it doesn't draw on" {
  with_closet(() => {
    write_closet(closets.planner_and_dns())
    var rig = Rig()
    rig.joules[0] = F64(20 * 3600 + 900 * each(0..4))
    rig.has_mains = [false, false]
    rig.show_batteries()
    _ = start_watch()
    rig.run_until(9m + 50s)
    expect commands() == "stop-nas stop-build"
    while rig.joules[0] > 0.0 { rig.run_until(rig.now + 1s) }
    expect rig.off.size == 3 and rig.crashed == []
  })
}
