// How `watch` measures batteries, and uses their figures.
import exec { Script }
import server/scenarios { HostProcess, power_loss, read_file, set_disk_fault, wait, write_file }
import ./closets { write_closet }
import ./scene {
  commands, left_needs, log_of, script, set_battery, start_watch, with_closet, write_figure,
}

with scenarios

test "a restart waits for the reserve by the saved figure, which check can read meanwhile" {
  with_closet(() => {
    write_closet(closets.worn())
    write_figure("200.0", stopped: `["nas"]`)
    set_battery("left", "OL", 16)
    watch = start_watch()
    wait(10m)
    expect commands() == "" and left_needs() == "17% (measured at 200.0 Wh)"
    expect log_of(watch).has("left: on mains at 16% (a complete shutdown needs 17%)")

    set_battery("left", "OL", 17)
    wait(20s)
    expect commands() == "start-nas start-build"
    expect read_file("state/stopped.json") == `{"stopped":[],"figures":{"left":200.0}}`
  })
}

test "a silent battery is reckoned by its saved figure" {
  with_closet(() => {
    write_closet(closets.worn())
    write_figure("200.0")
    _ = start_watch()
    wait(1s)
    script("poll-left", Script { code: 1 })

    // With 200 Wh, the plan has build go at 59:00.
    wait(58m + 58s)
    expect commands() == ""
    wait(2s)
    expect commands() == "stop-build"
  })
}

test "watch keeps the figures that it has no use for" {
  with_closet(() => {
    write_closet(closets.worn(measure: false))
    figures = `"figures":{"left":1.0,"gone":55.5}}`
    write_file("state/stopped.json", `{"stopped":["nas"],` + figures)
    _ = start_watch()
    wait(10m)
    expect commands() == "start-nas start-build"
    expect read_file("state/stopped.json") == `{"stopped":[],` + figures
  })
}

// Left really holds 200 Wh, so at 180 W its gauge falls a point in 40 seconds.
fn drain_left(from: Int, to: Int) {
  for percent in reverse to..=from {
    set_battery("left", "OB", percent)
    wait(40s)
  }
}

test "watch measures a worn battery, and stops its machines in time even if it restarts" {
  with_closet(() => {
    write_closet(closets.worn())
    _ = start_watch()
    wait(2s)
    drain_left(100, 89)
    expect left_needs() == "17% (measured at 200.0 Wh)"

    if each(false, true) {
      power_loss()
      _ = start_watch()
    }

    // Above the 5 points that count as empty, stopping both takes 6.5, and nas alone takes 5.5.
    drain_left(88, 13)
    expect commands() == ""
    drain_left(12, 11)
    expect commands() == "stop-build"
    drain_left(10, 10)
    expect commands() == "stop-build stop-nas"
  })
}

fn figures_in(watch: HostProcess) -> List<Text> {
  log_of(watch).filter(line => line.contains("measured"))
}

test "the log gives a figure when a discharge first lowers it, and however that discharge ends" {
  with_closet(() => {
    write_closet(closets.worn())
    watch = start_watch()
    wait(2s)
    drain_left(100, 89)
    wait(200s)
    drain_left(88, 79)
    first = "left: measured at 200.0 Wh so far (a complete shutdown needs 17%)"
    expect figures_in(watch) == [first]

    match each("mains", "empty", "silence", "signal") {
      "mains" => set_battery("left", "OL", 79)
      "empty" => set_battery("left", "OB", 5)
      "silence" => script("poll-left", Script { code: 1 })
      else => watch.signal(:term)
    }

    wait(20s)
    expect figures_in(watch) == [
      first,
      "left: measured at 250.0 Wh now that its discharge has ended (a complete shutdown needs 15%)",
    ]
    expect left_needs() == "15% (measured at 250.0 Wh)"
  })
}

test "a measurement that lowers nothing is saved, but not logged" {
  with_closet(() => {
    if each(true, false) {
      write_closet(closets.worn(watt_hours: 200))
    } else {
      write_closet(closets.worn())
      write_figure("200.0")
    }

    watch = start_watch()
    wait(2s)
    drain_left(100, 80)
    set_battery("left", "OL", 80)
    wait(20s)
    expect figures_in(watch) == [] and left_needs() == "17% (measured at 200.0 Wh)"
  })
}

test "a disk that hangs as a figure is saved holds up nothing, and the figure catches up" {
  with_closet(() => {
    write_closet(closets.worn())
    watch = start_watch()
    wait(2s)
    drain_left(100, 90)
    set_disk_fault(:stalled("state"))
    drain_left(89, 89)
    expect figures_in(watch).size == 1 and not watch.stdout().contains("the disk is slow")
    drain_left(88, 10)
    expect commands() == "stop-build stop-nas"

    set_disk_fault(:ok)
    wait(1s)
    expect read_file("state/stopped.json") is some(saved)
      and saved.starts_with(`{"stopped":["nas","build"],"saw_outage":true,"figures":{"left":199.`)
  })
}
