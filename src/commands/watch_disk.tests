// How `watch` copes with a state folder that's full, slow, damaged or in use.
import exec { Script }
import server/scenarios { CommandResult, read_file, run_command, set_disk_fault, wait, write_file }
import ./scene { commands, log_of, script, set_both, start_watch, with_closet }

with scenarios

const all_stopped = `{"stopped":["nas","db","web","build"],"saw_outage":true}`

test "a full disk doesn't stop a shutdown, and the record catches up" {
  with_closet(() => {
    watch = start_watch()
    wait(1s)
    set_disk_fault(:full)
    set_both("OB LB", 9)
    wait(30s)
    expect commands() == "stop-web stop-build stop-db stop-nas"
    expect log_of(watch).count(line => line.starts_with("can't save")) == 1

    set_disk_fault(:ok)
    wait(10s)
    expect read_file("state/stopped.json") == all_stopped
  })
}

test "a disk that hangs doesn't stop a shutdown, and the record catches up" {
  with_closet(() => {
    _ = start_watch()
    wait(1s)
    set_disk_fault(:stalled("state"))
    set_both("OB LB", 9)
    wait(30s)
    expect commands() == "stop-web stop-build stop-db stop-nas"

    set_disk_fault(:ok)
    wait(1s)
    expect read_file("state/stopped.json") == all_stopped
  })
}

test "a disk that hangs delays a shutdown only once, however many stops there are" {
  with_closet(() => {
    for name in ["web", "db", "nas", "build"] {
      script("stop-{name}", Script { steps: [:sleep(9s)] })
    }

    watch = start_watch()
    wait(1s)
    set_disk_fault(:stalled("state"))
    set_both("OB LB", 9)

    // The next poll is at 5 s, and then come one wait for the disk and two stops.
    wait(23.5s)
    expect commands() == "stop-web stop-build stop-db stop-nas"
    expect log_of(watch).count(line => line.starts_with("the disk is slow")) == 1
    set_disk_fault(:ok)
  })
}

test "a planner that's stopped while the disk hangs still saves the latest list" {
  with_closet(() => {
    watch = start_watch()
    wait(1s)
    set_disk_fault(:stalled("state"))
    set_both("OB LB", 9)
    wait(30s)
    watch.signal(:term)
    wait(1s)
    set_disk_fault(:ok)
    expect watch.wait_for_exit(2s) == 143
    expect read_file("state/stopped.json") == all_stopped
  })
}

test "a stop waits until a disk that's briefly busy has saved it" {
  with_closet(() => {
    _ = start_watch()
    wait(1s)
    set_disk_fault(:stalled("state"))
    set_both("OB LB", 9)
    wait(4.7s)
    expect commands() == ""
    set_disk_fault(:ok)
    wait(0.2s)
    expect commands().starts_with("stop-web")
    expect read_file("state/stopped.json") is some(saved) and saved.contains("web")
  })
}

test "a second copy of watch refuses to start" {
  with_closet(() => {
    _ = start_watch()
    wait(1s)
    expect run_command("watch closet.json --state state")
      == CommandResult { exit_code: 2, stderr: "powercut: another powercut is using state\n" }
  })
}

test "a damaged record is reported, and not taken for an empty one" {
  with_closet(() => {
    write_file("state/stopped.json", "[")
    result = run_command("watch closet.json --state state")
    expect result.exit_code == 2 and result.stderr.contains("stopped.json is damaged")
  })
}

test "a slow save takes nothing from a grace period" {
  with_closet(() => {
    script("stop-web", Script { steps: [:sleep(19.5s)] })
    _ = start_watch()
    wait(1s)
    set_disk_fault(:slow(2s))
    set_both("OB LB", 9)
    wait(2m)
    expect commands() == "stop-web stop-build stop-db stop-nas"
  })
}
