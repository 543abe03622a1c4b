// The `check` command, and the figures that it shares with `plan`.
import server/scenarios { CommandResult, run_command, write_file }
import /src/main { with_tool }
import ./closets { ClosetFile, machine, slow_nas, write_closet }
import ./scene { left_needs, refusal, write_figure }

with scenarios

test "check accepts a sound closet" {
  with_tool(() => {
    expect run_command("check closet.json") == CommandResult {
      stdout: """
        2 batteries and 4 machines
        left: a complete shutdown needs 21%
        right: a complete shutdown needs 22%

        """,
    }
  })
}

test "check points out a battery that's too small" {
  with_tool(() => {
    var closet = closets.sample()
    closet.batteries[1].other_watts = 2000
    write_closet(closet)
    expect run_command("check closet.json").stdout.contains("right: too small")
  })
}

test "check warns of a machine whose supply can outlast its storage's" {
  with_tool(() => {
    var closet = closets.sample()
    closet.machine("web").needs = ["build"]
    write_closet(closet)
    result = run_command("check closet.json")
    expect result.exit_code == 0
    expect result.stderr
      == "powercut: warning: web has a battery that build lacks, so it may be stopped "
        + "for build's sake while its own supply is healthy\n"
  })
}

test "check has the planner's reserve last until the closet's last machine is off" {
  with_tool(() => {
    write_closet(closets.planner_on_left([
      slow_nas(),
      machine("web", ["left", "right"], watts: 50, stop_seconds: 40, needs: ["nas"]),
    ]))

    expect run_command("check closet.json").stdout == """
      2 batteries and 2 machines
      left: a complete shutdown needs 14%
      right: a complete shutdown needs 7%

      """
  })
}

test "check refuses a planner's battery that has no other_watts" {
  with_tool(() => {
    write_closet(ClosetFile { ..closets.sample(), planner_batteries: ["left"] })
    expect run_command("check closet.json") == CommandResult {
      exit_code: 2,
      stderr: "powercut: closet.json: planner_batteries: left feeds the planner, "
        + "so it needs other_watts\n",
    }
  })
}

test "a level changes nothing that check prints, unless it's out of range" {
  with_tool(() => {
    write_closet(closets.build_with_level(80))
    expect run_command("check closet.json") == CommandResult {
      stdout: """
        2 batteries and 2 machines
        left: a complete shutdown needs 88%
        right: a complete shutdown needs 7%

        """,
    }

    write_closet(closets.build_with_level(101))
    expect run_command("check closet.json")
      == refusal(`closet.json: "machines[1].stop_at_percent": must be 0 to 100`)
  })
}

test "check and plan use the lesser of a battery's figure and its watt_hours, given --state" {
  with_tool(() => {
    write_closet(closets.worn(watt_hours: 200))
    if_listed_right = run_command("plan closet.json --charge left=50")
    write_closet(closets.worn())
    as_listed = run_command("plan closet.json --charge left=50")
    expect as_listed != if_listed_right

    write_figure("200.0")
    expect left_needs() == "17% (measured at 200.0 Wh)"
    expect run_command("plan closet.json --charge left=50 --state state") == if_listed_right
    expect run_command("plan closet.json --charge left=50") == as_listed
    expect not run_command("check closet.json").stdout.contains("measured")

    write_figure("900.5")
    expect left_needs() == "11% (measured at 900.5 Wh)"
    expect run_command("plan closet.json --charge left=50 --state state") == as_listed

    write_figure("0.1")
    expect left_needs()
      == "too small for a complete shutdown, so restarts can't count on it (measured at 0.1 Wh)"
  })
}

test "a battery that's never measured is taken at its word, and so is one in an old state folder" {
  with_tool(() => {
    write_closet(closets.worn(measure: false))
    write_figure("200.0")
    expect left_needs() == "11%"

    write_closet(closets.worn())
    write_file("state/stopped.json", `{"stopped":["nas"]}`)
    expect left_needs() == "11%"
  })
}

test "check and plan refuse a state folder that's missing or damaged" {
  with_tool(() => {
    command = each("check", "plan") + " closet.json --state state"
    expect run_command(command) == refusal("there's no folder state")
    for figure in ["0.0", "-1", "200.05", "null", "["] {
      write_figure(figure)
      result = run_command(command)
      expect result.exit_code == 2 and result.stdout == "" and result.stderr.contains("is damaged")
    }
  })
}
