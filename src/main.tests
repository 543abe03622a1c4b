// These tests run the real main on a simulated machine.
import server/scenarios { CommandResult, run_command, write_file }
import ./samples { closet_json }

fn with_tool(scene: fn()) {
  scenarios.run(main, autostart: false, files: [("closet.json", closet_json)], scene)
}

test "check accepts a sound closet" with scenarios {
  with_tool(() => {
    expect run_command("check closet.json") == CommandResult {
      stdout: """
        2 batteries and 4 machines
        left: a complete shutdown needs 21%
        right: a complete shutdown needs 22%

        """,
    }
  })
}

test "check points out a battery that's too small" with scenarios {
  with_tool(() => {
    write_file("closet.json", closet_json.replace(`"other_watts": 20`, `"other_watts": 2000`))
    expect run_command("check closet.json").stdout.contains("right: too small")
  })
}

test "check warns of a machine whose supply can outlast its storage's" with scenarios {
  with_tool(() => {
    write_file("closet.json", closet_json.replace(`["db"]`, `["build"]`))
    result = run_command("check closet.json")
    expect result.exit_code == 0
    expect result.stderr
      == "powercut: warning: web has a battery that build lacks, so it may be stopped "
        + "for build's sake while its own supply is healthy\n"
  })
}

test "a missing or mistaken description exits with 2" with scenarios {
  with_tool(() => {
    expect run_command("check x")
      == CommandResult { exit_code: 2, stderr: "powercut: \"x\": no such file or folder\n" }
    write_file("x", closet_json.replace(`["db"]`, `["bd"]`))
    expect run_command("check x") == CommandResult {
      exit_code: 2,
      stderr: "powercut: x: web: there's no machine named \"bd\"\n",
    }
  })
}

test "plan shows when each machine would be stopped" with scenarios {
  with_tool(() => {
    expect run_command("plan closet.json").stdout == """
      machine  importance  stop at  off by
      build    minor          2:33    2:43
      web      normal        15:27   15:47
      db       normal        20:41   21:41
      nas      normal        21:41   22:21

      """
    expect run_command("plan closet.json --mains right --charge left=20").stdout == """
      machine  importance   stop at  off by
      web      normal          1:44    2:04
      nas      normal      stays on       -
      db       normal      stays on       -
      build    minor       stays on       -

      """
    expect run_command("plan closet.json --charge left=6").stdout
      .ends_with("The charge may run out before every machine is off.\n")
  })
}

test "plan refuses a battery or a charge that can't be" with scenarios {
  with_tool(() => {
    expect run_command("plan closet.json --mains top")
      == CommandResult { exit_code: 2, stderr: "powercut: there's no battery named top\n" }
    for setting in ["left", "left=", "left=101", "left=-1"] {
      expect run_command("plan closet.json --charge {setting}") == CommandResult {
        exit_code: 2,
        stderr: "powercut: --charge {setting}: expected BATTERY=PERCENT, from 0 to 100\n",
      }
    }
  })
}
