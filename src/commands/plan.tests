// The `plan` command.
import server/scenarios { CommandResult, run_command }
import /src/main { with_tool }
import ./closets { ClosetFile, MachineEntry, battery, machine, slow_nas, write_closet }
import ./scene { write_figure }

with scenarios

fn planned_rows(options: Str = "") -> List<Text> {
  result = run_command("plan closet.json {options}")
  expect result.exit_code == 0 and result.stdout.starts_with("machine  importance  stop at  off by")
  result.stdout.lines()[1..].map(row => copy row)
}

test "plan shows when each machine would be stopped" {
  with_tool(() => {
    expect run_command("plan closet.json").stdout == """
      machine  importance  stop at  off by
      build    minor          2:33    2:43
      web      normal        15:27   15:47
      db       normal        20:41   21:41
      nas      normal        21:41   22:21

      """
    expect run_command("plan closet.json --mains right --charge left=20").stdout == """
      machine  importance   stop at  off by
      web      normal          1:44    2:04
      nas      normal      stays on       -
      db       normal      stays on       -
      build    minor       stays on       -

      """
    expect run_command("plan closet.json --charge left=6").stdout
      .ends_with("The charge may run out before every machine is off.\n")
  })
}

test "plan refuses a battery or a charge that can't be" {
  with_tool(() => {
    expect run_command("plan closet.json --mains top")
      == CommandResult { exit_code: 2, stderr: "powercut: there's no battery named top\n" }
    for setting in ["left", "left=", "left=101", "left=-1"] {
      expect run_command("plan closet.json --charge {setting}") == CommandResult {
        exit_code: 2,
        stderr: "powercut: --charge {setting}: expected BATTERY=PERCENT, from 0 to 100\n",
      }
    }
  })
}

test "plan stops a neighbor at the last moment that saves a machine on a weak battery" {
  with_tool(() => {
    write_closet(closets.nas_and_build())
    expect run_command("plan closet.json --charge left=40").stdout == """
      machine  importance  stop at  off by
      nas      vital          0:00    5:00
      build    minor          2:46    3:06

      """
  })
}

test "plan stops a neighbor at once, and warns, if some of a machine's margin has to go" {
  with_tool(() => {
    write_closet(closets.nas_and_build())
    expect run_command("plan closet.json --charge left=21").stdout == """
      machine  importance  stop at  off by
      nas      vital          0:00    5:00
      build    minor          0:00    0:20
      The charge may run out before every machine is off.

      """
  })
}

test "plan takes even a vital neighbor for a minor machine, and its user first" {
  with_tool(() => {
    write_closet(closets.uneven([
      machine("nas", ["left"], watts: 120, stop_seconds: 300, importance: :minor),
      machine("db", ["left", "right"], watts: 800, stop_seconds: 20, importance: :vital),
      machine("web", ["right"], watts: 50, stop_seconds: 40, needs: ["db"]),
    ]))

    expect run_command("plan closet.json --charge left=40").stdout == """
      machine  importance  stop at  off by
      nas      minor          0:00    5:00
      web      normal         2:06    2:46
      db       vital          2:46    3:06

      """
  })
}

test "plan leaves a neighbor alone if it's too late, it has mains power or there's no need" {
  with_tool(() => {
    write_closet(closets.nas_and_build())
    expect run_command("plan closet.json --charge left=15").stdout == """
      machine  importance  stop at  off by
      nas      vital          0:00    5:00
      build    minor         14:05   14:25
      The charge may run out before every machine is off.

      """
    expect run_command("plan closet.json --charge left=40 --mains right").stdout == """
      machine  importance   stop at  off by
      nas      vital           0:00    5:00
      build    minor       stays on       -
      The charge may run out before every machine is off.

      """
    expect run_command("plan closet.json --charge left=60").stdout == """
      machine  importance  stop at  off by
      nas      vital          0:51    5:51
      build    minor         16:40   17:00

      """
  })
}

test "plan has README's storage off before the planner's battery is empty" {
  with_tool(() => {
    write_closet(ClosetFile {
      planner_batteries: ["left"],
      batteries: [battery("left", 400, other_watts: 25), battery("right", 400)],
      machines: [
        machine("nas", ["left", "right"], watts: 120, stop_seconds: 90),
        machine("build", ["right"], watts: 300, stop_seconds: 30, importance: :minor, needs: [
          "nas",
        ]),
      ],
    })

    expect run_command("plan closet.json").stdout == """
      machine  importance  stop at  off by
      build    minor         13:20   13:50
      nas      normal       266:14  267:44

      """
  })
}

test "the planner lasts until the last of its batteries is empty" {
  with_tool(() => {
    write_closet(ClosetFile {
      planner_batteries: ["left", "spare"],
      batteries: [
        battery("left", 100, other_watts: 30),
        battery("spare", 200, other_watts: 30),
        battery("right", 900),
      ],
      machines: [slow_nas()],
    })

    expect run_command("plan closet.json").stdout == """
      machine  importance  stop at  off by
      nas      vital        374:30  379:30

      """
  })
}

test "plan sheds a minor machine from the planner's battery, for a vital one on another" {
  with_tool(() => {
    write_closet(closets.planner_on_left([
      slow_nas(),
      machine("build", ["left"], watts: 150, stop_seconds: 20, importance: :minor),
    ]))

    expect run_command("plan closet.json").stdout == """
      machine  importance  stop at  off by
      build    minor          6:40    7:00
      nas      vital        147:00  152:00

      """
  })
}

test "plan leaves the planner enough to see a slow machine off" {
  with_tool(() => {
    write_closet(closets.planner_on_left([
      slow_nas(),
      machine("db", ["left"], watts: 150, stop_seconds: 20, importance: :vital),
    ]))

    expect run_command("plan closet.json --charge left=20").stdout == """
      machine  importance  stop at  off by
      nas      vital          0:00    5:00
      db       vital          4:04    4:24

      """
  })
}

test "plan warns if the planner can't last, but not for a machine that has mains power" {
  with_tool(() => {
    write_closet(closets.planner_on_left([
      slow_nas(),
      machine("web", ["right"], watts: 50, stop_seconds: 40, needs: ["nas"]),
    ]))

    expect run_command("plan closet.json --charge left=6").stdout == """
      machine  importance  stop at  off by
      web      normal         0:00    0:40
      nas      vital          0:40    5:40
      The charge may run out before every machine is off.

      """
    write_closet(closets.planner_on_left([slow_nas()]))
    expect run_command("plan closet.json --charge left=6 --mains right").stdout == """
      machine  importance   stop at  off by
      nas      vital       stays on       -

      """
  })
}

test "plan doesn't stop a machine early for the planner's battery if it draws nothing from that" {
  with_tool(() => {
    write_closet(closets.planner_and_dns())
    expect planned_rows("--charge left=20") == [
      "nas      vital          0:00   10:00",
      "build    vital          1:02    1:12",
      "dns      vital          9:50   10:00",
    ]
  })
}

test "plan stops a machine at its level, which leaves the charge to its neighbor" {
  with_tool(() => {
    write_closet(closets.build_with_level(80))
    expect run_command("plan closet.json").stdout == """
      machine  importance  stop at  off by
      build    minor          2:24    2:44
      nas      vital         38:34   43:34

      """
    expect run_command("plan closet.json --charge right=60").stdout == """
      machine  importance  stop at  off by
      build    minor          0:00    0:20
      nas      vital         48:10   53:10

      """
  })
}

fn only_left(other_watts: Int, machines: [MachineEntry]) -> ClosetFile {
  ClosetFile { batteries: [battery("left", 400, other_watts)], machines }
}

fn lone_nas(level: Int) -> ClosetFile {
  only_left(25, [
    machine("nas", ["left"], watts: 95, stop_seconds: 300, importance: :vital, level: level),
  ])
}

test "plan stops a lone vital machine at its level, unless its last safe moment comes sooner" {
  with_tool(() => {
    write_closet(lone_nas(50))
    expect planned_rows() == ["nas      vital        100:00  105:00"]
    write_closet(lone_nas(6))
    expect planned_rows() == ["nas      vital        184:30  189:30"]
  })
}

test "a level is a share of what the battery was measured to hold" {
  with_tool(() => {
    write_figure("200.0")
    write_closet(lone_nas(50))
    expect planned_rows("--state state") == ["nas      vital         50:00   55:00"]
  })
}

test "plan has one level put off the next" {
  with_tool(() => {
    write_closet(only_left(0, [
      machine("web", ["left"], watts: 60, stop_seconds: 30, level: 50),
      machine("dns", ["left"], watts: 20, stop_seconds: 10),
      machine("build", ["left"], watts: 240, stop_seconds: 30, level: 75),
    ]))

    expect planned_rows() == [
      "build    normal        18:45   19:15",
      "web      normal        90:45   91:15",
      "dns      normal       627:05  627:15",
    ]
  })
}

test "plan sheds a machine before its level, if that comes sooner" {
  with_tool(() => {
    write_closet(only_left(0, [
      machine("nas", ["left"], watts: 100, stop_seconds: 300, importance: :vital),
      machine("build", ["left"], watts: 300, stop_seconds: 20, importance: :minor, level: 40),
    ]))

    expect planned_rows()
      == ["build    minor         12:00   12:20", "nas      vital        184:00  189:00"]
  })
}

test "plan waits for shedding that mains could call off only if that's over in time" {
  with_tool(() => {
    write_closet(closets.shed_build(120))
    expect planned_rows()
      == ["nas      vital          4:37    8:37", "build    minor          7:12    7:42"]
    write_closet(closets.shed_build(50))
    expect planned_rows()
      == ["build    minor          3:00    3:30", "nas      vital         25:06   29:06"]
  })
}

test "plan waits for a level that mains could call off only if that stop is over in time" {
  with_tool(() => {
    write_closet(closets.build_with_level(30))
    expect planned_rows()
      == ["nas      vital          5:54   10:54", "build    minor          8:24    8:44"]
    write_closet(closets.build_with_level(45))
    expect planned_rows()
      == ["nas      vital          5:54   10:54", "build    minor          6:36    6:56"]
    write_closet(closets.build_with_level(60))
    expect planned_rows()
      == ["build    minor          4:48    5:08", "nas      vital         28:58   33:58"]
  })
}

test "plan always waits for a level that no return of mains could call off" {
  with_tool(() => {
    write_closet(closets.uneven([
      machine("nas", ["left"], watts: 100, stop_seconds: 300, importance: :vital),
      machine("build", ["left"], watts: 400, stop_seconds: 20, importance: :vital, level: 30),
    ]))

    expect planned_rows()
      == ["build    vital          8:24    8:44", "nas      vital         14:34   19:34"]
  })
}
