// The `measure` command.
import server/scenarios {
  CommandResult, check_all_or_nothing, check_concurrent, read_file, run_command, wait, write_file,
}
import /src/main { with_tool }
import ./closets { slow_nas, write_closet }
import ./scene { left_needs, refusal, start_watch, with_closet, write_figure }

with scenarios

pub const worn_test = "0 100\n5 92\n200 87\n205 88\n\n400 82\n805 72\n900 72\n960 73\n"
pub const better_test = "0 40\n30 40\n60 39\n1060 28\n2560 6\n2600 5\n2700 6\n2800 3\n"

pub fn measuring(name: Str) -> Text { "measure closet.json {name} test.txt --state state" }

pub fn measure_from(readings: [u8]) -> CommandResult {
  write_file("test.txt", readings)
  run_command(measuring("left"))
}

test "measure replaces a figure, even upward, and leaves it if the test is too short" {
  with_tool(() => {
    write_closet(closets.worn())
    expect measure_from(worn_test) == CommandResult { stdout: "left: measured at 200.0 Wh\n" }
    expect run_command("check closet.json --state state").stdout == """
      2 batteries and 2 machines
      left: a complete shutdown needs 17% (measured at 200.0 Wh)
      right: a complete shutdown needs 6%

      """
    expect run_command("plan closet.json --state state").stdout == """
      machine  importance  stop at  off by
      build    minor         59:00   59:30
      nas      vital         59:30   64:30

      """

    expect measure_from(better_test) == CommandResult { stdout: "left: measured at 378.7 Wh\n" }
    short = measure_from("0 100\n10 99\n500 90\n")
    expect short.exit_code == 2 and short.stdout == "" and short.stderr.contains("no measurement")
    expect left_needs() == "12% (measured at 378.7 Wh)"
  })
}

test "measure takes a test from another system's editor, timed by the clock" {
  with_tool(() => {
    write_closet(closets.worn())
    expect measure_from("\u{feff}1800000000 100\r\n \r\n1800000005\t92\r\n1800000805 72").stdout
      == "left: measured at 200.0 Wh\n"
  })
}

test "measure names a bad line, even after the battery is empty, and makes no folder" {
  with_tool(() => {
    write_closet(closets.worn())
    expect measure_from(worn_test + "970 0\n980 x\n")
      == refusal("test.txt: line 11: expected whole seconds, and a charge from 0 to 100")
    expect measure_from(concat(["0 100\n", [0xff]]))
      == refusal("test.txt: line 2: expected whole seconds, and a charge from 0 to 100")
    expect measure_from(worn_test + "960 50\n")
      == refusal("test.txt: line 10: the seconds must increase")
    expect measure_from(worn_test + "{Int.max_value()} 50\n")
      == refusal("test.txt: line 10: too long after the first reading to measure")
    for readings in ["", "0 100\n", "0 5\n1 50\n2 49\n900 30\n"] {
      result = measure_from(readings)
      expect result.exit_code == 2 and result.stderr.contains("yields no measurement")
    }

    expect run_command("check closet.json --state state") == refusal("there's no folder state")
  })
}

test "measure refuses a battery that's unknown, never measured or feeds nothing" {
  with_tool(() => {
    write_closet(closets.worn(measure: false))
    expect measure_from(worn_test) == refusal("left is never measured, since its measure is false")
    expect run_command(measuring("top")) == refusal("there's no battery named top")
    write_closet(closets.uneven([slow_nas()]))
    expect measure_from(worn_test).stderr.contains("yields no measurement")
    expect run_command("check closet.json --state state") == refusal("there's no folder state")
  })
}

test "measure leaves alone a folder that's damaged, or that watch is using" {
  with_closet(() => {
    write_closet(closets.worn())
    write_file("state/stopped.json", "[")
    expect measure_from(worn_test).exit_code == 2
    expect read_file("state/stopped.json") == "[" and read_file("state/lock") is none

    write_figure("300.0")
    _ = start_watch()
    wait(1s)
    expect measure_from(worn_test) == refusal("another powercut is using state")
    expect left_needs().ends_with("(measured at 300.0 Wh)")
  })
}

// A state file with one of everything, and these figures.
pub fn full_state(figures: Str) -> Text {
  `{"stopped":["nas"],"in_doubt":["build"],"saw_outage":true,"graces":{"boot_id":"first","ends":[{"machine":"nas","since_boot":81.000123}]},"figures":{`
    + figures
    + `}}`
}

test "measure keeps all else that the folder remembers, whatever fails" {
  with_tool(() => {
    write_closet(closets.worn())
    write_file("state/stopped.json", full_state(`"gone":1.5,"left":3.0`))
    write_file("state/lock", "")
    write_file("test.txt", worn_test)
    check_all_or_nothing(measuring("left"))
    expect read_file("state/stopped.json") == full_state(`"gone":1.5,"left":200.0`)
  })
}

test "two batteries that are measured at once both get their figures" {
  with_tool(() => {
    write_closet(closets.worn())
    write_file("test.txt", worn_test)
    check_concurrent(
      measuring("left"),
      measuring("right"),
      reads: ["check closet.json --state state"],
      busy: ["another powercut"],
    )
  })
}
