// The `forget` command.
import server/scenarios {
  CommandResult, check_all_or_nothing, check_concurrent, read_file, run_command, wait, write_file,
}
import /src/main { with_tool }
import ./closets { write_closet }
import ./measure { better_test, full_state, measure_from, measuring, worn_test }
import ./scene { left_needs, refusal, start_watch, with_closet, write_figure }

with scenarios

fn forgetting(name: Str) -> Text { "forget closet.json {name} --state state" }

test "forget drops a figure, if there is one, and prints nothing" {
  with_tool(() => {
    write_closet(closets.worn())
    expect measure_from(better_test).exit_code == 0
    for _ in 0..2 {
      expect run_command(forgetting("left")) == CommandResult {}
      expect run_command("check closet.json --state state").stdout == """
        2 batteries and 2 machines
        left: a complete shutdown needs 11%
        right: a complete shutdown needs 6%

        """
    }
  })
}

test "forget keeps all else that the folder remembers, whatever fails" {
  with_tool(() => {
    write_closet(closets.worn(measure: false))
    write_file("state/stopped.json", full_state(`"left":3.0,"gone":1.5,"right":7.0`))
    write_file("state/lock", "")
    check_all_or_nothing(forgetting("left"))
    expect read_file("state/stopped.json") == full_state(`"gone":1.5,"right":7.0`)
  })
}

test "forget refuses an unknown battery, and a folder that's missing, damaged or in use" {
  with_closet(() => {
    write_closet(closets.worn())
    for _ in 0..2 {
      expect run_command(forgetting("left")) == refusal("there's no folder state")
    }

    write_file("state/stopped.json", "[")
    expect run_command(forgetting("left")).exit_code == 2 and read_file("state/stopped.json") == "["

    write_figure("300.0")
    expect run_command(forgetting("top")) == refusal("there's no battery named top")
    _ = start_watch()
    wait(1s)
    expect run_command(forgetting("left")) == refusal("another powercut is using state")
    expect left_needs().ends_with("(measured at 300.0 Wh)")
  })
}

test "a figure that's dropped while another is measured stays dropped" {
  with_tool(() => {
    write_closet(closets.worn())
    write_figure("300.0")
    write_file("test.txt", worn_test)
    check_concurrent(
      measuring("right"),
      forgetting("left"),
      reads: ["check closet.json --state state"],
      busy: ["another powercut"],
    )
  })
}
