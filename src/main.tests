// These tests run the real main on a simulated computer. Each command's own are in src/commands/.
import server/scenarios { CommandResult, run_command }
import ./commands/closets { write_closet }
import ./samples { closet_json }

with scenarios

pub fn with_tool(scene: fn()) {
  scenarios.run(main, autostart: false, files: [("closet.json", closet_json)], scene)
}

test "a missing or mistaken description exits with 2" {
  with_tool(() => {
    expect run_command("check x")
      == CommandResult { exit_code: 2, stderr: "powercut: \"x\": no such file or folder\n" }
    var closet = closets.sample()
    closet.machine("web").needs = ["bd"]
    write_closet(closet, "x")
    expect run_command("check x") == CommandResult {
      exit_code: 2,
      stderr: "powercut: x: web: there's no machine named \"bd\"\n",
    }
  })
}
