// Scripts the batteries' and machines' commands on the simulated computer, and reads what came of
// them.
import exec { Script }
import server/scenarios { CommandResult, HostProcess, run_command, start_command, write_file }
import /src/main { with_tool }

with scenarios

// Runs a scene in which the power is on, and each command takes three seconds.
pub fn with_closet(scene: fn()) {
  with_tool(() => {
    Exec.register("sh", Script { steps: [:sleep(3s)] })
    set_both("OL", 100)
    scene()
  })
}

pub fn script(line: Str, behavior: Script) { Exec.register("sh", behavior, [line]) }

pub fn set_battery(name: Str, status: Str, percent: Int) {
  script("poll-{name}", Script {
    steps: [:stdout("ups.status: {status}\nbattery.charge: {percent}\n")],
  })
}

pub fn set_both(status: Str, percent: Int) {
  for name in ["left", "right"] { set_battery(name, status, percent) }
}

pub fn start_watch() -> HostProcess { start_command("watch closet.json --state state") }

// The commands that have been sent to machines, in order.
pub fn commands() -> Text {
  Exec.calls.map(words => words[2]).filter(line => not line.starts_with("poll-")).join(" ")
}

// The log, without its times.
pub fn log_of(watch: HostProcess) -> List<Text> {
  watch.stdout().lines().map(line => copy (line.cut(' ').1 else ""))
}

pub fn write_figure(figure: Str, stopped: Str = "[]") {
  write_file("state/stopped.json", "\{\"stopped\":{stopped},\"figures\":\{\"left\":{figure}}}")
}

// What `check --state` says of left.
pub fn left_needs() -> Text {
  result = run_command("check closet.json --state state")
  expect result.exit_code == 0
  copy result.stdout.lines()[1].trim_prefix("left: ").trim_prefix("a complete shutdown needs ")
}

pub fn refusal(message: Str) -> CommandResult {
  CommandResult { exit_code: 2, stderr: "powercut: {message}\n" }
}
