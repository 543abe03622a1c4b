// powercut: stops a closet's machines before their batteries run out, and brings them back.
import cli
import io
import system
import ./closet { Closet }
import ./config

// Stops machines at the last safe moment of a power cut, and brings them back afterward.
data Options { command: Command }

type Command =
  | check(closet: cli.File)  // look for mistakes in a closet's description

Options is cli.Cli { command as "COMMAND" }

fn load(file: cli.File) -> Closet {
  closet = config.parse(io.read(file.path())) catch config.Invalid(e) {
    fail config.Invalid { reason: "{file}: {e.reason}" }
  }

  for warning in closet.warnings() { io.print_error("powercut: warning: {warning}") }
  closet
}

fn run(command: Command) {
  match command {
    :check(file) => {
      closet = load(file)
      batteries = closet.batteries.size.with_noun("battery", "batteries")
      Console.print("{batteries} and {closet.machines.size.with_noun("machine", "machines")}")
    }
  }
}

fn main() -> u8 {
  options = cli.read<Options>("powercut") catch e { return cli.report(e) }
  run(options.command) catch e {
    return match e {
      config.Invalid(invalid) => io.report(2, "powercut: {system.unquoted_line(invalid.reason)}")
      io.Error(error) => io.report(2, "powercut: {error}")
    }
  }

  0
}
