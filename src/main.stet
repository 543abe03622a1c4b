// powercut: stops a closet's machines before their batteries run out, and brings them back.
import cli
import io
import sockets
import system
import tasks
import ./beliefs { battery_names_differ }
import ./closet { Battery, Closet, Percent }
import ./config
import ./energy { Supply }
import ./logbook
import ./planner { Standing }
import ./promises { needs_are_complete }
import ./record { Record }
import ./recording
import ./report
import ./reserve
import ./watch

// Stops machines at the last safe moment of a power cut, and brings them back afterward.
data Options { command: Command }

type Command =
  | check(closet: cli.File, Measured)  // look for mistakes in a closet's description
  | plan(closet: cli.File, Outage)     // show what would happen if the power failed now
  | watch(closet: cli.File, State)     // poll the batteries, and stop and start machines
  // work out what a battery holds from a recorded test
  | measure(closet: cli.File, battery: Text, readings: cli.File, State)
  // drop what a battery was measured to hold, once it's replaced
  | forget(closet: cli.File, battery: Text, State)

data Measured {
  state: cli.File?,  // use the batteries' figures in this state folder
}

data Outage {
  charge: List<Text>,  // start a battery at this charge, and not full
  mains: List<Text>,   // leave this battery on mains power
  state: cli.File?,    // use the batteries' figures in this state folder
}

data State {
  state: cli.File,  // where to remember which machines have been stopped, and what batteries hold
}

Options is cli.Cli { command as "COMMAND" }

State is cli.Cli { state as "--state FOLDER" }

Measured is cli.Cli { state as "--state FOLDER" }

Outage is cli.Cli {
  charge as "--charge BATTERY=PERCENT", mains as "--mains BATTERY", state as "--state FOLDER"
}

fn load(file: cli.File) -> Closet {
  config.parse(io.read(file.path())) catch config.Invalid(e) {
    fail config.Invalid { reason: "{file}: {e.reason}" }
  }
}

fn load_measured(file: cli.File, state: cli.File?) -> Closet {
  closet = load(file)
  folder = state else return closet
  closet.with_figures(record.read_figures(folder.path()))
}

fn warn_of(closet: Closet, print: fn(Str)) {
  for warning in closet.warnings() { print("powercut: warning: {warning}") }
}

fn find_battery(closet: Closet, name: Str) -> Size {
  closet.batteries.find_where(battery => battery.name == name)
    else fail config.Invalid { reason: "there's no battery named {name}" }
}

fn parse_percent(digits: Str?) -> Percent? { Percent.of(try (try digits).to_int()) }

fn Outage.supplies(self, closet: Closet) -> List<Supply> {
  var supplies = List.filled_by(closet.batteries.size, battery => {
    Supply { state: :on_battery, charge: energy.charge_at(closet, battery, 100) }
  })

  for name in @mains { supplies[find_battery(closet, name)].state = :on_mains }
  for setting in @charge {
    (name, digits) = setting.cut_last('=')
    percent = parse_percent(digits) else fail config.Invalid {
      reason: "--charge {setting}: expected BATTERY=PERCENT, from 0 to 100",
    }

    battery = find_battery(closet, name)
    supplies[battery].charge = energy.charge_at(closet, battery, percent)
  }

  supplies
}

fn check(closet: Closet) {
  warn_of(closet, io.print_error)
  batteries = closet.batteries.size.with_noun("battery", "batteries")
  Console.print("{batteries} and {closet.machines.size.with_noun("machine", "machines")}")
  for index, needed in reserve.for_shutdown(closet) {
    Battery { name, figure, .. } = closet.batteries[index]
    note: Text = if figure is some(held) { " ({report.measured_at(held)})" } else { "" }
    Console.print("{name}: {report.restart_level(closet, index, needed)}{note}")
  }
}

fn measure(closet: Closet, name: Str, readings: Path, folder: Path) {
  battery = find_battery(closet, name)
  if not closet.batteries[battery].may_measure {
    fail config.Invalid { reason: "{name} is never measured, since its measure is false" }
  }

  figure = recording.measure(closet, battery, readings)
  io.make_folders(folder)
  record.set_figure(folder, name, figure)
  Console.print("{name}: {report.measured_at(figure)}")
}

fn keep_watch(closet: Closet, folder: Path) {
  proved require needs_are_complete(closet.machines)
  proved require battery_names_differ(closet.batteries)

  warn_of(closet, logbook.complain)
  (_, received) = sockets.until_signal([:int, :term, :hup], 5s, () => {
    logbook.keep(errors => {
      state = Record.open(folder)
      tasks.cancel_when(() => watch.run(closet, state, errors), () => state.keep_saving(closet))
    })
  })

  if received is some(signal) { Signals.exit_with_signal(signal) }
}

fn run(command: Command) {
  match command {
    :check(file, options) => check(load_measured(file, options.state))
    :plan(file, outage) => {
      closet = load_measured(file, outage.state)
      warn_of(closet, io.print_error)
      all_up = List.filled(closet.machines.size, Standing.up)
      plan = planner.plan(closet, outage.supplies(closet), all_up)
      Console.print(report.timetable(closet, plan.stop_times).trim_end())
      if not plan.is_safe {
        Console.print("The charge may run out before every machine is off.")
      }
    }
    :watch(file, options) => keep_watch(load(file), options.state.path())
    :measure(file, name, readings, options) =>
      measure(load(file), name, readings.path(), options.state.path())
    :forget(file, name, options) => {
      _ = find_battery(load(file), name)
      record.set_figure(options.state.path(), name, none)
    }
  }
}

fn main() -> u8 {
  options = cli.read<Options>("powercut") catch e { return cli.report(e) }
  run(options.command) catch e {
    return match e {
      config.Invalid(invalid) => io.report(2, "powercut: {system.unquoted_line(invalid.reason)}")
      record.Unusable(state) => io.report(2, "powercut: {system.unquoted_line(state.reason)}")
      logbook.NoPipe(pipe) => io.report(2, "powercut: can't make a pipe: {pipe.reason}")
      io.Error(error) => io.report(2, "powercut: {error}")
    }
  }

  0
}
