// Puts plans into words.
import unicode
import ./closet { Closet, Figure }
import ./gauge { Reading }
import ./reserve { Reserve }
import ./shortage { Shortage }

// A time as a stopwatch shows it, rounded to the second.
pub fn stopwatch(time: Duration) -> Text {
  seconds = (time + 500ms).seconds()
  "{seconds / 60}:{(seconds % 60).zero_pad(2)}"
}

test stopwatch {
  0s      => "0:00"
  59.6s   => "1:00"
  2h + 5s => "120:05"
}

fn soonest_first(stop_times: [Duration]) -> List<Int> {
  List.filled_by(stop_times.size, machine => machine).sorted_by(machine => stop_times[machine])
}

// A table with a row for each machine.
pub fn timetable(closet: Closet, stop_times: [Duration]) -> Text {
  var rows: List<List<Text>> = [["machine", "importance", "stop at", "off by"]]
  for index in soonest_first(stop_times) {
    machine = closet.machines[index]
    time = stop_times[index]
    rows.push(
      if time < forever {
        [
          machine.name,
          machine.importance.name,
          stopwatch(time),
          stopwatch(time + machine.stop_time),
        ]
      } else {
        [machine.name, machine.importance.name, "stays on", "-"]
      }
    )
  }

  unicode.format_table(rows, [:left, :left, :right, :right])
}

// Says how much charge a battery needs before anything restarts.
pub fn restart_level(closet: Closet, battery: Size, needed: Reserve) -> Text {
  match reserve.as_percent(closet, battery, needed) {
    some(percent) => "a complete shutdown needs {percent}%"
    none => "too small for a complete shutdown, so restarts can't count on it"
  }
}

pub fn measured_at(figure: Figure) -> Text { "measured at {figure} Wh" }

pub fn figure_news(closet: Closet, battery: Size, needed: Reserve, is_final: Bool) -> Text {
  measured = closet.batteries[battery]
  figure = measured.figure else panic("only a battery that has been measured has this news")
  when = if is_final { "now that its discharge has ended" } else { "so far" }
  "{measured.name}: {measured_at(figure)} {when} ({restart_level(closet, battery, needed)})"
}

pub fn battery_news(closet: Closet, battery: Size, reading: Reading, needed: Reserve) -> Text {
  name = closet.batteries[battery].name
  if reading.is_on_mains {
    "{name}: on mains at {reading.percent}% ({restart_level(closet, battery, needed)})"
  } else {
    "{name}: on battery at {reading.percent}%"
  }
}

// One line for the log, or none if no stop is planned.
pub fn coming_stops(closet: Closet, stop_times: [Duration]) -> Text? {
  stops = soonest_first(stop_times)
    .filter(machine => stop_times[machine] < forever)
    .map(machine => "{closet.machines[machine].name} in {stopwatch(stop_times[machine])}")
  if stops.is_empty() { none } else { "plan: stop {stops.join(", ")}" }
}

// A line for the shortages that hold up all restarts, and one for the others, if there are any.
pub fn charge_waits(closet: Closet, shortages: [Shortage]) -> List<Text> {
  var lines = List<Text>()
  for (holds_up_all, who) in [(true, "all restarts"), (false, "some restarts")] {
    short = shortages.filter(each => each.holds_up_all == holds_up_all)
    if short.is_empty() { continue }
    names = short.map(each => with_batteries(closet, each.machine))
    lines.push("{who} wait for charge: {names.join(", ")}")
  }

  lines
}

fn with_batteries(closet: Closet, machine: Size?) -> Text {
  (name, batteries): (Str, [Size]) = match machine {
    some(index) => (closet.machines[index].name, closet.machines[index].batteries)
    none => ("the planner", closet.planner_batteries)
  }

  "{name} on {batteries.map(battery => closet.batteries[battery].name).join(" or ")}"
}
