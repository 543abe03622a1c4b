// Reads the operator's description of the closet, and refuses one that makes no sense.
import graph
import json { Json }
import time
import ./beliefs { battery_names_differ }
import ./closet { Battery, Closet, Commands, Importance, Machine, Percent, WattHours, Watts }
import ./promises { needs_are_complete }

type Name = Text
  where not it.is_blank() and it.char_list().all(c => not c.is_unsafe_to_print()),
    "must be printable, and not blank"

type ShellLine = Text where not it.is_blank() and not it.has(0), "must be a shell command"
type Seconds = time.Seconds where 10ms <= it <= 24h, "must be from 0.01 to 86400"
type BatteryNames = List<Text> where it.size > 0, "must name a battery"

data ClosetFile is Json {
  batteries: List<BatteryEntry>,
  machines: List<MachineEntry>,
  planner_batteries: BatteryNames? = none,
  poll_seconds: Seconds = 5s,
  margin_seconds: Seconds = 30s,
  empty_at_percent: Percent = 5,
  shed_minor_at_percent: Percent = 80,
  shed_normal_at_percent: Percent = 30,
  settle_seconds: Seconds = 1m,
}

data BatteryEntry is Json {
  name: Name,
  watt_hours: WattHours,
  other_watts: Watts = 0,
  poll: ShellLine,
  measure: Bool = true,
}

data MachineEntry is Json {
  name: Name,
  watts: Watts,
  importance: Importance = :normal,
  stop_seconds: Seconds,
  start_seconds: Seconds = 5m,
  batteries: BatteryNames,
  needs: List<Text> = [],
  stop_at_percent: Percent?? = none,  // A null is `some(none)`.
  stop: ShellLine,
  force_off: ShellLine,
  start: ShellLine,
  is_on: ShellLine? = none,
}

pub data Invalid { reason: Text }

// Whether this machine has the entry's name, and needs every machine that the entry names.
spec fn has_named_needs(machines: [Machine], machine: Machine, entry: MachineEntry) -> Bool {
  machine.name == entry.name and every name in entry.needs {
    any need in machine.needs { need < machines.size and machines[need].name == name }
  }
}

// Whether it needs nothing but those, and what they need.
spec fn has_no_other_needs(machines: [Machine], machine: Machine, entry: MachineEntry) -> Bool {
  every need in machine.needs {
    any named in machine.needs {
      named < machines.size
        and entry.needs.has(machines[named].name)
        and (need == named or machines[named].needs.has(need))
    }
  }
}

spec fn is_wired_as(machines: [Machine], machine: Machine, entry: MachineEntry) -> Bool {
  has_named_needs(machines, machine, entry) and has_no_other_needs(machines, machine, entry)
}

spec fn names_differ(machines: [Machine]) -> Bool {
  every later in 0..machines.size {
    every earlier in 0..later { machines[earlier].name != machines[later].name }
  }
}

pub fn parse(text: [u8]) -> Closet {
  claim if succeeds {
    needs_are_complete(result.machines) and names_differ(result.machines)
  }

  claim if succeeds { battery_names_differ(result.batteries) }

  // No machine in the file is left out, and each needs just what the file says, however indirectly.
  claim if succeeds {
    last json.decode_strict<ClosetFile> returned described and every entry in described.machines {
      any machine in result.machines { is_wired_as(result.machines, machine, entry) }
    }
  }

  file = json.decode_strict<ClosetFile>(text) catch e { fail Invalid { reason: "{e}" } }
  battery_positions = positions_of(file.batteries.map(entry => entry.name), "batteries")
  closet = Closet {
    batteries: file.batteries.map(entry => Battery {
      name: entry.name,
      watt_hours: entry.watt_hours,
      other_watts: entry.other_watts,
      poll: entry.poll,
      may_measure: entry.measure,
    }),
    machines: wire_up(needs_first(file.machines), battery_positions),
    planner_batteries: match file.planner_batteries {
      some(names) => look_up(names, battery_positions, "battery", "planner_batteries")
      none => []
    },
    poll_interval: file.poll_seconds,
    margin: file.margin_seconds,
    empty_at: file.empty_at_percent,
    shed_minor_at: file.shed_minor_at_percent,
    shed_normal_at: file.shed_normal_at_percent,
    settle_time: file.settle_seconds,
  }

  // The margin has to cover the time that an outage can go unnoticed.
  if closet.margin <= closet.silence_limit() {
    fail Invalid { reason: "margin_seconds must be more than three times poll_seconds" }
  }

  if closet.shed_minor_at < closet.shed_normal_at {
    fail Invalid { reason: "shed_minor_at_percent can't be below shed_normal_at_percent" }
  }

  // A battery that the planner seemed to draw nothing from would seem to last for ever.
  for battery in closet.planner_batteries {
    Battery { name, other_watts, .. } = closet.batteries[battery]
    if other_watts == 0 {
      fail Invalid {
        reason: "planner_batteries: {name} feeds the planner, so it needs other_watts",
      }
    }
  }

  closet
}

fn positions_of(names: [Text], kind: Str) -> Map<Text, Size> {
  claim if succeeds {
    every position in 0..names.size { result.get(names[position]) == position }
  }

  claim if succeeds {
    every name, position in result { position < names.size and names[position] == name }
  }

  var positions = Map<Text, Size>()
  for position, name in names {
    if positions.has(name) { fail Invalid { reason: "two {kind} are named {name}" } }
    positions[name] = position
  }

  positions
}

// Returns the positions of these names in order, without repeats.
fn look_up(names: [Text], positions: Map<Text, Size>, kind: Str, owner: Str) -> List<Size> {
  claim if succeeds {
    every name in names { positions.get(name) is some(at) and result.has(at) }
  }

  claim if succeeds {
    every at in result {
      any name in names { positions.get(name) == at }
    }
  }

  var found = List<Size>()
  for name in names {
    position = positions.get(name)
      else fail Invalid { reason: "{owner}: there's no {kind} named {json.quote(name)}" }
    found.push_unique(position)
  }

  found.sorted()
}

fn needs_first(entries: [MachineEntry]) -> List<MachineEntry> {
  claim if succeeds {
    every entry in entries { result.has(entry) }
  }

  positions = positions_of(entries.map(entry => entry.name), "machines")
  var needs = graph.Graph.new()
  for entry in entries {
    for need in look_up(entry.needs, positions, "machine", entry.name) { needs.add(need) }
    needs.end_node()
  }

  order = needs.reverse_toposort() catch cycle {
    names = cycle.nodes.map(node => entries[node].name).join(", ")
    fail Invalid { reason: "these machines' needs go in a circle: {names}" }
  }

  order.map(node => entries[node])
}

fn with_indirect_needs(named: [Size], machines: [Machine]) -> List<Size> {
  claim every need in named {
    need < machines.size
      and result.has(need)
      and every further in machines[need].needs { result.has(further) }
  }

  claim every found in result {
    any need in named { found == need or machines[need].needs.has(found) }
  }

  var needs = Set<Size>()
  for need in named {
    needs.add(need)
    needs.extend(machines[need].needs)
  }

  needs.keys().sorted()
}

fn level_of(entry: MachineEntry) -> Percent? {
  level = (try entry.stop_at_percent)
    else fail Invalid { reason: "{entry.name}: stop_at_percent must be 0 to 100, and not null" }
  level
}

fn wire_up(entries: [MachineEntry], battery_positions: Map<Text, Size>) -> List<Machine> {
  claim if succeeds { needs_are_complete(result) and names_differ(result) }
  claim if succeeds {
    result.size == entries.size
      and every at in 0..entries.size { is_wired_as(result, result[at], entries[at]) }
  }

  positions = positions_of(entries.map(entry => entry.name), "machines")
  var machines = List<Machine>()
  for index, entry in entries {
    invariant machines.size == index and needs_are_complete(machines)
    invariant every at in 0..index { is_wired_as(machines, machines[at], entries[at]) }

    named = look_up(entry.needs, positions, "machine", entry.name)
    needs = with_indirect_needs(named, machines)
    prove every need in needs {
      every further in machines[need].needs { needs.has(further) }
    }

    prove every at in named { entry.needs.has(machines[at].name) }
    machines.push(Machine {
      name: entry.name,
      watts: entry.watts,
      importance: entry.importance,
      stop_time: entry.stop_seconds,
      start_time: entry.start_seconds,
      batteries: look_up(entry.batteries, battery_positions, "battery", entry.name),
      needs,
      level: level_of(entry),
      commands: Commands {
        stop: entry.stop,
        force_off: entry.force_off,
        start: entry.start,
        is_on: entry.is_on,
      },
    })

    prove has_named_needs(machines, machines[index], entry)
  }

  machines
}
