// The closets that the commands are tested on. These types share nothing with src/config.stet, so a
// field that's renamed there fails here.
import json { Json }
import server/scenarios { write_file }
import /src/samples { closet_json }

pub type Importance = minor | normal | vital

pub data ClosetFile {
  batteries: List<BatteryEntry>,
  machines: List<MachineEntry>,
  planner_batteries: List<Text> = [],
  poll_seconds: F64? = none,
  margin_seconds: Int? = none,
}

pub data BatteryEntry {
  name: Text,
  watt_hours: Int,
  other_watts: Int = 0,
  measure: Bool = true,
  poll: Text,
}

pub data MachineEntry {
  name: Text,
  batteries: List<Text>,
  watts: Int,
  stop_seconds: Int,
  importance: Importance = :normal,
  needs: List<Text> = [],
  stop_at_percent: Int? = none,
  start_seconds: Int? = none,
  stop: Text,
  force_off: Text,
  start: Text,
  is_on: Text? = none,
}

// What a test doesn't set is left out of the file, so the program's own defaults are tested.
ClosetFile is Json { omits_defaults = true }
BatteryEntry is Json { omits_defaults = true }
MachineEntry is Json { omits_defaults = true }

pub fn write_closet(closet: ClosetFile, path: Str = "closet.json") {
  write_file(path, json.encode(closet))
}

// Each command here is one word, as in test/closet.json, so that a test can script it.
pub fn battery(
  name: Str,
  watt_hours: Int,
  other_watts: Int = 0,
  measure: Bool = true,
) -> BatteryEntry {
  BatteryEntry { name, watt_hours, other_watts, measure, poll: "poll-{name}" }
}

pub fn machine(
  name: Str,
  batteries: [Str],
  watts: Int,
  stop_seconds: Int,
  importance: Importance = :normal,
  needs: [Str] = [],
  level: Int? = none,
) -> MachineEntry {
  MachineEntry {
    name,
    batteries: batteries.map(each => copy each),
    watts,
    stop_seconds,
    importance,
    needs: needs.map(each => copy each),
    stop_at_percent: level,
    stop: "stop-{name}",
    force_off: "force-{name}",
    start: "start-{name}",
  }
}

pub fn ClosetFile.machine(self, name: Str) -> edit MachineEntry {
  @machines[@machines.find_where(each => each.name == name) else panic("the test has this machine")]
}

// The one in test/closet.json, which every test begins with.
pub fn sample() -> ClosetFile {
  json.decode_strict<ClosetFile>(closet_json) catch e { panic("test/closet.json is sound: {e}") }
}

// Left is a small battery, and right a large one.
pub fn uneven(machines: [MachineEntry]) -> ClosetFile {
  ClosetFile { batteries: [battery("left", 100), battery("right", 900)], machines }
}

// The same, but the planner draws 30 W from left.
pub fn planner_on_left(machines: [MachineEntry]) -> ClosetFile {
  var closet = ClosetFile { ..uneven(machines), planner_batteries: ["left"] }
  closet.batteries[0].other_watts = 30
  closet
}

pub fn slow_nas() -> MachineEntry {
  machine("nas", ["right"], watts: 120, stop_seconds: 300, importance: :vital)
}

pub fn nas_and_build() -> ClosetFile {
  uneven([
    machine("nas", ["left"], watts: 120, stop_seconds: 300, importance: :vital),
    machine("build", ["left", "right"], watts: 800, stop_seconds: 20, importance: :minor),
  ])
}

// With no level, build would run to 19:12, and nas to 5:54.
pub fn build_with_level(level: Int) -> ClosetFile {
  var closet = nas_and_build()
  closet.machine("nas").watts = 100
  closet.machine("build").stop_at_percent = level
  closet
}

// nas has only left. build is shed from both batteries when right, of this size, is down to 80%.
pub fn shed_build(right_watt_hours: Int) -> ClosetFile {
  ClosetFile {
    batteries: [battery("left", 40), battery("right", right_watt_hours)],
    machines: [
      machine("nas", ["left"], watts: 50, stop_seconds: 240, importance: :vital),
      machine("build", ["left", "right"], watts: 400, stop_seconds: 30, importance: :minor),
    ],
  }
}

// Left is listed at these watt-hours, and tests have it hold 200. With all on, it supplies 180 W.
pub fn worn(watt_hours: Int = 400, measure: Bool = true) -> ClosetFile {
  ClosetFile {
    batteries: [
      battery("left", watt_hours, other_watts: 20, measure: measure),
      battery("right", 400),
    ],
    machines: [
      machine("nas", ["left"], watts: 100, stop_seconds: 300, importance: :vital),
      machine("build", ["left", "right"], watts: 120, stop_seconds: 30, importance: :minor, needs: [
        "nas",
      ]),
    ],
  }
}

// build has to go early if the planner, on left, is to see nas off.
pub fn planner_and_dns() -> ClosetFile {
  ClosetFile {
    planner_batteries: ["left"],
    batteries: [battery("left", 100, other_watts: 25, measure: false), battery("right", 900)],
    machines: [
      machine("nas", ["right"], watts: 100, stop_seconds: 600, importance: :vital),
      machine("dns", ["right"], watts: 10, stop_seconds: 10, importance: :vital),
      machine("build", ["left"], watts: 375, stop_seconds: 10, importance: :vital),
    ],
  }
}
