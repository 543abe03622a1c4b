import ./samples { closet_json }

fn refusal(from: Str, to: Str) -> Text {
  expect closet_json.contains(from)
  _ = parse(closet_json.replace(from, to)) catch e { return e.reason }
  "accepted"
}

test "machines come after what they need, and know what they need indirectly" {
  machines = parse(closet_json).machines
  expect machines.map(machine => machine.name) == ["nas", "db", "web", "build"]
  expect machines.map(machine => machine.needs) == [[], [0], [0, 1], []]
  expect machines.map(machine => machine.batteries) == [[0, 1], [0, 1], [0], [1]]
}

test "a battery that's named twice is still one supply" {
  closet = parse(closet_json.replace(`["left"]`, `["left", "left"]`))
  expect closet.machines[2].batteries == [0]
}

test "each of the closet's settings is taken from the file" {
  settings = """
    "poll_seconds": 2, "margin_seconds": 11, "settle_seconds": 17, "empty_at_percent": 9,
    "shed_minor_at_percent": 61, "shed_normal_at_percent": 23, "machines"
    """
  expect parse(closet_json.replace(`"machines"`, settings)) == Closet {
    ..parse(closet_json),
    poll_interval: 2s,
    margin: 11s,
    settle_time: 17s,
    empty_at: 9,
    shed_minor_at: 61,
    shed_normal_at: 23,
  }
}

test "wiring that makes no sense is refused" {
  expect refusal(`"name": "right"`, `"name": "left"`) == "two batteries are named left"
  expect refusal(`"name": "build"`, `"name": "web"`) == "two machines are named web"
  expect refusal(`["left"]`, `["lift"]`) == `web: there's no battery named "lift"`
  expect refusal(`["db"]`, `["bd"]`) == `web: there's no machine named "bd"`
  expect refusal(`["db"]`, `["web"]`) == "these machines' needs go in a circle: web"
  expect refusal(`["nas"]`, `["web"]`) == "these machines' needs go in a circle: web, db"
  expect refusal(`["left"]`, "[]").contains("must name a battery")
}

test "values that make no sense are refused" {
  expect refusal(`"watts": 300`, `"watts": -1`).contains("machines[3].watts")
  expect refusal(`"stop_seconds": 10`, `"stop_seconds": 0`).contains("from 0.01 to 86400")
  expect refusal(`"stop-web"`, `" "`).contains("must be a shell command")
  expect refusal(`"name": "web"`, `"name": "a\nb"`).contains("must be printable")
  expect refusal(`"needs": ["db"]`, `"need": ["db"]`).contains("need")
  expect refusal(`"machines"`, `"poll_seconds": 10, "machines"`)
    == "margin_seconds must be more than three times poll_seconds"
  expect refusal(`"machines"`, `"shed_minor_at_percent": 29, "machines"`)
    == "shed_minor_at_percent can't be below shed_normal_at_percent"
}

test "the planner's batteries are taken from the file, and each has to be one that it draws on" {
  named = closet_json.replace(`"machines"`, `"planner_batteries": ["right", "right"], "machines"`)
  expect parse(named) == Closet { ..parse(closet_json), planner_batteries: [1] }
  expect parse(closet_json).planner_batteries == []

  expect refusal(`"machines"`, `"planner_batteries": [], "machines"`)
    .contains("must name a battery")
  expect refusal(`"machines"`, `"planner_batteries": ["top"], "machines"`)
    == `planner_batteries: there's no battery named "top"`
  expect refusal(`"machines"`, `"planner_batteries": ["right", "left"], "machines"`)
    == "planner_batteries: left feeds the planner, so it needs other_watts"
}

test "a machine's level is a whole number from 0 to 100, if it has one" {
  level = each(0, 40, 100)
  closet =
    parse(closet_json.replace(`"watts": 300`, "\"watts\": 300, \"stop_at_percent\": {level}"))
  expect closet.machines.map(machine => machine.level) == [none, none, none, level]
}

test "a level that isn't a whole number from 0 to 100 is refused by its field's name" {
  level = each("-1", "101", "50.5", "1e99", `"50"`, "true", "null", "[50]")
  expect refusal(`"watts": 300`, "\"watts\": 300, \"stop_at_percent\": {level}")
    .contains("stop_at_percent")
}
