import ./samples { closet_of, draining, on_mains, silent }

fn says(status: Str, charge: Str) -> (Bool, Percent)? {
  output = "battery.charge.low: 10\nbattery.charge: {charge}\nups.status: {status}\nups.load: 7\n"
  parse(output).map(reading => (reading.is_on_mains, reading.percent))
}

test says {
  "OL", "100"        => (true, 100)
  "OL CHRG LB", "8"  => (true, 8)
  "OB DISCHRG", "57" => (false, 57)
  "OB", "57.9"       => (false, 57)
  "OL OB", "57"      => (false, 57)
  "OB LB", "57"      => (false, 0)
  "OB LB", ""        => (false, 0)
  "OL OFF", "100"    => (false, 0)
  "WAIT", "100"      => none
  "OB", "101"        => none
  "OB", "-1"         => none
  "OB", "nan"        => none
}

expect parse("") is none
expect parse("ups.status: OL") is none

fn assumed(joules: Size) -> Supply { Supply { ..silent(joules), state: :silent_after_mains } }

const awaited = Supply { state: :awaited, charge: 0 }
const presumed_dead = Supply { state: :presumed_dead, charge: 0 }

fn half_full(is_on_mains: Bool) -> Gauge? {
  gauge = Gauge(closet_of([]), 0, Reading { is_on_mains, percent: 50 }, 10s)
  Gauge { ..gauge, reckoned: draining(170_000).charge }
}

test "a battery that falls silent is taken to have been draining since it last answered" {
  gauges = [half_full(true), half_full(false)]
  expect supplies(closet_of([]), gauges, 12.9s, false) == [on_mains(180_000), draining(170_000)]
  expect supplies(closet_of([]), gauges, 13s, false) == [assumed(170_000), silent(170_000)]
}

test "a battery that has never answered is empty, which matters once another reports an outage" {
  expect supplies(closet_of([]), [none, half_full(true)], 10s, false)[0] == awaited
  expect supplies(closet_of([]), [none, half_full(false)], 10s, false)[0] == presumed_dead
  expect supplies(closet_of([]), [none, half_full(false)], 2s, false)[0] == awaited
}

test "a battery that hasn't answered in three polls is empty if the last run ended in an outage" {
  gauges = [none, each(none, half_full(true))]
  expect supplies(closet_of([]), gauges, 2.9s, true)[0] == awaited
  expect supplies(closet_of([]), gauges, 3s, true)[0] == presumed_dead
}

test "the smoothed charge is carried on only while it lies within what the gauge shows" {
  closet = closet_of([])
  for (before, after) in [(179_000, 180_000), (183_000, 183_000), (183_600, 180_000)] {
    var latest = Gauge(closet, 0, Reading { is_on_mains: false, percent: 50 }, 10s)
    latest.carry_on_from(Gauge { ..latest, smoothed: draining(before).charge }, 100.0, closet, 0)
    expect smooth([draining(180_000)], [latest]) == [draining(after)]
  }
}

test "a new figure leaves the smoothed charge just as far between two of the gauge's steps" {
  closet = closet_of([]).with_figures(Map.of_pairs([("left", 50.0)]))
  var latest = Gauge(closet, 0, Reading { is_on_mains: false, percent: 50 }, 10s)
  latest.carry_on_from(Gauge { ..latest, smoothed: draining(183_000).charge }, 100.0, closet, 0)
  expect smooth([draining(90_000)], [latest]) == [draining(91_500)]
}
