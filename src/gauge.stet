// What a battery has said, and what to believe about it between its answers.
import ./closet { Closet, Figure, Percent }
import ./energy { Energy, State, Supply }

pub data Reading { is_on_mains: Bool, percent: Percent }

pub fn Reading.shows_empty(self, empty_at: Percent) -> Bool {
  not @is_on_mains and @percent <= empty_at
}

// Reads what Network UPS Tools' `upsc` prints, or returns none if that doesn't show the state.
pub fn parse(output: Str) -> Reading? {
  flags = (try variable(output, "ups.status")).words().list()

  // These hold whatever the gauge shows: the output is off, or the battery itself says it's low.
  if flags.has("OFF") or (flags.has("OB") and flags.has("LB")) {
    return Reading { is_on_mains: false, percent: 0 }
  }

  if not flags.has("OL") and not flags.has("OB") { return none }
  charge = try (try variable(output, "battery.charge")).to_float()
  Reading { is_on_mains: not flags.has("OB"), percent: try Percent.of(try charge.floor().to_int()) }
}

fn variable(output: Str, name: Str) -> Str? {
  for line in output.lines() {
    (key, value) = line.cut(':')
    if key.trim() == name { return (try value).trim() }
  }

  none
}

// Times count from when the watch began.
pub data Gauge {
  reading: Reading,
  heard_at: Duration,
  // What would be left if the battery had been carrying its load ever since the reading.
  reckoned: Energy,
  // The same, but carried on from earlier readings for as long as the later ones agree with it. So
  // it doesn't jump about as readings are rounded down.
  smoothed: Energy,
}

pub fn Gauge.new(closet: Closet, battery: Size, reading: Reading, now: Duration) -> Gauge {
  charge = energy.charge_at(closet, battery, reading.percent)
  Gauge { reading, heard_at: now, reckoned: charge, smoothed: charge }
}

pub fn Gauge.is_silent(self, closet: Closet, now: Duration) -> Bool {
  now - @heard_at >= closet.silence_limit()
}

// The `earlier` gauge took the battery to hold `held`, which a measurement may have changed since.
pub fn Gauge.carry_on_from(edit self, earlier: Gauge, held: Figure, closet: Closet, battery: Size) {
  carried = i128(earlier.smoothed) * closet.batteries[battery].capacity().units / held.units
  next_step = energy.charge_at(closet, battery, min(@reading.percent + 1, 100))
  if @smoothed < carried < next_step { @smoothed = Int(carried) }
}

// Whether any battery's latest answer said that it wasn't on mains. If this run began in an outage,
// that goes for each one that hasn't answered it.
pub fn has_outage(gauges: [Gauge?], began_in_outage: Bool) -> Bool {
  gauges.any(gauge => if gauge is some(known) {
    not known.reading.is_on_mains
  } else {
    began_in_outage
  })
}

// What to believe about each battery. One that has never answered has no Gauge.
pub fn supplies(
  closet: Closet,
  gauges: [Gauge?],
  now: Duration,
  began_in_outage: Bool,
) -> List<Supply> {
  is_outage = has_outage(gauges, began_in_outage)
  List.filled_by(gauges.size, battery => {
    gauge = gauges[battery] else {
      is_overdue = is_outage and now >= closet.silence_limit()
      return Supply { state: if is_overdue { :presumed_dead } else { :awaited }, charge: 0 }
    }

    state = answered_state(gauge.reading.is_on_mains, gauge.is_silent(closet, now))
    shown = energy.charge_at(closet, battery, gauge.reading.percent)
    Supply { state, charge: if state is :on_mains { shown } else { gauge.reckoned } }
  })
}

table answered_state(said_mains: Bool, is_silent: Bool) -> State {
  true  | false => :on_mains
  false | false => :on_battery
  true  | true  => :silent_after_mains
  false | true  => :silent_after_outage
}

// These supplies, with the smoothed charge for each battery that has answered.
pub fn smooth(supplies: [Supply], gauges: [Gauge?]) -> List<Supply> {
  List.filled_by(supplies.size, battery => {
    Supply { ..supplies[battery], charge: gauges[battery]?.smoothed else supplies[battery].charge }
  })
}
