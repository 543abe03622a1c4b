// Follows a battery's discharges while `watch` runs, and says what its figure should be.
import ./closet { Battery, Closet, Figure, Percent }
import ./discharge { Discharge }
import ./energy { Supply }
import ./gauge { Gauge, Reading }

// A battery has one only while it's in a discharge.
pub data Meter {
  discharge: Discharge,
  ceiling: Figure?,           // its figure when the discharge began
  has_lowered: Bool = false,  // what the battery holds
}

// Takes a battery's answer, and returns its new figure if that gives a measurement.
pub fn hear(edit meter: Meter?, battery: Battery, reading: Reading, empty_at: Percent) -> Figure? {
  if not battery.may_measure or reading.is_on_mains or reading.percent <= empty_at {
    meter = none
    return none
  }

  edit running = meter else {
    meter = Meter { discharge: Discharge(reading.percent), ceiling: battery.figure }
    return none
  }

  // A light load flatters a battery, so no discharge may raise its figure.
  measured = try running.discharge.hear(reading.percent)
  figure = min(measured, running.ceiling else measured)
  if figure < battery.capacity() { running.has_lowered = true }
  figure
}

// Adds what the batteries have supplied in the time up to `now`, and ends each discharge whose
// battery has fallen silent, or feeds nothing. The `supplies` are as they were when that time
// began.
pub fn advance(
  edit meters: [Meter?],
  closet: Closet,
  gauges: [Gauge?],
  supplies: [Supply],
  elapsed: Duration,
  now: Duration,
  may_be_on: fn(Int) -> Bool,
) {
  if meters.all(meter => meter is none) { return }
  recent = gauges.map(gauge => recent_reading(closet, gauge, now))

  // A figure that's too low can have a battery reckoned empty between its answers. If that took
  // away its load, the next measurement would be too low as well.
  is_live = List.filled_by(supplies.size, battery => {
    supplies[battery].is_live()
      or (recent[battery] is some(said) and said.percent > closet.empty_at)
  })

  loads = discharge.loads(closet, is_live, may_be_on)
  for battery, edit meter in meters {
    if recent[battery] is none or loads[battery] == 0 { meter = none }
    if edit meter is some(running) { running.discharge.supply(loads[battery], elapsed) }
  }
}

fn recent_reading(closet: Closet, gauge: Gauge?, now: Duration) -> Reading? {
  known = try gauge
  if now - known.heard_at < closet.silence_limit() { known.reading } else { none }
}
