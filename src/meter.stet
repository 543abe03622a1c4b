// Follows a battery's discharges while `watch` runs, and says what its figure should be.
import ./closet { Battery, Closet, Figure, Percent }
import ./discharge { Discharge }
import ./energy { Supply }
import ./gauge { Gauge, Reading }

// A battery has one only while it's in a discharge.
pub data Meter {
  discharge: Discharge,
  ceiling: Figure?,           // its figure when the discharge began
  has_lowered: Bool = false,  // what the battery holds
  // Measurements that wait until the battery's load is known up to the time that they were taken.
  unconfirmed: List<(Duration, Figure)> = [],
}

// How far a battery's load is known. One that shares a machine with it may have died just after its
// latest answer, unless that already showed it empty.
pub fn load_known_until(
  closet: Closet,
  gauges: [Gauge?],
  battery: Size,
  now: Duration,
) -> Duration {
  var until = now
  for machine in closet.machines {
    if not machine.batteries.has(battery) { continue }
    for partner in machine.batteries {
      if partner != battery and not is_shown_empty(closet, gauges[partner]) {
        until = min(until, gauges[partner]?.heard_at else 0s)
      }
    }
  }

  until
}

fn is_shown_empty(closet: Closet, gauge: Gauge?) -> Bool {
  gauge is some(known) and known.reading.shows_empty(closet.empty_at)
}

// Takes a battery's answer, and returns its new figure if that gives or confirms a measurement.
pub fn hear(
  edit meter: Meter?,
  battery: Battery,
  reading: Reading,
  empty_at: Percent,
  now: Duration,
  known_until: Duration,
) -> Figure? {
  if not battery.may_measure or reading.is_on_mains or reading.shows_empty(empty_at) {
    meter = none
    return none
  }

  edit running = meter else {
    meter = Meter { discharge: Discharge(reading.percent), ceiling: battery.figure }
    return none
  }

  if running.discharge.hear(reading.percent) is some(taken) {
    running.unconfirmed.push((now, taken))
  }

  (_, measured) = try running.unconfirmed.last_where(((time, _)) => time <= known_until)
  running.unconfirmed.retain(((time, _)) => time > known_until)

  // A light load flatters a battery, so no discharge may raise its figure.
  figure = min(measured, running.ceiling else measured)
  if figure < battery.capacity() { running.has_lowered = true }
  figure
}

// Adds what the batteries have supplied in the time up to `now`, and ends each discharge whose
// battery has fallen silent, feeds nothing, or shares a machine with a silent one. The `supplies`
// are as they were when that time began.
pub fn advance(
  edit meters: [Meter?],
  closet: Closet,
  gauges: [Gauge?],
  supplies: [Supply],
  elapsed: Duration,
  now: Duration,
  may_be_on: fn(Int) -> Bool,
) {
  if meters.all(meter => meter is none) { return }
  is_answering = gauges.map(gauge => gauge?.is_silent(closet, now) == false)

  // A figure that's too low can have a battery reckoned empty between its answers. If that took
  // away its load, the next measurement would be too low as well.
  is_live = List.filled_by(supplies.size, battery => {
    supplies[battery].is_live()
      or (is_answering[battery] and not is_shown_empty(closet, gauges[battery]))
  })

  loads = discharge.loads(closet, is_live, may_be_on)
  for battery, edit meter in meters {
    is_load_unknown = now - load_known_until(closet, gauges, battery, now) >= closet.silence_limit()
    if not is_answering[battery] or loads[battery] == 0 or is_load_unknown { meter = none }
    if edit meter is some(running) { running.discharge.supply(loads[battery], elapsed) }
  }
}
