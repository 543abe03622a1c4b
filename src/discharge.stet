// Measures what a battery holds, by how far its gauge falls for the energy that it supplies.
import ./closet { Closet, Figure, Percent }
import ./energy { tenth_of_a_watt_hour }

// The gauge has to fall this far, or its coarseness would swamp a measurement.
const least_fall = 10

// In parts of a watt, so that a machine's share is exact among up to 16 batteries. The plan rounds
// shares up to a watt to be safe, but here that would flatter the battery.
pub type Load = Int where it >= 0

const parts_per_watt = 720_720

// What each battery supplies while it's live, by the closet's figures.
pub fn loads(closet: Closet, is_live: [Bool], may_be_on: fn(Int) -> Bool) -> List<Load> {
  var parts = closet.batteries.map(battery => Load(battery.other_watts * parts_per_watt))
  for index, machine in closet.machines {
    if not may_be_on(index) { continue }
    live_count = machine.batteries.count(battery => is_live[battery])
    for battery in machine.batteries {
      if is_live[battery] {
        parts[battery] += machine.watts * parts_per_watt / live_count
      }
    }
  }

  parts
}

// Whether the arithmetic can hold so long a discharge. It takes thousands of years not to.
pub fn is_measurable(load: Load, seconds: Int) -> Bool {
  seconds < forever.seconds() and i128(load) * seconds / parts_per_watt <= Int.max_value()
}

pub type Discharge {
  pub readonly lowest: Percent,
  // Gauges sag at first, so measuring begins at the first reading that's lower than the first.
  pub readonly beginning: Percent? = none,
  pub readonly supplied: i128 = 0,  // since that beginning, as a Load times microseconds
}

pub fn Discharge.new(first: Percent) -> Discharge { Discharge { lowest: first } }

pub fn Discharge.supply(edit self, load: Load, time: Duration) {
  if @beginning is not none { @supplied += i128(load) * time.micros() }
}

// Takes a later reading, and returns the measurement that it gives, if any.
pub fn Discharge.hear(edit self, percent: Percent) -> Figure? {
  claim @lowest == min(old @lowest, percent) and @supplied == old @supplied
  claim @beginning
    == if old @beginning is none and percent < old @lowest { some(percent) } else { old @beginning }
  claim (result is not none)
    == (percent < old @lowest and old @beginning is some(began) and began - percent >= 10)

  // It's the energy times 100 over the points fallen, rounded down to a tenth, and at least that.
  claim if result is some(figure) and @beginning is some(began) {
    per_tenth = (began - percent) * parts_per_watt * 360 * 1_000_000
    @supplied * 100 < (figure.units + 1) * per_tenth
      and (figure == 0.1 or figure.units * per_tenth <= @supplied * 100)
  }

  if percent >= @lowest { return none }
  @lowest = percent
  beginning = @beginning else percent
  @beginning = beginning
  fall = beginning - percent
  if fall < least_fall { return none }
  tenths = @supplied * 100 / (fall * parts_per_watt * tenth_of_a_watt_hour)
  Figure.units(max(Int(tenths), 1))
}
