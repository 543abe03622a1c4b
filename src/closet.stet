// What's in the closet, and how it's wired. Batteries and machines are known by their positions.

// These ranges are far beyond any closet. They keep the arithmetic on energy from overflowing.
pub type Watts = Int where 0 <= it <= 1_000_000
pub type WattHours = Int where 1 <= it <= 1_000_000
pub type Percent = Int where 0 <= it <= 100

// The watt-hours that a battery was measured to hold.
pub type Figure = Decimal(1) where it >= 0.1
pub type Figures = Map<Text, Figure>  // by battery name

pub type Importance = minor | normal | vital

pub fn Importance.is_above(self, other: Importance) -> Bool { Int(self) > Int(other) }

pub data Battery {
  name: Text,
  watt_hours: WattHours,
  other_watts: Watts = 0,  // drawn by what's never stopped, such as a switch
  poll: Text = "",
  may_measure: Bool = true,
  figure: Figure? = none,
}

// The watt-hours that it's taken to hold when full.
pub fn Battery.capacity(self) -> Figure {
  listed = Figure.units(@watt_hours * 10)
  min(listed, @figure else listed)
}

pub data Machine {
  name: Text,
  watts: Watts,
  importance: Importance = :normal,
  stop_time: Duration,        // This is also its grace period.
  start_time: Duration = 5m,  // A start that takes longer has failed.
  batteries: List<Size>,
  // All that it relies on, whether directly or through other machines.
  needs: List<Size> = [],
  level: Percent? = none,  // It goes once any one of its batteries is down to this charge.
  commands: Commands = Commands {},
}

pub data Commands { stop: Text = "", force_off: Text = "", start: Text = "", is_on: Text? = none }

pub data Closet {
  batteries: List<Battery>,
  // Each machine comes after all that it needs, so one pass in either direction follows every
  // chain of reliance.
  machines: List<Machine>,
  // Those that feed the planner's computer and network. With none, it's taken to outlast them all.
  planner_batteries: List<Size> = [],
  poll_interval: Duration = 5s,
  // Each machine is budgeted to draw power for this long after its grace period.
  margin: Duration = 30s,
  // A battery counts as empty at this charge, since gauges are coarse.
  empty_at: Percent = 5,
  shed_minor_at: Percent = 80,
  shed_normal_at: Percent = 30,
  // Mains power has to have been steady for this long before anything restarts.
  settle_time: Duration = 1m,
}

pub fn Closet.with_figures(take self, figures: Figures) -> Closet {
  for edit battery in @batteries {
    battery.figure = if battery.may_measure { figures.get(battery.name) } else { none }
  }

  self
}

// How much each machine matters, which is as much as the most important of the counted machines
// that need it, if that's more than its own importance.
pub fn Closet.ranks(self, counts: fn(Int) -> Bool) -> List<Importance> {
  claim result.size == @machines.size
  claim every index, machine in @machines {
    Int(result[index]) >= Int(machine.importance)
      and if counts(index) {
        every need in machine.needs {
          need < result.size and Int(result[need]) >= Int(machine.importance)
        }
      }
  }

  claim every index, machine in @machines {
    result[index] == machine.importance
      or any user in @machines { user.needs.has(index) and result[index] == user.importance }
  }

  var ranks = @machines.map(machine => machine.importance)
  for index, user in @machines {
    if not counts(index) { continue }
    for need in user.needs {
      if user.importance.is_above(ranks[need]) { ranks[need] = user.importance }
    }
  }

  ranks
}

// A battery that hasn't answered for this long is no longer trusted to be on mains power.
pub fn Closet.silence_limit(self) -> Duration { @poll_interval * 3 }

// Describes wiring that's allowed, but whose effects may surprise its owner.
pub fn Closet.warnings(self) -> List<Text> {
  var warnings = List<Text>()
  for user in @machines {
    weak_link = user.needs.first_where(need => {
      user.batteries.any(battery => not @machines[need].batteries.has(battery))
    })

    needed = @machines[weak_link else continue]
    warnings.push(
      "{user.name} has a battery that {needed.name} lacks, so it may be stopped "
        + "for {needed.name}'s sake while its own supply is healthy"
    )
  }

  warnings
}
