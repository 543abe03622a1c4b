// Draws closets for the generated tests.
import random
import /src/closet { Battery, Closet, Importance, Machine, Percent }
import ./models { reserve_joules }

// Some of up to four batteries, with a bit for each.
pub type Wiring = Int where 1 <= it <= 15

pub const left = 1
pub const right = 2
pub const both = 3

// Which batteries these are in a closet of `count`. A wiring that's too large wraps around.
pub fn picked(wiring: Wiring, count: Int) -> List<Size> {
  bits = (wiring - 1) % ((1 << count) - 1) + 1
  batteries: List<Size> = List.filled_by(count, battery => battery)
  batteries.filter(battery => (bits >> battery) % 2 == 1)
}

pub type Temper = prompt | last_second | hangs | refuses
pub type Load = Int where 0 <= it <= 900
pub type StopSeconds = Int where 2 <= it <= 100
pub type Seconds = Int where 0 <= it <= 120
pub type SpareWattHours = Int where 0 <= it <= 20

// Bit n of `needs` says that it needs machine n, if that's an earlier one.
pub data Box {
  watts: Load,
  stop_seconds: StopSeconds,
  wiring: Wiring,
  importance: Importance = :normal,
  needs: u8 = 0,
  temper: Temper = :last_second,
  level: Percent? = none,
}

pub type Boxes = List<Box> where 1 <= it.size <= 6

pub type Spares = List<SpareWattHours> where 1 <= it.size <= 4

// There's a battery for each spare, which is just large enough for a shutdown, plus that spare.
pub data Design { boxes: Boxes, spares: Spares, is_measured: Bool = true }

// Generated values lean toward small ones, so this draws crowded closets with uneven loads.
pub fn crowded(seed: u64) -> Design {
  var rng = random.new(seed), boxes = List<Box>()
  battery_count = [1, 2, 2, 2, 3, 4][rng.below(6)]
  for _ in 0..3 + rng.below(4) {
    boxes.push(Box {
      watts: 1 + rng.below(if rng.below(2) == 0 { 30 } else { 900 }),
      stop_seconds: 2 + rng.below(99),
      wiring: 1 + rng.below((1 << battery_count) - 1),
      importance: Importance.all[rng.below(3)],
      needs: u8(rng.below(256) & rng.below(256)),
      temper: Temper.all[rng.below(4)],
    })
  }

  spares = List.filled_by(battery_count, _ => SpareWattHours(rng.below(21)))
  Design { boxes, spares, is_measured: rng.below(2) == 0 }
}

// Gives about half of the machines a level.
pub fn Design.with_levels(take self, seed: u64) -> Design {
  var rng = random.new(seed +% 1)
  for edit box in @boxes {
    if rng.below(2) == 0 { box.level = rng.below(101) }
  }

  self
}

pub fn Design.closet(self, planner: Wiring?) -> Closet {
  var machines = List<Machine>()
  for index, box in @boxes {
    var needs = Set<Size>()
    for need in 0..index {
      if (box.needs >> need) % 2 == 1 { needs.extend([Size(need)] + machines[need].needs) }
    }

    machines.push(Machine {
      name: "{index}",
      watts: box.watts,
      importance: box.importance,
      stop_time: box.stop_seconds * 1s,
      batteries: picked(box.wiring, @spares.size),
      needs: needs.keys(),
      level: box.level,
    })
  }

  var closet = Closet {
    batteries: List.filled_by(@spares.size, battery => {
      Battery { name: "{battery}", watt_hours: 1, other_watts: 5, may_measure: @is_measured }
    }),
    machines,
    planner_batteries: if planner is some(wiring) { picked(wiring, @spares.size) } else { [] },
    poll_interval: 2s,
    margin: 7s,
    empty_at: 0,
    settle_time: 4s,
  }

  for battery, spare in @spares {
    closet.batteries[battery].watt_hours = reserve_joules(closet, battery) / 3600 + 1 + spare
  }

  closet
}
