// Closets and batteries that several modules' tests share.
import ./closet { Battery, Closet, Importance, Machine, Watts }
import ./energy { Supply }

// web needs db, which needs nas. Each command is one word, so that a test can script it.
pub const closet_json: Str = embed "../test/closet.json"

// A closet with round numbers: two batteries of 360,000 joules, all of it usable, and a margin of
// ten seconds.
pub fn closet_of(machines: [Machine]) -> Closet {
  Closet {
    batteries: ["left", "right"].map(name => Battery { name, watt_hours: 100 }),
    machines,
    poll_interval: 1s,
    margin: 10s,
    empty_at: 0,
  }
}

pub fn machine(
  watts: Watts,
  stop_time: Duration,
  batteries: [Size],
  needs: [Size] = [],
  importance: Importance = :normal,
) -> Machine {
  Machine { name: "machine", watts, importance, stop_time, batteries, needs }
}

pub fn draining(joules: Size) -> Supply {
  Supply { state: :on_battery, charge: joules * 1_000_000 }
}

pub fn silent(joules: Size) -> Supply { Supply { ..draining(joules), state: :silent_after_outage } }

pub fn on_mains(joules: Size) -> Supply { Supply { state: :on_mains, charge: joules * 1_000_000 } }
