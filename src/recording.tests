import random
import ./closet { Watts }
import ./samples { closet_of, machine }

// The tenths of a watt-hour that a test gives, by the rule in README.md, with none of the real
// code.
fn model(samples: [Sample], watts: Int, shared_by: Int, empty_at: Int) -> Int? {
  run = samples[..samples.find_where(sample => sample.percent <= empty_at) else samples.size]
  began = try run.find_where(sample => sample.percent < run[0].percent)
  var tenths: Int? = none
  for at in began + 1..run.size {
    fall = run[began].percent - run[at].percent
    if fall >= 10 and run[..at].all(earlier => earlier.percent > run[at].percent) {
      joules = watts * (run[at].seconds - run[began].seconds)
      tenths = max(joules * 100 * 10 / (shared_by * 3600 * fall), 1)
    }
  }

  if watts == 0 { none } else { tenths }
}

type Supplies = Int where 1 <= it <= 16

test "a recorded test is measured as a plain model does it, however its gauge wanders" (
  seed: u64,
  watts: Watts,
  supplies: Supplies,
) {
  var rng = random.new(seed), samples = List<Sample>(), seconds = 0, percent = 100 - rng.below(80)
  for _ in 0..rng.below(60) {
    samples.push(Sample { seconds, percent })
    seconds += 1 + rng.below(200)
    percent = (percent + 2 - rng.below(8)).clamp(0, 100)
  }

  var closet = closet_of([machine(watts, 1s, List.filled_by(supplies, battery => battery))])
  closet.batteries = List.filled(supplies, closet.batteries[0])
  load = discharge.loads(closet, closet.batteries.map(_ => true), _ => true)[0]
  empty_at = rng.below(20)
  expect last_measurement(samples, load, empty_at)?.units
    == model(samples, watts, supplies, empty_at)
}

fn parses(line: Str) -> Bool { parse_sample(line) is not none }

test parses {
  "0 100"                  => true
  "\t 007\t0 "             => true
  "5"                      => false
  "5 50 1"                 => false
  "5 101"                  => false
  "5 -1"                   => false
  "-5 50"                  => false
  "5.0 50"                 => false
  "5 50%"                  => false
  "99999999999999999999 5" => false
}
