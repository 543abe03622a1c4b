// Measures a battery from a test that the operator recorded, with every machine on and the other
// batteries on mains.
import io
import ./closet { Closet, Figure, Percent }
import ./config { Invalid }
import ./discharge { Discharge, Load }

data Sample { seconds: Int, percent: Percent }

// Returns the test's last measurement.
pub fn measure(closet: Closet, battery: Size, file: Path) -> Figure {
  load = discharge.loads(closet, closet.batteries.map(_ => true), _ => true)[battery]
  last_measurement(read_samples(file, load), load, closet.empty_at) else fail Invalid {
    reason: "{file.display()} yields no measurement, which takes a load on the battery, "
      + "and a fall of 10 points after the gauge's first drop and before it's empty",
  }
}

fn parse_sample(line: [u8]) -> Sample? {
  [seconds, charge] = line.words().list() else return none
  Sample {
    seconds: try seconds.parse_digits(10),
    percent: try Percent.of(try charge.parse_digits(10)),
  }
}

fn read_samples(file: Path, load: Load) -> List<Sample> {
  var samples = List<Sample>(), line_number = 0
  io.reader(file).each_line(line => {
    line_number += 1
    if line.trim().is_empty() { return }
    sample = parse_sample(line)
      else fail bad_line(file, line_number, "expected whole seconds, and a charge from 0 to 100")
    if samples.last() is some(previous) and sample.seconds <= previous.seconds {
      fail bad_line(file, line_number, "the seconds must increase")
    }

    samples.push(sample)
    if not discharge.is_measurable(load, sample.seconds - samples[0].seconds) {
      fail bad_line(file, line_number, "too long after the first reading to measure")
    }
  })

  samples
}

fn bad_line(file: Path, number: Int, problem: Str) -> Invalid {
  Invalid { reason: "{file.display()}: line {number}: {problem}" }
}

fn last_measurement(samples: [Sample], load: Load, empty_at: Percent) -> Figure? {
  if load == 0 { return none }
  var run = Discharge((try samples.first()).percent), latest: Figure? = none
  for at, sample in samples {
    if sample.percent <= empty_at { break }
    if at > 0 {
      run.supply(load, (sample.seconds - samples[at - 1].seconds) * 1s)
    }

    latest = run.hear(sample.percent) else latest
  }

  latest
}
