// Predicts how the batteries will run down. Its times count from now.
import ./closet { Closet }
import ./energy { Energy, Supply, for_each_share, left_after, time_to_use }

// Mains power coming back to some batteries, which drain until then.
pub data MainsReturn { batteries: List<Size>, time: Duration }

// How long each battery takes to fall to its mark, if each machine draws power for the time in
// `draw_times`. It's `forever` for a battery that never gets there, or that gets mains back.
pub fn times_to_fall(
  closet: Closet,
  supplies: [Supply],
  draw_times: [Duration],
  marks: [Energy],
  mains_return: MainsReturn? = none,
) -> List<Duration> {
  var forecast = Forecast(closet, supplies, draw_times, mains_return)
  var times = List.filled(marks.size, forever)
  loop {
    for battery, supply in forecast.supplies {
      if supply.is_healthy() {
        times[battery] = forever
      } else if supply.charge <= marks[battery] {
        times[battery] = min(times[battery], forecast.elapsed)
      }
    }

    step = forecast.longest_step(marks)
    if step == forever { return times }
    forecast.advance(step)
  }
}

pub fn times_to_empty(
  closet: Closet,
  supplies: [Supply],
  draw_times: [Duration],
  mains_return: MainsReturn? = none,
) -> List<Duration> {
  times_to_fall(closet, supplies, draw_times, List.filled(supplies.size, 0), mains_return)
}

// The closet as it will be once this much time has elapsed.
type Forecast {
  closet: read Closet,
  draw_times: [Duration],
  elapsed: Duration = 0s,
  supplies: List<Supply>,
  before: List<Supply> = [],   // the supplies as the latest step began
  watts: List<Int>,            // that each battery delivers
  going_off: List<Size>,       // The next machine to go is last.
  mains_return: MainsReturn?,  // if it's still to come
}

fn Forecast.new(
  closet: Closet,
  supplies: [Supply],
  draw_times: [Duration],
  mains_return: MainsReturn?,
) -> Forecast {
  var going_off: List<Size> = List.filled_by(draw_times.size, machine => machine)
  going_off.retain(machine => 0s < draw_times[machine] < forever)
  going_off.sort_by_int(machine => -draw_times[machine].micros())
  watts = energy.loads(closet, supplies, machine => draw_times[machine] > 0s)
  Forecast { closet, draw_times, supplies, watts, going_off, mains_return }
}

// No battery can get to its mark, run out or get mains back sooner than this. It goes by the
// present loads, since they only fall until one does.
fn Forecast.longest_step(self, marks: [Energy]) -> Duration {
  var step = if @mains_return is some(coming) { coming.time - @elapsed } else { forever }
  for battery, supply in @supplies {
    if supply.is_healthy() or supply.charge == 0 { continue }
    target = if supply.charge > marks[battery] { marks[battery] } else { 0 }
    step = min(step, time_to_use(supply.charge - target, @watts[battery]))
  }

  step
}

fn Forecast.advance(edit self, step: Duration) {
  @before.clear()
  @before.extend(@supplies)
  @switch_off_machines(step)
  var changed = @drain_batteries(step)
  @elapsed += step
  if @mains_return?.time == @elapsed { changed.append(@restore_mains()) }
  if not changed.is_empty() { @share_loads_afresh(changed) }
}

// Each machine that goes off within this step takes the last of its energy, and leaves the loads.
fn Forecast.switch_off_machines(edit self, step: Duration) {
  while @going_off.last() is some(next) and @draw_times[next] <= @elapsed + step {
    time_left = @draw_times[next] - @elapsed
    for_each_share(@closet.machines[next], @before, (battery, share) => {
      @watts[battery] -= share
      @supplies[battery].charge = left_after(@supplies[battery].charge, share, time_left)
    })

    _ = @going_off.pop()
  }
}

// Takes the loads that last the whole step, and returns the batteries that have run out in it.
fn Forecast.drain_batteries(edit self, step: Duration) -> List<Size> {
  var emptied = List<Size>()
  for battery, edit supply in @supplies {
    if supply.is_healthy() or @before[battery].charge == 0 { continue }
    supply.charge = left_after(supply.charge, @watts[battery], step)
    if supply.charge == 0 { emptied.push(battery) }
  }

  emptied
}

// Returns the batteries that get mains back now.
fn Forecast.restore_mains(edit self) -> List<Size> {
  MainsReturn { batteries, .. } = @mains_return.take() else panic("mains is still to return")
  for battery in batteries { @supplies[battery].state = :on_mains }
  batteries
}

fn Forecast.share_loads_afresh(edit self, changed: [Size]) {
  for index, machine in @closet.machines {
    if @draw_times[index] > @elapsed and machine.batteries.any(battery => changed.has(battery)) {
      for_each_share(machine, @before, (battery, share) => @watts[battery] -= share)
      for_each_share(machine, @supplies, (battery, share) => @watts[battery] += share)
    }
  }
}
