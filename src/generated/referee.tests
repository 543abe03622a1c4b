// Judges the controller by what's really on, and by what the batteries really said, and not by what
// it believes.
import /src/closet { Percent }
import /src/status { Command }
import ./models { reserve_joules }
import ./world { World, silence_seconds }

// Call this just before the machine gets the command.
pub fn judge_command(world: World, machine: Size, command: Command) {
  if command is not :start {
    needs = world.closet.machines[machine].needs
    expect not world.looks_healthy(machine) or needs.any(need => not world.looks_healthy(need))
  }

  match command {
    :stop => world.judge_stop(machine)
    :force_off => expect world.has_had_its_grace(machine)
    :start => world.judge_start(machine)
  }
}

fn World.judge_stop(self, machine: Size) {
  for user, its in @closet.machines {
    if its.needs.has(machine) { expect not @is_plainly_on(user) or @has_had_its_grace(user) }
  }
}

fn World.judge_start(self, machine: Size) {
  expect @has_unseen_crash or @closet.machines[machine].needs.all(need => @hardware[need].is_on)
  expect @hardware[machine].off_at is none  // It would miss the start.
  expect @holds_reserve_for(machine) and @feeds_planner(battery => @holds_reserve(battery))
  for other in 0..@boxes.size {
    if @is_plainly_on(other) and not @grace_is_over(other) {
      expect @holds_reserve_for(other) or @is_unheard_of(other)
    }
  }
}

// Call this once the controller has given all of a second's orders.
pub fn judge_levels(world: World) {
  for machine in 0..world.boxes.size { expect not world.outstays_its_level(machine) }
}

// Its level has been seen, and nothing excuses it, but neither it nor a user is on its way down.
fn World.outstays_its_level(self, machine: Size) -> Bool {
  level = @boxes[machine].level else return false
  is_low = @batteries_of(machine).any(battery => {
    @recent_answer(battery) is some(answer) and not answer.has_mains and answer.percent <= level
  })

  is_fed = ([machine] + @closet.machines[machine].needs).all(each => passes_for_healthy(self, each))

  is_under_way = @hardware[machine].told_at is not none or any user in 0..@boxes.size {
    @closet.machines[user].needs.has(machine) and @hardware[user].told_at is not none
  }

  is_low and not is_fed and @is_plainly_on(machine) and not is_under_way
}

// It's on, and a probe has had time to find that out.
fn World.is_plainly_on(self, machine: Size) -> Bool {
  @hardware[machine].is_on and not (@hardware[machine].booted_at is some(time) and @now < time + 2)
}

fn World.grace_is_over(self, machine: Size) -> Bool {
  @hardware[machine].told_at is some(time) and time + @boxes[machine].stop_seconds <= @now
}

// It has had a whole grace period since it was last started, even if it was then spared.
fn World.has_had_its_grace(self, machine: Size) -> Bool {
  @hardware[machine].first_told_at() is some(time) and time + @boxes[machine].stop_seconds <= @now
}

fn World.looks_healthy(self, machine: Size) -> Bool {
  @batteries_of(machine).any(battery => @recent_answer(battery)?.has_mains == true)
}

// One of its batteries has never answered, and the planner has no reason yet to think it's empty.
fn World.has_an_awaited_battery(self, machine: Size) -> Bool {
  @batteries_of(machine).any(battery => @last_answers[battery] is none)
    and (@now - @began < silence_seconds or @last_answers.all(answer => answer?.has_mains != false))
}

pub fn passes_for_healthy(world: World, machine: Size) -> Bool {
  world.looks_healthy(machine) or world.has_an_awaited_battery(machine)
}

fn World.is_unheard_of(self, machine: Size) -> Bool {
  @left_off.has(@closet.machines[machine].name)
    and @batteries_of(machine).all(battery => @last_answers[battery] is none)
}

// Whether this much of a battery's figure, if it has one, would fall short of its reserve.
fn World.is_short_by_its_figure(self, battery: Size, percent: Percent) -> Bool {
  @controller.figures.get("{battery}") is some(figure)
    and figure.units * 360 * percent < reserve_joules(@closet, battery) * 100
}

// A coarse gauge can measure a battery a little low, and these have little to spare. Restarts can't
// count on it then.
pub fn has_proved_too_small(world: World) -> Bool {
  world.batteries().any(battery => world.is_short_by_its_figure(battery, 100))
}

fn World.holds_reserve(self, battery: Size) -> Bool {
  @recent_answer(battery) is some(answer)
    and answer.has_mains
    and @now - answer.steady_since >= @closet.settle_time.seconds()
    and answer.joules >= F64(reserve_joules(@closet, battery))
    and not @is_short_by_its_figure(battery, answer.percent)
}

fn World.holds_reserve_for(self, machine: Size) -> Bool {
  @batteries_of(machine).any(battery => @holds_reserve(battery))
}
