// Allows for mains returning to just some batteries. That keeps on machines that were to be
// stopped, and they go on draining the others. So a stop that such a return would need, and that
// can't wait until the return is seen, is made anyway.
part of planner

// With more batteries than this off mains, there are too many choices to try them all.
const most_to_combine = 6

// With more machines than this, it takes too long to plan for a return before each one's stop. The
// first return that may do harm is then taken together with all the later ones.
const most_to_time_exactly = 50

fn Outlook.is_large(self) -> Bool { @standings.size > most_to_time_exactly }

fn Planner.allow_for_returns(self, planned: [Duration]) -> List<Duration> {
  var deadlines = copy planned
  lost = @lenient.losing_power(@strict.to_save(), planned)
  for dark in @strict.dark_choices() {
    var times = @strict.return_times(dark, deadlines)
    while @lenient.first_harmful(dark, times, deadlines, lost) is some(first) {
      last = if @strict.is_large() { times[times.size - 1] } else { first }
      @allow_for_return(dark, first, last, edit deadlines)
      times.retain(time => time > last)
    }
  }

  deadlines
}

// The sets of batteries that might stay off mains while the others get it back.
fn Outlook.dark_choices(self) -> List<List<Size>> {
  batteries: List<Size> = List.filled_by(@supplies.size, battery => battery)
  dark = batteries.filter(battery => not @supplies[battery].is_healthy())
  if dark.size <= most_to_combine {
    var subsets: List<List<Size>> = [[]]
    for battery in dark { subsets += subsets.map(subset => subset + [battery]) }
    return subsets
  }

  var choices = Set.of(dark.map(lit => dark.filter(battery => battery != lit)) + [copy dark])
  for machine in @closet.machines {
    choices.add(dark.filter(battery => machine.batteries.has(battery)))
    choices.add(dark.filter(battery => {
      machine.batteries.has(battery) or @closet.planner_batteries.has(battery)
    }))
  }

  choices.keys()
}

// The batteries that get mains back, if all but the `dark` ones do.
fn Outlook.lit_but(self, dark: [Size]) -> List<Size> {
  batteries: List<Size> = List.filled_by(@supplies.size, battery => battery)
  batteries.filter(battery => not @supplies[battery].is_healthy() and not dark.has(battery))
}

// The worst times for that return, in order. They're just before a machine would be off that the
// return keeps on, and that drains a dark battery.
fn Outlook.return_times(self, dark: [Size], deadlines: [Duration]) -> List<Duration> {
  is_kept = staying_on(@closet, with_mains_for(@lit_but(dark), @supplies))
  dark_set = Set.of(dark)
  var times = List<Duration>()
  for machine, time in @off_times(deadlines) {
    if 0s < time < forever and is_kept[machine] and @drains(machine, dark_set) { times.push(time) }
  }

  times.sort()
  times.dedup()
  times
}

// The first of these times at which that return might need a stop before it. Most returns are
// harmless, so it rules out many times at once.
fn Outlook.first_harmful(
  self,
  dark: [Size],
  times: [Duration],
  deadlines: [Duration],
  lost: [Size],
) -> Duration? {
  last = try times.last()
  (relieved, fixed) = @after_return(dark, times[0], last, deadlines)
  if relieved.can_wait_until(last, fixed, lost) { return none }
  if times.size == 1 { return last }
  @first_harmful(dark, times[..times.size / 2], deadlines, lost)
    else @first_harmful(dark, times[times.size / 2..], deadlines, lost)
}

// Plans for a return between these two times, and brings forward each stop that would have to come
// before it.
fn Planner.allow_for_return(
  self,
  dark: [Size],
  first: Duration,
  last: Duration,
  edit deadlines: List<Duration>,
) {
  (strict, fixed) = @strict.after_return(dark, first, last, deadlines)
  (lenient, _) = @lenient.after_return(dark, first, last, deadlines)
  waiting = strict.machines_with_levels().filter(machine => fixed[machine] == forever)
  limits = earliest(fixed, strict.level_deadlines(waiting, fixed))

  // A rescue isn't doubled in case it's called off. But a level mustn't cost any machine its power,
  // so the rescue that would make up for one is planned.
  calls_off_a_level = @strict.machines_with_levels().any(machine => {
    strict.stays_on[machine] and fixed[machine] == forever and @strict.drains(machine, Set.of(dark))
  })

  relieved = Planner { strict, lenient }
  planned = relieved.run_passes(limits, may_rescue: calls_off_a_level)
  for machine, off_time in relieved.strict.off_times(planned) {
    if off_time + tolerance < last + @strict.closet.machines[machine].stop_time {
      deadlines[machine] = min(deadlines[machine], off_time)
    }
  }
}

// The outlook for a return between these two times, and the deadlines of the stops that come before
// it. It keeps on the machines that the first time would, and drains the batteries until the last.
fn Outlook.after_return(
  self,
  dark: [Size],
  first: Duration,
  last: Duration,
  deadlines: [Duration],
) -> (Outlook, List<Duration>) {
  lit = @lit_but(dark)
  stays_on = staying_on(@closet, with_mains_for(lit, @supplies))
  var standings = copy @standings, fixed = @off_times(deadlines)
  for machine, edit off_time in fixed {
    // Even one that has been told to stop may hang, and then isn't forced.
    if stays_on[machine] and off_time >= first {
      standings[machine] = :up
      off_time = forever
    } else if off_time - @closet.machines[machine].stop_time >= last {
      off_time = forever
    }
  }

  mains_return = if lit.is_empty() {
    none
  } else {
    some(MainsReturn { batteries: lit, time: last })
  }

  (Outlook(@closet, @supplies, standings, @margin, mains_return), fixed)
}

// Whether the machines that have no deadline yet could share one that stops none before `time`.
fn Outlook.can_wait_until(self, time: Duration, deadlines: [Duration], lost: [Size]) -> Bool {
  waiting = @to_save().filter(machine => deadlines[machine] == forever and not @stays_on[machine])
  longest = waiting.map(machine => @soonest[machine]).max() else 0s
  trial = with_deadline(copy deadlines, waiting, time + longest)
  @losing_power(@to_save(), trial).all(machine => lost.has(machine))
}
