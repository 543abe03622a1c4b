// Stops other machines early for one that would lose power even if it went as soon as it can.
part of planner

// Only brings forward stops that are in the `usual` plan, so a machine that was to stay on does.
// The charge that this saves lets others run on, up to their limits.
fn Planner.rescue(self, take usual: List<Duration>, limits: [Duration]) -> List<Duration> {
  in_danger = @lenient.losing_power(@strict.to_save(), usual)
  if in_danger.is_empty() { return usual }

  off_times = @strict.off_times(usual)
  stoppable = @strict.to_save()
    .filter(other => @strict.standings[other] is :up and off_times[other] < forever)
  at_once = with_deadline(copy usual, stoppable, 0s)
  short_of_margin = @lenient.losing_power(in_danger, at_once)
  hopeless = Outlook { ..@lenient, margin: 0s }.losing_power(short_of_margin, at_once)

  var urgent = copy usual
  barely_savable = short_of_margin.filter(machine => not hopeless.has(machine))
  for machine in @strict.last_on_each_wiring(barely_savable, usual) {
    urgent = with_deadline(urgent, @lenient.drainers(machine, stoppable, urgent), 0s)
  }

  var deadlines = copy urgent
  savable = in_danger.filter(machine => not short_of_margin.has(machine))
  for machine in @strict.last_on_each_wiring(savable, usual) {
    if @lenient.keep_power([machine], deadlines) { continue }
    drainers = @lenient.least_important_drainers(machine, stoppable, deadlines)
    group = Group { machines: [machine], blackout: @strict.draw_times(deadlines)[machine] }
    deadlines = with_deadline(deadlines, drainers, @strict.last_safe(deadlines, drainers, group))
  }

  strictest = if @strict.keep_power(savable, deadlines) { @strict } else { @lenient }
  deadlines = strictest.without_needless_stops(urgent, deadlines, savable)
  @strict.replan_the_rest(limits, usual, deadlines, savable + barely_savable)
}

// Of machines that have the same batteries, saving the last to go off saves them all. This returns
// those, the latest first.
fn Outlook.last_on_each_wiring(self, machines: [Size], deadlines: [Duration]) -> List<Size> {
  draw_times = @draw_times(deadlines)
  var wirings = Set<List<Size>>(), found = List<Size>()
  for machine in machines.sorted_by(machine => -draw_times[machine]) {
    if wirings.add(@closet.machines[machine].batteries) { found.push(machine) }
  }

  found
}

// The batteries that are too low for a machine in danger: its own, the planner's or both.
fn Outlook.weak_batteries(self, machine: Size, deadlines: [Duration]) -> Set<Size> {
  own = @own_batteries[machine]
  if not @needs_planner(machine) { return Set.of(own) }

  draw_times = @draw_times(deadlines)
  empty_times = @empty_times(draw_times)
  var weak = Set<Size>()
  for batteries in [own[..], @planner_batteries[..]] {
    if batteries.all(battery => empty_times[battery] < draw_times[machine]) {
      weak.extend(batteries)
    }
  }

  weak
}

// The candidates that drain a machine's weak batteries. If stopping those at once isn't enough, it
// adds those that drain a battery whose running out would move more load onto the weak ones.
fn Outlook.drainers(self, machine: Size, candidates: [Size], deadlines: [Duration]) -> List<Size> {
  var batteries = @weak_batteries(machine, deadlines)
  loop {
    drainers = candidates.filter(other => @drains(other, batteries))
    trial = with_deadline(copy deadlines, drainers, 0s)
    if @keep_power([machine], trial) { return drainers }

    draw_times = @draw_times(trial)
    empty_times = @empty_times(draw_times)
    var wider = copy batteries
    for index, other in @closet.machines {
      if not @drains(index, batteries) { continue }
      overlap = min(draw_times[index], draw_times[machine])
      wider.extend(other.batteries.filter(battery => empty_times[battery] < overlap))
    }

    if wider == batteries { return drainers }
    batteries = wider
  }
}

// The drainers up to the lowest rank that's enough to save the machine.
fn Outlook.least_important_drainers(
  self,
  machine: Size,
  candidates: [Size],
  deadlines: [Duration],
) -> List<Size> {
  ranks = @closet.ranks(other => @standings[other] is :up)
  for rank in [Importance.minor, :normal] {
    lesser = candidates.filter(other => not ranks[other].is_above(rank))
    drainers = @drainers(machine, lesser, deadlines)
    if @keep_power([machine], with_deadline(copy deadlines, drainers, 0s)) { return drainers }
  }

  @drainers(machine, candidates, deadlines)
}

// Gives each machine its `usual` deadline back if the saved ones can do without its early stop. It
// may be too slow to help them, or a stop that was made for one may be enough for another.
fn Outlook.without_needless_stops(
  self,
  usual: [Duration],
  rescued: [Duration],
  saved: [Size],
) -> List<Duration> {
  // Off times, taken as deadlines, keep a user's early stop even if its storage's is dropped.
  var deadlines = @off_times(rescued)
  usual_off_times = @off_times(usual)
  ranks = @closet.ranks(machine => @standings[machine] is :up)
  for machine in @to_save().sorted_by(machine => -Int(ranks[machine])) {
    early = replace(edit deadlines[machine], usual[machine])
    if early < usual_off_times[machine] and not @keep_power(saved, deadlines) {
      deadlines[machine] = early
    }
  }

  deadlines
}

// Early stops stretch the charge for the other machines. This plans afresh those that outlast the
// saved ones, unless that would put one in danger.
fn Outlook.replan_the_rest(
  self,
  limits: [Duration],
  usual: [Duration],
  rescued: [Duration],
  saved: [Size],
) -> List<Duration> {
  usual_off_times = @off_times(usual)
  off_times = @off_times(rescued)
  if off_times == usual_off_times { return usual }

  last_saved = saved.map(machine => off_times[machine]).max() else panic("a stop saves a machine")
  replanned = @stop_in_time(List.filled_by(off_times.size, machine => {
    is_free = last_saved < off_times[machine] and off_times[machine] == usual_off_times[machine]
    if is_free { limits[machine] } else { off_times[machine] }
  }))

  in_danger = @losing_power(@to_save(), rescued)
  is_no_worse = @losing_power(@to_save(), replanned).all(machine => in_danger.has(machine))
  if is_no_worse { replanned } else { rescued }
}
