// What's known of one machine, and how each event changes that. Times count from when the watch
// began.
import ./closet { Machine }

// A machine that failed to start waits at least this long.
const start_retry_delay = 30s

// What a machine is doing now.
pub type Phase =
  | running
  | stopping(grace_end: Duration)
  | forcing(grace_end: Duration)  // past its grace period, and not yet known to be off
  | off
  | starting
  // It may be on or off, so it's stopped as if it were on, and started as if it were off. It has a
  // grace period if its shutdown was given up, since that counts until it's started again.
  | in_doubt(grace_end: Duration?)

// What has happened to a machine since it was last known to be running.
pub type History =
  | untouched     // nothing that the planner saw
  | drained       // Its batteries were all empty, and it has had no order since.
  | told_to_stop  // by this run
  | left_off      // by an earlier run, whether or not this one has stopped it again

pub data Status {
  phase: Phase,
  history: History = :untouched,
  // When its next command may be sent, which is `forever` while one is under way.
  retry_at: Duration = 0s,
  has_failed_to_start: Bool = false,
  // Its latest `is_on` said that it's off, and it has had no start since.
  is_seen_off: Bool = false,
  // Its grace period began in an earlier run, and this one hasn't given it an order yet.
  is_grace_inherited: Bool = false,
}

pub type Command = stop | force_off | start

// To spare a machine is to give up its shutdown, because it has power again.
pub type Move = send(Command) | spare

// What a machine's `is_on` said.
pub type Sighting = on | off | unclear

pub fn Status.is_going_down(self) -> Bool { @phase is :stopping(_) | :forcing(_) }

pub fn Status.is_owed_a_start(self) -> Bool { @phase is :off | :in_doubt(_) }

pub fn Status.was_told_to_stop(self) -> Bool { @history is :told_to_stop | :left_off }

// Whether the next run is to take it for a machine that this one left off.
pub fn Status.counts_as_stopped(self) -> Bool {
  match @phase {
    :running => false
    :starting | :in_doubt(none) => @history is not :untouched
    :stopping(_) | :forcing(_) | :off | :in_doubt(some(_)) => true
  }
}

pub fn Status.grace_end(self) -> Duration? {
  match @phase {
    :stopping(end) | :forcing(end) => end
    :in_doubt(end) => end
    :running | :off | :starting => none
  }
}

pub fn Status.is_past_its_grace(self, now: Duration) -> Bool {
  @grace_end() is some(end) and end <= now
}

// When its grace period ends if its shutdown begins or goes on now. A machine gets just one. If
// that ran out while its shutdown was given up, it ends now, so that the force has the usual
// margin.
pub fn Status.grace_end_from(self, now: Duration, machine: Machine) -> Duration {
  end = @grace_end() else return now + machine.stop_time
  if @is_going_down() { end } else { max(end, now) }
}

// An earlier run stopped this machine, and may have saved the end of its grace period.
pub fn Status.inherited(machine: Machine, grace_end: Duration?) -> Status {
  if grace_end is some(end) {
    return Status { phase: :stopping(end), history: :left_off, is_grace_inherited: true }
  }

  // It may still be on its way down, and would miss a start that came too soon.
  Status { phase: :in_doubt(none), history: :left_off, retry_at: machine.stop_time }
}

pub fn Status.after_order(self, move: Move, machine: Machine, now: Duration) -> Status {
  end = @grace_end_from(now, machine)
  told = Status {
    phase: :stopping(end),
    history: if @was_told_to_stop() { @history } else { :told_to_stop },
    retry_at: forever,
    is_seen_off: @is_seen_off,
  }

  match move {
    :send(:stop) => told
    :send(:force_off) => Status { ..told, phase: :forcing(end) }
    // This one too may still be on its way down.
    :spare => Status { ..told, phase: :in_doubt(end), retry_at: now + machine.stop_time }
    :send(:start) => Status {
      phase: :starting,
      history: if @was_told_to_stop() { @history } else { :untouched },
      retry_at: forever,
    }
  }
}

pub fn Status.after_success(self, command: Command) -> Status {
  match command {
    :stop | :force_off => Status { phase: :off, history: @history }
    :start => Status { phase: :running }
  }
}

// A stop or a force that fails proves nothing, and a start that fails may have half worked.
pub fn Status.after_failure(
  self,
  command: Command,
  now: Duration,
  poll_interval: Duration,
) -> Status {
  match command {
    :stop | :force_off => Status { ..self, retry_at: now + poll_interval }
    :start => Status {
      ..self,
      phase: :in_doubt(none),
      retry_at: now + start_retry_delay,
      has_failed_to_start: true,
    }
  }
}

// A machine that was off may have been switched on by hand, or have booted when its battery came
// back, and its storage has to wait for it again. That counts as a start, so an earlier grace
// period is done with.
pub fn Status.after_sighting(self, sighting: Sighting) -> Status {
  was_off = @phase is :off or (@phase is :in_doubt(_) and @is_seen_off)
  Status {
    ..self,
    phase: if was_off and sighting is :on { :in_doubt(none) } else { @phase },
    is_seen_off: sighting is :off,
  }
}

// A machine whose batteries are all empty may lose power before its turn to stop. If the power then
// returns, its users mustn't be started as though it were running.
pub fn Status.after_draining(self) -> Status {
  if @phase is :starting or @counts_as_stopped() { return self }
  Status { ..self, phase: :in_doubt(none), history: :drained }
}
