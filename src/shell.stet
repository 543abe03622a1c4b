// Starts the operator's shell lines. Nothing but the closet's description ever reaches a shell.
import exec
import net

// Each gets a session of its own, so that stopping it stops what it started, and so that ssh fails
// where it would have asked for a password.
pub fn start_poll(line: Str) -> exec.StartResult {
  options = exec.Start { output: :pipe, error: :same_as_output, group: :new_session }
  exec.start(exec.any_shell("sh", line), options)
}

pub fn start_command(line: Str, errors: net.ConnId) -> exec.StartResult {
  options = exec.Start {
    error: :conn(errors),
    input_permit: exec.any_input(),  // It can only write to that pipe.
    group: :new_session,
  }

  exec.start(exec.any_shell("sh", line), options)
}

// A probe fails whenever its machine is off, so its complaints aren't worth showing.
pub fn start_probe(line: Str) -> exec.StartResult {
  exec.start(exec.any_shell("sh", line), exec.Start { group: :new_session })
}

// Says what went wrong, or returns none if the command succeeded.
pub table failure(status: exec.ExitStatus) -> Text? {
  :exited(0)      => none
  :exited(code)   => "exit code {code}"
  :killed(signal) => "killed by signal {signal}"
  :timed_out      => "took too long"
  :needs_terminal => "needed a terminal"
  :too_large      => "printed too much"
  :canceled       => "canceled"
  :not_runnable   => "sh can't be run"
  :failed(cause)  => "sh didn't start: {cause}"
}
