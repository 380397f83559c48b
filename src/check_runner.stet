// Runs one check's command, and leaves nothing of it running.
import exec
import io
import tasks
import ./bench { Ending, Halt }
import ./tree { Tree, plant }

const follow_interval = 20ms

// The check's processes are followed as it runs, so that they can be killed even if their keeper
// is. `follow_system` is called as often, to do the same for the system's.
pub fn run(
  command: Str,
  options: exec.Start,
  timeout: Duration,
  follow_system: fn() fails io.Error,
) -> Ending {
  var check = plant(exec.any_program("sh", ["-c", "--", command]), options)
  has_ended = wait_for(edit check, timeout, follow_system) catch e {
    _ = check.kill()
    fail e
  }

  outcome = check.kill() else fail Halt.trouble("part of it can't be killed")
  match outcome {
    :exited(code) if has_ended => :exited(code)
    :killed(signal) if has_ended => :killed(signal)
    else => :ran_out
  }
}

// Returns whether a check has ended in time.
fn wait_for(edit check: Tree, timeout: Duration, follow_system: fn() fails io.Error) -> Bool {
  deadline = Clock.monotonic() + timeout
  loop {
    wait = min(deadline - Clock.monotonic(), follow_interval)
    _ = tasks.limit_waits(wait, () => Exec.wait_without_reaping(check.child))
    if tasks.is_canceled() { fail Halt.interrupted }
    has_ended = Exec.has_ended(check.child)
    if check.has_lost_keeper() { fail Halt.trouble("its helper process stet-exec was killed") }
    if has_ended or Clock.monotonic() >= deadline { return has_ended }
    _ = check.follow()
    follow_system()
  }
}
