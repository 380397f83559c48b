// The test bench: everything that the tool can do to the system under test.
import ./process { Pid, Process, ProcessId }

pub port Bench {
  // Starts the system, which mustn't be running.
  launch() within forever -> done | failed(Text)

  // Ends every process of the system. It does nothing if the system isn't running.
  shut_down() within forever -> done | failed(Text)

  // Returns the system's living processes, with each parent before its children.
  sample() within forever -> ok(List<Process>) | failed(Text)

  // Asks a process to stop. That takes effect some time later.
  freeze(id: ProcessId) -> done | gone | failed(Text)

  state_of(id: ProcessId) within forever -> ok(State) | failed(Text)

  thaw(id: ProcessId) -> done | gone | failed(Text)

  // Runs a line for sh. Nothing that it started is left when this returns.
  run_check(command: Str, timeout: Duration) within forever -> ended(Ending) | failed(Text)

  // Returns the alarms that the system has written since the last call.
  take_alarms() -> List<Text>
}

pub type State =
  | running
  | partly_stopped  // A stop has reached only some of its threads.
  | stopped(StopMark?)
  | gone  // One that's dying counts as gone.

// Tells one stop of a process from the next. A resumption wakes every thread, and each has to give
// up the CPU once more to be stopped again. A traced process has no mark, since its tracer takes it
// through several stops for one signal.
pub data StopMark { thread: Pid, switches: Int }

pub type Ending = exited(Int) | killed(Int) | ran_out

// Why the work can't go on.
pub type Halt = interrupted | trouble(Text)

pub fn launch() {
  match Bench.launch() {
    :done => {}
    :failed(why) => fail Halt.trouble(why)
    :timed_out | :canceled | :malformed => fail Halt.interrupted
  }
}

// This works after Ctrl-C too.
pub fn shut_down() {
  match as_cleanup(() => Bench.shut_down()) {
    :done => {}
    :failed(why) => fail Halt.trouble(why)
    :timed_out | :canceled | :malformed => fail Halt.interrupted
  }
}

pub fn sample() -> List<Process> {
  match Bench.sample() {
    :ok(processes) => processes
    :failed(why) => fail Halt.trouble(why)
    :timed_out | :canceled | :malformed => fail Halt.interrupted
  }
}

pub fn state_of(id: ProcessId) -> State {
  match Bench.state_of(id) {
    :ok(state) => state
    :failed(why) => fail Halt.trouble(why)
    :timed_out | :canceled | :malformed => fail Halt.interrupted
  }
}

pub fn run_check(command: Str, timeout: Duration) -> Ending {
  match Bench.run_check(command, timeout) {
    :ended(ending) => ending
    :failed(why) => fail Halt.trouble(why)
    :timed_out | :canceled | :malformed => fail Halt.interrupted
  }
}
