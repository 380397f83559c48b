// Runs one trial: stops a member, resumes it on time, and records the system meanwhile and after.
import tasks
import ./bench { Bench, Halt, StopMark }
import ./process { Process, ProcessId }
import ./quiet { Baseline }
import ./reactions { Watch }
import ./recording { Recording, settled_after }

const sample_interval = 20ms

// A thread that's waiting for a device doesn't stop until that wait is over.
const stop_patience = 5s

// A member that the system has stopped gets this long to run again.
const start_patience = 5s

pub data Paused {
  length: Duration,
  was_resumed: Bool,  // It ran during its pause, even if it was stopped again.
  watch: Watch,
}

// The member couldn't be paused, though others may be.
pub data Unpausable { why: Text }

type Recorder {
  started: MonotonicTime,
  whole: Recording = Recording(),
  recovery: Recording = Recording(),
  tail: Recording = Recording(),
  latest: List<Process> = [],
  sample_cost: Duration = 0s,
}

type Phase = before_recovery | early_recovery | tail

fn Recorder.new() -> Recorder { Recorder { started: Clock.monotonic() } }

fn Recorder.sample(edit self, phase: Phase = :before_recovery) {
  before = Clock.monotonic()
  processes = bench.sample()
  @sample_cost = Clock.monotonic() - before
  @whole.add(before - @started, processes)
  if phase is not :before_recovery { @recovery.add(before - @started, processes) }
  if phase is :tail { @tail.add(before - @started, processes) }
  @latest = processes
}

// The first sample and the last are at least `length` apart, however slow they are.
fn Recorder.record(edit self, length: Duration, phase: Phase = :before_recovery) {
  @sample(phase)
  end = Clock.monotonic() + length
  loop {
    sleep(sample_interval)
    is_last = Clock.monotonic() >= end
    @sample(phase)
    if is_last { return }
  }
}

// Takes no sample that's likely to run past the deadline, since that would stretch the pause. It
// looks at the member each time, which may not be there at the end, and returns whether it has run.
fn Recorder.record_pause(edit self, stop: Stop, deadline: MonotonicTime) -> Bool {
  var was_resumed = false
  while deadline - Clock.monotonic() > sample_interval + @sample_cost * 2 {
    sleep(sample_interval)
    before = Clock.monotonic()
    @sample()
    was_resumed = was_resumed or stop.is_broken()
    @sample_cost = Clock.monotonic() - before
  }

  while Clock.monotonic() < deadline { sleep(deadline - Clock.monotonic()) }
  was_resumed or stop.is_broken()
}

fn Recorder.record_recovery(
  take self,
  paused: ProcessId?,
  recovery: Duration,
  baseline: Baseline,
) -> Watch {
  @record(recovery / 2, :early_recovery)
  @record(recovery / 2, :tail)
  var at = @tail.times.last() else panic("the tail has samples")
  var watch = Watch { paused, whole: take @whole, recovery: take @recovery, tail: take @tail }

  // A socket or a process that has only just come is followed, if it matters whether it stays.
  end = at + settled_after
  while at < end and reactions.is_in_doubt(baseline, watch, end, @latest) {
    sleep(min(sample_interval, @started + end - Clock.monotonic()))
    at = Clock.monotonic() - @started
    @latest = bench.sample()
    watch.follow_up(at, @latest)
  }

  watch
}

pub fn sleep(time: Duration) {
  if tasks.sleep(time) is not :woke { fail Halt.interrupted }
}

// Records the system while nothing is done to it. `stretch` is as for a Recording.
pub fn observe(length: Duration, stretch: Duration) -> Recording {
  var recorder = Recorder { ..Recorder(), whole: Recording(stretch) }
  recorder.record(length)
  take recorder.whole
}

// Goes through a trial of this length without pausing anyone.
pub fn rehearse(length: Duration, recovery: Duration, baseline: Baseline) -> Watch {
  var recorder = Recorder()
  recorder.record(length)
  recorder.record_recovery(none, recovery, baseline)
}

pub spec fn are_all_thawed() -> Bool {
  after Bench.freeze(id) returned :done {
    Bench.thaw(id) returned :done or Bench.thaw(id) returned :gone
  }
}

pub fn run(id: ProcessId, length: Duration, recovery: Duration, baseline: Baseline) -> Paused {
  // Only this member is stopped, and it's told to go on even if the trial fails or is interrupted.
  claim before Bench.freeze(frozen) { frozen == id }
  claim after Bench.freeze(frozen) returned :done { Bench.thaw(frozen) called }

  // Only its own stop is undone, so nobody is set running that was found stopped.
  claim before Bench.freeze(frozen) { last Bench.state_of(frozen) returned :ok(:running) }
  claim before Bench.thaw(thawed) { Bench.freeze(thawed) returned :done }

  // The survey only goes on once the member has been told to.
  claim Bench.freeze.calls.size <= 1
  claim if succeeds or fails Unpausable(_) { are_all_thawed() }

  // The bench has just listed it as one of the system's processes.
  claim before Bench.freeze(frozen) {
    last Bench.sample returned :ok(processes) and processes.any(each => each.id == frozen)
  }

  // The length that's reported runs from the confirmed stop to a later reading of the clock.
  claim if succeeds { confirm_stop(id) returned _ }
  claim if succeeds {
    after confirm_stop(_) returned stop {
      any Clock.monotonic returned now { result.length == now - stop.at }
    }
  }

  // That reading is the one that `hold` returns, and the member isn't told to go on until then.
  claim if succeeds {
    last hold returned held
      and result.length == held.length
      and result.was_resumed == held.was_resumed
  }

  claim before Bench.thaw(_) { hold returned _ or hold failed _ }

  var recorder = Recorder()
  recorder.sample()
  if not recorder.whole.lives.has(id) { fail Unpausable { why: "it had exited" } }
  wait_until_running(id)

  match Bench.freeze(id) {
    :done => {}
    :gone => fail Unpausable { why: "it had exited" }
    :failed(why) => fail Unpausable { why }
  }

  held = hold(id, length, edit recorder) catch e {
    thaw(id)
    fail e
  }

  thaw(id)
  Paused {
    length: held.length,
    was_resumed: held.was_resumed,
    watch: recorder.record_recovery(id, recovery, baseline),
  }
}

fn wait_until_running(id: ProcessId) {
  claim if succeeds { last Bench.state_of(id) returned :ok(:running) }

  deadline = Clock.monotonic() + start_patience
  loop {
    match bench.state_of(id) {
      :running => return
      :gone => fail Unpausable { why: "it had exited" }
      :stopped(_) | :partly_stopped => {}
    }

    if Clock.monotonic() >= deadline { fail Unpausable { why: "it was already stopped" } }
    sleep(1ms)
  }
}

data Held { length: Duration, was_resumed: Bool }

// Waits out a pause, and measures it while the member is still stopped.
fn hold(id: ProcessId, length: Duration, edit recorder: Recorder) -> Held {
  claim if succeeds {
    last confirm_stop(id) returned stop
      and last Clock.monotonic returned now
      and result.length == now - stop.at
  }

  // It was resumed, unless the last look found it still in the stop that was confirmed, or dead.
  claim if succeeds and not result.was_resumed {
    last confirm_stop(id) returned stop
      and (last Bench.state_of(id) returned :ok(:gone)
        or (last Bench.state_of(id) returned :ok(:stopped(mark)) and mark == stop.mark))
  }

  stop = confirm_stop(id)
  was_resumed = recorder.record_pause(stop, stop.at + length)
  Held { length: Clock.monotonic() - stop.at, was_resumed }
}

data Stop { id: ProcessId, at: MonotonicTime, mark: StopMark? }

// A process has to run in order to die, so that isn't a resumption. It takes a second look to tell,
// since the kill may have come in the middle of the first.
fn Stop.is_broken(self) -> Bool {
  bench.state_of(@id) != :stopped(@mark) and bench.state_of(@id) is not :gone
}

fn confirm_stop(id: ProcessId) -> Stop {
  // The pause's clock starts only after the member has been seen to be stopped.
  claim if succeeds {
    last Bench.state_of(id) returned :ok(:stopped(mark)) and mark == result.mark
  }

  claim if succeeds { last Clock.monotonic returned now and now == result.at }
  claim if succeeds {
    after Bench.state_of(_) returned :ok(:stopped(_)) { Clock.monotonic called }
  }

  deadline = Clock.monotonic() + stop_patience
  loop {
    match bench.state_of(id) {
      :stopped(mark) => return Stop { id, at: Clock.monotonic(), mark }
      :gone => fail Unpausable { why: "it exited before it had stopped" }
      :running | :partly_stopped => {}
    }

    if Clock.monotonic() > deadline {
      fail Unpausable { why: "its stop wasn't confirmed within {stop_patience}" }
    }

    sleep(100us)
  }
}

fn thaw(id: ProcessId) {
  match Bench.thaw(id) {
    :done | :gone => {}  // A watchdog may have killed it, which the samples will show.
    :failed(why) => fail Halt.trouble(why)
  }
}
