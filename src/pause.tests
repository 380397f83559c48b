import sim
import ./fake_bench { FakeBench, Habits }
import ./fake_vehicle { FakeVehicle, Job, Part }
import ./helpers { Helpers }
import ./recording

const unlearned = Baseline { members: [], strays: Helpers {}, ignored: Set() }

fn launch_sonar() -> ProcessId {
  bench.launch()
  bench.sample()[0].id
}

test "a pause is timed from the stop, however long the signal takes"
    with Bench = FakeBench(Habits { stop_delay: each(0s, 3ms, 700ms) }) {
  sim.set_max_delay(0ms)
  length = each(1ms, 35ms, 2s)
  paused = run(launch_sonar(), length, 1s, unlearned)
  expect paused.length == length
  expect length <= Bench.stopped_for[0] <= length + 1ms
  expect not paused.was_resumed
}

// Here each read takes 2 ms, and the last one is made while the member is still stopped.
test "a pause that runs late is reported as it was measured" with Bench = FakeBench(Habits {}) {
  length = each(1ms, 35ms, 2s)
  paused = run(launch_sonar(), length, 1s, unlearned)
  expect paused.length == length + 2ms
  expect paused.length <= Bench.stopped_for[0]
}

test "the system is watched for the whole recovery" with Bench = FakeBench(Habits {}) {
  sim.set_max_delay(0ms)
  sonar = launch_sonar()
  watch = run(sonar, 100ms, 1s, unlearned).watch
  expect watch.tail.lives[sonar].seen == recording.Span { first: 600ms, last: 1100ms }
}

test "a stop that's never confirmed isn't a trial, and is called off"
    with Bench = FakeBench(Habits { stop_delay: 1h }) {
  expect run(launch_sonar(), 10ms, 1s, unlearned) fails Unpausable {
    why: "its stop wasn't confirmed within 5s",
  }

  expect Bench.stop is none
}

test "a pause that someone else ends is marked"
    with Bench = FakeBench(Habits { resumed_after: 50ms }) {
  sonar = launch_sonar()
  expect not run(sonar, 40ms, 1s, unlearned).was_resumed
  expect run(sonar, 60ms, 1s, unlearned).was_resumed
}

test "but not if one look caught the member as it was being killed"
    with Bench = FakeBench(Habits {}) {
  sonar = launch_sonar()
  for look in [bench.State.running, :stopped(none), :partly_stopped, :gone] {
    Bench.state_of.answer_next(:ok(look))
  }

  expect not run(sonar, 10ms, 1s, unlearned).was_resumed
}

test "an interrupted pause ends at once" with Bench = FakeBench(Habits {}) {
  sim.set_max_delay(0ms)
  sonar = launch_sonar()
  expect tasks.limit_waits(300ms, () => run(sonar, 1h, 1s, unlearned)) fails Halt.interrupted
  expect Bench.stopped_for == [300ms]
}

test "a process that the bench doesn't list isn't signaled" with Bench = FakeBench(Habits {}) {
  sonar = launch_sonar()
  stranger = each(ProcessId { ..sonar, pid: 999 }, ProcessId { ..sonar, start_time: 999 })
  expect run(stranger, 10ms, 1s, unlearned) fails Unpausable { why: "it had exited" }
  expect Bench.freeze never called
}

test "a member that's stopped gets 5 s to run again, or else no signal" {
  sim.set_max_delay(0ms)
  length = each(1ms, 3s, 5s, 5001ms, 1h)
  job = Job { who: :imu, deed: :is_stopped, cue: :launch(1), after: 0s, length }
  with Bench = FakeVehicle([job]) {
    bench.launch()
    imu = bench.sample()[Int(Part.imu)].id
    if length <= 5s {
      expect run(imu, 40ms, 400ms, unlearned).length == 40ms
    } else {
      expect run(imu, 40ms, 400ms, unlearned) fails Unpausable { why: "it was already stopped" }
      expect Bench.freeze never called and Bench.thaw never called
    }
  }
}

test "nor is one signaled while a stop has reached only some of its threads"
    with Bench = FakeBench(Habits {}) {
  sonar = launch_sonar()
  Bench.state_of.answer_next(:ok(:partly_stopped))
  Bench.state_of.answer_next(:ok(:gone))
  expect run(sonar, 10ms, 1s, unlearned) fails Unpausable { why: "it had exited" }
  expect Bench.freeze never called
}
