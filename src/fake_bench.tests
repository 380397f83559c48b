// A made-up system in simulated time: a sonar, and a helm that reacts when the sonar is stopped.
//
// Use it to test a pause or a search: it can be slow to stop a member or resume one behind the
// tool's back, its helm has several timeouts, and it notes the true pauses and any misuse. For a
// member's own jobs, or for checks and alarms, use FakeVehicle.
import sim
import tasks
import ./bench { Bench, State, StopMark }
import ./process { Link, Process, ProcessId }
import ./scenes { running, tcp_to }

pub data Habits {
  reconnects_after: Duration = forever,
  exits_after: Duration = forever,
  spins_after: Duration = forever,    // The helm spins from then until the sonar is back.
  sonar_accepts: Bool = false,        // The sonar has the other end of the helm's connection.
  stop_delay: Duration = 0s,          // This is how long a signal takes to stop a process.
  check_time: Duration = 0s,          // This is how long it takes to see whether it has stopped.
  resumed_after: Duration = forever,  // Someone else ends a pause that's this long.
  resumed_for: Duration = forever,    // They stop the process again after this long.
  lifetime: Duration = forever,       // The helm exits by itself at this age.
  good_launches: Int = 1000,          // After these, the helm doesn't start.
  connected_launches: Int = 1000,     // After these, the helm starts but doesn't connect.
}

pub data Stop { id: ProcessId, from: MonotonicTime }

pub shared type FakeBench {
  pub habits: Habits,
  pub launches: Size = 0,
  pub launched_at: MonotonicTime? = none,
  pub stop: Stop? = none,
  pub stopped_for: List<Duration> = [],  // These are the true lengths of the pauses.
  pub misuses: List<Text> = [],
  pub connection: Int = 0,
  pub has_helm: Bool = false,
  pub spun: Duration = 0s,  // This is the helm's CPU time in the pauses that are over.
}

pub fn FakeBench.new(habits: Habits) -> FakeBench { FakeBench { habits } }

fn FakeBench.sonar(self) -> Process {
  pid = 10 * @launches + 1
  if not @habits.sonar_accepts { return running(pid, "sonar") }
  running(pid, "sonar", sockets: [(@connection, Link { ..tcp_to("sonar"), side: :accepted })])
}

fn FakeBench.stopped_so_far(self) -> Duration? { Clock.monotonic() - (try @stop).from }

fn FakeBench.silence(self) -> Duration {
  if @stop?.id == @sonar().id { min(@stopped_so_far() else 0s, @habits.resumed_after) } else { 0s }
}

fn FakeBench.helm_cpu(self) -> Duration { @spun + max(@silence() - @habits.spins_after, 0s) }

fn FakeBench.processes(self) -> List<Process> {
  age = Clock.monotonic() - (@launched_at else return [])
  if not @has_helm or @silence() >= @habits.exits_after or age >= @habits.lifetime {
    return [@sonar()]
  }

  pid = 10 * @launches + 2
  if @launches > @habits.connected_launches { return [@sonar(), running(pid, "helm")] }
  helm = running(pid, "helm", sockets: [(@connection, tcp_to("sonar"))])
  [@sonar(), Process { ..helm, cpu: @helm_cpu() }]
}

fn FakeBench.state(self, id: ProcessId) -> State {
  if not @processes().any(each => each.id == id) { return :gone }
  time = @stopped_so_far() else return :running
  if 0s <= time < @habits.resumed_after {
    return :stopped(StopMark { thread: id.pid, switches: 1 })
  }

  if time - @habits.resumed_after < @habits.resumed_for { return :running }
  :stopped(StopMark { thread: id.pid, switches: 2 })
}

pub FakeBench is Bench {
  fn launch(edit self) -> Bench.launch {
    if @launched_at is not none { @misuses.push("launched twice") }
    @launches += 1
    @launched_at = Clock.monotonic()
    @has_helm = @launches <= @habits.good_launches
    :done
  }

  fn shut_down(edit self) -> Bench.shut_down {
    if @stop is not none { @misuses.push("shut down while paused") }
    @launched_at = none
    :done
  }

  fn sample(self) -> Bench.sample { :ok(@processes()) }

  fn run_check(self, _command: Str, _timeout: Duration) -> Bench.run_check { :ended(:exited(0)) }

  fn take_alarms(self) -> List<Text> { [] }

  fn freeze(edit self, id: ProcessId) -> Bench.freeze {
    if @stop is not none { @misuses.push("paused two at once") }
    if @processes().size < 2 { @misuses.push("paused a damaged system") }
    if not @processes().any(each => each.id == id) { @misuses.push("paused a stranger") }
    @stop = Stop { id, from: Clock.monotonic() + @habits.stop_delay }
    :done
  }

  fn state_of(self, id: ProcessId) -> Bench.state_of {
    if @habits.check_time > 0s { Sim.delay(@habits.check_time.ms()) }
    :ok(@state(id))
  }

  fn thaw(edit self, _id: ProcessId) -> Bench.thaw {
    if @silence() >= @habits.reconnects_after { @connection += 1 }
    if @silence() >= @habits.exits_after { @has_helm = false }
    if @stopped_so_far() is some(time) { @stopped_for.push(time) }
    @spun = @helm_cpu()
    @stop = none
    :done
  }
}
