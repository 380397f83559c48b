// A made-up vehicle in simulated time, whose parts do the jobs that a test gives them. Its
// hidden timeouts are nav's, which by default only exits after 300 ms without the imu.
//
// Use it to test what's learned and blamed: routines, checks, alarms, and anything that a member
// does at a given time. Its pauses are always perfect, so to test a pause itself, use FakeBench.
import sim
import ./bench { Bench }
import ./process { Inode, Link, Pid, Process, ProcessId }
import ./scenes { id, running, tcp_to }

pub table Part | command: Str  | member: Str {
  launcher     | "launcher"    | "launcher"
  imu          | "imu"         | "imu"
  nav          | "nav"         | "nav"
  logger       | "logger"      | "logger"
  left_motor   | "motor left"  | "motor/1"
  right_motor  | "motor right" | "motor/2"
}

pub type Deed =
  | computes
  | runs(Text)
  | runs_unseen     // Its child comes and goes between two samples.
  | waits_late      // So does this one, but it's only waited for when the job is over.
  | strays(Text)    // It starts a program that's never seen below it.
  | opens_socket    // This is a second socket to the address of its steady one.
  | connects(Text)  // It opens a socket to this other address.
  | closes_socket   // It does without its steady socket.
  | reconnects      // It swaps its steady socket for a new one.
  | is_stopped
  | is_absent
  | says(Text)       // It writes this alarm, once.
  | answers_wrongly  // The checks `depth` and `gauge` exit with 4.

// A job is timed from a launch, the stop in a trial or a check's question. Each is numbered from 1.
pub type Cue = launch(Int) | trial(Int) | question(Int)

pub data Job { who: Part, deed: Deed, cue: Cue, after: Duration, length: Duration }

pub fn from_launch(
  launch: Int,
  who: Part,
  deed: Deed,
  length: Duration,
  after: Duration = 0s,
) -> Job {
  Job { who, deed, cue: :launch(launch), after, length }
}

pub fn in_trial(
  number: Int,
  who: Part,
  deed: Deed,
  length: Duration,
  after: Duration = 20ms,
) -> Job {
  Job { who, deed, cue: :trial(number), after, length }
}

pub fn when_asked(number: Int, who: Part, deed: Deed, length: Duration) -> Job {
  Job { who, deed, cue: :question(number), after: 0s, length }
}

// How long nav has to go without the imu.
pub data Timeouts {
  exits_after: Duration = 300ms,
  hangs_after: Duration = forever,
  warns_after: Duration = forever,
}

pub shared type FakeVehicle {
  timeouts: Timeouts,
  jobs: List<Job>,
  moves_bus: Bool,  // The address that every part connects to is a new one in each launch.
  launches: Size = 0,
  trials: Size = 0,
  questions: Size = 0,
  said: Set<Int> = Set(),  // These jobs have written their alarms.
  unread: Set<Text> = Set(),
  cues: Map<Cue, MonotonicTime> = Map(),  // These have come since the last launch.
  frozen: ProcessId? = none,
  longest_silence: Duration = 0s,  // This is the imu's longest finished pause in this launch.
}

pub fn FakeVehicle.new(
  take jobs: List<Job>,
  moves_bus: Bool = false,
  timeouts: Timeouts = Timeouts {},
) -> FakeVehicle {
  FakeVehicle { timeouts, jobs, moves_bus }
}

fn FakeVehicle.pid(self, part: Part) -> Pid { 1000 * @launches + Int(part) }

fn FakeVehicle.time_since(self, cue: Cue) -> Duration? { Clock.monotonic() - try @cues.get(cue) }

fn FakeVehicle.is_doing(self, deed: Deed) -> Bool {
  @jobs.any(
    job => job.deed == deed
      and @time_since(job.cue) is some(time)
      and job.after <= time < job.after + job.length
  )
}

fn FakeVehicle.silence(self) -> Duration {
  if @frozen != id(@pid(:imu)) { return @longest_silence }
  max(@longest_silence, @time_since(:trial(@trials)) else 0s)
}

fn FakeVehicle.nav_has_exited(self) -> Bool { @silence() >= @timeouts.exits_after }

// Returns a part's process, and then any that it has started.
fn FakeVehicle.processes_of(self, part: Part) -> List<Process> {
  if part is :nav and @nav_has_exited() { return [] }
  var own = running(@pid(part), part.command, if part is :launcher { 1 } else { @pid(:launcher) })
  own.is_stopped = @frozen == own.id
  usual = tcp_to(if @moves_bus { "bus:{@launches}" } else { "bus" })
  var sockets: Map<Inode, Link> = Map.of_pairs([(0, usual)]), started = List<Process>()
  for index, job in @jobs {
    if job.who != part { continue }
    elapsed = (@time_since(job.cue) else continue) - job.after
    if elapsed < 0s { continue }

    is_over = elapsed >= job.length
    child = @pid(:launcher) + 10 + index
    match job.deed {
      :computes => own.cpu += min(elapsed, job.length)
      :runs(_) if is_over => own.child_faults += 1
      :runs(program) => started.push(running(child, program, @pid(part)))
      :runs_unseen => own.child_faults += 1
      :waits_late => if is_over { own.child_faults += 1 } else { own.unwaited_faults += 1 }
      :strays(program) => if not is_over { started.push(running(child, program)) }
      :opens_socket => if not is_over { sockets[1 + index] = usual }
      :connects(address) => if not is_over { sockets[1 + index] = tcp_to(address) }
      :closes_socket => if not is_over { _ = sockets.swap_remove(0) }
      :reconnects => if sockets.swap_remove(0) is some(link) { sockets[1 + index] = link }
      :is_stopped => if not is_over { own.is_stopped = true }
      :is_absent => if not is_over { return [] }
      :says(_) | :answers_wrongly => {}
    }
  }

  own.sockets = sockets
  started.insert(0, own)
  started
}

fn FakeVehicle.write_alarms(edit self) {
  for index, job in @jobs {
    :says(text) = job.deed else continue
    if @time_since(job.cue) is some(time) and time >= job.after and @said.add(index) {
      @unread.add(text)
    }
  }
}

pub FakeVehicle is Bench {
  fn launch(edit self) -> Bench.launch {
    @launches += 1
    @cues[:launch(@launches)] = Clock.monotonic()
    @longest_silence = 0s
    :done
  }

  fn shut_down(edit self) -> Bench.shut_down {
    @write_alarms()
    @cues.clear()
    :done
  }

  fn take_alarms(edit self) -> List<Text> {
    @write_alarms()
    replace(edit @unread, Set()).keys()
  }

  // The motors start in the other order in every second launch.
  fn sample(self) -> Bench.sample {
    var parts = copy Part.all[..]
    if @launches % 2 == 0 { parts.swap(Int(Part.left_motor), Int(Part.right_motor)) }
    :ok(parts.flat_map(part => @processes_of(part)))
  }

  // `depth` asks nav a question, which takes 150 ms. `gauge` passes even if nav is gone.
  fn run_check(edit self, command: Str, timeout: Duration) -> Bench.run_check {
    match command {
      "true" => :ended(:exited(0))
      "exit 3" => :ended(:exited(3))
      "kill $$" => :ended(:killed(15))
      "gauge" => :ended(:exited(if @is_doing(:answers_wrongly) { 4 } else { 0 }))
      "depth" if @nav_has_exited() => :ended(:exited(1))
      "depth" if @silence() < @timeouts.hangs_after => {
        @questions += 1
        @cues[:question(@questions)] = Clock.monotonic()
        Sim.delay(150)
        :ended(:exited(if @is_doing(:answers_wrongly) { 4 } else { 0 }))
      }
      else => {
        Sim.delay(timeout.ms())
        :ended(:ran_out)
      }
    }
  }

  fn freeze(edit self, frozen: ProcessId) -> Bench.freeze {
    @trials += 1
    @cues[:trial(@trials)] = Clock.monotonic()
    @frozen = frozen
    :done
  }

  fn state_of(self, asked: ProcessId) -> Bench.state_of {
    all = Part.all.flat_map(part => @processes_of(part))
    found = all.first_where(each => each.id == asked) else return :ok(:gone)
    :ok(if found.is_stopped { :stopped(none) } else { :running })
  }

  fn thaw(edit self, _id: ProcessId) -> Bench.thaw {
    if @longest_silence < @timeouts.warns_after <= @silence() { @unread.add("FAILSAFE") }
    @longest_silence = @silence()
    @frozen = none
    :done
  }
}
