// Surveys of a vehicle that does its routine jobs in only some of its quiet times.
import ./bench { Bench, Halt }
import ./fake_vehicle { Deed, FakeVehicle, Job, Part, from_launch, in_trial }
import ./report
import ./rig { Setup }
import ./scenes { lasting, passing }
import ./search { Plan }
import ./survey { Findings, Request }
import ./surveys
import ./trial { Sighting, Trial }

// This pauses the imu for 80, 160 and 320 ms in the first launch, and then for 240 and 280 ms in
// the second. A launch's first quiet time is from 1 s to 3 s.
const request = Request {
  setup: Setup { settle: 1s, learn: 2s, recovery: 2s, ignored: [] },
  plan: Plan { shortest: 80, longest: 320, precision: 20, repeats: 2 },
  chosen: ["imu"],
  only_lists: false,
}

fn when_quiet(launch: Int, who: Part, deed: Deed, length: Duration) -> Job {
  from_launch(launch, who, deed, length, after: 1200ms)
}

// This fails if the survey stops early.
fn findings_with(
  jobs: [Job],
  plan: Plan = request.plan,
  moves_bus: Bool = false,
  recovery: Duration = 2s,
) -> Findings {
  with Bench = FakeVehicle(copy jobs, moves_bus) {
    outcome =
      surveys.surveyed(Request { ..request, setup: Setup { ..request.setup, recovery }, plan })
    if outcome.halt is some(halt) { fail halt }
    outcome.findings
  }
}

fn Findings.trial(self, number: Int) -> Trial { @series[0].trials[number] }

// Returns a member's row of the quiet table, with one space between its columns.
fn Findings.quiet_row(self, name: Str) -> Text? {
  rows = report.quiet_table(try @baseline).lines().map(row => row.words().list().join(" "))
  copy rows.first_where(row => row.starts_with("{name} "))
}

test "a peak from the first launch isn't a spin in the second" {
  found = findings_with([
    when_quiet(1, :logger, :computes, 200ms),
    in_trial(4, :logger, :computes, 200ms),
  ])
  expect found.trial(4) == Trial { number: 4, launch: 2, planned: 240, length: 240, sightings: [] }
  expect report.tolerance_table(found.series) == """
    PAUSED  REACTION   TOLERATED  HARMFUL  AFTERWARD  CONTRADICTED
    imu     nav exits     280 ms   300 ms  LASTING    no

    """
}

test "a relaunch that's still computing after it has settled doesn't hide an endless spin" {
  found = findings_with([
    from_launch(2, :nav, :computes, 1300ms),
    in_trial(4, :nav, :computes, 1h, 200ms),
  ])
  expect found.trial(4).launch == 2 and found.trial(4).sightings == [lasting("nav", :spins)]
  expect found.trial(5).launch == 3
}

test "a helper from the first launch isn't lasting harm in the second" {
  found = findings_with([
    when_quiet(1, :logger, :runs("df"), 300ms),
    in_trial(4, :logger, :runs("df"), 300ms, after: 1500ms),
  ])
  expect found.trial(4).sightings == []
  expect found.trial(4).launch == 2 and found.trial(5).launch == 2
}

test "a passing socket from the first launch isn't a reconnection in the second" {
  found = findings_with([
    when_quiet(1, :logger, :opens_socket, 500ms),
    in_trial(4, :logger, :opens_socket, 500ms),
  ])
  expect found.trial(4).launch == 2 and found.trial(4).sightings == []
}

test "nor is it if the usual address is a new one in each launch" {
  found = findings_with(
    [when_quiet(1, :logger, :opens_socket, 500ms), in_trial(4, :logger, :opens_socket, 500ms)],
    moves_bus: true,
  )
  expect found.trial(4).launch == 2 and found.trial(4).sightings == []
}

test "a passing socket doesn't excuse the loss of the steady one" {
  found = findings_with([
    when_quiet(1, :logger, :opens_socket, 500ms),
    in_trial(4, :logger, :closes_socket, 1h),
  ])
  expect found.trial(4).sightings == [lasting("logger", :drops)]
}

test "a reconnection from the first launch isn't blamed in the second, and excuses nobody else" {
  after = each(20ms, 1500ms)  // The later one is in the second half of the recovery.
  found = findings_with(
    [
      when_quiet(1, :logger, :reconnects, 0s),
      in_trial(4, :logger, :reconnects, 0s, after),
      in_trial(4, :left_motor, :reconnects, 0s),
    ],
    moves_bus: each(false, true),
  )
  expect found.trial(4).launch == 2 and found.trial(4).sightings == [passing("motor/1", :reopens)]
}

test "a passing socket that outlasts a later quiet time isn't a lost connection when it closes" {
  jobs: List<Job> = [
    when_quiet(1, :logger, :opens_socket, 500ms),
    from_launch(2, :logger, :opens_socket, 3500ms),
  ]
  expect findings_with(jobs).trial(4).sightings == []
  expect findings_with(jobs + [in_trial(4, :logger, :closes_socket, 1h)]).trial(4).sightings
    == [lasting("logger", :drops)]
}

test "a connection that was only made late doesn't excuse a reconnection" {
  found = findings_with([
    from_launch(1, :logger, :closes_socket, 2s),
    in_trial(4, :logger, :reconnects, 0s),
  ])
  expect found.trial(4).sightings == [passing("logger", :reopens)]
}

test "a helper from the second launch is routine in the fourth, and is in the quiet table" {
  found = findings_with([
    when_quiet(2, :logger, :runs("df"), 300ms),
    in_trial(8, :logger, :runs("df"), 300ms),
  ])
  expect found.trial(8).launch == 4 and found.trial(8).sightings == []
  expect found.quiet_row("logger") == "logger 0% 1 runs helpers logger"
}

test "a helper excuses neither another program nor another member" {
  found = findings_with([
    when_quiet(1, :logger, :runs("df"), 300ms),
    in_trial(4, :logger, :runs("alarm"), 1s),
    in_trial(4, :nav, :runs("df"), 1s),
  ])
  expect found.trial(4).sightings
    == [passing("nav", :starts("df")), passing("logger", :starts("alarm"))]
}

test "a peak stays with its own copy when the copies start in another order" {
  found = findings_with([
    when_quiet(1, :left_motor, :computes, 200ms),
    in_trial(4, :left_motor, :computes, 200ms),
    in_trial(4, :right_motor, :computes, 200ms),
  ])
  expect found.trial(4).sightings == [passing("motor/2", :spins)]
}

test "a quiet time that's thrown away teaches nothing" {
  found = findings_with([
    from_launch(2, :nav, :computes, 3s),
    from_launch(2, :imu, :is_absent, 2s),
    in_trial(4, :nav, :computes, 200ms),
    in_trial(4, :launcher, :runs("imu"), 1h),
  ])
  expect found.trial(4).sightings == [passing("nav", :spins), lasting("launcher", :replaces("imu"))]
  expect found.quiet_row("nav") == "nav 0% 1 - nav"
}

test "a trial stands even if a later quiet time shows its job" {
  found = findings_with([
    in_trial(1, :logger, :computes, 200ms),
    when_quiet(2, :logger, :computes, 200ms),
  ])
  expect found.trial(1).sightings == [passing("logger", :spins)]
}

test "a passing socket in another relaunch doesn't let off one that lacks a connection" {
  expect findings_with([
    when_quiet(2, :logger, :opens_socket, 500ms),
    from_launch(3, :logger, :closes_socket, 1h),
  ]) fails Halt.trouble(
    "the system didn't come back the same when it was relaunched: logger has fewer sockets than it had"
  )
}

test "a relaunch has three quiet times to come up in" {
  expect findings_with([from_launch(2, :imu, :is_absent, 4500ms)]).trial(4).launch == 2
  expect findings_with([from_launch(2, :imu, :is_absent, 5500ms)]) fails Halt.trouble(_)
}

test "a survey that breaks off just after a relaunch shows what that taught"
    with Bench = FakeVehicle([when_quiet(2, :logger, :runs("df"), 300ms)]) {
  var findings = Findings {}
  survey.run(request, edit findings, message => {
    if message.starts_with("trial 3,") { Bench.state_of.answer_next(each(:canceled, :ok(:gone))) }
  }) catch e {
    expect e is :interrupted
  }

  expect findings.series[0].trials.size == 4 and findings.series[0].unfinished is not none
  expect findings.quiet_row("logger") == "logger 0% 1 runs helpers logger"
}

// Each of these two trials ends its launch.
const two_launches = Plan { shortest: 320, longest: 320, precision: 320, repeats: 2 }

type Tenths = Int where 0 <= it <= 20
type Burst = Int where 2 <= it <= 12  // In tenths of a second. Even the shortest is a peak of 100%.

// Half of the longer recovery is more than a quiet time. The logger's work in the trial is timed
// in twentieths of the recovery. The motor's burst is the longest, and excuses only the motor.
test "a member spins if its recovery is 30% of a core busier than any long stretch was when quiet" (
  bursts: [Burst; 2],
  start: Tenths,
  length: Tenths,
  is_long: Bool,
) {
  recovery = if is_long { 6s } else { 2s }
  var jobs = List<Job>()
  for index, burst in bursts {
    jobs.push(when_quiet(index + 1, :logger, :computes, 100ms * burst))
  }

  jobs.push(from_launch(1, :left_motor, :computes, 3s))
  for who in [Part.logger, :left_motor] {
    jobs.push(in_trial(2, who, :computes, recovery * length / 20, 320ms + recovery * start / 20))
  }

  usual = min(max(bursts[0], bursts[1]) * if is_long { 5 } else { 10 }, 100)
  end = min(start + length, 20)
  var expected: List<Sighting> = [lasting("nav", :exits)]
  if (end - start) * 5 >= usual + 30 {
    is_lasting = (end - max(start, 10)) * 10 >= usual + 30
    expected.push(Sighting { ..passing("logger", :spins), is_lasting })
  }

  expect findings_with(jobs, two_launches, recovery: recovery).trial(2).sightings == expected
}

test "a member that computes for 1 s in every 1.9 s is never blamed" (phases: [Tenths; 2]) {
  var jobs = List<Job>()
  for index, phase in phases {
    for run in -1..6 {
      job = from_launch(index + 1, :logger, :computes, 1s)
      jobs.push(Job { ..job, after: 1900ms * run + 95ms * phase })
    }
  }

  found = findings_with(jobs, two_launches)
  expect [1, 2].all(number => found.trial(number).sightings == [lasting("nav", :exits)])
}

// The rest of this file draws the jobs, and compares the survey with a plain account of them.

table Chore | deed: Deed      | length: Duration | peak: Int | is_helper: Bool {
  half_busy | :computes       | 100ms            | 50        | false
  busy      | :computes       | 200ms            | 100       | false
  df        | :runs("df")     | 300ms            | 0         | true
  alarm     | :runs("alarm")  | 300ms            | 0         | true
  unseen    | :runs_unseen    | 0s               | 0         | true
  cron      | :strays("cron") | 300ms            | 0         | false
  socket    | :opens_socket   | 300ms            | 0         | false
  stop      | :is_stopped     | 300ms            | 0         | false
}

type Worker = Part where it is :logger | :left_motor | :right_motor
const workers: List<Part> = [:logger, :left_motor, :right_motor]

// What was done in one quiet time, and by whom.
type Chores = List<(Worker, Chore)> where it.size <= 4

// A quiet time that's thrown away, since the imu hasn't started or hasn't connected.
data SlowStart { has_imu: Bool, chores: Chores }
data Relaunch { slow_start: SlowStart?, chores: Chores }

// Each chore has a time of its own within the quiet time.
fn jobs_of(chores: Chores, launch: Int, start: Duration) -> List<Job> {
  Set.of(chores).map(((who, chore)) => Job {
    ..from_launch(launch, who, chore.deed, chore.length),
    after: start + 100ms + 200ms * Int(chore),
  })
}

fn Relaunch.jobs(self, launch: Int) -> List<Job> {
  slow = @slow_start else return jobs_of(@chores, launch, 1s)
  var jobs = jobs_of(slow.chores, launch, 1s) + jobs_of(@chores, launch, 3s)
  jobs.push(
    if slow.has_imu {
      from_launch(launch, :imu, :closes_socket, 3100ms)
    } else {
      from_launch(launch, :imu, :is_absent, 2s)
    }
  )

  jobs
}

fn done_by(who: Part, seen: [(Worker, Chore)]) -> List<Chore> {
  seen.filter(((doer, _)) => doer == who).map(((_, chore)) => chore)
}

fn peak_of(chores: [Chore]) -> Int { chores.map(chore => chore.peak).max() else 0 }

// Returns how a chore should be reported in a trial, after the quiet times have shown `seen`.
fn blame(who: Part, chore: Chore, seen: [(Worker, Chore)]) -> Sighting? {
  own = done_by(who, seen)
  if own.has(chore) { return none }
  match chore {
    :half_busy | :busy => if peak_of(own) < chore.peak { passing(who.member, :spins) } else { none }
    :df | :alarm => passing(who.member, :starts(chore.name))
    :stop => passing(who.member, :is_stopped)
    :socket => passing(who.member, :reopens)
    :unseen if own.any(other => other.is_helper) => none
    :unseen => passing(who.member, :runs_briefly)
    :cron if seen.any(((_, other)) => other is :cron) => none
    :cron => passing("(unknown)", :starts("cron"))
  }
}

fn expected_row(who: Part, seen: [(Worker, Chore)]) -> Text {
  own = done_by(who, seen)
  var habits = List<Text>()
  if own.has(:socket) { habits.push("opens sockets") }
  if own.any(chore => chore.is_helper) { habits.push("runs helpers") }
  if own.has(:stop) { habits.push("stops") }
  routine: Text = if habits.is_empty() { "-" } else { habits.join(", ") }
  "{who.member} {peak_of(own)}% 1 {routine} {who.command}"
}

// Every worker does the same chore in a trial, so that one's routine would show if it excused
// another.
test "a trial blames a job unless a quiet time that was used has shown it" (
  first: Chores,
  relaunches: [Relaunch; 4],
  in_trials: [Chore; 8],
  moves_bus: Bool,
) {
  var jobs = jobs_of(first, 1, 1s)
  for index, relaunch in relaunches { jobs += relaunch.jobs(index + 2) }
  for index, chore in in_trials {
    jobs += workers.map(who => in_trial(index + 1, who, chore.deed, chore.length))
  }

  // Each of the two lengths is tried up to four times, and the longer one ends a launch.
  found =
    findings_with(jobs, Plan { shortest: 160, longest: 320, precision: 160, repeats: 4 }, moves_bus)
  trials = found.series[0].trials[1..]
  expect trials.any(done => done.launch == 4)

  var seen: List<(Worker, Chore)> = []
  for index, done in trials {
    seen = first + relaunches[..done.launch - 1].flat_map(relaunch => relaunch.chores)
    var expected = Set.of(workers.filter_map(who => blame(who, in_trials[index], seen)))
    if done.length >= 300 { expected.add(lasting("nav", :exits)) }
    expect Set.of(done.sightings) == expected
  }

  // The imu is left out, since a connection that it makes late looks like a passing socket.
  for who in Part.all.filter(part => part is not :imu) {
    expect found.quiet_row(who.member) == expected_row(who, seen)
  }
}
