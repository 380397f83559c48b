// Surveys of a vehicle whose team has given checks and alarms.
import sim
import tasks
import ./bench { Bench, Halt }
import ./fake_vehicle { Deed, FakeVehicle, Job, Timeouts, from_launch, in_trial, when_asked }
import ./quiet { Member }
import ./report
import ./rig { Setup }
import ./round { Check }
import ./scenes { lasting, passing }
import ./search { Plan }
import ./survey { Request }
import ./surveys { Outcome, surveyed }

const depth = Check { name: "depth", command: "depth" }
const gauge = Check { name: "gauge", command: "gauge" }
const fine = Check { name: "fine", command: "true" }

// A launch's first quiet time is from 400 ms to 1400 ms.
fn request_with(checks: [Check]) -> Request {
  Request {
    setup: Setup {
      settle: 400ms,
      learn: 1s,
      recovery: 600ms,
      ignored: [],
      checks: copy checks,
      check_timeout: 500ms,
    },
    plan: Plan { shortest: 40, longest: 700, precision: 20, repeats: 2 },
    chosen: ["imu"],
    only_lists: false,
  }
}

with Bench = FakeVehicle([])

test "a check that fails after the first quiet time stops a survey or a listing" {
  (command, ending) = each(
    ("exit 3", "exited with 3"),
    ("kill $$", "was killed by signal 15"),
    ("sleep 9", "ran out of time"),
  )
  checks: List<Check> = [Check { name: "first", command }, fine]
  outcome = surveyed(Request { ..request_with(checks), only_lists: each(false, true) })
  expect outcome.halt == Halt.trouble("before any pause, check first {ending}")
  expect outcome.findings.baseline is not none and outcome.findings.series.is_empty()
  expect Bench.run_check.calls.map(call => call.args.command) == [command, "true"]
  expect Bench.freeze never called
}

test "a listing runs one round, which ends with a rest" {
  started = Clock.monotonic()
  expect surveyed(Request { ..request_with([depth, fine]), only_lists: true }).halt is none
  expect Clock.monotonic() - started == 400ms + 1s + 150ms + 200ms
}

test "with no checks, there's no rest" {
  started = Clock.monotonic()
  expect surveyed(Request { ..request_with([]), only_lists: true }).halt is none
  expect Clock.monotonic() - started == 400ms + 1s
}

test "every check that fails is named"
    with Bench = FakeVehicle([from_launch(1, :nav, :answers_wrongly, 1h)]) {
  expect surveyed(request_with([depth, fine, Check { name: "last", command: "exit 3" }])).halt
    == Halt.trouble("before any pause, check depth exited with 4, check last exited with 3")
}

const hangs = Timeouts { exits_after: forever, hangs_after: 200ms }
const sturdy = Timeouts { exits_after: forever }

test "a check finds a hang, and the system is relaunched after each"
    with Bench = FakeVehicle([], timeouts: hangs) {
  outcome = surveyed(request_with([depth, fine]))
  expect outcome.halt is none and outcome.text() == """
    PAUSED  REACTION           TOLERATED  HARMFUL  AFTERWARD  CONTRADICTED
    imu     check depth fails     180 ms   200 ms  LASTING    no

    """

  var launch = 1
  for done in outcome.trials() {
    expect done.launch == launch
    if done.length >= 200 { launch += 1 }
  }
}

test "a round follows a trial in which a member exits, and that hides no check" {
  outcome = surveyed(request_with([depth, Check { name: "nav", command: "true" }]))
  expect outcome.text() == """
    PAUSED  REACTION           TOLERATED  HARMFUL  AFTERWARD  CONTRADICTED
    imu     nav exits             280 ms   300 ms  LASTING    no
    imu     check depth fails     280 ms   300 ms  LASTING    no

    """
}

test "a check that fails with no pause refuses the survey"
    with Bench = FakeVehicle([from_launch(1, :nav, :answers_wrongly, 1h, after: 2s)]) {
  expect surveyed(request_with([depth])).halt == Halt.trouble(
    "with no pause at all, check depth fails (lasting). Try a longer --settle or --learn, or --ignore a program"
  )
  expect Bench.freeze never called
}

test "a round that's interrupted is no finding, even if a check has failed"
    with Bench = FakeVehicle([], timeouts: hangs) {
  sim.set_max_delay(0ms)
  request = Request {
    ..request_with([depth, depth]),
    plan: Plan { shortest: 200, longest: 200, precision: 200, repeats: 1 },
  }

  // The trial's round is from 4000 ms to 5200 ms, of which the last 200 ms are its rest.
  outcome = tasks.limit_waits(each(4100ms, 4600ms, 5100ms), () => surveyed(request))
  expect outcome.halt == Halt.interrupted and outcome.trials().is_empty()
  expect Bench.thaw called and Bench.run_check.calls.size > 4
}

const exits_only = """
  PAUSED  REACTION   TOLERATED  HARMFUL  AFTERWARD  CONTRADICTED
  imu     nav exits     180 ms   200 ms  LASTING    no

  """

const frail = Timeouts { exits_after: 200ms }

fn Outcome.nav(self) -> Member {
  @findings.baseline?.member("nav") else panic("nav is a member")
}

test "a relaunch whose check fails once gets a second quiet time, and the first teaches nothing"
    with Bench = FakeVehicle(
      [from_launch(2, :nav, :answers_wrongly, 2s), from_launch(2, :nav, :computes, 1s)],
      timeouts: frail,
    ) {
  outcome = surveyed(request_with([gauge]))
  expect outcome.halt is none and outcome.text() == exits_only
  expect outcome.nav().busiest == 0
  expect Bench.run_check.calls.count(call => call.result != :ended(:exited(0))) == 1
}

test "a relaunch whose check always fails stops the survey after three quiet times"
    with Bench = FakeVehicle([from_launch(2, :nav, :answers_wrongly, 1h)], timeouts: frail) {
  outcome = surveyed(request_with([gauge]))
  why = "the system didn't come back the same when it was relaunched: check gauge exited with 4"
  expect outcome.halt == Halt.trouble(why)
  expect outcome.text() == """
    PAUSED  REACTION   TOLERATED  HARMFUL  AFTERWARD  CONTRADICTED
    imu     nav exits     160 ms   320 ms  LASTING    no

    The search for imu is unfinished: {why}.

    """
  expect Bench.run_check.calls.count(call => call.result != :ended(:exited(0))) == 3
}

test "a quiet time that lacks a member has no round, and counts among the same three"
    with Bench = FakeVehicle(
      [from_launch(2, :imu, :is_absent, 2s), from_launch(2, :nav, :answers_wrongly, 1h)],
      timeouts: frail,
    ) {
  expect surveyed(request_with([gauge])).halt is not none
  expect Bench.run_check.calls.count(call => call.result != :ended(:exited(0))) == 1
}

// Each of these is over within its round, but for being waited for, or else stays for good.
table Effect    | deed: Deed      | length: Duration {
  computing     | :computes       | 300ms
  brief_socket  | :opens_socket   | 300ms
  kept_socket   | :opens_socket   | 1h
  reconnection  | :reconnects     | 0s
  brief_helper  | :runs("df")     | 300ms
  kept_helper   | :runs("df")     | 1h
  copy_of_imu   | :runs("imu")    | 1h
  unseen_helper | :runs_unseen    | 0s
  late_wait     | :waits_late     | 500ms
  later_wait    | :waits_late     | 3s
  orphan        | :strays("cron") | 1h
  stop          | :is_stopped     | 300ms
}

// The second launch's first round fails, so that its next quiet time can have leftovers too.
test "what a check makes the system do is neither blamed nor learned" (effects: [Effect?; 12]) {
  var jobs: List<Job> = [from_launch(2, :nav, :answers_wrongly, 2s)]
  for index, each in effects {
    if each is some(effect) {
      jobs.push(when_asked(index + 1, :nav, effect.deed, effect.length))
    }
  }

  with Bench = FakeVehicle(jobs) {
    outcome = surveyed(request_with([depth]))
    expect outcome.halt is none
    for done in outcome.trials() {
      expect done.sightings.is_empty() == (done.length < 300)
      expect done.sightings.all(each => each.reaction.kind is :exits | :check_fails)
    }

    quiet_rows = report.quiet_table(outcome.findings.baseline else panic("it was learned")).lines()
    expect quiet_rows[1..].all(row => row.words().list()[1..4] == ["0%", "1", "-"])
  }
}

test "a program that a check has caused is still blamed when a pause causes it"
    with Bench =
      FakeVehicle([when_asked(1, :nav, :runs("df"), 1h), in_trial(2, :nav, :runs("df"), 250ms)]) {
  trials = surveyed(request_with([depth])).trials()
  expect trials[0].sightings == [] and trials[1].sightings == [passing("nav", :starts("df"))]
}

test "a connection that a check has caused is followed through later pauses"
    with Bench = FakeVehicle([when_asked(2, :nav, :opens_socket, 1500ms)]) {
  expect surveyed(request_with([depth])).trials()[1].sightings == [lasting("nav", :drops)]
}

test "damage in a trial's round gets a note and a relaunch, but no row" {
  (deed, words) = each((Deed.is_absent, "exited"), (Deed.closes_socket, "lost a connection"))
  with Bench = FakeVehicle([when_asked(3, :logger, deed, 1h)], timeouts: sturdy) {
    outcome = surveyed(request_with([depth]))
    expect outcome.halt is none and outcome.text() == """
      PAUSED  REACTION   TOLERATED  HARMFUL  AFTERWARD  CONTRADICTED
      imu     none seen     700 ms        -  -          -

      In the checks after trial 1 of imu (40 ms), logger {words}.
      That isn't blamed on the pause. If no check did it, try a longer --recovery.

      """
    expect outcome.trials()[1..].all(done => done.launch == 2)
  }
}

test "nor is anyone paused in a system that was damaged in the rehearsal's round"
    with Bench = FakeVehicle([when_asked(2, :logger, :is_absent, 1h)], timeouts: sturdy) {
  expect surveyed(request_with([depth]))
    .trials()
    .all(done => done.launch == 2 and done.sightings.is_empty())
}

test "a member that exits in the first round stops the survey"
    with Bench = FakeVehicle([when_asked(1, :logger, :is_absent, 1h)]) {
  expect surveyed(request_with([depth])).halt
    == Halt.trouble("before any pause, logger exited during the checks")
}

test "one that exits in a relaunch's round costs a quiet time, and its successor is a member"
    with Bench = FakeVehicle([
      when_asked(6, :logger, :is_absent, 1h),
      when_asked(6, :launcher, :runs("logger"), 1h),
    ]) {
  // This successor has no socket, so it's a member but not a good one.
  expect surveyed(request_with([depth])).halt == Halt.trouble(
    "the system didn't come back the same when it was relaunched: logger has fewer sockets than it had"
  )
}

const failsafe = Deed.says("FAILSAFE")

test "an alarm has a row, whatever is said as the system starts"
    with Bench = FakeVehicle(
      List.filled_by(9, index => from_launch(index + 1, :nav, failsafe, 0s, after: 399ms)),
      timeouts: Timeouts { ..sturdy, warns_after: 200ms },
    ) {
  expect surveyed(request_with(each([], [fine]))).text() == """
    PAUSED  REACTION                TOLERATED  HARMFUL  AFTERWARD  CONTRADICTED
    imu     output says "FAILSAFE"     180 ms   200 ms  LASTING    no

    """
}

test "an exit hides neither an alarm nor a check"
    with Bench = FakeVehicle([], timeouts: Timeouts { exits_after: 400ms, warns_after: 200ms }) {
  expect surveyed(request_with([depth])).text() == """
    PAUSED  REACTION                TOLERATED  HARMFUL  AFTERWARD  CONTRADICTED
    imu     output says "FAILSAFE"     180 ms   200 ms  LASTING    no
    imu     nav exits                  380 ms   400 ms  LASTING    no
    imu     check depth fails          380 ms   400 ms  LASTING    no

    """
}

test "an alarm that a longer pause doesn't sound is contradicted"
    with Bench = FakeVehicle([in_trial(2, :nav, failsafe, 0s)], timeouts: sturdy) {
  text = surveyed(request_with([])).text()
  expect text.contains("Trials of imu disagree on whether output says \"FAILSAFE\" (lasting):")
}

test "an alarm in the first quiet time stops a survey or a listing"
    with Bench = FakeVehicle([from_launch(1, :nav, :says("tick"), 0s, after: 500ms)]) {
  outcome = surveyed(Request { ..request_with([]), only_lists: each(false, true) })
  expect outcome.halt == Halt.trouble("before any pause, alarm \"tick\" sounded")
  expect outcome.findings.baseline is not none and Bench.freeze never called
}

// What becomes of an alarm, by when it sounds. The times are in milliseconds from a launch, and
// each stretch ends just after its time. A round takes 350 ms, and a pause 320 ms.
table Stretch   | launch: Int | until: Int {
  first_settle  | 1           | 400
  first_quiet   | 1           | 1750
  rehearsal     | 1           | 3020
  first_trial   | 1           | 4140  // nav has exited, so this round is only a rest.
  second_settle | 2           | 400
  thrown_away   | 2           | 1750
  second_quiet  | 2           | 3100
  second_trial  | 2           | 4220
}

type Hundredths = Int where 0 <= it <= 100

test "an alarm counts by when it's written" (stretch: Stretch, part: Hundredths) {
  from = if stretch is :first_settle | :second_settle {
    0
  } else {
    Stretch.all[Int(stretch) - 1].until
  }

  at = Duration.from_ms(from + 1 + (stretch.until - from - 1) * part / 100)
  jobs: List<Job> = [
    from_launch(2, :nav, :answers_wrongly, 2s),
    from_launch(stretch.launch, :nav, failsafe, 0s, after: at),
  ]

  with Bench = FakeVehicle(jobs) {
    plan = Plan { shortest: 320, longest: 320, precision: 320, repeats: 2 }
    outcome = surveyed(Request { ..request_with([depth]), plan })
    expected: Text? = match stretch {
      :first_quiet => "before any pause, alarm \"FAILSAFE\" sounded"
      :rehearsal => "with no pause at all, output says \"FAILSAFE\" (lasting). Try a longer --settle or --learn, or --ignore a program"
      :second_quiet => "in a relaunch's quiet time, alarm \"FAILSAFE\" sounded"
      else => none
    }

    expect outcome.halt == expected.map(why => Halt.trouble(why))
    expect outcome.text().contains("unfinished") == (stretch is :second_quiet)
    for done in outcome.findings.series.flat_map(series => series.trials[1..]) {
      is_its_own = stretch == if done.number == 1 { Stretch.first_trial } else { :second_trial }
      expect done.sightings.has(lasting("output", :says("FAILSAFE"))) == is_its_own
    }
  }
}
