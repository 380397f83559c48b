// Surveys of a system whose team has said which reactions it designed.
import tasks
import ./bench { Bench, Halt }
import ./fake_bench { FakeBench, Habits }
import ./fake_vehicle { FakeVehicle, Job }
import ./rig { Setup }
import ./search { Length, Plan }
import ./survey { Request }
import ./surveys { Outcome, surveyed }

const reopens = "helm reopens a connection"
const accepts = "sonar accepts a new connection"

fn expecting(expected: [Text], chosen: [Text] = ["sonar"], shortest: Length = 40) -> Request {
  Request {
    setup: Setup { settle: 400ms, learn: 1s, recovery: 600ms, ignored: [] },
    plan: Plan { shortest, longest: 700, precision: 20, repeats: 2, expected: copy expected },
    chosen: copy chosen,
    only_lists: false,
  }
}

fn Outcome.pauses(self) -> List<Int> { @trials().map(each => Int(each.planned)) }

fn Outcome.times_told(self, reaction: Str) -> Int {
  @messages.count(line => line.contains(reaction))
}

with Bench = FakeBench(Habits { reconnects_after: 200ms, sonar_accepts: true })

test "if every reaction is expected, pauses only double, and the longest is repeated" {
  outcome = surveyed(expecting([reopens, accepts]))
  expect outcome.halt is none and outcome.pauses() == [40, 80, 160, 320, 640, 700, 700]
  expect outcome.times_told(reopens) == 4 and outcome.times_told(accepts) == 4
  expect outcome.text() == """
    PAUSED  REACTION       TOLERATED  HARMFUL  AFTERWARD  CONTRADICTED
    sonar   only expected     700 ms        -  -          -

    Expected: helm reopens a connection, in 4 trials of sonar.
    Expected: sonar accepts a new connection, in 4 trials of sonar.

    """
}

test "a surprise is narrowed as ever, and a text that's given twice counts once" {
  outcome = surveyed(expecting([reopens, reopens]))
  expect outcome.pauses() == surveyed(expecting([])).pauses()
  expect outcome.text() == """
    PAUSED  REACTION                        TOLERATED  HARMFUL  AFTERWARD  CONTRADICTED
    sonar   sonar accepts a new connection     180 ms   200 ms  passes     no

    Expected: helm reopens a connection, in {outcome.times_told(reopens)} trials of sonar.

    """
}

test "no pause goes to an expected spin's range"
    with Bench =
      FakeBench(Habits { reconnects_after: 500ms, spins_after: 200ms, sonar_accepts: true }) {
  outcome = surveyed(expecting(["helm spins"]))
  expect outcome.pauses() == [40, 80, 160, 320, 640, 700, 480, 560, 520, 500, 500, 480]
  expect outcome.text() == """
    PAUSED  REACTION                        TOLERATED  HARMFUL  AFTERWARD  CONTRADICTED
    sonar   sonar accepts a new connection     480 ms   500 ms  passes     no
    sonar   helm reopens a connection          480 ms   500 ms  passes     no

    Expected: helm spins, in 9 trials of sonar.

    """
}

test "a typo changes nothing, and stands out" {
  outcome = surveyed(expecting(["helm reopens", "Helm reopens a connection"]))
  expect outcome.halt is none and outcome.text() == """
    PAUSED  REACTION                        TOLERATED  HARMFUL  AFTERWARD  CONTRADICTED
    sonar   sonar accepts a new connection     180 ms   200 ms  passes     no
    sonar   helm reopens a connection          180 ms   200 ms  passes     no

    Expected, but never seen: helm reopens.
    Expected, but never seen: Helm reopens a connection.

    """
}

test "a reaction that one member's trials showed was seen, whatever another's show" {
  expect surveyed(expecting([reopens, accepts], ["sonar", "helm"])).text() == """
    PAUSED  REACTION       TOLERATED  HARMFUL  AFTERWARD  CONTRADICTED
    sonar   only expected     700 ms        -  -          -
    helm    none seen         700 ms        -  -          -

    Expected: helm reopens a connection, in 4 trials of sonar.
    Expected: sonar accepts a new connection, in 4 trials of sonar.

    """
}

test "an interrupted search still counts its expected reactions" {
  // The pause of 640 ms begins at 5700 ms.
  outcome = tasks.limit_waits(6s, () => surveyed(expecting([reopens, accepts])))
  expect Bench.freeze.calls.size == 5 and outcome.text() == """
    PAUSED  REACTION       TOLERATED  HARMFUL  AFTERWARD  CONTRADICTED
    sonar   only expected     320 ms        -  -          -

    Expected: helm reopens a connection, in 1 trial of sonar.
    Expected: sonar accepts a new connection, in 1 trial of sonar.

    The search for sonar is unfinished: interrupted.

    """
}

test "an expected reaction with no pause still refuses the survey"
    with Bench = FakeVehicle([
      Job { who: :nav, deed: :computes, cue: :launch(1), after: 1500ms, length: 300ms },
    ]) {
  expect surveyed(expecting(["nav spins"], ["imu"])).halt == Halt.trouble(
    "with no pause at all, nav spins. Try a longer --settle or --learn, or --ignore a program"
  )
  expect Bench.freeze never called
}

test "an expected reaction that lasts is still followed by a relaunch"
    with Bench = FakeBench(Habits { exits_after: 200ms }) {
  expect surveyed(expecting(["helm exits"]))
    .text()
    .ends_with("\nExpected: helm exits, in 4 trials of sonar (4 lasting).\n")
  expect Bench.launches == 4 and Bench.misuses.is_empty()
}

test "and neither its pause nor a longer one is shown as tolerated"
    with Bench = FakeBench(Habits { exits_after: 200ms }) {
  outcome = surveyed(expecting(["helm exits"]))
  expect outcome.pauses() == [40, 80, 160, 320, 640, 700, 700]
  expect outcome.text().lines()[1] == "sonar   only expected     160 ms        -  -          -"
  expect surveyed(expecting(["helm exits"], shortest: 320)).text().lines()[1]
    == "sonar   only expected   no pause        -  -          -"
}

test "nor is a pause that was cut short" with Bench = FakeBench(Habits { resumed_after: 100ms }) {
  expect surveyed(expecting(["sonar is resumed by another process"])).text() == """
    PAUSED  REACTION       TOLERATED  HARMFUL  AFTERWARD  CONTRADICTED
    sonar   only expected      80 ms        -  -          -

    Expected: sonar is resumed by another process, in 5 trials of sonar.

    """
}

test "but one whose expected spin passes is" with Bench = FakeBench(Habits { spins_after: 200ms }) {
  expect surveyed(expecting(["helm spins"])).text().lines()[1]
    == "sonar   only expected     700 ms        -  -          -"
}
