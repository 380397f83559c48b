import sim
import tasks
import ./bench { Bench }
import ./fake_bench { FakeBench, Habits }

const request = Request {
  setup: Setup { settle: 1s, learn: 1s, recovery: 400ms, ignored: [] },
  plan: Plan { shortest: 50, longest: 500, precision: 10, repeats: 2 },
  chosen: [],
  only_lists: false,
}

const touchy = Habits { reconnects_after: 130ms, exits_after: 333ms }

with Bench = FakeBench(touchy)

fn is_left_clean() -> Bool {
  Bench.stop is none and Bench.launched_at is none and Bench.misuses.is_empty()
}

test "a survey uncovers the hidden timeouts" {
  sim.set_max_delay(0ms)
  var findings = Findings {}
  run(request, edit findings, _ => {})
  expect report.tolerance_table(findings.series) == """
    PAUSED  REACTION                   TOLERATED  HARMFUL  AFTERWARD  CONTRADICTED
    sonar   helm reopens a connection     125 ms   131 ms  passes     no
    sonar   helm exits                    331 ms   337 ms  LASTING    no
    helm    none seen                     500 ms        -  -          -

    """
  expect is_left_clean()
}

test "only the chosen members are paused" {
  var findings = Findings {}
  run(Request { ..request, chosen: ["helm", "helm"] }, edit findings, _ => {})
  expect findings.series.map(series => series.paused) == ["helm"]
  expect Bench.launches == 1
}

test "a wrong name, or a listing, pauses nobody" {
  var findings = Findings {}
  expect run(
    Request { ..request, chosen: ["sonar", "hlem"] },
    edit findings,
    _ => {},
  ) fails Halt.trouble("no member is called hlem. The system has sonar, helm")
  run(Request { ..request, only_lists: true }, edit findings, _ => {})
  expect Bench.stopped_for.is_empty() and is_left_clean()
}

test "a system that isn't quiet by itself is refused"
    with Bench = FakeBench(Habits { lifetime: 2500ms }) {
  var findings = Findings {}
  expect run(request, edit findings, _ => {}) fails Halt.trouble(
    "with no pause at all, helm exits (lasting). Try a longer --settle or --learn, or --ignore a program"
  )
  expect Bench.stopped_for.is_empty() and is_left_clean()
}

test "a member that can't be paused doesn't stop the others from being tried" {
  Bench.freeze.answer_next(:failed("access is denied"))
  var findings = Findings {}
  run(request, edit findings, _ => {})
  expect findings.series.map(series => series.unfinished)
    == ["it couldn't be paused (access is denied)", none]
}

test "an interruption at any time leaves nothing frozen or running" (after_ms: u16) {
  var findings = Findings {}
  tasks.limit_waits(
    Duration.from_ms(after_ms),
    () => run(request, edit findings, _ => {}),
  ) catch e {
    expect e is :interrupted
  }

  expect is_left_clean()
}

table Breakdown | why: Text {
  launching     | "can't start the command"
  sampling      | "can't read /proc"
  checking      | "can't read a thread"
}

test "a bench that fails after any trial stops the survey, and leaves nothing behind" {
  (breakdown, number) = (each(Breakdown.all), each(1, 4))
  var findings = Findings {}
  expect run(request, edit findings, message => {
    if message.starts_with("trial {number},") {
      match breakdown {
        :launching => Bench.launch.answer_next(:failed(breakdown.why))
        :sampling => Bench.sample.answer_next(:failed(breakdown.why))
        :checking => Bench.state_of.answer_next(:failed(breakdown.why))
      }
    }
  }) fails Halt.trouble(breakdown.why)

  expect findings.series.map(series => series.unfinished) == [breakdown.why]
  expect is_left_clean()
}

test "nobody else is paused after a member can't be resumed" {
  Bench.thaw.answer_next(:failed("access is denied"))
  var findings = Findings {}
  expect run(request, edit findings, _ => {}) fails Halt.trouble("access is denied")
  expect Bench.freeze.calls.size == 1 and Bench.launched_at is none
}

test "a system that can't be shut down isn't launched again" {
  Bench.shut_down.answer_next(:failed("it can't be killed"))
  var findings = Findings {}
  expect run(request, edit findings, _ => {}) fails Halt.trouble("it can't be killed")
  expect Bench.launches == 1 and is_left_clean()
}
