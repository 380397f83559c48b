// Checks which of the processes that come and go in a trial are blamed.
import ./process { Pid, Process }
import ./reactions
import ./scenes { baseline_of, id, lasting, passing, record, running, seen_in, watch_of }

// A watchdog and its paused sonar, with whatever else is there from 300 ms until `end`.
fn watched(at: Duration, end: Duration, others: [Process]) -> List<Process> {
  all: List<Process> = [running(10, "watchdog"), running(11, "sonar", 10)]
  if 300ms <= at < end { all + others } else { all }
}

test "a replacement is lasting if it stays beside the original" {
  expect seen_in(at => watched(at, 1h, [running(20, "sonar", 10)]))
    == [lasting("watchdog", :replaces("sonar"))]
  expect seen_in(at => watched(at, 320ms, [running(20, "sonar", 10)]))
    == [passing("watchdog", :replaces("sonar"))]
}

test "a replacement that gives up at once counts, even if its starter runs helpers" {
  expect seen_in(at => {
    var all = watched(at, 360ms, [running(20, "sonar", 10)])
    all[0].child_faults = at / 100ms
    all
  }) == [passing("watchdog", :replaces("sonar"))]
}

test "a replacement is found behind a wrapper, and after its starter has let go of it" {
  expect seen_in(at => watched(at, 1h, [running(20, "sh -c x", 10), running(21, "sonar", 20)]))
    == [lasting("watchdog", :replaces("sonar"))]
  expect seen_in(at => watched(at, 1h, [running(21, "sonar", 1)]))
    == [lasting("(unknown)", :replaces("sonar"))]
}

test "a replacement is matched to the copy that has its arguments" {
  expect seen_in(at => {
    if at < 300ms {
      [running(10, "watchdog"), running(11, "motor left", 10), running(12, "motor right", 10)]
    } else {
      [
        Process { ..running(10, "watchdog"), child_faults: 9 },
        running(11, "motor left", 10),
        running(20, "motor right", 10),
      ]
    }
  }) == [lasting("motor/2", :exits), lasting("watchdog", :replaces("motor/2"))]
}

test "any other program is named if it stays long enough" {
  expect seen_in(at => watched(at, 1h, [running(20, "surface", 10)]))
    == [lasting("watchdog", :starts("surface"))]
  expect seen_in(at => watched(at, 340ms, [running(20, "env", 10)]))
    == [passing("watchdog", :runs_briefly)]
}

test "a child that no sample caught is noticed, unless it's a member that exited" {
  expect seen_in(at => [
    Process { ..running(10, "watchdog"), child_faults: if at < 300ms { 0 } else { 9 } },
  ]) == [passing("watchdog", :runs_briefly)]
  expect seen_in(at => {
    if at < 300ms {
      watched(at, 0s, [])
    } else {
      [Process { ..running(10, "watchdog"), child_faults: 9 }]
    }
  }) == [lasting("sonar", :exits)]
}

test "a process that shows anywhere in the tail is lasting, even if no sample caught it" {
  expect seen_in(at => watched(at, 1100ms, [running(20, "surface", 10)]))
    == [lasting("watchdog", :starts("surface"))]
  expect seen_in(at => [
    Process { ..running(10, "watchdog"), child_faults: if at < 1100ms { 0 } else { 9 } },
  ]) == [lasting("watchdog", :runs_briefly)]
}

// A watchdog that runs `program` from 300 ms to `end`, and collects a child at each of `reapings`.
fn reaping(at: Duration, program: Str, end: Duration, reapings: [Duration]) -> List<Process> {
  var all = watched(at, end, [running(20, program, 10)])
  all[0].child_faults = reapings.count(time => time <= at)
  all
}

test "quick processes in the tail are lasting, even if an earlier one was caught" {
  expect seen_in(at => reaping(at, "ping", 400ms, [400ms, 800ms, 1200ms, 1600ms]))
    == [lasting("watchdog", :runs_briefly)]
}

test "a child that's only collected in the tail isn't another one" {
  expect seen_in(at => reaping(at, "alarm", 700ms, [1500ms]))
    == [passing("watchdog", :starts("alarm"))]
}

test "the end of an ignored program isn't a short-lived process" {
  baseline = quiet.learn(record(-1s, -20ms, at => watched(at, 0s, [])), ["backup"])
  expect reactions.judge(baseline, watch_of(at => reaping(at, "backup", 700ms, [700ms]))) == []
}

test "an ignored program isn't a reaction, even if no quiet time showed it" {
  others = [running(20, "backup", each(10, 1))]
  baseline = quiet.learn(record(-1s, -20ms, at => watched(at, 1h, others)), ["backup"])
  expect reactions.judge(baseline, watch_of(at => watched(at, 1h, others))).is_empty()
}

test "nor is what an ignored program runs" {
  others = [running(20, "backup", 10), running(21, "sh", 20), running(22, "tar", 21)]
  baseline = quiet.learn(record(-1s, -20ms, at => watched(at, 1h, others)), ["backup"])
  expect reactions.judge(baseline, watch_of(at => watched(at, 1h, others))).is_empty()
}

test "routine helpers aren't a reaction, even when one is caught before it becomes its program" {
  expect seen_in(at => [
    running(10, "sh loop.sh"),
    running(11, "sh loop.sh"),
    running(100 + at / 300ms, "sleep 0.3", 10),
    if at == 500ms { running(20, "sh loop.sh", 10) } else { running(500 + at / 20ms, "date", 10) },
  ]).is_empty()
}

test "a routine helper isn't blamed by a trial that begins after its starter has ended" {
  expect seen_in(at => {
    if -900ms <= at < -800ms {
      [running(10, "logger"), running(20, "sh", 10), running(21, "upload", 20)]
    } else if -800ms <= at < 500ms {
      [running(10, "logger"), running(21, "upload")]
    } else {
      [running(10, "logger")]
    }
  }) == []
}

test "nor by one that ends before it has become its last program" {
  expect seen_in(at => {
    if -900ms <= at < -400ms {
      [running(10, "logger"), running(20, if at < -500ms { "sh job.sh" } else { "upload" }, 10)]
    } else if at >= 1700ms {
      [running(10, "logger"), running(21, "sh job.sh", 10)]
    } else {
      [running(10, "logger")]
    }
  }) == []
}

test "a new program isn't excused by the routine shell that runs it" {
  expect seen_in(at => {
    if -900ms <= at < -800ms {
      watched(at, 0s, []) + [running(20, "sh -c df", 10), running(21, "df", 20)]
    } else {
      watched(at, 1h, [running(22, "sh -c surface", 10), running(23, "surface", 22)])
    }
  }) == [lasting("watchdog", :starts("surface"))]
}

// The rest of this file draws the processes.

table Stay | time: Duration {
  fleeting | 5ms
  brief    | 100ms
  settled  | 300ms
  long     | 1200ms
}

// One process of a job. It may be a wrapper script at first, and then become its program.
data Step { stay: Stay, as_wrapper: Stay? }

// Each step starts the next at once. If it ends first, the next is adopted.
type Steps = List<Step> where 1 <= it.size <= 3
data Job { steps: Steps, launcher_adopts: Bool }

const period = 3s
const launcher = 10
const logger = 11

fn Job.parent_of(self, index: Int, first_pid: Pid, age: Duration) -> Int {
  if index == 0 { return logger }
  if age < @steps[index - 1].stay.time { return first_pid + index - 1 }
  if @launcher_adopts { launcher } else { 1 }
}

// The job starts 110 ms into each period, which is between two of the quiet time's samples.
fn Job.scene(self, at: Duration) -> List<Process> {
  var all: List<Process> = [running(launcher, "launcher"), running(logger, "logger", launcher)]
  for run in 0..=at / period {
    (first_pid, age) = (100 * (run + 1), at - period * run - 110ms)
    if age < 0s { continue }
    for index, step in @steps {
      if age < step.stay.time {
        is_wrapper = step.as_wrapper is some(stay) and age < stay.time
        program = if is_wrapper { "sh step{index}.sh" } else { "step{index}" }
        all.push(running(first_pid + index, program, @parent_of(index, first_pid, age)))
      } else {
        reaper = @parent_of(index, first_pid, step.stay.time)
        if edit all.first_where(each => each.id.pid == reaper) is some(parent) {
          parent.child_faults += 1
        }
      }
    }
  }

  all
}

test "a job that a quiet time has shown isn't blamed, whatever part of it a trial sees" (job: Job) {
  baseline = quiet.learn(record(0s, 2s, at => job.scene(at)), [])

  // From the second trial on, the samples fall within a fleeting step.
  for start in [3s, 3112ms, 3252ms, 3492ms, 4152ms, 4352ms, 4452ms, 4812ms] {
    whole = record(start, start + 2s, at => job.scene(at))
    tail = record(start + 1s, start + 2s, at => job.scene(at))
    expect judge(baseline, id(launcher), whole, tail) == []
  }
}

test "a new program is named, whichever step of a routine job starts it" (job: Job) {
  baseline = quiet.learn(record(0s, 2s, at => job.scene(at)), [])
  for index in 0..job.steps.size {
    for start in [3s, 3112ms] {
      whole = record(start, start + 2s, at => job.scene_with_alarm(at, index))
      tail = record(start + 1s, start + 2s, at => job.scene_with_alarm(at, index))
      expect judge(baseline, id(launcher), whole, tail)
          .map(each => (each.reaction.kind, each.is_lasting))
        == [(Kind.starts("alarm"), true)]
    }
  }
}

// In the job's second run, one step also starts an alarm, which stays and runs a siren.
fn Job.scene_with_alarm(self, at: Duration, step: Int) -> List<Process> {
  age = at - period - 110ms
  if age < 0s { return @scene(at) }
  @scene(at) + [running(50, "alarm", @parent_of(step + 1, 200, age)), running(51, "siren", 50)]
}

// How a process comes to be below the watchdog.
type Route = direct | through_shell | let_go

data Visit { route: Route, stay: Stay, is_late: Bool }

fn Visit.start(self) -> Duration {
  if @is_late { 1960ms } else { 300ms }
}

// The paused member is the first of two motors. Those that are `busy` run helpers too quick to see.
fn Visit.seen(self, command: Str, busy: [Pid], starter: Pid = 10) -> List<Sighting> {
  baseline = quiet.learn(record(-1s, -20ms, at => @scene(at, command, busy, starter)), [])
  whole = record(0s, 2s, at => @scene(at, command, busy, starter))
  judge(baseline, id(11), whole, record(1s, 2s, at => @scene(at, command, busy, starter)))
}

fn Visit.scene(self, at: Duration, command: Str, busy: [Pid], starter: Pid) -> List<Process> {
  var all: List<Process> = [
    running(10, "watchdog"),
    running(11, "motor left", 10),
    running(12, "motor right", 10),
  ]
  for edit member in all {
    if busy.has(member.id.pid) { member.child_faults = at / 100ms }
  }

  if not (@start() <= at < @start() + @stay.time) { return all }
  match @route {
    :direct => all + [running(21, command, starter)]
    :through_shell => all + [running(20, "sh -c x", starter), running(21, command, 20)]
    :let_go => all + [running(21, command)]
  }
}

test "a second copy of the paused member is a replacement, however short its life" (
  visit: Visit,
  has_helpers: Bool,
) {
  busy: List<Pid> = if has_helpers { [10, 12] } else { [] }
  reaction = Reaction {
    who: if visit.route is :let_go { "(unknown)" } else { "watchdog" },
    kind: :replaces("motor/1"),
  }

  is_lasting = visit.start() + visit.stay.time > 1s
  expect visit.seen("motor left", busy) == [Sighting { reaction, is_lasting }]
}

test "a short helper isn't one, even if it looks like a member until it becomes its program" (
  route: Route,
  is_late: Bool,
) {
  visit = Visit { route, stay: :brief, is_late }
  expect visit.seen("motor left", [11], starter: 11) == []
  expect visit.seen("motor right", [12], starter: 12) == []
  expect visit.seen("motor --version", [10]) == []
}

table Errand | program: Str | time: Duration {
  unseen     | "true"       | 0s
  brief      | "ping"       | 100ms
  alarm      | "alarm"      | 260ms
  ignored    | "backup"     | 260ms
}

// A watchdog with no helpers runs up to three errands before the tail, and three in it.
fn errand_start(slot: Int) -> Duration {
  110ms + 300ms * slot + if slot < 3 { 0s } else { 50ms }
}

fn errands_scene(at: Duration, errands: [Errand?]) -> List<Process> {
  var all: List<Process> = [running(10, "watchdog")]
  for slot, errand in errands {
    done = errand else continue
    if at >= errand_start(slot) + done.time {
      all[0].child_faults += 1
    } else if at >= errand_start(slot) {
      all.push(running(20 + slot, done.program, 10))
    }
  }

  all
}

test "each child is blamed by itself, whatever its starter's others do" (errands: [Errand?; 6]) {
  var expected = Map<Kind, Bool>()
  for slot, errand in errands {
    match errand else :ignored {
      :unseen | :brief => expected[:runs_briefly] = slot >= 3
      :alarm => expected[:starts("alarm")] = slot >= 3
      :ignored => {}
    }
  }

  baseline = quiet.learn(record(-1s, -20ms, at => errands_scene(at, errands)), ["backup"])
  whole = record(0s, 2s, at => errands_scene(at, errands))
  found = judge(baseline, none, whole, record(1s, 2s, at => errands_scene(at, errands)))
  expect Map.of(found, each => (each.reaction.kind, each.is_lasting)) == expected
}

// Something that's run below a member in a quiet time, perhaps before it becomes another program.
data Habit { by_watchdog: Bool, is_whole: Bool, becomes_other: Bool, in_first_launch: Bool }

type Habits = List<Habit> where it.size <= 3

fn Habit.command(self) -> Str {
  if @is_whole { "motor left" } else { "motor --check" }
}

// The watchdog always checks the motors. The habits are its own, or else the other motor's.
fn with_habits(habits: Habits, route: Route, is_first_launch: Bool) -> Baseline {
  quiet_time = record(0s, 1s, at => {
    var all = Visit { route, stay: :brief, is_late: false }.scene(at, "motor --check", [], 10)
    for index, habit in habits {
      if habit.in_first_launch == is_first_launch and 500ms <= at < 800ms {
        command = if habit.becomes_other and at >= 700ms { "log" } else { habit.command() }
        own_parent = if route is :let_go { 1 } else { 10 }
        all.push(running(30 + index, command, if habit.by_watchdog { own_parent } else { 12 }))
      }
    }

    all
  })

  quiet.learn(quiet_time, [])
}

test "a copy that stays is a replacement, unless its starter ran that whole command when quiet" (
  habits: Habits,
  route: Route,
  stay: Stay,
  is_whole: Bool,
) {
  baseline = with_habits(habits, route, false).with_routine_of(with_habits(habits, route, true))
  visit = Visit { route, stay, is_late: false }
  command = if is_whole { "motor left" } else { "motor --check 7" }
  whole = record(0s, 2s, at => visit.scene(at, command, [], 10))
  seen = judge(baseline, id(11), whole, record(1s, 2s, at => visit.scene(at, command, [], 10)))

  if is_whole
      and stay.time >= 200ms
      and not habits.any(each => each.by_watchdog and each.is_whole) {
    who = if route is :let_go { "(unknown)" } else { "watchdog" }
    reaction = Reaction { who, kind: :replaces("motor/1") }
    expect seen == [Sighting { reaction, is_lasting: stay is :long }]
  } else {
    expect seen == []
  }
}

// A script runs a second sonar and, beside it, ballast. Each of those two runs a pump.
test "a program that stays is named, even if its script starts a replacement too" (
  script: Bool,
  sonar: Bool,
  ballast: Bool,
) {
  // Each of the three stays for good, or else ends before the tail.
  scene = List.filled_by(101, sample => {
    var all: List<Process> = [running(10, "nav"), running(11, "sonar", 10)]
    is_early = sample <= 30
    if script or is_early { all.push(running(20, "sh recover.sh", 10)) }
    parent = if script or is_early { 20 } else { 1 }
    if sonar or is_early {
      all += [running(21, "sonar", parent), running(22, "pump", 21)]
    }

    if ballast or is_early {
      all += [running(23, "ballast", parent), running(24, "pump", 23)]
    }

    all
  })

  baseline = quiet.learn(record(-1s, -20ms, _ => copy scene[0][..2]), [])
  whole = record(0s, 2s, at => scene[at / 20ms])
  seen = judge(baseline, id(11), whole, record(1s, 2s, at => scene[at / 20ms]))

  // The script is part of the replacement for as long as that stays.
  var expected: List<Sighting> = [
    Sighting { ..lasting("nav", :replaces("sonar")), is_lasting: sonar },
  ]
  if script and not sonar {
    expected.push(lasting("nav", :starts("recover.sh")))
  } else if ballast {
    expected.push(lasting("nav", :starts("ballast")))
  }

  expect seen == expected
}

// The quiet time is from -3 s to -2 s.
table Occasion | ends_at: Duration {
  before_quiet | -3110ms
  round        | -210ms
  early        | 310ms
  tail         | 1310ms
}

type Wait = Int where 0 <= it <= 300  // This is in samples.
data QuickChild { occasion: Occasion, wait: Wait, faults: u8 }
type QuickChildren = List<QuickChild> where it.size <= 4

// If `is_torn`, the first child is waited for in the middle of a sample.
fn waiting_scene(at: Duration, children: [QuickChild], is_torn: Bool) -> List<Process> {
  var nav = running(10, "nav")
  for index, child in children {
    if at < child.occasion.ends_at { continue }
    since_wait = at - child.occasion.ends_at - 20ms * child.wait
    if since_wait > 0s { nav.child_faults += 1 + Int(child.faults) }
    if since_wait < (if is_torn and index == 0 { 20ms } else { 0s }) {
      nav.unwaited_faults += 1 + Int(child.faults)
    }
  }

  [nav]
}

test "a quick child counts by when it ran, whenever it's waited for" (
  children: QuickChildren,
  is_torn: Bool,
) {
  baseline = quiet.learn(record(-3s, -2s, at => waiting_scene(at, children, is_torn)), [])
  whole = record(0s, 2s, at => waiting_scene(at, children, is_torn))
  seen = judge(baseline, none, whole, record(1s, 2s, at => waiting_scene(at, children, is_torn)))

  var expected = List<Sighting>()
  if children.any(child => child.occasion is :early | :tail) {
    is_lasting = children.any(child => child.occasion is :tail)
    expected.push(Sighting { ..lasting("nav", :runs_briefly), is_lasting })
  }

  expect seen == expected and not baseline.members[0].runs_helpers
}
