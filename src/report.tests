import ./process { Process }
import ./scenes { lasting, passing, record, running, series, tcp_to }

test "the table has a row for each threshold, and names the trials that disagree" {
  spins = passing("helm", :spins)
  damage: List<Sighting> = [lasting("helm", :spins), lasting("watchdog", :replaces("sonar"))]
  sonar = series([(100, []), (200, [spins]), (1000, damage), (210, []), (220, [spins]), (200, [])])
  table_text = tolerance_table([
    Series { paused: "sonar", trials: sonar, unfinished: none },
    Series { paused: "helm", trials: series([(10, [lasting("sonar", :exits)])]), unfinished: none },
    Series { paused: "watchdog", trials: series([(10, []), (20, [])]), unfinished: "interrupted" },
  ])
  expect table_text == """
    PAUSED    REACTION                                 TOLERATED  HARMFUL  AFTERWARD  CONTRADICTED
    sonar     helm spins                                  100 ms   200 ms  passes     by 2 trials
    sonar     helm spins                                  220 ms  1000 ms  LASTING    no
    sonar     watchdog starts a replacement for sonar     220 ms  1000 ms  LASTING    no
    helm      sonar exits                               no pause    10 ms  LASTING    no
    watchdog  none seen                                    20 ms        -  -          -

    Trials of sonar disagree on whether helm spins:
      yes after 200 ms (trial 2)
      no after 200 ms (trial 6), 210 ms (trial 4)

    The search for watchdog is unfinished: interrupted.

    """
}

test "the quiet table says what each member does" {
  quiet_time = record(0s, 1s, at => [
    running(10, "helm --depth 5", sockets: [(1, tcp_to("sonar")), (2 + at / 300ms, tcp_to("log"))]),
    Process { ..running(11, "sonar"), command: ["sonar", "ping\n  listen"] },
    running(20 + at / 300ms, "date", 11),
  ])
  expect quiet_table(quiet.learn(quiet_time, [])) == """
    MEMBER  PEAK CPU  SOCKETS  ROUTINE        COMMAND
    helm          0%        1  opens sockets  helm --depth 5
    sonar         0%        0  runs helpers   sonar ping listen

    """
}

// A length, and whether the helm then spins, spins for good or exits.
type Outcome = (u8, Bool, Bool, Bool)

test "every reaction of any series has a row" (outcomes: List<Outcome>) {
  trials = series(outcomes.map(((length, spins, is_lasting, exits)) => {
    var seen = List<Sighting>()
    if spins {
      seen.push(Sighting { ..passing("helm", :spins), is_lasting })
    }

    if exits { seen.push(lasting("helm", :exits)) }
    (Int(length) + 1, seen)
  }))

  rows = tolerance_table([Series { paused: "sonar", trials, unfinished: none }]).lines()
  for each in trials {
    for seen in each.sightings {
      expect rows.any(
        row => row.contains(describe(seen.reaction))
          and (row.contains("LASTING") or not seen.is_lasting)
      )
    }
  }
}

test "a pause that ran late is shown by its measured length, wherever it's named" {
  var trials = series([(100, []), (200, [passing("helm", :spins)]), (300, [])])
  for edit each in trials[1..] { each.planned = 50 - each.number }
  expect tolerance_table([
    Series { paused: "sonar", trials, unfinished: none },
    Series { paused: "helm", trials: copy trials[..2], unfinished: none },
  ]) == """
    PAUSED  REACTION    TOLERATED  HARMFUL  AFTERWARD  CONTRADICTED
    sonar   helm spins     100 ms   200 ms  passes     by 1 trial
    helm    none seen      100 ms        -  -          -

    Trials of sonar disagree on whether helm spins:
      yes after 200 ms (trial 2)
      no after 300 ms (trial 3)

    """
}

test "a harmful trial is listed beside a tolerated one of the same length" {
  trials = series([(200, [passing("helm", :spins)]), (200, [])])
  expect tolerance_table([Series { paused: "sonar", trials, unfinished: none }])
    .ends_with("  yes after 200 ms (trial 1)\n  no after 200 ms (trial 2)\n")
}

type Spin = absent | passing | lasting
type Steps = Int where 1 <= it <= 6  // There are few lengths, so that they often tie.

// Returns the row and the list of contradictions that the rules call for, from the lengths alone.
fn plain_account(outcomes: [(Steps, Spin)], must_last: Bool) -> (Text, Text?) {
  var harmful = List<Int>(), tolerated = List<(Int, Int)>()
  for index, (length, spin) in outcomes {
    if spin is :lasting or (spin is :passing and not must_last) {
      harmful.push(length)
    } else {
      tolerated.push((length, index + 1))
    }
  }

  high = harmful.min() else panic("the harm was seen")
  low = tolerated.map(each => each.0).filter(length => length < high).max()
  against = tolerated.filter(each => each.0 >= high).sorted()
  row = [
    "sonar helm spins",
    if low is some(length) { "{length} ms" } else { "no pause" },
    "{high} ms",
    if must_last { "LASTING" } else { "passes" },
    if against.is_empty() { "no" } else { "by {against.size.with_noun("trial", "trials")}" },
  ].join(" ")

  named = against.map(((length, number)) => "{length} ms (trial {number})").join(", ")
  (row, if against.is_empty() { none } else { "no after {named}" })
}

test "the printed ranges and contradictions are those of a plain account" (
  outcomes: List<(Steps, Spin)>,
) {
  trials = series(outcomes.map(((length, spin)) => {
    seen: List<Sighting> = match spin {
      :absent => []
      :passing => [passing("helm", :spins)]
      :lasting => [lasting("helm", :spins)]
    }

    (Size(length), seen)
  }))

  lines = tolerance_table([Series { paused: "sonar", trials, unfinished: none }])
    .lines()
    .map(line => line.words().list().join(" "))

  // A spin has a row as passing only if that's how it first showed.
  var accounts = List<(Text, Text?)>()
  if outcomes.filter(each => each.1 is not :absent).min_by(each => each.0) is some((_, :passing)) {
    accounts.push(plain_account(outcomes, must_last: false))
  }

  if outcomes.any(each => each.1 is :lasting) {
    accounts.push(plain_account(outcomes, must_last: true))
  }

  expect lines.filter(line => line.starts_with("sonar helm")) == accounts.map(each => each.0)
  expect lines.filter(line => line.starts_with("no after")) == accounts.filter_map(each => each.1)
}

test "an expected reaction has a line for each member, in place of its rows and contradictions" {
  (spins, still_spins) = (passing("helm", :spins), lasting("helm", :spins))
  exits = lasting("sonar", :exits)
  sonar = series([(100, [spins]), (200, []), (400, [still_spins]), (800, [still_spins, exits])])
  all: List<Series> = [
    Series { paused: "sonar", trials: sonar, unfinished: none },
    Series { paused: "helm", trials: series([(10, [spins]), (20, [])]), unfinished: "interrupted" },
    Series { paused: "watchdog", trials: series([(10, [])]), unfinished: none },
  ]

  expect tolerance_table(all, ["helm spin", "helm spins", "helm spin", "helm spins"]) == """
    PAUSED    REACTION       TOLERATED  HARMFUL  AFTERWARD  CONTRADICTED
    sonar     sonar exits       400 ms   800 ms  LASTING    no
    helm      only expected      20 ms        -  -          -
    watchdog  none seen          10 ms        -  -          -

    Expected: helm spins, in 3 trials of sonar (2 lasting).
    Expected: helm spins, in 1 trial of helm.
    Expected, but never seen: helm spin.

    The search for helm is unfinished: interrupted.

    """
}

fn report_on(outcomes: [(Size, List<Sighting>)], expected: [Text]) -> Text {
  tolerance_table(
    [Series { paused: "sonar", trials: series(outcomes), unfinished: none }],
    expected,
  )
}

test "only a reaction's whole text matches it" {
  text = each("helm", "spins", "Helm spins", "helm spins ", "helm  spins", "helm spins (lasting)")
  outcomes: List<(Size, List<Sighting>)> = [(100, [lasting("helm", :spins)])]
  expect report_on(outcomes, [text])
    == report_on(outcomes, []) + "\nExpected, but never seen: {text}.\n"
}

test "a control character is matched as the table shows it, and is never printed" {
  text = report_on(
    [(100, [lasting("output", :says("a\tb"))])],
    ["output says \"a\u{FFFD}b\"", "two\nlines"],
  )
  expect text.lines()[1..] == [
    "sonar   only expected   no pause        -  -          -",
    "",
    "Expected: output says \"a\u{FFFD}b\", in 1 trial of sonar (1 lasting).",
    "Expected, but never seen: two\u{FFFD}lines.",
  ]
}

test "an expected exit still hides what the member might have done" {
  text = report_on(
    [(100, []), (150, [lasting("helm", :exits)]), (200, [passing("helm", :spins)])],
    ["helm exits"],
  )
  expect text.lines()[1] == "sonar   helm spins     100 ms   200 ms  passes     no"
}

table Doing | sighting: Sighting            | text: Str {
  spinning  | passing("helm", :spins)       | "helm spins"
  stuck     | lasting("helm", :spins)       | "helm spins"
  exiting   | lasting("helm", :exits)       | "helm exits"
  accepting | passing("dvl", :accepts)      | "dvl accepts a new connection"
  resumed   | passing("sonar", :is_resumed) | "sonar is resumed by another process"
}

fn squeezed(text: Str) -> List<Text> { text.lines().map(line => line.words().list().join(" ")) }

test "expecting some reactions counts their trials, and leaves the other rows as they were" (
  outcomes: List<(Steps, List<Doing>)>,
  designed: List<Doing>,
) {
  expected = designed.map(each => copy each.text)
  made = outcomes.map(((length, doings)) => (Size(length), doings.map(each => each.sighting)))
  (before, after) = (squeezed(report_on(made, [])), squeezed(report_on(made, expected)))

  var rows = before.filter(
    line => line.starts_with("sonar ") and not expected.any(text => line.contains(text))
  )
  if rows.is_empty() {
    var longest = "no pause"
    for length in 1..=6 {
      tried = outcomes.filter(each => each.0 == length)
      if tried.any(((_, doings)) => doings.any(each => each is :stuck | :exiting | :resumed)) {
        break
      }

      if not tried.is_empty() { longest = "{length} ms" }
    }

    rows.push("sonar only expected {longest} - - -")
  }

  expect after.filter(line => line.starts_with("sonar ")) == rows
  expect after.filter(line => line.starts_with("Trials of")) == before.filter(
    line => line.starts_with("Trials of") and not expected.any(text => line.contains(text))
  )

  var lines = List<Text>()
  for text in expected {
    var showed = 0, lasted = 0
    for (_, doings) in outcomes {
      own = doings.filter(each => each.text == text)
      if not own.is_empty() { showed += 1 }
      if own.any(each => each is :stuck | :exiting) { lasted += 1 }
    }

    start = "Expected: {text}, in {showed} trial{if showed == 1 { "" } else { "s" }} of sonar"
    lines.push_unique(match (showed, lasted) {
      (0, _) => "Expected, but never seen: {text}."
      (_, 0) => "{start}."
      else => "{start} ({lasted} lasting)."
    })
  }

  expect after.filter(line => line.starts_with("Expected")).sorted() == lines.sorted()
}
