import ./process { Process }
import ./scenes { lasting, passing, record, running, series, tcp_to }

test "the table has a row for each threshold, and names the trials that disagree" {
  spins = passing("helm", :spins)
  damage: List<Sighting> = [lasting("helm", :spins), lasting("watchdog", :replaces("sonar"))]
  sonar = series([(100, []), (200, [spins]), (1000, damage), (210, []), (220, [spins]), (200, [])])
  table_text = tolerance_table([
    Series { paused: "sonar", trials: sonar, unfinished: none },
    Series { paused: "helm", trials: series([(10, [lasting("sonar", :exits)])]), unfinished: none },
    Series { paused: "watchdog", trials: series([(10, []), (20, [])]), unfinished: "interrupted" },
  ])
  expect table_text == """
    PAUSED    REACTION                                 TOLERATED  HARMFUL  AFTERWARD  CONTRADICTED
    sonar     helm spins                                  100 ms   200 ms  passes     by 2 trials
    sonar     helm spins                                  220 ms  1000 ms  LASTING    no
    sonar     watchdog starts a replacement for sonar     220 ms  1000 ms  LASTING    no
    helm      sonar exits                               no pause    10 ms  LASTING    no
    watchdog  none seen                                    20 ms        -  -          -

    Trials of sonar disagree on whether helm spins:
      yes after 200 ms (trial 2)
      no after 200 ms (trial 6), 210 ms (trial 4)

    The search for watchdog is unfinished: interrupted.

    """
}

test "the quiet table says what each member does" {
  quiet_time = record(0s, 1s, at => [
    running(10, "helm --depth 5", sockets: [(1, tcp_to("sonar")), (2 + at / 300ms, tcp_to("log"))]),
    Process { ..running(11, "sonar"), command: ["sonar", "ping\n  listen"] },
    running(20 + at / 300ms, "date", 11),
  ])
  expect quiet_table(quiet.learn(quiet_time, [])) == """
    MEMBER  PEAK CPU  SOCKETS  ROUTINE        COMMAND
    helm          0%        1  opens sockets  helm --depth 5
    sonar         0%        0  runs helpers   sonar ping listen

    """
}

// A length, and whether the helm then spins, spins for good or exits.
type Outcome = (u8, Bool, Bool, Bool)

test "every reaction of any series has a row" (outcomes: List<Outcome>) {
  trials = series(outcomes.map(((length, spins, is_lasting, exits)) => {
    var seen = List<Sighting>()
    if spins {
      seen.push(Sighting { ..passing("helm", :spins), is_lasting })
    }

    if exits { seen.push(lasting("helm", :exits)) }
    (Int(length) + 1, seen)
  }))

  rows = tolerance_table([Series { paused: "sonar", trials, unfinished: none }]).lines()
  for each in trials {
    for seen in each.sightings {
      expect rows.any(
        row => row.contains(describe(seen.reaction))
          and (row.contains("LASTING") or not seen.is_lasting)
      )
    }
  }
}

test "a pause that ran late is shown by its measured length, wherever it's named" {
  var trials = series([(100, []), (200, [passing("helm", :spins)]), (300, [])])
  for edit each in trials[1..] { each.planned = 50 - each.number }
  expect tolerance_table([
    Series { paused: "sonar", trials, unfinished: none },
    Series { paused: "helm", trials: copy trials[..2], unfinished: none },
  ]) == """
    PAUSED  REACTION    TOLERATED  HARMFUL  AFTERWARD  CONTRADICTED
    sonar   helm spins     100 ms   200 ms  passes     by 1 trial
    helm    none seen      100 ms        -  -          -

    Trials of sonar disagree on whether helm spins:
      yes after 200 ms (trial 2)
      no after 300 ms (trial 3)

    """
}

test "a harmful trial is listed beside a tolerated one of the same length" {
  trials = series([(200, [passing("helm", :spins)]), (200, [])])
  expect tolerance_table([Series { paused: "sonar", trials, unfinished: none }])
    .ends_with("  yes after 200 ms (trial 1)\n  no after 200 ms (trial 2)\n")
}

type Spin = absent | passing | lasting
type Steps = Int where 1 <= it <= 6  // There are few lengths, so that they often tie.

// Returns the row and the list of contradictions that the rules call for, from the lengths alone.
fn plain_account(outcomes: [(Steps, Spin)], must_last: Bool) -> (Text, Text?) {
  var harmful = List<Int>(), tolerated = List<(Int, Int)>()
  for index, (length, spin) in outcomes {
    if spin is :lasting or (spin is :passing and not must_last) {
      harmful.push(length)
    } else {
      tolerated.push((length, index + 1))
    }
  }

  high = harmful.min() else panic("the harm was seen")
  low = tolerated.map(each => each.0).filter(length => length < high).max()
  against = tolerated.filter(each => each.0 >= high).sorted()
  row = [
    "sonar helm spins",
    if low is some(length) { "{length} ms" } else { "no pause" },
    "{high} ms",
    if must_last { "LASTING" } else { "passes" },
    if against.is_empty() { "no" } else { "by {against.size.with_noun("trial", "trials")}" },
  ].join(" ")

  named = against.map(((length, number)) => "{length} ms (trial {number})").join(", ")
  (row, if against.is_empty() { none } else { "no after {named}" })
}

test "the printed ranges and contradictions are those of a plain account" (
  outcomes: List<(Steps, Spin)>,
) {
  trials = series(outcomes.map(((length, spin)) => {
    seen: List<Sighting> = match spin {
      :absent => []
      :passing => [passing("helm", :spins)]
      :lasting => [lasting("helm", :spins)]
    }

    (Size(length), seen)
  }))

  lines = tolerance_table([Series { paused: "sonar", trials, unfinished: none }])
    .lines()
    .map(line => line.words().list().join(" "))

  // A spin has a row as passing only if that's how it first showed.
  var accounts = List<(Text, Text?)>()
  if outcomes.filter(each => each.1 is not :absent).min_by(each => each.0) is some((_, :passing)) {
    accounts.push(plain_account(outcomes, must_last: false))
  }

  if outcomes.any(each => each.1 is :lasting) {
    accounts.push(plain_account(outcomes, must_last: true))
  }

  expect lines.filter(line => line.starts_with("sonar helm")) == accounts.map(each => each.0)
  expect lines.filter(line => line.starts_with("no after")) == accounts.filter_map(each => each.1)
}
