import ./process { Process }
import ./scenes { lasting, passing, record, running, series, tcp_to }

test "the table has a row for each threshold, and names the trials that disagree" {
  spins = passing("helm", :spins)
  damage: List<Sighting> = [lasting("helm", :spins), lasting("watchdog", :replaces("sonar"))]
  sonar = series([(100, []), (200, [spins]), (1000, damage), (210, []), (220, [spins]), (200, [])])
  table_text = tolerance_table([
    Series { paused: "sonar", trials: sonar, unfinished: none },
    Series { paused: "helm", trials: series([(10, [lasting("sonar", :exits)])]), unfinished: none },
    Series { paused: "watchdog", trials: series([(10, []), (20, [])]), unfinished: "interrupted" },
  ])
  expect table_text == """
    PAUSED    REACTION                                 TOLERATED  HARMFUL  AFTERWARD  CONTRADICTED
    sonar     helm spins                                  100 ms   200 ms  passes     by 2 trials
    sonar     helm spins                                  220 ms  1000 ms  LASTING    no
    sonar     watchdog starts a replacement for sonar     220 ms  1000 ms  LASTING    no
    helm      sonar exits                               no pause    10 ms  LASTING    no
    watchdog  none seen                                    20 ms        -  -          -

    Trials of sonar disagree on whether helm spins:
      yes after 200 ms (trial 2)
      no after 200 ms (trial 6), 210 ms (trial 4)

    The search for watchdog is unfinished: interrupted.

    """
}

test "the quiet table says what each member does" {
  quiet_time = record(0s, 1s, at => [
    running(10, "helm --depth 5", sockets: [(1, tcp_to("sonar")), (2 + at / 300ms, tcp_to("log"))]),
    Process { ..running(11, "sonar"), command: ["sonar", "ping\n  listen"] },
    running(20 + at / 300ms, "date", 11),
  ])
  expect quiet_table(quiet.learn(quiet_time, [])) == """
    MEMBER  PEAK CPU  SOCKETS  ROUTINE        COMMAND
    helm          0%        1  opens sockets  helm --depth 5
    sonar         0%        0  runs helpers   sonar ping listen

    """
}

// A length, and whether the helm then spins, spins for good or exits.
type Outcome = (u8, Bool, Bool, Bool)

test "every reaction of any series has a row" (outcomes: List<Outcome>) {
  trials = series(outcomes.map(((length, spins, is_lasting, exits)) => {
    var seen = List<Sighting>()
    if spins {
      seen.push(Sighting { ..passing("helm", :spins), is_lasting })
    }

    if exits { seen.push(lasting("helm", :exits)) }
    (Int(length) + 1, seen)
  }))

  rows = tolerance_table([Series { paused: "sonar", trials, unfinished: none }]).lines()
  for each in trials {
    for seen in each.sightings {
      expect rows.any(
        row => row.contains(describe(seen.reaction))
          and (row.contains("LASTING") or not seen.is_lasting)
      )
    }
  }
}
