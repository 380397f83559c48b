// Runs the team's checks, which look for harm that doesn't show in /proc.
import ./bench { Bench, Ending }
import ./pause
import ./trial { Reaction, Sighting }

// The system gets this long to finish what the checks made it do.
const rest = 200ms

pub data Check { name: Text, command: Text }
pub data Failure { name: Text, ending: Ending }
pub data Round { failures: List<Failure> }

// With no checks, this takes no time.
pub fn run(checks: [Check], timeout: Duration) -> Round {
  var failures = List<Failure>()
  if checks.is_empty() { return Round { failures } }
  for check in checks {
    ending = bench.run_check(check.command, timeout)
    if ending != :exited(0) { failures.push(Failure { name: check.name, ending }) }
  }

  pause.sleep(rest)
  Round { failures }
}

fn Failure.describe(self) -> Text {
  match @ending {
    :exited(code) => "check {@name} exited with {code}"
    :killed(signal) => "check {@name} was killed by signal {signal}"
    :ran_out => "check {@name} ran out of time"
  }
}

// Returns each reason why the quiet time before this round can't be used.
pub fn Round.complaints(self) -> List<Text> { @failures.map(each => each.describe()) }

// Returns what this round adds to the trial before it.
pub fn Round.sightings(self) -> List<Sighting> {
  @failures.map(each => Sighting {
    reaction: Reaction { who: "check {each.name}", kind: :check_fails },
    is_lasting: true,
  })
}
