// Runs the team's checks, which look for harm that doesn't show in /proc.
import ./bench { Bench, Ending }
import ./connections
import ./pause
import ./process { Inode, Link, Process }
import ./quiet { Baseline, Member }
import ./trial { Reaction, Sighting }

// The system gets this long to finish what the checks made it do.
const rest = 200ms

pub data Check { name: Text, command: Text }
pub data Failure { name: Text, ending: Ending }

// The system isn't watched during a round. It's only sampled on either side, to see what's left.
pub data Round {
  failures: List<Failure>,
  started: List<Process> = [],  // These came during the round, and were still there at its end.
  end: List<Process> = [],
}

// With no checks, this takes no time.
pub fn run(checks: [Check], timeout: Duration) -> Round {
  var failures = List<Failure>()
  if checks.is_empty() { return Round { failures } }
  before = Set.of(bench.sample().map(each => each.id))
  for check in checks {
    ending = bench.run_check(check.command, timeout)
    if ending != :exited(0) { failures.push(Failure { name: check.name, ending }) }
  }

  pause.sleep(rest)
  end = bench.sample()
  Round { failures, started: end.filter(each => not before.has(each.id)), end }
}

fn Failure.describe(self) -> Text {
  match @ending {
    :exited(code) => "check {@name} exited with {code}"
    :killed(signal) => "check {@name} was killed by signal {signal}"
    :ran_out => "check {@name} ran out of time"
  }
}

// Returns each reason why the quiet time before this round can't be used.
pub fn Round.complaints(self) -> List<Text> { @failures.map(each => each.describe()) }

// Returns what this round adds to the trial before it.
pub fn Round.sightings(self) -> List<Sighting> {
  @failures.map(each => Sighting {
    reaction: Reaction { who: "check {each.name}", kind: :check_fails },
    is_lasting: true,
  })
}

// This is none if the member has exited, or its sockets can't be seen.
fn Round.sockets_of(self, member: Member) -> Map<Inode, Link>? {
  if member.hides_sockets { return none }
  copy @end.first_where(each => each.id == member.id)?.sockets
}

// Returns the baseline for the next trial, which takes the system as this round has left it.
pub fn Round.carry_over(self, take baseline: Baseline) -> Baseline {
  // A round neither teaches a routine nor undoes one.
  claim result.follows(old baseline) and (old baseline).follows(result)

  for edit member in baseline.members {
    held = @sockets_of(member) else continue
    member.steady = connections.take_inventory(member, held).steady
    for inode, link in held {
      if not member.is_routine(link) { member.steady[inode] = link }
    }
  }

  baseline.bystanders.extend(@started.map(each => each.id))
  baseline
}
