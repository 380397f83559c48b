// Runs the team's checks and collects its alarms, which show the harm that /proc doesn't.
import ./bench { Bench, Ending }
import ./connections
import ./pause
import ./process { Inode, Link, Process, ProcessId }
import ./quiet { Baseline, Member }
import ./trial { Kind, Reaction, Sighting }

// The system gets this long to finish what the checks made it do.
const rest = 200ms

pub data Check { name: Text, command: Text }
pub data Failure { name: Text, ending: Ending }

// The system isn't watched during a round. It's only sampled on either side, to see what's left.
pub data Round {
  failures: List<Failure>,
  alarms: List<Text>,  // These sounded in the round, or in the trial or quiet time before it.
  started: List<Process> = [],  // These came during the round, and were still there at its end.
  end: List<Process>? = none,  // This is none if there are no checks.
}

pub spec fn have_passed(checks: [Check]) -> Bool {
  every check in checks { Bench.run_check(check.command) returned :ended(:exited(0)) }
}

pub spec fn is_launch_checked(checks: [Check]) -> Bool {
  after Bench.launch() returned _ { have_passed(checks) }
}

// Every check has passed since the last launch, and since the last pause.
pub spec fn is_checked(checks: [Check]) -> Bool {
  is_launch_checked(checks) and after Bench.freeze(_) returned _ { have_passed(checks) }
}

// With no checks, this takes no time.
pub fn run(checks: [Check], timeout: Duration) -> Round {
  // Each check runs once, in order, and the failures are just those that don't exit with 0.
  claim if succeeds {
    Bench.run_check.calls.map(call => call.args.command) == checks.map(check => check.command)
  }

  claim before Bench.run_check(_, limit) { limit == timeout }
  claim if succeeds and result.failures.is_empty() { have_passed(checks) }
  claim if succeeds {
    every check in checks {
      Bench.run_check(check.command) returned :ended(:exited(0))
        or result.failures.any(failure => failure.name == check.name)
    }
  }

  claim if succeeds {
    every failure in result.failures {
      failure.ending != :exited(0) and any check in checks {
        check.name == failure.name
          and Bench.run_check(check.command) returned :ended(failure.ending)
      }
    }
  }

  // The alarms are collected once, when the last check is over.
  claim if succeeds {
    last Bench.take_alarms returned alarms and alarms == result.alarms
  }

  claim Bench.take_alarms.calls.size <= 1
  claim before Bench.run_check(_, _) { Bench.take_alarms never called }
  claim if checks.is_empty() { pause.sleep never called and Bench.sample never called }

  var failures = List<Failure>()
  if checks.is_empty() { return Round { failures, alarms: Bench.take_alarms() } }
  before = Set.of(bench.sample().map(each => each.id))
  for check in checks {
    ending = bench.run_check(check.command, timeout)
    if ending != :exited(0) { failures.push(Failure { name: check.name, ending }) }
  }

  pause.sleep(rest)
  end = bench.sample()
  Round {
    failures,
    alarms: Bench.take_alarms(),
    started: end.filter(each => not before.has(each.id)),
    end,
  }
}

fn Failure.describe(self) -> Text {
  match @ending {
    :exited(code) => "check {@name} exited with {code}"
    :killed(signal) => "check {@name} was killed by signal {signal}"
    :ran_out => "check {@name} ran out of time"
  }
}

// Returns each reason why the quiet time before this round can't be used.
pub fn Round.complaints(self, baseline: Baseline) -> List<Text> {
  @failures.map(each => each.describe())
    + @exited(baseline).map(member => "{member.name} exited during the checks")
}

fn Round.exited(self, baseline: Baseline) -> List<Member> {
  end = @end else return []
  baseline.members.filter(member => not end.any(each => each.id == member.id))
}

// Returns the processes that the next quiet time has to overlook. One may be a member's successor.
pub fn Round.bystanders(self, baseline: Baseline) -> List<ProcessId> {
  vacant = @exited(baseline).map(member => member.program)
  @started.filter(each => not vacant.has(process.program_name(each.command))).map(each => each.id)
}

// Returns the exits and lost connections. Each may be a check's doing or a late reaction.
pub fn Round.damage(self, baseline: Baseline) -> List<Text> {
  var found = @exited(baseline).map(member => "{member.name} exited")
  for member in baseline.members {
    held = @sockets_of(member) else continue
    if not connections.take_inventory(member, held).missing.is_empty() {
      found.push("{member.name} lost a connection")
    }
  }

  found
}

// Returns what this round adds to the trial before it.
pub fn Round.sightings(self) -> List<Sighting> {
  // Each failed check and each alarm is a lasting reaction, and there's no other.
  claim result.size == @failures.size + @alarms.size and result.all(each => each.is_lasting)
  claim every failure in @failures {
    result.any(
      each => each.reaction == Reaction { who: "check {failure.name}", kind: :check_fails }
    )
  }

  claim every text in @alarms { result.any(each => each.reaction.kind == :says(text)) }

  @failures.map(each => lasting("check {each.name}", :check_fails))
    + @alarms.map(text => lasting("output", :says(text)))
}

fn lasting(who: Str, kind: Kind) -> Sighting {
  Sighting { reaction: Reaction { who, kind }, is_lasting: true }
}

// This is none if the member has exited, or its sockets can't be seen.
fn Round.sockets_of(self, member: Member) -> Map<Inode, Link>? {
  if member.hides_sockets { return none }
  copy (try @end).first_where(each => each.id == member.id)?.sockets
}

// Returns the baseline for the next trial, which takes the system as this round has left it.
pub fn Round.carry_over(self, take baseline: Baseline) -> Baseline {
  // A round neither teaches a routine nor undoes one.
  claim result.follows(old baseline) and (old baseline).follows(result)

  for edit member in baseline.members {
    held = @sockets_of(member) else continue
    member.steady = connections.take_inventory(member, held).steady
    for inode, link in held {
      if not member.is_routine_socket(link) { member.steady[inode] = link }
    }
  }

  baseline.bystanders.extend(@started.map(each => each.id))
  baseline
}
