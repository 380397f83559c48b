// Compares what a system did in a trial with what it does when it's left alone.
import ./connections
import ./newcomers
import ./process { Process, ProcessId }
import ./quiet { Baseline, Member }
import ./recording { Life, Recording }
import ./trial { Kind, Sighting, sighting }

// A member spins if it uses this much more of a core, in percent, than it ever did when quiet.
const spin_margin = 30

pub data Watch {
  paused: ProcessId?,
  whole: Recording,     // This runs from a sample before the stop to the end of the recovery.
  recovery: Recording,  // This begins once the paused member has been told to go on.
  tail: Recording,      // This is the second half of the recovery. What shows here is lasting.
}

pub fn Watch.follow_up(edit self, at: Duration, processes: [Process]) {
  @whole.follow_up(at, processes)
  @tail.follow_up(at, processes)
}

// Says whether the verdict would change, if the system stayed until `at` as it is in `latest`.
pub fn is_in_doubt(baseline: Baseline, watch: Watch, at: Duration, latest: [Process]) -> Bool {
  var supposed = copy watch
  supposed.follow_up(at, latest)
  judge(baseline, supposed) != judge(baseline, watch)
}

spec fn is_busier_than_ever(member: Member, recorded: Recording) -> Bool {
  recorded.lives.get(member.id) is some(life) and life.busiest() > member.busiest
}

spec fn is_busy_for_longer(member: Member, recorded: Recording) -> Bool {
  recorded.lives.get(member.id) is some(life) and recorded.average_cpu(life) > member.sustained
}

// The member did something that none of its quiet times showed.
spec fn is_unusual(member: Member, kind: Kind, watch: Watch) -> Bool {
  match kind {
    :exits => watch.tail.survivor(member.id) is none
    :restarts(_) => not member.restarts
    :is_stopped => not member.stops and is_found_stopped(member, watch)
    :spins => is_busier_than_ever(member, watch.whole)
      or is_busier_than_ever(member, watch.tail)
      or is_busy_for_longer(member, watch.recovery)
    :reopens | :accepts | :drops | :keeps_extra =>
      connections.is_unusual(member, kind, watch.whole, watch.tail)
    :replaces(_) | :starts(_) | :runs_briefly | :is_resumed | :check_fails | :says(_) => false
  }
}

// The paused member's stop only counts once its pause is over.
spec fn is_found_stopped(member: Member, watch: Watch) -> Bool {
  if watch.paused == member.id {
    watch.recovery.lives.get(member.id) is some(life) and life.was_stopped
  } else {
    watch.whole.lives.get(member.id) is some(life) and life.was_stopped
  }
}

pub fn judge(baseline: Baseline, watch: Watch) -> List<Sighting> {
  // Nothing that's routine is blamed.
  claim every each in result {
    newcomers.is_unusual(baseline, each.reaction, watch.whole) or any member in baseline.members {
      member.name == each.reaction.who and is_unusual(member, each.reaction.kind, watch)
    }
  }

  // A member's exit, CPU use and sockets are judged with no sight of anyone else's routine.
  claim every member in baseline.members {
    every each in judge_member(member, watch) { result.has(each) }
  }

  claim every each in newcomers.judge(baseline, watch.paused, watch.whole, watch.tail) {
    result.has(each)
  }

  baseline.members.flat_map(member => judge_member(member, watch))
    + newcomers.judge(baseline, watch.paused, watch.whole, watch.tail)
}

fn is_spinning(member: Member, life: Life) -> Bool {
  life.busiest() >= member.busiest + spin_margin
}

// One burst in a quiet time can fill the short window, but it doesn't fill a long one.
fn is_spinning_throughout(member: Member, recorded: Recording) -> Bool {
  recorded.lives.get(member.id) is some(life)
    and recorded.average_cpu(life) >= member.sustained + spin_margin
}

fn shows_stopped(recorded: Recording, member: Member) -> Bool {
  recorded.lives.get(member.id) is some(life) and life.was_stopped
}

fn judge_member(member: Member, watch: Watch) -> List<Sighting> {
  claim every each in result {
    each.reaction.who == member.name and is_unusual(member, each.reaction.kind, watch)
  }

  // An exit is always reported, and so is 30% of a core above the member's own peak.
  claim if watch.tail.survivor(member.id) is none {
    result.has(sighting(member.name, :exits, true))
  }

  claim if watch.whole.lives.get(member.id) is some(life)
      and life.busiest() >= member.busiest + 30 {
    result.any(each => each.reaction.kind is :spins)
  }

  // So is a recovery that's 30% above its busiest long stretch, whatever its peak.
  claim if watch.whole.lives.has(member.id)
      and watch.recovery.lives.get(member.id) is some(life)
      and watch.recovery.average_cpu(life) >= member.sustained + 30 {
    result.any(each => each.reaction.kind is :spins)
  }

  // So is a restart that isn't routine, unless the member has exited too.
  claim if watch.whole.lives.get(member.id) is some(life) and life.has_restarted {
    member.restarts
      or watch.tail.survivor(member.id) is none
      or result.has(sighting(member.name, :restarts(life.program()), true))
  }

  // And so is a stop that isn't routine, which is lasting if the tail shows it.
  claim if watch.whole.lives.has(member.id)
      and is_found_stopped(member, watch)
      and not member.stops {
    is_in_tail = watch.tail.lives.get(member.id) is some(late) and late.was_stopped
    result.has(sighting(member.name, :is_stopped, is_in_tail))
  }

  var found = List<Sighting>()
  survivor = watch.tail.survivor(member.id)
  if survivor is none { found.push(sighting(member.name, :exits, true)) }

  life = watch.whole.lives.get(member.id) else return found
  if life.has_restarted and not member.restarts and survivor is not none {
    found.push(sighting(member.name, :restarts(life.program()), true))
  }

  unpaused = if watch.paused == member.id { watch.recovery } else { watch.whole }
  if shows_stopped(unpaused, member) and not member.stops {
    found.push(sighting(member.name, :is_stopped, shows_stopped(watch.tail, member)))
  }

  spins_throughout = is_spinning_throughout(member, watch.recovery)
  still_spins = (survivor is some(late) and is_spinning(member, late))
    or (spins_throughout and is_spinning_throughout(member, watch.tail))
  if still_spins or spins_throughout or is_spinning(member, life) {
    found.push(sighting(member.name, :spins, still_spins))
  }

  found + connections.judge(member, watch.whole, watch.tail)
}

// Returns the baseline for the next trial of a system that has recovered, whose reopened sockets
// are now its steady ones.
pub fn carry_over(take baseline: Baseline, watch: Watch) -> Baseline {
  // A trial neither teaches a routine nor undoes one.
  claim result.follows(old baseline) and (old baseline).follows(result)

  for edit member in baseline.members {
    if connections.steady_after(member, watch.tail) is some(steady) { member.steady = steady }
  }

  baseline
}
