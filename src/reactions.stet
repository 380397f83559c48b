// Compares what a system did in a trial with what it does when it's left alone.
import ./quiet { Baseline, Member }
import ./recording { Life, Recording }
import ./trial { Kind, Reaction, Sighting }

// A member spins if it uses this much more of a core, in percent, than it ever did when quiet.
const spin_margin = 30

pub data Watch {
  whole: Recording,  // This runs from the stop to the end of the recovery.
  tail: Recording,   // This is the second half of the recovery. What shows here is lasting.
}

pub fn judge(baseline: Baseline, watch: Watch) -> List<Sighting> {
  baseline.members.flat_map(member => judge_member(member, watch))
}

fn sighting(who: Str, kind: Kind, is_lasting: Bool) -> Sighting {
  Sighting { reaction: Reaction { who, kind }, is_lasting }
}

fn is_spinning(member: Member, life: Life) -> Bool { life.busiest >= member.busiest + spin_margin }

fn judge_member(member: Member, watch: Watch) -> List<Sighting> {
  var found = List<Sighting>()
  survivor = watch.tail.survivor(member.id)
  if survivor is none { found.push(sighting(member.name, :exits, true)) }

  life = watch.whole.lives.get(member.id) else return found
  still_spins = survivor is some(late) and is_spinning(member, late)
  if still_spins or is_spinning(member, life) {
    found.push(sighting(member.name, :spins, still_spins))
  }

  found
}
