// Works out who started the processes that appeared in a trial, and what they're for.
import ./process { ProcessId }
import ./quiet { Baseline, Member }
import ./recording { Life, Recording }
import ./trial { Kind, Reaction, Sighting }

// A process that's gone sooner may only have been on its way to becoming another program.
const settled_after = 200ms

// This stands for the starter of a process whose parent had gone before it was seen.
const unknown = "(unknown)"

// A new process that has no new parent, and all of its descendants.
data Brood { starter: Member?, lives: List<Life> }

fn broods(baseline: Baseline, whole: Recording) -> List<Brood> {
  ids = Set.of(baseline.members.map(member => member.id))
  var by_founder = Map<ProcessId, Brood>()
  for id, life in whole.lives {
    if ids.has(id) { continue }

    // The founder was recorded first, so it's the first of the brood.
    starter = copy baseline.members.first_where(member => member.id == life.parent)
    by_founder.get_or_insert(whole.founder(life, ids), Brood { starter, lives: [] }).lives
      .push(life)
  }

  by_founder.values()
}

// Returns the member that a new process stands in for, among those that are paused or have exited.
fn replaced_by(life: Life, absent: [Member], starter: Member?) -> Text? {
  originals = absent.filter(member => member.program == life.program() and member.id != starter?.id)
  original = originals.first_where(member => member.command == life.command) else originals.first()
  copy original?.name
}

pub fn judge(
  baseline: Baseline,
  paused: ProcessId?,
  whole: Recording,
  tail: Recording,
) -> List<Sighting> {
  absent =
    baseline.members.filter(member => member.id == paused or tail.survivor(member.id) is none)
  var found = Map<Reaction, Bool>()
  for brood in broods(baseline, whole) {
    who = brood.starter?.name else unknown
    for (kind, life) in brood.purposes(baseline, absent) {
      edit is_lasting = found.get_or_insert(Reaction { who, kind }, false)
      if tail.lives.has(life.id) { is_lasting = true }
    }
  }

  for member in baseline.members {
    if not found.any((reaction, _) => reaction.who == member.name)
        and ran_unseen(member, absent, whole) {
      found[Reaction { who: member.name, kind: :runs_briefly }] = ran_unseen(member, [], tail)
    }
  }

  found.map((reaction, is_lasting) => Sighting { reaction, is_lasting })
}

// Says what each process that matters in a brood is for. Routine helpers are left out.
fn Brood.purposes(self, baseline: Baseline, absent: [Member]) -> List<(Kind, Life)> {
  helpers = @starter?.helpers else baseline.strays
  is_often_starting = @starter?.runs_helpers else true
  unusual = @lives.filter(life => {
    not helpers.has(life.program()) and (is_settled(life) or not is_often_starting)
  })

  replacements =
    unusual.filter_map(life => (Kind.replaces(try replaced_by(life, absent, @starter)), life))
  if not replacements.is_empty() { return replacements }

  // What a routine helper runs is routine too.
  founder = @lives[0]
  if not unusual.any(life => life.id == founder.id) { return [] }
  kind: Kind = if is_settled(founder) { :starts(founder.program()) } else { :runs_briefly }
  @lives.map(life => (kind, life))
}

fn is_settled(life: Life) -> Bool { life.seen.last - life.seen.first >= settled_after }

// A member that never had a child end has had one, and it wasn't another member.
fn ran_unseen(member: Member, absent: [Member], recorded: Recording) -> Bool {
  life = recorded.lives.get(member.id) else return false
  life.has_reaped
    and not member.runs_helpers
    and not absent.any(other => other.parent == member.id and recorded.survivor(other.id) is none)
}
