// Works out who started the processes that appeared in a trial, and what they're for.
//
// They're grouped into broods, and `Brood.role_of` says what each process is by itself. Then
// `Brood.reactions` counts some new programs as part of another. Children that no sample caught are
// found apart from all that, by `unseen_children`.
import ./helpers { Helpers }
import ./process { ProcessId }
import ./quiet { Baseline, Member }
import ./recording { Life, Recording }
import ./trial { Kind, Reaction, Sighting }

// This stands for the starter of a process whose parent had gone before it was seen.
const unknown = "(unknown)"

// A new process that has no new parent, and all of its descendants.
data Brood {
  starter: Member?,
  lives: List<Life>,                // That process, the founder, comes first.
  excused: Set<ProcessId> = Set(),  // These descendants aren't the starter's to answer for.
}

spec fn Brood.is_from(self, baseline: Baseline, whole: Recording) -> Bool {
  (@starter is not some(starter) or any member in baseline.members { identical(member, starter) })
    and every life in @lives {
      any _, recorded in whole.lives { recorded.command == life.command }
    }
}

fn broods(baseline: Baseline, whole: Recording) -> List<Brood> {
  claim every brood in result { brood.is_from(baseline, whole) }

  ids = Set.of(baseline.members.map(member => member.id))
  var by_founder = Map<ProcessId, Brood>()
  for id, life in whole.lives {
    if ids.has(id) { continue }

    // The founder was recorded first, so it's the first of the brood.
    starter = copy baseline.members.first_where(member => member.id == life.parent)
    ancestors = whole.ancestors(life, ids)
    edit brood = by_founder.get_or_insert(ancestors.last() else id, Brood { starter, lives: [] })
    brood.lives.push(life)
    if ancestors.any(elder => baseline.ignored.has(whole.lives[elder].program()))
        or whole.owners(life, ids).any(owner => is_helper_of(owner, life, baseline)) {
      brood.excused.add(id)
    }
  }

  by_founder.values()
}

// A helper that's let go of at once may only ever have been seen below whoever adopts it.
fn is_helper_of(owner: ProcessId?, life: Life, baseline: Baseline) -> Bool {
  starter = baseline.members.first_where(member => member.id == owner)
  baseline.helpers_of(starter).programs.has(life.program())
}

// `helpers` lacks a program that ran, which is the one that's named or that of the member replaced.
// Or else it lacks the whole command of that member, and a process ran with it.
spec fn ran_other_than(helpers: Helpers, kind: Kind, whole: Recording, members: [Member]) -> Bool {
  any _, life in whole.lives { is_new_to(helpers, kind, life, members) }
}

spec fn is_new_to(helpers: Helpers, kind: Kind, life: Life, members: [Member]) -> Bool {
  (is_about(kind, life, members) and not helpers.programs.has(life.program()))
    or (kind is :replaces(name)
      and not helpers.commands.has(life.command)
      and any member in members { member.name == name and member.command == life.command })
}

spec fn Brood.is_new(self, baseline: Baseline, kind: Kind, life: Life, absent: [Member]) -> Bool {
  is_new_to(@starter?.helpers else baseline.strays, kind, life, absent)
}

spec fn is_about(kind: Kind, life: Life, members: [Member]) -> Bool {
  (kind is :starts(program) and program == life.program())
    or (kind is :replaces(name)
      and any member in members { member.name == name and member.program == life.program() })
}

// Whoever is blamed for a new process was never seen to run one like it in a quiet time.
pub spec fn is_unusual(baseline: Baseline, reaction: Reaction, whole: Recording) -> Bool {
  (reaction.who == unknown
      and ran_other_than(baseline.strays, reaction.kind, whole, baseline.members))
    or any member in baseline.members {
      member.name == reaction.who and is_unusual_for(member, reaction.kind, whole, baseline.members)
    }
}

spec fn is_unusual_for(member: Member, kind: Kind, whole: Recording, members: [Member]) -> Bool {
  (kind is :runs_briefly and not member.runs_helpers)
    or ran_other_than(member.helpers, kind, whole, members)
}

pub fn judge(
  baseline: Baseline,
  paused: ProcessId?,
  whole: Recording,
  tail: Recording,
) -> List<Sighting> {
  claim every each in result { is_unusual(baseline, each.reaction, whole) }

  absent =
    baseline.members.filter(member => member.id == paused or tail.survivor(member.id) is none)
  var found = Map<Reaction, Bool>()
  for brood in broods(baseline, whole) {
    who = brood.starter?.name else unknown
    for (kind, life) in brood.reactions(baseline, absent, whole) {
      invariant every reaction, _ in found { is_unusual(baseline, reaction, whole) }

      proof is_fair_blame(baseline, brood, kind, absent, whole)
      edit is_lasting = found.get_or_insert(Reaction { who, kind }, false)
      if tail.lives.has(life.id) { is_lasting = true }
    }
  }

  for member in baseline.members {
    invariant every reaction, _ in found { is_unusual(baseline, reaction, whole) }

    if member.runs_helpers { continue }
    unseen = unseen_children(member, absent, whole, tail)
    if unseen is :no { continue }
    edit is_lasting = found.get_or_insert(Reaction { who: member.name, kind: :runs_briefly }, false)
    if unseen is :in_tail { is_lasting = true }
  }

  found.map((reaction, is_lasting) => Sighting { reaction, is_lasting })
}

spec fn Brood.can_be_blamed(self, baseline: Baseline, kind: Kind, absent: [Member]) -> Bool {
  (kind is :runs_briefly and @starter is some(member) and not member.runs_helpers)
    or any life in @lives { @is_new(baseline, kind, life, absent) }
}

proof fn is_fair_blame(
  baseline: Baseline,
  brood: Brood,
  kind: Kind,
  absent: [Member],
  whole: Recording,
) {
  require brood.is_from(baseline, whole), brood.can_be_blamed(baseline, kind, absent)
  require every each in absent {
    any member in baseline.members { identical(member, each) }
  }

  claim is_unusual(baseline, Reaction { who: brood.starter?.name else unknown, kind }, whole)
}

type Role = blameless | replacement(Text) | new_program

// The first rule that applies decides. `absent` has the members that are paused or have exited.
fn Brood.role_of(self, at: Size, baseline: Baseline, absent: [Member]) -> Role {
  require at < @lives.size
  claim if result is :replacement(name) { @is_new(baseline, :replaces(name), @lives[at], absent) }

  life = @lives[at]
  helpers = baseline.helpers_of(@starter)

  // A round of checks left it there.
  if baseline.bystanders.has(life.id) { return :blameless }

  // It has settled with the whole command of an absent member. A starter that routinely runs the
  // same program, as a watchdog may to check it, is only excused if it runs that whole command.
  if life.seen.is_settled()
      and not helpers.commands.has(life.command)
      and absent.first_where(member => member.command == life.command) is some(original) {
    return :replacement(original.name)
  }

  // Its starter routinely runs this program.
  if helpers.programs.has(life.program()) { return :blameless }

  // It's a copy of an absent member's program. If it may be a helper that hadn't yet become its own
  // program, its whole command has to rule that out.
  may_be_helper = not life.seen.is_settled() and (@starter?.runs_helpers else true)
  if (not may_be_helper or is_surely_a_copy(life, baseline, absent))
      and replaced_by(life, absent, @starter) is some(name) {
    return :replacement(name)
  }

  // It was gone too soon to be told from a helper.
  if may_be_helper { return :blameless }

  // It's below an ignored program, or is a helper of whoever adopted it. A founder has no such
  // excuse.
  if at > 0 and @excused.has(life.id) { return :blameless }

  :new_program
}

// It has the very command of an absent member. But a member's own helpers have that too, until they
// become their programs.
fn is_surely_a_copy(life: Life, baseline: Baseline, absent: [Member]) -> Bool {
  absent.any(member => member.command == life.command)
    and not baseline.members.any(member => member.runs_helpers and member.command == life.command)
}

// Names the absent member that runs the same program, and the same command if there's one that
// does.
fn replaced_by(life: Life, absent: [Member], starter: Member?) -> Text? {
  originals = absent.filter(member => member.program == life.program() and member.id != starter?.id)
  original = originals.first_where(member => member.command == life.command) else originals.first()
  copy original?.name
}

// Returns the reaction that each process of a brood shows, with the replacements first.
fn Brood.reactions(
  self,
  baseline: Baseline,
  absent: [Member],
  whole: Recording,
) -> List<(Kind, Life)> {
  claim every shown in result { @can_be_blamed(baseline, shown.0, absent) }

  // A program that stays is only excused by its own starter's helpers, whatever is above it, unless
  // that's ignored or has let go of it, or a round of checks left it there.
  claim if @starter is some(member) {
    result.size > 0 or every at, life in @lives {
      member.helpers.programs.has(life.program())
        or not life.seen.is_settled()
        or baseline.bystanders.has(life.id)
        or (at > 0 and @excused.has(life.id))
    }
  }

  var replacements = List<(Kind, Life)>(), programs = List<Life>()
  for at, life in @lives {
    invariant every shown in replacements { @can_be_blamed(baseline, shown.0, absent) }
    invariant every program in programs {
      @can_be_blamed(baseline, :starts(program.program()), absent)
        and (program.seen.is_settled() or @can_be_blamed(baseline, :runs_briefly, absent))
    }

    invariant if @starter is some(member) {
      replacements.size + programs.size > 0 or every index, done in @lives[..at] {
        member.helpers.programs.has(done.program())
          or not done.seen.is_settled()
          or baseline.bystanders.has(done.id)
          or (index > 0 and @excused.has(done.id))
      }
    }

    match @role_of(at, baseline, absent) {
      :blameless => {}
      :replacement(name) => replacements.push((:replaces(name), life))
      :new_program => programs.push(life)
    }
  }

  // A new program may count as part of a replacement, or of the new program that ran it.
  var others = List<(Kind, Life)>()
  for at, life in programs {
    invariant at == 0 or replacements.size + others.size > 0

    if replacements.any(((_, replacement)) => is_part_of(replacement, life, whole)) { continue }
    kind: Kind = match others.first_where(((_, elder)) => elder.id == life.parent) {
      some((:starts(program), _)) => :starts(program)
      else => if life.seen.is_settled() { :starts(life.program()) } else { :runs_briefly }
    }

    others.push((kind, life))
  }

  replacements + others
}

// The rest of a replacement's brood counts as part of it, except for a program that stays beside it
// or without it.
fn is_part_of(replacement: Life, life: Life, whole: Recording) -> Bool {
  has_stayed = life.seen.is_settled() and whole.survivor(life.id) is not none
  if not has_stayed { return true }
  whole.survivor(replacement.id) is not none
    and (whole.ancestors(life, Set()).has(replacement.id)
      or whole.ancestors(replacement, Set()).has(life.id))
}

type Unseen = no | before_tail | in_tail

// Says whether more of a member's children have ended than were seen to.
fn unseen_children(member: Member, absent: [Member], whole: Recording, tail: Recording) -> Unseen {
  endings = whole.lives.get(member.id)?.endings else 0
  if endings == 0 { return :no }

  // There's no telling how many processes another member took with it.
  if absent.any(other => other.parent == member.id and whole.survivor(other.id) is none) {
    return :no
  }

  ended = whole.lives.filter_map((id, life) => {
    is_child = life.parent == member.id or life.adopters.has(member.id)
    if is_child and whole.survivor(id) is none { id } else { none }
  })

  // A child that ends early may only be counted in the tail.
  late_endings = tail.lives.get(member.id)?.endings else 0
  (early_endings, ended_early) = (endings - late_endings, ended.count(id => not tail.lives.has(id)))
  if late_endings > ended.size - min(early_endings, ended_early) { return :in_tail }
  if early_endings > ended_early { :before_tail } else { :no }
}
