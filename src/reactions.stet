// Compares what a system did in a trial with what it does when it's left alone.
import ./connections { Inventory }
import ./newcomers
import ./process { Process, ProcessId }
import ./quiet { Baseline, Member }
import ./recording { Life, Recording }
import ./trial { Kind, Reaction, Sighting }
import ./upkeep

// A member spins if it uses this much more of a core, in percent, than it ever did when quiet.
const spin_margin = 30

pub data Watch {
  paused: ProcessId?,
  whole: Recording,     // This runs from the stop to the end of the recovery.
  recovery: Recording,  // This begins once the paused member has been told to go on.
  tail: Recording,      // This is the second half of the recovery. What shows here is lasting.
}

pub fn Watch.follow_up(edit self, at: Duration, processes: [Process]) {
  @whole.follow_up(at, processes)
  @tail.follow_up(at, processes)
}

// Says whether the verdict would change, if the system stayed until `at` as it is in `latest`.
pub fn is_in_doubt(baseline: Baseline, watch: Watch, at: Duration, latest: [Process]) -> Bool {
  var supposed = copy watch
  supposed.follow_up(at, latest)
  judge(baseline, supposed) != judge(baseline, watch)
}

spec fn is_busier_than_ever(member: Member, recorded: Recording) -> Bool {
  recorded.lives.get(member.id) is some(life) and life.busiest() > member.busiest
}

spec fn is_busy_for_longer(member: Member, recorded: Recording) -> Bool {
  recorded.lives.get(member.id) is some(life) and recorded.average_cpu(life) > member.sustained
}

// The member did something that none of its quiet times showed.
spec fn is_unusual(member: Member, kind: Kind, watch: Watch) -> Bool {
  match kind {
    :exits => watch.tail.survivor(member.id) is none
    :restarts(_) => not member.restarts
    :is_stopped => not member.stops and is_found_stopped(member, watch)
    :spins => is_busier_than_ever(member, watch.whole)
      or is_busier_than_ever(member, watch.tail)
      or is_busy_for_longer(member, watch.recovery)
    :reopens | :accepts => opened_unusual(member, watch.whole) or lost_steady(member, watch.tail)
    :drops => lost_steady(member, watch.tail) or lost_swapped(member, watch.tail)
    :keeps_extra => opened_unusual(member, watch.tail)
    :replaces(_) | :starts(_) | :runs_briefly | :is_resumed | :check_fails | :says(_) => false
  }
}

// The paused member's stop only counts once its pause is over.
spec fn is_found_stopped(member: Member, watch: Watch) -> Bool {
  if watch.paused == member.id {
    watch.recovery.lives.get(member.id) is some(life) and life.was_stopped
  } else {
    watch.whole.lives.get(member.id) is some(life) and life.was_stopped
  }
}

spec fn opened_unusual(member: Member, recorded: Recording) -> Bool {
  recorded.lives.get(member.id) is some(life) and any inode, socket in life.sockets {
    not member.steady.has(inode) and not member.is_routine(socket.link)
  }
}

spec fn lost_steady(member: Member, recorded: Recording) -> Bool {
  recorded.lives.get(member.id) is some(life)
    and connections.is_short(member, recorded.held_sockets(life))
}

spec fn lost_swapped(member: Member, recorded: Recording) -> Bool {
  recorded.lives.get(member.id) is some(life) and upkeep.has_lapsed(member.upkeep, recorded, life)
}

pub fn judge(baseline: Baseline, watch: Watch) -> List<Sighting> {
  // Nothing that's routine is blamed.
  claim every each in result {
    newcomers.is_unusual(baseline, each.reaction, watch.whole) or any member in baseline.members {
      member.name == each.reaction.who and is_unusual(member, each.reaction.kind, watch)
    }
  }

  // A member's exit, CPU use and sockets are judged with no sight of anyone else's routine.
  claim every member in baseline.members {
    every each in judge_member(member, watch) { result.has(each) }
  }

  claim every each in newcomers.judge(baseline, watch.paused, watch.whole, watch.tail) {
    result.has(each)
  }

  baseline.members.flat_map(member => judge_member(member, watch))
    + newcomers.judge(baseline, watch.paused, watch.whole, watch.tail)
}

fn sighting(who: Str, kind: Kind, is_lasting: Bool) -> Sighting {
  Sighting { reaction: Reaction { who, kind }, is_lasting }
}

fn is_spinning(member: Member, life: Life) -> Bool {
  life.busiest() >= member.busiest + spin_margin
}

// One burst in a quiet time can fill the short window, but it doesn't fill a long one.
fn is_spinning_throughout(member: Member, recorded: Recording) -> Bool {
  recorded.lives.get(member.id) is some(life)
    and recorded.average_cpu(life) >= member.sustained + spin_margin
}

fn shows_stopped(recorded: Recording, member: Member) -> Bool {
  recorded.lives.get(member.id) is some(life) and life.was_stopped
}

fn judge_member(member: Member, watch: Watch) -> List<Sighting> {
  claim every each in result {
    each.reaction.who == member.name and is_unusual(member, each.reaction.kind, watch)
  }

  // An exit is always reported, and so is 30% of a core above the member's own peak.
  claim if watch.tail.survivor(member.id) is none {
    result.has(sighting(member.name, :exits, true))
  }

  claim if watch.whole.lives.get(member.id) is some(life)
      and life.busiest() >= member.busiest + 30 {
    result.any(each => each.reaction.kind is :spins)
  }

  // So is a recovery that's 30% above its busiest long stretch, whatever its peak.
  claim if watch.whole.lives.has(member.id)
      and watch.recovery.lives.get(member.id) is some(life)
      and watch.recovery.average_cpu(life) >= member.sustained + 30 {
    result.any(each => each.reaction.kind is :spins)
  }

  // So is a restart that isn't routine, unless the member has exited too.
  claim if watch.whole.lives.get(member.id) is some(life) and life.has_restarted {
    member.restarts
      or watch.tail.survivor(member.id) is none
      or result.has(sighting(member.name, :restarts(life.program()), true))
  }

  // And so is a stop that isn't routine, which is lasting if the tail shows it.
  claim if watch.whole.lives.has(member.id)
      and is_found_stopped(member, watch)
      and not member.stops {
    is_in_tail = watch.tail.lives.get(member.id) is some(late) and late.was_stopped
    result.has(sighting(member.name, :is_stopped, is_in_tail))
  }

  var found = List<Sighting>()
  survivor = watch.tail.survivor(member.id)
  if survivor is none { found.push(sighting(member.name, :exits, true)) }

  life = watch.whole.lives.get(member.id) else return found
  if life.has_restarted and not member.restarts and survivor is not none {
    found.push(sighting(member.name, :restarts(life.program()), true))
  }

  unpaused = if watch.paused == member.id { watch.recovery } else { watch.whole }
  if shows_stopped(unpaused, member) and not member.stops {
    found.push(sighting(member.name, :is_stopped, shows_stopped(watch.tail, member)))
  }

  spins_throughout = is_spinning_throughout(member, watch.recovery)
  still_spins = (survivor is some(late) and is_spinning(member, late))
    or (spins_throughout and is_spinning_throughout(member, watch.tail))
  if still_spins or spins_throughout or is_spinning(member, life) {
    found.push(sighting(member.name, :spins, still_spins))
  }

  inventory = inventory_after(member, watch)
  found += judge_sockets(member, life, inventory, watch.tail)
  if inventory is not none
      and survivor is some(late)
      and upkeep.has_lapsed(member.upkeep, watch.tail, late) {
    found.push_unique(sighting(member.name, :drops, true))
  }

  found
}

// This is none if the member has exited, or its sockets can't be seen.
fn inventory_after(member: Member, watch: Watch) -> Inventory? {
  claim if result is some(inventory) {
    (inventory.missing.size + inventory.renewed.size == 0 or lost_steady(member, watch.tail))
      and (not inventory.has_extra or opened_unusual(member, watch.tail))
  }

  late = try watch.tail.survivor(member.id)
  if member.hides_sockets or late.hides_sockets { return none }
  var held = watch.tail.held_sockets(late)
  inventory = connections.take_inventory(member, held)

  // A socket that came during the tail can't make up for a loss in it, but it can be one too many.
  count = held.size
  for inode, socket in late.sockets {
    invariant every other, link in held { late.sockets.get(other)?.link == link }

    has_stayed = socket.seen.last == late.seen.last and socket.seen.is_settled()
    if has_stayed and not member.is_routine(socket.link) { held[inode] = socket.link }
  }

  if held.size == count { return inventory }
  Inventory { ..inventory, has_extra: connections.take_inventory(member, held).has_extra }
}

fn judge_sockets(
  member: Member,
  life: Life,
  inventory: Inventory?,
  tail: Recording,
) -> List<Sighting> {
  claim every each in result {
    each.reaction.who == member.name and match each.reaction.kind {
      :reopens | :accepts => connections.retries(member, life).size > 0
        or (inventory is some(after) and after.renewed.size > 0)
      :drops => inventory is some(after) and after.missing.size > 0
      :keeps_extra => inventory is some(after) and after.has_extra
      else => false
    }
  }

  missing = inventory?.missing else []
  attempts = connections.retries(member, life)
    .map(retry => (retry.link, tail.has_begun_by(retry.seen.first)))
  var is_lasting = Map<Kind, Bool>()
  for (link, is_late) in attempts + (inventory?.renewed else []).map(link => (link, false)) {
    invariant every kind, _ in is_lasting { kind is :reopens | :accepts }

    kind: Kind = if link.side is :accepted { :accepts } else { :reopens }
    edit lasts = is_lasting.get_or_insert(kind, false)
    if is_late or missing.any(lost => process.is_alike(lost, link)) { lasts = true }
  }

  var found = is_lasting.map((kind, lasts) => sighting(member.name, kind, lasts))
  if not missing.is_empty() { found.push(sighting(member.name, :drops, true)) }
  if inventory?.has_extra else false { found.push(sighting(member.name, :keeps_extra, true)) }
  found
}

// Returns the baseline for the next trial of a system that has recovered, whose reopened sockets
// are now its steady ones.
pub fn carry_over(take baseline: Baseline, watch: Watch) -> Baseline {
  // A trial neither teaches a routine nor undoes one.
  claim result.follows(old baseline) and (old baseline).follows(result)

  for edit member in baseline.members {
    if inventory_after(member, watch) is some(inventory) { member.steady = inventory.steady }
  }

  baseline
}
