// Judges what became of one member's sockets in a trial. Every reaction of a connection comes from
// `judge`, and the rules follow it in order.
import ./process { Inode, Link, Protocol, Side, is_alike }
import ./quiet { Member }
import ./recording { Life, Recording, Socket }
import ./trial { Kind, Sighting, sighting }

// The member's sockets did something that none of its quiet times showed.
pub spec fn is_unusual(member: Member, kind: Kind, whole: Recording, tail: Recording) -> Bool {
  match kind {
    :reopens | :accepts => opened_unusual(member, whole) or lost_steady(member, tail)
    :drops => lost_steady(member, tail) or lost_swapped(member, tail)
    :keeps_extra => opened_unusual(member, tail)
    else => false
  }
}

spec fn opened_unusual(member: Member, recorded: Recording) -> Bool {
  recorded.lives.get(member.id) is some(life) and any inode, socket in life.sockets {
    not member.steady.has(inode) and not member.is_routine_socket(socket.link)
  }
}

spec fn lost_steady(member: Member, recorded: Recording) -> Bool {
  recorded.lives.get(member.id) is some(life) and is_short(member, recorded.held_sockets(life))
}

spec fn lost_swapped(member: Member, recorded: Recording) -> Bool {
  recorded.lives.get(member.id) is some(life) and has_lapsed(member, recorded, life)
}

// More of its steady sockets of some kind are gone than any quiet time has shown to be passing.
spec fn is_short(member: Member, held: Map<Inode, Link>) -> Bool {
  gone =
    member.steady.entry_list().filter(entry => not held.has(entry.key)).map(entry => entry.value)
  any link in gone {
    gone.count(each => each.pattern() == link.pattern()) > member.passing_count(link.pattern())
  }
}

// `whole` and `tail` are as in a Watch.
pub fn judge(member: Member, whole: Recording, tail: Recording) -> List<Sighting> {
  claim every each in result {
    each.reaction.who == member.name and is_unusual(member, each.reaction.kind, whole, tail)
  }

  tried = retries(member, whole.lives.get(member.id) else return [])
  late = visible_survivor(member, tail) else return reconnections(member, tried, Inventory {}, tail)
  inventory = take_inventory(member, tail.held_sockets(late))

  // There are two ways to lose a connection: a steady one is missing, or a swapped one has lapsed.
  var damage = Set<Kind>()
  if not inventory.missing.is_empty() { damage.add(:drops) }
  if has_extra(member, sockets_at_end(member, tail, late)) { damage.add(:keeps_extra) }
  if has_lapsed(member, tail, late) { damage.add(:drops) }

  reconnections(member, tried, inventory, tail)
    + damage.map(kind => sighting(member.name, kind, true))
}

// This is none if the member has exited, or its sockets can't be seen. Then there's no telling
// what it was left with, and only its retries count.
fn visible_survivor(member: Member, tail: Recording) -> read Life? {
  late = try tail.survivor(member.id)
  if member.hides_sockets or late.hides_sockets { none } else { late }
}

// A member reopens or accepts a connection if it has made a retry, or has renewed a socket. That's
// lasting if a retry began in the tail, or if a socket of the same kind is still missing.
fn reconnections(
  member: Member,
  tried: [Socket],
  inventory: Inventory,
  tail: Recording,
) -> List<Sighting> {
  claim every each in result {
    each.reaction.who == member.name
      and each.reaction.kind is :reopens | :accepts
      and tried.size + inventory.renewed.size > 0
  }

  attempts = tried.map(retry => (retry.link, tail.has_begun_by(retry.seen.first)))
  var is_lasting = Map<Kind, Bool>()
  for (link, is_late) in attempts + inventory.renewed.map(link => (link, false)) {
    invariant every kind, _ in is_lasting { kind is :reopens | :accepts }

    kind: Kind = if link.side is :accepted { :accepts } else { :reopens }
    edit lasts = is_lasting.get_or_insert(kind, false)
    if is_late or inventory.missing.any(lost => is_alike(lost, link)) { lasts = true }
  }

  is_lasting.map((kind, lasts) => sighting(member.name, kind, lasts))
}

// Returns the sockets that were opened in place of a steady one, or beside it to the same address,
// even if they were closed again.
fn retries(member: Member, life: Life) -> List<Socket> {
  claim result.is_empty() or any inode, socket in life.sockets {
    not member.steady.has(inode) and not member.is_routine_socket(socket.link)
  }

  life.sockets.filter_map((inode, fresh) => {
    if member.steady.has(inode) or member.is_routine_socket(fresh.link) { return none }
    is_retry = member.steady.any((old_inode, link) => {
      was_closed_first =
        life.sockets.get(old_inode) is not some(earlier) or earlier.seen.last < fresh.seen.last
      (is_alike(link, fresh.link) and was_closed_first)
        or (link == fresh.link and not link.address.is_empty())
    })

    if is_retry { fresh } else { none }
  })
}

// The links of the steady sockets that a member no longer has.
data Gone {
  passed: List<Link>,  // These only looked steady, and were free to close.
  lost: List<Link>,
}

fn find_gone(member: Member, held: Map<Inode, Link>) -> Gone {
  claim result.lost.is_empty() or is_short(member, held)

  var passed = List<Link>(), lost = List<Link>()
  gone =
    member.steady.entry_list().filter(entry => not held.has(entry.key)).map(entry => entry.value)
  for done, link in gone {
    invariant every pattern: Link {
      passed.count(each => each.pattern() == pattern)
        <= gone[..done].count(each => each.pattern() == pattern)
    }

    invariant lost.is_empty() or any other in gone {
      gone.count(each => each.pattern() == other.pattern()) > member.passing_count(other.pattern())
    }

    pattern = link.pattern()
    if passed.count(each => each.pattern() == pattern) < member.passing_count(pattern) {
      passed.push(link)
    } else {
      // This one is among those that are gone, and is one more than may pass.
      prove gone.count(each => each.pattern() == pattern) > member.passing_count(pattern)
      lost.push(link)
    }
  }

  Gone { passed, lost }
}

// How the sockets that a member holds compare with the steady ones that it had.
pub data Inventory {
  // These are the old sockets that it still has, and those in the others' place.
  steady: Map<Inode, Link> = Map(),
  renewed: List<Link> = [],  // These new sockets took the place of lost ones.
  missing: List<Link> = [],  // Nothing took the place of these.
}

// A lost socket's place goes to a new one with the same address, or else to any of the same kind
// that isn't routine. After a trial, `held` has the sockets that stayed open all through the tail.
pub fn take_inventory(member: Member, held: Map<Inode, Link>) -> Inventory {
  // Sockets that routinely come or go don't count as lost.
  claim result.missing.size + result.renewed.size == 0 or is_short(member, held)

  var steady = Map<Inode, Link>(), spare = List<(Inode, Link)>()
  for inode, link in held {
    if member.steady.has(inode) { steady[inode] = link } else { spare.push((inode, link)) }
  }

  gone = find_gone(member, held)
  var renewed = List<Link>(), missing = List<Link>()
  for lost in gone.lost {
    heir = spare.find_where(((_, link)) => link == lost) else spare.find_where(
      ((_, link)) => is_alike(link, lost) and not member.is_routine_socket(link)
    )
    if heir is some(at) {
      (new_inode, link) = spare.remove(at)
      steady[new_inode] = link
      renewed.push(link)
    } else {
      missing.push(lost)
    }
  }

  // There's no telling a new steady socket from a passing one beside it, so both are kept. It's
  // then their count that matters.
  for (inode, link) in spare {
    if member.closes.has(link.pattern()) and (gone.passed.has(link) or renewed.has(link)) {
      steady[inode] = link
    }
  }

  Inventory { steady, renewed, missing }
}

// A socket that came during the tail can't make up for a loss in it, but it can be one too many. So
// beside those that were held all through, these have each one that has stayed and isn't routine.
fn sockets_at_end(member: Member, tail: Recording, late: Life) -> Map<Inode, Link> {
  claim every inode, link in result { late.sockets.get(inode)?.link == link }

  Map.of_pairs(late.sockets.filter_map((inode, socket) => {
    has_stayed = socket.seen.last == late.seen.last and socket.seen.is_settled()
    if tail.is_throughout(socket.seen)
        or (has_stayed and not member.is_routine_socket(socket.link)) {
      (inode, socket.link)
    } else {
      none
    }
  }))
}

// Says whether a member has more new sockets of some kind than it has lost. A routine one is never
// extra, though it may have filled the place of a lost one with the same address.
fn has_extra(member: Member, held: Map<Inode, Link>) -> Bool {
  claim if result {
    any inode, link in held {
      not member.steady.has(inode) and not member.is_routine_socket(link)
    }
  }

  fresh = held.filter_map((inode, link) => if member.steady.has(inode) { none } else { link })
  if fresh.is_empty() { return false }

  var unfilled = take find_gone(member, held).lost, surplus = Map<(Protocol, Side), Int>()
  for link in fresh {
    invariant surplus.is_empty() or any other in fresh { not member.is_routine_socket(other) }

    if not member.is_routine_socket(link) {
      surplus.increment((link.protocol, link.side))
    } else if unfilled.find(link) is some(at) {
      _ = unfilled.swap_remove(at)
    }
  }

  surplus.any((kind, count) => count > unfilled.count(link => (link.protocol, link.side) == kind))
}

// Says whether a member was short of a connection that it swaps, in every sample of the tail.
fn has_lapsed(member: Member, tail: Recording, life: Life) -> Bool {
  member.upkeep.any((pattern, upkeep) => {
    upkeep.is_swapped and tail.times.all(at => {
      life.sockets.count((_, socket) => socket.seen.has(at) and socket.link.pattern() == pattern)
        < upkeep.count
    })
  })
}

// Returns the steady sockets for the next trial, among which are those that were reopened. This is
// none if they can't be seen.
pub fn steady_after(member: Member, tail: Recording) -> Map<Inode, Link>? {
  take_inventory(member, tail.held_sockets(try visible_survivor(member, tail))).steady
}
