// Follows one member's sockets through a trial.
import ./process { Inode, Link, is_alike }
import ./quiet { Member }
import ./recording { Life, Socket }

// How the sockets that a member has after a trial compare with those that it had before.
pub data Inventory {
  // These are the old sockets that it still has, and those in the others' place.
  steady: Map<Inode, Link>,
  renewed: List<Link>,
  missing: List<Link>,
  has_extra: Bool,
}

// More of its steady sockets of some kind are gone than any quiet time has shown to be passing.
pub spec fn is_short(member: Member, held: Map<Inode, Link>) -> Bool {
  gone =
    member.steady.entry_list().filter(entry => not held.has(entry.key)).map(entry => entry.value)
  any link in gone {
    gone.count(each => each.pattern() == link.pattern()) > member.passing_count(link.pattern())
  }
}

// `held` has the sockets that stayed open all through the tail.
pub fn take_inventory(member: Member, held: Map<Inode, Link>) -> Inventory {
  // Sockets that routinely come or go count neither as lost nor as extra.
  claim result.missing.size + result.renewed.size == 0 or is_short(member, held)
  claim if result.has_extra {
    any inode, link in held { not member.steady.has(inode) and not member.is_routine(link) }
  }

  var steady = Map<Inode, Link>(), spare = List<(Inode, Link)>(), renewed = List<Link>()
  for inode, link in held {
    invariant every (other, its_link) in spare {
      held.get(other) == its_link and not member.steady.has(other)
    }

    if member.steady.has(inode) { steady[inode] = link } else { spare.push((inode, link)) }
  }

  var missing = List<Link>(), passed = List<Link>()
  gone =
    member.steady.entry_list().filter(entry => not held.has(entry.key)).map(entry => entry.value)
  for done, lost in gone {
    invariant every (inode, link) in spare {
      held.get(inode) == link and not member.steady.has(inode)
    }

    invariant every pattern: Link {
      passed.count(each => each.pattern() == pattern)
        <= gone[..done].count(each => each.pattern() == pattern)
    }

    invariant missing.size + renewed.size == 0 or any link in gone {
      gone.count(each => each.pattern() == link.pattern()) > member.passing_count(link.pattern())
    }

    if passed.count(link => link.pattern() == lost.pattern())
        < member.passing_count(lost.pattern()) {
      passed.push(lost)
      continue
    }

    // This one is among those that are gone, and is one more than may pass.
    spec pattern = lost.pattern()
    prove gone.count(each => each.pattern() == pattern) > member.passing_count(pattern)
    heir = spare.find_where(((_, link)) => link == lost)
      else spare.find_where(((_, link)) => is_alike(link, lost) and not member.is_routine(link))
    if heir is some(at) {
      (new_inode, link) = spare.remove(at)
      steady[new_inode] = link
      renewed.push(link)
    } else {
      missing.push(lost)
    }
  }

  // There's no telling a new steady socket from a passing one beside it, so both are kept. It's
  // then their count that matters.
  for (inode, link) in spare {
    if member.closes.has(link.pattern()) and (passed.has(link) or renewed.has(link)) {
      steady[inode] = link
    }
  }

  Inventory {
    steady,
    renewed,
    missing,
    has_extra: spare.any(((_, link)) => not member.is_routine(link)),
  }
}

// Returns the sockets that were opened in place of a steady one, or beside it to the same address,
// even if they were closed again.
pub fn retries(member: Member, life: Life) -> List<Socket> {
  claim result.is_empty() or any inode, socket in life.sockets {
    not member.steady.has(inode) and not member.is_routine(socket.link)
  }

  life.sockets.filter_map((inode, fresh) => {
    if member.steady.has(inode) or member.is_routine(fresh.link) { return none }
    is_retry = member.steady.any((old_inode, link) => {
      was_closed_first =
        life.sockets.get(old_inode) is not some(earlier) or earlier.seen.last < fresh.seen.last
      (is_alike(link, fresh.link) and was_closed_first)
        or (link == fresh.link and not link.address.is_empty())
    })

    if is_retry { fresh } else { none }
  })
}
