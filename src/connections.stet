// Follows one member's sockets through a trial.
import ./process { Inode, Link, is_alike }
import ./quiet { Member }
import ./recording { Life }

// How the sockets that a member has after a trial compare with those that it had before.
pub data Inventory {
  // These are the old sockets that it still has, and those in the others' place.
  steady: Map<Inode, Link>,
  renewed: List<Link>,
  missing: List<Link>,
  has_extra: Bool,
}

// `held` has the sockets that stayed open all through the tail.
pub fn take_inventory(member: Member, held: Map<Inode, Link>) -> Inventory {
  var steady = Map<Inode, Link>(), spare = List<(Inode, Link)>(), renewed = List<Link>()
  for inode, link in held {
    if member.steady.has(inode) { steady[inode] = link } else { spare.push((inode, link)) }
  }

  var missing = List<Link>(), passed = List<Link>()
  for inode, lost in member.steady {
    if held.has(inode) { continue }
    if passed.count(link => link == lost) < member.passing_count(lost) {
      passed.push(lost)
      continue
    }

    heir = spare.find_where(((_, link)) => link == lost)
      else spare.find_where(((_, link)) => is_alike(link, lost) and not member.routine.has(link))
    if heir is some(at) {
      (new_inode, link) = spare.remove(at)
      steady[new_inode] = link
      renewed.push(link)
    } else {
      missing.push(lost)
    }
  }

  // There's no telling a new steady socket from a passing one beside it, so both are kept. It's
  // then their count that matters.
  for (inode, link) in spare {
    if member.closes.has(link) and (passed.has(link) or renewed.has(link)) { steady[inode] = link }
  }

  Inventory {
    steady,
    renewed,
    missing,
    has_extra: spare.any(((_, link)) => not member.routine.has(link)),
  }
}

// Returns the sockets that were opened in place of a steady one, or beside it to the same address,
// even if they were closed again.
pub fn retries(member: Member, life: Life) -> List<Link> {
  life.sockets.filter_map((inode, fresh) => {
    if member.steady.has(inode) or member.routine.has(fresh.link) { return none }
    is_retry = member.steady.any((old_inode, link) => {
      was_closed_first =
        life.sockets.get(old_inode) is not some(earlier) or earlier.seen.last < fresh.seen.last
      (is_alike(link, fresh.link) and was_closed_first)
        or (link == fresh.link and not link.address.is_empty())
    })

    if is_retry { fresh.link } else { none }
  })
}
