// Decides which of the machine's processes belong to the system under test.
import ./proc_text { Stat }
import ./process { Pid, ProcessId }

spec fn is_related(root: Pid, known: Set<ProcessId>, earlier: [Stat], stat: Stat) -> Bool {
  stat.parent == root or known.has(stat.id) or earlier.any(other => other.id.pid == stat.parent)
}

// Returns the descendants of `root`, with each parent before its children, and the children of one
// parent in the order that they started.
//
// /proc can't be read in an instant, so a process may name a parent that has since gone. One that's
// in `known` stays in the family even then, or it would seem to have exited.
pub fn descendants(root: Pid, known: Set<ProcessId>, everyone: [Stat]) -> List<Stat> {
  // No stranger gets in: each is a child of the root or of an earlier one, or was in it before.
  claim every at, stat in result {
    everyone.has(stat) and is_related(root, known, result[..at], stat)
  }

  pids = Set.of(everyone.map(stat => stat.id.pid))
  var children = Map<Int, List<Stat>>()
  for stat in everyone.sorted_by(each => (each.id.start_time, each.id.pid)) {
    invariant are_filed(children, root, known, everyone)

    is_orphan =
      known.has(stat.id) and not (Pid.of(stat.parent) is some(parent) and pids.has(parent))
    children.get_or_insert(if is_orphan { root } else { stat.parent }, []).push(stat)
  }

  var family = children.swap_remove(root) else [], next = 0
  while next < family.size {
    invariant are_filed(children, root, known, everyone)

    // The family grows only by the children of those who are already in it.
    invariant every at, stat in family {
      everyone.has(stat) and is_related(root, known, family[..at], stat)
    }

    if children.swap_remove(family[next].id.pid) is some(more) { family.append(more) }
    next += 1
  }

  family
}

// Each process is filed under its parent, or under the root if it's known.
spec fn are_filed(
  children: Map<Int, List<Stat>>,
  root: Pid,
  known: Set<ProcessId>,
  everyone: [Stat],
) -> Bool {
  every parent, brood in children {
    every stat in brood {
      everyone.has(stat) and (stat.parent == parent or (parent == root and known.has(stat.id)))
    }
  }
}
