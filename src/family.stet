// Decides which of the machine's processes belong to the system under test.
import ./proc_text { Stat }
import ./process { Pid, ProcessId }

// Returns the descendants of `root`, with each parent before its children, and the children of one
// parent in the order that they started.
//
// /proc can't be read in an instant, so a process may name a parent that has since gone. One that's
// in `known` stays in the family even then, or it would seem to have exited.
pub fn descendants(root: Pid, known: Set<ProcessId>, everyone: [Stat]) -> List<Stat> {
  pids = Set.of(everyone.map(stat => stat.id.pid))
  var children = Map<Int, List<Stat>>()
  for stat in everyone.sorted_by(each => (each.id.start_time, each.id.pid)) {
    is_orphan =
      known.has(stat.id) and not (Pid.of(stat.parent) is some(parent) and pids.has(parent))
    children.get_or_insert(if is_orphan { root } else { stat.parent }, []).push(stat)
  }

  var family = children.swap_remove(root) else [], next = 0
  while next < family.size {
    if children.swap_remove(family[next].id.pid) is some(more) { family.append(more) }
    next += 1
  }

  family
}
