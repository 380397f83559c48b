// Builds one sample of the running system from /proc.
import ./family
import ./output
import ./proc_text { Stat }
import ./process { Inode, Process, ProcessId }
import ./procfs
import ./socket_lookup { SocketLookup, Tables }
import ./tree { Tree }

spec fn was_found(id: ProcessId) -> Bool {
  last family.descendants returned stats and stats.any(stat => stat.id == id)
}

pub fn sample(edit system: Tree, edit lookup: SocketLookup) -> List<Process> {
  // Only the keeper's descendants are listed, or remembered as its family.
  claim system.keeper == (old system).keeper
  claim before family.descendants(root, known, _) {
    root == (old system).keeper and known == (old system).family
  }

  claim every id in system.family { (old system).family.has(id) or was_found(id) }
  claim if succeeds {
    every process in result { was_found(process.id) }
  }

  stats = system.follow()
  unwaited = unwaited_faults(stats)
  var processes = List<Process>(), open = Set<Inode>(), tables: Tables = Map()
  for stat in stats {
    if stat.has_exited() { continue }
    output.let_be_read()
    thread = procfs.living_thread(stat)
    held = lookup.sockets_of(stat.id, thread.id.pid, edit tables)
    if held is some(links) { open.extend(links.keys()) }
    processes.push(Process {
      id: stat.id,
      parent: stat.parent,
      command: procfs.command(thread.id.pid),
      cpu: stat.cpu,
      is_stopped: thread.state == 'T',
      child_faults: stat.child_faults,
      unwaited_faults: unwaited.get(stat.id.pid) else 0,
      stack: stat.stack,
      sockets: held,
    })
  }

  lookup.forget_all_but(open, system.family)
  processes
}

// Returns what each parent's `child_faults` will gain, once it has waited for its ended children.
fn unwaited_faults(stats: [Stat]) -> Map<Int, Int> {
  var by_parent = Map<Int, Int>()
  for stat in stats {
    if stat.has_exited() {
      by_parent.get_or_insert(stat.parent, 0) += stat.faults + stat.child_faults
    }
  }

  by_parent
}
