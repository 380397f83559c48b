// Helpers that make up samples of a system.
import ./process { Inode, Link, Pid, Process, ProcessId }
import ./recording { Recording }

pub fn id(pid: Pid) -> ProcessId { ProcessId { pid, start_time: 0 } }

pub fn running(pid: Pid, command: Str, parent: Int = 1, sockets: [(Inode, Link)] = []) -> Process {
  Process {
    id: id(pid),
    parent,
    command: command.words().map(word => copy word),
    sockets: Map.of_pairs(copy sockets),
  }
}

pub fn tcp_to(address: Str) -> Link { Link { protocol: :tcp, side: :outgoing, address } }

// Records a sample every 20 ms, from one time up to another.
pub fn record(from: Duration, to: Duration, scene: fn(Duration) -> List<Process>) -> Recording {
  var recorded = Recording(), at = from
  while at <= to {
    recorded.add(at, scene(at))
    at += 20ms
  }

  recorded
}
