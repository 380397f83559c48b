// Helpers that make up samples of a system.
import ./process { Inode, Link, Pid, Process, ProcessId }
import ./recording { Recording }
import ./trial { Kind, Millis, Reaction, Sighting, Trial }

pub fn id(pid: Pid) -> ProcessId { ProcessId { pid, start_time: 0 } }

pub fn running(pid: Pid, command: Str, parent: Int = 1, sockets: [(Inode, Link)] = []) -> Process {
  Process {
    id: id(pid),
    parent,
    command: command.words().map(word => copy word),
    sockets: Map.of_pairs(copy sockets),
  }
}

pub fn tcp_to(address: Str) -> Link { Link { protocol: :tcp, side: :outgoing, address } }

// Records a sample every 20 ms, from one time up to another.
pub fn record(from: Duration, to: Duration, scene: fn(Duration) -> List<Process>) -> Recording {
  var recorded = Recording(), at = from
  while at <= to {
    recorded.add(at, scene(at))
    at += 20ms
  }

  recorded
}

pub fn passing(who: Str, kind: Kind) -> Sighting {
  Sighting { reaction: Reaction { who, kind }, is_lasting: false }
}

pub fn lasting(who: Str, kind: Kind) -> Sighting {
  Sighting { ..passing(who, kind), is_lasting: true }
}

// Makes up a series of trials, after the one with no pause.
pub fn series(outcomes: [(Millis, List<Sighting>)]) -> List<Trial> {
  var trials: List<Trial> = [Trial { number: 0, launch: 1, planned: 0, length: 0, sightings: [] }]
  for (length, sightings) in outcomes {
    trials.push(Trial { number: trials.size, launch: 1, planned: length, length, sightings })
  }

  trials
}
