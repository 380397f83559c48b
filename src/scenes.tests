// Helpers that make up samples of a system, and judge them.
import ./process { Inode, Link, Pid, Process, ProcessId }
import ./quiet { Baseline }
import ./reactions { Watch }
import ./recording { Recording }
import ./trial { Kind, Millis, Reaction, Sighting, Trial }

pub fn id(pid: Pid) -> ProcessId { ProcessId { pid, start_time: 0 } }

pub fn running(pid: Pid, command: Str, parent: Int = 1, sockets: [(Inode, Link)] = []) -> Process {
  Process {
    id: id(pid),
    parent,
    command: command.words().map(word => copy word),
    sockets: Map.of_pairs(copy sockets),
  }
}

pub fn helm_with(sockets: [(Inode, Link)]) -> List<Process> {
  [running(10, "helm", sockets: sockets)]
}

pub fn tcp_to(address: Str) -> Link { Link { protocol: :tcp, side: :outgoing, address } }

// Records a sample every 20 ms, from one time up to another.
pub fn record(from: Duration, to: Duration, scene: fn(Duration) -> List<Process>) -> Recording {
  var recorded = Recording(), at = from
  while at <= to {
    recorded.add(at, scene(at))
    at += 20ms
  }

  recorded
}

// A scene is quiet before time 0. The trial ends at 2 s, and its tail begins at 1 s. The paused
// process is number 11.
pub fn baseline_of(scene: fn(Duration) -> List<Process>) -> Baseline {
  quiet.learn(record(-1s, -20ms, scene), [])
}

pub fn watch_of(scene: fn(Duration) -> List<Process>) -> Watch {
  whole = record(0s, 2s, scene)
  Watch { paused: id(11), whole, recovery: whole, tail: record(1s, 2s, scene) }
}

pub fn seen_in(scene: fn(Duration) -> List<Process>) -> List<Sighting> {
  reactions.judge(baseline_of(scene), watch_of(scene))
}

pub fn passing(who: Str, kind: Kind) -> Sighting {
  Sighting { reaction: Reaction { who, kind }, is_lasting: false }
}

pub fn lasting(who: Str, kind: Kind) -> Sighting {
  Sighting { ..passing(who, kind), is_lasting: true }
}

// Makes up a series of trials, after the one with no pause.
pub fn series(outcomes: [(Millis, List<Sighting>)]) -> List<Trial> {
  var trials: List<Trial> = [Trial { number: 0, launch: 1, planned: 0, length: 0, sightings: [] }]
  for (length, sightings) in outcomes {
    trials.push(Trial { number: trials.size, launch: 1, planned: length, length, sightings })
  }

  trials
}
