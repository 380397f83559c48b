// Boils a series of samples down to the story of each process, so that a long watch stays small.
import ./process { Inode, Link, Process, ProcessId, Words }

// CPU use is averaged over this long. /proc counts in steps of 10 ms, so much less would be noise.
pub const cpu_window = 200ms

// A process that's gone sooner may only have been on its way to becoming another program, and a
// socket may only have been for one question.
pub const settled_after = 200ms

// The times of the first and the last sample that showed something.
pub data Span {
  first: Duration,
  last: Duration,
  followed_to: Duration? = none,  // It was still there this late, after the recording had ended.
}

pub fn Span.has(self, at: Duration) -> Bool { @first <= at <= @last }
pub fn Span.is_settled(self) -> Bool { (@followed_to else @last) - @first >= settled_after }

pub data Socket { link: Link, seen: Span }
data CpuReading { at: Duration, used: Duration }

// Finds the greatest CPU use in any window of one length, as a percentage of one core.
data Meter { window: Duration, readings: Deque<CpuReading> = Deque(), peak: Int? = none }

pub data Life {
  id: ProcessId,
  parent: ProcessId?,  // This is the parent that it was first seen with, if that's in the system.
  adopters: List<ProcessId?> = [],  // These are the parents that it had after that one ended.
  command: List<Text>,
  former_commands: Set<Words> = Set(),  // It ran as these before, as a wrapper script does.
  seen: Span,
  endings: Size = 0,            // This many samples showed that another of its children had ended.
  has_restarted: Bool = false,  // It has called exec.
  was_stopped: Bool = false,
  hides_sockets: Bool = false,
  sockets: Map<Inode, Socket> = Map(),
  parent_pid: Int,
  ended_faults: Int,  // These are its ended children's, in the latest sample.
  sure_faults: Int,   // This many of those are known not to be counted twice.
  stack: Int = 0,
  first_cpu: Duration,
  last_cpu: Duration,
  bursts: Meter = Meter { window: cpu_window },
  stretches: Meter?,
}

pub type Recording {
  stretch: Duration?,
  pub readonly lives: Map<ProcessId, Life> = Map(),
  pub readonly times: List<Duration> = [],  // Each sample has one.
}

// `stretch` is a longer time to average CPU use over, for `sustained_cpu`.
pub fn Recording.new(stretch: Duration? = none) -> Recording { Recording { stretch } }

// `at` is the time since any fixed moment, and grows from one call to the next. Parents have to
// come before their children.
pub fn Recording.add(edit self, at: Duration, processes: [Process]) {
  claim every id, _ in @lives { (old @lives).has(id) or processes.any(each => each.id == id) }

  @times.push(at)
  for index, each in processes {
    edit life = @lives.get_or_insert_by(each.id, () => Life {
      id: each.id,
      parent: parent_of(each, processes[..index]),
      command: each.command,
      seen: Span { first: at, last: at },
      parent_pid: each.parent,
      ended_faults: each.ended_faults(),
      sure_faults: each.ended_faults(),
      first_cpu: each.cpu,
      last_cpu: each.cpu,
      stretches: @stretch.map(window => Meter { window }),
    })

    life.add(at, each, processes[..index])
  }
}

// Takes a sample from after the recording's end, which only tells how long the processes and the
// sockets in its last sample live on, and what they turn out to be.
pub fn Recording.follow_up(edit self, at: Duration, processes: [Process]) {
  end = @times.last()
  for each in processes {
    edit life = @lives.get(each.id) else continue
    if life.seen.last != end { continue }
    life.seen.followed_to = at
    if not each.command.is_empty() { life.command = each.command }
    sockets = each.sockets else continue
    for inode, link in sockets {
      edit socket = life.sockets.get(inode) else continue
      if socket.seen.last != end { continue }
      socket.seen.followed_to = at
      socket.recognize(link)
    }
  }
}

fn parent_of(child: Process, elders: [Process]) -> ProcessId? {
  elders.first_where(other => other.id.pid == child.parent)?.id
}

fn Life.add(edit self, at: Duration, sample: Process, elders: [Process]) {
  if sample.parent != @parent_pid {
    @parent_pid = sample.parent
    @adopters.push(parent_of(sample, elders))
  }

  if not sample.command.is_empty() and sample.command != @command {
    // In its first sample, a process may still have had the command of its parent.
    if @seen.last > @seen.first { @former_commands.add(@command) }
    @command = sample.command
  }

  @seen.last = at
  if sample.is_stopped { @was_stopped = true }
  @count_endings(sample)
  if sample.stack != 0 {
    if @stack != 0 and @stack != sample.stack { @has_restarted = true }
    @stack = sample.stack
  }

  @last_cpu = sample.cpu
  reading = CpuReading { at, used: sample.cpu }
  @bursts.add(reading)
  if edit @stretches is some(meter) { meter.add(reading) }

  sockets = sample.sockets else {
    @hides_sockets = true
    return
  }

  for inode, link in sockets {
    edit socket = @sockets.get_or_insert(inode, Socket { link, seen: Span { first: at, last: at } })
    socket.seen.last = at
    socket.recognize(link)
  }
}

// A child counts when it ends, since it may only be waited for in some later trial. One sample may
// count it twice as that happens, so a rise that could be such a one has to show in the next too.
fn Life.count_endings(edit self, sample: Process) {
  now = sample.ended_faults()
  sure = if sample.unwaited_faults == 0 { now } else { min(now, @ended_faults) }
  if sure > @sure_faults { @endings += 1 }
  @ended_faults = now
  @sure_faults = sure
}

// A socket drops out of the kernel's tables as it closes.
fn Socket.recognize(edit self, link: Link) {
  if link.protocol is not :other { @link = link }
}

fn Meter.add(edit self, now: CpuReading) {
  @readings.push_back(now)
  while @readings.get(1) is some(next) and now.at - next.at >= @window { _ = @readings.pop_front() }

  oldest = @readings[0]
  if now.at - oldest.at >= @window {
    @peak = max(@peak else 0, (now.used - oldest.used) * 100 / (now.at - oldest.at))
  }
}

// Returns its greatest CPU use in any `cpu_window`. This and the next two are percentages of a
// core.
pub fn Life.busiest(self) -> Int { @bursts.peak else 0 }

// Averages over the whole recording, even if the process was there for only a part of it.
pub fn Recording.average_cpu(self, life: Life) -> Int {
  [first, .., last] = @times else return 0
  (life.last_cpu - life.first_cpu) * 100 / (last - first)
}

// Returns the CPU use of a process's busiest stretch, or of the whole recording if that's shorter.
pub fn Recording.sustained_cpu(self, life: Life) -> Int {
  life.stretches?.peak else @average_cpu(life)
}

pub fn Recording.has_begun_by(self, at: Duration) -> Bool {
  @times.first() is some(first) and first <= at
}

pub fn Recording.is_throughout(self, seen: Span) -> Bool {
  @times.first() == seen.first and @times.last() == seen.last
}

// Returns the life of a process that was there in the last sample.
pub fn Recording.survivor(self, id: ProcessId) -> read Life? {
  life = try @lives.get(id)
  if @times.last() == life.seen.last { life } else { none }
}

// Returns the sockets that a process had open in every sample.
pub fn Recording.held_sockets(self, life: Life) -> Map<Inode, Link> {
  Map.of_pairs(life.sockets.filter_map((inode, socket) => {
    if @is_throughout(socket.seen) { (inode, socket.link) } else { none }
  }))
}

// Returns the ancestors of a process that are below all of `members`, with its parent first.
pub fn Recording.ancestors(self, life: Life, members: Set<ProcessId>) -> List<ProcessId> {
  var found = List<ProcessId>(), next = life.parent
  while next is some(id) and not members.has(id) {
    found.push(id)
    next = @lives[id].parent
  }

  found
}

// Returns each member that has been the nearest one above a process, and none if it has been below
// no member. An adoption, of it or of an ancestor, gives it another owner.
pub fn Recording.owners(self, life: Life, members: Set<ProcessId>) -> Set<ProcessId?> {
  var found = Set<ProcessId?>()
  for parent in [life.parent] + life.adopters {
    if parent is some(id) and not members.has(id) {
      found.add_all(@owners(@lives[id], members))
    } else {
      found.add(parent)
    }
  }

  found
}

pub fn Life.program(self) -> Text { process.program_name(@command) }
