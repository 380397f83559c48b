// Reads /proc, where any process may vanish between one read and the next.
import io
import ./proc_text { Stat }
import ./process { Inode, Link, Pid, Protocol }
import ./socket_text { Descriptor, PickedPorts }
import ./terminal_text { Driver, Mount }

// Linux says "no such process", which has no reason of its own here, if it ends during the read.
fn has_vanished(path: Path, error: io.Error) -> Bool {
  error.reason is :missing or not io.exists(path)
}

fn read_if_there(path: Path) -> List<u8>? {
  io.read(path) catch e {
    if has_vanished(path, e) { none } else { fail e }
  }
}

fn numbered_entries(folder: Path) -> List<Int> {
  names = io.list_names(folder) catch e {
    if has_vanished(folder, e) { return [] } else { fail e }
  }

  names.filter_map(name => name.to_int())
}

fn read_stat(path: Path) -> Stat? {
  proc_text.parse_stat(try read_if_there(path)) else fail io.error(path, :invalid)
}

pub fn pids() -> List<Pid> {
  io.list_names("/proc").filter_map(name => Pid.of(try name.to_int()))
}

pub fn stat(pid: Pid) -> Stat? { read_stat("/proc/{pid}/stat") }

pub fn threads(pid: Pid) -> List<Stat> {
  numbered_entries("/proc/{pid}/task")
    .filter_map(thread => read_stat("/proc/{pid}/task/{thread}/stat"))
}

// Returns how often a stopped thread has given up the CPU, or none if it has ended.
pub fn switches(pid: Pid, thread: Pid) -> Int? {
  // A thread shows as stopped just before it does so. The kernel holds this read up until it has.
  _ = read_if_there("/proc/{pid}/task/{thread}/syscall") catch io.Error { reason: :denied, .. } {
    none
  }

  path: Path = "/proc/{pid}/task/{thread}/status"
  proc_text.parse_switches(try read_if_there(path)) else fail io.error(path, :invalid)
}

// A process whose main thread has ended shows its state, command and files only under the others.
pub fn living_thread(process: Stat) -> Stat {
  if not process.is_dead() { return process }
  threads(process.id.pid).first_where(thread => not thread.is_dead()) else process
}

pub fn command(pid: Pid) -> List<Text> {
  proc_text.parse_command(read_if_there("/proc/{pid}/cmdline") else [])
}

// This reads fdinfo and not the links in fd, so it never touches a file that a member has open.
pub fn descriptors(pid: Pid) -> List<Descriptor> {
  numbered_entries("/proc/{pid}/fdinfo").filter_map(number => {
    socket_text.parse_descriptor((try read_if_there("/proc/{pid}/fdinfo/{number}")).utf8_lossy())
  })
}

pub fn picked_ports() -> PickedPorts {
  path: Path = "/proc/sys/net/ipv4/ip_local_port_range"
  socket_text.parse_picked_ports(io.read_text(path)) else fail io.error(path, :invalid)
}

// Identifies a network namespace, by the inode of a table that each has its own copy of.
pub type Network = Int

pub fn network(pid: Pid) -> Network? {
  path: Path = "/proc/{pid}/net/unix"
  io.stat(path)?.inode catch e {
    if has_vanished(path, e) { none } else { fail e }
  }
}

// Returns every socket in the process's network namespace. Without IPv6, two tables are missing.
pub fn links(pid: Pid, picked: PickedPorts) -> Map<Inode, Link> {
  var found = socket_text.parse_unix_table(read_table("/proc/{pid}/net/unix"))
  for (name, protocol) in [("tcp", Protocol.tcp), ("tcp6", :tcp), ("udp", :udp), ("udp6", :udp)] {
    text = read_table("/proc/{pid}/net/{name}")
    for inode, link in socket_text.parse_internet_table(text, protocol, picked) {
      found[inode] = link
    }
  }

  found
}

// This is none if the process has ended, since it then has no mounts to show. One that has mounts
// of its own may still hold a file from before that.
pub fn mount(pid: Pid, id: Int) -> Mount? {
  text = read_table("/proc/{pid}/mountinfo") catch io.Error { reason: :invalid, .. } { "" }
  if text.is_empty() { return none }
  terminal_text.find_mount(text + read_table("/proc/self/mountinfo"), id)
}

pub fn terminal_drivers() -> List<Driver> {
  terminal_text.parse_drivers(read_table("/proc/tty/drivers"))
}

fn read_table(path: Path) -> Text { (read_if_there(path) else []).utf8_lossy() }
