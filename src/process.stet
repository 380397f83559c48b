// What can be seen of one process at one instant.

pub type Pid = Int where 0 < it

// A pid can be reused, but not with the same start time.
pub data ProcessId { pid: Pid, start_time: Int }

// `other` is any socket that isn't in the kernel's tables of the rest, such as a CAN socket.
pub type Protocol = tcp | udp | unix | other
pub type Side = listening | accepted | outgoing

// What a socket is for. The address is the part that a reconnection keeps: the far end of an
// outgoing socket and the near end of any other. It's empty if there's no such part.
pub data Link { protocol: Protocol, side: Side, address: Text = "" }

// A replacement may listen on another port, so the address needn't be the same.
pub fn is_alike(one: Link, other: Link) -> Bool {
  one.protocol == other.protocol and one.side == other.side
}

pub type Inode = Int

pub data Process {
  id: ProcessId,
  parent: Int,
  command: List<Text>,  // This is empty for a moment while a process starts a program or exits.
  cpu: Duration = 0s,

  // The page faults of the children that it has waited for. This grows with every child that ends,
  // so it gives away one that came and went between two samples.
  child_faults: Int = 0,

  // Where its stack begins, or 0 if that's hidden or it has none. The kernel picks a new place for
  // each program, so this gives away a call of exec, which keeps the id and maybe the command.
  stack: Int = 0,

  // This is none if the kernel hides them, as it does for a program with extra privileges.
  sockets: Map<Inode, Link>? = Map<Inode, Link>(),
}

const interpreters: List<Text> = ["sh", "bash", "dash", "python", "node", "perl", "ruby", "lua"]

fn file_name(path: Str) -> Str {
  (whole, name) = path.cut_last('/')
  name else whole
}

// Returns what a person would call the program, which for an interpreter is its script.
pub fn program_name(command: [Text]) -> Text {
  program = file_name(command.first() else return "unnamed")
  if not interpreters.has(program.trim_chars(ascii_set("0123456789."))) { return program }

  for word in command[1..] {
    if word == "-c" { break }
    if not word.starts_with("-") { return file_name(word) }
  }

  program
}

test program_name {
  ["/opt/rov/sonar", "--port", "9"]       => "sonar"
  ["/usr/bin/python3.11", "-u", "a/b.py"] => "b.py"
  ["python3", "-m", "rov.helm"]           => "rov.helm"
  ["sh", "-c", "sonar & helm"]            => "sh"
  ["python3", "-W", "ignore", "sonar.py"] => "sonar.py"
  ["bash", "-lc", "cd /rov/; ./sonar &"]  => "bash"
  ["bash"]                                => "bash"
  []                                      => "unnamed"
}
