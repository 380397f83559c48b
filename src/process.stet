// What can be seen of one process at one instant.

pub type Pid = Int where 0 < it

// A pid can be reused, but not with the same start time.
pub data ProcessId { pid: Pid, start_time: Int }

// `other` is any socket that isn't in the kernel's tables of the rest, such as a CAN socket. A
// terminal is treated as a socket throughout. A pseudo-terminal's master is its listening side.
pub type Protocol = tcp | udp | unix | other | terminal
pub type Side = listening | accepted | outgoing

// What a socket is for. The address is the part that a reconnection keeps: the far end of an
// outgoing socket and the near end of any other. It's empty if there's no such part.
pub data Link {
  protocol: Protocol,
  side: Side,
  address: Text = "",
  is_picked: Bool = false,  // The kernel may have picked the number after the address's colon.
}

// A routine is known by this, since the next socket for the same job may get another number.
pub fn Link.pattern(self) -> Link {
  if @is_picked { Link { ..self, address: @address.cut(':').0 } } else { self }
}

// A replacement may listen on another port, so the address needn't be the same.
pub fn is_alike(one: Link, other: Link) -> Bool {
  one.protocol == other.protocol and one.side == other.side
}

pub type Inode = Int

// A whole command: a program and its arguments.
pub type Words = List<Text>

pub data Process {
  id: ProcessId,
  parent: Int,
  command: List<Text>,  // This is empty for a moment while a process starts a program or exits.
  cpu: Duration = 0s,
  is_stopped: Bool = false,  // This leaves out a tracer's stops, which come at every system call.

  // The page faults of the children that it has waited for, and of the ended ones that it hasn't.
  // Their sum grows with every child that ends, so it gives away one that came and went between two
  // samples. A child that's waited for during this sample may be in both.
  child_faults: Int = 0,
  unwaited_faults: Int = 0,

  // Where its stack begins, or 0 if that's hidden or it has none. The kernel picks a new place for
  // each program, so this gives away a call of exec, which keeps the id and maybe the command.
  stack: Int = 0,

  // This is none if the kernel hides them, as it does for a program with extra privileges.
  sockets: Map<Inode, Link>? = Map<Inode, Link>(),
}

pub fn Process.ended_faults(self) -> Int { @child_faults + @unwaited_faults }

// The letters of the options that put code on the command line, and of those that take a value.
table Interpreter | coding: Str | valued: Str {
  sh              | "c"         | "o"
  bash            | "c"         | "oO"
  dash            | "c"         | "o"
  python          | "c"         | "WX"
  node            | "ep"        | "rC"
  perl            | "eE"        | "IMm"
  ruby            | "e"         | "CEIr"
  lua             | "e"         | "l"
}

// What an option makes of the word after it.
type NextWord = code | value | unaffected

table after_long_option(option: Str) -> NextWord {
  "--eval" or "--print" => :code
  "--rcfile" or "--init-file" or "--require" or "--import" or "--loader" => :value
  else                  => :unaffected
}

fn Interpreter.after(self, option: Str) -> NextWord {
  if option.starts_with("--") { return after_long_option(option) }
  for at, letter in option.bytes {
    if @coding.bytes.has(letter) { return :code }
    if @valued.bytes.has(letter) {
      return if at == option.size - 1 { :value } else { :unaffected }
    }
  }

  :unaffected
}

fn file_name(path: Str) -> Str {
  (whole, name) = path.cut_last('/')
  name else whole
}

// Returns what a person would call the program, which for an interpreter is its script.
pub fn program_name(command: [Text]) -> Text {
  program = file_name(command.first() else return "unnamed")
  interpreter =
    Interpreter.from_name(program.trim_chars(ascii_set("0123456789."))) else return program

  var next = NextWord.unaffected
  for word in command[1..] {
    next = match next {
      :code => break
      :value => :unaffected
      :unaffected if interpreter is :python and word.starts_with("-m") and word != "-m" =>
        return word[2..]
      :unaffected if word.starts_with("-") or word.starts_with("+") => interpreter.after(word)
      :unaffected => return file_name(word)
    }
  }

  program
}

test program_name {
  ["/opt/rov/sonar", "--port", "9"]       => "sonar"
  ["/usr/bin/python3.11", "-u", "a/b.py"] => "b.py"
  ["python3", "-m", "rov.helm"]           => "rov.helm"
  ["python3", "-mrov.helm", "9"]          => "rov.helm"
  ["sh", "-c", "sonar & helm"]            => "sh"
  ["python3", "-W", "ignore", "sonar.py"] => "sonar.py"
  ["bash", "-lc", "cd /rov/; ./sonar &"]  => "bash"
  ["bash"]                                => "bash"
  []                                      => "unnamed"
}
