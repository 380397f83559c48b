// Parsers for what /proc says about terminals, and about the mounts that they're on.

// The device numbers that one terminal driver answers to.
pub data Driver { major: Int, first_minor: Int, last_minor: Int }

pub fn Driver.has(self, major: Int, minor: Int) -> Bool {
  @major == major and @first_minor <= minor <= @last_minor
}

// Parses /proc/tty/drivers.
pub fn parse_drivers(text: Str) -> List<Driver> {
  text.lines().filter_map(line => {
    // A driver's name comes first, and may have spaces.
    [_, minors, major, ..] = line.words().list().reversed() else return none
    (first, last) = minors.cut('-')
    Driver {
      major: try major.to_int(),
      first_minor: try first.to_int(),
      last_minor: try (last else first).to_int(),
    }
  })
}

// What a mount holds. `devices` has the number that `stat` gives for its files.
pub type Mount = pseudo_terminals | devices(Int) | other

// Looks a mount up in /proc/PID/mountinfo. Those of pipes and sockets aren't there.
pub fn find_mount(text: Str, id: Int) -> Mount {
  text.lines().filter_map(line => parse_mount(line, id)).first() else :other
}

fn parse_mount(line: Str, wanted: Int) -> Mount? {
  (head, some(tail)) = line.cut_text(" - ") else return none
  [id, _, numbers, _, place, ..] = head.words().list() else return none
  if id.to_int() != wanted { return none }
  if tail.starts_with("devpts ") { return :pseudo_terminals }

  // A container's /dev is an ordinary file system, and may have the host's devices bound into it.
  if not tail.starts_with("devtmpfs ") and place != "/dev" { return :other }
  (major, minor) = numbers.cut(':')
  :devices(device_number(try major.to_int(), try (try minor).to_int()))
}

// This is makedev(3), for the 12 bits of a major number that the kernel has.
fn device_number(major: Int, minor: Int) -> Int {
  (minor / 256) * 0x10_0000 + major * 256 + minor % 256
}
